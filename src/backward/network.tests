fn fork(moves: [(Column?, Size)], is_final: Bool = false) -> Fork {
  Fork { is_final, moves: moves.map(((column, to)) => Move { column, to }) }
}

test "the automaton follows every way at once, even moves that read nothing" {
  // From fork 0 there are the words 0 and 01, and from fork 1 the word 1.
  network = Network {
    starts: [0, 1],
    forks: [fork([(0, 1), (0, 2)]), fork([(1, 3)]), fork([(none, 3)]), fork([], is_final: true)],
  }

  var budget = Budget(1000)
  expect network.automaton(2, edit budget).rows == [
    Row { is_final: false, next: [1, 2] },
    Row { is_final: true, next: [3, 2] },
    Row { is_final: true, next: [3, 3] },
    Row { is_final: false, next: [3, 3] },
  ]
}
