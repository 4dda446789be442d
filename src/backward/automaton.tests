import ./budget { OutOfSteps }

fn row(is_final: Bool, next: List<Size>) -> Row { Row { is_final, next } }

test "words up to a length are counted, and then reach the dead end" {
  var budget = Budget(1000)
  short = Automaton.up_to(1, 2, edit budget)
  expect short.rows == [row(true, [1, 1]), row(true, [2, 2]), row(false, [2, 2])]
  expect short.dead_end() == 2
  expect Automaton.up_to(1_000_000_000_000, 2, edit budget) fails OutOfSteps {}
}

test "rows that accept the same words are merged" {
  // Rows 1 and 2 are only equal once 3 and 4 have been merged. Row 5 leads nowhere.
  automaton = Automaton {
    rows: [
      row(false, [1, 2]),
      row(false, [3, 5]),
      row(false, [4, 6]),
      row(true, [6, 6]),
      row(true, [6, 6]),
      row(false, [6, 6]),
      row(false, [6, 6]),
    ],
  }

  var budget = Budget(1000)
  expect automaton.merged(edit budget).rows
    == [row(false, [1, 1]), row(false, [2, 3]), row(true, [3, 3]), row(false, [3, 3])]
}
