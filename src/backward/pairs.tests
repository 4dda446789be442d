import ../helpers { machine_for }
import ./budget { OutOfSteps }

// It has a state for the word's start, one for the rest, and twenty for the sounds that it holds.
fn nodes_for(word: Str, steps: Size) -> List<List<Size>> {
  transducer = machine_for("C = p t k s\nC C C > 1 2 3 1 2 3 / # _").transducers[0]
  reachable_nodes(transducer, Acceptor.of_word(spelling.parse_word(word)), Budget(steps))
}

test "a state meets just the nodes that can follow what it wrote" {
  nodes = nodes_for("ptkptka", 1000)
  expect nodes.size == 22
  expect nodes.filter(met => not met.is_empty()).sorted() == [[0], [1], [1, 2, 3, 4, 5, 6, 7], [2]]
}

expect nodes_for("ptkptka", 10) fails OutOfSteps {}
