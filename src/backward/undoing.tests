import random
import ../helpers { is_among, machine_for }
import ./budget { OutOfSteps }

// It has a state for the word's start, one for the rest, and twenty for the sounds that it holds.
fn nodes_for(word: Str, steps: Size) -> List<List<Size>> {
  transducer = machine_for("C = p t k s\nC C C > 1 2 3 1 2 3 / # _").transducers[0]
  reachable_nodes(transducer, Acceptor.of_word(spelling.parse_word(word)), Budget(steps))
}

test "a state meets just the nodes that can follow what it wrote" {
  nodes = nodes_for("ptkptka", 1000)
  expect nodes.size == 22
  expect nodes.filter(met => not met.is_empty()).sorted() == [[0], [1], [1, 2, 3, 4, 5, 6, 7], [2]]
}

expect nodes_for("ptkptka", 10) fails OutOfSteps {}

// It has a state for each run of sounds that it holds back, and few of them go with any one node.
test "the cost of undoing a rule at the start of a word isn't its states times the word's length" (
  seed: u32,
) {
  var rng = random.new(seed)
  positions = [4, 1, 2, 3] + List.filled_by(rng.between(0, 4), _ => rng.between(1, 4))
  machine = machine_for("C = p t k s m\nC C C C > {positions.map(at => "{at}").join(" ")} / # _")
  start = List.filled_by(100, _ => "{"ptksm".char_list()[rng.below(5)]}")
  var budget = Budget(100_000)
  found = inputs(machine.transducers[0], Acceptor.of_word(machine.run(start)), edit budget)
  expect is_among(found, start)
}
