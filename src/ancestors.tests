import ./helpers { machine_for }
import ./model { History, Phone }

fn is_among(candidates: Acceptor, word: [Sound]) -> Bool {
  candidates.follow(0, word) is some(end) and candidates.nodes[end].is_final
}

type ShortWord = List<Phone> where it.size <= 3

test "the ancestors are just the words that the model turns into the word" (
  history: History,
  phones: ShortWord,
) {
  machine = machine_for(model.rules_file(history))
  start = phones.map(phone => "{phone.name}")

  // The first may have no ancestors, and the others have some.
  for word in [start, model.descendant(history, start), model.descendant(history, start + ["x"])] {
    found = ancestors(machine, word)
    for candidate in model.words_up_to(4) {
      expect is_among(found, candidate) == (model.descendant(history, candidate) == word)
    }
  }
}

test "the automaton doesn't grow with the number of rules" {
  machine = machine_for("h > 0\np > b / a _ a\nb > p\n".repeat(30))
  expect ancestors(machine, ["a", "p", "a"]).nodes.size == 4
}
