import ./helpers { machine_for }
import ./model { History, Phone }
import ./spelling

fn is_among(candidates: Acceptor, word: [Sound]) -> Bool {
  candidates.follow(0, word) is some(end) and candidates.nodes[end].is_final
}

type ShortWord = List<Phone> where it.size <= 3

test "the ancestors are just the words that the model turns into the word" (
  history: History,
  phones: ShortWord,
) {
  machine = machine_for(model.rules_file(history))
  start = phones.map(phone => "{phone.name}")

  // The first may have no ancestors, and the others have some.
  for word in [start, model.descendant(history, start), model.descendant(history, start + ["x"])] {
    found = ancestors(machine, word)
    for candidate in model.words_up_to(4) {
      expect is_among(found, candidate) == (model.descendant(history, candidate) == word)
    }
  }
}

test "the automaton doesn't grow with the number of rules" {
  machine = machine_for("h > 0\np > b / a _ a\nb > p\n".repeat(30))
  expect ancestors(machine, ["a", "p", "a"]).nodes.size == 4
}

// Ends with "..." if there are longer ancestors.
fn listed(rules: Str, word: Str, max_length: Size) -> Text {
  var found = List<Text>()
  candidates = ancestors(machine_for(rules), spelling.parse_word(word))
  if candidates.each_word(max_length, ancestor => found.push(spelling.spell(ancestor))) {
    found.push("...")
  }

  found.join(" ")
}

test "a deleted sound may have been anywhere" {
  expect listed("h > 0", "a", 3) == "a ah ha ahh hah hha ..."
  expect listed("h > 0", "0", 0) == "∅ ..."
}

test "the length limits only the ancestor, and not the forms between" {
  expect listed("0 > h\n0 > h\nh > 0", "a", 1) == "a ..."
  expect listed("0 > e / # _ s t", "esta", 3) == "sta ..."
}

test "a word that the rules would have changed has no ancestors" {
  expect listed("p > b / a _ a", "apa", 9) == ""
}

expect listed("p > b / a _ a", "ʘaba[ch]", 9) == "ʘaba[ch] ʘapa[ch]"
expect listed("", "pa", 9) == "pa"

test "the list is what trying every word gives, in order" (history: History, phones: ShortWord) {
  word = model.descendant(history, phones.map(phone => "{phone.name}"))
  candidates = ancestors(machine_for(model.rules_file(history)), word)
  expected = model.words_up_to(4).filter(candidate => model.descendant(history, candidate) == word)
  for max_length in 0..=4 {
    var found = List<spelling.Word>()
    has_longer = candidates.each_word(max_length, ancestor => found.push(ancestor))
    expect found == expected.filter(ancestor => ancestor.size <= max_length)
    expect has_longer or found == expected
  }
}
