import random
import ./enumeration { Enumeration }
import ./helpers { machine_for }
import ./model { History, Phone }
import ./spelling { Word }

fn is_among(candidates: Acceptor, word: [Sound]) -> Bool {
  candidates.follow(0, word) is some(end) and candidates.nodes[end].is_final
}

type ShortWord = List<Phone> where it.size <= 3

test "the ancestors are just the words that the model turns into the word" (
  history: History,
  phones: ShortWord,
) {
  machine = machine_for(model.rules_file(history))
  start = phones.map(phone => "{phone.name}")

  // The first may have no ancestors, and the others have some.
  for word in [start, model.descendant(history, start), model.descendant(history, start + ["x"])] {
    found = ancestors(machine, word)
    for candidate in model.words_up_to(4) {
      expect is_among(found, candidate) == (model.descendant(history, candidate) == word)
    }
  }
}

test "the automaton doesn't grow with the number of rules" {
  machine = machine_for("h > 0\np > b / a _ a\nb > p\n".repeat(30))
  expect ancestors(machine, ["a", "p", "a"]).nodes.size == 4
}

fn all_of(edit words: Enumeration) -> List<Word> {
  var found = List<Word>()
  while words.next() is some(word) { found.push(word) }
  found
}

// Ends with "..." if there are longer ancestors.
fn listed(rules: Str, word: Str, max_length: Size) -> Text {
  var words = Enumeration(ancestors(machine_for(rules), spelling.parse_word(word)), max_length)
  var found = all_of(edit words).map(ancestor => spelling.spell(ancestor))
  if words.has_longer() { found.push("...") }
  found.join(" ")
}

test "a deleted sound may have been anywhere" {
  expect listed("h > 0", "a", 3) == "a ah ha ahh hah hha ..."
  expect listed("h > 0", "0", 0) == "∅ ..."
}

test "the length limits only the ancestor, and not the forms between" {
  expect listed("0 > h\n0 > h\nh > 0", "a", 1) == "a ..."
  expect listed("0 > e / # _ s t", "esta", 3) == "sta ..."
}

test "a word that the rules would have changed has no ancestors" {
  expect listed("p > b / a _ a", "apa", 9) == ""
}

test "there are said to be longer ancestors only while there are" {
  rule = "a a a a a a > o"
  expect listed(rule, "o", each(1..=5)) == "o ..."
  expect listed(rule, "o", each(6..=8)) == "o aaaaaa"
  expect listed("p > b", "p", 0) == ""
}

test "ancestors of one length are sorted sound by sound, by code point" {
  expect listed(`{ʃ é z [Z] [ab] 𐌰 ａ} > a`, "a", 1) == "[Z] a [ab] z é ʃ ａ 𐌰"
  expect listed("[ab] > a\nz > c", "ac", 2) == "ac az [ab]c [ab]z"
}

expect listed("p > b / a _ a", "ʘaba[ch]", 9) == "ʘaba[ch] ʘapa[ch]"
expect listed("", "pa", 9) == "pa"

test "the list is what trying every word gives, in order" (history: History, phones: ShortWord) {
  word = model.descendant(history, phones.map(phone => "{phone.name}"))
  candidates = ancestors(machine_for(model.rules_file(history)), word)
  expected = model.words_up_to(4).filter(candidate => model.descendant(history, candidate) == word)
  for max_length in 0..=4 {
    var words = Enumeration(candidates, max_length)
    found = all_of(edit words)
    expect found == expected.filter(ancestor => ancestor.size <= max_length)
    expect words.has_longer() or found == expected

    // If there's said to be a longer one, then it comes next when there's no limit.
    var unlimited = Enumeration(candidates, 1_000_000)
    for _ in found { _ = unlimited.next() }
    longer = unlimited.next()
    expect words.has_longer() == (longer is not none)
    if longer is some(ancestor) {
      expect ancestor.size > max_length and model.descendant(history, ancestor) == word
    }
  }
}

test "a long word is listed among its descendant's ancestors, under large rules" (seed: u32) {
  var rng = random.new(seed)
  change = model.random_change(edit rng)
  start = change.example(edit rng)
  word = change.apply(start)
  candidates = ancestors(machine_for(change.written()), word)
  expect is_among(candidates, start)

  var words = Enumeration(candidates, start.size), found = List<Word>()
  while found.size < 200 and words.next() is some(ancestor) {
    expect change.apply(ancestor) == word and ancestor.size <= start.size
    if found.last() is some(last) { expect (last.size, last[..]) < (ancestor.size, ancestor) }
    found.push(ancestor)
  }

  // A list that was cut off here may stop before it.
  is_due = found.size < 200 or (start.size, start[..]) <= (found[199].size, found[199][..])
  expect found.has(start) == is_due
}
