import random
import ../helpers { is_among, machine_for, proto_for }
import ../model { History, Phone }
import ../spelling { Word }
import ./enumeration { Enumeration }

fn all_ancestors(machine: Machine, word: [Sound]) -> Acceptor {
  found = ancestors(machine, word, 0)
  expect found.has_every_length
  found.words
}

type ShortWord = List<Phone> where it.size <= 3

test "the ancestors are just the words that the model turns into the word" (
  history: History,
  phones: ShortWord,
) {
  machine = machine_for(model.rules_file(history))
  start = phones.map(phone => "{phone.name}")

  // The first may have no ancestors, and the others have some.
  for word in [start, model.descendant(history, start), model.descendant(history, start + ["x"])] {
    found = all_ancestors(machine, word)
    for candidate in model.words_up_to(4) {
      expect is_among(found, candidate) == (model.descendant(history, candidate) == word)
    }
  }
}

test "the acceptor of a word's ancestors doesn't grow with the number of rules" {
  machine = machine_for("h > 0\np > b / a _ a\nb > p\n".repeat(30))
  expect all_ancestors(machine, ["a", "p", "a"]).nodes.size == 4
}

fn all_of(edit words: Enumeration) -> List<Word> {
  var found = List<Word>()
  while words.next() is some(word) { found.push(word) }
  found
}

// Ends with "..." if there are longer ancestors.
fn listed(rules: Str, word: Str, max_length: Size) -> Text {
  var words = Enumeration(all_ancestors(machine_for(rules), spelling.parse_word(word)), max_length)
  var found = all_of(edit words).map(ancestor => spelling.spell(ancestor))
  if words.has_longer() { found.push("...") }
  found.join(" ")
}

test "a deleted sound may have been anywhere" {
  expect listed("h > 0", "a", 3) == "a ah ha ahh hah hha ..."
  expect listed("h > 0", "0", 0) == "∅ ..."
}

test "the length limits only the ancestor, and not the forms between" {
  expect listed("0 > h\n0 > h\nh > 0", "a", 1) == "a ..."
  expect listed("0 > e / # _ s t", "esta", 3) == "sta ..."
}

test "a word that the rules would have changed has no ancestors" {
  expect listed("p > b / a _ a", "apa", 9) == ""
}

test "there are said to be longer ancestors only while there are" {
  rule = "a a a a a a > o"
  expect listed(rule, "o", each(1..=5)) == "o ..."
  expect listed(rule, "o", each(6..=8)) == "o aaaaaa"
  expect listed("p > b", "p", 0) == ""
}

test "ancestors of one length are sorted sound by sound, by code point" {
  expect listed(`{ʃ é z [Z] [ab] 𐌰 ａ} > a`, "a", 1) == "[Z] a [ab] z é ʃ ａ 𐌰"
  expect listed("[ab] > a\nz > c", "ac", 2) == "ac az [ab]c [ab]z"
}

expect listed("p > b / a _ a", "ʘaba[ch]", 9) == "ʘaba[ch] ʘapa[ch]"
expect listed("", "pa", 9) == "pa"

test "the list of ancestors is what trying every word gives, in order" (
  history: History,
  phones: ShortWord,
) {
  word = model.descendant(history, phones.map(phone => "{phone.name}"))
  candidates = all_ancestors(machine_for(model.rules_file(history)), word)
  expected = model.words_up_to(4).filter(candidate => model.descendant(history, candidate) == word)
  for max_length in 0..=4 {
    var words = Enumeration(candidates, max_length)
    found = all_of(edit words)
    expect found == expected.filter(ancestor => ancestor.size <= max_length)
    expect words.has_longer() or found == expected

    // If there's said to be a longer one, then it comes next when there's no limit.
    var unlimited = Enumeration(candidates, 1_000_000)
    for _ in found { _ = unlimited.next() }
    longer = unlimited.next()
    expect words.has_longer() == (longer is not none)
    if longer is some(ancestor) {
      expect ancestor.size > max_length and model.descendant(history, ancestor) == word
    }
  }
}

test "a long word is listed among its descendant's ancestors, under large rules" (seed: u32) {
  var rng = random.new(seed)
  change = model.random_change(edit rng)
  start = change.example(edit rng)
  word = change.apply(start)
  candidates = all_ancestors(machine_for(change.written()), word)
  expect is_among(candidates, start)

  var words = Enumeration(candidates, start.size), found = List<Word>()
  while found.size < 200 and words.next() is some(ancestor) {
    expect change.apply(ancestor) == word and ancestor.size <= start.size
    if found.last() is some(last) { expect (last.size, last[..]) < (ancestor.size, ancestor) }
    found.push(ancestor)
  }

  // A list that was cut off here may stop before it.
  is_due = found.size < 200 or (start.size, start[..]) <= (found[199].size, found[199][..])
  expect found.has(start) == is_due
}

fn words_within(words: Acceptor, max_length: Size) -> List<Word> {
  var enumeration = Enumeration(words, max_length)
  all_of(edit enumeration)
}

test "wherever the short search takes over, it finds the model's ancestors" (
  history: History,
  phones: ShortWord,
) {
  transducers = machine_for(model.rules_file(history)).transducers
  word = model.descendant(history, phones.map(phone => "{phone.name}"))
  expected = model.words_up_to(3).filter(candidate => model.descendant(history, candidate) == word)
  for rules_left in 0..=transducers.size {
    later = all_ancestors(Machine { transducers: copy transducers[rules_left..] }, word)
    var forms = List<Forms>(), budget = Budget(1_000_000_000_000)
    add_forms(edit forms, transducers, rules_left, Scope { max_length: 3 }, edit budget)
    found = short_inputs(transducers[..rules_left], later, forms, edit budget)
    expect words_within(found, 3) == expected
  }
}

test "however often the searches are interrupted, they list the same ancestors" {
  machine = machine_for("""
    V = a e
    C = p t s
    0 > e / # _ s C
    V > 0 / V C _ C V
    C > 0 / _ C
    a > j a / _ C
    V > 0 / _ #
    j > 0
    """)

  word = spelling.parse_word(each("0", "ap", "esat", "pj"))
  max_length = each(0..=5)
  found = ancestors(machine, word, max_length, first_steps: each(1, 700, 30_000))
  expect words_within(found.words, max_length)
    == words_within(all_ancestors(machine, word), max_length)
}

test "the short search or that of every length can finish first, after many rounds" {
  machine = machine_for("a a > a\n".repeat(6))
  short = ancestors(machine, ["a"], 2, first_steps: 1)
  expect not short.has_every_length and words_within(short.words, 2) == [["a"], ["a", "a"]]

  long = ancestors(machine, ["a"], 1_000_000_000_000, first_steps: 1)
  expect long.has_every_length and words_within(long.words, 1000).size == 64
}

// ## With a description of the proto-language

test "however the searches are interrupted, the list is the ancestors that fit in the model" (
  history: History,
  phones: ShortWord,
  seed: u32,
) {
  var rng = random.new(seed)
  description = model.random_description(edit rng)
  proto = proto_for(model.proto_file(description))
  machine = machine_for(model.rules_file(history))
  fit = model.words_up_to(4).filter(candidate => model.verdict(description, candidate) == "fits")
  for start in [phones.map(phone => "{phone.name}"), rng.choice(fit) else []] {
    word = model.descendant(history, start)
    expected = fit.filter(candidate => model.descendant(history, candidate) == word)
    for first_steps in [1, first_turn] {
      found = ancestors(machine, word, 2, proto, first_steps)
      listed = words_within(found.words, 4)
      if found.has_every_length { expect listed == expected }
      expect listed.all(ancestor => expected.has(ancestor))
      expect words_within(found.words, 2) == expected.filter(ancestor => ancestor.size <= 2)
    }
  }
}

test "wherever the search of short words that fit takes over, it misses none of them" (
  history: History,
  seed: u32,
) {
  var rng = random.new(seed)
  description = model.random_description(edit rng)
  scope = Scope { max_length: 3, proto: proto_for(model.proto_file(description)) }
  transducers = machine_for(model.rules_file(history)).transducers
  fit = model.words_up_to(3).filter(candidate => model.verdict(description, candidate) == "fits")
  word = model.descendant(history, rng.choice(fit) else [])
  for rules_left in 0..=transducers.size {
    later = all_ancestors(Machine { transducers: copy transducers[rules_left..] }, word)
    var forms = List<Forms>()
    found = short_search(transducers, rules_left, later, scope, edit forms, 1_000_000_000_000)
      else panic("it has steps enough")
    for candidate in fit {
      expect is_among(found, candidate) == (model.descendant(history, candidate) == word)
    }
  }
}

test "a description that's too vast to follow at every length still gives the short list" {
  vast = proto_for("X = a t\nnever: a {"X ".repeat(30)} t")
  cut = ancestors(machine_for(`{a t} > 0`), [], 5, vast, first_steps: 100_000)
  expect not cut.has_every_length and words_within(cut.words, 5).size == 63
}
