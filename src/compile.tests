import random
import ./helpers { run_all }
import ./model { Change }
import ./notation

fn changed(rule: Str, words: Str) -> Text {
  machine = compile(notation.parse("V = a e i o u\nC = p t k s r n\n{rule}"))
  run_all(machine, words)
}

test "each usual kind of sound change gives the expected words" {
  expect changed("p > b / V _ V", "apa papapap appa") == "aba pababap appa"
  expect changed(`{p t k} > {f θ x}`, "patek") == "faθex"
  expect changed("V > 0 / _ #", "pane a pan") == "pan ∅ pan"
  expect changed("0 > e / # _ s C", "spata sal asta") == "espata sal asta"
  expect changed("kt > t͡ʃ", "nokte kkt k") == "not͡ʃe kt͡ʃ k"
  expect changed("V r > 2 1 / C _ C", "kort") == "krot"
  expect changed("u > y / _ (C) (C) i", "ui uti usti ustri") == "yi yti ysti ustri"
  expect changed("s > h / _ C, _ #", "estas esa") == "ehtah esa"
}

test "a rule doesn't see its own changes" {
  expect changed("a > b / b _", "baa") == "bba"
  expect changed("a > b / a _", "aaa") == "abb"
  expect changed("0 > a", "pt 0") == "apata a"
}

test "of two matches that overlap, the left one wins" {
  expect changed("aa > o", "aaa aaaa") == "oa oo"
}

test "a sound that the rule doesn't name passes through, and matches no environment" {
  expect changed("p > b / V _ V", "apʘa əpa apʰa") == "apʘa əpa apʰa"
  expect changed("0 > ʔ / # _, _ #", "əə") == "ʔəəʔ"
}

test "a rule that spans several syllables has few states" {
  rules = notation.parse("""
    V = a e i o u
    C = p t k b d g f s x v z m n l r j w h
    V > ˈ 1 / _ (C)(C)(C) V (C)(C)(C) #
    C V C C V C > 1 2 4 5 6
    """)

  for rule in rules {
    transducer = compile_rule(rule)
    expect transducer.states.size + transducer.lookahead.size < 30
  }

  expect run_all(compile(rules), "fenestram kantatis") == "fenˈestram kantˈatis"
}

// The environments reach as far as they like, on either side, and may ask for the same beyond it.
test "environments that differ only far from the target add to the states, and don't multiply them" (
  seed: u32,
) {
  var rng = random.new(seed), environments = List<Text>(), reach = 0
  near = ["", "a", "(s) a"][rng.below(3)]
  other_sides = rng.sample(["#", "r", "n (n)"], rng.between(1, 2))
  for trigger in rng.sample(["e", "i", "j", "k i", `{o u}`], rng.between(2, 4)) {
    count = rng.between(3, 6)
    reach = max(reach, count)
    is_before = rng.chance(0.5)
    for other in other_sides {
      environments.push(
        if is_before {
          "{trigger} {"(X) ".repeat(count)}{near} _ {other}"
        } else {
          "{other} _ {near} {"(X) ".repeat(count)}{trigger}"
        }
      )
    }
  }

  rng.shuffle(edit environments)
  rules = notation.parse("X = a e i o u j k s r n\nt > d / {environments.join(", ")}")
  transducer = compile_rule(rules[0])
  expect transducer.states[0].rows.size <= 4
  expect max(transducer.states.size, transducer.lookahead.size) <= 12 * reach
}

test "a rule whose environments share their parts agrees with the model" (seed: u32) {
  var rng = random.new(seed)
  change = model.random_harmony(edit rng)
  machine = compile_rule(notation.parse(change.written())[0])
  for word in model.words_up_to(3) { expect machine.run(word) == change.apply(word) }

  // Half of one environment doesn't go with half of another.
  for _ in 0..10 {
    (word, other) = (change.example(edit rng), change.example(edit rng))
    for cut in 0..=word.size {
      for start in 0..=other.size {
        mixed = word[..cut] + other[start..]
        expect machine.run(mixed) == change.apply(mixed)
      }
    }
  }
}

test "a compiled rule agrees with the model" (change: Change) {
  machine = compile_rule(notation.parse(change.written())[0])
  for word in model.words_up_to(4) { expect machine.run(word) == change.apply(word) }
}

test "a compiled rule agrees with the model on long words" (
  change: Change,
  phones: List<model.Phone>,
) {
  word = phones.map(phone => "{phone.name}")
  expect compile_rule(notation.parse(change.written())[0]).run(word) == change.apply(word)
}

test "a large rule agrees with the model on words that match, or nearly do" (seed: u32) {
  var rng = random.new(seed)
  change = model.random_change(edit rng)
  machine = compile_rule(notation.parse(change.written())[0])
  for _ in 0..10 {
    word = change.example(edit rng)
    other = change.example(edit rng)
    expect machine.run(word) == change.apply(word)
    for at in 0..=word.size {
      for variant in [word[..at] + other, other + word[at..], word[..at] + ["x"] + word[at..]] {
        expect machine.run(variant) == change.apply(variant)
      }
    }
  }
}

test "in any shift of four sounds, each takes just one step" {
  sounds = ["p", "t", "k", "s"]
  images = [each(sounds), each(sounds), each(sounds), each(sounds)]
  expect changed("\{p t k s} > \{{images.join(" ")}}", "ptks") == images.join("")
}

test "three sounds can be repeated in any order" {
  sounds = ["k", "a", "r"]
  order = [each(0..3), each(0..3), each(0..3)]
  expected = order.map(at => sounds[at]).join("")
  expect changed("C V C > {order.map(at => "{at + 1}").join(" ")}", "karikar")
    == "{expected}i{expected}"
}

test "a file's rules apply in order" (history: model.History) {
  machine = compile(notation.parse(model.rules_file(history)))
  for word in model.words_up_to(3) { expect machine.run(word) == model.descendant(history, word) }
}

test "a file's large rules apply in order, to words that they match" (seed: u32) {
  var rng = random.new(seed)
  history = List.filled_by(4, _ => model.random_change(edit rng))
  machine = compile(notation.parse(model.rules_file(history)))
  for change in history {
    for _ in 0..10 {
      word = change.example(edit rng)
      expect machine.run(word) == model.descendant(history, word)
    }
  }
}
