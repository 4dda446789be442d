import random
import ../helpers { is_form, machine_for, short_forms }
import ../model { History }

test "the forms are just the descendants of the short words" (history: History) {
  forms = short_forms(model.rules_file(history), 2, 1_000_000_000)
  descendants = Set.of(model.words_up_to(2).map(word => model.descendant(history, word)))
  for word in descendants { expect is_form(forms, word) }
  for word in model.words_up_to(4) { expect is_form(forms, word) == descendants.has(word) }
}

test "rough forms have all the descendants of the short words, and none that's longer" (seed: u32) {
  var rng = random.new(seed), budget = Budget(1_000_000_000)
  change = model.random_change(edit rng)
  transducer = machine_for(change.written()).transducers[0]
  short = Forms.up_to(3, Set.of(["a", "p", "t", "ts"]), edit budget)
  forms = forms_through(short, transducer, Sketch.rough(transducer, edit budget), edit budget)
  descendants = model.words_up_to(3).map(word => change.apply(word))
  for word in descendants { expect is_form(forms, word) }
  for word in model.words_up_to(4) {
    expect not is_form(forms, word) or descendants.any(other => other.size == word.size)
  }
}

test "forms stay exact after a swap, but don't grow with the runs of sounds that a rule repeats" {
  sounds = "bcdfghjklmnpqrstvwxz".char_list().map(c => "{c}")
  classes = "C = {sounds.join(" ")}\n"
  var budget = Budget(1_000_000_000)
  short = Forms.up_to(3, Set.of(sounds), edit budget)

  repeat = machine_for("{classes}C C C > 1 2 3 1 2 3 / # _").transducers[0]
  repeated = forms_after(short, repeat, edit budget)
  expect repeated.automaton.rows.size < 100 and is_form(repeated, spelling.parse_word("bcdbcd"))

  chain = machine_for("{classes}C > b\nC C C > 3 2 1").transducers
  swapped = forms_after(forms_after(short, chain[0], edit budget), chain[1], edit budget)
  expect is_form(swapped, ["b", "b", "b"]) and not is_form(swapped, ["b", "b", "c"])
}

test "the forms don't grow with the number of rules" {
  rules = "0 > t / a _\nt > 0\n".repeat(30)
  expect short_forms(rules, 5, 1_000_000).automaton.rows.size == 7
}

test "forms that keep growing run out of steps" {
  expect short_forms("0 > a\n".repeat(40), 3, 1_000_000) fails OutOfSteps {}
}
