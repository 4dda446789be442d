import random
import ./helpers { machine_for, run_all }
import ./machine { Machine }
import ./model

// Compiles one rule with t and [ts] as two sounds, and then merges them into t.
fn with_one_t(rule: Str) -> Machine {
  saved = machine_for(rule).transducers[0]
  names: List<Sound> = saved.sounds.map(sound => if sound == "ts" { "t" } else { sound })
  transducer = merged(names, saved.lookahead, saved.states) else panic("its tables are valid")
  Machine { transducers: [transducer] }
}

test "a merged sound does the work of each spelling" {
  expect run_all(with_one_t("[ts] > t"), "ata") == "ata"
  expect run_all(with_one_t(`{t [ts]} > k / _ #`), "tat") == "tak"
  expect run_all(with_one_t("[ts] > s / t _"), "t tt ttt") == "t ts tss"
  expect run_all(with_one_t("t [ts] > s"), "t tt ttt tttt") == "t s st ss"
  expect run_all(with_one_t("0 > a / t _ [ts], [ts] _ #"), "ttx xt") == "tatx xta"
  expect run_all(with_one_t(`{t p} a [ts] > 3 2 1`), "pat tatat") == "tap tatat"
  expect run_all(with_one_t(`{t [ts]} > {t k}`), "t") == "k"
}

test "a rule that changes the spellings in different ways has no merged form" {
  expect with_one_t(each(`{t [ts]} > {k x}`, `{t [ts]} a > a {k x} / p _`)) fails Clash {}
}

test "a change to one spelling of a set applies only if the other is kept as the target's last" {
  expect run_all(with_one_t(`a {t [ts]} > a {t x}`), "at") == "ax"
  expect with_one_t(each(`{t [ts]} a > {t x} a`, `a {t [ts]} > {t x} a`)) fails Clash {}
}

test "a merged rule does what it would if it had been typed with one spelling" (seed: u32) {
  var rng = random.new(seed)
  for _ in 0..5 {
    change = model.random_change(edit rng)
    retyped = machine_for(change.written().replace("[ts]", "t")) catch _ {
      // With one spelling it's a swap or a clash, so there's nothing to compare it with.
      continue
    }

    machine = with_one_t(change.written())
    var words = model.words_up_to(3)
    for _ in 0..10 {
      (word, other) = (change.example(edit rng), change.example(edit rng))
      for at in 0..=word.size { words += [word[..at] + other, other + word[at..]] }
    }

    for word in words {
      typed: List<Sound> = word.map(sound => if sound == "ts" { "t" } else { sound })
      expect machine.run(typed) == retyped.run(typed)
    }
  }
}

test "tables that are incomplete aren't merged" {
  saved = machine_for("t > [ts]").transducers[0]
  expect merged(["t", "t", "a"], saved.lookahead, saved.states) is none
  expect merged(["t", "t"], [], saved.states) is none
}
