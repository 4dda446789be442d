import random
import ./helpers { machine_for, run_all }
import ./model { History }

test "the order of the files matters" {
  voicing = machine_for("p > b / a _ a")
  shortening = machine_for("pp > p")
  expect run_all(combine(voicing, shortening), "apa appa") == "aba apa"
  expect run_all(combine(shortening, voicing), "apa appa") == "aba aba"
}

test "sounds are matched by name, and not by number" {
  first = machine_for("p > b")
  second = machine_for("b > v")
  expect first.sounds.keys() == ["p", "b"] and second.sounds.keys() == ["b", "v"]
  both = combine(first, second)
  expect both.sounds.keys() == ["p", "b", "v"]
  expect run_all(both, "pbvx") == "vvvx"
}

test "each file keeps its own classes" {
  both = combine(machine_for("V = a\np > b / V _"), machine_for("V = i\nt > d / V _"))
  expect run_all(both, "ap ip at it") == "ab ip at id"
}

test "sounds that the first machine holds to the end still reach the second" {
  both = combine(machine_for("k > s / _ i"), machine_for("k > 0 / _ #"))
  expect run_all(both, "ak aki akx") == "a asi akx"
}

fn shuffled(machine: Machine, seed: u32) -> Machine {
  var rng = random.new(seed), sounds = machine.sounds.keys()
  rng.shuffle(edit sounds)
  renumber(machine, Set.of(sounds))
}

test "combined files act as their rules do in turn, however they're numbered" (
  early: History,
  late: History,
  seeds: (u32, u32),
) {
  both = combine(
    shuffled(machine_for(model.rules_file(early)), seeds.0),
    shuffled(machine_for(model.rules_file(late)), seeds.1),
  )

  for word in model.words_up_to(3) {
    expect both.run(word) == model.descendant(early + late, word)
  }
}
