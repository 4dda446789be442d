import ./helpers { machine_for, run_all }
import ./machine_file { decode, encode }
import ./model { History }

// Each machine goes through a file of its own, and so does the result.
fn combine_files(machines: [Machine]) -> Machine {
  decode(encode(combine(machines.map(machine => decode(encode(machine))))))
}

test "the order of the files matters" {
  voicing = machine_for("p > b / a _ a")
  shortening = machine_for("pp > p")
  expect run_all(combine_files([voicing, shortening]), "apa appa") == "aba apa"
  expect run_all(combine_files([shortening, voicing]), "apa appa") == "aba aba"
}

test "sounds are matched by name, and not by number" {
  first = machine_for("p > b")
  second = machine_for("b > v")
  expect encode(first)[5..10] == [2, 1, 'p', 1, 'b']
  expect encode(second)[5..10] == [2, 1, 'b', 1, 'v']
  both = combine_files([first, second])
  expect encode(both)[5..12] == [3, 1, 'p', 1, 'b', 1, 'v']
  expect run_all(both, "pbvx") == "vvvx"
}

test "a name is the same in two files, however each student typed it" {
  first = machine_for("x > {each("\u{e9}", "e\u{301}", "[e\u{301}]")}")
  second = machine_for("{each("\u{e9}", "e\u{301}", "[\u{e9}]")} > i")
  expect run_all(combine_files([first, second]), "xe") == "ie"
}

test "each file keeps its own classes" {
  both = combine_files([machine_for("V = a\np > b / V _"), machine_for("V = i\nt > d / V _")])
  expect run_all(both, "ap ip at it") == "ab ip at id"
}

test "a word's last sound, which one file's rule nearly matched, is changed by the next file" {
  both = combine_files([machine_for("k > s / _ i"), machine_for("k > 0 / _ #")])
  expect run_all(both, "ak aki akx") == "a asi akx"
}

test "combined files act as their rules do in turn" (early: History, late: History) {
  both = combine_files([machine_for(model.rules_file(early)), machine_for(model.rules_file(late))])
  for word in model.words_up_to(3) {
    expect both.run(word) == model.descendant(early + late, word)
  }
}
