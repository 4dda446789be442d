import codec
import random
import ./helpers { machine_for, run_all }
import ./machine { combine }
import ./model { History }
import ./older_files

fn sample() -> List<u8> { encode(machine_for("kʷ > [ch] / a _ i")) }

// A file with a valid header and checksum, whatever its body is.
fn sealed(body: List<u8>) -> List<u8> {
  var file = concat(["SCMF\u{1}", body])
  file.put_le32(crc.crc32(0, file))
  file
}

test "p > b is saved as the bytes that FORMAT.md shows" {
  expect codec.hex(encode(machine_for("p > b")))
    == "53434d46010201700162010200010200030100000103010000010203010000010100000003010100010100000000c9ab17e3"
}

// Sets are equal in any order, but the order of a transducer's sounds is what numbers its columns.
fn expect_same(restored: Machine, machine: Machine) {
  expect restored == machine
  expect restored.transducers.map(each => each.sounds.keys())
    == machine.transducers.map(each => each.sounds.keys())
}

fn expect_round_trip(machine: Machine) { expect_same(decode(encode(machine)), machine) }

test "a machine reads back as it was, however its file numbers the sounds" (
  history: History,
  seed: u32,
) {
  machine = machine_for(model.rules_file(history))
  expect_round_trip(machine)

  var rng = random.new(seed), names: List<Sound> = ["a", "p", "t", "ts", "unused"]
  rng.shuffle(edit names)
  expect_same(decode(encode_with(machine, Set.of(names))), machine)
}

test "a machine whose symbols and states take several bytes reads back as it was" {
  names = List.filled_by(200, index => "[s{index}]").join(" ")
  expect_round_trip(machine_for("C = {names}\nC > 0 / _ #"))
}

test "a file that another program numbered differently means the same" {
  names: List<u8> = [3, 1, 'b', 1, 'x', 1, 'p']
  sounds: List<u8> = [1, 2, 2, 0]  // One transducer, whose columns are p and b.
  lookahead: List<u8> = [1, 0, 3, 0, 0, 0]
  states: List<u8> = [1, 1, 3, 1, 1, 0, 1, 1, 0, 0, 0, 0]  // Both columns write b.
  foreign = decode(sealed(names + sounds + lookahead + states))
  expect foreign.run(["p", "x", "b"]) == ["b", "x", "b"]

  both = decode(encode(combine([machine_for("x > p"), foreign, machine_for("b > v / # _")])))
  expect both.run(["x", "p", "x"]) == ["v", "b", "b"]
}

test "a changed bit or a lost end is always noticed" {
  file = sample()
  for at in 0..file.size {
    expect decode(file[..at]) fails _
    for bit in 0..8 {
      var damaged = copy file
      damaged[at] ^= 1 << bit
      expect decode(damaged) fails _
    }
  }
}

// A file with no sounds and one transducer. The default tables are valid, and change nothing.
fn with_tables(
  lookahead: List<u8> = [1, 0, 1, 0],
  states: List<u8> = [1, 1, 1, 0, 0, 0],
) -> List<u8> {
  start: List<u8> = [0, 1, 0]
  sealed(start + lookahead + states)
}

test "tables that are incomplete, or name what isn't there, are refused" {
  expect decode(with_tables()).run(["a"]) == ["a"]
  expect decode(with_tables(lookahead: [0])) fails :bad_transducer
  expect decode(with_tables(lookahead: [1, 1, 1, 0])) fails :bad_transducer  // no hint 1
  expect decode(with_tables(lookahead: [1, 0, 0])) fails :bad_transducer     // no columns
  expect decode(with_tables(lookahead: [1, 0, 1, 1])) fails :bad_transducer  // no state 1
  expect decode(with_tables(states: [0])) fails :bad_transducer
  expect decode(with_tables(states: [1, 1, 0, 0])) fails :bad_transducer              // no columns
  expect decode(with_tables(states: [2, 1, 1, 0, 0, 0, 0, 0])) fails :bad_transducer  // no rows
  expect decode(with_tables(states: [1, 1, 1, 0, 1, 0])) fails :bad_transducer        // no state 1
  expect decode(with_tables(states: [1, 1, 1, 1, 0, 0, 0])) fails :bad_transducer     // no sound 0
  expect decode(with_tables(states: [1, 1, 1, 0, 0, 1, 0])) fails :bad_transducer     // no sound 0
}

test "a right checksum doesn't excuse wrong sizes or sounds" {
  expect decode(sealed([0, 0, 0])) fails :bad_layout
  expect decode(sealed([0, 0xff, 0xff, 0xff, 0xff, 0x7f])) fails :bad_layout
  expect decode(sealed([1, 1, 'p', 1, 2, 0, each(0, 1)])) fails :bad_transducer
  expect decode(sealed([2, 1, 'p', 1, 'p'])) fails :bad_symbol_table
  expect decode(sealed([1, 1, each(0xff, 0x1b, ']')])) fails :bad_symbol_table
  expect decode(sealed([1, 3, 'e', 0xcc, 0x81])) fails :bad_symbol_table
}

test "a file of another kind or version is told apart from a damaged machine" {
  expect decode("p > b") fails :not_a_machine
  expect decode("SCMF\u{2}....") fails :unknown_version
}

test "a rule that was saved with both g and ɡ runs as if it had been typed with g" {
  machine = decode(older_files.ipa_g_after_keyboard_g)
  expect run_all(machine, "ga rga rɡa gg ɡɡɡ") == "ga rɣa rɣa gɣ gɣɣ"
  expect_round_trip(machine)
}

test "whatever its tables are, a file with both g and ɡ is refused or can be run" {
  file = older_files.ipa_g_after_keyboard_g
  var body = copy file[5..file.size - 4]
  body[each(0..body.size)] = each(0, 1, 2, 5)
  machine = decode(sealed(body)) catch _ { return }
  _ = run_all(machine, "rggaɣg")
  expect_round_trip(machine)
}

test "any file that's accepted can be run" (position: u16, byte: u8) {
  file = sample()
  var body = copy file[5..file.size - 4]
  body[Int(position) % body.size] = byte
  machine = decode(sealed(body)) catch _ { return }
  _ = machine.run(["a", "kʷ", "i", "x", "a", "kʷ"])
  expect_round_trip(machine)
}
