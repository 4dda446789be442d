// The binary format, which FORMAT.md describes.
import crc
import cursor { Cursor }
import leb128
import ./machine { Arc, Machine, State, Symbol }
import ./spelling { Sound }

const signature = "SCMF"
const version: u8 = 1
const checksum_size = 4

pub table Defect   | message: Str {
  not_a_machine    | "not a machine file. A file of rules has to be compiled first"
  unknown_version  | "written in a version of the format that this program can't read"
  wrong_checksum   | "damaged or cut short: its checksum doesn't match"
  bad_symbol_table | "its symbol table has an invalid or repeated name"
  bad_states       | "its states are missing, or refer to a sound or a state that it lacks"
  bad_layout       | "its contents don't match the sizes that it gives"
}

pub fn encode(machine: Machine) -> List<u8> {
  var out = copy signature.bytes
  out.push(version)
  put_number(edit out, machine.sounds.size)
  for sound in machine.sounds { cursor.put_length_prefixed(edit out, sound) }
  put_number(edit out, machine.states.size)
  for state in machine.states {
    for arc in state.arcs {
      put_symbols(edit out, arc.output)
      put_number(edit out, arc.next)
    }

    put_symbols(edit out, state.ending)
  }

  out.put_le32(crc.crc32(0, out))
  out
}

fn put_number(edit out: List<u8>, number: Size) { leb128.put(edit out, u64(number)) }

fn put_symbols(edit out: List<u8>, symbols: [Symbol]) {
  put_number(edit out, symbols.size)
  for symbol in symbols { put_number(edit out, symbol) }
}

pub fn decode(file: [u8]) -> Machine {
  rest = file.strip_prefix(signature) else fail Defect.not_a_machine
  if rest.size <= checksum_size { fail Defect.wrong_checksum }
  if rest[0] != version { fail Defect.unknown_version }
  end = file.size - checksum_size
  if file.le32(end) != crc.crc32(0, file[..end]) { fail Defect.wrong_checksum }

  read_machine(file[signature.size + 1..end]) catch cursor.Error(_) { fail Defect.bad_layout }
}

// Lists grow as their items are read, so a false count can't claim more memory than the file fills.
fn read_machine(body: [u8]) -> Machine {
  var input = cursor.new(body), sounds = Set<Sound>(), states = List<State>()
  for _ in 0..input.varint_size() {
    name = input.length_prefixed().utf8() else fail Defect.bad_symbol_table
    if not spelling.is_name(name) or not sounds.add(name) { fail Defect.bad_symbol_table }
  }

  for _ in 0..input.varint_size() { states.push(read_state(edit input, sounds.size)) }
  if not input.is_at_end() { fail Defect.bad_layout }
  Machine.of(sounds, states) else fail Defect.bad_states
}

fn read_state(edit input: Cursor, sound_count: Size) -> State {
  var arcs = List<Arc>()
  for _ in 0..=sound_count {
    output = read_symbols(edit input)
    arcs.push(Arc { output, next: input.varint_size() })
  }

  State { arcs, ending: read_symbols(edit input) }
}

fn read_symbols(edit input: Cursor) -> List<Symbol> {
  var symbols = List<Symbol>()
  for _ in 0..input.varint_size() { symbols.push(input.varint_size()) }
  symbols
}
