// The binary format, which FORMAT.md describes.
import crc
import cursor { Cursor }
import leb128
import ./machine { Machine }
import ./spelling { Sound }
import ./transducer { Arc, Outlook, State, Transducer }

const signature = "SCMF"
const version: u8 = 1
const checksum_size = 4

pub table Defect   | message: Str {
  not_a_machine    | "not a machine file. A file of rules has to be compiled first"
  unknown_version  | "written in a version of the format that this program can't read"
  wrong_checksum   | "damaged or cut short: its checksum doesn't match"
  bad_symbol_table | "its symbol table has an invalid or repeated name"
  bad_transducer   | "one of its transducers is incomplete, or has a wrong sound or state number"
  bad_layout       | "its contents don't match the sizes that it gives"
}

pub fn encode(machine: Machine) -> List<u8> {
  var symbol_table = Set<Sound>()
  for transducer in machine.transducers { symbol_table.add_all(transducer.sounds) }
  encode_with(machine, symbol_table)
}

fn encode_with(machine: Machine, symbol_table: Set<Sound>) -> List<u8> {
  var out = copy signature.bytes
  out.push(version)
  put_number(edit out, symbol_table.size)
  for sound in symbol_table { cursor.put_length_prefixed(edit out, sound) }
  put_number(edit out, machine.transducers.size)
  for transducer in machine.transducers { put_transducer(edit out, transducer, symbol_table) }
  out.put_le32(crc.crc32(0, out))
  out
}

fn put_transducer(edit out: List<u8>, transducer: Transducer, symbol_table: Set<Sound>) {
  symbols: List<Size> = transducer.sounds.map(sound => {
    symbol_table.position(sound) else panic("the symbol table has every transducer's sounds")
  })

  put_numbers(edit out, symbols)
  put_number(edit out, transducer.lookahead.size)
  for outlook in transducer.lookahead {
    put_number(edit out, outlook.hint)
    put_numbers(edit out, outlook.next)
  }

  put_number(edit out, transducer.states.size)
  for state in transducer.states { put_state(edit out, state) }
}

fn put_state(edit out: List<u8>, state: State) {
  put_number(edit out, state.rows.size)
  for row in state.rows {
    put_number(edit out, row.size)
    for arc in row {
      put_numbers(edit out, arc.output)
      put_number(edit out, arc.next)
    }
  }

  put_numbers(edit out, state.ending)
}

fn put_number(edit out: List<u8>, number: Size) { leb128.put(edit out, u64(number)) }

fn put_numbers(edit out: List<u8>, numbers: [Size]) {
  put_number(edit out, numbers.size)
  for number in numbers { put_number(edit out, number) }
}

pub fn decode(file: [u8]) -> Machine {
  rest = file.strip_prefix(signature) else fail Defect.not_a_machine
  if rest.size <= checksum_size { fail Defect.wrong_checksum }
  if rest[0] != version { fail Defect.unknown_version }
  end = file.size - checksum_size
  if file.le32(end) != crc.crc32(0, file[..end]) { fail Defect.wrong_checksum }

  read_machine(file[signature.size + 1..end]) catch cursor.Error(_) { fail Defect.bad_layout }
}

// Lists grow as their items are read, so a false count can't claim more memory than the file fills.
fn read_machine(body: [u8]) -> Machine {
  var input = cursor.new(body), symbol_table = Set<Sound>(), transducers = List<Transducer>()
  for _ in 0..input.varint_size() {
    name = input.length_prefixed().utf8() else fail Defect.bad_symbol_table
    if not spelling.is_name(name) or not symbol_table.add(name) { fail Defect.bad_symbol_table }
  }

  for _ in 0..input.varint_size() { transducers.push(read_transducer(edit input, symbol_table)) }
  if not input.is_at_end() { fail Defect.bad_layout }
  Machine { transducers }
}

// This file's symbols are exchanged for names here, so they never meet another file's.
fn read_transducer(edit input: Cursor, symbol_table: Set<Sound>) -> Transducer {
  var sounds = Set<Sound>(), lookahead = List<Outlook>(), states = List<State>()
  for symbol in read_numbers(edit input) {
    if symbol >= symbol_table.size or not sounds.add(symbol_table.key_at(symbol)) {
      fail Defect.bad_transducer
    }
  }

  for _ in 0..input.varint_size() {
    hint = input.varint_size()
    lookahead.push(Outlook { hint, next: read_numbers(edit input) })
  }

  for _ in 0..input.varint_size() { states.push(read_state(edit input)) }
  Transducer.of(sounds, lookahead, states) else fail Defect.bad_transducer
}

fn read_state(edit input: Cursor) -> State {
  var rows = List<List<Arc>>()
  for _ in 0..input.varint_size() { rows.push(read_row(edit input)) }
  State { rows, ending: read_numbers(edit input) }
}

fn read_row(edit input: Cursor) -> List<Arc> {
  var row = List<Arc>()
  for _ in 0..input.varint_size() {
    output = read_numbers(edit input)
    row.push(Arc { output, next: input.varint_size() })
  }

  row
}

fn read_numbers(edit input: Cursor) -> List<Size> {
  var numbers = List<Size>()
  for _ in 0..input.varint_size() { numbers.push(input.varint_size()) }
  numbers
}
