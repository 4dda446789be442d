// The binary format, which FORMAT.md describes.
import crc
import cursor { Cursor }
import leb128
import ./machine { Machine }
import ./merging { merged }
import ./spelling { Sound }
import ./transducer { Arc, Outlook, State, Transducer }

part proofs/machine_file

pub const signature = "SCMF"
const version: u8 = 1
const header_size = signature.size + 1
const checksum_size = 4

pub table Defect   | message: Str {
  not_a_machine    | "not a machine file. A file of rules has to be compiled first"
  unknown_version  | "written in a version of the format that this program can't read"
  wrong_checksum   | "damaged or cut short: its checksum doesn't match"
  bad_symbol_table | "its symbol table has an invalid or repeated name"
  bad_transducer   | "one of its transducers is incomplete, or has a wrong sound or state number"
  bad_layout       | "its contents don't match the sizes that it gives"
  clashing_g       | "one of its rules changes g and ɡ in different ways, but they're now one sound. Mend that rule, and compile it again"
}

pub fn encode(machine: Machine) -> List<u8> {
  // A saved machine reads back as it was.
  claim identical(decode(result), machine)

  var symbol_table = Set<Sound>()
  for at, transducer in machine.transducers {
    invariant has_valid_names(symbol_table)
      and has_sounds_of(symbol_table, machine.transducers[..at])

    symbol_table.add_all(transducer.sounds)
  }

  encode_with(machine, symbol_table)
}

fn encode_with(machine: Machine, symbol_table: Set<Sound>) -> List<u8> {
  // It reads back the same however the symbol table numbers the sounds, and whatever others it has.
  claim if has_valid_names(symbol_table) and has_sounds_of(symbol_table, machine.transducers) {
    identical(decode(result), machine)
  }

  var out = copy signature.bytes
  out.push(version)
  put_symbol_table(edit out, symbol_table)
  put_transducers(edit out, machine.transducers, symbol_table)
  out.put_le32(crc.crc32(0, out))
  out
}

pub fn decode(file: [u8]) -> Machine {
  claim if succeeds { is_sealed(file) }
  claim every machine: Machine, symbol_table: Set<Sound> {
    if is_sealed(file)
        and is_body(file[header_size..file.size - checksum_size], machine, symbol_table) {
      succeeds and identical(result, machine)
    }
  }

  rest = file.strip_prefix(signature) else fail Defect.not_a_machine
  if rest.size <= checksum_size { fail Defect.wrong_checksum }
  if rest[0] != version { fail Defect.unknown_version }
  end = file.size - checksum_size
  if file.le32(end) != crc.crc32(0, file[..end]) { fail Defect.wrong_checksum }

  read_machine(file[header_size..end]) catch cursor.Error(_) { fail Defect.bad_layout }
}

// It has this version's header, and the right checksum.
spec fn is_sealed(file: [u8]) -> Bool {
  end = file.size - checksum_size
  end >= header_size
    and file.starts_with(signature.bytes + [version])
    and file.le32(end) == crc.crc32_of(0, file[..end])
}

spec fn has_valid_names(symbol_table: Set<Sound>) -> Bool {
  every name in symbol_table { spelling.is_name(name) }
}

spec fn has_sounds_of(symbol_table: Set<Sound>, transducers: [Transducer]) -> Bool {
  every transducer in transducers { symbol_table.has_all(transducer.sounds) }
}

spec fn is_body(body: [u8], machine: Machine, symbol_table: Set<Sound>) -> Bool {
  has_valid_names(symbol_table)
    and has_sounds_of(symbol_table, machine.transducers)
    and body == body_bytes(machine, symbol_table)
}

// ## Writing

fn put_symbol_table(edit out: List<u8>, symbol_table: Set<Sound>) {
  claim out == old out + symbol_table_bytes(symbol_table)

  put_number(edit out, symbol_table.size)
  for at in 0..symbol_table.size {
    invariant out
      == old out
        + leb128.encoding(symbol_table.size)
        + symbol_table.keys()[..at].flat_map(name => name_bytes(name))

    cursor.put_length_prefixed(edit out, symbol_table.key_at(at))
  }
}

fn put_transducers(edit out: List<u8>, transducers: [Transducer], symbol_table: Set<Sound>) {
  claim out == old out + transducers_bytes(transducers, symbol_table)

  put_number(edit out, transducers.size)
  for at, transducer in transducers {
    invariant out
      == old out
        + leb128.encoding(transducers.size)
        + each_transducer_bytes(transducers[..at], symbol_table)

    put_transducer(edit out, transducer, symbol_table)
  }
}

fn put_transducer(edit out: List<u8>, transducer: Transducer, symbol_table: Set<Sound>) {
  claim out == old out + transducer_bytes(transducer, symbol_table)

  symbols: List<Size> = transducer.sounds.keys().map(sound => {
    symbol_table.position(sound) else panic("the symbol table has every transducer's sounds")
  })

  put_numbers(edit out, symbols)
  put_lookahead(edit out, transducer.lookahead)
  put_states(edit out, transducer.states)
}

fn put_lookahead(edit out: List<u8>, lookahead: [Outlook]) {
  claim out == old out + lookahead_bytes(lookahead)

  put_number(edit out, lookahead.size)
  for at, outlook in lookahead {
    invariant out
      == old out + leb128.encoding(lookahead.size) + lookahead[..at].flat_map(outlook_bytes)

    put_number(edit out, outlook.hint)
    put_numbers(edit out, outlook.next)
  }
}

fn put_states(edit out: List<u8>, states: [State]) {
  claim out == old out + states_bytes(states)

  put_number(edit out, states.size)
  for at, state in states {
    invariant out == old out + leb128.encoding(states.size) + states[..at].flat_map(state_bytes)

    put_rows(edit out, state.rows)
    put_numbers(edit out, state.ending)
  }
}

fn put_rows(edit out: List<u8>, rows: [List<Arc>]) {
  claim out == old out + rows_bytes(rows)

  put_number(edit out, rows.size)
  for at, row in rows {
    invariant out
      == old out + leb128.encoding(rows.size) + rows[..at].flat_map(row => row_bytes(row))

    put_row(edit out, row)
  }
}

fn put_row(edit out: List<u8>, row: [Arc]) {
  claim out == old out + row_bytes(row)

  put_number(edit out, row.size)
  for at, arc in row {
    invariant out == old out + leb128.encoding(row.size) + row[..at].flat_map(arc_bytes)

    put_numbers(edit out, arc.output)
    put_number(edit out, arc.next)
  }
}

fn put_numbers(edit out: List<u8>, numbers: [Size]) {
  claim out == old out + numbers_bytes(numbers)

  put_number(edit out, numbers.size)
  for at, number in numbers {
    invariant out
      == old out
        + leb128.encoding(numbers.size)
        + numbers[..at].flat_map(number => leb128.encoding(number))

    put_number(edit out, number)
  }
}

fn put_number(edit out: List<u8>, number: Size) {
  claim out == old out + leb128.encoding(number)

  leb128.put(edit out, u64(number))
}

// ## Reading
// Lists grow as their items are read, so a false count can't claim more memory than the file fills.

fn read_machine(body: [u8]) -> Machine {
  claim every machine: Machine, symbol_table: Set<Sound> {
    if is_body(body, machine, symbol_table) { succeeds and identical(result, machine) }
  }

  var input = cursor.new(body)
  names = read_symbol_table(edit input)
  transducers = read_transducers(edit input, names)
  if not input.is_at_end() { fail Defect.bad_layout }
  Machine { transducers }
}

fn read_symbol_table(edit input: Cursor) -> Set<Sound> {
  claim every names: Set<Sound> {
    if has_valid_names(names) and (old input.rest).starts_with(symbol_table_bytes(names)) {
      succeeds
        and identical(result, names)
        and old input.rest == symbol_table_bytes(names) + input.rest
    }
  }

  proof maps_go_by_entries()
  count = input.varint_size()
  var found = Set<Sound>()
  for at in 0..count {
    invariant every names: Set<Sound> {
      if has_valid_names(names) and (old input.rest).starts_with(symbol_table_bytes(names)) {
        count == names.size
          and found.keys() == names.keys()[..at]
          and old input.rest
            == leb128.encoding(count)
              + names.keys()[..at].flat_map(name => name_bytes(name))
              + input.rest
      }
    }

    prove every names: Set<Sound> {
      if has_valid_names(names) and (old input.rest).starts_with(symbol_table_bytes(names)) {
        spelling.is_name(names.keys()[at])
          and input.rest.starts_with(name_bytes(names.keys()[at]))
          and not found.has(names.keys()[at])
      }
    }

    if not found.add(read_name(edit input)) { fail Defect.bad_symbol_table }
  }

  found
}

fn read_name(edit input: Cursor) -> Sound {
  claim every name: Sound {
    if spelling.is_name(name) and (old input.rest).starts_with(name_bytes(name)) {
      succeeds and result == name and old input.rest == name_bytes(name) + input.rest
    }
  }

  found = input.length_prefixed().utf8() else fail Defect.bad_symbol_table
  if not spelling.is_saved_name(found) { fail Defect.bad_symbol_table }
  found
}

fn read_transducers(edit input: Cursor, symbol_table: Set<Sound>) -> List<Transducer> {
  claim every transducers: List<Transducer> {
    if has_sounds_of(symbol_table, transducers)
        and (old input.rest).starts_with(transducers_bytes(transducers, symbol_table)) {
      succeeds
        and identical(result, transducers)
        and old input.rest == transducers_bytes(transducers, symbol_table) + input.rest
    }
  }

  count = input.varint_size()
  var found = List<Transducer>()
  for at in 0..count {
    invariant every transducers: List<Transducer> {
      if has_sounds_of(symbol_table, transducers)
          and (old input.rest).starts_with(transducers_bytes(transducers, symbol_table)) {
        count == transducers.size
          and identical(found[..], transducers[..at])
          and old input.rest
            == leb128.encoding(count)
              + each_transducer_bytes(transducers[..at], symbol_table)
              + input.rest
      }
    }

    found.push(read_transducer(edit input, symbol_table))
  }

  found
}

fn read_transducer(edit input: Cursor, symbol_table: Set<Sound>) -> Transducer {
  claim every transducer: Transducer {
    if symbol_table.has_all(transducer.sounds)
        and (old input.rest).starts_with(transducer_bytes(transducer, symbol_table)) {
      succeeds
        and identical(result, transducer)
        and old input.rest == transducer_bytes(transducer, symbol_table) + input.rest
    }
  }

  sounds = sounds_named(read_numbers(edit input), symbol_table)
  lookahead = read_lookahead(edit input)
  states = read_states(edit input)
  if sounds.any(sound => spelling.has_ipa_g(sound)) { return respelled(sounds, lookahead, states) }

  Transducer.of(sounds, lookahead, states) else fail Defect.bad_transducer
}

// A transducer that was saved while ɡ was a sound of its own.
fn respelled(
  saved: Set<Sound>,
  take lookahead: List<Outlook>,
  take states: List<State>,
) -> Transducer {
  names = saved.map(name => spelling.name_of(name))
  sounds = Set.of(names)
  transducer = if sounds.size == saved.size {
    Transducer.of(sounds, lookahead, states)
  } else {
    merged(names, lookahead, states) catch merging.Clash(_) { fail Defect.clashing_g }
  }

  transducer else fail Defect.bad_transducer
}

// This file's symbols are exchanged for names here, so they never meet another file's.
fn sounds_named(symbols: [Size], symbol_table: Set<Sound>) -> Set<Sound> {
  claim every sounds: Set<Sound> {
    if symbol_table.has_all(sounds) and symbols == symbols_of(sounds, symbol_table) {
      succeeds and identical(result, sounds)
    }
  }

  proof maps_go_by_entries()
  var found = Set<Sound>()
  for at, symbol in symbols {
    invariant every sounds: Set<Sound> {
      if symbol_table.has_all(sounds) and symbols == symbols_of(sounds, symbol_table) {
        found.keys() == sounds.keys()[..at]
      }
    }

    if symbol >= symbol_table.size or not found.add(symbol_table.key_at(symbol)) {
      fail Defect.bad_transducer
    }
  }

  found
}

fn read_lookahead(edit input: Cursor) -> List<Outlook> {
  claim every lookahead: List<Outlook> {
    if (old input.rest).starts_with(lookahead_bytes(lookahead)) {
      succeeds and result == lookahead and old input.rest == lookahead_bytes(lookahead) + input.rest
    }
  }

  count = input.varint_size()
  var found = List<Outlook>()
  for at in 0..count {
    invariant every lookahead: List<Outlook> {
      if (old input.rest).starts_with(lookahead_bytes(lookahead)) {
        count == lookahead.size
          and found == lookahead[..at]
          and old input.rest
            == leb128.encoding(count) + lookahead[..at].flat_map(outlook_bytes) + input.rest
      }
    }

    found.push(read_outlook(edit input))
  }

  found
}

fn read_outlook(edit input: Cursor) -> Outlook {
  claim every outlook: Outlook {
    if (old input.rest).starts_with(outlook_bytes(outlook)) {
      succeeds and result == outlook and old input.rest == outlook_bytes(outlook) + input.rest
    }
  }

  hint = input.varint_size()
  Outlook { hint, next: read_numbers(edit input) }
}

fn read_states(edit input: Cursor) -> List<State> {
  claim every states: List<State> {
    if (old input.rest).starts_with(states_bytes(states)) {
      succeeds and result == states and old input.rest == states_bytes(states) + input.rest
    }
  }

  count = input.varint_size()
  var found = List<State>()
  for at in 0..count {
    invariant every states: List<State> {
      if (old input.rest).starts_with(states_bytes(states)) {
        count == states.size
          and found == states[..at]
          and old input.rest
            == leb128.encoding(count) + states[..at].flat_map(state_bytes) + input.rest
      }
    }

    found.push(read_state(edit input))
  }

  found
}

fn read_state(edit input: Cursor) -> State {
  claim every state: State {
    if (old input.rest).starts_with(state_bytes(state)) {
      succeeds and result == state and old input.rest == state_bytes(state) + input.rest
    }
  }

  rows = read_rows(edit input)
  State { rows, ending: read_numbers(edit input) }
}

fn read_rows(edit input: Cursor) -> List<List<Arc>> {
  claim every rows: List<List<Arc>> {
    if (old input.rest).starts_with(rows_bytes(rows)) {
      succeeds and result == rows and old input.rest == rows_bytes(rows) + input.rest
    }
  }

  count = input.varint_size()
  var found = List<List<Arc>>()
  for at in 0..count {
    invariant every rows: List<List<Arc>> {
      if (old input.rest).starts_with(rows_bytes(rows)) {
        count == rows.size
          and found == rows[..at]
          and old input.rest
            == leb128.encoding(count) + rows[..at].flat_map(row => row_bytes(row)) + input.rest
      }
    }

    found.push(read_row(edit input))
  }

  found
}

fn read_row(edit input: Cursor) -> List<Arc> {
  claim every row: List<Arc> {
    if (old input.rest).starts_with(row_bytes(row)) {
      succeeds and result == row and old input.rest == row_bytes(row) + input.rest
    }
  }

  count = input.varint_size()
  var found = List<Arc>()
  for at in 0..count {
    invariant every row: List<Arc> {
      if (old input.rest).starts_with(row_bytes(row)) {
        count == row.size
          and found == row[..at]
          and old input.rest == leb128.encoding(count) + row[..at].flat_map(arc_bytes) + input.rest
      }
    }

    found.push(read_arc(edit input))
  }

  found
}

fn read_arc(edit input: Cursor) -> Arc {
  claim every arc: Arc {
    if (old input.rest).starts_with(arc_bytes(arc)) {
      succeeds and result == arc and old input.rest == arc_bytes(arc) + input.rest
    }
  }

  output = read_numbers(edit input)
  Arc { output, next: input.varint_size() }
}

fn read_numbers(edit input: Cursor) -> List<Size> {
  claim every numbers: List<Size> {
    if (old input.rest).starts_with(numbers_bytes(numbers)) {
      succeeds and result == numbers and old input.rest == numbers_bytes(numbers) + input.rest
    }
  }

  count = input.varint_size()
  var found = List<Size>()
  for at in 0..count {
    invariant every numbers: List<Size> {
      if (old input.rest).starts_with(numbers_bytes(numbers)) {
        count == numbers.size
          and found == numbers[..at]
          and old input.rest
            == leb128.encoding(count)
              + numbers[..at].flat_map(number => leb128.encoding(number))
              + input.rest
      }
    }

    found.push(input.varint_size())
  }

  found
}
