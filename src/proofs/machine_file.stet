// The bytes of each part of a file, as FORMAT.md gives them. A part's writer claims to append
// those. Its reader claims that if they come next, it returns the same value and moves past them.
part of machine_file

spec fn numbers_bytes(numbers: [Size]) -> List<u8> {
  leb128.encoding(numbers.size) + numbers.flat_map(number => leb128.encoding(number))
}

spec fn arc_bytes(arc: Arc) -> List<u8> { numbers_bytes(arc.output) + leb128.encoding(arc.next) }

spec fn row_bytes(row: [Arc]) -> List<u8> { leb128.encoding(row.size) + row.flat_map(arc_bytes) }

spec fn rows_bytes(rows: [List<Arc>]) -> List<u8> {
  leb128.encoding(rows.size) + rows.flat_map(row => row_bytes(row))
}

spec fn state_bytes(state: State) -> List<u8> {
  rows_bytes(state.rows) + numbers_bytes(state.ending)
}

spec fn states_bytes(states: [State]) -> List<u8> {
  leb128.encoding(states.size) + states.flat_map(state_bytes)
}

spec fn outlook_bytes(outlook: Outlook) -> List<u8> {
  leb128.encoding(outlook.hint) + numbers_bytes(outlook.next)
}

spec fn lookahead_bytes(lookahead: [Outlook]) -> List<u8> {
  leb128.encoding(lookahead.size) + lookahead.flat_map(outlook_bytes)
}

spec fn symbols_of(sounds: Set<Sound>, symbol_table: Set<Sound>) -> List<Size> {
  sounds.keys().map(sound => Size(symbol_table.position(sound) else 0))
}

spec fn transducer_bytes(transducer: Transducer, symbol_table: Set<Sound>) -> List<u8> {
  numbers_bytes(symbols_of(transducer.sounds, symbol_table))
    + lookahead_bytes(transducer.lookahead)
    + states_bytes(transducer.states)
}

spec fn each_transducer_bytes(transducers: [Transducer], symbol_table: Set<Sound>) -> List<u8> {
  transducers.flat_map(transducer => transducer_bytes(transducer, symbol_table))
}

spec fn transducers_bytes(transducers: [Transducer], symbol_table: Set<Sound>) -> List<u8> {
  leb128.encoding(transducers.size) + each_transducer_bytes(transducers, symbol_table)
}

spec fn name_bytes(name: Str) -> List<u8> { leb128.encoding(name.size) + name.bytes }

spec fn symbol_table_bytes(symbol_table: Set<Sound>) -> List<u8> {
  leb128.encoding(symbol_table.size) + symbol_table.keys().flat_map(name => name_bytes(name))
}

spec fn body_bytes(machine: Machine, symbol_table: Set<Sound>) -> List<u8> {
  symbol_table_bytes(symbol_table) + transducers_bytes(machine.transducers, symbol_table)
}
