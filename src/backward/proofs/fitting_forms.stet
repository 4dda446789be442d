// The idea: a row accepts the rest of a word that fits, so long as its start's reading describes
// the sounds before, and it has room for those that are left.
part of fitting_forms

// Whether this column leads from the start to the longer one.
spec fn is_longer(
  readings: Readings,
  sounds: Set<Sound>,
  start: Start,
  column: Int,
  longer: Start?,
) -> Bool {
  sound = sounds.keys().get(column)
  match longer {
    some(next) =>
      next.room == start.room - 1 and readings.has_move(start.reading, sound, next.reading)
    none => start.room == 0 or readings.has_move(start.reading, sound, none)
  }
}

spec fn are_longer(
  readings: Readings,
  sounds: Set<Sound>,
  start: Start?,
  next: [Size],
  starts: [Start?],
) -> Bool {
  here = start else return true
  every column, index in next {
    index < starts.size and is_longer(readings, sounds, here, column, starts[index])
  }
}

spec fn is_row_for(
  readings: Readings,
  sounds: Set<Sound>,
  start: Start?,
  row: Row,
  starts: [Start?],
) -> Bool {
  row.next.size == sounds.size + 1
    and are_longer(readings, sounds, start, row.next, starts)
    and if start is some(here) { readings.is_verdict(here.reading, row.is_final) } else { true }
}

spec fn are_rows_for(
  readings: Readings,
  sounds: Set<Sound>,
  rows: [Row],
  starts: [Start?],
) -> Bool {
  rows.size <= starts.size
    and every index, row in rows { is_row_for(readings, sounds, starts[index], row, starts) }
}

proof fn one_more_row(
  earlier: Readings,
  readings: Readings,
  sounds: Set<Sound>,
  rows: [Row],
  row: Row,
  known: [Start?],
  starts: [Start?],
) {
  require rows.size < known.size and known.is_prefix_of(starts) and readings.grew_from(earlier)
  require are_rows_for(earlier, sounds, rows, known)
  require is_row_for(readings, sounds, known[rows.size], row, starts)
  claim are_rows_for(readings, sounds, rows + [row], starts)
}

proof fn accepts_fitting_words(
  readings: Readings,
  sounds: Set<Sound>,
  automaton: Automaton,
  starts: [Start?],
  index: Int,
  word: AnyWord,
  at: Int,
) {
  require are_rows_for(readings, sounds, automaton.rows, starts)
    and automaton.rows.size == starts.size
  require readings.proto.is_named_by(sounds) and readings.proto.allows(word.sounds)
  require 0 <= index < starts.size and 0 <= at <= word.sounds.size
  require starts[index] is some(start)
    and start.room >= word.sounds.size - at
    and readings.describes(start.reading, word.sounds, at)
  decreases word.sounds.size - at
  claim automaton.accepts_from(index, columns_in(sounds, word.sounds[at..]))

  row = automaton.rows[index]
  if word.sounds.get(at) is some(sound) {
    column = column_in(sounds, sound)
    next = row.next[column]
    prove readings.proto.is_next(sounds.keys().get(column), word.sounds, at)
    accepts_fitting_words(readings, sounds, automaton, starts, next, word, at + 1)
  }
}
