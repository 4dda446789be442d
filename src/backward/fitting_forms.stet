// Builds the short words that fit a description, as the forms that a search starts from.
import ../columns { column_in, columns_in }
import ../numbering { number }
import ../proto { Proto }
import ../spelling { AnyWord, Sound }
import ./automaton { Automaton, Row }
import ./budget { Budget }
import ./forms { Forms }
import ./readings { Readings }

part proofs/fitting_forms

// Every word of up to `max_length` sounds that fits, before any rule has applied.
pub fn fitting_forms(
  proto: Proto,
  max_length: Size,
  sounds: Set<Sound>,
  edit budget: Budget,
) -> Forms {
  claim if succeeds { result.sounds.has_all(sounds) }
  claim every word: AnyWord {
    if succeeds and word.sounds.size <= max_length and proto.allows(word.sounds) {
      result.has(word.sounds)
    }
  }

  named = sounds.union(proto.sounds())
  automaton = short_words_that_fit(proto, max_length, named, edit budget)
  Forms { sounds: named, automaton: automaton.merged(edit budget) }
}

// Where the start of a word leads in the readings, and how many more sounds it may have.
data Start { reading: Size, room: Size }

// There's a row for each start, and one for none, which is the dead end.
fn short_words_that_fit(
  proto: Proto,
  max_length: Size,
  sounds: Set<Sound>,
  edit budget: Budget,
) -> Automaton {
  proved require proto.is_named_by(sounds)
  claim every word: AnyWord {
    if succeeds and word.sounds.size <= max_length and proto.allows(word.sounds) {
      result.accepts_from(0, columns_in(sounds, word.sounds))
    }
  }

  var readings = Readings(proto)
  spec fresh = readings
  var starts = Set<Start?>.of([Start { reading: 0, room: max_length }]), rows = List<Row>()
  while rows.size < starts.size {
    invariant readings.grew_from(fresh)

    // Row i stands for start i.
    invariant are_rows_for(readings, sounds, rows, starts.keys())
      and starts.keys()[0] == Start { reading: 0, room: max_length }

    spec earlier = readings
    spec known = starts.keys()
    start = starts.key_at(rows.size)
    row = row_for(start, sounds, edit readings, edit starts, edit budget)
    proof one_more_row(earlier, readings, sounds, rows, row, known, starts.keys())
    rows.push(row)
  }

  automaton = Automaton { rows }
  prove every word: AnyWord {
    if word.sounds.size <= max_length and proto.allows(word.sounds) {
      automaton.accepts_from(0, columns_in(sounds, word.sounds))
    }
  } by {
    accepts_fitting_words(readings, sounds, automaton, starts.keys(), 0, word, 0)
  }

  automaton
}

// Numbers the starts that are one sound longer, and returns the row that leads to them.
fn row_for(
  start: Start?,
  sounds: Set<Sound>,
  edit readings: Readings,
  edit starts: Set<Start?>,
  edit budget: Budget,
) -> Row {
  claim readings.grew_from(old readings) and (old starts).keys().is_prefix_of(starts.keys())
  claim if succeeds { is_row_for(readings, sounds, start, result, starts.keys()) }

  budget.spend(:entry, sounds.size + 1)
  var next = List<Size>()
  for column in 0..sounds.size + 1 {
    invariant next.size == column and are_longer(readings, sounds, start, next, starts.keys())

    var longer: Start? = none
    if start is some(Start { reading, room }) and room > 0 {
      sound = if column < sounds.size { some(sounds.key_at(column)) } else { none }
      if readings.move(reading, sound, edit budget) is some(to) {
        longer = Start { reading: to, room: room - 1 }
      }
    }

    next.push(number(edit starts, longer))
  }

  Row { is_final: start is some(here) and readings.fits(here.reading), next }
}
