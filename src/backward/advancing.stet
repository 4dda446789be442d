// Pushes forms through a rule, to find the forms after it.
//
// A form can go through the rule's sketch in several ways at once, so the ways are first laid out
// as a network. That's then made into an automaton.
import ../columns { Column, column_in, columns_in, find_column }
import ../numbering { number }
import ../spelling { AnyWord, Sound }
import ../transducer { Transducer }
import ./budget { Budget, OutOfSteps }
import ./forms { Forms, is_dead_end }
import ./network { Fork, Move, Network, ends_from, ends_from_any, moving_first }
import ./sketch { Choice, Sketch, spells }
import ./tuning { max_exact_states, max_growth, max_steps_per_entry, spare_rows }

part proofs/advancing

// What the transducer makes of these forms, and perhaps more.
//
// After a reduplication, exact forms need a row for each run of sounds that's repeated, and every
// later rule pays for them. Rough forms stay small, but rule out less, so they're the second
// choice.
pub fn forms_after(forms: Forms, transducer: Transducer, edit budget: Budget) -> Forms {
  proved require forms.sounds.has_all(transducer.sounds)
  claim if succeeds { identical(result.sounds, forms.sounds) }
  claim every word: AnyWord {
    if succeeds and forms.has(word.sounds) { result.has(transducer.output_from(0, word.sounds)) }
  }

  exact_forms_after(forms, transducer, edit budget)
    else forms_through(forms, transducer, Sketch.rough(transducer, edit budget), edit budget)
}

// Returns none if the exact forms would take too long to find, or be too large.
fn exact_forms_after(forms: Forms, transducer: Transducer, edit budget: Budget) -> Forms? {
  proved require forms.sounds.has_all(transducer.sounds)
  claim if succeeds and result is some(exact) { identical(exact.sounds, forms.sounds) }
  claim every word: AnyWord {
    if succeeds and result is some(exact) and forms.has(word.sounds) {
      exact.has(transducer.output_from(0, word.sounds))
    }
  }

  if transducer.states.size > max_exact_states { return none }

  rows = forms.automaton.rows.size + spare_rows
  limit = max_steps_per_entry * rows * (forms.sounds.size + 1)
  steps = min(limit, budget.steps_left)
  var trial = Budget(steps)
  exact = forms_through(
    forms,
    transducer,
    Sketch.exact(transducer, edit trial),
    edit trial,
  ) catch OutOfSteps(_) {
    // If it was the caller's steps that ran out, this fails too.
    budget.spend(:lookup, limit)
    return none
  }

  budget.spend(:lookup, steps - trial.steps_left)
  if exact.automaton.rows.size <= max_growth * rows { exact } else { none }
}

// All that a sketch of the transducer may write for these forms.
fn forms_through(
  forms: Forms,
  transducer: Transducer,
  take sketch: Sketch,
  edit budget: Budget,
) -> Forms {
  proved require forms.sounds.has_all(transducer.sounds) and sketch.covers(transducer.states)
  claim if succeeds { identical(result.sounds, forms.sounds) }
  claim every word: AnyWord {
    if succeeds and forms.has(word.sounds) { result.has(transducer.output_from(0, word.sounds)) }
  }

  passage = Passage(forms, transducer, sketch)
  outputs = passage.outputs(edit budget).automaton(forms.sounds.size + 1, edit budget)
  Forms { sounds: forms.sounds, automaton: outputs.merged(edit budget) }
}

// ## The ways through a sketch

// Forms on their way through a transducer. `columns` has its column for each of theirs, and `named`
// has theirs for each of its sounds.
data Passage {
  forms: read Forms,
  transducer: read Transducer,
  sketch: Sketch,
  columns: List<Column>,
  named: List<Column>,
  dead_end: Size?,
}

fn Passage.new(forms: Forms, transducer: Transducer, take sketch: Sketch) -> Passage {
  claim identical(result.forms, forms) and identical(result.transducer, transducer)
  claim if forms.sounds.has_all(transducer.sounds) and (old sketch).covers(transducer.states) {
    result.is_ready()
  }

  var columns = forms.sounds.keys().map(sound => transducer.column(sound))
  columns.push(transducer.sounds.size)
  named = transducer.sounds.keys().map(sound => find_column(forms.sounds, sound))
  Passage { forms, transducer, sketch, columns, named, dead_end: forms.automaton.dead_end() }
}

// How far a form has been read: its row, and the states of the sketch and the lookahead. The
// lookahead's is a guess about the rest of the form, and a wrong guess leads nowhere.
data Place { row: Size, state: Size, outlook: Size }

// One way that a form goes through the transducer. It has no place once the form has ended.
data Thread { unwritten: List<Choice>, place: Place? }

// A network of what the sketch may write for the forms, with a fork for each thread.
fn Passage.outputs(self, edit budget: Budget) -> Network {
  proved require @is_ready()
  claim every word: AnyWord {
    if succeeds and @forms.has(word.sounds) {
      ends_from_any(
        result.forks,
        result.starts,
        columns_in(@forms.sounds, @transducer.output_from(0, word.sounds)),
      )
    }
  }

  var threads = Set<Thread>(), starts = List<Size>(), forks = List<Fork>()
  for outlook in 0..@transducer.lookahead.size {
    invariant starts.size == outlook and are_starts(self, starts, threads.keys())

    starts.push(number(edit threads, Thread {
      unwritten: [],
      place: Place { row: 0, state: @sketch.kinds[0], outlook },
    }))
  }

  while forks.size < threads.size {
    // Fork i stands for thread i.
    invariant are_starts(self, starts, threads.keys())
      and are_forks_for(self, forks, threads.keys())

    thread = copy threads.key_at(forks.size)
    moves = moves_into(@followers(thread, edit budget), edit threads)
    budget.spend(:row, 1)
    budget.spend(:entry, moves.size)
    forks.push(Fork { is_final: thread.is_finished(), moves })
  }

  proof forks_write_outputs(self, starts, forks, threads.keys())
  Network { starts, forks }
}

fn Thread.is_finished(self) -> Bool { @unwritten.is_empty() and @place is none }

// Each move writes one choice for the first of a thread's unwritten sounds, if it has any.
fn moves_into(next: [Thread], edit threads: Set<Thread>) -> List<Move> {
  claim (old threads).keys().is_prefix_of(threads.keys())
  claim every thread in next { has_moves_into(result, thread, threads.keys()) }

  var moves = List<Move>()
  for thread in next {
    unwritten = copy thread.unwritten[min(1, thread.unwritten.size)..]
    to = number(edit threads, Thread { unwritten, place: thread.place })
    match thread.unwritten.first() {
      some(choice) => for column in choice { moves.push(Move { column, to }) }
      none => moves.push(Move { column: none, to })
    }
  }

  moves
}

// A thread goes on as it is until it has written everything, and then reads a sound or ends.
fn Passage.followers(self, thread: Thread, edit budget: Budget) -> List<Thread> {
  proved require @is_ready()
  claim if succeeds { are_followers(self, thread, result) }

  if not thread.unwritten.is_empty() { return [thread] }
  place = thread.place else return []
  row = @forms.automaton.rows[place.row]
  budget.spend(:lookup, @transducer.lookahead.size, each: row.next.size)

  var next = List<Thread>()
  for column, to in row.next {
    if to == @dead_end { continue }
    for outlook, later in @transducer.lookahead {
      invariant every done in 0..column, other in 0..@transducer.lookahead.size {
        @has_tried(place, done, other, next)
      }

      invariant every done in 0..outlook { @has_tried(place, column, done, next) }

      if later.next[@columns[column]] == place.outlook { next.push(@read(place, column, outlook)) }
    }
  }

  // The lookahead starts at the end of the word.
  if row.is_final and place.outlook == 0 {
    next.push(Thread { unwritten: @written(@sketch.states[place.state].ending), place: none })
  }

  proof tried_all_followers(self, thread, place, next)
  next
}

// Reads one of the forms' columns, and guesses the lookahead's state after it.
fn Passage.read(self, place: Place, column: Column, outlook: Size) -> Thread {
  claim @is_reading(place, column, outlook, result)

  hint = @transducer.lookahead[place.outlook].hint
  arc = @sketch.states[place.state].rows[hint][@columns[column]]
  var unwritten = @written(arc.output)
  if @columns[column] == @transducer.sounds.size { unwritten.push([column]) }
  row = @forms.automaton.rows[place.row].next[column]
  Thread { unwritten, place: Place { row, state: arc.next, outlook } }
}

fn Passage.written(self, output: [Choice]) -> List<Choice> {
  claim result.size == output.size and @begins_with_written(result, output)

  output.map(choice => choice.map(column => @named[column]))
}
