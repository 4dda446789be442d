// The idea: if a thread stands for a run of the real transducer, then its fork can end by writing
// what's left of that run's output.
part of advancing

// ## What a thread stands for

// The transducer has yet to write `pending`, and then to read the rest of a form from this state.
spec data Run { pending: List<Column>, state: Int, rest: List<Sound>, has_ended: Bool }

spec fn stands_for(passage: Passage, thread: Thread, run: Run) -> Bool {
  if not spells(thread.unwritten, run.pending) { return false }
  place = thread.place else return run.has_ended and run.rest.is_empty()
  not run.has_ended
    and 0 <= run.state < passage.transducer.states.size
    and passage.sketch.kinds.get(run.state) == place.state
    and place.outlook == passage.transducer.outlook_for(run.rest)
    and passage.forms.has_from(place.row, run.rest)
}

spec fn output_of(passage: Passage, run: Run) -> [Column] {
  if not run.has_ended and 0 <= run.state < passage.transducer.states.size {
    run.pending
      + columns_in(passage.forms.sounds, passage.transducer.output_from(run.state, run.rest))
  } else {
    run.pending
  }
}

// The run after it has read one more sound, or has ended.
spec fn advanced(passage: Passage, run: Run) -> Run {
  transducer = passage.transducer
  if not (0 <= run.state < transducer.states.size) { return run }
  sound = run.rest.first() else return Run {
    ..run,
    pending: columns_in(passage.forms.sounds, transducer.output_from(run.state, [])),
    has_ended: true,
  }

  hint = transducer.hint_for(run.rest)
  Run {
    pending: columns_in(passage.forms.sounds, transducer.written(run.state, hint, sound)),
    state: transducer.next_state(run.state, hint, sound),
    rest: run.rest[1..],
    has_ended: false,
  }
}

spec fn are_followers(passage: Passage, thread: Thread, next: [Thread]) -> Bool {
  if not thread.unwritten.is_empty() { return next.has(thread) }
  thread.place is none or every run: Run {
    if stands_for(passage, thread, run) {
      any follower in next { stands_for(passage, follower, advanced(passage, run)) }
    }
  }
}

// ## Reading one sound

spec fn Passage.is_ready(self) -> Bool {
  @forms.sounds.has_all(@transducer.sounds)
    and @columns.size == @forms.sounds.size + 1
    and @columns[@forms.sounds.size] == @transducer.sounds.size
    and (every column in 0..@forms.sounds.size {
      @columns[column] == @transducer.column_of(@forms.sounds.keys()[column])
    })
    and @named == columns_in(@forms.sounds, @transducer.sounds.keys())
    and @sketch.covers(@transducer.states)
    and is_dead_end(@forms, @dead_end)
}

// It begins with the same choices, in the forms' columns.
spec fn Passage.begins_with_written(self, unwritten: [Choice], output: [Choice]) -> Bool {
  output.size <= unwritten.size and every at, choice in output {
    every column in choice { column < @named.size and unwritten[at].has(@named[column]) }
  }
}

spec fn Passage.is_reading(self, place: Place, column: Int, outlook: Int, thread: Thread) -> Bool {
  outlook_now = @transducer.lookahead.get(place.outlook) else return false
  state = @sketch.states.get(place.state) else return false
  theirs = @columns.get(column) else return false
  arcs = state.rows.get(outlook_now.hint) else return false
  arc = arcs.get(theirs) else return false
  row = @forms.automaton.rows.get(place.row) else return false
  size = arc.output.size
  thread.place is some(next)
    and row.next.get(column) == next.row
    and next.state == arc.next
    and next.outlook == outlook
    and @begins_with_written(thread.unwritten, arc.output)
    and if theirs == @transducer.sounds.size {
      thread.unwritten.size == size + 1
        and any passed in thread.unwritten[size] { passed == column }
    } else {
      thread.unwritten.size == size
    }
}

spec fn Passage.has_tried(self, place: Place, column: Int, outlook: Int, next: [Thread]) -> Bool {
  row = @forms.automaton.rows.get(place.row) else return true
  to = row.next.get(column) else return true
  later = @transducer.lookahead.get(outlook) else return true
  theirs = @columns.get(column) else return true
  to == @dead_end
    or later.next.get(theirs) != place.outlook
    or any thread in next { @is_reading(place, column, outlook, thread) }
}

proof fn reading_follows(
  passage: Passage,
  thread: Thread,
  place: Place,
  follower: Thread,
  run: Run,
) {
  require passage.is_ready() and thread.place == place
  require run.rest.size > 0 and stands_for(passage, thread, run)
  require passage.is_reading(
    place,
    column_in(passage.forms.sounds, run.rest[0]),
    passage.transducer.outlook_for(run.rest[1..]),
    follower,
  )
  claim stands_for(passage, follower, advanced(passage, run))

  sounds = passage.forms.sounds
  transducer = passage.transducer
  hint = transducer.hint_for(run.rest)
  column = transducer.column_of(run.rest[0])
  arc = transducer.states[run.state].rows[hint][column]
  sketched = passage.sketch.states[place.state].rows[hint][column]
  prove passage.columns[column_in(sounds, run.rest[0])] == column
  prove spells(sketched.output, arc.output) and passage.sketch.kinds[arc.next] == sketched.next
  prove columns_in(sounds, run.rest)[1..] == columns_in(sounds, run.rest[1..])
  prove spells(
    follower.unwritten,
    columns_in(sounds, transducer.written(run.state, hint, run.rest[0])),
  )
}

proof fn tried_all_followers(passage: Passage, thread: Thread, place: Place, next: [Thread]) {
  require passage.is_ready() and thread.unwritten.is_empty() and thread.place == place
  require place.row < passage.forms.automaton.rows.size

  spec row = passage.forms.automaton.rows[place.row]

  require every column in 0..row.next.size, outlook in 0..passage.transducer.lookahead.size {
    passage.has_tried(place, column, outlook, next)
  }

  require if row.is_final and place.outlook == 0 {
    passage.sketch.states.get(place.state) is some(state)
      and next.last() is some(last)
      and last.place is none
      and last.unwritten.size == state.ending.size
      and passage.begins_with_written(last.unwritten, state.ending)
  }

  claim are_followers(passage, thread, next)

  prove every run: Run {
    if stands_for(passage, thread, run) {
      any follower in next { stands_for(passage, follower, advanced(passage, run)) }
    }
  } by {
    if run.rest.first() is some(sound) {
      column = column_in(passage.forms.sounds, sound)
      outlook = passage.transducer.outlook_for(run.rest[1..])
      if next.first_where(follower => passage.is_reading(place, column, outlook, follower))
          is some(follower) {
        reading_follows(passage, thread, place, follower, run)
      }
    }
  }
}

// ## The network

spec fn are_starts(passage: Passage, starts: [Size], threads: [Thread]) -> Bool {
  every outlook, index in starts {
    threads.get(index) is some(thread)
      and thread.unwritten.is_empty()
      and thread.place is some(place)
      and place.row == 0
      and passage.sketch.kinds.first() == place.state
      and place.outlook == outlook
  }
}

// What's left of the thread once it has written its first sound, if it has any.
spec fn is_rest_of(left: Thread, thread: Thread) -> Bool {
  left.place == thread.place and left.unwritten == thread.unwritten[min(1, thread.unwritten.size)..]
}

spec fn has_moves_to(moves: [Move], thread: Thread, to: Int) -> Bool {
  choice = thread.unwritten.first()
    else return any move in moves { move.to == to and move.column is none }
  every column in choice {
    any move in moves { move.to == to and move.column == column }
  }
}

spec fn has_moves_into(moves: [Move], thread: Thread, threads: [Thread]) -> Bool {
  any to, left in threads { is_rest_of(left, thread) and has_moves_to(moves, thread, to) }
}

spec data Followers { threads: List<Thread> }

spec fn is_fork_for(passage: Passage, thread: Thread, fork: Fork, threads: [Thread]) -> Bool {
  fork.is_final == thread.is_finished() and any next: Followers {
    are_followers(passage, thread, next.threads)
      and every follower in next.threads { has_moves_into(fork.moves, follower, threads) }
  }
}

spec fn are_forks_for(passage: Passage, forks: [Fork], threads: [Thread]) -> Bool {
  forks.size <= threads.size
    and every index, fork in forks { is_fork_for(passage, threads[index], fork, threads) }
}

// The run after it has written its first pending sound, if it has any.
spec fn shortened(run: Run) -> Run {
  Run { ..run, pending: run.pending[min(1, run.pending.size)..] }
}

// The move writes the start of the run's output, and leads to a thread that writes the rest.
spec fn is_progress(passage: Passage, threads: [Thread], move: Move, run: Run) -> Bool {
  move.column == run.pending.first()
    and threads.get(move.to) is some(left)
    and stands_for(passage, left, shortened(run))
}

proof fn some_move_is_progress(passage: Passage, threads: [Thread], moves: [Move], run: Run) {
  claim every thread: Thread {
    if stands_for(passage, thread, run) and has_moves_into(moves, thread, threads) {
      any move in moves { is_progress(passage, threads, move, run) }
    }
  }
}

proof fn advancing_keeps_output(passage: Passage, run: Run) {
  require run.pending.is_empty()
    and not run.has_ended
    and 0 <= run.state < passage.transducer.states.size
  claim output_of(passage, advanced(passage, run)) == output_of(passage, run)
}

proof fn fork_writes_output(passage: Passage, forks: [Fork], threads: [Thread], at: Int, run: Run) {
  require are_forks_for(passage, forks, threads) and forks.size == threads.size
  require 0 <= at < threads.size and stands_for(passage, threads[at], run)
  decreases (run.rest.size, if run.has_ended { 0 } else { 1 }, run.pending.size)
  claim ends_from(forks, at, output_of(passage, run))

  if not threads[at].is_finished() {
    writing = if run.pending.is_empty() { advanced(passage, run) } else { run }
    if run.pending.is_empty() { advancing_keeps_output(passage, run) }
    some_move_is_progress(passage, threads, forks[at].moves, writing)
    if forks[at].moves.first_where(move => is_progress(passage, threads, move, writing))
        is some(move) {
      fork_writes_output(passage, forks, threads, move.to, shortened(writing))
      moving_first(forks, at, move, output_of(passage, shortened(writing)))
    }
  }
}

proof fn forks_write_outputs(passage: Passage, starts: [Size], forks: [Fork], threads: [Thread]) {
  require are_forks_for(passage, forks, threads) and forks.size == threads.size
  require are_starts(passage, starts, threads) and starts.size == passage.transducer.lookahead.size
  claim every word: AnyWord {
    if passage.forms.has(word.sounds) {
      ends_from_any(
        forks,
        starts,
        columns_in(passage.forms.sounds, passage.transducer.output_from(0, word.sounds)),
      )
    }
  } by {
    start = starts[passage.transducer.outlook_for(word.sounds)]
    run = Run { pending: [], state: 0, rest: word.sounds, has_ended: false }
    fork_writes_output(passage, forks, threads, start, run)
  }
}
