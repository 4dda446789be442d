// The idea: if the rest of a form fits a thread, then its fork can end by writing the thread's
// output.
part of forms

// ## What a thread stands for

spec fn fits(forms: Forms, transducer: Transducer, thread: Thread, rest: [Sound]) -> Bool {
  place = thread.place else return rest.is_empty()
  place.state < transducer.states.size
    and place.outlook == transducer.outlook_for(rest)
    and forms.has_from(place.row, rest)
}

spec fn output_of(forms: Forms, transducer: Transducer, thread: Thread, rest: [Sound]) -> [Column] {
  if thread.place is some(place) and place.state < transducer.states.size {
    thread.unwritten + columns_in(forms.sounds, transducer.output_from(place.state, rest))
  } else {
    thread.unwritten
  }
}

// The follower writes the same, after it has read one more sound or has ended.
spec fn follows(
  forms: Forms,
  transducer: Transducer,
  thread: Thread,
  follower: Thread,
  rest: [Sound],
) -> Bool {
  later = if rest.is_empty() { rest } else { rest[1..] }
  (follower.place is none) == rest.is_empty()
    and fits(forms, transducer, follower, later)
    and output_of(forms, transducer, follower, later) == output_of(forms, transducer, thread, rest)
}

spec fn are_followers(
  forms: Forms,
  transducer: Transducer,
  thread: Thread,
  next: [Thread],
) -> Bool {
  if not thread.unwritten.is_empty() { return next.has(thread) }
  thread.place is none or every rest: AnyWord {
    if fits(forms, transducer, thread, rest.sounds) {
      any follower in next { follows(forms, transducer, thread, follower, rest.sounds) }
    }
  }
}

// ## Reading one sound

spec fn Reader.is_ready(self) -> Bool {
  @forms.sounds.has_all(@transducer.sounds)
    and @columns.size == @forms.sounds.size + 1
    and @columns[@forms.sounds.size] == @transducer.sounds.size
    and (every column in 0..@forms.sounds.size {
      @columns[column] == @transducer.column_of(@forms.sounds.keys()[column])
    })
    and is_dead_end(@forms, @dead_end)
}

spec fn is_dead_end(forms: Forms, dead_end: Size?) -> Bool {
  every word: AnyColumns {
    if dead_end is some(row) { not forms.automaton.accepts_from(row, word.columns) }
  }
}

spec fn Reader.is_reading(self, place: Place, column: Int, outlook: Int, thread: Thread) -> Bool {
  outlook_now = @transducer.lookahead.get(place.outlook) else return false
  state = @transducer.states.get(place.state) else return false
  theirs = @columns.get(column) else return false
  arcs = state.rows.get(outlook_now.hint) else return false
  arc = arcs.get(theirs) else return false
  row = @forms.automaton.rows.get(place.row) else return false
  named = columns_in(@forms.sounds, @transducer.names_of(arc.output))
  thread.place is some(next)
    and row.next.get(column) == next.row
    and next.state == arc.next
    and next.outlook == outlook
    and thread.unwritten == if theirs == @transducer.sounds.size { named + [column] } else { named }
}

spec fn Reader.has_tried(self, place: Place, column: Int, outlook: Int, next: [Thread]) -> Bool {
  row = @forms.automaton.rows.get(place.row) else return true
  to = row.next.get(column) else return true
  later = @transducer.lookahead.get(outlook) else return true
  theirs = @columns.get(column) else return true
  to == @dead_end
    or later.next.get(theirs) != place.outlook
    or any thread in next { @is_reading(place, column, outlook, thread) }
}

proof fn reading_follows(
  reader: Reader,
  thread: Thread,
  place: Place,
  follower: Thread,
  rest: [Sound],
) {
  require reader.is_ready() and thread.unwritten.is_empty() and thread.place == place
  require rest.size > 0 and fits(reader.forms, reader.transducer, thread, rest)
  require reader.is_reading(
    place,
    column_in(reader.forms.sounds, rest[0]),
    reader.transducer.outlook_for(rest[1..]),
    follower,
  )
  claim follows(reader.forms, reader.transducer, thread, follower, rest)

  sounds = reader.forms.sounds
  transducer = reader.transducer
  hint = transducer.hint_for(rest)
  written = transducer.written(place.state, hint, rest[0])
  state = transducer.next_state(place.state, hint, rest[0])
  prove columns_in(sounds, rest)[1..] == columns_in(sounds, rest[1..])
  prove follower.unwritten == columns_in(sounds, written)
  prove columns_in(sounds, transducer.output_from(place.state, rest))
    == columns_in(sounds, written) + columns_in(sounds, transducer.output_from(state, rest[1..]))
}

proof fn tried_all_followers(reader: Reader, thread: Thread, place: Place, next: [Thread]) {
  require reader.is_ready() and thread.unwritten.is_empty() and thread.place == place
  require place.row < reader.forms.automaton.rows.size

  spec row = reader.forms.automaton.rows[place.row]

  require every column in 0..row.next.size, outlook in 0..reader.transducer.lookahead.size {
    reader.has_tried(place, column, outlook, next)
  }

  require if row.is_final and place.outlook == 0 {
    place.state < reader.transducer.states.size and any last in next {
      last.place is none
        and last.unwritten
          == columns_in(reader.forms.sounds, reader.transducer.output_from(place.state, []))
    }
  }

  claim are_followers(reader.forms, reader.transducer, thread, next)

  prove every rest: AnyWord {
    if fits(reader.forms, reader.transducer, thread, rest.sounds) {
      any follower in next {
        follows(reader.forms, reader.transducer, thread, follower, rest.sounds)
      }
    }
  } by {
    if rest.sounds.first() is some(sound) {
      column = column_in(reader.forms.sounds, sound)
      outlook = reader.transducer.outlook_for(rest.sounds[1..])
      later = AnyColumns { columns: columns_in(reader.forms.sounds, rest.sounds)[1..] }
      prove reader.forms.automaton.accepts_from(row.next[column], later.columns)
      prove reader.columns[column] == reader.transducer.column_of(sound)
      prove reader.has_tried(place, column, outlook, next)
      if next.first_where(follower => reader.is_reading(place, column, outlook, follower))
          is some(follower) {
        reading_follows(reader, thread, place, follower, rest.sounds)
      }
    }
  }
}

// ## The network

spec fn are_starts(starts: [Size], threads: [Thread]) -> Bool {
  every outlook, index in starts {
    threads.get(index) is some(thread)
      and thread.unwritten.is_empty()
      and thread.place is some(place)
      and place.row == 0
      and place.state == 0
      and place.outlook == outlook
  }
}

spec fn is_move_into(move: Move, thread: Thread, threads: [Thread]) -> Bool {
  threads.get(move.to) is some(to)
    and to.place == thread.place
    and thread.unwritten
      == if move.column is some(column) { [column] + to.unwritten } else { to.unwritten }
    and (move.column is none) == thread.unwritten.is_empty()
}

spec fn are_moves_into(moves: [Move], next: [Thread], threads: [Thread]) -> Bool {
  moves.size == next.size and every at, thread in next { is_move_into(moves[at], thread, threads) }
}

spec data Followers { threads: List<Thread> }

spec fn is_fork_for(
  forms: Forms,
  transducer: Transducer,
  thread: Thread,
  fork: Fork,
  threads: [Thread],
) -> Bool {
  fork.is_final == thread.is_finished() and any next: Followers {
    are_followers(forms, transducer, thread, next.threads)
      and are_moves_into(fork.moves, next.threads, threads)
  }
}

spec fn are_forks_for(
  forms: Forms,
  transducer: Transducer,
  forks: [Fork],
  threads: [Thread],
) -> Bool {
  forks.size <= threads.size and every index, fork in forks {
    is_fork_for(forms, transducer, threads[index], fork, threads)
  }
}

proof fn fork_writes_output(
  forms: Forms,
  transducer: Transducer,
  forks: [Fork],
  threads: [Thread],
  at: Int,
  rest: [Sound],
) {
  require are_forks_for(forms, transducer, forks, threads) and forks.size == threads.size
  require 0 <= at < threads.size and fits(forms, transducer, threads[at], rest)
  decreases (rest.size, if threads[at].place is none { 0 } else { 1 }, threads[at].unwritten.size)
  claim ends_from(forks, at, output_of(forms, transducer, threads[at], rest))

  thread = threads[at]
  if not thread.is_finished() {
    later = if rest.is_empty() or not thread.unwritten.is_empty() { rest } else { rest[1..] }

    if forks[at].moves.first_where(
      move => is_progress(forms, transducer, threads, thread, move, rest)
    ) is some(move) {
      fork_writes_output(forms, transducer, forks, threads, move.to, later)
      moving_first(forks, at, move, output_of(forms, transducer, threads[move.to], later))
    }
  }
}

// The move writes the start of the thread's output, and leads to a thread that writes the rest.
spec fn is_progress(
  forms: Forms,
  transducer: Transducer,
  threads: [Thread],
  thread: Thread,
  move: Move,
  rest: [Sound],
) -> Bool {
  if not thread.unwritten.is_empty() { return is_move_into(move, thread, threads) }
  any follower: Thread {
    follows(forms, transducer, thread, follower, rest) and is_move_into(move, follower, threads)
  }
}

proof fn forks_write_outputs(
  forms: Forms,
  transducer: Transducer,
  starts: [Size],
  forks: [Fork],
  threads: [Thread],
) {
  require are_forks_for(forms, transducer, forks, threads) and forks.size == threads.size
  require are_starts(starts, threads) and starts.size == transducer.lookahead.size
  claim every word: AnyWord {
    if forms.has(word.sounds) {
      ends_from_any(forks, starts, columns_in(forms.sounds, transducer.output_from(0, word.sounds)))
    }
  } by {
    fork_writes_output(
      forms,
      transducer,
      forks,
      threads,
      starts[transducer.outlook_for(word.sounds)],
      word.sounds,
    )
  }
}

// ## Filtering an acceptor

spec fn is_arc_for(
  forms: Forms,
  node: Node,
  row: Row,
  sound: Sound,
  index: Int,
  pairs: [Pair],
) -> Bool {
  pairs.get(index) is some(pair)
    and node.next.get(sound) == pair.node
    and row.next.get(column_in(forms.sounds, sound)) == pair.row
}

spec fn is_node_for(
  forms: Forms,
  words: Acceptor,
  dead_end: Size?,
  pair: Pair,
  shared: Node,
  pairs: [Pair],
) -> Bool {
  node = words.nodes.get(pair.node) else return false
  row = forms.automaton.rows.get(pair.row) else return false
  shared.is_final == (node.is_final and row.is_final)
    and (every sound, index in shared.next { is_arc_for(forms, node, row, sound, index, pairs) })
    and every sound, _ in node.next {
      shared.next.has(sound) or row.next.get(column_in(forms.sounds, sound)) == dead_end
    }
}

spec fn are_nodes_for(
  forms: Forms,
  words: Acceptor,
  dead_end: Size?,
  nodes: [Node],
  pairs: [Pair],
) -> Bool {
  nodes.size <= pairs.size and every index, node in nodes {
    is_node_for(forms, words, dead_end, pairs[index], node, pairs)
  }
}

proof fn one_more_node(
  forms: Forms,
  words: Acceptor,
  dead_end: Size?,
  nodes: [Node],
  node: Node,
  known: [Pair],
  pairs: [Pair],
) {
  require nodes.size < known.size and known.is_prefix_of(pairs)
  require are_nodes_for(forms, words, dead_end, nodes, known)
  require is_node_for(forms, words, dead_end, known[nodes.size], node, pairs)
  claim are_nodes_for(forms, words, dead_end, nodes + [node], pairs)
}

proof fn accepts_shared_words(
  forms: Forms,
  words: Acceptor,
  dead_end: Size?,
  found: Acceptor,
  pairs: [Pair],
  at: Int,
  rest: [Sound],
) {
  require are_nodes_for(forms, words, dead_end, found.nodes, pairs) and is_dead_end(forms, dead_end)
  require 0 <= at < found.nodes.size
  claim found.accepts_from(at, rest)
    == (words.accepts_from(pairs[at].node, rest) and forms.has_from(pairs[at].row, rest))

  prove is_node_for(forms, words, dead_end, pairs[at], found.nodes[at], pairs)

  if rest.first() is some(sound) {
    if found.nodes[at].next.get(sound) is some(next) {
      accepts_shared_words(forms, words, dead_end, found, pairs, next, rest[1..])
    }
  }
}

// ## The short words that fit

// Whether this column leads from the start to the longer one.
spec fn is_longer(
  readings: Readings,
  sounds: Set<Sound>,
  start: Start,
  column: Int,
  longer: Start?,
) -> Bool {
  sound = sounds.keys().get(column)
  match longer {
    some(next) =>
      next.room == start.room - 1 and readings.has_move(start.reading, sound, next.reading)
    none => start.room == 0 or readings.has_move(start.reading, sound, none)
  }
}

spec fn are_longer(
  readings: Readings,
  sounds: Set<Sound>,
  start: Start?,
  next: [Size],
  starts: [Start?],
) -> Bool {
  here = start else return true
  every column, index in next {
    index < starts.size and is_longer(readings, sounds, here, column, starts[index])
  }
}

spec fn is_row_for(
  readings: Readings,
  sounds: Set<Sound>,
  start: Start?,
  row: Row,
  starts: [Start?],
) -> Bool {
  row.next.size == sounds.size + 1
    and are_longer(readings, sounds, start, row.next, starts)
    and if start is some(here) { readings.is_verdict(here.reading, row.is_final) } else { true }
}

spec fn are_rows_for(
  readings: Readings,
  sounds: Set<Sound>,
  rows: [Row],
  starts: [Start?],
) -> Bool {
  rows.size <= starts.size
    and every index, row in rows { is_row_for(readings, sounds, starts[index], row, starts) }
}

proof fn one_more_row(
  earlier: Readings,
  readings: Readings,
  sounds: Set<Sound>,
  rows: [Row],
  row: Row,
  known: [Start?],
  starts: [Start?],
) {
  require rows.size < known.size and known.is_prefix_of(starts) and readings.grew_from(earlier)
  require are_rows_for(earlier, sounds, rows, known)
  require is_row_for(readings, sounds, known[rows.size], row, starts)
  claim are_rows_for(readings, sounds, rows + [row], starts)
}

proof fn accepts_fitting_words(
  readings: Readings,
  sounds: Set<Sound>,
  automaton: Automaton,
  starts: [Start?],
  index: Int,
  word: AnyWord,
  at: Int,
) {
  require are_rows_for(readings, sounds, automaton.rows, starts)
    and automaton.rows.size == starts.size
  require readings.proto.is_named_by(sounds) and readings.proto.allows(word.sounds)
  require 0 <= index < starts.size and 0 <= at <= word.sounds.size
  require starts[index] is some(start)
    and start.room >= word.sounds.size - at
    and readings.describes(start.reading, word.sounds, at)
  decreases word.sounds.size - at
  claim automaton.accepts_from(index, columns_in(sounds, word.sounds[at..]))

  row = automaton.rows[index]
  if word.sounds.get(at) is some(sound) {
    column = column_in(sounds, sound)
    next = row.next[column]
    prove readings.proto.is_next(sounds.keys().get(column), word.sounds, at)
    accepts_fitting_words(readings, sounds, automaton, starts, next, word, at + 1)
  }
}
