// The forms that short words can have once some of the rules have applied.
//
// They're only used to rule candidates out. So what's proved is that none is missing, and one too
// many would only cost time.
import ./acceptor { Acceptor, AnyWord, Node, has_sorted_sounds, has_way_in, is_rising }
import ./automaton { AnyColumns, Automaton, Row }
import ./budget { Budget }
import ./network { Fork, Move, Network, ends_from, ends_from_any, moving_first }
import ./numbering { number }
import ./proto { Proto }
import ./readings { Readings }
import ./spelling { Sound }
import ./transducer { Column, Transducer }

part proofs/forms

// The automaton has a column for each of the sounds, and then one for any other sound.
pub type Forms { pub readonly sounds: Set<Sound>, automaton: Automaton }

// Every word of up to `max_length` sounds, before any rule has applied.
pub fn Forms.up_to(max_length: Size, take sounds: Set<Sound>, edit budget: Budget) -> Forms {
  claim if succeeds { identical(result.sounds, old sounds) }
  claim every word: AnyWord {
    if succeeds and word.sounds.size <= max_length { result.has(word.sounds) }
  }

  automaton = Automaton.up_to(max_length, sounds.size + 1, edit budget)
  Forms { sounds, automaton }
}

// Just those of them that fit the description.
pub fn Forms.fitting(
  proto: Proto,
  max_length: Size,
  sounds: Set<Sound>,
  edit budget: Budget,
) -> Forms {
  claim if succeeds { result.sounds.has_all(sounds) }
  claim every word: AnyWord {
    if succeeds and word.sounds.size <= max_length and proto.allows(word.sounds) {
      result.has(word.sounds)
    }
  }

  named = sounds.union(proto.sounds())
  automaton = short_words_that_fit(proto, max_length, named, edit budget)
  Forms { sounds: named, automaton: automaton.merged(edit budget) }
}

// What the transducer makes of these forms.
pub fn Forms.after(self, transducer: Transducer, edit budget: Budget) -> Forms {
  proved require @sounds.has_all(transducer.sounds)
  claim if succeeds { identical(result.sounds, @sounds) }
  claim every word: AnyWord {
    if succeeds and @has(word.sounds) { result.has(transducer.output_from(0, word.sounds)) }
  }

  outputs = @outputs(transducer, edit budget).automaton(@sounds.size + 1, edit budget)
  Forms { sounds: @sounds, automaton: outputs.merged(edit budget) }
}

// The words that are among these forms.
pub fn Forms.filter(self, words: Acceptor, edit budget: Budget) -> Acceptor {
  claim every word: AnyWord {
    if succeeds {
      result.accepts(word.sounds) == (words.accepts(word.sounds) and @has(word.sounds))
    }
  }

  dead_end = @automaton.dead_end()
  var pairs = Set.of([Pair { node: 0, row: 0 }]), nodes = List<Node>()
  while nodes.size < pairs.size {
    invariant every index in 1..pairs.size { has_way_in(nodes, index) }

    // Node i stands for pair i.
    invariant are_nodes_for(self, words, dead_end, nodes, pairs.keys())
      and pairs.keys()[0] == Pair { node: 0, row: 0 }

    spec known = pairs.keys()
    pair = pairs.key_at(nodes.size)
    budget.spend(:entry, words.nodes[pair.node].next.size)
    node = @shared_node(words, dead_end, pair, edit pairs)
    proof one_more_node(self, words, dead_end, nodes, node, known, pairs.keys())
    nodes.push(node)
  }

  found = Acceptor(nodes)
  prove every word: AnyWord {
    found.accepts(word.sounds) == (words.accepts(word.sounds) and @has(word.sounds))
  } by {
    accepts_shared_words(self, words, dead_end, found, pairs.keys(), 0, word.sounds)
  }

  found
}

// Where a word leads in an acceptor, and in the forms.
data Pair { node: Size, row: Size }

// Numbers the pairs that are one sound further on, and returns the node that leads to them.
fn Forms.shared_node(
  self,
  words: Acceptor,
  dead_end: Size?,
  pair: Pair,
  edit pairs: Set<Pair>,
) -> Node {
  claim (old pairs).keys().is_prefix_of(pairs.keys())
  claim is_rising(result.next.keys())
  claim every index in (old pairs).size..pairs.size { result.has_arc_to(index) }
  claim is_node_for(self, words, dead_end, pair, result, pairs.keys())

  node = words.nodes[pair.node]
  row = @automaton.rows[pair.row]
  var next = Map<Sound, Size>()
  for sound, to in node.next {
    invariant (old pairs).keys().is_prefix_of(pairs.keys())
    invariant every done, index in next { is_arc_for(self, node, row, done, index, pairs.keys()) }
    invariant is_rising(next.keys())
    invariant every done, _ in next {
      every later, _ in _rest { done < later }
    }

    invariant every index in (old pairs).size..pairs.size {
      any _, end in next { end == index }
    }

    invariant every done, _ in node.next {
      _rest.has(done) or next.has(done) or row.next.get(column_in(@sounds, done)) == dead_end
    }

    further = Pair { node: to, row: row.next[@column(sound)] }
    if further.row != dead_end { next[sound] = number(edit pairs, further) }
  }

  Node { is_final: node.is_final and row.is_final, next }
}

fn Forms.column(self, sound: Sound) -> Column {
  claim result == column_in(@sounds, sound)

  @sounds.position(sound) else @sounds.size
}

// How far a form has been read: its row, and the states of the transducer's two tables. The
// lookahead's is a guess about the rest of the form, and a wrong guess leads nowhere.
data Place { row: Size, state: Size, outlook: Size }

// One way that a form goes through the transducer. It has no place once the form has ended.
data Thread { unwritten: List<Column>, place: Place? }

// A network of what the transducer writes for these forms, with a fork for each thread.
fn Forms.outputs(self, transducer: Transducer, edit budget: Budget) -> Network {
  proved require @sounds.has_all(transducer.sounds)
  claim every word: AnyWord {
    if succeeds and @has(word.sounds) {
      ends_from_any(
        result.forks,
        result.starts,
        columns_in(@sounds, transducer.output_from(0, word.sounds)),
      )
    }
  }

  var threads = Set<Thread>(), starts = List<Size>(), forks = List<Fork>()
  for outlook in 0..transducer.lookahead.size {
    invariant starts.size == outlook and are_starts(starts, threads.keys())

    starts.push(number(edit threads, Thread {
      unwritten: [],
      place: Place { row: 0, state: 0, outlook },
    }))
  }

  reader = Reader(self, transducer)
  while forks.size < threads.size {
    // Fork i stands for thread i.
    invariant are_starts(starts, threads.keys())
      and are_forks_for(self, transducer, forks, threads.keys())

    thread = copy threads.key_at(forks.size)
    next = reader.followers(thread, edit budget)
    budget.spend(:row, 1)
    budget.spend(:entry, next.size)
    fork = Fork { is_final: thread.is_finished(), moves: moves_into(next, edit threads) }
    forks.push(fork)
  }

  proof forks_write_outputs(self, transducer, starts, forks, threads.keys())
  Network { starts, forks }
}

fn Thread.is_finished(self) -> Bool { @unwritten.is_empty() and @place is none }

// Each move writes the first of a thread's unwritten sounds, if it has any.
fn moves_into(next: [Thread], edit threads: Set<Thread>) -> List<Move> {
  claim (old threads).keys().is_prefix_of(threads.keys())
  claim are_moves_into(result, next, threads.keys())

  var moves = List<Move>()
  for thread in next {
    unwritten = copy thread.unwritten[min(1, thread.unwritten.size)..]
    to = number(edit threads, Thread { unwritten, place: thread.place })
    moves.push(Move { column: thread.unwritten.first(), to })
  }

  moves
}

// A transducer that's reading forms. `columns` has its column for each of theirs.
data Reader {
  forms: read Forms,
  transducer: read Transducer,
  columns: List<Column>,
  dead_end: Size?,
}

fn Reader.new(forms: Forms, transducer: Transducer) -> Reader {
  claim identical(result.forms, forms) and identical(result.transducer, transducer)
  claim if forms.sounds.has_all(transducer.sounds) { result.is_ready() }

  var columns = forms.sounds.keys().map(sound => transducer.column(sound))
  columns.push(transducer.sounds.size)
  Reader { forms, transducer, columns, dead_end: forms.automaton.dead_end() }
}

// A thread goes on as it is until it has written everything, and then reads a sound or ends.
fn Reader.followers(self, thread: Thread, edit budget: Budget) -> List<Thread> {
  proved require @is_ready()
  claim if succeeds { are_followers(@forms, @transducer, thread, result) }

  if not thread.unwritten.is_empty() { return [thread] }
  place = thread.place else return []
  row = @forms.automaton.rows[place.row]
  budget.spend(:lookup, @transducer.lookahead.size, each: row.next.size)

  var next = List<Thread>()
  for column, to in row.next {
    if to == @dead_end { continue }
    for outlook, later in @transducer.lookahead {
      invariant every done in 0..column, other in 0..@transducer.lookahead.size {
        @has_tried(place, done, other, next)
      }

      invariant every done in 0..outlook { @has_tried(place, column, done, next) }

      if later.next[@columns[column]] == place.outlook { next.push(@read(place, column, outlook)) }
    }
  }

  // The lookahead starts at the end of the word.
  if row.is_final and place.outlook == 0 {
    next.push(Thread { unwritten: @written(@transducer.states[place.state].ending), place: none })
  }

  proof tried_all_followers(self, thread, place, next)
  next
}

// Reads one of the forms' columns, and guesses the lookahead's state after it.
fn Reader.read(self, place: Place, column: Column, outlook: Size) -> Thread {
  claim @is_reading(place, column, outlook, result)

  hint = @transducer.lookahead[place.outlook].hint
  arc = @transducer.states[place.state].rows[hint][@columns[column]]
  var unwritten = @written(arc.output)
  if @columns[column] == @transducer.sounds.size { unwritten.push(column) }
  row = @forms.automaton.rows[place.row].next[column]
  Thread { unwritten, place: Place { row, state: arc.next, outlook } }
}

fn Reader.written(self, output: [Column]) -> List<Column> {
  proved require every named in output { named < @transducer.sounds.size }
  claim result == columns_in(@forms.sounds, @transducer.names_of(output))

  output.map(named => @forms.column(@transducer.sounds.key_at(named)))
}

// ## The short words that fit a description

// Where the start of a word leads in the readings, and how many more sounds it may have.
data Start { reading: Size, room: Size }

// There's a row for each start, and one for none, which is the dead end.
fn short_words_that_fit(
  proto: Proto,
  max_length: Size,
  sounds: Set<Sound>,
  edit budget: Budget,
) -> Automaton {
  proved require proto.is_named_by(sounds)
  claim every word: AnyWord {
    if succeeds and word.sounds.size <= max_length and proto.allows(word.sounds) {
      result.accepts_from(0, columns_in(sounds, word.sounds))
    }
  }

  var readings = Readings(proto)
  spec fresh = readings
  var starts = Set<Start?>.of([Start { reading: 0, room: max_length }]), rows = List<Row>()
  while rows.size < starts.size {
    invariant readings.grew_from(fresh)

    // Row i stands for start i.
    invariant are_rows_for(readings, sounds, rows, starts.keys())
      and starts.keys()[0] == Start { reading: 0, room: max_length }

    spec earlier = readings
    spec known = starts.keys()
    start = starts.key_at(rows.size)
    row = row_for(start, sounds, edit readings, edit starts, edit budget)
    proof one_more_row(earlier, readings, sounds, rows, row, known, starts.keys())
    rows.push(row)
  }

  automaton = Automaton { rows }
  prove every word: AnyWord {
    if word.sounds.size <= max_length and proto.allows(word.sounds) {
      automaton.accepts_from(0, columns_in(sounds, word.sounds))
    }
  } by {
    accepts_fitting_words(readings, sounds, automaton, starts.keys(), 0, word, 0)
  }

  automaton
}

// Numbers the starts that are one sound longer, and returns the row that leads to them.
fn row_for(
  start: Start?,
  sounds: Set<Sound>,
  edit readings: Readings,
  edit starts: Set<Start?>,
  edit budget: Budget,
) -> Row {
  claim readings.grew_from(old readings) and (old starts).keys().is_prefix_of(starts.keys())
  claim if succeeds { is_row_for(readings, sounds, start, result, starts.keys()) }

  budget.spend(:entry, sounds.size + 1)
  var next = List<Size>()
  for column in 0..sounds.size + 1 {
    invariant next.size == column and are_longer(readings, sounds, start, next, starts.keys())

    var longer: Start? = none
    if start is some(Start { reading, room }) and room > 0 {
      sound = if column < sounds.size { some(sounds.key_at(column)) } else { none }
      if readings.move(reading, sound, edit budget) is some(to) {
        longer = Start { reading: to, room: room - 1 }
      }
    }

    next.push(number(edit starts, longer))
  }

  Row { is_final: start is some(here) and readings.fits(here.reading), next }
}

// ## What forms mean

pub spec fn Forms.has(self, word: [Sound]) -> Bool { @has_from(0, word) }

spec fn Forms.has_from(self, row: Int, rest: [Sound]) -> Bool {
  @automaton.accepts_from(row, columns_in(@sounds, rest))
}

spec fn column_in(sounds: Set<Sound>, sound: Sound) -> Column {
  sounds.position(sound) else sounds.size
}

spec fn columns_in(sounds: Set<Sound>, word: [Sound]) -> [Column] {
  word.map(sound => column_in(sounds, sound))
}
