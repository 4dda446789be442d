// A deterministic transducer: a table of states that reads sounds and writes others.
//
// A rule may depend on sounds that come later. Holding sounds back until those arrive would take
// millions of states for a rule that looks two syllables ahead. So a second, small table first
// reads the word from its end, and leaves a hint at each sound about what lies ahead.
import ./columns { Column, column_in, find_column }
import ./spelling { Sound, Word }

// A state of the lookahead table. `next` has an entry for each column.
pub data Outlook { hint: Size, next: List<Size> }

// An arc in the last column writes its output, and then the sound that it read.
pub data Arc { output: List<Column>, next: Size }

// There's a row of arcs for each hint. `ending` is written if the word ends in this state.
pub data State { rows: List<List<Arc>>, ending: List<Column> }

// Both tables start in their state 0.
pub type Transducer {
  pub readonly sounds: Set<Sound>,
  pub readonly lookahead: List<Outlook>,
  pub readonly states: List<State>,
}
  claim is_complete(@sounds.size, @lookahead, @states)
  claim every sound in @sounds { spelling.is_name(sound) }  // Or a file couldn't hold it.

// Returns none unless the tables are full, and every sound, hint and state that they name exists.
// Each sound has to have a valid name.
pub fn Transducer.of(
  take sounds: Set<Sound>,
  take lookahead: List<Outlook>,
  take states: List<State>,
) -> Transducer? {
  if is_complete(sounds.size, lookahead, states) and sounds.all(sound => spelling.is_name(sound)) {
    Transducer { sounds, lookahead, states }
  } else {
    none
  }
}

pub fn Transducer.unchanging() -> Transducer {
  Transducer {
    sounds: Set(),
    lookahead: [Outlook { hint: 0, next: [0] }],
    states: [State { rows: [[Arc { output: [], next: 0 }]], ending: [] }],
  }
}

pub fn is_complete(sound_count: Size, lookahead: [Outlook], states: [State]) -> Bool {
  lookahead.size > 0
    and states.size > 0
    and lookahead.all(
      outlook => outlook.is_in_range(sound_count, states[0].rows.size, lookahead.size)
    )
    and states.all(state => state.is_in_range(sound_count, states[0].rows.size, states.size))
}

fn Outlook.is_in_range(self, sound_count: Size, hint_count: Size, outlook_count: Size) -> Bool {
  @hint < hint_count and @next.size == sound_count + 1 and @next.all(next => next < outlook_count)
}

fn State.is_in_range(self, sound_count: Size, hint_count: Size, state_count: Size) -> Bool {
  @rows.size == hint_count
    and @rows.all(
      row => row.size == sound_count + 1
        and row.all(arc => arc.is_in_range(sound_count, state_count))
    )
    and @ending.all(column => column < sound_count)
}

fn Arc.is_in_range(self, sound_count: Size, state_count: Size) -> Bool {
  @next < state_count and @output.all(column => column < sound_count)
}

pub fn Transducer.column(self, sound: Sound) -> Column {
  claim result == @column_of(sound)

  find_column(@sounds, sound)
}

pub fn Transducer.names(self, columns: [Column]) -> Word {
  proved require every column in columns { column < @sounds.size }
  claim result == @names_of(columns)

  columns.map(column => @sounds.key_at(column))
}

// Returns what's written for one sound, and the next state.
pub fn Transducer.step(self, state: Size, hint: Size, sound: Sound) -> (Word, Size) {
  proved require @has_row(state, hint)
  claim result.0 == @written(state, hint, sound) and result.1 == @next_state(state, hint, sound)

  column = @column(sound)
  arc = @states[state].rows[hint][column]
  var written = @names(arc.output)
  if column == @sounds.size { written.push(sound) }
  (written, arc.next)
}

pub fn Transducer.ending(self, state: Size) -> Word {
  proved require state < @states.size
  claim result == @output_from(state, [])

  @names(@states[state].ending)
}

pub fn Transducer.run(self, word: [Sound]) -> Word {
  claim result == @output_from(0, word)

  hints = @hints(word)
  var state: Size = 0, output = Word()
  for at, sound in word {
    invariant output + @output_from(state, word[at..]) == @output_from(0, word)

    (written, next) = @step(state, hints[at], sound)
    output += written
    state = next
  }

  output + @ending(state)
}

// A sound's hint depends on that sound and all those after it.
fn Transducer.hints(self, word: [Sound]) -> List<Size> {
  claim result.size == word.size
  claim every at in 0..word.size { result[at] == @hint_for(word[at..]) }

  var outlook: Size = 0, hints = List<Size>.filled(word.size, 0)
  for at, sound in reverse word {
    invariant outlook == @outlook_for(word[at..])

    outlook = @lookahead[outlook].next[@column(sound)]
    hints[at] = @lookahead[outlook].hint
  }

  hints
}

// ## What the tables mean

pub spec fn Transducer.column_of(self, sound: Sound) -> Int {
  claim 0 <= result <= @sounds.size

  column_in(@sounds, sound)
}

pub spec fn Transducer.names_of(self, columns: [Column]) -> [Sound] {
  require every column in columns { 0 <= column < @sounds.size }

  columns.map(column => @sounds.keys()[column])
}

pub spec fn Transducer.has_row(self, state: Int, hint: Int) -> Bool {
  0 <= state < @states.size and 0 <= hint < @states[0].rows.size
}

// The lookahead's state once it has read all of `rest`, from the end.
pub spec fn Transducer.outlook_for(self, rest: [Sound]) -> Int {
  claim 0 <= result < @lookahead.size

  if rest.is_empty() {
    0
  } else {
    @lookahead[@outlook_for(rest[1..])].next[@column_of(rest[0])]
  }
}

pub spec fn Transducer.hint_for(self, rest: [Sound]) -> Int {
  claim @has_row(0, result)

  @lookahead[@outlook_for(rest)].hint
}

pub spec fn Transducer.next_state(self, state: Int, hint: Int, sound: Sound) -> Int {
  require @has_row(state, hint)
  claim 0 <= result < @states.size

  @states[state].rows[hint][@column_of(sound)].next
}

pub spec fn Transducer.written(self, state: Int, hint: Int, sound: Sound) -> [Sound] {
  require @has_row(state, hint)

  named = @names_of(@states[state].rows[hint][@column_of(sound)].output)
  if @sounds.has(sound) { named } else { named + [sound] }
}

// All that's written for the rest of a word, from this state on.
pub spec fn Transducer.output_from(self, state: Int, rest: [Sound]) -> [Sound] {
  require 0 <= state < @states.size

  if rest.is_empty() { return @names_of(@states[state].ending) }

  hint = @hint_for(rest)
  @written(state, hint, rest[0]) + @output_from(@next_state(state, hint, rest[0]), rest[1..])
}
