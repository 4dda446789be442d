// A deterministic transducer: a table of states that reads sounds and writes others.
//
// A rule may depend on sounds that come later. Holding sounds back until those arrive would take
// millions of states for a rule that looks two syllables ahead. So a second, small table first
// reads the word from its end, and leaves a hint at each sound about what lies ahead.
import ./spelling { Sound, Word }

// A sound's position among one transducer's sounds, which means nothing to another transducer.
// Tables have one more column at the end, for any other sound.
pub type Column = Size

// A state of the lookahead table. `next` has an entry for each column.
pub data Outlook { hint: Size, next: List<Size> }

// An arc in the last column writes its output, and then the sound that it read.
pub data Arc { output: List<Column>, next: Size }

// There's a row of arcs for each hint. `ending` is written if the word ends in this state.
pub data State { rows: List<List<Arc>>, ending: List<Column> }

// Both tables start in their state 0.
pub type Transducer {
  pub readonly sounds: Set<Sound>,
  pub readonly lookahead: List<Outlook>,
  pub readonly states: List<State>,
}

// Returns none unless the tables are full, and every sound, hint and state that they name exists.
pub fn Transducer.of(
  take sounds: Set<Sound>,
  take lookahead: List<Outlook>,
  take states: List<State>,
) -> Transducer? {
  if is_complete(sounds.size, lookahead, states) {
    Transducer { sounds, lookahead, states }
  } else {
    none
  }
}

pub fn Transducer.unchanging() -> Transducer {
  Transducer {
    sounds: Set(),
    lookahead: [Outlook { hint: 0, next: [0] }],
    states: [State { rows: [[Arc { output: [], next: 0 }]], ending: [] }],
  }
}

fn is_complete(sound_count: Size, lookahead: [Outlook], states: [State]) -> Bool {
  lookahead.size > 0
    and states.size > 0
    and lookahead.all(outlook => outlook.fits(sound_count, states[0].rows.size, lookahead.size))
    and states.all(state => state.fits(sound_count, states[0].rows.size, states.size))
}

fn Outlook.fits(self, sound_count: Size, hint_count: Size, outlook_count: Size) -> Bool {
  @hint < hint_count and @next.size == sound_count + 1 and @next.all(next => next < outlook_count)
}

fn State.fits(self, sound_count: Size, hint_count: Size, state_count: Size) -> Bool {
  @rows.size == hint_count
    and @rows.all(
      row => row.size == sound_count + 1 and row.all(arc => arc.fits(sound_count, state_count))
    )
    and @ending.all(column => column < sound_count)
}

fn Arc.fits(self, sound_count: Size, state_count: Size) -> Bool {
  @next < state_count and @output.all(column => column < sound_count)
}

pub fn Transducer.column(self, sound: Sound) -> Column { @sounds.position(sound) else @sounds.size }

pub fn Transducer.names(self, columns: [Column]) -> Word {
  columns.map(column => @sounds.key_at(column))
}

// Returns what's written for one sound, and the next state.
pub fn Transducer.step(self, state: Size, hint: Size, sound: Sound) -> (Word, Size) {
  column = @column(sound)
  arc = @states[state].rows[hint][column]
  var written = @names(arc.output)
  if column == @sounds.size { written.push(sound) }
  (written, arc.next)
}

pub fn Transducer.ending(self, state: Size) -> Word { @names(@states[state].ending) }

pub fn Transducer.run(self, word: [Sound]) -> Word {
  hints = @hints(word)
  var state: Size = 0, output = Word()
  for at, sound in word {
    (written, next) = @step(state, hints[at], sound)
    output += written
    state = next
  }

  output + @ending(state)
}

// A sound's hint depends on that sound and all those after it.
fn Transducer.hints(self, word: [Sound]) -> List<Size> {
  var outlook: Size = 0, hints = List<Size>.filled(word.size, 0)
  for at, sound in reverse word {
    outlook = @lookahead[outlook].next[@column(sound)]
    hints[at] = @lookahead[outlook].hint
  }

  hints
}
