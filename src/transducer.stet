// A deterministic transducer: a table of states that reads sounds and writes others.
import ./spelling { Sound, Word }

// A sound's position among one transducer's sounds. It means nothing to another transducer.
pub type Column = Size

pub data Arc { output: List<Column>, next: Size }

// A state has an arc for each of the sounds, and a last one for any other sound. That arc
// writes its output and then the sound itself. `ending` is written if the word ends in this state.
pub data State { arcs: List<Arc>, ending: List<Column> }

// Every word starts in state 0.
pub type Transducer { pub readonly sounds: Set<Sound>, pub readonly states: List<State> }

pub fn Transducer.new(take sounds: Set<Sound>, take states: List<State>) -> Transducer {
  Transducer { sounds, states }
}

// Returns none unless every state has all its arcs, and every sound and state that they name
// exists.
pub fn Transducer.of(take sounds: Set<Sound>, take states: List<State>) -> Transducer? {
  is_complete = states.size > 0 and states.all(state => state.fits(sounds.size, states.size))
  if is_complete { Transducer { sounds, states } } else { none }
}

fn State.fits(self, sound_count: Size, state_count: Size) -> Bool {
  @arcs.size == sound_count + 1
    and @arcs.all(arc => arc.next < state_count and arc.output.all(column => column < sound_count))
    and @ending.all(column => column < sound_count)
}

// Which of a state's arcs reads this sound.
pub fn Transducer.column(self, sound: Sound) -> Size { @sounds.position(sound) else @sounds.size }

pub fn Transducer.names(self, columns: [Column]) -> Word {
  columns.map(column => @sounds.key_at(column))
}

pub fn Transducer.run(self, word: [Sound]) -> Word {
  var state: Size = 0, output = Word()
  for sound in word {
    column = @column(sound)
    arc = @states[state].arcs[column]
    output += @names(arc.output)
    if column == @sounds.size { output.push(sound) }
    state = arc.next
  }

  output + @names(@states[state].ending)
}
