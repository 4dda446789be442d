// A deterministic transducer: a table of states that reads sounds and writes others.
import ./spelling { Sound, Word }

// A sound's position in one machine's symbol table. It means nothing to another machine.
pub type Symbol = Size

pub data Arc { output: List<Symbol>, next: Size }

// A state has an arc for each symbol, and a last one for any sound that the table lacks. That arc
// writes its output and then the sound itself. `ending` is written if the word ends in this state.
pub data State { arcs: List<Arc>, ending: List<Symbol> }

// Every word starts in state 0.
pub type Machine { pub readonly sounds: Set<Sound>, pub readonly states: List<State> }

pub fn Machine.new(take sounds: Set<Sound>, take states: List<State>) -> Machine {
  Machine { sounds, states }
}

// Returns none unless every state has all its arcs, and every symbol and state that they name
// exists.
pub fn Machine.of(take sounds: Set<Sound>, take states: List<State>) -> Machine? {
  is_complete = states.size > 0 and states.all(state => state.fits(sounds.size, states.size))
  if is_complete { Machine { sounds, states } } else { none }
}

fn State.fits(self, sound_count: Size, state_count: Size) -> Bool {
  @arcs.size == sound_count + 1
    and @arcs.all(arc => arc.next < state_count and arc.output.all(symbol => symbol < sound_count))
    and @ending.all(symbol => symbol < sound_count)
}

// The machine for no rules at all.
pub fn Machine.unchanging() -> Machine {
  Machine { sounds: Set(), states: [State { arcs: [Arc { output: [], next: 0 }], ending: [] }] }
}

// Which of a state's arcs reads this sound.
pub fn Machine.column(self, sound: Sound) -> Size { @sounds.position(sound) else @sounds.size }

pub fn Machine.names(self, symbols: [Symbol]) -> Word {
  symbols.map(symbol => @sounds.key_at(symbol))
}

pub fn Machine.run(self, word: [Sound]) -> Word {
  var state: Size = 0, output = Word()
  for sound in word {
    column = @column(sound)
    arc = @states[state].arcs[column]
    output += @names(arc.output)
    if column == @sounds.size { output.push(sound) }
    state = arc.next
  }

  output + @names(@states[state].ending)
}
