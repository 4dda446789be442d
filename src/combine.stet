// Makes one machine that does the work of several, one after the other.
import ./machine { Arc, Machine, State, Symbol }
import ./numbering { number }
import ./spelling { Sound }

pub fn combine_all(machines: [Machine]) -> Machine {
  var combined = Machine.unchanging()
  for machine in machines { combined = combine(combined, machine) }
  combined
}

fn combine(first: Machine, second: Machine) -> Machine {
  sounds = first.sounds.union(second.sounds)
  compose(renumber(first, sounds), renumber(second, sounds))
}

// Returns the same machine with another symbol table, which has to include all of its sounds.
pub fn renumber(machine: Machine, sounds: Set<Sound>) -> Machine {
  require sounds.has_all(machine.sounds)

  new_symbols: List<Symbol> =
    machine.sounds.keys().map(sound => sounds.position(sound) else panic("required"))
  old_columns = sounds.keys().map(sound => machine.column(sound))
  Machine(sounds, machine.states.map(state => renumber_state(state, new_symbols, old_columns)))
}

fn renumber_state(state: State, new_symbols: [Symbol], old_columns: [Size]) -> State {
  other_column = new_symbols.size
  var arcs = List<Arc>()
  for symbol, column in old_columns {
    var output = translate(state.arcs[column].output, new_symbols)

    // This sound used to pass through by the last arc. Now that it has a number, it's written out.
    if column == other_column { output.push(symbol) }
    arcs.push(Arc { output, next: state.arcs[column].next })
  }

  other = state.arcs[other_column]
  arcs.push(Arc { output: translate(other.output, new_symbols), next: other.next })
  State { arcs, ending: translate(state.ending, new_symbols) }
}

fn translate(symbols: [Symbol], new_symbols: [Symbol]) -> List<Symbol> {
  symbols.map(symbol => new_symbols[symbol])
}

// A state of each of two machines.
data Pair { first: Size, second: Size }

// The two machines have the same symbol table. Only the pairs that a word can reach become states.
fn compose(first: Machine, second: Machine) -> Machine {
  var pairs = Set.of([Pair { first: 0, second: 0 }]), states = List<State>()
  while states.size < pairs.size {
    pair = pairs.key_at(states.size)
    var arcs = List<Arc>()
    for column in 0..first.sounds.size + 1 {
      (output, next) = step_both(first, second, pair, column)
      arcs.push(Arc { output, next: number(edit pairs, next) })
    }

    last = follow(second, pair.second, first.states[pair.first].ending)
    states.push(State { arcs, ending: last.output + second.states[last.next].ending })
  }

  Machine(first.sounds, states)
}

// Gives the first machine one sound, and the second machine all that the first one writes.
fn step_both(first: Machine, second: Machine, pair: Pair, column: Size) -> (List<Symbol>, Pair) {
  arc = first.states[pair.first].arcs[column]
  path = follow(second, pair.second, arc.output)
  if column < first.sounds.size {
    return (path.output, Pair { first: arc.next, second: path.next })
  }

  // Neither table has this sound, so it passes through both machines.
  other = second.states[path.next].arcs[column]
  (path.output + other.output, Pair { first: arc.next, second: other.next })
}

// Joins the arcs that read these symbols into one.
fn follow(machine: Machine, state: Size, symbols: [Symbol]) -> Arc {
  var path = Arc { output: [], next: state }
  for symbol in symbols {
    arc = machine.states[path.next].arcs[symbol]
    path.output.extend(arc.output)
    path.next = arc.next
  }

  path
}
