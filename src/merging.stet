// Merges a saved rule's columns for sounds that have since become one, as ɡ and g have.
//
// Keeping one of the columns isn't enough: with `C = g r`, the rule `ɡ > ɣ / C _` looks for each
// letter in a different place. So a merged state stands for all the saved states that some spelling
// of the word leads to, and the rule applies wherever it did to some spelling.
import ./columns { Column }
import ./numbering { number }
import ./spelling { Sound }
import ./transducer { Arc, Outlook, State, Transducer, is_complete }

// The rule changes two spellings of a sound in different ways, as `{g ɡ} > {k x}` does.
pub type Clash {}

// The numbers of some saved states or hints, in order and without repeats.
type Subset = List<Size>

fn subset_of(take numbers: List<Size>) -> Subset {
  claim every at in result { (old numbers).has(at) }

  numbers.sort()
  numbers.dedup()
  numbers
}

// `names` has each saved column's name today. Returns none unless they and the tables are valid.
pub fn merged(names: [Sound], lookahead: [Outlook], states: [State]) -> Transducer? {
  claim never panics  // The tables come from a file.

  if not is_complete(names.size, lookahead, states) { return none }

  var sounds = Set<Sound>()
  var new_columns = names.map(name => number(edit sounds, name))
  new_columns.push(sounds.size)
  var spellings = List.filled(sounds.size + 1, List<Column>())
  for column, new_column in new_columns { spellings[new_column].push(column) }

  // No target begins with a sound that the rule doesn't name.
  idle_hint = lookahead[lookahead[0].next[names.size]].hint
  saved = MainTable {
    states,
    new_columns,
    spellings,
    idle_hint,
    idle: idle_states(states, idle_hint),
  }

  (outlooks, hints) = merged_lookahead(lookahead, spellings)
  Transducer.of(sounds, outlooks, saved.merged(hints))
}

// Also returns the saved hints that each new one stands for.
fn merged_lookahead(saved: [Outlook], spellings: [List<Column>]) -> (List<Outlook>, List<Subset>) {
  proved require saved.size > 0
  proved require every outlook in saved {
    are_below(outlook.next, saved.size) and are_all_below(spellings, outlook.next.size)
  }

  claim every hints in result.1 {
    every hint in hints { saved.any(outlook => outlook.hint == hint) }
  }

  var subsets = Set.of([subset_of([0])]), hints = Set<Subset>(), lookahead = List<Outlook>()
  while lookahead.size < subsets.size {
    invariant are_all_below(subsets.keys(), saved.size)
    invariant every known in hints.keys() {
      every hint in known { saved.any(outlook => outlook.hint == hint) }
    }

    subset = copy subsets.key_at(lookahead.size)
    hint = number(edit hints, subset_of(subset.map(at => saved[at].hint)))
    var next = List<Size>()
    for columns in spellings {
      next.push(number(edit subsets, reached(saved, subset, columns)))
    }

    lookahead.push(Outlook { hint, next })
  }

  (lookahead, hints.into_list())
}

fn reached(saved: [Outlook], subset: Subset, columns: [Column]) -> Subset {
  proved require are_below(subset, saved.size)
  proved require every outlook in saved {
    are_below(outlook.next, saved.size) and are_below(columns, outlook.next.size)
  }

  claim are_below(result, saved.size)

  subset_of(subset.flat_map(at => columns.map(column => saved[at].next[column])))
}

// The states that only follow the left sides of environments, with no replacement under way.
fn idle_states(states: [State], idle_hint: Size) -> Set<Size> {
  proved require states.size > 0
  proved require every state in states {
    idle_hint < state.rows.size and every arc in state.rows[idle_hint] { arc.next < states.size }
  }

  var idle = Set<Size>.of([0]), at = 0
  while at < idle.size {
    invariant are_below(idle.keys(), states.size)

    for arc in states[idle.key_at(at)].rows[idle_hint] { idle.add(arc.next) }
    at += 1
  }

  idle
}

type MainTable {
  states: [State],
  new_columns: [Column],      // for each saved column
  spellings: [List<Column>],  // the saved columns for each new one
  idle_hint: Size,            // a hint with which no replacement gets under way
  idle: Set<Size>,
}
  claim @states.size > 0 and @spellings.size > 0 and @idle_hint < @states[0].rows.size
  claim are_all_below(@spellings, @new_columns.size)
  claim every state in @states {
    state.rows.size == @states[0].rows.size
      and are_below(state.ending, @new_columns.size)
      and every row in state.rows {
        row.size == @new_columns.size and every arc in row {
          arc.next < @states.size and are_below(arc.output, @new_columns.size)
        }
      }
  }

fn MainTable.merged(self, hints: [Subset]) -> List<State> {
  proved require are_all_below(hints, @states[0].rows.size)

  var subsets = Set.of([subset_of([0])]), states = List<State>()
  while states.size < subsets.size {
    invariant are_all_below(subsets.keys(), @states.size)

    subset = copy subsets.key_at(states.size)
    rows = hints.map(ahead => List.filled_by(@spellings.size, column => {
      (output, next) = @step(subset, ahead, column)
      Arc { output, next: number(edit subsets, next) }
    }))

    endings = subset.map(at => @renumbered(@states[at].ending)).filter(ending => ending.size > 0)
    states.push(State { rows, ending: agreed(endings) else [] })
  }

  states
}

// Returns what to write for a sound, and the subset after it. A subset always has the idle states
// for the sounds so far, and during a replacement it also has the states that carry that out.
fn MainTable.step(self, subset: Subset, ahead: Subset, column: Column) -> (List<Column>, Subset) {
  proved require are_below(subset, @states.size) and are_below(ahead, @states[0].rows.size)
  proved require column < @spellings.size
  claim if succeeds { are_below(result.1, @states.size) }

  idle = subset.filter(at => @idle.has(at))
  busy = subset.filter(at => not @idle.has(at))
  unchanged: List<Column> = if column == @spellings.size - 1 { [] } else { [column] }

  var next = @arcs(idle, [@idle_hint], column).map(arc => arc.next), changes = List<List<Column>>()
  for arc in @arcs(if busy.is_empty() { idle } else { busy }, ahead, column) {
    output = @renumbered(arc.output)
    goes_on = not @idle.has(arc.next)
    if goes_on { next.push(arc.next) }
    if goes_on or output != unchanged { changes.push(output) }
  }

  (agreed(changes) else unchanged, subset_of(next))
}

// The saved arcs from these states, with these hints, for each spelling of a sound.
fn MainTable.arcs(self, subset: [Size], hints: [Size], column: Column) -> List<Arc> {
  proved require are_below(subset, @states.size) and are_below(hints, @states[0].rows.size)
  proved require column < @spellings.size
  claim every arc in result {
    arc.next < @states.size and are_below(arc.output, @new_columns.size)
  }

  subset.flat_map(at => {
    hints.flat_map(hint => @spellings[column].map(saved => @states[at].rows[hint][saved]))
  })
}

fn MainTable.renumbered(self, saved: [Column]) -> List<Column> {
  proved require are_below(saved, @new_columns.size)

  saved.map(column => @new_columns[column])
}

fn agreed(outputs: [List<Column>]) -> List<Column>? {
  first = try outputs.first()
  if outputs.any(output => output != first) { fail Clash {} }
  first
}

spec fn are_below(numbers: [Size], limit: Int) -> Bool {
  every at in numbers { at < limit }
}

spec fn are_all_below(lists: [List<Size>], limit: Int) -> Bool {
  every numbers in lists { are_below(numbers, limit) }
}
