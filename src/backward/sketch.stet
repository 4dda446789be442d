// A rule's main table, in which each sound that an arc writes may be any of several.
//
// A rule that repeats or reorders sounds has a state for each run of them that it holds back. A
// rough sketch forgets which they were, so to it `C V > 1 2 1 2` writes any C V C V.
import ../columns { Column }
import ../numbering { number }
import ../transducer { Arc, State, Transducer }
import ./budget { Budget }

// The columns that may be written in one place.
pub type Choice = List<Column>

pub data SketchArc { output: List<Choice>, next: Size }
pub data SketchState { rows: List<List<SketchArc>>, ending: List<Choice> }

// `kinds` has the state that stands for each of the transducer's.
pub data Sketch { kinds: List<Size>, states: List<SketchState> }

// It writes just what the transducer does.
pub fn Sketch.exact(transducer: Transducer, edit budget: Budget) -> Sketch {
  claim if succeeds { result.covers(transducer.states) }

  states = transducer.states
  budget.spend(:entry, states.size * states[0].rows.size, each: transducer.sounds.size + 1)
  kinds = List<Size>.filled_by(states.size, at => at)
  Sketch.of(states, kinds, states.map(state => shape_of(state, kinds)))
}

// Merges the states that differ only in which sounds they write, which can make others do so too.
pub fn Sketch.rough(transducer: Transducer, edit budget: Budget) -> Sketch {
  claim if succeeds { result.covers(transducer.states) }

  states = transducer.states
  var kinds = List<Size>.filled_by(states.size, at => at)
  loop {
    budget.spend(:move, states.size * states[0].rows.size, each: transducer.sounds.size + 1)
    var shapes = Set<Shape>(), numbers = List<Size>()
    for at, state in states {
      invariant numbers.size == at and every done in 0..at {
        numbers[done] < shapes.size and has_shape(states[done], kinds, shapes.keys()[numbers[done]])
      }

      numbers.push(number(edit shapes, shape_of(state, kinds)))
    }

    if numbers == kinds {
      budget.spend(:entry, shapes.size * states[0].rows.size, each: transducer.sounds.size + 1)
      return Sketch.of(states, kinds, shapes.keys())
    }

    kinds = numbers
  }
}

// How many sounds a state writes by each arc and at the end, and what kind of state is next.
data Shape { rows: List<List<ArcShape>>, ending_size: Size }
data ArcShape { output_size: Size, next: Size }

fn shape_of(state: State, kinds: [Size]) -> Shape {
  claim has_shape(state, kinds, result)

  Shape {
    rows: state.rows.map(row => {
      row.map(arc => ArcShape { output_size: arc.output.size, next: kinds[arc.next] })
    }),
    ending_size: state.ending.size,
  }
}

fn Sketch.of(states: [State], kinds: [Size], shapes: [Shape]) -> Sketch {
  proved require kinds.size == states.size and every at, state in states {
    kinds[at] < shapes.size and has_shape(state, kinds, shapes[kinds[at]])
  }

  claim result.covers(states)

  var sketched = shapes.map(SketchState.blank)
  for at, state in states {
    invariant every other, each in states { sketched[kinds[other]].has_room_for(each, kinds) }
    invariant every done in 0..at { sketched[kinds[done]].allows(states[done]) }

    sketched[kinds[at]].allow(state)
  }

  Sketch { kinds: copy kinds, states: sketched }
}

fn SketchState.blank(shape: Shape) -> SketchState {
  SketchState {
    rows: shape.rows.map(row => row.map(arc => {
      SketchArc { output: List.filled(arc.output_size, Choice()), next: arc.next }
    })),
    ending: List.filled(shape.ending_size, Choice()),
  }
}

// Lets it write what the state does, as well as what it could before.
fn SketchState.allow(edit self, state: State) {
  claim @widens(old self) and @allows(state)

  allow(edit @ending, state.ending)
  for hint, row in state.rows { allow_row(edit @rows[hint], row) }
}

fn allow_row(edit sketched: List<SketchArc>, row: [Arc]) {
  claim widens_row(sketched, old sketched)
  claim every column, arc in row {
    column < sketched.size and has_columns(sketched[column].output, arc.output)
  }

  for column, arc in row { allow(edit sketched[column].output, arc.output) }
}

fn allow(edit choices: List<Choice>, output: [Column]) {
  claim widens(choices, old choices) and has_columns(choices, output)

  for at, column in output { choices[at].push_unique(column) }
}

// ## What a sketch means

// Each of the columns is among the choices for its place.
pub spec fn spells(choices: [Choice], columns: [Column]) -> Bool {
  choices.size == columns.size and has_columns(choices, columns)
}

// Whatever one of the states does, the sketch's state for it may do too.
pub spec fn Sketch.covers(self, states: [State]) -> Bool {
  @kinds.size == states.size and every at, state in states {
    @states.get(@kinds[at]) is some(sketched)
      and sketched.has_room_for(state, @kinds)
      and sketched.allows(state)
  }
}

spec fn SketchState.has_room_for(self, state: State, kinds: [Size]) -> Bool {
  @ending.size == state.ending.size
    and @rows.size == state.rows.size
    and every hint, row in state.rows {
      @rows[hint].size == row.size and every column, arc in row {
        @rows[hint][column].output.size == arc.output.size
          and kinds.get(arc.next) == @rows[hint][column].next
      }
    }
}

spec fn SketchState.allows(self, state: State) -> Bool {
  has_columns(@ending, state.ending)
    and every hint, row in state.rows { allows_row(@rows, hint, row) }
}

spec fn allows_row(rows: [List<SketchArc>], hint: Int, row: [Arc]) -> Bool {
  0 <= hint < rows.size and every column, arc in row {
    column < rows[hint].size and has_columns(rows[hint][column].output, arc.output)
  }
}

spec fn has_columns(choices: [Choice], columns: [Column]) -> Bool {
  every at, column in columns { at < choices.size and choices[at].has(column) }
}

spec fn has_shape(state: State, kinds: [Size], shape: Shape) -> Bool {
  shape.ending_size == state.ending.size
    and shape.rows.size == state.rows.size
    and every hint, row in state.rows {
      shape.rows[hint].size == row.size and every column, arc in row {
        shape.rows[hint][column].output_size == arc.output.size
          and kinds.get(arc.next) == shape.rows[hint][column].next
      }
    }
}

spec fn SketchState.widens(self, earlier: SketchState) -> Bool {
  widens(@ending, earlier.ending)
    and @rows.size == earlier.rows.size
    and every hint, row in @rows { widens_row(row, earlier.rows[hint]) }
}

spec fn widens_row(row: [SketchArc], earlier: [SketchArc]) -> Bool {
  row.size == earlier.size and every column, arc in row {
    arc.next == earlier[column].next and widens(arc.output, earlier[column].output)
  }
}

spec fn widens(choices: [Choice], earlier: [Choice]) -> Bool {
  choices.size == earlier.size and every at, choice in earlier {
    every column in choice { choices[at].has(column) }
  }
}
