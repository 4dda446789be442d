// Finds which states of a transducer can meet which nodes of an acceptor that reads its output. A
// rule that holds sounds back may have thousands of states, each of which meets just a few nodes.
import ../columns { Column }
import ../spelling { Sound }
import ../transducer { Arc, Transducer }
import ./acceptor { Acceptor, Node, reached_in_parts }
import ./budget { Budget }

part proofs/pairs

// A state of the transducer, and the node that its output has reached.
pub data Pair { state: Size, node: Size }

pub Pair is Ordered

// An ordinary rule has no more states than this, and can afford to try each with every node.
const few_states = 16

// For each state, the nodes that it can meet, in order, and perhaps others.
//
// It costs little beside the caller's own work on those pairs. So it spends nothing, but fails once
// there are more than the budget could pay for.
pub fn reachable_nodes(
  transducer: Transducer,
  outputs: Acceptor,
  budget: Budget,
) -> List<List<Size>> {
  claim if succeeds { has_reachable_pairs(transducer, outputs, result) }

  if transducer.states.size <= few_states {
    return List.filled(
      transducer.states.size,
      List<Size>.filled_by(outputs.nodes.size, node => node),
    )
  }

  course = Course { transducer, outputs, exits: outputs.nodes.map(node => Exits(node, transducer)) }
  var found = Found {
    marks: List.filled(transducer.states.size, List.filled(outputs.nodes.size, false)),
  }

  var row_entries: Size = 0
  found.add(Pair { state: 0, node: 0 })
  while found.waiting.pop() is some(from) {
    invariant found.is_for(transducer, outputs) and found.has(Pair { state: 0, node: 0 })
    invariant every pair in found.waiting { is_pair(transducer, outputs, pair) }
    invariant every pair: Pair {
      if found.has(pair) and not found.waiting.has(pair) {
        has_next_pairs(transducer, outputs, pair, found)
      }
    }

    row_entries += transducer.sounds.size + course.exits[from.node].others.size
    _ = budget.left_after(:move, row_entries, each: transducer.states[0].rows.size)
    course.add_next(from, edit found)
  }

  // No pair is waiting, so those that were found lead only to one another.
  prove is_closed(transducer, outputs, found)
  found.marks.map(marks => marked(marks))
}

fn marked(marks: [Bool]) -> List<Size> {
  claim every at: Size { result.has(at) == (marks.get(at) == true) }

  var positions = List<Size>()
  for at, is_marked in marks {
    if is_marked { positions.push(at) }
  }

  positions
}

// The pairs that have been reached, by state and node, and those that have yet to be followed.
data Found { marks: List<List<Bool>>, waiting: List<Pair> = [] }

fn Found.add(edit self, pair: Pair) {
  claim @grew_from(old self) and @has(pair)

  if @marks[pair.state][pair.node] { return }
  @marks[pair.state][pair.node] = true
  @waiting.push(pair)
}

// Where each of the transducer's sounds leads from a node, and where the others do. Looking a name
// up for every arc would take several times as long.
data Exits { named: List<Size?>, others: List<Size> }

fn Exits.new(node: Node, transducer: Transducer) -> Exits {
  claim result.are_of(node, transducer)

  var others = List<Size>()
  for sound, next in node.next {
    if not transducer.sounds.has(sound) { others.push(next) }
  }

  Exits { named: transducer.sounds.keys().map(sound => node.next.get(sound)), others }
}

// A transducer, and the acceptor that reads its output, with the exits of each node.
data Course { transducer: read Transducer, outputs: read Acceptor, exits: List<Exits> }

// Adds the pairs that one more sound can lead to, with any hint.
fn Course.add_next(self, from: Pair, edit found: Found) {
  proved require @is_ready() and is_pair(@transducer, @outputs, from)
  claim found.grew_from(old found) and has_next_pairs(@transducer, @outputs, from, found)

  for hint, row in @transducer.states[from.state].rows {
    invariant found.grew_from(old found)

    spec earlier = found
    for column, arc in row {
      invariant found.grew_from(earlier)

      @add_ends(from, arc, column, edit found)
    }

    proof by_each_arc(self, from, hint, found)
  }
}

fn Course.add_ends(self, from: Pair, arc: Arc, column: Column, edit found: Found) {
  proved require @is_ready() and from.node < @outputs.nodes.size
  proved require every named in arc.output { named < @transducer.sounds.size }
  claim found.grew_from(old found) and @has_ends(from, arc, column, found)

  var node = from.node
  for at, named in arc.output {
    invariant node < @outputs.nodes.size
      and @outputs.reached(node, @transducer.names_of(arc.output)[at..])
        == @outputs.reached(from.node, @transducer.names_of(arc.output))

    node = @exits[node].named[named] else return
  }

  if column < @transducer.sounds.size {
    found.add(Pair { state: arc.next, node })
  } else {
    // The sound that was read is written too.
    for at, next in @exits[node].others {
      invariant every done in @exits[node].others[..at] {
        found.has(Pair { state: arc.next, node: done })
      }

      found.add(Pair { state: arc.next, node: next })
    }
  }
}
