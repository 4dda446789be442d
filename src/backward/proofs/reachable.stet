// The idea: once no pair is waiting, those that were found lead only to one another.
part of undoing

// ## The pairs that an input can reach

spec fn Found.has(self, pair: Pair) -> Bool {
  pair.state < @marks.size and @marks[pair.state].get(pair.node) == true
}

spec fn has_next_pairs_by(
  transducer: Transducer,
  outputs: Acceptor,
  from: Pair,
  hint: Int,
  found: Found,
) -> Bool {
  every sound: AnySound, to: Pair {
    if leads_to(transducer, outputs, sound.name, hint, from, to) { found.has(to) }
  }
}

spec fn has_next_pairs(
  transducer: Transducer,
  outputs: Acceptor,
  from: Pair,
  found: Found,
) -> Bool {
  every hint in 0..transducer.states[0].rows.size {
    has_next_pairs_by(transducer, outputs, from, hint, found)
  }
}

spec fn is_closed(transducer: Transducer, outputs: Acceptor, found: Found) -> Bool {
  found.has(Pair { state: 0, node: 0 }) and every from: Pair {
    if found.has(from) { has_next_pairs(transducer, outputs, from, found) }
  }
}

// It's in every set that has the first pair, and all that its own pairs lead to.
spec fn is_reachable(transducer: Transducer, outputs: Acceptor, pair: Pair) -> Bool {
  opaque
  every found: Found {
    if is_closed(transducer, outputs, found) { found.has(pair) }
  }
}

spec fn is_listed(nodes: [List<Size>], pair: Pair) -> Bool {
  pair.state < nodes.size and nodes[pair.state].has(pair.node)
}

spec fn has_reachable_pairs(
  transducer: Transducer,
  outputs: Acceptor,
  nodes: [List<Size>],
) -> Bool {
  nodes.size == transducer.states.size
    and (every known in nodes {
      every node in known { node < outputs.nodes.size }
    })
    and every pair: Pair {
      if is_pair(transducer, outputs, pair) and is_reachable(transducer, outputs, pair) {
        is_listed(nodes, pair)
      }
    }
}

// ## Finding them

spec fn Found.is_for(self, transducer: Transducer, outputs: Acceptor) -> Bool {
  @marks.size == transducer.states.size
    and every marks in @marks { marks.size == outputs.nodes.size }
}

// It has lost nothing, and each pair that it has gained is waiting.
spec fn Found.grew_from(self, earlier: Found) -> Bool {
  @marks.size == earlier.marks.size
    and (every state, marks in @marks { marks.size == earlier.marks[state].size })
    and every pair: Pair {
      if earlier.has(pair) {
        @has(pair) and @waiting.has(pair) == earlier.waiting.has(pair)
      } else {
        @waiting.has(pair) == (@has(pair) or earlier.waiting.has(pair))
      }
    }
}

spec fn Exits.are_of(self, node: Node, transducer: Transducer) -> Bool {
  @named.size == transducer.sounds.size
    and (every column, next in @named { next == node.next.get(transducer.sounds.keys()[column]) })
    and every sound, next in node.next { transducer.sounds.has(sound) or @others.has(next) }
}

spec fn Course.is_ready(self) -> Bool {
  @exits.size == @outputs.nodes.size
    and every at, node in @outputs.nodes { @exits[at].are_of(node, @transducer) }
}

// It has each pair that this arc, in this column, can lead to.
spec fn Course.has_ends(self, from: Pair, arc: Arc, column: Int, found: Found) -> Bool {
  if from.node >= @exits.size or @exits.size != @outputs.nodes.size { return false }
  if any named in arc.output { named >= @transducer.sounds.size } { return false }
  node = @outputs.reached(from.node, @transducer.names_of(arc.output)) else return true
  every to: Pair {
    if to.state == arc.next
        and if column < @transducer.sounds.size {
          to.node == node
        } else {
          @exits[node].others.has(to.node)
        } {
      found.has(to)
    }
  }
}

proof fn by_each_arc(course: Course, from: Pair, hint: Int, found: Found) {
  spec transducer = course.transducer
  spec outputs = course.outputs

  require course.is_ready() and is_pair(transducer, outputs, from)
  require transducer.has_row(from.state, hint)

  spec row = transducer.states[from.state].rows[hint]

  require every column, arc in row { course.has_ends(from, arc, column, found) }

  claim has_next_pairs_by(transducer, outputs, from, hint, found)

  prove every sound: AnySound, to: Pair {
    if leads_to(transducer, outputs, sound.name, hint, from, to) { found.has(to) }
  } by {
    column = transducer.column_of(sound.name)
    prove course.has_ends(from, row[column], column, found)
    reached_in_parts(outputs, from.node, transducer.names_of(row[column].output), [sound.name])
  }
}
