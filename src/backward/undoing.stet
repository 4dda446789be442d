// Undoes one rule: from an acceptor of words, it finds an acceptor of all that the rule turns into
// one of them.
//
// It reads an input from its end, as the lookahead table does. As it goes, it keeps the pairs of a
// transducer's state and an acceptor's node from which that end would give one of the words.
import ../columns { Column }
import ../numbering { number }
import ../spelling { AnyWord, Sound }
import ../transducer { Arc, Transducer }
import ./acceptor { Acceptor, Node, has_way_in, is_rising, reached_in_parts }
import ./budget { Budget }
import ./tuning { few_states }

part proofs/undoing, proofs/reachable

// Accepts the words that the transducer turns into one of `outputs`.
pub fn inputs(transducer: Transducer, outputs: Acceptor, edit budget: Budget) -> Acceptor {
  claim every word: AnyWord {
    if succeeds {
      result.accepts(word.sounds) == outputs.accepts(transducer.output_from(0, word.sounds))
    }
  }

  // Two reversals leave the smallest automaton there is (Brzozowski's method), which keeps it from
  // growing with every rule.
  reversed(reversed_inputs(transducer, outputs, edit budget), edit budget)
}

// The same words, each from its last sound to its first.
pub fn reversed(words: Acceptor, edit budget: Budget) -> Acceptor {
  claim every word: AnyWord {
    if succeeds {
      result.accepts(word.sounds) == words.accepts(word.sounds.reversed())
    }
  } by {
    spec backward = AnyWord { sounds: word.sounds.reversed() }
    changes_nothing(backward.sounds)
    prove result.accepts(backward.sounds.reversed()) == words.accepts(backward.sounds)
  }

  reversed_inputs(Transducer.unchanging(), words, edit budget)
}

// ## Reading an input from its end

// A state of the transducer, and the node that its output has reached.
data Pair { state: Size, node: Size }

Pair is Ordered

// What matters about the end of an input: the lookahead's state at its first sound, and the pairs
// from which it gives an accepted output. Those that no input can reach may be left out.
data Suffix { outlook: Size, pairs: List<Pair> }

// For one sound, the pairs from which each hint leads to each pair.
type Sources = Map<(Size, Pair), List<Pair>>

// Accepts the words that the transducer turns into one of `outputs`, each from its last sound to
// its first.
fn reversed_inputs(transducer: Transducer, outputs: Acceptor, edit budget: Budget) -> Acceptor {
  claim every word: AnyWord {
    if succeeds {
      result.accepts(word.sounds.reversed())
        == outputs.accepts(transducer.output_from(0, word.sounds))
    }
  }

  reachable = reachable_nodes(transducer, outputs, budget)
  sources = sources_by_sound(transducer, outputs, reachable, edit budget)
  var suffixes = Set.of([Suffix { outlook: 0, pairs: final_pairs(transducer, outputs, reachable) }])
  var nodes = List<Node>()
  while nodes.size < suffixes.size {
    invariant every index in 1..suffixes.size { has_way_in(nodes, index) }

    // Node i stands for suffix i, and the first suffix is the empty one.
    invariant are_nodes_for(transducer, outputs, nodes, suffixes.keys())
      and describes(transducer, outputs, suffixes.keys()[0], [])

    suffix = copy suffixes.key_at(nodes.size)
    node = suffix.node(transducer, outputs, sources, edit suffixes, edit budget)
    nodes.push(node)
  }

  found = Acceptor(nodes)
  proof accepts_reversed_inputs(transducer, outputs, found, suffixes.keys())
  found
}

// Numbers the suffixes that are one sound longer, and returns the node that leads to them.
fn Suffix.node(
  self,
  transducer: Transducer,
  outputs: Acceptor,
  sources: Map<Sound, Sources>,
  edit suffixes: Set<Suffix>,
  edit budget: Budget,
) -> Node {
  proved require are_all_sources(transducer, outputs, sources)
  proved require is_rising(sources.keys())
  claim (old suffixes).keys().is_prefix_of(suffixes.keys())
  claim if succeeds { is_rising(result.next.keys()) }
  claim if succeeds {
    every index in (old suffixes).size..suffixes.size { result.has_arc_to(index) }
  }

  claim if succeeds {
    is_node_for(transducer, outputs, self, result, suffixes.keys())
  }

  var next = Map<Sound, Size>()
  for sound, sound_sources in sources {
    invariant (old suffixes).keys().is_prefix_of(suffixes.keys())
    invariant every done, index in next {
      index < suffixes.size and extends(transducer, outputs, self, done, suffixes.keys()[index])
    }

    invariant is_rising(next.keys())
    invariant every done, _ in next {
      every later, _ in _rest { done < later }
    }

    invariant every index in (old suffixes).size..suffixes.size {
      any _, to in next { to == index }
    }

    invariant every done, _ in sources {
      _rest.has(done) or next.has(done) or is_dead_end(transducer, outputs, self, done)
    }

    longer = @prepend(transducer, sound, sound_sources)
    budget.spend(:lookup, @pairs.size)
    budget.spend(:entry, longer.pairs.size)
    proof prepending_extends(transducer, outputs, self, sound, sound_sources, longer)
    if not longer.pairs.is_empty() { next[sound] = number(edit suffixes, longer) }
  }

  Node { is_final: @pairs.has(Pair { state: 0, node: 0 }), next }
}

fn Suffix.prepend(self, transducer: Transducer, sound: Sound, sources: Sources) -> Suffix {
  claim is_prepended(transducer, self, sound, sources, result)

  outlook = transducer.lookahead[@outlook].next[transducer.column(sound)]
  hint = transducer.lookahead[outlook].hint
  var pairs = List<Pair>()
  for at, pair in @pairs {
    invariant every from: Pair {
      pairs.has(from) == any done in 0..at { has_source(sources, hint, @pairs[done], from) }
    }

    if sources.get((hint, pair)) is some(found) { pairs.extend(found) }
  }

  // Equal sets have to be equal lists, so that they become one node.
  pairs.sort()
  Suffix { outlook, pairs }
}

// The pairs at which an input may end.
fn final_pairs(transducer: Transducer, outputs: Acceptor, reachable: [List<Size>]) -> List<Pair> {
  proved require has_reachable_pairs(transducer, outputs, reachable)
  claim every pair: Pair {
    result.has(pair)
      == (is_listed(reachable, pair) and is_accepted_from(transducer, outputs, pair, []))
  }

  var pairs = List<Pair>()
  for state, nodes in reachable {
    ending = transducer.ending(state)
    for at, node in nodes {
      invariant every pair: Pair {
        pairs.has(pair)
          == ((if pair.state == state {
            nodes[..at].has(pair.node)
          } else {
            pair.state < state and is_listed(reachable, pair)
          }) and is_accepted_from(transducer, outputs, pair, []))
      }

      if outputs.follow(node, ending) is some(end) and outputs.nodes[end].is_final {
        pairs.push(Pair { state, node })
      }
    }
  }

  pairs
}

fn sources_by_sound(
  transducer: Transducer,
  outputs: Acceptor,
  reachable: [List<Size>],
  edit budget: Budget,
) -> Map<Sound, Sources> {
  proved require has_reachable_pairs(transducer, outputs, reachable)
  claim if succeeds { are_all_sources(transducer, outputs, result) }
  claim if succeeds { is_rising(result.keys()) }

  // Any other sound would pass through the transducer, and no output has it.
  sounds = outputs.sounds().union(transducer.sounds).keys().sorted()
  prove is_rising(sounds)
  pair_count = reachable.sum(nodes => nodes.size)
  var sources = Map<Sound, Sources>()
  for at, sound in sounds {
    invariant sources.keys() == sounds[..at]

    // This follows from the line above, but saves a long search.
    invariant every done in 0..at { sources.has(sounds[done]) }
    invariant every done, found in sources { are_sources(transducer, outputs, done, found) }

    budget.spend(:move, pair_count, each: transducer.states[0].rows.size)
    sources[sound] = find_sources(transducer, outputs, reachable, sound)
  }

  sources
}

fn find_sources(
  transducer: Transducer,
  outputs: Acceptor,
  reachable: [List<Size>],
  sound: Sound,
) -> Sources {
  proved require has_reachable_pairs(transducer, outputs, reachable)
  claim are_sources(transducer, outputs, sound, result)

  var sources = Sources()
  for state, nodes in reachable {
    invariant are_sources_before(transducer, outputs, reachable, sound, sources, state, 0, [])

    if nodes.is_empty() { continue }
    for hint in 0..transducer.states[state].rows.size {
      invariant are_sources_before(transducer, outputs, reachable, sound, sources, state, hint, [])

      (written, next) = transducer.step(state, hint, sound)
      for at, node in nodes {
        invariant are_sources_before(
          transducer,
          outputs,
          reachable,
          sound,
          sources,
          state,
          hint,
          nodes[..at],
        )

        reached = outputs.follow(node, written) else continue
        to = Pair { state: next, node: reached }
        sources.get_or_insert((hint, to), []).push(Pair { state, node })
      }
    }
  }

  sources
}

// ## The pairs that an input can reach
// A rule that holds sounds back may have thousands of states, each of which meets just a few nodes.

// For each state, the nodes that it can meet, in order, and perhaps others.
//
// It costs little beside the caller's own work on those pairs. So it spends nothing, but fails once
// there are more than the budget could pay for.
fn reachable_nodes(transducer: Transducer, outputs: Acceptor, budget: Budget) -> List<List<Size>> {
  claim if succeeds { has_reachable_pairs(transducer, outputs, result) }

  if transducer.states.size <= few_states {
    return List.filled(
      transducer.states.size,
      List<Size>.filled_by(outputs.nodes.size, node => node),
    )
  }

  course = Course { transducer, outputs, exits: outputs.nodes.map(node => Exits(node, transducer)) }
  var found = Found {
    marks: List.filled(transducer.states.size, List.filled(outputs.nodes.size, false)),
  }

  var row_entries: Size = 0
  found.add(Pair { state: 0, node: 0 })
  while found.waiting.pop() is some(from) {
    invariant found.is_for(transducer, outputs) and found.has(Pair { state: 0, node: 0 })
    invariant every pair in found.waiting { is_pair(transducer, outputs, pair) }
    invariant every pair: Pair {
      if found.has(pair) and not found.waiting.has(pair) {
        has_next_pairs(transducer, outputs, pair, found)
      }
    }

    row_entries += transducer.sounds.size + course.exits[from.node].others.size
    _ = budget.left_after(:move, row_entries, each: transducer.states[0].rows.size)
    course.add_next(from, edit found)
  }

  // No pair is waiting, so those that were found lead only to one another.
  prove is_closed(transducer, outputs, found)
  found.marks.map(marks => marked(marks))
}

fn marked(marks: [Bool]) -> List<Size> {
  claim every at: Size { result.has(at) == (marks.get(at) == true) }

  var positions = List<Size>()
  for at, is_marked in marks {
    if is_marked { positions.push(at) }
  }

  positions
}

// The pairs that have been reached, by state and node, and those that have yet to be followed.
data Found { marks: List<List<Bool>>, waiting: List<Pair> = [] }

fn Found.add(edit self, pair: Pair) {
  claim @grew_from(old self) and @has(pair)

  if @marks[pair.state][pair.node] { return }
  @marks[pair.state][pair.node] = true
  @waiting.push(pair)
}

// Where each of the transducer's sounds leads from a node, and where the others do. Looking a name
// up for every arc would take several times as long.
data Exits { named: List<Size?>, others: List<Size> }

fn Exits.new(node: Node, transducer: Transducer) -> Exits {
  claim result.are_of(node, transducer)

  var others = List<Size>()
  for sound, next in node.next {
    if not transducer.sounds.has(sound) { others.push(next) }
  }

  Exits { named: transducer.sounds.keys().map(sound => node.next.get(sound)), others }
}

// A transducer, and the acceptor that reads its output, with the exits of each node.
data Course { transducer: read Transducer, outputs: read Acceptor, exits: List<Exits> }

// Adds the pairs that one more sound can lead to, with any hint.
fn Course.add_next(self, from: Pair, edit found: Found) {
  proved require @is_ready() and is_pair(@transducer, @outputs, from)
  claim found.grew_from(old found) and has_next_pairs(@transducer, @outputs, from, found)

  for hint, row in @transducer.states[from.state].rows {
    invariant found.grew_from(old found)

    spec earlier = found
    for column, arc in row {
      invariant found.grew_from(earlier)

      @add_ends(from, arc, column, edit found)
    }

    proof by_each_arc(self, from, hint, found)
  }
}

fn Course.add_ends(self, from: Pair, arc: Arc, column: Column, edit found: Found) {
  proved require @is_ready() and from.node < @outputs.nodes.size
  proved require every named in arc.output { named < @transducer.sounds.size }
  claim found.grew_from(old found) and @has_ends(from, arc, column, found)

  var node = from.node
  for at, named in arc.output {
    invariant node < @outputs.nodes.size
      and @outputs.reached(node, @transducer.names_of(arc.output)[at..])
        == @outputs.reached(from.node, @transducer.names_of(arc.output))

    node = @exits[node].named[named] else return
  }

  if column < @transducer.sounds.size {
    found.add(Pair { state: arc.next, node })
  } else {
    // The sound that was read is written too.
    for at, next in @exits[node].others {
      invariant every done in @exits[node].others[..at] {
        found.has(Pair { state: arc.next, node: done })
      }

      found.add(Pair { state: arc.next, node: next })
    }
  }
}
