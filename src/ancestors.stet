// Runs a machine backward.
//
// The rules are undone one at a time, on an automaton of all the candidates. No length is imposed
// until the end, since a short ancestor may pass through longer forms on its way to the word.
import ./acceptor {
  Acceptor, AnyWord, Node, has_sorted_sounds, has_way_in, is_rising, reached_in_parts,
}
import ./machine { Machine, descendant, joined_in_order }
import ./numbering { number }
import ./spelling { Sound }
import ./transducer { Transducer }

part proofs/ancestors

// All the words that the machine turns into `word`.
pub fn ancestors(machine: Machine, word: [Sound]) -> Acceptor {
  claim holds_ancestors(result, machine.transducers, word)

  var candidates = Acceptor.of_word(word)
  for at, transducer in reverse machine.transducers {
    // The candidates are the word's ancestors under the rules that have been undone.
    invariant holds_ancestors(candidates, machine.transducers[at..], word)

    spec later = candidates
    candidates = inputs(transducer, candidates)
    proof one_rule_earlier(machine.transducers[at..], later, candidates, word)
  }

  candidates
}

// It accepts every word that becomes `word`, and no other.
pub spec fn holds_ancestors(
  candidates: Acceptor,
  transducers: [Transducer],
  word: [Sound],
) -> Bool {
  every other: AnyWord {
    candidates.accepts(other.sounds) == (descendant(transducers, other.sounds) == word)
  }
}

// Accepts the words that the transducer turns into one of `outputs`.
fn inputs(transducer: Transducer, outputs: Acceptor) -> Acceptor {
  claim every word: AnyWord {
    result.accepts(word.sounds) == outputs.accepts(transducer.output_from(0, word.sounds))
  }

  // Two reversals leave the smallest automaton there is (Brzozowski's method), which keeps it from
  // growing with every rule.
  reversed(reversed_inputs(transducer, outputs))
}

fn reversed(words: Acceptor) -> Acceptor {
  claim every word: AnyWord {
    result.accepts(word.sounds) == words.accepts(word.sounds.reversed())
  } by {
    spec backward = AnyWord { sounds: word.sounds.reversed() }
    changes_nothing(backward.sounds)
    prove result.accepts(backward.sounds.reversed()) == words.accepts(backward.sounds)
  }

  reversed_inputs(Transducer.unchanging(), words)
}

// A state of the transducer, and the node that its output has reached.
data Pair { state: Size, node: Size }

Pair is Ordered

// What matters about the end of an input: the lookahead's state at its first sound, and the pairs
// from which it gives an accepted output.
data Suffix { outlook: Size, pairs: List<Pair> }

// For one sound, the pairs from which each hint leads to each pair.
type Sources = Map<(Size, Pair), List<Pair>>

// Accepts the words that the transducer turns into one of `outputs`, each from its last sound to
// its first.
fn reversed_inputs(transducer: Transducer, outputs: Acceptor) -> Acceptor {
  claim every word: AnyWord {
    result.accepts(word.sounds.reversed())
      == outputs.accepts(transducer.output_from(0, word.sounds))
  }

  sources = sources_by_sound(transducer, outputs)
  var suffixes = Set.of([Suffix { outlook: 0, pairs: final_pairs(transducer, outputs) }])
  var nodes = List<Node>()
  while nodes.size < suffixes.size {
    invariant every index in 1..suffixes.size { has_way_in(nodes, index) }

    // Node i stands for suffix i, and the first suffix is the empty one.
    invariant are_nodes_for(transducer, outputs, nodes, suffixes.keys())
      and describes(transducer, outputs, suffixes.keys()[0], [])

    spec known = suffixes.keys()
    suffix = copy suffixes.key_at(nodes.size)
    node = suffix.node(transducer, outputs, sources, edit suffixes)
    proof one_more_node(transducer, outputs, nodes, node, known, suffixes.keys())
    nodes.push(node)
  }

  found = Acceptor(nodes)
  proof accepts_reversed_inputs(transducer, outputs, found, suffixes.keys())
  found
}

// Numbers the suffixes that are one sound longer, and returns the node that leads to them.
fn Suffix.node(
  self,
  transducer: Transducer,
  outputs: Acceptor,
  sources: Map<Sound, Sources>,
  edit suffixes: Set<Suffix>,
) -> Node {
  proved require are_all_sources(transducer, outputs, sources)
  proved require is_rising(sources.keys())
  claim (old suffixes).keys().is_prefix_of(suffixes.keys())
  claim is_rising(result.next.keys())
  claim every index in (old suffixes).size..suffixes.size { result.has_arc_to(index) }
  claim is_node_for(transducer, outputs, self, result, suffixes.keys())

  var next = Map<Sound, Size>()
  for sound, sound_sources in sources {
    invariant (old suffixes).keys().is_prefix_of(suffixes.keys())
    invariant every done, index in next {
      index < suffixes.size and extends(transducer, outputs, self, done, suffixes.keys()[index])
    }

    invariant is_rising(next.keys())
    invariant every done, _ in next {
      every later, _ in _rest { done < later }
    }

    invariant every index in (old suffixes).size..suffixes.size {
      any _, to in next { to == index }
    }

    invariant every done, _ in sources {
      _rest.has(done) or next.has(done) or is_dead_end(transducer, outputs, self, done)
    }

    longer = @prepend(transducer, sound, sound_sources)
    proof prepending_extends(transducer, outputs, self, sound, sound_sources, longer)
    if not longer.pairs.is_empty() { next[sound] = number(edit suffixes, longer) }
  }

  Node { is_final: @pairs.has(Pair { state: 0, node: 0 }), next }
}

fn Suffix.prepend(self, transducer: Transducer, sound: Sound, sources: Sources) -> Suffix {
  claim is_prepended(transducer, self, sound, sources, result)

  outlook = transducer.lookahead[@outlook].next[transducer.column(sound)]
  hint = transducer.lookahead[outlook].hint
  var pairs = List<Pair>()
  for at, pair in @pairs {
    invariant every from: Pair {
      pairs.has(from) == any done in 0..at { has_source(sources, hint, @pairs[done], from) }
    }

    if sources.get((hint, pair)) is some(found) { pairs.extend(found) }
  }

  // Equal sets have to be equal lists, so that they become one node.
  pairs.sort()
  Suffix { outlook, pairs }
}

// The pairs at which an input may end.
fn final_pairs(transducer: Transducer, outputs: Acceptor) -> List<Pair> {
  claim every pair: Pair {
    result.has(pair) == is_accepted_from(transducer, outputs, pair, [])
  }

  var pairs = List<Pair>()
  for state in 0..transducer.states.size {
    ending = transducer.ending(state)
    for node in 0..outputs.nodes.size {
      invariant every pair: Pair {
        pairs.has(pair)
          == ((pair.state, pair.node) < (state, node)
            and is_accepted_from(transducer, outputs, pair, []))
      }

      if outputs.follow(node, ending) is some(end) and outputs.nodes[end].is_final {
        pairs.push(Pair { state, node })
      }
    }
  }

  pairs
}

fn sources_by_sound(transducer: Transducer, outputs: Acceptor) -> Map<Sound, Sources> {
  claim are_all_sources(transducer, outputs, result)
  claim is_rising(result.keys())

  // Any other sound would pass through the transducer, and no output has it.
  sounds = outputs.sounds().union(transducer.sounds).keys().sorted()
  prove is_rising(sounds)
  var sources = Map<Sound, Sources>()
  for at, sound in sounds {
    invariant sources.keys() == sounds[..at]

    // This follows from the line above, but saves a long search.
    invariant every done in 0..at { sources.has(sounds[done]) }
    invariant every done, found in sources { are_sources(transducer, outputs, done, found) }

    sources[sound] = find_sources(transducer, outputs, sound)
  }

  sources
}

fn find_sources(transducer: Transducer, outputs: Acceptor, sound: Sound) -> Sources {
  claim are_sources(transducer, outputs, sound, result)

  var sources = Sources()
  for state in 0..transducer.states.size {
    invariant are_sources_before(transducer, outputs, sound, sources, state, 0, 0)

    for hint in 0..transducer.states[state].rows.size {
      invariant are_sources_before(transducer, outputs, sound, sources, state, hint, 0)

      (written, next) = transducer.step(state, hint, sound)
      for node in 0..outputs.nodes.size {
        invariant are_sources_before(transducer, outputs, sound, sources, state, hint, node)

        reached = outputs.follow(node, written) else continue
        to = Pair { state: next, node: reached }
        sources.get_or_insert((hint, to), []).push(Pair { state, node })
      }
    }
  }

  sources
}
