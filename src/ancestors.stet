// Runs a machine backward.
//
// The rules are undone one at a time, on an automaton of all the candidates. No length is imposed
// until the end, since a short ancestor may pass through longer forms on its way to the word.
import ./acceptor { Acceptor, Node }
import ./machine { Machine }
import ./numbering { number }
import ./spelling { Sound }
import ./transducer { Transducer }

// All the words that the machine turns into `word`. Each node has its sounds in sorted order.
pub fn ancestors(machine: Machine, word: [Sound]) -> Acceptor {
  var candidates = Acceptor.of_word(word)
  for transducer in reverse machine.transducers {
    // The second call turns the words around again. Two reversals also leave the smallest automaton
    // there is (Brzozowski's method), which keeps it from growing with every rule.
    candidates = reversed_inputs(Transducer.unchanging(), reversed_inputs(transducer, candidates))
  }

  candidates
}

// A state of the transducer, and the node that its output has reached.
data Pair { state: Size, node: Size }

Pair is Ordered

// What matters about the end of an input: the lookahead's state at its first sound, and the pairs
// from which it gives an accepted output.
data Suffix { outlook: Size, pairs: List<Pair> }

// For one sound, the pairs from which each hint leads to each pair.
type Sources = Map<(Size, Pair), List<Pair>>

// Accepts the words that the transducer turns into one of `outputs`, each from its last sound to
// its first.
fn reversed_inputs(transducer: Transducer, outputs: Acceptor) -> Acceptor {
  // Any other sound would pass through the transducer, and no output has it.
  sounds = outputs.sounds().union(transducer.sounds).keys().sorted()
  sources = sounds.map(sound => find_sources(transducer, outputs, sound))

  var suffixes = Set.of([Suffix { outlook: 0, pairs: final_pairs(transducer, outputs) }])
  var nodes = List<Node>()
  while nodes.size < suffixes.size {
    suffix = copy suffixes.key_at(nodes.size)
    var next = Map<Sound, Size>()
    for index, sound in sounds {
      longer = suffix.prepend(transducer, sound, sources[index])
      if not longer.pairs.is_empty() { next[sound] = number(edit suffixes, longer) }
    }

    nodes.push(Node { is_final: suffix.pairs.has(Pair { state: 0, node: 0 }), next })
  }

  Acceptor(nodes)
}

fn Suffix.prepend(self, transducer: Transducer, sound: Sound, sources: Sources) -> Suffix {
  outlook = transducer.lookahead[@outlook].next[transducer.column(sound)]
  hint = transducer.lookahead[outlook].hint
  var pairs = List<Pair>()
  for pair in @pairs {
    if sources.get((hint, pair)) is some(found) { pairs.extend(found) }
  }

  // Equal sets have to be equal lists, or the search might never end.
  pairs.sort()
  Suffix { outlook, pairs }
}

// The pairs at which an input may end.
fn final_pairs(transducer: Transducer, outputs: Acceptor) -> List<Pair> {
  var pairs = List<Pair>()
  for state in 0..transducer.states.size {
    ending = transducer.ending(state)
    for node in 0..outputs.nodes.size {
      if outputs.follow(node, ending) is some(end) and outputs.nodes[end].is_final {
        pairs.push(Pair { state, node })
      }
    }
  }

  pairs
}

fn find_sources(transducer: Transducer, outputs: Acceptor, sound: Sound) -> Sources {
  var sources = Sources()
  for state in 0..transducer.states.size {
    for hint in 0..transducer.states[state].rows.size {
      (written, next) = transducer.step(state, hint, sound)
      for node in 0..outputs.nodes.size {
        reached = outputs.follow(node, written) else continue
        sources.get_or_insert((hint, Pair { state: next, node: reached }), [])
          .push(Pair { state, node })
      }
    }
  }

  sources
}
