// Keeps some of an acceptor's words, without going through them one by one.
import ../numbering { number }
import ../spelling { AnyWord, Sound }
import ./acceptor { Acceptor, Node, has_way_in, is_rising }
import ./budget { Budget, OutOfSteps }

part proofs/sieve

// Says which words to keep, by reading each from its start. Its states are numbered, and every word
// starts in state 0. It may work a state out only when a word first leads there.
pub trait Sieve {
  // The state that's one sound further on, or none if no word that goes this way is kept.
  next_state(edit self, from: Size, sound: Sound, edit budget: Budget) -> Size? fails OutOfSteps
    claim remembers(self, old self)
    claim if succeeds { @knows_move(from, sound, result) }

  // Whether a word that ends in this state is kept.
  is_final(self, state: Size) -> Bool
    claim @knows_ending(state, result)

  // Pays for the work on one of the acceptor's nodes, apart from what `next_state` spends.
  pay_for(self, node: Node, edit budget: Budget) fails OutOfSteps

  spec keeps(self, word: [Sound]) -> Bool

  // Whether the state stands for the word's first `at` sounds.
  spec stands_for(self, state: Int, word: [Sound], at: Int) -> Bool

  spec knows_move(self, from: Int, sound: Sound, to: Size?) -> Bool
    claim every word: AnyWord, at: Size {
      if result and @stands_for(from, word.sounds, at) and word.sounds.get(at) == sound {
        if to is some(next) {
          @stands_for(next, word.sounds, at + 1)
        } else {
          not @keeps(word.sounds)
        }
      }
    }

  spec knows_ending(self, state: Int, is_kept: Bool) -> Bool
    claim every word: AnyWord {
      if result and @stands_for(state, word.sounds, word.sounds.size) {
        is_kept == @keeps(word.sounds)
      }
    }
}

pub fn sifted<S: Sieve>(words: Acceptor, edit sieve: S, edit budget: Budget) -> Acceptor {
  proved require every word: AnyWord { sieve.stands_for(0, word.sounds, 0) }
  claim every word: AnyWord {
    if succeeds {
      result.accepts(word.sounds) == (words.accepts(word.sounds) and (old sieve).keeps(word.sounds))
    }
  }

  var junctions = Set.of([Junction { node: 0, state: 0 }]), nodes = List<Node>()
  while nodes.size < junctions.size {
    invariant every index in 1..junctions.size { has_way_in(nodes, index) }

    // Node i stands for junction i.
    invariant are_nodes_for(sieve, words, nodes, junctions.keys())
      and junctions.keys()[0] == Junction { node: 0, state: 0 }

    spec earlier = sieve
    spec known = junctions.keys()
    junction = junctions.key_at(nodes.size)
    node = junction.sifted_node(words, edit sieve, edit junctions, edit budget)
    proof one_more_node(earlier, sieve, words, nodes, node, known, junctions.keys())
    nodes.push(node)
  }

  found = Acceptor(nodes)
  prove every word: AnyWord {
    found.accepts(word.sounds) == (words.accepts(word.sounds) and sieve.keeps(word.sounds))
  } by {
    accepts_kept_words(sieve, words, found, junctions.keys(), 0, word, 0)
  }

  found
}

// Where a word leads in the acceptor, and in the sieve.
data Junction { node: Size, state: Size }

// Numbers the junctions that are one sound further on, and returns the node that leads to them.
fn Junction.sifted_node<S: Sieve>(
  self,
  words: Acceptor,
  edit sieve: S,
  edit junctions: Set<Junction>,
  edit budget: Budget,
) -> Node {
  claim remembers(sieve, old sieve) and (old junctions).keys().is_prefix_of(junctions.keys())
  claim if succeeds { is_rising(result.next.keys()) }
  claim if succeeds {
    every index in (old junctions).size..junctions.size { result.has_arc_to(index) }
  }

  claim if succeeds { is_node_for(sieve, words, self, result, junctions.keys()) }

  node = words.nodes[@node]
  sieve.pay_for(node, edit budget)
  var next = Map<Sound, Size>()
  for sound, to in node.next {
    invariant every done, index in next {
      is_arc_for(sieve, node, @state, done, index, junctions.keys())
    }

    invariant every done, _ in next {
      every later, _ in _rest { done < later }
    }

    invariant every index in (old junctions).size..junctions.size {
      any _, end in next { end == index }
    }

    invariant every done, _ in node.next {
      _rest.has(done) or next.has(done) or sieve.knows_move(@state, done, none)
    }

    if sieve.next_state(@state, sound, edit budget) is some(state) {
      next[sound] = number(edit junctions, Junction { node: to, state })
    }
  }

  Node { is_final: node.is_final and sieve.is_final(@state), next }
}

// It keeps the same words as it did earlier, and has forgotten nothing that it knew then.
pub spec fn remembers<S: Sieve>(sieve: S, earlier: S) -> Bool {
  (every word: AnyWord { sieve.keeps(word.sounds) == earlier.keeps(word.sounds) })
    and (every word: AnyWord {
      if earlier.stands_for(0, word.sounds, 0) { sieve.stands_for(0, word.sounds, 0) }
    })
    and (every from: Size, sound: Sound, to: Size? {
      if earlier.knows_move(from, sound, to) { sieve.knows_move(from, sound, to) }
    })
    and every state: Size, is_kept: Bool {
      if earlier.knows_ending(state, is_kept) { sieve.knows_ending(state, is_kept) }
    }
}
