// Keeps just the words that fit a proto-language, without going through them one by one.
import ../numbering { number }
import ../proto { Proto }
import ../spelling { AnyWord, Sound }
import ./acceptor { Acceptor, Node, has_way_in, is_rising }
import ./budget { Budget }
import ./readings { Readings }

part proofs/fitting

pub fn fitting(words: Acceptor, proto: Proto, edit budget: Budget) -> Acceptor {
  claim every word: AnyWord {
    if succeeds {
      result.accepts(word.sounds) == (words.accepts(word.sounds) and proto.allows(word.sounds))
    }
  }

  var readings = Readings(proto)
  spec fresh = readings
  var pairs = Set.of([Pair { node: 0, reading: 0 }]), nodes = List<Node>()
  while nodes.size < pairs.size {
    invariant every index in 1..pairs.size { has_way_in(nodes, index) }
    invariant readings.grew_from(fresh)

    // Node i stands for pair i.
    invariant are_nodes_for(readings, words, nodes, pairs.keys())
      and pairs.keys()[0] == Pair { node: 0, reading: 0 }

    spec earlier = readings
    spec known = pairs.keys()
    pair = pairs.key_at(nodes.size)
    node = pair.fitting_node(words, edit readings, edit pairs, edit budget)
    proof one_more_node(earlier, readings, words, nodes, node, known, pairs.keys())
    nodes.push(node)
  }

  found = Acceptor(nodes)
  prove every word: AnyWord {
    found.accepts(word.sounds) == (words.accepts(word.sounds) and proto.allows(word.sounds))
  } by {
    accepts_fitting_words(readings, words, found, pairs.keys(), 0, word, 0)
  }

  found
}

// Where a word leads in an acceptor, and in the readings.
data Pair { node: Size, reading: Size }

// Numbers the pairs that are one sound further on, and returns the node that leads to them.
fn Pair.fitting_node(
  self,
  words: Acceptor,
  edit readings: Readings,
  edit pairs: Set<Pair>,
  edit budget: Budget,
) -> Node {
  claim readings.grew_from(old readings) and (old pairs).keys().is_prefix_of(pairs.keys())
  claim if succeeds { is_rising(result.next.keys()) }
  claim if succeeds {
    every index in (old pairs).size..pairs.size { result.has_arc_to(index) }
  }

  claim if succeeds { is_node_for(readings, words, self, result, pairs.keys()) }

  node = words.nodes[@node]
  budget.spend(:row, 1)
  budget.spend(:entry, node.next.size, each: 2)
  var next = Map<Sound, Size>()
  for sound, to in node.next {
    invariant every done, index in next {
      is_arc_for(readings, node, @reading, done, index, pairs.keys())
    }

    invariant every done, _ in next {
      every later, _ in _rest { done < later }
    }

    invariant every index in (old pairs).size..pairs.size {
      any _, end in next { end == index }
    }

    invariant every done, _ in node.next {
      _rest.has(done) or next.has(done) or readings.has_move(@reading, done, none)
    }

    if readings.move(@reading, sound, edit budget) is some(reading) {
      next[sound] = number(edit pairs, Pair { node: to, reading })
    }
  }

  Node { is_final: node.is_final and readings.fits(@reading), next }
}
