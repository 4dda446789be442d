// The idea: a node accepts the rest of a word just if the pair's node does and the word fits, so
// long as the pair's reading describes the sounds before.
part of fitting

spec fn is_arc_for(
  readings: Readings,
  node: Node,
  reading: Size,
  sound: Sound,
  index: Int,
  pairs: [Pair],
) -> Bool {
  pairs.get(index) is some(pair)
    and node.next.get(sound) == pair.node
    and readings.has_move(reading, sound, pair.reading)
}

spec fn is_node_for(
  readings: Readings,
  words: Acceptor,
  pair: Pair,
  kept: Node,
  pairs: [Pair],
) -> Bool {
  node = words.nodes.get(pair.node) else return false
  (if node.is_final { readings.is_verdict(pair.reading, kept.is_final) } else { not kept.is_final })
    and (every sound, index in kept.next {
      is_arc_for(readings, node, pair.reading, sound, index, pairs)
    })
    and every sound, _ in node.next {
      kept.next.has(sound) or readings.has_move(pair.reading, sound, none)
    }
}

spec fn are_nodes_for(readings: Readings, words: Acceptor, nodes: [Node], pairs: [Pair]) -> Bool {
  nodes.size <= pairs.size
    and every index, node in nodes { is_node_for(readings, words, pairs[index], node, pairs) }
}

proof fn one_more_node(
  earlier: Readings,
  readings: Readings,
  words: Acceptor,
  nodes: [Node],
  node: Node,
  known: [Pair],
  pairs: [Pair],
) {
  require nodes.size < known.size and known.is_prefix_of(pairs) and readings.grew_from(earlier)
  require are_nodes_for(earlier, words, nodes, known)
  require is_node_for(readings, words, known[nodes.size], node, pairs)
  claim are_nodes_for(readings, words, nodes + [node], pairs)
}

proof fn accepts_fitting_words(
  readings: Readings,
  words: Acceptor,
  found: Acceptor,
  pairs: [Pair],
  index: Int,
  word: AnyWord,
  at: Int,
) {
  require are_nodes_for(readings, words, found.nodes, pairs) and 0 <= index < found.nodes.size
  require 0 <= at <= word.sounds.size and readings.describes(pairs[index].reading, word.sounds, at)
  decreases word.sounds.size - at

  spec rest = word.sounds[at..]
  claim found.accepts_from(index, rest)
    == (words.accepts_from(pairs[index].node, rest) and readings.proto.allows(word.sounds))

  if rest.first() is some(sound) and found.nodes[index].next.get(sound) is some(next) {
    accepts_fitting_words(readings, words, found, pairs, next, word, at + 1)
  }
}
