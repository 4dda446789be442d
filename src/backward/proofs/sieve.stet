// The idea: a node accepts the rest of a word just if its junction's node does and the sieve keeps
// the word, so long as the junction's state stands for the sounds before.
part of sieve

spec fn is_arc_for<S: Sieve>(
  sieve: S,
  node: Node,
  state: Size,
  sound: Sound,
  index: Int,
  junctions: [Junction],
) -> Bool {
  junctions.get(index) is some(junction)
    and node.next.get(sound) == junction.node
    and sieve.knows_move(state, sound, junction.state)
}

spec fn is_node_for<S: Sieve>(
  sieve: S,
  words: Acceptor,
  junction: Junction,
  kept: Node,
  junctions: [Junction],
) -> Bool {
  node = words.nodes.get(junction.node) else return false
  (if node.is_final {
    sieve.knows_ending(junction.state, kept.is_final)
  } else {
    not kept.is_final
  })
    and (every sound, index in kept.next {
      is_arc_for(sieve, node, junction.state, sound, index, junctions)
    })
    and every sound, _ in node.next {
      kept.next.has(sound) or sieve.knows_move(junction.state, sound, none)
    }
}

spec fn are_nodes_for<S: Sieve>(
  sieve: S,
  words: Acceptor,
  nodes: [Node],
  junctions: [Junction],
) -> Bool {
  nodes.size <= junctions.size
    and every index, node in nodes { is_node_for(sieve, words, junctions[index], node, junctions) }
}

proof fn one_more_node<S: Sieve>(
  earlier: S,
  sieve: S,
  words: Acceptor,
  nodes: [Node],
  node: Node,
  known: [Junction],
  junctions: [Junction],
) {
  require nodes.size < known.size and known.is_prefix_of(junctions) and remembers(sieve, earlier)
  require are_nodes_for(earlier, words, nodes, known)
  require is_node_for(sieve, words, known[nodes.size], node, junctions)
  claim are_nodes_for(sieve, words, nodes + [node], junctions)
}

proof fn accepts_kept_words<S: Sieve>(
  sieve: S,
  words: Acceptor,
  found: Acceptor,
  junctions: [Junction],
  index: Int,
  word: AnyWord,
  at: Int,
) {
  require are_nodes_for(sieve, words, found.nodes, junctions) and 0 <= index < found.nodes.size
  require 0 <= at <= word.sounds.size and sieve.stands_for(junctions[index].state, word.sounds, at)
  decreases word.sounds.size - at

  spec rest = word.sounds[at..]
  claim found.accepts_from(index, rest)
    == (words.accepts_from(junctions[index].node, rest) and sieve.keeps(word.sounds))

  if rest.first() is some(sound) and found.nodes[index].next.get(sound) is some(next) {
    accepts_kept_words(sieve, words, found, junctions, next, word, at + 1)
  }
}
