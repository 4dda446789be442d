// A set of words, as a deterministic automaton. It can be endless, as a word's ancestors are when a
// rule deletes a sound everywhere.
import ../spelling { AnyWord, Sound, Word }

part proofs/acceptor

pub data Node { is_final: Bool, next: Map<Sound, Size> }

// Every word starts at node 0.
pub type Acceptor { pub readonly nodes: List<Node> }
  claim is_closed(@nodes)
  claim has_sorted_sounds(@nodes)
  claim every index in 1..@nodes.size { has_way_in(@nodes, index) }

pub fn Acceptor.new(take nodes: List<Node>) -> Acceptor {
  proved require is_closed(nodes) and has_sorted_sounds(nodes)
  proved require every index in 1..nodes.size { has_way_in(nodes, index) }

  Acceptor { nodes }
}

// Accepts just this word.
pub fn Acceptor.of_word(word: [Sound]) -> Acceptor {
  claim every other: AnyWord { result.accepts(other.sounds) == (other.sounds == word) } by {
    chain_accepts_prefixes(result, word, other.sounds)
  }

  var nodes = List<Node>()
  for at, sound in word {
    invariant nodes.size == at
    invariant every done in 0..at { is_link(nodes[done], word[done], done + 1) }

    var next = Map<Sound, Size>()
    next[sound] = at + 1
    nodes.push(Node { is_final: false, next })
  }

  nodes.push(Node { is_final: true, next: Map() })
  Acceptor { nodes }
}

// Where these sounds lead from `start`, if anywhere.
pub fn Acceptor.follow(self, start: Size, sounds: [Sound]) -> Size? {
  proved require start < @nodes.size
  claim result == @reached(start, sounds)

  var node = start
  for at, sound in sounds {
    invariant node < @nodes.size and @reached(node, sounds[at..]) == @reached(start, sounds)

    node = try @nodes[node].next.get(sound)
  }

  node
}

pub fn Acceptor.sounds(self) -> Set<Sound> {
  claim every node in @nodes {
    every sound, _ in node.next { result.has(sound) }
  }

  var sounds = Set<Sound>()
  for node in @nodes {
    for sound, _ in node.next { sounds.add(sound) }
  }

  sounds
}

// ## What an acceptor means

pub spec fn is_closed(nodes: [Node]) -> Bool {
  nodes.size > 0 and every node in nodes {
    every _, next in node.next { next < nodes.size }
  }
}

pub spec fn has_sorted_sounds(nodes: [Node]) -> Bool {
  every node in nodes { is_rising(node.next.keys()) }
}

pub spec fn is_rising(sounds: [Sound]) -> Bool {
  every i in 0..sounds.size {
    every j in i + 1..sounds.size { sounds[i] < sounds[j] }
  }
}

// An earlier node leads to this one. If that's so of each, then all can be reached.
pub spec fn has_way_in(nodes: [Node], index: Int) -> Bool {
  any from in 0..min(index, nodes.size) { nodes[from].has_arc_to(index) }
}

pub spec fn Node.has_arc_to(self, index: Int) -> Bool {
  any _, next in @next { next == index }
}

pub spec fn Acceptor.reached(self, start: Int, sounds: [Sound]) -> Int? {
  require 0 <= start < @nodes.size
  claim if result is some(end) { 0 <= end < @nodes.size }

  if sounds.is_empty() { return start }
  next = @nodes[start].next.get(sounds[0]) else return none
  @reached(next, sounds[1..])
}

pub spec fn Acceptor.accepts_from(self, start: Int, sounds: [Sound]) -> Bool {
  0 <= start < @nodes.size and @reached(start, sounds) is some(end) and @nodes[end].is_final
}

pub spec fn Acceptor.accepts(self, word: [Sound]) -> Bool { @accepts_from(0, word) }
