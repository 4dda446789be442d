// A set of words, as a deterministic automaton. It can be endless, as a word's ancestors are when a
// rule deletes a sound everywhere.
import ./spelling { Sound, Word }

part proofs/acceptor

pub data Node { is_final: Bool, next: Map<Sound, Size> }

// Every word starts at node 0.
pub type Acceptor { pub readonly nodes: List<Node> }
  claim is_closed(@nodes)

pub fn Acceptor.new(take nodes: List<Node>) -> Acceptor {
  proved require is_closed(nodes)

  Acceptor { nodes }
}

// Accepts just this word.
pub fn Acceptor.of_word(word: [Sound]) -> Acceptor {
  claim every other: AnyWord { result.accepts(other.sounds) == (other.sounds == word) } by {
    chain_accepts_prefixes(result, word, other.sounds)
  }

  var nodes = List<Node>()
  for at, sound in word {
    invariant nodes.size == at
    invariant every done in 0..at { is_link(nodes[done], word[done], done + 1) }

    var next = Map<Sound, Size>()
    next[sound] = at + 1
    nodes.push(Node { is_final: false, next })
  }

  nodes.push(Node { is_final: true, next: Map() })
  Acceptor { nodes }
}

// Where these sounds lead from `start`, if anywhere.
pub fn Acceptor.follow(self, start: Size, sounds: [Sound]) -> Size? {
  proved require start < @nodes.size
  claim result == @reached(start, sounds)

  var node = start
  for at, sound in sounds {
    invariant node < @nodes.size and @reached(node, sounds[at..]) == @reached(start, sounds)

    node = try @nodes[node].next.get(sound)
  }

  node
}

pub fn Acceptor.sounds(self) -> Set<Sound> {
  claim every node in @nodes {
    every sound, _ in node.next { result.has(sound) }
  }

  var sounds = Set<Sound>()
  for node in @nodes {
    for sound, _ in node.next { sounds.add(sound) }
  }

  sounds
}

// Calls `visit` with each word of at most `max_length` sounds, and returns whether there are longer
// ones. Shorter words come first, and those of one length follow the order of each node's sounds.
// It expects that every node can be reached.
pub fn Acceptor.each_word(self, max_length: Size, visit: fn([Sound])) -> Bool {
  predecessors = @predecessors()

  // Item k has the nodes at which a word can have exactly k sounds left.
  var layers: List<Set<Size>> = [@final_nodes()]
  for length in 0..=max_length {
    invariant layers.size == length + 1

    if layers[length].is_empty() { return false }
    @each_word_of_length(length, layers, visit)
    layers.push(Set.of(layers[length].keys().flat_map(node => predecessors[node])))
  }

  not layers[max_length + 1].is_empty()
}

fn Acceptor.final_nodes(self) -> Set<Size> {
  claim every index in result { index < @nodes.size and @nodes[index].is_final }

  var finals = Set<Size>()
  for index, node in @nodes {
    if node.is_final { finals.add(index) }
  }

  finals
}

fn Acceptor.predecessors(self) -> List<List<Size>> {
  var predecessors = List.filled(@nodes.size, List<Size>())
  for index, node in @nodes {
    for _, next in node.next { predecessors[next].push(index) }
  }

  predecessors
}

// A node on the search's path, and how many of its sounds have been tried.
data Frame { node: Size, tried: Size = 0 }

// The layers keep the search out of dead ends, so its time follows the size of what it lists.
fn Acceptor.each_word_of_length(self, length: Size, layers: [Set<Size>], visit: fn([Sound])) {
  if not layers[length].has(0) { return }

  var word = Word(), path = List<Frame>(), frame = Frame { node: 0 }
  loop {
    invariant path.size == word.size and @reached(0, word) == frame.node
    invariant every at, earlier in path { @reached(0, word[..at]) == earlier.node }
    invariant word.size <= length
    invariant if word.size == length { layers[0].has(frame.node) }

    node = @nodes[frame.node]
    if word.size < length and frame.tried < node.next.size {
      sound = node.next.key_at(frame.tried)
      next = node.next.value_at(frame.tried)
      frame.tried += 1
      if layers[length - word.size - 1].has(next) {
        proof reached_in_parts(self, 0, word, [sound])
        word.push(sound)
        path.push(frame)
        frame = Frame { node: next }
      }
    } else {
      if word.size == length { visit(word) }
      frame = path.pop() else return
      _ = word.pop()
    }
  }
}

// ## What an acceptor means

// Unlike a Word, it has no limit on its size.
pub spec data AnyWord { sounds: List<Sound> }

pub spec fn is_closed(nodes: [Node]) -> Bool {
  nodes.size > 0 and every node in nodes {
    every _, next in node.next { next < nodes.size }
  }
}

pub spec fn Acceptor.reached(self, start: Int, sounds: [Sound]) -> Int? {
  require 0 <= start < @nodes.size
  claim if result is some(end) { 0 <= end < @nodes.size }

  if sounds.is_empty() { return start }
  next = @nodes[start].next.get(sounds[0]) else return none
  @reached(next, sounds[1..])
}

pub spec fn Acceptor.accepts_from(self, start: Int, sounds: [Sound]) -> Bool {
  0 <= start < @nodes.size and @reached(start, sounds) is some(end) and @nodes[end].is_final
}

pub spec fn Acceptor.accepts(self, word: [Sound]) -> Bool { @accepts_from(0, word) }
