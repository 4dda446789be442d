// A set of words, as a deterministic automaton. It can be endless, as a word's ancestors are when a
// rule deletes a sound everywhere.
import ./spelling { Sound, Word }

pub data Node { is_final: Bool, next: Map<Sound, Size> }

// Every word starts at node 0.
pub type Acceptor { pub readonly nodes: List<Node> }

pub fn Acceptor.new(take nodes: List<Node>) -> Acceptor { Acceptor { nodes } }

// Accepts just this word.
pub fn Acceptor.of_word(word: [Sound]) -> Acceptor {
  var nodes = List<Node>()
  for at, sound in word {
    var next = Map<Sound, Size>()
    next[sound] = at + 1
    nodes.push(Node { is_final: false, next })
  }

  nodes.push(Node { is_final: true, next: Map() })
  Acceptor { nodes }
}

// Where these sounds lead from `start`, if anywhere.
pub fn Acceptor.follow(self, start: Size, sounds: [Sound]) -> Size? {
  var node = start
  for sound in sounds { node = try @nodes[node].next.get(sound) }
  node
}

pub fn Acceptor.sounds(self) -> Set<Sound> {
  var sounds = Set<Sound>()
  for node in @nodes {
    for sound, _ in node.next { sounds.add(sound) }
  }

  sounds
}
