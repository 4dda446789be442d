// Lists an acceptor's words one at a time, up to a length. Shorter words come first, and those of
// one length are sorted sound by sound.
import ./acceptor { Acceptor }
import ./spelling { Word }

// The nodes at which a word can have some exact number of sounds left.
type Layer = Set<Size>

// Layer k is for k sounds. The walk is through the words as long as the last layer's number.
pub type Enumeration {
  acceptor: Acceptor,
  max_length: Size,
  predecessors: List<List<Size>>,
  layers: List<Layer>,
  walk: Walk = Walk {},
}

pub fn Enumeration.new(take acceptor: Acceptor, max_length: Size) -> Enumeration {
  predecessors = predecessors_in(acceptor)
  layers: List<Layer> = [final_nodes(acceptor)]
  Enumeration { acceptor, max_length, predecessors, layers }
}

pub fn Enumeration.next(edit self) -> Word? {
  while not @walk.advance(@acceptor, @layers) {
    length = @layers.size - 1
    if length == @max_length or @layers[length].is_empty() { return none }
    @layers.push(layer_before(@layers[length], @predecessors))
    @walk = Walk {}
  }

  @walk.word
}

// Whether any word is too long to be listed. It's for when `next` has returned none.
pub fn Enumeration.has_longer(self) -> Bool {
  not layer_before(@layers[@layers.size - 1], @predecessors).is_empty()
}

// ## The layers

fn final_nodes(acceptor: Acceptor) -> Layer {
  var finals = Layer()
  for index, node in acceptor.nodes {
    if node.is_final { finals.add(index) }
  }

  finals
}

fn predecessors_in(acceptor: Acceptor) -> List<List<Size>> {
  var predecessors = List.filled(acceptor.nodes.size, List<Size>())
  for index, node in acceptor.nodes {
    for _, next in node.next { predecessors[next].push(index) }
  }

  predecessors
}

fn layer_before(layer: Layer, predecessors: [List<Size>]) -> Layer {
  Set.of(layer.keys().flat_map(node => predecessors[node]))
}

// ## The words of one length

// A node on the walk's path, and how many of its sounds have been tried. At the word's full length,
// the one thing to try is to end there.
data Frame { node: Size, tried: Size = 0 }

// `frame` is where the word leads, and `path` has the frame before each of its sounds.
data Walk { word: Word = [], path: List<Frame> = [], frame: Frame = Frame { node: 0 } }

// Moves to the next word, or returns false if there's none. The layers keep it out of dead ends, so
// its time follows the size of what it lists.
fn Walk.advance(edit self, acceptor: Acceptor, layers: [Layer]) -> Bool {
  length = layers.size - 1
  loop {
    node = acceptor.nodes[@frame.node]
    if @word.size == length and @frame.tried == 0 {
      @frame.tried = 1
      if node.is_final { return true }
    } else if @word.size < length and @frame.tried < node.next.size {
      sound = node.next.key_at(@frame.tried)
      next = node.next.value_at(@frame.tried)
      @frame.tried += 1
      if layers[length - @word.size - 1].has(next) {
        @word.push(sound)
        @path.push(@frame)
        @frame = Frame { node: next }
      }
    } else {
      @frame = @path.pop() else return false
      _ = @word.pop()
    }
  }
}
