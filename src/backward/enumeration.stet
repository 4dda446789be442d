// Lists an acceptor's words one at a time, up to a length. Shorter words come first, and those of
// one length are sorted sound by sound.
import ../spelling { AnyWord, Sound, Word }
import ./acceptor { Acceptor, has_way_in, is_rising, reached_in_parts }

part proofs/enumeration

// The nodes at which a word can have some exact number of sounds left.
type Layer = Set<Size>

// Layer k is for k sounds. The walk is through the words as long as the last layer's number.
pub type Enumeration {
  pub readonly acceptor: Acceptor,
  pub readonly max_length: Size,
  predecessors: List<List<Size>>,
  layers: List<Layer>,
  walk: Walk = Walk {},
}
  claim are_predecessors(@acceptor, @predecessors, @acceptor.nodes.size)
  claim are_layers(@acceptor, @layers)
  claim @walk.is_on_path(@acceptor) and @walk.word.size <= @layers.size - 1 <= @max_length

pub fn Enumeration.new(take acceptor: Acceptor, max_length: Size) -> Enumeration {
  claim identical(result.acceptor, acceptor) and result.max_length == max_length
  claim every word: AnyWord {
    result.has_left(word.sounds)
      == (acceptor.accepts(word.sounds) and word.sounds.size <= max_length)
  }

  predecessors = predecessors_in(acceptor)
  layers: List<Layer> = [final_nodes(acceptor)]
  Enumeration { acceptor, max_length, predecessors, layers }
}

// Takes the first of the words that are left.
pub fn Enumeration.next(edit self) -> Word? {
  claim identical(@acceptor, old @acceptor) and @max_length == old @max_length
  claim every other: AnyWord {
    (old self).has_left(other.sounds)
      == (@has_left(other.sounds) or (result is some(word) and word == other.sounds))
  }

  claim if result is some(word) { (old self).has_left(word) }
  claim every other: AnyWord {
    if @has_left(other.sounds) { result is some(word) and comes_before(word, other.sounds) }
  }

  loop {
    invariant every other: AnyWord { @has_left(other.sounds) == (old self).has_left(other.sounds) }

    if @walk.advance(@acceptor, @layers) { return @walk.word }
    length = @layers.size - 1
    proof layer_shows_longer_words(@acceptor, @layers[length], length)
    if length == @max_length or @layers[length].is_empty() { return none }
    @layers.push(@longer_layer())
    @walk = Walk {}
  }
}

// Whether any word is too long to be listed.
pub fn Enumeration.has_longer(self) -> Bool {
  proved require every word: AnyWord { not @has_left(word.sounds) }
  claim result == any word: AnyWord {
    @acceptor.accepts(word.sounds) and word.sounds.size > @max_length
  }

  layer = @longer_layer()
  proof layer_shows_longer_words(@acceptor, layer, @layers.size)
  not layer.is_empty()
}

// Whether it has yet to list this word.
pub spec fn Enumeration.has_left(self, word: [Sound]) -> Bool {
  @walk.has_ahead(@acceptor, @layers.size - 1, word)
    or (@acceptor.accepts(word) and @layers.size <= word.size <= @max_length)
}

// The order of the list. No word comes before itself.
pub spec fn comes_before(first: [Sound], second: [Sound]) -> Bool {
  if first.size != second.size { return first.size < second.size }
  any at in 0..first.size { first[..at] == second[..at] and first[at] < second[at] }
}

// ## The layers

fn final_nodes(acceptor: Acceptor) -> Layer {
  claim is_layer(acceptor, result, 0)

  var finals = Layer()
  for index, node in acceptor.nodes {
    invariant every done: Size {
      finals.has(done) == (done < index and acceptor.nodes[done].is_final)
    }

    if node.is_final { finals.add(index) }
  }

  finals
}

fn predecessors_in(acceptor: Acceptor) -> List<List<Size>> {
  claim are_predecessors(acceptor, result, acceptor.nodes.size)

  var predecessors = List.filled(acceptor.nodes.size, List<Size>())
  for index, node in acceptor.nodes {
    invariant are_predecessors(acceptor, predecessors, index)

    spec before = predecessors
    for _, next in node.next {
      invariant predecessors.size == before.size
      invariant every to, sources in predecessors {
        every from: Size {
          sources.has(from)
            == (before[to].has(from)
              or (from == index
                and any done, end in node.next { end == to and not _rest.has(done) }))
        }
      }

      predecessors[next].push(index)
    }
  }

  predecessors
}

// The layer after the last one so far.
fn Enumeration.longer_layer(self) -> Layer {
  claim is_layer(@acceptor, result, @layers.size)

  last = @layers[@layers.size - 1]
  layer = Set.of(last.keys().flat_map(node => @predecessors[node]))
  prove is_layer(@acceptor, last, @layers.size - 1)
  prove every from: Size {
    if has_ending(@acceptor, from, @layers.size) { layer.has(from) }
  } by {
    prove every _, to in @acceptor.nodes[from].next {
      if last.has(to) { layer.has(from) }
    } by {
      prove @predecessors[to].has(from)
    }
  }

  layer
}

// ## The words of one length

// A node on the walk's path, and how many of its sounds have been tried. At the word's full length,
// the one thing to try is to end there.
data Frame { node: Size, tried: Size = 0 }

// `frame` is where the word leads, and `path` has the frame before each of its sounds.
data Walk { word: Word = [], path: List<Frame> = [], frame: Frame = Frame { node: 0 } }

// Moves to the next word, or returns false if there's none. The layers keep it out of dead ends, so
// its time follows the size of what it lists.
fn Walk.advance(edit self, acceptor: Acceptor, layers: [Layer]) -> Bool {
  proved require are_layers(acceptor, layers) and @is_on_path(acceptor) and @word.size < layers.size
  claim @is_on_path(acceptor) and @word.size < layers.size
  claim if result { (old self).has_ahead(acceptor, layers.size - 1, @word) }
  claim every other: AnyWord {
    (old self).has_ahead(acceptor, layers.size - 1, other.sounds)
      == (@has_ahead(acceptor, layers.size - 1, other.sounds) or (result and other.sounds == @word))
  }

  claim every other: AnyWord {
    if @has_ahead(acceptor, layers.size - 1, other.sounds) {
      result and comes_before(@word, other.sounds)
    }
  }

  length = layers.size - 1
  loop {
    invariant @is_on_path(acceptor) and @word.size <= length
    invariant have_same_ahead(acceptor, length, self, old self)

    spec before = self
    node = acceptor.nodes[@frame.node]
    if @word.size == length and @frame.tried == 0 {
      @frame.tried = 1
      proof ending_here(acceptor, before, self)
      if node.is_final { return true }
    } else if @word.size < length and @frame.tried < node.next.size {
      sound = node.next.key_at(@frame.tried)
      next = node.next.value_at(@frame.tried)
      @frame.tried += 1
      if layers[length - @word.size - 1].has(next) {
        @word.push(sound)
        @path.push(@frame)
        @frame = Frame { node: next }
        proof going_deeper(acceptor, length, before, self)
      } else {
        proof passing_dead_end(acceptor, length, before, self)
      }
    } else {
      @frame = @path.pop() else return false
      _ = @word.pop()
      proof going_back(acceptor, length, before, self)
    }
  }
}
