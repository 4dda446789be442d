// The idea: the words that are left are those that branch off the walk's path, at a sound that it
// hasn't tried yet.
part of enumeration

// ## The layers

spec fn has_ending(acceptor: Acceptor, node: Int, size: Int) -> Bool {
  decreases size

  if not 0 <= node < acceptor.nodes.size { return false }
  if size <= 0 { return acceptor.nodes[node].is_final }
  any _, next in acceptor.nodes[node].next { has_ending(acceptor, next, size - 1) }
}

spec fn is_layer(acceptor: Acceptor, layer: Layer, size: Int) -> Bool {
  every node: Size { layer.has(node) == has_ending(acceptor, node, size) }
}

spec fn are_layers(acceptor: Acceptor, layers: [Layer]) -> Bool {
  layers.size > 0 and every size, layer in layers { is_layer(acceptor, layer, size) }
}

spec fn are_predecessors(acceptor: Acceptor, predecessors: [List<Size>], below: Int) -> Bool {
  predecessors.size == acceptor.nodes.size
    and below <= acceptor.nodes.size
    and every to, sources in predecessors {
      every from: Size {
        sources.has(from) == (from < below and acceptor.nodes[from].has_arc_to(to))
      }
    }
}

proof fn accepted_is_ending(acceptor: Acceptor, node: Int, sounds: [Sound]) {
  require acceptor.accepts_from(node, sounds)
  claim has_ending(acceptor, node, sounds.size)

  if sounds.size > 0 and acceptor.nodes[node].next.get(sounds[0]) is some(next) {
    accepted_is_ending(acceptor, next, sounds[1..])
  }
}

// The node at which an accepted word has its last sounds left.
proof fn passes_through(acceptor: Acceptor, word: [Sound], at: Int) {
  require acceptor.accepts(word) and 0 <= at <= word.size
  claim acceptor.reached(0, word[..at]) is some(node)
    and acceptor.accepts_from(node, word[at..])
    and has_ending(acceptor, node, word.size - at)

  reached_in_parts(acceptor, 0, word[..at], word[at..])
  if acceptor.reached(0, word[..at]) is some(node) {
    accepted_is_ending(acceptor, node, word[at..])
  }
}

spec fn some_way_to(acceptor: Acceptor, node: Int) -> [Sound] {
  require 0 <= node < acceptor.nodes.size
  decreases node
  claim acceptor.reached(0, result) == node

  if node == 0 { return [] }
  prove has_way_in(acceptor.nodes, node)
  from = acceptor.nodes[..node].find_where(earlier => earlier.has_arc_to(node)) else return []
  arc = acceptor.nodes[from].next.entry_list().first_where(arc => arc.value == node) else return []
  way = some_way_to(acceptor, from)
  proof reached_in_parts(acceptor, 0, way, [arc.key])
  way + [arc.key]
}

spec fn some_ending(acceptor: Acceptor, node: Int, size: Int) -> [Sound] {
  require size >= 0 and has_ending(acceptor, node, size)
  decreases size
  claim result.size == size and acceptor.accepts_from(node, result)

  if size == 0 { return [] }
  arcs = acceptor.nodes[node].next.entry_list()
  arc = arcs.first_where(arc => has_ending(acceptor, arc.value, size - 1)) else return []
  [arc.key] + some_ending(acceptor, arc.value, size - 1)
}

proof fn layer_shows_longer_words(acceptor: Acceptor, layer: Layer, size: Int) {
  require size >= 0 and is_layer(acceptor, layer, size)
  claim layer.is_empty() == every word: AnyWord {
    if acceptor.accepts(word.sounds) { word.sounds.size < size }
  }

  if layer.keys().first() is some(node) {
    way = some_way_to(acceptor, node)
    ending = some_ending(acceptor, node, size)
    reached_in_parts(acceptor, 0, way, ending)
  } else {
    prove every word: AnyWord {
      if acceptor.accepts(word.sounds) { word.sounds.size < size }
    } by {
      if word.sounds.size >= size {
        passes_through(acceptor, word.sounds, word.sounds.size - size)
      }
    }
  }
}

// ## The walk

spec fn Walk.is_on_path(self, acceptor: Acceptor) -> Bool {
  @path.size == @word.size
    and acceptor.reached(0, @word) == @frame.node
    and every at, earlier in @path {
      acceptor.reached(0, @word[..at]) == earlier.node
        and acceptor.nodes[earlier.node].next.position(@word[at]) == earlier.tried - 1
    }
}

// Whether `other` goes on from `start` in a way that its frame has yet to try.
spec fn is_untried(acceptor: Acceptor, frame: Frame, start: [Sound], other: [Sound]) -> Bool {
  if frame.node >= acceptor.nodes.size or not start.is_prefix_of(other) { return false }
  if other.size == start.size { return frame.tried == 0 }
  acceptor.nodes[frame.node].next.position(other[start.size]) is some(at) and at >= frame.tried
}

spec fn branches_off(acceptor: Acceptor, path: [Frame], word: [Sound], other: [Sound]) -> Bool {
  if path.is_empty() or word.is_empty() { return false }
  start = word[..word.size - 1]
  is_untried(acceptor, path[path.size - 1], start, other)
    or branches_off(acceptor, path[..path.size - 1], start, other)
}

spec fn Walk.has_ahead(self, acceptor: Acceptor, length: Int, other: [Sound]) -> Bool {
  other.size == length
    and acceptor.accepts(other)
    and (is_untried(acceptor, @frame, @word, other) or branches_off(acceptor, @path, @word, other))
}

proof fn branches_come_later(acceptor: Acceptor, walk: Walk, depth: Int, other: [Sound]) {
  require walk.is_on_path(acceptor) and other.size == walk.word.size and 0 <= depth <= other.size
  require branches_off(acceptor, walk.path[..depth], walk.word[..depth], other)
  decreases depth
  claim comes_before(walk.word, other)

  at = depth - 1
  if not is_untried(acceptor, walk.path[at], walk.word[..at], other) {
    branches_come_later(acceptor, walk, at, other)
  }
}

spec fn have_same_ahead(acceptor: Acceptor, length: Int, one: Walk, another: Walk) -> Bool {
  every other: AnyWord {
    one.has_ahead(acceptor, length, other.sounds)
      == another.has_ahead(acceptor, length, other.sounds)
  }
}

spec fn has_tried_one_more(before: Frame, after: Frame) -> Bool {
  after.node == before.node and after.tried == before.tried + 1
}

proof fn ending_here(acceptor: Acceptor, before: Walk, after: Walk) {
  require before.is_on_path(acceptor) and before.frame.tried == 0
  require after.word == before.word
    and after.path == before.path
    and has_tried_one_more(before.frame, after.frame)

  spec length = before.word.size
  spec is_word = acceptor.nodes[before.frame.node].is_final
  claim after.is_on_path(acceptor)
  claim if is_word { before.has_ahead(acceptor, length, before.word) }
  claim every other: AnyWord {
    before.has_ahead(acceptor, length, other.sounds)
      == (after.has_ahead(acceptor, length, other.sounds)
        or (is_word and other.sounds == after.word))
  }

  claim every other: AnyWord {
    if after.has_ahead(acceptor, length, other.sounds) { comes_before(after.word, other.sounds) }
  } by {
    branches_come_later(acceptor, after, length, other.sounds)
  }
}

proof fn going_deeper(acceptor: Acceptor, length: Int, before: Walk, after: Walk) {
  require before.is_on_path(acceptor) and before.word.size < length

  spec arcs = acceptor.nodes[before.frame.node].next

  require before.frame.tried < arcs.size
  require after.word == before.word + [arcs.key_at(before.frame.tried)]
  require after.path.size == before.path.size + 1 and before.path.is_prefix_of(after.path)
  require has_tried_one_more(before.frame, after.path[before.path.size])
  require after.frame.node == arcs.value_at(before.frame.tried) and after.frame.tried == 0

  claim after.is_on_path(acceptor)
  claim have_same_ahead(acceptor, length, after, before)

  reached_in_parts(acceptor, 0, before.word, [arcs.key_at(before.frame.tried)])
  prove every other: AnyWord {
    after.has_ahead(acceptor, length, other.sounds)
      == before.has_ahead(acceptor, length, other.sounds)
  } by {
    if other.sounds.size == length and acceptor.accepts(other.sounds) {
      passes_through(acceptor, other.sounds, after.word.size)
    }
  }
}

proof fn passing_dead_end(acceptor: Acceptor, length: Int, before: Walk, after: Walk) {
  require before.is_on_path(acceptor) and before.word.size < length

  spec arcs = acceptor.nodes[before.frame.node].next

  require before.frame.tried < arcs.size
  require after.word == before.word
    and after.path == before.path
    and has_tried_one_more(before.frame, after.frame)
  require not has_ending(acceptor, arcs.value_at(before.frame.tried), length - before.word.size - 1)

  claim after.is_on_path(acceptor)
  claim have_same_ahead(acceptor, length, after, before)

  sound = arcs.key_at(before.frame.tried)
  reached_in_parts(acceptor, 0, before.word, [sound])
  prove every other: AnyWord {
    after.has_ahead(acceptor, length, other.sounds)
      == before.has_ahead(acceptor, length, other.sounds)
  } by {
    if other.sounds.size == length and acceptor.accepts(other.sounds) {
      passes_through(acceptor, other.sounds, before.word.size + 1)
    }
  }
}

proof fn going_back(acceptor: Acceptor, length: Int, before: Walk, after: Walk) {
  require before.is_on_path(acceptor) and before.word.size > 0
  require every other: AnyWord {
    if other.sounds.size == length {
      not is_untried(acceptor, before.frame, before.word, other.sounds)
    }
  }

  spec depth = before.word.size - 1

  require after.word == before.word[..depth]
    and after.path == before.path[..depth]
    and after.frame == before.path[depth]

  claim after.is_on_path(acceptor)
  claim have_same_ahead(acceptor, length, after, before)
}
