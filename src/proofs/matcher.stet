// The idea: a Matcher's progress says just which nodes the sounds that it has read can reach, along
// any of the tracks.
part of matcher

// ## The trees

spec fn are_links(links: [Link?], group_count: Int) -> Bool {
  group_count <= links.size and every node, link in links {
    if link is some(Link { to, .. }) {
      group_count <= node and to < node
    } else {
      node < group_count
    }
  }
}

spec fn Track.follows(self, links: [Link?]) -> Bool {
  is_way(links, @context.slots, @nodes, 0) and @nodes[@context.slots.size] == @root
}

// From `start` on, each slot links its node to the next.
spec fn is_way(links: [Link?], slots: [Slot], nodes: [Size], start: Int) -> Bool {
  nodes.size == slots.size + 1 and every at in max(start, 0)..slots.size {
    links.get(nodes[at]) is some(some(link)) and link.to == nodes[at + 1] and link.slot == slots[at]
  }
}

spec fn keeps_links(earlier: [Link?], links: [Link?]) -> Bool {
  earlier.size <= links.size and every node, link in earlier { identical(links[node], link) }
}

pub spec fn Contexts.stands_for(self, groups: [List<Context>]) -> Bool {
  @group_count == groups.size
    and (every track in @tracks { is_of(track, groups) })
    and every root, group in groups {
      every context in group { has_track(@tracks, root, context) }
    }
}

spec fn is_of(track: Track, groups: [List<Context>]) -> Bool {
  track.root < groups.size
    and any context in groups[track.root] { identical(context, track.context) }
}

spec fn has_track(tracks: [Track], root: Int, context: Context) -> Bool {
  any track in tracks { track.root == root and identical(track.context, context) }
}

pub spec fn Contexts.are_named_by(self, named: Set<Sound>) -> Bool { are_named_by(@links, named) }

spec fn are_named_by(links: [Link?], named: Set<Sound>) -> Bool {
  every link in links {
    if link is some(Link { slot, .. }) { named.has_all(slot.sounds) }
  }
}

pub spec fn have_sounds_of(named: Set<Sound>, groups: [List<Context>]) -> Bool {
  every group in groups {
    every context in group { has_sounds_of(named, context.slots) }
  }
}

// ## The nodes that some sounds reach

spec fn Track.is_filled(self, count: Int, sounds: [Sound]) -> Bool {
  0 <= count <= @context.slots.size
    and ends_with(sounds, @context.slots[..count], @context.touches_edge)
}

spec fn Contexts.is_reached(self, node: Int, sounds: [Sound]) -> Bool {
  opaque
  any track in @tracks {
    any count, at in track.nodes { at == node and track.is_filled(count, sounds) }
  }
}

// It's reached without skipping an optional slot: a match begins there, or the last sound led
// there.
spec fn Contexts.is_entered(self, node: Int, sounds: [Sound]) -> Bool {
  @is_start(node, sounds.is_empty()) or any from, link in @links {
    link is some(Link { slot, to })
      and to == node
      and sounds.size > 0
      and slot.sounds.has(sounds[sounds.size - 1])
      and @is_reached(from, sounds[..sounds.size - 1])
  }
}

spec fn Contexts.is_start(self, node: Int, is_at_edge: Bool) -> Bool {
  any track in @tracks {
    track.nodes.first() == node and (is_at_edge or not track.context.touches_edge)
  }
}

spec fn Contexts.skips(self, from: Int, node: Int) -> Bool {
  @links.get(from) is some(some(link)) and link.to == node and link.slot.is_optional
}

// Every track through a node goes on by the node's one link.
proof fn along_a_link(contexts: Contexts, from: Int, link: Link, sounds: [Sound]) {
  require contexts.links.get(from) is some(some(found)) and identical(found, link)
  claim if (link.slot.is_optional and contexts.is_reached(from, sounds))
      or (sounds.size > 0
        and link.slot.sounds.has(sounds[sounds.size - 1])
        and contexts.is_reached(from, sounds[..sounds.size - 1])) {
    contexts.is_reached(link.to, sounds)
  }

  prove every track in contexts.tracks {
    every count, at in track.nodes {
      if at == from
          and ((link.slot.is_optional and track.is_filled(count, sounds))
            or (sounds.size > 0
              and link.slot.sounds.has(sounds[sounds.size - 1])
              and track.is_filled(count, sounds[..sounds.size - 1]))) {
        count + 1 < track.nodes.size
          and track.nodes[count + 1] == link.to
          and track.is_filled(count + 1, sounds)
      }
    }
  }
}

proof fn ways_to_a_node(contexts: Contexts, node: Int, sounds: [Sound]) {
  spec has_way = contexts.is_entered(node, sounds) or any from in 0..contexts.links.size {
    contexts.skips(from, node) and contexts.is_reached(from, sounds)
  }

  claim contexts.is_reached(node, sounds) == has_way

  prove every track in contexts.tracks {
    every count, at in track.nodes {
      if at == node and track.is_filled(count, sounds) { has_way }
    }
  } by {
    if count > 0 {
      spec from = track.nodes[count - 1]
      prove if track.is_filled(count - 1, sounds) { contexts.is_reached(from, sounds) }
      prove if sounds.size > 0 and track.is_filled(count - 1, sounds[..sounds.size - 1]) {
        contexts.is_reached(from, sounds[..sounds.size - 1])
      }
    }
  }

  prove every from, link in contexts.links {
    if link is some(Link { slot, to })
        and ((slot.is_optional and contexts.is_reached(from, sounds))
          or (sounds.size > 0
            and slot.sounds.has(sounds[sounds.size - 1])
            and contexts.is_reached(from, sounds[..sounds.size - 1]))) {
      contexts.is_reached(to, sounds)
    }
  } by {
    if link is some(found) { along_a_link(contexts, from, found, sounds) }
  }
}

// ## A matcher

spec fn Contexts.are_entered(self, entered: [Bool], sounds: [Sound]) -> Bool {
  entered.size == @links.size
    and every node, is_entered in entered { is_entered == @is_entered(node, sounds) }
}

spec fn Contexts.are_reached(self, progress: [Bool], sounds: [Sound]) -> Bool {
  progress.size == @links.size
    and every node, is_reached in progress { is_reached == @is_reached(node, sounds) }
}

// It has the nodes that were entered, and those that a skip leads to from `start` or a later node.
spec fn Contexts.has_skipped(self, entered: [Bool], progress: [Bool], start: Int) -> Bool {
  progress.size == entered.size and every node, is_reached in progress {
    is_reached
      == (entered[node]
        or any from in max(start, 0)..progress.size { progress[from] and @skips(from, node) })
  }
}

proof fn skipping_reaches_all(
  contexts: Contexts,
  entered: [Bool],
  progress: [Bool],
  sounds: [Sound],
  start: Int,
) {
  require contexts.are_entered(entered, sounds) and contexts.has_skipped(entered, progress, 0)
  require 0 <= start <= progress.size
  decreases progress.size - start
  claim every node in start..progress.size { progress[node] == contexts.is_reached(node, sounds) }

  if start < progress.size {
    skipping_reaches_all(contexts, entered, progress, sounds, start + 1)
    ways_to_a_node(contexts, start, sounds)
  }
}

pub spec fn Matcher.has_read(self, contexts: Contexts, sounds: [Sound]) -> Bool {
  opaque
  contexts.are_reached(@progress, sounds)
}

// The column's sound fills just the slots that the word's own does.
spec fn Contexts.takes_for(self, column: Sound?, sound: Sound) -> Bool {
  every link in @links {
    if link is some(Link { slot, .. }) {
      slot.sounds.has(sound) == (column is some(name) and slot.sounds.has(name))
    }
  }
}

pub spec fn Matcher.moves_to(self, contexts: Contexts, sound: Sound?, next: Matcher) -> Bool {
  opaque
  every word: AnyWord {
    if word.sounds.last() is some(last)
        and contexts.takes_for(sound, last)
        and @has_read(contexts, word.sounds[..word.sounds.size - 1]) {
      next.has_read(contexts, word.sounds)
    }
  }
}

pub spec fn Matcher.has_match(self, group: Int) -> Bool { @progress.get(group) == true }

// The sound as its column has it.
pub spec fn if_named(named: Set<Sound>, sound: Sound) -> Sound? {
  if named.has(sound) { some(sound) } else { none }
}

pub proof fn reading_one_more(
  matcher: Matcher,
  contexts: Contexts,
  named: Set<Sound>,
  sounds: [Sound],
  sound: Sound,
  next: Matcher,
) {
  require contexts.are_named_by(named)
  require matcher.has_read(contexts, sounds)
    and matcher.moves_to(contexts, if_named(named, sound), next)
  claim next.has_read(contexts, sounds + [sound])
}

// A root is reached just where one of its group's contexts matches.
pub proof fn reaching_a_root(
  matcher: Matcher,
  contexts: Contexts,
  groups: [List<Context>],
  group: Int,
  sounds: [Sound],
) {
  require contexts.stands_for(groups) and 0 <= group < groups.size
  require matcher.has_read(contexts, sounds)
  claim matcher.has_match(group) == ends_with_any(sounds, groups[group])
}
