// Follows one side of a rule's environments through a word.
//
// Each state of a table stands for a Matcher, so a Matcher has to forget all that it can. After
// either `e (X) (X)` or `i (X) (X)` has met its vowel, the same slots are left, and it no longer
// matters which it was. So contexts that end alike share their nodes, as the branches of a tree do.
import ./rule { Context, Slot, ends_with, has_sounds_of }
import ./spelling { AnyWord, Sound }

part proofs/matcher

// Filling the slot leads from a node to an earlier one, which is nearer to the root.
data Link { slot: Slot, to: Size }

// A context's way to its group's root. It has the node before each slot, and then the root.
data Track { context: Context, root: Size, nodes: List<Size> }

// Contexts in groups, where it only matters whether any of a group matches. Node i is group i's
// root.
pub type Contexts { pub readonly group_count: Size, links: List<Link?>, tracks: List<Track> }
  claim are_links(@links, @group_count)
  claim every track in @tracks { track.root < @group_count and track.follows(@links) }

pub fn Contexts.new(groups: [List<Context>]) -> Contexts {
  claim result.stands_for(groups)
  claim every named: Set<Sound> {
    if have_sounds_of(named, groups) { result.are_named_by(named) }
  }

  var links = List<Link?>.filled(groups.size, none), tracks = List<Track>()
  for root, group in groups {
    for context in group {
      invariant every track in tracks { track.follows(links) and is_of(track, groups) }
      invariant every done in 0..root {
        every other in groups[done] { has_track(tracks, done, other) }
      }

      tracks.push(add_track(edit links, context, root))
    }
  }

  Contexts { group_count: groups.size, links, tracks }
}

// Adds a node only where no other has the same slots left before the same root.
fn add_track(edit links: List<Link?>, context: Context, root: Size) -> Track {
  proved require root < links.size
  claim identical(result.context, context) and result.root == root and result.follows(links)
  claim keeps_links(old links, links)
  claim every node in (old links).size..links.size {
    links[node] is some(link)
      and link.to < node
      and any slot in context.slots { identical(slot, link.slot) }
  }

  var nodes = List<Size>.filled(context.slots.size + 1, root)
  for at, slot in reverse context.slots {
    invariant is_way(links, context.slots, nodes, at) and nodes[context.slots.size] == root

    to = nodes[at + 1]
    known = links.find_where(link => link is some(other) and other.to == to and other.slot == slot)
    nodes[at] = known else links.size
    if known is none { links.push(Link { slot, to }) }
  }

  Track { context, root, nodes }
}

// For each node, whether the latest sounds can fill the slots that lead to it.
pub type Matcher { progress: List<Bool> }

pub fn Matcher.new(contexts: Contexts) -> Matcher {
  claim result.has_read(contexts, [])

  var progress = List.filled(contexts.links.size, false)
  for track in contexts.tracks { progress[track.nodes[0]] = true }
  prove contexts.are_entered(progress, [])
  contexts.skip_optional(edit progress)
  Matcher { progress }
}

pub fn Matcher.read(edit self, contexts: Contexts, sound: Sound?) {
  claim (old self).moves_to(contexts, sound, self)

  // A new match can begin after any sound, unless it has to begin at the word's edge.
  var next = List.filled(contexts.links.size, false)
  for track in contexts.tracks {
    if not track.context.touches_edge { next[track.nodes[0]] = true }
  }

  for node, link in contexts.links {
    invariant next.size == contexts.links.size and every at, is_entered in next {
      is_entered
        == (contexts.is_start(at, false) or any from in 0..node {
          @progress.get(from) == true
            and contexts.links[from] is some(done)
            and done.to == at
            and fills(sound, done.slot)
        })
    }

    if @progress[node] and link is some(Link { slot, to }) and fills(sound, slot) {
      next[to] = true
    }
  }

  contexts.skip_optional(edit next)
  @progress = next
}

fn fills(sound: Sound?, slot: Slot) -> Bool { sound is some(name) and slot.sounds.has(name) }

fn Contexts.skip_optional(self, edit progress: List<Bool>) {
  proved require progress.size == @links.size
  claim every word: AnyWord {
    if @are_entered(old progress, word.sounds) { @are_reached(progress, word.sounds) }
  } by {
    if @are_entered(old progress, word.sounds) {
      skipping_reaches_all(self, old progress, progress, word.sounds, 0)
    }
  }

  for node, link in reverse @links {
    // A link leads to an earlier node, so one pass from the last takes every run of skips.
    invariant @has_skipped(old progress, progress, node)

    if progress[node] and link is some(Link { slot, to }) and slot.is_optional {
      progress[to] = true
    }
  }
}

// Whether the latest sounds fill any of this group's contexts.
pub fn Matcher.is_matched(self, group: Size) -> Bool {
  claim result == @has_match(group)

  @progress[group]
}

// ## What contexts mean

pub spec fn ends_with_any(sounds: [Sound], group: [Context]) -> Bool {
  any context in group { ends_with(sounds, context.slots, context.touches_edge) }
}
