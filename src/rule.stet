// A sound change, with its classes already looked up.
import ./spelling { Sound }

// One position in a pattern, which any of these sounds can fill.
pub data Slot { sounds: Set<Sound>, is_optional: Bool = false }

// One side of an environment, from left to right. `touches_edge` stands for a # at its outer end.
pub data Context { slots: List<Slot> = [], touches_edge: Bool = false }

pub data Environment { before: Context = Context {}, after: Context = Context {} }

// One sound of a replacement.
pub type Piece =
  | fixed(Sound)
  | mapped(position: Size, to: Map<Sound, Sound>)  // looks up a sound that the target matched

// The target is replaced wherever one of the environments matches. An empty target makes an
// insertion, and an empty replacement a deletion.
pub data Rule { target: List<Slot>, replacement: List<Piece>, environments: List<Environment> }
  where target.all(slot => not slot.is_optional) and replacement.all(piece => piece.suits(target))

fn Piece.suits(self, target: [Slot]) -> Bool {
  match self {
    :fixed(_) => true
    :mapped(position, to) =>
      position < target.size and target[position].sounds.all(sound => to.has(sound))
  }
}

// Every sound that the rule can read or write.
pub fn Rule.sounds(self) -> Set<Sound> {
  claim @is_named_by(result)

  var sounds = Set<Sound>()
  add_sounds(edit sounds, @target)
  for piece in @replacement {
    match piece {
      :fixed(sound) => sounds.add(sound)
      :mapped(_, to) => sounds.extend(to.values())
    }
  }

  for at, environment in @environments {
    invariant has_sounds_of(sounds, @target)
    invariant every done in @environments[..at] { done.is_named_by(sounds) }

    add_sounds(edit sounds, environment.before.slots)
    add_sounds(edit sounds, environment.after.slots)
  }

  sounds
}

pub fn add_sounds(edit sounds: Set<Sound>, slots: [Slot]) {
  claim sounds.has_all(old sounds) and has_sounds_of(sounds, slots)

  for slot in slots { sounds.add_all(slot.sounds) }
}

// These are all the sounds that the rule looks for, and perhaps others.
pub spec fn Rule.is_named_by(self, sounds: Set<Sound>) -> Bool {
  has_sounds_of(sounds, @target)
    and every environment in @environments { environment.is_named_by(sounds) }
}

pub spec fn Environment.is_named_by(self, sounds: Set<Sound>) -> Bool {
  has_sounds_of(sounds, @before.slots) and has_sounds_of(sounds, @after.slots)
}

pub spec fn has_sounds_of(sounds: Set<Sound>, slots: [Slot]) -> Bool {
  every slot in slots { sounds.has_all(slot.sounds) }
}

// ## What a rule means

// What the rules make of a word, from the first rule to the last.
pub spec fn applied_in_order(rules: [Rule], word: [Sound]) -> [Sound] {
  last = rules.last() else return word
  last.applied_from(applied_in_order(rules[..rules.size - 1], word), 0)
}

// What becomes of the word from `at` on. Matches are found in the word as it was, from the left,
// and don't overlap. An insertion fills each gap at most once.
pub spec fn Rule.applied_from(self, word: [Sound], at: Int) -> [Sound] {
  require 0 <= at <= word.size
  decreases word.size - at

  end = at + @target.size
  new = if @applies_at(word, at) { @replacing(word[at..end]) } else { [] }
  if @applies_at(word, at) and end > at { return new + @applied_from(word, end) }
  if at == word.size { new } else { new + [word[at]] + @applied_from(word, at + 1) }
}

pub spec fn Rule.applies_at(self, word: [Sound], at: Int) -> Bool {
  @has_target_at(word, at) and any environment in @environments {
    ends_with(word[..at], environment.before.slots, environment.before.touches_edge)
      and begins_with(
        word[at + @target.size..],
        environment.after.slots,
        environment.after.touches_edge,
      )
  }
}

pub spec fn Rule.has_target_at(self, word: [Sound], at: Int) -> Bool {
  0 <= at <= word.size - @target.size
    and every offset, slot in @target { slot.sounds.has(word[at + offset]) }
}

pub spec fn Rule.replacing(self, matched: [Sound]) -> [Sound] {
  @replacement.map(piece => piece.sound_for(matched))
}

// The lookups can't miss if the target matched.
pub spec fn Piece.sound_for(self, matched: [Sound]) -> Sound {
  match self {
    :fixed(sound) => sound
    :mapped(position, to) => to.get(matched.get(position) else "") else ""
  }
}

// Whether the first sounds fill the slots. If they touch the edge, no sounds may be left over.
pub spec fn begins_with(sounds: [Sound], slots: [Slot], touches_edge: Bool) -> Bool {
  slot = slots.first() else return sounds.is_empty() or not touches_edge
  if slot.is_optional and begins_with(sounds, slots[1..], touches_edge) { return true }
  sounds.size > 0
    and slot.sounds.has(sounds[0])
    and begins_with(sounds[1..], slots[1..], touches_edge)
}

// The same, for the last sounds.
pub spec fn ends_with(sounds: [Sound], slots: [Slot], touches_edge: Bool) -> Bool {
  slot = slots.last() else return sounds.is_empty() or not touches_edge
  earlier = slots[..slots.size - 1]
  if slot.is_optional and ends_with(sounds, earlier, touches_edge) { return true }
  sound = sounds.last() else return false
  slot.sounds.has(sound) and ends_with(sounds[..sounds.size - 1], earlier, touches_edge)
}
