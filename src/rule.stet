// A sound change, with its classes already looked up.
import ./spelling { Sound }

// One position in a pattern, which any of these sounds can fill.
pub data Slot { sounds: Set<Sound>, is_optional: Bool = false }

// One side of an environment, from left to right. `touches_edge` stands for a # at its outer end.
pub data Context { slots: List<Slot> = [], touches_edge: Bool = false }

pub data Environment { before: Context = Context {}, after: Context = Context {} }

// One sound of a replacement.
pub type Piece =
  | fixed(Sound)
  | mapped(position: Size, to: Map<Sound, Sound>)  // looks up a sound that the target matched

// The target is replaced wherever one of the environments fits. An empty target makes an insertion,
// and an empty replacement a deletion.
pub data Rule { target: List<Slot>, replacement: List<Piece>, environments: List<Environment> }

// Every sound that the rule can read or write.
pub fn Rule.sounds(self) -> Set<Sound> {
  var sounds = Set<Sound>()
  for slot in @target { sounds.add_all(slot.sounds) }
  for piece in @replacement {
    match piece {
      :fixed(sound) => sounds.add(sound)
      :mapped(_, to) => sounds.extend(to.values())
    }
  }

  for environment in @environments {
    for slot in environment.before.slots + environment.after.slots { sounds.add_all(slot.sounds) }
  }

  sounds
}
