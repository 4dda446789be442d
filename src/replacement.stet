// Works out what a rule's replacement means, once both sides of its > have been read. Each new set
// is paired with the one that it replaces, and a pairing that can't be what was meant is refused.
import ./rule { Piece }
import ./spelling { Sound }

// The sounds of a class or a set. Their order matters when one set replaces another.
pub type Members = List<Sound>

// One sound, the name of a class, or a set in braces, and where it begins in its line.
pub data Term { members: Members, written: Written, offset: Size }

// A class has its name as it was typed.
pub type Written = sound | class(name: Text) | braces

// A replacement as it was typed. A position is one of the target's, and counts from 0.
pub type Item = term(Term) | position(Size)

// Why the replacement is refused, and the offset of the term that's at fault.
pub data Mismatch { offset: Size, message: Text }

pub fn pieces_of(items: [Item], target: [Term]) -> List<Piece> {
  terms = items.filter_map(item => if item is :term(term) { some(term) } else { none })
  refuse_swap(target, terms)
  paired = pair_off(target, terms)
  items.map(item => match item {
    :position(at) => :mapped(at, Map.of(target[at].members, sound => (sound, sound)))
    :term(term) => if term.members is [sound] { :fixed(sound) } else { paired[term.offset] }
  })
}

// A set only ever replaces one of its own kind.
type Kind = lone_sound | set_of_one | larger_set

fn Term.kind(self) -> Kind {
  if @written is :sound {
    :lone_sound
  } else if @members.size == 1 {
    :set_of_one
  } else {
    :larger_set
  }
}

fn Term.mismatch(self, take message: Text) -> Mismatch { Mismatch { offset: @offset, message } }

// ## Pairing sets off

// The piece for each new set that replaces one, by its offset. A fault in a set of one is reported
// before any in a larger set.
fn pair_off(target: [Term], terms: [Term]) -> Map<Size, Piece> {
  var pieces = Map<Size, Piece>()
  for kind in [Kind.set_of_one, Kind.larger_set] {
    sets = terms.filter(term => term.kind() == kind)
    for index, set in sets {
      position = partner(target, sets, index) else continue
      refuse_twin(target[position], set)
      pieces[set.offset] = :mapped(position, mapping(target[position], set))
    }
  }

  pieces
}

// The position in the target of the set that `sets[index]` replaces. Sets of a kind pair off in
// order if both sides have as many. Otherwise only a size can tell which is meant, and a set of one
// sound does without a partner.
fn partner(target: [Term], sets: [Term], index: Size) -> Size? {
  set = sets[index]
  positions =
    List<Size>.filled_by(target.size, at => at).filter(at => target[at].kind() == set.kind())
  if positions.size == sets.size { return positions[index] }
  if set.kind() is :set_of_one { return none }

  size = set.members.size
  match positions.filter(at => target[at].members.size == size) {
    [position] => position
    [] => fail set.mismatch("there's no set of {size} sounds for this one to replace")
    else => fail set.mismatch("this could replace more than one of the sets before the >")
  }
}

// What each sound of the replaced set becomes.
fn mapping(replaced: Term, new: Term) -> Map<Sound, Sound> {
  (from, to) = (replaced.members, new.members)
  if from.size != to.size {
    fail new.mismatch("a set of {to.size} sounds can't replace a set of {from.size}")
  }

  var images = Map<Sound, Sound>()
  for at, sound in from {
    if images.put(sound, to[at]) is some(earlier) and earlier != to[at] {
      fail new.mismatch("{sound} can't become both {earlier} and {to[at]}")
    }
  }

  images
}

// ## Rules that were meant to reorder sounds

const swap_advice = "to reorder sounds, write their positions, as in V C > 2 1"

// Paired off, V C > C V would turn each vowel into a consonant, and wouldn't move it.
fn refuse_swap(target: [Term], terms: [Term]) {
  // A set of one sound is still a set, but it can't hide a swap of the others.
  moved = first_moved(target, terms, term => term.kind() is not :lone_sound)
    else first_moved(target, terms, term => term.kind() is :larger_set)
  if moved is some(set) { fail set.mismatch(swap_advice) }
}

// If both sides have the same sets in different orders, returns the first new one that differs.
fn first_moved(target: [Term], terms: [Term], is_set: fn(Term) -> Bool) -> Term? {
  before = target.filter(is_set).map(set => set.members)
  after = terms.filter(is_set)
  if before.sorted() != after.map(set => set.members).sorted() { return none }
  for at, set in after {
    if set.members != before[at] { return set }
  }

  none
}

// With C1 = C and C2 = C, a textbook's C1 C2 > C2 C1 would change nothing.
fn refuse_twin(replaced: Term, new: Term) {
  (:class(replaced_name), :class(name)) = (replaced.written, new.written) else return
  if new.members == replaced.members and spelling.name_of(name) != spelling.name_of(replaced_name) {
    fail new.mismatch(
      "{name} would replace each sound of {replaced_name} with itself: {swap_advice}"
    )
  }
}
