// The part of a description's automaton that has been needed so far. The whole of it can be vast.
import ./budget { Budget }
import ./numbering { number }
import ./proto { Proto, Reading }
import ./spelling { Sound }

// Every word starts at reading 0.
pub type Readings {
  pub readonly proto: Proto,
  pub readonly known: Set<Reading>,
  moves: Map<(Size, Sound?), Size?>,
}

pub fn Readings.new(take proto: Proto) -> Readings {
  known = Set.of([Reading(proto)])
  Readings { proto, known, moves: Map() }
}

// The reading that's one sound further on, unless it's hopeless.
pub fn Readings.move(edit self, from: Size, sound: Sound?, edit budget: Budget) -> Size? {
  budget.spend(:entry, 2)
  if @moves.get((from, sound)) is some(to) { return to }

  budget.spend(:row, 2)
  budget.spend(:entry, @proto.syllables.size + @proto.bans.size, each: 2)
  next = @known.key_at(from).after(@proto, sound)
  to = if next.is_hopeless(@proto) { none } else { some(number(edit @known, next)) }
  @moves[(from, sound)] = to
  to
}

pub fn Readings.fits(self, at: Size) -> Bool { @known.key_at(at).fits(@proto) }
