// The part of a description's automaton that has been needed so far. The whole of it can be vast.
import ../numbering { number }
import ../proto { Position, Proto, Reading }
import ../spelling { AnyWord, Sound }
import ./acceptor { Node }
import ./budget { Budget }
import ./sieve { Sieve }

// Every word starts at reading 0.
pub type Readings {
  pub readonly proto: Proto,
  pub readonly known: Set<Reading>,
  moves: Map<(Size, Sound?), Size?>,
}
  claim every key, to in @moves { is_move(@proto, @known.keys(), key.0, key.1, to) }

pub fn Readings.new(take proto: Proto) -> Readings {
  claim identical(result.proto, old proto)
  claim every word: AnyWord { result.describes(0, word.sounds, 0) }

  known = Set.of([Reading(proto)])
  Readings { proto, known, moves: Map() }
}

// The reading that's one sound further on, unless it's hopeless.
pub fn Readings.move(edit self, from: Size, sound: Sound?, edit budget: Budget) -> Size? {
  claim @grew_from(old self)
  claim if succeeds { @has_move(from, sound, result) }

  budget.spend(:entry, 2)
  if @moves.get((from, sound)) is some(to) { return to }

  budget.spend(:row, 2)
  budget.spend(:entry, @proto.syllables.size + @proto.bans.size, each: 2)
  next = @known.key_at(from).after(@proto, sound)
  to = if next.is_hopeless(@proto) { none } else { some(number(edit @known, next)) }
  @moves[(from, sound)] = to
  to
}

pub fn Readings.fits(self, at: Size) -> Bool {
  claim @is_verdict(at, result)

  @known.key_at(at).fits(@proto)
}

// It keeps the words that fit.
pub Readings is Sieve {
  fn next_state(edit self, from: Size, sound: Sound, edit budget: Budget) -> Size? {
    @move(from, sound, edit budget)
  }

  fn is_final(self, state: Size) -> Bool { @fits(state) }

  fn pay_for(self, node: Node, edit budget: Budget) {
    budget.spend(:row, 1)
    budget.spend(:entry, node.next.size, each: 2)
  }

  spec fn keeps(self, word: [Sound]) -> Bool { @proto.allows(word) }

  spec fn stands_for(self, state: Int, word: [Sound], at: Int) -> Bool {
    @describes(state, word, at)
  }

  spec fn knows_move(self, from: Int, sound: Sound, to: Size?) -> Bool {
    @has_move(from, sound, to)
  }

  spec fn knows_ending(self, state: Int, is_kept: Bool) -> Bool { @is_verdict(state, is_kept) }
}

// ## What the readings mean

// Whether this is the number of the reading of the word's first `at` sounds.
pub spec fn Readings.describes(self, number: Int, word: [Sound], at: Int) -> Bool {
  @known.keys().get(number) is some(reading) and reading.describes(@proto, word, at)
}

pub spec fn Readings.has_move(self, from: Int, sound: Sound?, to: Size?) -> Bool {
  is_move(@proto, @known.keys(), from, sound, to)
}

pub spec fn Readings.is_verdict(self, number: Int, fits: Bool) -> Bool {
  @known.keys().get(number) is some(reading) and decides(@proto, reading, fits)
}

pub spec fn Readings.grew_from(self, earlier: Readings) -> Bool {
  identical(@proto, earlier.proto) and earlier.known.keys().is_prefix_of(@known.keys())
}

spec fn is_move(proto: Proto, known: [Reading], from: Int, sound: Sound?, to: Size?) -> Bool {
  reading = known.get(from) else return false
  index = to else return is_dead_end(proto, reading, sound)
  known.get(index) is some(next) and extends(proto, reading, sound, next)
}

spec fn extends(proto: Proto, reading: Reading, sound: Sound?, next: Reading) -> Bool {
  opaque
  every word: AnyWord, at: Position {
    if reading.describes(proto, word.sounds, at.index)
        and proto.is_next(sound, word.sounds, at.index) {
      next.describes(proto, word.sounds, at.index + 1)
    }
  }
}

spec fn is_dead_end(proto: Proto, reading: Reading, sound: Sound?) -> Bool {
  opaque
  every word: AnyWord, at: Position {
    if reading.describes(proto, word.sounds, at.index)
        and proto.is_next(sound, word.sounds, at.index) {
      not proto.allows(word.sounds)
    }
  }
}

spec fn decides(proto: Proto, reading: Reading, fits: Bool) -> Bool {
  opaque
  every word: AnyWord {
    if reading.describes(proto, word.sounds, word.sounds.size) { fits == proto.allows(word.sounds) }
  }
}
