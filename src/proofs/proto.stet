// The idea: once a Reading has read the start of a word, its progress says just which slots the
// sounds up to there can fill.
part of proto

// ## One pattern

// A syllable has to follow others. A ban needn't, so for one of those `syllables` is empty.
spec fn Pattern.may_start_at(self, syllables: [Pattern], word: [Sound], start: Int) -> Bool {
  start == 0
    or (not @starts_word and (syllables.is_empty() or divides_up_to(syllables, word, start)))
}

// Whether some sounds that stop at `end` fill the first `count` slots.
spec fn Pattern.is_filled(self, syllables: [Pattern], word: [Sound], end: Int, count: Int) -> Bool {
  0 <= end <= word.size and 0 <= count <= @slots.size and any start in 0..end {
    @may_start_at(syllables, word, start) and ends_with(word[start..end], @slots[..count], true)
  }
}

spec fn Pattern.is_progress(
  self,
  progress: [Bool],
  syllables: [Pattern],
  word: [Sound],
  end: Int,
) -> Bool {
  progress.size == @slots.size + 1
    and every count, is_filled in progress { is_filled == @is_filled(syllables, word, end, count) }
}

spec fn Pattern.is_step(
  self,
  progress: [Bool],
  sound: Sound?,
  may_start: Bool,
  next: [Bool],
) -> Bool {
  progress.size >= @slots.size
    and next.size == @slots.size + 1
    and not next[0]
    and every at, slot in @slots {
      next[at + 1]
        == (((progress[at] or (may_start and ends_with([], @slots[..at], true)))
            and sound is some(name)
            and slot.sounds.has(name))
          or (next[at] and slot.is_optional))
    }
}

proof fn filling_one_more(
  pattern: Pattern,
  syllables: [Pattern],
  word: [Sound],
  at: Int,
  count: Int,
) {
  require 0 <= at < word.size and 0 <= count < pattern.slots.size

  spec slot = pattern.slots[count]
  spec is_ready = pattern.is_filled(syllables, word, at, count)
    or (pattern.may_start_at(syllables, word, at) and ends_with([], pattern.slots[..count], true))
  claim pattern.is_filled(syllables, word, at + 1, count + 1)
    == ((is_ready and slot.sounds.has(word[at]))
      or (pattern.is_filled(syllables, word, at + 1, count) and slot.is_optional))
}

proof fn stepping_keeps_progress(
  pattern: Pattern,
  progress: [Bool],
  sound: Sound?,
  next: [Bool],
  syllables: [Pattern],
  word: [Sound],
  at: Int,
  count: Int,
) {
  require 0 <= at < word.size and 0 <= count <= pattern.slots.size
  require pattern.is_progress(progress, syllables, word, at)
  require pattern.is_step(progress, sound, pattern.may_start_at(syllables, word, at), next)
  require sound == word[at] or (sound is none and not pattern.names(word[at]))
  decreases count
  claim next[count] == pattern.is_filled(syllables, word, at + 1, count)

  if count > 0 {
    stepping_keeps_progress(pattern, progress, sound, next, syllables, word, at, count - 1)
    filling_one_more(pattern, syllables, word, at, count - 1)
  }
}

// A match that runs past `at` has filled some slots by then, and one of its slots has that sound.
proof fn match_passes(slots: [Slot], count: Int, word: [Sound], start: Int, at: Int, end: Int) {
  require 0 <= start < at <= end <= word.size and 0 <= count <= slots.size
  require ends_with(word[start..end], slots[..count], true)
  decreases count
  claim any fewer in 0..=count { ends_with(word[start..at], slots[..fewer], true) }
  claim any slot in slots { slot.sounds.has(word[at - 1]) }

  if count > 0 {
    if ends_with(word[start..end], slots[..count - 1], true) {
      match_passes(slots, count - 1, word, start, at, end)
    } else if at < end {
      match_passes(slots, count - 1, word, start, at, end - 1)
    }
  }
}

// ## The syllables

spec fn is_under_way(syllables: [Pattern], word: [Sound], at: Int) -> Bool {
  any syllable in syllables {
    any count in 0..=syllable.slots.size { syllable.is_filled(syllables, word, at, count) }
  }
}

proof fn division_passes(syllables: [Pattern], word: [Sound], at: Int, end: Int) {
  require 0 < at <= end <= word.size and divides_up_to(syllables, word, end)
  decreases end
  claim is_under_way(syllables, word, at)
  claim any syllable in syllables { syllable.names(word[at - 1]) }

  prove every start in 0..end, syllable in syllables {
    if syllable.matches(word, start, end)
        and (start == 0 or divides_up_to(syllables, word, start)) {
      is_under_way(syllables, word, at) and any other in syllables { other.names(word[at - 1]) }
    }
  } by {
    if at <= start {
      division_passes(syllables, word, at, start)
    } else {
      match_passes(syllable.slots, syllable.slots.size, word, start, at, end)
    }
  }
}

proof fn last_syllable_is_filled(syllables: [Pattern], word: [Sound], end: Int) {
  require 0 <= end <= word.size
  claim divides_up_to(syllables, word, end) == any syllable in syllables {
    (end == word.size or not syllable.ends_word)
      and syllable.is_filled(syllables, word, end, syllable.slots.size)
  }
}

// ## What a Reading stands for

spec fn Pattern.has_matched(self, word: [Sound], at: Int) -> Bool {
  any end in 0..=at {
    (end == at or not @ends_word) and @is_filled([], word, end, @slots.size)
  }
}

// Whether this is the reading of the word's first `at` sounds.
pub spec fn Reading.describes(self, proto: Proto, word: [Sound], at: Int) -> Bool {
  opaque
  0 <= at <= word.size
    and @has_begun == (at > 0)
    and @syllables.size == proto.syllables.size
    and @bans.size == proto.bans.size
    and @has_matched.size == proto.bans.size
    and (every index, syllable in proto.syllables {
      syllable.is_progress(@syllables[index], proto.syllables, word, at)
    })
    and every index, ban in proto.bans {
      ban.pattern.is_progress(@bans[index], [], word, at)
        and @has_matched[index] == ban.pattern.has_matched(word, at)
    }
}

// Unlike a Size, it has no limit.
pub spec data Position { index: Int }

pub spec fn Proto.is_named_by(self, sounds: Set<Sound>) -> Bool {
  (every syllable in @syllables { has_sounds_of(sounds, syllable.slots) })
    and every ban in @bans { has_sounds_of(sounds, ban.pattern.slots) }
}

// Whether `sound` can stand for the word's sound at `at`.
pub spec fn Proto.is_next(self, sound: Sound?, word: [Sound], at: Int) -> Bool {
  0 <= at < word.size and (sound == word[at] or (sound is none and not @names(word[at])))
}

pub spec fn Proto.names(self, sound: Sound) -> Bool {
  (any syllable in @syllables { syllable.names(sound) })
    or any ban in @bans { ban.pattern.names(sound) }
}

spec fn Pattern.names(self, sound: Sound) -> Bool {
  any slot in @slots { slot.sounds.has(sound) }
}

spec fn Reading.has_inner_end(self, proto: Proto) -> Bool {
  any index, syllable in proto.syllables {
    not syllable.ends_word and @syllables.get(index) is some(progress) and progress.last() == true
  }
}

spec fn Reading.is_step(self, proto: Proto, sound: Sound?, next: Reading) -> Bool {
  next.has_begun
    and next.syllables.size == proto.syllables.size <= @syllables.size
    and next.bans.size == proto.bans.size <= @bans.size
    and next.has_matched.size == proto.bans.size <= @has_matched.size
    and (every index, pattern in proto.syllables {
      pattern.is_step(
        @syllables[index],
        sound,
        not @has_begun or (@has_inner_end(proto) and not pattern.starts_word),
        next.syllables[index],
      )
    })
    and every index, ban in proto.bans {
      ban.pattern.is_step(
        @bans[index],
        sound,
        not (@has_begun and ban.pattern.starts_word),
        next.bans[index],
      )
        and next.has_matched[index]
          == (next.bans[index].last() == true
            or (@has_matched[index] and not ban.pattern.ends_word))
    }
}

proof fn reading_one_more(
  reading: Reading,
  proto: Proto,
  sound: Sound?,
  next: Reading,
  word: [Sound],
  at: Int,
) {
  require reading.describes(proto, word, at) and proto.is_next(sound, word, at)
  require reading.is_step(proto, sound, next)
  claim next.describes(proto, word, at + 1)

  last_syllable_is_filled(proto.syllables, word, at)
  prove every index, syllable in proto.syllables {
    syllable.is_progress(next.syllables[index], proto.syllables, word, at + 1)
  } by {
    prove every count, is_filled in next.syllables[index] {
      is_filled == syllable.is_filled(proto.syllables, word, at + 1, count)
    } by {
      stepping_keeps_progress(
        syllable,
        reading.syllables[index],
        sound,
        next.syllables[index],
        proto.syllables,
        word,
        at,
        count,
      )
    }
  }

  prove every index, ban in proto.bans {
    ban.pattern.is_progress(next.bans[index], [], word, at + 1)
      and next.has_matched[index] == ban.pattern.has_matched(word, at + 1)
  } by {
    prove every count, is_filled in next.bans[index] {
      is_filled == ban.pattern.is_filled([], word, at + 1, count)
    } by {
      stepping_keeps_progress(
        ban.pattern,
        reading.bans[index],
        sound,
        next.bans[index],
        [],
        word,
        at,
        count,
      )
    }
  }
}

proof fn reading_at_end(reading: Reading, proto: Proto, word: [Sound]) {
  require reading.describes(proto, word, word.size)
  claim reading.has_matched.size == proto.bans.size
    and every index, ban in proto.bans { reading.has_matched[index] == ban.pattern.occurs_in(word) }
  claim divides_up_to(proto.syllables, word, word.size)
    == any progress in reading.syllables { progress.last() == true }
}

proof fn fitting_word_stays_hopeful(reading: Reading, proto: Proto, word: [Sound], at: Int) {
  require reading.describes(proto, word, at) and proto.allows(word)
  claim every index, ban in proto.bans {
    reading.has_matched.get(index) == false or ban.pattern.ends_word
  }

  claim if reading.has_begun and proto.syllables.size > 0 {
    any progress in reading.syllables { progress.has(true) }
  } by {
    division_passes(proto.syllables, word, at, word.size)
  }
}

proof fn foreign_sound_never_fits(proto: Proto, word: [Sound]) {
  claim if proto.allows(word) {
    every sound in word { not proto.is_foreign(sound) }
  }

  if divides_up_to(proto.syllables, word, word.size) {
    prove every at, sound in word { not proto.is_foreign(sound) } by {
      division_passes(proto.syllables, word, at + 1, word.size)
    }
  }
}
