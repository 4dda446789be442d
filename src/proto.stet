// What words a proto-language could have had, with its classes already looked up.
import ./rule { Slot, add_sounds, ends_with, has_sounds_of }
import ./spelling { AnyWord, Sound }

part proofs/proto

// A sequence of sounds, which # may tie to either edge of the word.
pub data Pattern { slots: List<Slot>, starts_word: Bool = false, ends_word: Bool = false }

// A `never:` line.
pub data Ban { pattern: Pattern, line_number: Int }

pub data Proto { syllables: List<Pattern> = [], bans: List<Ban> = [] }

pub type Verdict = no_syllable_has(Sound) | ruled_out(line_number: Int) | undivided | fits

pub fn Verdict.message(self) -> Text {
  match self {
    :no_syllable_has(sound) => "no syllable has {spelling.spell_sound(sound)}"
    :ruled_out(line_number) => "ruled out by line {line_number}"
    :undivided => "doesn't divide into syllables"
    :fits => "fits"
  }
}

// The first reason why the word doesn't fit, if there is one.
pub fn Proto.verdict(self, word: [Sound]) -> Verdict {
  claim (result is :fits) == @allows(word)
  claim @is_first_reason(result, word)

  proof foreign_sound_never_fits(self, word)
  if word.first_where(sound => @lacks(sound)) is some(sound) { return :no_syllable_has(sound) }

  var reading = Reading(self)
  for sound in word { reading = reading.after(self, sound) }

  proof reading_at_end(reading, self, word)
  if reading.has_matched.find(true) is some(at) { return :ruled_out(@bans[at].line_number) }
  if reading.fits(self) { :fits } else { :undivided }
}

fn Proto.lacks(self, sound: Sound) -> Bool {
  claim result == @is_foreign(sound)

  not @syllables.is_empty()
    and not @syllables.any(syllable => syllable.slots.any(slot => slot.sounds.has(sound)))
}

// Every sound that its lines name.
pub fn Proto.sounds(self) -> Set<Sound> {
  claim @is_named_by(result)

  var sounds = Set<Sound>()
  for syllable in @syllables { add_sounds(edit sounds, syllable.slots) }
  for ban in @bans { add_sounds(edit sounds, ban.pattern.slots) }
  sounds
}

// ## Reading a word from its start

// Item i says whether the latest sounds, one or more, can fill a pattern's first i slots.
type Progress = List<Bool>

fn Pattern.no_progress(self) -> Progress { List.filled(@slots.size + 1, false) }

// `may_start` says whether a new match may begin with this sound.
fn Pattern.progress_after(self, progress: Progress, sound: Sound?, may_start: Bool) -> Progress {
  claim @is_step(progress, sound, may_start, result)

  var next: Progress = [false], may_start_at_slot = may_start
  for at, slot in @slots {
    invariant may_start_at_slot == (may_start and ends_with([], @slots[..at], true))

    is_filled =
      (progress[at] or may_start_at_slot) and sound is some(name) and slot.sounds.has(name)
    next.push(is_filled or (next[at] and slot.is_optional))
    may_start_at_slot = may_start_at_slot and slot.is_optional
  }

  next
}

fn is_complete(progress: Progress) -> Bool { progress[progress.size - 1] }

// All that matters about the sounds so far. It follows every way of cutting them at once.
// `has_matched` says whether each ban would rule the word out if it ended here.
pub type Reading {
  has_begun: Bool,
  syllables: List<Progress>,
  bans: List<Progress>,
  has_matched: List<Bool>,
}

pub fn Reading.new(proto: Proto) -> Reading {
  claim every word: AnyWord { result.describes(proto, word.sounds, 0) }

  Reading {
    has_begun: false,
    syllables: proto.syllables.map(syllable => syllable.no_progress()),
    bans: proto.bans.map(ban => ban.pattern.no_progress()),
    has_matched: List.filled(proto.bans.size, false),
  }
}

// `sound` may be none, for any sound that the description doesn't name.
pub fn Reading.after(self, proto: Proto, sound: Sound?) -> Reading {
  claim every word: AnyWord, at: Position {
    if @describes(proto, word.sounds, at.index) and proto.is_next(sound, word.sounds, at.index) {
      result.describes(proto, word.sounds, at.index + 1)
    }
  } by {
    reading_one_more(self, proto, sound, result, word.sounds, at.index)
  }

  follows_syllable = @ends_inner_syllable(proto)
  syllables = List.filled_by(proto.syllables.size, index => {
    pattern = proto.syllables[index]
    may_start = not @has_begun or (follows_syllable and not pattern.starts_word)
    pattern.progress_after(@syllables[index], sound, may_start)
  })

  bans = List.filled_by(proto.bans.size, index => {
    pattern = proto.bans[index].pattern
    pattern.progress_after(@bans[index], sound, may_start: not (@has_begun and pattern.starts_word))
  })

  has_matched = List.filled_by(proto.bans.size, index => {
    is_complete(bans[index]) or (@has_matched[index] and not proto.bans[index].pattern.ends_word)
  })

  Reading { has_begun: true, syllables, bans, has_matched }
}

// Whether the sounds divide into syllables that another may follow.
fn Reading.ends_inner_syllable(self, proto: Proto) -> Bool {
  claim result == @has_inner_end(proto)

  for index, syllable in proto.syllables {
    if not syllable.ends_word and is_complete(@syllables[index]) { return true }
  }

  false
}

// Whether the word fits if it ends here.
pub fn Reading.fits(self, proto: Proto) -> Bool {
  claim every word: AnyWord {
    if @describes(proto, word.sounds, word.sounds.size) { result == proto.allows(word.sounds) }
  }

  (proto.syllables.is_empty() or @syllables.any(is_complete)) and not @has_matched.has(true)
}

// Whether it's already plain that no word which begins this way can fit.
pub fn Reading.is_hopeless(self, proto: Proto) -> Bool {
  claim every word: AnyWord, at: Position {
    if result and @describes(proto, word.sounds, at.index) { not proto.allows(word.sounds) }
  } by {
    if proto.allows(word.sounds) {
      fitting_word_stays_hopeful(self, proto, word.sounds, at.index)
    }
  }

  for index, ban in proto.bans {
    if @has_matched[index] and not ban.pattern.ends_word { return true }
  }

  @has_begun
    and not proto.syllables.is_empty()
    and not @syllables.any(progress => progress.has(true))
}

// ## What a description means

// Whether the word fits.
pub spec fn Proto.allows(self, word: [Sound]) -> Bool {
  (@syllables.is_empty() or divides_up_to(@syllables, word, word.size))
    and every ban in @bans { not ban.pattern.occurs_in(word) }
}

// With no description, any word will do.
pub spec fn is_allowed(proto: Proto?, word: [Sound]) -> Bool {
  if proto is some(described) { described.allows(word) } else { true }
}

// Whether the sounds before `end` can be cut into one or more syllables.
spec fn divides_up_to(syllables: [Pattern], word: [Sound], end: Int) -> Bool {
  decreases end

  any start in 0..end {
    (any syllable in syllables { syllable.matches(word, start, end) })
      and (start == 0 or divides_up_to(syllables, word, start))
  }
}

spec fn Pattern.occurs_in(self, word: [Sound]) -> Bool {
  any end in 0..=word.size {
    any start in 0..end { @matches(word, start, end) }
  }
}

spec fn Pattern.matches(self, word: [Sound], start: Int, end: Int) -> Bool {
  0 <= start < end <= word.size
    and (start == 0 or not @starts_word)
    and (end == word.size or not @ends_word)
    and ends_with(word[start..end], @slots, touches_edge: true)
}

// Whether the verdict is true of the word, and no verdict that comes before it is.
pub spec fn Proto.is_first_reason(self, verdict: Verdict, word: [Sound]) -> Bool {
  if word.find_where(sound => @is_foreign(sound)) is some(at) {
    return verdict is :no_syllable_has(sound) and sound == word[at]
  }

  if @bans.find_where(ban => ban.pattern.occurs_in(word)) is some(at) {
    return verdict is :ruled_out(line_number) and line_number == @bans[at].line_number
  }

  if @allows(word) { verdict is :fits } else { verdict is :undivided }
}

spec fn Proto.is_foreign(self, sound: Sound) -> Bool {
  @syllables.size > 0 and every syllable in @syllables {
    every slot in syllable.slots { not slot.sounds.has(sound) }
  }
}
