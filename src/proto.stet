// What words a proto-language could have had, with its classes already looked up.
import ./rule { Slot }

// A sequence of sounds, which # may tie to either edge of the word.
pub data Pattern { slots: List<Slot>, starts_word: Bool = false, ends_word: Bool = false }

// A `never:` line.
pub data Ban { pattern: Pattern, line_number: Int }

pub data Proto { syllables: List<Pattern> = [], bans: List<Ban> = [] }
