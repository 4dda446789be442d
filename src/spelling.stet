// How sounds are written, in words and in rules alike.
//
// Splitting a word never depends on a machine's symbol table. If it did, the same text could be
// different sounds to a combined file and to its parts.
import scan { Scanner }
import unicode

// A sound's name, in NFC, with g for any ɡ, and without its brackets.
pub type Sound = Text
pub type Word = List<Sound>

// What a claim about every word ranges over. Unlike a Word, it has no limit on its size.
pub spec data AnyWord { sounds: List<Sound> }

// No sound's name may contain the punctuation of rules. That of other notations is reserved too, so
// that a rule which uses it is refused, and doesn't just fail to match.
fn is_reserved(c: Char) -> Bool { `>→/_#=,∅Ø(){}[]*;!$|`.chars.has(c) }

fn can_be_in_name(c: Char) -> Bool {
  unicode.is_printable(c) and not (c == ' ' or is_reserved(c) or unicode.is_default_ignorable(c))
}

// A diacritic belongs to the letter before it, as in kʷ, aː and h₂.
fn is_diacritic(c: Char) -> Bool {
  // Unicode classes the stress marks with ʷ and ː, but they stand before a syllable.
  if c is 'ˈ' | 'ˌ' { return false }

  is_mark = unicode.category(c) is :nonspacing_mark | :spacing_mark | :enclosing_mark
    | :modifier_letter | :modifier_symbol | :other_number

  // Some marks are invisible, such as the variation selectors.
  is_mark and can_be_in_name(c)
}

// Capitals are left for the names of classes, and digits for positions in a rule.
fn is_letter(c: Char) -> Bool {
  can_be_in_name(c) and not is_diacritic(c) and c is not 'A'..='Z' | '0'..='9'
}

fn ends_with_tie_bar(marks: Str) -> Bool {
  marks.ends_with("\u{361}") or marks.ends_with("\u{35c}")
}

// The IPA's ɡ, which looks like the keyboard's g and means the same.
const ipa_g = "\u{261}"

pub fn has_ipa_g(text: Str) -> Bool { text.contains(ipa_g) }

// From a to z, however the g is typed.
pub fn is_small_letter(c: Char) -> Bool { c is 'a'..='z' or ipa_g.chars.has(c) }

fn with_keyboard_g(text: Str) -> Text { text.replace(ipa_g, "g") }

// The one name for all the ways to type it. NFC comes last, since only g composes with accents.
pub fn name_of(typed: Str) -> Text { unicode.nfc(with_keyboard_g(typed)) }

pub fn is_name(name: Str) -> Bool { is_saved_name(name) and not has_ipa_g(name) }

// What a file's symbol table may hold. Older files have ɡ as a letter of its own.
pub fn is_saved_name(name: Str) -> Bool {
  // A character may decompose into a reserved one, as ≠ does.
  not name.is_empty() and unicode.nfd(name).chars.all(can_be_in_name) and unicode.nfc(name) == name
}

// Consumes the sign for no sounds at all, if it's next.
pub fn eat_nothing(edit scanner: Scanner) -> Bool {
  scanner.eat("∅") or scanner.eat("Ø") or scanner.eat("0")
}

pub fn read_sound(edit scanner: Scanner) -> Sound { name_of(read_name(edit scanner)) }

// Reads a letter with its diacritics, several that tie bars join, or any name in square brackets.
fn read_name(edit scanner: Scanner) -> Text {
  if scanner.eat("[") {
    name = scanner.eat_chars_while(can_be_in_name)
    if name.is_empty() { fail scanner.error("expected a sound's name after [") }
    if not scanner.eat("]") { fail scanner.error("expected ] after the sound's name") }
    return unicode.nfc(name)
  }

  start = scanner.offset()
  loop {
    letter = scanner.peek() else fail scanner.error("expected a sound")
    if not is_letter(letter) {
      fail scanner.error("expected a sound, but found {describe(letter)}")
    }

    _ = scanner.next()
    if not ends_with_tie_bar(scanner.eat_chars_while(is_diacritic)) { break }
  }

  // Most names are plain letters, which are in NFC already.
  name = scanner.text_since(start)
  if name.size == 1 { name } else { unicode.nfc(name) }
}

fn describe(c: Char) -> Text {
  if c is 'A'..='Z' {
    "the capital {c}"
  } else if can_be_in_name(c) or is_reserved(c) {
    "'{c}'"
  } else if c == ' ' {
    "a space"
  } else {
    "U+{Int(c).hex(4).upper_ascii()}"
  }
}

// It looks for ɡ once, and not in each sound, since every word that's printed is read back.
pub fn parse_word(text: Str) -> Word {
  if has_ipa_g(text) { read_names(with_keyboard_g(text)) } else { read_names(text) }
}

fn read_names(text: Str) -> List<Text> {
  decomposed = unicode.nfd(text)
  var scanner = scan.new(decomposed), word = Word()
  if eat_nothing(edit scanner) { scanner.expect_end() }
  while not scanner.is_at_end() { word.push(read_name(edit scanner)) }
  word
}

// Writes a sound so that it reads back as itself, with brackets only where it needs them.
pub fn spell_sound(sound: Str) -> Text {
  if is_one_sound_bare(sound) { sound } else { "[{sound}]" }
}

fn is_one_sound_bare(name: Str) -> Bool {
  // Most names are plain letters, and don't have to be parsed.
  if name.bytes.all(byte => byte is 'a'..='z') { return name.size == 1 }
  sounds = read_names(name) catch _ { return false }
  sounds.size == 1
}

// Whether a user who types this text gets these sounds.
pub fn reads_as(text: Str, word: [Sound]) -> Bool {
  typed = parse_word(text) catch _ { return false }
  typed == word
}

// The text is read back before it's given out. That it always reads back depends on Unicode's
// tables, and is tested on every character.
pub fn spell(word: [Sound]) -> Text {
  claim reads_as(result, word)

  text: Text = if word.is_empty() { "∅" } else { word.map(sound => spell_sound(sound)).join("") }
  if not reads_as(text, word) { panic("a word of valid names reads back as it was spelled") }
  text
}
