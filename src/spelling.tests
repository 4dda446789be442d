fn split(text: Str) -> Text {
  parse_word(text).join(" ") catch e { e.message }
}

test "a letter and its diacritics are one sound" {
  expect split("pater") == "p a t e r"
  expect split("kʷiːs") == "kʷ iː s"
  expect split("ph₂tḗr") == "p h₂ t ḗ r"
  expect split("gʷʰn̥") == "gʷʰ n̥"
}

test "a tie bar or brackets join letters" {
  expect split("at͡ʃʰa") == "a t͡ʃʰ a"
  expect split("[ch]a[H2][t]") == "ch a H2 t"
}

expect split("aˈpa.ta") == "a ˈ p a . t a"

test "an accent is the same however it's encoded" {
  expect parse_word("e\u{301}") == parse_word("\u{e9}")
  expect parse_word("[e\u{301}i]") == parse_word("[\u{e9}i]")
}

test "ɡ is g, wherever it stands in a name" {
  expect split("ɡaɡʷŋ͡ɡɡ͡b[ɡh][aɡɡ][ɡ]") == "g a gʷ ŋ͡g g͡b gh agg g"
  expect split("ɡ\u{301}[ɡ\u{30c}]") == "\u{1f5} \u{1e7}"
}

test "ɡ is g with any character after it, and no other character becomes g" {
  set_time_limit(120s)
  for code in 0..=0x1ffff {
    c = Char.of(u32(code)) else continue
    expect split("ɡ{c}") == split("g{c}") and split("[ɡ{c}]") == split("[g{c}]")
    expect name_of("ɡ{c}") == name_of("g{c}")
    word = parse_word("[{c}]") catch _ { continue }
    if c != 'ɡ' { expect word == [unicode.nfc("{c}")] }
  }
}

test "the empty word is typed as 0, ∅, Ø or nothing, and printed as ∅" {
  expect parse_word(each("", "0", "∅", "Ø")).is_empty()
  expect spell([]) == "∅"
}

test "what isn't a sound is refused" {
  expect split("Roma") == "expected a sound, but found the capital R"
  expect split("*pater") == "expected a sound, but found '*'"
  expect split("a b") == "expected a sound, but found a space"
  expect split("a\u{200b}") == "expected a sound, but found U+200B"
  expect split("a\u{fe0f}") == "expected a sound, but found U+FE0F"
  expect split("a\u{34f}\u{301}") == "expected a sound, but found U+034F"
  expect split("ʰa") == "expected a sound, but found 'ʰ'"
  expect split("t\u{361}") == "expected a sound"
  expect split("[]") == "expected a sound's name after ["
  expect split("[ch") == "expected ] after the sound's name"
}

test "a blank that isn't the ordinary space is named by its code" {
  for code in 0..=0xffff {
    c = Char.of(u32(code)) else continue
    if c.is_space() and c != ' ' {
      found = unicode.nfd("{c}").char_list()[0]
      expect split("a{c}").ends_with("found U+{Int(found).hex(4).upper_ascii()}")
    }
  }
}

test "no name can have the punctuation of rules" {
  for c in `>→/_#=,∅Ø(){}[]*;!$|`.chars {
    expect not is_name("a{c}")
    expect parse_word("a{c}") fails _
    expect parse_word("[a{c}]") fails _
  }
}

expect spell(["t", "s", "ts", "t͡s", "ʰ"]) == "ts[ts]t͡s[ʰ]"

// Names that could run into their neighbors, or be taken for something else.
const awkward_names: List<Text> = [
  "t",
  "s",
  "ts",
  "t͡s",
  "t\u{361}",
  "ʰ",
  "\u{301}",
  "é",
  "É",
  "0",
  "V",
  "ˈ",
  "\u{1100}",
  "\u{1161}",
  "\u{ac00}",
  "≠",
  "ɡ",
]

test "a printed word reads back as the same sounds" {
  word: Word = [each(awkward_names), each(awkward_names)]
  if word.all(sound => is_name(sound)) { expect parse_word(spell(word)) == word }
}

test "any valid names read back" (names: List<Text>) {
  word = names.filter(name => is_name(name))
  expect parse_word(spell(word)) == word
}

// A machine file can only hold valid names, so any other would compile to a file that's refused.
test "whatever character is typed, its sounds have valid names, and read back" {
  set_time_limit(120s)
  for code in 0..=0x10ffff {
    c = Char.of(u32(code)) else continue
    for text in ["{c}", "a{c}", "[{c}]"] {
      word = parse_word(text) catch _ { continue }
      expect word.all(sound => is_name(sound))

      // Normalizing would move any other accent in front of this one.
      longer = word + word + ["a\u{345}"] + word
      expect parse_word(spell(longer)) == longer
    }
  }
}
