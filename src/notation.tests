import random
import ./helpers { machine_for, run_all }
import ./model { History }
import ./spelling { Sound }

fn slot(sounds: List<Sound>) -> Slot { Slot { sounds: Set.of(sounds) } }

// Returns the mistake's line number, the rest of the line from where it is, and its message.
fn mistake_of(read: fn() fails Mistake) -> Text {
  read() catch e { return "{e.line_number}|{e.line[e.offset..]}|{e.message}" }
  "no mistake"
}

fn mistake(text: Str) -> Text {
  mistake_of(() => { _ = parse(text) })
}

fn proto_mistake(text: Str) -> Text {
  mistake_of(() => { _ = parse_proto(text) })
}

test "p becomes b between vowels" {
  vowel = Context { slots: [slot(["a", "i"])] }
  expected = Rule {
    target: [slot(["p"])],
    replacement: [:fixed("b")],
    environments: [Environment { before: vowel, after: vowel }],
  }

  expect parse("V = a i\np > b / V _ V") == [expected]
  expect parse("\u{feff}// Lenition\r\n\r\nV = a, i // vowels\r\np->b/V_V\r\n") == [expected]
  expect parse(`  p → b / {a i}___{a, i}`) == [expected]
  expect expected.sounds().keys() == ["p", "b", "a", "i"]
}

test "a rule is read with its edges, its optional sounds and each of its environments" {
  optional = Slot { ..slot(["s"]), is_optional: true }
  expect parse("0 > e / # (s) _ t, _ #")[0].environments == [
    Environment {
      before: Context { slots: [optional], touches_edge: true },
      after: Context { slots: [slot(["t"])] },
    },
    Environment { after: Context { touches_edge: true } },
  ]
}

test "sets pair off in order, and a number repeats a matched sound" {
  expect parse(`s {p t} {a i} > {b d} {e e} 1`)[0].replacement == [
    :mapped(1, Map.of_pairs([("p", "b"), ("t", "d")])),
    :mapped(2, Map.of_pairs([("a", "e"), ("i", "e")])),
    :mapped(0, Map.of_pairs([("s", "s")])),
  ]
}

test "where the sides have different numbers of sets, a set replaces the one of its size" {
  mapping = Map<Sound, Sound>.of_pairs([("a", "i"), ("e", "o")])
  expect parse(`{p t k} {a e} > b {i o}`)[0].replacement == [:fixed("b"), :mapped(1, mapping)]
  expect parse("C = p t\nC > C C") == parse("C = p t\nC > 1 1")
}

test "a class that's defined again changes only the rules below it" {
  expect parse("V = a\nV > 0\nV = V i\nV > 0") == parse("a > 0\n\{a i} > 0")
}

test "a mistake says where it is" {
  expect mistake("\np > b / V _") == "2|V _|no class V is defined above this line"
  expect mistake("p > b ; voicing") == "1|; voicing|expected a sound, but found ';'"
  expect mistake("p > b / _ $") == "1|$|expected a sound, but found '$'"
  expect mistake("p b") == "1||expected >"
  expect mistake("> b") == "1|> b|expected the sounds to change, or 0 to insert"
  expect mistake("p > / _") == "1|/ _|expected the new sounds, or 0 to delete"
  expect mistake("p > b / a") == "1||expected `_`"
  expect mistake("p > b / _ # a") == "1|a|expected the end"
  expect mistake("p > 2") == "1|2|there's no sound number 2 before the >"
  expect mistake("v = a") == "1|v = a|a class's name begins with a capital from A to Z"
  expect mistake("VV = a")
    == "1|V = a|expected = after the class's name, which has only one capital"
  expect mistake("V = ai")
    == "1|i|put a space between two sounds, or brackets around one, as in [ai]"
  expect mistake(`{} > a`) == "1|} > a|expected a sound, but found '}'"
  expect mistake(`p > {b d}`) == `1|{b d}|there's no set of 2 sounds for this one to replace`
  expect mistake(`{p t} {a e} > b {i o}`)
    == `1|{i o}|this could replace more than one of the sets before the >`
  expect mistake(`{p t k} > {b d}`) == `1|{b d}|a set of 2 sounds can't replace a set of 3`
  expect mistake(`{p p} > {b d}`) == `1|{b d}|p can't become both b and d`
}

test "a dash that's joined to the arrow isn't taken for a sound" {
  advice = "write the arrow as >, -> or →, or put a space after this sound"
  expect mistake("p --> b") == "1|--> b|{advice}"
  expect mistake("p —> b") == "1|—> b|{advice}"
  expect parse("p - -> b")[0].target == [slot(["p"]), slot(["-"])]
  expect parse("[~]>0") == parse("~ > 0")
}

test "however its arrow is drawn, a rule means the same or is refused" {
  ranges = unicode.property_ranges("Dash") else panic("Unicode has this property")
  var strokes: List<Text> = ["", "<", "~", "="]
  for range in ranges.chunks(2) {
    for code in range[0]..=range[1] {
      stroke = Char.of(u32(code)) else panic("a dash is a character")
      strokes.push("{stroke}")
    }
  }

  (gap, head) = (each("", " "), each(">", "→"))
  for first in strokes {
    for second in strokes {
      rules = parse("p{gap}{first}{second}{head}{gap}b") catch _ { continue }
      expect rules == parse("p > b")
    }
  }
}

test "a comment doesn't swallow the rules below it" {
  expect parse("// Lenition\rp > b\r") == parse("p > b")
  expect parse("a > e // raising\u{2028}p > b") == parse("a > e\np > b")
}

// The mandatory breaks of Unicode's line breaking algorithm (UAX #14).
const line_ends: [Str] = ["\n", "\r\n", "\r", "\u{b}", "\u{c}", "\u{85}", "\u{2028}", "\u{2029}"]

test "comments and line ends change neither the rules nor the line numbers" (
  history: History,
  seed: u32,
) {
  plain = model.rules_file(history)
  var rng = random.new(seed), dressed = ""
  for line in plain.lines() {
    comment = if rng.chance(0.5) { "// V = a > b" } else { "" }
    dressed.add("{line}{comment}{line_ends[rng.below(line_ends.size)]}")
  }

  expect parse(dressed) == parse(plain)
  expect mistake("{dressed}p b") == "{plain.lines().size + 1}||expected >"
}

test "a tone number isn't taken for a position" {
  expect mistake("a > a1 / _ ʔ")
    == "1|1 / _ ʔ|put a space before a position, or brackets around a name, as in [h2]"
  expect parse("a > [a1]")[0].replacement == [:fixed("a1")]
  expect parse("a>1a 1")[0].replacement.size == 3
}

test "wherever it stands, a name with a digit needs brackets" {
  name = each("a", "h", "aː", "t͡s") + each("0", "1", "2", "3", "01", "55")
  rule = each(
    "@ > a",
    "a @ > a",
    "p t k > @",
    "p t k > @ a",
    "p t k > 1 @ / _ a",
    `{p t} k s > {@ b}`,
    "p > b / @ _",
    "p > b / _ (@)",
    "V = a @\nV > 0",
  )

  expect parse(rule.replace("@", "[{name}]"))[0].sounds().has(name)
  expect parse(rule.replace("@", name)) fails _
}

expect mistake("p\u{a0}> b") == "1|\u{a0}> b|expected a sound, but found U+00A0"

const swap_advice = "to reorder sounds, write their positions, as in V C > 2 1"

test "a swap that's written with classes is refused" {
  classes = "V = a e i o u\nC = p t k s n\n"
  expect mistake("{classes}V C > C V / _ #") == "3|C V / _ #|{swap_advice}"
  expect mistake("{classes}C V C > C C V") == "3|C V|{swap_advice}"
  expect mistake("{classes}V C \{r} > C V r") == "3|C V r|{swap_advice}"
}

// Their sizes are alike and unlike, and two differ only in the order of their sounds.
const some_sets: [Str] = ["a e", "e a", "p t", "p t k", "n"]

fn written_set(index: Int, as_class: Bool) -> Text {
  if as_class { "K{index}" } else { "\{{some_sets[index]}}" }
}

test "sets that come back after the arrow keep their sounds, or the rule is refused" (seed: u32) {
  var rng = random.new(seed), classes = ""
  for index, members in some_sets { classes.add("K{index} = {members}\n") }

  for _ in 0..20 {
    count = rng.between(1, 4)
    before = List.filled_by(count, _ => rng.below(some_sets.size))
    var after = copy before
    rng.shuffle(edit after)
    gap = if rng.chance(0.5) { " " } else { " s " }
    target = before.map(index => written_set(index, rng.chance(0.5))).join(gap)
    replacement = after.map(index => written_set(index, rng.chance(0.5))).join(gap)
    rules = "{classes}{target} > {replacement}"
    if after == before {
      word = before.map(index => some_sets[index].last_bytes(1)).join(gap.trim())
      expect run_all(machine_for(rules), word) == word
    } else {
      expect mistake(rules).ends_with(swap_advice)
    }
  }
}

fn twin_advice(new: Str, replaced: Str) -> Text {
  "{new} would replace each sound of {replaced} with itself: {swap_advice}"
}

test "numbered classes aren't taken for positions" {
  classes = "C = p t k s\nC1 = C\nC2 = C\n"
  expect mistake("{classes}C1 C2 > C2 C1") == "4|C2 C1|{twin_advice("C2", "C1")}"
  expect mistake("{classes}C1 C2 > C2 C2") == "4|C2 C2|{twin_advice("C2", "C1")}"
  expect mistake("{classes}C1 > a C2 C1") == "4|C2 C1|{twin_advice("C2", "C1")}"
  expect run_all(machine_for("{classes}C1 C2 > 2 1"), "aska") == "aksa"
  expect run_all(machine_for("{classes}C1 a > C1 e"), "aska") == "aske"
}

// Each of the sets has two names, such as K0 and L0, and can be written in braces.
data WrittenSet { index: Int, letter: Str }

fn WrittenSet.text(self) -> Text {
  if @letter.is_empty() { written_set(@index, false) } else { "{@letter}{@index}" }
}

test "a class that replaces the same sounds has the same name, or the rule is refused" (seed: u32) {
  var rng = random.new(seed), classes = ""
  for index, members in some_sets { classes.add("K{index} = {members}\nL{index} = K{index}\n") }

  letters = ["K", "L", ""]
  for _ in 0..20 {
    before = List.filled_by(rng.between(1, 3), _ => {
      WrittenSet { index: rng.below(some_sets.size), letter: letters[rng.below(3)] }
    })

    after = before.map(set => WrittenSet { ..set, letter: letters[rng.below(3)] })
    target = before.map(set => set.text()).join(" ")
    rules = "{classes}{target} > a {after.map(set => set.text()).join(" ")}"
    advice = List
      .filled_by(before.size, at => at)
      .filter(at => [before[at].letter, after[at].letter].sorted() == ["K", "L"])
      .map(at => twin_advice(after[at].text(), before[at].text()))

    if advice.is_empty() {
      word = before.map(set => some_sets[set.index].last_bytes(1)).join("")
      expect run_all(machine_for(rules), word) == "a{word}"
    } else {
      expect advice.any(message => mistake(rules).ends_with(message))
    }
  }
}

test "a class may replace one whose sounds are in another order, or stand beside its like" {
  classes = "C1 = p t\nC2 = p t\nD = t p\nVg = a e\n"
  expect run_all(machine_for("{classes}C1 > D"), "pt") == "tp"
  expect run_all(machine_for("{classes}C1 C2 > C1 a C2"), "pt") == "pat"
  expect run_all(machine_for("{classes}C1 D > C1 C2 / C2 _"), "tpt") == "tpp"
  expect run_all(machine_for("{classes}Vg p > Vɡ t"), "ep") == "et"
}

test "of several faults in a replacement, a swap is reported first, and then a set of one" {
  classes = "C1 = p t\nC2 = C1\nN1 = n\nN2 = n\n"
  expect mistake("{classes}C1 N1 > N2 C2") == "5|N2 C2|{swap_advice}"
  expect mistake("{classes}C1 N1 > C2 N2") == "5|N2|{twin_advice("N2", "N1")}"
  expect mistake("{classes}C1 C1 > \{a e i} C2")
    == `5|{a e i} C2|a set of 3 sounds can't replace a set of 2`
}

test "sets that aren't just reordered still pair off" {
  classes = "Voiced = b d\nVoiceless = p t\n"
  expect run_all(machine_for("{classes}Voiced Voiceless > Voiceless Voiceless"), "abta") == "apta"
  expect run_all(machine_for(`{a e} {p t} > {t p} {a e}`), "ap") == "ta"
  expect run_all(machine_for(`{a e} {p t} {p t} > {p t} {a e} {a e}`), "apt") == "pae"
  expect run_all(machine_for(`{a e} r > r {a e}`), "er") == "re"
  expect run_all(machine_for("a r > r a"), "ar") == "ra"
}

const feature_advice = "a feature isn't understood. Use a class, as in Voiced = b d g"
const wildcard_advice = "a wildcard isn't understood. Write each optional sound, as in C (C) (C)"

test "features and wildcards aren't taken for sounds" {
  expect mistake("V = a e\n[-voice] > [+voice] / V _ V")
    == "2|[-voice] > [+voice] / V _ V|{feature_advice}"
  expect mistake("C = p t k\na > e / _ C+ i") == "2|+ i|{wildcard_advice}"
  expect mistake("a > e / _ ... i") == "1|... i|{wildcard_advice}"
}

// Each place where a sound can stand, with @ for the sound.
const places: [Str] = [
  "@ > a",
  "a@ > a",
  "@>a",
  "a > @",
  "a > 1 @/ _ a",
  `{p @} > b`,
  `{p t} > {@,b}`,
  "a > e / @ _",
  "a > e / # @_ i",
  "a > e / _ i, _ (@) #",
  "V = a @\nV > 0",
  "V = @, a\nV > 0",
]

test "wherever it stands, a feature is refused" {
  feature = "[" + each("+", "-", "−", "±") + each("", "voice", " voice", "high, -back") + "]"
  rule = each(places).replace("@", feature)
  expect mistake(rule) == "1|{rule.lines()[0][rule.find('[') else 0..]}|{feature_advice}"
  expect mistake("{feature} = b d g").ends_with(feature_advice)
}

test "wherever it stands, a wildcard is refused" {
  repeated = ["C", "Stop2", `{p t}`, "(p)", "(C)"].flat_map(part => ["{part}+", "{part}?"])
  wildcard = each(repeated + ["..", "...", "....", "…", "[...]", "[a…]", "t\u{361}.."])
  rule = each(places).replace("@", wildcard)
  expect mistake("C = p t\nStop2 = p t\n{rule}").ends_with(wildcard_advice)
}

test "wherever it stands, a sign that isn't a feature or a wildcard is a sound" {
  name = each("+", "?", ".", "a+", "a-b", "C+", "C?", "a.b")
  rule = each(places).replace("@", if name.size == 1 { "{name} " } else { "[{name}]" })
  expect parse("{rule} // [+voice] C+ ...")[0].sounds().has(name)
}

test "boundaries and glottal stops still match" {
  classes = "V = a e i o\nC = p t\n"
  expect run_all(machine_for("{classes}a > e / _ C + i"), "at+i ati") == "et+i ati"
  expect run_all(machine_for("{classes}t > d / V._V, V.C_"), "a.ta a.pt ata") == "a.da a.pd ata"
  expect run_all(machine_for("a+i > e\n[ch]? > k\n. . > 0"), "pa+i [ch]? a..[+b]") == "pe k a[+b]"
}

const subtraction_advice = "can't subtract sounds from a class. List the ones that you want"

test "taking sounds out of a class is refused" {
  expect mistake("C = p t k m n\nN = m n\nOral = C - N\nOral > 0 / _ #")
    == "3|- N|{subtraction_advice}"
  expect mistake("C = p t h\n\{C - h} > 0") == "2|- h} > 0|{subtraction_advice}"
  expect proto_mistake("V = a i\nC = p t h\nsyllable: C V (\{C – h})")
    == "3|– h})|{subtraction_advice}"
}

const dashes: [Str] = ["-", "–", "—", "−"]

// Each place where a list of members can stand, with @ for the list.
const rule_lists: [Str] = ["K = @\nK > 0", `{@} > 0`, `a > e / _ ({@})`, `{@} > {@}`]
const proto_lists: [Str] = ["K = @\nnever: K", `syllable: {@} a`]

test "a list has just its members, unless a dash stands between a class and a member" (seed: u32) {
  var rng = random.new(seed)
  for _ in 0..20 {
    members = List.filled_by(rng.between(1, 5), _ => {
      if rng.chance(0.4) { dashes[rng.below(4)] } else { ["C", "h", "+", "-ʰ"][rng.below(4)] }
    })

    gap = [" ", ",", " , "][rng.below(3)]
    list = members.join(gap)
    spelled_out = list.replace("C", "p t")
    subtracts_at = List
      .filled_by(members.size - 1, at => at)
      .first_where(at => dashes.has(members[at]) and members[..at].has("C"))

    for place in rule_lists + proto_lists {
      is_proto = proto_lists.has(place)
      text = "C = p t\n{place.replace("@", list)}"
      if subtracts_at is some(at) {
        found = if is_proto { proto_mistake(text) } else { mistake(text) }
        expect found.starts_with("2|{members[at..].join(gap)}")
        expect found.ends_with(subtraction_advice)
      } else if is_proto {
        expect parse_proto(text) == parse_proto("\n{place.replace("@", spelled_out)}")
      } else {
        expect parse(text) == parse(place.replace("@", spelled_out))
      }
    }
  }
}

test "however it's spaced, a subtraction is called one" {
  dash = each(dashes)
  rest = each("", " ") + each("h", "C", `{p t}`)
  expect mistake("C = p t\nK = C{each("", " ", " a")}{dash}{rest}")
    == "2|{dash}{rest}|{subtraction_advice}"
}

test "a dash that doesn't subtract from a class is a sound" {
  classes = "C = p t\nEdge = + - .\n"
  expect run_all(machine_for("{classes}a > e / _ C - i"), "at-i ati") == "et-i ati"
  expect run_all(machine_for("{classes}h > 0 / \{C -} _, _ \{- C}"), "a-ha ahta aha")
    == "a-a ata aha"
  expect run_all(machine_for("{classes}\{C Edge [–] a} > 0"), "pa+i-u.–") == "iu"
}

// ## Descriptions of a proto-language

test "a description has syllables and bans, and every line counts toward a ban's number" {
  vowel = slot(["a", "é"])
  onset = Slot { ..slot(["p", "ch"]), is_optional: true }
  expected = Proto {
    syllables: [Pattern { slots: [onset, vowel] }, Pattern { slots: [vowel], starts_word: true }],
    bans: [Ban { pattern: Pattern { slots: [vowel, vowel], ends_word: true }, line_number: 6 }],
  }

  spaced = "// Latin\n\nV = a é\nsyllable: (\{p [ch]}) V\nsyllable: # V\nnever: V V #\n"
  tight = "\u{feff}\r\n\rV=a,e\u{301}\r\n\tsyllable:(\{p,[ch]})V // x = y\nsyllable:#V\nnever:VV# "
  expect parse_proto(each(spaced, tight)) == expected
}

test "a file with no syllable: or never: line describes nothing" {
  expect parse_proto(each("", "V = a i", "// never: a")) is none
}

test "a description's mistake says where it is" {
  for line in ["p > b", "never a", "never : a", "Never: a", "syllables: a", "a"] {
    expect proto_mistake("never: x\n  {line}")
      == "2|{line}|expected a class, or a line that begins with syllable: or never:"
  }

  for kind in ["syllable:", "never:"] {
    edge = "# can only stand before the first sound or after the last"
    expect proto_mistake("{kind} a # b") == "1|# b|{edge}"
    expect proto_mistake("{kind} (a) # b") == "1|# b|{edge}"
    expect proto_mistake("{kind} # # a") == "1|# a|{edge}"
    expect proto_mistake("{kind} a ##") == "1|##|{edge}"
    for sounds in ["", "#", "# #", "(a)", "# (a) (b) #"] {
      expect proto_mistake("{kind} {sounds}")
        == "1|{sounds}|expected at least one sound that isn't optional"
    }

    expect proto_mistake("{kind} a, b") == "1|, b|expected the end"
    expect proto_mistake("{kind} a _ b") == "1|_ b|expected the end"
    expect proto_mistake("{kind} a > b") == "1|> b|expected a sound, but found '>'"
    expect proto_mistake("{kind} a = b") == "1|= b|expected a sound, but found '='"
  }
}

test "a description refuses what an environment does, in the same words" {
  sounds = each("V", "C+", "(C)?", "a ... a", "[+voice]", `{ai}`, `{}`, "(a b)", "0", "a\u{200b}")
  refusal = mistake("C = p t\np > b / _ {sounds}")
  expect refusal != "no mistake"
  expect proto_mistake("C = p t\n{each("syllable:", "never:")} {sounds}") == refusal
}

// ## IPA ɡ and keyboard g

test "a class's name is the same with either g" {
  (defined, used) = (each("g", "ɡ"), each("g", "ɡ"))
  expect parse("Lon{defined} = aː\nLon{used} > a") == parse("aː > a")
  expect parse_proto("Lon{defined} = aː\nnever: Lon{used}") == parse_proto("\nnever: aː")
  expect mistake("V = a\nk > x / V{used} _")
    == "2|V{used} _|no class V{used} is defined above this line"
  expect mistake("Vg = a\nk > x / _ V{used}+") == "2|+|{wildcard_advice}"
}

test "wherever it stands, ɡ is read as g is" {
  rule = each(places).replace("@", each("g", "gʷ", "ŋ͡g", "[gh]", "g\u{301}"))
  expect parse(rule.replace("g", "ɡ")) == parse(rule)
}

test "writing both g and ɡ is like writing g twice" {
  expect parse("ɡ > g") == parse("g > g")
  expect parse(`{g ɡ} > k`) == parse(`{g g} > k`)
  expect mistake(`{g ɡ} > {k x}`) == mistake(`{g g} > {k x}`)
  expect mistake(`{g k} {a e} > {a e} {ɡ k}`).ends_with(swap_advice)
}

// Writes one of the two letters for each of the model's p's, and in each class's name.
fn with_either_g(text: Str, edit rng: random.Rng) -> Text {
  var typed = ""
  for c in text.replace("K", "Kp").chars {
    typed.push_char(if c != 'p' { c } else if rng.chance(0.5) { 'g' } else { 'ɡ' })
  }

  typed
}

test "any mix of g and ɡ means what g alone does" (seed: u32) {
  var rng = random.new(seed)
  rules = with_either_g(model.random_change(edit rng).written(), edit rng)
  expect parse(rules) == parse(rules.replace("ɡ", "g"))
  description = with_either_g(model.proto_file(model.random_description(edit rng)), edit rng)
  expect parse_proto(description) == parse_proto(description.replace("ɡ", "g"))
}
