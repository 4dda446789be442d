// Reads a file of rules, or a description of a proto-language. README.md describes the notation.
import printf
import scan { Scanner }
import unicode
import ./proto { Ban, Pattern, Proto }
import ./replacement { Item, Members, Term, pieces_of }
import ./rule { Context, Environment, Rule, Slot }
import ./spelling

pub data Mistake { line_number: Int, line: Text, offset: Size, message: Text }

// The line, with a caret below the mistake.
pub fn Mistake.excerpt(self) -> Text {
  line = @line.replace("\t", " ")
  indent = " ".repeat(unicode.display_width(line[..@offset]))
  "  {printf.replace_control_chars(unicode.nfc(line))}\n  {indent}^"
}

type Classes = Map<Text, Members>

const digits = ascii_set("0123456789")

pub fn parse(text: Str) -> List<Rule> {
  var rules = List<Rule>(), classes = Classes()
  read_lines(text, (edit scanner, _) => {
    if scanner.rest.contains("=") {
      define_class(edit scanner, edit classes)
    } else {
      rules.push(read_rule(edit scanner, classes))
    }
  })

  rules
}

// Returns none if it has no `syllable:` or `never:` line, and so describes nothing.
pub fn parse_proto(text: Str) -> Proto? {
  var syllables = List<Pattern>(), bans = List<Ban>(), classes = Classes()
  read_lines(text, (edit scanner, line_number) => {
    if scanner.eat("syllable:") {
      syllables.push(read_pattern(edit scanner, classes))
    } else if scanner.eat("never:") {
      bans.push(Ban { pattern: read_pattern(edit scanner, classes), line_number })
    } else if scanner.rest.contains("=") {
      define_class(edit scanner, edit classes)
    } else {
      fail scanner.error("expected a class, or a line that begins with syllable: or never:")
    }
  })

  if syllables.is_empty() and bans.is_empty() { none } else { Proto { syllables, bans } }
}

// Passes on each line that isn't blank, without its comment, and with its number.
fn read_lines(text: Str, read_line: fn(edit Scanner, Int) fails scan.ParseError) {
  normalized = unicode.nfd(text.trim_prefix("\u{feff}")).replace("\r\n", "\n")
  for index, line in unicode.split_where(normalized, is_line_break) {
    var scanner = scan.new(line.cut_text("//").0)
    if scanner.skip_to_token() is none { continue }
    {
      refuse_other_notations(scanner)
      read_line(edit scanner, index + 1)
    } catch e {
      fail Mistake { line_number: index + 1, line, offset: e.offset, message: e.message }
    }
  }
}

// An editor may show a new line after any of these, so each has to end a comment.
fn is_line_break(c: Char) -> Bool {
  c is '\n' | '\r' | '\u{b}' | '\u{c}' | '\u{85}' | '\u{2028}' | '\u{2029}'
}

// Features and wildcards would be read as sounds, and so would never match.
fn refuse_other_notations(take scanner: Scanner) {
  var is_in_brackets = false, follows_set = false
  while scanner.peek() is some(c) {
    if ["[+", "[-", "[−", "[±"].any(start => scanner.rest.starts_with(start)) {
      fail scanner.error("a feature isn't understood. Use a class, as in Voiced = b d g")
    }

    if scanner.rest.starts_with("..") or c == '…' or (follows_set and c is '+' | '?') {
      fail scanner.error("a wildcard isn't understood. Write each optional sound, as in C (C) (C)")
    }

    if c is '[' | ']' { is_in_brackets = c == '[' }
    is_class = not is_in_brackets and read_class_name(edit scanner) is not none
    if not is_class { _ = scanner.next() }
    follows_set = is_class or c is '}' | ')'
  }
}

// Whether the line has ended, or one of these tokens is next.
fn stops_at(edit scanner: Scanner, tokens: [Str]) -> Bool {
  scanner.skip_to_token() is none or tokens.any(token => scanner.rest.starts_with(token))
}

// Reads a class's name as it was typed, if one is next. It has only one capital, so that CV is two
// classes.
fn read_class_name(edit scanner: Scanner) -> Text? {
  if scanner.peek() is not some('A'..='Z') { return none }
  start = scanner.offset()
  _ = scanner.next()
  _ = scanner.eat_chars_while(c => spelling.is_small_letter(c) or c is '0'..='9')
  scanner.text_since(start)
}

fn define_class(edit scanner: Scanner, edit classes: Classes) {
  name = read_class_name(edit scanner)
    else fail scanner.error("a class's name begins with a capital from A to Z")
  if not scanner.eat_token("=") {
    fail scanner.error("expected = after the class's name, which has only one capital")
  }

  members = read_members(edit scanner, classes)
  scanner.expect_end()
  classes[spelling.name_of(name)] = members
}

fn read_term(edit scanner: Scanner, classes: Classes) -> Term {
  _ = scanner.skip_to_token()
  offset = scanner.offset()
  if not scanner.eat("\{") { return read_named(edit scanner, classes) }
  members = read_members(edit scanner, classes)
  scanner.expect_token("}")
  Term { members, written: :braces, offset }
}

// Reads one sound, or the name of a class.
fn read_named(edit scanner: Scanner, classes: Classes) -> Term {
  _ = scanner.skip_to_token()
  offset = scanner.offset()
  name = read_class_name(edit scanner)
    else return Term { members: [spelling.read_sound(edit scanner)], written: :sound, offset }
  members = classes.get(spelling.name_of(name))
    else fail scanner.error_at(offset, "no class {name} is defined above this line")
  Term { members, written: :class(name), offset }
}

fn read_members(edit scanner: Scanner, classes: Classes) -> Members {
  var members = Members(), has_class = false
  loop {
    member = read_named(edit scanner, classes)
    if member.written is :class(_) { has_class = true }
    members += member.members
    end = scanner.offset()
    if stops_at(edit scanner, ["}"]) { return members }
    is_separated = scanner.eat(",") or scanner.offset() > end
    if has_class { refuse_subtraction(scanner) }

    // Otherwise a diphthong such as ai would silently become two members.
    if not is_separated {
      fail scanner.error("put a space between two sounds, or brackets around one, as in [ai]")
    }
  }
}

// In C - N the dash would be one more member, and N's sounds would be put in.
fn refuse_subtraction(take scanner: Scanner) {
  _ = scanner.skip_to_token()
  if scanner.peek() is not some('-' | '–' | '—' | '−') { return }
  start = scanner.offset()
  is_bare = spelling.read_sound(edit scanner).char_count() == 1
  if is_bare and not stops_at(edit scanner, ["}"]) {
    fail scanner.error_at(start, "can't subtract sounds from a class. List the ones that you want")
  }
}

const arrows: [Str] = [">", "->", "→"]

// These can be sounds, but people also draw arrows with them, as in --> and ~>.
fn is_stroke(c: Char) -> Bool {
  unicode.category(c) is :dash_punctuation | :math_symbol or c == '⁓'
}

fn read_target(edit scanner: Scanner, classes: Classes) -> List<Term> {
  if spelling.eat_nothing(edit scanner) { return [] }

  var target = List<Term>()
  while not stops_at(edit scanner, arrows) {
    start = scanner.offset()
    target.push(read_term(edit scanner, classes))
    touches_arrow = arrows.any(arrow => scanner.rest.starts_with(arrow))
    if touches_arrow and scanner.text_since(start).chars.all(is_stroke) {
      fail scanner.error_at(start, "write the arrow as >, -> or →, or put a space after this sound")
    }
  }

  if target.is_empty() {
    fail scanner.error("expected the sounds to change, or 0 to insert")
  }

  target
}

fn read_rule(edit scanner: Scanner, classes: Classes) -> Rule {
  target = read_target(edit scanner, classes)
  if not arrows.any(arrow => scanner.eat_token(arrow)) { fail scanner.error("expected >") }
  items = read_replacement(edit scanner, classes, target)
  replacement = pieces_of(items, target) catch e { fail scanner.error_at(e.offset, e.message) }

  // allow(slow-guard): it's checked once for each rule, and the compiler's proof relies on it.
  Rule {
    target: target.map(term => Slot { sounds: Set.of(term.members) }),
    replacement,
    environments: read_environments(edit scanner, classes),
  }
}

fn read_replacement(edit scanner: Scanner, classes: Classes, target: [Term]) -> List<Item> {
  if stops_at(edit scanner, ["/"]) {
    fail scanner.error("expected the new sounds, or 0 to delete")
  }

  if spelling.eat_nothing(edit scanner) { return [] }

  var items = List<Item>()
  while not stops_at(edit scanner, ["/"]) {
    if scanner.peek_byte() is some('0'..='9') {
      items.push(:position(read_position(edit scanner, target)))
      continue
    }

    items.push(:term(read_term(edit scanner, classes)))

    // Otherwise a1, for a with a tone, would silently become a and the target's first sound.
    if scanner.peek_byte() is some('0'..='9') {
      fail scanner.error("put a space before a position, or brackets around a name, as in [h2]")
    }
  }

  items
}

// Reads a number, which repeats the sound that matched at that position of the target.
fn read_position(edit scanner: Scanner, target: [Term]) -> Size {
  start = scanner.offset()
  written = scanner.eat_while(digits)
  if written.to_int() is some(number) and 1 <= number <= target.size { return number - 1 }
  fail scanner.error_at(start, "there's no sound number {written} before the >")
}

fn read_environments(edit scanner: Scanner, classes: Classes) -> List<Environment> {
  if scanner.skip_to_token() is none { return [Environment {}] }
  scanner.expect_token("/")
  var environments: List<Environment> = [read_environment(edit scanner, classes)]
  while scanner.eat_token(",") { environments.push(read_environment(edit scanner, classes)) }
  scanner.expect_end()
  environments
}

fn read_environment(edit scanner: Scanner, classes: Classes) -> Environment {
  starts_word = scanner.eat_token("#")
  before = read_slots(edit scanner, classes)
  scanner.expect_token("_")
  scanner.skip_while("_")
  after = read_slots(edit scanner, classes)
  ends_word = scanner.eat_token("#")
  Environment {
    before: Context { slots: before, touches_edge: starts_word },
    after: Context { slots: after, touches_edge: ends_word },
  }
}

fn read_slots(edit scanner: Scanner, classes: Classes) -> List<Slot> {
  var slots = List<Slot>()
  while not stops_at(edit scanner, ["_", "#", ","]) {
    is_optional = scanner.eat("(")
    slots.push(Slot { sounds: Set.of(read_term(edit scanner, classes).members), is_optional })
    if is_optional { scanner.expect_token(")") }
  }

  slots
}

fn read_pattern(edit scanner: Scanner, classes: Classes) -> Pattern {
  _ = scanner.skip_to_token()
  start = scanner.offset()
  starts_word = scanner.eat("#")
  slots = read_slots(edit scanner, classes)
  end = scanner.offset()
  ends_word = scanner.eat("#")
  if ends_word and scanner.skip_to_token() is not none {
    fail scanner.error_at(end, "# can only stand before the first sound or after the last")
  }

  scanner.expect_end()
  if slots.all(slot => slot.is_optional) {
    fail scanner.error_at(start, "expected at least one sound that isn't optional")
  }

  Pattern { slots, starts_word, ends_word }
}
