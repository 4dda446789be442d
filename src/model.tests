// Generated rules, and a slow, obvious way to apply them that shares nothing with the compiler.
import random { Rng }

// There are few sounds, so that rules often feed and block one another.
pub table Phone | spelled: Str {
  a             | "a"
  p             | "p"
  t             | "t"
  ts            | "[ts]"
}

pub type Phones = List<Phone> where it.size <= 4
pub type Notation = set | set_with_commas | class | class_of_classes

fn Notation.is_class(self) -> Bool { self is :class | :class_of_classes }

// One sound, or any of several.
pub data Choice { first: Phone, others: Phones, notation: Notation }
pub data Place { choice: Choice, is_optional: Bool }
pub type Places = List<Place> where it.size <= 4
pub data Side { places: Places, at_edge: Bool }
pub data Setting { before: Side, after: Side }
pub type Choices = List<Choice> where it.size <= 4
pub type Settings = List<Setting> where it.size <= 3

// What a change would like to write. `Change.outputs` adapts it to the target.
pub type Product = phone(Phone) | echo(pick: u8) | shift(pick: u8, images: [Phone; 4], Notation)
pub type Products = List<Product> where it.size <= 4
pub data Change { target: Choices, products: Products, settings: Settings }

// A position is one of the target's. A shift has an image for each of that position's members.
type Output =
  | phone(Phone)
  | echo(position: Int)
  | shift(position: Int, images: List<Phone>, Notation)

fn Choice.members(self) -> List<Phone> {
  var members: List<Phone> = [@first]
  for phone in @others { members.push_unique(phone) }
  members
}

fn Choice.accepts(self, sound: Str) -> Bool {
  sound == @first.name or @others.any(phone => sound == phone.name)
}

// Leaves out the products that have nothing in the target to refer to.
fn Change.outputs(self) -> List<Output> {
  sizes = @target.map(choice => choice.members().size)
  sets = List.filled_by(sizes.size, position => position).filter(position => sizes[position] > 1)
  told_by_size = sets.filter(position => sizes.count(size => size == sizes[position]) == 1)
  pairs_off = @products.count(product => product is :shift(..)) == sets.size

  var outputs = List<Output>(), shift_count = 0
  for product in @products {
    match product {
      :phone(phone) => outputs.push(:phone(phone))
      :echo(pick) => if sizes.size > 0 { outputs.push(:echo(Int(pick) % sizes.size)) }
      :shift(pick, images, notation) => if pairs_off or told_by_size.size > 0 {
        position = if pairs_off {
          sets[shift_count]
        } else {
          told_by_size[Int(pick) % told_by_size.size]
        }

        outputs.push(:shift(position, copy images[..sizes[position]], notation))
        shift_count += 1
      }
    }
  }

  if @is_swap(outputs) { outputs.filter(output => output is not :shift(..)) } else { outputs }
}

// Whether it would write the target's sets in another order, which the notation refuses.
fn Change.is_swap(self, outputs: [Output]) -> Bool {
  before = @target.map(choice => choice.members()).filter(set => set.size > 1)
  after =
    outputs.filter_map(output => if output is :shift(_, images, _) { some(images) } else { none })
  before != after
    and before.size == after.size
    and before.all(set => before.count(other => other == set) == after.count(other => other == set))
}

// ## Drawing large rules
// A test's generated parameters lean toward small ones. Here every size is as likely as another.

fn random_phone(edit rng: Rng) -> Phone { Phone.all[rng.below(Phone.all.size)] }

fn random_notation(edit rng: Rng) -> Notation { Notation.all[rng.below(Notation.all.size)] }

fn random_choice(edit rng: Rng) -> Choice {
  phones = rng.sample(Phone.all, rng.between(1, 4))
  Choice { first: phones[0], others: copy phones[1..], notation: random_notation(edit rng) }
}

fn random_side(edit rng: Rng) -> Side {
  count = rng.between(0, 4)
  places = List.filled_by(count, _ => {
    Place { choice: random_choice(edit rng), is_optional: rng.chance(0.5) }
  })

  Side { places, at_edge: rng.chance(0.25) }
}

fn random_product(edit rng: Rng) -> Product {
  pick = u8.wrap(rng.next())
  var images = [Phone.a; 4]
  for edit image in images { image = random_phone(edit rng) }
  match rng.below(3) {
    0 => :phone(images[0])
    1 => :echo(pick)
    else => :shift(pick, images, random_notation(edit rng))
  }
}

pub fn random_change(edit rng: Rng) -> Change {
  sizes = (rng.between(0, 4), rng.between(0, 4), rng.between(0, 3))
  Change {
    target: List.filled_by(sizes.0, _ => random_choice(edit rng)),
    products: List.filled_by(sizes.1, _ => random_product(edit rng)),
    settings: List.filled_by(sizes.2, _ => {
      Setting { before: random_side(edit rng), after: random_side(edit rng) }
    }),
  }
}

// Its settings draw on three sides each, which are alike next to the target.
pub fn random_harmony(edit rng: Rng) -> Change {
  near = copy random_side(edit rng).places.first_items(2)
  far = List.filled_by(3, _ => random_side(edit rng))
  befores = far.map(side => Side { ..side, places: side.places.first_items(2) + near })
  afters = far.map(side => Side { ..side, places: near + side.places.last_items(2) })
  Change {
    ..random_change(edit rng),
    settings: List.filled_by(3, _ => {
      Setting { before: befores[rng.below(3)], after: afters[rng.below(3)] }
    }),
  }
}

// ## Writing a rule

// The lines that define one rule's classes. Every rule uses the same names, and defines them anew.
type Classes { lines: List<Text> = [] }

fn Classes.define(edit self, members: [Text]) -> Text {
  name = "K{@lines.size}"
  @lines.push("{name} = {members.join(" ")}\n")
  name
}

fn Classes.write(edit self, phones: [Phone], notation: Notation) -> Text {
  members: List<Text> = phones.map(phone => "{phone.spelled}")
  match notation {
    :set => if members is [only] { only } else { "\{{members.join(" ")}}" }
    :set_with_commas => "\{{members.join(",")}}"
    :class => @define(members)
    :class_of_classes => {
      inner = @define(members.first_items(2))
      @define([inner] + members.last_items(max(members.size - 2, 0)))
    }
  }
}

fn Choice.written(self, edit classes: Classes) -> Text { classes.write(@members(), @notation) }

fn Side.written(self, edit classes: Classes) -> Text {
  places = @places.map(place => {
    choice = place.choice.written(edit classes)
    if place.is_optional { "({choice})" } else { choice }
  })

  places.join(" ")
}

fn Side.edge(self) -> Str {
  if @at_edge { "#" } else { "" }
}

fn or_nothing(parts: [Text]) -> Text {
  if parts.is_empty() { "0" } else { parts.join(" ") }
}

pub fn Change.written(self) -> Text {
  var classes = Classes {}
  target = @target.map(choice => choice.written(edit classes))
  outputs: List<Text> = @outputs().map(output => match output {
    :phone(phone) => "{phone.spelled}"
    :echo(position) => "{position + 1}"
    :shift(position, images, notation) => {
      // Each class has a new name, and mustn't replace another that has the same sounds.
      is_twin = images == @target[position].members() and @target[position].notation.is_class()
      classes.write(images, if is_twin and notation.is_class() { :set } else { notation })
    }
  })

  settings = @settings.map((Setting { before, after }) => {
    left = before.written(edit classes)
    right = after.written(edit classes)
    "{before.edge()} {left} _ {right} {after.edge()}"
  })

  change = "{classes.lines.join("")}{or_nothing(target)} > {or_nothing(outputs)}"
  if settings.is_empty() { change } else { "{change} / {settings.join(", ")}" }
}

// ## Applying it

fn begins_with(sounds: [Text], places: [Place], at_edge: Bool) -> Bool {
  place = places.first() else return sounds.is_empty() or not at_edge
  if place.is_optional and begins_with(sounds, places[1..], at_edge) { return true }
  sounds.size > 0
    and place.choice.accepts(sounds[0])
    and begins_with(sounds[1..], places[1..], at_edge)
}

fn Change.applies_at(self, word: [Text], at: Int) -> Bool {
  end = at + @target.size
  if end > word.size { return false }
  for offset, choice in @target {
    if not choice.accepts(word[at + offset]) { return false }
  }

  @settings.is_empty() or @settings.any((Setting { before, after }) => {
    begins_with(word[..at].reversed(), before.places.reversed(), before.at_edge)
      and begins_with(word[end..], after.places, after.at_edge)
  })
}

fn Change.replacement(self, matched: [Text]) -> List<Text> {
  @outputs().map(output => match output {
    :phone(phone) => "{phone.name}"
    :echo(position) => "{matched[position]}"
    :shift(position, images, _) => {
      index = @target[position].members().find_where(phone => phone.name == matched[position])
      "{images[index else panic("the sound matched")].name}"
    }
  })
}

pub fn Change.apply(self, word: [Text]) -> List<Text> {
  var output = List<Text>(), replaced_up_to = 0
  for at in 0..=word.size {
    if at >= replaced_up_to and @applies_at(word, at) {
      replaced_up_to = at + @target.size
      output += @replacement(word[at..replaced_up_to])
    }

    if replaced_up_to <= at < word.size { output.push(word[at]) }
  }

  output
}

// ## Words to try

fn Choice.example(self, edit rng: Rng) -> Text {
  members = @members()
  "{members[rng.below(members.size)].name}"
}

fn Side.example(self, edit rng: Rng) -> List<Text> {
  @places
    .filter(place => not place.is_optional or rng.chance(0.5))
    .map(place => place.choice.example(edit rng))
}

// A word that the change applies to. A long rule would match few words that were picked blindly.
pub fn Change.example(self, edit rng: Rng) -> List<Text> {
  target = @target.map(choice => choice.example(edit rng))
  setting = rng.choice(@settings) else return target
  before = setting.before.example(edit rng)
  before + target + setting.after.example(edit rng)
}

// Every word of the four phones and of x, which no rule names. Shorter words come first, and those
// of one length are sorted.
pub fn words_up_to(max_length: Size) -> List<List<Text>> {
  sounds: List<Text> = ["a", "p", "t", "ts", "x"]
  var words: List<List<Text>> = [[]], at = 0
  while words[at].size < max_length {
    for sound in sounds { words.push(words[at] + [sound]) }
    at += 1
  }

  words
}

pub type History = List<Change> where it.size <= 3

pub fn rules_file(history: [Change]) -> Text { history.map(change => change.written()).join("\n") }

pub fn descendant(history: [Change], ancestor: [Text]) -> List<Text> {
  var word = copy ancestor
  for change in history { word = change.apply(word) }
  word
}

// ## Descriptions of a proto-language

pub type FewPlaces = List<Place> where it.size <= 2

// It has a sound that isn't optional, as the notation demands.
pub data Shape {
  is_ban: Bool,
  before: FewPlaces,
  core: Choice,
  after: FewPlaces,
  starts_word: Bool,
  ends_word: Bool,
}

pub type Description = List<Shape> where 1 <= it.size <= 4

fn Shape.places(self) -> List<Place> {
  @before + [Place { choice: @core, is_optional: false }] + @after
}

// Its own line is the last, below those of its classes.
fn Shape.written(self) -> Text {
  var classes = Classes {}
  sounds = Side { places: [], at_edge: @starts_word }.edge()
    + @places()
      .map(place => Side { places: [place], at_edge: false }.written(edit classes))
      .join(" ")

  kind = if @is_ban { "never" } else { "syllable" }
  "{classes.lines.join("")}{kind}: {sounds} {if @ends_word { "#" } else { "" }}\n"
}

pub fn proto_file(description: [Shape]) -> Text {
  description.map(shape => shape.written()).join("")
}

// With a few wide syllables and narrow bans, some words fit and some don't.
pub fn random_description(edit rng: Rng) -> Description {
  count = rng.between(1, 4)
  List.filled_by(count, _ => {
    is_ban = rng.chance(0.4)
    (before, after) = (random_side(edit rng), random_side(edit rng))
    Shape {
      is_ban,
      before: copy before.places.first_items(rng.between(0, 2)),
      core: random_choice(edit rng),
      after: copy after.places.first_items(rng.between(if is_ban { 1 } else { 0 }, 2)),
      starts_word: before.at_edge,
      ends_word: after.at_edge,
    }
  })
}

fn Shape.matches(self, word: [Text], start: Int, end: Int) -> Bool {
  (start == 0 or not @starts_word)
    and (end == word.size or not @ends_word)
    and begins_with(word[start..end], @places(), true)
}

fn Shape.is_in(self, word: [Text]) -> Bool {
  for start in 0..=word.size {
    for end in start..=word.size {
      if @matches(word, start, end) { return true }
    }
  }

  false
}

// Tries every cut of the sounds from `start` on.
fn divides_from(syllables: [Shape], word: [Text], start: Int) -> Bool {
  for end in start + 1..=word.size {
    if syllables.any(syllable => syllable.matches(word, start, end))
        and (end == word.size or divides_from(syllables, word, end)) {
      return true
    }
  }

  false
}

// What `fits` says after the word.
pub fn verdict(description: [Shape], word: [Text]) -> Text {
  syllables = description.filter(shape => not shape.is_ban)
  places = syllables.flat_map(syllable => syllable.places())
  for sound in word {
    if syllables.size > 0 and not places.any(place => place.choice.accepts(sound)) {
      return if sound == "ts" { "no syllable has [ts]" } else { "no syllable has {sound}" }
    }
  }

  for at, shape in description {
    if shape.is_ban and shape.is_in(word) {
      return "ruled out by line {proto_file(description[..at + 1]).count("\n")}"
    }
  }

  if syllables.is_empty() or divides_from(syllables, word, 0) {
    "fits"
  } else {
    "doesn't divide into syllables"
  }
}
