// Generated rules, and a slow, obvious way to apply them that shares nothing with the compiler.

// There are few sounds, so that rules often feed and block one another.
pub table Phone | spelled: Str {
  a             | "a"
  p             | "p"
  t             | "t"
  ts            | "[ts]"
}

// One sound, or a set of two.
pub data Choice { first: Phone, second: Phone? } where second != some(first)
pub data Place { choice: Choice, is_optional: Bool }
pub type Places = List<Place> where it.size <= 2
pub data Side { places: Places, at_edge: Bool }
pub data Setting { before: Side, after: Side }
pub type Choices = List<Choice> where it.size <= 2
pub type Settings = List<Setting> where it.size <= 2

// `echo` repeats the target's last sound, and is left out if there's no target.
pub type Product = phone(Phone) | echo
pub type Products = List<Product> where it.size <= 2
pub data Change { target: Choices, products: Products, settings: Settings }

fn Choice.accepts(self, sound: Str) -> Bool {
  sound == @first.name or (@second is some(second) and sound == second.name)
}

fn Choice.written(self) -> Text {
  second = @second else return @first.spelled
  "\{{@first.spelled} {second.spelled}}"
}

fn Side.written(self) -> Text {
  @places
    .map(place => if place.is_optional {
      "({place.choice.written()})"
    } else {
      place.choice.written()
    })
    .join(" ")
}

fn Side.edge(self) -> Str {
  if @at_edge { "#" } else { "" }
}

fn or_nothing(parts: [Text]) -> Text {
  if parts.is_empty() { "0" } else { parts.join(" ") }
}

pub fn Change.written(self) -> Text {
  var products = List<Text>()
  for product in @products {
    match product {
      :phone(phone) => products.push(phone.spelled)
      :echo => if @target.size > 0 { products.push("{@target.size}") }
    }
  }

  change = "{or_nothing(@target.map(choice => choice.written()))} > {or_nothing(products)}"
  settings = @settings.map((Setting { before, after }) => {
    "{before.edge()} {before.written()} _ {after.written()} {after.edge()}"
  })

  if settings.is_empty() { change } else { "{change} / {settings.join(", ")}" }
}

fn begins_with(sounds: [Text], places: [Place], at_edge: Bool) -> Bool {
  place = places.first() else return sounds.is_empty() or not at_edge
  if place.is_optional and begins_with(sounds, places[1..], at_edge) { return true }
  sounds.size > 0
    and place.choice.accepts(sounds[0])
    and begins_with(sounds[1..], places[1..], at_edge)
}

fn Change.applies_at(self, word: [Text], at: Int) -> Bool {
  end = at + @target.size
  if end > word.size { return false }
  for offset, choice in @target {
    if not choice.accepts(word[at + offset]) { return false }
  }

  @settings.is_empty() or @settings.any((Setting { before, after }) => {
    begins_with(word[..at].reversed(), before.places.reversed(), before.at_edge)
      and begins_with(word[end..], after.places, after.at_edge)
  })
}

pub fn Change.apply(self, word: [Text]) -> List<Text> {
  var output = List<Text>(), replaced_up_to = 0
  for at in 0..=word.size {
    if at >= replaced_up_to and @applies_at(word, at) {
      replaced_up_to = at + @target.size
      for product in @products {
        match product {
          :phone(phone) => output.push(phone.name)
          :echo => if @target.size > 0 { output.push(word[replaced_up_to - 1]) }
        }
      }
    }

    if replaced_up_to <= at < word.size { output.push(word[at]) }
  }

  output
}

// Every word of the four phones and of x, which no rule names. Shorter words come first, and those
// of one length are sorted.
pub fn words_up_to(max_length: Size) -> List<List<Text>> {
  sounds: List<Text> = ["a", "p", "t", "ts", "x"]
  var words: List<List<Text>> = [[]], at = 0
  while words[at].size < max_length {
    for sound in sounds { words.push(words[at] + [sound]) }
    at += 1
  }

  words
}

pub type History = List<Change> where it.size <= 3

pub fn rules_file(history: [Change]) -> Text { history.map(change => change.written()).join("\n") }

pub fn descendant(history: [Change], ancestor: [Text]) -> List<Text> {
  var word = copy ancestor
  for change in history { word = change.apply(word) }
  word
}
