import random
import ./helpers { proto_for }
import ./model { Description }

fn judged(description: Str, word: Str) -> Text {
  proto_for(description).verdict(spelling.parse_word(word)).message()
}

test "any way of cutting a word will do, and not just the greediest" {
  description = "syllable: a (s) (t)\nsyllable: s t r a"
  expect judged(description, each("astra", "aststra", "asa", "aaa")) == "fits"
  expect judged(description, each("atra", "sta", "0")) == "doesn't divide into syllables"
}

test "# ties a syllable to an edge of the word, and not to the next syllable" {
  description = "syllable: t a\nsyllable: # s t a\nsyllable: t a s #\nsyllable: # a #"
  expect judged(description, each("statatas", "a")) == "fits"
  expect judged(description, each("tastas", "tasta", "ata", "taa", "stas"))
    == "doesn't divide into syllables"
}

test "a ban matches across syllables, and the file's first one is named" {
  description = "syllable: (t) a (t)\nnever: a a #\nnever: # a\nnever: t t"
  expect judged(description, "tatta") == "ruled out by line 4"
  expect judged(description, "atta") == "ruled out by line 3"
  expect judged(description, "attaa") == "ruled out by line 2"
  expect judged(description, "taat") == "fits"
}

test "a sound that no syllable has comes first, even if a class or a ban has it" {
  description = "C = p [ch]\nsyllable: (t) a\nnever: t t\nnever: C"
  expect judged(description, "tt[ch]p") == "no syllable has [ch]"
  expect judged(description, "aːp") == "no syllable has aː"
}

test "with no syllables, any sounds will do, or none" {
  expect judged("never: a", each("0", "ʘ[ch]", "aː")) == "fits"
}

test "a word with very many cuts is judged at once" {
  expect judged("syllable: a (a) (a)\nsyllable: t a", "a".repeat(2000) + "t")
    == "doesn't divide into syllables"
}

fn expect_model_verdicts(description: Description) {
  proto = proto_for(model.proto_file(description))
  for word in model.words_up_to(4) {
    expect proto.verdict(word).message() == model.verdict(description, word)
  }
}

test "every short word gets the model's verdict" (description: Description) {
  expect_model_verdicts(description)
}

test "every short word gets the model's verdict, under drawn descriptions" (seed: u32) {
  var rng = random.new(seed)
  expect_model_verdicts(model.random_description(edit rng))
}
