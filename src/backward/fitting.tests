import random
import ../helpers { is_among, machine_for, proto_for }
import ../model
import ./ancestors { ancestors }
import ./budget { OutOfSteps }

// Every word of these sounds.
fn any_of(sounds: Str) -> Acceptor { ancestors(machine_for("\{{sounds}} > 0"), [], 0).words }

test "the words that are kept are just those that the model says fit" (seed: u32) {
  var rng = random.new(seed), budget = Budget(1_000_000_000)
  description = model.random_description(edit rng)
  kept = fitting(any_of("a p t [ts] x"), proto_for(model.proto_file(description)), edit budget)
  for word in model.words_up_to(4) {
    expect is_among(kept, word) == (model.verdict(description, word) == "fits")
  }
}

test "a word is followed no further once it can't fit" {
  var budget = Budget(10_000)
  expect fitting(any_of("a t"), proto_for("never: # \{a t}"), edit budget).nodes.size == 1
  expect fitting(any_of("a t"), proto_for("syllable: # t a"), edit budget).nodes.size == 3
}

test "a vast description costs only as much as the words need" {
  vast = proto_for("X = a t\nnever: a {"X ".repeat(30)} t")
  var budget = Budget(100_000)
  expect fitting(any_of("a"), vast, edit budget).nodes.size == 32
  expect fitting(any_of("a t"), vast, edit budget) fails OutOfSteps {}
}
