import random
import ../helpers { is_form, proto_for }
import ../model

test "a description's forms are just the short words that the model says fit" (seed: u32) {
  var rng = random.new(seed), budget = Budget(1_000_000_000)
  description = model.random_description(edit rng)
  forms = fitting_forms(proto_for(model.proto_file(description)), 3, Set.of(["a"]), edit budget)
  for word in model.words_up_to(4) {
    expect is_form(forms, word) == (word.size <= 3 and model.verdict(description, word) == "fits")
  }
}
