import ../helpers { is_among, is_form, short_forms }
import ../model { History }

test "filtering keeps just the words that are among the forms" (history: History) {
  forms = short_forms(model.rules_file(history), 2, 1_000_000_000)
  var budget = Budget(1_000_000)
  for word in model.words_up_to(3) {
    kept = forms.filter(Acceptor.of_word(word), edit budget)
    expect is_among(kept, word) == is_form(forms, word)
  }
}
