import ../helpers { machine_for }
import ../spelling { Sound }

// The sounds that the first rule's sketch may write in each place, for this word.
fn choices_for(rule: Str, word: [Sound], is_rough: Bool) -> List<Text> {
  transducer = machine_for("C = p t k\nV = a i\n{rule}").transducers[0]
  var budget = Budget(1_000_000)
  sketch = if is_rough {
    Sketch.rough(transducer, edit budget)
  } else {
    Sketch.exact(transducer, edit budget)
  }

  var state = sketch.kinds[0], output = List<Choice>()
  for at, sound in word {
    var outlook = 0
    for later in reverse word[at..] {
      outlook = transducer.lookahead[outlook].next[transducer.column(later)]
    }

    arc = sketch.states[state].rows[transducer.lookahead[outlook].hint][transducer.column(sound)]
    output += arc.output
    state = arc.next
  }

  output.map(choice => choice.map(column => transducer.sounds.key_at(column)).sorted().join(""))
}

test "a rough sketch forgets just the sounds that a rule holds back" {
  (rule, word) = ("C V C > 1 2 3 1 2 3 / # _", spelling.parse_word("pati"))
  expect choices_for(rule, word, is_rough: false) == ["p", "a", "t", "p", "a", "t", "i"]
  expect choices_for(rule, word, is_rough: true) == ["p", "a", "t", "kpt", "ai", "t", "i"]
}
