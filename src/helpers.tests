import ./backward/acceptor { Acceptor }
import ./backward/advancing { forms_after }
import ./backward/budget { Budget }
import ./backward/forms { Forms }
import ./columns { find_column }
import ./compile { compile }
import ./machine { Machine }
import ./notation
import ./proto { Proto }
import ./spelling { Sound }

pub fn machine_for(rules: Str) -> Machine { compile(notation.parse(rules)) }

pub fn proto_for(description: Str) -> Proto {
  notation.parse_proto(description) else panic("it has a syllable: or never: line")
}

// Runs each of the words, which have spaces between them.
pub fn run_all(machine: Machine, words: Str) -> Text {
  words.words().map(word => spelling.spell(machine.run(spelling.parse_word(word)))).join(" ")
}

pub fn is_among(words: Acceptor, word: [Sound]) -> Bool {
  words.follow(0, word) is some(end) and words.nodes[end].is_final
}

pub fn is_form(forms: Forms, word: [Sound]) -> Bool {
  var row = 0
  for sound in word {
    row = forms.automaton.rows[row].next[find_column(forms.sounds, sound)]
  }

  forms.automaton.rows[row].is_final
}

// What the rules make of the model's words of up to `max_length` sounds.
pub fn short_forms(rules: Str, max_length: Size, steps: Size) -> Forms {
  var budget = Budget(steps)
  var forms = Forms.up_to(max_length, Set.of(["a", "p", "t", "ts"]), edit budget)
  for transducer in machine_for(rules).transducers {
    forms = forms_after(forms, transducer, edit budget)
  }

  forms
}
