// The idea: each rule that's undone takes the candidates one rule earlier, and the forms only ever
// stop a word that's out of the scope.
part of ancestors

// ## A chain of transducers

proof fn one_rule_earlier(
  transducers: [Transducer],
  later: Acceptor,
  earlier: Acceptor,
  word: [Sound],
) {
  require transducers.size > 0 and holds_ancestors(later, transducers[1..], word)
  require every other: AnyWord {
    earlier.accepts(other.sounds) == later.accepts(transducers[0].output_from(0, other.sounds))
  }

  claim holds_ancestors(earlier, transducers, word)

  prove every other: AnyWord {
    earlier.accepts(other.sounds) == (descendant(transducers, other.sounds) == word)
  } by {
    joined_in_order(transducers[..1], transducers[1..], other.sounds)
  }
}

// ## The short search

// Item i has whatever the first i rules make of a word in the scope, and a column for each rule's
// sounds.
spec fn are_forms_of(forms: [Forms], transducers: [Transducer], scope: Scope) -> Bool {
  forms.size <= transducers.size + 1 and every count, made in forms {
    (every transducer in transducers { made.sounds.has_all(transducer.sounds) })
      and has_short_descendants(made, transducers[..count], scope)
  }
}

spec fn has_short_descendants(forms: Forms, transducers: [Transducer], scope: Scope) -> Bool {
  every word: AnyWord {
    if scope.has(word.sounds) { forms.has(descendant(transducers, word.sounds)) }
  }
}

// Whether each transducer writes one of its forms, and the last writes one of `outputs`.
spec fn gets_through(
  transducers: [Transducer],
  forms: [Forms],
  outputs: Acceptor,
  word: [Sound],
) -> Bool {
  transducer = transducers.first() else return outputs.accepts(word)
  form = transducer.output_from(0, word)
  forms.size > 0
    and forms[0].has(form)
    and gets_through(transducers[1..], forms[1..], outputs, form)
}

spec fn are_inputs_by(
  candidates: Acceptor,
  transducers: [Transducer],
  forms: [Forms],
  outputs: Acceptor,
) -> Bool {
  every word: AnyWord {
    candidates.accepts(word.sounds) == gets_through(transducers, forms, outputs, word.sounds)
  }
}

proof fn one_form_earlier(
  transducers: [Transducer],
  forms: [Forms],
  outputs: Acceptor,
  later: Acceptor,
  kept: Acceptor,
  earlier: Acceptor,
) {
  require transducers.size > 0 and forms.size > 0
  require are_inputs_by(later, transducers[1..], forms[1..], outputs)
  require every word: AnyWord {
    kept.accepts(word.sounds) == (later.accepts(word.sounds) and forms[0].has(word.sounds))
  }

  require every word: AnyWord {
    earlier.accepts(word.sounds) == kept.accepts(transducers[0].output_from(0, word.sounds))
  }

  claim are_inputs_by(earlier, transducers, forms, outputs)
}

// From rule `at` on, the forms can only stop a word that's out of the scope.
proof fn short_words_get_through(
  transducers: [Transducer],
  at: Int,
  count: Int,
  forms: [Forms],
  outputs: Acceptor,
  word: AnyWord,
  scope: Scope,
) {
  require are_forms_of(forms, transducers, scope) and 0 <= at <= count < forms.size
  decreases count - at

  spec is_through = gets_through(
    transducers[at..count],
    forms[at + 1..],
    outputs,
    descendant(transducers[..at], word.sounds),
  )
  spec is_output = outputs.accepts(descendant(transducers[..count], word.sounds))
  claim if is_through { is_output }
  claim if is_output and scope.has(word.sounds) { is_through }

  if at < count {
    short_words_get_through(transducers, at + 1, count, forms, outputs, word, scope)
  }
}

proof fn all_rules_undone(
  transducers: [Transducer],
  count: Int,
  forms: [Forms],
  later: Acceptor,
  candidates: Acceptor,
  word: [Sound],
  scope: Scope,
) {
  require are_forms_of(forms, transducers, scope) and 0 <= count < forms.size
  require holds_ancestors(later, transducers[count..], word)
  require are_inputs_by(candidates, transducers[..count], forms[1..], later)
  claim holds_short_ancestors(candidates, transducers, word, scope)

  prove every other: AnyWord {
    if descendant(transducers, other.sounds) == word {
      candidates.accepts(other.sounds) or not scope.has(other.sounds)
    } else {
      not candidates.accepts(other.sounds)
    }
  } by {
    short_words_get_through(transducers, 0, count, forms, later, other, scope)
    joined_in_order(transducers[..count], transducers[count..], other.sounds)
  }
}
