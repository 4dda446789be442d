// Runs a machine backward. This is the place to start reading the folder.
//
// A word can have endless ancestors, so the candidates are held as an `Acceptor`, a set of words
// that's never spelled out. It starts as the one word, and the rules are undone on it from the last
// to the first (undoing.stet). Three searches do that, and take turns until one finishes.
//
// 1. The search of every length does nothing else. Only it can show that a list is complete, but
//    with many rules its acceptor can grow too large.
// 2. The short search keeps the acceptor small. It can't just cut it off at the length, since a
//    short ancestor may pass through longer forms on its way to the word. So it first pushes all
//    the short words forward through the rules (advancing.stet), to get their `Forms` after each.
//    Then, before it undoes a rule, it drops the candidates that aren't among that rule's forms.
// 3. The search of short words that fit is the same, but starts from just the words that a
//    description of the proto-language allows (fitting_forms.stet). If there is a description, it
//    takes its turn before the short search.
//
// Whichever finishes, any description then filters what it found (fitting.stet), and an
// `Enumeration` lists the words that are left. A turn is a `Budget` of steps, and tuning.stet has
// the numbers that steer the searches.
//
// The other types are there to make the forms and the filters cheap.
// - An `Automaton` holds forms. They're built anew for each rule, and have nearly every sound in
//   every place, so a full table of numbered columns suits them better than an acceptor's names.
// - A `Sketch` is the rule that forms go through. It may forget which sounds the rule holds back,
//   since exact forms can be vast after a rule that repeats or reorders them.
// - A `Network` is what comes out of a sketch, before it's made into an automaton. It allows
//   several ways at once, since the rule's lookahead has to be guessed when reading from the left.
// - `Readings` are the states of a description, each worked out only when a word needs it, since
//   there can be millions.
// - A `Sieve` is whatever filters an acceptor, which is either forms or readings.
import ../machine { Machine, descendant, joined_in_order }
import ../proto { Proto, is_allowed }
import ../spelling { AnyWord, Sound }
import ../transducer { Transducer }
import ./acceptor { Acceptor }
import ./advancing { forms_after }
import ./budget { Budget, OutOfSteps }
import ./fitting { fitting }
import ./fitting_forms { fitting_forms }
import ./forms { Forms }
import ./tuning { Steps, first_turn, fitting_turn, next_turn, short_turn }
import ./undoing { inputs, reversed }

part proofs/ancestors

// Unless `has_every_length`, some ancestors beyond the chosen length may be missing.
pub data Ancestors { words: Acceptor, has_every_length: Bool }

// The words that the machine turns into `word`. If there's a description, just those that fit it.
pub fn ancestors(
  machine: Machine,
  word: [Sound],
  max_length: Size,
  proto: Proto? = none,
  first_steps: Steps = first_turn,
) -> Ancestors {
  claim every other: AnyWord {
    if descendant(machine.transducers, other.sounds) == word and is_allowed(proto, other.sounds) {
      result.words.accepts(other.sounds)
        or (other.sounds.size > max_length and not result.has_every_length)
    } else {
      not result.words.accepts(other.sounds)
    }
  }

  found = search(machine, word, Scope { max_length, proto }, first_steps)
  if proto is some(described) { found.that_fit(described, max_length, first_steps) } else { found }
}

// A description that has to remember many sounds can make this costly too. So trying every length
// takes turns with trying only the words that would be listed.
fn Ancestors.that_fit(self, proto: Proto, max_length: Size, first_steps: Steps) -> Ancestors {
  claim @has_every_length or not result.has_every_length
  claim every word: AnyWord {
    if @words.accepts(word.sounds) and proto.allows(word.sounds) {
      result.words.accepts(word.sounds)
        or (word.sounds.size > max_length and not result.has_every_length)
    } else {
      not result.words.accepts(word.sounds)
    }
  }

  var steps = first_steps
  loop {
    var budget = Budget(steps)
    {
      words = fitting(@words, proto, edit budget)
      return Ancestors { words, has_every_length: @has_every_length }
    } catch OutOfSteps(_) {}

    budget = Budget(short_turn(steps, max_length))
    {
      short = Forms.up_to(max_length, Set(), edit budget).filter(@words, edit budget)

      // The reversals drop each path that's cut off before a word ends.
      trimmed = reversed(reversed(short, edit budget), edit budget)
      return Ancestors { words: fitting(trimmed, proto, edit budget), has_every_length: false }
    } catch OutOfSteps(_) {
      steps = next_turn(steps)
    }
  }
}

// The words that a short search mustn't miss.
data Scope { max_length: Size, proto: Proto? = none }

spec fn Scope.has(self, word: [Sound]) -> Bool {
  word.size <= @max_length and is_allowed(@proto, word)
}

// Any of the searches can be far slower than another, so they take turns until one finishes. Each
// goes on from the last rule that it finished.
fn search(machine: Machine, word: [Sound], scope: Scope, first_steps: Steps) -> Ancestors {
  claim if result.has_every_length { holds_ancestors(result.words, machine.transducers, word) }
  claim holds_short_ancestors(result.words, machine.transducers, word, scope)

  transducers = machine.transducers
  var candidates = Acceptor.of_word(word), rules_left: Size = transducers.size
  any_short = Scope { max_length: scope.max_length }
  var forms = List<Forms>(), forms_that_fit = List<Forms>(), steps = first_steps
  loop {
    // The candidates are the word's ancestors under the rules that have been undone.
    invariant rules_left <= transducers.size
      and holds_ancestors(candidates, transducers[rules_left..], word)

    // Each short search keeps its own forms from round to round.
    invariant are_forms_of(forms, transducers, any_short)
      and are_forms_of(forms_that_fit, transducers, scope)

    var budget = Budget(steps)
    while rules_left > 0 {
      spec later = candidates
      transducer = transducers[rules_left - 1]
      candidates = inputs(transducer, candidates, edit budget) catch OutOfSteps(_) { break }
      rules_left -= 1
      proof one_rule_earlier(transducers[rules_left..], later, candidates, word)
    }

    if rules_left == 0 {
      return Ancestors { words: candidates, has_every_length: true }
    }

    // A description usually leaves far fewer forms, but an intricate one can make them costly.
    if scope.proto is not none {
      turn = fitting_turn(steps, scope.max_length)
      if short_search(transducers, rules_left, candidates, scope, edit forms_that_fit, turn)
          is some(words) {
        return Ancestors { words, has_every_length: false }
      }
    }

    turn = short_turn(steps, scope.max_length)
    if short_search(transducers, rules_left, candidates, any_short, edit forms, turn)
        is some(words) {
      return Ancestors { words, has_every_length: false }
    }

    steps = next_turn(steps)
  }
}

// Undoes the first `rules_left` rules for the words in the scope, unless it runs out of steps.
fn short_search(
  transducers: [Transducer],
  rules_left: Size,
  candidates: Acceptor,
  scope: Scope,
  edit forms: List<Forms>,
  steps: Size,
) -> Acceptor? {
  proved require are_forms_of(forms, transducers, scope) and rules_left <= transducers.size
  claim are_forms_of(forms, transducers, scope)
  claim every word: AnyWord {
    if result is some(words)
        and holds_ancestors(candidates, transducers[rules_left..], word.sounds) {
      holds_short_ancestors(words, transducers, word.sounds, scope)
    }
  } by {
    if result is some(words) {
      all_rules_undone(transducers, rules_left, forms, candidates, words, word.sounds, scope)
    }
  }

  var budget = Budget(steps)
  {
    add_forms(edit forms, transducers, rules_left, scope, edit budget)
    some(short_inputs(transducers[..rules_left], candidates, forms, edit budget))
  } catch OutOfSteps(_) {
    none
  }
}

// Goes on until it has the forms of the scope's words after the first `rule_count` rules.
fn add_forms(
  edit forms: List<Forms>,
  transducers: [Transducer],
  rule_count: Size,
  scope: Scope,
  edit budget: Budget,
) {
  proved require are_forms_of(forms, transducers, scope) and rule_count <= transducers.size
  claim are_forms_of(forms, transducers, scope)
  claim if succeeds { forms.size > rule_count }

  if forms.is_empty() {
    sounds = sounds_of(transducers)
    forms.push(match scope.proto {
      some(proto) => fitting_forms(proto, scope.max_length, sounds, edit budget)
      none => Forms.up_to(scope.max_length, sounds, edit budget)
    })
  }

  while forms.size <= rule_count {
    invariant forms.size > 0 and are_forms_of(forms, transducers, scope)

    done = forms.size - 1
    next = forms_after(forms[done], transducers[done], edit budget)
    forms.push(next)
  }
}

fn sounds_of(transducers: [Transducer]) -> Set<Sound> {
  claim every transducer in transducers { result.has_all(transducer.sounds) }

  var sounds = Set<Sound>()
  for transducer in transducers { sounds.add_all(transducer.sounds) }

  sounds
}

// Accepts the words that the transducers turn into one of `outputs` by way of these forms.
fn short_inputs(
  transducers: [Transducer],
  outputs: Acceptor,
  forms: [Forms],
  edit budget: Budget,
) -> Acceptor {
  proved require forms.size > transducers.size
  claim if succeeds { are_inputs_by(result, transducers, forms[1..], outputs) }

  var candidates = outputs
  for at, transducer in reverse transducers {
    // The candidates get through the rules that have been undone, and through each one's forms.
    invariant are_inputs_by(candidates, transducers[at..], forms[at + 1..], outputs)

    spec later = candidates
    kept = forms[at + 1].filter(candidates, edit budget)
    candidates = inputs(transducer, kept, edit budget)
    proof one_form_earlier(transducers[at..], forms[at + 1..], outputs, later, kept, candidates)
  }

  candidates
}

// It accepts every word that becomes `word`, and no other.
spec fn holds_ancestors(candidates: Acceptor, transducers: [Transducer], word: [Sound]) -> Bool {
  every other: AnyWord {
    candidates.accepts(other.sounds) == (descendant(transducers, other.sounds) == word)
  }
}

// It accepts only words that become `word`, and among them all those in the scope.
spec fn holds_short_ancestors(
  candidates: Acceptor,
  transducers: [Transducer],
  word: [Sound],
  scope: Scope,
) -> Bool {
  every other: AnyWord {
    if descendant(transducers, other.sounds) == word {
      candidates.accepts(other.sounds) or not scope.has(other.sounds)
    } else {
      not candidates.accepts(other.sounds)
    }
  }
}
