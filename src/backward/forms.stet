// The forms that short words can have once some of the rules have applied.
//
// They're only used to rule candidates out. So what's proved is that none is missing, and one too
// many would only cost time.
import ../columns { column_in, columns_in, find_column }
import ../spelling { AnyWord, Sound }
import ./acceptor { Acceptor, Node }
import ./automaton { AnyColumns, Automaton }
import ./budget { Budget }
import ./sieve { Sieve, sifted }

// The automaton has a column for each of the sounds, and then one for any other sound.
pub data Forms { sounds: Set<Sound>, automaton: Automaton }

// Every word of up to `max_length` sounds, before any rule has applied.
pub fn Forms.up_to(max_length: Size, take sounds: Set<Sound>, edit budget: Budget) -> Forms {
  claim if succeeds { identical(result.sounds, old sounds) }
  claim every word: AnyWord {
    if succeeds and word.sounds.size <= max_length { result.has(word.sounds) }
  }

  automaton = Automaton.up_to(max_length, sounds.size + 1, edit budget)
  Forms { sounds, automaton }
}

// The words that are among these forms.
pub fn Forms.filter(self, words: Acceptor, edit budget: Budget) -> Acceptor {
  claim every word: AnyWord {
    if succeeds {
      result.accepts(word.sounds) == (words.accepts(word.sounds) and @has(word.sounds))
    }
  }

  var sieve = FormsSieve { forms: self, dead_end: @automaton.dead_end() }
  sifted(words, edit sieve, edit budget)
}

// Its states are the forms' rows.
type FormsSieve { forms: read Forms, dead_end: Size? }
  claim is_dead_end(@forms, @dead_end)

FormsSieve is Sieve {
  fn next_state(edit self, from: Size, sound: Sound, edit _budget: Budget) -> Size? {
    to = @forms.automaton.rows[from].next[find_column(@forms.sounds, sound)]
    if to == @dead_end { none } else { to }
  }

  fn is_final(self, state: Size) -> Bool { @forms.automaton.rows[state].is_final }

  fn pay_for(self, node: Node, edit budget: Budget) { budget.spend(:entry, node.next.size) }

  spec fn keeps(self, word: [Sound]) -> Bool { @forms.has(word) }

  spec fn stands_for(self, state: Int, word: [Sound], at: Int) -> Bool {
    0 <= at <= word.size and @forms.has_from(state, word[at..]) == @forms.has(word)
  }

  spec fn knows_move(self, from: Int, sound: Sound, to: Size?) -> Bool {
    row = @forms.automaton.rows.get(from) else return false
    next = row.next.get(column_in(@forms.sounds, sound)) else return false
    if to is none { next == @dead_end } else { next == to }
  }

  spec fn knows_ending(self, state: Int, is_kept: Bool) -> Bool {
    @forms.automaton.rows.get(state) is some(row) and row.is_final == is_kept
  }
}

// ## What forms mean

pub spec fn Forms.has(self, word: [Sound]) -> Bool { @has_from(0, word) }

pub spec fn Forms.has_from(self, row: Int, rest: [Sound]) -> Bool {
  @automaton.accepts_from(row, columns_in(@sounds, rest))
}

pub spec fn is_dead_end(forms: Forms, dead_end: Size?) -> Bool {
  every word: AnyColumns {
    if dead_end is some(row) { not forms.automaton.accepts_from(row, word.columns) }
  }
}
