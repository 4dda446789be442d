// A finite set of words, as a deterministic automaton. It's much quicker to build than an Acceptor,
// since its sounds are numbered columns, and every row has them all.
import ../columns { Column }
import ../numbering { number }
import ./budget { Budget }

pub data Row { is_final: Bool, next: List<Size> }

// Every word starts at row 0.
pub data Automaton { rows: List<Row> }

// Accepts every word of up to `max_length` columns.
pub fn Automaton.up_to(max_length: Size, width: Size, edit budget: Budget) -> Automaton {
  claim every word: AnyColumns {
    if succeeds and word.columns.size <= max_length and word.columns.all(column => column < width) {
      result.accepts_from(0, word.columns)
    }
  } by {
    counts_columns(result, max_length, width, 0, word.columns)
  }

  budget.spend(:entry, max_length, each: width)
  Automaton {
    rows: List.filled_by(max_length + 2, length => Row {
      is_final: length <= max_length,
      next: List<Size>.filled(width, min(length, max_length) + 1),
    }),
  }
}

// Merges equal rows, which can make others equal, until the automaton is as small as it can be.
pub fn Automaton.merged(take self, edit budget: Budget) -> Automaton {
  claim if succeeds { has_words_of(result, old self) }

  var automaton = self
  loop {
    budget.spend(:row, automaton.rows.size)
    var distinct = Set<Row>(), numbers = List<Size>()
    for at, row in automaton.rows {
      invariant numbers.size == at and if at == 0 { distinct.is_empty() } else { numbers[0] == 0 }
      invariant every done in 0..at {
        numbers[done] < distinct.size and distinct.keys()[numbers[done]] == automaton.rows[done]
      }

      budget.spend(:lookup, row.next.size)
      numbers.push(number(edit distinct, row))
    }

    if distinct.size == numbers.size { return automaton }
    smaller = Automaton { rows: distinct.keys().map(row => row.renumbered(numbers)) }
    prove has_words_of(smaller, automaton) by {
      prove every word: AnyColumns {
        if automaton.accepts_from(0, word.columns) { smaller.accepts_from(0, word.columns) }
      } by {
        renumbering_keeps_words(automaton, smaller, numbers, 0, word.columns)
      }
    }

    automaton = smaller
  }
}

fn Row.renumbered(self, numbers: [Size]) -> Row {
  claim is_renumbered(self, result, numbers)

  Row { is_final: @is_final, next: @next.map(to => numbers[to]) }
}

// The row that a word can't leave or end at, if there is one.
pub fn Automaton.dead_end(self) -> Size? {
  claim every word: AnyColumns {
    if result is some(at) { not @accepts_from(at, word.columns) }
  }

  for at, row in @rows {
    if not row.is_final and row.next.all(to => to == at) { return at }
  }

  none
}

// ## What an automaton means

pub spec data AnyColumns { columns: List<Column> }

pub spec fn Automaton.accepts_from(self, at: Int, columns: [Column]) -> Bool {
  row = @rows.get(at) else return false
  column = columns.first() else return row.is_final
  row.next.get(column) is some(next) and @accepts_from(next, columns[1..])
}

pub spec fn has_words_of(automaton: Automaton, other: Automaton) -> Bool {
  every word: AnyColumns {
    if other.accepts_from(0, word.columns) { automaton.accepts_from(0, word.columns) }
  }
}

spec fn is_renumbered(row: Row, new: Row, numbers: [Size]) -> Bool {
  new.is_final == row.is_final
    and new.next.size == row.next.size
    and every column, to in row.next { numbers.get(to) == new.next[column] }
}

proof fn counts_columns(counter: Automaton, max_length: Int, width: Int, at: Int, rest: [Column]) {
  require counter.rows.size > max_length and 0 <= at <= max_length - rest.size
  require every length in 0..=max_length {
    counter.rows[length].is_final
      and counter.rows[length].next.size == width
      and every next in counter.rows[length].next { next == length + 1 }
  }

  require every column in rest { column < width }
  claim counter.accepts_from(at, rest)

  if rest.size > 0 {
    counts_columns(counter, max_length, width, at + 1, rest[1..])
  }
}

proof fn renumbering_keeps_words(
  automaton: Automaton,
  new: Automaton,
  numbers: [Size],
  at: Int,
  rest: [Column],
) {
  require numbers.size == automaton.rows.size and automaton.accepts_from(at, rest)
  require every index, row in automaton.rows {
    numbers[index] < new.rows.size and is_renumbered(row, new.rows[numbers[index]], numbers)
  }

  claim new.accepts_from(numbers[at], rest)

  if rest.size > 0 {
    renumbering_keeps_words(automaton, new, numbers, automaton.rows[at].next[rest[0]], rest[1..])
  }
}
