// The idea: a row accepts whatever can end from one of the forks in its subset.
part of network

// ## Building up a way through the network

pub proof fn moving_first(forks: [Fork], at: Int, move: Move, rest: [Column]) {
  require forks.get(at) is some(fork) and fork.moves.has(move)
  require ends_from(forks, move.to, rest)

  spec columns = if move.column is some(column) { [column] + rest } else { rest }
  claim ends_from(forks, at, columns)

  prove every skips: Skips {
    if skips.count >= 0 and ends_within(forks, move.to, rest, skips.count) {
      ends_from(forks, at, columns)
    }
  } by {
    if move.column is none {
      ending_within(forks, at, columns, Skips { count: skips.count + 1 })
    } else {
      prove columns[1..] == rest
      ending_within(forks, at, columns, skips)
    }
  }
}

proof fn ending_within(forks: [Fork], at: Int, columns: [Column], skips: Skips) {
  require skips.count >= 0 and ends_within(forks, at, columns, skips.count)
  claim ends_from(forks, at, columns)
}

// ## One subset

spec fn Fan.leads_to(self, column: Int, to: Size) -> Bool {
  @targets.get(column) is some(targets) and targets.has(to)
}

spec fn Fan.has_all_of(self, other: Fan) -> Bool {
  every column: Column, to: Size {
    if other.leads_to(column, to) { @leads_to(column, to) }
  }
}

spec fn Fan.has_moves(self, moves: [Move], reached: Set<Size>) -> Bool {
  every move in moves {
    if move.column is some(column) { @leads_to(column, move.to) } else { reached.has(move.to) }
  }
}

spec fn is_taken_in(forks: [Fork], at: Int, fan: Fan, reached: Set<Size>) -> Bool {
  forks.get(at) is some(fork)
    and (fan.is_final or not fork.is_final)
    and fan.has_moves(fork.moves, reached)
}

spec fn Fan.ends(self, forks: [Fork], columns: [Column]) -> Bool {
  column = columns.first() else return @is_final
  @targets.get(column) is some(targets) and ends_from_any(forks, targets, columns[1..])
}

spec fn is_fan_of(forks: [Fork], subset: [Size], fan: Fan) -> Bool {
  opaque
  every word: AnyColumns {
    if ends_from_any(forks, subset, word.columns) { fan.ends(forks, word.columns) }
  }
}

proof fn skipping_stays_in_fan(
  forks: [Fork],
  fan: Fan,
  reached: Set<Size>,
  at: Size,
  columns: [Column],
  skips: Int,
) {
  require every other in reached { is_taken_in(forks, other, fan, reached) }
  require reached.has(at) and skips >= 0 and ends_within(forks, at, columns, skips)
  decreases skips
  claim fan.ends(forks, columns)

  prove every move in forks[at].moves {
    if move.column is none and skips > 0 and ends_within(forks, move.to, columns, skips - 1) {
      fan.ends(forks, columns)
    }
  } by {
    skipping_stays_in_fan(forks, fan, reached, move.to, columns, skips - 1)
  }
}

proof fn reached_forks_make_fan(forks: [Fork], subset: [Size], fan: Fan, reached: Set<Size>) {
  require every at in subset { reached.has(at) }
  require every at in reached { is_taken_in(forks, at, fan, reached) }
  claim is_fan_of(forks, subset, fan)

  prove every at: Size, word: AnyColumns, skips: Skips {
    if reached.has(at) and skips.count >= 0 and ends_within(forks, at, word.columns, skips.count) {
      fan.ends(forks, word.columns)
    }
  } by {
    skipping_stays_in_fan(forks, fan, reached, at, word.columns, skips.count)
  }
}

// ## The automaton

spec fn has_subset(subsets: [List<Size>], index: Int, targets: [Size]) -> Bool {
  subsets.get(index) is some(subset) and every to in targets { subset.has(to) }
}

spec fn is_row_of(fan: Fan, row: Row, subsets: [List<Size>]) -> Bool {
  row.is_final == fan.is_final
    and row.next.size == fan.targets.size
    and every column, targets in fan.targets { has_subset(subsets, row.next[column], targets) }
}

spec fn row_ends(forks: [Fork], row: Row, subsets: [List<Size>], columns: [Column]) -> Bool {
  column = columns.first() else return row.is_final
  row.next.get(column) is some(next)
    and subsets.get(next) is some(subset)
    and ends_from_any(forks, subset, columns[1..])
}

spec fn are_rows_for(forks: [Fork], rows: [Row], subsets: [List<Size>]) -> Bool {
  rows.size <= subsets.size and every index, row in rows {
    every word: AnyColumns {
      if ends_from_any(forks, subsets[index], word.columns) {
        row_ends(forks, row, subsets, word.columns)
      }
    }
  }
}

proof fn one_more_row(
  forks: [Fork],
  rows: [Row],
  fan: Fan,
  row: Row,
  known: [List<Size>],
  subsets: [List<Size>],
) {
  require rows.size < known.size and known.is_prefix_of(subsets)
  require are_rows_for(forks, rows, known)
  require is_fan_of(forks, known[rows.size], fan) and is_row_of(fan, row, subsets)
  claim are_rows_for(forks, rows + [row], subsets)
}

proof fn accepts_words(
  forks: [Fork],
  automaton: Automaton,
  subsets: [List<Size>],
  at: Int,
  word: AnyColumns,
) {
  require are_rows_for(forks, automaton.rows, subsets) and automaton.rows.size == subsets.size
  require 0 <= at < subsets.size and ends_from_any(forks, subsets[at], word.columns)
  decreases word.columns.size
  claim automaton.accepts_from(at, word.columns)

  if word.columns.first() is some(column) {
    accepts_words(forks, automaton, subsets, automaton.rows[at].next[column], AnyColumns {
      columns: word.columns[1..],
    })
  }
}

proof fn accepts_all_words(forks: [Fork], automaton: Automaton, subsets: [List<Size>]) {
  require are_rows_for(forks, automaton.rows, subsets) and automaton.rows.size == subsets.size > 0
  claim every word: AnyColumns {
    if ends_from_any(forks, subsets[0], word.columns) { automaton.accepts_from(0, word.columns) }
  } by {
    accepts_words(forks, automaton, subsets, 0, word)
  }
}
