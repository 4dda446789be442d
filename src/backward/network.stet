// A nondeterministic automaton, in which a word may take several ways at once.
import ../columns { Column }
import ../numbering { number }
import ./automaton { AnyColumns, Automaton, Row }
import ./budget { Budget }

part proofs/network

// A move with no column can be taken without reading anything.
pub data Move { column: Column?, to: Size }

pub data Fork { is_final: Bool, moves: List<Move> }

// A word may start at any of `starts`.
pub data Network { starts: List<Size>, forks: List<Fork> }

// An automaton for the same words, with a row for each set of forks that a word can be at.
pub fn Network.automaton(self, width: Size, edit budget: Budget) -> Automaton {
  claim every word: AnyColumns {
    if succeeds and ends_from_any(@forks, @starts, word.columns) {
      result.accepts_from(0, word.columns)
    }
  }

  var subsets = Set.of([@starts]), rows = List<Row>()
  while rows.size < subsets.size {
    // Row i stands for subset i.
    invariant are_rows_for(@forks, rows, subsets.keys()) and subsets.keys()[0] == @starts

    spec known = subsets.keys()
    fan = fan_out(@forks, subsets.key_at(rows.size), width, edit budget)
    row = fan.row(edit subsets)
    proof one_more_row(@forks, rows, fan, row, known, subsets.keys())
    rows.push(row)
  }

  automaton = Automaton { rows }
  proof accepts_all_words(@forks, automaton, subsets.keys())
  automaton
}

// Whether a word can end at some forks, and the forks that each column leads to from them.
data Fan { is_final: Bool, targets: List<List<Size>> }

fn fan_out(forks: [Fork], subset: [Size], width: Size, edit budget: Budget) -> Fan {
  claim if succeeds { is_fan_of(forks, subset, result) }

  budget.spend(:row, 1)
  budget.spend(:entry, width)
  var fan = Fan { is_final: false, targets: List.filled(width, List<Size>()) }
  var reached = Set.of(subset), done = 0
  while done < reached.size {
    invariant 0 <= done <= reached.size and every at in subset { reached.has(at) }
    invariant every earlier in 0..done { is_taken_in(forks, reached.keys()[earlier], fan, reached) }

    fork = forks[reached.key_at(done)]
    budget.spend(:move, fork.moves.size)
    fan.take_in(fork, edit reached)
    done += 1
  }

  proof reached_forks_make_fan(forks, subset, fan, reached)
  fan
}

// Adds a fork's moves. Those with no column lead to more forks that have to be taken in.
fn Fan.take_in(edit self, fork: Fork, edit reached: Set<Size>) {
  claim (old reached).keys().is_prefix_of(reached.keys())
  claim @has_all_of(old self) and @has_moves(fork.moves, reached)
  claim @is_final == (old @is_final or fork.is_final)

  if fork.is_final { @is_final = true }
  for move in fork.moves {
    if move.column is some(column) { @targets[column].push(move.to) } else { reached.add(move.to) }
  }
}

// Numbers the subsets that the columns lead to.
fn Fan.row(self, edit subsets: Set<List<Size>>) -> Row {
  claim (old subsets).keys().is_prefix_of(subsets.keys())
  claim is_row_of(self, result, subsets.keys())

  var next = List<Size>()
  for targets in @targets {
    // Equal sets have to be equal lists, so that they become one row.
    var subset = targets.sorted()
    subset.dedup()
    next.push(number(edit subsets, subset))
  }

  Row { is_final: @is_final, next }
}

// ## What a network means

pub spec data Skips { count: Int }

// Whether these columns lead from a fork to a final one.
pub spec fn ends_from(forks: [Fork], at: Int, columns: [Column]) -> Bool {
  any skips: Skips {
    skips.count >= 0 and ends_within(forks, at, columns, skips.count)
  }
}

pub spec fn ends_from_any(forks: [Fork], starts: [Size], columns: [Column]) -> Bool {
  any at in starts { ends_from(forks, at, columns) }
}

// The same, by at most `skips` moves that have no column.
pub spec fn ends_within(forks: [Fork], at: Int, columns: [Column], skips: Int) -> Bool {
  decreases (columns.size, skips)

  fork = forks.get(at) else return false
  (fork.is_final and columns.is_empty()) or any move in fork.moves {
    match move.column {
      some(column) => columns.first() == column and ends_within(forks, move.to, columns[1..], skips)
      none => skips > 0 and ends_within(forks, move.to, columns, skips - 1)
    }
  }
}
