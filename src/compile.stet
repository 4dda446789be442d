// Turns rules into transducers.
//
// The lookahead table finds the places where the target and an environment's right side begin. The
// main table follows the left sides, and replaces the target where both sides of one group of
// environments match.
import ./columns { Column }
import ./grouping { Group, are_groups_of, are_named_by, groups_of }
import ./machine { Machine, descendant }
import ./matcher { Contexts, Matcher, have_sounds_of, if_named, reaching_a_root, reading_one_more }
import ./numbering { number }
import ./rule { Context, Rule, Slot, applied_in_order, begins_with, ends_with, has_sounds_of }
import ./spelling { AnyWord, Sound, Word }
import ./transducer { Arc, Outlook, State, Transducer }

part proofs/lookahead, proofs/main_table

pub fn compile(rules: [Rule]) -> Machine {
  // The machine changes a word just as the rules say, in the order that they're written.
  claim every word: AnyWord {
    descendant(result.transducers, word.sounds) == applied_in_order(rules, word.sounds)
  } by {
    // The prover can find this induction, but only after a long search.
    carried_out_in_order(result.transducers, rules, word.sounds)
  }

  Machine { transducers: rules.map(compile_rule) }
}

fn compile_rule(rule: Rule) -> Transducer {
  claim carries_out(result, rule)

  sounds = rule.sounds()
  groups = groups_of(rule.environments)
  (lookahead, hints) = lookahead_table(rule, groups, sounds)
  states = main_table(rule, groups, sounds, hints)
  Transducer.of(sounds, lookahead, states) else panic("a compiled rule's tables are complete")
}

// The sound that each column reads. The last is none, for any sound that the rule doesn't name.
fn column_sounds(sounds: Set<Sound>) -> List<Sound?> {
  claim result.size == sounds.size + 1
  claim every column, sound in result { sound == sounds.keys().get(column) }

  var columns: List<Sound?> = sounds.keys().map(sound => some(sound))
  columns.push(none)
  columns
}

// ## The lookahead table

// For each group, whether the target and one of its right sides begin at some place in a word.
type Matches = List<Bool>

// Also returns what each hint means.
fn lookahead_table(
  rule: Rule,
  groups: [Group],
  sounds: Set<Sound>,
) -> (List<Outlook>, List<Matches>) {
  proved require rule.is_named_by(sounds) and are_named_by(groups, sounds)
  claim every transducer: Transducer {
    if identical(transducer.sounds, sounds) and transducer.lookahead == result.0 {
      gives_hints(transducer, rule, groups, result.1)
    }
  }

  columns = column_sounds(sounds)
  sides = groups.map(group => group.afters.map(after => {
    Context { ..after, slots: after.slots.reversed() + rule.target.reversed() }
  }))

  contexts = Contexts(sides)
  prove have_sounds_of(sounds, sides)
  var matchers = Set.of([Matcher(contexts)]), hints = Set<Matches>(), lookahead = List<Outlook>()
  while lookahead.size < matchers.size {
    // State i stands for matcher i, and the first matcher has read nothing.
    invariant are_outlooks_for(contexts, sounds, lookahead, matchers.keys(), hints.keys())
      and matchers.keys()[0].has_read(contexts, [])
    invariant if lookahead.is_empty() { hints.is_empty() } else { lookahead[0].hint == 0 }

    matcher = copy matchers.key_at(lookahead.size)
    outlook = Outlook {
      hint: number(edit hints, List.filled_by(groups.size, group => matcher.is_matched(group))),
      next: moves_of(matcher, contexts, columns, edit matchers),
    }

    lookahead.push(outlook)
  }

  proof outlooks_give_hints(
    rule,
    groups,
    sides,
    contexts,
    sounds,
    lookahead,
    matchers.keys(),
    hints.keys(),
  )
  (lookahead, hints.into_list())
}

// Numbers the matcher that each column leads to.
fn moves_of(
  matcher: Matcher,
  contexts: Contexts,
  columns: [Sound?],
  edit matchers: Set<Matcher>,
) -> List<Size> {
  claim (old matchers).keys().is_prefix_of(matchers.keys())
  claim result.size == columns.size
  claim every column, index in result {
    index < matchers.size and matcher.moves_to(contexts, columns[column], matchers.keys()[index])
  }

  var next = List<Size>()
  for at, sound in columns {
    invariant (old matchers).keys().is_prefix_of(matchers.keys()) and next.size == at

    var moved = copy matcher
    moved.read(contexts, sound)
    next.push(number(edit matchers, moved))
  }

  next
}

// ## The main table

// A replacement that's under way. `unwritten` is the rest of it, with none for each sound that
// depends on a part of the target that's still to come.
data Rewrite { sounds_read: Size = 0, unwritten: List<Sound?> }

fn Rewrite.new(rule: Rule) -> Rewrite {
  claim result.sounds_read == 0 and result.unwritten.size == rule.replacement.size
  claim every matched: AnyWord { result.is_for(rule, matched.sounds) }

  Rewrite {
    unwritten: rule.replacement.map(piece => if piece is :fixed(sound) {
      some(sound)
    } else {
      none
    }),
  }
}

// Takes in the next sound of the target.
fn Rewrite.read(edit self, rule: Rule, sound: Sound) {
  claim @sounds_read == old @sounds_read + 1 and @unwritten.size == (old @unwritten).size
  claim every matched: AnyWord {
    if (old self).is_for(rule, matched.sounds) and matched.sounds.get(old @sounds_read) == sound {
      @is_for(rule, matched.sounds)
    }
  }

  pieces = rule.replacement.last_items(@unwritten.size)
  for at, piece in pieces {
    invariant every index in 0..pieces.size {
      if index < at and pieces[index] is :mapped(position, to) and position == @sounds_read {
        to.has(sound) and @unwritten[index] == to.get(sound)
      } else {
        @unwritten[index] == (old @unwritten)[index]
      }
    }

    if piece is :mapped(position, to) and position == @sounds_read { @unwritten[at] = to[sound] }
  }

  @sounds_read += 1
}

// Writing each sound as soon as it's known saves the states that would have to remember it.
fn Rewrite.write_known(edit self) -> Word {
  claim (old self).writes(result, self)

  var known = Word()
  while @unwritten.get(known.size) is some(some(sound)) { known.push(sound) }

  @unwritten.remove_range(0, known.size)
  known
}

// What a state of the main table remembers.
data Situation { behind: Matcher, rewrite: Rewrite? = none }

fn Situation.is_at_match(self, ahead: Matches) -> Bool {
  claim result == @finds_match(ahead)

  for group, is_ahead in ahead {
    if is_ahead and @behind.is_matched(group) { return true }
  }

  false
}

fn Situation.insertion(self, rule: Rule, ahead: Matches) -> Word {
  claim result == @inserted(rule, ahead)

  if not (rule.target.is_empty() and @is_at_match(ahead)) { return [] }
  var rewrite = Rewrite(rule)
  rewrite.write_known()
}

// Returns what to write for the next sound. A sound that the rule doesn't name writes itself.
fn Situation.replace(edit self, rule: Rule, ahead: Matches, sound: Sound?) -> Word {
  claim @behind == old @behind
  claim is_replacement(rule, old self, ahead, sound, result, @rewrite)

  under_way = @rewrite.take()
  name = sound else return []
  if rule.target.is_empty() or (under_way is none and not @is_at_match(ahead)) { return [name] }

  var rewrite = under_way else Rewrite(rule)

  // The lookahead has seen the whole target, so no word takes this arc. It only fills the table.
  if not rule.target[rewrite.sounds_read].sounds.has(name) { return [name] }

  rewrite.read(rule, name)
  output = rewrite.write_known()
  if rewrite.sounds_read < rule.target.size { @rewrite = rewrite }
  output
}

// Returns what to write for the next sound, and the situation after it.
fn Situation.step(
  self,
  rule: Rule,
  contexts: Contexts,
  ahead: Matches,
  sound: Sound?,
) -> (Word, Situation) {
  claim is_step(rule, contexts, self, ahead, sound, result.0, result.1)

  var next = copy self
  inserted = @insertion(rule, ahead)
  replaced = next.replace(rule, ahead, sound)
  next.behind.read(contexts, sound)
  (inserted + replaced, next)
}

fn main_table(rule: Rule, groups: [Group], sounds: Set<Sound>, hints: [Matches]) -> List<State> {
  proved require rule.is_named_by(sounds) and are_named_by(groups, sounds)
  proved require are_groups_of(groups, rule.environments)
  claim every transducer: Transducer {
    if identical(transducer.sounds, sounds)
        and transducer.states == result
        and gives_hints(transducer, rule, groups, hints) {
      carries_out(transducer, rule)
    }
  }

  contexts = Contexts(groups.map(group => group.befores))
  var situations = Set.of([Situation { behind: Matcher(contexts) }]), states = List<State>()
  while states.size < situations.size {
    // State i stands for situation i.
    invariant are_states_for(rule, contexts, sounds, hints, states, situations.keys())

    situation = copy situations.key_at(states.size)
    state = situation.state(rule, contexts, sounds, hints, edit situations)
    states.push(state)
  }

  proof states_carry_out(rule, groups, contexts, sounds, hints, states, situations.keys())
  states
}

// Numbers the situations that can follow this one, and returns the state that leads to them.
fn Situation.state(
  self,
  rule: Rule,
  contexts: Contexts,
  sounds: Set<Sound>,
  hints: [Matches],
  edit situations: Set<Situation>,
) -> State {
  claim (old situations).keys().is_prefix_of(situations.keys())
  claim is_state_for(rule, contexts, sounds, hints, self, result, situations.keys())

  var rows = List<List<Arc>>()
  for at, ahead in hints {
    invariant (old situations).keys().is_prefix_of(situations.keys()) and rows.size == at

    rows.push(@row(rule, contexts, sounds, ahead, edit situations))
  }

  // The lookahead starts at the end of the word, so the hint there is its first.
  State { rows, ending: columns_of(@insertion(rule, hints[0]), sounds) }
}

fn Situation.row(
  self,
  rule: Rule,
  contexts: Contexts,
  sounds: Set<Sound>,
  ahead: Matches,
  edit situations: Set<Situation>,
) -> List<Arc> {
  claim (old situations).keys().is_prefix_of(situations.keys())
  claim is_row_for(rule, contexts, sounds, ahead, self, result, situations.keys())

  var row = List<Arc>()
  for at, sound in column_sounds(sounds) {
    invariant (old situations).keys().is_prefix_of(situations.keys()) and row.size == at

    (output, next) = @step(rule, contexts, ahead, sound)
    row.push(Arc { output: columns_of(output, sounds), next: number(edit situations, next) })
  }

  row
}

fn columns_of(word: [Sound], sounds: Set<Sound>) -> List<Column> {
  claim named_by(result, sounds) == word

  word.map(sound => sounds.position(sound) else panic("a rule only writes sounds that it names"))
}
