// The idea: each state of the main table stands for a Situation, and from there the table writes
// just what that situation still owes of the changed word.
part of compile

spec fn carries_out(transducer: Transducer, rule: Rule) -> Bool {
  opaque
  every word: AnyWord {
    transducer.output_from(0, word.sounds) == rule.applied_from(word.sounds, 0)
  }
}

proof fn carried_out_in_order(transducers: [Transducer], rules: [Rule], word: [Sound]) {
  require transducers.size == rules.size
  require every at, transducer in transducers { carries_out(transducer, rules[at]) }
  claim descendant(transducers, word) == applied_in_order(rules, word)

  if rules.size > 0 {
    last = rules.size - 1
    carried_out_in_order(transducers[..last], rules[..last], word)

    // The last rule works on what the others made.
    earlier = AnyWord { sounds: applied_in_order(rules[..last], word) }
    prove transducers[last].output_from(0, earlier.sounds)
      == rules[last].applied_from(earlier.sounds, 0)
  }
}

// ## A replacement that's under way

// It has the sounds that the rest of the replacement needs, as far as it has read `matched`.
spec fn Rewrite.is_for(self, rule: Rule, matched: [Sound]) -> Bool {
  done = rule.replacement.size - @unwritten.size
  done >= 0 and every at, sound in @unwritten {
    if rule.replacement[done + at] is :mapped(position, _) and position >= @sounds_read {
      sound is none
    } else {
      sound == rule.replacement[done + at].sound_for(matched)
    }
  }
}

spec fn Rewrite.owed(self, rule: Rule, matched: [Sound]) -> [Sound] {
  rule.replacing(matched)[max(rule.replacement.size - @unwritten.size, 0)..]
}

spec fn Rewrite.writes(self, known: [Sound], after: Rewrite) -> Bool {
  known.size <= @unwritten.size
    and (every at, sound in known { @unwritten[at] == sound })
    and after.sounds_read == @sounds_read
    and after.unwritten == @unwritten[known.size..]
    and (after.unwritten.is_empty() or after.unwritten[0] is none)
}

// These three take none for a rewrite that has yet to start.
spec fn count_read(rewrite: Rewrite?) -> Int { rewrite?.sounds_read else 0 }

spec fn owed_by(rule: Rule, matched: [Sound], rewrite: Rewrite?) -> [Sound] {
  if rewrite is some(started) { started.owed(rule, matched) } else { rule.replacing(matched) }
}

spec fn is_next_of(rule: Rule, matched: [Sound], rewrite: Rewrite?, sound: Sound) -> Bool {
  at = count_read(rewrite)
  at < rule.target.size
    and matched.get(at) == sound
    and rule.target[at].sounds.has(sound)
    and if rewrite is some(started) { started.is_for(rule, matched) }
}

spec fn goes_on(
  rule: Rule,
  matched: [Sound],
  before: Rewrite?,
  output: [Sound],
  after: Rewrite?,
) -> Bool {
  if count_read(before) + 1 == rule.target.size {
    after is none and owed_by(rule, matched, before) == output
  } else {
    after is some(rest)
      and rest.sounds_read == count_read(before) + 1
      and rest.is_for(rule, matched)
      and owed_by(rule, matched, before) == output + rest.owed(rule, matched)
  }
}

// ## What a Situation stands for

spec fn are_contexts_behind(contexts: Contexts, rule: Rule, groups: [Group]) -> Bool {
  are_groups_of(groups, rule.environments)
    and contexts.stands_for(groups.map(group => group.befores))
}

spec fn Situation.finds_match(self, ahead: [Bool]) -> Bool {
  any group, is_ahead in ahead { is_ahead and @behind.has_match(group) }
}

spec fn Situation.is_first(self, contexts: Contexts) -> Bool {
  @behind.has_read(contexts, []) and @rewrite is none
}

// It's the situation after the word's first `at` sounds.
spec fn Situation.is_at(self, rule: Rule, contexts: Contexts, word: [Sound], at: Int) -> Bool {
  if not (0 <= at <= word.size and @behind.has_read(contexts, word[..at])) { return false }
  rewrite = @rewrite else return true
  start = at - rewrite.sounds_read
  rewrite.sounds_read < rule.target.size
    and rule.has_target_at(word, start)
    and rewrite.is_for(rule, word[start..start + rule.target.size])
}

spec fn Situation.owed(self, rule: Rule, word: [Sound], at: Int) -> [Sound] {
  start = at - count_read(@rewrite)
  end = start + rule.target.size
  if @rewrite is some(rewrite) and 0 <= start and end <= word.size {
    rewrite.owed(rule, word[start..end]) + rule.applied_from(word, end)
  } else if 0 <= at <= word.size {
    rule.applied_from(word, at)
  } else {
    []
  }
}

spec fn Situation.inserted(self, rule: Rule, ahead: [Bool]) -> [Sound] {
  if rule.target.is_empty() and @finds_match(ahead) { rule.replacing([]) } else { [] }
}

spec fn is_replacement(
  rule: Rule,
  before: Situation,
  ahead: [Bool],
  sound: Sound?,
  output: [Sound],
  after: Rewrite?,
) -> Bool {
  if rule.target.is_empty() or (before.rewrite is none and not before.finds_match(ahead)) {
    return after is none and output == if sound is some(name) { [name] } else { [] }
  }

  every matched: AnyWord {
    if sound is some(name) and is_next_of(rule, matched.sounds, before.rewrite, name) {
      goes_on(rule, matched.sounds, before.rewrite, output, after)
    }
  }
}

spec fn is_step(
  rule: Rule,
  contexts: Contexts,
  before: Situation,
  ahead: [Bool],
  sound: Sound?,
  output: [Sound],
  after: Situation,
) -> Bool {
  opaque
  inserted = before.inserted(rule, ahead)
  before.behind.moves_to(contexts, sound, after.behind)
    and inserted.is_prefix_of(output)
    and is_replacement(rule, before, ahead, sound, output[inserted.size..], after.rewrite)
}

proof fn found_match_applies(
  rule: Rule,
  groups: [Group],
  contexts: Contexts,
  situation: Situation,
  ahead: [Bool],
  word: [Sound],
  at: Int,
) {
  require are_contexts_behind(contexts, rule, groups) and 0 <= at <= word.size
  require situation.behind.has_read(contexts, word[..at])
    and tells_of(ahead, rule, groups, word[at..])
  claim situation.finds_match(ahead) == rule.applies_at(word, at)

  // The matcher tells of each group's left sides, as the hint does of its right sides.
  prove every index, group in groups {
    situation.behind.has_match(index) == group.matches_before(word[..at])
  } by {
    reaching_a_root(situation.behind, contexts, groups.map(each => each.befores), index, word[..at])
  }
}

proof fn one_step(
  rule: Rule,
  groups: [Group],
  contexts: Contexts,
  sounds: Set<Sound>,
  before: Situation,
  ahead: [Bool],
  output: [Sound],
  after: Situation,
  word: [Sound],
  at: Int,
) {
  require rule.is_named_by(sounds)
    and contexts.are_named_by(sounds)
    and are_contexts_behind(contexts, rule, groups)
  require 0 <= at < word.size
    and before.is_at(rule, contexts, word, at)
    and tells_of(ahead, rule, groups, word[at..])
  require is_step(rule, contexts, before, ahead, if_named(sounds, word[at]), output, after)

  spec written = if sounds.has(word[at]) { output } else { output + [word[at]] }
  claim after.is_at(rule, contexts, word, at + 1)
  claim before.owed(rule, word, at) == written + after.owed(rule, word, at + 1)

  found_match_applies(rule, groups, contexts, before, ahead, word, at)
  reading_one_more(before.behind, contexts, sounds, word[..at], word[at], after.behind)
  prove word[..at] + [word[at]] == word[..at + 1]
  inserted = before.inserted(rule, ahead)
  prove is_replacement(
    rule,
    before,
    ahead,
    if_named(sounds, word[at]),
    output[inserted.size..],
    after.rewrite,
  )
  if rule.target.size > 0 and (before.rewrite is not none or rule.applies_at(word, at)) {
    start = at - count_read(before.rewrite)
    end = start + rule.target.size
    matched = AnyWord { sounds: word[start..end] }
    prove is_next_of(rule, matched.sounds, before.rewrite, word[at]) and sounds.has(word[at])
  }
}

// ## The table

spec fn named_by(columns: [Column], sounds: Set<Sound>) -> [Sound] {
  columns.map(column => sounds.keys().get(column) else "")
}

spec fn is_row_for(
  rule: Rule,
  contexts: Contexts,
  sounds: Set<Sound>,
  ahead: [Bool],
  situation: Situation,
  row: [Arc],
  situations: [Situation],
) -> Bool {
  every column, arc in row {
    arc.next < situations.size
      and is_step(
        rule,
        contexts,
        situation,
        ahead,
        sounds.keys().get(column),
        named_by(arc.output, sounds),
        situations[arc.next],
      )
  }
}

spec fn is_state_for(
  rule: Rule,
  contexts: Contexts,
  sounds: Set<Sound>,
  hints: [Matches],
  situation: Situation,
  state: State,
  situations: [Situation],
) -> Bool {
  state.rows.size == hints.size
    and hints.size > 0
    and named_by(state.ending, sounds) == situation.inserted(rule, hints[0])
    and every hint, row in state.rows {
      is_row_for(rule, contexts, sounds, hints[hint], situation, row, situations)
    }
}

spec fn are_states_for(
  rule: Rule,
  contexts: Contexts,
  sounds: Set<Sound>,
  hints: [Matches],
  states: [State],
  situations: [Situation],
) -> Bool {
  states.size <= situations.size and every index, state in states {
    is_state_for(rule, contexts, sounds, hints, situations[index], state, situations)
  }
}

proof fn writes_what_is_owed(
  transducer: Transducer,
  rule: Rule,
  groups: [Group],
  contexts: Contexts,
  hints: [Matches],
  situations: [Situation],
  state: Int,
  word: [Sound],
  at: Int,
) {
  spec sounds = transducer.sounds

  require rule.is_named_by(sounds)
    and contexts.are_named_by(sounds)
    and are_contexts_behind(contexts, rule, groups)
    and gives_hints(transducer, rule, groups, hints)
  require are_states_for(rule, contexts, sounds, hints, transducer.states, situations)
  require 0 <= state < transducer.states.size and situations[state].is_at(rule, contexts, word, at)
  decreases word.size - at

  claim transducer.output_from(state, word[at..]) == situations[state].owed(rule, word, at)

  rest = AnyWord { sounds: word[at..] }
  hint = transducer.hint_for(rest.sounds)
  if at == word.size {
    found_match_applies(rule, groups, contexts, situations[state], hints[hint], word, at)
  } else {
    column = transducer.column_of(word[at])
    arc = transducer.states[state].rows[hint][column]
    output = named_by(arc.output, sounds)
    prove transducer.names_of(arc.output) == output
    one_step(
      rule,
      groups,
      contexts,
      sounds,
      situations[state],
      hints[hint],
      output,
      situations[arc.next],
      word,
      at,
    )
    writes_what_is_owed(
      transducer,
      rule,
      groups,
      contexts,
      hints,
      situations,
      arc.next,
      word,
      at + 1,
    )
  }
}

proof fn states_carry_out(
  rule: Rule,
  groups: [Group],
  contexts: Contexts,
  sounds: Set<Sound>,
  hints: [Matches],
  states: [State],
  situations: [Situation],
) {
  require rule.is_named_by(sounds)
    and contexts.are_named_by(sounds)
    and are_contexts_behind(contexts, rule, groups)
  require are_states_for(rule, contexts, sounds, hints, states, situations)
  require situations.size > 0 and situations[0].is_first(contexts)
  claim every transducer: Transducer {
    if identical(transducer.sounds, sounds)
        and transducer.states == states
        and gives_hints(transducer, rule, groups, hints) {
      carries_out(transducer, rule)
    }
  } by {
    prove every word: AnyWord {
      transducer.output_from(0, word.sounds) == rule.applied_from(word.sounds, 0)
    } by {
      writes_what_is_owed(transducer, rule, groups, contexts, hints, situations, 0, word.sounds, 0)
    }
  }
}
