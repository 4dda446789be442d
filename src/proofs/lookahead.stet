// The idea: each state of the lookahead table stands for a Matcher, which has read the rest of the
// word from its end.
part of compile

// ## What a hint means

// For each group, whether `rest` begins with the target and then one of the right sides.
spec fn tells_of(ahead: [Bool], rule: Rule, groups: [Group], rest: [Sound]) -> Bool {
  ahead.size == groups.size and every index, group in groups {
    ahead[index] == (rule.has_target_at(rest, 0) and group.matches_after(rest[rule.target.size..]))
  }
}

spec fn gives_hints(transducer: Transducer, rule: Rule, groups: [Group], hints: [Matches]) -> Bool {
  opaque
  transducer.hint_for([]) == 0 and every rest: AnyWord {
    hints.get(transducer.hint_for(rest.sounds)) is some(ahead)
      and tells_of(ahead, rule, groups, rest.sounds)
  }
}

// The right sides, each after the target, from the last slot to the first.
spec fn are_sides_ahead(sides: [List<Context>], rule: Rule, groups: [Group]) -> Bool {
  sides.size == groups.size and every index, group in groups {
    sides[index].size == group.afters.size and every at, after in group.afters {
      sides[index][at].touches_edge == after.touches_edge
        and identical(sides[index][at].slots, (rule.target + after.slots).reversed())
    }
  }
}

spec fn has_matches(matcher: Matcher, ahead: [Bool], contexts: Contexts) -> Bool {
  ahead.size == contexts.group_count
    and every group, is_ahead in ahead { is_ahead == matcher.has_match(group) }
}

proof fn mirrored(sounds: [Sound], slots: [Slot], touches_edge: Bool) {
  claim ends_with(sounds.reversed(), slots.reversed(), touches_edge)
    == begins_with(sounds, slots, touches_edge)

  if slots.size > 0 {
    mirrored(sounds, slots[1..], touches_edge)
    if sounds.size > 0 { mirrored(sounds[1..], slots[1..], touches_edge) }
  }
}

proof fn target_comes_first(sounds: [Sound], target: [Slot], after: [Slot], touches_edge: Bool) {
  require every slot in target { not slot.is_optional }
  claim begins_with(sounds, target + after, touches_edge)
    == (target.size <= sounds.size
      and (every at, slot in target { slot.sounds.has(sounds[at]) })
      and begins_with(sounds[target.size..], after, touches_edge))

  if target.size > 0 and sounds.size > 0 {
    target_comes_first(sounds[1..], target[1..], after, touches_edge)
  }
}

proof fn matches_tell_of(
  rule: Rule,
  groups: [Group],
  sides: [List<Context>],
  contexts: Contexts,
  matcher: Matcher,
  ahead: [Bool],
  rest: [Sound],
) {
  require are_sides_ahead(sides, rule, groups) and contexts.stands_for(sides)
  require matcher.has_read(contexts, rest.reversed()) and has_matches(matcher, ahead, contexts)
  claim tells_of(ahead, rule, groups, rest)

  prove every index, group in groups {
    ahead[index] == (rule.has_target_at(rest, 0) and group.matches_after(rest[rule.target.size..]))
  } by {
    // The matcher has read the word backward, and so it follows the sides backward too.
    reaching_a_root(matcher, contexts, sides, index, rest.reversed())
    prove every at, after in group.afters {
      ends_with(rest.reversed(), sides[index][at].slots, sides[index][at].touches_edge)
        == (rule.has_target_at(rest, 0)
          and begins_with(rest[rule.target.size..], after.slots, after.touches_edge))
    } by {
      mirrored(rest, rule.target + after.slots, after.touches_edge)
      target_comes_first(rest, rule.target, after.slots, after.touches_edge)
    }
  }
}

// ## The table

spec fn is_outlook_for(
  contexts: Contexts,
  sounds: Set<Sound>,
  outlook: Outlook,
  matcher: Matcher,
  matchers: [Matcher],
  hints: [Matches],
) -> Bool {
  outlook.hint < hints.size
    and has_matches(matcher, hints[outlook.hint], contexts)
    and every column, index in outlook.next {
      index < matchers.size
        and matcher.moves_to(contexts, sounds.keys().get(column), matchers[index])
    }
}

spec fn are_outlooks_for(
  contexts: Contexts,
  sounds: Set<Sound>,
  lookahead: [Outlook],
  matchers: [Matcher],
  hints: [Matches],
) -> Bool {
  lookahead.size <= matchers.size and every index, outlook in lookahead {
    is_outlook_for(contexts, sounds, outlook, matchers[index], matchers, hints)
  }
}

proof fn reading_from_the_end(
  transducer: Transducer,
  contexts: Contexts,
  matchers: [Matcher],
  hints: [Matches],
  rest: [Sound],
) {
  require contexts.are_named_by(transducer.sounds)
  require are_outlooks_for(contexts, transducer.sounds, transducer.lookahead, matchers, hints)
  require matchers[0].has_read(contexts, [])
  claim matchers[transducer.outlook_for(rest)].has_read(contexts, rest.reversed())

  if rest.size > 0 {
    reading_from_the_end(transducer, contexts, matchers, hints, rest[1..])

    // The first sound is the last that it reads.
    matcher = matchers[transducer.outlook_for(rest[1..])]
    next = matchers[transducer.outlook_for(rest)]
    reading_one_more(matcher, contexts, transducer.sounds, rest[1..].reversed(), rest[0], next)
  }
}

proof fn outlooks_give_hints(
  rule: Rule,
  groups: [Group],
  sides: [List<Context>],
  contexts: Contexts,
  sounds: Set<Sound>,
  lookahead: [Outlook],
  matchers: [Matcher],
  hints: [Matches],
) {
  require are_sides_ahead(sides, rule, groups) and contexts.stands_for(sides)
  require contexts.are_named_by(sounds)
  require are_outlooks_for(contexts, sounds, lookahead, matchers, hints)
  require lookahead.size > 0 and lookahead[0].hint == 0 and matchers[0].has_read(contexts, [])
  claim every transducer: Transducer {
    if identical(transducer.sounds, sounds) and transducer.lookahead == lookahead {
      gives_hints(transducer, rule, groups, hints)
    }
  } by {
    prove every rest: AnyWord {
      hints.get(transducer.hint_for(rest.sounds)) is some(ahead)
        and tells_of(ahead, rule, groups, rest.sounds)
    } by {
      reading_from_the_end(transducer, contexts, matchers, hints, rest.sounds)
      spec outlook = transducer.outlook_for(rest.sounds)
      matches_tell_of(
        rule,
        groups,
        sides,
        contexts,
        matchers[outlook],
        hints[lookahead[outlook].hint],
        rest.sounds,
      )
    }
  }
}
