// The idea: a Matcher's progress says just which slots the sounds that it has read can fill, and
// each state of the lookahead table stands for a Matcher.
part of compile

// ## A matcher

spec fn is_progress(progress: [Bool], context: Context, sounds: [Sound]) -> Bool {
  progress.size == context.slots.size + 1 and every count, is_filled in progress {
    is_filled == ends_with(sounds, context.slots[..count], context.touches_edge)
  }
}

spec fn is_move(progress: [Bool], context: Context, sound: Sound?, next: [Bool]) -> Bool {
  progress.size >= context.slots.size
    and next.size == context.slots.size + 1
    and next[0] == not context.touches_edge
    and every at, slot in context.slots {
      next[at + 1]
        == ((progress[at] and sound is some(name) and slot.sounds.has(name))
          or (next[at] and slot.is_optional))
    }
}

spec fn Matcher.has_read(self, contexts: [Context], sounds: [Sound]) -> Bool {
  @progress.size == contexts.size
    and every index, context in contexts { is_progress(@progress[index], context, sounds) }
}

spec fn Matcher.moves_to(self, contexts: [Context], sound: Sound?, next: Matcher) -> Bool {
  opaque
  @progress.size >= contexts.size
    and next.progress.size == contexts.size
    and every index, context in contexts {
      is_move(@progress[index], context, sound, next.progress[index])
    }
}

spec fn Matcher.has_fits(self, fits: [Bool]) -> Bool {
  fits.size == @progress.size
    and every index, progress in @progress { progress.last() == fits[index] }
}

// The sound as its column has it.
spec fn if_named(named: Set<Sound>, sound: Sound) -> Sound? {
  if named.has(sound) { some(sound) } else { none }
}

proof fn reading_one_more(
  matcher: Matcher,
  contexts: [Context],
  named: Set<Sound>,
  sounds: [Sound],
  sound: Sound,
  next: Matcher,
) {
  require every context in contexts { has_sounds_of(named, context.slots) }
  require matcher.has_read(contexts, sounds)
    and matcher.moves_to(contexts, if_named(named, sound), next)
  claim next.has_read(contexts, sounds + [sound])
}

// ## What a hint means

// For each environment, whether `rest` begins with the target and then the right side.
spec fn tells_of(ahead: [Bool], rule: Rule, rest: [Sound]) -> Bool {
  ahead.size == rule.environments.size and every index, environment in rule.environments {
    ahead[index]
      == (rule.has_target_at(rest, 0)
        and begins_with(
          rest[rule.target.size..],
          environment.after.slots,
          environment.after.touches_edge,
        ))
  }
}

spec fn gives_hints(transducer: Transducer, rule: Rule, hints: [Fits]) -> Bool {
  opaque
  transducer.hint_for([]) == 0 and every rest: AnyWord {
    hints.get(transducer.hint_for(rest.sounds)) is some(ahead)
      and tells_of(ahead, rule, rest.sounds)
  }
}

spec fn are_contexts_ahead(contexts: [Context], rule: Rule) -> Bool {
  contexts.size == rule.environments.size and every index, environment in rule.environments {
    contexts[index].touches_edge == environment.after.touches_edge
      and identical(contexts[index].slots, (rule.target + environment.after.slots).reversed())
  }
}

proof fn mirrored(sounds: [Sound], slots: [Slot], touches_edge: Bool) {
  claim ends_with(sounds.reversed(), slots.reversed(), touches_edge)
    == begins_with(sounds, slots, touches_edge)

  if slots.size > 0 {
    mirrored(sounds, slots[1..], touches_edge)
    if sounds.size > 0 { mirrored(sounds[1..], slots[1..], touches_edge) }
  }
}

proof fn target_comes_first(sounds: [Sound], target: [Slot], after: [Slot], touches_edge: Bool) {
  require every slot in target { not slot.is_optional }
  claim begins_with(sounds, target + after, touches_edge)
    == (target.size <= sounds.size
      and (every at, slot in target { slot.sounds.has(sounds[at]) })
      and begins_with(sounds[target.size..], after, touches_edge))

  if target.size > 0 and sounds.size > 0 {
    target_comes_first(sounds[1..], target[1..], after, touches_edge)
  }
}

proof fn fits_tell_of(
  rule: Rule,
  contexts: [Context],
  matcher: Matcher,
  ahead: [Bool],
  rest: [Sound],
) {
  require are_contexts_ahead(contexts, rule)
  require matcher.has_read(contexts, rest.reversed()) and matcher.has_fits(ahead)
  claim tells_of(ahead, rule, rest)

  prove every index, environment in rule.environments {
    ahead[index]
      == (rule.has_target_at(rest, 0)
        and begins_with(
          rest[rule.target.size..],
          environment.after.slots,
          environment.after.touches_edge,
        ))
  } by {
    spec after = environment.after
    mirrored(rest, rule.target + after.slots, after.touches_edge)
    target_comes_first(rest, rule.target, after.slots, after.touches_edge)
  }
}

// ## The table

spec fn is_outlook_for(
  contexts: [Context],
  sounds: Set<Sound>,
  outlook: Outlook,
  matcher: Matcher,
  matchers: [Matcher],
  hints: [Fits],
) -> Bool {
  outlook.hint < hints.size
    and matcher.has_fits(hints[outlook.hint])
    and every column, index in outlook.next {
      index < matchers.size
        and matcher.moves_to(contexts, sounds.keys().get(column), matchers[index])
    }
}

spec fn are_outlooks_for(
  contexts: [Context],
  sounds: Set<Sound>,
  lookahead: [Outlook],
  matchers: [Matcher],
  hints: [Fits],
) -> Bool {
  lookahead.size <= matchers.size and every index, outlook in lookahead {
    is_outlook_for(contexts, sounds, outlook, matchers[index], matchers, hints)
  }
}

proof fn reading_from_the_end(
  transducer: Transducer,
  contexts: [Context],
  matchers: [Matcher],
  hints: [Fits],
  rest: [Sound],
) {
  require every context in contexts { has_sounds_of(transducer.sounds, context.slots) }
  require are_outlooks_for(contexts, transducer.sounds, transducer.lookahead, matchers, hints)
  require matchers[0].has_read(contexts, [])
  claim matchers[transducer.outlook_for(rest)].has_read(contexts, rest.reversed())

  if rest.size > 0 {
    reading_from_the_end(transducer, contexts, matchers, hints, rest[1..])
    matcher = matchers[transducer.outlook_for(rest[1..])]
    next = matchers[transducer.outlook_for(rest)]
    reading_one_more(matcher, contexts, transducer.sounds, rest[1..].reversed(), rest[0], next)
  }
}

proof fn outlooks_give_hints(
  rule: Rule,
  contexts: [Context],
  sounds: Set<Sound>,
  lookahead: [Outlook],
  matchers: [Matcher],
  hints: [Fits],
) {
  require rule.is_named_by(sounds) and are_contexts_ahead(contexts, rule)
  require are_outlooks_for(contexts, sounds, lookahead, matchers, hints)
  require lookahead.size > 0 and lookahead[0].hint == 0 and matchers[0].has_read(contexts, [])
  claim every transducer: Transducer {
    if identical(transducer.sounds, sounds) and transducer.lookahead == lookahead {
      gives_hints(transducer, rule, hints)
    }
  } by {
    prove every rest: AnyWord {
      hints.get(transducer.hint_for(rest.sounds)) is some(ahead)
        and tells_of(ahead, rule, rest.sounds)
    } by {
      reading_from_the_end(transducer, contexts, matchers, hints, rest.sounds)
      spec outlook = transducer.outlook_for(rest.sounds)
      fits_tell_of(rule, contexts, matchers[outlook], hints[lookahead[outlook].hint], rest.sounds)
    }
  }
}
