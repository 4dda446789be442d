// Sorts a rule's environments into groups, so that its tables needn't tell them all apart.
import ./rule { Context, Environment, Slot, begins_with, ends_with, has_sounds_of }
import ./spelling { AnyWord, Sound }

// Each of these left sides makes an environment with each of these right sides.
pub data Group { befores: List<Context>, afters: List<Context> }

// Right sides are in one group if they go with just the same left sides.
pub fn groups_of(environments: [Environment]) -> List<Group> {
  claim are_groups_of(result, environments) by { grouping_keeps_meaning(result, environments) }
  claim every named: Set<Sound> {
    if every environment in environments { environment.is_named_by(named) } {
      are_named_by(result, named)
    }
  }

  var groups = List<Group>()
  for done, Environment { after, .. } in environments {
    invariant every group in groups { group.is_from(environments) }
    invariant every earlier in 0..done {
      any group in groups { group.afters.has(environments[earlier].after) }
    }

    if groups.any(group => group.afters.has(after)) { continue }
    befores = environments.filter(other => other.after == after).map(other => other.before)
    match groups.find_where(group => have_same_contexts(group.befores, befores)) {
      some(at) => groups[at].afters.push(after)
      none => groups.push(Group { befores, afters: [after] })
    }
  }

  groups
}

fn have_same_contexts(first: [Context], second: [Context]) -> Bool {
  first.all(context => second.has(context)) and second.all(context => first.has(context))
}

// ## What a group means

pub spec fn Group.matches_before(self, earlier: [Sound]) -> Bool {
  any context in @befores { ends_with(earlier, context.slots, context.touches_edge) }
}

pub spec fn Group.matches_after(self, later: [Sound]) -> Bool {
  any context in @afters { begins_with(later, context.slots, context.touches_edge) }
}

// The groups allow a change between two stretches of sounds just where the environments do.
pub spec fn are_groups_of(groups: [Group], environments: [Environment]) -> Bool {
  opaque
  every earlier: AnyWord, later: AnyWord {
    (any group in groups {
      group.matches_before(earlier.sounds) and group.matches_after(later.sounds)
    })
      == any environment in environments {
        ends_with(earlier.sounds, environment.before.slots, environment.before.touches_edge)
          and begins_with(later.sounds, environment.after.slots, environment.after.touches_edge)
      }
  }
}

pub spec fn are_named_by(groups: [Group], named: Set<Sound>) -> Bool {
  every group in groups {
    (every before in group.befores { has_sounds_of(named, before.slots) })
      and every after in group.afters { has_sounds_of(named, after.slots) }
  }
}

// Each of its right sides is an environment's, and goes with just the group's left sides.
spec fn Group.is_from(self, environments: [Environment]) -> Bool {
  @afters.size > 0 and every after in @afters { are_partners(@befores, after, environments) }
}

spec fn are_partners(befores: [Context], after: Context, environments: [Environment]) -> Bool {
  befores.size > 0
    and (every before in befores {
      any environment in environments {
        environment.before == before and environment.after == after
      }
    })
    and every environment in environments {
      if environment.after == after { befores.has(environment.before) }
    }
}

// Sets are equal whatever their order, and so it takes an induction to see that they match alike.
proof fn equal_slots_match_alike(
  sounds: [Sound],
  slots: [Slot],
  others: [Slot],
  touches_edge: Bool,
) {
  require slots == others
  claim begins_with(sounds, slots, touches_edge) == begins_with(sounds, others, touches_edge)
  claim ends_with(sounds, slots, touches_edge) == ends_with(sounds, others, touches_edge)

  if slots.size > 0 {
    last = slots.size - 1
    equal_slots_match_alike(sounds, slots[1..], others[1..], touches_edge)
    equal_slots_match_alike(sounds, slots[..last], others[..last], touches_edge)
    if sounds.size > 0 {
      equal_slots_match_alike(sounds[1..], slots[1..], others[1..], touches_edge)
      equal_slots_match_alike(
        sounds[..sounds.size - 1],
        slots[..last],
        others[..last],
        touches_edge,
      )
    }
  }
}

proof fn grouping_keeps_meaning(groups: [Group], environments: [Environment]) {
  require every group in groups { group.is_from(environments) }
  require every environment in environments {
    any group in groups { group.afters.has(environment.after) }
  }

  claim are_groups_of(groups, environments)

  prove every word: AnyWord, context: Context, other: Context {
    if context == other {
      begins_with(word.sounds, context.slots, context.touches_edge)
          == begins_with(word.sounds, other.slots, other.touches_edge)
        and ends_with(word.sounds, context.slots, context.touches_edge)
          == ends_with(word.sounds, other.slots, other.touches_edge)
    }
  } by {
    equal_slots_match_alike(word.sounds, context.slots, other.slots, context.touches_edge)
  }
}
