// The idea: after reading a word backward, `reversed_inputs`' automaton is at the node of a Suffix
// that describes that word.
part of undoing

// ## One step of the transducer, and of the acceptor that reads its output

spec data AnySound { name: Sound }

spec fn is_pair(transducer: Transducer, outputs: Acceptor, pair: Pair) -> Bool {
  pair.state < transducer.states.size and pair.node < outputs.nodes.size
}

spec fn leads_to(
  transducer: Transducer,
  outputs: Acceptor,
  sound: Sound,
  hint: Int,
  from: Pair,
  to: Pair,
) -> Bool {
  from.node < outputs.nodes.size
    and transducer.has_row(from.state, hint)
    and transducer.next_state(from.state, hint, sound) == to.state
    and outputs.reached(from.node, transducer.written(from.state, hint, sound)) == to.node
}

spec fn is_accepted_from(
  transducer: Transducer,
  outputs: Acceptor,
  pair: Pair,
  rest: [Sound],
) -> Bool {
  is_pair(transducer, outputs, pair)
    and outputs.accepts_from(pair.node, transducer.output_from(pair.state, rest))
}

proof fn first_step(
  transducer: Transducer,
  outputs: Acceptor,
  from: Pair,
  sound: Sound,
  rest: [Sound],
) {
  spec hint = transducer.hint_for([sound] + rest)
  claim is_accepted_from(transducer, outputs, from, [sound] + rest) == any to: Pair {
    leads_to(transducer, outputs, sound, hint, from, to)
      and is_accepted_from(transducer, outputs, to, rest)
  }

  claim every to: Pair {
    if is_reachable(transducer, outputs, from)
        and leads_to(transducer, outputs, sound, hint, from, to) {
      is_reachable(transducer, outputs, to)
    }
  } by {
    spec any_sound = AnySound { name: sound }
    prove leads_to(transducer, outputs, any_sound.name, hint, from, to)
      == leads_to(transducer, outputs, sound, hint, from, to)
  }

  if is_pair(transducer, outputs, from) {
    state = transducer.next_state(from.state, hint, sound)
    written = transducer.written(from.state, hint, sound)
    prove ([sound] + rest)[1..] == rest
    prove transducer.output_from(from.state, [sound] + rest)
      == written + transducer.output_from(state, rest)
    reached_in_parts(outputs, from.node, written, transducer.output_from(state, rest))
    if outputs.reached(from.node, written) is some(node) {
      to = Pair { state, node }
      prove leads_to(transducer, outputs, sound, hint, from, to)
      prove is_accepted_from(transducer, outputs, from, [sound] + rest)
        == is_accepted_from(transducer, outputs, to, rest)
    }
  }
}

// ## The index of those steps

spec fn has_source(sources: Sources, hint: Size, to: Pair, from: Pair) -> Bool {
  sources.get((hint, to)) is some(found) and found.has(from)
}

spec fn are_sources(
  transducer: Transducer,
  outputs: Acceptor,
  sound: Sound,
  sources: Sources,
) -> Bool {
  opaque
  every hint: Size, to: Pair, from: Pair {
    if has_source(sources, hint, to, from) {
      leads_to(transducer, outputs, sound, hint, from, to)
    } else {
      not (is_reachable(transducer, outputs, from)
        and leads_to(transducer, outputs, sound, hint, from, to))
    }
  }
}

spec fn are_sources_before(
  transducer: Transducer,
  outputs: Acceptor,
  reachable: [List<Size>],
  sound: Sound,
  sources: Sources,
  state: Int,
  row: Int,
  nodes: [Size],
) -> Bool {
  every hint: Size, to: Pair, from: Pair {
    has_source(sources, hint, to, from)
      == (leads_to(transducer, outputs, sound, hint, from, to)
        and if (from.state, hint) == (state, row) {
          nodes.has(from.node)
        } else {
          (from.state, hint) < (state, row) and is_listed(reachable, from)
        })
  }
}

spec fn are_all_sources(
  transducer: Transducer,
  outputs: Acceptor,
  sources: Map<Sound, Sources>,
) -> Bool {
  (every sound, found in sources { are_sources(transducer, outputs, sound, found) })
    and (every sound in transducer.sounds { sources.has(sound) })
    and every node in outputs.nodes {
      every sound, _ in node.next { sources.has(sound) }
    }
}

// ## What a Suffix stands for

spec fn describes(
  transducer: Transducer,
  outputs: Acceptor,
  suffix: Suffix,
  word: [Sound],
) -> Bool {
  suffix.outlook == transducer.outlook_for(word)
    and every pair: Pair { is_right_about(transducer, outputs, suffix, pair, word) }
}

spec fn is_right_about(
  transducer: Transducer,
  outputs: Acceptor,
  suffix: Suffix,
  pair: Pair,
  word: [Sound],
) -> Bool {
  if suffix.pairs.has(pair) {
    is_accepted_from(transducer, outputs, pair, word)
  } else {
    is_hopeless_from(transducer, outputs, pair, word)
  }
}

spec fn is_hopeless_from(
  transducer: Transducer,
  outputs: Acceptor,
  pair: Pair,
  word: [Sound],
) -> Bool {
  not (is_reachable(transducer, outputs, pair)
    and is_accepted_from(transducer, outputs, pair, word))
}

spec fn is_hopeless(transducer: Transducer, outputs: Acceptor, word: [Sound]) -> Bool {
  every pair: Pair { is_hopeless_from(transducer, outputs, pair, word) }
}

spec fn extends(
  transducer: Transducer,
  outputs: Acceptor,
  suffix: Suffix,
  sound: Sound,
  longer: Suffix,
) -> Bool {
  opaque
  every word: AnyWord {
    if describes(transducer, outputs, suffix, word.sounds) {
      describes(transducer, outputs, longer, [sound] + word.sounds)
    }
  }
}

spec fn is_dead_end(
  transducer: Transducer,
  outputs: Acceptor,
  suffix: Suffix,
  sound: Sound,
) -> Bool {
  opaque
  every word: AnyWord {
    if describes(transducer, outputs, suffix, word.sounds) {
      is_hopeless(transducer, outputs, [sound] + word.sounds)
    }
  }
}

spec fn is_prepended(
  transducer: Transducer,
  suffix: Suffix,
  sound: Sound,
  sources: Sources,
  longer: Suffix,
) -> Bool {
  suffix.outlook < transducer.lookahead.size
    and longer.outlook == transducer.lookahead[suffix.outlook].next[transducer.column_of(sound)]
    and every from: Pair {
      longer.pairs.has(from) == any to in suffix.pairs {
        has_source(sources, transducer.lookahead[longer.outlook].hint, to, from)
      }
    }
}

proof fn prepending_extends(
  transducer: Transducer,
  outputs: Acceptor,
  suffix: Suffix,
  sound: Sound,
  sources: Sources,
  longer: Suffix,
) {
  require are_sources(transducer, outputs, sound, sources)
  require is_prepended(transducer, suffix, sound, sources, longer)
  claim extends(transducer, outputs, suffix, sound, longer)
  claim if longer.pairs.is_empty() { is_dead_end(transducer, outputs, suffix, sound) }

  prove every word: AnyWord {
    if describes(transducer, outputs, suffix, word.sounds) {
      describes(transducer, outputs, longer, [sound] + word.sounds)
    }
  } by {
    prove longer.outlook == transducer.outlook_for([sound] + word.sounds)
    prove every from: Pair {
      is_right_about(transducer, outputs, longer, from, [sound] + word.sounds)
    } by {
      first_step(transducer, outputs, from, sound, word.sounds)
    }
  }
}

// ## The automaton

spec fn is_known(transducer: Transducer, outputs: Acceptor, sound: Sound) -> Bool {
  transducer.sounds.has(sound) or any node in outputs.nodes { node.next.has(sound) }
}

proof fn unknown_sound_is_hopeless(
  transducer: Transducer,
  outputs: Acceptor,
  sound: Sound,
  rest: [Sound],
) {
  require not is_known(transducer, outputs, sound)
  claim is_hopeless(transducer, outputs, [sound] + rest)

  hint = transducer.hint_for([sound] + rest)
  prove every from: Pair {
    if is_pair(transducer, outputs, from) {
      not is_accepted_from(transducer, outputs, from, [sound] + rest)
    }
  } by {
    first_step(transducer, outputs, from, sound, rest)
    spec written = transducer.written(from.state, hint, sound)
    reached_in_parts(outputs, from.node, written[..written.size - 1], [sound])
  }
}

spec fn is_node_for(
  transducer: Transducer,
  outputs: Acceptor,
  suffix: Suffix,
  node: Node,
  suffixes: [Suffix],
) -> Bool {
  node.is_final == suffix.pairs.has(Pair { state: 0, node: 0 })
    and (every sound, index in node.next {
      index < suffixes.size and extends(transducer, outputs, suffix, sound, suffixes[index])
    })
    and every sound: AnySound {
      if is_known(transducer, outputs, sound.name) and not node.next.has(sound.name) {
        is_dead_end(transducer, outputs, suffix, sound.name)
      }
    }
}

spec fn are_nodes_for(
  transducer: Transducer,
  outputs: Acceptor,
  nodes: [Node],
  suffixes: [Suffix],
) -> Bool {
  nodes.size <= suffixes.size and every index, node in nodes {
    is_node_for(transducer, outputs, suffixes[index], node, suffixes)
  }
}

proof fn reading_backward(
  transducer: Transducer,
  outputs: Acceptor,
  found: Acceptor,
  suffixes: [Suffix],
  word: [Sound],
) {
  require are_nodes_for(transducer, outputs, found.nodes, suffixes)
  require describes(transducer, outputs, suffixes[0], [])
  claim match found.reached(0, word.reversed()) {
    some(index) => describes(transducer, outputs, suffixes[index], word)
    none => is_hopeless(transducer, outputs, word)
  }

  if word.size > 0 {
    sound = word[0]
    rest = word[1..]
    prove word == [sound] + rest
    reading_backward(transducer, outputs, found, suffixes, rest)
    reached_in_parts(found, 0, rest.reversed(), [sound])
    if found.reached(0, rest.reversed()) is none {
      prove every from: Pair { is_hopeless_from(transducer, outputs, from, word) } by {
        first_step(transducer, outputs, from, sound, rest)
      }
    } else if not is_known(transducer, outputs, sound) {
      unknown_sound_is_hopeless(transducer, outputs, sound, rest)
    }
  }
}

proof fn accepts_reversed_inputs(
  transducer: Transducer,
  outputs: Acceptor,
  found: Acceptor,
  suffixes: [Suffix],
) {
  require are_nodes_for(transducer, outputs, found.nodes, suffixes)
  require describes(transducer, outputs, suffixes[0], [])
  claim every word: AnyWord {
    found.accepts(word.sounds.reversed()) == outputs.accepts(transducer.output_from(0, word.sounds))
  } by {
    reading_backward(transducer, outputs, found, suffixes, word.sounds)
    prove is_reachable(transducer, outputs, Pair { state: 0, node: 0 })
  }
}

proof fn changes_nothing(word: [Sound]) {
  claim Transducer.unchanging().output_from(0, word) == word

  if word.size > 0 { changes_nothing(word[1..]) }
}
