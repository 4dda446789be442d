// Turns rules into transducers.
//
// The lookahead table finds the places where the target and an environment's right side begin. The
// main table follows the left sides, and replaces the target where both sides of one environment
// fit.
import ./machine { Machine }
import ./numbering { number }
import ./rule { Context, Rule }
import ./spelling { Sound, Word }
import ./transducer { Arc, Column, Outlook, State, Transducer }

pub fn compile(rules: [Rule]) -> Machine { Machine { transducers: rules.map(compile_rule) } }

fn compile_rule(rule: Rule) -> Transducer {
  sounds = rule.sounds()
  (lookahead, hints) = lookahead_table(rule, sounds)
  states = main_table(rule, sounds, hints)
  Transducer.of(sounds, lookahead, states) else panic("a compiled rule's tables are complete")
}

// ## Following contexts through a word

// Item i says whether the latest sounds can fill a context's first i slots.
type Progress = List<Bool>

// For each environment, whether one of its sides fits at some place in a word.
type Fits = List<Bool>

// The progress of one side of each environment.
data Matcher { progress: List<Progress> }

fn Matcher.new(contexts: [Context]) -> Matcher {
  Matcher {
    progress: contexts.map(context => {
      var progress: Progress = [true]
      for at, slot in context.slots { progress.push(progress[at] and slot.is_optional) }
      progress
    }),
  }
}

fn Matcher.read(edit self, contexts: [Context], sound: Sound?) {
  for index, context in contexts {
    // A new match can begin after any sound, unless it has to begin at the word's edge.
    var next: Progress = [not context.touches_edge]
    for at, slot in context.slots {
      is_filled = @progress[index][at] and sound is some(name) and slot.sounds.has(name)
      next.push(is_filled or (next[at] and slot.is_optional))
    }

    @progress[index] = next
  }
}

fn Matcher.fits(self) -> Fits { @progress.map(progress => progress[progress.size - 1]) }

// The sound that each column reads. The last is none, for any sound that the rule doesn't name.
fn column_sounds(sounds: Set<Sound>) -> List<Sound?> {
  var columns: List<Sound?> = sounds.map(sound => some(sound))
  columns.push(none)
  columns
}

// ## The lookahead table

// Also returns what each hint means.
fn lookahead_table(rule: Rule, sounds: Set<Sound>) -> (List<Outlook>, List<Fits>) {
  columns = column_sounds(sounds)
  contexts = rule.environments.map(environment => {
    Context {
      ..environment.after,
      slots: environment.after.slots.reversed() + rule.target.reversed(),
    }
  })

  var matchers = Set.of([Matcher(contexts)]), hints = Set<Fits>(), lookahead = List<Outlook>()
  while lookahead.size < matchers.size {
    matcher = copy matchers.key_at(lookahead.size)
    var next = List<Size>()
    for sound in columns {
      var moved = copy matcher
      moved.read(contexts, sound)
      next.push(number(edit matchers, moved))
    }

    lookahead.push(Outlook { hint: number(edit hints, matcher.fits()), next })
  }

  (lookahead, hints.into_list())
}

// ## The main table

// A replacement that's under way. `unwritten` is the rest of it, with none for each sound that
// depends on a part of the target that's still to come.
data Rewrite { sounds_read: Size = 0, unwritten: List<Sound?> }

fn Rewrite.new(rule: Rule) -> Rewrite {
  Rewrite {
    unwritten: rule.replacement.map(piece => if piece is :fixed(sound) {
      some(sound)
    } else {
      none
    }),
  }
}

// Takes in the next sound of the target.
fn Rewrite.read(edit self, rule: Rule, sound: Sound) {
  for at, piece in rule.replacement.last_items(@unwritten.size) {
    if piece is :mapped(position, to) and position == @sounds_read { @unwritten[at] = to[sound] }
  }

  @sounds_read += 1
}

// Writing each sound as soon as it's known saves the states that would have to remember it.
fn Rewrite.write_known(edit self) -> Word {
  count = @unwritten.find_where(sound => sound is none) else @unwritten.size
  known = @unwritten[..count].filter_map(sound => sound)
  @unwritten.remove_range(0, count)
  known
}

// What a state of the main table remembers.
data Situation { behind: Matcher, rewrite: Rewrite? = none }

fn Situation.is_at_match(self, ahead: Fits) -> Bool {
  for index, fits in @behind.fits() {
    if fits and ahead[index] { return true }
  }

  false
}

fn Situation.insertion(self, rule: Rule, ahead: Fits) -> Word {
  if not (rule.target.is_empty() and @is_at_match(ahead)) { return [] }
  var rewrite = Rewrite(rule)
  rewrite.write_known()
}

// Returns what to write for the next sound. A sound that the rule doesn't name writes itself.
fn Situation.replace(edit self, rule: Rule, ahead: Fits, sound: Sound?) -> Word {
  under_way = @rewrite.take()
  name = sound else return []
  if rule.target.is_empty() or (under_way is none and not @is_at_match(ahead)) { return [name] }

  var rewrite = under_way else Rewrite(rule)

  // The lookahead has seen the whole target, so no word takes this arc. It only fills the table.
  if not rule.target[rewrite.sounds_read].sounds.has(name) { return [name] }

  rewrite.read(rule, name)
  output = rewrite.write_known()
  if rewrite.sounds_read < rule.target.size { @rewrite = rewrite }
  output
}

fn main_table(rule: Rule, sounds: Set<Sound>, hints: [Fits]) -> List<State> {
  columns = column_sounds(sounds)
  contexts = rule.environments.map(environment => environment.before)
  var situations = Set.of([Situation { behind: Matcher(contexts) }]), states = List<State>()
  while states.size < situations.size {
    situation = copy situations.key_at(states.size)
    rows = hints.map(ahead => columns.map(sound => {
      var next = copy situation
      output = situation.insertion(rule, ahead) + next.replace(rule, ahead, sound)
      next.behind.read(contexts, sound)
      Arc { output: columns_of(output, sounds), next: number(edit situations, next) }
    }))

    // The lookahead starts at the end of the word, so the hint there is its first.
    states.push(State { rows, ending: columns_of(situation.insertion(rule, hints[0]), sounds) })
  }

  states
}

fn columns_of(word: [Sound], sounds: Set<Sound>) -> List<Column> {
  word.map(sound => sounds.position(sound) else panic("a rule only writes sounds that it names"))
}
