// Turns rules into machines.
//
// A transducer can't look ahead, so it holds sounds back until it knows whether the rule applies to
// them. Its states are all the situations that reading a word can lead to.
import ./machine { Machine }
import ./numbering { number }
import ./rule { Context, Rule, Slot }
import ./spelling { Sound }
import ./transducer { Arc, Column, State, Transducer }

// Returns one machine that applies the rules in order.
pub fn compile(rules: [Rule]) -> Machine { Machine { transducers: rules.map(compile_rule) } }

// Item i says whether the sounds read so far can fill the first i slots of a pattern.
type Progress = List<Bool>

fn first_progress(slots: [Slot]) -> Progress {
  var progress: Progress = [true]
  for at, slot in slots { progress.push(progress[at] and slot.is_optional) }
  progress
}

// `can_restart` lets a new match begin after this sound.
fn advance(progress: Progress, slots: [Slot], sound: Sound?, can_restart: Bool) -> Progress {
  var next: Progress = [can_restart]
  for at, slot in slots {
    is_filled = progress[at] and sound is some(name) and slot.sounds.has(name)
    next.push(is_filled or (next[at] and slot.is_optional))
  }

  next
}

// What follows the held sounds. A stranger is a sound that the rule doesn't name.
type Ahead = not_read_yet | stranger | end_of_word

type Verdict = matches | differs | undecided

// Whether the held sounds begin with what the context asks for.
fn match_context(context: Context, held: [Sound], ahead: Ahead) -> Verdict {
  complete = context.slots.size
  var progress = first_progress(context.slots)
  for sound in held {
    if progress[complete] and not context.touches_edge { return :matches }
    progress = advance(progress, context.slots, sound, can_restart: false)
  }

  if progress[complete] and (not context.touches_edge or ahead is :end_of_word) { return :matches }
  if ahead is :not_read_yet and progress.has(true) { :undecided } else { :differs }
}

// `behind` has the progress of each environment's left side, just before the first held sound.
data Situation { behind: List<Progress>, held: List<Sound> = [] }

// Whether the rule applies at the first held sound.
fn Situation.verdict(self, rule: Rule, ahead: Ahead) -> Verdict {
  var verdict = Verdict.differs
  for at, sound in @held.first_items(rule.target.size) {
    if not rule.target[at].sounds.has(sound) { return :differs }
  }

  for at, environment in rule.environments {
    if not @behind[at][environment.before.slots.size] { continue }
    if @held.size < rule.target.size {
      return if ahead is :not_read_yet { :undecided } else { :differs }
    }

    match match_context(environment.after, @held[rule.target.size..], ahead) {
      :matches => return :matches
      :undecided => verdict = :undecided
      :differs => {}
    }
  }

  verdict
}

// Moves past a sound of the input, which is none for a stranger.
fn Situation.pass(edit self, rule: Rule, sound: Sound?) {
  for at, environment in rule.environments {
    before = environment.before
    @behind[at] = advance(@behind[at], before.slots, sound, can_restart: not before.touches_edge)
  }
}

fn Situation.release(edit self, rule: Rule) -> Sound {
  sound = @held.remove(0)
  @pass(rule, sound)
  sound
}

// Lets go of all the held sounds whose fate is known, and returns what they become.
fn Situation.settle(edit self, rule: Rule, ahead: Ahead) -> List<Sound> {
  var output = List<Sound>()
  while not @held.is_empty() {
    match @verdict(rule, ahead) {
      :undecided => return output
      :differs => output.push(@release(rule))
      :matches => {
        output += replacement_for(rule, @held)
        for _ in rule.target { _ = @release(rule) }

        // An insertion moves on by one sound, so that it fills each gap only once.
        if rule.target.is_empty() { output.push(@release(rule)) }
      }
    }
  }

  // No held sound will follow this gap, so it's the last chance for an insertion there.
  if ahead is not :not_read_yet and @verdict(rule, ahead) is :matches {
    output += replacement_for(rule, [])
  }

  output
}

// Reads the next sound, which is none for a stranger, and returns what can now be written.
fn Situation.read(edit self, rule: Rule, sound: Sound?) -> List<Sound> {
  if sound is some(name) {
    @held.push(name)
    return @settle(rule, :not_read_yet)
  }

  output = @settle(rule, :stranger)
  @pass(rule, none)
  output
}

fn replacement_for(rule: Rule, matched: [Sound]) -> List<Sound> {
  rule.replacement.map(piece => match piece {
    :fixed(sound) => sound
    :mapped(position, to) => to[matched[position]]
  })
}

fn compile_rule(rule: Rule) -> Transducer {
  sounds = rule.sounds()
  behind = rule.environments.map(environment => first_progress(environment.before.slots))
  var situations = Set.of([Situation { behind }]), states = List<State>()
  while states.size < situations.size {
    var situation = copy situations.key_at(states.size), arcs = List<Arc>()
    for column in 0..=sounds.size {
      var next = copy situation
      output = next.read(rule, if column < sounds.size { sounds.key_at(column) } else { none })
      arcs.push(Arc { output: columns_of(output, sounds), next: number(edit situations, next) })
    }

    states.push(State { arcs, ending: columns_of(situation.settle(rule, :end_of_word), sounds) })
  }

  Transducer(sounds, states)
}

fn columns_of(word: [Sound], sounds: Set<Sound>) -> List<Column> {
  word.map(sound => sounds.position(sound) else panic("a rule only writes sounds that it names"))
}
