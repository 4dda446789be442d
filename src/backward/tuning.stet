// The numbers that steer the searches, which ancestors.stet describes. Work is counted in steps,
// at the prices in budget.stet.
//
// None of them can change which ancestors are listed. They decide how long that takes, and which
// search finishes first, and so whether longer ancestors are said not to have been looked for.

// ## Taking turns

pub type Steps = Size where it > 0

// The search of every length gets this many steps at first, or about three quarters of a second.
// One that takes half a second has to finish within them, and a short search of a class's file has
// to be answered within about a second.
pub const first_turn: Steps = 340_000_000

// Every round is twice as long as the one before.
pub fn next_turn(steps: Steps) -> Steps { steps * 2 }

// The short search's turn, in a round where the search of every length had `steps`. The longer the
// words, the less likely it is to finish first, and the less it may hold the other up. It gets a
// double turn up to 8 sounds, and an equal one at 16.
pub fn short_turn(steps: Steps, max_length: Size) -> Size { steps * 16 / max(max_length, 8) }

// The same, for the search of short words that fit. A description may allow only short words, so no
// length shrinks this turn below a quarter.
pub fn fitting_turn(steps: Steps, max_length: Size) -> Size {
  short_turn(steps, min(max_length, 64))
}

// ## Undoing a rule

// An ordinary rule has no more states than this, and can afford to try each with every node. For a
// larger one, it pays to find out first which of them can meet.
pub const few_states = 16

// ## Pushing forms through a rule
// Past any of these three limits, the exact forms are given up for rough ones. They leave room for
// a swap such as C V C > 3 2 1, after which exact forms are worth their cost.

// The most states that the rule may have.
pub const max_exact_states = 1000

// An ordinary rule takes a few hundred steps for each entry of the forms.
pub const max_steps_per_entry = 8000

// How many times as many rows the forms may have afterward. An ordinary rule seldom triples them.
pub const max_growth = 20

// Forms of a few rows can afford to grow by more, so the last two limits count this many extra.
pub const spare_rows = 100
