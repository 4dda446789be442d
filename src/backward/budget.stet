// Limits work by counting it. A clock would give different answers on different computers.

// A step takes about two nanoseconds.
pub table Work | steps: Size {
  lookup       | 1   // reading an entry of a table
  move         | 2   // following a move or an arc
  entry        | 12  // making an entry of a table, which is then sorted or hashed
  row          | 50  // making a row of a table, apart from its entries
}

pub type Budget { pub readonly steps_left: Size }
pub data OutOfSteps {}

pub fn Budget.new(steps: Size) -> Budget { Budget { steps_left: steps } }

// Pays for `count` times `each` pieces of this work.
pub fn Budget.spend(edit self, work: Work, count: Size, each: Size = 1) {
  @steps_left = @left_after(work, count, each)
}

// Fails just as spending would.
pub fn Budget.left_after(self, work: Work, count: Size, each: Size = 1) -> Size {
  steps = (count * work.steps).checked_mul(each) else fail OutOfSteps {}
  Size.of(@steps_left - steps) else fail OutOfSteps {}
}

test "a budget can be spent to its last step" {
  var budget = Budget(25)
  budget.spend(:move, 3, each: 2)
  budget.spend(:entry, 1)
  expect budget.spend(:move, 1) fails OutOfSteps {}
  expect budget.spend(:entry, 1 << 56, each: 1 << 56) fails OutOfSteps {}
  budget.spend(:lookup, 1)
}
