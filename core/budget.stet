// The limit on a comparison's work. A step is about one look at one range of values.

// It can't be copied, so no step is spent twice.
pub unique type Budget { pub readonly steps_left: Size }

// What some work costs. It's wider than a budget, so that working it out can't overflow.
pub type Steps = i128 where it >= 0

pub data OutOfBudget {}

pub fn Budget.new(steps: Size) -> Budget {
  claim result.steps_left == steps

  Budget { steps_left: steps }
}

pub fn Budget.spend(edit self, steps: Steps) {
  claim fails == (steps > old @steps_left)
  claim @steps_left == old @steps_left - if succeeds { steps } else { 0 }

  if steps > @steps_left { fail OutOfBudget {} }
  @steps_left -= Int(steps)
}

// Whether the current call has asked its budget for more steps than were left.
pub spec fn has_run_out() -> Bool { Budget.spend failed _ }
