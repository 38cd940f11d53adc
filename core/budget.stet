// The limit on a comparison's work. A step is about one look at one range of values.

pub type Budget { pub readonly steps_left: Size }

pub data OutOfBudget {}

pub fn Budget.new(steps: Size) -> Budget { Budget { steps_left: steps } }

pub fn Budget.spend(edit self, steps: Size) {
  claim fails == (steps > old @steps_left)
  claim @steps_left == old @steps_left - if succeeds { steps } else { 0 }

  if steps > @steps_left { fail OutOfBudget {} }
  @steps_left -= steps
}
