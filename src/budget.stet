// A fixed amount of work for the search for trades. It's counted and not timed, so the same round
// always gets the same lists.

// A closing has a second, and this many steps take less than half of that.
pub const max_steps = 60_000_000

// A step is the work of weighing one possible trade.
pub type Budget { pub readonly steps_left: Size }

pub data OutOfSteps {}

pub fn Budget.new(steps: Size) -> Budget { Budget { steps_left: steps } }

pub fn Budget.spend(edit self, steps: Size) {
  claim fails == (steps > old @steps_left)
  claim @steps_left == max(0, old @steps_left - steps)

  if steps > @steps_left {
    @steps_left = 0
    fail OutOfSteps {}
  }

  @steps_left -= steps
}
