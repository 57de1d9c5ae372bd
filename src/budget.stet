// A fixed amount of work for the search for trades. It's counted and not timed, so the same round
// always gets the same lists.

// A step is the work of weighing one possible trade, and trade.stet spends one for each that it may
// weigh. The other work that trading causes is charged at the rates below. The first assignment and
// making room spend nothing, since they're never stopped for lack of steps.

// A closing has a second, and this many steps take less than half of that.
pub const max_steps = 60_000_000

// For setting up the search between two crews, in trade.stet.
pub const steps_per_pair = 10

// For sorting the crews and making a trade, in balance.stet.
pub const steps_per_trade = 2_000

// For each time that division.stet starts the trading again, since room then has to be looked for
// again too.
pub const steps_per_restart = 500_000

pub type Budget { pub readonly steps_left: Size }

pub data OutOfSteps {}

pub fn Budget.new(steps: Size) -> Budget { Budget { steps_left: steps } }

pub fn Budget.spend(edit self, steps: Size) {
  claim fails == (steps > old @steps_left)
  claim @steps_left == max(0, old @steps_left - steps)

  if steps > @steps_left {
    @steps_left = 0
    fail OutOfSteps {}
  }

  @steps_left -= steps
}
