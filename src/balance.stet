// Moves and swaps jobs to lighten the heaviest loads.
import ./budget { Budget, OutOfSteps }
import ./plan { Plan }

// Sorting the crews and making a trade take about as long as this many steps.
const steps_per_trade = 2_000

// `job` goes to the crew `to`. In a swap, that crew hands back one of its own.
data Trade { job: Size, to: Size, in_return: Size? }

// `loads` are what the trade leaves its two crews with, the heavier first.
data Choice { trade: Trade, loads: (Int, Int) }

// Trades until no move or swap would lighten the heavier of any two crews, or the budget runs out.
pub fn balance(edit plan: Plan, edit budget: Budget) {
  claim terminates
  claim plan.bidders == old plan.bidders and plan.crew_of.size == old plan.crew_of.size
  claim is_balanced(plan) or Budget.spend failed _
  claim consider.calls.size <= (old budget).steps_left - budget.steps_left

  // Nothing is uncovered to make the loads lighter, and the heaviest load never grows.
  claim every job, holder in plan.crew_of { (holder is none) == ((old plan).crew_of[job] is none) }
  claim every limit: Int {
    if loads_are_within(old plan, limit) { loads_are_within(plan, limit) }
  }

  // So `make_trade`'s claims cover every change that's made here.
  claim never uses Plan.give except [make_trade]
  claim never uses Plan.take_back except [make_trade]

  loop {
    decreases budget.steps_left

    next = next_trade(plan, edit budget) catch OutOfSteps(_) { none }
    make_trade(edit plan, next else return)
  }
}

// The best trade for the heaviest crew that has one.
fn next_trade(plan: Plan, edit budget: Budget) -> Trade? {
  claim if succeeds and result is some(trade) {
    is_acceptable(plan, trade.job, trade.to, trade.in_return)
  }

  claim if succeeds and result is none { is_balanced(plan) }
  claim if succeeds { budget.steps_left < (old budget).steps_left }
  claim if fails { Budget.spend failed _ }
  claim consider.calls.size <= (old budget).steps_left - budget.steps_left

  budget.spend(steps_per_trade)
  heaviest_first = plan.crews().sorted_by(crew => -plan.load(crew))
  prove every crew in 0..plan.bidders.size {
    plan.crews()[crew] == crew and heaviest_first.has(crew)
  }

  for rank, crew in heaviest_first {
    invariant every done in heaviest_first[..rank] {
      every job, holder in plan.crew_of {
        if holder == some(done) { is_settled(plan, job) }
      }
    }

    if best_trade(plan, crew, edit budget) is some(trade) { return trade }
  }

  prove every job, holder in plan.crew_of {
    if holder is some(from) { heaviest_first.has(from) and is_settled(plan, job) }
  }

  none
}

// Of the acceptable trades of one of this crew's jobs, the one whose heavier load ends up lightest.
// The lighter load breaks a tie, or else a job could be handed down through every crew in turn.
fn best_trade(plan: Plan, from: Size, edit budget: Budget) -> Trade? {
  claim consider.calls.size <= (old budget).steps_left - budget.steps_left
  claim if fails { Budget.spend failed _ }
  claim if succeeds and result is some(trade) {
    is_acceptable(plan, trade.job, trade.to, trade.in_return)
  }

  claim if succeeds and result is none {
    every job, holder in plan.crew_of {
      if holder == some(from) { is_settled(plan, job) }
    }
  }

  var best: Choice? = none
  for job, holder in plan.crew_of {
    if holder != some(from) { continue }
    budget.spend(plan.bidders.size + plan.crew_of.size)
    consider_job(plan, job, edit best)
  }

  best?.trade
}

fn consider_job(plan: Plan, job: Size, edit best: Choice?) {
  proved require is_sound(plan, best)
  claim is_sound(plan, best)
  claim consider.calls.size <= plan.bidders.size + plan.crew_of.size
  claim if best is none { old best is none and is_settled(plan, job) }

  for to in 0..plan.bidders.size {
    invariant if best is none {
      old best is none and every done in 0..to { not is_acceptable(plan, job, done, none) }
    }

    consider(plan, Trade { job, to, in_return: none }, edit best)
  }

  for other, holder in plan.crew_of {
    invariant if best is none {
      old best is none and every to in 0..plan.bidders.size {
        not is_acceptable(plan, job, to, none)
          and every done in 0..other { not is_acceptable(plan, job, to, done) }
      }
    }

    if holder is some(to) {
      consider(plan, Trade { job, to, in_return: other }, edit best)
    }
  }
}

fn consider(plan: Plan, trade: Trade, edit best: Choice?) {
  loads = loads_after(plan, trade) else return
  if best is some(choice) and choice.loads <= loads { return }
  best = Choice { trade, loads }
}

// Returns none if the trade isn't acceptable.
fn loads_after(plan: Plan, trade: Trade) -> (Int, Int)? {
  Trade { job, to, in_return } = trade
  from = try plan.crew_of[job]
  if from == to { return none }

  (given, taken) = (plan.cost(job, from), plan.cost(job, to))
  if not taken.is_qualified { return none }
  var from_load = plan.load(from) - given.dread, from_minutes = plan.minutes[from] - given.minutes
  var to_load = plan.load(to) + taken.dread, to_minutes = plan.minutes[to] + taken.minutes

  if in_return is some(other) {
    (given_back, taken_back) = (plan.cost(other, to), plan.cost(other, from))
    if not taken_back.is_qualified { return none }
    from_load += taken_back.dread
    from_minutes += taken_back.minutes
    to_load -= given_back.dread
    to_minutes -= given_back.minutes
  }

  if from_minutes > plan.bidders[from].shift or to_minutes > plan.bidders[to].shift { return none }
  (heavier, lighter) = (max(from_load, to_load), min(from_load, to_load))
  if heavier < max(plan.load(from), plan.load(to)) { (heavier, lighter) } else { none }
}

fn make_trade(edit plan: Plan, trade: Trade) {
  proved require is_acceptable(plan, trade.job, trade.to, trade.in_return)
  claim plan.bidders == old plan.bidders and plan.crew_of.size == old plan.crew_of.size
  claim every job, holder in plan.crew_of { (holder is none) == ((old plan).crew_of[job] is none) }

  // Both crews end up lighter than the heavier of them was, and nobody else is affected.
  claim (old plan).crew_of[trade.job] is some(from) and every crew in 0..plan.bidders.size {
    if crew == from or crew == trade.to {
      load_of(plan, crew) < max(load_of(old plan, from), load_of(old plan, trade.to))
    } else {
      load_of(plan, crew) == load_of(old plan, crew)
    }
  }

  from = plan.crew_of[trade.job] else panic("only a covered job is traded")
  plan.take_back(trade.job)
  if trade.in_return is some(other) {
    plan.take_back(other)
    plan.give(other, from)
  }

  plan.give(trade.job, trade.to)
}

// What the claims above mean.

spec fn load_of(plan: Plan, crew: Int) -> Int {
  if 0 <= crew < plan.bidders.size { plan.bidders[crew].credit + plan.dread[crew] } else { 0 }
}

spec fn loads_are_within(plan: Plan, limit: Int) -> Bool {
  every crew in 0..plan.bidders.size { load_of(plan, crew) <= limit }
}

// Whether a crew could give up one of its jobs and take on another, and end up under `limit`.
spec fn could_exchange(plan: Plan, crew: Int, gives: Int?, takes: Int?, limit: Int) -> Bool {
  bidder = plan.bidders.get(crew) else return false
  var load = load_of(plan, crew), minutes = plan.minutes[crew]
  if gives is some(job) {
    cost = bidder.costs.get(job) else return false
    if plan.crew_of[job] != some(crew) { return false }
    load -= cost.dread
    minutes -= cost.minutes
  }

  if takes is some(job) {
    cost = bidder.costs.get(job) else return false
    if not cost.is_qualified { return false }
    load += cost.dread
    minutes += cost.minutes
  }

  minutes <= bidder.shift and load < limit
}

spec fn is_acceptable(plan: Plan, job: Int, to: Int, in_return: Int?) -> Bool {
  some(some(from)) = plan.crew_of.get(job) else return false
  heavier = max(load_of(plan, from), load_of(plan, to))
  from != to
    and could_exchange(plan, from, job, in_return, heavier)
    and could_exchange(plan, to, in_return, job, heavier)
}

spec fn is_sound(plan: Plan, best: Choice?) -> Bool {
  Choice { trade, .. } = best else return true
  is_acceptable(plan, trade.job, trade.to, trade.in_return)
}

spec fn is_settled(plan: Plan, job: Int) -> Bool {
  every to in 0..plan.bidders.size {
    not is_acceptable(plan, job, to, none)
      and every other in 0..plan.crew_of.size { not is_acceptable(plan, job, to, other) }
  }
}

pub spec fn is_balanced(plan: Plan) -> Bool {
  every job in 0..plan.crew_of.size { is_settled(plan, job) }
}
