// The search for a trade between two crews. It sees nothing of the others, so its answer stands
// until one of the two lists changes.
import ./budget { Budget, steps_per_pair }
import ./plan { Bidder, Cost }

// A crew with its list.
pub data Trader { bidder: Bidder, jobs: List<Size> }

// A crew's load, and the minutes that it has to spare.
data Standing { load: Int, spare: Int }

// One crew gives some of its jobs to the other, and takes some in return. `loads` are what that
// leaves them with, the heavier first.
pub data Terms { gives: List<Size>, takes: List<Size>, loads: (Int, Int) }

// A small trade is a move or a swap. A large one is of two jobs for one, or of whole lists.
pub type Scale = small | large

// Of the trades on this scale, the one whose heavier load ends up lightest. The lighter load breaks
// a tie, or else a job could be handed down through every crew in turn.
pub fn best_terms(giver: Trader, taker: Trader, scale: Scale, edit budget: Budget) -> Terms? {
  proved require are_in_one_round(giver, taker)
  claim if succeeds and result is some(terms) { are_valid_terms(giver, taker, terms) }
  claim if succeeds and result is none { has_no_trade(giver, taker, scale) }
  claim if fails { Budget.spend failed _ }
  claim weigh.calls.size <= (old budget).steps_left - budget.steps_left
  claim budget.steps_left <= (old budget).steps_left

  // This pays for every move and swap, and for the whole lists. Two for one is paid for below.
  budget.spend(steps_per_pair + (giver.jobs.size + 1) * (taker.jobs.size + 1))
  spec paid = budget.steps_left

  (for_giver, for_taker) = costs_of(giver, taker)
  now = (giver.standing_with(giver.jobs), taker.standing_with(taker.jobs))
  limit = max(now.0.load, now.1.load)
  var best: Terms? = none

  // A swap is a move with a job in return, and two for one is a swap with another job added.
  for at, job in giver.jobs {
    invariant weigh.calls.size <= at * (taker.jobs.size + 1) + paid - budget.steps_left
    invariant if best is none {
      every done in 0..at { has_no_trade_of(giver, taker, scale, done, taker.jobs.size) }
    }

    if not for_taker[job].is_qualified { continue }
    moved = (now.0.without(for_giver[job]), now.1.adding(for_taker[job]))
    if scale is :small { weigh([job], [], moved, limit, edit best) }

    for nth, other in taker.jobs {
      invariant weigh.calls.size <= at * (taker.jobs.size + 1) + 1 + nth + paid - budget.steps_left
      invariant if best is some(terms) { are_valid_terms(giver, taker, terms) }
      invariant if best is none {
        has_no_trade_of(giver, taker, scale, at, nth)
          and every done in 0..at { has_no_trade_of(giver, taker, scale, done, taker.jobs.size) }
      }

      if not for_giver[other].is_qualified { continue }
      swapped = (moved.0.adding(for_giver[other]), moved.1.without(for_taker[other]))
      match scale {
        :small => weigh([job], [other], swapped, limit, edit best)
        :large => weigh_two_for_one(giver, taker, at, other, swapped, limit, edit best, edit budget)
      }
    }
  }

  if scale is :large
      and giver.jobs.all(job => for_taker[job].is_qualified)
      and taker.jobs.all(job => for_giver[job].is_qualified) {
    exchanged = (giver.standing_with(taker.jobs), taker.standing_with(giver.jobs))
    weigh(giver.jobs, taker.jobs, exchanged, limit, edit best)
  }

  best
}

// Starts from the swap of the giver's job at `at` for `other`, and adds each earlier job in turn.
inline fn weigh_two_for_one(
  giver: Trader,
  taker: Trader,
  at: Size,
  other: Size,
  swapped: (Standing, Standing),
  limit: Int,
  edit best: Terms?,
  edit budget: Budget,
) {
  proved require are_in_one_round(giver, taker) and at < giver.jobs.size and taker.jobs.has(other)
  proved require limit == max(giver.load(), taker.load())
  proved require giver.would_have(swapped.0, [giver.jobs[at]], [other])
  proved require taker.would_have(swapped.1, [other], [giver.jobs[at]])
  proved require if best is some(terms) { are_valid_terms(giver, taker, terms) }
  claim if best is some(terms) { are_valid_terms(giver, taker, terms) }
  claim if succeeds and best is none {
    old best is none and every earlier in 0..at {
      not is_acceptable(giver, taker, [giver.jobs[earlier], giver.jobs[at]], [other])
    }
  }

  claim if fails { Budget.spend failed _ }
  claim weigh.calls.size <= (old budget).steps_left - budget.steps_left
  claim budget.steps_left <= (old budget).steps_left

  // Another job could only leave the taker worse off.
  if not swapped.1.is_under(limit) { return }

  budget.spend(at)
  (job, (for_giver, for_taker)) = (giver.jobs[at], costs_of(giver, taker))
  for earlier in giver.jobs[..at] {
    if not for_taker[earlier].is_qualified { continue }
    after = (swapped.0.without(for_giver[earlier]), swapped.1.adding(for_taker[earlier]))
    weigh([earlier, job], [other], after, limit, edit best)
  }
}

// `after` is where the trade would leave the two crews, and `limit` is the heavier load before it.
inline fn weigh(
  gives: [Size],
  takes: [Size],
  after: (Standing, Standing),
  limit: Int,
  edit best: Terms?,
) {
  (giver, taker) = after
  if not (giver.is_under(limit) and taker.is_under(limit)) { return }

  loads = (max(giver.load, taker.load), min(giver.load, taker.load))
  if best is some(terms) and terms.loads <= loads { return }
  best = Terms { gives: copy gives, takes: copy takes, loads }
}

// What each job would be for the two crews. The lists are already the same size, but cutting them
// to it lets the search check a job's position once for both, which is measurably faster.
inline fn costs_of(giver: Trader, taker: Trader) -> ([Cost], [Cost]) {
  (giver.bidder.costs[..], taker.bidder.costs[..giver.bidder.costs.size])
}

fn Trader.standing_with(self, jobs: [Size]) -> Standing {
  proved require every job in jobs { job < @bidder.costs.size }
  claim result.load == @bidder.credit + @bidder.dread_for(jobs)
  claim result.spare == @bidder.shift - @bidder.minutes_for(jobs)

  Bidder { shift, credit, costs } = @bidder
  Standing {
    load: credit + jobs.sum(job => Int(costs[job].dread)),
    spare: shift - jobs.sum(job => Int(costs[job].minutes)),
  }
}

fn Standing.adding(self, cost: Cost) -> Standing {
  Standing { load: @load + cost.dread, spare: @spare - cost.minutes }
}

fn Standing.without(self, cost: Cost) -> Standing {
  Standing { load: @load - cost.dread, spare: @spare + cost.minutes }
}

fn Standing.is_under(self, limit: Int) -> Bool { @spare >= 0 and @load < limit }

// What the claims above mean.

spec fn Trader.load(self) -> Int { @bidder.credit + @bidder.dread_for(@jobs) }

// Whether a crew is qualified for what it takes, and this is where the exchange would leave it.
spec fn Trader.would_have(self, standing: Standing, gives: [Size], takes: [Size]) -> Bool {
  minutes = @bidder.minutes_for(@jobs) - @bidder.minutes_for(gives) + @bidder.minutes_for(takes)
  @bidder.is_qualified_for(takes)
    and standing.spare == @bidder.shift - minutes
    and standing.load == @load() - @bidder.dread_for(gives) + @bidder.dread_for(takes)
}

// Whether a crew could give up some of its jobs and take on others, and end up under `limit`.
spec fn could_exchange(trader: Trader, gives: [Size], takes: [Size], limit: Int) -> Bool {
  Trader { bidder, jobs } = trader
  bidder.is_qualified_for(takes)
    and bidder.minutes_for(jobs) - bidder.minutes_for(gives) + bidder.minutes_for(takes)
      <= bidder.shift
    and trader.load() - bidder.dread_for(gives) + bidder.dread_for(takes) < limit
}

pub spec fn is_acceptable(giver: Trader, taker: Trader, gives: [Size], takes: [Size]) -> Bool {
  heavier = max(giver.load(), taker.load())
  could_exchange(giver, gives, takes, heavier) and could_exchange(taker, takes, gives, heavier)
}

// Whether the trade is acceptable, and each crew has the jobs that it would give.
pub spec fn are_valid_terms(giver: Trader, taker: Trader, terms: Terms) -> Bool {
  is_acceptable(giver, taker, terms.gives, terms.takes)
    and is_part_of(giver.jobs, terms.gives)
    and is_part_of(taker.jobs, terms.takes)
}

spec fn is_part_of(list: [Size], part: [Size]) -> Bool {
  part.all_distinct(job => job) and every job in part { list.has(job) }
}

// Whether `job` can't be moved, or swapped for any of the taker's first `count`.
spec fn has_no_small_trade(giver: Trader, taker: Trader, job: Size, count: Int) -> Bool {
  not is_acceptable(giver, taker, [job], []) and every nth, other in taker.jobs {
    nth >= count or not is_acceptable(giver, taker, [job], [other])
  }
}

// Whether the giver's job at this place, with an earlier one, can't be traded for any of the
// taker's first `count`.
spec fn has_no_two_for_one(giver: Trader, taker: Trader, at: Int, count: Int) -> Bool {
  job = giver.jobs.get(at) else return true
  every nth, other in taker.jobs {
    nth >= count or every earlier in 0..at {
      not is_acceptable(giver, taker, [giver.jobs[earlier], job], [other])
    }
  }
}

// Whichever of those two is on this scale.
spec fn has_no_trade_of(giver: Trader, taker: Trader, scale: Scale, at: Int, count: Int) -> Bool {
  job = giver.jobs.get(at) else return true
  match scale {
    :small => has_no_small_trade(giver, taker, job, count)
    :large => has_no_two_for_one(giver, taker, at, count)
  }
}

pub spec fn has_no_trade(giver: Trader, taker: Trader, scale: Scale) -> Bool {
  match scale {
    :small => every job in giver.jobs { has_no_small_trade(giver, taker, job, taker.jobs.size) }
    :large => not is_acceptable(giver, taker, giver.jobs, taker.jobs)
      and every at in 0..giver.jobs.size { has_no_two_for_one(giver, taker, at, taker.jobs.size) }
  }
}

pub spec fn are_in_one_round(giver: Trader, taker: Trader) -> Bool {
  job_count = giver.bidder.costs.size
  taker.bidder.costs.size == job_count
    and giver.jobs.all_distinct(job => job)
    and taker.jobs.all_distinct(job => job)
    and (every job in giver.jobs { job < job_count })
    and every job in taker.jobs { job < job_count }
}
