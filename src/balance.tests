import random
import ./ballot { Points }
import ./budget { max_steps }
import ./cover { cover }
import ./plan { Bidder }
import ./samples { bidder, plan_of, random_points }
import ./urgency { cover_by_urgency }

fn balanced(bidders: List<Bidder>, crew_of: List<Size?>) -> List<Size?> {
  var plan = plan_of(bidders, crew_of), budget = Budget(max_steps)
  balance(edit plan, edit budget)
  plan.crew_of
}

test "two full crews swap the jobs that they each dread" {
  bidders: List<Bidder> = [bidder(60, [60, 60], [900, 100]), bidder(60, [60, 60], [100, 900])]
  expect balanced(bidders, [0, 1]) == [1, 0]
}

test "a job moves to an idle crew" {
  even = bidder(60, [5, 5], [500, 500])
  expect balanced([even, even], [0, 0]) == [1, 0]
}

test "a swap that doesn't lighten the heavier load isn't made, even if it helps the other" {
  bidders: List<Bidder> = [bidder(60, [60, 60], [500, 500]), bidder(60, [60, 60], [0, 400])]
  expect balanced(bidders, [0, 1]) == [0, 1]
}

test "a swap isn't made if it would leave the other crew just as heavy" {
  bidders: List<Bidder> = [bidder(60, [60, 60], [900, 100]), bidder(60, [60, 60], [900, 100])]
  expect balanced(bidders, [0, 1]) == [0, 1]
}

test "a swap needs both crews to be qualified, and to have the time" {
  eager = bidder(60, [60, 60], [900, 100])
  unable = bidder(60, [each(0, 61), 60], [100, 900])
  expect balanced([eager, unable], [0, 1]) == [0, 1]
  expect balanced([unable, eager], [1, 0]) == [1, 0]
}

test "either crew may be the one that gives two jobs for one" {
  (first, second) = each(([400, 400, 0], [0, 0, 500]), ([200, 200, 0], [0, 0, 500]))
  bidders: List<Bidder> = [
    bidder(90, [30, 30, 60, 30, 0], first + [0, 0]),
    bidder(90, [30, 30, 60, 0, 30], second + [0, 0]),
  ]

  expect balanced(bidders, [0, 0, 1, 0, 1]) == [1, 1, 0, 0, 1]
}

test "a large trade needs both crews to be qualified, and to have the time" {
  eager = bidder(60, [20, 20, 20, 60], [300, 300, 300, 0])
  able = bidder(60, [20, 20, 20, 60], [0, 0, 0, 900])
  expect balanced([eager, able], [0, 0, 0, 1]) == [1, 1, 1, 0]

  unable = bidder(60, [20, each(0, 21), 20, 60], [0, 0, 0, 900])
  expect balanced([eager, unable], [0, 0, 0, 1]) == [0, 0, 0, 1]
  expect balanced([unable, eager], [1, 1, 1, 0]) == [1, 1, 1, 0]
}

test "a pair that had no trade is searched again once one of its lists changes" {
  bidders: List<Bidder> = [
    bidder(60, [60, 0], [900, 0]),
    bidder(60, [60, 60], [0, 500]),
    bidder(60, [0, 60], [0, 0]),
  ]

  expect balanced(bidders, [0, 1]) == [1, 2]
}

test "the heaviest crew gets the first chance of a spare hour" {
  heavy = bidder(120, [60, 60, 0, 0], [300, 300, 0, 0])
  heavier = bidder(120, [0, 0, 60, 60], [0, 0, 400, 400])
  spare = bidder(60, [60, 60, 60, 60], [250, 250, 250, 250])
  expect balanced([heavy, heavier, spare], [0, 0, 1, 1]) == [0, 0, 2, 1]
}

test "credit from yesterday passes a job to the other crew" {
  even = bidder(60, [5], [1_000])
  expect balanced([Bidder { ..even, credit: 1 }, Bidder { ..even, credit: -1 }], [0]) == [1]
}

test "when the steps run out, the trades that were made stand" {
  even = bidder(60, [5, 5, 5, 5], [250, 250, 250, 250])
  var plan = plan_of([even, even], [0, 0, 0, 0]), budget = Budget(steps_per_trade * 3 / 2)
  balance(edit plan, edit budget)
  expect plan.crew_of == [1, 0, 0, 0] and budget.steps_left == 0
}

// Fails if the trades take more steps than a closing has.
fn count_trades(edit plan: Plan) -> Int {
  var count = 0, market = Market(plan), budget = Budget(max_steps)
  while market.next_trade(plan, edit budget) is some(next) {
    make_trade(edit plan, edit market, next)
    count += 1
  }

  count
}

// Only the last crew can do the last job, which takes its whole shift. To make room for that, the
// search puts all of the other jobs on the first crew, which has the most credit.
test "jobs aren't handed down from crew to crew when their credits are far apart" {
  bidders = List.filled_by(40, crew => {
    minutes = List.filled(199, 2) + [if crew == 39 { 480 } else { 0 }]
    Bidder { ..bidder(480, minutes, List.filled(200, 5)), credit: 1_400 * (20 - crew) - 700 }
  })

  var plan = cover(bidders, 200)
  expect count_trades(edit plan) <= 1_000
}

// Crews of the largest round, each with `gap` less credit than the one before. It takes
// `crews_needed` of them to do all of the work.
fn largest_bidders(edit rng: random.Rng, gap: Int, crews_needed: Int) -> List<Bidder> {
  longest = 1 + rng.below(6 * crews_needed)
  sizes = List.filled_by(200, _ => 1 + rng.below(longest))
  (barred_percent, is_even) = (25 * rng.below(4), rng.below(2) == 0)
  List.filled_by(40, crew => {
    minutes = sizes.map(size => if rng.below(100) < barred_percent { 0 } else { size })
    points: List<Points> = if is_even { List.filled(200, 5) } else { random_points(edit rng, 200) }
    Bidder {
      ..bidder(sizes.sum() / crews_needed, minutes, points),
      credit: gap * (20 - crew) - gap / 2,
    }
  })
}

fn fill_first_crews(edit plan: Plan, jobs: [Size]) {
  for job in jobs {
    if plan.crews().find_where(crew => plan.can_take(job, crew)) is some(crew) {
      plan.give(job, crew)
    }
  }
}

// The search for room pays no heed to dread, so the trading may start with the first crews full.
// In 59 rounds, an organizer can open gaps of 1,400 between all of the crews' credits.
test "whatever the credits, the largest round takes at most five trades a job" {
  var rng = random.new(each(1, 2, 3))
  var plan = Plan(largest_bidders(edit rng, each(1_400, 100, 0, -1_400), each(1, 5, 30)), 200)
  fill_first_crews(edit plan, plan.jobs())
  expect count_trades(edit plan) <= 1_000
}

// Long lists have the most trades of two jobs for one, and full shifts need the most of them.
test "a few full crews with 200 jobs take under half of a closing's steps" {
  var rng = random.new(each(1, 2)), budget = Budget(max_steps)
  crew_count = each(2, 3, 6)
  bidders = largest_bidders(edit rng, each(0, 1_400), crew_count)
  var plan = Plan(copy bidders[..crew_count], 200)
  fill_first_crews(edit plan, plan.jobs())
  balance(edit plan, edit budget)
  expect budget.steps_left > max_steps / 2
}

// Each pass that makes room sets off more trades. This starts with the least urgent jobs covered,
// which is far worse than any first assignment.
test "when time is short too, making room for urgent jobs keeps within those trades" {
  var rng = random.new(each(1, 2, 3))
  var plan = Plan(largest_bidders(edit rng, each(1_400, 100, 0), each(42, 52, 80)), 200)
  fill_first_crews(edit plan, plan.jobs().reversed())

  var trades = count_trades(edit plan), passes = 0
  while cover_by_urgency(edit plan) {
    trades += count_trades(edit plan)
    passes += 1
  }

  expect trades <= 1_000 and 1 <= passes <= 20
}
