// The first assignment, which covers as much as it can, most urgent job first.
import ./plan { Bidder, Plan, keeps_covered }

// Packing jobs into shifts can take exponential time, so the search for room for one job gives up
// after trying a job on a crew this many times. That's enough to try every way to give 8 jobs to 4
// crews.
const tries_per_job = 100_000

// Takes the jobs in order. A job that's covered stays covered, though its crew may change.
pub fn cover(take bidders: List<Bidder>, job_count: Size) -> Plan {
  proved require every bidder in bidders { bidder.costs.size == job_count }
  claim result.bidders == bidders and result.crew_of.size == job_count
  claim puts_urgent_first(result)

  empty = Plan(bidders, job_count)
  var plan = copy empty
  for job in 0..job_count {
    // The later jobs aren't covered yet, so they can't have taken this one's room.
    invariant every later in job..job_count { plan.crew_of[later] is none }

    spec before = plan
    try_to_cover(edit plan, job, empty)
    prove every done in 0..job { has_had_its_turn(plan, done) } by {
      turn_is_kept(before, plan, done)
    }

    prove has_had_its_turn(plan, job) by {
      if plan.crew_of[job] is none { turn_is_over(plan, job) }
    }

    // No turn uncovers a job. This is a promise of its own, so keep it last in the loop.
    prove keeps_covered(before, plan)
  }

  plan
}

// Covers this job too if it can, and never at the cost of another.
fn try_to_cover(edit plan: Plan, job: Size, empty: Plan) {
  proved require job < plan.crew_of.size and plan.crew_of[job] is none
  proved require empty.bidders == plan.bidders and empty.crew_of.size == plan.crew_of.size
  proved require every holder in empty.crew_of { holder is none }
  claim plan.bidders == old plan.bidders and keeps_covered(old plan, plan)
  claim every other, holder in plan.crew_of {
    if other != job { (holder is none) == ((old plan).crew_of[other] is none) }
  }

  claim every crew in 0..plan.bidders.size { not plan.can_take(job, crew) }

  // However large the round, it isn't left out if moving one other job would make room for it.
  claim if plan.crew_of[job] is none {
    every other in 0..plan.crew_of.size { not could_make_way(plan, other, job) }
  }

  // The search for a long chain can pass over a single move, so those are tried first.
  if fit_in(edit plan, job, 1) or fit_in(edit plan, job, plan.crew_of.size) { return }

  // There might still be room if all of the earlier jobs were shared out differently.
  wanted = plan.jobs().filter(at => at == job or plan.crew_of[at] is not none)
  prove every at, holder in plan.crew_of {
    plan.jobs()[at] == at and wanted.has(at) == (at == job or holder is not none)
  }

  if pack(empty, wanted) is some(packed) { plan = packed }
}

// Gives an uncovered job to the crew whose load would then be the lightest. Returns false if no
// qualified crew has room.
fn give_to_lightest(edit plan: Plan, job: Size) -> Bool {
  proved require job < plan.crew_of.size
  claim plan.bidders == old plan.bidders and plan.crew_of.size == old plan.crew_of.size
  claim result == any crew in 0..plan.bidders.size { (old plan).can_take(job, crew) }
  claim if not result { identical(plan, old plan) }
  claim if result { plan.crew_of[job] is not none }
  claim every other, holder in plan.crew_of { other == job or holder == (old plan).crew_of[other] }

  able = plan.crews().filter(crew => plan.can_take(job, crew))
  lightest = able.min_by(crew => plan.load(crew) + plan.cost(job, crew).dread) else return false
  plan.give(job, lightest)
  true
}

// Covers an uncovered job, and moves up to this many others to make room.
fn fit_in(edit plan: Plan, job: Size, max_moves: Size) -> Bool {
  proved require job < plan.crew_of.size and plan.crew_of[job] is none

  var was_moved = List.filled(plan.crew_of.size, false)
  fit_by_chain(edit plan, job, max_moves, edit was_moved)
}

// If no crew has room, the job takes another's place, and that one is fitted in the same way. Each
// job is only moved once, so the search is quick.
// allow(deep-input): it goes one level deeper for each job, and a round has at most 200
fn fit_by_chain(edit plan: Plan, job: Size, moves_left: Size, edit was_moved: List<Bool>) -> Bool {
  proved require job < plan.crew_of.size and plan.crew_of[job] is none
  proved require was_moved.size == plan.crew_of.size
  claim terminates
  claim plan.bidders == old plan.bidders and plan.crew_of.size == old plan.crew_of.size
  claim was_moved.size == old was_moved.size and if moves_left == 0 { was_moved == old was_moved }
  claim if result {
    every at, holder in plan.crew_of {
      (holder is not none) == (at == job or (old plan).crew_of[at] is not none)
    }
  }

  claim if not result {
    plan.crew_of == old plan.crew_of and plan.minutes == old plan.minutes
  }

  claim if not result {
    every crew in 0..plan.bidders.size { not plan.can_take(job, crew) }
  }

  claim if not result and moves_left == 1 {
    every other, is_out in old was_moved { is_out or not could_make_way(old plan, other, job) }
  }

  if give_to_lightest(edit plan, job) { return true }
  if moves_left == 0 { return false }

  for other in 0..plan.crew_of.size {
    invariant plan.crew_of == old plan.crew_of and plan.minutes == old plan.minutes
    invariant if moves_left == 1 {
      every at, is_out in old was_moved {
        if at < other {
          is_out or not could_make_way(old plan, at, job)
        } else {
          was_moved[at] == is_out
        }
      }
    }

    if was_moved[other] or not plan.can_replace(other, job) { continue }

    was_moved[other] = true
    plan.replace(other, job)
    if fit_by_chain(edit plan, other, moves_left - 1, edit was_moved) { return true }
    plan.replace(job, other)
  }

  false
}

// Looks for any way to fit all of these jobs into an empty plan. It pays no heed to dread.
fn pack(empty: Plan, jobs: [Size]) -> Plan? {
  claim if result is some(packed) {
    packed.bidders == empty.bidders and packed.crew_of.size == empty.crew_of.size
  }

  claim if result is some(packed) {
    every job, holder in packed.crew_of {
      (holder is not none) == (jobs.has(job) or empty.crew_of[job] is not none)
    }
  }

  crews = empty.crews()
  if jobs.any(job => not crews.any(crew => empty.can_take(job, crew))) { return none }

  // A search that's cut short does best if it starts with the jobs that are hardest to place, and
  // saves the most versatile crews for last.
  hardest_first = jobs.sorted_by(job => {
    takers = crews.count(crew => empty.can_take(job, crew))
    (takers, -crews.sum(crew => empty.cost(job, crew).minutes))
  })

  narrowest_first = crews.sorted_by(crew => jobs.count(job => empty.can_take(job, crew)))

  var plan = copy empty, tries_left = tries_per_job
  if place_all(edit plan, hardest_first, narrowest_first, edit tries_left) { plan } else { none }
}

// Backtracks over the crew for each job. If it returns false, the jobs are left uncovered.
// allow(deep-input): it goes one level deeper for each job, and a round has at most 200
fn place_all(edit plan: Plan, jobs: [Size], crews: [Size], edit tries_left: Int) -> Bool {
  claim terminates
  claim plan.bidders == old plan.bidders and plan.crew_of.size == old plan.crew_of.size
  claim if not result { plan.crew_of == old plan.crew_of }
  claim if result {
    every at, holder in plan.crew_of {
      (holder is not none) == (jobs.has(at) or (old plan).crew_of[at] is not none)
    }
  }

  job = jobs.first() else return true
  for crew in crews {
    if tries_left == 0 { return false }
    tries_left -= 1
    if not plan.can_take(job, crew) { continue }

    plan.give(job, crew)
    if place_all(edit plan, jobs[1..], crews, edit tries_left) { return true }
    plan.take_back(job)
  }

  false
}

// What the claims above mean.

// Whether the crew that has `other` could do `job` instead, and another crew has room for `other`.
spec fn could_make_way(plan: Plan, other: Int, job: Int) -> Bool {
  some(some(from)) = plan.crew_of.get(other) else return false
  giver = plan.bidders.get(from) else return false
  (some(given), some(taken)) = (giver.costs.get(other), giver.costs.get(job)) else return false
  taken.is_qualified
    and plan.minutes[from] - given.minutes + taken.minutes <= giver.shift
    and any to, taker in plan.bidders {
      cost = taker.costs[other]
      to != from and cost.is_qualified and plan.minutes[to] + cost.minutes <= taker.shift
    }
}

// How long a crew would take over all of the covered jobs that are more urgent than this one.
spec fn minutes_ahead(plan: Plan, job: Int, bidder: Bidder) -> Int {
  range_list(0, job).sum(earlier => {
    is_covered = plan.crew_of.get(earlier) is some(some(_))
    if is_covered and bidder.costs.get(earlier) is some(cost) and cost.is_qualified {
      cost.minutes
    } else {
      0
    }
  })
}

// Whether the job is covered, or else the more urgent ones would be enough to crowd it out of each
// qualified crew's shift.
spec fn has_had_its_turn(plan: Plan, job: Int) -> Bool {
  if plan.crew_of.get(job) is not some(none) { return true }
  every bidder in plan.bidders {
    if bidder.costs.get(job) is some(cost) and cost.is_qualified {
      minutes_ahead(plan, job, bidder) + cost.minutes > bidder.shift
    }
  }
}

spec fn puts_urgent_first(plan: Plan) -> Bool {
  every job in 0..plan.crew_of.size { has_had_its_turn(plan, job) }
}

// While only more urgent jobs are covered, they're all that can fill a shift.
proof fn turn_is_over(plan: Plan, job: Size) {
  require job < plan.crew_of.size
  require every later in job..plan.crew_of.size { plan.crew_of[later] is none }
  require every crew in 0..plan.bidders.size { not plan.can_take(job, crew) }
  claim has_had_its_turn(plan, job)

  prove every crew, bidder in plan.bidders {
    plan.minutes[crew] <= minutes_ahead(plan, job, bidder)
  } by {
    prove range_list(job, plan.crew_of.size)
        .sum(at => if plan.crew_of[at] == some(crew) { bidder.costs[at].minutes } else { 0 })
      == 0
  }
}

// Covering more jobs only adds to what's ahead of this one.
proof fn turn_is_kept(earlier: Plan, later: Plan, job: Int) {
  require later.bidders == earlier.bidders and keeps_covered(earlier, later)
  require has_had_its_turn(earlier, job)
  claim has_had_its_turn(later, job)
}
