// Divides a round's jobs among its crews. The claims on `divide` are the service's main promises.
part division_proofs

import ./balance { balance, is_balanced, trader_of }
import ./ballot { Points }
import ./budget { Budget, OutOfSteps, max_steps, steps_per_restart }
import ./cover { cover }
import ./hand_over { cannot_make_room, cover_by_hand_over, needs_no_hand_over }
import ./plan { Bidder, Cost, Plan, is_in_order }
import ./trade
import ./urgency { cover_by_urgency, minutes_before, respects_urgency, shortfall }
import ./work { Crew, Job }

// A crew as it enters a round, with what each job counts for it.
pub data Entrant { crew: Crew, points: List<Points>, credit: Int }

// One crew's jobs, by their positions in the round, and what they add up to for that crew.
pub data JobList { jobs: List<Size>, minutes: Int, dread: Size }

// There's a list for each entrant, in the same order.
pub data Division { lists: List<JobList>, uncovered: List<Size> }

pub fn divide(jobs: [Job], entrants: [Entrant]) -> Division {
  require every entrant in entrants { entrant.points.size == jobs.size }
  claim terminates
  claim result.lists.size == entrants.size

  // Every job is on exactly one list, or else it's reported. The most urgent jobs come first.
  claim is_in_order(result.uncovered, jobs.size)
  claim every list in result.lists { is_in_order(list.jobs, jobs.size) }
  claim every job in 0..jobs.size {
    result.lists.count(list => list.jobs.has(job)) == if result.uncovered.has(job) { 0 } else { 1 }
  }

  // A crew is qualified for all of its jobs, and they fit in its hours.
  claim every at, list in result.lists {
    every job in list.jobs { entrants[at].crew.is_qualified_for(jobs[job]) }
  }

  claim every at, list in result.lists {
    list.minutes == list.jobs.sum(job => entrants[at].crew.minutes_for(jobs[job]))
      and list.minutes <= entrants[at].crew.minutes
  }

  // Nothing is left undone that a crew could add to its list.
  claim every job in result.uncovered {
    every at, list in result.lists {
      crew = entrants[at].crew
      not crew.is_qualified_for(jobs[job])
        or list.minutes + crew.minutes_for(jobs[job]) > crew.minutes
    }
  }

  // Nor could a crew fit an uncovered job by giving up all of its less urgent ones. So the first
  // job that any crew could do is covered.
  claim every job in result.uncovered {
    every at, list in result.lists {
      crew = entrants[at].crew
      ahead = list.jobs.sum(held => if held < job { crew.minutes_for(jobs[held]) } else { 0 })
      not crew.is_qualified_for(jobs[job]) or ahead + crew.minutes_for(jobs[job]) > crew.minutes
    }
  }

  // Nor could it by handing one job, two jobs or its whole list to another crew.
  claim every job in result.uncovered {
    every from, own in result.lists {
      every to, theirs in result.lists {
        from == to
          or has_no_hand_over(jobs, job, entrants[from].crew, own, entrants[to].crew, theirs)
      }
    }
  }

  // A crew's dread is measured by its own counted points.
  claim every at, list in result.lists {
    list.dread == list.jobs.sum(job => entrants[at].points[job])
  }

  // No two crews could lighten the heavier of their loads by a trade, unless the search for those
  // ran out of steps.
  claim Budget.spend failed _ or every from in 0..entrants.size {
    every to in 0..entrants.size {
      from == to
        or has_no_trade(jobs, entrants[from], result.lists[from], entrants[to], result.lists[to])
    }
  }

  // However hard the round, only so many possible trades are weighed.
  claim if succeeds { trade.weigh.calls.size <= max_steps }

  var budget = Budget(max_steps)
  plan = make_plan(entrants.map(entrant => bidder_for(entrant, jobs)), jobs.size, edit budget)
  lists = List.filled_by(entrants.size, crew => job_list(plan, crew))
  uncovered = plan.jobs_held_by(none)
  proof lists_follow_the_plan(jobs, entrants, plan, lists, uncovered)

  Division { lists, uncovered }
}

fn bidder_for(entrant: Entrant, jobs: [Job]) -> Bidder {
  require entrant.points.size == jobs.size
  claim result.shift == entrant.crew.minutes and result.credit == entrant.credit
  claim result.costs.size == jobs.size
  claim every job, cost in result.costs {
    cost.is_qualified == entrant.crew.is_qualified_for(jobs[job])
      and cost.minutes == entrant.crew.minutes_for(jobs[job])
      and cost.dread == entrant.points[job]
  }

  Entrant { crew, points, credit } = entrant
  costs = List.filled_by(jobs.size, job => Cost {
    is_qualified: crew.is_qualified_for(jobs[job]),
    minutes: crew.minutes_for(jobs[job]),
    dread: points[job],
  })

  Bidder { shift: crew.minutes, credit, costs }
}

fn make_plan(take bidders: List<Bidder>, job_count: Size, edit budget: Budget) -> Plan {
  proved require every bidder in bidders { bidder.costs.size == job_count }
  claim result.bidders == bidders and result.crew_of.size == job_count
  claim respects_urgency(result) and needs_no_hand_over(result)
  claim is_balanced(result) or Budget.spend failed _

  // If a job of the first assignment ends up uncovered, a more urgent one has been gained.
  claim if cover(bidders, job_count) returns covered { shortfall(result) <= shortfall(covered) }

  claim trade.weigh.calls.size <= (old budget).steps_left - budget.steps_left

  // So the claims of these three cover every change that's made here.
  claim never uses Plan.give except [cover, balance, make_room]
  claim never uses Plan.take_back except [cover, balance, make_room]

  var plan = cover(bidders, job_count)
  spec first = plan
  balance(edit plan, edit budget)

  // Trades may open a gap for a job, or bring less urgent jobs together where it could replace
  // them.
  while make_room(edit plan) {
    invariant shortfall(plan) <= shortfall(first)
    decreases shortfall(plan)

    // Running out of steps may stop the trades, but never the making of room. It leaves the budget
    // empty, so `balance` returns at once and this loop goes on.
    budget.spend(steps_per_restart) catch OutOfSteps(_) {}
    balance(edit plan, edit budget)
  }

  plan
}

// Covers each job that it can, and isn't held to the budget. Returns false if there's none.
fn make_room(edit plan: Plan) -> Bool {
  claim plan.bidders == old plan.bidders and plan.crew_of.size == old plan.crew_of.size
  claim respects_urgency(plan) and needs_no_hand_over(plan)
  claim if result { shortfall(plan) < shortfall(old plan) } else { identical(plan, old plan) }

  // So the claims of these two cover every change that's made here.
  claim never uses Plan.give except [cover_by_urgency, cover_by_hand_over]
  claim never uses Plan.take_back except [cover_by_urgency, cover_by_hand_over]

  // A hand-over may leave a crew with room for another job, or with less urgent work to give up.
  var has_changed = cover_by_urgency(edit plan)
  while cover_by_hand_over(edit plan) {
    decreases shortfall(plan)

    _ = cover_by_urgency(edit plan)
    has_changed = true
  }

  has_changed
}

fn job_list(plan: Plan, crew: Size) -> JobList {
  require crew < plan.bidders.size
  claim result.jobs == plan.jobs_held_by(crew) and is_in_order(result.jobs, plan.crew_of.size)
  claim every job in 0..plan.crew_of.size {
    minutes_before(plan, crew, job) == result.jobs.sum(held => if held < job {
      plan.bidders[crew].costs[held].minutes
    } else {
      0
    })
  }

  claim every job, holder in plan.crew_of { result.jobs.has(job) == (holder == some(crew)) }
  claim result.minutes == plan.minutes[crew] and result.dread == plan.dread[crew]
  claim result.minutes == result.jobs.sum(job => plan.bidders[crew].costs[job].minutes)
  claim result.dread == result.jobs.sum(job => plan.bidders[crew].costs[job].dread)

  JobList { jobs: plan.jobs_held_by(crew), minutes: plan.minutes[crew], dread: plan.dread[crew] }
}

// What the claims above mean.

spec fn minutes_of(jobs: [Job], crew: Crew, some_jobs: [Size]) -> Int {
  some_jobs.sum(at => if at < jobs.size { crew.minutes_for(jobs[at]) } else { 0 })
}

spec fn dread_of(entrant: Entrant, some_jobs: [Size]) -> Int {
  some_jobs.sum(at => entrant.points.get(at) else 0)
}

// Whether a crew could give up some jobs of its list and take on others.
spec fn could_exchange(
  jobs: [Job],
  crew: Crew,
  list: JobList,
  gives: [Size],
  takes: [Size],
) -> Bool {
  (every at in takes { at < jobs.size and crew.is_qualified_for(jobs[at]) })
    and list.minutes - minutes_of(jobs, crew, gives) + minutes_of(jobs, crew, takes) <= crew.minutes
}

// Whether the taker could do this part of the giver's list, and the giver could then do `job`.
spec fn makes_room(
  jobs: [Job],
  job: Size,
  giver: Crew,
  own: JobList,
  taker: Crew,
  theirs: JobList,
  part: [Size],
) -> Bool {
  could_exchange(jobs, giver, own, part, [job]) and could_exchange(jobs, taker, theirs, [], part)
}

spec fn has_no_hand_over(
  jobs: [Job],
  job: Size,
  giver: Crew,
  own: JobList,
  taker: Crew,
  theirs: JobList,
) -> Bool {
  not makes_room(jobs, job, giver, own, taker, theirs, own.jobs) and every at, held in own.jobs {
    not makes_room(jobs, job, giver, own, taker, theirs, [held]) and every earlier in 0..at {
      not makes_room(jobs, job, giver, own, taker, theirs, [own.jobs[earlier], held])
    }
  }
}

// Whether two crews could make this trade, and it would leave both lighter than the heavier is.
spec fn is_trade(
  jobs: [Job],
  giver: Entrant,
  own: JobList,
  taker: Entrant,
  theirs: JobList,
  gives: [Size],
  takes: [Size],
) -> Bool {
  (giver_load, taker_load) = (giver.credit + own.dread, taker.credit + theirs.dread)
  could_exchange(jobs, giver.crew, own, gives, takes)
    and could_exchange(jobs, taker.crew, theirs, takes, gives)
    and giver_load - dread_of(giver, gives) + dread_of(giver, takes) < max(giver_load, taker_load)
    and taker_load - dread_of(taker, takes) + dread_of(taker, gives) < max(giver_load, taker_load)
}

// Whether the giver can't trade its whole list for the taker's, move a job, swap one, or give two
// for one.
spec fn has_no_trade(
  jobs: [Job],
  giver: Entrant,
  own: JobList,
  taker: Entrant,
  theirs: JobList,
) -> Bool {
  not is_trade(jobs, giver, own, taker, theirs, own.jobs, theirs.jobs)
    and every at, job in own.jobs {
      not is_trade(jobs, giver, own, taker, theirs, [job], []) and every other in theirs.jobs {
        not is_trade(jobs, giver, own, taker, theirs, [job], [other]) and every earlier in 0..at {
          not is_trade(jobs, giver, own, taker, theirs, [own.jobs[earlier], job], [other])
        }
      }
    }
}
