// Carries what's proved of the Plan over to the jobs, crews and lists that `divide` speaks of.
part of division

// What `divide` needs for its claims, beyond those of `make_plan` and `job_list`.
proof fn lists_follow_the_plan(
  jobs: [Job],
  entrants: [Entrant],
  plan: Plan,
  lists: [JobList],
  uncovered: [Size],
) {
  require every entrant in entrants { entrant.points.size == jobs.size }
  require plan.crew_of.size == jobs.size and plan.bidders.size == entrants.size
  require every crew, entrant in entrants { plan.bidders[crew] == bidder_for(entrant, jobs) }
  require lists.size == entrants.size and every crew, list in lists { list == job_list(plan, crew) }
  require uncovered == plan.jobs_held_by(none) and needs_no_hand_over(plan)
  claim every crew, list in lists { stands_for(plan, crew, jobs, entrants[crew], list) }

  claim every job in 0..jobs.size {
    lists.count(list => list.jobs.has(job)) == if uncovered.has(job) { 0 } else { 1 }
  } by {
    is_only_on_its_list(lists, job, plan.crew_of[job])
  }

  claim every job in uncovered {
    every at, list in lists {
      minutes_before(plan, at, job) == list.jobs.sum(held => if held < job {
        entrants[at].crew.minutes_for(jobs[held])
      } else {
        0
      })
    }
  }

  claim every job in uncovered {
    every at in 0..lists.size { minutes_before(plan, at, job) <= plan.minutes[at] }
  }

  claim every from in 0..entrants.size {
    every to in 0..entrants.size {
      if from != to and is_balanced(plan) {
        has_no_trade(jobs, entrants[from], lists[from], entrants[to], lists[to])
      }
    }
  } by {
    if from != to and is_balanced(plan) { no_trade_is_left(jobs, plan, entrants, lists, from, to) }
  }

  claim every job in uncovered {
    every from, own in lists {
      every to, theirs in lists {
        from == to
          or has_no_hand_over(jobs, job, entrants[from].crew, own, entrants[to].crew, theirs)
      }
    }
  } by {
    if from != to {
      no_hand_over_is_left(jobs, job, plan, entrants, lists, from, to)
    }
  }
}

// Whether the plan's crew at this position is this entrant, with this list.
spec fn stands_for(plan: Plan, crew: Size, jobs: [Job], entrant: Entrant, list: JobList) -> Bool {
  bidder = plan.bidders.get(crew) else return false
  jobs.size == plan.crew_of.size
    and entrant.points.size == jobs.size
    and bidder.shift == entrant.crew.minutes
    and bidder.credit == entrant.credit
    and list.minutes == plan.minutes[crew]
    and list.dread == plan.dread[crew]
    and list.jobs == plan.jobs_held_by(crew)
    and every job, cost in bidder.costs {
      cost.is_qualified == entrant.crew.is_qualified_for(jobs[job])
        and cost.minutes == entrant.crew.minutes_for(jobs[job])
        and cost.dread == entrant.points[job]
    }
}

proof fn no_trade_is_left(
  jobs: [Job],
  plan: Plan,
  entrants: [Entrant],
  lists: [JobList],
  from: Size,
  to: Size,
) {
  require from != to and from < entrants.size and to < entrants.size and lists.size == entrants.size
  require stands_for(plan, from, jobs, entrants[from], lists[from])
  require stands_for(plan, to, jobs, entrants[to], lists[to])
  require is_balanced(plan)
  claim has_no_trade(jobs, entrants[from], lists[from], entrants[to], lists[to])

  spec (giver, own, taker, theirs) = (entrants[from], lists[from], entrants[to], lists[to])
  prove trade.has_no_trade(trader_of(plan, from), trader_of(plan, to), :small)
  prove trade.has_no_trade(trader_of(plan, from), trader_of(plan, to), :large)
  is_the_same_trade(jobs, plan, entrants, lists, from, to, own.jobs, theirs.jobs)
  prove every job in own.jobs { not is_trade(jobs, giver, own, taker, theirs, [job], []) } by {
    is_the_same_trade(jobs, plan, entrants, lists, from, to, [job], [])
  }

  prove every job in own.jobs {
    every other in theirs.jobs {
      not is_trade(jobs, giver, own, taker, theirs, [job], [other])
    }
  } by {
    is_the_same_trade(jobs, plan, entrants, lists, from, to, [job], [other])
  }

  prove every at, job in own.jobs {
    every other in theirs.jobs {
      every earlier in 0..at {
        not is_trade(jobs, giver, own, taker, theirs, [own.jobs[earlier], job], [other])
      }
    }
  } by {
    is_the_same_trade(jobs, plan, entrants, lists, from, to, [own.jobs[earlier], job], [other])
  }
}

proof fn is_the_same_trade(
  jobs: [Job],
  plan: Plan,
  entrants: [Entrant],
  lists: [JobList],
  from: Size,
  to: Size,
  gives: [Size],
  takes: [Size],
) {
  require from < entrants.size and to < entrants.size and lists.size == entrants.size
  require stands_for(plan, from, jobs, entrants[from], lists[from])
  require stands_for(plan, to, jobs, entrants[to], lists[to])
  claim is_trade(jobs, entrants[from], lists[from], entrants[to], lists[to], gives, takes)
    == trade.is_acceptable(trader_of(plan, from), trader_of(plan, to), gives, takes)

  costs_the_same(jobs, plan, from, entrants[from], lists[from], gives)
  costs_the_same(jobs, plan, from, entrants[from], lists[from], takes)
  costs_the_same(jobs, plan, to, entrants[to], lists[to], gives)
  costs_the_same(jobs, plan, to, entrants[to], lists[to], takes)
}

proof fn no_hand_over_is_left(
  jobs: [Job],
  job: Size,
  plan: Plan,
  entrants: [Entrant],
  lists: [JobList],
  from: Size,
  to: Size,
) {
  require from != to and from < entrants.size and to < entrants.size and lists.size == entrants.size
  require stands_for(plan, from, jobs, entrants[from], lists[from])
  require stands_for(plan, to, jobs, entrants[to], lists[to])
  require cannot_make_room(plan, job, from)
  claim has_no_hand_over(jobs, job, entrants[from].crew, lists[from], entrants[to].crew, lists[to])

  spec (giver, own, taker, theirs) = (entrants[from], lists[from], entrants[to], lists[to])
  makes_no_room(jobs, job, plan, entrants, lists, from, to, own.jobs)
  prove every held in own.jobs {
    not makes_room(jobs, job, giver.crew, own, taker.crew, theirs, [held])
  } by {
    makes_no_room(jobs, job, plan, entrants, lists, from, to, [held])
  }

  prove every at, held in own.jobs {
    every earlier in 0..at {
      not makes_room(jobs, job, giver.crew, own, taker.crew, theirs, [own.jobs[earlier], held])
    }
  } by {
    makes_no_room(jobs, job, plan, entrants, lists, from, to, [own.jobs[earlier], held])
  }
}

proof fn makes_no_room(
  jobs: [Job],
  job: Size,
  plan: Plan,
  entrants: [Entrant],
  lists: [JobList],
  from: Size,
  to: Size,
  part: [Size],
) {
  require from != to and from < entrants.size and to < entrants.size and lists.size == entrants.size
  require stands_for(plan, from, jobs, entrants[from], lists[from])
  require stands_for(plan, to, jobs, entrants[to], lists[to])
  require hand_over.is_not_enough(plan, job, from, part)
  claim not makes_room(
    jobs,
    job,
    entrants[from].crew,
    lists[from],
    entrants[to].crew,
    lists[to],
    part,
  )
}

proof fn costs_the_same(
  jobs: [Job],
  plan: Plan,
  crew: Size,
  entrant: Entrant,
  list: JobList,
  part: [Size],
) {
  require stands_for(plan, crew, jobs, entrant, list)
  claim minutes_of(jobs, entrant.crew, part) == plan.bidders[crew].minutes_for(part)
  claim dread_of(entrant, part) == plan.bidders[crew].dread_for(part)
  claim plan.bidders[crew].is_qualified_for(part)
    == every at in part { at < jobs.size and entrant.crew.is_qualified_for(jobs[at]) }
}

proof fn is_only_on_its_list(lists: [JobList], job: Size, holder: Size?) {
  require if holder is some(crew) { crew < lists.size }
  require every crew, list in lists { list.jobs.has(job) == (holder == some(crew)) }
  claim lists.count(list => list.jobs.has(job)) == if holder is none { 0 } else { 1 }
}
