// Makes room for an uncovered job by handing some of a crew's jobs to one other crew. This isn't
// trading, so a load may grow.
import ./plan { Plan, keeps_covered }
import ./urgency { shortfall, shortfall_falls }

// The crew `to` could take these jobs, which would save the crew that has them `freed` minutes.
data HandOver { to: Size, jobs: List<Size>, freed: Int }

// Covers the most urgent job that a hand-over would make room for. Returns false if there's none.
pub fn cover_by_hand_over(edit plan: Plan) -> Bool {
  claim terminates
  claim plan.bidders == old plan.bidders and plan.crew_of.size == old plan.crew_of.size
  claim keeps_covered(old plan, plan)
  claim if result { shortfall(plan) < shortfall(old plan) } else { identical(plan, old plan) }
  claim result or needs_no_hand_over(plan)

  uncovered = plan.jobs_held_by(none)
  if uncovered.is_empty() { return false }

  // What a crew could hand over doesn't depend on the job, so it's only worked out once.
  by_crew = plan.crews().map(crew => hand_overs_of(plan, crew))
  for job in uncovered {
    for crew, hand_overs in by_crew {
      cost = plan.cost(job, crew)
      if not cost.is_qualified { continue }
      needed = plan.minutes[crew] + cost.minutes - plan.bidders[crew].shift
      enough = hand_overs.first_where(it => it.freed >= needed) else continue

      carry_out(edit plan, crew, enough, job)
      return true
    }
  }

  false
}

// Goes through each of the crew's jobs, each two of them and its whole list, and keeps those that
// free more time than any before. So the first that frees enough moves as few jobs as can be.
fn hand_overs_of(plan: Plan, from: Size) -> List<HandOver> {
  list = plan.jobs_held_by(from)
  var found = List<HandOver>()
  for held in list { consider(plan, from, [held], edit found) }
  for at, held in list {
    for earlier in list[..at] { consider(plan, from, [earlier, held], edit found) }
  }

  consider(plan, from, list, edit found)
  found
}

inline fn consider(plan: Plan, from: Size, jobs: [Size], edit found: List<HandOver>) {
  freed = minutes_over(plan, jobs, from)
  if found.last() is some(best) and best.freed >= freed { return }

  for to, bidder in plan.bidders {
    if to == from or not jobs.all(job => bidder.costs[job].is_qualified) { continue }
    if plan.minutes[to] + minutes_over(plan, jobs, to) > bidder.shift { continue }

    found.push(HandOver { to, jobs: copy jobs, freed })
    return
  }
}

fn minutes_over(plan: Plan, jobs: [Size], crew: Size) -> Int {
  jobs.sum(job => Int(plan.cost(job, crew).minutes))
}

fn carry_out(edit plan: Plan, from: Size, hand_over: HandOver, job: Size) {
  plan.take_back_all(hand_over.jobs, from)
  plan.give_all(hand_over.jobs, hand_over.to)
  plan.give(job, from)
}

// What the claims above mean.

// Whether another crew is qualified for these jobs, and has the time for them.
spec fn could_take(plan: Plan, from: Int, to: Int, jobs: [Size]) -> Bool {
  taker = plan.bidders.get(to) else return false
  from != to
    and taker.is_qualified_for(jobs)
    and plan.minutes[to] + taker.minutes_for(jobs) <= taker.shift
}

// Whether one crew could do `job` if it handed these to the other.
pub spec fn makes_room(plan: Plan, job: Size, from: Int, to: Int, jobs: [Size]) -> Bool {
  giver = plan.bidders.get(from) else return false
  could_take(plan, from, to, jobs)
    and giver.is_qualified_for([job])
    and plan.minutes[from] - giver.minutes_for(jobs) + giver.minutes_for([job]) <= giver.shift
}

// Whether no job on the list, no two of them, and not all of them, would make room.
pub spec fn has_no_hand_over(plan: Plan, job: Size, from: Int, to: Int, list: [Size]) -> Bool {
  not makes_room(plan, job, from, to, list) and every at, held in list {
    not makes_room(plan, job, from, to, [held])
      and every earlier in 0..at { not makes_room(plan, job, from, to, [list[earlier], held]) }
  }
}

pub spec fn needs_no_hand_over(plan: Plan) -> Bool {
  every job in plan.jobs_held_by(none) {
    every from in 0..plan.bidders.size {
      every to in 0..plan.bidders.size {
        has_no_hand_over(plan, job, from, to, plan.jobs_held_by(from))
      }
    }
  }
}
