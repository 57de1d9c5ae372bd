// Makes room for an uncovered job by handing some of a crew's jobs to one other crew. This isn't
// trading, so a load may grow.
import ./plan { Plan, keeps_covered }
import ./urgency { shortfall, shortfall_falls }

// The crew `to` could take these jobs, which would save the crew that has them `freed` minutes.
data HandOver { to: Size, jobs: List<Size>, freed: Int }

// Covers the most urgent job that a hand-over would make room for. Returns false if there's none.
pub fn cover_by_hand_over(edit plan: Plan) -> Bool {
  claim terminates
  claim plan.bidders == old plan.bidders and plan.crew_of.size == old plan.crew_of.size
  claim keeps_covered(old plan, plan)
  claim if result { shortfall(plan) < shortfall(old plan) } else { identical(plan, old plan) }
  claim result or needs_no_hand_over(plan)

  uncovered = plan.jobs_held_by(none)
  if uncovered.is_empty() { return false }

  // What a crew could hand over doesn't depend on the job, so it's only worked out once.
  by_crew = plan.crews().map(crew => hand_overs_of(plan, crew))
  for nth, job in uncovered {
    invariant every done in 0..nth {
      every from in 0..plan.bidders.size { cannot_make_room(plan, uncovered[done], from) }
    }

    for crew, hand_overs in by_crew {
      invariant every from in 0..crew { cannot_make_room(plan, job, from) }

      cost = plan.cost(job, crew)
      if not cost.is_qualified { continue }
      needed = plan.minutes[crew] + cost.minutes - plan.bidders[crew].shift
      enough = hand_overs.first_where(it => it.freed >= needed) else continue

      spec before = plan
      plan.exchange(crew, enough.jobs, enough.to, [])
      plan.give(job, crew)
      proof shortfall_falls(before, plan, job, plan.crew_of.size)

      return true
    }
  }

  false
}

// Goes through each of the crew's jobs, each two of them and its whole list, and keeps those that
// free more time than any before. So the first that frees enough moves as few jobs as can be.
fn hand_overs_of(plan: Plan, from: Size) -> List<HandOver> {
  proved require from < plan.bidders.size
  claim every it in result { is_valid_hand_over(plan, from, it) }
  claim all_free_at_most(plan, from, plan.jobs_held_by(from), most_freed(result))

  list = plan.jobs_held_by(from)
  var found = List<HandOver>()
  for at, held in list {
    invariant every it in found { is_valid_hand_over(plan, from, it) }
    invariant every done in 0..at { frees_at_most(plan, from, [list[done]], most_freed(found)) }

    keep_if_it_frees_more(plan, from, [held], edit found)
  }

  spec after_singles = most_freed(found)
  for at, held in list {
    invariant every it in found { is_valid_hand_over(plan, from, it) }
    invariant most_freed(found) >= after_singles
    invariant every done in 0..at {
      every earlier in 0..done {
        frees_at_most(plan, from, [list[earlier], list[done]], most_freed(found))
      }
    }

    spec so_far = most_freed(found)
    for place, earlier in list[..at] {
      invariant every it in found { is_valid_hand_over(plan, from, it) }
      invariant most_freed(found) >= so_far
      invariant every done in 0..place {
        frees_at_most(plan, from, [list[done], held], most_freed(found))
      }

      keep_if_it_frees_more(plan, from, [earlier, held], edit found)
    }
  }

  keep_if_it_frees_more(plan, from, list, edit found)
  found
}

// Adds a hand-over of these jobs to the first crew that could take them, if there is one.
inline fn keep_if_it_frees_more(plan: Plan, from: Size, jobs: [Size], edit found: List<HandOver>) {
  proved require from < plan.bidders.size and plan.holds(from, jobs)
  proved require every it in found { is_valid_hand_over(plan, from, it) }
  claim every it in found { is_valid_hand_over(plan, from, it) }
  claim most_freed(found) >= most_freed(old found)
    and frees_at_most(plan, from, jobs, most_freed(found))

  freed = minutes_over(plan, jobs, from)
  if found.last() is some(best) and best.freed >= freed { return }

  for to, bidder in plan.bidders {
    if to == from or not jobs.all(job => bidder.costs[job].is_qualified) { continue }
    if plan.minutes[to] + minutes_over(plan, jobs, to) > bidder.shift { continue }

    found.push(HandOver { to, jobs: copy jobs, freed })
    return
  }
}

fn minutes_over(plan: Plan, jobs: [Size], crew: Size) -> Int {
  proved require crew < plan.bidders.size and every job in jobs { job < plan.crew_of.size }
  claim result == plan.bidders[crew].minutes_for(jobs)

  jobs.sum(job => Int(plan.cost(job, crew).minutes))
}

// What the claims above mean.

// Whether the other crew could take these jobs from this one, and `freed` is what that would save.
spec fn is_valid_hand_over(plan: Plan, from: Size, hand_over: HandOver) -> Bool {
  HandOver { to, jobs, freed } = hand_over
  giver = plan.bidders.get(from) else return false
  from != to
    and plan.holds(from, jobs)
    and plan.can_exchange(to, [], jobs)
    and freed == giver.minutes_for(jobs)
}

spec fn most_freed(found: [HandOver]) -> Int { found.last()?.freed else -1 }

// Whether these jobs free no more than `most`, or else no other crew could take them.
spec fn frees_at_most(plan: Plan, from: Size, jobs: [Size], most: Int) -> Bool {
  giver = plan.bidders.get(from) else return false
  giver.minutes_for(jobs) <= most
    or every to in 0..plan.bidders.size { to == from or not plan.can_exchange(to, [], jobs) }
}

// Whether no hand-over of one job on the list, two of them or all of them frees more than `most`.
spec fn all_free_at_most(plan: Plan, from: Size, list: [Size], most: Int) -> Bool {
  frees_at_most(plan, from, list, most) and every at, held in list {
    frees_at_most(plan, from, [held], most)
      and every earlier in 0..at { frees_at_most(plan, from, [list[earlier], held], most) }
  }
}

// Whether the crew couldn't do the job even without this part of its list, or else no other crew
// could take that.
pub spec fn is_not_enough(plan: Plan, job: Size, from: Size, part: [Size]) -> Bool {
  giver = plan.bidders.get(from) else return false
  cost = giver.costs.get(job) else return false
  needed = plan.minutes[from] + cost.minutes - giver.shift
  not cost.is_qualified or frees_at_most(plan, from, part, needed - 1)
}

pub spec fn cannot_make_room(plan: Plan, job: Size, from: Size) -> Bool {
  list = plan.jobs_held_by(from)
  is_not_enough(plan, job, from, list) and every at, held in list {
    is_not_enough(plan, job, from, [held])
      and every earlier in 0..at { is_not_enough(plan, job, from, [list[earlier], held]) }
  }
}

pub spec fn needs_no_hand_over(plan: Plan) -> Bool {
  every job in plan.jobs_held_by(none) {
    every from in 0..plan.bidders.size { cannot_make_room(plan, job, from) }
  }
}
