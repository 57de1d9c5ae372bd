// Plans for tests.
import random
import ./plan { Bidder, Cost, Plan }

// A crew with no credit, for which each job takes these minutes and has these points. A job of no
// minutes stands for one that the crew isn't qualified for.
pub fn bidder(shift: Int, minutes: [Int], dread: [Int]) -> Bidder {
  costs = List.filled_by(minutes.size, job => {
    Cost { is_qualified: minutes[job] > 0, minutes: max(minutes[job], 1), dread: dread[job] }
  })

  Bidder { shift, credit: 0, costs }
}

// A plan that gives each job to the crew that's listed for it.
pub fn plan_of(bidders: List<Bidder>, crew_of: List<Size?>) -> Plan {
  var plan = Plan(bidders, crew_of.size)
  for job, holder in crew_of {
    if holder is some(crew) {
      expect plan.can_take(job, crew)
      plan.give(job, crew)
    }
  }

  plan
}

// Crews that are often short of time or training, and whose points often tie.
pub fn random_bidders(edit rng: random.Rng, crew_count: Size, job_count: Size) -> List<Bidder> {
  List.filled_by(crew_count, _ => {
    minutes = List.filled_by(job_count, _ => rng.below(6))
    dread = List.filled_by(job_count, _ => rng.below(10))
    Bidder { ..bidder(rng.below(13), minutes, dread), credit: rng.below(11) - 5 }
  })
}
