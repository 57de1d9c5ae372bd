// The first assignment, which covers as much as it can, most urgent job first.
import ./plan { Bidder, Plan }

// Packing jobs into shifts can take exponential time, so the search for room for one job gives up
// after trying a job on a crew this many times. That's enough to try every way to give 8 jobs to 4
// crews.
const tries_per_job = 100_000

// Takes the jobs in order. A job that's covered stays covered, though its crew may change.
pub fn cover(take bidders: List<Bidder>, job_count: Size) -> Plan {
  proved require every bidder in bidders { bidder.costs.size == job_count }
  claim result.bidders == bidders and result.crew_of.size == job_count

  empty = Plan(bidders, job_count)
  var plan = copy empty
  for job in 0..job_count {
    if give_to_lightest(edit plan, job) { continue }

    // Nobody has room, but they might if the earlier jobs were shared out differently.
    wanted = plan.jobs().filter(at => at == job or plan.crew_of[at] is not none)
    if pack(empty, wanted) is some(packed) { plan = packed }
  }

  plan
}

// Gives an uncovered job to the crew whose load would then be the lightest. Returns false if no
// qualified crew has room.
pub fn give_to_lightest(edit plan: Plan, job: Size) -> Bool {
  proved require job < plan.crew_of.size
  claim plan.bidders == old plan.bidders and plan.crew_of.size == old plan.crew_of.size
  claim result == any crew in 0..plan.bidders.size { (old plan).can_take(job, crew) }
  claim if not result { identical(plan, old plan) }

  able = plan.crews().filter(crew => plan.can_take(job, crew))
  lightest = able.min_by(crew => plan.load(crew) + plan.cost(job, crew).dread) else return false
  plan.give(job, lightest)
  true
}

// Looks for any way to fit all of these jobs into an empty plan. It pays no heed to dread.
fn pack(empty: Plan, jobs: [Size]) -> Plan? {
  claim if result is some(packed) {
    packed.bidders == empty.bidders and packed.crew_of.size == empty.crew_of.size
  }

  crews = empty.crews()
  if jobs.any(job => not crews.any(crew => empty.can_take(job, crew))) { return none }

  // A search that's cut short does best if it starts with the jobs that are hardest to place, and
  // saves the most versatile crews for last.
  hardest_first = jobs.sorted_by(job => {
    takers = crews.count(crew => empty.can_take(job, crew))
    (takers, -crews.sum(crew => empty.cost(job, crew).minutes))
  })

  narrowest_first = crews.sorted_by(crew => jobs.count(job => empty.can_take(job, crew)))

  var plan = copy empty, tries_left = tries_per_job
  if place_all(edit plan, hardest_first, narrowest_first, edit tries_left) { plan } else { none }
}

// Backtracks over the crew for each job. If it returns false, the jobs are left uncovered.
// allow(deep-input): it goes one level deeper for each job, and a round has at most 200
fn place_all(edit plan: Plan, jobs: [Size], crews: [Size], edit tries_left: Int) -> Bool {
  claim terminates
  claim plan.bidders == old plan.bidders and plan.crew_of.size == old plan.crew_of.size

  job = jobs.first() else return true
  for crew in crews {
    if tries_left == 0 { return false }
    tries_left -= 1
    if not plan.can_take(job, crew) { continue }

    plan.give(job, crew)
    if place_all(edit plan, jobs[1..], crews, edit tries_left) { return true }
    plan.take_back(job)
  }

  false
}
