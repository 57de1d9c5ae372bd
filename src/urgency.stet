// Lets uncovered jobs take the place of less urgent ones. This isn't trading, so a load may grow.
import ./plan { Plan, total_for }

// A crew could take a job if it gave up these.
data Offer { crew: Size, given_up: List<Size> }

// Covers each job that some crew could fit by giving up less urgent ones, or none at all. Returns
// false if there's no such job.
pub fn cover_by_urgency(edit plan: Plan) -> Bool {
  claim terminates
  claim plan.bidders == old plan.bidders and plan.crew_of.size == old plan.crew_of.size
  claim respects_urgency(plan)
  claim if result { shortfall(plan) < shortfall(old plan) } else { identical(plan, old plan) }

  // So `accept`'s claims cover every change that's made here.
  claim never uses Plan.give except [accept]
  claim never uses Plan.take_back except [accept]

  // A job that's given up has its own turn later in this loop, so it's placed again before any
  // trade can use the room. One pass also settles a whole chain of those, with no trading between.
  var has_changed = false
  for job in 0..plan.crew_of.size {
    invariant every done in 0..job { is_covered_or_crowded_out(plan, done) }

    if plan.crew_of[job] is not none { continue }
    offer = best_offer(plan, job) else continue

    spec before = plan
    accept(edit plan, job, offer)
    proof shortfall_falls(before, plan, job, plan.crew_of.size)

    has_changed = true
  }

  has_changed
}

// The offer that gives up the least urgent work, so a crew with room to spare always comes first.
// Of several such crews, it's the one whose load would then be the lightest.
fn best_offer(plan: Plan, job: Size) -> Offer? {
  proved require job < plan.crew_of.size and plan.crew_of[job] is none
  claim if result is some(offer) {
    is_valid_offer(plan, job, offer)
  } else {
    is_covered_or_crowded_out(plan, job)
  }

  offers = plan.crews().filter_map(crew => offer_of(plan, job, crew))
  offers.min_by(offer => {
    Offer { crew, given_up } = offer
    (given_up.map(held => -held), plan.load(crew) + plan.cost(job, crew).dread)
  })
}

// The crew keeps each of its jobs that still fits beside this one, most urgent first. Returns none
// if it isn't qualified, or would have to give up a more urgent job.
fn offer_of(plan: Plan, job: Size, crew: Size) -> Offer? {
  proved require job < plan.crew_of.size and plan.crew_of[job] is none and crew < plan.bidders.size
  claim if result is some(offer) {
    is_valid_offer(plan, job, offer)
  } else {
    is_crowded_out(plan, job, crew)
  }

  cost = plan.cost(job, crew)
  var spare = plan.bidders[crew].shift - cost.minutes, given_up = List<Size>()
  if not cost.is_qualified or spare < 0 { return none }

  for held, holder in plan.crew_of {
    invariant spare >= 0 and if held <= job { given_up.is_empty() }
    invariant spare
        + cost.minutes
        + minutes_before(plan, crew, held)
        - given_up.sum(at => plan.bidders[crew].costs[at].minutes)
      == plan.bidders[crew].shift
    invariant given_up.all_distinct(at => at)
    invariant every at in given_up {
      job < at < held
        and plan.crew_of[at] == some(crew)
        and plan.bidders[crew].costs[at].minutes > spare
    }

    proof one_more_before(plan, crew, held)
    if holder != some(crew) { continue }
    minutes = plan.cost(held, crew).minutes
    if minutes <= spare {
      spare -= minutes
    } else if held > job {
      given_up.push(held)
    } else {
      return none
    }
  }

  Offer { crew, given_up }
}

fn accept(edit plan: Plan, job: Size, offer: Offer) {
  proved require job < plan.crew_of.size
    and plan.crew_of[job] is none
    and is_valid_offer(plan, job, offer)
  claim terminates
  claim plan.bidders == old plan.bidders and plan.crew_of.size == old plan.crew_of.size
  claim plan.crew_of[job] == some(offer.crew)

  // Nothing else changes, but that this crew gives up less urgent jobs that no longer fit.
  claim every other, was in old plan.crew_of {
    other == job
      or plan.crew_of[other] == was
      or (other > job
        and was == some(offer.crew)
        and plan.crew_of[other] is none
        and not plan.can_take(other, offer.crew))
  }

  for at, held in offer.given_up {
    invariant plan.minutes[offer.crew]
      == (old plan).minutes[offer.crew]
        - offer.given_up[..at].sum(done => plan.bidders[offer.crew].costs[done].minutes)
    invariant every other, was in old plan.crew_of {
      plan.crew_of[other] == if offer.given_up[..at].has(other) { none } else { was }
    }

    plan.take_back(held)
  }

  plan.give(job, offer.crew)
}

// What the claims above mean.

// Whether the crew could do the job without these less urgent ones, and would have time for none of
// them afterwards.
spec fn is_valid_offer(plan: Plan, job: Int, offer: Offer) -> Bool {
  Offer { crew, given_up } = offer
  bidder = plan.bidders.get(crew) else return false
  cost = bidder.costs.get(job) else return false
  if not every held in given_up {
    job < held < plan.crew_of.size and plan.crew_of[held] == some(crew)
  } {
    return false
  }

  spare = bidder.shift
    - plan.minutes[crew]
    + given_up.sum(held => bidder.costs[held].minutes)
    - cost.minutes
  cost.is_qualified
    and given_up.all_distinct(held => held)
    and spare >= 0
    and every held in given_up { bidder.costs[held].minutes > spare }
}

// How long a crew takes over those of its jobs that are more urgent than this one.
pub spec fn minutes_before(plan: Plan, crew: Int, job: Int) -> Int {
  bidder = plan.bidders.get(crew) else return 0
  total_for(plan.crew_of, crew, held => if held < job { bidder.costs[held].minutes } else { 0 })
}

// Whether a crew isn't qualified for a job, or couldn't do it on top of its own more urgent ones.
spec fn is_crowded_out(plan: Plan, job: Int, crew: Int) -> Bool {
  bidder = plan.bidders.get(crew) else return false
  cost = bidder.costs.get(job) else return false
  not cost.is_qualified or minutes_before(plan, crew, job) + cost.minutes > bidder.shift
}

spec fn is_covered_or_crowded_out(plan: Plan, job: Int) -> Bool {
  plan.crew_of.get(job) is not some(none)
    or every crew in 0..plan.bidders.size { is_crowded_out(plan, job, crew) }
}

pub spec fn respects_urgency(plan: Plan) -> Bool {
  every job in 0..plan.crew_of.size { is_covered_or_crowded_out(plan, job) }
}

// The uncovered jobs as a binary number, in which each outweighs all of the less urgent together.
pub spec fn shortfall(plan: Plan) -> Int { shortfall_in_first(plan, plan.crew_of.size) }

pub spec fn shortfall_in_first(plan: Plan, count: Int) -> Int {
  claim result >= 0

  if count <= 0 { return 0 }
  2 * shortfall_in_first(plan, count - 1)
    + if plan.crew_of.get(count - 1) is some(none) { 1 } else { 0 }
}

pub proof fn shortfall_falls(before: Plan, after: Plan, job: Size, count: Size) {
  require job < before.crew_of.size and after.crew_of.size == before.crew_of.size
  require every earlier in 0..job {
    (after.crew_of[earlier] is none) == (before.crew_of[earlier] is none)
  }

  require before.crew_of[job] is none and after.crew_of[job] is not none
  claim if count <= job {
    shortfall_in_first(after, count) == shortfall_in_first(before, count)
  } else {
    shortfall_in_first(after, count) < shortfall_in_first(before, count)
  }

  if count > 0 { shortfall_falls(before, after, job, count - 1) }
}

proof fn one_more_before(plan: Plan, crew: Size, job: Size) {
  require crew < plan.bidders.size and job < plan.crew_of.size
  claim minutes_before(plan, crew, job + 1)
    == minutes_before(plan, crew, job)
      + if plan.crew_of[job] == some(crew) { plan.bidders[crew].costs[job].minutes } else { 0 }
}
