// Who does which job. Jobs and crews are known here by their positions.
//
// The searches in other modules can only change a Plan through its methods, so however they choose,
// they can't give a crew a job that it isn't qualified for or hasn't the time for.
import ./ballot { Points }
import ./work { PersonMinutes, ShiftMinutes }

// What one job would be for one crew.
pub data Cost { is_qualified: Bool, minutes: PersonMinutes, dread: Points }

// A crew as the searches see it, with a Cost for each job.
pub data Bidder { shift: ShiftMinutes, credit: Int, costs: List<Cost> }

pub spec fn Bidder.is_qualified_for(self, jobs: [Size]) -> Bool {
  every job in jobs { job < @costs.size and @costs[job].is_qualified }
}

pub spec fn Bidder.minutes_for(self, jobs: [Size]) -> Int {
  jobs.sum(job => if job < @costs.size { @costs[job].minutes } else { 0 })
}

pub spec fn Bidder.dread_for(self, jobs: [Size]) -> Int {
  jobs.sum(job => if job < @costs.size { @costs[job].dread } else { 0 })
}

// Whether these are jobs of the round, in its order and with none twice.
pub spec fn is_in_order(jobs: [Size], job_count: Int) -> Bool {
  every at, job in jobs { job < job_count and (at == 0 or jobs[at - 1] < job) }
}

// Adds up `amount` for the jobs that `crew` has.
pub spec fn total_for(crew_of: [Size?], crew: Int, amount: fn(Int) -> Int) -> Int {
  range_list(0, crew_of.size).sum(job => if crew_of[job] == some(crew) { amount(job) } else { 0 })
}

pub type Plan {
  pub readonly bidders: List<Bidder>,
  pub readonly crew_of: List<Size?>,  // by job, and none for one that's uncovered
  pub readonly minutes: List<Int>,    // by crew
  pub readonly dread: List<Int>,      // by crew
}
  claim @minutes.size == @bidders.size and @dread.size == @bidders.size
  claim every bidder in @bidders { bidder.costs.size == @crew_of.size }
  claim every job, holder in @crew_of {
    if holder is some(crew) {
      crew < @bidders.size and @bidders[crew].costs[job].is_qualified
    }
  }
  claim every crew, bidder in @bidders { @minutes[crew] <= bidder.shift }
  claim every crew, bidder in @bidders {
    @minutes[crew] == total_for(@crew_of, crew, job => bidder.costs[job].minutes)
  }
  claim every crew, bidder in @bidders {
    @dread[crew] == total_for(@crew_of, crew, job => bidder.costs[job].dread)
  }

// A plan in which every job is uncovered.
pub fn Plan.new(take bidders: List<Bidder>, job_count: Size) -> Plan {
  proved require every bidder in bidders { bidder.costs.size == job_count }
  claim result.bidders == bidders and result.crew_of.size == job_count
  claim every holder in result.crew_of { holder is none }

  zeros = List.filled(bidders.size, 0)
  Plan { bidders, crew_of: List.filled(job_count, none), minutes: zeros, dread: zeros }
}

pub fn Plan.jobs(self) -> List<Size> { List.filled_by(@crew_of.size, job => job) }

pub fn Plan.crews(self) -> List<Size> { List.filled_by(@bidders.size, crew => crew) }

// A crew's list, or with none, the uncovered jobs.
pub fn Plan.jobs_held_by(self, crew: Size?) -> List<Size> {
  claim result == range_list(0, @crew_of.size).filter(job => @crew_of[job] == crew)
  claim is_in_order(result, @crew_of.size)
  claim every job, holder in @crew_of { result.has(job) == (holder == crew) }
  claim result.all_distinct(job => job)
  claim if crew is some(at) and at < @bidders.size {
    @minutes[at] == @bidders[at].minutes_for(result)
      and @dread[at] == @bidders[at].dread_for(result)
  }

  @jobs().filter(job => @crew_of[job] == crew)
}

// How heavy the plan feels to a crew, counting what it carried in from earlier rounds.
pub fn Plan.load(self, crew: Size) -> Int { @bidders[crew].credit + @dread[crew] }

pub fn Plan.cost(self, job: Size, crew: Size) -> Cost { @bidders[crew].costs[job] }

// Whether the job is uncovered, and the crew is qualified and has the time.
pub fn Plan.can_take(self, job: Size, crew: Size) -> Bool {
  cost = @cost(job, crew)
  @crew_of[job] is none
    and cost.is_qualified
    and @minutes[crew] + cost.minutes <= @bidders[crew].shift
}

// Whether every job that was covered in the earlier plan still is, though its crew may have
// changed.
pub spec fn keeps_covered(earlier: Plan, later: Plan) -> Bool {
  later.crew_of.size == earlier.crew_of.size and every job, holder in earlier.crew_of {
    if holder is not none { later.crew_of[job] is not none }
  }
}

pub fn Plan.give(edit self, job: Size, crew: Size) {
  proved require job < @crew_of.size and crew < @bidders.size
  proved require @can_take(job, crew)
  claim @crew_of == (old @crew_of).with_item_at(job, crew)

  cost = @cost(job, crew)
  @crew_of[job] = crew
  @minutes[crew] += cost.minutes
  @dread[crew] += cost.dread
}

pub fn Plan.take_back(edit self, job: Size) {
  claim @bidders == old @bidders and @crew_of == (old @crew_of).with_item_at(job, none)
  claim if (old @crew_of)[job] is some(crew) {
    @minutes == (old @minutes).with_item_at(crew, (old @minutes)[crew] - @cost(job, crew).minutes)
  }

  crew = @crew_of[job] else return
  cost = @cost(job, crew)
  @crew_of[job] = none
  @minutes[crew] -= cost.minutes
  @dread[crew] -= cost.dread
}

// Whether these are some of the crew's jobs, with none twice.
pub spec fn Plan.holds(self, crew: Size, jobs: [Size]) -> Bool {
  jobs.all_distinct(job => job)
    and every job in jobs { job < @crew_of.size and @crew_of[job] == some(crew) }
}

// Whether the crew could give up some of its jobs and take on others.
pub spec fn Plan.can_exchange(self, crew: Size, gives: [Size], takes: [Size]) -> Bool {
  bidder = @bidders.get(crew) else return false
  bidder.is_qualified_for(takes)
    and @minutes[crew] - bidder.minutes_for(gives) + bidder.minutes_for(takes) <= bidder.shift
}

// The crew `from` gives some of its jobs to the crew `to`, and takes some in return.
pub fn Plan.exchange(edit self, from: Size, gives: [Size], to: Size, takes: [Size]) {
  proved require from != to and @holds(from, gives) and @holds(to, takes)
  proved require @can_exchange(from, gives, takes) and @can_exchange(to, takes, gives)
  claim @bidders == old @bidders and @crew_of.size == (old @crew_of).size
  claim every job, was in old @crew_of {
    @crew_of[job]
      == if gives.has(job) { some(to) } else if takes.has(job) { some(from) } else { was }
  }

  claim @minutes[from]
    == (old @minutes)[from] - @bidders[from].minutes_for(gives) + @bidders[from].minutes_for(takes)
  claim every crew, bidder in @bidders {
    change = bidder.dread_for(takes) - bidder.dread_for(gives)
    @dread[crew] - (old @dread)[crew]
      == if crew == from { change } else if crew == to { -change } else { 0 }
  }

  @take_back_all(gives, from)
  @take_back_all(takes, to)
  @give_all(gives, to)
  @give_all(takes, from)
}

fn Plan.give_all(edit self, jobs: [Size], crew: Size) {
  proved require crew < @bidders.size and jobs.all_distinct(job => job)
  proved require every job in jobs { job < @crew_of.size and @crew_of[job] is none }
  proved require @bidders[crew].is_qualified_for(jobs)
  proved require @minutes[crew] + @bidders[crew].minutes_for(jobs) <= @bidders[crew].shift
  claim @bidders == old @bidders and @crew_of.size == (old @crew_of).size
  claim every job, was in old @crew_of {
    @crew_of[job] == if jobs.has(job) { some(crew) } else { was }
  }

  claim @minutes
    == (old @minutes).with_item_at(crew, (old @minutes)[crew] + @bidders[crew].minutes_for(jobs))
  claim @dread
    == (old @dread).with_item_at(crew, (old @dread)[crew] + @bidders[crew].dread_for(jobs))

  for at, job in jobs {
    invariant every other, was in old @crew_of {
      @crew_of[other] == if jobs[..at].has(other) { some(crew) } else { was }
    }

    invariant @minutes == (old @minutes).with_item_at(
      crew,
      (old @minutes)[crew] + @bidders[crew].minutes_for(jobs[..at]),
    )
    invariant @dread
      == (old @dread).with_item_at(crew, (old @dread)[crew] + @bidders[crew].dread_for(jobs[..at]))

    @give(job, crew)
  }
}

fn Plan.take_back_all(edit self, jobs: [Size], crew: Size) {
  proved require crew < @bidders.size and @holds(crew, jobs)
  claim @bidders == old @bidders and @crew_of.size == (old @crew_of).size
  claim every job, was in old @crew_of {
    @crew_of[job] == if jobs.has(job) { none } else { was }
  }

  claim @minutes
    == (old @minutes).with_item_at(crew, (old @minutes)[crew] - @bidders[crew].minutes_for(jobs))
  claim @dread
    == (old @dread).with_item_at(crew, (old @dread)[crew] - @bidders[crew].dread_for(jobs))

  for at, job in jobs {
    invariant every other, was in old @crew_of {
      @crew_of[other] == if jobs[..at].has(other) { none } else { was }
    }

    invariant @minutes == (old @minutes).with_item_at(
      crew,
      (old @minutes)[crew] - @bidders[crew].minutes_for(jobs[..at]),
    )
    invariant @dread
      == (old @dread).with_item_at(crew, (old @dread)[crew] - @bidders[crew].dread_for(jobs[..at]))

    @take_back(job)
  }
}

// Whether the crew that has `held` could do the uncovered `job` instead.
pub fn Plan.can_replace(self, held: Size, job: Size) -> Bool {
  crew = @crew_of[held] else return false
  cost = @cost(job, crew)
  @crew_of[job] is none
    and cost.is_qualified
    and @minutes[crew] - @cost(held, crew).minutes + cost.minutes <= @bidders[crew].shift
}

pub fn Plan.replace(edit self, held: Size, job: Size) {
  proved require held < @crew_of.size and job < @crew_of.size
  proved require @can_replace(held, job)
  claim @bidders == old @bidders
  claim (old @crew_of)[held] is some(crew)
    and @crew_of == (old @crew_of).with_item_at(held, none).with_item_at(job, crew)
    and @minutes == (old @minutes).with_item_at(
      crew,
      (old @minutes)[crew] - @cost(held, crew).minutes + @cost(job, crew).minutes,
    )

  crew = @crew_of[held] else panic("only a covered job is replaced")
  @take_back(held)
  @give(job, crew)
}
