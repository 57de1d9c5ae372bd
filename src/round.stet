// One day's round of jobs.
import ./division { Division, JobList }
import ./plan { is_in_order }
import ./work { Crew, Job }

// The most urgent come first.
pub type Jobs = List<Job> where 1 <= it.size <= 200

// A crew as it was at closing, so that later edits don't rewrite the past.
pub data CrewRecord { crew: Crew, voted: Bool, credit_before: Int, credit_after: Int }

pub data Outcome { crews: List<CrewRecord>, division: Division }

// Whether each working crew's credit has moved by its dread, less a share that's within a point of
// their average, and each other crew's hasn't moved. This checks `Festival.settle`, so it does its
// own sums.
pub fn Outcome.is_settled(self) -> Bool {
  lists = @division.lists
  if lists.size != @crews.size { return false }

  working = @crews.count(record => record.crew.minutes > 0)
  total = lists.sum(list => list.dread)
  every at, record in @crews {
    share = lists[at].dread - (record.credit_after - record.credit_before)
    if record.crew.minutes > 0 {
      (share - 1) * working < total < (share + 1) * working
    } else {
      record.credit_after == record.credit_before and lists[at].dread == 0
    }
  }
}

// Whether each job is on the list of one crew that can do it, or is reported and fits on none.
pub spec fn Outcome.is_sound(self, jobs: [Job]) -> Bool {
  Division { lists, uncovered } = @division
  lists.size == @crews.size
    and is_in_order(uncovered, jobs.size)
    and (every job in 0..jobs.size {
      lists.count(list => list.jobs.has(job)) == if uncovered.has(job) { 0 } else { 1 }
    })
    and every at, list in lists { suits(list, @crews[at].crew, jobs, uncovered) }
}

spec fn suits(list: JobList, crew: Crew, jobs: [Job], uncovered: [Size]) -> Bool {
  is_in_order(list.jobs, jobs.size)
    and (every job in list.jobs { crew.is_qualified_for(jobs[job]) })
    and list.minutes == list.jobs.sum(job => crew.minutes_for(jobs[job]))
    and list.minutes <= crew.minutes
    and every at in uncovered {
      jobs.get(at) is some(job)
        and (not crew.is_qualified_for(job) or list.minutes + crew.minutes_for(job) > crew.minutes)
    }
}

pub type Status = open | closed(Outcome) | canceled

// What a round took over from the round numbered `from`. `drop` names the leftovers that were
// abandoned, and `carried` has the person-minutes that each of this round's jobs inherited.
pub data Carry { from: Int, drop: List<Text>, carried: List<Size> }

// The jobs never change, so that every ballot is about the same ones.
// Without `closes_at`, a round stays open until its organizer ends it.
pub data Round { jobs: Jobs, status: Status, closes_at: Moment? = none, carry: Carry? = none }

// The number of the round whose leftovers this one holds. Canceling it frees them.
pub fn Round.holds_leftovers_of(self) -> Int? {
  if @status is :canceled { none } else { @carry?.from }
}

// The server may close a round late, as after a restart, so this looks at the deadline too.
pub fn Round.takes_ballots(self, now: Moment) -> Bool {
  // The route and the stored rules both ask this, so neither would notice a mistake in it.
  claim result == match (@status, @closes_at) {
    (:open, none) => true
    (:open, some(deadline)) => now < deadline
    (:closed(_) | :canceled, _) => false
  }

  @status is :open and not (@closes_at is some(deadline) and now >= deadline)
}
