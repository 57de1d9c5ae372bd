// One day's round of jobs.
import ./division { Division }
import ./work { Crew, Job }

// The most urgent come first.
pub type Jobs = List<Job> where 1 <= it.size <= 200

// A crew as it was at closing, so that later edits don't rewrite the past.
pub data CrewRecord { crew: Crew, voted: Bool, credit_before: Int, credit_after: Int }

pub data Outcome { crews: List<CrewRecord>, division: Division }

// Whether each working crew's credit has moved by its dread, less a share that's within a point of
// their average, and each other crew's hasn't moved. This checks `Festival.settle`, so it does its
// own sums.
pub fn Outcome.is_settled(self) -> Bool {
  lists = @division.lists
  if lists.size != @crews.size { return false }

  working = @crews.count(record => record.crew.minutes > 0)
  total = lists.sum(list => list.dread)
  every at, record in @crews {
    share = lists[at].dread - (record.credit_after - record.credit_before)
    if record.crew.minutes > 0 {
      (share - 1) * working < total < (share + 1) * working
    } else {
      record.credit_after == record.credit_before and lists[at].dread == 0
    }
  }
}

pub type Status = open | closed(Outcome) | canceled

// The jobs never change, so that every ballot is about the same ones.
// Without `closes_at`, a round stays open until its organizer ends it.
pub data Round { jobs: Jobs, status: Status, closes_at: Moment? = none }

// The server may close a round late, as after a restart, so this looks at the deadline too.
pub fn Round.takes_ballots(self, now: Moment) -> Bool {
  @status is :open and not (@closes_at is some(deadline) and now >= deadline)
}
