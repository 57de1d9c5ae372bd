// One day's round of jobs.
import ./division { Division }
import ./work { Crew, Job }

// The most urgent come first.
pub type Jobs = List<Job> where 1 <= it.size <= 200

// A crew as it was at closing, so that later edits don't rewrite the past.
pub data CrewRecord { crew: Crew, voted: Bool, credit_before: Int, credit_after: Int }

pub data Outcome { crews: List<CrewRecord>, division: Division }

pub type Status = open | closed(Outcome) | canceled

// The jobs never change, so that every ballot is about the same ones.
// Without `closes_at`, a round stays open until its organizer ends it.
pub data Round { jobs: Jobs, status: Status, closes_at: Moment? = none }

// The server may close a round late, as after a restart, so this looks at the deadline too.
pub fn Round.takes_ballots(self, now: Moment) -> Bool {
  @status is :open and not (@closes_at is some(deadline) and now >= deadline)
}
