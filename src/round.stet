// One day's round of jobs.
import ./division { Division }
import ./work { Crew, Job }

// The most urgent come first.
pub type Jobs = List<Job> where 1 <= it.size <= 200

// A crew as it was at closing, so that later edits don't rewrite the past.
pub data CrewRecord { crew: Crew, voted: Bool, credit_before: Int, credit_after: Int }

pub data Outcome { crews: List<CrewRecord>, division: Division }

pub type Status = open | closed(Outcome) | canceled

// The jobs never change, so that every ballot is about the same ones.
pub data Round { jobs: Jobs, status: Status }
