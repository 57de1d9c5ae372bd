// One crew's opinion of a round's jobs.
import server/store
import ./work { Job }

pub const points_per_crew = 1_000

pub type Points = Int where 0 <= it <= points_per_crew

// The dread points for each job, in the round's order.
pub type Ballot { pub readonly points: List<Points> }
  claim @points.sum() == 1_000

pub Ballot is store.Row
pub Ballot is Equal

pub type BallotError = unknown_job | wrong_total

// Reads points that are given by job name. A job that's left out gets none.
pub fn fill_in(jobs: [Job], by_name: Map<Text, Points>) -> Ballot {
  // Nothing is refused but a job that isn't in the round, or the wrong total.
  claim succeeds
    == ((every name, _ in by_name {
      any job in jobs { job.name == name }
    }) and jobs.sum(job => by_name.get(job.name) else 0) == 1_000)

  claim if succeeds { result.points.size == jobs.size }
  claim if succeeds {
    every at, job in jobs { result.points[at] == (by_name.get(job.name) else 0) }
  }

  if by_name.any((name, _) => not jobs.any(job => job.name == name)) {
    fail BallotError.unknown_job
  }

  points: List<Points> = jobs.map(job => by_name.get(job.name) else 0)
  if points.sum() != points_per_crew { fail BallotError.wrong_total }
  Ballot { points }
}
