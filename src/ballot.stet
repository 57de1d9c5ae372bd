// One crew's opinion of a round's jobs.
import server/store
import ./work { Job }

pub const points_per_crew = 1_000

pub type Points = Int where 0 <= it <= points_per_crew

// The dread points for each job, in the round's order.
pub type Ballot { pub readonly points: List<Points> }
  claim @points.sum() == 1_000

pub Ballot is store.Row
pub Ballot is Equal

pub type BallotError = unknown_job | wrong_total

// Reads points that are given by job name. A job that's left out gets none.
pub fn fill_in(jobs: [Job], by_name: Map<Text, Points>) -> Ballot {
  // Nothing is refused but a job that isn't in the round, or the wrong total.
  claim succeeds
    == ((every name, _ in by_name {
      any job in jobs { job.name == name }
    }) and jobs.sum(job => by_name.get(job.name) else 0) == 1_000)

  claim if succeeds { result.points.size == jobs.size }
  claim if succeeds {
    every at, job in jobs { result.points[at] == (by_name.get(job.name) else 0) }
  }

  if by_name.any((name, _) => not jobs.any(job => job.name == name)) {
    fail BallotError.unknown_job
  }

  points: List<Points> = jobs.map(job => by_name.get(job.name) else 0)
  if points.sum() != points_per_crew { fail BallotError.wrong_total }
  Ballot { points }
}

// The ballot of a crew that didn't vote, which dreads each job in proportion to its work.
pub fn in_proportion(jobs: [Job]) -> Ballot {
  require not jobs.is_empty()
  claim result.points.size == jobs.size
  claim every at, job in jobs { is_within_a_point(result.points[at], job, jobs) }

  all_work = jobs.sum(job => job.person_minutes)
  var points = List<Points>(), left_over = 0
  for at, job in jobs {
    invariant points.size == at and 0 <= left_over < all_work
    invariant every done in 0..at { is_within_a_point(points[done], jobs[done], jobs) }
    invariant points.sum() * all_work + left_over
      == points_per_crew * jobs[..at].sum(done => done.person_minutes)

    due = points_per_crew * job.person_minutes + left_over
    points.push(due / all_work)
    left_over = due % all_work
  }

  Ballot { points }
}

// Whether these points are the job's part of all the work, rounded up or down.
spec fn is_within_a_point(points: Int, job: Job, jobs: [Job]) -> Bool {
  all_work = jobs.sum(each => each.person_minutes)
  (points - 1) * all_work < 1_000 * job.person_minutes < (points + 1) * all_work
}
