// Turns ballots into the points that count at closing, which are just as secret. A crew's opinion
// only counts where it could work.
import ./ballot { Ballot, Points, points_per_crew }
import ./work { Crew, Job }

// What each job counts for each crew. `ballots` has none for a crew that didn't vote.
pub fn count_points(jobs: [Job], crews: [Crew], ballots: [Ballot?]) -> List<List<Points>> {
  require ballots.size == crews.size
  require every cast in ballots {
    if cast is some(ballot) { ballot.points.size == jobs.size }
  }

  claim terminates
  claim result.size == crews.size and every points in result { points.size == jobs.size }
  claim if any job in jobs { is_doable(job, crews) } {
    every points in result { points.sum() == 1_000 }
  }

  claim every points in result {
    every at, job in jobs { is_doable(job, crews) or points[at] == 0 }
  }

  // No ballot has a say in the plain points, so none changes what these jobs count.
  claim every crew, points in result {
    every at, job in jobs {
      if ballots[crew] is none or not crews[crew].could_do(job) {
        points[at] == plain_points(jobs, crews)[at]
      }
    }
  }

  claim every crew, points in result {
    counts = jobs.map(job => crews.count(each => each.could_do(job)))
    total_alone(crews[crew], jobs, counts, points)
      <= 2 * total_alone(crews[crew], jobs, counts, plain_points(jobs, crews))
  }

  plain = plain_points(jobs, crews)
  takers: List<Int> = jobs.map(job => crews.count(crew => crew.could_do(job)))
  List.filled_by(crews.size, at => match ballots[at] {
    some(ballot) => count_ballot(ballot, crews[at], jobs, takers, plain)
    none => plain
  })
}

// The points spread by person-minutes, over the jobs that some crew could do.
fn plain_points(jobs: [Job], crews: [Crew]) -> List<Points> {
  claim result.size == jobs.size
  claim result.sum() == if any job in jobs { is_doable(job, crews) } { 1_000 } else { 0 }
  claim every at, job in jobs {
    all_work = jobs.sum(each => if is_doable(each, crews) { each.person_minutes } else { 0 })
    if is_doable(job, crews) {
      is_within_a_point(result[at], 1_000, job.person_minutes, all_work)
    } else {
      result[at] == 0
    }
  }

  work: List<Size> =
    jobs.map(job => if crews.any(crew => crew.could_do(job)) { job.person_minutes } else { 0 })
  spread(points_per_crew, work)
}

// `takers` says how many crews could do each job.
fn count_ballot(
  ballot: Ballot,
  crew: Crew,
  jobs: [Job],
  takers: [Int],
  plain: [Points],
) -> List<Points> {
  proved require ballot.points.size == jobs.size
    and takers.size == jobs.size
    and plain.size == jobs.size
  proved require plain.sum() <= 1_000
  claim result.size == jobs.size and result.sum() == plain.sum()
  claim every at, job in jobs { crew.could_do(job) or result[at] == plain[at] }
  claim total_alone(crew, jobs, takers, result) <= 2 * total_alone(crew, jobs, takers, plain)

  own = jobs.map(job => crew.could_do(job))
  alone = List.filled_by(jobs.size, at => own[at] and takers[at] == 1)
  shared = List.filled_by(jobs.size, at => own[at] and takers[at] != 1)

  var points = copy plain
  rest = total_in(own, plain)
  spread_over(edit points, own, rest, ballot, jobs)

  // Nobody else can be given these jobs, so more points on them would only buy a lighter day.
  limit = 2 * total_in(alone, plain)
  if total_in(alone, points) > limit {
    prove total_in(alone, points) + total_in(shared, points) == rest
    spec uncapped = points
    spread_over(edit points, alone, limit, ballot, jobs)
    proof total_is_kept(shared, uncapped, points)
    spec capped = points
    spread_over(edit points, shared, rest - limit, ballot, jobs)
    proof total_is_kept(alone, capped, points)
  }

  prove total_alone(crew, jobs, takers, points) == total_in(alone, points)
  prove total_alone(crew, jobs, takers, plain) == total_in(alone, plain)

  points
}

// A group says of each job whether it belongs.
fn total_in(group: [Bool], points: [Points]) -> Int {
  require group.size == points.size
  claim result == sum_in(group, points)

  List.filled_by(group.size, at => if group[at] { Int(points[at]) } else { 0 }).sum()
}

// Gives the group's jobs this total in place of what they had. It goes by the ballot, or by their
// person-minutes if the ballot gives them nothing.
fn spread_over(
  edit points: List<Points>,
  group: [Bool],
  total: Points,
  ballot: Ballot,
  jobs: [Job],
) {
  proved require points.size == jobs.size
    and group.size == jobs.size
    and ballot.points.size == jobs.size
  proved require total == 0 or group.has(true)
  claim points.size == jobs.size and total_in(group, points) == total
  claim points.sum() == (old points).sum() - total_in(group, old points) + total
  claim every at, belongs in group { belongs or points[at] == (old points)[at] }

  has_opinion = total_in(group, ballot.points) > 0
  weights: List<Size> = List.filled_by(jobs.size, at => {
    if not group[at] {
      0
    } else if has_opinion {
      ballot.points[at]
    } else {
      jobs[at].person_minutes
    }
  })

  shares = spread(total, weights)
  points = List.filled_by(jobs.size, at => if group[at] { shares[at] } else { points[at] })
  proof rest_is_kept(group, old points, points)
}

// Shares out a total in proportion to the weights, and rounds each running total down.
fn spread(total: Points, weights: [Size]) -> List<Points> {
  claim result.size == weights.size and result.sum() == if weights.sum() > 0 { total } else { 0 }
  claim every at, weight in weights {
    if weight > 0 {
      is_within_a_point(result[at], total, weight, weights.sum())
    } else {
      result[at] == 0
    }
  }

  whole = weights.sum()
  if whole == 0 { return List.filled(weights.size, 0) }

  var shares = List<Points>(), left_over = 0
  for at, weight in weights {
    invariant shares.size == at and 0 <= left_over < whole
    invariant every done in 0..at { is_within_a_point(shares[done], total, weights[done], whole) }
    invariant shares.sum() * whole + left_over == total * weights[..at].sum()

    due = total * weight + left_over
    shares.push(due / whole)
    left_over = due % whole
  }

  shares
}

// What the claims above mean.

spec fn is_doable(job: Job, crews: [Crew]) -> Bool {
  any crew in crews { crew.could_do(job) }
}

// Whether a share is this part of the total, rounded up or down.
spec fn is_within_a_point(share: Int, total: Int, part: Int, whole: Int) -> Bool {
  (share - 1) * whole < total * part < (share + 1) * whole
}

// The points on the jobs that this crew could do and no other could.
spec fn total_alone(crew: Crew, jobs: [Job], takers: [Int], points: [Points]) -> Int {
  range_list(0, jobs.size).sum(at => {
    if crew.could_do(jobs[at]) and takers.get(at) == some(1) { points.get(at) else 0 } else { 0 }
  })
}

spec fn sum_in(group: [Bool], points: [Points]) -> Int {
  range_list(0, points.size).sum(at => if group.get(at) == some(true) { points[at] } else { 0 })
}

proof fn total_is_kept(group: [Bool], before: [Points], after: [Points]) {
  require before.size == group.size and after.size == group.size
  require every at, belongs in group {
    if belongs { after[at] == before[at] }
  }

  claim sum_in(group, after) == sum_in(group, before)
}

proof fn rest_is_kept(group: [Bool], before: [Points], after: [Points]) {
  require before.size == group.size and after.size == group.size
  require every at, belongs in group { belongs or after[at] == before[at] }
  claim after.sum() - sum_in(group, after) == before.sum() - sum_in(group, before)
}
