// Slow, plain answers to compare with. They're written from the spec, and call none of the code.
import ./ballot { Points }
import ./work { Crew, Job }

// How long a crew would take over a job, or none if it lacks the people or the training.
pub fn minutes_needed(crew: Crew, job: Job) -> Int? {
  if crew.people < job.min_people { return none }
  if job.training.any(needed => not crew.training.has(needed)) { return none }
  (job.person_minutes + crew.people - 1) / crew.people
}

fn is_within_reach(crew: Crew, job: Job) -> Bool {
  minutes_needed(crew, job) is some(minutes) and minutes <= crew.minutes
}

// Gives `total` to the jobs of a group by their weights, or by their work if those are all 0.
fn share_out(edit points: List<Points>, total: Int, group: [Int], weights: [Points], jobs: [Job]) {
  has_weights = group.any(at => weights[at] > 0)
  parts = group.map(at => if has_weights { Int(weights[at]) } else { Int(jobs[at].person_minutes) })
  for nth, at in group {
    points[at] =
      total * parts[..nth + 1].sum() / parts.sum() - total * parts[..nth].sum() / parts.sum()
  }
}

// What each job counts for the crew at this position.
pub fn points_that_count(
  jobs: [Job],
  crews: [Crew],
  own: Size,
  ballot: List<Points>?,
) -> List<Points> {
  takers = jobs.map(job => crews.count(crew => is_within_reach(crew, job)))
  doable = List.filled_by(jobs.size, at => at).filter(at => takers[at] > 0)
  nothing: List<Points> = List.filled(jobs.size, 0)
  var plain = copy nothing
  share_out(edit plain, 1_000, doable, nothing, jobs)
  cast = ballot else return plain

  var points = copy plain
  reached = doable.filter(at => is_within_reach(crews[own], jobs[at]))
  rest = 1_000 - doable.filter(at => not reached.has(at)).sum(at => Int(plain[at]))
  share_out(edit points, rest, reached, cast, jobs)

  alone = reached.filter(at => takers[at] == 1)
  twice = 2 * alone.sum(at => Int(plain[at]))
  if alone.sum(at => Int(points[at])) > twice {
    share_out(edit points, twice, alone, cast, jobs)
    share_out(edit points, rest - twice, reached.filter(at => takers[at] > 1), cast, jobs)
  }

  points
}

// Tries every assignment, and returns which jobs are covered by the one that does best by the most
// urgent of them.
pub fn best_coverage(jobs: [Job], crews: [Crew]) -> List<Bool> {
  best_in_time(jobs, crews, crews.map(crew => Int(crew.minutes)))
}

fn best_in_time(jobs: [Job], crews: [Crew], minutes_left: [Int]) -> List<Bool> {
  job = jobs.first() else return []
  var best = [false] + best_in_time(jobs[1..], crews, minutes_left)
  for at, crew in crews {
    var left = copy minutes_left
    left[at] -= minutes_needed(crew, job) else continue
    if left[at] < 0 { continue }

    found = [true] + best_in_time(jobs[1..], crews, left)
    if found > best { best = found }
  }

  best
}

// A crew in a round, with the positions of the jobs on its list.
pub data Side { crew: Crew, points: List<Points>, credit: Int, list: List<Size> }

pub fn Side.load(self, jobs: [Job]) -> Int {
  @load_after(jobs, [], []) else panic("a crew can't do its list")
}

// The load after giving up some jobs and taking on others, or none if the crew couldn't do that.
fn Side.load_after(self, jobs: [Job], gives: [Size], takes: [Size]) -> Int? {
  var list = @list.filter(job => not gives.has(job)), minutes = 0
  list.extend(takes)
  for job in list { minutes += try minutes_needed(@crew, jobs[job]) }
  if minutes <= @crew.minutes { @credit + list.sum(job => Int(@points[job])) } else { none }
}

// Each job of the list alone, each two of them, and all of them.
fn Side.parts(self) -> List<List<Size>> {
  var parts: List<List<Size>> = [@list]
  for at, job in @list {
    parts.push([job])
    for earlier in @list[..at] { parts.push([earlier, job]) }
  }

  parts
}

// No crew could fit an uncovered job by giving up only less urgent ones.
pub fn expect_urgent_first(jobs: [Job], sides: [Side]) {
  for job in 0..jobs.size {
    if sides.any(side => side.list.has(job)) { continue }
    for side in sides {
      stripped = Side { ..side, list: side.list.filter(held => held < job) }
      expect stripped.load_after(jobs, [], [job]) is none
    }
  }
}

// No crew could fit an uncovered job by handing one job, two jobs or its whole list to another.
pub fn expect_no_hand_over(jobs: [Job], sides: [Side]) {
  for job in 0..jobs.size {
    if sides.any(side => side.list.has(job)) { continue }
    for a, giver in sides {
      for part in giver.parts() {
        if giver.load_after(jobs, part, [job]) is none { continue }
        for b, taker in sides { expect a == b or taker.load_after(jobs, [], part) is none }
      }
    }
  }
}

// No two crews could lighten the heavier of their loads by a move, a swap, two jobs for one, or
// their whole lists.
pub fn expect_no_trade(jobs: [Job], sides: [Side]) {
  for a, giver in sides {
    for b, taker in sides {
      if a == b { continue }
      var returns = taker.parts()
      returns.push([])
      for gives in giver.parts() {
        for takes in returns {
          is_whole = gives == giver.list and takes == taker.list
          if not (is_whole or (gives.size, takes.size) is (1, 0) | (1, 1) | (2, 1)) { continue }
          giver_load = giver.load_after(jobs, gives, takes) else continue
          taker_load = taker.load_after(jobs, takes, gives) else continue
          expect max(giver_load, taker_load) >= max(giver.load(jobs), taker.load(jobs))
        }
      }
    }
  }
}

// Hands the points out one at a time, round and round the working crews, heaviest first. A crew
// that had the day off has no load.
pub fn corrections_for(forfeits: [Int], loads: [Int?]) -> List<Int> {
  var turns = List<(Int, Int)>()
  for crew, load in loads {
    if load is some(weight) { turns.push((-weight, crew)) }
  }

  turns.sort()
  var corrections = forfeits.map(forfeit => -forfeit)
  for point in 0..forfeits.sum() { corrections[turns[point % turns.size].1] += 1 }
  corrections
}

// A new round's jobs, each with the person-minutes that it inherits. The names have to be ASCII.
pub fn jobs_with_leftovers(kept: [Job], new_jobs: [Job]) -> List<(Job, Int)> {
  var jobs = List<(Job, Int)>()
  for left in kept {
    if new_jobs.all(job => job.name.lower_ascii() != left.name.lower_ascii()) {
      jobs.push((left, left.person_minutes))
    }
  }

  for job in new_jobs {
    same = kept.filter(left => left.name.lower_ascii() == job.name.lower_ascii())
    gain = same.sum(left => Int(left.person_minutes))
    var grown = Job { ..job, person_minutes: job.person_minutes + gain }
    for left in same {
      if left.min_people > grown.min_people { grown.min_people = left.min_people }
      for needed in left.training {
        if not grown.training.has(needed) { grown.training = grown.training + [needed] }
      }
    }

    jobs.push((grown, gain))
  }

  jobs
}

// The name of the first job that some crew could do if it hadn't absorbed a leftover's minutes, and
// that none can now.
pub fn first_outgrown(jobs: [(Job, Int)], crews: [Crew]) -> Text? {
  for (job, carried) in jobs {
    if carried == 0 or carried == job.person_minutes { continue }
    smaller = Job { ..job, person_minutes: job.person_minutes - carried }
    was_doable = crews.any(crew => is_within_reach(crew, smaller))
    if was_doable and not crews.any(crew => is_within_reach(crew, job)) { return job.name }
  }

  none
}
