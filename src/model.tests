// Slow, plain answers to compare with. They're written from the spec, and call none of the code.
import ./work { Crew, Job }

// How long a crew would take over a job, or none if it lacks the people or the training.
pub fn minutes_needed(crew: Crew, job: Job) -> Int? {
  if crew.people < job.min_people { return none }
  if job.training.any(needed => not crew.training.has(needed)) { return none }
  (job.person_minutes + crew.people - 1) / crew.people
}

// Tries every assignment, and returns which jobs are covered by the one that does best by the most
// urgent of them.
pub fn best_coverage(jobs: [Job], crews: [Crew]) -> List<Bool> {
  best_in_time(jobs, crews, crews.map(crew => Int(crew.minutes)))
}

fn best_in_time(jobs: [Job], crews: [Crew], minutes_left: [Int]) -> List<Bool> {
  job = jobs.first() else return []
  var best = [false] + best_in_time(jobs[1..], crews, minutes_left)
  for at, crew in crews {
    var left = copy minutes_left
    left[at] -= minutes_needed(crew, job) else continue
    if left[at] < 0 { continue }

    found = [true] + best_in_time(jobs[1..], crews, left)
    if found > best { best = found }
  }

  best
}
