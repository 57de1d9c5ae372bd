// Plans, jobs and crews for tests.
import random
import ./ballot { Ballot, Points, fill_in }
import ./plan { Bidder, Cost, Plan }
import ./work { Crew, Job, Training }

// A crew with no credit, for which each job takes these minutes and has these points. A job of no
// minutes stands for one that the crew isn't qualified for.
pub fn bidder(shift: Int, minutes: [Int], dread: [Int]) -> Bidder {
  costs = List.filled_by(minutes.size, job => {
    Cost { is_qualified: minutes[job] > 0, minutes: max(minutes[job], 1), dread: dread[job] }
  })

  Bidder { shift, credit: 0, costs }
}

// A crew with an hour, to which every job is as bad as the next.
pub fn hour(minutes: [Int]) -> Bidder { bidder(60, minutes, minutes.map(_ => 1)) }

// A plan that gives each job to the crew that's listed for it.
pub fn plan_of(bidders: List<Bidder>, crew_of: List<Size?>) -> Plan {
  var plan = Plan(bidders, crew_of.size)
  for job, holder in crew_of {
    if holder is some(crew) {
      expect plan.can_take(job, crew)
      plan.give(job, crew)
    }
  }

  plan
}

// Crews that are often short of time or training, and whose points often tie.
pub fn random_bidders(edit rng: random.Rng, crew_count: Size, job_count: Size) -> List<Bidder> {
  List.filled_by(crew_count, _ => {
    minutes = List.filled_by(job_count, _ => rng.below(6))
    dread = List.filled_by(job_count, _ => rng.below(10))
    Bidder { ..bidder(rng.below(13), minutes, dread), credit: rng.below(11) - 5 }
  })
}

pub fn new_job(name: Str, person_minutes: Int) -> Job { Job { name, person_minutes } }

pub fn needing(training: Training, name: Str, person_minutes: Int) -> Job {
  Job { name, person_minutes, training: [training] }
}

pub fn asbestos(person_minutes: Int) -> Job { needing("hazmat", "asbestos", person_minutes) }

pub fn jobs_of(sizes: [Int]) -> List<Job> {
  List.filled_by(sizes.size, at => Job { name: "job {at}", person_minutes: sizes[at] })
}

pub fn ballot_of(jobs: [Job], points: [Int]) -> Ballot {
  var by_name = Map<Text, Points>()
  for at, job in jobs { by_name[job.name] = points[at] }
  fill_in(jobs, by_name)
}

pub fn random_points(edit rng: random.Rng, job_count: Size) -> List<Points> {
  var points: List<Points> = List.filled(job_count, 0)
  for _ in 0..40 { points[rng.below(job_count)] += 25 }
  points
}

pub fn random_training(edit rng: random.Rng, one_in: Int) -> List<Training> {
  ["hazmat", "forklift", "heights"].filter(_ => rng.below(one_in) == 0).map(name => "{name}")
}

pub fn random_jobs(edit rng: random.Rng, count: Size) -> List<Job> {
  List.filled_by(count, at => Job {
    name: "job {at}",
    person_minutes: 1 + rng.below(200),
    min_people: 1 + rng.below(3),
    training: random_training(edit rng, 6),
  })
}

pub fn random_crew(edit rng: random.Rng, name: Str, shift_limit: Int) -> Crew {
  (people, minutes) = (1 + rng.below(5), rng.below(shift_limit))
  Crew { name, people, minutes, training: random_training(edit rng, 2) }
}
