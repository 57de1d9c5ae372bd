import random
import ./model { points_that_count }
import ./samples { ballot_of, jobs_of, random_crew, random_jobs, random_points }

const otters = Crew { name: "Otters", people: 4, minutes: 480, training: ["hazmat"] }
const moles = Crew { name: "Moles", people: 4, minutes: 480 }

// The first `hazmat_count` jobs need hazmat.
fn hazmat_jobs(hazmat_count: Size, sizes: [Int]) -> List<Job> {
  var jobs = jobs_of(sizes)
  for at in 0..hazmat_count { jobs[at].training = ["hazmat"] }
  jobs
}

// What the first crew's ballot counts.
fn counted(jobs: [Job], crews: [Crew; 2], cast: [Int]) -> List<Points> {
  count_points(jobs, crews, [ballot_of(jobs, cast), none])[0]
}

fn plain(jobs: [Job]) -> List<Points> { count_points(jobs, [moles], [none])[0] }

test "a crew that doesn't vote dreads the jobs that could be done, by their size" {
  expect plain(jobs_of([7])) == [1_000]
  expect plain(jobs_of([30, 10])) == [750, 250]
  expect plain(jobs_of([1, 1, 1])) == [333, 333, 334]
  expect plain(jobs_of([400, 100, 60])) == [714, 178, 108]
  expect plain(jobs_of([1_921, 1_920, 1_920])) == [0, 500, 500]
}

test "each of those shares is within a point of exact" (first: Job, rest: List<Job>) {
  jobs = [first] + rest
  crews =
    jobs.map(job => Crew { name: "crew", people: 1_000, minutes: 1_000, training: job.training })
  all_work = jobs.sum(job => job.person_minutes)
  for at, points in count_points(jobs, crews, List.filled(crews.size, none))[0] {
    expect (points * all_work - 1_000 * jobs[at].person_minutes).abs() < all_work
  }
}

test "a job that only others could do counts its plain points, and the rest follow the ballot" {
  jobs = hazmat_jobs(1, [200, 400, 400])
  expect counted(jobs, [moles, otters], [800, 150, 50]) == [200, 600, 200]

  small = Crew { name: "Moles", people: 1, minutes: 100 }
  expect counted(jobs_of([400, 100, 60]), [small, otters], [900, 70, 30]) == [714, 200, 86]
}

test "the jobs that a crew alone could do count as cast, up to twice their plain points" {
  jobs = hazmat_jobs(2, [100, 100, 200, 600])
  expect counted(jobs, [otters, moles], [0, 0, 999, 1]) == [0, 0, 999, 1]
  expect counted(jobs, [otters, moles], [399, 1, 100, 500]) == [399, 1, 100, 500]
  expect counted(jobs, [otters, moles], [600, 200, 150, 50]) == [300, 100, 450, 150]
  expect counted(hazmat_jobs(1, [200, 400, 400]), [otters, moles], [200, 200, 600])
    == [200, 200, 600]
}

test "jobs that a ballot gives nothing to share their points by size" {
  expect counted(hazmat_jobs(1, [200, 400, 400]), [otters, moles], [1_000, 0, 0]) == [400, 300, 300]
  expect counted(hazmat_jobs(1, [200, 200, 600]), [moles, otters], [1_000, 0, 0]) == [200, 200, 600]
}

test "a job too small for a plain point counts nothing for the only crew that could do it" {
  expect counted(hazmat_jobs(1, [1, 1_900]), [otters, moles], [1_000, 0]) == [0, 1_000]
}

test "a crew with the day off could do nothing, so it takes no part in who else could" {
  (jobs, off) = (hazmat_jobs(1, [200, 800]), Crew { ..otters, minutes: 0 })
  expect counted(jobs, [off, moles], [900, 100]) == [0, 1_000]
  expect counted(jobs, [off, off], [900, 100]) == [0, 0]
  expect count_points(jobs, [], []) == []
}

test "any ballots count as the model says" (seed: u64) {
  var rng = random.new(seed)
  jobs = random_jobs(edit rng, 1 + rng.below(12))
  crews = List.filled_by(1 + rng.below(4), _ => random_crew(edit rng, "crew", 150))

  // Some leaders put all of their points on the first few jobs.
  ballots: List<Ballot?> = crews.map(_ => {
    named = 1 + rng.below(jobs.size)
    points = random_points(edit rng, named) + List.filled(jobs.size - named, 0)
    if rng.below(4) == 0 { none } else { ballot_of(jobs, points) }
  })

  for at, points in count_points(jobs, crews, ballots) {
    expect points == points_that_count(jobs, crews, at, ballots[at]?.points)
  }
}
