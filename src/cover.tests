import random
import ./samples { bidder, random_bidders }

test "each job goes to the crew that it leaves the lightest" {
  bidders = [bidder(60, [5, 5], [900, 100]), bidder(60, [5, 5], [100, 900])]
  expect cover(copy bidders, 2).crew_of == [1, 0]
}

test "the only trained crew is freed for the job that needs it" {
  bidders = [bidder(60, [60, 60], [0, 1_000]), bidder(60, [60, 0], [1_000, 0])]
  expect cover(copy bidders, 2).crew_of == [1, 0]
}

// A chain of moves takes one job off a crew for each that it adds, so this needs the full search.
test "the only trained crew is freed of two jobs at once" {
  bidders = [bidder(60, [30, 30, 60], [0, 0, 1_000]), bidder(60, [30, 30, 0], [500, 500, 0])]
  expect cover(copy bidders, 3).crew_of == [1, 1, 0]
}

test "when time is short the urgent job comes first, and a later one fills the gap" {
  expect cover([bidder(60, [50, 30, 30, 10], [1, 1, 1, 1])], 4).crew_of == [0, none, none, 0]
}

test "with no crews, nothing is covered" { expect cover([], 2).crew_of == [none, none] }

// README.md promises this, and a drawn round seldom needs the whole search.
test "the search has enough tries for every way to give 8 jobs to 4 crews" {
  expect tries_per_job >= List.filled_by(8, job => Int(4).pow(job + 1)).sum()
}

// Tries every way to give out the jobs from `job` on, and returns which are covered by the one that
// does best by the earliest of them.
fn best_coverage(bidders: [Bidder], job: Size, job_count: Size, used: [Int]) -> List<Bool> {
  if job == job_count { return [] }

  var best = [false] + best_coverage(bidders, job + 1, job_count, used)
  for crew, each_bidder in bidders {
    var next = copy used
    next[crew] += each_bidder.costs[job].minutes
    if each_bidder.costs[job].is_qualified and next[crew] <= each_bidder.shift {
      found = [true] + best_coverage(bidders, job + 1, job_count, next)
      if found > best { best = found }
    }
  }

  best
}

test "a small round is covered as well as by trying every assignment" (seed: u64) {
  var rng = random.new(seed)
  (crew_count, job_count) = (1 + rng.below(4), 1 + rng.below(8))
  bidders = random_bidders(edit rng, crew_count, job_count)
  covered = cover(bidders, job_count).crew_of.map(holder => holder is not none)
  expect covered == best_coverage(bidders, 0, job_count, List.filled(crew_count, 0))
}

// Each crew can do a job of its own, and a few of the others'. So there's a way to cover them all,
// though it may take a long chain of moves. Nobody is left for the last job, which anyone could do.
test "when each crew has time for one job, the urgent jobs are all covered" (seed: u64) {
  var rng = random.new(seed)
  crew_count = 20 + rng.below(21)
  var own_jobs = List.filled_by(crew_count, job => job)
  rng.shuffle(edit own_jobs)
  bidders = own_jobs.map(own => {
    minutes =
      List.filled_by(crew_count, job => if job == own or rng.below(12) == 0 { 60 } else { 0 })
    bidder(60, minutes + [60], List.filled_by(crew_count + 1, _ => rng.below(10)))
  })

  covered = cover(bidders, crew_count + 1).crew_of.map(holder => holder is not none)
  expect covered == List.filled(crew_count, true) + [false]
}
