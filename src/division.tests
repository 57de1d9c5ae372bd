import random
import ./ballot { Points }
import ./model {
  Side, best_coverage, expect_no_hand_over, expect_no_trade, expect_urgent_first, points_that_count,
}
import ./samples {
  bidder, needing, plan_of, random_crew, random_jobs, random_points, random_training,
}
import ./work { Training }

fn entrant(crew: Crew, points: List<Points>, credit: Int = 0) -> Entrant {
  Entrant { crew, points, credit }
}

test "one crew clears the campsite, the other the drains, and nobody can touch the asbestos" {
  jobs = [
    Job { name: "drains", person_minutes: 240 },
    Job { name: "asbestos", person_minutes: 10, training: ["hazmat"] },
    Job { name: "campsite", person_minutes: 480 },
  ]

  otters = entrant(Crew { name: "Otters", people: 4, minutes: 480 }, [800, 0, 200])
  moles = entrant(Crew { name: "Moles", people: 2, minutes: 480 }, [300, 100, 600])
  expect divide(jobs, [otters, moles]) == Division {
    lists: [
      JobList { jobs: [2], minutes: 120, dread: 200 },
      JobList { jobs: [0], minutes: 120, dread: 300 },
    ],
    uncovered: [1],
  }
}

fn random_entrant(edit rng: random.Rng, jobs: [Job], shift_limit: Int) -> Entrant {
  crew = random_crew(edit rng, "crew", shift_limit)
  entrant(crew, random_points(edit rng, jobs.size), rng.below(401) - 200)
}

test "when time is short, urgent jobs do as well as by trying every assignment" (seed: u64) {
  var rng = random.new(seed)
  jobs = random_jobs(edit rng, 1 + rng.below(8))
  entrants = List.filled_by(1 + rng.below(4), _ => random_entrant(edit rng, jobs, 100))
  uncovered = divide(jobs, entrants).uncovered
  expect List.filled_by(jobs.size, job => not uncovered.has(job))
    == best_coverage(jobs, entrants.map(it => it.crew))
}

// Giving each job to the lightest crew leaves no room for the last, so others have to move.
test "eight jobs that fit four crews only in pairs are all covered" {
  sizes = [10, 20, 30, 45, 55, 70, 80, 90]
  jobs = sizes.map(size => Job { name: "{size}", person_minutes: size })
  crew = Crew { name: "crew", people: 1, minutes: 100 }
  even = entrant(crew, List.filled(8, 125))
  expect divide(jobs, List.filled(4, even)).lists.map(list => list.minutes) == [100, 100, 100, 100]
}

fn without_votes(jobs: [Job], crews: [Crew]) -> List<Entrant> {
  List.filled_by(crews.size, at => entrant(crews[at], points_that_count(jobs, crews, at, none)))
}

// The fields can be shared out in a million ways, which uses up the search's tries.
test "a crew with hours to spare takes over the drains, so that the asbestos is covered" {
  fields =
    List.filled_by(20, at => Job { name: "field {at}", person_minutes: 100, training: ["litter"] })
  jobs = [
    Job { name: "drains", person_minutes: 120, training: ["drains"] },
    Job { name: "gutters", person_minutes: 120, training: ["heights"] },
  ]
    + fields
    + [Job { name: "asbestos", person_minutes: 60, training: ["hazmat"] }]

  crews = [
    Crew { name: "Otters", people: 1, minutes: 120, training: ["drains", "hazmat"] },
    Crew { name: "Stoats", people: 1, minutes: 120, training: ["heights", "hazmat"] },
    Crew { name: "Moles", people: 10, minutes: 480, training: ["drains", "litter"] },
    Crew { name: "Voles", people: 10, minutes: 480, training: ["litter"] },
  ]

  expect divide(jobs, without_votes(jobs, crews)).uncovered == []
}

test "a job isn't left undone while a crew spends the same time on a less urgent one" {
  crews = [
    Crew { name: "A", people: 8, minutes: 240, training: ["hazmat"] },
    Crew { name: "B", people: 6, minutes: 360 },
    Crew { name: "C", people: 5, minutes: 240 },
    Crew { name: "D", people: 2, minutes: 240, training: ["hazmat"] },
    Crew { name: "E", people: 8, minutes: 480 },
    Crew { name: "F", people: 5, minutes: 480 },
  ]

  sizes = [
    2010, 330, 1340, 160, 500, 2010, 500, 330, 830, 330, 160, 330, 1340, 160, 160, 500, 500, 160,
  ]
  jobs = List.filled_by(18, at => Job { name: "job {at + 1}", person_minutes: sizes[at] })
    + [Job { name: "job 19", person_minutes: 160, training: ["hazmat"] }]

  expect divide(jobs, without_votes(jobs, crews)).uncovered.filter(job => job < 18) == []
}

fn sides_of(entrants: [Entrant], lists: [JobList]) -> List<Side> {
  List.filled_by(lists.size, at => {
    Entrant { crew, points, credit } = entrants[at]
    Side { crew, points, credit, list: lists[at].jobs }
  })
}

// These rounds have more work than time, and are too large for the search to try every way.
test "no crew could fit an uncovered job in place of less urgent ones, or make a trade" {
  var rng = random.new(u64(each(0..20)))
  jobs = random_jobs(edit rng, 30 + rng.below(20))
  entrants = List.filled_by(6 + rng.below(6), _ => random_entrant(edit rng, jobs, 250))
  sides = sides_of(entrants, divide(jobs, entrants).lists)
  expect_urgent_first(jobs, sides)
  expect_no_hand_over(jobs, sides)
  expect_no_trade(jobs, sides)
}

// Small crews are filled with their own kinds of work before the asbestos comes, and large crews
// are trained for some of those kinds. The fields use up the first assignment's search.
fn crowded_round(edit rng: random.Rng) -> (List<Job>, List<Crew>) {
  kinds: List<Training> = List.filled_by(3 + rng.below(3), at => "kind-{at}")
  var jobs = List.filled(16, needing("litter", "field", 50)), crews = List<Crew>()
  for kind in kinds {
    crews.push(Crew { name: "small", people: 1, minutes: 120, training: [kind, "hazmat"] })
    count = 1 + rng.below(5)
    for _ in 0..count {
      jobs.push(needing(kind, "own work", 120 / count - rng.below(5)))
    }
  }

  for _ in 0..2 {
    training = kinds.filter(_ => rng.below(3) == 0) + ["litter"]
    crews.push(Crew { name: "large", people: 10, minutes: 50 + rng.below(400), training })
  }

  for _ in 0..1 + rng.below(4) {
    jobs.push(needing("hazmat", "asbestos", 20 + rng.below(101)))
  }

  (jobs, crews)
}

test "no job is left out where a hand-over would make room for it" {
  var rng = random.new(u64(each(0..30)))
  (jobs, crews) = crowded_round(edit rng)
  entrants = without_votes(jobs, crews)
  sides = sides_of(entrants, divide(jobs, entrants).lists)
  expect_no_hand_over(jobs, sides)
  expect_urgent_first(jobs, sides)
  expect_no_trade(jobs, sides)

  // Nor is one if there are no steps for trading.
  var budget = Budget(0)
  plan = make_plan(entrants.map(it => bidder_for(it, jobs)), jobs.size, edit budget)
  expect_no_hand_over(jobs, sides_of(entrants, plan.crews().map(crew => job_list(plan, crew))))
}

// The hand-over is for the last job, and leaves the first crew with only less urgent work.
test "after a hand-over, an urgent job may still take the place of less urgent ones" {
  even = [1, 1, 1, 1]
  var plan = plan_of(
    [bidder(60, [30, 50, 30, 30], even), bidder(60, [30, 0, 0, 0], even)],
    [0, none, 0, none],
  )
  expect make_room(edit plan) and plan.crew_of == [1, 0, none, none]
}

test "however soon the steps run out, room is still made for all that it can be" {
  var cut_short = 0
  steps = each(0, 3_000, 6_000)
  for seed in 0..5 {
    var rng = random.new(u64(seed)), budget = Budget(steps)
    jobs = random_jobs(edit rng, 40)
    entrants = List.filled_by(8, _ => random_entrant(edit rng, jobs, 250))
    plan = make_plan(entrants.map(it => bidder_for(it, jobs)), jobs.size, edit budget)
    sides = sides_of(entrants, plan.crews().map(crew => job_list(plan, crew)))
    expect_urgent_first(jobs, sides)
    expect_no_hand_over(jobs, sides)
    cut_short += Int(budget.steps_left == 0)
  }

  expect cut_short > 0
}

test "no two crews could lighten the heavier of their loads by a trade" (seed: u64) {
  var rng = random.new(seed)
  jobs = random_jobs(edit rng, 1 + rng.below(9))
  entrants = List.filled_by(1 + rng.below(3), _ => random_entrant(edit rng, jobs, 200))

  Division { lists, uncovered } = divide(jobs, entrants)
  expect (lists.flat_map(list => list.jobs) + uncovered).sorted()
    == List.filled_by(jobs.size, job => job)

  sides = sides_of(entrants, lists)
  for at, side in sides { expect side.load(jobs) == side.credit + lists[at].dread }
  expect_no_trade(jobs, sides)
}

// Each crew's shift is nearly filled by its own share of the jobs, so few moves or swaps fit.
test "nor could they when their shifts are nearly full" (seed: u64) {
  var rng = random.new(seed), jobs = List<Job>()
  crew_count = 2 + rng.below(3)
  for _ in 0..crew_count {
    parts = List.filled_by(1 + rng.below(4), _ => 1 + rng.below(3))
    for part in parts {
      jobs.push(Job { name: "job {jobs.size}", person_minutes: 460 * part / parts.sum() })
    }
  }

  rng.shuffle(edit jobs)
  crew = Crew { name: "crew", people: 1, minutes: 480 }
  entrants = List.filled_by(
    crew_count,
    _ => entrant(crew, random_points(edit rng, jobs.size), rng.below(401) - 200),
  )
  expect_no_trade(jobs, sides_of(entrants, divide(jobs, entrants).lists))
}

// The jobs are cut from the crews' own shifts, so there's a way to cover them all.
test "the largest round is covered when it fills nine tenths of the crews' time" {
  var rng = random.new(each(1, 2, 3)), jobs = List<Job>()
  crews = List.filled_by(40, _ => {
    training = random_training(edit rng, 2)
    Crew { name: "crew", people: 2 + rng.below(9), minutes: 480, training }
  })

  for crew in crews {
    parts = List.filled_by(5, _ => 1 + rng.below(20))
    for part in parts {
      jobs.push(Job {
        name: "job {jobs.size}",
        person_minutes: 432 * part / parts.sum() * crew.people,
        min_people: 1 + rng.below(crew.people / 2),
        training: crew.training.filter(_ => rng.below(2) == 0),
      })
    }
  }

  rng.shuffle(edit jobs)
  entrants = crews.map(crew => entrant(crew, random_points(edit rng, jobs.size)))
  expect divide(jobs, entrants).uncovered == []
}

fn covered_count(plan: Plan) -> Int { plan.crew_of.count(holder => holder is not none) }

test "a job that the search gave up on is covered if the trades make room for it" {
  var rescued = 0
  for seed in 0..10 {
    var rng = random.new(u64(seed))
    bidders = List.filled_by(4, _ => {
      minutes = List.filled_by(40, _ => 1 + rng.below(20))
      bidder(50, minutes, minutes)
    })

    var budget = Budget(max_steps)
    (first, last) = (cover(bidders, 40), make_plan(bidders, 40, edit budget))
    for job, holder in last.crew_of {
      if holder is none {
        expect first.crew_of[job] is none
        expect not last.crews().any(crew => last.can_take(job, crew))
      }
    }

    rescued += covered_count(last) - covered_count(first)
  }

  expect rescued > 0
}
