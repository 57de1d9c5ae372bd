// How a ballot's points count at closing.
import random
import server/scenarios { Reply }
import ../main { with_server }
import ../samples { asbestos, new_job, random_crew, random_jobs, random_points }
import ../work { Crew, Job }
import ./replies { job_names, totals }
import ./setup { moles, mudstock, new_festival, otters }

with scenarios

test "points on a job that nobody could do don't earn a crew all of the others" {
  with_server(() => {
    festival = mudstock()
    others = ["drains", "campsite", "bins", "signs"].map(name => new_job(name, 240))
    closed =
      festival.run_round([asbestos(240)] + others, [[800, 50, 50, 50, 50], [0, 250, 250, 250, 250]])
    expect job_names(closed, 0).size == 2 and job_names(closed, 1).size == 2
    expect totals(closed) == [(500, 0), (500, 0)]
    expect closed.json_at("uncovered") == `[{"name":"asbestos","reason":"no_qualified_crew"}]`
    expect festival.round(1).ballot_of(festival.leader("ann")).json_at("points")
      == `{"asbestos":800,"drains":50,"campsite":50,"bins":50,"signs":50}`
  })
}

test "a job that's too long for anyone counts nothing for crews that don't vote" {
  with_server(() => {
    closed = mudstock()
      .run_round([new_job("lake", 1_000_000), new_job("drains", 240), new_job("campsite", 240)])
    expect job_names(closed, 0).size == 1 and job_names(closed, 1).size == 1
    expect totals(closed) == [(500, 0), (500, 0)]
    expect closed.json_at("uncovered") == `[{"name":"lake","reason":"no_time"}]`
  })
}

test "a round in which nobody could do any job closes with no dread" {
  with_server(() => {
    closed = mudstock().run_round([asbestos(240)], [[1_000]])
    expect job_names(closed, 0) == [] and job_names(closed, 1) == []
    expect totals(closed) == [(0, 0), (0, 0)]
    expect closed.json_at("uncovered") == `[{"name":"asbestos","reason":"no_qualified_crew"}]`
  })
}

// Closes a round in which only the Otters could clear the asbestos.
fn run_hazmat_round(ballots: [List<Int>]) -> Reply {
  festival = mudstock()
  expect festival.replace_crew(1, Crew { ..otters, training: ["hazmat"] }, "ann").status() == 200
  festival.run_round([asbestos(200), new_job("drains", 400), new_job("campsite", 400)], ballots)
}

test "a job that only another crew is trained for counts its plain points" {
  with_server(() => {
    closed = run_hazmat_round([[200, 200, 600], [800, 150, 50]])
    expect job_names(closed, 0) == ["asbestos", "drains"] and job_names(closed, 1) == ["campsite"]
    expect totals(closed) == [(400, 100), (200, -100)]
  })
}

test "a job that a crew alone could do counts at most twice its plain points" {
  with_server(() => {
    closed = run_hazmat_round([[1_000, 0, 0]])
    expect job_names(closed, 0).has("asbestos") and job_names(closed, 0).size == 2
    expect job_names(closed, 1).size == 1
    expect totals(closed) == [(700, 150), (400, -150)]
  })
}

test "a job that only another crew has the hours for counts its plain points" {
  with_server(() => {
    festival = mudstock()
    expect festival.replace_crew(2, Crew { ..moles, people: 1, minutes: 100 }, "bo").status() == 200
    jobs = [new_job("stage", 400), new_job("bins", 100), new_job("signs", 60)]
    closed = festival.run_round(jobs, [[], [900, 70, 30]])
    expect job_names(closed, 0) == ["stage", "signs"] and job_names(closed, 1) == ["bins"]
    expect totals(closed) == [(822, 311), (200, -311)]
  })
}

// This needs no model: it compares a round with the same round plus one impossible job.
test "a job that nobody could do changes no list or credit, whatever it's given" (seed: u64) {
  with_server(() => {
    var rng = random.new(seed)
    jobs = random_jobs(edit rng, 1 + rng.below(7))
    crews = [random_crew(edit rng, "Otters", 300), random_crew(edit rng, "Moles", 300)]
    ballots = crews.map(_ => random_points(edit rng, jobs.size).map(points => Int(points)))
    festival = mudstock(crews)
    usual = festival.run_round(jobs, ballots)

    at = rng.below(jobs.size + 1)
    impossible = [
      new_job("lake", 1_000_000),
      Job { name: "stage", person_minutes: 60, min_people: 6 },
      Job { name: "reactor", person_minutes: 60, training: ["nuclear"] },
    ]

    // Each leader moves some fifths of every job's points to it.
    padded = ballots.map(ballot => {
      fifths_kept = 1 + rng.below(5)
      var points = ballot.map(points => points / 5 * fifths_kept)
      points.insert(at, 1_000 - 200 * fifths_kept)
      points
    })

    var more_jobs = copy jobs
    more_jobs.insert(at, impossible[rng.below(3)])
    closed = new_festival(festival.organizer, festival.leaders, crews).run_round(more_jobs, padded)
    expect closed.json_at("crews") == usual.json_at("crews")
  })
}
