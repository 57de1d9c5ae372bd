// The lists and credits that a closing gives.
import server/scenarios
import ../main { with_server }
import ../samples { asbestos, needing, new_job }
import ../work { Crew }
import ./replies { job_names, totals }
import ./setup { lone_crew, moles, mudstock, two_jobs, two_lone_crews, voles }

with scenarios

test "each crew is spared the job that it dreads, and the difference becomes credit" {
  with_server(() => {
    festival = mudstock()
    (ann, bo) = (festival.leader("ann"), festival.leader("bo"))
    round = festival.open_and_vote(two_jobs, [[800, 200], [300, 700]])
    expect ann.post("{round.path}/close", "").status() == 403
    expect round.close().text_at("status") == "closed"

    closed = ann.get(round.path)
    expect closed.json_at("crews.0")
      == `{"number":1,"name":"Otters","voted":true,"reported":false,`
        + `"jobs":[{"name":"campsite","minutes":120,"left":0}],`
        + `"minutes":120,"dread":200,"credit_before":0,"credit_after":-50}`
    expect closed.json_at("crews.1.jobs") == `[{"name":"drains","minutes":60,"left":0}]`
    expect closed.json_at("uncovered") == "[]"
    expect bo.get(festival.path).int_at("crews.1.credit") == 50

    expect round.vote(ann, [0, 1_000]).status() == 409
    expect round.close().status() == 409
    expect round.cancel().status() == 409
    expect festival.replace_crew(1, Crew { ..voles, minutes: 5 }, "ann").int_at("credit") == -50
    expect ann.get(round.path).body == closed.body
  })
}

test "crews that dread the same job take turns at it" {
  with_server(() => {
    festival = mudstock()
    for (crew, credit) in [(0, 400), (1, 0), (0, 400), (1, 0)] {
      closed = festival.run_round(two_jobs, [[900, 100], [900, 100]])
      expect closed.json_at("crews.{crew}.jobs") == `[{"name":"drains","minutes":60,"left":0}]`
      expect closed.int_at("crews.0.credit_after") == credit
    }
  })
}

test "an uncovered job says why, and a crew with the day off owes nothing" {
  with_server(() => {
    festival = mudstock()
    off = Crew { name: "Voles", people: 9, minutes: 0, training: ["hazmat"] }
    expect festival.add_crew(off).status() == 201

    // Nobody votes, and the bins are the only job that could be done, so they have all the points.
    closed = festival.run_round([asbestos(79), new_job("beach", 1_921), new_job("bins", 500)])
    expect closed.json_at("uncovered")
      == `[{"name":"asbestos","reason":"no_qualified_crew"},{"name":"beach","reason":"no_time"}]`
    expect closed.json_at("crews.0.voted") == "false" and closed.int_at("crews.0.dread") == 1_000
    expect [0, 1, 2].map(at => closed.int_at("crews.{at}.credit_after")) == [500, -500, 0]
  })
}

test "a job that needs five people goes to the crew that has them, or to nobody" {
  with_server(() => {
    festival = mudstock()
    stage = `{"jobs":[{"name":"stage","person_minutes":101,"min_people":5}]}`
    first = festival.open_round(stage).close()
    expect first.json_at("uncovered") == `[{"name":"stage","reason":"no_qualified_crew"}]`

    // The Moles find a fifth person while the round is open.
    round = festival.open_round(stage)
    expect festival.replace_crew(2, Crew { ..moles, people: 5, minutes: 21 }).status() == 200
    expect round.close().json_at("crews.1.jobs") == `[{"name":"stage","minutes":21,"left":0}]`
    expect festival.round(1).show().body == first.body
  })
}

test "two full crews trade two jobs for one, and each is spared what it dreads" {
  with_server(() => {
    closed = mudstock(two_lone_crews).run_round(
      [new_job("gate", 240), new_job("drains", 480), new_job("campsite", 240)],
      [[10, 0, 990], [20, 980, 0]],
    )

    expect job_names(closed, 0) == ["drains"] and job_names(closed, 1) == ["gate", "campsite"]
    expect totals(closed) == [(0, -10), (20, 10)]
  })
}

test "two full crews trade their whole lists" {
  with_server(() => {
    closed = mudstock(two_lone_crews).run_round(
      [
        new_job("gate", 160),
        new_job("drains", 480),
        new_job("campsite", 160),
        new_job("bins", 160),
      ],
      [[10, 100, 490, 400], [20, 900, 50, 30]],
    )

    expect job_names(closed, 0) == ["drains"]
    expect job_names(closed, 1) == ["gate", "campsite", "bins"]
    expect totals(closed) == [(100, 0), (100, 0)]
  })
}

test "crews trade two jobs for one, and keep those that need their training" {
  with_server(() => {
    festival = mudstock([lone_crew("Otters", ["hazmat"]), lone_crew("Moles", ["heights"])])
    jobs = [
      asbestos(240),
      needing("heights", "gutters", 240),
      new_job("gate", 120),
      new_job("drains", 240),
      new_job("campsite", 120),
    ]

    closed = festival.run_round(jobs, [[250, 250, 10, 0, 490], [250, 250, 20, 480, 0]])
    expect job_names(closed, 0) == ["asbestos", "drains"]
    expect job_names(closed, 1) == ["gutters", "gate", "campsite"]
    expect totals(closed) == [(250, -10), (270, 10)]
  })
}

// The fields can be shared out in so many ways that the first assignment gives up on the asbestos.
test "a crew hands its drains to an idle one, so that the asbestos is covered" {
  with_server(() => {
    festival = mudstock([
      Crew { name: "Otters", people: 1, minutes: 120, training: ["drains", "hazmat"] },
      Crew { name: "Stoats", people: 1, minutes: 120, training: ["heights", "hazmat"] },
      Crew { name: "Weasels", people: 1, minutes: 120, training: ["power", "hazmat"] },
      Crew { name: "Moles", people: 10, minutes: 480, training: ["drains", "litter"] },
      Crew { name: "Voles", people: 10, minutes: 480, training: ["litter"] },
    ])

    count = each(2, 3)
    drains = List.filled_by(count, at => needing("drains", "drain {at}", 120 / count))
    jobs = [needing("heights", "gutters", 120), needing("power", "cables", 120)]
      + List.filled_by(16, at => needing("litter", "field {at}", 50))
      + drains
      + [asbestos(90)]

    closed = festival.run_round(jobs)
    expect closed.json_at("uncovered") == "[]" and job_names(closed, 0) == ["asbestos"]
    expect drains.all(drain => job_names(closed, 3).has(drain.name))
  })
}
