// Opening and canceling a round, voting in it, and its deadline.
import json
import server/scenarios { day, wait }
import ../main { with_server }
import ../samples { new_job }
import ./replies { job_names, totals }
import ./setup { lone_crew, mudstock, round_form, sign_up, usual_round }

with scenarios

test "the organizer opens one round at a time, and may cancel it" {
  with_server(() => {
    festival = mudstock()
    (path, ann) = (festival.path, festival.leader("ann"))
    expect ann.post("{path}/rounds", round_form()).status() == 403
    expect festival.open().int_at("number") == 1
    expect festival.open().contains("round_open")
    expect ann.get("{path}/rounds/1").text_at("jobs.1.name") == "campsite"
    expect ann.get("{path}/rounds/2").status() == 404

    expect ann.post("{path}/rounds/1/cancel", "").status() == 403
    expect festival.round(1).cancel().status() == 200
    expect festival.round(1).cancel().contains("round_over")
    expect festival.open().int_at("number") == 2
    expect ann.get("{path}/rounds").json_at("rounds")
      == `[{"number":1,"status":"canceled"},{"number":2,"status":"open"}]`
  })
}

test "a round needs jobs with different names, and there are at most 60 rounds" {
  with_server(() => {
    festival = mudstock()
    expect festival.open(`{"jobs":[]}`).status() == 400
    expect festival.open(`{"jobs":[{"name":"drains","person_minutes":0}]}`).status() == 400
    twins = round_form([new_job("drains", 240), new_job("Drains", 480)])
    expect festival.open(twins).status() == 400

    for number in 1..=60 {
      expect festival.open().status() == 201
      expect festival.round(number).cancel().status() == 200
    }

    expect festival.open().contains("too_many_rounds")
  })
}

test "too many jobs are refused as the form is read, and too few only afterwards" {
  with_server(() => {
    festival = mudstock()
    too_many = List.filled_by(201, at => new_job("job {at}", 1))
    for form in [`{}`, round_form([]), round_form(too_many), round_form(too_many, carry_from: 1)] {
      expect festival.open(form).text_at("message") == "jobs: must have 1 to 200 items"
    }

    for (jobs, field) in [(too_many, "jobs"), ([], "closes_at")] {
      form = json.object().put("jobs", jobs).put("closes_at", "teatime").finish()
      expect festival.open(form).text_at("field") == field
    }
  })
}

test "a leader spends exactly 1,000 points, and may think again" {
  with_server(() => {
    festival = mudstock()
    (round, ann) = (festival.open_round(), festival.leader("ann"))
    expect round.vote(ann, [999]).contains("wrong_total")
    expect ann.put("{round.path}/ballot", `{"points":{"Drains":1000}}`).contains("unknown_job")
    expect round.vote(ann, [-1, 1_001]).status() == 400
    expect round.ballot_of(ann).status() == 404

    expect round.vote(ann, [800, 200]).status() == 204
    expect ann.put("{round.path}/ballot", `{"points":{"campsite":1000}}`).status() == 204
    expect round.ballot_of(ann).json_at("points") == `{"drains":0,"campsite":1000}`
    expect round.show().json_at("voted") == "[1]"
    expect round.vote(festival.organizer, [800, 200]).status() == 403

    expect round.cancel().status() == 200
    expect round.vote(ann, [800, 200]).contains("round_over")
  })
}

test "a ballot comes back with its leader, unless another has voted for the crew" {
  with_server(() => {
    (festival, round) = usual_round()
    (ann, cy, otters) = (festival.leader("ann"), sign_up("cy"), lone_crew("Otters"))
    expect festival.replace_crew(1, otters, "cy").status() == 200
    expect round.show().json_at("voted") == "[2]"
    expect festival.replace_crew(1, otters, "ann").status() == 200
    expect round.show().json_at("voted") == "[1,2]"
    expect round.ballot_of(ann).json_at("points") == `{"drains":800,"campsite":200}`

    expect festival.replace_crew(1, otters, "cy").status() == 200
    expect round.vote(cy, [100, 900]).status() == 204
    expect festival.replace_crew(1, otters, "ann").status() == 200
    expect round.show().json_at("voted") == "[2]" and round.ballot_of(ann).status() == 404

    closed = round.close()
    expect job_names(closed, 0) == ["campsite"] and job_names(closed, 1) == ["drains"]
    expect totals(closed) == [(667, 183), (300, -183)]
  })
}

test "a round closes itself at its deadline" {
  with_server(() => {
    festival = mudstock()
    (ann, bo) = (festival.leader("ann"), festival.leader("bo"))
    expect festival.open(round_form(closes_at: Clock.now() - 1s)).contains("past_deadline")

    round = festival.open_round(round_form(closes_at: Clock.now() + 1h))
    wait(59m)
    expect round.vote(ann, [800, 200]).status() == 204
    wait(61s)
    expect round.vote(bo, [300, 700]).contains("round_over")
    closed = bo.get(round.path)
    expect closed.json_at("crews.0.voted") == "true" and closed.json_at("crews.1.voted") == "false"
  })
}

test "a deadline may be centuries away, and the organizer may still close early" {
  with_server(() => {
    round = mudstock().open_round(round_form(closes_at: Clock.now() + day * 365 * 7_000))
    wait(1m)
    expect round.close().status() == 200
  })
}
