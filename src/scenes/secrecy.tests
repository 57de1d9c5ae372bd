// That a ballot stays sealed. `two_worlds` runs a scene twice, with Ann voting differently. Then
// the others try every route, and it fails if they're sent anything different.
import server/scenarios { anonymous, wait }
import server/two_worlds
import ../main { with_server }
import ../samples { new_job }
import ../work { Job }
import ./setup { TestFestival, TestRound, mudstock, otters, round_form }

with scenarios

test "an organizer who takes over a crew can't read its ballot" {
  with_server(() => {
    festival = mudstock()
    round = festival.open_round()
    expect round.vote(festival.leader("ann"), [800, 200]).status() == 204
    expect festival.replace_crew(1, otters, "olga").status() == 200
    expect round.ballot_of(festival.organizer).status() == 404
    expect round.show().json_at("voted") == "[]"
    expect round.close().json_at("crews.0.voted") == "false"
  })
}

const report_route = "PUT /festivals/:id/rounds/:number/crews/:crew/report"

// Closing is left out, since its lists follow the votes, and so is what needs a closed round, which
// the next test has.
test "nobody else can tell how Ann voted while the round is open" {
  two_worlds.run(
    with_server,
    worlds => {
      festival = mudstock()
      (round, ann) = (festival.open_round(), festival.leader("ann"))
      _ = worlds.secretly_either(
        owner: ann,
        outsiders: [festival.organizer, festival.leader("bo"), anonymous()],
        () => round.vote(ann, [800, 200]),
        () => round.vote(ann, [150, 850]),
      )
    },
    except: [
      "POST /festivals/:id/rounds/:number/close",
      "POST /festivals/:id/rounds/:number/sign-off",
      "DELETE /festivals/:id/rounds/:number/sign-off",
      report_route,
    ],
  )
}

const five_jobs: List<Job> = [
  new_job("drains", 240),
  new_job("toilets", 240),
  new_job("campsite", 480),
  new_job("bins", 240),
  Job { name: "asbestos", person_minutes: 240, min_people: 5 },
]

// Ann's two ballots differ on every job, and rank both crews' jobs in opposite orders. Nobody could
// clear the asbestos, so the first counts 350, 450, 150 and 50. Either way the Otters get the
// campsite and the bins, for 200 points.
fn vote_in_secret(
  festival: TestFestival,
  edit worlds: two_worlds.Worlds,
  closes_at: Moment? = none,
) -> TestRound {
  (ann, bo) = (festival.leader("ann"), festival.leader("bo"))
  round = festival.open_round(round_form(five_jobs, closes_at))
  expect round.vote(bo, [100, 150, 400, 350, 0]).status() == 204
  _ = worlds.secretly_either(
    owner: ann,
    outsiders: [festival.organizer, bo, anonymous()],
    () => round.vote(ann, [175, 225, 75, 25, 500]),
    () => round.vote(ann, [450, 350, 50, 150, 0]),
  )

  round
}

// The rounds end in the scene, where the crews are known, so closing needn't be left out. Reports
// are sent in the scene too, since made-up ones go past the test tool's limit on its own messages.
test "once a round is over, nothing tells more of a ballot than the lists and each crew's total" {
  set_time_limit(5m)
  two_worlds.run(with_server, except: [report_route], scene: worlds => {
    festival = mudstock()
    olga = festival.organizer
    canceled = vote_in_secret(festival, edit worlds)
    expect canceled.cancel().status() == 200

    by_hand = vote_in_secret(festival, edit worlds)
    expect by_hand.close().int_at("crews.0.dread") == 200

    // The Otters leave the bins, which count 50 for them in one world and 150 in the other.
    for (sender, status) in [(anonymous(), 401), (festival.leader("bo"), 403), (olga, 204)] {
      expect by_hand.report(sender, 1, `{"bins":240}`).status() == status
    }

    expect by_hand.sign_off().int_at("crews.0.forfeit") == 66

    // Nor does a second sign-off tell more, with the campsite left instead.
    expect by_hand.take_back().status() == 200
    expect by_hand.report(olga, 1, `{"campsite":480}`).status() == 204
    expect by_hand.sign_off().int_at("crews.0.forfeit") == 133

    at_deadline = vote_in_secret(festival, edit worlds, Clock.now() + 1h)
    wait(61m)
    expect at_deadline.show().int_at("crews.0.dread") == 200

    // The organizer takes Ann's place, to ask for the ballots as their crew's leader.
    expect festival.replace_crew(1, otters, "olga").status() == 200
    for round in [canceled, by_hand, at_deadline] { expect round.ballot_of(olga).status() == 404 }

    // Ann is back, but doesn't vote. Her old ballots mustn't show through this round's lists.
    expect festival.replace_crew(1, otters, "ann").status() == 200
    expect festival.run_round(five_jobs).status() == 200
  })
}
