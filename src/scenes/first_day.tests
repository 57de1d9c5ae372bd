// A festival whose first round is over, for the scenes of what comes after a closing.
import ../samples { asbestos, new_job }
import ../work { Crew, Job }
import ./replies { column }
import ./setup { TestFestival, TestRound, moles, mudstock, otters }

pub const hares = Crew { ..otters, name: "Hares" }
pub const owls = Crew { ..otters, name: "Owls" }

// The Otters get the campsite, the Moles the drains and the bins, and the Hares the stage. The Owls
// have the day off, and the asbestos is uncovered. The credits are -7, 23, -16 and 0.
pub fn first_day() -> (TestFestival, TestRound) {
  festival = mudstock([otters, Crew { ..moles, people: 2 }, hares, Crew { ..owls, minutes: 0 }])
  round = festival.open_and_vote(
    [
      new_job("drains", 240),
      asbestos(60),
      Job { name: "campsite", person_minutes: 480, min_people: 2 },
      new_job("bins", 120),
      new_job("stage", 300),
    ],
    [[400, 0, 180, 200, 220], [150, 0, 400, 60, 390], [350, 0, 300, 180, 170]],
  )

  expect column(round.close(), "dread") == [180, 210, 170, 0]
  (festival, round)
}

// Ann and Bo have reported that a quarter of the campsite and all of the drains are left.
pub fn reported_day() -> (TestFestival, TestRound) {
  (festival, round) = first_day()
  expect round.report(festival.leader("ann"), 1, `{"campsite":480}`).status() == 204
  expect round.report(festival.leader("ann"), 1, `{"campsite":120}`).status() == 204
  expect round.report(festival.leader("bo"), 2, `{"drains":240,"bins":0}`).status() == 204
  (festival, round)
}

// The same work is left, but the organizer has reported for the Moles and signed the round off. The
// credits are 10, -55, 45 and 0.
pub fn signed_off_day() -> (TestFestival, TestRound) {
  (festival, round) = first_day()
  expect round.report(festival.leader("ann"), 1, `{"campsite":120}`).status() == 204
  expect round.report(festival.organizer, 2, `{"drains":240}`).status() == 204
  expect column(round.sign_off(), "correction") == [17, -78, 61, 0]
  (festival, round)
}

// The form of a round that carries the first day's leftovers, and absorbs any drains among them.
pub const second_day = `{"carry_from":1,"jobs":[{"name":"signs","person_minutes":90},`
  + `{"name":"Drains","person_minutes":200,"min_people":2}]}`
