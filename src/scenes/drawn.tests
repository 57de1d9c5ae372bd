// Festivals that are drawn at random, run through the server and compared with the model.
import json
import random
import server/scenarios { wait }
import ../ballot { Points }
import ../main { with_server }
import ../model { corrections_for, first_outgrown, jobs_with_leftovers, points_that_count }
import ../published { Sent, check_closed_round }
import ../samples { random_crew, random_jobs, random_points }
import ../work { Crew, Job }
import ./replies { column, job_names, refusal }
import ./setup {
  TestFestival, TestRound, moles, mudstock, new_festival, otters, round_form, sign_up, two_jobs,
}

with scenarios

data CrewDay { drains: Points?, shift: Shift }

table Shift | minutes: Int {
  off       | 0
  short     | 60
  medium    | 120
  long      | 180
}

type Days = List<[CrewDay; 2]> where it.size <= 4

// This checks what's sent against sums of its own, so it covers the code on both sides of `divide`.
test "day after day, the lists and credits follow from the ballots and the hours" (days: Days) {
  with_server(() => {
    festival = mudstock()
    var credits = [0, 0]
    for crews in days {
      round = festival.open_round()
      on_shift = [
        Crew { ..otters, minutes: crews[0].shift.minutes },
        Crew { ..moles, minutes: crews[1].shift.minutes },
      ]

      for at, leader in festival.leaders {
        expect festival.replace_crew(at + 1, on_shift[at], leader.name).status() == 200
        if crews[at].drains is some(cast) {
          expect round.vote(leader, [cast, 1_000 - cast]).status() == 204
        }
      }

      closed = round.close()
      lists = [0, 1].map(at => closed.json_at("crews.{at}.jobs"))
      for job in ["drains", "campsite"] {
        expect (lists + [closed.json_at("uncovered")]).count(list => list.contains(job)) == 1
      }

      var dread = [0, 0]
      for at, crew in crews {
        (drains, campsite) =
          (Int(lists[at].contains("drains")), Int(lists[at].contains("campsite")))
        expect 60 * drains + 120 * campsite <= crew.shift.minutes
        ballot: List<Points>? = if crew.drains is some(cast) { [cast, 1_000 - cast] } else { none }
        points = points_that_count(two_jobs, on_shift, at, ballot)
        dread[at] = drains * points[0] + campsite * points[1]
        expect closed.int_at("crews.{at}.dread") == dread[at]
        expect closed.int_at("crews.{at}.credit_before") == credits[at]
      }

      // Two working crews split the gap between their loads, less any odd point.
      if crews.all(crew => crew.shift is not :off) {
        half_gap = (credits[0] + dread[0] - credits[1] - dread[1]) / 2
        credits = [half_gap, -half_gap]
      }

      expect column(festival.leader("ann").get(festival.path), "credit") == credits
    }
  })
}

// A festival, and what the server should know of its crews. Each crew has the leader at its own
// position, or none.
data Drawn { festival: TestFestival, crews: List<Sent> = [] }

// It has no crews yet, and leaders for four.
fn Drawn.new() -> Drawn {
  olga = sign_up("olga")
  Drawn { festival: new_festival(olga, List.filled_by(4, at => sign_up("leader{at}"))) }
}

// Adds or replaces the crew at this position, with new people, hours and training.
fn Drawn.send_crew(edit self, edit rng: random.Rng, at: Size, has_leader: Bool = true) {
  var crew = random_crew(edit rng, "crew {at}", 150)
  if rng.below(6) == 0 { crew.minutes = 0 }

  leader: Text? = if has_leader { @festival.leaders[at].name } else { none }
  if at == @crews.size {
    expect @festival.add_crew(crew, leader).status() == 201
    @crews.push(Sent { crew })
  } else {
    expect @festival.replace_crew(at + 1, crew, leader).status() == 200
    @crews[at].crew = crew
  }
}

// Each leader votes up to twice. Then a crew may change, and may lose its leader and so its ballot.
fn Drawn.vote_and_edit(edit self, edit rng: random.Rng, round: TestRound) {
  for at in 0..@crews.size {
    @send_crew(edit rng, at)
    @crews[at].points = none
    for _ in 0..rng.below(3) {
      points = random_points(edit rng, round.jobs.size)
      expect round.vote(@festival.leaders[at], points.map(it => Int(it))).status() == 204
      @crews[at].points = points
    }

    if rng.below(3) == 0 {
      has_leader = rng.below(2) == 0
      @send_crew(edit rng, at, has_leader)
      if not has_leader { @crews[at].points = none }
    }
  }
}

// Compares a round that has just closed with the model, and takes on the credits that it leaves.
fn Drawn.check_closing(edit self, body: Str, jobs: [Job]) {
  for at, credit in check_closed_round(body, jobs, @crews) { @crews[at].credit = credit }
}

fn Drawn.check_credits(self) {
  expect @festival.credits() == @crews.map(crew => crew.credit)
}

test "with any crews and jobs, each day's lists and credits agree with the model" (seed: u64) {
  with_server(() => {
    var rng = random.new(seed), drawn = Drawn()
    for number in 1..=5 {
      jobs = random_jobs(edit rng, 1 + rng.below(7))
      expect drawn.festival.open(round_form(jobs, closes_at: Clock.now() + 1m)).status() == 201

      // Crews join as the days go by, up to four.
      for _ in 0..rng.below(3) {
        if drawn.crews.size < 4 { drawn.send_crew(edit rng, drawn.crews.size) }
      }

      round = drawn.festival.round(number, jobs)
      drawn.vote_and_edit(edit rng, round)
      if rng.below(3) == 0 { wait(61s) } else { expect round.close().status() == 200 }

      drawn.check_closing(round.show().body, jobs)
      drawn.check_credits()
    }
  })
}

// What a test knows of a round that's over. `crews` are as they were at closing.
data Past { round: TestRound, crews: List<Sent>, stage: Stage }
type Stage = canceled | closed | signed_off(Signed) | carried_to(Int)

// `shown_before` is how the round read just before its sign-off.
data Signed { leftovers: List<Job>, corrections: List<Int>, shown_before: Text }

// Opens a round of drawn jobs, which often share a name with these leftovers. Returns its jobs.
fn Drawn.open_with(self, edit rng: random.Rng, from: Int?, leftovers: [Job]) -> List<Job> {
  var drop = leftovers.filter(_ => rng.below(4) == 0).map(job => "{job.name}")
  var kept = leftovers.filter(job => not drop.has(job.name))
  var new_jobs = random_jobs(edit rng, rng.below(6) + Int(kept.is_empty()))
  for edit job in new_jobs {
    if rng.below(2) == 0 { job.name = job.name.upper_ascii() }
  }

  // The organizer drops each leftover that would make a job too long.
  crews = @crews.map(sent => sent.crew)
  while first_outgrown(jobs_with_leftovers(kept, new_jobs), crews) is some(name) {
    refused = @festival.open(round_form(new_jobs, carry_from: from, drop: drop))
    expect refusal(refused) == "409 too_long" and refused.text_at("message").contains(name)
    at = kept.find_where(job => job.name.lower_ascii() == name.lower_ascii())
      else panic("a leftover was absorbed")
    drop.push(kept.remove(at).name)
  }

  opened = @festival.open(round_form(new_jobs, carry_from: from, drop: drop))
  expected = jobs_with_leftovers(kept, new_jobs)
  for at, (_, carried) in expected { expect opened.int_at("jobs.{at}.carried") == carried }

  jobs = expected.map(((job, _)) => job)
  expect json.decode<List<Job>>(opened.json_at("jobs")) == jobs
  jobs
}

// Has most crews report drawn amounts, and signs the round off. A crew that has reported
// before always does so again.
fn Drawn.report_and_sign_off(edit self, edit rng: random.Rng, past: Past) -> Signed {
  round = past.round
  closed = round.show()
  var left = Map.of(round.jobs, job => ("{job.name}", Int(job.person_minutes)))
  var forfeits = List<Int>(), loads = List<Int?>()
  for at, sent in past.crews {
    var by_name = json.object(), whole = 0, undone = 0
    reports = rng.below(4) > 0 or closed.json_at("crews.{at}.reported") == "true"
    for name in job_names(closed, at) {
      total = left.get(name) else panic("a listed job is the round's")
      minutes = if reports { [0, total, rng.below(total)][rng.below(3)] } else { 0 }
      if minutes > 0 { by_name = by_name.put(name, minutes) }
      (left[name], whole, undone) = (minutes, whole + total, undone + minutes)
    }

    if reports {
      expect round.report(round.organizer, at + 1, by_name.finish()).status() == 204
    }

    dread = closed.int_at("crews.{at}.dread")
    forfeits.push(if whole == 0 { 0 } else { dread * undone / whole })
    loads.push(if sent.crew.minutes > 0 { sent.credit + dread } else { none })
  }

  shown_before = round.show().body
  (signed, corrections) = (round.sign_off(), corrections_for(forfeits, loads))
  expect column(signed, "forfeit") == forfeits and column(signed, "correction") == corrections
  for at, correction in corrections { @crews[at].credit += correction }

  leftovers = round.jobs.filter_map(job => {
    if left.get(job.name) is some(minutes) and minutes > 0 {
      Job { ..job, person_minutes: minutes }
    } else {
      none
    }
  })

  expect json.decode<List<Job>>(signed.json_at("leftovers")) == leftovers
  Signed { leftovers, corrections, shown_before }
}

// Asks to take back a round's sign-off, whether or not that should be allowed.
fn Drawn.take_back(edit self, edit past: Past) {
  reply = past.round.take_back()
  match past.stage {
    :canceled => expect refusal(reply) == "409 not_closed"
    :closed => expect refusal(reply) == "409 not_signed_off"
    :carried_to(_) => expect refusal(reply) == "409 already_carried"
    :signed_off(signed) => {
      expect reply.body == signed.shown_before
      for at, correction in signed.corrections { @crews[at].credit -= correction }
      past.stage = :closed
    }
  }
}

test "with sign-offs, taking back and carrying in any order, the festival agrees with the model" (
  seed: u64,
) {
  with_server(() => {
    var rng = random.new(seed), drawn = Drawn(), days = List<Past>()
    for number in 1..=6 {
      var from: Int? = none, leftovers = List<Job>()
      for at, past in days {
        if past.stage is :signed_off(signed) {
          if rng.below(3) > 0 { (from, leftovers) = (at + 1, signed.leftovers) }
        } else {
          code = if past.stage is :carried_to(_) { "already_carried" } else { "not_signed_off" }
          expect refusal(drawn.festival.open(round_form([], carry_from: at + 1))) == "409 {code}"
        }
      }

      round = drawn.festival.round(number, drawn.open_with(edit rng, from, leftovers))
      if drawn.crews.size < 4 { drawn.send_crew(edit rng, drawn.crews.size) }
      drawn.vote_and_edit(edit rng, round)
      if rng.below(5) == 0 {
        expect round.cancel().status() == 200
        days.push(Past { round, crews: [], stage: :canceled })
      } else {
        days.push(Past { round, crews: drawn.crews, stage: :closed })
        drawn.check_closing(round.close().body, round.jobs)
        if from is some(source) { days[source - 1].stage = :carried_to(number) }
      }

      for edit past in days {
        if past.stage is :carried_to(holder) {
          expect past.round.show().int_at("carried_to") == holder
        }

        if rng.below(3) == 0 { drawn.take_back(edit past) }
        if past.stage is :closed and rng.below(2) == 0 {
          past.stage = :signed_off(drawn.report_and_sign_off(edit rng, past))
        }
      }

      drawn.check_credits()
    }
  })
}
