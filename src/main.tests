// These tests run the real server on a simulated network, disk and clock.
import json
import random
import tasks
import server/access_test { Customer }
import server/request_search
import server/scenarios {
  Reply, TestClient, becomes_true, anonymous, as_user, day, kill, move_clock, start, wait,
}
import ./ballot { Points }
import ./model { corrections_for, first_outgrown, jobs_with_leftovers, points_that_count }
import ./published { Sent, check_closed_round }
import ./samples { asbestos, needing, new_job, random_crew, random_jobs, random_points }
import ./work { Crew, Job, Training }

pub fn with_server(scene: fn()) { scenarios.run(main, scene) }

// Under the real limit of 64 MiB, it takes about 1,500 festivals to fill one change.
fn serve_with_small_changes() -> u8 {
  serve(saved_state.Options { max_change_bytes: 8 << 10 }) catch _ { return 1 }
  0
}

pub fn with_small_changes(scene: fn()) { scenarios.run(serve_with_small_changes, scene) }

fn sign_up(name: Str) -> TestClient {
  as_user(name).with_login(anonymous().post("/join", "name={name}&password={name}+password", :form))
}

// Returns the festival's path.
fn new_festival(organizer: TestClient) -> Text {
  id = organizer.post("/festivals", `{"name":"Mudstock"}`).text_at("id")
  "/festivals/{id}"
}

// Four people, with eight hours unless it says otherwise.
fn crew_form(name: Str, leader: Str, minutes: Int = 480) -> Text {
  json.object()
    .put("name", name)
    .put("leader", leader)
    .put("people", 4)
    .put("minutes", minutes)
    .finish()
}

// Olga's festival, where Ann leads the Otters and Bo leads the Moles.
data Mudstock { path: Text, olga: TestClient, ann: TestClient, bo: TestClient }

fn mudstock() -> Mudstock {
  (olga, ann, bo) = (sign_up("olga"), sign_up("ann"), sign_up("bo"))
  path = new_festival(olga)
  expect olga.post("{path}/crews", crew_form("Otters", "ann")).int_at("number") == 1
  expect olga.post("{path}/crews", crew_form("Moles", "bo")).int_at("number") == 2
  Mudstock { path, olga, ann, bo }
}

const two_jobs =
  `{"jobs":[{"name":"drains","person_minutes":240},{"name":"campsite","person_minutes":480}]}`

// Puts these points on the drains, and the rest on the campsite.
fn vote(leader: TestClient, round: Str, drains: Int) -> Reply {
  points = json.object().put("drains", drains).put("campsite", 1_000 - drains)
  leader.put("{round}/ballot", json.object().object("points", points).finish())
}

// Returns the round's path.
fn Mudstock.open_round(self, body: Str = two_jobs) -> Text {
  number = @olga.post("{@path}/rounds", body).int_at("number")
  "{@path}/rounds/{number}"
}

fn job_names(closed: Reply, crew: Int) -> List<Text> {
  count = closed.int_at("crews.{crew}.jobs.size")
  List.filled_by(count, at => closed.text_at("crews.{crew}.jobs.{at}.name"))
}

fn closing_at(deadline: Moment, jobs: Str = two_jobs) -> Text {
  jobs.replace(`{"jobs"`, "\{\"closes_at\":\"{deadline}\",\"jobs\"")
}

type Drains = Int where 0 <= it <= 1_000
data CrewDay { drains: Drains?, shift: Shift }

table Shift | minutes: Int {
  off       | 0
  short     | 60
  medium    | 120
  long      | 180
}

type Days = List<[CrewDay; 2]> where it.size <= 4

// This checks what's sent against sums of its own, so it covers the code on both sides of `divide`.
test "day after day, the lists and credits follow from the ballots and the hours" (days: Days)
    with scenarios {
  with_server(() => {
    festival = mudstock()
    var credits = [0, 0]
    for crews in days {
      round = festival.open_round()
      for at, (name, leader) in [("Otters", festival.ann), ("Moles", festival.bo)] {
        form = crew_form(name, leader.name, crews[at].shift.minutes)
        expect festival.olga.put("{festival.path}/crews/{at + 1}", form).status() == 200
        if crews[at].drains is some(points) { expect vote(leader, round, points).status() == 204 }
      }

      closed = festival.olga.post("{round}/close", "")
      lists = [0, 1].map(at => closed.json_at("crews.{at}.jobs"))
      for job in ["drains", "campsite"] {
        expect (lists + [closed.json_at("uncovered")]).count(list => list.contains(job)) == 1
      }

      jobs = [new_job("drains", 240), new_job("campsite", 480)]
      on_shift = crews.map(crew => Crew { name: "crew", people: 4, minutes: crew.shift.minutes })
      var dread = [0, 0]
      for at, crew in crews {
        (drains, campsite) =
          (Int(lists[at].contains("drains")), Int(lists[at].contains("campsite")))
        expect 60 * drains + 120 * campsite <= crew.shift.minutes
        ballot: List<Points>? = if crew.drains is some(cast) { [cast, 1_000 - cast] } else { none }
        points = points_that_count(jobs, on_shift, at, ballot)
        dread[at] = drains * points[0] + campsite * points[1]
        expect closed.int_at("crews.{at}.dread") == dread[at]
        expect closed.int_at("crews.{at}.credit_before") == credits[at]
      }

      // Two working crews split the gap between their loads, less any odd point.
      if crews.all(crew => crew.shift is not :off) {
        half_gap = (credits[0] + dread[0] - credits[1] - dread[1]) / 2
        credits = [half_gap, -half_gap]
      }

      standing = festival.ann.get(festival.path)
      for at, credit in credits { expect standing.int_at("crews.{at}.credit") == credit }
    }
  })
}

fn form_of(crew: Crew) -> json.Writer {
  json.object()
    .put("name", crew.name)
    .put("people", crew.people)
    .put("minutes", crew.minutes)
    .put("training", crew.training)
}

// A festival of drawn crews, and what the server should know of them. Each crew has the leader at
// its own position, or none.
data Drawn { path: Text, olga: TestClient, leaders: List<TestClient>, crews: List<Sent> = [] }

// Adds or replaces the crew at this position, with new people, hours and training.
fn Drawn.send_crew(edit self, edit rng: random.Rng, at: Size, has_leader: Bool = true) {
  var crew = random_crew(edit rng, "crew {at}", 150)
  if rng.below(6) == 0 { crew.minutes = 0 }

  var form = form_of(crew)
  if has_leader { form = form.put("leader", @leaders[at].name) }

  if at == @crews.size {
    expect @olga.post("{@path}/crews", form.finish()).status() == 201
    @crews.push(Sent { crew })
  } else {
    expect @olga.put("{@path}/crews/{at + 1}", form.finish()).status() == 200
    @crews[at].crew = crew
  }
}

// Each leader votes up to twice. Then a crew may change, and may lose its leader and so its ballot.
fn Drawn.vote_and_edit(edit self, edit rng: random.Rng, round: Str, jobs: [Job]) {
  for at in 0..@crews.size {
    @send_crew(edit rng, at)
    @crews[at].points = none
    for _ in 0..rng.below(3) {
      points = random_points(edit rng, jobs.size)
      var by_name = json.object()
      for job in reverse 0..jobs.size { by_name = by_name.put(jobs[job].name, points[job]) }
      ballot = json.object().object("points", by_name).finish()
      expect @leaders[at].put("{round}/ballot", ballot).status() == 204
      @crews[at].points = points
    }

    if rng.below(3) == 0 {
      has_leader = rng.below(2) == 0
      @send_crew(edit rng, at, has_leader)
      if not has_leader { @crews[at].points = none }
    }
  }
}

test "with any crews and jobs, each day's lists and credits agree with the model" (seed: u64)
    with scenarios {
  with_server(() => {
    var rng = random.new(seed)
    olga = sign_up("olga")
    leaders = List.filled_by(4, at => sign_up("leader{at}"))
    var festival = Drawn { path: new_festival(olga), olga, leaders }
    for number in 1..=5 {
      jobs = random_jobs(edit rng, 1 + rng.below(7))
      body = closing_at(Clock.now() + 1m, json.object().put("jobs", jobs).finish())
      expect olga.post("{festival.path}/rounds", body).status() == 201

      // Crews join as the days go by, up to four.
      for _ in 0..rng.below(3) {
        if festival.crews.size < 4 { festival.send_crew(edit rng, festival.crews.size) }
      }

      round = "{festival.path}/rounds/{number}"
      festival.vote_and_edit(edit rng, round, jobs)
      if rng.below(3) == 0 {
        wait(61s)
      } else {
        expect olga.post("{round}/close", "").status() == 200
      }

      credits = check_closed_round(olga.get(round).body, jobs, festival.crews)
      standing = olga.get(festival.path)
      for at, credit in credits {
        expect standing.int_at("crews.{at}.credit") == credit
        festival.crews[at].credit = credit
      }
    }
  })
}

// A festival of four crews, each with its own leader, whose first round has closed.
data FirstDay { path: Text, round: Text, olga: TestClient, leaders: List<TestClient> }

// One field of every crew in a round or a festival.
fn column(reply: Reply, field: Str) -> List<Int> {
  List.filled_by(reply.int_at("crews.size"), at => reply.int_at("crews.{at}.{field}"))
}

fn refusal(reply: Reply) -> Text { "{reply.status()} {reply.text_at("error")}" }

fn carrying(from: Int, jobs: [Job], drop: [Text] = []) -> Text {
  json.object().put("carry_from", from).put("jobs", jobs).put("drop", drop).finish()
}

fn FirstDay.take_back(self) -> Reply { @olga.delete("{@round}/sign-off") }

// What a test knows of a round that's over. `crews` are as they were at closing.
data Past { path: Text, jobs: List<Job>, crews: List<Sent>, stage: Stage }
type Stage = canceled | closed | signed_off(Signed) | carried_to(Int)

// `shown_before` is how the round read just before its sign-off.
data Signed { leftovers: List<Job>, corrections: List<Int>, shown_before: Text }

// Opens a round of drawn jobs, which often share a name with these leftovers. Returns its jobs.
fn Drawn.open_with(self, edit rng: random.Rng, from: Int?, leftovers: [Job]) -> List<Job> {
  var drop = leftovers.filter(_ => rng.below(4) == 0).map(job => "{job.name}")
  var kept = leftovers.filter(job => not drop.has(job.name))
  var new_jobs = random_jobs(edit rng, rng.below(6) + Int(kept.is_empty()))
  for edit job in new_jobs {
    if rng.below(2) == 0 { job.name = job.name.upper_ascii() }
  }

  // The organizer drops each leftover that would make a job too long.
  crews = @crews.map(sent => sent.crew)
  while from is some(number)
      and first_outgrown(jobs_with_leftovers(kept, new_jobs), crews) is some(name) {
    refused = @olga.post("{@path}/rounds", carrying(number, new_jobs, drop))
    expect refusal(refused) == "409 too_long" and refused.text_at("message").contains(name)
    at = kept.find_where(job => job.name.lower_ascii() == name.lower_ascii())
      else panic("a leftover was absorbed")
    drop.push(kept.remove(at).name)
  }

  plain = json.object().put("jobs", new_jobs).finish()
  body = if from is some(number) { carrying(number, new_jobs, drop) } else { plain }
  opened = @olga.post("{@path}/rounds", body)
  expected = jobs_with_leftovers(kept, new_jobs)
  for at, (_, carried) in expected { expect opened.int_at("jobs.{at}.carried") == carried }

  jobs = expected.map(((job, _)) => job)
  expect json.decode<List<Job>>(opened.json_at("jobs")) == jobs
  jobs
}

// Has most crews report drawn amounts, and signs the round off. A crew that has reported
// before always does so again.
fn Drawn.report_and_sign_off(edit self, edit rng: random.Rng, past: Past) -> Signed {
  closed = @olga.get(past.path)
  var left = Map.of(past.jobs, job => ("{job.name}", Int(job.person_minutes)))
  var forfeits = List<Int>(), loads = List<Int?>()
  for at, sent in past.crews {
    var by_name = json.object(), whole = 0, undone = 0
    reports = rng.below(4) > 0 or closed.json_at("crews.{at}.reported") == "true"
    for name in job_names(closed, at) {
      total = left.get(name) else panic("a listed job is the round's")
      minutes = if reports { [0, total, rng.below(total)][rng.below(3)] } else { 0 }
      if minutes > 0 { by_name = by_name.put(name, minutes) }
      (left[name], whole, undone) = (minutes, whole + total, undone + minutes)
    }

    form = json.object().object("left", by_name).finish()
    if reports {
      expect @olga.put("{past.path}/crews/{at + 1}/report", form).status() == 204
    }

    dread = closed.int_at("crews.{at}.dread")
    forfeits.push(if whole == 0 { 0 } else { dread * undone / whole })
    loads.push(if sent.crew.minutes > 0 { sent.credit + dread } else { none })
  }

  shown_before = @olga.get(past.path).body
  (signed, corrections) = (@olga.post("{past.path}/sign-off", ""), corrections_for(forfeits, loads))
  expect column(signed, "forfeit") == forfeits and column(signed, "correction") == corrections
  for at, correction in corrections { @crews[at].credit += correction }

  leftovers = past.jobs.filter_map(job => {
    if left.get(job.name) is some(minutes) and minutes > 0 {
      Job { ..job, person_minutes: minutes }
    } else {
      none
    }
  })

  expect json.decode<List<Job>>(signed.json_at("leftovers")) == leftovers
  Signed { leftovers, corrections, shown_before }
}

// Asks to take back a round's sign-off, whether or not that should be allowed.
fn Drawn.take_back(edit self, edit past: Past) {
  reply = @olga.delete("{past.path}/sign-off")
  match past.stage {
    :canceled => expect refusal(reply) == "409 not_closed"
    :closed => expect refusal(reply) == "409 not_signed_off"
    :carried_to(_) => expect refusal(reply) == "409 already_carried"
    :signed_off(signed) => {
      expect reply.body == signed.shown_before
      for at, correction in signed.corrections { @crews[at].credit -= correction }
      past.stage = :closed
    }
  }
}

test "with sign-offs, taking back and carrying in any order, the festival agrees with the model" (
  seed: u64,
) with scenarios {
  with_server(() => {
    var rng = random.new(seed), days = List<Past>()
    olga = sign_up("olga")
    leaders = List.filled_by(4, at => sign_up("leader{at}"))
    var festival = Drawn { path: new_festival(olga), olga, leaders }
    for number in 1..=6 {
      var from: Int? = none, leftovers = List<Job>()
      for at, past in days {
        if past.stage is :signed_off(signed) {
          if rng.below(3) > 0 { (from, leftovers) = (at + 1, signed.leftovers) }
        } else {
          code = if past.stage is :carried_to(_) { "already_carried" } else { "not_signed_off" }
          expect refusal(olga.post("{festival.path}/rounds", carrying(at + 1, []))) == "409 {code}"
        }
      }

      (path, jobs) =
        ("{festival.path}/rounds/{number}", festival.open_with(edit rng, from, leftovers))
      if festival.crews.size < 4 { festival.send_crew(edit rng, festival.crews.size) }
      festival.vote_and_edit(edit rng, path, jobs)
      if rng.below(5) == 0 {
        expect olga.post("{path}/cancel", "").status() == 200
        days.push(Past { path, jobs, crews: [], stage: :canceled })
      } else {
        days.push(Past { path, jobs, crews: festival.crews, stage: :closed })
        credits = check_closed_round(olga.post("{path}/close", "").body, jobs, festival.crews)
        for at, credit in credits { festival.crews[at].credit = credit }
        if from is some(source) { days[source - 1].stage = :carried_to(number) }
      }

      for edit past in days {
        if past.stage is :carried_to(holder) {
          expect olga.get(past.path).int_at("carried_to") == holder
        }

        if rng.below(3) == 0 { festival.take_back(edit past) }
        if past.stage is :closed and rng.below(2) == 0 {
          past.stage = :signed_off(festival.report_and_sign_off(edit rng, past))
        }
      }

      expect column(olga.get(festival.path), "credit") == festival.crews.map(crew => crew.credit)
    }
  })
}

// Creates one festival's people. The next two tests find each route by themselves.
fn set_up_customer(name: Str) -> Customer {
  (organizer, leader, spare) = (sign_up(name), sign_up("{name}_lead"), sign_up("{name}_spare"))
  path = new_festival(organizer)
  expect organizer.post("{path}/crews", crew_form("{name} crew", "{name}_lead")).status() == 201
  expect organizer.post("{path}/crews", crew_form("{name} extra", "{name}_spare")).status() == 201

  listed = [new_job("{name} drains", 240), new_job("campsite", 480), new_job("bins", 10)]
  jobs = json.object().put("jobs", listed).finish()
  expect organizer.post("{path}/rounds", jobs).status() == 201
  expect organizer.post("{path}/rounds/1/cancel", "").status() == 200
  expect organizer.post("{path}/rounds", jobs).status() == 201
  points = json.object().put("{name} drains", 700).put("campsite", 300)
  ballot = json.object().object("points", points).finish()
  expect leader.put("{path}/rounds/2/ballot", ballot).status() == 204
  expect organizer.post("{path}/rounds/2/close", "").status() == 200
  left = json.object().object("left", json.object().put("campsite", 60).put("bins", 5)).finish()
  expect leader.put("{path}/rounds/2/crews/1/report", left).status() == 204
  expect organizer.post("{path}/rounds/2/sign-off", "").status() == 200
  expect organizer.delete("{path}/rounds/2/sign-off").status() == 200
  expect organizer.post("{path}/rounds/2/sign-off", "").status() == 200
  expect organizer.post("{path}/rounds", carrying(2, listed, ["campsite", "bins"])).status() == 201
  expect leader.put("{path}/rounds/3/ballot", ballot).status() == 204

  dismissal = organizer.new_request("PUT", "{path}/crews/2", crew_form("{name} extra", name))
  Customer { people: [organizer, leader], leavers: [(spare, dismissal)] }
}

test "each route keeps festivals apart" with scenarios {
  set_time_limit(5m)

  // An organizer may name any member as a leader, even one who is at another festival too.
  access_test.run(with_server, set_up_customer, [
    :shared_input("POST /festivals/:id/crews", "leader"),
    :shared_input("PUT /festivals/:id/crews/:number", "leader"),
  ])
}

test "no sequence of requests breaks a rule" (seed: request_search.Seed) with scenarios {
  set_time_limit(120s)
  request_search.run(with_server, seed, set_up_customer)
}
