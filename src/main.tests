// These tests run the real server on a simulated network, disk and clock.
import json
import random
import tasks
import server/access_test { Customer }
import server/request_search
import server/scenarios {
  Reply, TestClient, becomes_true, anonymous, as_user, day, kill, move_clock, start, wait,
}
import server/two_worlds
import ./ballot { Points }
import ./model { corrections_for, first_outgrown, jobs_with_leftovers, points_that_count }
import ./published { Sent, check_closed_round }
import ./samples { asbestos, needing, new_job, random_crew, random_jobs, random_points }
import ./work { Crew, Job, Training }

pub fn with_server(scene: fn()) { scenarios.run(main, scene) }

// Under the real limit of 64 MiB, it takes about 1,500 festivals to fill one change.
fn serve_with_small_changes() -> u8 {
  serve(saved_state.Options { max_change_bytes: 8 << 10 }) catch _ { return 1 }
  0
}

pub fn with_small_changes(scene: fn()) { scenarios.run(serve_with_small_changes, scene) }

fn sign_up(name: Str) -> TestClient {
  as_user(name).with_login(anonymous().post("/join", "name={name}&password={name}+password", :form))
}

test "a member may organize ten festivals, which outlast a crash" with scenarios {
  with_server(() => {
    olga = sign_up("olga")
    expect anonymous().post("/festivals", `{"name":"Mudstock"}`).status() == 401
    expect olga.post("/festivals", `{"name":" "}`).status() == 400
    for _ in 0..10 {
      expect olga.post("/festivals", `{"name":"Mudstock"}`).status() == 201
    }

    kill()
    start([])
    expect olga.post("/festivals", `{"name":"Mudstock"}`).status() == 409
  })
}

// Returns the festival's path.
fn new_festival(organizer: TestClient) -> Text {
  id = organizer.post("/festivals", `{"name":"Mudstock"}`).text_at("id")
  "/festivals/{id}"
}

// Four people, with eight hours unless it says otherwise.
fn crew_form(name: Str, leader: Str, minutes: Int = 480) -> Text {
  json.object()
    .put("name", name)
    .put("leader", leader)
    .put("people", 4)
    .put("minutes", minutes)
    .finish()
}

// Olga's festival, where Ann leads the Otters and Bo leads the Moles.
data Mudstock { path: Text, olga: TestClient, ann: TestClient, bo: TestClient }

fn mudstock() -> Mudstock {
  (olga, ann, bo) = (sign_up("olga"), sign_up("ann"), sign_up("bo"))
  path = new_festival(olga)
  expect olga.post("{path}/crews", crew_form("Otters", "ann")).int_at("number") == 1
  expect olga.post("{path}/crews", crew_form("Moles", "bo")).int_at("number") == 2
  Mudstock { path, olga, ann, bo }
}

const two_jobs =
  `{"jobs":[{"name":"drains","person_minutes":240},{"name":"campsite","person_minutes":480}]}`

// Puts these points on the drains, and the rest on the campsite.
fn vote(leader: TestClient, round: Str, drains: Int) -> Reply {
  points = json.object().put("drains", drains).put("campsite", 1_000 - drains)
  leader.put("{round}/ballot", json.object().object("points", points).finish())
}

// Returns the round's path.
fn Mudstock.open_round(self, body: Str = two_jobs) -> Text {
  number = @olga.post("{@path}/rounds", body).int_at("number")
  "{@path}/rounds/{number}"
}

test "an organizer who takes over a crew can't read its ballot" with scenarios {
  with_server(() => {
    festival = mudstock()
    (round, olga) = (festival.open_round(), festival.olga)
    expect vote(festival.ann, round, 800).status() == 204
    expect olga.put("{festival.path}/crews/1", crew_form("Otters", "olga")).status() == 200
    expect olga.get("{round}/ballot").status() == 404
    expect olga.get(round).json_at("voted") == "[]"
    expect olga.post("{round}/close", "").json_at("crews.0.voted") == "false"
  })
}

fn job_names(closed: Reply, crew: Int) -> List<Text> {
  count = closed.int_at("crews.{crew}.jobs.size")
  List.filled_by(count, at => closed.text_at("crews.{crew}.jobs.{at}.name"))
}

fn closing_at(deadline: Moment, jobs: Str = two_jobs) -> Text {
  jobs.replace(`{"jobs"`, "\{\"closes_at\":\"{deadline}\",\"jobs\"")
}

test "a deadline that passes while the server is down is kept, unless the round was canceled"
    with scenarios {
  with_server(() => {
    festival = mudstock()
    canceled = festival.open_round(closing_at(Clock.now() + 1h))
    expect festival.olga.post("{canceled}/cancel", "").status() == 200
    round = festival.open_round(closing_at(Clock.now() + 1h))
    kill()
    wait(2h)
    start([])
    expect vote(festival.ann, round, 800).contains("round_over")
    expect becomes_true(5s, () => festival.ann.get(round).text_at("status") == "closed")
    expect festival.ann.get(canceled).text_at("status") == "canceled"
  })
}

const report_route = "PUT /festivals/:id/rounds/:number/crews/:crew/report"

// This runs in two worlds, where Ann votes differently. Then the others try every route, and it
// fails if they're sent anything different. Closing is left out, since its lists follow the votes,
// and so is what needs a closed round, which the next test has.
test "nobody else can tell how Ann voted while the round is open" with scenarios {
  two_worlds.run(
    with_server,
    worlds => {
      festival = mudstock()
      round = festival.open_round()
      _ = worlds.secretly_either(
        owner: festival.ann,
        outsiders: [festival.olga, festival.bo, anonymous()],
        () => vote(festival.ann, round, 800),
        () => vote(festival.ann, round, 150),
      )
    },
    except: [
      "POST /festivals/:id/rounds/:number/close",
      "POST /festivals/:id/rounds/:number/sign-off",
      "DELETE /festivals/:id/rounds/:number/sign-off",
      report_route,
    ],
  )
}

const five_jobs = `{"jobs":[{"name":"drains","person_minutes":240},`
  + `{"name":"toilets","person_minutes":240},{"name":"campsite","person_minutes":480},`
  + `{"name":"bins","person_minutes":240},{"name":"asbestos","person_minutes":240,"min_people":5}]}`

fn vote_on_five(leader: TestClient, round: Str, points: [Int; 5]) -> Reply {
  var by_name = json.object()
  for at, job in ["drains", "toilets", "campsite", "bins", "asbestos"] {
    by_name = by_name.put(job, points[at])
  }

  leader.put("{round}/ballot", json.object().object("points", by_name).finish())
}

// Ann's two ballots differ on every job, and rank both crews' jobs in opposite orders. Nobody could
// clear the asbestos, so the first counts 350, 450, 150 and 50. Either way the Otters get the
// campsite and the bins, for 200 points. Returns the round's path.
fn Mudstock.vote_in_secret(self, edit worlds: two_worlds.Worlds, jobs: Str = five_jobs) -> Text {
  round = @open_round(jobs)
  expect vote_on_five(@bo, round, [100, 150, 400, 350, 0]).status() == 204
  _ = worlds.secretly_either(
    owner: @ann,
    outsiders: [@olga, @bo, anonymous()],
    () => vote_on_five(@ann, round, [175, 225, 75, 25, 500]),
    () => vote_on_five(@ann, round, [450, 350, 50, 150, 0]),
  )

  round
}

// The rounds end in the scene, where the crews are known, so closing needn't be left out. Reports
// are sent in the scene too, since made-up ones go past the test tool's limit on its own messages.
test "once a round is over, nothing tells more of a ballot than the lists and each crew's total"
    with scenarios {
  set_time_limit(5m)
  two_worlds.run(with_server, except: [report_route], scene: worlds => {
    festival = mudstock()
    (path, olga) = (festival.path, festival.olga)
    canceled = festival.vote_in_secret(edit worlds)
    expect olga.post("{canceled}/cancel", "").status() == 200

    by_hand = festival.vote_in_secret(edit worlds)
    expect olga.post("{by_hand}/close", "").int_at("crews.0.dread") == 200

    // The Otters leave the bins, which count 50 for them in one world and 150 in the other.
    for (sender, status) in [(anonymous(), 401), (festival.bo, 403), (olga, 204)] {
      expect sender.put("{by_hand}/crews/1/report", `{"left":{"bins":240}}`).status() == status
    }

    expect olga.post("{by_hand}/sign-off", "").int_at("crews.0.forfeit") == 66

    // Nor does a second sign-off tell more, with the campsite left instead.
    expect olga.delete("{by_hand}/sign-off").status() == 200
    expect olga.put("{by_hand}/crews/1/report", `{"left":{"campsite":480}}`).status() == 204
    expect olga.post("{by_hand}/sign-off", "").int_at("crews.0.forfeit") == 133

    at_deadline = festival.vote_in_secret(edit worlds, closing_at(Clock.now() + 1h, five_jobs))
    wait(61m)
    expect olga.get(at_deadline).int_at("crews.0.dread") == 200

    // The organizer takes Ann's place, to ask for the ballots as their crew's leader.
    expect olga.put("{path}/crews/1", crew_form("Otters", "olga")).status() == 200
    for round in [canceled, by_hand, at_deadline] {
      expect olga.get("{round}/ballot").status() == 404
    }

    // Ann is back, but doesn't vote. Her old ballots mustn't show through this round's lists.
    expect olga.put("{path}/crews/1", crew_form("Otters", "ann")).status() == 200
    expect olga.post("{festival.open_round(five_jobs)}/close", "").status() == 200
  })
}

// This runs with a crash, a power loss, a full disk or a failed sync at each write in turn.
test "whatever fails, an accepted vote counts and the credits are settled once" with scenarios {
  with_server(() => {
    festival = mudstock()
    round = festival.open_round(closing_at(Clock.now() + 1h))
    expect vote(festival.ann, round, 800).status() == 204
    (voted, closed) =
      simulate(() => (vote(festival.bo, round, 300), festival.olga.post("{round}/close", "")))
    if closed.end is :status(200) { expect festival.olga.get(round).body == closed.body }

    // If the closing was lost, the deadline makes up for it.
    move_clock(1h)
    expect becomes_true(2m, () => festival.olga.get(round).text_at("status") == "closed")
    counted = festival.olga.get(round).json_at("crews.1.voted") == "true"
    if voted.end is :status(204) { expect counted }

    // The Moles get the drains, which are 333 points if their ballot was lost.
    standing = festival.olga.get(festival.path)
    credits = [standing.int_at("crews.0.credit"), standing.int_at("crews.1.credit")]
    expect credits == if counted { [-50, 50] } else { [-66, 66] }
  })
}

type Drains = Int where 0 <= it <= 1_000
data CrewDay { drains: Drains?, shift: Shift }

table Shift | minutes: Int {
  off       | 0
  short     | 60
  medium    | 120
  long      | 180
}

type Days = List<[CrewDay; 2]> where it.size <= 4

// This checks what's sent against sums of its own, so it covers the code on both sides of `divide`.
test "day after day, the lists and credits follow from the ballots and the hours" (days: Days)
    with scenarios {
  with_server(() => {
    festival = mudstock()
    var credits = [0, 0]
    for crews in days {
      round = festival.open_round()
      for at, (name, leader) in [("Otters", festival.ann), ("Moles", festival.bo)] {
        form = crew_form(name, leader.name, crews[at].shift.minutes)
        expect festival.olga.put("{festival.path}/crews/{at + 1}", form).status() == 200
        if crews[at].drains is some(points) { expect vote(leader, round, points).status() == 204 }
      }

      closed = festival.olga.post("{round}/close", "")
      lists = [0, 1].map(at => closed.json_at("crews.{at}.jobs"))
      for job in ["drains", "campsite"] {
        expect (lists + [closed.json_at("uncovered")]).count(list => list.contains(job)) == 1
      }

      jobs = [new_job("drains", 240), new_job("campsite", 480)]
      on_shift = crews.map(crew => Crew { name: "crew", people: 4, minutes: crew.shift.minutes })
      var dread = [0, 0]
      for at, crew in crews {
        (drains, campsite) =
          (Int(lists[at].contains("drains")), Int(lists[at].contains("campsite")))
        expect 60 * drains + 120 * campsite <= crew.shift.minutes
        ballot: List<Points>? = if crew.drains is some(cast) { [cast, 1_000 - cast] } else { none }
        points = points_that_count(jobs, on_shift, at, ballot)
        dread[at] = drains * points[0] + campsite * points[1]
        expect closed.int_at("crews.{at}.dread") == dread[at]
        expect closed.int_at("crews.{at}.credit_before") == credits[at]
      }

      // Two working crews split the gap between their loads, less any odd point.
      if crews.all(crew => crew.shift is not :off) {
        half_gap = (credits[0] + dread[0] - credits[1] - dread[1]) / 2
        credits = [half_gap, -half_gap]
      }

      standing = festival.ann.get(festival.path)
      for at, credit in credits { expect standing.int_at("crews.{at}.credit") == credit }
    }
  })
}

fn form_of(crew: Crew) -> json.Writer {
  json.object()
    .put("name", crew.name)
    .put("people", crew.people)
    .put("minutes", crew.minutes)
    .put("training", crew.training)
}

// A festival of drawn crews, and what the server should know of them. Each crew has the leader at
// its own position, or none.
data Drawn { path: Text, olga: TestClient, leaders: List<TestClient>, crews: List<Sent> = [] }

// Adds or replaces the crew at this position, with new people, hours and training.
fn Drawn.send_crew(edit self, edit rng: random.Rng, at: Size, has_leader: Bool = true) {
  var crew = random_crew(edit rng, "crew {at}", 150)
  if rng.below(6) == 0 { crew.minutes = 0 }

  var form = form_of(crew)
  if has_leader { form = form.put("leader", @leaders[at].name) }

  if at == @crews.size {
    expect @olga.post("{@path}/crews", form.finish()).status() == 201
    @crews.push(Sent { crew })
  } else {
    expect @olga.put("{@path}/crews/{at + 1}", form.finish()).status() == 200
    @crews[at].crew = crew
  }
}

// Each leader votes up to twice. Then a crew may change, and may lose its leader and so its ballot.
fn Drawn.vote_and_edit(edit self, edit rng: random.Rng, round: Str, jobs: [Job]) {
  for at in 0..@crews.size {
    @send_crew(edit rng, at)
    @crews[at].points = none
    for _ in 0..rng.below(3) {
      points = random_points(edit rng, jobs.size)
      var by_name = json.object()
      for job in reverse 0..jobs.size { by_name = by_name.put(jobs[job].name, points[job]) }
      ballot = json.object().object("points", by_name).finish()
      expect @leaders[at].put("{round}/ballot", ballot).status() == 204
      @crews[at].points = points
    }

    if rng.below(3) == 0 {
      has_leader = rng.below(2) == 0
      @send_crew(edit rng, at, has_leader)
      if not has_leader { @crews[at].points = none }
    }
  }
}

test "with any crews and jobs, each day's lists and credits agree with the model" (seed: u64)
    with scenarios {
  with_server(() => {
    var rng = random.new(seed)
    olga = sign_up("olga")
    leaders = List.filled_by(4, at => sign_up("leader{at}"))
    var festival = Drawn { path: new_festival(olga), olga, leaders }
    for number in 1..=5 {
      jobs = random_jobs(edit rng, 1 + rng.below(7))
      body = closing_at(Clock.now() + 1m, json.object().put("jobs", jobs).finish())
      expect olga.post("{festival.path}/rounds", body).status() == 201

      // Crews join as the days go by, up to four.
      for _ in 0..rng.below(3) {
        if festival.crews.size < 4 { festival.send_crew(edit rng, festival.crews.size) }
      }

      round = "{festival.path}/rounds/{number}"
      festival.vote_and_edit(edit rng, round, jobs)
      if rng.below(3) == 0 {
        wait(61s)
      } else {
        expect olga.post("{round}/close", "").status() == 200
      }

      credits = check_closed_round(olga.get(round).body, jobs, festival.crews)
      standing = olga.get(festival.path)
      for at, credit in credits {
        expect standing.int_at("crews.{at}.credit") == credit
        festival.crews[at].credit = credit
      }
    }
  })
}

// A festival of four crews, each with its own leader, whose first round has closed.
data FirstDay { path: Text, round: Text, olga: TestClient, leaders: List<TestClient> }

// The Otters get the campsite, the Moles the drains and the bins, and the Hares the stage. The Owls
// have the day off, and the asbestos is uncovered.
fn first_day() -> FirstDay {
  olga = sign_up("olga")
  leaders = ["ann", "bo", "cy", "di"].map(name => sign_up(name))
  path = new_festival(olga)
  crews = [("Otters", 4, 480), ("Moles", 2, 480), ("Hares", 4, 480), ("Owls", 4, 0)]
  for at, (name, people, minutes) in crews {
    form = form_of(Crew { name, people, minutes }).put("leader", leaders[at].name)
    expect olga.post("{path}/crews", form.finish()).status() == 201
  }

  campsite = Job { name: "campsite", person_minutes: 480, min_people: 2 }
  jobs = [
    new_job("drains", 240),
    asbestos(60),
    campsite,
    new_job("bins", 120),
    new_job("stage", 300),
  ]
  expect olga.post("{path}/rounds", json.object().put("jobs", jobs).finish()).status() == 201

  round = "{path}/rounds/1"
  ballots = [[400, 0, 180, 200, 220], [150, 0, 400, 60, 390], [350, 0, 300, 180, 170]]
  for crew, points in ballots {
    var by_name = json.object()
    for at, job in jobs { by_name = by_name.put(job.name, points[at]) }
    ballot = json.object().object("points", by_name).finish()
    expect leaders[crew].put("{round}/ballot", ballot).status() == 204
  }

  expect column(olga.post("{round}/close", ""), "dread") == [180, 210, 170, 0]
  FirstDay { path, round, olga, leaders }
}

// One field of every crew in a round or a festival.
fn column(reply: Reply, field: Str) -> List<Int> {
  List.filled_by(reply.int_at("crews.size"), at => reply.int_at("crews.{at}.{field}"))
}

fn refusal(reply: Reply) -> Text { "{reply.status()} {reply.text_at("error")}" }

fn FirstDay.credits(self) -> List<Int> { column(@olga.get(@path), "credit") }

fn FirstDay.report(self, sender: TestClient, crew: Int, left: Str) -> Reply {
  sender.put("{@round}/crews/{crew}/report", "\{\"left\":{left}}")
}

fn FirstDay.sign_off(self) -> Reply { @olga.post("{@round}/sign-off", "") }

// Afterwards, all of the drains and a quarter of the campsite are left.
fn FirstDay.report_some_left(self) {
  expect @report(@leaders[0], 1, `{"campsite":480}`).status() == 204
  expect @report(@leaders[0], 1, `{"campsite":120}`).status() == 204
  expect @report(@leaders[1], 2, `{"drains":240,"bins":0}`).status() == 204
}

fn FirstDay.open(self, body: Str) -> Reply { @olga.post("{@path}/rounds", body) }

const second_day = `{"carry_from":1,"jobs":[{"name":"signs","person_minutes":90},`
  + `{"name":"Drains","person_minutes":200,"min_people":2}]}`

fn carrying(from: Int, jobs: [Job], drop: [Text] = []) -> Text {
  json.object().put("carry_from", from).put("jobs", jobs).put("drop", drop).finish()
}

// The first day once it's signed off, with credits of 10, -55, 45 and 0. The organizer has reported
// for the Moles.
fn signed_off_day() -> FirstDay {
  first = first_day()
  expect first.report(first.leaders[0], 1, `{"campsite":120}`).status() == 204
  expect first.report(first.olga, 2, `{"drains":240}`).status() == 204
  expect column(first.sign_off(), "correction") == [17, -78, 61, 0]
  first
}

fn FirstDay.take_back(self) -> Reply { @olga.delete("{@round}/sign-off") }

// What a test knows of a round that's over. `crews` are as they were at closing.
data Past { path: Text, jobs: List<Job>, crews: List<Sent>, stage: Stage }
type Stage = canceled | closed | signed_off(Signed) | carried_to(Int)

// `shown_before` is how the round read just before its sign-off.
data Signed { leftovers: List<Job>, corrections: List<Int>, shown_before: Text }

// Opens a round of drawn jobs, which often share a name with these leftovers. Returns its jobs.
fn Drawn.open_with(self, edit rng: random.Rng, from: Int?, leftovers: [Job]) -> List<Job> {
  var drop = leftovers.filter(_ => rng.below(4) == 0).map(job => "{job.name}")
  var kept = leftovers.filter(job => not drop.has(job.name))
  var new_jobs = random_jobs(edit rng, rng.below(6) + Int(kept.is_empty()))
  for edit job in new_jobs {
    if rng.below(2) == 0 { job.name = job.name.upper_ascii() }
  }

  // The organizer drops each leftover that would make a job too long.
  crews = @crews.map(sent => sent.crew)
  while from is some(number)
      and first_outgrown(jobs_with_leftovers(kept, new_jobs), crews) is some(name) {
    refused = @olga.post("{@path}/rounds", carrying(number, new_jobs, drop))
    expect refusal(refused) == "409 too_long" and refused.text_at("message").contains(name)
    at = kept.find_where(job => job.name.lower_ascii() == name.lower_ascii())
      else panic("a leftover was absorbed")
    drop.push(kept.remove(at).name)
  }

  plain = json.object().put("jobs", new_jobs).finish()
  body = if from is some(number) { carrying(number, new_jobs, drop) } else { plain }
  opened = @olga.post("{@path}/rounds", body)
  expected = jobs_with_leftovers(kept, new_jobs)
  for at, (_, carried) in expected { expect opened.int_at("jobs.{at}.carried") == carried }

  jobs = expected.map(((job, _)) => job)
  expect json.decode<List<Job>>(opened.json_at("jobs")) == jobs
  jobs
}

// Has most crews report drawn amounts, and signs the round off. A crew that has reported
// before always does so again.
fn Drawn.report_and_sign_off(edit self, edit rng: random.Rng, past: Past) -> Signed {
  closed = @olga.get(past.path)
  var left = Map.of(past.jobs, job => ("{job.name}", Int(job.person_minutes)))
  var forfeits = List<Int>(), loads = List<Int?>()
  for at, sent in past.crews {
    var by_name = json.object(), whole = 0, undone = 0
    reports = rng.below(4) > 0 or closed.json_at("crews.{at}.reported") == "true"
    for name in job_names(closed, at) {
      total = left.get(name) else panic("a listed job is the round's")
      minutes = if reports { [0, total, rng.below(total)][rng.below(3)] } else { 0 }
      if minutes > 0 { by_name = by_name.put(name, minutes) }
      (left[name], whole, undone) = (minutes, whole + total, undone + minutes)
    }

    form = json.object().object("left", by_name).finish()
    if reports {
      expect @olga.put("{past.path}/crews/{at + 1}/report", form).status() == 204
    }

    dread = closed.int_at("crews.{at}.dread")
    forfeits.push(if whole == 0 { 0 } else { dread * undone / whole })
    loads.push(if sent.crew.minutes > 0 { sent.credit + dread } else { none })
  }

  shown_before = @olga.get(past.path).body
  (signed, corrections) = (@olga.post("{past.path}/sign-off", ""), corrections_for(forfeits, loads))
  expect column(signed, "forfeit") == forfeits and column(signed, "correction") == corrections
  for at, correction in corrections { @crews[at].credit += correction }

  leftovers = past.jobs.filter_map(job => {
    if left.get(job.name) is some(minutes) and minutes > 0 {
      Job { ..job, person_minutes: minutes }
    } else {
      none
    }
  })

  expect json.decode<List<Job>>(signed.json_at("leftovers")) == leftovers
  Signed { leftovers, corrections, shown_before }
}

// Asks to take back a round's sign-off, whether or not that should be allowed.
fn Drawn.take_back(edit self, edit past: Past) {
  reply = @olga.delete("{past.path}/sign-off")
  match past.stage {
    :canceled => expect refusal(reply) == "409 not_closed"
    :closed => expect refusal(reply) == "409 not_signed_off"
    :carried_to(_) => expect refusal(reply) == "409 already_carried"
    :signed_off(signed) => {
      expect reply.body == signed.shown_before
      for at, correction in signed.corrections { @crews[at].credit -= correction }
      past.stage = :closed
    }
  }
}

test "with sign-offs, taking back and carrying in any order, the festival agrees with the model" (
  seed: u64,
) with scenarios {
  with_server(() => {
    var rng = random.new(seed), days = List<Past>()
    olga = sign_up("olga")
    leaders = List.filled_by(4, at => sign_up("leader{at}"))
    var festival = Drawn { path: new_festival(olga), olga, leaders }
    for number in 1..=6 {
      var from: Int? = none, leftovers = List<Job>()
      for at, past in days {
        if past.stage is :signed_off(signed) {
          if rng.below(3) > 0 { (from, leftovers) = (at + 1, signed.leftovers) }
        } else {
          code = if past.stage is :carried_to(_) { "already_carried" } else { "not_signed_off" }
          expect refusal(olga.post("{festival.path}/rounds", carrying(at + 1, []))) == "409 {code}"
        }
      }

      (path, jobs) =
        ("{festival.path}/rounds/{number}", festival.open_with(edit rng, from, leftovers))
      if festival.crews.size < 4 { festival.send_crew(edit rng, festival.crews.size) }
      festival.vote_and_edit(edit rng, path, jobs)
      if rng.below(5) == 0 {
        expect olga.post("{path}/cancel", "").status() == 200
        days.push(Past { path, jobs, crews: [], stage: :canceled })
      } else {
        days.push(Past { path, jobs, crews: festival.crews, stage: :closed })
        credits = check_closed_round(olga.post("{path}/close", "").body, jobs, festival.crews)
        for at, credit in credits { festival.crews[at].credit = credit }
        if from is some(source) { days[source - 1].stage = :carried_to(number) }
      }

      for edit past in days {
        if past.stage is :carried_to(holder) {
          expect olga.get(past.path).int_at("carried_to") == holder
        }

        if rng.below(3) == 0 { festival.take_back(edit past) }
        if past.stage is :closed and rng.below(2) == 0 {
          past.stage = :signed_off(festival.report_and_sign_off(edit rng, past))
        }
      }

      expect column(olga.get(festival.path), "credit") == festival.crews.map(crew => crew.credit)
    }
  })
}

test "whatever fails, the credits are corrected once and the leftovers are carried once"
    with scenarios {
  with_server(() => {
    first = first_day()
    first.report_some_left()
    (signed, opened) = simulate(() => (first.sign_off(), first.open(second_day)))

    // The organizer sends both again.
    expect first.sign_off().status() == 409 or signed.end is not :status(200)
    expect first.open(second_day).status() == 409 or opened.end is not :status(201)
    expect first.credits() == [10, -55, 45, 0]
      and first.olga.get(first.round).int_at("carried_to") == 2
    expect first.olga.get("{first.path}/rounds").int_at("rounds.size") == 2
  })
}

test "whatever fails, a sign-off is taken back once" with scenarios {
  with_server(() => {
    first = signed_off_day()
    taken = simulate(() => first.take_back())

    // The organizer sends it again.
    expect first.take_back().status() == 409 or taken.end is not :status(200)
    expect first.credits() == [-7, 23, -16, 0]
    expect first.olga.get(first.round).json_at("signed_off") == "false"
  })
}

// Creates one festival's people. The next two tests find each route by themselves.
fn set_up_customer(name: Str) -> Customer {
  (organizer, leader, spare) = (sign_up(name), sign_up("{name}_lead"), sign_up("{name}_spare"))
  path = new_festival(organizer)
  expect organizer.post("{path}/crews", crew_form("{name} crew", "{name}_lead")).status() == 201
  expect organizer.post("{path}/crews", crew_form("{name} extra", "{name}_spare")).status() == 201

  listed = [new_job("{name} drains", 240), new_job("campsite", 480), new_job("bins", 10)]
  jobs = json.object().put("jobs", listed).finish()
  expect organizer.post("{path}/rounds", jobs).status() == 201
  expect organizer.post("{path}/rounds/1/cancel", "").status() == 200
  expect organizer.post("{path}/rounds", jobs).status() == 201
  points = json.object().put("{name} drains", 700).put("campsite", 300)
  ballot = json.object().object("points", points).finish()
  expect leader.put("{path}/rounds/2/ballot", ballot).status() == 204
  expect organizer.post("{path}/rounds/2/close", "").status() == 200
  left = json.object().object("left", json.object().put("campsite", 60).put("bins", 5)).finish()
  expect leader.put("{path}/rounds/2/crews/1/report", left).status() == 204
  expect organizer.post("{path}/rounds/2/sign-off", "").status() == 200
  expect organizer.delete("{path}/rounds/2/sign-off").status() == 200
  expect organizer.post("{path}/rounds/2/sign-off", "").status() == 200
  expect organizer.post("{path}/rounds", carrying(2, listed, ["campsite", "bins"])).status() == 201
  expect leader.put("{path}/rounds/3/ballot", ballot).status() == 204

  dismissal = organizer.new_request("PUT", "{path}/crews/2", crew_form("{name} extra", name))
  Customer { people: [organizer, leader], leavers: [(spare, dismissal)] }
}

test "each route keeps festivals apart" with scenarios {
  set_time_limit(5m)

  // An organizer may name any member as a leader, even one who is at another festival too.
  access_test.run(with_server, set_up_customer, [
    :shared_input("POST /festivals/:id/crews", "leader"),
    :shared_input("PUT /festivals/:id/crews/:number", "leader"),
  ])
}

test "no sequence of requests breaks a rule" (seed: request_search.Seed) with scenarios {
  set_time_limit(120s)
  request_search.run(with_server, seed, set_up_customer)
}
