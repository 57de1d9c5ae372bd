// What the scenes in this folder share: one way to set up a festival, and to send each request.
// A scene runs the real server on a simulated network, disk and clock.
import json { Json }
import server/scenarios { Reply, TestClient, anonymous, as_user }
import ../samples { new_job }
import ../work { Crew, Job, Trainings }
import ./replies { column }

pub fn sign_up(name: Str) -> TestClient {
  as_user(name).with_login(anonymous().post("/join", "name={name}&password={name}+password", :form))
}

pub const otters = Crew { name: "Otters", people: 4, minutes: 480 }
pub const moles = Crew { ..otters, name: "Moles" }
pub const voles = Crew { ..otters, name: "Voles" }

// One person, for eight hours.
pub fn lone_crew(name: Str, training: Trainings = []) -> Crew {
  Crew { name, people: 1, minutes: 480, training }
}

pub const two_lone_crews = [lone_crew("Otters"), lone_crew("Moles")]

pub fn crew_form(crew: Crew, leader: Str? = none) -> Text {
  var form =
    json.object().put("name", crew.name).put("people", crew.people).put("minutes", crew.minutes)
  if not crew.training.is_empty() { form = form.put("training", crew.training) }
  if leader is some(name) { form = form.put("leader", name) }
  form.finish()
}

// `leaders` are the members who were signed up to lead its crews, in the crews' order.
pub data TestFestival { path: Text, organizer: TestClient, leaders: List<TestClient> }

// Each crew is led by the leader at its own position, if there is one.
pub fn new_festival(
  organizer: TestClient,
  leaders: List<TestClient> = [],
  crews: [Crew] = [],
) -> TestFestival {
  id = organizer.post("/festivals", `{"name":"Mudstock"}`).text_at("id")
  festival = TestFestival { path: "/festivals/{id}", organizer, leaders }
  for at, crew in crews {
    added = festival.add_crew(crew, leaders.get(at)?.name)
    expect added.status() == 201 and added.int_at("number") == at + 1
  }

  festival
}

// Olga's festival, whose first four crews are led by Ann, Bo, Cy and Di.
pub fn mudstock(crews: [Crew] = [otters, moles]) -> TestFestival {
  olga = sign_up("olga")
  names = ["ann", "bo", "cy", "di"]
  new_festival(olga, names.first_items(crews.size).map(name => sign_up(name)), crews)
}

pub fn TestFestival.leader(self, name: Str) -> TestClient {
  @leaders.first_where(leader => leader.name == name) else panic("the leader has signed up")
}

// A method that takes no sender acts as the organizer.

pub fn TestFestival.show(self) -> Reply { @organizer.get(@path) }

pub fn TestFestival.credits(self) -> List<Int> { column(@show(), "credit") }

pub fn TestFestival.add_crew(self, crew: Crew, leader: Str? = none) -> Reply {
  @organizer.post("{@path}/crews", crew_form(crew, leader))
}

pub fn TestFestival.replace_crew(self, number: Int, crew: Crew, leader: Str? = none) -> Reply {
  @organizer.put("{@path}/crews/{number}", crew_form(crew, leader))
}

pub const two_jobs: List<Job> = [new_job("drains", 240), new_job("campsite", 480)]

data RoundForm is Json { jobs: List<Job>, closes_at: Moment?, carry_from: Int?, drop: List<Text> }

pub fn round_form(
  jobs: List<Job> = two_jobs,
  closes_at: Moment? = none,
  carry_from: Int? = none,
  drop: List<Text> = [],
) -> Text {
  json.encode(RoundForm { jobs, closes_at, carry_from, drop })
}

// Asks for a round, which may be refused.
pub fn TestFestival.open(self, form: Str = round_form()) -> Reply {
  @organizer.post("{@path}/rounds", form)
}

pub fn TestFestival.round_count(self) -> Int {
  @organizer.get("{@path}/rounds").int_at("rounds.size")
}

// `jobs` are only needed to vote.
pub data TestRound { path: Text, organizer: TestClient, jobs: List<Job> }

// The round with this number, which needn't exist.
pub fn TestFestival.round(self, number: Int, jobs: List<Job> = []) -> TestRound {
  TestRound { path: "{@path}/rounds/{number}", organizer: @organizer, jobs }
}

pub fn TestFestival.open_round(self, form: Str = round_form()) -> TestRound {
  opened = @open(form)
  expect opened.status() == 201
  jobs = json.try_decode<List<Job>>(opened.json_at("jobs")) else panic("a round shows its jobs")
  @round(opened.int_at("number"), jobs)
}

pub fn TestRound.show(self) -> Reply { @organizer.get(@path) }

// `points` are in the round's order, and any later jobs are left out. They're sent last first,
// since the server has to go by their names.
pub fn TestRound.vote(self, leader: TestClient, points: [Int]) -> Reply {
  var by_name = json.object()
  for at, amount in reverse points { by_name = by_name.put(@jobs[at].name, amount) }
  leader.put("{@path}/ballot", json.object().object("points", by_name).finish())
}

pub fn TestRound.ballot_of(self, leader: TestClient) -> Reply { leader.get("{@path}/ballot") }

pub fn TestRound.close(self) -> Reply { @organizer.post("{@path}/close", "") }

pub fn TestRound.cancel(self) -> Reply { @organizer.post("{@path}/cancel", "") }

// `left` is a JSON object.
pub fn TestRound.report(self, sender: TestClient, crew: Int, left: Str) -> Reply {
  sender.put("{@path}/crews/{crew}/report", json.object().raw("left", left).finish())
}

pub fn TestRound.sign_off(self) -> Reply { @organizer.post("{@path}/sign-off", "") }

pub fn TestRound.take_back(self) -> Reply { @organizer.delete("{@path}/sign-off") }

// Opens a round of these jobs, and has each leader cast the ballot at their position. An empty one
// isn't cast.
pub fn TestFestival.open_and_vote(self, jobs: List<Job>, ballots: [List<Int>]) -> TestRound {
  round = @open_round(round_form(jobs))
  for at, points in ballots {
    if not points.is_empty() { expect round.vote(@leaders[at], points).status() == 204 }
  }

  round
}

// Does that and closes the round.
pub fn TestFestival.run_round(self, jobs: List<Job>, ballots: [List<Int>] = []) -> Reply {
  @open_and_vote(jobs, ballots).close()
}

// Two lone crews, and an open round in which both have voted. At closing, the Otters get the
// campsite for 200 points, and the Moles the drains for 300.
pub fn usual_round() -> (TestFestival, TestRound) {
  festival = mudstock(two_lone_crews)
  (festival, festival.open_and_vote(two_jobs, [[800, 200], [300, 700]]))
}
