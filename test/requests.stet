// The requests that the scripts send, and what they check of every closed round.
import json { Json }
import tasks
import web

pub data Crew { name: Text, leader: Text?, people: Int, minutes: Int, training: List<Text> }
pub data Job { name: Text, person_minutes: Int, training: List<Text> }
pub data Ballot { points: Map<Text, Int> }

pub data NewRound {
  jobs: List<Job>,
  closes_at: Moment? = none,
  carry_from: Int? = none,
  drop: List<Text> = [],
}

pub data Named { name: Text }
pub data CrewResult { jobs: List<Named>, minutes: Int, credit_after: Int }

pub data Round {
  status: Text,
  jobs: List<Job>,
  crews: List<CrewResult> = [],
  uncovered: List<Named> = [],
}

data Created is Json { id: Text }
pub Crew is Json
Ballot is Json
NewRound is Json
Round is Json

// Returns the festival's id, which the functions below take.
pub fn new_festival(api: web.Client) -> Text {
  api.post_json<Created>("/festivals", `{"name":"Mudstock"}`).id
}

pub fn put(api: web.Client, path: Url, body: json.Whole) {
  _ = api.request(path, web.Request { method: "PUT", body: :json(body) })
}

pub fn add_crew(api: web.Client, id: Str, crew: Crew) {
  _ = api.post_json<Crew>("/festivals/{id}/crews", json.encode(crew))
}

pub fn open(api: web.Client, id: Str, form: NewRound) -> Round {
  api.post_json<Round>("/festivals/{id}/rounds", json.encode(form))
}

pub fn show(api: web.Client, id: Str, number: Int) -> Round {
  api.get_json<Round>("/festivals/{id}/rounds/{number}")
}

pub fn vote(leader: web.Client, id: Str, number: Int, ballot: Ballot) {
  put(leader, "/festivals/{id}/rounds/{number}/ballot", json.encode(ballot))
}

pub fn close(api: web.Client, id: Str, number: Int) -> Round {
  api.post_json<Round>("/festivals/{id}/rounds/{number}/close", "\{}")
}

pub fn cancel(api: web.Client, id: Str, number: Int) {
  _ = api.post_json<Round>("/festivals/{id}/rounds/{number}/cancel", "\{}")
}

// Waits up to a minute for the round to close itself.
pub fn wait_for_deadline(api: web.Client, id: Str, number: Int) -> Round {
  for _ in 0..120 {
    round = show(api, id, number)
    if round.status != "open" { return round }
    _ = tasks.sleep(500ms)
  }

  panic("the round didn't close at its deadline")
}

// `jobs` are those that the round was opened with.
pub fn check_closed(round: Round, jobs: [Job]) {
  if round.status != "closed" { panic("the round isn't closed") }
  names = (round.crews.flat_map(crew => crew.jobs) + round.uncovered).map(job => job.name)
  if names.sorted() != jobs.map(job => job.name).sorted() { panic("a job is lost or repeated") }
  if round.crews.sum(crew => crew.credit_after) != 0 { panic("the credits don't sum to zero") }
}
