// Runs the largest festival through the built server, over real sockets and files.
import exec
import json { Json }
import tasks
import web
import ./built_server { join, start, stop }

data Created is Json { id: Text }
data Crew is Json { name: Text, leader: Text?, people: Int, minutes: Int, training: List<Text> }
data Job is Json { name: Text, person_minutes: Int, training: List<Text> }
data NewRound is Json { jobs: List<Job>, closes_at: Moment? }
data CarryingRound is Json { jobs: List<Job>, carry_from: Int, drop: List<Text> }
data Report is Json { left: Map<Text, Int> }
data Ballot is Json { points: Map<Text, Int> }

data Named { name: Text }
data CrewResult { jobs: List<Named>, minutes: Int, credit_after: Int }
data Round is Json { status: Text, crews: List<CrewResult> = [], uncovered: List<Named> = [] }

data Corrected { credit_before: Int, credit_after: Int, correction: Int }
data SignedOff is Json { crews: List<Corrected>, leftovers: List<Job> }
data Standing { credit: Int }
data Festival is Json { crews: List<Standing> }
data Opened is Json { jobs: List<Job> }

const crew_count = 40
const job_count = 200
const shift = 480

fn longest_name(number: Int) -> Text { "🧹".repeat(77) + number.zero_pad(3) }

fn most_training() -> List<Text> { List.filled_by(20, number => number.zero_pad(40)) }

// There's nearly twice as much work as time, so the search for room often runs to its limit.
fn hardest_jobs() -> List<Job> {
  List.filled_by(job_count, at => Job {
    name: longest_name(at),
    person_minutes: 100 + at * 7_919 % 1_900,
    training: most_training(),
  })
}

fn add_crews(api: web.Client, festival: Str) {
  for at in 0..crew_count {
    leader: Text? = if at == 0 { "olga" } else { none }
    (name, training) = (longest_name(at), most_training())
    crew = Crew { name, leader, people: 2 + at % 9, minutes: shift, training }
    _ = api.post_json<Crew>("/festivals/{festival}/crews", json.encode(crew))
  }
}

fn open_and_vote(api: web.Client, festival: Str, number: Int, closes_at: Moment?) {
  jobs = hardest_jobs()
  ballot = Ballot { points: Map.of(jobs, job => (job.name, 1_000 / job_count)) }
  _ = api.post_json<Round>("/festivals/{festival}/rounds", json.encode(NewRound {
    jobs,
    closes_at,
  }))

  vote = web.Request { method: "PUT", body: :json(json.encode(ballot)) }
  _ = api.request("/festivals/{festival}/rounds/{number}/ballot", vote)
}

fn check_rules(round: Round) {
  if round.status != "closed" { panic("the round isn't closed") }
  names = (round.crews.flat_map(crew => crew.jobs) + round.uncovered).map(job => job.name)
  if names.sorted() != hardest_jobs().map(job => job.name) { panic("a job is lost or repeated") }
  if round.crews.any(crew => crew.minutes > shift) { panic("a crew is over its hours") }
  if round.crews.any(crew => crew.minutes < shift / 2) { panic("a crew is left half idle") }
  if round.crews.sum(crew => crew.credit_after) != 0 { panic("the credits don't sum to zero") }
}

// Every crew leaves its whole list, which undoes the closing and makes every job a leftover.
fn sign_off_undone(api: web.Client, festival: Str, number: Int) {
  totals = Map.of(hardest_jobs(), job => (job.name, job.person_minutes))
  for at, crew in api.get_json<Round>("/festivals/{festival}/rounds/{number}").crews {
    left = Map.of(crew.jobs, job => (job.name, totals.get(job.name) else panic("a job is unknown")))
    report = web.Request { method: "PUT", body: :json(json.encode(Report { left })) }
    _ = api.request("/festivals/{festival}/rounds/{number}/crews/{at + 1}/report", report)
  }

  signed = api.post_json<SignedOff>("/festivals/{festival}/rounds/{number}/sign-off", "\{}")
  if signed.leftovers != hardest_jobs() { panic("a leftover is lost") }
  if signed.crews.any(it => it.credit_after + it.correction != it.credit_before) {
    panic("a crew keeps credit for work that it didn't do")
  }
}

// With only round 1's sign-off taken back, the credits are those that it closed with.
fn take_back_first(api: web.Client, festival: Str, first: Round) {
  _ = api.request("/festivals/{festival}/rounds/1/sign-off", web.Request { method: "DELETE" })
  credits = api.get_json<Festival>("/festivals/{festival}").crews.map(crew => crew.credit)
  if credits != first.crews.map(crew => crew.credit_after) { panic("a correction isn't undone") }
}

// Round 1's leftovers are all absorbed by new jobs. Then that's canceled, and they're all dropped.
fn carry_twice(api: web.Client, festival: Str) {
  rounds: Url = "/festivals/{festival}/rounds"
  jobs = hardest_jobs()
  form = CarryingRound { jobs, carry_from: 1, drop: [] }
  doubled = jobs.map(job => Job { ..job, person_minutes: 2 * job.person_minutes })
  if api.post_json<Opened>(rounds, json.encode(form)).jobs != doubled { panic("work is lost") }

  _ = api.post_json<Round>("/festivals/{festival}/rounds/3/cancel", "\{}")
  dropping = CarryingRound { ..form, drop: jobs.map(job => job.name) }
  if api.post_json<Opened>(rounds, json.encode(dropping)).jobs != jobs { panic("work is kept") }
}

fn main() {
  var server = start()
  api = join("olga")
  festival = api.post_json<Created>("/festivals", `{"name":"Mudstock"}`).id
  add_crews(api, festival)

  open_and_vote(api, festival, 1, none)
  began = Clock.monotonic()
  first = api.post_json<Round>("/festivals/{festival}/rounds/1/close", "\{}")
  Console.print("closed the largest round in {Clock.monotonic() - began}")
  check_rules(first)

  // The outcome and the next deadline are really on the disk.
  open_and_vote(api, festival, 2, Clock.now() + 5s)
  _ = exec.stop(server, :kill, 0s)
  server = start()
  if api.get_json<Round>("/festivals/{festival}/rounds/1") != first { panic("the outcome is lost") }
  for _ in 0..120 {
    if api.get_json<Round>("/festivals/{festival}/rounds/2").status != "open" { break }
    _ = tasks.sleep(500ms)
  }

  check_rules(api.get_json<Round>("/festivals/{festival}/rounds/2"))
  for number in [1, 2] { sign_off_undone(api, festival, number) }
  take_back_first(api, festival, first)
  sign_off_undone(api, festival, 1)
  carry_twice(api, festival)
  _ = api.request("/festivals/{festival}", web.Request { method: "DELETE" })
  stop(server)
}
