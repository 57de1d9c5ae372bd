// Runs the largest festival through the built server, over real sockets and files.
import exec
import json { Json }
import web
import ./built_server { join, start, stop }
import ./requests { Ballot, Crew, Job, NewRound, Round }

data Report is Json { left: Map<Text, Int> }
data Corrected { credit_before: Int, credit_after: Int, correction: Int }
data SignedOff is Json { crews: List<Corrected>, leftovers: List<Job> }
data Standing { credit: Int }
data Festival is Json { crews: List<Standing> }

const crew_count = 40
const job_count = 200
const shift = 480

fn longest_name(number: Int) -> Text { "🧹".repeat(77) + number.zero_pad(3) }

fn most_training() -> List<Text> { List.filled_by(20, number => number.zero_pad(40)) }

// There's nearly twice as much work as time, so the search for room often runs to its limit.
fn hardest_jobs() -> List<Job> {
  List.filled_by(job_count, at => Job {
    name: longest_name(at),
    person_minutes: 100 + at * 7_919 % 1_900,
    training: most_training(),
  })
}

fn add_crews(api: web.Client, festival: Str) {
  for at in 0..crew_count {
    leader: Text? = if at == 0 { "olga" } else { none }
    (name, training) = (longest_name(at), most_training())
    crew = Crew { name, leader, people: 2 + at % 9, minutes: shift, training }
    requests.add_crew(api, festival, crew)
  }
}

fn open_and_vote(api: web.Client, festival: Str, number: Int, closes_at: Moment?) {
  jobs = hardest_jobs()
  ballot = Ballot { points: Map.of(jobs, job => (job.name, 1_000 / job_count)) }
  _ = requests.open(api, festival, NewRound { jobs, closes_at })
  requests.vote(api, festival, number, ballot)
}

fn check_rules(round: Round) {
  requests.check_closed(round, hardest_jobs())
  if round.crews.any(crew => crew.minutes > shift) { panic("a crew is over its hours") }
  if round.crews.any(crew => crew.minutes < shift / 2) { panic("a crew is left half idle") }
}

// Every crew leaves its whole list, which undoes the closing and makes every job a leftover.
fn sign_off_undone(api: web.Client, festival: Str, number: Int) {
  totals = Map.of(hardest_jobs(), job => (job.name, job.person_minutes))
  for at, crew in requests.show(api, festival, number).crews {
    left = Map.of(crew.jobs, job => (job.name, totals.get(job.name) else panic("a job is unknown")))
    report = json.encode(Report { left })
    requests.put(api, "/festivals/{festival}/rounds/{number}/crews/{at + 1}/report", report)
  }

  signed = api.post_json<SignedOff>("/festivals/{festival}/rounds/{number}/sign-off", "\{}")
  if signed.leftovers != hardest_jobs() { panic("a leftover is lost") }
  if signed.crews.any(it => it.credit_after + it.correction != it.credit_before) {
    panic("a crew keeps credit for work that it didn't do")
  }
}

// With only round 1's sign-off taken back, the credits are those that it closed with.
fn take_back_first(api: web.Client, festival: Str, first: Round) {
  _ = api.request("/festivals/{festival}/rounds/1/sign-off", web.Request { method: "DELETE" })
  credits = api.get_json<Festival>("/festivals/{festival}").crews.map(crew => crew.credit)
  if credits != first.crews.map(crew => crew.credit_after) { panic("a correction isn't undone") }
}

// Round 1's leftovers are all absorbed by new jobs. Then that's canceled, and they're all dropped.
fn carry_twice(api: web.Client, festival: Str) {
  jobs = hardest_jobs()
  form = NewRound { jobs, carry_from: 1 }
  doubled = jobs.map(job => Job { ..job, person_minutes: 2 * job.person_minutes })
  if requests.open(api, festival, form).jobs != doubled { panic("work is lost") }

  requests.cancel(api, festival, 3)
  dropping = NewRound { ..form, drop: jobs.map(job => job.name) }
  if requests.open(api, festival, dropping).jobs != jobs { panic("work is kept") }
}

fn main() {
  var server = start()
  api = join("olga")
  festival = requests.new_festival(api)
  add_crews(api, festival)

  open_and_vote(api, festival, 1, none)
  began = Clock.monotonic()
  first = requests.close(api, festival, 1)
  Console.print("closed the largest round in {Clock.monotonic() - began}")
  check_rules(first)

  // The outcome and the next deadline are really on the disk.
  open_and_vote(api, festival, 2, Clock.now() + 5s)
  _ = exec.stop(server, :kill, 0s)
  server = start()
  if requests.show(api, festival, 1) != first { panic("the outcome is lost") }
  check_rules(requests.wait_for_deadline(api, festival, 2))

  for number in [1, 2] { sign_off_undone(api, festival, number) }
  take_back_first(api, festival, first)
  sign_off_undone(api, festival, 1)
  carry_twice(api, festival)
  _ = api.request("/festivals/{festival}", web.Request { method: "DELETE" })
  stop(server)
}
