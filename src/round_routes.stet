// The routes for a festival's rounds, which are numbered from 1.
import error
import json { Json }
import unicode
import server/http { Created, Reply, Request, Response, SignedIn }
import server/verbs { Verbs }
import ./access
import ./carry { Combined, combine, outgrows_everyone }
import ./closing { close_round }
import ./round { Carry, Jobs, Round }
import ./round_view { RoundView, round_view, status_name }
import ./state { database, State }
import ./work { Job }

const max_rounds = 60

pub fn add_routes(edit router: http.Router<Text>) {
  router.read("GET /festivals/:id/rounds", list)
  router.read("GET /festivals/:id/rounds/:number", show)
  router.write("POST /festivals/:id/rounds/:number/cancel", cancel)

  // This has room for 200 jobs with the longest names and the most training, and 200 names to drop.
  router.with(http.Options { max_body: 768 << 10 }, group => {
    group.write("POST /festivals/:id/rounds", open)
  })

  // The budget for trades in budget.stet is chosen to fit this.
  router.with(http.Options { cpu: 1s }, group => {
    group.write("POST /festivals/:id/rounds/:number/close", close)
  })
}

type NewJobs = List<Job> where it.size <= 200, "must have 1 to 200 items"

data NewRound is Json {
  jobs: NewJobs = [],
  closes_at: Moment?,
  carry_from: Int?,
  drop: List<Text> = [],
}

fn open(caller: SignedIn<Text>, request: Request, id: Str, new: NewRound) -> Response {
  if new.carry_from is none {
    _ = error.check_field("jobs", Jobs.of(new.jobs), "must have 1 to 200 items")
  }

  // A ballot gives its points by name.
  names = Set.of(new.jobs.map(job => unicode.name_key(job.name)))
  error.check(names.size == new.jobs.size, "two jobs have the same name", code: "repeated_job")

  drop = Set.of(new.drop).keys()
  database.write(request, caller, (state, tx) => {
    festival = access.festival_to_run(state, tx.user_id, id)
    latest = state.rounds.count_under(id)
    if latest >= max_rounds {
      fail error.conflict("a festival has at most {max_rounds} rounds", code: "too_many_rounds")
    }

    // A round starts from the credits that the one before it left.
    if latest > 0 {
      previous = state.rounds.get((id, latest)) else panic("rounds are numbered with no gaps")
      if previous.status is :open {
        fail error.conflict("round {latest} is still open", code: "round_open")
      }
    }

    leftovers = if new.carry_from is some(from) { free_leftovers(state, id, from) } else { [] }
    Combined { jobs, carried } = combine(leftovers, drop, new.jobs) catch e {
      match e {
        :unknown_job =>
          fail error.bad_request("only a leftover can be dropped", code: "unknown_job")
        :wrong_job_count =>
          fail error.bad_request("a round has 1 to 200 jobs, with those it carries")
        :too_much_work =>
          fail error.bad_request("a job has at most 1000000 person-minutes, with those it carries")
        :too_much_training =>
          fail error.bad_request("a job needs at most 20 trainings, with those it carries")
      }
    }

    carry = new.carry_from.map(from => Carry { from, drop, carried })
    round = Round { jobs, status: :open, closes_at: new.closes_at, carry }
    error.check(round.takes_ballots(tx.now), "closes_at has already passed", code: "past_deadline")

    crews = festival.crews.map(led => led.crew)
    for at, job in jobs {
      if outgrows_everyone(job, carried[at], crews) { fail too_long(job) }
    }

    state.rounds.insert((id, latest + 1), round)
    Created(round_view(state, id, latest + 1)).respond()
  })
}

// As a field, the job's name starts the message and stays out of the log.
fn too_long(job: Job) -> error.Error {
  refusal = error.conflict(
    "with its leftover it's too long for any crew, so rename it or drop the leftover",
    code: "too_long",
  )
  error.with_field(refusal, job.name)
}

// Fails unless the round is signed off, and no other holds its leftovers.
fn free_leftovers(state: State, id: Str, number: Int) -> List<Job> {
  if not state.rounds.has((id, number)) { fail error.not_found() }
  leftovers = state.leftovers_of(id, number)
    else fail error.conflict("round {number} isn't signed off", code: "not_signed_off")
  if state.carried_to(id, number) is some(holder) {
    fail error.conflict("round {holder} has taken those leftovers", code: "already_carried")
  }

  leftovers
}

data RoundSummary is Json { number: Int, status: Text }
data RoundList is Json { rounds: List<RoundSummary> }

fn list(caller: SignedIn<Text>, request: Request, id: Str) -> RoundList {
  database.read(request, state => {
    _ = access.festival_to_see(state, caller.id, id)
    rounds = state.rounds.all()
      .under(id)
      .to_list()
      .map((((_, number), round)) => { RoundSummary { number, status: status_name(round) } })

    RoundList { rounds }
  })
}

fn show(caller: SignedIn<Text>, request: Request, id: Str, number: Int) -> RoundView {
  database.read(request, state => {
    _ = access.festival_to_see(state, caller.id, id)
    round_view(state, id, number)
  })
}

fn close(caller: SignedIn<Text>, request: Request, id: Str, number: Int) -> Response {
  database.write(request, caller, (state, tx) => {
    _ = access.festival_to_run(state, tx.user_id, id)
    _ = open_round(state, id, number)
    close_round(edit state, id, number)
    http.json_of(200, round_view(state, id, number))
  })
}

// This is how to correct a list of jobs. The number isn't used again, so a ballot that's on its
// way can't land in the next round.
fn cancel(caller: SignedIn<Text>, request: Request, id: Str, number: Int) -> Response {
  database.write(request, caller, (state, tx) => {
    _ = access.festival_to_run(state, tx.user_id, id)
    round = Round { ..open_round(state, id, number), status: :canceled }
    state.rounds.put((id, number), round)
    http.json_of(200, round_view(state, id, number))
  })
}

fn open_round(state: State, id: Str, number: Int) -> Round {
  round = error.found(state.rounds.get((id, number)))
  if round.status is not :open { fail error.conflict("the round is over", code: "round_over") }
  round
}
