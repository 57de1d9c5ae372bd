// The routes for a festival's rounds, which are numbered from 1.
import error
import json { Json }
import unicode
import server/http { Created, Reply, Request, Response, SignedIn }
import server/verbs { Verbs }
import ./access
import ./closing { close_round }
import ./round { Jobs, Round }
import ./round_view { RoundView, round_view, status_name }
import ./state { database, State }

const max_rounds = 60

pub fn add_routes(edit router: http.Router<Text>) {
  router.read("GET /festivals/:id/rounds", list)
  router.read("GET /festivals/:id/rounds/:number", show)
  router.write("POST /festivals/:id/rounds/:number/cancel", cancel)

  // This has room for 200 jobs with the longest names and the most training.
  router.with(http.Options { max_body: 512 << 10 }, group => {
    group.write("POST /festivals/:id/rounds", open)
  })

  // The hardest rounds take about a tenth of this to divide.
  router.with(http.Options { cpu: 1s }, group => {
    group.write("POST /festivals/:id/rounds/:number/close", close)
  })
}

data NewRound is Json { jobs: Jobs, closes_at: Moment? }

fn open(caller: SignedIn<Text>, request: Request, id: Str, new: NewRound) -> Response {
  // A ballot gives its points by name.
  names = Set.of(new.jobs.map(job => unicode.name_key(job.name)))
  error.check(names.size == new.jobs.size, "two jobs have the same name", code: "repeated_job")

  database.write(request, caller, (state, tx) => {
    _ = access.festival_to_run(state, tx.user_id, id)
    latest = state.rounds.count_under(id)
    if latest >= max_rounds {
      fail error.conflict("a festival has at most {max_rounds} rounds", code: "too_many_rounds")
    }

    // A round starts from the credits that the one before it left.
    if latest > 0 {
      previous = state.rounds.get((id, latest)) else panic("rounds are numbered with no gaps")
      if previous.status is :open {
        fail error.conflict("round {latest} is still open", code: "round_open")
      }
    }

    round = Round { jobs: new.jobs, status: :open, closes_at: new.closes_at }
    error.check(round.takes_ballots(tx.now), "closes_at has already passed", code: "past_deadline")
    state.rounds.insert((id, latest + 1), round)
    Created(round_view(state, id, latest + 1)).respond()
  })
}

data RoundSummary is Json { number: Int, status: Text }
data RoundList is Json { rounds: List<RoundSummary> }

fn list(caller: SignedIn<Text>, request: Request, id: Str) -> RoundList {
  database.read(request, state => {
    _ = access.festival_to_see(state, caller.id, id)
    rounds = state.rounds.all()
      .under(id)
      .to_list()
      .map((((_, number), round)) => { RoundSummary { number, status: status_name(round) } })

    RoundList { rounds }
  })
}

fn show(caller: SignedIn<Text>, request: Request, id: Str, number: Int) -> RoundView {
  database.read(request, state => {
    _ = access.festival_to_see(state, caller.id, id)
    round_view(state, id, number)
  })
}

fn close(caller: SignedIn<Text>, request: Request, id: Str, number: Int) -> Response {
  database.write(request, caller, (state, tx) => {
    _ = access.festival_to_run(state, tx.user_id, id)
    _ = open_round(state, id, number)
    close_round(edit state, id, number)
    http.json_of(200, round_view(state, id, number))
  })
}

// This is how to correct a list of jobs. The number isn't used again, so a ballot that's on its
// way can't land in the next round.
fn cancel(caller: SignedIn<Text>, request: Request, id: Str, number: Int) -> Response {
  database.write(request, caller, (state, tx) => {
    _ = access.festival_to_run(state, tx.user_id, id)
    round = Round { ..open_round(state, id, number), status: :canceled }
    state.rounds.put((id, number), round)
    http.json_of(200, round_view(state, id, number))
  })
}

fn open_round(state: State, id: Str, number: Int) -> Round {
  round = error.found(state.rounds.get((id, number)))
  if round.status is not :open { fail error.conflict("the round is over", code: "round_over") }
  round
}
