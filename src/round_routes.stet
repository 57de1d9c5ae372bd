// The routes for a festival's rounds, which are numbered from 1.
import json { Json }
import server/http { Created, Reply, Request, Response, SignedIn }
import server/verbs { Verbs }
import ./access
import ./closing { close_round }
import ./find_round
import ./opening { RoundForm, check_form, open_round }
import ./round { Round }
import ./round_view { RoundView, round_view, status_name }
import ./state { database }

pub fn add_routes(edit router: http.Router<Text>) {
  router.read("GET /festivals/:id/rounds", list)
  router.read("GET /festivals/:id/rounds/:number", show)
  router.write("POST /festivals/:id/rounds/:number/cancel", cancel)

  // This has room for 200 jobs with the longest names and the most training, and 200 names to drop.
  router.with(http.Options { max_body: 768 << 10 }, group => {
    group.write("POST /festivals/:id/rounds", open)
  })

  // The budget for trades in budget.stet is chosen to fit this.
  router.with(http.Options { cpu: 1s }, group => {
    group.write("POST /festivals/:id/rounds/:number/close", close)
  })
}

fn open(caller: SignedIn<Text>, request: Request, id: Str, take form: RoundForm) -> Response {
  new = check_form(form)
  database.write(request, caller, (state, tx) => {
    festival = access.festival_to_run(state, tx.user_id, id)
    number = open_round(edit state, id, festival, new, tx.now)
    Created(round_view(state, id, number)).respond()
  })
}

data RoundSummary is Json { number: Int, status: Text }
data RoundList is Json { rounds: List<RoundSummary> }

fn list(caller: SignedIn<Text>, request: Request, id: Str) -> RoundList {
  database.read(request, state => {
    _ = access.festival_to_see(state, caller.id, id)
    rounds = state.rounds.all()
      .under(id)
      .to_list()
      .map((((_, number), round)) => { RoundSummary { number, status: status_name(round) } })

    RoundList { rounds }
  })
}

fn show(caller: SignedIn<Text>, request: Request, id: Str, number: Int) -> RoundView {
  database.read(request, state => {
    _ = access.festival_to_see(state, caller.id, id)
    round_view(state, id, number)
  })
}

fn close(caller: SignedIn<Text>, request: Request, id: Str, number: Int) -> Response {
  database.write(request, caller, (state, tx) => {
    _ = access.festival_to_run(state, tx.user_id, id)
    _ = find_round.still_open(state, id, number)
    close_round(edit state, id, number)
    http.json_of(200, round_view(state, id, number))
  })
}

// This is how to correct a list of jobs. The number isn't used again, so a ballot that's on its
// way can't land in the next round.
fn cancel(caller: SignedIn<Text>, request: Request, id: Str, number: Int) -> Response {
  database.write(request, caller, (state, tx) => {
    _ = access.festival_to_run(state, tx.user_id, id)
    round = Round { ..find_round.still_open(state, id, number), status: :canceled }
    state.rounds.put((id, number), round)
    http.json_of(200, round_view(state, id, number))
  })
}
