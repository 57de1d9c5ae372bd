// The routes with which crews report what's left of their jobs, and the organizer signs that off.
import error
import json { Json }
import server/http { Request, Response, SignedIn }
import server/verbs { Verbs }
import ./access
import ./report { MinutesLeft, Report, read_left }
import ./round { Jobs, Outcome }
import ./round_view { round_view }
import ./sign_off { SignOff }
import ./state { database, State }

pub fn add_routes(edit router: http.Router<Text>) {
  router.write("POST /festivals/:id/rounds/:number/sign-off", sign_off_round)
  router.write("DELETE /festivals/:id/rounds/:number/sign-off", take_back_sign_off)

  // This has room for 200 of the longest names.
  router.with(http.Options { max_body: 256 << 10 }, group => {
    group.write("PUT /festivals/:id/rounds/:number/crews/:crew/report", report)
  })
}

data ReportForm is Json { left: Map<Text, MinutesLeft> }

// This replaces the crew's earlier report.
fn report(
  caller: SignedIn<Text>,
  request: Request,
  id: Str,
  number: Int,
  crew: Int,
  form: ReportForm,
) -> Response {
  database.write(request, caller, (state, tx) => {
    by_organizer = access.reports_as_organizer(state, tx.user_id, id, crew)
    (jobs, outcome) = round_to_sign_off(state, id, number)
    lists = outcome.division.lists
    if not 1 <= crew <= lists.size { fail error.not_found() }

    key = (id, number, crew - 1)
    if not by_organizer and state.reports.get(key)?.by_organizer == true {
      fail error.conflict("the organizer has reported for this crew", code: "overruled")
    }

    left = read_left(lists[crew - 1].jobs.map(job => jobs[job]), form.left) catch e {
      match e {
        :unknown_job => fail error.bad_request("the crew has no such job", code: "unknown_job")
        :too_much_left =>
          fail error.bad_request("that's more than the job's total", code: "too_much_left")
      }
    }

    state.reports.put(key, Report { left, by_organizer })
    http.empty(204)
  })
}

// Later rounds may have opened or closed, so this corrects the credits as they are now.
fn sign_off_round(caller: SignedIn<Text>, request: Request, id: Str, number: Int) -> Response {
  database.write(request, caller, (state, tx) => {
    var festival = access.festival_to_run(state, tx.user_id, id)
    (jobs, outcome) = round_to_sign_off(state, id, number)
    signed = SignOff(jobs, outcome, state.reports_on(id, number, outcome))
    festival.correct(signed.corrections)
    state.festivals.put(id, festival)
    state.sign_offs.insert((id, number), signed)
    http.json_of(200, round_view(state, id, number))
  })
}

// The reports stay, and may be replaced again.
fn take_back_sign_off(caller: SignedIn<Text>, request: Request, id: Str, number: Int) -> Response {
  database.write(request, caller, (state, tx) => {
    var festival = access.festival_to_run(state, tx.user_id, id)
    _ = closed_round(state, id, number)
    signed = state.sign_offs.get((id, number))
      else fail error.conflict("the round isn't signed off", code: "not_signed_off")

    // New reports would change leftovers that have been handed on, and so lose or double work.
    if state.carried_to(id, number) is some(holder) {
      fail error.conflict("round {holder} has taken its leftovers", code: "already_carried")
    }

    festival.correct(signed.reversal())
    state.festivals.put(id, festival)
    state.sign_offs.remove((id, number))
    http.json_of(200, round_view(state, id, number))
  })
}

// Fails unless the round is closed, and isn't signed off.
fn round_to_sign_off(state: State, id: Str, number: Int) -> (Jobs, Outcome) {
  closed = closed_round(state, id, number)
  if state.sign_offs.has((id, number)) {
    fail error.conflict("the round is signed off", code: "signed_off")
  }

  closed
}

fn closed_round(state: State, id: Str, number: Int) -> (Jobs, Outcome) {
  round = error.found(state.rounds.get((id, number)))
  :closed(outcome) =
    round.status else fail error.conflict("the round isn't closed", code: "not_closed")
  (round.jobs, outcome)
}
