// The routes with which the organizer signs off a round's reports, or takes that back.
import error
import server/http { Request, Response, SignedIn }
import server/verbs { Verbs }
import ./access
import ./find_round
import ./round_view { round_view }
import ./sign_off { SignOff }
import ./state { database }

pub fn add_routes(edit router: http.Router<Text>) {
  router.write("POST /festivals/:id/rounds/:number/sign-off", sign_off_round)
  router.write("DELETE /festivals/:id/rounds/:number/sign-off", take_back_sign_off)
}

// Later rounds may have opened or closed, so this corrects the credits as they are now.
fn sign_off_round(caller: SignedIn<Text>, request: Request, id: Str, number: Int) -> Response {
  database.write(request, caller, (state, tx) => {
    var festival = access.festival_to_run(state, tx.user_id, id)
    (jobs, outcome) = find_round.closed_but_not_signed_off(state, id, number)
    signed = SignOff(jobs, outcome, state.reports_on(id, number, outcome))
    festival.correct(signed.corrections)
    state.festivals.put(id, festival)
    state.sign_offs.insert((id, number), signed)
    http.json_of(200, round_view(state, id, number))
  })
}

// The reports stay, and may be replaced again.
fn take_back_sign_off(caller: SignedIn<Text>, request: Request, id: Str, number: Int) -> Response {
  database.write(request, caller, (state, tx) => {
    var festival = access.festival_to_run(state, tx.user_id, id)
    _ = find_round.closed(state, id, number)
    signed = state.sign_offs.get((id, number))
      else fail error.conflict("the round isn't signed off", code: "not_signed_off")

    // New reports would change leftovers that have been handed on, and so lose or double work.
    if state.carried_to(id, number) is some(holder) {
      fail error.conflict("round {holder} has taken its leftovers", code: "already_carried")
    }

    festival.correct(signed.reversal())
    state.festivals.put(id, festival)
    state.sign_offs.remove((id, number))
    http.json_of(200, round_view(state, id, number))
  })
}
