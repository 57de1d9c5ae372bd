// Finds a round that's at the stage that a request needs, or refuses the request.
import error
import ./round { Jobs, Outcome, Round }
import ./state { State }

pub fn still_open(state: State, id: Str, number: Int) -> Round {
  round = error.found(state.rounds.get((id, number)))
  if round.status is not :open { fail error.conflict("the round is over", code: "round_over") }
  round
}

pub fn closed(state: State, id: Str, number: Int) -> (Jobs, Outcome) {
  round = error.found(state.rounds.get((id, number)))
  :closed(outcome) =
    round.status else fail error.conflict("the round isn't closed", code: "not_closed")
  (round.jobs, outcome)
}

pub fn closed_but_not_signed_off(state: State, id: Str, number: Int) -> (Jobs, Outcome) {
  found = closed(state, id, number)
  if state.sign_offs.has((id, number)) {
    fail error.conflict("the round is signed off", code: "signed_off")
  }

  found
}
