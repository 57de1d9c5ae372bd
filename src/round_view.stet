// What everyone at a festival may see of a round.
import error
import json { Json }
import ./round { Round }
import ./state { State }
import ./work { Job }

// `voted` has the numbers of the crews whose ballots are in, while the round is open.
pub data RoundView is Json { number: Int, status: Text, jobs: List<Job>, voted: List<Int>? = none }

pub fn round_view(state: State, id: Str, number: Int) -> RoundView {
  round = error.found(state.rounds.get((id, number)))
  var view = RoundView { number, status: status_name(round), jobs: round.jobs }
  if round.status is :open { view.voted = crews_that_voted(state, id, number) }
  view
}

fn crews_that_voted(state: State, id: Str, number: Int) -> List<Int> {
  festival = state.festivals.get(id) else panic("a round's festival is there")
  var numbers = List<Int>()
  for at, crew in festival.crews {
    sealed = state.ballots.get((id, number, at)) else continue
    if crew.is_led_by(sealed.owner) { numbers.push(at + 1) }
  }

  numbers
}

pub fn status_name(round: Round) -> Text {
  match round.status {
    :open => "open"
    :canceled => "canceled"
  }
}
