// Who may do what. Handlers get rows through these functions, and don't test the caller themselves.
import error
import ./festival { Festival }
import ./state { State }

// To anyone who has no part in a festival, it doesn't exist.
pub fn festival_to_see(state: State, member: Str, id: Str) -> Festival {
  festival = error.found(state.festivals.get(id))
  if festival.organizer != member and festival.crew_led_by(member) is none {
    fail error.not_found()
  }

  festival
}

pub fn festival_to_run(state: State, member: Str, id: Str) -> Festival {
  festival = festival_to_see(state, member, id)
  if festival.organizer != member {
    fail error.forbidden("only the organizer can do that", code: "not_organizer")
  }

  festival
}
