// Who may do what. Handlers get rows through these functions, and don't test the caller themselves.
import error
import server/http { SignedIn }
import server/private_rows { Private }
import ./ballot { Ballot }
import ./festival { Festival }
import ./state { State }

// To anyone who has no part in a festival, it doesn't exist.
pub fn festival_to_see(state: State, member: Str, id: Str) -> Festival {
  festival = error.found(state.festivals.get(id))
  if festival.organizer != member and festival.crew_led_by(member) is none {
    fail error.not_found()
  }

  festival
}

pub fn festival_to_run(state: State, member: Str, id: Str) -> Festival {
  festival = festival_to_see(state, member, id)
  if festival.organizer != member {
    fail error.forbidden("only the organizer can do that", code: "not_organizer")
  }

  festival
}

// Returns the position of the crew that this member leads.
pub fn crew_to_vote_for(state: State, member: Str, id: Str) -> Size {
  festival_to_see(state, member, id).crew_led_by(member)
    else fail error.forbidden("only a crew's leader has a ballot", code: "not_leader")
}

pub type Reporter = organizer | leader

// Fails unless the member may report for the crew with this number. An organizer who leads it too
// reports as the organizer.
pub fn admit_reporter(state: State, member: Str, id: Str, crew: Int) -> Reporter {
  festival = festival_to_see(state, member, id)
  if festival.organizer == member { return :organizer }
  if festival.crew_led_by(member) is some(at) and at + 1 == crew { return :leader }
  fail error.forbidden("only its leader or the organizer reports for a crew", code: "not_leader")
}

// Returns none if someone else cast the ballot, such as the crew's previous leader.
pub fn own_ballot(caller: SignedIn<Text>, sealed: Private<Ballot>) -> Ballot? {
  claim if result is not none { sealed.owner == caller.id }

  sealed.read(private_rows.read_as(caller.id))
}
