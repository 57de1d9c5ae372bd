// The routes with which an organizer sets up crews. Crews are numbered from 1.
import error
import json { Json }
import unicode
import server/http { Created, Reply, Request, Response, SignedIn }
import server/saved_state { Tx }
import server/verbs { Verbs }
import ./access
import ./festival { Festival, Leader, LedCrew }
import ./state { database }
import ./work { Crew, Name, People, ShiftMinutes, Trainings }

const max_crews = 40

pub fn add_routes(edit router: http.Router<Text>) {
  router.write("POST /festivals/:id/crews", add)
  router.write("PUT /festivals/:id/crews/:number", replace_crew)
}

// `leader` is the name that a member signed up with.
data CrewForm is Json {
  name: Name,
  leader: Text?,
  people: People,
  minutes: ShiftMinutes,
  training: Trainings = [],
}

pub data CrewView {
  number: Int,
  name: Text,
  leader: Text?,
  people: Int,
  minutes: Int,
  training: Trainings,
  credit: Int,
}

pub CrewView is Json { writes_null = true }

pub fn crew_view(festival: Festival, at: Size) -> CrewView {
  LedCrew { crew, leader } = festival.crews[at]
  Crew { name, people, minutes, training } = crew
  credit = festival.credits.by_crew[at]
  CrewView { number: at + 1, name, leader: leader?.name, people, minutes, training, credit }
}

fn add(caller: SignedIn<Text>, request: Request, id: Str, form: CrewForm) -> Response {
  database.write(request, caller, (state, tx) => {
    var festival = access.festival_to_run(state, tx.user_id, id)
    at = festival.crews.size
    if at >= max_crews {
      fail error.conflict("a festival has at most {max_crews} crews", code: "too_many_crews")
    }

    festival.add_crew(checked_crew(festival, at, form, tx))
    state.festivals.put(id, festival)
    Created(crew_view(festival, at)).respond()
  })
}

fn replace_crew(
  caller: SignedIn<Text>,
  request: Request,
  id: Str,
  number: Int,
  form: CrewForm,
) -> Response {
  database.write(request, caller, (state, tx) => {
    var festival = access.festival_to_run(state, tx.user_id, id)
    if not 1 <= number <= festival.crews.size { fail error.not_found() }

    at = number - 1
    festival.replace_crew(at, checked_crew(festival, at, form, tx))
    state.festivals.put(id, festival)
    http.json_of(200, crew_view(festival, at))
  })
}

// The crew that the form describes, if it may have position `at` among the festival's crews.
fn checked_crew(festival: Festival, at: Size, form: CrewForm, tx: Tx) -> LedCrew {
  var leader: Leader? = none
  if form.leader is some(name) {
    member = error.check_field("leader", tx.members.by_name(name), "isn't a member's name")
    leader = Leader { id: member.id, name: member.name }
  }

  for position, other in festival.crews {
    if position == at { continue }
    if unicode.name_key(other.crew.name) == unicode.name_key(form.name) {
      fail error.conflict("another crew has that name", code: "name_taken")
    }

    // Nobody gets two ballots.
    if leader is some(new) and other.is_led_by(new.id) {
      fail error.conflict("that member leads another crew", code: "already_leading")
    }
  }

  CrewForm { name, people, minutes, training, .. } = form
  LedCrew { crew: Crew { name, people, minutes, training }, leader }
}
