// These tests break each rule in `State.rules` on purpose. The routes never do, so nothing else
// would notice if a rule were weakened or removed.

import ./festival { Leader, LedCrew }
import ./work { Crew }

fn crew_of(leader: Str) -> LedCrew {
  crew = Crew { name: "{leader}'s", people: 2, minutes: 60 }
  LedCrew { crew, leader: Leader { id: leader, name: leader } }
}

// Olga organizes festival "f", where Ann and Bo lead crews.
fn sample_state() -> State {
  var state = State {}, festival = Festival("Mudstock", "olga")
  for leader in ["ann", "bo"] { festival.add_crew(crew_of(leader)) }
  state.festivals.insert("f", festival)
  state
}

fn edit_festival(edit state: State, make_edit: fn(edit Festival)) {
  expect state.festivals.update("f", make_edit)
}

// Returns whether the rules let `user_id` make this edit to the sample.
fn is_allowed(user_id: Str, make_edit: fn(edit State)) -> Bool {
  before = sample_state()
  var after = copy before, tx = saved_state.fake_tx(user_id, Moment.epoch())
  make_edit(edit after)
  saved_state.run_rules(before, after, edit tx)
  tx.broken_rule is none
}

test "only its organizer sets up a festival" {
  expect is_allowed("olga", state => state.festivals.remove("f"))
  expect not is_allowed("ann", state => state.festivals.remove("f"))

  other = Festival("Other", "olga")
  expect is_allowed("olga", state => state.festivals.insert("g", other))
  expect not is_allowed("ann", state => state.festivals.insert("g", other))
}

test "a leader may leave, but can't change a crew" {
  expect is_allowed("ann", state => edit_festival(edit state, it => it.remove_leader("ann")))
  expect not is_allowed("bo", state => edit_festival(edit state, it => it.remove_leader("ann")))
  expect not is_allowed("ann", state => edit_festival(edit state, it => it.add_crew(crew_of("cy"))))
  expect is_allowed("olga", state => edit_festival(edit state, it => it.add_crew(crew_of("cy"))))
}

test "a removed organizer's festivals are deleted, and nobody else's are" {
  var state = sample_state(), tx = saved_state.fake_tx("olga", Moment.epoch())
  state.festivals.insert("g", Festival("Other", "ann"))
  state.remove_member(edit tx, "olga")
  expect state.festivals.all().keys() == ["g"]
}
