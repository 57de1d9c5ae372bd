// These tests break each rule in `State.rules` on purpose. The routes never do, so nothing else
// would notice if a rule were weakened or removed.

// Olga organizes festival "f".
fn sample_state() -> State {
  var state = State {}
  state.festivals.insert("f", Festival { name: "Mudstock", organizer: "olga" })
  state
}

// Returns whether the rules let `user_id` make this edit to the sample.
fn is_allowed(user_id: Str, make_edit: fn(edit State)) -> Bool {
  before = sample_state()
  var after = copy before, tx = saved_state.fake_tx(user_id, Moment.epoch())
  make_edit(edit after)
  saved_state.run_rules(before, after, edit tx)
  tx.broken_rule is none
}

test "only its organizer sets up a festival" {
  expect is_allowed("olga", state => state.festivals.remove("f"))
  expect not is_allowed("ann", state => state.festivals.remove("f"))

  other = Festival { name: "Other", organizer: "olga" }
  expect is_allowed("olga", state => state.festivals.insert("g", other))
  expect not is_allowed("ann", state => state.festivals.insert("g", other))
}

test "a removed organizer's festivals are deleted, and nobody else's are" {
  var state = sample_state(), tx = saved_state.fake_tx("olga", Moment.epoch())
  state.festivals.insert("g", Festival { name: "Other", organizer: "ann" })
  state.remove_member(edit tx, "olga")
  expect state.festivals.all().keys() == ["g"]
}
