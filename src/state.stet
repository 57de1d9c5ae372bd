// The stored data, and the rules that every change to it has to pass.
import server/saved_state { Tx }
import server/store
import ./festival { Festival }

pub data FestivalIndexes { organizer: store.Index<Text> }

pub FestivalIndexes is store.Indexes<Text, Festival> {
  fn add_keys(edit self, _id: Text, festival: Festival) { @organizer.add(festival.organizer) }
}

pub type State {
  pub festivals: store.Table<Text, Festival, store.InMemory, FestivalIndexes> = store.Table(),
}

pub State is store.Tables

pub const database = saved_state.Database<State>.new()

pub fn State.remove_festival(edit self, id: Str) {
  State { festivals: _ } = self  // A new table won't compile until it's listed here.
  @festivals.remove(id)
}

// Deletes what a removed member leaves behind. The library calls it as that member.
pub fn State.remove_member(edit self, edit tx: Tx, _member_id: Str) {
  State { festivals: _ } = self  // A new table won't compile until it's listed here.
  for id in @festivals.all_with_key(it => it.organizer, tx.user_id).keys() { @remove_festival(id) }
}

pub State is saved_state.Stored {
  keeps_members = true

  // This runs after every change, whichever route or job made it. If a rule is broken, nothing is
  // saved.
  fn rules(before: State, after: State, edit tx: Tx) {
    State { festivals } = after  // A new table won't compile until it's listed here.

    by_organizer = festivals.all_old_rows(before.festivals, row => row.organizer == tx.user_id)
      and festivals.all_new_values(before.festivals, row => row.organizer, id => id == tx.user_id)
    tx.guard_rule("only its organizer sets up a festival", by_organizer)

    within_quota = festivals.all_new_values(
      before.festivals,
      row => row.organizer,
      id => festivals.count_by(it => it.organizer, id) <= 10,
    )
    tx.guard_rule(
      "a member organizes at most 10 festivals",
      within_quota,
      message: "You already organize 10 festivals.",
    )
  }
}
