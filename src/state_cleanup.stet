// Deletes a festival, or what a member leaves behind when their account is deleted.
part of state

pub fn State.remove_festival(edit self, id: Str) {
  // A new table won't compile until it's listed here.
  State { festivals: _, rounds: _, ballots: _, reports: _, sign_offs: _ } = self
  @festivals.remove(id)
  _ = @rounds.remove_range(:under(id))
  _ = @ballots.remove_range(:under(id))
  _ = @reports.remove_range(:under(id))
  _ = @sign_offs.remove_range(:under(id))
}

// Deletes a little of what a removed member leaves behind, or returns false if there's no more.
pub fn State.remove_part_of_member(edit self, member: Str) -> Bool {
  // No ballot goes but their own, and those of a festival that goes too.
  claim every key: CrewKey {
    identical(@ballots.row(key), (old @ballots).row(key))
      or (@ballots.row(key) is none
        and ((old @ballots).row(key)?.owner == member or @festivals.row(key.0) is none))
  }

  // It doesn't stop while they still organize a festival, lead a crew or have a ballot.
  claim if not result {
    (every id: Text {
      if @festivals.row(id) is some(festival) { not has_part_in(festival, member) }
    }) and every key: CrewKey { @ballots.row(key)?.owner != member }
  }

  // A new table won't compile until it's listed here.
  State { festivals: _, rounds: _, ballots: _, reports: _, sign_offs: _ } = self
  if @festivals.all_with_key(it => it.organizer, member).keys().first() is some(id) {
    @remove_festival(id)
  } else if @festivals.all_with_key(it => it.person, member).limit(1).keys().first() is some(id) {
    _ = @festivals.update(id, festival => festival.remove_leader(member))
  } else if @ballots.all_with_key(it => it.voter, member).limit(1).keys().first() is some(key) {
    @ballots.remove(key)
  } else {
    return false
  }

  true
}
