// The stored tables, and how to find things in them. state_rules.stet has the rules that every
// change has to pass.
part state_cleanup, state_proofs, state_rules

import unicode
import server/private_rows { Private }
import server/saved_state { Tx }
import server/store
import ./ballot { Ballot }
import ./festival { Festival, LedCrew }
import ./report { Report }
import ./round { Carry, Outcome, Round }
import ./sign_off { SignOff, leftovers }
import ./work { Job }

// `person` finds a festival by its organizer and by each of its leaders.
pub data FestivalIndexes { organizer: store.Index<Text>, person: store.Index<Text> }

pub FestivalIndexes is store.Indexes<Text, Festival> {
  fn add_keys(edit self, _id: Text, festival: Festival) {
    claim every id: Text {
      @organizer.has(id) == ((old @organizer).has(id) or id == festival.organizer)
    }

    claim every id: Text {
      @person.has(id) == ((old @person).has(id) or has_part_in(festival, id))
    }

    @organizer.add(festival.organizer)
    @person.add(festival.organizer)
    for crew in festival.crews {
      if crew.leader is some(leader) and leader.id != festival.organizer { @person.add(leader.id) }
    }
  }
}

// `source` finds a round by the earlier one whose leftovers it holds.
pub data RoundIndexes { closes: store.Due, source: store.Index<(Text, Int)> }

pub RoundIndexes is store.Indexes<(Text, Int), Round> {
  fn add_keys(edit self, key: (Text, Int), round: Round) {
    if round.status is :open { @closes.add(round.closes_at) }
    if round.holds_leftovers_of() is some(from) { @source.add_unique((key.0, from)) }
  }
}

// A crew in a round: the festival, the round's number and the crew's position.
pub type CrewKey = (Text, Int, Int)

pub data BallotIndexes { voter: store.Index<Text> }

pub BallotIndexes is store.Indexes<CrewKey, Private<Ballot>> {
  fn add_keys(edit self, _key: CrewKey, sealed: Private<Ballot>) { @voter.add(sealed.owner) }
}

pub type State {
  pub festivals: store.Table<Text, Festival, store.InMemory, FestivalIndexes> = store.Table(),

  // By festival and number.
  pub rounds: store.Table<(Text, Int), Round, store.InMemory, RoundIndexes> = store.Table(),

  // A ballot belongs to the member who cast it, so a crew's next leader can't read it.
  pub ballots: store.Table<CrewKey, Private<Ballot>, store.InMemory, BallotIndexes> = store.Table(),

  // A report is the crew's, so it outlasts its leader.
  pub reports: store.Table<CrewKey, Report> = store.Table(),

  // By festival and round. This is kept apart so that a round that's over never changes.
  pub sign_offs: store.Table<(Text, Int), SignOff> = store.Table(),
}

pub State is store.Tables

pub const database = saved_state.Database<State>.new()

// A crew's ballot, which counts only while the member who cast it leads the crew.
pub fn State.ballot_of(self, crew: LedCrew, key: CrewKey) -> Private<Ballot>? {
  claim if @ballots.row(key) is some(sealed) and crew.leader?.id == sealed.owner {
    identical(result, some(sealed))
  } else {
    result is none
  }

  sealed = try @ballots.get(key)
  if crew.is_led_by(sealed.owner) { sealed } else { none }
}

// A report, or none, for each crew that was in a closed round.
pub fn State.reports_on(self, id: Str, number: Int, outcome: Outcome) -> List<Report?> {
  claim result.size == outcome.crews.size
  claim every at, report in result { report == @reports.row((id, number, at)) }

  List.filled_by(outcome.crews.size, at => @reports.get((id, number, at)))
}

// Returns none unless the round is signed off.
pub fn State.leftovers_of(self, id: Str, number: Int) -> List<Job>? {
  if not @sign_offs.has((id, number)) { return none }
  round = try @rounds.get((id, number))
  :closed(outcome) = round.status else return none
  leftovers(round.jobs, outcome.division.lists, @reports_on(id, number, outcome))
}

// The number of the round that holds this one's leftovers.
pub fn State.carried_to(self, id: Str, number: Int) -> Int? {
  @rounds.all_with_key(it => it.source, (id, number)).keys().first()?.1
}

spec fn has_part_in(festival: Festival, member: Str) -> Bool {
  festival.organizer == member or any led in festival.crews { led.leader?.id == member }
}
