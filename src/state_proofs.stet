// What `State.rules` proves of every change, with no check as the server runs.
part of state

// A festival's size is limited, so such a change always fits in the store's limit. Nothing limits
// how many festivals a member is named in.
spec fn changes_one_festival_at_most(before: State, after: State) -> Bool {
  every a: Text {
    every b: Text {
      a == b or is_untouched(before, after, a) or is_untouched(before, after, b)
    }
  }
}

spec fn is_untouched(before: State, after: State, id: Text) -> Bool {
  identical(after.festivals.row(id), before.festivals.row(id))
    and (every key: (Text, Int) {
      if key.0 == id {
        identical(after.rounds.row(key), before.rounds.row(key))
          and identical(after.sign_offs.row(key), before.sign_offs.row(key))
      }
    })
    and every key: CrewKey {
      if key.0 == id {
        identical(after.ballots.row(key), before.ballots.row(key))
          and identical(after.reports.row(key), before.reports.row(key))
      }
    }
}

// What's true of all the stored rounds. A new server starts that way, and every change keeps it so.

pub proof fn new_state_is_valid() {
  claim State {}.has_rounds_in_sequence() and State {}.has_sound_outcomes()
  claim State {}.carries_work_once() and State {}.carries_signed_off_work()
}

// A festival's rounds are numbered from 1 with no gaps, and all but the latest are over.
spec fn State.has_rounds_in_sequence(self) -> Bool {
  every id: Text {
    every number: Int {
      if @rounds.row((id, number)) is not none {
        number >= 1 and every earlier in 1..number {
          @rounds.row((id, earlier)) is some(round) and round.status is not :open
        }
      }
    }
  }
}

pub proof fn only_one_round_is_open(state: State, id: Text, a: Int, b: Int) {
  require state.has_rounds_in_sequence()
  require state.rounds.row((id, a))?.status is some(:open)
  require state.rounds.row((id, b))?.status is some(:open)
  claim a == b
}

spec fn State.has_sound_outcomes(self) -> Bool {
  every key: (Text, Int) {
    if @rounds.row(key) is some(round) and round.status is :closed(outcome) {
      outcome.is_sound(round.jobs)
    }
  }
}

// Of a festival's rounds that carry from the same one, all but one at most are canceled.
spec fn State.carries_work_once(self) -> Bool {
  every a: (Text, Int) {
    every b: (Text, Int) {
      if a.0 == b.0
          and a != b
          and @rounds.row(a) is some(first)
          and @rounds.row(b) is some(second)
          and first.carry is some(carry)
          and second.carry?.from == carry.from {
        first.status is :canceled or second.status is :canceled
      }
    }
  }
}

// A round whose leftovers another holds is signed off, so its reports can't change under that one.
spec fn State.carries_signed_off_work(self) -> Bool {
  every key: (Text, Int) {
    if @rounds.row(key) is some(round)
        and round.status is not :canceled
        and round.carry is some(carry) {
      @sign_offs.row((key.0, carry.from)) is not none
    }
  }
}
