// The rules that every change to the stored data has to pass, each with its check. A route makes
// its own checks and never calls these, so that one mistake can't be in both.
part of state

pub State is saved_state.Stored {
  keeps_members = true

  // This runs after every change, whichever route or job made it. If a rule is broken, nothing is
  // saved. Each rule's `proved require` also has the prover show that none of them can break it.
  fn rules(before: State, after: State, edit tx: Tx) {
    // A new table won't compile until it's listed here.
    State { festivals: _, rounds: _, ballots: _, reports: _, sign_offs: _ } = after

    organizer_sets_up(before, after, edit tx)
    organizer_runs_rounds(before, after, edit tx)
    rounds_are_fixed(before, after, edit tx)
    rounds_open_in_turn(before, after, edit tx)

    work_is_carried_exactly(before, after, edit tx)
    needs_are_carried(before, after, edit tx)
    absorbing_stays_within_reach(before, after, edit tx)

    leaders_vote_in_time(before, after, edit tx)
    leaders_or_organizer_report(before, after, edit tx)
    sign_off_freezes_reports(before, after, edit tx)
    organizer_signs_off(before, after, edit tx)
    organizer_takes_back(before, after, edit tx)

    corrections_move_credits(before, after, edit tx)
    credits_are_earned(before, after, edit tx)
    closing_settles_credits(before, after, edit tx)

    festivals_are_within_quota(before, after, edit tx)

    // These are proved for every route and job, and cost nothing as the server runs.
    if not tx.skips_proof {
      proved require if before.has_rounds_in_sequence() { after.has_rounds_in_sequence() }
      proved require if before.has_sound_outcomes() { after.has_sound_outcomes() }
      proved require if before.carries_work_once() { after.carries_work_once() }
      proved require if before.carries_signed_off_work() { after.carries_signed_off_work() }
      proved require changes_one_festival_at_most(before, after)
    }
  }
}

// Festivals and their rounds.

inline fn organizer_sets_up(before: State, after: State, edit tx: Tx) {
  kept = tx.keeps_rule(
    "only its organizer sets up a festival, though a leader may leave",
    after.festivals.all_changes(
      before.festivals,
      (_, was, now) => may_change(tx.user_id, was, now),
    ),
  )

  proved require kept
}

fn may_change(member: Str, before: Festival?, after: Festival?) -> Bool {
  if before is some(was) and after is some(now) and was.organizer != member {
    return has_left(member, was, now)
  }

  (before is none or before?.organizer == member) and (after is none or after?.organizer == member)
}

// Whether all that has changed is that the member no longer leads a crew.
fn has_left(member: Str, was: Festival, now: Festival) -> Bool {
  now.name == was.name
    and now.organizer == was.organizer
    and now.credits == was.credits
    and now.crews.size == was.crews.size
    and every at, led in was.crews {
      now.crews[at].crew == led.crew
        and now.crews[at].leader == if led.leader?.id == member { none } else { led.leader }
    }
}

inline fn organizer_runs_rounds(before: State, after: State, edit tx: Tx) {
  kept = tx.keeps_rule(
    "only the organizer runs a round, which lasts as its festival does",
    after.rounds.all_changes(before.rounds, ((id, _), _, now) => {
      if now is none {
        not after.festivals.has(id)
      } else {
        after.festivals.get(id)?.organizer == tx.user_id
      }
    }),
  )

  proved require kept
}

inline fn rounds_are_fixed(before: State, after: State, edit tx: Tx) {
  kept = tx.keeps_rule(
    "a round's jobs are fixed, and once it's over it never changes",
    after.rounds.all_changes(before.rounds, (_, was, now) => match (was, now) {
      (none, some(opened)) => opened.status is :open
      (some(earlier), some(later)) => earlier.status is :open
        and later.jobs == earlier.jobs
        and later.closes_at == earlier.closes_at
        and later.carry == earlier.carry
      (_, none) => true
    }),
  )

  proved require kept
}

// Since a round that's over stays over, this leaves only the latest one open.
inline fn rounds_open_in_turn(before: State, after: State, edit tx: Tx) {
  kept = tx.keeps_rule(
    "a round opens only once the one before it is over",
    after.rounds.all_changes(before.rounds, ((id, number), was, _) => {
      was is not none or number == 1 or follows_a_finished_round(after, id, number)
    }),
  )

  proved require kept
}

fn follows_a_finished_round(state: State, id: Str, number: Int) -> Bool {
  number > 1 and state.rounds.get((id, number - 1)) is some(earlier) and earlier.status is not :open
}

// Carrying.

// Tests each round that has just opened with another's leftovers. The test is given the earlier
// state and the festival's id.
fn all_new_carries(
  before: State,
  after: State,
  is_allowed: fn(State, Str, [Job], Carry) -> Bool,
) -> Bool {
  after.rounds.all_changes(before.rounds, ((id, _), was, now) => {
    (none, some(opened)) = (was, now) else return true
    carry = opened.carry else return true
    is_allowed(before, id, opened.jobs, carry)
  })
}

inline fn work_is_carried_exactly(before: State, after: State, edit tx: Tx) {
  kept = tx.keeps_rule(
    "a round inherits exactly the signed-off leftovers that it doesn't drop",
    all_new_carries(before, after, inherits_exactly),
  )

  proved require kept
}

// Whether the jobs have all of the leftovers' person-minutes, but for those that are dropped.
fn inherits_exactly(before: State, id: Str, jobs: [Job], carry: Carry) -> Bool {
  left = before.leftovers_of(id, carry.from) else return false
  carry.carried.size == jobs.size
    and (every at, job in jobs { carry.carried[at] <= job.person_minutes })
    and carry.carried.sum()
      == left.sum(job => if carry.drop.has(job.name) { 0 } else { job.person_minutes })
}

inline fn needs_are_carried(before: State, after: State, edit tx: Tx) {
  kept = tx.keeps_rule(
    "a job that takes over a leftover needs at least its people and its training",
    all_new_carries(before, after, inherits_needs),
  )

  proved require kept
}

fn inherits_needs(before: State, id: Str, jobs: [Job], carry: Carry) -> Bool {
  left = before.leftovers_of(id, carry.from) else return false
  keeps_needs(left, carry.drop, jobs)
}

// Whether each leftover that isn't dropped went to a job of its name, which needs all that it did.
// It's public for a claim of `combine`'s, whose code mustn't call it.
pub fn keeps_needs(leftovers: [Job], drop: [Text], jobs: [Job]) -> Bool {
  claim result == every left in leftovers {
    drop.has(left.name) or any job in jobs {
      unicode.name_key(job.name) == unicode.name_key(left.name) and job.needs_at_least(left)
    }
  }

  keys = jobs.map(job => unicode.name_key(job.name))
  for left in leftovers {
    if drop.has(left.name) { continue }
    key = unicode.name_key(left.name)
    is_kept = any at, job in jobs { keys[at] == key and job.needs_at_least(left) }
    if not is_kept { return false }
  }

  true
}

inline fn absorbing_stays_within_reach(before: State, after: State, edit tx: Tx) {
  kept = tx.keeps_rule(
    "absorbing a leftover doesn't make a job too long for every crew",
    all_new_carries(before, after, stays_within_reach),
  )

  proved require kept
}

// Whether each job that some crew would have the time for, but for the person-minutes that it
// inherits, is still one that some crew has the time for.
fn stays_within_reach(before: State, id: Str, jobs: [Job], carry: Carry) -> Bool {
  festival = before.festivals.get(id) else return false
  carry.carried.size == jobs.size and every at, job in jobs {
    own = job.person_minutes - carry.carried[at]
    own <= 0
      or has_time_for(festival, job, job.person_minutes)
      or not has_time_for(festival, job, own)
  }
}

// Whether some crew that's qualified for the job could do this much of it.
fn has_time_for(festival: Festival, job: Job, person_minutes: Int) -> Bool {
  festival.crews.any(led => {
    led.crew.is_qualified_for(job) and person_minutes <= led.crew.people * led.crew.minutes
  })
}

// Ballots, reports and sign-offs.

inline fn leaders_vote_in_time(before: State, after: State, edit tx: Tx) {
  kept = tx.keeps_rule(
    "only a crew's leader casts its ballot, while the round is open",
    after.ballots.all_changes(before.ballots, ((id, number, crew), was, now) => match now {
      some(sealed) => sealed.owner == tx.user_id
        and after.festivals.get(id)?.crew_led_by(tx.user_id) == some(crew)
        and before.rounds.get((id, number)) is some(round)
        and round.takes_ballots(tx.now)
      none => was?.owner == tx.user_id or not after.festivals.has(id)
    }),
  )

  proved require kept
}

inline fn leaders_or_organizer_report(before: State, after: State, edit tx: Tx) {
  kept = tx.keeps_rule(
    "only the organizer, or a leader who isn't overruled, reports on a crew's list",
    after.reports.all_changes(before.reports, ((id, number, crew), was, now) => {
      report = now else return not after.festivals.has(id)
      after.festivals.get(id) is some(festival)
        and may_report(tx.user_id, festival, crew, was, report)
        and before.rounds.get((id, number)) is some(round)
        and fits_list(report, round, crew)
    }),
  )

  proved require kept
}

fn may_report(member: Str, festival: Festival, crew: Int, was: Report?, now: Report) -> Bool {
  if festival.organizer == member { return now.by_organizer }
  festival.crew_led_by(member) == some(crew) and not now.by_organizer and was?.by_organizer != true
}

// Whether the round is closed, and the report leaves at most the whole of each job on that list.
fn fits_list(report: Report, round: Round, crew: Int) -> Bool {
  :closed(outcome) = round.status else return false
  list = outcome.division.lists.get(crew) else return false
  report.left.size == list.jobs.size
    and every nth, job in list.jobs { report.left[nth] <= round.jobs[job].person_minutes }
}

inline fn sign_off_freezes_reports(before: State, after: State, edit tx: Tx) {
  kept = tx.keeps_rule(
    "a sign-off freezes the round's reports",
    after.reports.all_changes(before.reports, ((id, number, _), _, _) => {
      not after.sign_offs.has((id, number))
        and not (before.sign_offs.has((id, number)) and after.festivals.has(id))
    }),
  )

  proved require kept
}

inline fn organizer_signs_off(before: State, after: State, edit tx: Tx) {
  kept = tx.keeps_rule(
    "only the organizer signs off a closed round that isn't signed off, and by its reports",
    after.sign_offs.all_changes(before.sign_offs, ((id, number), was, now) => {
      signed = now else return true
      was is none
        and after.festivals.get(id)?.organizer == tx.user_id
        and before.rounds.get((id, number)) is some(round)
        and round.status is :closed(outcome)
        and signed == SignOff(round.jobs, outcome, before.reports_on(id, number, outcome))
    }),
  )

  proved require kept
}

inline fn organizer_takes_back(before: State, after: State, edit tx: Tx) {
  kept = tx.keeps_rule(
    "only the organizer takes back a sign-off, and not while a round holds its leftovers",
    after.sign_offs.all_changes(before.sign_offs, ((id, number), _, now) => {
      if now is not none or not after.festivals.has(id) { return true }
      after.festivals.get(id)?.organizer == tx.user_id and after.carried_to(id, number) is none
    }),
  )

  proved require kept
}

// Credits.

// The change closes no round and touches no other sign-off, or one movement of the credits could
// pass for two.
inline fn corrections_move_credits(before: State, after: State, edit tx: Tx) {
  kept = tx.keeps_rule(
    "a sign-off moves the credits by its corrections, and taking it back undoes that",
    after.sign_offs.all_changes(before.sign_offs, ((id, number), was, now) => {
      if now is none and not after.festivals.has(id) { return true }
      (from, to) = (before.festivals.get(id), after.festivals.get(id))
      is_moved = match (was, now) {
        (_, some(signed)) => is_corrected(signed, from, to)
        (some(signed), none) => is_corrected(signed, to, from)  // It's a sign-off in reverse.
        (none, none) => true
      }

      is_moved
        and not closes_a_round(before, after, id)
        and after.sign_offs.all_changes(before.sign_offs, ((_, other), _, _) => other == number)
    }),
  )

  proved require kept
}

// Whether each crew's credit has moved by its correction, and that of any later crew hasn't moved.
fn is_corrected(signed: SignOff, before: Festival?, after: Festival?) -> Bool {
  (some(was), some(now)) = (before, after) else return false
  signed.corrections.size <= was.crews.size
    and now.crews.size == was.crews.size
    and every at, credit in was.credits.by_crew {
      now.credits.by_crew[at] == credit + (signed.corrections.get(at) else 0)
    }
}

inline fn credits_are_earned(before: State, after: State, edit tx: Tx) {
  kept = tx.keeps_rule(
    "credits only move when a round closes, or a sign-off is made or taken back",
    after.festivals.all_changes(before.festivals, (id, was, now) => {
      keeps_credits(was, now)
        or closes_a_round(before, after, id)
        or changes_a_sign_off(before, after, id)
    }),
  )

  proved require kept
}

// Whether each crew is still there with the credit that it had, and any new one has none.
fn keeps_credits(before: Festival?, after: Festival?) -> Bool {
  now = after else return true
  was = before else return now.credits.by_crew.all(credit => credit == 0)
  was.crews.size <= now.crews.size
    and every at, credit in now.credits.by_crew { credit == (was.credits.by_crew.get(at) else 0) }
}

fn closes_a_round(before: State, after: State, festival_id: Str) -> Bool {
  closes_none = after.rounds.all_changes(before.rounds, ((id, _), _, now) => {
    id != festival_id or now?.status is not some(:closed(_))
  })

  not closes_none
}

fn changes_a_sign_off(before: State, after: State, festival_id: Str) -> Bool {
  not after.sign_offs.all_changes(before.sign_offs, ((id, _), _, _) => id != festival_id)
}

inline fn closing_settles_credits(before: State, after: State, edit tx: Tx) {
  kept = tx.keeps_rule(
    "closing settles the credits by the dread that it publishes",
    after.rounds.all_changes(before.rounds, ((id, _), _, now) => {
      some(:closed(outcome)) = now?.status else return true
      is_recorded(outcome, before.festivals.get(id), after.festivals.get(id))
        and outcome.is_settled()
    }),
  )

  proved require kept
}

// Whether an outcome has the festival's crews, and their credits before and after the change.
fn is_recorded(outcome: Outcome, before: Festival?, after: Festival?) -> Bool {
  (some(was), some(now)) = (before, after) else return false
  outcome.crews.size == was.crews.size
    and outcome.crews.size == now.crews.size
    and every at, record in outcome.crews {
      record.crew == was.crews[at].crew
        and record.credit_before == was.credits.by_crew[at]
        and record.credit_after == now.credits.by_crew[at]
    }
}

// The quota.

// No route checks this itself, so it isn't proved, and breaking it is an ordinary refusal.
fn festivals_are_within_quota(before: State, after: State, edit tx: Tx) {
  within_quota = after.festivals.all_new_values(
    before.festivals,
    row => row.organizer,
    id => after.festivals.count_by(it => it.organizer, id) <= 10,
  )

  tx.guard_rule(
    "a member organizes at most 10 festivals",
    within_quota,
    message: "You already organize 10 festivals.",
  )
}
