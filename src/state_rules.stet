// The rules that every change to the stored data has to pass.
part of state

fn may_change(member: Str, before: Festival?, after: Festival?) -> Bool {
  if before is some(was) and after is some(now) and was.organizer != member {
    return has_left(member, was, now)
  }

  (before is none or before?.organizer == member) and (after is none or after?.organizer == member)
}

// Whether all that has changed is that the member no longer leads a crew.
fn has_left(member: Str, was: Festival, now: Festival) -> Bool {
  now.name == was.name
    and now.organizer == was.organizer
    and now.credits == was.credits
    and now.crews.size == was.crews.size
    and every at, led in was.crews {
      now.crews[at].crew == led.crew
        and now.crews[at].leader == if led.leader?.id == member { none } else { led.leader }
    }
}

// Whether each crew is still there with the credit that it had, and any new one has none.
fn keeps_credits(before: Festival?, after: Festival?) -> Bool {
  now = after else return true
  was = before else return now.credits.by_crew.all(credit => credit == 0)
  was.crews.size <= now.crews.size
    and every at, credit in now.credits.by_crew { credit == (was.credits.by_crew.get(at) else 0) }
}

fn follows_a_finished_round(state: State, id: Str, number: Int) -> Bool {
  number > 1 and state.rounds.get((id, number - 1)) is some(earlier) and earlier.status is not :open
}

fn closes_a_round(before: State, after: State, festival_id: Str) -> Bool {
  closes_none = after.rounds.all_changes(before.rounds, ((id, _), _, now) => {
    id != festival_id or now?.status is not some(:closed(_))
  })

  not closes_none
}

fn changes_a_sign_off(before: State, after: State, festival_id: Str) -> Bool {
  not after.sign_offs.all_changes(before.sign_offs, ((id, _), _, _) => id != festival_id)
}

// Whether each crew's credit has moved by its correction, and that of any later crew hasn't moved.
fn is_corrected(signed: SignOff, before: Festival?, after: Festival?) -> Bool {
  (some(was), some(now)) = (before, after) else return false
  signed.corrections.size <= was.crews.size
    and now.crews.size == was.crews.size
    and every at, credit in was.credits.by_crew {
      now.credits.by_crew[at] == credit + (signed.corrections.get(at) else 0)
    }
}

// Whether an outcome has the festival's crews, and their credits before and after the change.
fn is_recorded(outcome: Outcome, before: Festival?, after: Festival?) -> Bool {
  (some(was), some(now)) = (before, after) else return false
  outcome.crews.size == was.crews.size
    and outcome.crews.size == now.crews.size
    and every at, record in outcome.crews {
      record.crew == was.crews[at].crew
        and record.credit_before == was.credits.by_crew[at]
        and record.credit_after == now.credits.by_crew[at]
    }
}

fn may_report(member: Str, festival: Festival, crew: Int, was: Report?, now: Report) -> Bool {
  if festival.organizer == member { return now.by_organizer }
  festival.crew_led_by(member) == some(crew) and not now.by_organizer and was?.by_organizer != true
}

// Whether the round is closed, and the report leaves at most the whole of each job on that list.
fn fits_list(report: Report, round: Round, crew: Int) -> Bool {
  :closed(outcome) = round.status else return false
  list = outcome.division.lists.get(crew) else return false
  report.left.size == list.jobs.size
    and every nth, job in list.jobs { report.left[nth] <= round.jobs[job].person_minutes }
}

// Whether a round that carries leftovers has all of their person-minutes, but for those it drops.
fn inherits_exactly(round: Round, before: State, id: Str) -> Bool {
  carry = round.carry else return true
  left = before.leftovers_of(id, carry.from) else return false
  carry.carried.size == round.jobs.size
    and (every at, job in round.jobs { carry.carried[at] <= job.person_minutes })
    and carry.carried.sum()
      == left.sum(job => if carry.drop.has(job.name) { 0 } else { job.person_minutes })
}

// Whether each leftover that a round doesn't drop went to a job of its name, which needs all that
// it did.
fn inherits_needs(round: Round, before: State, id: Str) -> Bool {
  carry = round.carry else return true
  left = before.leftovers_of(id, carry.from) else return false
  keeps_needs(left, carry.drop, round.jobs)
}

// Whether each job that some crew would have the time for, but for the person-minutes that it
// inherits, is still one that some crew has the time for.
fn stays_within_reach(round: Round, before: State, id: Str) -> Bool {
  carry = round.carry else return true
  festival = before.festivals.get(id) else return false
  carry.carried.size == round.jobs.size and every at, job in round.jobs {
    own = job.person_minutes - carry.carried[at]
    own <= 0
      or has_time_for(festival, job, job.person_minutes)
      or not has_time_for(festival, job, own)
  }
}

// Whether some crew that's qualified for the job could do this much of it.
fn has_time_for(festival: Festival, job: Job, person_minutes: Int) -> Bool {
  festival.crews.any(led => {
    led.crew.is_qualified_for(job) and person_minutes <= led.crew.people * led.crew.minutes
  })
}

pub State is saved_state.Stored {
  keeps_members = true

  // This runs after every change, whichever route or job made it. If a rule is broken, nothing is
  // saved. Each `proved require` also has the prover show that none of them can break it.
  fn rules(before: State, after: State, edit tx: Tx) {
    // A new table won't compile until it's listed here.
    State { festivals, rounds, ballots, reports, sign_offs } = after

    by_organizer =
      festivals.all_changes(before.festivals, (_, was, now) => may_change(tx.user_id, was, now))
    kept_by_organizer = tx.keeps_rule(
      "only its organizer sets up a festival, though a leader may leave",
      by_organizer,
    )
    proved require kept_by_organizer

    rounds_by_organizer = rounds.all_changes(before.rounds, ((id, _), _, now) => {
      if now is none { not festivals.has(id) } else { festivals.get(id)?.organizer == tx.user_id }
    })

    kept_rounds_by_organizer = tx.keeps_rule(
      "only the organizer runs a round, which lasts as its festival does",
      rounds_by_organizer,
    )
    proved require kept_rounds_by_organizer

    rounds_in_order = rounds.all_changes(before.rounds, (_, was, now) => match (was, now) {
      (none, some(opened)) => opened.status is :open
      (some(earlier), some(later)) => earlier.status is :open
        and later.jobs == earlier.jobs
        and later.closes_at == earlier.closes_at
        and later.carry == earlier.carry
      (_, none) => true
    })

    kept_rounds_in_order = tx.keeps_rule(
      "a round's jobs are fixed, and once it's over it never changes",
      rounds_in_order,
    )
    proved require kept_rounds_in_order

    // Since a round that's over stays over, this leaves only the latest one open.
    one_at_a_time = rounds.all_changes(before.rounds, ((id, number), was, _) => {
      was is not none or number == 1 or follows_a_finished_round(after, id, number)
    })

    kept_one_at_a_time =
      tx.keeps_rule("a round opens only once the one before it is over", one_at_a_time)
    proved require kept_one_at_a_time

    carried_exactly = rounds.all_changes(before.rounds, ((id, _), was, now) => match (was, now) {
      (none, some(opened)) => inherits_exactly(opened, before, id)
      else => true
    })

    kept_carried_exactly = tx.keeps_rule(
      "a round inherits exactly the signed-off leftovers that it doesn't drop",
      carried_exactly,
    )
    proved require kept_carried_exactly

    needs_carried = rounds.all_changes(before.rounds, ((id, _), was, now) => match (was, now) {
      (none, some(opened)) => inherits_needs(opened, before, id)
      else => true
    })

    kept_needs_carried = tx.keeps_rule(
      "a job that takes over a leftover needs at least its people and its training",
      needs_carried,
    )
    proved require kept_needs_carried

    within_reach = rounds.all_changes(before.rounds, ((id, _), was, now) => match (was, now) {
      (none, some(opened)) => stays_within_reach(opened, before, id)
      else => true
    })

    kept_within_reach =
      tx.keeps_rule("absorbing a leftover doesn't make a job too long for every crew", within_reach)
    proved require kept_within_reach

    cast_in_time = ballots.all_changes(before.ballots, ((id, number, crew), was, now) => match now {
      some(sealed) => sealed.owner == tx.user_id
        and festivals.get(id)?.crew_led_by(tx.user_id) == some(crew)
        and before.rounds.get((id, number)) is some(round)
        and round.takes_ballots(tx.now)
      none => was?.owner == tx.user_id or not festivals.has(id)
    })

    kept_cast_in_time =
      tx.keeps_rule("only a crew's leader casts its ballot, while the round is open", cast_in_time)
    proved require kept_cast_in_time

    reported_by_right = reports.all_changes(before.reports, ((id, number, crew), was, now) => {
      report = now else return not festivals.has(id)
      festivals.get(id) is some(festival)
        and may_report(tx.user_id, festival, crew, was, report)
        and before.rounds.get((id, number)) is some(round)
        and fits_list(report, round, crew)
    })

    kept_reported_by_right = tx.keeps_rule(
      "only the organizer, or a leader who isn't overruled, reports on a crew's list",
      reported_by_right,
    )
    proved require kept_reported_by_right

    reports_frozen = reports.all_changes(before.reports, ((id, number, _), _, _) => {
      not sign_offs.has((id, number))
        and not (before.sign_offs.has((id, number)) and festivals.has(id))
    })

    kept_reports_frozen = tx.keeps_rule("a sign-off freezes the round's reports", reports_frozen)
    proved require kept_reports_frozen

    signed_off_once = sign_offs.all_changes(before.sign_offs, ((id, number), was, now) => {
      signed = now else return true
      was is none
        and festivals.get(id)?.organizer == tx.user_id
        and before.rounds.get((id, number)) is some(round)
        and round.status is :closed(outcome)
        and signed == SignOff(round.jobs, outcome, before.reports_on(id, number, outcome))
    })

    kept_signed_off_once = tx.keeps_rule(
      "only the organizer signs off a closed round that isn't signed off, and by its reports",
      signed_off_once,
    )
    proved require kept_signed_off_once

    taken_back_by_right = sign_offs.all_changes(before.sign_offs, ((id, number), _, now) => {
      if now is not none or not festivals.has(id) { return true }
      festivals.get(id)?.organizer == tx.user_id and after.carried_to(id, number) is none
    })

    kept_taken_back_by_right = tx.keeps_rule(
      "only the organizer takes back a sign-off, and not while a round holds its leftovers",
      taken_back_by_right,
    )
    proved require kept_taken_back_by_right

    // The change closes no round and touches no other sign-off, or one movement of the credits
    // could pass for two.
    corrected_as_published = sign_offs.all_changes(before.sign_offs, ((id, number), was, now) => {
      if now is none and not festivals.has(id) { return true }
      (from, to) = (before.festivals.get(id), festivals.get(id))
      is_moved = match (was, now) {
        (_, some(signed)) => is_corrected(signed, from, to)
        (some(signed), none) => is_corrected(signed, to, from)  // It's a sign-off in reverse.
        (none, none) => true
      }

      is_moved
        and not closes_a_round(before, after, id)
        and sign_offs.all_changes(before.sign_offs, ((_, other), _, _) => other == number)
    })

    kept_corrected_as_published = tx.keeps_rule(
      "a sign-off moves the credits by its corrections, and taking it back undoes that",
      corrected_as_published,
    )
    proved require kept_corrected_as_published

    credits_are_earned = festivals.all_changes(before.festivals, (id, was, now) => {
      keeps_credits(was, now)
        or closes_a_round(before, after, id)
        or changes_a_sign_off(before, after, id)
    })

    kept_credits_are_earned = tx.keeps_rule(
      "credits only move when a round closes, or a sign-off is made or taken back",
      credits_are_earned,
    )
    proved require kept_credits_are_earned

    settled_as_published = rounds.all_changes(before.rounds, ((id, _), _, now) => {
      some(:closed(outcome)) = now?.status else return true
      is_recorded(outcome, before.festivals.get(id), festivals.get(id)) and outcome.is_settled()
    })

    kept_settled_as_published = tx.keeps_rule(
      "closing settles the credits by the dread that it publishes",
      settled_as_published,
    )
    proved require kept_settled_as_published

    within_quota = festivals.all_new_values(
      before.festivals,
      row => row.organizer,
      id => festivals.count_by(it => it.organizer, id) <= 10,
    )
    tx.guard_rule(
      "a member organizes at most 10 festivals",
      within_quota,
      message: "You already organize 10 festivals.",
    )

    // These are proved for every route and job, and cost nothing as the server runs.
    if not tx.skips_proof {
      proved require if before.has_rounds_in_sequence() { after.has_rounds_in_sequence() }
      proved require if before.has_sound_outcomes() { after.has_sound_outcomes() }
      proved require if before.carries_work_once() { after.carries_work_once() }
      proved require if before.carries_signed_off_work() { after.carries_signed_off_work() }
      proved require changes_one_festival_at_most(before, after)
    }
  }
}
