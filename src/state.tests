// These tests break each rule in state_rules.stet on purpose. The routes never do, so nothing else
// would notice if a rule were weakened or removed.

import ./samples { ballot_of }
import ./closing { close_round }
import ./festival { Leader, LedCrew }
import ./report { MinutesLeft }
import ./round { Jobs }
import ./work { Crew, Job }

fn crew_of(leader: Str) -> LedCrew {
  crew = Crew { name: "{leader}'s", people: 2, minutes: 60 }
  LedCrew { crew, leader: Leader { id: leader, name: leader } }
}

const open_round = Round {
  jobs: [Job { name: "drains", person_minutes: 60 }],
  status: :open,
  closes_at: Moment.epoch() + 1h,
}

fn sample_festival() -> Festival {
  var festival = Festival("Mudstock", "olga")
  for leader in ["ann", "bo"] { festival.add_crew(crew_of(leader)) }
  festival
}

// Olga organizes festival "f", where Ann and Bo lead crews. Round 1 is over, and Bo has
// voted in round 2. Her festival "e" is the same, but has no rounds yet.
fn sample_state() -> State {
  var state = State {}
  for id in ["e", "f"] { state.festivals.insert(id, sample_festival()) }
  state.rounds.insert(("f", 1), Round { ..open_round, status: :canceled })
  state.rounds.insert(("f", 2), open_round)
  cast(edit state, 2, 1, "bo")
  state
}

fn cast(edit state: State, number: Int, crew: Int, owner: Str) {
  state.ballots.put(("f", number, crew), Private(owner, ballot_of(open_round.jobs, [1_000])))
}

fn edit_festival(edit state: State, make_edit: fn(edit Festival)) {
  expect state.festivals.update("f", make_edit)
}

// Returns whether the rules let `user_id` make this edit to the sample.
fn is_allowed(user_id: Str, make_edit: fn(edit State), elapsed: Duration = 0s) -> Bool {
  allows(sample_state(), user_id, make_edit, elapsed)
}

fn allows(before: State, user_id: Str, make_edit: fn(edit State), elapsed: Duration = 0s) -> Bool {
  var after = copy before, tx = saved_state.fake_tx(user_id, Moment.epoch() + elapsed)
  make_edit(edit after)
  saved_state.run_rules(before, after, edit tx)
  tx.broken_rule is none
}

test "only its organizer sets up a festival" {
  expect is_allowed("olga", state => state.remove_festival("f"))
  expect not is_allowed("ann", state => state.remove_festival("f"))

  other = Festival("Other", "olga")
  expect is_allowed("olga", state => state.festivals.insert("g", other))
  expect not is_allowed("ann", state => state.festivals.insert("g", other))
}

test "a leader may leave, but can't change a crew" {
  expect is_allowed("ann", state => edit_festival(edit state, it => it.remove_leader("ann")))
  expect not is_allowed("bo", state => edit_festival(edit state, it => it.remove_leader("ann")))
  expect not is_allowed("ann", state => edit_festival(edit state, it => it.add_crew(crew_of("cy"))))
  expect is_allowed("olga", state => edit_festival(edit state, it => it.add_crew(crew_of("cy"))))
}

test "a round's jobs are fixed, and once it's over it never changes" {
  canceled = Round { ..open_round, status: :canceled }
  other_jobs = Round { ..open_round, jobs: [Job { name: "litter", person_minutes: 60 }] }
  expect is_allowed("olga", state => state.rounds.put(("f", 2), canceled))
  expect not is_allowed("olga", state => state.rounds.put(("f", 2), other_jobs))
  expect not is_allowed("olga", state => state.rounds.put(("f", 1), open_round))
}

test "only the organizer runs a round, which lasts as its festival does" {
  expect is_allowed("olga", state => state.rounds.put(("e", 1), open_round))
  expect not is_allowed("ann", state => close_round(edit state, "f", 2))
  expect not is_allowed("olga", state => state.rounds.remove(("f", 1)))
  expect not is_allowed("ann", state => state.rounds.put(("e", 1), open_round))
}

// Cancels round 2, and opens rounds with these numbers.
fn cancel_and_open(edit state: State, numbers: [Int]) {
  state.rounds.put(("f", 2), Round { ..open_round, status: :canceled })
  for number in numbers { state.rounds.put(("f", number), open_round) }
}

test "a round opens only once the one before it is over" {
  expect is_allowed("olga", state => cancel_and_open(edit state, [3]))
  expect not is_allowed("olga", state => state.rounds.put(("f", each(-1, 0, 3, 4)), open_round))
  expect not is_allowed("olga", state => cancel_and_open(edit state, [3, 4]))
  expect not is_allowed("olga", state => cancel_and_open(edit state, [4]))
}

test "only a crew's leader casts its ballot, while the round is open" {
  expect is_allowed("ann", state => cast(edit state, 2, 0, "ann"))
  expect not is_allowed("ann", state => cast(edit state, 1, 0, "ann"))
  expect is_allowed("ann", state => cast(edit state, 2, 0, "ann"), elapsed: 1h - 1ms)
  expect not is_allowed("ann", state => cast(edit state, 2, 0, "ann"), elapsed: 1h)
  expect not is_allowed("ann", state => cast(edit state, 2, 1, "ann"))
  expect not is_allowed("ann", state => cast(edit state, 2, 0, "olga"))
  expect not is_allowed("olga", state => cast(edit state, 2, 0, "ann"))
  expect not is_allowed("olga", state => state.ballots.remove(("f", 2, 1)))
}

test "credits only move when a round closes, or a sign-off is made or taken back" {
  expect is_allowed("olga", state => close_round(edit state, "f", 2))
  expect not is_allowed("olga", state => edit_festival(edit state, it => it.settle([100, 0])))
}

test "a new crew, or a new festival, starts with no credit" {
  idle = LedCrew { crew: Crew { name: "idle", people: 2, minutes: 0 }, leader: none }
  expect not is_allowed("olga", state => edit_festival(edit state, it => {
    for at in 0..2 { it.replace_crew(at, idle) }
    for leader in ["cy", "di"] { it.add_crew(crew_of(leader)) }
    it.settle([0, 0, 100, 0])
  }))

  var other = sample_festival()
  expect is_allowed("olga", state => state.festivals.insert("g", other))
  other.settle([100, 0])
  expect not is_allowed("olga", state => state.festivals.insert("g", other))
}

test "closing one festival's round doesn't let another's credits move" {
  expect not is_allowed("olga", state => {
    close_round(edit state, "f", 2)
    expect state.festivals.update("e", it => it.settle([100, 0]))
  })
}

// Whether round 2 may be closed with its outcome edited, and the credits settled as if by `dread`.
// Left alone, Ann's crew gets the only job, and the credits become 500 and -500.
fn may_close(dread: [Size], make_edit: fn(edit Outcome)) -> Bool {
  is_allowed("olga", state => {
    close_round(edit state, "f", 2)
    expect state.rounds.update(("f", 2), round => {
      if edit round.status is :closed(outcome) { make_edit(edit outcome) }
    })

    var festival = sample_festival()
    festival.settle(dread)
    state.festivals.put("f", festival)
  })
}

test "closing leaves the credits that its outcome shows" {
  expect may_close([1_000, 0], _ => {})
  expect not may_close(each([0, 0], [0, 1_000], [998, 0]), _ => {})
  expect not may_close([1_000, 0], outcome => outcome.crews[0].crew.people = 3)
  expect not may_close([1_000, 0], outcome => outcome.crews.clear())
  expect not may_close([998, 0], outcome => {
    (outcome.crews[0].credit_before, outcome.crews[1].credit_before) = (-1, 1)
    (outcome.crews[0].credit_after, outcome.crews[1].credit_after) = (499, -499)
  })
}

test "an outcome's credits have to follow from its dread" {
  expect not may_close([998, 0], outcome => {
    (outcome.crews[0].credit_after, outcome.crews[1].credit_after) = (499, -499)
  })

  expect not may_close([1_000, 0], outcome => outcome.division.lists[1].dread = 2)
  expect not may_close([1_000, 0], outcome => outcome.division.lists.clear())
}

// The sample with round 2 closed. Ann's crew has the only job, and the credits are 500 and -500.
fn closed_state() -> State {
  var state = sample_state()
  close_round(edit state, "f", 2)
  state
}

fn report(edit state: State, crew: Int, left: List<MinutesLeft>, by_organizer: Bool = false) {
  state.reports.put(("f", 2, crew), Report { left, by_organizer })
}

test "only the organizer, or a leader who isn't overruled, reports on a crew's list" {
  var before = closed_state()
  expect allows(before, "ann", state => report(edit state, 0, [60]))
  expect not allows(before, each("bo", "olga"), state => report(edit state, 0, [60]))
  expect not allows(before, "ann", state => report(edit state, 0, [60], by_organizer: true))

  report(edit before, 0, [60], by_organizer: true)
  expect allows(before, "olga", state => report(edit state, 0, [0], by_organizer: true))
  expect not allows(before, "ann", state => report(edit state, 0, [0]))
  expect not allows(before, "olga", state => state.reports.remove(("f", 2, 0)))
}

test "a report fits a list of a closed round" {
  expect not is_allowed("ann", state => report(edit state, 0, [60]))
  expect not allows(closed_state(), "ann", state => report(edit state, 0, each([], [61], [0, 0])))
  expect not allows(closed_state(), "olga", state => report(edit state, 2, [], by_organizer: true))
}

// Ann's crew has left half of its job, so it forfeits 500 points, and the two crews share those.
fn reported_state() -> State {
  var state = closed_state()
  report(edit state, 0, [30])
  state
}

const half_done = SignOff { forfeits: [500, 0], corrections: [-250, 250] }

// Saves a sign-off of round 2, and moves this much credit from Ann's crew to Bo's.
fn sign(edit state: State, signed: SignOff = half_done, moved: Int = 250) {
  state.sign_offs.put(("f", 2), signed)
  edit_festival(edit state, it => it.correct([-moved, moved]))
}

test "only the organizer signs off a closed round that isn't signed off, and by its reports" {
  var before = reported_state()
  nothing_left = SignOff { forfeits: [0, 0], corrections: [0, 0] }
  expect allows(before, "olga", state => sign(edit state))
  expect not allows(before, "olga", state => sign(edit state, nothing_left, 0))
  expect allows(closed_state(), "olga", state => sign(edit state, nothing_left, 0))
  expect not allows(closed_state(), "ann", state => sign(edit state, nothing_left, 0))
  expect not is_allowed("olga", state => sign(edit state, nothing_left, 0))

  sign(edit before, nothing_left, 0)
  expect not allows(before, "olga", state => sign(edit state))
}

test "a sign-off moves the credits by its corrections, and freezes the reports" {
  var before = reported_state()
  expect not allows(before, "olga", state => sign(edit state, moved: each(0, 249, 500)))

  sign(edit before)
  expect not allows(before, "olga", state => sign(edit state))
  expect not allows(before, "olga", state => report(edit state, 0, [0], by_organizer: true))
}

test "two sign-offs can't share one movement of the credits" {
  var before = reported_state()
  before.rounds.put(("f", 1), before.rounds.get(("f", 2)) else panic("the sample has round 2"))
  before.reports.put(("f", 1, 0), Report { left: [30], by_organizer: false })
  expect not allows(before, "olga", state => {
    sign(edit state)
    state.sign_offs.put(("f", 1), half_done)
  })
}

// Round 3 has a job of 60 person-minutes, and says that these came from round 2.
fn carry(edit state: State, carried: List<Size>, drop: List<Text> = []) {
  state.rounds.put(("f", 3), Round { ..open_round, carry: Carry { from: 2, drop, carried } })
}

test "a round inherits exactly the signed-off leftovers that it doesn't drop" {
  var before = reported_state()
  expect not allows(before, "olga", state => carry(edit state, [30]))

  sign(edit before)
  expect allows(before, "olga", state => carry(edit state, [30]))
  expect allows(before, "olga", state => carry(edit state, [0], ["drains"]))
  expect not allows(before, "olga", state => carry(edit state, each([0], [29], [60], [30, 0])))
  expect not allows(before, "olga", state => carry(edit state, [30], ["drains"]))

  // Nor can it forget them later.
  carry(edit before, [30])
  expect not allows(before, "olga", state => state.rounds.put(("f", 3), open_round))
}

fn signed_state() -> State {
  var state = reported_state()
  sign(edit state)
  state
}

// Removes round 2's sign-off, and moves this much credit from Bo's crew back to Ann's.
fn take_back(edit state: State, moved: Int = 250) {
  state.sign_offs.remove(("f", 2))
  edit_festival(edit state, it => it.correct([moved, -moved]))
}

test "only the organizer takes back a sign-off, even one that moved no credit" {
  var before = closed_state()
  sign(edit before, SignOff { forfeits: [0, 0], corrections: [0, 0] }, 0)
  expect allows(before, "olga", state => state.sign_offs.remove(("f", 2)))
  expect not allows(before, "ann", state => state.sign_offs.remove(("f", 2)))
}

test "taking back a sign-off undoes its corrections, once, and keeps the reports" {
  var before = signed_state()
  expect allows(before, "olga", state => take_back(edit state))
  expect not allows(before, "olga", state => take_back(edit state, each(-250, 0, 249, 500)))
  expect not allows(before, "olga", state => {
    take_back(edit state)
    report(edit state, 0, [0], by_organizer: true)
  })

  take_back(edit before)
  expect not allows(before, "olga", state => take_back(edit state))
}

test "taking back two sign-offs can't share one movement of the credits" {
  var before = signed_state()
  before.sign_offs.put(("f", 1), half_done)
  expect not allows(before, "olga", state => {
    take_back(edit state)
    state.sign_offs.remove(("f", 1))
  })
}

test "a sign-off stands while a round holds its leftovers" {
  var before = signed_state()
  expect not allows(before, "olga", state => {
    carry(edit state, [30])
    take_back(edit state)
  })

  carry(edit before, [30])
  expect not allows(before, "olga", state => take_back(edit state))
  expect allows(before, "olga", state => state.remove_festival("f"))

  expect before.rounds.update(("f", 3), round => round.status = :canceled)
  expect allows(before, "olga", state => take_back(edit state))
}

// Whether round 3 may have this job, and say that it holds round 2's leftover. That's half of the
// drains, which needed two people and gloves.
fn may_take_over(job: Job) -> Bool {
  var before = signed_state()
  expect before.rounds.update(("f", 2), round => {
    round.jobs = [Job { ..round.jobs[0], min_people: 2, training: ["gloves"] }]
  })

  third = Round { ..open_round, jobs: [job], carry: Carry { from: 2, drop: [], carried: [30] } }
  allows(before, "olga", state => state.rounds.put(("f", 3), third))
}

test "a job that takes over a leftover needs at least its people and its training" {
  same = Job { name: "Drains", person_minutes: 60, min_people: 2, training: ["gloves"] }
  expect may_take_over(same)
  expect may_take_over(Job { ..same, min_people: 3, training: ["heights", "gloves"] })
  expect not may_take_over(Job { ..same, min_people: 1 })
  expect not may_take_over(Job { ..same, training: ["heights"] })
  expect not may_take_over(Job { ..same, name: "bins" })
}

// Each crew has time for 120 person-minutes, and the job inherits 30.
test "absorbing a leftover doesn't make a job too long for every crew" {
  before = signed_state()
  (person_minutes, expected) = each((120, true), (121, false), (150, false), (151, true))
  jobs: Jobs = [Job { name: "drains", person_minutes }]
  third = Round { ..open_round, jobs, carry: Carry { from: 2, drop: [], carried: [30] } }
  expect allows(before, "olga", state => state.rounds.put(("f", 3), third)) == expected
}

test "a removed leader's ballots are deleted" {
  var state = sample_state()
  cast(edit state, 2, 0, "ann")
  while state.remove_part_of_member("ann") {}
  expect state.ballots.all().keys() == [("f", 2, 1)]
}

test "a removed organizer's festivals are deleted, and nobody else's are" {
  var state = signed_state()
  state.festivals.insert("g", Festival("Other", "ann"))
  while state.remove_part_of_member("olga") {}
  expect state.festivals.all().keys() == ["g"]
  expect state.rounds.size() == 0 and state.ballots.size() == 0
  expect state.reports.size() == 0 and state.sign_offs.size() == 0
}
