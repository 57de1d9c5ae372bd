// What outlasts a failure. `simulate` runs its steps with a crash, a power loss, a full disk or a
// failed sync at each write in turn.
import server/scenarios { anonymous, becomes_true, kill, move_clock, start, wait }
import ../main { with_server }
import ./first_day { reported_day, second_day, signed_off_day }
import ./setup { mudstock, round_form, sign_up }

with scenarios

test "a member may organize ten festivals, which outlast a crash" {
  with_server(() => {
    olga = sign_up("olga")
    expect anonymous().post("/festivals", `{"name":"Mudstock"}`).status() == 401
    expect olga.post("/festivals", `{"name":" "}`).status() == 400
    for _ in 0..10 {
      expect olga.post("/festivals", `{"name":"Mudstock"}`).status() == 201
    }

    kill()
    start([])
    expect olga.post("/festivals", `{"name":"Mudstock"}`).status() == 409
  })
}

test "a deadline that passes while the server is down is kept, unless the round was canceled" {
  with_server(() => {
    festival = mudstock()
    ann = festival.leader("ann")
    canceled = festival.open_round(round_form(closes_at: Clock.now() + 1h))
    expect canceled.cancel().status() == 200
    round = festival.open_round(round_form(closes_at: Clock.now() + 1h))
    kill()
    wait(2h)
    start([])
    expect round.vote(ann, [800, 200]).contains("round_over")
    expect becomes_true(5s, () => ann.get(round.path).text_at("status") == "closed")
    expect ann.get(canceled.path).text_at("status") == "canceled"
  })
}

test "whatever fails, an accepted vote counts and the credits are settled once" {
  with_server(() => {
    festival = mudstock()
    round = festival.open_round(round_form(closes_at: Clock.now() + 1h))
    expect round.vote(festival.leader("ann"), [800, 200]).status() == 204
    (voted, closed) = simulate(() => (round.vote(festival.leader("bo"), [300, 700]), round.close()))
    if closed.end is :status(200) { expect round.show().body == closed.body }

    // If the closing was lost, the deadline makes up for it.
    move_clock(1h)
    expect becomes_true(2m, () => round.show().text_at("status") == "closed")
    counted = round.show().json_at("crews.1.voted") == "true"
    if voted.end is :status(204) { expect counted }

    // The Moles get the drains, which are 333 points if their ballot was lost.
    expect festival.credits() == if counted { [-50, 50] } else { [-66, 66] }
  })
}

test "whatever fails, the credits are corrected once and the leftovers are carried once" {
  with_server(() => {
    (festival, round) = reported_day()
    (signed, opened) = simulate(() => (round.sign_off(), festival.open(second_day)))

    // The organizer sends both again.
    expect round.sign_off().status() == 409 or signed.end is not :status(200)
    expect festival.open(second_day).status() == 409 or opened.end is not :status(201)
    expect festival.credits() == [10, -55, 45, 0] and round.show().int_at("carried_to") == 2
    expect festival.round_count() == 2
  })
}

test "whatever fails, a sign-off is taken back once" {
  with_server(() => {
    (festival, round) = signed_off_day()
    taken = simulate(() => round.take_back())

    // The organizer sends it again.
    expect round.take_back().status() == 409 or taken.end is not :status(200)
    expect festival.credits() == [-7, 23, -16, 0]
    expect round.show().json_at("signed_off") == "false"
  })
}
