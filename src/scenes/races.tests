// Requests that arrive together. `simulate` runs each scene many times, with the server's tasks in
// different orders.
import tasks
import server/scenarios { wait }
import ../main { with_server }
import ./first_day { first_day, reported_day, second_day, signed_off_day }
import ./replies { column, refusal }
import ./setup { mudstock, round_form }

with scenarios

test "when votes race two closings, the round closes once with just the accepted votes" {
  with_server(() => {
    festival = mudstock()
    round = festival.open_round()
    statuses = simulate(only: [], () => tasks.map_index(4, caller => match caller {
      0 => round.vote(festival.leader("ann"), [800, 200]).status()
      2 => round.vote(festival.leader("bo"), [300, 700]).status()
      else => round.close().status()
    }))

    expect [statuses[1], statuses[3]].sorted() == [200, 409]
    (closed, credits) = (round.show(), festival.credits())
    for crew, status in [statuses[0], statuses[2]] {
      expect status == if closed.json_at("crews.{crew}.voted") == "true" { 204 } else { 409 }
      expect closed.int_at("crews.{crew}.credit_before") == 0
      expect credits[crew] == closed.int_at("crews.{crew}.credit_after")
    }
  })
}

test "when two openings race a closing, at most one more round opens" {
  with_server(() => {
    festival = mudstock()
    round = festival.open_round()
    statuses = simulate(only: [], () => tasks.map_index(3, caller => match caller {
      0 => round.close().status()
      else => festival.open().status()
    }))

    rounds = festival.organizer.get("{festival.path}/rounds").json_at("rounds")
    if rounds == `[{"number":1,"status":"closed"}]` {
      expect statuses == [200, 409, 409]
    } else {
      expect rounds == `[{"number":1,"status":"closed"},{"number":2,"status":"open"}]`
      expect statuses[0] == 200 and statuses[1..].sorted() == [201, 409]
    }
  })
}

test "when the organizer races the deadline, the round ends once" {
  with_server(() => {
    festival = mudstock()
    deadline = Clock.now() + 1m
    round = festival.open_round(round_form(closes_at: deadline))
    expect round.vote(festival.leader("ann"), [800, 200]).status() == 204
    expect round.vote(festival.leader("bo"), [300, 700]).status() == 204

    early = each(-1ms, 0ms, 1ms)
    replies = simulate(only: [], () => {
      wait(deadline - early - Clock.now())
      tasks.map_index(2, caller => match caller {
        0 => round.close().status()
        else => round.cancel().status()
      })
    })

    wait(1m)
    is_canceled = replies[1] == 200
    expect if is_canceled {
      replies[0] == 409
    } else {
      replies[1] == 409 and replies[0] is 200 | 409
    }

    expect round.show().text_at("status") == if is_canceled { "canceled" } else { "closed" }
    expect festival.credits()[1] == if is_canceled { 0 } else { 50 }
  })
}

test "when reports race two sign-offs, the credits are corrected once by just the accepted reports" {
  with_server(() => {
    (festival, round) = first_day()
    statuses = simulate(only: [], () => tasks.map_index(4, caller => match caller {
      0 => round.report(festival.leader("bo"), 2, `{"drains":240}`).status()
      2 => round.report(festival.organizer, 2, `{"drains":240,"bins":120}`).status()
      else => round.sign_off().status()
    }))

    expect [statuses[1], statuses[3]].sorted() == [200, 409]
    expect festival.credits() == match (statuses[0], statuses[2]) {
      (204 | 409, 204) => [63, -117, 54, 0]
      (204, 409) => [40, -70, 30, 0]
      (409, 409) => [-7, 23, -16, 0]
      else => panic("a report is accepted, or comes too late")
    }
  })
}

test "when a sign-off races the next round's closing, both move the credits" {
  with_server(() => {
    (festival, first) = reported_day()
    second = festival.open_round()
    replies = simulate(only: [], () => tasks.map_index(2, caller => {
      if caller == 0 { first.sign_off() } else { second.close() }
    }))

    (before, after) = (column(replies[1], "credit_before"), column(replies[1], "credit_after"))
    expect before == [-7, 23, -16, 0] or before == [10, -55, 45, 0]
    for at, credit in festival.credits() {
      expect credit == [10, -55, 45, 0][at] + after[at] - before[at]
    }
  })
}

test "when two openings race a canceling, at most one round holds the leftovers" {
  with_server(() => {
    (festival, first) = first_day()
    expect first.sign_off().status() == 200
    second = festival.open_round(second_day)
    statuses = simulate(only: [], () => tasks.map_index(3, caller => match caller {
      0 => second.cancel().status()
      else => festival.open(second_day).status()
    }))

    shown = first.show()
    if shown.contains("carried_to") {
      expect shown.int_at("carried_to") == 3 and statuses.sorted() == [200, 201, 409]
    } else {
      expect statuses == [200, 409, 409]
    }
  })
}

test "when a sign-off is taken back twice at once, the credits move once" {
  with_server(() => {
    (festival, round) = signed_off_day()
    statuses = simulate(only: [], () => tasks.map_index(4, caller => match caller {
      0 => round.report(festival.organizer, 2, `{"drains":240,"bins":120}`).status()
      2 => round.sign_off().status()
      else => round.take_back().status()
    }))

    // Only a sign-off in between lets both succeed.
    taken_back = [statuses[1], statuses[3]].sorted()
    expect festival.credits() == match (statuses[0], statuses[2], taken_back) {
      (204 | 409, 409, [200, 409]) | (204 | 409, 200, [200, 200]) => [-7, 23, -16, 0]
      (409, 200, [200, 409]) => [10, -55, 45, 0]
      (204, 200, [200, 409]) => [33, -102, 69, 0]
      else => panic("each sign-off is taken back at most once")
    }
  })
}

test "when taking back a sign-off races carrying its leftovers, just one of them happens" {
  with_server(() => {
    (festival, round) = signed_off_day()
    replies = simulate(only: [], () => tasks.map_index(2, caller => {
      if caller == 0 { round.take_back() } else { festival.open(second_day) }
    }))

    if replies[0].status() == 200 {
      expect refusal(replies[1]) == "409 not_signed_off" and festival.credits() == [-7, 23, -16, 0]
    } else {
      expect refusal(replies[0]) == "409 already_carried" and replies[1].status() == 201
      expect festival.credits() == [10, -55, 45, 0]
    }
  })
}
