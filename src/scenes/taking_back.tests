// Taking back a sign-off.
import server/scenarios { kill, start }
import ../main { with_server }
import ../samples { new_job }
import ./first_day { first_day, second_day, signed_off_day }
import ./replies { column, refusal }
import ./setup { round_form, sign_up, voles }

with scenarios

test "taking back a sign-off undoes it once, and the round may be signed off again" {
  with_server(() => {
    (festival, round) = first_day()
    expect round.report(festival.leader("ann"), 1, `{"campsite":120}`).status() == 204
    expect round.report(festival.organizer, 2, `{"drains":240}`).status() == 204
    (reported, signed) = (round.show(), round.sign_off())
    expect festival.credits() == [10, -55, 45, 0]

    taken = round.take_back()
    expect taken.status() == 200 and taken.body == reported.body
    expect festival.credits() == [-7, 23, -16, 0] and taken.json_at("signed_off") == "false"
    expect not ["forfeit", "correction", "leftovers"].any(field => taken.contains(field))
    expect [0, 1].map(at => taken.int_at("crews.{at}.jobs.0.left")) == [120, 240]

    standing = festival.show()
    expect refusal(round.take_back()) == "409 not_signed_off"
    expect refusal(festival.open(`{"carry_from":1}`)) == "409 not_signed_off"
    kill()
    start([])
    expect festival.show().body == standing.body and round.show().body == taken.body
    expect round.sign_off().body == signed.body and festival.credits() == [10, -55, 45, 0]
  })
}

test "once a sign-off is taken back, its reports may be replaced as before" {
  with_server(() => {
    (festival, round) = signed_off_day()
    expect round.take_back().status() == 200
    expect round.report(festival.leader("cy"), 3, `{"stage":200}`).status() == 204
    expect refusal(round.report(festival.leader("bo"), 2, `{"drains":60}`)) == "409 overruled"
    expect round.report(festival.organizer, 2, `{"drains":60}`).status() == 204

    signed = round.sign_off()
    expect column(signed, "forfeit") == [45, 35, 113, 0]
    expect column(signed, "correction") == [19, 30, -49, 0]
    expect festival.credits() == [12, 53, -65, 0]
    expect round.take_back().status() == 200 and festival.credits() == [-7, 23, -16, 0]
  })
}

test "taking back a sign-off leaves later rounds and later crews as they are" {
  with_server(() => {
    (festival, first) = signed_off_day()
    expect festival.add_crew(voles, "olga").int_at("number") == 5
    second = festival.run_round([new_job("signs", 120)])
    expect festival.credits() == [-240, 695, -205, 0, -250]

    expect first.take_back().status() == 200 and festival.credits() == [-257, 773, -266, 0, -250]
    expect festival.round(2).show().body == second.body
  })
}

test "only the organizer takes back a sign-off, and a refusal changes nothing" {
  with_server(() => {
    (festival, first) = signed_off_day()
    signed = first.show()
    expect refusal(festival.leader("ann").delete("{first.path}/sign-off")) == "403 not_organizer"
    expect sign_up("stranger").delete("{first.path}/sign-off").status() == 404
    expect festival.round(9).take_back().status() == 404

    second = festival.open_round()
    expect refusal(second.take_back()) == "409 not_closed"
    expect second.cancel().status() == 200
    expect refusal(second.take_back()) == "409 not_closed"
    expect festival.credits() == [10, -55, 45, 0] and first.show().body == signed.body
  })
}

test "a sign-off can't be taken back while another round holds its leftovers" {
  with_server(() => {
    (festival, first) = signed_off_day()
    dropping_all =
      round_form([new_job("signs", 90)], carry_from: 1, drop: ["drains", "asbestos", "campsite"])
    second = festival.open_round(each(second_day, dropping_all))
    expect refusal(first.take_back()) == "409 already_carried"
    expect festival.credits() == [10, -55, 45, 0]

    // Canceling that round lets the organizer mend a report, and carry what's really left.
    expect second.cancel().status() == 200
    expect first.take_back().status() == 200
    expect first.report(festival.organizer, 2, `{"drains":24}`).status() == 204
    expect first.sign_off().status() == 200
    expect festival.open(`{"carry_from":1}`).int_at("jobs.0.carried") == 24

    third = festival.round(3)
    expect third.close().status() == 200
    expect refusal(first.take_back()) == "409 already_carried"

    // The round that carried them may still have its own sign-off taken back.
    expect third.sign_off().status() == 200
    expect third.take_back().status() == 200
    expect refusal(first.take_back()) == "409 already_carried"
  })
}

test "a repeated request to take back a sign-off doesn't take back the next one" {
  with_server(() => {
    (festival, round) = signed_off_day()
    retrying = festival.organizer.with_header("idempotency-key", "oops")
    taken = retrying.delete("{round.path}/sign-off")
    expect taken.status() == 200 and round.sign_off().status() == 200
    expect retrying.delete("{round.path}/sign-off").body == taken.body
    expect festival.credits() == [10, -55, 45, 0]
  })
}
