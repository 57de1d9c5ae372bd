// Reporting what's left of a crew's list.
import server/scenarios { becomes_true }
import ../main { with_server }
import ./first_day { first_day }
import ./replies { column, refusal }
import ./setup { lone_crew, otters, sign_up, usual_round, voles }

with scenarios

test "a report replaces the one before it, and moves no credit" {
  with_server(() => {
    (festival, round) = first_day()
    bo = festival.leader("bo")
    expect round.report(bo, 2, `{"drains":240,"bins":7}`).status() == 204
    expect round.report(bo, 2, `{"bins":120}`).status() == 204

    shown = round.show()
    expect shown.json_at("crews.1.jobs")
      == `[{"name":"drains","minutes":120,"left":0},{"name":"bins","minutes":60,"left":120}]`
    expect [0, 1, 2, 3].filter(at => shown.json_at("crews.{at}.reported") == "true") == [1]
    expect festival.credits() == [-7, 23, -16, 0]
  })
}

test "a leader reports only on their own list, until the organizer overrules them" {
  with_server(() => {
    (festival, round) = first_day()
    (olga, bo) = (festival.organizer, festival.leader("bo"))
    expect round.report(bo, 2, `{}`).status() == 204
    expect bo.get(round.path).json_at("crews.1.reported") == "true"
    expect refusal(round.report(bo, 1, `{}`)) == "403 not_leader"
    expect refusal(round.report(bo, 2, `{"campsite":1}`)) == "400 unknown_job"
    expect refusal(round.report(bo, 2, `{"Drains":0}`)) == "400 unknown_job"
    expect refusal(round.report(bo, 2, `{"drains":241}`)) == "400 too_much_left"
    expect refusal(round.report(bo, 2, `{"drains":9223372036854775807}`)) == "400 too_much_left"
    expect round.report(bo, 2, `{"drains":-1}`).status() == 400
    for crew in [Int.min_value(), 0, 5] { expect round.report(olga, crew, `{}`).status() == 404 }

    expect round.report(olga, 2, `{"drains":240,"bins":1}`).status() == 204
    expect refusal(round.report(bo, 2, `{}`)) == "409 overruled"
    expect round.report(olga, 2, `{"drains":240,"bins":120}`).status() == 204
    expect round.report(festival.leader("di"), 4, `{}`).status() == 204

    expect refusal(bo.post("{round.path}/sign-off", "")) == "403 not_organizer"
    expect column(round.sign_off(), "correction") == [70, -140, 70, 0]
  })
}

test "a crew's present leader reports, if the crew was in the round" {
  with_server(() => {
    (festival, round) = first_day()
    (ann, eve) = (festival.leader("ann"), sign_up("eve"))
    expect round.report(ann, 1, `{"campsite":9}`).status() == 204
    expect festival.replace_crew(1, otters, "eve").status() == 200
    expect festival.add_crew(voles, "ann").int_at("number") == 5
    expect refusal(round.report(ann, 1, `{}`)) == "403 not_leader"
    expect round.report(ann, 5, `{}`).status() == 404
    expect round.show().int_at("crews.0.jobs.0.left") == 9

    expect round.report(eve, 1, `{"campsite":8}`).status() == 204
    expect eve.delete("/me").status() == 204
    expect becomes_true(1m, () => festival.show().json_at("crews.0.leader") == "null")
    expect round.show().int_at("crews.0.jobs.0.left") == 8
  })
}

test "an organizer who leads a crew reports as the organizer, and overrules its next leader" {
  with_server(() => {
    (festival, round) = usual_round()
    expect round.close().status() == 200
    expect festival.replace_crew(1, lone_crew("Otters"), "olga").status() == 200
    expect round.report(festival.organizer, 1, `{"campsite":120}`).status() == 204
    expect festival.replace_crew(1, lone_crew("Otters"), "ann").status() == 200
    expect refusal(round.report(festival.leader("ann"), 1, `{}`)) == "409 overruled"

    signed = round.sign_off()
    expect column(signed, "forfeit") == [50, 0] and column(signed, "correction") == [-25, 25]
  })
}

test "a report with two faults is refused for the one that comes first" {
  with_server(() => {
    (festival, round) = usual_round()
    (olga, ann, bo) = (festival.organizer, festival.leader("ann"), festival.leader("bo"))
    expect round.close().status() == 200
    expect refusal(festival.round(9).report(ann, 2, `{}`)) == "403 not_leader"
    expect refusal(round.report(bo, 2, `{"drains":241,"gate":1}`)) == "400 unknown_job"

    expect round.report(olga, 2, `{}`).status() == 204
    expect refusal(round.report(bo, 2, `{"gate":1}`)) == "409 overruled"

    expect round.sign_off().status() == 200
    expect refusal(round.report(bo, 2, `{}`)) == "409 signed_off"
    expect refusal(round.report(olga, 9, `{}`)) == "409 signed_off"
  })
}
