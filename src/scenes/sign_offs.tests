// Signing a round off.
import json
import server/scenarios
import ../main { with_server }
import ../samples { asbestos, new_job }
import ../work { Crew, Job }
import ./first_day { first_day, hares, owls, reported_day }
import ./replies { column, refusal }
import ./setup { mudstock, round_form, voles }

with scenarios

test "with no reports, a sign-off moves no credit and leaves only the uncovered job" {
  with_server(() => {
    (festival, round) = first_day()
    closed = round.show()
    expect closed.body.count(`"carried":0`) == 5 and not closed.contains("carry_from")
    expect closed.json_at("signed_off") == "false"
    expect not ["forfeit", "correction", "leftovers"].any(field => closed.contains(field))

    signed = round.sign_off()
    expect signed.json_at("signed_off") == "true" and signed.text_at("status") == "closed"
    expect signed.body.count(`"reported":false`) == 4 and signed.body.count(`"left":0`) == 4
    expect column(signed, "forfeit") == [0, 0, 0, 0]
      and column(signed, "correction") == [0, 0, 0, 0]
    expect festival.credits() == [-7, 23, -16, 0]
    expect signed.json_at("leftovers")
      == `[{"name":"asbestos","person_minutes":60,"min_people":1,"training":["hazmat"]}]`

    expect refusal(round.sign_off()) == "409 signed_off"
    expect refusal(round.report(festival.organizer, 1, `{}`)) == "409 signed_off"
    expect refusal(round.report(festival.leader("ann"), 1, `{}`)) == "409 signed_off"
  })
}

test "a sign-off shares out the credit for work that wasn't done" {
  with_server(() => {
    (festival, round) = reported_day()
    expect festival.credits() == [-7, 23, -16, 0]

    signed = round.sign_off()
    expect column(signed, "forfeit") == [45, 140, 0, 0]
    expect column(signed, "correction") == [17, -78, 61, 0]
    expect festival.credits() == [10, -55, 45, 0]
    expect column(signed, "credit_after") == [-7, 23, -16, 0]
    expect json.decode<List<Job>>(signed.json_at("leftovers")) == [
      new_job("drains", 240),
      asbestos(60),
      Job { name: "campsite", person_minutes: 120, min_people: 2 },
    ]
    expect festival.leader("di").get(round.path).body == signed.body
  })
}

test "a late sign-off goes by the crews as they were, and corrects the credits as they are" {
  with_server(() => {
    (festival, first) = first_day()
    olga = festival.organizer
    for at, left in [`{"campsite":480}`, `{"drains":240,"bins":120}`, `{"stage":300}`, `{}`] {
      expect first.report(olga, at + 1, left).status() == 204
    }

    expect festival.add_crew(voles, "olga").status() == 201
    expect festival.replace_crew(3, Crew { ..hares, minutes: 0 }, "cy").status() == 200
    expect festival.replace_crew(4, owls, "di").status() == 200
    second = festival.open_round(round_form([new_job("signs", 90)]))
    expect refusal(second.report(olga, 1, `{}`)) == "409 not_closed"
    expect refusal(second.sign_off()) == "409 not_closed"
    expect festival.round(3).sign_off().status() == 404

    expect column(first.sign_off(), "correction") == [7, -23, 16, 0]
    expect festival.credits() == [0, 0, 0, 0, 0]
    expect column(second.close(), "credit_before") == [0, 0, 0, 0, 0]
  })
}

test "a round that had no crews, or none working, may be signed off" {
  with_server(() => {
    festival = mudstock([])
    if each(false, true) {
      expect festival.add_crew(Crew { ..owls, minutes: 0 }, "olga").status() == 201
    }

    round = festival.open_round()
    expect round.close().status() == 200
    expect round.sign_off().int_at("leftovers.size") == 2
  })
}
