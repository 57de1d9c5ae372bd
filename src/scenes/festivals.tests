// Festivals and their crews.
import server/scenarios
import ../main { with_server }
import ../work { Crew }
import ./setup { crew_form, mudstock, new_festival, otters, sign_up, voles }

with scenarios

test "a festival is listed, shown and deleted, but not by a stranger" {
  with_server(() => {
    (olga, stranger) = (sign_up("olga"), sign_up("stranger"))
    (path, _) = (new_festival(olga).path, new_festival(olga))
    expect olga.get(path).text_at("name") == "Mudstock"
    next = olga.get("/festivals?limit=1").text_at("next")
    expect olga.get("/festivals?from={next}").int_at("festivals.size") == 1

    expect stranger.get("/festivals").int_at("festivals.size") == 0
    expect stranger.get(path).status() == 404 and stranger.delete(path).status() == 404
    expect olga.delete(path).status() == 204 and olga.get(path).status() == 404
  })
}

test "a repeated key gets the first reply, even once its festival is deleted" {
  with_server(() => {
    cy = sign_up("cy")
    retrying = cy.with_header("idempotency-key", "once")
    id = retrying.post("/festivals", `{"name":"Mudstock"}`).text_at("id")
    expect cy.delete("/festivals/{id}").status() == 204

    repeated = retrying.post("/festivals", `{"name":"Mudstock"}`)
    expect repeated.status() == 201 and repeated.text_at("id") == id
    expect cy.get("/festivals/{id}").status() == 404
  })
}

test "a leader sees the festival, but only the organizer changes it" {
  with_server(() => {
    festival = mudstock()
    (path, ann) = (festival.path, festival.leader("ann"))
    expect ann.get("/festivals").int_at("festivals.size") == 1
    expect ann.get(path).json_at("crews.1")
      == `{"number":2,"name":"Moles","leader":"bo","people":4,"minutes":480,"training":[],"credit":0}`
    expect ann.post("{path}/crews", crew_form(voles, "olga")).status() == 403
    expect ann.put("{path}/crews/1", crew_form(Crew { ..otters, minutes: 0 }, "ann")).status()
      == 403
    expect ann.delete(path).status() == 403

    // The organizer may lead a crew too, and the leader that she replaces is shut out.
    expect festival.replace_crew(1, otters, "olga").status() == 200
    expect festival.organizer.get("/festivals").int_at("festivals.size") == 1
    expect ann.get(path).status() == 404 and ann.get("/festivals").int_at("festivals.size") == 0
  })
}

test "a crew needs a name and a leader of its own, and there are at most 40" {
  with_server(() => {
    festival = mudstock()
    expect festival.add_crew(Crew { ..voles, name: "OTTERS" }, "olga").contains("name_taken")
    expect festival.add_crew(voles, "Ann").contains("already_leading")
    expect festival.add_crew(voles, "nobody").status() == 400
    over_a_day = `{"name":"Voles","leader":"olga","people":4,"minutes":1441}`
    expect festival.organizer.post("{festival.path}/crews", over_a_day).status() == 400
    for number in [0, 3] {
      expect festival.replace_crew(number, voles, "olga").status() == 404
    }

    for number in 3..=41 {
      added = festival.add_crew(Crew { name: "{number}", people: 1, minutes: 1 })
      expect added.status() == if number <= 40 { 201 } else { 409 }
    }
  })
}
