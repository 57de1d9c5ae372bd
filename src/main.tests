// These tests run the real server on a simulated network, disk and clock.
import server/access_test { Customer }
import server/request_search
import server/scenarios { TestClient, anonymous, as_user, day, kill, start, wait }

fn with_server(scenario: fn()) { scenarios.run(main, scenario) }

fn sign_up(name: Str) -> TestClient {
  as_user(name).with_login(anonymous().post("/join", "name={name}&password={name}+password", :form))
}

fn log_in(name: Str) -> TestClient {
  as_user(name)
    .with_login(anonymous().post("/login", "name={name}&password={name}+password", :form))
}

test "a member may organize ten festivals, which outlast a crash" with scenarios {
  with_server(() => {
    olga = sign_up("olga")
    expect anonymous().post("/festivals", `{"name":"Mudstock"}`).status() == 401
    expect olga.post("/festivals", `{"name":" "}`).status() == 400
    for _ in 0..10 {
      expect olga.post("/festivals", `{"name":"Mudstock"}`).status() == 201
    }

    kill()
    start([])
    expect olga.post("/festivals", `{"name":"Mudstock"}`).status() == 409
  })
}

// Returns the festival's path.
fn new_festival(organizer: TestClient) -> Text {
  id = organizer.post("/festivals", `{"name":"Mudstock"}`).text_at("id")
  "/festivals/{id}"
}

test "a festival is listed, shown and deleted, but not by a stranger" with scenarios {
  with_server(() => {
    (olga, stranger) = (sign_up("olga"), sign_up("stranger"))
    (festival, _) = (new_festival(olga), new_festival(olga))
    expect olga.get(festival).text_at("name") == "Mudstock"
    next = olga.get("/festivals?limit=1").text_at("next")
    expect olga.get("/festivals?from={next}").int_at("festivals.size") == 1

    expect stranger.get("/festivals").int_at("festivals.size") == 0
    expect stranger.get(festival).status() == 404 and stranger.delete(festival).status() == 404
    expect olga.delete(festival).status() == 204 and olga.get(festival).status() == 404
  })
}

test "an old session needs the password to delete the account" with scenarios {
  with_server(() => {
    ann = sign_up("ann")
    wait(day)
    expect ann.delete("/me").status() == 403
    expect ann.call("DELETE", "/me", `{"password":"ann password"}`).status() == 204
  })
}

// Creates one festival's people. The next two tests find each route by themselves.
fn set_up_customer(name: Str) -> Customer {
  (organizer, spare) = (sign_up(name), log_in(name))
  Customer { people: [organizer], leavers: [(spare, spare.new_request("POST", "/logout", ""))] }
}

test "each route keeps festivals apart" with scenarios {
  set_time_limit(5m)
  access_test.run(with_server, set_up_customer)
}

test "no sequence of requests breaks a rule" (seed: request_search.Seed) with scenarios {
  request_search.run(with_server, seed, set_up_customer)
}
