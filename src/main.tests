// These tests run the real server on a simulated network, disk and clock.
import json
import tasks
import server/access_test { Customer }
import server/request_search
import server/scenarios {
  Reply, TestClient, becomes_true, anonymous, as_user, day, kill, move_clock, start, wait,
}
import ./samples { asbestos, needing, new_job, random_crew, random_jobs, random_points }
import ./work { Crew, Job, Training }

pub fn with_server(scene: fn()) { scenarios.run(main, scene) }

// Under the real limit of 64 MiB, it takes about 1,500 festivals to fill one change.
fn serve_with_small_changes() -> u8 {
  serve(saved_state.Options { max_change_bytes: 8 << 10 }) catch _ { return 1 }
  0
}

pub fn with_small_changes(scene: fn()) { scenarios.run(serve_with_small_changes, scene) }

fn sign_up(name: Str) -> TestClient {
  as_user(name).with_login(anonymous().post("/join", "name={name}&password={name}+password", :form))
}

// Returns the festival's path.
fn new_festival(organizer: TestClient) -> Text {
  id = organizer.post("/festivals", `{"name":"Mudstock"}`).text_at("id")
  "/festivals/{id}"
}

// Four people, with eight hours unless it says otherwise.
fn crew_form(name: Str, leader: Str, minutes: Int = 480) -> Text {
  json.object()
    .put("name", name)
    .put("leader", leader)
    .put("people", 4)
    .put("minutes", minutes)
    .finish()
}

fn carrying(from: Int, jobs: [Job], drop: [Text] = []) -> Text {
  json.object().put("carry_from", from).put("jobs", jobs).put("drop", drop).finish()
}

// Creates one festival's people. The next two tests find each route by themselves.
fn set_up_customer(name: Str) -> Customer {
  (organizer, leader, spare) = (sign_up(name), sign_up("{name}_lead"), sign_up("{name}_spare"))
  path = new_festival(organizer)
  expect organizer.post("{path}/crews", crew_form("{name} crew", "{name}_lead")).status() == 201
  expect organizer.post("{path}/crews", crew_form("{name} extra", "{name}_spare")).status() == 201

  listed = [new_job("{name} drains", 240), new_job("campsite", 480), new_job("bins", 10)]
  jobs = json.object().put("jobs", listed).finish()
  expect organizer.post("{path}/rounds", jobs).status() == 201
  expect organizer.post("{path}/rounds/1/cancel", "").status() == 200
  expect organizer.post("{path}/rounds", jobs).status() == 201
  points = json.object().put("{name} drains", 700).put("campsite", 300)
  ballot = json.object().object("points", points).finish()
  expect leader.put("{path}/rounds/2/ballot", ballot).status() == 204
  expect organizer.post("{path}/rounds/2/close", "").status() == 200
  left = json.object().object("left", json.object().put("campsite", 60).put("bins", 5)).finish()
  expect leader.put("{path}/rounds/2/crews/1/report", left).status() == 204
  expect organizer.post("{path}/rounds/2/sign-off", "").status() == 200
  expect organizer.delete("{path}/rounds/2/sign-off").status() == 200
  expect organizer.post("{path}/rounds/2/sign-off", "").status() == 200
  expect organizer.post("{path}/rounds", carrying(2, listed, ["campsite", "bins"])).status() == 201
  expect leader.put("{path}/rounds/3/ballot", ballot).status() == 204

  dismissal = organizer.new_request("PUT", "{path}/crews/2", crew_form("{name} extra", name))
  Customer { people: [organizer, leader], leavers: [(spare, dismissal)] }
}

test "each route keeps festivals apart" with scenarios {
  set_time_limit(5m)

  // An organizer may name any member as a leader, even one who is at another festival too.
  access_test.run(with_server, set_up_customer, [
    :shared_input("POST /festivals/:id/crews", "leader"),
    :shared_input("PUT /festivals/:id/crews/:number", "leader"),
  ])
}

test "no sequence of requests breaks a rule" (seed: request_search.Seed) with scenarios {
  set_time_limit(120s)
  request_search.run(with_server, seed, set_up_customer)
}
