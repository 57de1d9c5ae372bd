// How a test starts the server, and the tests that find each of its routes by themselves. The
// scenes of each subject are in src/scenes.
import server/access_test { Customer }
import server/request_search
import server/scenarios
import ./samples { new_job }
import ./scenes/setup { crew_form, new_festival, otters, round_form, sign_up }
import ./work { Crew }

pub fn with_server(scene: fn()) { scenarios.run(main, scene) }

// Under the real limit of 64 MiB, it takes about 1,500 festivals to fill one change.
fn serve_with_small_changes() -> u8 {
  serve(saved_state.Options { max_change_bytes: 8 << 10 }) catch _ { return 1 }
  0
}

pub fn with_small_changes(scene: fn()) { scenarios.run(serve_with_small_changes, scene) }

// Creates one festival's people, and takes it through everything that a festival can do.
fn set_up_customer(name: Str) -> Customer {
  (organizer, leader, spare) = (sign_up(name), sign_up("{name}_lead"), sign_up("{name}_spare"))
  crews = [Crew { ..otters, name: "{name} crew" }, Crew { ..otters, name: "{name} extra" }]
  festival = new_festival(organizer, [leader, spare], crews)

  jobs = [new_job("{name} drains", 240), new_job("campsite", 480), new_job("bins", 10)]
  expect festival.open_round(round_form(jobs)).cancel().status() == 200

  second = festival.open_and_vote(jobs, [[700, 300]])
  expect second.close().status() == 200
  expect second.report(leader, 1, `{"campsite":60,"bins":5}`).status() == 204
  expect second.sign_off().status() == 200
  expect second.take_back().status() == 200
  expect second.sign_off().status() == 200

  third = festival.open_round(round_form(jobs, carry_from: 2, drop: ["campsite", "bins"]))
  expect third.vote(leader, [700, 300]).status() == 204

  dismissal = organizer.new_request("PUT", "{festival.path}/crews/2", crew_form(crews[1], name))
  Customer { people: [organizer, leader], leavers: [(spare, dismissal)] }
}

test "each route keeps festivals apart" with scenarios {
  set_time_limit(5m)

  // An organizer may name any member as a leader, even one who is at another festival too.
  access_test.run(with_server, set_up_customer, [
    :shared_input("POST /festivals/:id/crews", "leader"),
    :shared_input("PUT /festivals/:id/crews/:number", "leader"),
  ])
}

test "no sequence of requests breaks a rule" (seed: request_search.Seed) with scenarios {
  set_time_limit(120s)
  request_search.run(with_server, seed, set_up_customer)
}
