import ./plan { Bidder }
import ./samples { bidder, hour, plan_of }

fn after_a_pass(bidders: List<Bidder>, crew_of: List<Size?>) -> List<Size?> {
  var plan = plan_of(bidders, crew_of)
  expect cover_by_urgency(edit plan) == (plan.crew_of != crew_of)
  plan.crew_of
}

test "a job takes the place of a less urgent one, and never of a more urgent one" {
  expect after_a_pass([hour([60, 60])], [none, 0]) == [0, none]
  expect after_a_pass([hour([60, 60])], [0, none]) == [0, none]
  expect after_a_pass([hour([30, 31, 30])], [0, none, 0]) == [0, none, 0]
}

test "nothing is given up for a job that the crew couldn't do anyway" {
  expect after_a_pass([hour([each(0, 61), 60])], [none, 0]) == [none, 0]
}

test "a crew gives up as many jobs as it must, and keeps the most urgent that still fit" {
  expect after_a_pass([hour([60, 20, 20, 20])], [none, 0, 0, 0]) == [0, none, none, none]
  expect after_a_pass([hour([30, 20, 20, 10, 10])], [none, 0, 0, 0, 0]) == [0, 0, none, 0, none]
}

test "nothing is given up while another crew has room, however heavy that crew is" {
  heavy = Bidder { ..hour([60, 0]), credit: 5_000 }
  expect after_a_pass([hour([60, 60]), heavy], [none, 0]) == [1, 0]
}

test "the crew that would give up the least urgent work takes the job" {
  bidders: List<Bidder> = [hour([60, 60, 0, 0]), hour([60, 0, 30, 30])]
  expect after_a_pass(bidders, [none, 0, 1, 1]) == [1, 0, none, none]
}

test "of the crews that have room, the one that it leaves the lightest takes the job" {
  expect after_a_pass([bidder(60, [5], [2]), bidder(60, [5], [1])], [none]) == [1]
}

test "a job that's given up goes to a crew with room, or takes a less urgent job's place" {
  first = hour([60, 60, 0])
  expect after_a_pass([first, hour([0, 30, 30])], [none, 0, 1]) == [0, 1, 1]
  expect after_a_pass([first, hour([0, 60, 60])], [none, 0, 1]) == [0, 1, none]
}
