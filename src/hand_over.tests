import ./plan { Bidder }
import ./samples { hour, plan_of }

fn after_one(bidders: List<Bidder>, crew_of: List<Size?>) -> List<Size?> {
  var plan = plan_of(bidders, crew_of)
  expect cover_by_hand_over(edit plan) == (plan.crew_of != crew_of)
  plan.crew_of
}

test "a crew hands over one job if that's enough, or else two, or else its whole list" {
  (idle, full): (Bidder, List<Size?>) = (hour([15, 15, 15, 15, 0]), [0, 0, 0, 0, none])
  expect after_one([hour([15, 15, 15, 15, 15]), idle], full) == [1, 0, 0, 0, 0]
  expect after_one([hour([15, 15, 15, 15, 16]), idle], full) == [1, 1, 0, 0, 0]
  expect after_one([hour([15, 15, 15, 15, 31]), idle], full) == [1, 1, 1, 1, 0]
}

test "the other crew has to be qualified, and have the time" {
  full = hour([30, 30, 60])
  expect after_one([full, hour([30, 30, 0])], [0, 0, none]) == [1, 1, 0]
  expect after_one([full, hour([30, each(0, 31), 0])], [0, 0, none]) == [0, 0, none]
}

test "nothing is handed over for a job that the crew couldn't do anyway" {
  expect after_one([hour([60, each(0, 61)]), hour([60, 0])], [0, none]) == [0, none]
}

test "the jobs go to just one other crew" {
  bidders: List<Bidder> = [hour([30, 30, 60]), hour([30, 0, 0]), hour([0, 30, 0])]
  expect after_one(bidders, [0, 0, none]) == [0, 0, none]
}

test "the most urgent job gets the room, however heavy the other crew is" {
  heavy = Bidder { ..hour([60, 0, 0]), credit: 5_000 }
  expect after_one([hour([60, 60, 60]), heavy], [0, none, none]) == [1, 0, none]
}
