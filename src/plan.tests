import ./samples { bidder, plan_of }

test "a crew can take a job that it's qualified for, up to its last minute" {
  plan = plan_of([bidder(60, [40, 20, 21, 0], [1, 1, 1, 1])], [0, none, none, none])
  expect plan.can_take(1, 0)
  expect not plan.can_take(2, 0)
  expect not plan.can_take(3, 0)
}

test "a load is a crew's credit, plus its own points for its jobs" {
  owed = Bidder { ..bidder(60, [10, 20], [700, 300]), credit: 50 }
  var plan = plan_of([owed, bidder(60, [5, 5], [1, 999])], [0, 0])
  expect plan.load(0) == 1_050 and plan.load(1) == 0 and plan.minutes == [30, 0]

  plan.take_back(0)
  plan.give(0, 1)
  expect plan.load(0) == 350 and plan.load(1) == 1 and plan.minutes == [20, 5]
}
