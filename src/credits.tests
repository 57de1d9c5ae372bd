fn after_rounds(rounds: List<List<Size?>>) -> List<Int> {
  var credits = Credits()
  for dread in rounds {
    while credits.by_crew.size < dread.size { credits.add_crew() }
    credits.settle(dread)
  }

  credits.by_crew
}

test "a crew is credited with what it bore above the average" {
  expect after_rounds([[400, 100, 100]]) == [200, -100, -100]
  expect after_rounds([[400, 100, 100], [0, 300, 300]]) == [0, 0, 0]
}

test "an odd point goes on the heaviest crew's share" {
  expect after_rounds([[0, 1, 0]]) == [0, 0, 0]
  expect after_rounds([[0, 5, 3]]) == [-2, 2, 0]
}

test "a crew with the day off keeps its credit, and a new one starts from nothing" {
  expect after_rounds([[300, 100], [none, 500, 100]]) == [100, 100, -200]
  expect after_rounds([[300, 100], [none, none]]) == [100, -100]
  expect after_rounds([[]]) == []
}

test "of crews with equal loads, the lowest number gets the odd point" {
  expect equal_shares(5, [7, none, 7, 7]) == [2, 0, 2, 1]
  expect equal_shares(5, [-7, none, -7, 7]) == [2, 0, 1, 2]
  expect equal_shares(0, [none]) == [0]
}
