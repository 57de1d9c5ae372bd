import ./division { JobList }

// Each row is a crew's minutes, its dread, and how far its credit moved.
fn is_settled(rows: List<(Int, Int, Int)>) -> Bool {
  crews = rows.map(((minutes, _, change)) => CrewRecord {
    crew: Crew { name: "crew", people: 1, minutes },
    voted: true,
    credit_before: 7,
    credit_after: 7 + change,
  })

  lists = rows.map(((_, dread, _)) => JobList { jobs: [], minutes: 0, dread })
  Outcome { crews, division: Division { lists, uncovered: [] } }.is_settled()
}

test "a working crew's share is the average, rounded up or down" {
  expect is_settled([(60, 5, 2), (60, 0, -2)]) and is_settled([(60, 5, 3), (60, 0, -3)])
  expect not is_settled([(60, 6, 2), (60, 0, -3)]) and not is_settled([(60, 6, 4), (60, 0, -3)])
  expect is_settled([])
}

test "a crew with the day off has no dread, no share and no change" {
  expect is_settled([(60, 6, 3), (60, 0, -3), (0, 0, 0)])
  expect not is_settled([(60, 6, 4), (60, 0, -2), (0, 0, -2)])
  expect not is_settled([(60, 5, 3), (60, 0, -2), (0, 0, -1)])
  expect not is_settled([(60, 6, 2), (60, 0, -4), (0, 2, 0)])
}
