import ./samples { jobs_of }

fn filled(pairs: List<(Text, Points)>) -> List<Points> {
  fill_in(jobs_of([5, 5, 5]), Map.of_pairs(pairs)).points
}

test "points are put in the round's order, and a job that's left out gets none" {
  expect filled([("job 2", 300), ("job 0", 700)]) == [700, 0, 300]
}

test "a ballot has to spend exactly its points, on the round's jobs" {
  expect filled([]) fails :wrong_total
  expect filled([("job 0", 999)]) fails :wrong_total
  expect filled([("job 0", 1_000), ("job 1", 1)]) fails :wrong_total
  expect filled([("job 0", 1_000), ("job 9", 0)]) fails :unknown_job
}
