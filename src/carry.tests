const bins = Job { name: "bins", person_minutes: 120, min_people: 3, training: ["gloves"] }
const signs = Job { name: "signs", person_minutes: 90 }

test "a new job absorbs a leftover on its own terms" {
  new = Job { name: each("BINS", " bins "), person_minutes: 10 }
  expect combine([bins], [], [signs, new])
    == Combined { jobs: [signs, Job { ..new, person_minutes: 130 }], carried: [0, 120] }
}

test "a leftover is dropped by its exact name, and then nothing inherits it" {
  expect combine([bins, signs], ["bins"], [bins])
    == Combined { jobs: [signs, bins], carried: [90, 0] }
  expect combine([bins], ["Bins"], [signs]) fails :unknown_job
  expect combine([bins], ["signs"], [signs]) fails :unknown_job
}

test "the limit on jobs counts what's left after dropping and absorbing" {
  many = List.filled_by(200, at => Job { name: "job {at}", person_minutes: 1 })
  expect combine(many, [], many).jobs.size == 200
  expect combine(many, ["job 7"], [signs]).jobs.size == 200
  expect combine(many, [], [signs]) fails :wrong_job_count
  expect combine([], [], []) fails :wrong_job_count
}
