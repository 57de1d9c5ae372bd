const bins = Job { name: "bins", person_minutes: 120, min_people: 3, training: ["gloves"] }
const signs = Job { name: "signs", person_minutes: 90 }

test "a new job absorbs a leftover's work and needs, and keeps its own place and spelling" {
  new = Job { name: each("BINS", " bins "), person_minutes: 10 }
  grown = Job { name: new.name, person_minutes: 130, min_people: 3, training: ["gloves"] }
  expect combine([bins], [], [signs, new]) == Combined { jobs: [signs, grown], carried: [0, 120] }
}

test "it needs the larger number of people" {
  (own, needed) = each((2, 3), (3, 3), (4, 4))
  expect combine([bins], [], [Job { ..bins, min_people: own }]).jobs[0].min_people == needed
}

fn training_after(own: Trainings, left: Trainings) -> Trainings {
  combine([Job { ..bins, training: left }], [], [Job { ..bins, training: own }]).jobs[0].training
}

test "its training is its own, and then each of the leftover's that it doesn't have yet" {
  expect training_after(["c", "a"], ["d", "a", "b"]) == ["c", "a", "d", "b"]
  expect training_after(["a", "a"], ["b", "a", "b"]) == ["a", "a", "b"]
}

test "the limit on training counts what the two jobs need together" {
  twenty: Trainings = List.filled_by(20, at => "kind-{at}")
  expect training_after(twenty, twenty.reversed()) == twenty
  expect training_after(copy twenty[..19], ["kind-19", "kind-19"]) == twenty
  expect training_after(twenty, ["gloves"]) fails :too_much_training
  expect training_after(["gloves"], twenty) fails :too_much_training
}

test "a leftover is dropped by its exact name, and then nothing inherits it" {
  expect combine([bins, signs], ["bins"], [bins])
    == Combined { jobs: [signs, bins], carried: [90, 0] }
  expect combine([bins], ["Bins"], [signs]) fails :unknown_job
  expect combine([bins], ["signs"], [signs]) fails :unknown_job
}

test "the limit on jobs counts what's left after dropping and absorbing" {
  many = List.filled_by(200, at => Job { name: "job {at}", person_minutes: 1 })
  expect combine(many, [], many).jobs.size == 200
  expect combine(many, ["job 7"], [signs]).jobs.size == 200
  expect combine(many, [], [signs]) fails :wrong_job_count
  expect combine([], [], []) fails :wrong_job_count
}

test "whether a job outgrows everyone goes by the crews that meet all of its needs" {
  grown = Job { ..bins, person_minutes: 301 }
  crew = Crew { name: "Otters", people: 3, minutes: 100, training: ["gloves"] }
  untrained = Crew { name: "Moles", people: 9, minutes: 480 }
  expect outgrows_everyone(grown, 1, [crew, untrained])
  expect not outgrows_everyone(grown, 1, [untrained]) and not outgrows_everyone(grown, 1, [])
  expect not outgrows_everyone(grown, 1, [crew, Crew { ..crew, minutes: 101 }])

  // Neither a new job nor a leftover that stands alone has absorbed anything.
  expect not outgrows_everyone(grown, each(0, 301), [crew])
}
