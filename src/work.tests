const drains = Job {
  name: "drains",
  person_minutes: 100,
  min_people: 3,
  training: ["hazmat", "confined-space"],
}

fn crew(people: People, training: Trainings) -> Crew {
  Crew { name: "Otters", people, minutes: 60, training }
}

test "a crew needs enough people, and all of a job's training" {
  expect crew(3, ["confined-space", "forklift", "hazmat"]).is_qualified_for(drains)
  expect not crew(2, ["confined-space", "hazmat"]).is_qualified_for(drains)
  expect not crew(9, ["hazmat"]).is_qualified_for(drains)
  expect crew(1, []).is_qualified_for(Job { name: "litter", person_minutes: 1 })
}

test "a larger crew finishes sooner, and time is rounded up" {
  expect crew(3, []).minutes_for(drains) == 34
  expect crew(4, []).minutes_for(drains) == 25
  expect crew(1_000, []).minutes_for(drains) == 1
}

test "a training has one spelling" {
  expect Training.of("first-aid-2") is not none
  expect Training.of(each("", "Hazmat", "first aid")) is none
}
