// Jobs and crews, and what it takes for a crew to do a job.
import json { Json }
import unicode

pub type Name = Text
  where it.char_count() <= 80 and not unicode.trim(it).is_empty(), "must have 1 to 80 characters"

// A kind of training, such as "first-aid". It has only one spelling, so that a job isn't left
// uncovered because its "Hazmat" isn't a crew's "hazmat".
pub type Training = Text
  where 1 <= it.size <= 40 and it.bytes.all(byte => byte is 'a'..='z' | '0'..='9' | '-'),
    "must have 1 to 40 lower-case letters, digits or hyphens"

pub type Trainings = List<Training> where it.size <= 20
pub type People = Int where 1 <= it <= 1_000
pub type PersonMinutes = Int where 1 <= it <= 1_000_000
pub type ShiftMinutes = Int where 0 <= it <= 24 * 60

pub data Job is Json {
  name: Name,
  person_minutes: PersonMinutes,
  min_people: People = 1,
  training: Trainings = [],
}

// Only claims and stored rules ask this, so it shares no mistake with the code that they check.
pub fn Job.needs_at_least(self, other: Job) -> Bool {
  @min_people >= other.min_people and other.training.all(needed => @training.has(needed))
}

// `minutes` is how long the crew can work in one round. A crew with none has the day off.
pub data Crew { name: Name, people: People, minutes: ShiftMinutes, training: Trainings = [] }

pub fn Crew.is_working(self) -> Bool { @minutes > 0 }

pub fn Crew.is_qualified_for(self, job: Job) -> Bool {
  claim result
    == (@people >= job.min_people and every needed in job.training {
      any held in @training { held == needed }
    })

  @people >= job.min_people and job.training.all(needed => @training.has(needed))
}

// The crew shares the job's work, and a part of a minute counts as a whole one.
pub fn Crew.minutes_for(self, job: Job) -> PersonMinutes {
  claim (result - 1) * @people < job.person_minutes <= result * @people

  job.person_minutes.ceil_div(@people)
}

// Whether the crew could do this job if it had no others.
pub fn Crew.could_do(self, job: Job) -> Bool {
  claim result == (@is_qualified_for(job) and job.person_minutes <= @people * @minutes)

  @minutes_for(job) <= @minutes and @is_qualified_for(job)
}
