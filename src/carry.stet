// Puts an earlier round's leftovers together with a new round's jobs.
import unicode
import ./round { Jobs }
import ./state { keeps_needs }
import ./work { Crew, Job, PersonMinutes, Training, Trainings }

// `carried` has the person-minutes that each job inherited.
pub data Combined { jobs: Jobs, carried: List<Size> }

pub type CarryError = unknown_job | wrong_job_count | too_much_work | too_much_training

pub fn combine(leftovers: [Job], drop: [Text], new_jobs: [Job]) -> Combined {
  // No work is lost or doubled.
  claim if succeeds {
    result.carried.sum()
        == leftovers.sum(job => if drop.has(job.name) { 0 } else { job.person_minutes })
      and result.jobs.sum(job => job.person_minutes)
        == new_jobs.sum(job => job.person_minutes) + result.carried.sum()
  }

  // The leftovers that aren't dropped or absorbed come first, in order and as they were.
  claim if succeeds {
    ahead = leftovers.filter(
      job => not drop.has(job.name)
        and not new_jobs.any(new => { unicode.name_key(new.name) == unicode.name_key(job.name) })
    )

    result.jobs.size == ahead.size + new_jobs.size
      and result.carried.size == result.jobs.size
      and every at, job in ahead {
        result.jobs[at] == job and result.carried[at] == job.person_minutes
      }
  }

  // The new jobs follow, with their own names and needs, and the minutes that they inherit. One
  // that inherits none is unchanged.
  claim if succeeds {
    every nth, new in new_jobs {
      at = result.jobs.size - new_jobs.size + nth
      result.jobs[at].person_minutes == new.person_minutes + result.carried[at]
        and result.jobs[at].name == new.name
        and result.jobs[at].needs_at_least(new)
        and if result.carried[at] == 0 { result.jobs[at] == new }
    }
  }

  // Each leftover that isn't dropped goes to a job of its name, which needs all that it did.
  claim if succeeds {
    every left in leftovers {
      drop.has(left.name)
        or any at, job in result.jobs { takes_over(job, result.carried[at], left) }
    }
  }

  // So the jobs pass the stored rule about that.
  claim if succeeds { keeps_needs(leftovers, drop, result.jobs) }

  if drop.any(name => not leftovers.any(job => job.name == name)) { fail CarryError.unknown_job }

  keys = new_jobs.map(job => unicode.name_key(job.name))
  var ahead = List<Job>(), grown = copy new_jobs, gained: List<Size> = List.filled(new_jobs.size, 0)
  for done, job in leftovers {
    invariant ahead.sum(it => it.person_minutes) + gained.sum()
      == leftovers[..done].sum(it => if drop.has(it.name) { 0 } else { it.person_minutes })
    invariant ahead == leftovers[..done].filter(
      it => not drop.has(it.name) and not keys.has(unicode.name_key(it.name))
    )

    invariant grown.size == new_jobs.size and gained.size == new_jobs.size
    invariant grown.sum(it => it.person_minutes)
      == new_jobs.sum(it => it.person_minutes) + gained.sum()
    invariant every nth, new in new_jobs {
      grown[nth].person_minutes == new.person_minutes + gained[nth]
        and grown[nth].name == new.name
        and grown[nth].needs_at_least(new)
        and if gained[nth] == 0 { grown[nth] == new }
    }

    invariant every left in leftovers[..done] {
      drop.has(left.name)
        or ahead.has(left)
        or any nth, it in grown { takes_over(it, gained[nth], left) }
    }

    if drop.has(job.name) { continue }
    if keys.find(unicode.name_key(job.name)) is some(nth) {
      grown[nth] = absorb(grown[nth], job)
      gained[nth] += job.person_minutes
    } else {
      ahead.push(job)
    }
  }

  prove ahead == leftovers.filter(
    job => not drop.has(job.name)
      and not new_jobs.any(new => { unicode.name_key(new.name) == unicode.name_key(job.name) })
  )

  inherited: List<Size> = ahead.map(job => job.person_minutes)
  jobs = Jobs.of(ahead + grown) else fail CarryError.wrong_job_count
  Combined { jobs, carried: inherited + gained }
}

// Whether a job's own person-minutes would fit some crew, but with those that it inherits it fits
// none. It would then stay uncovered, and grow again each day that it's carried.
pub fn outgrows_everyone(job: Job, carried: Size, crews: [Crew]) -> Bool {
  own = PersonMinutes.of(job.person_minutes - carried) else return false  // It's just a leftover.
  alone = Job { ..job, person_minutes: own }
  crews.any(crew => crew.could_do(alone)) and not crews.any(crew => crew.could_do(job))
}

spec fn takes_over(job: Job, carried: Int, left: Job) -> Bool {
  unicode.name_key(job.name) == unicode.name_key(left.name)
    and carried >= left.person_minutes
    and job.needs_at_least(left)
}

// A new job takes on a leftover's work, and so needs whatever that did.
fn absorb(job: Job, leftover: Job) -> Job {
  claim if succeeds {
    result.name == job.name
      and result.person_minutes == job.person_minutes + leftover.person_minutes
      and result.min_people == max(job.min_people, leftover.min_people)
  }

  // Its own training comes first, and the rest is just what the leftover adds.
  claim if succeeds {
    result.training.first_items(job.training.size) == job.training and every kind: Training {
      result.training.has(kind) == (job.training.has(kind) or leftover.training.has(kind))
    }
  }

  // No crew is qualified for it that wasn't for the leftover.
  claim if succeeds {
    every crew: Crew {
      if crew.is_qualified_for(result) { crew.is_qualified_for(leftover) }
    }
  }

  person_minutes = PersonMinutes.of(job.person_minutes + leftover.person_minutes)
    else fail CarryError.too_much_work

  var merged: List<Training> = copy job.training
  for needed in leftover.training { merged.push_unique(needed) }
  training = Trainings.of(merged) else fail CarryError.too_much_training
  Job { ..job, person_minutes, min_people: max(job.min_people, leftover.min_people), training }
}
