// Puts an earlier round's leftovers together with a new round's jobs.
import unicode
import ./round { Jobs }
import ./work { Job, PersonMinutes }

// `carried` has the person-minutes that each job inherited.
pub data Combined { jobs: Jobs, carried: List<Size> }

pub type CarryError = unknown_job | wrong_job_count | too_much_work

pub fn combine(leftovers: [Job], drop: [Text], new_jobs: [Job]) -> Combined {
  // No work is lost or doubled.
  claim if succeeds {
    result.carried.sum()
        == leftovers.sum(job => if drop.has(job.name) { 0 } else { job.person_minutes })
      and result.jobs.sum(job => job.person_minutes)
        == new_jobs.sum(job => job.person_minutes) + result.carried.sum()
  }

  // The leftovers that aren't dropped or absorbed come first, in order and as they were.
  claim if succeeds {
    ahead = leftovers.filter(
      job => not drop.has(job.name)
        and not new_jobs.any(new => { unicode.name_key(new.name) == unicode.name_key(job.name) })
    )

    result.jobs.size == ahead.size + new_jobs.size
      and result.carried.size == result.jobs.size
      and every at, job in ahead {
        result.jobs[at] == job and result.carried[at] == job.person_minutes
      }
  }

  // The new jobs follow, changed only by the minutes that they inherit.
  claim if succeeds {
    every nth, new in new_jobs {
      at = result.jobs.size - new_jobs.size + nth
      result.jobs[at].person_minutes == new.person_minutes + result.carried[at]
        and Job { ..result.jobs[at], person_minutes: new.person_minutes } == new
    }
  }

  if drop.any(name => not leftovers.any(job => job.name == name)) { fail CarryError.unknown_job }

  keys = new_jobs.map(job => unicode.name_key(job.name))
  var ahead = List<Job>(), gained: List<Size> = List.filled(new_jobs.size, 0)
  for done, job in leftovers {
    invariant ahead.sum(it => it.person_minutes) + gained.sum()
      == leftovers[..done].sum(it => if drop.has(it.name) { 0 } else { it.person_minutes })
    invariant ahead == leftovers[..done].filter(
      it => not drop.has(it.name) and not keys.has(unicode.name_key(it.name))
    )

    if drop.has(job.name) { continue }
    if keys.find(unicode.name_key(job.name)) is some(nth) {
      gained[nth] += job.person_minutes
    } else {
      ahead.push(job)
    }
  }

  prove ahead == leftovers.filter(
    job => not drop.has(job.name)
      and not new_jobs.any(new => { unicode.name_key(new.name) == unicode.name_key(job.name) })
  )

  grown = List.filled_by(new_jobs.size, nth => {
    total = new_jobs[nth].person_minutes + gained[nth]
    person_minutes = PersonMinutes.of(total) else fail CarryError.too_much_work
    Job { ..new_jobs[nth], person_minutes }
  })

  prove every nth, new in new_jobs {
    grown[nth].person_minutes == new.person_minutes + gained[nth]
      and Job { ..grown[nth], person_minutes: new.person_minutes } == new
  }

  prove grown.sum(job => job.person_minutes)
    == new_jobs.sum(job => job.person_minutes) + gained.sum()
  inherited: List<Size> = ahead.map(job => job.person_minutes)
  jobs = Jobs.of(ahead + grown) else fail CarryError.wrong_job_count
  Combined { jobs, carried: inherited + gained }
}
