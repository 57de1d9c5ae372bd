// What a crew says is left of its jobs, once a round has closed.
import ./work { Job }

// This has no upper bound, so that any amount over a job's total gets the same refusal.
pub type MinutesLeft = Int where 0 <= it

// `left` has the person-minutes still to do on each job, in the order of the crew's list.
pub data Report { left: List<MinutesLeft>, by_organizer: Bool }

// A crew with no report has done its whole list.
pub fn left_on(report: Report?, nth: Size) -> MinutesLeft {
  if report is some(sent) { sent.left[nth] } else { 0 }
}

pub type ReportError = unknown_job | too_much_left

// Reads the minutes left on a crew's jobs, which are given by name. A job that's left out is done.
pub fn read_left(listed: [Job], by_name: Map<Text, MinutesLeft>) -> List<MinutesLeft> {
  // Nothing is refused but a job that isn't on the list, or more than a job's total.
  claim succeeds
    == ((every name, _ in by_name {
      any job in listed { job.name == name }
    }) and every job in listed { (by_name.get(job.name) else 0) <= job.person_minutes })

  claim if succeeds { result.size == listed.size }
  claim if succeeds {
    every nth, job in listed { result[nth] == (by_name.get(job.name) else 0) }
  }

  if by_name.any((name, _) => not listed.any(job => job.name == name)) {
    fail ReportError.unknown_job
  }

  if listed.any(job => (by_name.get(job.name) else 0) > job.person_minutes) {
    fail ReportError.too_much_left
  }

  listed.map(job => by_name.get(job.name) else 0)
}
