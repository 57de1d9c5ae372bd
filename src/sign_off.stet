// What a closed round's reports come to. This goes by person-minutes and published totals alone, so
// it tells nothing of a ballot.
import ./credits { equal_shares }
import ./division { JobList }
import ./report { Report, left_on }
import ./round { Outcome }
import ./work { Job }

// Each list has an entry for every crew that was in the round.
pub data SignOff { forfeits: List<Size>, corrections: List<Int> }

pub fn SignOff.new(jobs: [Job], outcome: Outcome, reports: [Report?]) -> SignOff {
  require outcome.is_settled()
  claim result.forfeits.size == outcome.crews.size
  claim result.corrections.size == outcome.crews.size and result.corrections.sum() == 0
  claim every at, list in outcome.division.lists {
    result.forfeits[at] == forfeit_for(jobs, list, reports[at])
  }

  // A working crew's share is within a point of the average forfeit, and a day off changes nothing.
  claim every at, record in outcome.crews {
    share = result.corrections[at] + result.forfeits[at]
    working = outcome.crews.count(each => each.crew.minutes > 0)
    if record.crew.minutes > 0 {
      (share - 1) * working < result.forfeits.sum() < (share + 1) * working
    } else {
      result.corrections[at] == 0
    }
  }

  // The odd points go to the heaviest crews, and in a tie to the lowest number.
  claim every a, first in outcome.crews {
    every b, second in outcome.crews {
      lists = outcome.division.lists
      gap = (first.credit_before + lists[a].dread) - (second.credit_before + lists[b].dread)
      if first.crew.minutes > 0 and second.crew.minutes > 0 and (gap > 0 or (gap == 0 and a < b)) {
        result.corrections[a] + result.forfeits[a] >= result.corrections[b] + result.forfeits[b]
      }
    }
  }

  // A crew that did its whole list never loses credit, and no crew loses more than its dread.
  claim every at, list in outcome.division.lists {
    result.corrections[at]
      >= if reports[at]?.left.sum() is none | some(0) { 0 } else { -list.dread }
  }

  Outcome { crews, division } = outcome
  forfeits: List<Size> =
    List.filled_by(crews.size, at => forfeit_for(jobs, division.lists[at], reports[at]))
  loads: List<Int?> = List.filled_by(crews.size, at => {
    if crews[at].crew.is_working() {
      crews[at].credit_before + division.lists[at].dread
    } else {
      none
    }
  })

  prove loads.count(load => load is not none) == crews.count(each => each.crew.minutes > 0)
  shares = equal_shares(forfeits.sum(), loads)
  SignOff { forfeits, corrections: List.filled_by(crews.size, at => shares[at] - forfeits[at]) }
}

// The corrections that undo this sign-off's.
pub fn SignOff.reversal(self) -> List<Int> {
  claim result.size == @corrections.size and result.sum() == 0
  claim every at, correction in @corrections { result[at] == -correction }

  if @corrections.sum() != 0 { panic("a saved sign-off's corrections sum to zero") }
  @corrections.map(correction => -correction)
}

fn forfeit_for(jobs: [Job], list: JobList, report: Report?) -> Size {
  claim result <= list.dread
  claim if report is some(sent) and not list.jobs.is_empty() {
    whole = list.jobs.sum(job => jobs[job].person_minutes)
    result * whole <= list.dread * sent.left.sum() < (result + 1) * whole
  } else {
    result == 0
  }

  sent = report else return 0
  if list.jobs.is_empty() { return 0 }

  (left, whole) = (sent.left.sum(), list.jobs.sum(job => jobs[job].person_minutes))
  if left > whole { panic("a report leaves at most its whole list") }
  list.dread * left / whole
}

// The uncovered jobs and those with work left, in their old order.
pub fn leftovers(jobs: [Job], lists: [JobList], reports: [Report?]) -> List<Job> {
  require reports.size == lists.size
  claim result.map(job => (job.name, job.min_people, job.training, Int(job.person_minutes)))
    == range_list(0, jobs.size)
      .filter(at => minutes_left(jobs, lists, reports, at) > 0)
      .map(
        at => (
          jobs[at].name,
          jobs[at].min_people,
          jobs[at].training,
          minutes_left(jobs, lists, reports, at),
        )
      )

  var found = List<Job>()
  for at, job in jobs {
    left = minutes_left(jobs, lists, reports, at)
    if left > 0 { found.push(Job { ..job, person_minutes: left }) }
  }

  found
}

fn minutes_left(jobs: [Job], lists: [JobList], reports: [Report?], job: Size) -> Int {
  require reports.size == lists.size

  // All of an uncovered job is left. Of any other, it's what its crew reported, or nothing.
  claim if lists.any(list => list.jobs.has(job)) {
    any crew, list in lists {
      any nth, held in list.jobs {
        held == job
          and if reports[crew] is some(sent) { sent.left.get(nth) == result } else { result == 0 }
      }
    }
  } else {
    result == jobs[job].person_minutes
  }

  for crew, list in lists {
    if list.jobs.find(job) is some(nth) { return left_on(reports[crew], nth) }
  }

  jobs[job].person_minutes
}
