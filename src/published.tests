// A closed round as a client reads it, and a check of all of it against the model.
import json { Json }
import ./model { Side, best_coverage, expect_no_trade, minutes_needed, points_that_count }
import ./ballot { Points }
import ./work { Crew, Job }

// What a test has told the server of a crew. `points` is the ballot that should count, if any.
pub data Sent { crew: Crew, points: List<Points>? = none, credit: Int = 0 }

data ListedJob { name: Text, minutes: Int }
data UncoveredJob { name: Text, reason: Text }

data CrewResult {
  number: Int,
  name: Text,
  voted: Bool,
  jobs: List<ListedJob>,
  minutes: Int,
  dread: Int,
  credit_before: Int,
  credit_after: Int,
}

data ClosedRound is Json { jobs: List<Job>, crews: List<CrewResult>, uncovered: List<UncoveredJob> }

// Checks the body of a closed round, and returns the credits that it leaves.
pub fn check_closed_round(body: Str, jobs: [Job], sent: [Sent]) -> List<Int> {
  round = json.decode<ClosedRound>(body)
  expect round.jobs == jobs and round.crews.size == sent.size

  sides = List.filled_by(sent.size, at => check_list(round.crews[at], at, jobs, sent))
  check_coverage(round.uncovered, jobs, sides)
  expect_no_trade(jobs, sides)
  check_credits(round.crews, sent)
  round.crews.map(crew => crew.credit_after)
}

fn check_list(shown: CrewResult, position: Size, jobs: [Job], sent: [Sent]) -> Side {
  Sent { crew, points, credit } = sent[position]
  expect shown.number == position + 1 and shown.name == crew.name
  expect shown.voted == (points is not none) and shown.credit_before == credit

  var list = List<Size>()
  for listed in shown.jobs {
    at = jobs.find_where(job => job.name == listed.name) else panic("a listed job is the round's")
    expect minutes_needed(crew, jobs[at]) == listed.minutes
    list.push(at)
  }

  counted = points_that_count(jobs, sent.map(it => it.crew), position, points)
  side = Side { crew, points: counted, credit, list }
  expect side.list.is_sorted() and side.load(jobs) == credit + shown.dread
  expect shown.minutes == shown.jobs.sum(job => job.minutes) and shown.minutes <= crew.minutes
  side
}

fn check_coverage(uncovered: [UncoveredJob], jobs: [Job], sides: [Side]) {
  var expected = List<UncoveredJob>()
  for at, is_covered in best_coverage(jobs, sides.map(side => side.crew)) {
    expect sides.sum(side => side.list.count(job => job == at)) == Int(is_covered)
    if is_covered { continue }

    job = jobs[at]
    has_takers = sides.any(it => it.crew.minutes > 0 and minutes_needed(it.crew, job) is not none)
    reason = if has_takers { "no_time" } else { "no_qualified_crew" }
    expected.push(UncoveredJob { name: job.name, reason })
  }

  expect uncovered == expected
}

// The part of the round's dread that was counted as this crew's own to bear.
fn CrewResult.share(self) -> Int { @dread - (@credit_after - @credit_before) }

fn check_credits(crews: [CrewResult], sent: [Sent]) {
  expect crews.sum(crew => crew.credit_after) == 0

  var working = List<CrewResult>()
  for at, crew in crews {
    if sent[at].crew.minutes > 0 {
      working.push(crew)
    } else {
      expect crew.credit_after == crew.credit_before
    }
  }

  // The shares are equal, but for an odd point on each of the heaviest crews'.
  for a in working {
    for b in working {
      if a.share() <= b.share() { continue }
      expect a.share() == b.share() + 1 and a.credit_before + a.dread >= b.credit_before + b.dread
    }
  }
}
