// What everyone at a festival may see of a round.
import error
import json { Json }
import ./report { Report, left_on }
import ./round { CrewRecord, Outcome, Round }
import ./sign_off { SignOff }
import ./state { State }
import ./work { Job, Trainings }

// An open round has `voted`, the numbers of the crews whose ballots are in. A closed one has
// `crews`, `uncovered` and `signed_off`, and once that's true, `leftovers`.
pub data RoundView is Json {
  number: Int,
  status: Text,
  closes_at: Moment?,
  carry_from: Int?,
  drop: List<Text>?,
  jobs: List<RoundJob>,
  voted: List<Int>? = none,
  crews: List<CrewResult>? = none,
  uncovered: List<UncoveredJob>? = none,
  signed_off: Bool? = none,
  leftovers: List<Job>? = none,
  carried_to: Int? = none,
}

pub data RoundJob {
  name: Text,
  person_minutes: Int,
  min_people: Int,
  training: Trainings,
  carried: Int,
}

pub data CrewResult {
  number: Int,
  name: Text,
  voted: Bool,
  reported: Bool,
  jobs: List<ListedJob>,
  minutes: Int,
  dread: Int,
  credit_before: Int,
  credit_after: Int,
  forfeit: Int?,
  correction: Int?,
}

pub data ListedJob { name: Text, minutes: Int, left: Int }
pub data UncoveredJob { name: Text, reason: Reason }
pub type Reason = no_qualified_crew | no_time

pub fn round_view(state: State, id: Str, number: Int) -> RoundView {
  round = error.found(state.rounds.get((id, number)))
  var view = RoundView {
    number,
    status: status_name(round),
    closes_at: round.closes_at,
    carry_from: round.carry?.from,
    drop: round.carry?.drop,
    jobs: List.filled_by(round.jobs.size, at => round_job(round, at)),
  }

  match round.status {
    :open => view.voted = crews_that_voted(state, id, number)
    :closed(outcome) => {
      (reports, signed) = (state.reports_on(id, number, outcome), state.sign_offs.get((id, number)))
      view.crews = List.filled_by(
        reports.size,
        at => crew_result(round.jobs, outcome, at, reports[at], signed),
      )
      view.uncovered = outcome.division.uncovered.map(at => uncovered_job(round.jobs[at], outcome))
      view.signed_off = signed is not none
      view.leftovers = state.leftovers_of(id, number)
      view.carried_to = state.carried_to(id, number)
    }
    :canceled => {}
  }

  view
}

fn round_job(round: Round, at: Size) -> RoundJob {
  Job { name, person_minutes, min_people, training } = round.jobs[at]
  carried = if round.carry is some(carry) { carry.carried[at] } else { 0 }
  RoundJob { name, person_minutes, min_people, training, carried }
}

fn crew_result(
  jobs: [Job],
  outcome: Outcome,
  at: Size,
  report: Report?,
  signed: SignOff?,
) -> CrewResult {
  CrewRecord { crew, voted, credit_before, credit_after } = outcome.crews[at]
  list = outcome.division.lists[at]
  CrewResult {
    number: at + 1,
    name: crew.name,
    voted,
    reported: report is not none,
    jobs: List.filled_by(list.jobs.size, nth => {
      job = jobs[list.jobs[nth]]
      ListedJob { name: job.name, minutes: crew.minutes_for(job), left: left_on(report, nth) }
    }),
    minutes: list.minutes,
    dread: list.dread,
    credit_before,
    credit_after,
    forfeit: signed.map(it => it.forfeits[at]),
    correction: signed.map(it => it.corrections[at]),
  }
}

fn uncovered_job(job: Job, outcome: Outcome) -> UncoveredJob {
  has_takers = outcome.crews.any(it => it.crew.is_working() and it.crew.is_qualified_for(job))
  UncoveredJob { name: job.name, reason: if has_takers { :no_time } else { :no_qualified_crew } }
}

fn crews_that_voted(state: State, id: Str, number: Int) -> List<Int> {
  festival = state.festivals.get(id) else panic("a round's festival is there")
  var numbers = List<Int>()
  for at, crew in festival.crews {
    if state.ballot_of(crew, (id, number, at)) is not none { numbers.push(at + 1) }
  }

  numbers
}

pub fn status_name(round: Round) -> Text {
  match round.status {
    :open => "open"
    :closed(_) => "closed"
    :canceled => "canceled"
  }
}
