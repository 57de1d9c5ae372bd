// Opens a round: checks what the organizer sent, and adds any leftovers that it carries.
import error
import json { Json }
import unicode
import ./carry { CarryError, Combined, combine, outgrows_everyone }
import ./festival { Festival }
import ./round { Carry, Jobs, Round }
import ./state { State }
import ./work { Crew, Job }

const max_rounds = 60

// A round that carries leftovers needn't be sent any jobs, so only too many can be refused as the
// field is read. The message gives the whole of a round's limit, as the one for too few does.
pub type AtMost200Jobs = List<Job> where it.size <= 200, "must have 1 to 200 items"

pub data RoundForm is Json {
  jobs: AtMost200Jobs = [],
  closes_at: Moment?,
  carry_from: Int?,
  drop: List<Text> = [],
}

// A form that has passed `check_form`. Each name is in `drop` just once.
pub type NewRound { jobs: List<Job>, closes_at: Moment?, carry_from: Int?, drop: List<Text> }

// Makes the checks that need no stored data, so that other writers don't wait for them.
pub fn check_form(take form: RoundForm) -> NewRound {
  RoundForm { jobs, closes_at, carry_from, drop } = take form

  // With nothing to carry, these are all of the round's jobs. Otherwise `combine` counts them.
  if carry_from is none {
    _ = error.check_field("jobs", Jobs.of(jobs), "must have 1 to 200 items")
  }

  // A ballot gives its points by name.
  names = Set.of(jobs.map(job => unicode.name_key(job.name)))
  error.check(names.size == jobs.size, "two jobs have the same name", code: "repeated_job")

  NewRound { jobs, closes_at, carry_from, drop: Set.of(drop).keys() }
}

// Returns the round's number. Callers see the order of these refusals, and `too_long` comes last.
pub fn open_round(
  edit state: State,
  id: Str,
  festival: Festival,
  new: NewRound,
  now: Moment,
) -> Int {
  number = next_number(state, id)
  leftovers = if new.carry_from is some(from) { free_leftovers(state, id, from) } else { [] }
  Combined { jobs, carried } = combine(leftovers, new.drop, new.jobs) catch e {
    fail refusal_for(e)
  }

  carry = new.carry_from.map(from => Carry { from, drop: new.drop, carried })
  round = Round { jobs, status: :open, closes_at: new.closes_at, carry }
  error.check(round.takes_ballots(now), "closes_at has already passed", code: "past_deadline")
  check_none_too_long(jobs, carried, festival.crews.map(led => led.crew))

  state.rounds.insert((id, number), round)
  number
}

// Fails unless the festival may open another round now.
fn next_number(state: State, id: Str) -> Int {
  latest = state.rounds.count_under(id)
  if latest >= max_rounds {
    fail error.conflict("a festival has at most {max_rounds} rounds", code: "too_many_rounds")
  }

  // A round starts from the credits that the one before it left.
  if latest > 0 {
    previous = state.rounds.get((id, latest)) else panic("rounds are numbered with no gaps")
    if previous.status is :open {
      fail error.conflict("round {latest} is still open", code: "round_open")
    }
  }

  latest + 1
}

// Fails unless the round is signed off, and no other holds its leftovers.
fn free_leftovers(state: State, id: Str, number: Int) -> List<Job> {
  if not state.rounds.has((id, number)) { fail error.not_found() }
  leftovers = state.leftovers_of(id, number)
    else fail error.conflict("round {number} isn't signed off", code: "not_signed_off")
  if state.carried_to(id, number) is some(holder) {
    fail error.conflict("round {holder} has taken those leftovers", code: "already_carried")
  }

  leftovers
}

fn refusal_for(problem: CarryError) -> error.Error {
  match problem {
    :unknown_job => error.bad_request("only a leftover can be dropped", code: "unknown_job")
    :wrong_job_count => error.bad_request("a round has 1 to 200 jobs, with those it carries")
    :too_much_work =>
      error.bad_request("a job has at most 1000000 person-minutes, with those it carries")
    :too_much_training =>
      error.bad_request("a job needs at most 20 trainings, with those it carries")
  }
}

// Fails for the first job that absorbing a leftover has made too long for every crew.
fn check_none_too_long(jobs: [Job], carried: [Size], crews: [Crew]) {
  claim if succeeds {
    every at, job in jobs { not outgrows_everyone(job, carried[at], crews) }
  }

  for at, job in jobs {
    if outgrows_everyone(job, carried[at], crews) { fail too_long(job) }
  }
}

// As a field, the job's name starts the message and stays out of the log.
fn too_long(job: Job) -> error.Error {
  refusal = error.conflict(
    "with its leftover it's too long for any crew, so rename it or drop the leftover",
    code: "too_long",
  )
  error.with_field(refusal, job.name)
}
