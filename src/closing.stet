// Closes a round: unseals its ballots, divides its jobs and settles the credits, all in one change.
import server/http
import server/jobs
import server/private_rows { Private }
import ./ballot { Ballot }
import ./counting { count_points }
import ./division { Division, Entrant, divide }
import ./festival { Festival }
import ./round { CrewRecord, Jobs, Outcome }
import ./state { database, State }

pub fn close_rounds_when_due(edit router: http.Router<Text>) {
  database.background(edit router, operator => {
    jobs.when_due(
      database,
      state => state.rounds.times(it => it.closes),
      (state, tx, (id, number)) => {
        // The organizer set the deadline, so the round is closed in their name.
        festival = state.festivals.get(id) else panic("a round's festival is there")
        tx.act_for(operator, festival.organizer)
        close_round(edit state, id, number)
      },
    )
  })
}

// The round has to be open.
pub fn close_round(edit state: State, id: Str, number: Int) {
  // What's published is this round's division, and which crews' ballots it counted.
  claim (old state).festivals.row(id) is some(festival)
    and (old state).rounds.row((id, number)) is some(round)
    and state.rounds.row((id, number))?.status is some(:closed(outcome))
    and outcome.division == divide_by_ballots(old state, id, number, festival, round.jobs)
    and outcome.crews.size == festival.crews.size
    and every at, led in festival.crews {
      outcome.crews[at].voted == ((old state).ballot_of(led, (id, number, at)) is not none)
    }

  was = state.festivals.get(id) else panic("a round's festival is there")
  var round = state.rounds.get((id, number)) else panic("the round to close is there")
  if round.status is not :open { panic("only an open round is closed") }

  division = divide_by_ballots(state, id, number, was, round.jobs)
  prove every at, list in division.lists {
    if was.crews[at].crew.minutes == 0 { list.jobs.is_empty() and list.dread == 0 }
  }

  dread: List<Size> = division.lists.map(list => list.dread)
  prove range_list(0, dread.size).sum(at => {
    if was.crews[at].crew.minutes > 0 { dread[at] } else { 0 }
  }) == division.lists.sum(list => list.dread)

  var festival = copy was
  festival.settle(dread)
  crews = List.filled_by(was.crews.size, at => CrewRecord {
    crew: was.crews[at].crew,
    voted: state.ballot_of(was.crews[at], (id, number, at)) is not none,
    credit_before: was.credits.by_crew[at],
    credit_after: festival.credits.by_crew[at],
  })

  prove crews.count(record => record.crew.minutes > 0)
    == festival.crews.count(each => each.crew.minutes > 0)
  round.status = :closed(Outcome { crews, division })
  state.rounds.put((id, number), round)
  state.festivals.put(id, festival)
}

// This reads everyone's ballots. It can't save, log or refuse, so the Division is all that it
// tells.
fn divide_by_ballots(state: State, id: Str, number: Int, festival: Festival, jobs: Jobs) -> Division
    fails nothing uses nothing {
  // The ballots are counted for the crews as they are now, each with its own leader's for this
  // round. Each crew enters with those points and its credit.
  claim any count_points(counted_jobs, given_crews, given_ballots) returned counted {
    any divide(given_jobs, entrants) returned division {
      result == division
        and counted_jobs == jobs
        and given_jobs == jobs
        and given_crews.size == festival.crews.size
        and entrants.size == festival.crews.size
        and every at, entrant in entrants {
          entrant.crew == festival.crews[at].crew
            and entrant.credit == festival.credits.by_crew[at]
            and entrant.points == counted[at]
            and given_crews[at] == entrant.crew
            and if state.ballots.row((id, number, at)) is some(sealed)
                and festival.crews[at].leader?.id == sealed.owner {
                  given_ballots[at] is not none
                    and given_ballots[at] == sealed.read(private_rows.read_as(sealed.owner))
                } else {
                  given_ballots[at] is none
                }
        }
    }
  }

  crews = festival.crews.map(led => led.crew)
  ballots =
    List.filled_by(crews.size, at => unseal(state.ballot_of(festival.crews[at], (id, number, at))))
  points = count_points(jobs, crews, ballots)
  divide(jobs, List.filled_by(crews.size, at => Entrant {
    crew: crews[at],
    points: points[at],
    credit: festival.credits.by_crew[at],
  }))
}

fn unseal(ballot: Private<Ballot>?) -> Ballot? {
  sealed = try ballot
  sealed.read(private_rows.read_as(sealed.owner))
}
