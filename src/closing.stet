// Closes a round: unseals its ballots, divides its jobs and settles the credits, all in one change.
import server/http
import server/jobs
import server/private_rows
import ./ballot { Ballot, in_proportion }
import ./division { Entrant, divide }
import ./festival { Festival }
import ./round { CrewRecord, Outcome }
import ./state { database, State }

pub fn close_rounds_when_due(edit router: http.Router<Text>) {
  database.background(edit router, operator => {
    jobs.when_due(
      database,
      state => state.rounds.times(it => it.closes),
      (state, tx, (id, number)) => {
        // The organizer set the deadline, so the round is closed in their name.
        festival = state.festivals.get(id) else panic("a round's festival is there")
        tx.act_for(operator, festival.organizer)
        close_round(edit state, id, number)
      },
    )
  })
}

// The round has to be open.
pub fn close_round(edit state: State, id: Str, number: Int) {
  var festival = state.festivals.get(id) else panic("a round's festival is there")
  var round = state.rounds.get((id, number)) else panic("the round to close is there")
  if round.status is not :open { panic("only an open round is closed") }

  ballots = unseal(state, festival, id, number)
  entrants = List.filled_by(festival.crews.size, at => Entrant {
    crew: festival.crews[at].crew,
    ballot: ballots[at] else in_proportion(round.jobs),
    credit: festival.credits.by_crew[at],
  })

  division = divide(round.jobs, entrants)
  prove every at, list in division.lists {
    if entrants[at].crew.minutes == 0 { list.jobs.is_empty() and list.dread == 0 }
  }

  dread: List<Size> = division.lists.map(list => list.dread)
  prove range_list(0, dread.size)
      .sum(at => if festival.crews[at].crew.minutes > 0 { dread[at] } else { 0 })
    == division.lists.sum(list => list.dread)
  festival.settle(dread)
  crews = List.filled_by(entrants.size, at => CrewRecord {
    crew: entrants[at].crew,
    voted: ballots[at] is not none,
    credit_before: entrants[at].credit,
    credit_after: festival.credits.by_crew[at],
  })

  prove crews.count(record => record.crew.minutes > 0)
    == festival.crews.count(each => each.crew.minutes > 0)
  round.status = :closed(Outcome { crews, division })
  state.rounds.put((id, number), round)
  state.festivals.put(id, festival)
}

// Each crew's ballot, if its present leader cast one. Keep this private: it reads everyone's.
fn unseal(state: State, festival: Festival, id: Str, number: Int) -> List<Ballot?> {
  List.filled_by(festival.crews.size, at => {
    leader = try festival.crews[at].leader
    sealed = try state.ballots.get((id, number, at))
    sealed.read(private_rows.read_as(leader.id))
  })
}
