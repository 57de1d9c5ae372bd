// The routes with which a leader casts and checks a sealed ballot.
import error
import json { Json }
import server/http { Request, Response, SignedIn }
import server/private_rows { Private }
import server/verbs { Verbs }
import ./access
import ./ballot { Ballot, Points, fill_in, points_per_crew }
import ./state { database }
import ./work { Job }

pub fn add_routes(edit router: http.Router<Text>) {
  router.read("GET /festivals/:id/rounds/:number/ballot", show)

  // This has room for 200 of the longest names.
  router.with(http.Options { max_body: 256 << 10 }, group => {
    group.write("PUT /festivals/:id/rounds/:number/ballot", cast)
  })
}

data BallotForm is Json { points: Map<Text, Points> }

fn form_of(ballot: Ballot, jobs: [Job]) -> BallotForm {
  var points = Map<Text, Points>()
  for at, job in jobs { points[job.name] = ballot.points[at] }
  BallotForm { points }
}

// A leader may vote again while the round is open, and the last ballot counts.
fn cast(
  caller: SignedIn<Text>,
  request: Request,
  id: Str,
  number: Int,
  form: BallotForm,
) -> Response {
  database.write(request, caller, (state, tx) => {
    crew = access.crew_to_vote_for(state, tx.user_id, id)
    round = error.found(state.rounds.get((id, number)))
    if not round.takes_ballots(tx.now) {
      fail error.conflict("the round is over", code: "round_over")
    }

    ballot = fill_in(round.jobs, form.points) catch e {
      // These messages are logged, so they say nothing of the points.
      match e {
        :unknown_job => fail error.bad_request("the round has no such job", code: "unknown_job")
        :wrong_total =>
          fail error.bad_request("the points must add up to {points_per_crew}", code: "wrong_total")
      }
    }

    state.ballots.put((id, number, crew), Private(tx.user_id, ballot))
    http.empty(204)
  })
}

fn show(caller: SignedIn<Text>, request: Request, id: Str, number: Int) -> BallotForm {
  database.read(request, state => {
    crew = access.crew_to_vote_for(state, caller.id, id)
    round = error.found(state.rounds.get((id, number)))
    sealed = error.found(state.ballots.get((id, number, crew)))
    form_of(error.found(access.own_ballot(caller, sealed)), round.jobs)
  })
}
