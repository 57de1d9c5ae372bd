// The route with which crews report what's left of their jobs.
import error
import json { Json }
import server/http { Request, Response, SignedIn }
import server/verbs { Verbs }
import ./access
import ./find_round
import ./report { MinutesLeft, Report, read_left }
import ./state { database }

pub fn add_routes(edit router: http.Router<Text>) {
  // This has room for 200 of the longest names.
  router.with(http.Options { max_body: 256 << 10 }, group => {
    group.write("PUT /festivals/:id/rounds/:number/crews/:crew/report", report)
  })
}

data ReportForm is Json { left: Map<Text, MinutesLeft> }

// This replaces the crew's earlier report.
fn report(
  caller: SignedIn<Text>,
  request: Request,
  id: Str,
  number: Int,
  crew: Int,
  form: ReportForm,
) -> Response {
  database.write(request, caller, (state, tx) => {
    reporter = access.admit_reporter(state, tx.user_id, id, crew)
    (jobs, outcome) = find_round.closed_but_not_signed_off(state, id, number)
    lists = outcome.division.lists
    if not 1 <= crew <= lists.size { fail error.not_found() }

    key = (id, number, crew - 1)
    if reporter is :leader and state.reports.get(key)?.by_organizer == true {
      fail error.conflict("the organizer has reported for this crew", code: "overruled")
    }

    left = read_left(lists[crew - 1].jobs.map(job => jobs[job]), form.left) catch e {
      match e {
        :unknown_job => fail error.bad_request("the crew has no such job", code: "unknown_job")
        :too_much_left =>
          fail error.bad_request("that's more than the job's total", code: "too_much_left")
      }
    }

    state.reports.put(key, Report { left, by_organizer: reporter is :organizer })
    http.empty(204)
  })
}
