// A service that shares a festival's cleanup among its crews. NOTES.md lists the rules that must
// always hold, and README.md says what checks each one.

import cores
import settings
import system
import server/auth
import server/config
import server/http
import server/members
import server/private_rows
import server/saved_state
import ./access
import ./accounts
import ./ballot_routes
import ./closing
import ./crew_routes
import ./festival_routes
import ./report_routes
import ./round_routes
import ./sign_off_routes
import ./state { database }

// A stored ballot can only be read for the signed-in member who cast it, or to divide its round.
claim never uses private_rows.read_as except [access.own_ballot, closing.divide_by_ballots]

// Any code can search an index, so a ballot's points stay out of those.
claim never uses private_rows.Private.read_for_index

// A round is only divided to close it, since trying out divisions would give the ballots away.
claim never uses closing.divide_by_ballots except [closing.close_round]
claim never uses closing.close_round except [round_routes.close, closing.close_rounds_when_due]

fn add_routes(edit router: http.Router<Text>) {
  accounts.add_routes(edit router)
  festival_routes.add_routes(edit router)
  crew_routes.add_routes(edit router)
  round_routes.add_routes(edit router)
  ballot_routes.add_routes(edit router)
  report_routes.add_routes(edit router)
  sign_off_routes.add_routes(edit router)
  closing.close_rounds_when_due(edit router)
  router.health("/healthz", () => true)
}

fn sign_in(request: http.SignInRequest) -> auth.SignIn<Text> {
  members.identify_caller(request, database.members())
}

fn main() { serve(saved_state.Options {}) }

// HOSTS lists the names that the server answers to, and DATA is the folder for its data.
fn serve(store_options: saved_state.Options) {
  system.private_file_modes()  // so that this machine's other users can't read what it saves
  host = settings.host("HOST") else "127.0.0.1"
  port = settings.port("PORT") else 8080

  http_config = http.Config {
    max_body: 65_536,
    logged_params: ["id", "number"],  // The log shows these for each write.
  }

  // Check the settings first, since opening the data may upgrade it, and that can't be undone.
  http_config.validate(host)
  with saved_state.Store = database.open(store_options) {
    // Up to four cores serve requests. They share what's provided above, and each has its own
    // copy of anything that's created inside this call.
    cores.each(config.core_count(port), _ => {
      http.serve(
        host,
        port,
        http_config,
        sign_in,
        http.coded_errors,
        add_routes,
        store: database.upkeep(),
      )
    })
  }
}
