// The routes for festivals.
import json { Json }
import server/http { Created, Reply, Request, Response, SignedIn }
import server/verbs { Verbs }
import ./festival { Festival }
import ./state { database }
import ./work { Name }

pub fn add_routes(edit router: http.Router<Text>) { router.write("POST /festivals", create) }

data NewFestival is Json { name: Name }
data FestivalSummary is Json { id: Text, name: Text }

fn create(caller: SignedIn<Text>, request: Request, new: NewFestival) -> Response {
  database.write(request, caller, (state, tx) => {
    id = tx.new_id()
    state.festivals.insert(id, Festival { name: new.name, organizer: tx.user_id })
    Created(FestivalSummary { id, name: new.name }).respond()
  })
}
