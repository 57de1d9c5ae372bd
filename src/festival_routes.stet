// The routes for festivals.
import json { Json }
import server/http { Created, Reply, Request, Response, SignedIn }
import server/verbs { Verbs }
import ./access
import ./crew_routes { CrewView, crew_view }
import ./festival { Festival }
import ./state { database }
import ./work { Name }

pub fn add_routes(edit router: http.Router<Text>) {
  router.write("POST /festivals", create)
  router.read("GET /festivals", list)
  router.read("GET /festivals/:id", show)
  router.write("DELETE /festivals/:id", delete)
}

data NewFestival is Json { name: Name }
data FestivalSummary is Json { id: Text, name: Text }

fn create(caller: SignedIn<Text>, request: Request, new: NewFestival) -> Response {
  database.write(request, caller, (state, tx) => {
    id = tx.new_id()
    state.festivals.insert(id, Festival(new.name, tx.user_id))
    Created(FestivalSummary { id, name: new.name }).respond()
  })
}

type PageSize = Int where 1 <= it <= 200
data Wanted is http.Query { from: Text = "", limit: PageSize = 50 }

data FestivalList { festivals: List<FestivalSummary>, next: Text? }
FestivalList is Json { writes_null = true }

fn list(caller: SignedIn<Text>, request: Request, wanted: Wanted) -> FestivalList {
  database.read(request, state => {
    rows = state.festivals.all_with_key(it => it.person, caller.id)
    page = rows.page(wanted.from, wanted.limit, (id, row) => FestivalSummary { id, name: row.name })
    FestivalList { festivals: page.items, next: page.next }
  })
}

data FestivalView is Json { id: Text, name: Text, crews: List<CrewView> }

fn show(caller: SignedIn<Text>, request: Request, id: Str) -> FestivalView {
  database.read(request, state => {
    festival = access.festival_to_see(state, caller.id, id)
    crews = List.filled_by(festival.crews.size, at => crew_view(festival, at))
    FestivalView { id, name: festival.name, crews }
  })
}

fn delete(caller: SignedIn<Text>, request: Request, id: Str) -> Response {
  database.write(request, caller, (state, tx) => {
    _ = access.festival_to_run(state, tx.user_id, id)
    state.remove_festival(id)
    http.empty(204)
  })
}
