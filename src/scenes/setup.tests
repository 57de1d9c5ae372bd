// What the scenes in this folder share: one way to set up a festival, and to send each request.
// A scene runs the real server on a simulated network, disk and clock.
import json
import server/scenarios { Reply, TestClient, anonymous, as_user }
import ../work { Crew }

pub fn sign_up(name: Str) -> TestClient {
  as_user(name).with_login(anonymous().post("/join", "name={name}&password={name}+password", :form))
}

pub const otters = Crew { name: "Otters", people: 4, minutes: 480 }
pub const moles = Crew { ..otters, name: "Moles" }
pub const voles = Crew { ..otters, name: "Voles" }

pub fn crew_form(crew: Crew, leader: Str? = none) -> Text {
  var form =
    json.object().put("name", crew.name).put("people", crew.people).put("minutes", crew.minutes)
  if not crew.training.is_empty() { form = form.put("training", crew.training) }
  if leader is some(name) { form = form.put("leader", name) }
  form.finish()
}

// `leaders` are the members who were signed up to lead its crews, in the crews' order.
pub data TestFestival { path: Text, organizer: TestClient, leaders: List<TestClient> }

// Each crew is led by the leader at its own position, if there is one.
pub fn new_festival(
  organizer: TestClient,
  leaders: List<TestClient> = [],
  crews: [Crew] = [],
) -> TestFestival {
  id = organizer.post("/festivals", `{"name":"Mudstock"}`).text_at("id")
  festival = TestFestival { path: "/festivals/{id}", organizer, leaders }
  for at, crew in crews {
    added = festival.add_crew(crew, leaders.get(at)?.name)
    expect added.status() == 201 and added.int_at("number") == at + 1
  }

  festival
}

// Olga's festival, whose first four crews are led by Ann, Bo, Cy and Di.
pub fn mudstock(crews: [Crew] = [otters, moles]) -> TestFestival {
  olga = sign_up("olga")
  names = ["ann", "bo", "cy", "di"]
  new_festival(olga, names.first_items(crews.size).map(name => sign_up(name)), crews)
}

pub fn TestFestival.leader(self, name: Str) -> TestClient {
  @leaders.first_where(leader => leader.name == name) else panic("the leader has signed up")
}

// A method that takes no sender acts as the organizer.

pub fn TestFestival.show(self) -> Reply { @organizer.get(@path) }

pub fn TestFestival.add_crew(self, crew: Crew, leader: Str? = none) -> Reply {
  @organizer.post("{@path}/crews", crew_form(crew, leader))
}

pub fn TestFestival.replace_crew(self, number: Int, crew: Crew, leader: Str? = none) -> Reply {
  @organizer.put("{@path}/crews/{number}", crew_form(crew, leader))
}
