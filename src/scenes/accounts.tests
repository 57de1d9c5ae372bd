// Sessions, and deleting an account.
import server/scenarios { anonymous, as_user, becomes_true, day, wait }
import ../main { with_server, with_small_changes }
import ../work { Crew, Trainings }
import ./setup { mudstock, new_festival, sign_up }

with scenarios

test "logging out ends a session, and only the right password starts another" {
  with_server(() => {
    festival = mudstock()
    ann = festival.leader("ann")
    expect ann.post("/logout", "").status() == 204
    expect ann.get(festival.path).status() == 401

    expect anonymous().post("/login", `{"name":"ann","password":"a wrong one"}`).status() == 401
    login = anonymous().post("/login", `{"name":"ann","password":"ann password"}`)
    expect as_user("ann").with_login(login).get(festival.path).text_at("name") == "Mudstock"
  })
}

test "an old session needs the password to delete the account" {
  with_server(() => {
    ann = sign_up("ann")
    wait(day)
    expect ann.delete("/me").status() == 403
    expect ann.call("DELETE", "/me", `{"password":"ann password"}`).status() == 204
  })
}

test "a crew outlasts its leader's account, but not its organizer's" {
  with_server(() => {
    festival = mudstock()
    (path, bo) = (festival.path, festival.leader("bo"))
    expect festival.leader("ann").delete("/me").status() == 204
    expect becomes_true(1m, () => bo.get(path).json_at("crews.0.leader") == "null")
    expect festival.organizer.delete("/me").status() == 204
    expect becomes_true(1m, () => bo.get(path).status() == 404)
  })
}

test "an account's data is deleted, however many festivals have named it as a leader" {
  with_small_changes(() => {
    festival = mudstock()
    training: Trainings = List.filled_by(20, number => number.zero_pad(40))
    crew = Crew { name: "Voles", people: 1, minutes: 1, training }
    others =
      List.filled_by(10, _ => new_festival(festival.leader("bo"), [festival.organizer], [crew]))

    expect festival.organizer.delete("/me").status() == 204
    expect becomes_true(1m, () => festival.leader("ann").get(festival.path).status() == 404)
    expect becomes_true(1m, () => others.all(it => it.show().json_at("crews.0.leader") == "null"))
  })
}
