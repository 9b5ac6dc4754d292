import keys
import server/scenarios
import ./scenes { hire, manager, new_cage, with_server }

with scenarios
with Keys, keys.KeyChecks = scenes.test_keys()

test "a cage has a name of its own, which a manager can change" {
  with_server(() => {
    (_, second) = (new_cage("Α1"), new_cage("Α2"))
    expect manager().post("/cages", `{"name":"Α1"}`).status() == 409
    expect manager().post("/cages", `{"name":" "}`).status() == 400
    expect manager().patch(second, `{"name":"Α1"}`).status() == 409
    expect manager().patch(second, `{"name":"Β1"}`).status() == 200
    expect hire(:sales).get("/cages").text_at("items.1.name") == "Β1"
    expect manager().get("/cages/3").status() == 404
  })
}
