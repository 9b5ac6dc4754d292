import keys
import server/scenarios
import ./scenes { hire, manager, new_cage, with_server }

with scenarios
with Keys, keys.KeyChecks = scenes.test_keys()

test "a cage holds what its latest count says, even if an older one is entered later" {
  with_server(() => {
    (worker, cage) = (hire(:worker), new_cage("A1"))
    expect worker.get(cage).json_at("fish") == "null"
    expect worker.post("{cage}/counts", `{"fish":50000}`).int_at("recorded_by") == 2
    expect worker.post("{cage}/counts", `{"fish":5000}`).status() == 201
    expect worker.post("{cage}/counts", `{"fish":7000,"counted_on":"2027-02-20"}`).status() == 201
    expect worker.get(cage).int_at("fish") == 5000
    expect worker.get("{cage}/counts").int_at("items.2.fish") == 7000
  })
}

test "a count that can't be true is refused" {
  with_server(() => {
    counts = "{new_cage("A1")}/counts"
    for body in [`{"fish":-1}`, `{"fish":10000001}`, `{"fish":5,"counted_on":"2027-03-02"}`] {
      expect manager().post(counts, body).status() == 400
    }

    expect manager().post("/cages/9/counts", `{"fish":5}`).status() == 404
    expect manager().get(counts).int_at("items.size") == 0
  })
}
