import keys
import server/scenarios
import ./scenes { hire, manager, new_cage, today, tomorrow, with_server }

with scenarios
with Keys, keys.KeyChecks = scenes.test_keys()

test "a cage holds what its latest count says, even if an older one is entered later" {
  with_server(() => {
    (worker, cage) = (hire(:worker), new_cage("A1"))
    expect worker.get(cage).json_at("fish") == "null"
    expect worker.post("{cage}/counts", `{"fish":50000}`).int_at("recorded_by") == 2
    expect worker.post("{cage}/counts", `{"fish":5000}`).status() == 201
    expect worker.post("{cage}/counts", `{"fish":7000,"counted_on":"2027-02-20"}`).status() == 201
    expect worker.get(cage).int_at("fish") == 5000
    expect worker.get("{cage}/counts").int_at("items.2.fish") == 7000
  })
}

test "a count that can't be true is refused" {
  with_server(() => {
    counts = "{new_cage("A1")}/counts"
    too_soon = json.object().put("fish", 5).put("counted_on", tomorrow).finish()
    for body in [`{"fish":-1}`, `{"fish":10000001}`, too_soon] {
      expect manager().post(counts, body).status() == 400
    }

    expect manager().post("/cages/9/counts", `{"fish":5}`).status() == 404
    expect manager().get(counts).int_at("items.size") == 0
  })
}

test "a cage shows the day of the count that its stock comes from, however old that is" {
  with_server(() => {
    cage = new_cage("A1")
    expect_counted_on(cage, "null")

    // These are 700 and 800 days ago.
    expect manager().post("{cage}/counts", `{"fish":40000,"counted_on":"2025-03-31"}`).status()
      == 201
    expect_counted_on(cage, `"2025-03-31"`)
    expect manager().post("{cage}/samples", `{"grams":[500]}`).status() == 201
    expect manager().post("{cage}/harvests", `{"fish":100}`).status() == 201
    expect manager().post("{cage}/counts", `{"fish":50000,"counted_on":"2024-12-21"}`).status()
      == 201
    expect_counted_on(cage, `"2025-03-31"`)

    _ = scenes.order(manager(), today, "400-600", 50_000)
    expect scenes.proposals(today) == [("A1", 39_900)]

    expect manager().post("{cage}/counts", `{"fish":30000}`).status() == 201
    expect_counted_on(cage, json.quote(today))
  })
}

fn expect_counted_on(cage: Str, shown: Str) {
  expect manager().get(cage).json_at("counted_on") == shown
  expect manager().get("/cages").json_at("items.0.counted_on") == shown
}
