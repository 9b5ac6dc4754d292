import keys
import tasks
import server/scenarios
import ./scenes { hire, manager, new_cage, with_server }

with scenarios
with Keys, keys.KeyChecks = scenes.test_keys()

fn is_held(cage: Str) -> Bool {
  manager().get(cage).json_at("obstacles").contains("veterinary_hold")
}

test "a cage is held until a vet has lifted each of its holds" {
  with_server(() => {
    (vet, cage, other) = (hire(:vet), new_cage("A1"), new_cage("A2"))
    first = manager().post("{cage}/holds", `{"reason":"Deaths overnight"}`).int_at("id")
    second = vet.post("{cage}/holds", `{"reason":"Treated","ends_on":"9999-12-31"}`).int_at("id")
    expect is_held(cage) and not is_held(other)

    expect manager().post("/holds/{first}/lift", "").status() == 403
    expect vet.post("/holds/{second}/lift", "").text_at("lifted_on") == "2027-03-01"
    expect is_held(cage)
    expect vet.post("/holds/{first}/lift", "").int_at("lifted_by") == 2
    expect not is_held(cage)

    scenes.skip_days(1)
    expect hire(:vet).post("/holds/{first}/lift", "").int_at("lifted_by") == 2
    expect vet.get("{cage}/holds").text_at("items.1.lifted_on") == "2027-03-01"
  })
}

test "a hold with dates begins and ends by itself" {
  with_server(() => {
    cage = new_cage("A1")
    hold = `{"reason":"Bath","starts_on":"2027-03-02","ends_on":"2027-03-03"}`
    expect manager().post("{cage}/holds", hold).status() == 201
    for expected in [false, true, true, false] {
      expect is_held(cage) == expected
      scenes.skip_days(1)
    }
  })
}

test "a hold that would cover no day is refused" {
  with_server(() => {
    reply = manager().post("{new_cage("A1")}/holds", `{"reason":"Bath","ends_on":"2026-03-20"}`)
    expect reply.status() == 400 and reply.text_at("code") == "ends_before_start"
  })
}

test "fish that were landed before their hold was entered fill no order, and aren't surplus" {
  with_server(() => {
    cage = scenes.stocked_cage("A1", 40_000, [380, 420, 455, 510])
    scenes.skip_days(2)
    _ = scenes.order(manager(), "2027-03-03", "400-600", 600)
    expect manager().post("{cage}/harvests", `{"fish":800}`).status() == 201

    hold = `{"reason":"Treated","starts_on":"2027-03-01"}`
    expect hire(:vet).post("{cage}/holds", hold).status() == 201

    plan = manager().get("/plan/2027-03-03")
    expect plan.json_at("shortages") == `{"400-600":600}` and plan.json_at("surplus") == `{}`
    expect plan.json_at("withheld") == `{"300-400":200,"400-600":600}`
  })
}

// Whether each of the cage's harvests is withheld, from the latest.
fn withheld_harvests(cage: Str) -> List<Bool> {
  listed = manager().get("{cage}/harvests")
  List.filled_by(listed.int_at("items.size"), at => listed.json_at("items.{at}.withheld") == "true")
}

test "a late hold withholds its harvests, and lifting it releases only that day's" {
  with_server(() => {
    (vet, today) = (hire(:vet), "2027-03-04")
    held = scenes.stocked_cage("A1", 40_000, [380, 420, 455, 510])
    _ = scenes.stocked_cage("B1", 10_000, [350, 450])
    scenes.skip_days(3)
    expect manager().post("{held}/harvests", `{"fish":100,"day":"2027-03-03"}`).status() == 201
    expect manager().post("{held}/harvests", `{"fish":800}`).status() == 201
    order = scenes.order(manager(), today, "400-600", 600).int_at("id")

    expect vet.post("{held}/holds", `{"reason":"Bath","starts_on":"2027-03-05"}`).body
      == `{"id":1,"cage_id":1,"reason":"Bath","starts_on":"2027-03-05","ends_on":null,"placed_by":2,"lifted_on":null,"lifted_by":null,"withheld_fish":0}`
    clear = vet.get("/plan/{today}")
    expect clear.json_at("proposals") == "[]" and clear.json_at("shortages") == `{}`
    expect clear.json_at("surplus") == `{"300-400":200}` and clear.json_at("withheld") == `{}`

    late = vet.post("{held}/holds", `{"reason":"Treated","starts_on":"2027-03-02"}`)
    expect late.int_at("withheld_fish") == 900 and withheld_harvests(held) == [true, true]
    plan = vet.get("/plan/{today}")
    expect plan.json_at("proposals")
      == `[{"cage_id":2,"cage":"B1","fish":1200,"estimate":{"300-400":600,"400-600":600}}]`
    expect plan.json_at("shortages") == `{}` and plan.json_at("surplus") == `{"300-400":600}`
    expect plan.json_at("withheld") == `{"300-400":200,"400-600":600}`
    expect plan.int_at("bands.300-400.landed") == 0 and plan.int_at("bands.400-600.landed") == 0
    expect vet.get(held).int_at("fish") == 39_100

    expect manager().delete("/orders/{order}").status() == 204
    idle = vet.get("/plan")
    expect idle.text_at("days.0.day") == today and idle.json_at("days.0.proposals") == "[]"
    expect idle.json_at("days.0.shortages") == `{}` and idle.json_at("days.0.surplus") == `{}`
    expect idle.json_at("days.0.withheld") == plan.json_at("withheld")

    _ = scenes.order(manager(), today, "400-600", 600)
    expect vet.post("/holds/{late.int_at("id")}/lift", "").status() == 200
    expect vet.get("/plan/{today}").body == clear.body and withheld_harvests(held) == [false, true]
  })
}

test "a harvest stays withheld until each hold that covers it is lifted" {
  with_server(() => {
    (vet, cage) = (hire(:vet), scenes.stocked_cage("A1", 1000, [450]))
    expect manager().post("{cage}/harvests", `{"fish":30}`).status() == 201
    for _ in 0..2 {
      expect vet.post("{cage}/holds", `{"reason":"Treated"}`).int_at("withheld_fish") == 30
    }

    for (hold, is_withheld) in [(1, true), (2, false)] {
      expect vet.post("/holds/{hold}/lift", "").status() == 200
      expect withheld_harvests(cage) == [is_withheld]
    }
  })
}

test "a harvest that's recorded as a hold is placed is reported to either the vet or the worker" {
  with_server(() => {
    (vet, worker, cage) = (hire(:vet), hire(:worker), scenes.stocked_cage("A1", 1000, [450]))
    replies = simulate(only: [], () => tasks.map_index(2, at => {
      if at == 0 { return worker.post("{cage}/harvests", `{"fish":400}`) }

      vet.post("{cage}/holds", `{"reason":"Treated"}`)
    }))

    expect replies[0].status() == 201 and withheld_harvests(cage) == [true]
    told = (replies[0].json_at("withheld") == "true", replies[1].int_at("withheld_fish"))
    expect told == (false, 400) or told == (true, 0)
  })
}

test "only a manager may delete a harvest while it's withheld" {
  with_server(() => {
    (vet, worker, cage) = (hire(:vet), hire(:worker), scenes.stocked_cage("A1", 1000, [450]))
    paths = List.filled_by(2, _ => {
      "/harvests/{worker.post("{cage}/harvests", `{"fish":30}`).int_at("id")}"
    })

    hold = vet.post("{cage}/holds", `{"reason":"Treated"}`).int_at("id")
    expect worker.delete(paths[0]).status() == 403 and withheld_harvests(cage) == [true, true]
    expect hire(:manager).delete(paths[0]).status() == 204
    expect worker.delete(paths[0]).status() == 404

    expect vet.post("/holds/{hold}/lift", "").status() == 200
    expect worker.delete(paths[1]).status() == 204 and withheld_harvests(cage) == []
  })
}

test "a worker can't delete a harvest that a hold placed at the same time has reported" {
  with_server(() => {
    (vet, worker, cage) = (hire(:vet), hire(:worker), scenes.stocked_cage("A1", 1000, [450]))
    id = worker.post("{cage}/harvests", `{"fish":400}`).int_at("id")
    replies = simulate(only: [], () => tasks.map_index(2, at => {
      if at == 0 { return worker.delete("/harvests/{id}") }

      vet.post("{cage}/holds", `{"reason":"Treated"}`)
    }))

    outcome = (replies[0].status(), replies[1].int_at("withheld_fish"), withheld_harvests(cage))
    expect outcome == (403, 400, [true]) or outcome == (204, 0, [])
  })
}
