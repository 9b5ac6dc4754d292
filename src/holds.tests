import keys
import server/scenarios
import ./scenes { hire, manager, new_cage, with_server }

with scenarios
with Keys, keys.KeyChecks = scenes.test_keys()

fn is_held(cage: Str) -> Bool {
  manager().get(cage).json_at("obstacles").contains("veterinary_hold")
}

test "a cage is held until a vet has lifted each of its holds" {
  with_server(() => {
    (vet, cage, other) = (hire(:vet), new_cage("A1"), new_cage("A2"))
    first = manager().post("{cage}/holds", `{"reason":"Deaths overnight"}`).int_at("id")
    second = vet.post("{cage}/holds", `{"reason":"Treated","ends_on":"9999-12-31"}`).int_at("id")
    expect is_held(cage) and not is_held(other)

    expect manager().post("/holds/{first}/lift", "").status() == 403
    expect vet.post("/holds/{second}/lift", "").text_at("lifted_on") == "2027-03-01"
    expect is_held(cage)
    expect vet.post("/holds/{first}/lift", "").int_at("lifted_by") == 2
    expect not is_held(cage)

    scenes.skip_days(1)
    expect hire(:vet).post("/holds/{first}/lift", "").int_at("lifted_by") == 2
    expect vet.get("{cage}/holds").text_at("items.1.lifted_on") == "2027-03-01"
  })
}

test "a hold with dates begins and ends by itself" {
  with_server(() => {
    cage = new_cage("A1")
    hold = `{"reason":"Bath","starts_on":"2027-03-02","ends_on":"2027-03-03"}`
    expect manager().post("{cage}/holds", hold).status() == 201
    for expected in [false, true, true, false] {
      expect is_held(cage) == expected
      scenes.skip_days(1)
    }
  })
}

test "a hold that would cover no day is refused" {
  with_server(() => {
    reply = manager().post("{new_cage("A1")}/holds", `{"reason":"Bath","ends_on":"2026-03-20"}`)
    expect reply.status() == 400 and reply.text_at("code") == "ends_before_start"
  })
}

test "fish that were landed before their hold was entered fill no order, and aren't surplus" {
  with_server(() => {
    cage = scenes.stocked_cage("A1", 40_000, [380, 420, 455, 510])
    scenes.skip_days(2)
    _ = scenes.order(manager(), "2027-03-03", "400-600", 600)
    expect manager().post("{cage}/harvests", `{"fish":800}`).status() == 201

    hold = `{"reason":"Treated","starts_on":"2027-03-01"}`
    expect hire(:vet).post("{cage}/holds", hold).status() == 201

    plan = manager().get("/plan/2027-03-03")
    expect plan.json_at("shortages") == `{"400-600":600}` and plan.json_at("surplus") == `{}`
    expect plan.json_at("withheld") == `{"300-400":200,"400-600":600}`
  })
}
