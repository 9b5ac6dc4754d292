import json
import keys
import tasks
import server/scenarios
import ./scenes { hire, manager, order, proposals, stocked_cage, today, tomorrow, with_server }

with scenarios
with Keys, keys.KeyChecks = scenes.test_keys()

fn stock(cage: Str) -> Int { manager().get(cage).int_at("fish") }

test "fish that have been landed aren't proposed again, and any extra need a buyer" {
  with_server(() => {
    (worker, cage) = (hire(:worker), stocked_cage("A1", 1000, [350, 450]))
    for day in [today, tomorrow] { _ = order(manager(), day, "400-600", 200) }

    first = worker.post("{cage}/harvests", `{"fish":300}`)
    expect first.json_at("estimate") == `{"300-400":150,"400-600":150}`
    expect stock(cage) == 700 and proposals(today) == [("A1", 100)]

    second = worker.post("{cage}/harvests", `{"fish":400}`).int_at("id")
    expect proposals(today) == [] and proposals(tomorrow) == [("A1", 300)]

    // A later sample doesn't change what was landed.
    expect worker.post("{cage}/samples", `{"grams":[450]}`).status() == 201
    expect worker.get("/plan/{today}").json_at("surplus") == `{"300-400":350,"400-600":150}`

    expect worker.delete("/harvests/{second}").status() == 204
    expect stock(cage) == 700 and proposals(today) == [("A1", 50)]
    expect worker.get("{cage}/harvests").json_at("items") == "[{first.body}]"
  })
}

test "a harvest on a day with no orders is all surplus" {
  with_server(() => {
    _ = manager().post("{stocked_cage("A1", 1000, [450])}/harvests", `{"fish":30}`)
    expect manager().get("/plan").json_at("days.0.surplus") == `{"400-600":30}`
  })
}

test "only the harvests after a count are taken from it" {
  with_server(() => {
    cage = stocked_cage("A1", 1000, [450])
    (counts, harvests) = ("{cage}/counts", "{cage}/harvests")
    scenes.skip_days(3)
    expect manager().post(harvests, `{"fish":300}`).status() == 201

    // These were counted before that harvest, and entered after it.
    expect manager().post(counts, `{"fish":299,"counted_on":"2027-03-02"}`).status() == 409
    expect manager().post(counts, `{"fish":900,"counted_on":"2027-03-02"}`).status() == 201
    expect stock(cage) == 600

    expect manager().post(counts, `{"fish":500}`).status() == 201
    expect manager().post(harvests, `{"fish":601,"day":"2027-03-03"}`).status() == 409
    expect manager().post(harvests, `{"fish":100,"day":"2027-03-03"}`).status() == 201
    expect stock(cage) == 500
    expect manager().get("/plan/2027-03-04").int_at("bands.400-600.landed") == 300
  })
}

test "no harvest is recorded for a day with no current sample, or one that hasn't come" {
  with_server(() => {
    (vet, cage) = (hire(:vet), stocked_cage("A1", 1000, [450]))
    hold = vet.post("{cage}/holds", `{"reason":"Treated"}`).int_at("id")
    scenes.skip_days(15)
    expect vet.post("/holds/{hold}/lift", "").status() == 200

    for (day, code) in [
      ("2027-02-28", "no_sample"),
      ("2027-03-16", "outdated_sample"),
      ("2027-03-17", "future_day"),
    ] {
      body = json.object().put("fish", 1).put("day", day).finish()
      expect manager().post("{cage}/harvests", body).text_at("code") == code
    }

    held = manager().post("{cage}/harvests", `{"fish":1,"day":"2027-03-15"}`)
    expect held.status() == 201 and held.json_at("withheld") == "true"
  })
}

test "a harvest from a held cage is saved and withheld" {
  with_server(() => {
    cage = stocked_cage("A1", 1000, [450])
    _ = order(manager(), today, "400-600", 200)
    expect hire(:vet).post("{cage}/holds", `{"reason":"Treated"}`).status() == 201

    saved = hire(:worker).post("{cage}/harvests", `{"fish":300}`)
    expect saved.status() == 201 and saved.json_at("withheld") == "true" and stock(cage) == 700
    plan = manager().get("/plan/{today}")
    expect plan.json_at("withheld") == `{"400-600":300}` and plan.json_at("surplus") == `{}`
    expect plan.json_at("shortages") == `{"400-600":200}`
  })
}

test "a held cage's harvest is still refused for any other reason, with that reason's code" {
  with_server(() => {
    (counted, sampled) = (scenes.new_cage("Counted"), scenes.new_cage("Sampled"))
    expect manager().post("{counted}/counts", `{"fish":1000}`).status() == 201
    expect manager().post("{sampled}/samples", `{"grams":[450]}`).status() == 201
    for (cage, code) in [
      (counted, "no_sample"),
      (sampled, "not_counted"),
      (stocked_cage("Empty", 0, [450]), "empty"),
    ] {
      expect manager().post("{cage}/holds", `{"reason":"Treated"}`).status() == 201
      refused = manager().post("{cage}/harvests", `{"fish":1}`)
      expect refused.status() == 409 and refused.text_at("code") == code
    }
  })
}

test "the farm's setting says for how long after a sample a harvest can be recorded" {
  life = each(1, 3, 30)
  scenes.with_settings(["SAMPLE_LIFE_DAYS={life}"], () => {
    harvests = "{stocked_cage("A1", 1000, [450])}/harvests"
    scenes.skip_days(life)
    expect manager().post(harvests, `{"fish":10}`).status() == 201
    scenes.skip_days(1)
    expect manager().post(harvests, `{"fish":10}`).text_at("code") == "outdated_sample"
  })
}

test "workers who record harvests at once can't take more fish than there are" {
  with_server(() => {
    cage = stocked_cage("A1", 1000, [450])
    workers = List.filled_by(3, _ => hire(:worker))
    statuses =
      tasks.map_index(3, at => workers[at].post("{cage}/harvests", `{"fish":400}`).status())
    expect statuses.sorted() == [201, 201, 409] and stock(cage) == 200
  })
}

test "a harvest and a late count that each fit alone can't both be saved at once" {
  with_server(() => {
    cage = stocked_cage("A1", 1000, [450])
    (netting, counting) = (hire(:worker), hire(:worker))
    scenes.skip_days(1)
    statuses = simulate(only: [], () => tasks.map_index(2, at => {
      if at == 0 {
        return netting.post("{cage}/harvests", `{"fish":400}`).status()
      }

      counting.post("{cage}/counts", `{"fish":300,"counted_on":"2027-03-01"}`).status()
    }))

    outcome = (statuses[0], statuses[1], stock(cage))
    expect outcome == (201, 409, 600) or outcome == (409, 201, 300)
  })
}

test "a harvest is shown as withheld on whichever page it's listed" {
  with_server(() => {
    cage = stocked_cage("A1", 1000, [450])
    expect manager().post("{cage}/harvests", `{"fish":10}`).status() == 201
    scenes.skip_days(1)
    expect manager().post("{cage}/harvests", `{"fish":20}`).status() == 201
    hold = `{"reason":"Bath","starts_on":"2027-03-01","ends_on":"2027-03-01"}`
    expect manager().post("{cage}/holds", hold).status() == 201

    first = manager().get("{cage}/harvests?limit=1")
    second = manager().get("{cage}/harvests?limit=1&after={first.text_at("next")}")
    expect first.json_at("items.0.withheld") == "false"
    expect second.json_at("items.0")
      == `{"id":2,"cage_id":1,"day":"2027-03-01","fish":10,"estimate":{"400-600":10},"recorded_by":1,"withheld":true}`
  })
}

// README.md tells workers to do these two things.
test "a harvest that's entered after the evening's count is put right by repeating that count" {
  with_server(() => {
    cage = stocked_cage("A1", 1000, [450])
    evening = `{"fish":700,"counted_on":"2027-03-01"}`
    expect manager().post("{cage}/counts", evening).status() == 201
    scenes.skip_days(each(0, 1))

    expect manager().post("{cage}/harvests", `{"fish":300,"day":"2027-03-01"}`).status() == 201
    expect stock(cage) == 400
    expect manager().post("{cage}/counts", evening).status() == 201 and stock(cage) == 700
  })
}

test "a harvest that's more than the evening's count fits after a count that includes it" {
  left = each(0, 100)
  with_server(() => {
    cage = stocked_cage("A1", 1000, [450])
    expect manager().post("{cage}/counts", json.object().put("fish", left).finish()).status() == 201
    scenes.skip_days(each(0, 1))

    harvest = `{"fish":300,"day":"2027-03-01"}`
    expect manager().post("{cage}/harvests", harvest).status() == 409
    before = json.object().put("fish", left + 300).put("counted_on", "2027-03-01")
    expect manager().post("{cage}/counts", before.finish()).status() == 201
    expect manager().post("{cage}/harvests", harvest).status() == 201 and stock(cage) == left
  })
}
