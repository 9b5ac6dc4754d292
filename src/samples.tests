import keys
import server/scenarios
import ./scenes { hire, manager, new_cage, with_server }

with scenarios
with Keys, keys.KeyChecks = scenes.test_keys()

test "a cage's mix comes from its latest sample, until that is deleted" {
  with_server(() => {
    (worker, cage) = (hire(:worker), new_cage("A1"))
    expect worker.get(cage).json_at("obstacles") == `["no_sample","not_counted"]`

    expect worker.post("{cage}/counts", `{"fish":1000}`).status() == 201
    latest = worker.post("{cage}/samples", `{"grams":[399,400,599]}`).int_at("id")
    expect worker.post("{cage}/samples", `{"grams":[250],"taken_on":"2027-02-14"}`).status() == 201

    shown = worker.get(cage)
    expect shown.json_at("sample")
      == `{"taken_on":"2027-03-01","good_through":"2027-03-15","bands":{"300-400":1,"400-600":2}}`
    expect shown.json_at("estimate") == `{"300-400":333,"400-600":667}`
    expect shown.json_at("obstacles") == "[]"

    expect worker.delete("/samples/{latest}").status() == 204
    expect worker.get(cage).json_at("obstacles") == `["outdated_sample"]`
    expect worker.get("{cage}/samples").json_at("items.0.grams") == "[250]"
  })
}

test "the farm can set how long a sample lasts" {
  scenes.with_settings(["SAMPLE_LIFE_DAYS=30"], () => {
    cage = new_cage("A1")
    expect manager().post("{cage}/samples", `{"grams":[450],"taken_on":"2027-01-30"}`).status()
      == 201
    expect manager().get(cage).json_at("obstacles") == `["not_counted"]`
  })
}

test "a sample that's empty, impossible or dated in the future is refused" {
  with_server(() => {
    samples = "{new_cage("A1")}/samples"
    for body in [
      `{"grams":[]}`,
      `{"grams":[450,0]}`,
      `{"grams":[0.45]}`,
      `{"grams":[20001]}`,
      `{"grams":[450],"taken_on":"2072-03-01"}`,
    ] {
      expect manager().post(samples, body).status() == 400
    }

    expect manager().get(samples).int_at("items.size") == 0
  })
}

test "a sample ends the first time that its cage is emptied" {
  with_server(() => {
    cage = scenes.stocked_cage("A1", 1000, [450])
    for fish in [0, each(0, 500), 0, 700] {
      scenes.skip_days(1)
      expect manager().post("{cage}/counts", json.object().put("fish", fish).finish()).status()
        == 201
    }

    expect manager().get(cage).text_at("sample.good_through") == "2027-03-02"
  })
}
