import keys
import server/scenarios
import ./scenes { hire, manager, stocked_cage, with_server }

with scenarios
with Keys, keys.KeyChecks = scenes.test_keys()

fn skip_hours(hours: Int) {
  scenarios.kill()
  scenarios.wait(1h * hours)
  scenarios.start([])
}

test "a harvest that's resent a day or a month later is saved once" {
  with_server(() => {
    cage = stocked_cage("A1", 1000, [450])
    worker = hire(:worker).with_header("idempotency-key", "k")
    first = worker.post("{cage}/harvests", `{"fish":100}`)
    for hours in [25, 29 * 24 - 25] {
      skip_hours(hours)
      again = worker.post("{cage}/harvests", `{"fish":100}`)
      expect again.status() == 201 and again.body == first.body
    }

    expect manager().get(cage).json_at("obstacles") == `["outdated_sample"]`
    expect worker.post("{cage}/harvests", `{"fish":200}`).text_at("code") == "key_reused"
    expect manager().get("{cage}/harvests").int_at("items.size") == 1
    expect manager().get(cage).int_at("fish") == 900
  })
}
