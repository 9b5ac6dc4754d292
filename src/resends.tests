import keys
import random
import server/scenarios { TestClient }
import server/test_db
import ./scenes { hire, manager, stocked_cage, with_server }

with scenarios
with Keys, keys.KeyChecks = scenes.test_keys()

fn skip_hours(hours: Int) {
  scenarios.kill()
  scenarios.wait(1h * hours)
  scenarios.start([])
}

test "a harvest that's resent a day or a month later is saved once" {
  with_server(() => {
    cage = stocked_cage("A1", 1000, [450])
    worker = hire(:worker).with_header("idempotency-key", "k")
    first = worker.post("{cage}/harvests", `{"fish":100}`)
    for hours in [25, 29 * 24 - 25] {
      skip_hours(hours)
      again = worker.post("{cage}/harvests", `{"fish":100}`)
      expect again.status() == 201 and again.body == first.body
    }

    expect manager().get(cage).json_at("obstacles") == `["outdated_sample"]`
    expect worker.post("{cage}/harvests", `{"fish":200}`).text_at("code") == "key_reused"
    expect manager().get("{cage}/harvests").int_at("items.size") == 1
    expect manager().get(cage).int_at("fish") == 900
  })
}

// Each write that adds a record.
const additions: List<(Str, Str)> = [
  ("/cages/1/counts", `{"fish":1000}`),
  ("/cages/1/samples", `{"grams":[450,700]}`),
  ("/cages/1/harvests", `{"fish":100}`),
  ("/cages/1/holds", `{"reason":"Bath"}`),
  ("/orders", `{"buyer":"Agora","day":"2027-03-02","band":"400-600","fish":5}`),
]

fn saved_records() -> List<List<Text?>> {
  test_db.rows("""
    select record::text from fish_count record union all
    select record::text from sample record union all
    select record::text from harvest record union all
    select record::text from hold record union all
    select record::text from buyer_order record order by 1
    """)
}

// Sends each addition under a key of its own.
fn add_each(client: TestClient) -> List<(Int, Text)> {
  additions.map(((path, body)) => {
    reply = client.with_header("idempotency-key", path).post(path, body)
    (reply.status(), reply.body)
  })
}

test "for 30 days, a resend saves nothing and is answered as a prompt one is" (seed: u32) {
  var rng = random.new(seed)
  with_server(() => {
    _ = stocked_cage("A1", 1000, [450])
    var sender = hire(:manager)
    first = add_each(sender)
    expect first.all(reply => reply.0 == 201) and add_each(sender) == first

    for path in ["/samples/2", "/harvests/3", "/orders/1"] {
      if rng.chance(0.5) { expect manager().delete(path).status() == 204 }
    }

    if rng.chance(0.5) {
      sender = scenes.with_token("Eleni", manager().post("/accounts/2/token", "").text_at("token"))
    }

    (records, prompt) = (saved_records(), add_each(sender))
    hours = rng.between(25, 30 * 24 - 2)
    for wait in [hours, 30 * 24 - 1 - hours] {
      skip_hours(wait)
      expect add_each(sender) == prompt and saved_records() == records
    }
  })
}
