import keys
import random
import tasks
import server/scenarios { TestClient }
import server/test_db
import ./scenes { hire, manager, new_token, skip_time, stocked_cage, tomorrow, with_server }

with scenarios
with Keys, keys.KeyChecks = scenes.test_keys()

test "a harvest that's resent a day or a month later is saved once" {
  with_server(() => {
    cage = stocked_cage("A1", 1000, [450])
    worker = hire(:worker).with_header("idempotency-key", "k")
    first = worker.post("{cage}/harvests", `{"fish":100}`)
    for hours in [25, 29 * 24 - 25] {
      skip_time(1h * hours)
      again = worker.post("{cage}/harvests", `{"fish":100}`)
      expect again.status() == 201 and again.body == first.body
    }

    expect manager().get(cage).json_at("obstacles") == `["outdated_sample"]`
    expect worker.post("{cage}/harvests", `{"fish":200}`).text_at("code") == "key_reused"
    expect manager().get("{cage}/harvests").int_at("items.size") == 1
    expect manager().get(cage).int_at("fish") == 900
  })
}

// Each write that adds a record.
const additions: List<(Str, Str)> = [
  ("/cages/1/counts", `{"fish":1000}`),
  ("/cages/1/samples", `{"grams":[450,700]}`),
  ("/cages/1/harvests", `{"fish":100}`),
  ("/cages/1/holds", `{"reason":"Bath"}`),
  ("/orders", `{"buyer":"Agora","day":"2027-03-02","band":"400-600","fish":5}`),
]

fn saved_records() -> List<List<Text?>> {
  test_db.rows("""
    select record::text from fish_count record union all
    select record::text from sample record union all
    select record::text from harvest record union all
    select record::text from hold record union all
    select record::text from buyer_order record order by 1
    """)
}

// Sends each addition under a key of its own.
fn add_each(client: TestClient) -> List<(Int, Text)> {
  additions.map(((path, body)) => {
    reply = client.with_header("idempotency-key", path).post(path, body)
    (reply.status(), reply.body)
  })
}

test "for 30 days, a resend saves nothing and is answered as a prompt one is" (seed: u32) {
  var rng = random.new(seed)
  with_server(() => {
    _ = stocked_cage("A1", 1000, [450])
    var sender = hire(:manager)
    first = add_each(sender)
    expect first.all(reply => reply.0 == 201) and add_each(sender) == first

    for path in ["/samples/2", "/harvests/3", "/orders/1"] {
      if rng.chance(0.5) { expect manager().delete(path).status() == 204 }
    }

    if rng.chance(0.5) { sender = new_token(manager(), 2) }

    (records, prompt) = (saved_records(), add_each(sender))
    hours = rng.between(25, 30 * 24 - 2)
    for wait in [hours, 30 * 24 - 1 - hours] {
      skip_time(1h * wait)
      expect add_each(sender) == prompt and saved_records() == records
    }
  })
}

test "a record's key is free again after 30 days, and any other write's after one" {
  with_server(() => {
    counts = "{stocked_cage("A1", 1000, [450])}/counts"
    (counter, hirer) = (with_key("c"), with_key("h"))
    for (hours, count_id, account_id) in [(0, 2, 2), (23, 2, 2), (2, 2, 3), (30 * 24 - 24, 3, 4)] {
      skip_time(1h * hours)
      expect counter.post(counts, `{"fish":5}`).int_at("id") == count_id
      expect hirer.post("/accounts", `{"name":"Nikos","role":"vet"}`).int_at("id") == account_id
    }
  })
}

fn with_key(key: Str) -> TestClient { manager().with_header("idempotency-key", key) }

test "a key is one account's, for one request on one route" {
  with_server(() => {
    counts = "{stocked_cage("A1", 1000, [450])}/counts"
    expect with_key("k").post(counts, `{"fish":5}`).int_at("id") == 2
    expect with_key("j").put("/limits", `{}`).status() == 200
    for reply in [
      with_key("k").post(counts, `{"fish":6}`),
      with_key("k").post("/cages/1/harvests", `{"fish":5}`),
      with_key("k").put("/limits", `{}`),
      with_key("j").post(counts, `{"fish":5}`),
    ] {
      expect reply.status() == 409 and reply.text_at("code") == "key_reused"
    }

    worker = hire(:worker).with_header("idempotency-key", "k")
    expect worker.post(counts, `{"fish":5}`).int_at("id") == 3
  })
}

test "a harvest that was refused can be sent again with the same key" {
  with_server(() => {
    cage = scenes.new_cage("A1")
    expect manager().post("{cage}/counts", `{"fish":1000}`).status() == 201
    refused = with_key("k").post("{cage}/harvests", `{"fish":100}`)
    expect refused.status() == 409 and refused.text_at("code") == "no_sample"

    expect manager().post("{cage}/samples", `{"grams":[500]}`).status() == 201
    saved = with_key("k").post("{cage}/harvests", `{"fish":100}`)
    again = with_key("k").post("{cage}/harvests", `{"fish":100}`)
    expect saved.status() == 201 and again.status() == 201 and again.body == saved.body
    expect manager().get(cage).int_at("fish") == 900
  })
}

test "a resend doesn't bring back an order that has been cancelled" {
  with_server(() => {
    id = scenes.order(with_key("k"), tomorrow, "400-600", 100).int_at("id")
    expect manager().delete("/orders/{id}").status() == 204
    again = scenes.order(with_key("k"), tomorrow, "400-600", 100)
    expect again.status() == 409 and again.text_at("code") == "already_done"
    expect manager().get("/orders").json_at("items") == "[]"
  })
}

test "asking for a token again with the same key replaces the first" {
  with_server(() => {
    id = scenes.new_account(manager(), :worker)
    holders = List.filled_by(2, _ => new_token(with_key("k"), id))
    expect holders.map(holder => holder.get("/cages").status()) == [401, 200]
  })
}

test "a harvest that's sent three times at once is saved once" {
  with_server(() => {
    cage = stocked_cage("A1", 1000, [450])
    replies = simulate(only: [], () => {
      tasks.map_index(3, _ => with_key("k").post("{cage}/harvests", `{"fish":100}`))
    })

    expect replies.all(reply => reply.status() == 201 and reply.body == replies[0].body)
    expect manager().get(cage).int_at("fish") == 900
  })
}

test "a write that's too large is refused for the caller's role first" {
  with_server(() => {
    (worker, body) = (hire(:worker), " ".repeat(70_000))
    expect worker.post("/orders", body).status() == 403
    expect manager().post("/orders", body).status() == 413
  })
}

// These are the rows that it wrote for this order, under the key "k".
test "an order that an earlier version saved isn't saved again" {
  scenes.with_upgrade(
    :before_30_day_keys,
    inserts: [
      """
        insert into buyer_order (buyer, day, band, fish)
          values ('Thalassa', '2027-03-05', '400-600', 5);
        insert into acted_once (who, key, sum, status, rank, until_ms, response) values (
          '1',
          repeat(chr(10), 2) || '5cc9ea7d9d58c026ab3ccd865299e3dba4aebecd44a5e2844426fe9b1281464e',
          decode('d997c3564e37bb591c78ed2ed972f3f959fe3198de19f679d7d8b80820d5d5a9', 'hex'),
          201, 3, 1803978000162,
          decode('
            6b65707431e740715f320b796752a79d32bc95633cde2f548ea3c272840fff9747d00d3b085a8b82
            bb0584811c1a570ada96bdb1b1d8a09a666fda77042a674acf52f8f54ce0ce2be75284c21b46980f
            de8e91d791e9ab5f04f42614ccd8eb85b2be9bd66a762e8186b9ce8cf7360af8144469a9f3749dc0
            6beca612ef9a158c24d025c19e87cc0426ff7506ce841ad149c0d3deb7eff1a2ee04c214e7e2cfa2
            0da8ebf53dacef7b94d505892235369c5243f88a73478ff1afb87eb7fdd5b6df966a2ed1138a75', 'hex'))
        """,
    ],
    () => {
      expect scenes.order(with_key("k"), "2027-03-05", "400-600", 5).int_at("id") == 1
      expect scenes.order(with_key("k"), "2027-03-05", "400-600", 6).status() == 409
      expect manager().get("/orders").int_at("items.size") == 1
    },
  )
}
