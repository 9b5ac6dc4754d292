import keys
import server/scenarios
import ./scenes { hire, manager, order, today, tomorrow, with_server }

with scenarios
with Keys, keys.KeyChecks = scenes.test_keys()

test "the sales office enters, changes and cancels orders" {
  with_server(() => {
    sales = hire(:sales)
    later = order(sales, "2027-03-05", "1500+", 40).int_at("id")
    sooner = order(sales, today, "400-600", 800).int_at("id")
    expect sales.get("/orders").int_at("items.0.id") == sooner

    expect sales.patch("/orders/{later}", `{"fish":55}`).status() == 200
    expect sales.get("/orders?day=2027-03-05").json_at("items")
      == `[{"id":1,"buyer":"Thalassa","day":"2027-03-05","band":"1500+","fish":55}]`

    expect sales.delete("/orders/{sooner}").status() == 204
    expect sales.delete("/orders/{sooner}").status() == 404
    expect sales.get("/orders").int_at("items.size") == 1
  })
}

test "orders are listed 100 at a time" {
  with_server(() => {
    for _ in 0..101 { _ = order(manager(), today, "400-600", 10) }
    first = manager().get("/orders")
    expect first.int_at("items.size") == 100
    for at in 0..100 { expect first.int_at("items.{at}.id") == at + 1 }

    last = manager().get("/orders?after={first.text_at("next")}")
    expect last.int_at("items.size") == 1 and last.int_at("items.0.id") == 101
    expect json.parse(last.body).at("next").opt_text() is none
  })
}

test "an order needs a known band, some fish and a day that hasn't passed" {
  with_server(() => {
    expect order(manager(), today, "400-500", 10).text_at("field") == "band"
    expect order(manager(), today, "400-600", 0).text_at("field") == "fish"
    expect order(manager(), "2027-02-28", "400-600", 10).text_at("code") == "past_day"

    id = order(manager(), today, "400-600", 10).int_at("id")
    expect manager().patch("/orders/{id}", `{"day":"2027-02-28"}`).text_at("code") == "past_day"
  })
}

test "an order can be changed or cancelled until its day is over, and then it stands" {
  with_server(() => {
    passed = order(manager(), "2027-03-01", "400-600", 10)
    due = "/orders/{order(manager(), "2027-03-02", "400-600", 10).int_at("id")}"
    scenes.skip_days(1)

    // If it could be moved to a later day, its fish would be landed a second time.
    path = "/orders/{passed.int_at("id")}"
    for change in [`{"fish":5}`, `{"day":"2027-03-02"}`, `{"day":"2027-03-09","fish":5}`] {
      expect manager().patch(path, change).text_at("code") == "past_day"
    }

    expect manager().delete(path).text_at("code") == "past_day"
    expect manager().get("/orders?day=2027-03-01").json_at("items") == "[{passed.body}]"

    expect manager().patch(due, `{"fish":5}`).status() == 200
    expect manager().delete(due).status() == 204
  })
}

test "a retry doesn't order twice, even if a reply is lost" {
  with_server(() => {
    sales = hire(:sales).with_header("idempotency-key", "k")
    _ = simulate(only: [:lost_reply], () => order(sales, tomorrow, "400-600", 800))
    expect order(sales, tomorrow, "400-600", 800).status() == 201
    expect sales.get("/orders").int_at("items.size") == 1
  })
}
