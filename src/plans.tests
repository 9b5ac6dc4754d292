import json
import keys
import random
import tasks
import server/scenarios { TestClient }
import ./access { Role }
import ./scenes {
  day_after, hire, manager, new_cage, order, proposals, stocked_cage, today, tomorrow, with_server,
}

with scenarios
with Keys, keys.KeyChecks = scenes.test_keys()

test "the manager sees what to harvest, what will be short and what still needs a buyer" {
  with_server(() => {
    _ = stocked_cage("A1", 9000, [350, 450])
    _ = stocked_cage("A2", 9000, [350, 450, 500, 550])
    _ = new_cage("A3")
    for (band, fish) in [("400-600", 500), ("400-600", 100), ("300-400", 50), ("1500+", 20)] {
      _ = order(manager(), tomorrow, band, fish)
    }

    shown = manager().get("/plan/{tomorrow}")
    expect shown.json_at("proposals")
      == `[{"cage_id":2,"cage":"A2","fish":800,"estimate":{"300-400":200,"400-600":600}}]`
    expect shown.json_at("shortages") == `{"1500+":20}`
    expect shown.json_at("surplus") == `{"300-400":150}`
    expect shown.int_at("bands.300-400.ordered") == 50
    expect shown.json_at("excluded")
      == `[{"cage_id":3,"cage":"A3","obstacles":["no_sample","not_counted"]}]`

    outlook = manager().get("/plan")
    expect outlook.text_at("through") == "2027-03-15"
      and outlook.json_at("days") == "[{shown.body}]"
  })
}

test "the best cage is passed over on just the days of its hold" {
  with_server(() => {
    (best, _) = (stocked_cage("Best", 9000, [450]), stocked_cage("Next", 9000, [350, 450]))
    days = ["2027-03-01", "2027-03-02", "2027-03-03", "2027-03-04"]
    for day in days { _ = order(manager(), day, "400-600", 100) }

    vet = hire(:vet)
    hold =
      vet.post("{best}/holds", `{"reason":"Bath","starts_on":"2027-03-02","ends_on":"2027-03-03"}`)
    expect days.flat_map(day => proposals(day))
      == [("Best", 100), ("Next", 200), ("Next", 200), ("Best", 100)]

    scenes.skip_days(2)
    expect proposals("2027-03-03") == [("Next", 200)]
    expect vet.post("/holds/{hold.int_at("id")}/lift", "").status() == 200
    expect proposals("2027-03-03") == [("Best", 100)]
  })
}

test "a sample has to be current on the day of the harvest, and not just today" {
  with_server(() => {
    cage = stocked_cage("A1", 9000, [450])
    for day in ["2027-03-15", "2027-03-16"] { _ = order(manager(), day, "400-600", 100) }
    expect proposals("2027-03-15") == [("A1", 100)] and proposals("2027-03-16") == []

    scenes.skip_days(1)
    late = manager().get("/plan/2027-03-16")
    expect late.json_at("shortages") == `{"400-600":100}`
    expect late.json_at("excluded.0.obstacles") == `["outdated_sample"]`

    expect manager().post("{cage}/samples", `{"grams":[460]}`).status() == 201
    expect proposals("2027-03-16") == [("A1", 100)]
  })
}

test "the farm's setting says how long a sample serves the plan, and how far ahead it looks" {
  (life, last_day, next_day) = each(
    (1, "2027-03-02", "2027-03-03"),
    (3, "2027-03-04", "2027-03-05"),
    (30, "2027-03-31", "2027-04-01"),
  )
  scenes.with_settings(["SAMPLE_LIFE_DAYS={life}"], () => {
    cage = stocked_cage("A1", 9000, [450])
    for day in [last_day, next_day] { _ = order(manager(), day, "400-600", 100) }
    expect manager().get("/plan").text_at("through") == last_day
    expect manager().get(cage).text_at("sample.good_through") == last_day
    expect proposals(last_day) == [("A1", 100)] and proposals(next_day) == []

    scenes.skip_days(1)
    outlook = manager().get("/plan")
    expect outlook.int_at("days.0.proposals.0.fish") == 100
    expect outlook.json_at("days.1.proposals") == "[]"
    expect outlook.json_at("days.1.excluded.0.obstacles") == `["outdated_sample"]`
  })
}

test "two days aren't promised the same fish, even if each is asked for alone" {
  with_server(() => {
    _ = stocked_cage("A1", 1000, [450])
    for day in [tomorrow, day_after] { _ = order(manager(), day, "400-600", 700) }
    expect proposals(day_after) == [("A1", 300)] and proposals(tomorrow) == [("A1", 700)]
  })
}

test "a day with no orders has an empty plan, and a day that has passed has none" {
  with_server(() => {
    _ = order(manager(), "9999-12-31", "400-600", 5)
    expect manager().get("/plan").json_at("days") == "[]" and proposals(today) == []
    expect manager().get("/plan/9999-12-31").json_at("shortages") == `{"400-600":5}`
    expect manager().get("/plan/2027-02-28").text_at("code") == "past_day"
  })
}

test "a held cage is listed as excluded, even on a day with no orders" {
  with_server(() => {
    cage = stocked_cage("A1", 1000, [450])
    expect manager().post("{cage}/holds", `{"reason":"Treated"}`).status() == 201
    expect manager().get("/plan/{tomorrow}").json_at("excluded")
      == `[{"cage_id":1,"cage":"A1","obstacles":["veterinary_hold"]}]`
  })
}

test "the manager can let an order go short sooner than land too many fish unsold" {
  with_server(() => {
    _ = stocked_cage("Large", 60, [650])
    _ = stocked_cage("Small", 9000, [350, 350, 350, 350, 650])
    _ = order(manager(), today, "600-800", 100)

    for (limit, shortage) in [("", 0), ("4", 0), ("3", 40), ("0", 40)] {
      shown = manager().get("/plan?unsold_per_sold={limit}")
      expect shown.int_at("days.0.bands.600-800.shortage") == shortage
      expect shown.json_at("days.0.surplus") == if shortage == 0 { `{"300-400":158}` } else { `{}` }
    }

    expect manager().get("/plan/{today}?unsold_per_sold=-1").status() == 400
  })
}

test "unless the manager says otherwise, a sale is worth up to 10 unsold fish" {
  (small, shortage) = each((10, 0), (11, 5))
  with_server(() => {
    _ = stocked_cage("A1", 9000, List.filled(small, 350) + [650])
    _ = order(manager(), today, "600-800", 5)
    for path in ["/plan", "/plan?unsold_per_sold="] {
      expect manager().get(path).int_at("days.0.bands.600-800.shortage") == shortage
    }
  })
}

test "the manager can let a sale be worth up to 1,000 unsold fish" {
  (small, shortage) = each((1000, 0), (1001, 5))
  with_server(() => {
    _ = stocked_cage("A1", 9000, List.filled(small, 350) + [650])
    _ = order(manager(), today, "600-800", 5)
    shown = manager().get("/plan?unsold_per_sold=1000")
    expect shown.int_at("days.0.bands.600-800.shortage") == shortage
    expect manager().get("/plan?unsold_per_sold=1001").status() == 400
  })
}

test "records at the ends of the calendar are read back as they were entered" {
  first = "0001-01-01"
  with_server(() => {
    cage = new_cage("A1")

    // The database has no year 0.
    expect manager().post("{cage}/counts", `{"fish":1,"counted_on":"0000-12-31"}`).status() == 400

    for (kind, body) in [
      ("counts", json.object().put("fish", 100).put("counted_on", first)),
      ("samples", json.object().put("grams", [450]).put("taken_on", first)),
      ("harvests", json.object().put("fish", 10).put("day", first)),
      (
        "holds",
        json.object().put("reason", "Bath").put("starts_on", first).put("ends_on", "9999-12-31"),
      ),
    ] {
      expect manager().post("{cage}/{kind}", body.finish()).status() == 201
    }

    expect manager().get(cage).text_at("sample.taken_on") == first
    expect manager().get(cage).int_at("fish") == 90
    for day in [today, "9999-12-31"] {
      expect manager().get("/plan/{day}").json_at("excluded.0.obstacles")
        == `["veterinary_hold","outdated_sample"]`
    }
  })
}

test "a cage that was emptied and restocked isn't proposed until the new fish are sampled" {
  with_server(() => {
    cage = stocked_cage("A1", 1000, [450])
    expect manager().post("{cage}/harvests", `{"fish":1000}`).status() == 201
    scenes.skip_days(3)
    expect manager().post("{cage}/counts", `{"fish":90000}`).status() == 201
    _ = order(manager(), "2027-03-04", "400-600", 500)

    expect proposals("2027-03-04") == []
    expect manager().get(cage).json_at("obstacles") == `["outdated_sample"]`
    expect manager().get(cage).text_at("sample.good_through") == "2027-03-01"

    // They may have been sampled before they were counted.
    sample = `{"grams":[350,450],"taken_on":"2027-03-03"}`
    expect manager().post("{cage}/samples", sample).status() == 201
    expect proposals("2027-03-04") == [("A1", 1000)]
  })
}

test "while the database is away nobody gets a plan, and afterward a hold still stands" {
  with_server(() => {
    (vet, cage) = (hire(:vet), stocked_cage("A1", 1000, [450]))
    _ = order(manager(), today, "400-600", 500)
    expect vet.post("{cage}/holds", `{"reason":"Treated"}`).status() == 201

    scenarios.set_peer("sql", :down)
    expect vet.get("/plan").status() == 503 and manager().get("/plan").status() == 503

    scenarios.set_peer("sql", :ok)
    scenarios.wait(1m)
    expect proposals(today) == []
  })
}

test "the ordinary plan doesn't strip a cage for a rare size, but sells what comes up anyway" {
  with_server(() => {
    _ = stocked_cage("A1", 40_000, List.filled(99, 500) + [850])
    _ = order(manager(), today, "800-1000", 300)
    expect proposals(today) == []
    expect manager().get("/plan/{today}").json_at("shortages") == `{"800-1000":300}`
    expect manager().get("/plan?unsold_per_sold=1000").int_at("days.0.proposals.0.fish") == 29_951

    _ = order(manager(), today, "400-600", 990)
    shown = manager().get("/plan/{today}")
    expect shown.json_at("proposals")
      == `[{"cage_id":1,"cage":"A1","fish":1000,"estimate":{"400-600":990,"800-1000":10}}]`
    expect shown.json_at("shortages") == `{"800-1000":290}` and shown.json_at("surplus") == `{}`
  })
}

test "the ordinary plan fills an order for a size that's one fish in ten" {
  with_server(() => {
    _ = stocked_cage("A1", 40_000, List.filled(9, 500) + [850])
    _ = order(manager(), today, "800-1000", 300)
    shown = manager().get("/plan/{today}")
    expect proposals(today) == [("A1", 2996)]
    expect shown.json_at("shortages") == `{}` and shown.json_at("surplus") == `{"400-600":2696}`
  })
}

test "the ordinary plan lands about 10 unsold fish for a sale at most, however rare" (seed: u32) {
  var rng = random.new(seed)
  with_server(() => {
    for at in 0..rng.between(1, 3) {
      grams = List.filled(rng.between(1, 2.pow(rng.between(1, 10))), 500) + [850]
      _ = stocked_cage("A{at}", rng.between(1, 50_000), grams)
    }

    _ = order(manager(), today, "400-600", rng.between(1, 1000))
    _ = order(manager(), today, "800-1000", rng.between(1, 1000))

    shown = manager().get("/plan/{today}")
    expect manager().get("/plan").json_at("days") == "[{shown.body}]"
    unsold = ["400-600", "800-1000"].sum(band => shown.int_at("bands.{band}.surplus"))
    hauls = proposals(today)
    sold = hauls.sum(((_, fish)) => fish) - unsold

    // A haul's last fish may cost twice the limit, and one more.
    expect unsold <= 10 * sold + 21 * hauls.size
  })
}

// ## Orders at risk

// Enters an order, and returns its path and the entry that would list it.
fn enter(sales: TestClient, buyer: Str, day: Str, band: Str, fish: Int) -> (Text, Text) {
  id = order(sales, day, band, fish, buyer).int_at("id")
  entry = json.object().put("id", id).put("buyer", buyer).put("band", band).put("fish", fish)
  ("/orders/{id}", entry.finish())
}

fn expect_at_risk(reader: TestClient, day: Str, entries: [Text]) {
  expect reader.get("/plan/{day}").json_at("orders_at_risk") == "[{entries.join(",")}]"
}

test "the sales office sees whose orders are behind each shortage, as the farm changes" {
  with_server(() => {
    (sales, vet, cage) = (hire(:sales), hire(:vet), stocked_cage("A", 1000, [380, 420, 455, 510]))

    // With no shortage, no order is at risk.
    (_, agora) = enter(sales, "Agora", today, "400-600", 600)
    expect proposals(today) == [("A", 800)]
    expect sales.get("/plan/{today}").json_at("shortages") == `{}`
    for day in [today, tomorrow] { expect_at_risk(sales, day, []) }

    // Only the short band's order is.
    (_, taverna) = enter(sales, "Taverna", today, "800-1000", 40)
    expect taverna == `{"id":2,"buyer":"Taverna","band":"800-1000","fish":40}`
    for reader in [sales, manager()] {
      expect_at_risk(reader, today, [taverna])
      expect reader.get("/plan").json_at("days.0.orders_at_risk") == "[{taverna}]"
    }

    // They go by band, then by size, and then by id.
    (roma_path, roma) = enter(sales, "Roma", today, "400-600", 700)
    (second_path, second) = enter(sales, "Agora", today, "400-600", 600)
    expect proposals(today) == [("A", 1000)]
    expect sales.get("/plan/{today}").json_at("shortages") == `{"400-600":1150,"800-1000":40}`
    expect_at_risk(sales, today, [roma, agora, second, taverna])

    // One order is cancelled, and one is moved beyond the sample's life.
    expect sales.delete(roma_path).status() == 204
    expect sales.patch(second_path, `{"day":"2027-03-21"}`).status() == 200
    expect_at_risk(sales, today, [taverna])
    expect sales.get("/plan/2027-03-21").json_at("shortages") == `{"400-600":600}`
    expect_at_risk(sales, "2027-03-21", [second])
    expect sales.get("/plan").int_at("days.size") == 1

    // A hold withholds the fish that had filled an order.
    expect manager().post("{cage}/harvests", `{"fish":800}`).status() == 201
    expect_at_risk(sales, today, [taverna])
    hold = vet.post("{cage}/holds", `{"reason":"Treated"}`).int_at("id")
    expect_at_risk(sales, today, [agora, taverna])
    expect vet.post("/holds/{hold}/lift", "").status() == 200
    expect_at_risk(sales, today, [taverna])

    // The list follows the shortages in its own reply.
    (small_path, small) = enter(sales, "Roma", tomorrow, "300-400", 40)
    expect sales.get("/plan/{tomorrow}").json_at("shortages") == `{}`
    expect_at_risk(sales, tomorrow, [])
    frugal = sales.get("/plan/{tomorrow}?unsold_per_sold=1")
    expect frugal.json_at("shortages") == `{"300-400":40}`
    expect frugal.json_at("orders_at_risk") == "[{small}]"

    // An order that's partly filled is listed whole, under its buyer's present name.
    expect manager().put("/limits/{tomorrow}", `{"most_fish":100}`).status() == 200
    expect sales.get("/plan/{tomorrow}").json_at("shortages") == `{"300-400":15}`
    expect_at_risk(sales, tomorrow, [small])
    expect sales.patch(small_path, `{"buyer":"Ρώμη"}`).status() == 200
    expect_at_risk(sales, tomorrow, [small.replace("Roma", "Ρώμη")])

    // The list isn't paged.
    many = List.filled_by(250, _ => enter(sales, "Agora", day_after, "1500+", 1).1)
    expect_at_risk(sales, day_after, many)
  })
}

test "everyone sees the orders at risk, but only the sales office and managers see the buyers" {
  role = each(Role.all)
  expected = match role {
    :sales | :manager => `[{"id":1,"buyer":"Taverna","band":"800-1000","fish":40}]`
    :worker | :vet => `[{"id":1,"band":"800-1000","fish":40}]`
  }

  with_server(() => {
    _ = order(manager(), today, "800-1000", 40, "Taverna")
    reader = hire(role)
    expect reader.get("/plan/{today}").json_at("orders_at_risk") == expected
    expect reader.get("/plan").json_at("days.0.orders_at_risk") == expected
  })
}

test "a token that has ended isn't shown the buyers, however early its request began" {
  with_server(() => {
    _ = order(manager(), today, "800-1000", 40)
    expect scenes.end_token_during(hire(:sales), "GET", "/plan", "", account_id: 2) == [401, 204]
  })
}

test "a short band's orders add up to what's ordered, even while one is being changed" {
  (method, path, body, changed_total) = each(
    ("POST", "/orders", scenes.order_body(today, "1500+", 5, "Roma"), 75),
    ("PATCH", "/orders/1", `{"fish":45}`, 75),
    ("DELETE", "/orders/1", "", 30),
  )
  with_server(() => {
    for fish in [40, 30] { _ = order(manager(), today, "1500+", fish) }
    sales = hire(:sales)
    replies = simulate(only: [], () => tasks.map_index(2, at => {
      if at == 0 { manager().get("/plan/{today}") } else { sales.call(method, path, body) }
    }))

    listed =
      json.parse(replies[0].body).at("orders_at_risk").items().map(entry => entry.at("fish").int())
    expect listed.sum() == replies[0].int_at("bands.1500+.ordered")
    expect replies[1].status() < 300 and [70, changed_total].has(listed.sum())
  })
}
