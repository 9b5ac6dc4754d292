import json { Json }
import keys
import tasks
import server/scenarios
import ./scenes {
  day_after, hire, manager, order, proposals, stocked_cage, today, tomorrow, with_server,
}

with scenarios
with Keys, keys.KeyChecks = scenes.test_keys()

const paths: List<Text> = ["/limits", "/limits/{today}", "/limits/9999-12-31"]
const no_limits: Str = `{"smallest_haul":null,"most_cages":null,"most_fish":null}`
const lowest: Str = `{"smallest_haul":1,"most_cages":1,"most_fish":0}`
const highest: Str = `{"smallest_haul":10000000,"most_cages":200,"most_fish":10000000}`

test "putting limits replaces all three on that path, and none on another" {
  with_server(() => {
    for path in paths {
      for (sent, saved) in [
        (lowest, lowest),
        (highest, highest),
        (
          `{"most_cages":3,"most_fish":null}`,
          `{"smallest_haul":null,"most_cages":3,"most_fish":null}`,
        ),
        (`{}`, no_limits),
      ] {
        reply = manager().put(path, sent)
        expect reply.status() == 200 and reply.body == saved
        for other in paths {
          expect manager().get(other).body == if other == path { saved } else { no_limits }
        }
      }
    }
  })
}

test "a bad value is refused, and saves nothing" {
  with_server(() => {
    for path in paths {
      expect manager().put(path, lowest).status() == 200
      for bad in [
        `{"most_cages":0}`,
        `{"most_cages":201}`,
        `{"smallest_haul":0}`,
        `{"smallest_haul":10000001}`,
        `{"most_fish":-1}`,
        `{"most_fish":1.5}`,
        `{"most_fish":10000001}`,
        `{"most_cages":2,"most_fish":"many"}`,
        `{"most_boats":1}`,
      ] {
        expect manager().put(path, bad).status() == 400 and manager().get(path).body == lowest
      }
    }
  })
}

test "a day that has passed has no limits to set or read" {
  with_server(() => {
    for reply in [
      manager().put("/limits/2027-02-28", lowest),
      manager().get("/limits/2027-02-28"),
    ] {
      expect reply.status() == 400 and reply.text_at("code") == "past_day"
    }
  })
}

test "of two managers who set limits at once, one has all of theirs saved" {
  path = each("/limits", "/limits/{today}")
  with_server(() => {
    (managers, bodies) = ([manager(), hire(:manager)], [lowest, highest])
    replies = simulate(only: [], () => tasks.map_index(2, at => managers[at].put(path, bodies[at])))
    expect replies[0].body == lowest and replies[1].body == highest
    expect bodies.has(manager().get(path).body)
  })
}

// ## The plan

fn set_limits(path: Str, body: Str) { expect manager().put(path, body).status() == 200 }
fn shown(field: Str, day: Str = today) -> Text { manager().get("/plan/{day}").json_at(field) }

// Cages 1 to 3, of which only the last has both of the sizes that are ordered.
fn stock_three_cages() {
  _ = stocked_cage("A", 40_000, [340, 360])
  _ = stocked_cage("B", 40_000, [480, 520])
  _ = stocked_cage("C", 40_000, [340, 360, 480, 520, 700])
  for band in ["300-400", "400-600"] { _ = order(manager(), today, band, 1000) }
}

fn expect_one_mixed_cage() {
  expect proposals(today) == [("C", 2500)] and shown("shortages") == `{}`
  expect shown("surplus") == `{"600-800":500}` and shown("work") == `{"cages":1,"fish":2500}`
}

test "the plan follows the standing limits, and a day's own where it has them" {
  with_server(() => {
    stock_three_cages()
    expect manager().get("/limits").body == no_limits and shown("limits") == no_limits
    expect proposals(today) == [("A", 1000), ("B", 1000)]
    expect shown("work") == `{"cages":2,"fish":2000}`

    set_limits("/limits", `{"most_cages":1}`)
    expect_one_mixed_cage()
    scenarios.kill()
    scenarios.start([])
    expect_one_mixed_cage()

    set_limits("/limits/{today}", `{"most_fish":1500}`)
    expect manager().get("/limits/{today}").json_at("most_cages") == "null"
    expect shown("limits") == `{"smallest_haul":null,"most_cages":1,"most_fish":1500}`
    expect proposals(today) == [("C", 1500)] and shown("surplus") == `{"600-800":300}`
    expect shown("shortages") == `{"300-400":400,"400-600":400}`

    set_limits("/limits/{today}", `{"most_fish":0}`)
    expect proposals(today) == [] and shown("shortages") == `{"300-400":1000,"400-600":1000}`

    set_limits("/limits/{today}", `{}`)
    expect_one_mixed_cage()
  })
}

test "recorded harvests use up the limits, even withheld ones, and are never stopped by them" {
  with_server(() => {
    stock_three_cages()
    set_limits("/limits", `{"most_cages":1}`)
    worker = hire(:worker)

    expect worker.post("/cages/1/harvests", `{"fish":400}`).status() == 201
    expect proposals(today) == [("A", 600)] and shown("shortages") == `{"400-600":1000}`
    expect shown("work") == `{"cages":1,"fish":1000}`

    expect hire(:vet).post("/cages/1/holds", `{"reason":"Treated"}`).status() == 201
    expect proposals(today) == [] and shown("shortages") == `{"300-400":1000,"400-600":1000}`
    expect shown("work") == `{"cages":1,"fish":400}`

    expect worker.post("/cages/2/harvests", `{"fish":300}`).status() == 201
    expect proposals(today) == [("B", 700)] and shown("shortages") == `{"300-400":1000}`
    expect shown("work") == `{"cages":2,"fish":1400}`

    late = worker.post("/cages/1/harvests", `{"fish":100}`)
    expect late.status() == 201 and late.json_at("withheld") == "true"
    expect worker.get("/cages/1").int_at("fish") == 39_500
    expect shown("withheld") == `{"300-400":500}` and shown("work") == `{"cages":2,"fish":1500}`

    path = "/harvests/{late.int_at("id")}"
    expect worker.delete(path).status() == 403 and manager().delete(path).status() == 204
  })
}

test "a haul is raised to the smallest if its sales are worth that, or takes the whole cage" {
  with_server(() => {
    cage = stocked_cage("A", 40_000, [480, 520])
    set_limits("/limits", `{"smallest_haul":500}`)
    id = order(manager(), today, "400-600", 100).int_at("id")
    expect proposals(today) == [("A", 500)] and shown("surplus") == `{"400-600":400}`

    expect manager().patch("/orders/{id}", `{"fish":40}`).status() == 200
    expect proposals(today) == [] and shown("shortages") == `{"400-600":40}`
    expect manager().get("/plan/{today}?unsold_per_sold=20").int_at("proposals.0.fish") == 500

    expect manager().post("{cage}/counts", `{"fish":300}`).status() == 201
    expect proposals(today) == [("A", 300)] and shown("surplus") == `{"400-600":260}`
  })
}

test "a later day takes a cage's last fish, whether the earlier haul is proposed or recorded" {
  with_server(() => {
    cage = stocked_cage("A", 900, [480, 520])
    set_limits("/limits", `{"smallest_haul":500}`)
    for day in [today, tomorrow] { _ = order(manager(), day, "400-600", 450) }
    expect proposals(today) == [("A", 500)] and shown("surplus") == `{"400-600":50}`
    expect proposals(tomorrow) == [("A", 400)] and shown("shortages", tomorrow) == `{"400-600":50}`

    expect manager().post("{cage}/harvests", `{"fish":500}`).status() == 201
    expect proposals(today) == [] and proposals(tomorrow) == [("A", 400)]
  })
}

test "a day's own limits don't add it to the plan, but are shown if it's asked for" {
  with_server(() => {
    set_limits("/limits/{tomorrow}", lowest)
    expect manager().get("/plan").json_at("days") == "[]"
    expect shown("limits", tomorrow) == lowest and shown("work", tomorrow) == `{"cages":0,"fish":0}`
  })
}

// ## Earlier days come first

// Enters these orders for today and each of the next six days.
fn order_for_a_week(orders: [(Str, Int)]) {
  for day in 1..=7 {
    for (band, fish) in orders { _ = order(manager(), "2027-03-0{day}", band, fish) }
  }
}

data Outline is Json { shortages: Map<Text, Int>, surplus: Map<Text, Int>, work: Map<Text, Int> }

fn outlines(query: Str) -> List<Outline> {
  json.decode<List<Outline>>(manager().get("/plan{query}").json_at("days"))
}

// The shortage and the surplus, over all the days.
fn totals(query: Str = "") -> (Int, Int) {
  days = outlines(query)
  (days.sum(day => day.shortages.values().sum()), days.sum(day => day.surplus.values().sum()))
}

test "today's order doesn't go short so that the same order tomorrow is filled" {
  with_server(() => {
    _ = stocked_cage("A", 2700, [700])
    _ = stocked_cage("B", 2900, [350, 500, 500, 700])
    set_limits("/limits", `{"smallest_haul":500}`)
    order_for_a_week([("400-600", 1000), ("600-800", 500)])
    expect shown("shortages") == `{}` and shown("orders_at_risk") == "[]"
    expect totals() == (5625, 725)
  })
}

test "with one cage a day, the first days get the cage that fills the most" {
  with_server(() => {
    _ = stocked_cage("A", 2900, [500, 500, 500, 700])
    _ = stocked_cage("B", 2200, [350, 500])
    set_limits("/limits", `{"most_cages":1}`)
    order_for_a_week([("300-400", 200), ("400-600", 1000)])
    for day in [today, tomorrow] {
      expect proposals(day) == [("A", 1333)] and shown("shortages", day) == `{"300-400":200}`
    }

    expect totals() == (4300, 766)
  })
}

// ## A cage's last fish

fn fish_taken(query: Str = "") -> Int { outlines(query).sum(day => day.work.get("fish") else 0) }

test "tomorrow's order is filled by the last fish that today's haul leaves" {
  with_server(() => {
    _ = stocked_cage("A", 4800, List.filled(10, 500) + [700])
    set_limits("/limits", `{"smallest_haul":500}`)
    _ = order(manager(), today, "600-800", 500)
    _ = order(manager(), tomorrow, "400-600", 400)
    expect fish_taken() == 4800 and shown("shortages") == `{"600-800":104}`
    expect shown("shortages", tomorrow) == `{}` and shown("orders_at_risk", tomorrow) == "[]"
    expect totals() == (104, 4004)
  })
}

test "tomorrow's order is filled when either of two cages could fill it" {
  with_server(() => {
    _ = stocked_cage("A", 3100, List.filled(5, 500) + List.filled(5, 700))
    _ = stocked_cage("B", 4500, List.filled(8, 500) + List.filled(11, 700) + [900, 900, 1200])
    set_limits("/limits", `{"smallest_haul":2000}`)
    _ = order(manager(), today, "800-1000", 1800)
    _ = order(manager(), tomorrow, "600-800", 500)
    expect shown("shortages", tomorrow) == `{}`
  })
}

test "a cage's last fish are sold when there's one more of them than the orders need" {
  with_server(() => {
    _ = stocked_cage("A", 1001, [380, 420])
    set_limits("/limits", `{"smallest_haul":500}`)
    _ = order(manager(), today, "400-600", 1000)
    for band in ["300-400", "400-600"] { _ = order(manager(), tomorrow, band, 150) }
    expect fish_taken("?unsold_per_sold=1") == 1001 and totals("?unsold_per_sold=1").0 == 650
  })
}

test "a cage's last fish is proposed even if there's only one" {
  with_server(() => {
    _ = stocked_cage("A", 1, [500])
    _ = stocked_cage("B", 600, [500])
    set_limits("/limits", `{"smallest_haul":500}`)
    _ = order(manager(), today, "400-600", 700)
    expect proposals(today) == [("A", 1), ("B", 600)] and shown("shortages") == `{"400-600":99}`
  })
}

test "a cage's last fish are sold on a day whose smallest haul is more than the cage ever held" {
  with_server(() => {
    _ = stocked_cage("A", 945, [350, 350, 350, 500])
    set_limits("/limits", `{"smallest_haul":500}`)
    set_limits("/limits/{day_after}", `{"smallest_haul":1500}`)
    _ = order(manager(), tomorrow, "400-600", 200)
    _ = order(manager(), day_after, "300-400", 200)
    _ = order(manager(), day_after, "400-600", 1000)
    expect fish_taken("?unsold_per_sold=3") == 945 and totals("?unsold_per_sold=3").0 == 964
  })
}
