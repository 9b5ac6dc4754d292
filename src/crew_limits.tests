import keys
import tasks
import server/scenarios
import ./scenes { hire, manager, with_server }

with scenarios
with Keys, keys.KeyChecks = scenes.test_keys()

const paths: List<Str> = ["/limits", "/limits/2027-03-01", "/limits/9999-12-31"]
const no_limits: Str = `{"smallest_haul":null,"most_cages":null,"most_fish":null}`
const lowest: Str = `{"smallest_haul":1,"most_cages":1,"most_fish":0}`
const highest: Str = `{"smallest_haul":10000000,"most_cages":200,"most_fish":10000000}`

test "putting limits replaces all three on that path, and none on another" {
  with_server(() => {
    for path in paths {
      for (sent, saved) in [
        (lowest, lowest),
        (highest, highest),
        (
          `{"most_cages":3,"most_fish":null}`,
          `{"smallest_haul":null,"most_cages":3,"most_fish":null}`,
        ),
        (`{}`, no_limits),
      ] {
        reply = manager().put(path, sent)
        expect reply.status() == 200 and reply.body == saved
        for other in paths {
          expect manager().get(other).body == if other == path { saved } else { no_limits }
        }
      }
    }
  })
}

test "a bad value is refused, and saves nothing" {
  with_server(() => {
    for path in paths {
      expect manager().put(path, lowest).status() == 200
      for bad in [
        `{"most_cages":0}`,
        `{"most_cages":201}`,
        `{"smallest_haul":0}`,
        `{"smallest_haul":10000001}`,
        `{"most_fish":-1}`,
        `{"most_fish":1.5}`,
        `{"most_fish":10000001}`,
        `{"most_cages":2,"most_fish":"many"}`,
        `{"most_boats":1}`,
      ] {
        expect manager().put(path, bad).status() == 400 and manager().get(path).body == lowest
      }
    }
  })
}

test "a day that has passed has no limits to set or read" {
  with_server(() => {
    for reply in [
      manager().put("/limits/2027-02-28", lowest),
      manager().get("/limits/2027-02-28"),
    ] {
      expect reply.status() == 400 and reply.text_at("code") == "past_day"
    }
  })
}

test "of two managers who set limits at once, one has all of theirs saved" {
  path = each("/limits", "/limits/2027-03-01")
  with_server(() => {
    (managers, bodies) = ([manager(), hire(:manager)], [lowest, highest])
    replies = simulate(only: [], () => tasks.map_index(2, at => managers[at].put(path, bodies[at])))
    expect replies[0].body == lowest and replies[1].body == highest
    expect bodies.has(manager().get(path).body)
  })
}
