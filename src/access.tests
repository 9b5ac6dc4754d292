import keys
import server/access_test { Customer }
import server/request_search
import server/scenarios { anonymous }
import server/two_worlds
import ./scenes {
  end_token_during, hire, manager, order, stocked_cage, today, tomorrow, with_server,
}

with scenarios
with Keys, keys.KeyChecks = scenes.test_keys()

// Makes one record of each kind.
fn stock_farm(name: Str) {
  cage = stocked_cage(name, 10, [350, 450])
  expect order(manager(), today, "400-600", 3).status() == 201
  expect manager().post("{cage}/harvests", `{"fish":2}`).status() == 201
  hold = json.object().put("reason", "Bath").put("starts_on", tomorrow).finish()
  expect manager().post("{cage}/holds", hold).status() == 201
}

const everyone: List<Role> = [:worker, :sales, :vet, :manager]

const rights: List<(Str, Text, Text, List<Role>)> = [
  ("GET", "/plan", "", everyone),
  ("GET", "/plan/{today}", "", everyone),
  ("GET", "/cages", "", everyone),
  ("GET", "/cages/1", "", everyone),
  ("GET", "/cages/1/counts", "", everyone),
  ("GET", "/cages/1/samples", "", everyone),
  ("GET", "/cages/1/harvests", "", everyone),
  ("GET", "/cages/1/holds", "", everyone),
  ("GET", "/limits", "", everyone),
  ("GET", "/limits/{today}", "", everyone),
  ("PUT", "/limits", `{"most_cages":1}`, [:manager]),
  ("PUT", "/limits/{today}", `{"most_fish":0}`, [:manager]),
  ("POST", "/cages", `{"name":"A2"}`, [:manager]),
  ("PATCH", "/cages/1", `{"name":"A3"}`, [:manager]),
  ("POST", "/cages/1/counts", `{"fish":9}`, [:worker, :manager]),
  ("POST", "/cages/1/samples", `{"grams":[450]}`, [:worker, :manager]),
  ("POST", "/cages/1/harvests", `{"fish":1}`, [:worker, :manager]),
  ("DELETE", "/samples/1", "", [:worker, :manager]),
  ("DELETE", "/harvests/2", "", [:worker, :manager]),
  ("POST", "/cages/1/holds", `{"reason":"Treated"}`, [:vet, :manager]),
  ("POST", "/holds/1/lift", "", [:vet]),
  ("GET", "/orders", "", [:sales, :manager]),
  ("POST", "/orders", scenes.order_body(today, "1500+", 1), [:sales, :manager]),
  ("PATCH", "/orders/1", `{"fish":2}`, [:sales, :manager]),
  ("DELETE", "/orders/1", "", [:sales, :manager]),
  ("GET", "/accounts", "", [:manager]),
  ("POST", "/accounts", `{"name":"Nikos","role":"worker"}`, [:manager]),
  ("POST", "/accounts/3/token", "", [:manager]),
  ("DELETE", "/accounts/3/token", "", [:manager]),
]

test "each route admits just the roles that it's for" {
  role = each(Role.all)
  with_server(() => {
    stock_farm("A1")
    client = hire(role)
    for (method, path, body, allowed) in rights {
      expect anonymous().call(method, path, body).status() == 401
      status = client.call(method, path, body).status()
      if allowed.has(role) { expect 200 <= status <= 204 } else { expect status == 403 }
    }
  })
}

test "the health check needs no token" {
  with_server(() => { expect anonymous().get("/healthz").status() == 200 })
}

test "no write is saved once its token has ended, however early it began" {
  ending = each("DELETE", "POST")
  with_server(() => {
    stock_farm("A1")
    for earlier, (method, path, body, allowed) in rights.filter(right => right.0 != "GET") {
      client = hire(allowed[0])
      statuses =
        end_token_during(client, method, path, body, account_id: earlier + 2, ending: ending)
      expect statuses[0] == 401 and statuses[1] < 300
    }
  })
}

test "nothing is read or saved once a token's maker is revoked, however early it began" {
  with_server(() => {
    stock_farm("A1")
    for (method, path, body, allowed) in rights {
      role = allowed.first_where(role => role is :worker | :sales) else continue
      maker = scenes.new_account(manager(), :manager)
      client = scenes.hire_by(scenes.new_token(manager(), maker), role)
      expect end_token_during(client, method, path, body, account_id: maker) == [401, 204]
    }
  })
}

// The plan shows everyone this order, since its band is short, but not whom it's for.
test "nothing that a worker or a vet is sent depends on who a buyer is" {
  two_worlds.run(with_server, worlds => {
    stock_farm("A1")
    _ = worlds.secretly_either(
      owner: manager(),
      outsiders: [hire(:worker), hire(:vet), anonymous()],
      () => order(manager(), today, "400-600", 20, "Agora"),
      () => order(manager(), today, "400-600", 20, "Thalassa"),
    )
    worlds.also_get(["/plan/{today}", "/orders?day={today}"])
  })
}

fn set_up_staff(name: Str) -> Customer {
  stock_farm(name)
  expect manager().get("/plan/{today}").status() == 200

  vet = hire(:vet, name)
  hold = vet.post("/cages/1/holds", `{"reason":"Treated"}`).int_at("id")
  expect vet.post("/holds/{hold}/lift", "").status() == 200
  Customer { people: [manager(), vet] }
}

test "no generated request panics or gets a 500" (seed: request_search.Seed) {
  set_time_limit(5m)
  request_search.run(with_server, seed, set_up_staff, requests: 400)
}
