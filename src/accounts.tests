import json { Json }
import keys
import random
import tasks
import server/scenarios { TestClient, anonymous }
import ./scenes { ask_for_token, hire, hire_by, manager, new_account, new_token, with_server }

with scenarios
with Keys, keys.KeyChecks = scenes.test_keys()

test "only a manager sees accounts and hands out tokens" {
  with_server(() => {
    worker = hire(:worker)
    expect anonymous().get("/accounts").status() == 401
    expect worker.get("/accounts").status() == 403
    expect worker.post("/accounts/2/token", "").status() == 403
    expect manager().get("/accounts").json_at("items.1")
      == `{"id":2,"name":"Eleni","role":"worker","token_made_by":1}`
  })
}

test "a token stops working once it's replaced or revoked" {
  with_server(() => {
    (replaced, revoked) = (hire(:manager), hire(:manager))
    expect replaced.get("/accounts").status() == 200 and revoked.get("/accounts").status() == 200
    expect manager().post("/accounts/2/token", "").status() == 201
    expect manager().delete("/accounts/3/token").status() == 204
    expect replaced.get("/accounts").status() == 401 and revoked.get("/accounts").status() == 401
  })
}

test "a dismissed manager can't keep a way in as the admin" {
  with_server(() => {
    expect hire(:manager).post("/accounts/1/token", "").status() == 409
  })
}

test "a token stops working just when a manager is told that it has, whoever's it is" {
  with_server(() => {
    (staff, boss) = (Role.all.map(role => hire(role)), hire(:manager))
    at = each(0..=Role.all.size)
    holder = if at == 0 { manager() } else { copy staff[at - 1] }
    status = boss.call(each("POST", "DELETE"), "/accounts/{at + 1}/token", "").status()
    expect holder.get("/cages").status() == if status < 300 { 401 } else { 200 }
  })
}

test "a dismissed manager can't get a new token by a request that was already under way" {
  with_server(() => {
    dismissed = hire(:manager)
    statuses = scenes.end_token_during(dismissed, "POST", "/accounts/2/token", `{ }`, account_id: 2)
    expect statuses == [401, 204]
  })
}

test "only the admin makes a vet's token, but any manager adds a vet or revokes one" {
  with_server(() => {
    (vet, boss) = (hire(:vet), hire(:manager))
    expect vet.post("{scenes.new_cage("A1")}/holds", `{"reason":"Treated"}`).status() == 201
    refusal = boss.post("/accounts/2/token", "")
    expect refusal.status() == 403 and refusal.contains("only the admin")
    expect vet.post("/holds/1/lift", "").status() == 200

    (new_vet, worker) = (new_account(boss, :vet), new_account(boss, :worker))
    expect boss.post("/accounts/{new_vet}/token", "").status() == 403
    expect boss.post("/accounts/{worker}/token", "").status() == 201
    expect boss.post("/accounts/99/token", "").status() == 404
    expect boss.delete("/accounts/2/token").status() == 204 and vet.get("/cages").status() == 401

    for id in [2, new_vet] {
      expect manager().post("/accounts/{id}/token", "").status() == 201
    }
  })
}

test "a token that someone is given lifts holds only if the admin made it for a vet" {
  (is_admin, role, is_in_use) = (each(true, false), each(Role.all), each(false, true))
  with_server(() => {
    expect manager().post("{scenes.new_cage("A1")}/holds", `{"reason":"Treated"}`).status() == 201
    asker = if is_admin { manager() } else { hire(:manager) }
    id = new_account(asker, role)
    if is_in_use { _ = ask_for_token(manager(), id) }

    holder = ask_for_token(asker, id)
    has_lifted = holder is some(client) and client.post("/holds/1/lift", "").status() == 200
    expect has_lifted == (is_admin and role == :vet)
    expect (holder is not none) == (is_admin or role is :worker | :sales)
  })
}

// ## When a manager leaves

data Shown is Json { token_made_by: Int? }

// For each account, in order of id.
fn token_makers() -> List<Int?> {
  json.decode<List<Shown>>(manager().get("/accounts").json_at("items"))
    .map(account => account.token_made_by)
}

test "the tokens that a manager made end when that manager's is revoked" {
  with_server(() => {
    (first, second) = (hire(:manager), hire(:manager))
    sales = hire_by(first, :sales)
    worker = hire_by(first, :worker)
    shared_id = new_account(first, :worker)
    _ = new_token(first, shared_id)
    other_worker = new_token(second, shared_id)

    replacement = new_token(manager(), 2)
    expect first.get("/plan").status() == 401 and sales.get("/orders").status() == 200
    expect manager().delete("/accounts/2/token").status() == 204
    for ended in [replacement, sales, worker] { expect ended.get("/plan").status() == 401 }
    for kept in [second, other_worker] { expect kept.get("/plan").status() == 200 }
    expect token_makers() == [none, none, 1, none, none, 3]

    expect new_token(second, 4).get("/orders").status() == 200
  })
}

test "a manager can revoke their own token, but not the admin's or an unknown account's" {
  with_server(() => {
    leaver = hire(:manager)
    worker = hire_by(leaver, :worker)
    expect leaver.delete("/accounts/99/token").status() == 404
    refusal = leaver.delete("/accounts/1/token")
    expect refusal.status() == 409 and refusal.text_at("code") == "admin_token"

    expect leaver.delete("/accounts/2/token").status() == 204
    for ended in [leaver, worker] { expect ended.get("/cages").status() == 401 }
    expect manager().delete("/accounts/2/token").status() == 204
  })
}

test "only the admin makes a manager's token, and accounts show who made each" {
  with_server(() => {
    (first, second) = (hire(:manager), hire(:manager))
    added = first.post("/accounts", `{"name":"Nikos","role":"manager"}`)
    for id in [4, 3, 2] {
      expect first.post("/accounts/{id}/token", "").status() == 403
    }

    expect added.status() == 201 and added.json_at("token_made_by") == "null"

    for role in [Role.sales, :worker, :worker] { _ = hire_by(first, role) }

    _ = new_token(second, 7)
    expect token_makers() == [none, 1, 1, none, 2, 2, 3]
  })
}

// A token that was handed out, as a plain model of the rules has it.
data Grant { client: TestClient, account: Int, maker: Int?, works: Bool = true }

test "after each step of a history, just the tokens that should work do" (seed: u32) {
  var rng = random.new(seed)
  roles: List<Role> = [:manager, :manager, :manager, :sales, :worker, :vet]
  with_server(() => {
    for role in roles[1..] { _ = new_account(manager(), role) }
    var grants: List<Grant> = [Grant { client: manager(), account: 1, maker: none }]
    for _ in 0..30 {
      askers = grants.filter(grant => grant.works and roles[grant.account - 1] == :manager)
      (asker, id) = (askers[rng.below(askers.size)], rng.between(2, roles.size))
      if rng.chance(0.25) {
        expect asker.client.delete("/accounts/{id}/token").status() == 204
        for edit grant in grants {
          grant.works = grant.works and grant.account != id and grant.maker != id
        }
      } else {
        given = ask_for_token(asker.client, id)
        expect (given is not none) == (asker.account == 1 or roles[id - 1] is :sales | :worker)
        client = given else continue
        for edit grant in grants { grant.works = grant.works and grant.account != id }
        grants.push(Grant { client, account: id, maker: asker.account })
      }

      for grant in grants {
        expect grant.client.get("/limits").status() == if grant.works { 200 } else { 401 }
      }

      expect token_makers() == List.filled_by(roles.size, at => {
        grants.first_where(grant => grant.works and grant.account == at + 1)?.maker
      })
    }
  })
}

test "a token that's made as its maker is revoked doesn't outlast them" {
  with_server(() => {
    (leaver, id) = (hire(:manager), new_account(manager(), :sales))
    replies = simulate(only: [], () => tasks.map_index(2, at => {
      if at == 0 {
        leaver.post("/accounts/{id}/token", "")
      } else {
        manager().delete("/accounts/2/token")
      }
    }))

    expect replies[1].status() == 204
    if replies[0].status() != 401 {
      expect scenes.with_token("Nikos", replies[0].text_at("token")).get("/orders").status() == 401
    }
  })
}
