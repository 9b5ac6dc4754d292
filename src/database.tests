// No route can break these rules, so the tests write to the tables themselves.
import keys
import sql
import server/db { Db }
import server/scenarios
import server/test_db
import ./scenes { manager, stocked_cage, with_server }

with scenarios
with Keys, keys.KeyChecks = scenes.test_keys()

fn is_saved(statement: sql.Statement) -> Bool {
  with db.Pool = db.new_pool(), Db = test_db.of_scene() {
    _ = db.transaction(tx => tx.execute(statement)) catch _ { return false }
  }

  true
}

fn saves_ten_fish_as(estimate: Str) -> Bool {
  is_saved("""
    insert into harvest (cage_id, day, fish, estimate, recorded_by)
    values (1, '2027-03-01', 10, {estimate}::text::jsonb, 1)
    """)
}

test "a harvest can't be saved unless its estimate adds up to its fish" {
  with_server(() => {
    cage = stocked_cage("A1", 1000, [450])
    for wrong in [
      `{}`,
      `{"400-600":9}`,
      `{"300-400":5,"400-600":6}`,
      `{"300-400":-1,"400-600":11}`,
      `{"300-400":4.5,"400-600":5.5}`,
      `[10]`,
    ] {
      expect not saves_ten_fish_as(wrong)
    }

    expect saves_ten_fish_as(`{"300-400":4,"400-600":6}`)
    expect manager().get(cage).int_at("fish") == 990
  })
}

test "a saved harvest can't be changed" {
  with_server(() => {
    harvests = "{stocked_cage("A1", 1000, [450])}/harvests"
    saved = manager().post(harvests, `{"fish":10}`)
    expect not is_saved("update harvest set estimate = jsonb_build_object('0-200', 10)")
    expect manager().get(harvests).json_at("items") == "[{saved.body}]"
  })
}

test "an upgrade ends any token that was stored for the admin, and no other" {
  scenes.with_upgrade(
    :with_stored_admin_token,
    inserts: [
      "insert into account (name, role) values ('Eleni', 'vet')",
      "update account set token_hash = sha256(name::bytea)",
    ],
    () => {
      expect test_db.rows("select name from account where token_hash is not null") == [["Eleni"]]
    },
  )
}

test "a harvest that was saved before its hold is withheld after an upgrade" {
  scenes.with_upgrade(
    :before_withheld_fish,
    inserts: [
      """
        insert into cage (name) values ('A1');
        insert into fish_count (cage_id, counted_on, fish, recorded_by)
          values (1, '2027-02-27', 1000, 1);
        insert into harvest (cage_id, day, fish, estimate, recorded_by)
          values (1, '2027-03-01', 10, jsonb_build_object('400-600', 10), 1);
        insert into hold (cage_id, reason, starts_on, placed_by)
          values (1, 'Treated', '2027-02-27', 1)
        """,
    ],
    () => {
      expect manager().get("/cages/1/harvests").json_at("items.0.withheld") == "true"
      expect manager().get("/plan").json_at("days.0.withheld") == `{"400-600":10}`
    },
  )
}

test "a token from before makers were recorded goes on working, whoever is revoked" {
  scenes.with_upgrade(
    :before_token_makers,
    inserts: [
      """
        insert into account (name, role, token_hash)
          values ('Eleni', 'manager', sha256('old')), ('Nikos', 'sales', sha256('an older token, of Nikos'))
        """,
    ],
    () => {
      expect manager().get("/accounts").json_at("items.2.token_made_by") == "null"
      expect manager().delete("/accounts/2/token").status() == 204
      expect scenes.with_token("Nikos", "an older token, of Nikos").get("/orders").status() == 200
    },
  )
}

// An earlier version that's still serving revokes only the manager's own.
test "revoking a manager who has no token still ends those that they made" {
  with_server(() => {
    leaver = scenes.hire(:manager)
    sales = scenes.hire_by(leaver, :sales)
    expect is_saved("update account set token_hash = null where id = 2")
    expect manager().delete("/accounts/2/token").status() == 204
    expect sales.get("/orders").status() == 401
  })
}
