// Helpers for tests that run the real server beside an empty database, on a simulated network and
// clock. The clock starts on 2027-03-01, just after 11:00 in Greece.
import json
import keys { FakeKeys }
import sql { Sql }
import tasks
import server/db { Schema }
import server/scenarios { Reply, TestClient, as_user }
import server/test_db
import ./access { Role }
import ./database
import ./main as server

// These count from the day that a scene starts. A test that lets days pass writes its dates out.
pub const today: Str = "2027-03-01"
pub const tomorrow: Str = "2027-03-02"
pub const day_after: Str = "2027-03-03"

const admin_token: Str = "the admin's token for tests"

// The test database accepts any client, so its password is empty.
pub fn test_keys() -> FakeKeys {
  FakeKeys.with_keys([("DATABASE_URL", "".bytes), ("ADMIN_TOKEN", admin_token.bytes)])
}

pub fn with_server(scene: fn()) { with_settings([], scene) }

pub fn with_settings(settings: [Str], scene: fn()) {
  test_db.run(server.main, database.Migrations.steps, settings: settings, scene)
}

// Earlier versions of the server, and how many of the migrations each had.
pub table Version         | steps: Int {
  with_stored_admin_token | 11
  before_withheld_fish    | 12
  before_token_makers     | 13
  before_30_day_keys      | 13
}

// The server starts on that version's tables, which hold what `inserts` adds.
pub fn with_upgrade(version: Version, inserts: [Sql], scene: fn()) {
  test_db.run(server.main, database.Migrations.steps[..version.steps], inserts: inserts, scene)
}

pub fn with_token(name: Str, token: Str) -> TestClient {
  as_user(name).with_header("authorization", "Bearer {token}")
}

pub fn manager() -> TestClient { with_token("admin", admin_token) }

// Adds an account, and returns its id.
pub fn new_account(asker: TestClient, role: Role, name: Str = "Eleni") -> Int {
  asker.post("/accounts", json.object().put("name", name).put("role", role).finish()).int_at("id")
}

// A client who has the account's new token, or none if the asker may not make it.
pub fn ask_for_token(asker: TestClient, id: Int) -> TestClient? {
  reply = asker.post("/accounts/{id}/token", "")
  if reply.status() == 403 { return none }
  with_token("account {id}", reply.text_at("token"))
}

pub fn new_token(asker: TestClient, id: Int) -> TestClient {
  ask_for_token(asker, id) else panic("the token was refused")
}

pub fn hire_by(asker: TestClient, role: Role, name: Str = "Eleni") -> TestClient {
  new_token(asker, new_account(asker, role, name))
}

pub fn hire(role: Role, name: Str = "Eleni") -> TestClient { hire_by(manager(), role, name) }

// The client sends a request slowly, and halfway through it the admin revokes the account's token,
// or with an `ending` of "POST" replaces it. Returns the client's status, and then the admin's.
pub fn end_token_during(
  client: TestClient,
  method: Str,
  path: Str,
  body: Str,
  account_id: Int,
  ending: Str = "DELETE",
) -> List<Int> {
  slow = client.with_slow_body(2s)
  tasks.map_index(2, at => {
    if at == 0 { return slow.call(method, path, body.pad_end(4)).status() }

    scenarios.wait(1s)
    manager().call(ending, "/accounts/{account_id}/token", "").status()
  })
}

// Adds a cage, and returns its path.
pub fn new_cage(name: Str) -> Text {
  id = manager().post("/cages", json.object().put("name", name).finish()).int_at("id")
  "/cages/{id}"
}

// Time passes quickest while the server is off.
pub fn skip_time(time: Duration) {
  scenarios.kill()
  scenarios.wait(time)
  scenarios.start([])
}

pub fn skip_days(days: Int) { skip_time(24h * days) }

pub fn order_body(day: Str, band: Str, fish: Int, buyer: Str = "Thalassa") -> Text {
  json.object().put("buyer", buyer).put("day", day).put("band", band).put("fish", fish).finish()
}

pub fn order(client: TestClient, day: Str, band: Str, fish: Int, buyer: Str = "Thalassa") -> Reply {
  client.post("/orders", order_body(day, band, fish, buyer))
}

// Adds a cage that was counted and sampled today, and returns its path.
pub fn stocked_cage(name: Str, fish: Int, grams: List<Int>) -> Text {
  cage = new_cage(name)
  expect manager().post("{cage}/counts", json.object().put("fish", fish).finish()).status() == 201
  expect manager().post("{cage}/samples", json.object().put("grams", grams).finish()).status()
    == 201
  cage
}

// The name of each cage that's proposed for the day, and the fish to take from it.
pub fn proposals(day: Str) -> List<(Text, Int)> {
  plan = manager().get("/plan/{day}")
  List.filled_by(plan.int_at("proposals.size"), at => {
    (plan.text_at("proposals.{at}.cage"), plan.int_at("proposals.{at}.fish"))
  })
}
