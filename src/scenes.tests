// Helpers for tests that run the real server beside an empty database, on a simulated network and
// clock. The clock starts on 2027-03-01, just after 11:00 in Greece.
import json
import keys { FakeKeys }
import server/db { Schema }
import server/scenarios { Reply, TestClient, as_user }
import server/test_db
import ./access { Role }
import ./database
import ./main as server

const admin_token: Str = "the admin's token for tests"

// The test database accepts any client, so its password is empty.
pub fn test_keys() -> FakeKeys {
  FakeKeys.with_keys([("DATABASE_URL", "".bytes), ("ADMIN_TOKEN", admin_token.bytes)])
}

pub fn with_server(scene: fn()) { with_settings([], scene) }

pub fn with_settings(settings: [Str], scene: fn()) {
  test_db.run(server.main, database.Migrations.steps, settings: settings, scene)
}

pub fn with_token(name: Str, token: Str) -> TestClient {
  as_user(name).with_header("authorization", "Bearer {token}")
}

pub fn manager() -> TestClient { with_token("admin", admin_token) }

pub fn hire(role: Role, name: Str = "Eleni") -> TestClient {
  body = json.object().put("name", name).put("role", role).finish()
  id = manager().post("/accounts", body).int_at("id")
  with_token("{name} {id}", manager().post("/accounts/{id}/token", "").text_at("token"))
}

// Adds a cage, and returns its path.
pub fn new_cage(name: Str) -> Text {
  id = manager().post("/cages", json.object().put("name", name).finish()).int_at("id")
  "/cages/{id}"
}

// Time passes quickest while the server is off.
pub fn skip_days(days: Int) {
  scenarios.kill()
  scenarios.wait(24h * days)
  scenarios.start([])
}

pub fn order(client: TestClient, day: Str, band: Str, fish: Int, buyer: Str = "Thalassa") -> Reply {
  body = json.object().put("buyer", buyer).put("day", day).put("band", band).put("fish", fish)
  client.post("/orders", body.finish())
}

// Adds a cage that was counted and sampled today, and returns its path.
pub fn stocked_cage(name: Str, fish: Int, grams: List<Int>) -> Text {
  cage = new_cage(name)
  expect manager().post("{cage}/counts", json.object().put("fish", fish).finish()).status() == 201
  expect manager().post("{cage}/samples", json.object().put("grams", grams).finish()).status()
    == 201
  cage
}

// The name of each cage that's proposed for the day, and the fish to take from it.
pub fn proposals(day: Str) -> List<(Text, Int)> {
  plan = manager().get("/plan/{day}")
  List.filled_by(plan.int_at("proposals.size"), at => {
    (plan.text_at("proposals.{at}.cage"), plan.int_at("proposals.{at}.fish"))
  })
}
