// Helpers for the tests that run the real server beside an empty database. The simulated clock
// starts on 2027-03-01, just after 09:00 UTC.
import json { Json }
import keys { FakeKeys }
import time { Date }
import server/db { Schema }
import server/scenarios { Reply, TestClient, as_user, kill, start, wait }
import server/test_db
import ./database
import ./main as server

const admin_token: Str = "the admin's token for tests"

const first_day = 20_878

// The test database accepts any client, so its password is empty.
pub fn fake_keys() -> FakeKeys {
  FakeKeys.with_keys([("DATABASE_URL", "".bytes), ("ADMIN_TOKEN", admin_token.bytes)])
}

pub fn with_server(scene: fn()) { with_server_in("UTC0", scene) }

pub fn with_server_in(time_zone: Str, scene: fn()) {
  test_db.run(server.main, database.Migrations.steps, settings: ["TZ={time_zone}"], scene)
}

// The date this many days after the scene's first.
pub fn day(days: Int) -> Text { "{Date.from_day_number(first_day + days)}" }

pub fn skip_days(days: Int) {
  kill()
  wait(scenarios.day * days)
  start([])
}

fn with_token(name: Str, token: Str) -> TestClient {
  as_user(name).with_header("authorization", "Bearer {token}")
}

pub fn admin() -> TestClient { with_token("admin", admin_token) }

pub data Person { id: Int, client: TestClient }

pub fn add_person(name: Str, role: Str) -> Person {
  body = json.object().put("name", name).put("role", role).finish()
  id = admin().post("/accounts", body).int_at("id")
  Person { id, client: with_token(name, admin().post("/accounts/{id}/token", "").text_at("token")) }
}

pub fn add_supply(name: Str) -> Int {
  admin().post("/supplies", json.object().put("name", name).finish()).int_at("id")
}

pub fn add_kit(name: Str, keeper: Person? = none) -> Int {
  body = json.object().put("name", name).put("keeper_id", keeper?.id).finish()
  admin().post("/kits", body).int_at("id")
}

pub fn set_required(kit: Int, supply: Int, packs: Int) {
  body = "\{\"required\":[\{\"supply_id\":{supply},\"packs\":{packs}}]}"
  expect admin().put("/kits/{kit}/required", body).status() == 204
}

pub fn lot_json(supply: Int, expires: Str?, packs: Int) -> Text {
  json.object().put("supply_id", supply).put("expires", expires).put("packs", packs).finish()
}

pub fn stock_kit(kit: Int, supply: Int, expires: Str?, packs: Int) {
  expect admin().post("/kits/{kit}/stock", lot_json(supply, expires, packs)).status() == 204
}

pub fn use_packs(by: TestClient, kit: Int, supply: Int, packs: Int) -> Reply {
  by.post("/kits/{kit}/uses", json.object().put("supply_id", supply).put("packs", packs).finish())
}

// The round is every 30 days, and waste is projected for 180.
pub fn set_round(stops: [Int]) {
  body = json.object().put("stops", stops).put("every_days", 30).put("horizon_days", 180).finish()
  expect admin().put("/round", body).status() == 204
}

// Logs a use of packs that are added for the purpose, so the kit's stock ends as it began. In a new
// kit, that's its pace for 30 days.
pub fn set_pace(kit: Int, supply: Int, packs: Int) {
  stock_kit(kit, supply, "2040-01-01", packs)
  expect admin().post("/kits/{kit}/uses", lot_json(supply, "2040-01-01", packs)).status() == 201
}

pub fn stock_bag(supply: Int, expires: Str?, packs: Int) {
  expect admin().post("/bag", lot_json(supply, expires, packs)).status() == 204
}

pub data ListedHold is Json { kit_id: Int, supply_id: Int, expires: Text, due: Text, packs: Int }

pub fn holds_listed() -> List<ListedHold> {
  json.decode<List<ListedHold>>(admin().get("/bag").json_at("held"))
}

// The round visits the Lobby (kit 1) and then the Workshop (kit 2), and each requires 3 dressings
// (supply 1). The Lobby uses none, and its 3 expire in 60 days. The Workshop uses 2 a month, and
// has run out.
pub fn add_quiet_and_busy_kits() {
  (quiet, busy, dressing) = (add_kit("Lobby"), add_kit("Workshop"), add_supply("dressing"))
  for kit in [quiet, busy] { set_required(kit, dressing, 3) }
  stock_kit(quiet, dressing, "2027-04-30", 3)
  set_pace(busy, dressing, 2)
  set_round([quiet, busy])
}
