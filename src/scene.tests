// Helpers for the tests that run the real server beside an empty database. The simulated clock
// starts on 2027-03-01, just after 09:00 UTC.
import json { Json }
import keys { FakeKeys }
import sql
import time { Date }
import server/db { Schema }
import server/scenarios { Reply, TestClient, as_user, kill, start, wait }
import server/test_db
import ./database
import ./main as server

const admin_token: Str = "the admin's token for tests"

const first_day = 20_878

// The test database accepts any client, so its password is empty.
pub fn fake_keys() -> FakeKeys {
  FakeKeys.with_keys([("DATABASE_URL", "".bytes), ("ADMIN_TOKEN", admin_token.bytes)])
}

pub fn with_server(scene: fn()) { with_server_in("UTC0", scene) }

pub fn with_server_in(time_zone: Str, scene: fn()) {
  test_db.run(server.main, database.Migrations.steps, settings: ["TZ={time_zone}"], scene)
}

// The date this many days after the scene's first.
pub fn day(days: Int) -> Text { "{Date.from_day_number(first_day + days)}" }

pub fn skip_days(days: Int) {
  kill()
  wait(scenarios.day * days)
  start([])
}

// ## People, kits and stock

pub fn with_token(name: Str, token: Str) -> TestClient {
  as_user(name).with_header("authorization", "Bearer {token}")
}

pub fn admin() -> TestClient { with_token("admin", admin_token) }

pub data Person { id: Int, client: TestClient }

pub fn add_person(name: Str, role: Str) -> Person {
  body = json.object().put("name", name).put("role", role).finish()
  id = admin().post("/accounts", body).int_at("id")
  Person { id, client: with_token(name, admin().post("/accounts/{id}/token", "").text_at("token")) }
}

pub fn add_supply(name: Str) -> Int {
  admin().post("/supplies", json.object().put("name", name).finish()).int_at("id")
}

pub fn add_kit(name: Str, keeper: Person? = none) -> Int {
  body = json.object().put("name", name).put("keeper_id", keeper?.id).finish()
  admin().post("/kits", body).int_at("id")
}

pub fn set_required(kit: Int, supply: Int, packs: Int) {
  body = "\{\"required\":[\{\"supply_id\":{supply},\"packs\":{packs}}]}"
  expect admin().put("/kits/{kit}/required", body).status() == 204
}

pub fn lot_json(supply: Int, expires: Str?, packs: Int) -> Text {
  json.object().put("supply_id", supply).put("expires", expires).put("packs", packs).finish()
}

pub fn stock_kit(kit: Int, supply: Int, expires: Str?, packs: Int) {
  expect admin().post("/kits/{kit}/stock", lot_json(supply, expires, packs)).status() == 204
}

pub fn use_packs(by: TestClient, kit: Int, supply: Int, packs: Int) -> Reply {
  by.post("/kits/{kit}/uses", json.object().put("supply_id", supply).put("packs", packs).finish())
}

// If `carry_over` is none, it's left out of the request.
pub fn set_round(
  stops: [Int],
  carry_over: Bool? = none,
  every_days: Int = 30,
  horizon_days: Int = 180,
) {
  var body = json.object()
    .put("stops", stops)
    .put("every_days", every_days)
    .put("horizon_days", horizon_days)
  if carry_over is some(is_on) { body = body.put("carry_over", is_on) }
  expect admin().put("/round", body.finish()).status() == 204
}

// Logs a use of packs that are added for the purpose, so the kit's stock ends as it began. In a new
// kit, that's its pace for 30 days.
pub fn set_pace(kit: Int, supply: Int, packs: Int) {
  stock_kit(kit, supply, "2040-01-01", packs)
  expect admin().post("/kits/{kit}/uses", lot_json(supply, "2040-01-01", packs)).status() == 201
}

pub fn stock_bag(supply: Int, expires: Str?, packs: Int) {
  expect admin().post("/bag", lot_json(supply, expires, packs)).status() == 204
}

// The round visits the Lobby (kit 1) and then the Workshop (kit 2), and each requires 3 dressings
// (supply 1). The Lobby uses none, and its 3 expire in 60 days. The Workshop uses 2 a month, and
// has run out.
pub fn add_quiet_and_busy_kits() {
  (quiet, busy, dressing) = (add_kit("Lobby"), add_kit("Workshop"), add_supply("dressing"))
  for kit in [quiet, busy] { set_required(kit, dressing, 3) }
  stock_kit(quiet, dressing, day(60), 3)
  set_pace(busy, dressing, 2)
  set_round([quiet, busy])
}

// Sets the count of supply 1 for one expiry day, in a kit's stock or the bag.
pub fn recount(path: Str, expires: Int, packs: Int) {
  expect admin().put(path, lot_json(1, day(expires), packs)).status() == 204
}

// ## Walking a plan

// Returns its id. With no stops given, it's for the regular round.
pub fn start_plan(stops: Str? = none) -> Int {
  reply = admin().post("/plans", stops.map(ids => "\{\"stops\":{ids}}") else "\{}")
  expect reply.status() == 201
  reply.int_at("id")
}

// In those kits, plan 1 leaves 3 fresh packs in the Lobby, and takes its 3 aging ones to the
// Workshop with 2 more.
pub fn start_rotation() {
  add_quiet_and_busy_kits()
  stock_bag(1, day(1067), 5)
  expect admin().post("/plans", "\{}").body == `{"id":1}`
}

pub fn finish(number: Int, id: Int = 1, by: TestClient = admin()) -> Reply {
  by.post("/plans/{id}/stops/{number}/done", "")
}

pub fn finish_up_to(last: Int, id: Int = 1) {
  for number in 1..=last { expect finish(number, id).status() == 204 }
}

pub fn undo(number: Int, id: Int = 1, by: TestClient = admin()) -> Reply {
  by.delete("/plans/{id}/stops/{number}/done")
}

// The status, and the code of a 409.
pub fn answer(reply: Reply) -> Text {
  if reply.status() == 409 { "409 {reply.text_at("code")}" } else { "{reply.status()}" }
}

pub const recount_advice: Str = "Recount the kit and the bag, and start a new plan."

// Whether undoing the stop is refused in words that name the dressings of that day.
pub fn undo_is_refused_for(number: Int, expires: Int) -> Bool {
  reply = undo(number)
  reply.status() == 409
    and reply.text_at("code") == "cannot_undo"
    and reply.text_at("error").contains("dressing (expiry {day(expires)})")
    and reply.text_at("error").ends_with(recount_advice)
}

// ## Reading back

pub fn preview(query: Str = "") -> Reply { admin().get("/plans/preview{query}") }
pub fn current() -> Reply { admin().get("/plans/current") }
pub fn status() -> Text { current().text_at("status") }
pub fn waste() -> Int { admin().get("/forecast").int_at("waste") }

// As in "open 1 [2,3]", with the stops that are done and the kits that are left.
pub fn progress() -> Text {
  shown = current()
  "{shown.text_at("status")} {shown.int_at("stops_done")} {shown.json_at("kits_left")}"
}

// One of a stop's lists as JSON, from the expiry day and the packs of each line.
pub fn dressings(lines: [(Int, Int)]) -> Text {
  objects = lines.map(((expires, packs)) => {
    line = json.object().put("supply_id", 1).put("supply", "dressing")
    line.put("expires", day(expires)).put("packs", packs).finish()
  })

  "[{objects.join(",")}]"
}

// The expiry day and the packs of each lot, for the supply that's listed at this place.
fn lots(path: Str, place: Int) -> List<(Int, Int)> {
  reply = admin().get(path)
  if reply.int_at("supplies.size") == 0 { return [] }
  List.filled_by(reply.int_at("supplies.{place}.lots.size"), at => {
    lot = "supplies.{place}.lots.{at}"
    expires = Date.parse(reply.text_at("{lot}.expires")) else panic("it's dated")
    (expires.day_number() - first_day, reply.int_at("{lot}.packs"))
  })
}

pub fn in_kit(kit: Int, place: Int = 0) -> List<(Int, Int)> { lots("/kits/{kit}/stock", place) }
pub fn in_bag(place: Int = 0) -> List<(Int, Int)> { lots("/bag", place) }

pub data ListedHold is Json { kit_id: Int, supply_id: Int, expires: Text, due: Text, packs: Int }

pub fn holds_listed() -> List<ListedHold> {
  json.decode<List<ListedHold>>(admin().get("/bag").json_at("held"))
}

// All that a caller can see of the stock and the plan, and the discards that are kept.
pub fn everything() -> List<Text> {
  var seen = ["/bag", "/forecast", "/plans/current"].map(path => admin().get(path).body)
  for kit in 1..=3 {
    for part in ["stock", "uses"] {
      reply = admin().get("/kits/{kit}/{part}")
      if reply.status() == 200 { seen.push(reply.body) }
    }
  }

  seen + test_db.rows("select discard::text from discard order by 1").filter_map(row => copy row[0])
}

// ## Behind the server's back

pub fn run_sql(statement: sql.Statement) {
  with db.Pool = db.new_pool(), db.Db = test_db.of_scene() { _ = db.execute(statement) }
}

pub type TableName {}
pub type QuotedNumber {}

// From now on, each row that's inserted in the table has its packs off by that much.
pub fn miscount(table_name: sql.Fragment<TableName>, off_by: sql.Fragment<QuotedNumber>) {
  run_sql("""
    create function miscount() returns trigger language plpgsql
    as 'begin new.packs := new.packs + tg_argv[0]::int; return new; end'
    """)
  run_sql("""
    create trigger miscount before insert on {table_name}
    for each row execute function miscount({off_by})
    """)
}
