// These tests find the routes by themselves, so they cover any that are added later.
import json
import keys
import server/access_test { Customer }
import server/request_search
import server/scenarios
import server/test_db
import ./scene { add_person, with_server }

with scenarios
with keys.Keys, keys.KeyChecks = scene.fake_keys()

// A team with a quiet kit and a busy one, partway through a round that holds tape for its van.
fn set_up_team(name: Str) -> Customer {
  coordinator = add_person("{name} coordinator", "coordinator").client
  inspector = add_person("{name} inspector", "inspector").client
  keeper = add_person("{name} keeper", "keeper")
  (quiet, busy) = (scene.add_kit("{name} lobby"), scene.add_kit("{name} workshop", keeper))
  dressing = scene.add_supply("{name} dressing")
  for kit in [quiet, busy] { scene.set_required(kit, dressing, 2) }
  scene.stock_kit(quiet, dressing, "2027-04-30", 3)
  scene.stock_kit(quiet, dressing, "2027-02-28", 1)
  scene.stock_kit(busy, dressing, "2028-04-30", 4)
  scene.stock_bag(dressing, "2030-01-31", 2)
  uses = List.filled_by(3, _ => scene.use_packs(keeper.client, busy, dressing, 1).int_at("id"))
  _ = keeper.client.delete("/kits/{busy}/uses/{uses[0]}")
  next_page = keeper.client.get("/kits/{busy}/uses?limit=1").text_at("next")
  _ = keeper.client.get("/kits/{busy}/uses?after={next_page}")
  scene.set_pace(quiet, dressing, 1)

  // The searches only copy requests that the team's own people have sent.
  required = `{"required":[{"packs":2,"supply_id":` + "{dressing}}]}"
  _ = coordinator.put("/kits/{busy}/required", required)
  tape =
    coordinator.post("/supplies", json.object().put("name", "{name} tape").finish()).int_at("id")
  van = coordinator.post("/kits", json.object().put("name", "{name} van").finish()).int_at("id")
  scene.stock_kit(quiet, tape, "2027-06-30", 1)
  scene.set_pace(van, tape, 1)
  schedule = json.object()
    .put("stops", [quiet, busy, van])
    .put("every_days", 30)
    .put("horizon_days", 180)
    .put("carry_over", true)
  _ = coordinator.put("/round", schedule.finish())
  lot = scene.lot_json(dressing, "2029-04-30", 1)
  for path in ["/kits/{busy}/stock", "/bag"] {
    _ = (inspector.post(path, lot), inspector.put(path, lot))
  }

  _ = keeper.client.post("/kits/{busy}/stock", lot)
  plan_id =
    inspector.post("/plans", json.object().put("stops", [quiet, busy]).finish()).int_at("id")
  first_stop = "/plans/{plan_id}/stops/1/done"
  _ = (inspector.post(first_stop, ""), inspector.delete(first_stop), inspector.post(first_stop, ""))

  Customer {
    people: [coordinator, inspector, keeper.client],
    never_changes: [
      ([keeper.client], "select * from lot where kit_id is distinct from {busy}"),
      ([keeper.client], "select * from usage where kit_id is distinct from {busy}"),
      ([keeper.client], "select * from plan"),
      ([keeper.client], "select * from hold"),
      ([keeper.client], "select * from discard"),
      ([keeper.client], "select * from recording"),
      ([keeper.client], "select * from recount where kit_id is distinct from {busy}"),
      ([keeper.client, inspector], "select * from requirement"),
      ([keeper.client, inspector], "select * from kit"),
      ([keeper.client, inspector], "select * from supply"),
      ([keeper.client, inspector], "select * from round left join round_stop on true"),
      ([keeper.client, inspector], "select id, name, role, token_hash::text from account"),
    ],
  }
}

test "no route lets a role change what isn't its own" {
  set_time_limit(5m)
  access_test.run(with_server, set_up_team, [:shared("/*")], read_rows: test_db.rows)
}

test "no sequence of requests makes the server fail" (seed: request_search.Seed) {
  set_time_limit(5m)
  request_search.run(with_server, seed, set_up_team, requests: 150)
}
