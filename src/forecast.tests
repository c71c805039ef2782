import keys
import server/scenarios
import ./scene { admin, skip_days, with_server }

with scenarios
with keys.Keys, keys.KeyChecks = scene.fake_keys()

test "the forecast lists what each kit and the bag won't use in time" {
  with_server(() => {
    (quiet, busy) = (scene.add_kit("Lobby"), scene.add_kit("Workshop"))
    dressing = scene.add_supply("dressing")
    for kit in [quiet, busy] { scene.stock_kit(kit, dressing, "2027-04-30", 5) }
    scene.stock_kit(quiet, dressing, "2029-04-30", 5)
    scene.set_pace(quiet, dressing, 1)
    scene.set_pace(busy, dressing, 10)
    _ = admin().post("/bag", scene.lot_json(dressing, "2027-08-28", 1))

    forecast = admin().get("/forecast")
    expect forecast.text_at("horizon") == "2027-08-28" and forecast.int_at("waste") == 4
    expect forecast.json_at("at_risk.0.kit_id") == "null" and forecast.int_at("at_risk.size") == 2
    expect forecast.text_at("at_risk.1.kit") == "Lobby"
    expect forecast.json_at("at_risk.1.unused") == `[{"expires":"2027-04-30","packs":3}]`
  })
}

test "a use is spread over the kit's age, and forgotten after 90 days" {
  with_server(() => {
    (kit, dressing) = (scene.add_kit("Lobby"), scene.add_supply("dressing"))
    scene.stock_kit(kit, dressing, "2027-08-01", 100)
    scene.set_pace(kit, dressing, 6)
    for (days, packs_used, in_days) in [(0, 6, 30), (44, 6, 45), (45, 6, 90), (1, 0, 90)] {
      skip_days(days)
      forecast = admin().get("/forecast")
      expect forecast.int_at("at_risk.0.packs_used") == packs_used
      expect forecast.int_at("at_risk.0.in_days") == in_days
    }
  })
}
