import keys
import server/scenarios
import ./scene { admin, with_server }

with scenarios
with keys.Keys, keys.KeyChecks = scene.fake_keys()

fn dressings(expires: Str, packs: Int) -> Text {
  `{"supply_id":1,"supply":"dressing","expires":"` + expires + `","packs":` + "{packs}}"
}

test "what no swap can cover is bought, and then rotated through the quiet kit" {
  with_server(() => {
    scene.add_quiet_and_busy_kits()
    first = admin().get("/plans/preview")
    expect first.json_at("swaps") == "[]" and first.int_at("waste_after") == 3
    expect first.int_at("purchases.size") == 1 and first.int_at("purchases.0.packs") == 5
    expect first.json_at("purchases.0.kits")
      == `[{"kit_id":2,"kit":"Workshop","packs":5,"missing":3}]`

    scene.stock_bag(1, "2030-01-31", 5)
    second = admin().get("/plans/preview")
    expect second.json_at("stops.0.leave") == "[{dressings("2030-01-31", 3)}]"
    expect second.json_at("stops.0.take") == "[{dressings("2027-04-30", 3)}]"
    expect second.json_at("stops.1.leave")
      == "[{dressings("2027-04-30", 3)},{dressings("2030-01-31", 2)}]"
    expect second.json_at("stops.1.take") == "[]" and second.json_at("purchases") == "[]"
    expect second.int_at("waste_before") == 3 and second.int_at("waste_after") == 0
    expect second.json_at("swaps.0.replacement")
      == `{"from_stop":0,"to_stop":1,"expires":"2030-01-31","packs":3}`
  })
}

test "a surplus shortens the purchase list, but only if the busy kit comes later" {
  with_server(() => {
    scene.add_quiet_and_busy_kits()
    scene.stock_kit(1, 1, "2027-04-30", 6)
    forward = admin().get("/plans/preview")
    expect forward.int_at("swaps.size") == 1 and forward.int_at("swaps.0.packs_saved") == 4
    expect forward.int_at("swaps.0.aging.packs") == 4 and forward.int_at("purchases.0.packs") == 1

    backward = admin().get("/plans/preview?stop=2&stop=1")
    expect backward.json_at("swaps") == "[]" and backward.int_at("purchases.0.packs") == 5
    expect admin().get("/plans/preview?stop=2&stop=2").status() == 400
  })
}

test "expired packs are discarded and bought again, and kits off the round are bought for too" {
  with_server(() => {
    scene.add_quiet_and_busy_kits()
    scene.stock_kit(2, 1, "2027-02-28", 7)
    scene.stock_bag(1, "2027-02-28", 9)
    scene.set_required(scene.add_kit("Van"), 1, 4)
    planned = admin().get("/plans/preview")
    expect planned.json_at("stops.1.discard") == "[{dressings("2027-02-28", 7)}]"
    expect planned.json_at("stops.1.leave") == "[]" and planned.int_at("stops.size") == 2
    expect planned.int_at("purchases.0.packs") == 9
      and planned.text_at("purchases.0.kits.1.kit") == "Van"
  })
}
