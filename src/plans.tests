import keys
import tasks
import server/db
import server/scenarios
import server/test_db
import ./carrying_round
import ./scene {
  admin, current, day, dressings, finish, in_kit, start_rotation, status, waste, with_server,
}

with scenarios
with keys.Keys, keys.KeyChecks = scene.fake_keys()

test "what no swap can cover is bought, and then rotated through the quiet kit" {
  with_server(() => {
    scene.add_quiet_and_busy_kits()
    first = scene.preview()
    expect first.json_at("swaps") == "[]" and first.int_at("waste_after") == 3
    expect first.int_at("purchases.size") == 1 and first.int_at("purchases.0.packs") == 5
    expect first.json_at("purchases.0.kits")
      == `[{"kit_id":2,"kit":"Workshop","packs":5,"missing":3}]`

    scene.stock_bag(1, day(1067), 5)
    second = scene.preview()
    expect second.json_at("stops.0.leave") == dressings([(1067, 3)])
    expect second.json_at("stops.0.take") == dressings([(60, 3)])
    expect second.json_at("stops.1.leave") == dressings([(60, 3), (1067, 2)])
    expect second.json_at("stops.1.take") == "[]" and second.json_at("purchases") == "[]"
    expect second.int_at("waste_before") == 3 and second.int_at("waste_after") == 0
    expect second.json_at("swaps.0.replacement")
      == `{"from_stop":0,"to_stop":1,"expires":"2030-01-31","packs":3}`
  })
}

test "a surplus shortens the purchase list, but only if the busy kit comes later" {
  with_server(() => {
    scene.add_quiet_and_busy_kits()
    scene.stock_kit(1, 1, day(60), 6)
    forward = scene.preview()
    expect forward.int_at("swaps.size") == 1 and forward.int_at("swaps.0.packs_saved") == 4
    expect forward.int_at("swaps.0.aging.packs") == 4 and forward.int_at("purchases.0.packs") == 1

    backward = scene.preview("?stop=2&stop=1")
    expect backward.json_at("swaps") == "[]" and backward.int_at("purchases.0.packs") == 5
    expect scene.preview("?stop=2&stop=2").status() == 400
  })
}

test "expired packs are discarded and bought again, and kits off the round are bought for too" {
  with_server(() => {
    scene.add_quiet_and_busy_kits()
    scene.stock_kit(2, 1, day(-1), 7)
    scene.stock_bag(1, day(-1), 9)
    scene.set_required(scene.add_kit("Van"), 1, 4)
    planned = scene.preview()
    expect planned.json_at("stops.1.discard") == dressings([(-1, 7)])
    expect planned.json_at("stops.1.leave") == "[]" and planned.int_at("stops.size") == 2
    expect planned.int_at("purchases.0.packs") == 9
      and planned.text_at("purchases.0.kits.1.kit") == "Van"
  })
}

test "the lists carry out each swap that's shown, even if the bag has packs of the same date" {
  with_server(() => {
    (kits, dressing) =
      (["A", "B", "C"].map(name => scene.add_kit(name)), scene.add_supply("dressing"))
    scene.set_round(kits)
    scene.stock_bag(dressing, day(60), 1)
    scene.stock_kit(1, dressing, day(900), 1)
    for (kit, packs) in [(2, 3), (3, 1)] {
      scene.set_required(kit, dressing, packs)
      scene.stock_kit(kit, dressing, day(60), packs)
      scene.set_pace(kit, dressing, 1)
    }

    planned = scene.preview()
    expect planned.int_at("swaps.size") == 1 and planned.json_at("swaps.0.replacement") == "null"
    expect planned.json_at("swaps.0.aging")
      == `{"from_stop":0,"to_stop":3,"expires":"2027-04-30","packs":1}`
    expect planned.json_at("stops.0.take") == "[]" and planned.json_at("stops.1.leave") == "[]"
    expect planned.json_at("stops.2.leave") == dressings([(60, 1)])
    expect planned.int_at("waste_before") == 2 and planned.int_at("waste_after") == 1
  })
}

test "a swap goes ahead although it only moves the waste past the horizon" {
  with_server(() => {
    carrying_round.add_kits(in_workshop: 0)
    stops = [carrying_round.lobby, carrying_round.workshop]
    scene.stock_kit(carrying_round.workshop, 1, day(181), 18)
    scene.set_round(stops)
    near = scene.preview()
    expect near.json_at("stops.0.leave") == dressings([(900, 3)])
    expect near.json_at("stops.0.take") == dressings([(100, 3)])
    expect near.json_at("stops.1.leave") == dressings([(100, 3)])
    expect near.int_at("waste_before") == 3 and near.int_at("waste_after") == 0

    scene.set_round(stops, horizon_days: 365)
    far = scene.preview()
    for at in 0..2 {
      for list in ["leave", "take", "discard"] { expect far.json_at("stops.{at}.{list}") == "[]" }
    }

    expect far.int_at("waste_before") == 3 and far.int_at("waste_after") == 3
  })
}

test "a plan with no stops is finished at once, lists the purchases and ends no hold" {
  with_server(() => {
    carrying_round.carry_the_lobbys_over()
    scene.set_required(carrying_round.lobby, 1, 5)
    expect scene.start_plan("[]") == 2 and scene.progress() == "finished 0 []"
    shown = current()
    expect shown.json_at("plan.stops") == "[]" and shown.json_at("plan.swaps") == "[]"
    expect shown.json_at("plan.purchases")
      == `[{"supply_id":1,"supply":"dressing","packs":2,"kits":[{"kit_id":2,"kit":"Lobby","packs":2,"missing":2}]}]`
    expect scene.holds_listed() == [carrying_round.for_workshop(3)]
  })
}

test "a plan lapses overnight, and a new one delivers what's being carried" {
  with_server(() => {
    start_rotation()
    expect finish(1).status() == 204
    scene.skip_days(1)
    expect status() == "lapsed" and finish(2).status() == 409
    expect current().json_at("kits_left") == "[2]"

    expect admin().post("/plans", `{"stops":[2]}`).status() == 201
      and finish(1, id: 2).status() == 204
    expect in_kit(2) == [(60, 3), (1067, 2)]
  })
}

test "of plans that are started at once, one can be walked" {
  with_server(() => {
    scene.add_quiet_and_busy_kits()
    ids = tasks.map_index(2, _ => scene.start_plan())
    expect ids.map(id => finish(1, id).status()).sorted() == [204, 404]
  })
}

test "the database lets no stop be skipped, recorded again or undone again" {
  with_server(() => {
    start_rotation()
    with db.Pool = db.new_pool(), db.Db = test_db.of_scene() {
      (done, next) = each((0, -1), (0, 0), (1, 1), (1, 3), (2, 0))
      for number in 1..=done { _ = db.execute("update plan set stops_done = {number}") }
      expect db.execute("update plan set stops_done = {next}") fails _
    }
  })
}

test "a keeper can't plan or walk the round" {
  with_server(() => {
    start_rotation()
    ann = scene.add_person("ann", "keeper").client
    expect ann.post("/plans", "\{}").status() == 403 and ann.get("/plans/preview").status() == 403
    expect finish(1, by: ann).status() == 403
    ivy = scene.add_person("ivy", "inspector").client
    expect finish(1, by: ivy).status() == 204
  })
}
