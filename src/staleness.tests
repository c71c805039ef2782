import keys
import server/scenarios
import ./forward_round
import ./scene {
  admin, current, day, dressings, finish, in_bag, in_kit, start_rotation, status, waste,
  with_server,
}

with scenarios
with keys.Keys, keys.KeyChecks = scene.fake_keys()

type Upset = pack_used | more_required | spare_lost | kit_retired

test "a plan that would now break a rule is held back, and its stop is refused" {
  upset = each(Upset.all)
  with_server(() => {
    start_rotation()
    match upset {
      :pack_used => _ = scene.use_packs(admin(), 1, 1, 1)
      :more_required => scene.set_required(1, 1, 4)
      :spare_lost => _ = admin().put("/bag", scene.lot_json(1, day(1067), 2))
      :kit_retired => _ = admin().delete("/kits/1")
    }

    spares = in_bag()
    expect status() == "stale" and current().json_at("plan") == "null"
    expect finish(1).status() == 409 and in_bag() == spares
  })
}

test "a plan is held back if only a later stop would run out" {
  with_server(() => {
    start_rotation()
    _ = admin().put("/bag", scene.lot_json(1, day(1067), 4))
    expect status() == "stale"
  })
}

// Plan 1 takes 4 of the Lobby's 9 aging packs to the Workshop.
fn start_handover() {
  scene.add_quiet_and_busy_kits()
  scene.stock_kit(1, 1, day(60), 6)
  expect admin().post("/plans", "\{}").body == `{"id":1}`
  expect current().json_at("plan.stops.0.take") == dressings([(60, 4)])
}

type Squeeze = got_busy | more_required | next_round_put_off

test "a kit doesn't give up packs that it has come to need before the next round" {
  squeeze = each(Squeeze.all)
  with_server(() => {
    start_handover()
    scene.set_pace(1, 1, 2)
    expect status() == "open"  // It would have just its 3 by then.
    match squeeze {
      :got_busy => scene.set_pace(1, 1, 1)
      :more_required => scene.set_required(1, 1, 4)
      :next_round_put_off => scene.set_round([1, 2], every_days: 45)
    }

    expect status() == "stale" and finish(1).status() == 409
    expect in_kit(1) == [(60, 9)]
  })
}

type Letdown = use_struck | taker_filled | giver_got_busy | horizon_shortened

test "a plan is held back once a swap would save nothing, and that swap's stops are refused" {
  (letdown, stops_done) = (each(Letdown.all), each(0, 1))
  with_server(() => {
    start_rotation()
    if stops_done == 1 { expect finish(1).status() == 204 }
    match letdown {
      :use_struck => expect admin().delete("/kits/2/uses/1").status() == 204
      :taker_filled => scene.stock_kit(2, 1, day(60), 4)
      :giver_got_busy => scene.set_pace(1, 1, 2)
      :horizon_shortened => scene.set_round([1, 2], horizon_days: 59)
    }

    spares = in_bag()
    expect status() == "stale" and current().json_at("plan") == "null"
    expect finish(stops_done + 1).status() == 409 and in_bag() == spares

    // A new plan carries on from there, and still fills the Workshop.
    kits_left = current().json_at("kits_left")
    expect admin().post("/plans", "\{\"stops\":{kits_left}}").status() == 201
    for number in 1..=2 - stops_done { expect finish(number, id: 2).status() == 204 }
    expect admin().get("/kits/2/stock").int_at("supplies.0.missing") == 0
  })
}

test "a swap that would save less, but still some, goes ahead" {
  with_server(() => {
    start_rotation()
    scene.stock_kit(2, 1, day(59), 3)
    expect status() == "open" and finish(1).status() == 204 and finish(2).status() == 204
    expect waste() == 2
  })
}

test "a stop is only refused for its own swaps, and those that are complete don't count" {
  with_server(() => {
    start_rotation()
    scene.set_round([scene.add_kit("Hall"), 1, 2, scene.add_kit("Van")])
    expect scene.start_plan() == 2
    expect admin().delete("/kits/2/uses/1").status() == 204
    expect status() == "stale"
      and finish(1, id: 2).status() == 204
      and finish(2, id: 2).status() == 409

    scene.set_pace(2, 1, 2)
    expect finish(2, id: 2).status() == 204 and finish(3, id: 2).status() == 204
    expect admin().delete("/kits/2/uses/2").status() == 204
    expect status() == "open" and finish(4, id: 2).status() == 204
  })
}

// ## Swaps that depend on each other

// A plan would take 5 aging packs from A to B, and B's own 5 to C.
fn add_chain() {
  _ = scene.add_supply("dressing")
  scene.set_round(["A", "B", "C"].map(name => scene.add_kit(name)))
  scene.stock_kit(1, 1, day(150), 6)
  scene.stock_kit(2, 1, day(29), 5)
  scene.stock_kit(3, 1, day(150), 25)
  scene.set_pace(2, 1, 1)
  scene.set_pace(3, 1, 6)
}

// Plan 1 does that.
fn start_chain(stops_before: Int = 0) {
  expect admin().post("/plans", "\{}").body == `{"id":1}`
  shown = current()
  expect shown.json_at("plan.stops.{stops_before + 1}.leave") == dressings([(150, 5)])
  expect shown.json_at("plan.stops.{stops_before + 1}.take") == dressings([(29, 5)])
}

// Now A would only waste one pack, and B has just as many as it can use. C had room for 5.
fn change_chain(room_lost: Int) {
  scene.set_pace(1, 1, 1)
  scene.set_pace(2, 1, 5)
  scene.stock_kit(2, 1, day(150), 25)
  scene.stock_kit(3, 1, day(29), room_lost)
}

// Either swap would waste more without the other, so each looks worth making.
test "swaps that make room for each other only go ahead if they save packs together" {
  room_lost = each(0, 1, 4)
  with_server(() => {
    add_chain()
    start_chain()
    change_chain(room_lost)
    expect waste() == 1

    (shown, statuses) = (status(), [1, 2, 3].map(number => finish(number).status()))
    if room_lost == 0 {
      expect waste() == 0 and shown == "open" and statuses == [204, 204, 204]
    } else {
      expect waste() == 1 and shown == "stale" and statuses == [409, 409, 409]
    }
  })
}

test "a stop only adds waste on the way to saving more if its plan is open" {
  is_stale = each(true, false)
  with_server(() => {
    add_chain()
    start_chain()
    change_chain(room_lost: 0)
    if is_stale {
      scene.set_required(2, 1, 31)
      refusal = finish(1)
      expect refusal.status() == 409 and refusal.text_at("code") == "plan_stale"
      expect status() == "stale" and in_kit(1) == [(150, 6)] and waste() == 1
    } else {
      expect status() == "open"
      expect [1, 2, 3].map(number => (finish(number).status(), waste()))
        == [(204, 5), (204, 5), (204, 0)]
    }
  })
}

test "a stale plan's stops are recorded if they add no waste" {
  with_server(() => {
    forward_round.start_round()
    expect admin().delete("/kits/3").status() == 204
    expect scene.progress() == "stale 0 [1,2]" and waste() == 3
    for (number, wasted) in [(1, 3), (2, 0)] {
      expect finish(number).status() == 204 and waste() == wasted
    }
  })
}

// A plan would also take 5 from the Van (kit 4) to the Yard (kit 5), which saves them all.
fn add_chain_and_van(stops: [Int]) {
  add_chain()
  (van, yard) = (scene.add_kit("Van"), scene.add_kit("Yard"))
  scene.set_round(stops)
  scene.stock_kit(van, 1, day(15), 5)
  scene.stock_kit(yard, 1, day(150), 45)
  scene.set_pace(yard, 1, 10)
}

test "a swap that saves packs doesn't hide later ones that add waste between them" {
  room_lost = each(0, 4)
  with_server(() => {
    add_chain_and_van([4, 5, 1, 2, 3])
    start_chain(stops_before: 2)
    change_chain(room_lost)

    (shown, statuses) = (status(), [1, 2, 3, 4, 5].map(number => finish(number).status()))
    expect statuses == if room_lost == 0 { [204; 5] } else { [204, 204, 409, 409, 409] }
    expect shown == if room_lost == 0 { "open" } else { "stale" }
    expect waste() == if room_lost == 0 { 0 } else { 1 }
  })
}

// With room for 4, C makes the pair save nothing. With room for 1, they add waste.
test "what's saved in other kits is no reason to make swaps that save nothing together" {
  room_lost = each(1, 4)
  with_server(() => {
    add_chain_and_van([1, 2, 3, 4, 5])
    start_chain()
    change_chain(room_lost)
    expect waste() == 6
    expect status() == "stale" and current().json_at("plan") == "null"

    refusal = finish(1)
    expect refusal.status() == 409 and refusal.text_at("code") == "plan_stale"
    expect in_kit(1) == [(150, 6)] and in_bag() == [] and waste() == 6

    expect scene.start_plan() == 2 and status() == "open"
    for number in 1..=5 { expect finish(number, id: 2).status() == 204 }
    expect waste() == 0
  })
}

test "swaps that save one pack together go ahead" {
  with_server(() => {
    add_chain_and_van([1, 2, 3, 4, 5])
    start_chain()
    change_chain(room_lost: 0)
    expect waste() == 6
    for number in 1..=5 { expect status() == "open" and finish(number).status() == 204 }
    expect waste() == 0
  })
}

test "swaps go ahead if they make use of packs that are already in the bag" {
  with_server(() => {
    add_chain_and_van([1, 2, 3, 4, 5])
    start_chain()
    expect finish(1).status() == 204
    change_chain(room_lost: 4)
    expect waste() == 10
    for number in 2..=5 { expect status() == "open" and finish(number).status() == 204 }
    expect waste() == 4
  })
}

// The two swaps add 3 to the waste, and the spares save 5.
test "spares that are left in a group's kit count toward what the group saves" {
  with_server(() => {
    add_chain()
    scene.set_required(3, 1, 35)
    scene.stock_bag(1, day(200), 5)
    start_chain()
    change_chain(room_lost: 4)
    scene.set_round([1, 2, 3], horizon_days: 210)
    expect current().int_at("plan.swaps.size") == 2 and waste() == 6
    for number in 1..=3 { expect status() == "open" and finish(number).status() == 204 }
    expect waste() == 4
  })
}

type Breakdown = aging_packs_gone | more_required | giver_retired | taker_retired | use_struck

test "a kit doesn't give a replacement for a swap that has fallen through" {
  breakdown = each(Breakdown.all)
  with_server(() => {
    scene.add_quiet_and_busy_kits()
    scene.set_round([scene.add_kit("Store"), 1, 2])
    scene.stock_kit(3, 1, day(1067), 3)
    _ = admin().post("/plans", "\{}")
    expect current().int_at("plan.swaps.0.replacement.from_stop") == 1
    _ = match breakdown {
      :aging_packs_gone => admin().put("/kits/1/stock", scene.lot_json(1, day(60), 0))
      :more_required => admin().put("/kits/1/required", `{"required":[{"supply_id":1,"packs":4}]}`)
      :giver_retired => admin().delete("/kits/1")
      :taker_retired => admin().delete("/kits/2")
      :use_struck => admin().delete("/kits/2/uses/1")
    }

    expect status() == "stale" and finish(1).status() == 409
    expect in_kit(3) == [(1067, 3)]
  })
}

test "a kit doesn't give a replacement if there are too few aging packs for all of their swaps" {
  with_server(() => {
    scene.add_quiet_and_busy_kits()
    scene.set_round([scene.add_kit("Store"), 1, 2])
    scene.stock_kit(3, 1, day(1067), 3)
    scene.stock_kit(1, 1, day(60), 2)
    _ = admin().post("/plans", "\{}")
    shown = current()
    expect [0, 1].map(at => shown.int_at("plan.swaps.{at}.aging.packs")) == [2, 2]

    _ = admin().put("/kits/1/stock", scene.lot_json(1, day(60), 3))
    expect status() == "stale" and finish(1).status() == 409
    expect in_kit(3) == [(1067, 3)]
  })
}

// ## What's worked out again

test "an open plan's purchases cover what the kits have come to need since it was made" {
  with_server(() => {
    start_rotation()
    expect finish(1).status() == 204 and current().json_at("plan.purchases") == "[]"
    scene.set_required(2, 1, 7)
    expect current().json_at("plan.purchases.0.kits")
      == `[{"kit_id":2,"kit":"Workshop","packs":4,"missing":2}]`
  })
}

test "a finished plan's purchases still cover what the kits need" {
  with_server(() => {
    start_rotation()
    scene.set_required(2, 1, 7)
    expect finish(1).status() == 204 and finish(2).status() == 204 and status() == "finished"
    expect current().json_at("plan.purchases")
      == `[{"supply_id":1,"supply":"dressing","packs":4,"kits":[{"kit_id":2,"kit":"Workshop","packs":4,"missing":2}]}]`

    // It doesn't lapse, and what has been bought and put in the kit comes off the list.
    scene.skip_days(1)
    scene.stock_kit(2, 1, day(1067), 4)
    expect status() == "finished" and current().json_at("plan.purchases") == "[]"
  })
}

test "a plan's next round is the day that its purchases last until" {
  with_server(() => {
    start_rotation()
    scene.set_round([1, 2], every_days: 60)
    shown = current()
    expect shown.int_at("plan.purchases.0.packs") == 2
    expect shown.text_at("plan.next_round") == "2027-04-30"
  })
}
