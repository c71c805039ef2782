import keys
import sim
import tasks
import server/db
import server/scenarios { day, kill, start, wait }
import server/test_db
import ./scene { admin, with_server }

with scenarios
with keys.Keys, keys.KeyChecks = scene.fake_keys()

fn dressings(expires: Str, packs: Int) -> Text {
  `{"supply_id":1,"supply":"dressing","expires":"` + expires + `","packs":` + "{packs}}"
}

test "what no swap can cover is bought, and then rotated through the quiet kit" {
  with_server(() => {
    scene.add_quiet_and_busy_kits()
    first = admin().get("/plans/preview")
    expect first.json_at("swaps") == "[]" and first.int_at("waste_after") == 3
    expect first.int_at("purchases.size") == 1 and first.int_at("purchases.0.packs") == 5
    expect first.json_at("purchases.0.kits")
      == `[{"kit_id":2,"kit":"Workshop","packs":5,"missing":3}]`

    scene.stock_bag(1, "2030-01-31", 5)
    second = admin().get("/plans/preview")
    expect second.json_at("stops.0.leave") == "[{dressings("2030-01-31", 3)}]"
    expect second.json_at("stops.0.take") == "[{dressings("2027-04-30", 3)}]"
    expect second.json_at("stops.1.leave")
      == "[{dressings("2027-04-30", 3)},{dressings("2030-01-31", 2)}]"
    expect second.json_at("stops.1.take") == "[]" and second.json_at("purchases") == "[]"
    expect second.int_at("waste_before") == 3 and second.int_at("waste_after") == 0
    expect second.json_at("swaps.0.replacement")
      == `{"from_stop":0,"to_stop":1,"expires":"2030-01-31","packs":3}`
  })
}

test "a surplus shortens the purchase list, but only if the busy kit comes later" {
  with_server(() => {
    scene.add_quiet_and_busy_kits()
    scene.stock_kit(1, 1, "2027-04-30", 6)
    forward = admin().get("/plans/preview")
    expect forward.int_at("swaps.size") == 1 and forward.int_at("swaps.0.packs_saved") == 4
    expect forward.int_at("swaps.0.aging.packs") == 4 and forward.int_at("purchases.0.packs") == 1

    backward = admin().get("/plans/preview?stop=2&stop=1")
    expect backward.json_at("swaps") == "[]" and backward.int_at("purchases.0.packs") == 5
    expect admin().get("/plans/preview?stop=2&stop=2").status() == 400
  })
}

test "expired packs are discarded and bought again, and kits off the round are bought for too" {
  with_server(() => {
    scene.add_quiet_and_busy_kits()
    scene.stock_kit(2, 1, "2027-02-28", 7)
    scene.stock_bag(1, "2027-02-28", 9)
    scene.set_required(scene.add_kit("Van"), 1, 4)
    planned = admin().get("/plans/preview")
    expect planned.json_at("stops.1.discard") == "[{dressings("2027-02-28", 7)}]"
    expect planned.json_at("stops.1.leave") == "[]" and planned.int_at("stops.size") == 2
    expect planned.int_at("purchases.0.packs") == 9
      and planned.text_at("purchases.0.kits.1.kit") == "Van"
  })
}

test "the lists carry out each swap that's shown, even if the bag has packs of the same date" {
  with_server(() => {
    (kits, dressing) =
      (["A", "B", "C"].map(name => scene.add_kit(name)), scene.add_supply("dressing"))
    scene.set_round(kits)
    scene.stock_bag(dressing, "2027-04-30", 1)
    scene.stock_kit(1, dressing, "2029-08-17", 1)
    for (kit, packs) in [(2, 3), (3, 1)] {
      scene.set_required(kit, dressing, packs)
      scene.stock_kit(kit, dressing, "2027-04-30", packs)
      scene.set_pace(kit, dressing, 1)
    }

    planned = admin().get("/plans/preview")
    expect planned.int_at("swaps.size") == 1 and planned.json_at("swaps.0.replacement") == "null"
    expect planned.json_at("swaps.0.aging")
      == `{"from_stop":0,"to_stop":3,"expires":"2027-04-30","packs":1}`
    expect planned.json_at("stops.0.take") == "[]" and planned.json_at("stops.1.leave") == "[]"
    expect planned.json_at("stops.2.leave") == "[{dressings("2027-04-30", 1)}]"
    expect planned.int_at("waste_before") == 2 and planned.int_at("waste_after") == 1
  })
}

// Plan 1 leaves 3 fresh packs in the Lobby, and takes its 3 aging ones to the Workshop with 2 more.
fn start_rotation() {
  scene.add_quiet_and_busy_kits()
  scene.stock_bag(1, "2030-01-31", 5)
  expect admin().post("/plans", "\{}").body == `{"id":1}`
}

fn finish(number: Int, id: Int = 1) -> Int {
  admin().post("/plans/{id}/stops/{number}/done", "").status()
}

fn status() -> Text { admin().get("/plans/current").text_at("status") }

fn waste() -> Int { admin().get("/forecast").int_at("waste") }

// Each lot of the only supply, as in "3 by 2027-04-30".
fn held(path: Str) -> Text {
  reply = admin().get(path)
  if reply.int_at("supplies.size") == 0 { return "" }
  List
    .filled_by(reply.int_at("supplies.0.lots.size"), at => {
      lot = "supplies.0.lots.{at}"
      "{reply.int_at("{lot}.packs")} by {reply.text_at("{lot}.expires")}"
    })
    .join(", ")
}

test "walking a plan moves its packs, a stop at a time and in order" {
  with_server(() => {
    expect admin().get("/plans/current").status() == 404
    start_rotation()
    scene.stock_kit(2, 1, "2027-02-28", 7)
    expect admin().post("/plans", "\{}").int_at("id") == 2 and finish(1, id: 1) == 404
    expect admin().get("/plans/current").json_at("plan") == admin().get("/plans/preview").body

    expect finish(2, 2) == 409 and finish(3, 2) == 404
    expect finish(1, 2) == 204 and finish(1, 2) == 409
    expect held("/bag") == "3 by 2027-04-30, 2 by 2030-01-31" and status() == "open"

    kill()
    start([])
    expect finish(2, 2) == 204 and status() == "finished"
    expect held("/kits/1/stock") == "3 by 2030-01-31" and held("/bag") == ""
    expect held("/kits/2/stock") == "3 by 2027-04-30, 2 by 2030-01-31"
    expect waste() == 0
  })
}

type Upset = pack_used | more_required | spare_lost | kit_retired

test "a plan that would now break a rule is held back, and its stop is refused" {
  upset = each(Upset.all)
  with_server(() => {
    start_rotation()
    match upset {
      :pack_used => _ = scene.use_packs(admin(), 1, 1, 1)
      :more_required => scene.set_required(1, 1, 4)
      :spare_lost => _ = admin().put("/bag", scene.lot_json(1, "2030-01-31", 2))
      :kit_retired => _ = admin().delete("/kits/1")
    }

    spares = held("/bag")
    expect status() == "stale" and admin().get("/plans/current").json_at("plan") == "null"
    expect finish(1) == 409 and held("/bag") == spares
  })
}

// Plan 1 takes 4 of the Lobby's 9 aging packs to the Workshop.
fn start_handover() {
  scene.add_quiet_and_busy_kits()
  scene.stock_kit(1, 1, "2027-04-30", 6)
  expect admin().post("/plans", "\{}").body == `{"id":1}`
  expect admin().get("/plans/current").json_at("plan.stops.0.take")
    == "[{dressings("2027-04-30", 4)}]"
}

type Squeeze = got_busy | more_required | next_round_put_off

test "a kit doesn't give up packs that it has come to need before the next round" {
  squeeze = each(Squeeze.all)
  with_server(() => {
    start_handover()
    scene.set_pace(1, 1, 2)
    expect status() == "open"  // It would have just its 3 by then.
    match squeeze {
      :got_busy => scene.set_pace(1, 1, 1)
      :more_required => scene.set_required(1, 1, 4)
      :next_round_put_off => {
        _ = admin().put("/round", `{"stops":[1,2],"every_days":45,"horizon_days":180}`)
      }
    }

    expect status() == "stale" and finish(1) == 409
    expect held("/kits/1/stock") == "9 by 2027-04-30"
  })
}

type Letdown = use_struck | taker_filled | giver_got_busy | horizon_shortened

test "a plan is held back once a swap would save nothing, and that swap's stops are refused" {
  (letdown, stops_done) = (each(Letdown.all), each(0, 1))
  with_server(() => {
    start_rotation()
    if stops_done == 1 { expect finish(1) == 204 }
    match letdown {
      :use_struck => expect admin().delete("/kits/2/uses/1").status() == 204
      :taker_filled => scene.stock_kit(2, 1, "2027-04-30", 4)
      :giver_got_busy => scene.set_pace(1, 1, 2)
      :horizon_shortened => {
        _ = admin().put("/round", `{"stops":[1,2],"every_days":30,"horizon_days":59}`)
      }
    }

    spares = held("/bag")
    expect status() == "stale" and admin().get("/plans/current").json_at("plan") == "null"
    expect finish(stops_done + 1) == 409 and held("/bag") == spares

    // A new plan carries on from there, and still fills the Workshop.
    kits_left = admin().get("/plans/current").json_at("kits_left")
    expect admin().post("/plans", "\{\"stops\":{kits_left}}").status() == 201
    for number in 1..=2 - stops_done { expect finish(number, id: 2) == 204 }
    expect admin().get("/kits/2/stock").int_at("supplies.0.missing") == 0
  })
}

test "a swap that would save less, but still some, goes ahead" {
  with_server(() => {
    start_rotation()
    scene.stock_kit(2, 1, "2027-04-29", 3)
    expect status() == "open" and finish(1) == 204 and finish(2) == 204
    expect waste() == 2
  })
}

test "a stop is only refused for its own swaps, and those that are complete don't count" {
  with_server(() => {
    start_rotation()
    scene.set_round([scene.add_kit("Hall"), 1, 2, scene.add_kit("Van")])
    expect admin().post("/plans", "\{}").int_at("id") == 2
    expect admin().delete("/kits/2/uses/1").status() == 204
    expect status() == "stale" and finish(1, id: 2) == 204 and finish(2, id: 2) == 409

    scene.set_pace(2, 1, 2)
    expect finish(2, id: 2) == 204 and finish(3, id: 2) == 204
    expect admin().delete("/kits/2/uses/2").status() == 204
    expect status() == "open" and finish(4, id: 2) == 204
  })
}

// A plan would take 5 aging packs from A to B, and B's own 5 to C.
fn add_chain() {
  _ = scene.add_supply("dressing")
  scene.set_round(["A", "B", "C"].map(name => scene.add_kit(name)))
  scene.stock_kit(1, 1, "2027-07-29", 6)
  scene.stock_kit(2, 1, "2027-03-30", 5)
  scene.stock_kit(3, 1, "2027-07-29", 25)
  scene.set_pace(2, 1, 1)
  scene.set_pace(3, 1, 6)
}

// Plan 1 does that.
fn start_chain(stops_before: Int = 0) {
  expect admin().post("/plans", "\{}").body == `{"id":1}`
  shown = admin().get("/plans/current")
  expect shown.json_at("plan.stops.{stops_before + 1}.leave") == "[{dressings("2027-07-29", 5)}]"
  expect shown.json_at("plan.stops.{stops_before + 1}.take") == "[{dressings("2027-03-30", 5)}]"
}

// Now A would only waste one pack, and B has just as many as it can use. C had room for 5.
fn change_chain(room_lost: Int) {
  scene.set_pace(1, 1, 1)
  scene.set_pace(2, 1, 5)
  scene.stock_kit(2, 1, "2027-07-29", 25)
  scene.stock_kit(3, 1, "2027-03-30", room_lost)
}

// Either swap would waste more without the other, so each looks worth making.
test "swaps that make room for each other only go ahead if they save packs together" {
  room_lost = each(0, 1, 4)
  with_server(() => {
    add_chain()
    start_chain()
    change_chain(room_lost)
    expect waste() == 1

    (shown, statuses) = (status(), [1, 2, 3].map(number => finish(number)))
    if room_lost == 0 {
      expect waste() == 0 and shown == "open" and statuses == [204, 204, 204]
    } else {
      expect waste() == 1 and shown == "stale" and statuses == [409, 409, 409]
    }
  })
}

test "a stop only adds waste on the way to saving more if its plan is open" {
  is_stale = each(true, false)
  with_server(() => {
    add_chain()
    start_chain()
    change_chain(room_lost: 0)
    if is_stale {
      scene.set_required(2, 1, 31)
      refusal = admin().post("/plans/1/stops/1/done", "")
      expect refusal.status() == 409 and refusal.text_at("code") == "plan_stale"
      expect status() == "stale" and held("/kits/1/stock") == "6 by 2027-07-29" and waste() == 1
    } else {
      expect status() == "open"
      expect [1, 2, 3].map(number => (finish(number), waste())) == [(204, 5), (204, 5), (204, 0)]
    }
  })
}

// A plan would also take 5 from the Van (kit 4) to the Yard (kit 5), which saves them all.
fn add_chain_and_van(stops: [Int]) {
  add_chain()
  (van, yard) = (scene.add_kit("Van"), scene.add_kit("Yard"))
  scene.set_round(stops)
  scene.stock_kit(van, 1, "2027-03-16", 5)
  scene.stock_kit(yard, 1, "2027-07-29", 45)
  scene.set_pace(yard, 1, 10)
}

test "a swap that saves packs doesn't hide later ones that add waste between them" {
  room_lost = each(0, 4)
  with_server(() => {
    add_chain_and_van([4, 5, 1, 2, 3])
    start_chain(stops_before: 2)
    change_chain(room_lost)

    (shown, statuses) = (status(), [1, 2, 3, 4, 5].map(number => finish(number)))
    expect statuses == if room_lost == 0 { [204; 5] } else { [204, 204, 409, 409, 409] }
    expect shown == if room_lost == 0 { "open" } else { "stale" }
    expect waste() == if room_lost == 0 { 0 } else { 1 }
  })
}

// With room for 4, C makes the pair save nothing. With room for 1, they add waste.
test "what's saved in other kits is no reason to make swaps that save nothing together" {
  room_lost = each(1, 4)
  with_server(() => {
    add_chain_and_van([1, 2, 3, 4, 5])
    start_chain()
    change_chain(room_lost)
    expect waste() == 6
    expect status() == "stale" and admin().get("/plans/current").json_at("plan") == "null"

    refusal = admin().post("/plans/1/stops/1/done", "")
    expect refusal.status() == 409 and refusal.text_at("code") == "plan_stale"
    expect held("/kits/1/stock") == "6 by 2027-07-29" and held("/bag") == "" and waste() == 6

    expect admin().post("/plans", "\{}").int_at("id") == 2 and status() == "open"
    for number in 1..=5 { expect finish(number, id: 2) == 204 }
    expect waste() == 0
  })
}

test "swaps that save one pack together go ahead" {
  with_server(() => {
    add_chain_and_van([1, 2, 3, 4, 5])
    start_chain()
    change_chain(room_lost: 0)
    expect waste() == 6
    for number in 1..=5 { expect status() == "open" and finish(number) == 204 }
    expect waste() == 0
  })
}

test "swaps go ahead if they make use of packs that are already in the bag" {
  with_server(() => {
    add_chain_and_van([1, 2, 3, 4, 5])
    start_chain()
    expect finish(1) == 204
    change_chain(room_lost: 4)
    expect waste() == 10
    for number in 2..=5 { expect status() == "open" and finish(number) == 204 }
    expect waste() == 4
  })
}

// The two swaps add 3 to the waste, and the spares save 5. NOTES.md asks the owner about this.
test "spares that are left in a group's kit count toward what the group saves" {
  with_server(() => {
    add_chain()
    scene.set_required(3, 1, 35)
    scene.stock_bag(1, "2027-09-17", 5)
    start_chain()
    change_chain(room_lost: 4)
    _ = admin().put("/round", `{"stops":[1,2,3],"every_days":30,"horizon_days":210}`)
    expect admin().get("/plans/current").int_at("plan.swaps.size") == 2 and waste() == 6
    for number in 1..=3 { expect status() == "open" and finish(number) == 204 }
    expect waste() == 4
  })
}

type Breakdown = aging_packs_gone | more_required | giver_retired | taker_retired | use_struck

test "a kit doesn't give a replacement for a swap that has fallen through" {
  breakdown = each(Breakdown.all)
  with_server(() => {
    scene.add_quiet_and_busy_kits()
    scene.set_round([scene.add_kit("Store"), 1, 2])
    scene.stock_kit(3, 1, "2030-01-31", 3)
    _ = admin().post("/plans", "\{}")
    expect admin().get("/plans/current").int_at("plan.swaps.0.replacement.from_stop") == 1
    _ = match breakdown {
      :aging_packs_gone => admin().put("/kits/1/stock", scene.lot_json(1, "2027-04-30", 0))
      :more_required => admin().put("/kits/1/required", `{"required":[{"supply_id":1,"packs":4}]}`)
      :giver_retired => admin().delete("/kits/1")
      :taker_retired => admin().delete("/kits/2")
      :use_struck => admin().delete("/kits/2/uses/1")
    }

    expect status() == "stale" and finish(1) == 409
    expect held("/kits/3/stock") == "3 by 2030-01-31"
  })
}

test "a kit doesn't give a replacement if there are too few aging packs for all of their swaps" {
  with_server(() => {
    scene.add_quiet_and_busy_kits()
    scene.set_round([scene.add_kit("Store"), 1, 2])
    scene.stock_kit(3, 1, "2030-01-31", 3)
    scene.stock_kit(1, 1, "2027-04-30", 2)
    _ = admin().post("/plans", "\{}")
    shown = admin().get("/plans/current")
    expect [0, 1].map(at => shown.int_at("plan.swaps.{at}.aging.packs")) == [2, 2]

    _ = admin().put("/kits/1/stock", scene.lot_json(1, "2027-04-30", 3))
    expect status() == "stale" and finish(1) == 409
    expect held("/kits/3/stock") == "3 by 2030-01-31"
  })
}

test "an open plan's purchases cover what the kits have come to need since it was made" {
  with_server(() => {
    start_rotation()
    expect finish(1) == 204 and admin().get("/plans/current").json_at("plan.purchases") == "[]"
    scene.set_required(2, 1, 7)
    expect admin().get("/plans/current").json_at("plan.purchases.0.kits")
      == `[{"kit_id":2,"kit":"Workshop","packs":4,"missing":2}]`
  })
}

test "a finished plan's purchases still cover what the kits need" {
  with_server(() => {
    start_rotation()
    scene.set_required(2, 1, 7)
    expect finish(1) == 204 and finish(2) == 204 and status() == "finished"
    expect admin().get("/plans/current").json_at("plan.purchases")
      == `[{"supply_id":1,"supply":"dressing","packs":4,"kits":[{"kit_id":2,"kit":"Workshop","packs":4,"missing":2}]}]`

    // It doesn't lapse, and what has been bought and put in the kit comes off the list.
    kill()
    wait(day)
    start([])
    scene.stock_kit(2, 1, "2030-01-31", 4)
    expect status() == "finished"
      and admin().get("/plans/current").json_at("plan.purchases") == "[]"
  })
}

test "a plan's next round is the day that its purchases last until" {
  with_server(() => {
    start_rotation()
    _ = admin().put("/round", `{"stops":[1,2],"every_days":60,"horizon_days":180}`)
    shown = admin().get("/plans/current")
    expect shown.int_at("plan.purchases.0.packs") == 2
    expect shown.text_at("plan.next_round") == "2027-04-30"
  })
}

test "a plan is held back if only a later stop would run out" {
  with_server(() => {
    start_rotation()
    _ = admin().put("/bag", scene.lot_json(1, "2030-01-31", 4))
    expect status() == "stale"
  })
}

test "a plan lapses overnight, and a new one delivers what's being carried" {
  with_server(() => {
    start_rotation()
    expect finish(1) == 204
    kill()
    wait(day)
    start([])
    expect status() == "lapsed" and finish(2) == 409
    expect admin().get("/plans/current").json_at("kits_left") == "[2]"

    expect admin().post("/plans", `{"stops":[2]}`).status() == 201 and finish(1, id: 2) == 204
    expect held("/kits/2/stock") == "3 by 2027-04-30, 2 by 2030-01-31"
  })
}

test "a stop that's sent twice at once, while a pack is used, happens once or not at all" {
  use_delay = each(0s, 1s)
  with_server(() => {
    start_rotation()
    statuses = tasks.map_index(3, i => {
      if i == 2 { wait(use_delay) }
      if i == 2 { scene.use_packs(admin(), 1, 1, 1).status() } else { finish(1) }
    })

    expect statuses[2] == 201
    if statuses.has(204) {
      expect statuses.has(409) and held("/kits/1/stock") == "2 by 2030-01-31"
      expect held("/bag") == "3 by 2027-04-30, 2 by 2030-01-31"
    } else {
      expect statuses == [409, 409, 201] and held("/kits/1/stock") == "2 by 2027-04-30"
      expect held("/bag") == "5 by 2030-01-31"
    }
  })
}

test "of plans that are started at once, one can be walked" {
  with_server(() => {
    scene.add_quiet_and_busy_kits()
    ids = tasks.map_index(2, _ => admin().post("/plans", "\{}").int_at("id"))
    expect ids.map(id => finish(1, id)).sorted() == [204, 404]
  })
}

test "a stop is recorded once, even if a reply is lost" {
  set_time_limit(5m)
  with_server(() => {
    start_rotation()
    _ = simulate(only: [:lost_reply], () => admin().post("/plans/1/stops/1/done", ""))
    _ = finish(1)
    expect held("/kits/1/stock") == "3 by 2030-01-31"
    expect held("/bag") == "3 by 2027-04-30, 2 by 2030-01-31" and status() == "open"
  })
}

test "the database lets no stop be skipped, recorded again or undone again" {
  with_server(() => {
    start_rotation()
    with db.Pool = db.new_pool(), db.Db = test_db.of_scene() {
      (done, next) = each((0, -1), (0, 0), (1, 1), (1, 3), (2, 0))
      for number in 1..=done { _ = db.execute("update plan set stops_done = {number}") }
      expect db.execute("update plan set stops_done = {next}") fails _
    }
  })
}

test "a stop is rolled back if the rows that it saves don't add up" {
  sim.allow_panics(1)
  with_server(() => {
    start_rotation()
    with db.Pool = db.new_pool(), db.Db = test_db.of_scene() {
      _ = db.execute("""
        create function lose_one() returns trigger language plpgsql
        as 'begin new.packs := new.packs - 1; return new; end'
        """)
      _ = db.execute(
        "create trigger leak before insert on lot for each row execute function lose_one()"
      )
    }

    expect finish(1) == 500
    expect held("/kits/1/stock") == "3 by 2027-04-30" and held("/bag") == "5 by 2030-01-31"
  })
}

test "a keeper can't plan or walk the round" {
  with_server(() => {
    start_rotation()
    ann = scene.add_person("ann", "keeper").client
    expect ann.post("/plans", "\{}").status() == 403 and ann.get("/plans/preview").status() == 403
    expect ann.post("/plans/1/stops/1/done", "").status() == 403
    ivy = scene.add_person("ivy", "inspector").client
    expect ivy.post("/plans/1/stops/1/done", "").status() == 204
  })
}
