import keys
import sim
import sql
import tasks
import server/db { Schema }
import server/scenarios
import server/test_db
import ./carrying_round {
  Letdown, add_kits, carry_the_lobbys_over, for_workshop, let_down, lobby, workshop,
}
import ./database
import ./main as server
import ./scene {
  admin, answer, current, day, dressings, finish, holds_listed, preview, start_plan, status, undo,
  waste, with_server,
}

with scenarios
with keys.Keys, keys.KeyChecks = scene.fake_keys()

test "a quiet kit's aging packs are held for an earlier kit, from when its stop is recorded" {
  with_server(() => {
    add_kits()
    expect start_plan() == 1
    shown = current()
    expect shown.int_at("plan.swaps.size") == 1 and shown.int_at("plan.swaps.0.packs_saved") == 3
    expect shown.json_at("plan.swaps.0.aging")
      == `{"from_stop":2,"to_stop":null,"expires":"2027-06-09","packs":3}`
    expect shown.json_at("plan.swaps.0.replacement")
      == `{"from_stop":0,"to_stop":2,"expires":"2029-08-17","packs":3}`
    expect shown.json_at("plan.swaps.0.held_for")
      == `{"kit_id":1,"kit":"Workshop","due":"2027-03-31"}`
    expect shown.int_at("plan.waste_before") == 3 and shown.int_at("plan.waste_after") == 0
    expect shown.json_at("plan.stops.0")
      == `{"number":1,"kit_id":1,"kit":"Workshop","leave":[],"take":[],"discard":[]}`
    expect shown.json_at("plan.stops.1.leave") == dressings([(900, 3)])
    expect shown.json_at("plan.stops.1.take") == dressings([(100, 3)])

    expect holds_listed() == [] and finish(1).status() == 204 and holds_listed() == []
    expect finish(2).status() == 204 and holds_listed() == [for_workshop(3)]
    expect admin().get("/bag").int_at("supplies.0.in_date") == 3
    expect status() == "finished" and waste() == 0

    expect admin().delete("/kits/1/uses/1").status() == 204 and status() == "finished"
    forecast = admin().get("/forecast")
    expect forecast.int_at("at_risk.size") == 1 and forecast.text_at("at_risk.0.kit") == "Workshop"
    expect forecast.json_at("at_risk.0.unused") == `[{"expires":"2027-06-09","packs":3}]`
  })
}

test "only the packs that would be used after the next round are carried over" {
  (aging, carried) = each((50, 2), (40, 1), (39, 0))
  with_server(() => {
    add_kits(aging)
    shown = preview()
    expect shown.int_at("waste_after") == 3 - carried
      and shown.int_at("swaps.size") == min(carried, 1)
    if carried > 0 { expect shown.int_at("swaps.0.aging.packs") == carried }
  })
}

test "nothing is carried over with the setting left out, or if the packs can go forward" {
  with_server(() => {
    add_kits()
    scene.set_round([workshop, lobby])
    expect preview().json_at("swaps") == "[]" and preview().int_at("waste_after") == 3
    expect preview().json_at("spares_wanted") == "[]"

    scene.set_round([lobby, workshop], carry_over: true)
    shown = preview()
    expect shown.int_at("swaps.size") == 1 and shown.json_at("swaps.0.held_for") == "null"
    expect shown.json_at("swaps.0.aging")
      == `{"from_stop":1,"to_stop":2,"expires":"2027-06-09","packs":3}`
  })
}

test "packs are only held for a kit that's on the regular round" {
  with_server(() => {
    add_kits()
    scene.set_round([lobby], carry_over: true)
    expect preview("?stop=1&stop=2").json_at("swaps") == "[]"
    scene.set_round([workshop], carry_over: true)
    expect preview("?stop=2").int_at("swaps.0.held_for.kit_id") == workshop
  })
}

const three_wanted: Str = `[{"supply_id":1,"supply":"dressing","packs":3}]`

test "spares fill the short kit first, and the replacements that are then lacking are wanted" {
  with_server(() => {
    add_kits(in_workshop: 3, spares: 0)
    _ = scene.add_supply("tape")
    first = preview()
    expect first.json_at("swaps") == "[]" and first.json_at("spares_wanted") == three_wanted
    expect first.json_at("purchases.0.kits")
      == `[{"kit_id":1,"kit":"Workshop","packs":3,"missing":0}]`

    scene.stock_bag(1, day(900), 3)
    second = preview()
    expect second.json_at("stops.0.leave") == dressings([(900, 3)])
      and second.json_at("swaps") == "[]"
    expect second.json_at("purchases") == "[]" and second.json_at("spares_wanted") == three_wanted

    scene.stock_bag(1, day(900), 1)
    expect preview().int_at("swaps.0.aging.packs") == 1
      and preview().int_at("spares_wanted.0.packs") == 2

    scene.stock_bag(1, day(900), 2)
    last = preview()
    expect last.int_at("swaps.0.aging.packs") == 3 and last.int_at("waste_after") == 0
    expect last.json_at("purchases") == "[]" and last.json_at("spares_wanted") == "[]"
  })
}

test "the spares that are wanted are fixed when a plan is made, and none are with the setting off" {
  with_server(() => {
    add_kits(spares: 0)
    expect start_plan() == 1
    scene.stock_bag(1, day(900), 1)
    scene.set_round([workshop, lobby], carry_over: false)
    expect current().json_at("plan.spares_wanted") == three_wanted
    expect preview().json_at("spares_wanted") == "[]"
  })
}

test "a carry-over counts what's already held, and joins it in the list" {
  with_server(() => {
    carry_the_lobbys_over()
    store = scene.add_kit("Store")
    scene.set_required(store, 1, 6)
    scene.stock_kit(store, 1, day(100), 6)
    scene.stock_bag(1, day(900), 6)
    scene.set_round([workshop, lobby, store], carry_over: true)

    expect start_plan("[3]") == 2
    shown = current()
    expect shown.int_at("plan.swaps.size") == 1 and shown.int_at("plan.swaps.0.aging.packs") == 4
    expect shown.int_at("plan.waste_before") == 6 and shown.int_at("plan.waste_after") == 2
    expect finish(1, id: 2).status() == 204 and holds_listed() == [for_workshop(7)] and waste() == 2

    scene.stock_bag(1, day(100), 2)
    expect holds_listed() == [for_workshop(7)]
    for (counted, held) in [(8, 7), (5, 5)] {
      expect admin().put("/bag", scene.lot_json(1, day(100), counted)).status() == 204
      expect holds_listed() == [for_workshop(held)]
    }
  })
}

test "the next round's plan delivers the held packs, and without one they're spares a day later" {
  is_started = each(false, true)
  with_server(() => {
    carry_the_lobbys_over()
    scene.skip_days(30)
    expect scene.use_packs(admin(), workshop, 1, 3).status() == 201
    expect holds_listed() == [for_workshop(3)] and waste() == 0

    shown = preview()
    expect shown.int_at("swaps.size") == 1
    expect shown.json_at("swaps.0.aging")
      == `{"from_stop":0,"to_stop":1,"expires":"2027-06-09","packs":3}`
    expect shown.int_at("waste_before") == 3 and shown.int_at("waste_after") == 0
    expect shown.json_at("purchases.0.kits")
      == `[{"kit_id":1,"kit":"Workshop","packs":2,"missing":0}]`
    expect holds_listed() == [for_workshop(3)]

    if is_started {
      expect start_plan() == 2 and holds_listed() == [] and status() == "open"
      expect finish(1, id: 2).status() == 204 and waste() == 0
    } else {
      scene.skip_days(1)
      expect holds_listed() == [] and waste() == 3
      expect admin().get("/forecast").json_at("at_risk.0.kit_id") == "null"
    }
  })
}

test "held packs don't fill another kit, until their own is retired" {
  with_server(() => {
    carry_the_lobbys_over()
    scene.set_required(scene.add_kit("Van"), 1, 2)
    expect start_plan("[3]") == 2
    shown = current()
    expect shown.json_at("plan.stops.0.leave") == "[]" and holds_listed() == [for_workshop(3)]
    expect shown.json_at("plan.purchases.0.kits")
      == `[{"kit_id":3,"kit":"Van","packs":2,"missing":2}]`

    expect admin().delete("/kits/1").status() == 204 and holds_listed() == [] and waste() == 3
    expect start_plan("[3]") == 3
    expect current().json_at("plan.stops.0.leave") == dressings([(100, 2)])
  })
}

test "once their hold has ended, packs fill a short kit before they go where they'd be used" {
  with_server(() => {
    carry_the_lobbys_over()
    expect waste() == 0
    scene.set_required(scene.add_kit("Van"), 1, 3)
    expect start_plan("[1,3]") == 2 and holds_listed() == []
    shown = current()
    expect shown.json_at("plan.stops.0")
      == `{"number":1,"kit_id":1,"kit":"Workshop","leave":[],"take":[],"discard":[]}`
    expect shown.json_at("plan.stops.1.leave") == dressings([(100, 3)])
    expect shown.json_at("plan.swaps") == "[]" and shown.json_at("plan.purchases") == "[]"
    expect shown.int_at("plan.waste_after") == 3
  })
}

test "a carry-over that has fallen through makes the plan stale, until its packs are taken" {
  (letdown, is_taken) = (each(Letdown.all), each(false, true))
  with_server(() => {
    add_kits()
    scene.set_round([workshop, lobby, scene.add_kit("Hall")], carry_over: true)
    expect start_plan() == 1 and finish(1).status() == 204
    if is_taken { expect finish(2).status() == 204 }
    let_down(letdown)
    if is_taken {
      expect status() == "open" and finish(3).status() == 204 and status() == "finished"
    } else {
      expect status() == "stale" and answer(finish(2)) == "409 plan_stale" and holds_listed() == []
    }
  })
}

test "the taker's stop is only refused for a carry-over if it gives the replacement" {
  (letdown, is_donor) = (each(Letdown.use_struck, Letdown.taken_off_round), each(false, true))
  with_server(() => {
    add_kits(in_workshop: if is_donor { 9 } else { 6 })
    expect preview().int_at("swaps.0.replacement.from_stop") == if is_donor { 1 } else { 0 }
    expect start_plan() == 1
    let_down(letdown)
    expect status() == "stale" and finish(1).status() == if is_donor { 409 } else { 204 }
  })
}

test "a plan keeps its carry-overs and their due day if the round's settings change" {
  every_days = each(30, 20)
  with_server(() => {
    add_kits()
    expect start_plan() == 1 and finish(1).status() == 204
    scene.set_round([workshop, lobby], carry_over: false, every_days)
    expect status() == "open" and finish(2).status() == 204
    expect holds_listed() == [for_workshop(3, due: 30)] and waste() == 0
  })
}

test "packs that a plan has held aren't left at a later stop in place of spares that have gone" {
  with_server(() => {
    add_kits(spares: 0)
    (store, van) = (scene.add_kit("Store"), scene.add_kit("Van"))
    scene.set_required(van, 1, 2)
    scene.stock_kit(store, 1, day(900), 3)
    scene.set_round([workshop, store, lobby], carry_over: true)
    scene.stock_bag(1, day(100), 2)
    expect start_plan("[3,2,4]") == 1
    shown = current()
    expect shown.json_at("plan.stops.1.take") == dressings([(100, 3)])
    expect shown.json_at("plan.stops.2.leave") == dressings([(100, 2)])

    expect admin().put("/bag", scene.lot_json(1, day(100), 0)).status() == 204
    expect status() == "stale" and finish(1).status() == 204 and finish(2).status() == 204
    expect status() == "stale"
      and answer(finish(3)) == "409 plan_stale"
      and holds_listed() == [for_workshop(3)]
  })
}

type Rival = same_stop | recount | taken_off_round | new_plan

test "what's held is in the bag and for a kit on the round, whatever is sent along with its stop" {
  (rival, delay) = (each(Rival.all), each(0s, 1s))
  with_server(() => {
    add_kits()
    expect start_plan() == 1 and finish(1).status() == 204
    statuses = tasks.map_index(2, at => {
      if at == 0 { return finish(2).status() }
      scenarios.wait(delay)
      match rival {
        :same_stop => return finish(2).status()
        :recount => expect admin().put("/bag", scene.lot_json(1, day(100), 1)).status() == 204
        :taken_off_round => scene.set_round([lobby], carry_over: true)
        :new_plan => expect start_plan() == 2
      }

      0
    })

    in_bag = admin().get("/bag").int_at("supplies.0.in_date")
    match rival {
      :same_stop => expect statuses.sorted() == [204, 409] and holds_listed() == [for_workshop(3)]
      :recount => expect [(1, [for_workshop(1)]), (4, [for_workshop(3)])].any(
        ((packs, held)) => packs == in_bag and holds_listed() == held
      )
      :taken_off_round | :new_plan => expect holds_listed() == [] and in_bag == 3
    }
  })
}

test "a stop is rolled back if it would hold packs that aren't in the bag" {
  sim.allow_panics(1)
  with_server(() => {
    add_kits()
    expect start_plan() == 1 and finish(1).status() == 204
    scene.miscount("hold", off_by: "'1'")

    expect finish(2).status() == 500 and holds_listed() == [] and status() == "open"
  })
}

test "an older database has nothing held, and its open plan can be walked" {
  old_rows: List<Sql> = [
    "insert into supply (name) values ('dressing')",
    "insert into kit (name, added_at) values ('Van', '2027-03-01'), ('Van', '2027-03-01')",
    "insert into round_stop values (0, 1), (1, 2)",
    "insert into lot values (1, 1, '2027-06-09', 3)",
    "insert into usage (kit_id, supply_id, packs, used_on, logged_by) values (2, 1, 3, '2027-03-01', 1)",
    """
      insert into plan (content) values ('\{
        "made_on": "2027-03-01", "next_round": "2027-03-31", "horizon": "2027-08-28",
        "waste_before": 3, "waste_after": 0, "purchases": [],
        "stops": [
          \{"number": 1, "kit_id": 1, "kit": "Van", "leave": [], "discard": [],
            "take": [\{"supply_id": 1, "supply": "dressing", "expires": "2027-06-09", "packs": 3}]},
          \{"number": 2, "kit_id": 2, "kit": "Van", "take": [], "discard": [],
            "leave": [\{"supply_id": 1, "supply": "dressing", "expires": "2027-06-09", "packs": 3}]}],
        "swaps": [\{"supply_id": 1, "supply": "dressing", "replacement": null, "packs_saved": 3,
          "aging": \{"from_stop": 1, "to_stop": 2, "expires": "2027-06-09", "packs": 3}}]}')
      """,
  ]
  steps = database.Migrations.steps[..12]
  test_db.run(server.main, steps, settings: ["TZ=UTC0"], inserts: old_rows, () => {
    expect admin().get("/round").json_at("carry_over") == "false" and holds_listed() == []
    expect status() == "open" and current().json_at("plan.swaps.0.held_for") == "null"
    expect current().json_at("plan.spares_wanted") == "[]"
    expect waste() == 3 and finish(1).status() == 204 and finish(2).status() == 204
    expect status() == "finished" and waste() == 0 and holds_listed() == []
    expect undo(2).status() == 204 and undo(1).status() == 204 and waste() == 3
  })
}
