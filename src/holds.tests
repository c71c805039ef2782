import keys
import server/db
import server/scenarios
import server/test_db
import ./scene { admin, day, holds_listed, skip_days, with_server }

with scenarios
with keys.Keys, keys.KeyChecks = scene.fake_keys()

// Both kits are on the round and use a dressing every 10 days. The bag has 9 dressings of day 100,
// of which 7 are held, and 1 of day 90 and 1 tape, which are held too.
fn add_holds() {
  scene.set_round([scene.add_kit("Workshop"), scene.add_kit("Garage")])
  _ = (scene.add_supply("dressing"), scene.add_supply("tape"))
  for kit in 1..=2 { scene.set_pace(kit, 1, 3) }
  for (supply, expires, packs) in [(1, 100, 9), (1, 90, 1), (2, 100, 1)] {
    scene.stock_bag(supply, day(expires), packs)
  }

  with db.Pool = db.new_pool(), db.Db = test_db.of_scene() {
    _ = db.execute("""
      insert into hold (kit_id, supply_id, expires, due, packs)
      select kit, supply, date '2027-03-01' + expires, date '2027-03-01' + due, packs
      from (values (1, 1, 100, 31, 2), (2, 1, 100, 30, 2), (1, 2, 100, 30, 1), (1, 1, 100, 30, 3), (1, 1, 90, 30, 1))
        as given (kit, supply, expires, due, packs)
      """)
  }
}

fn packs_held() -> List<Int> { holds_listed().map(hold => hold.packs) }

// Each line of the forecast, as in "Workshop 3 tape".
fn unused() -> List<Text> {
  forecast = admin().get("/forecast")
  List.filled_by(forecast.int_at("at_risk.size"), at => {
    line = "at_risk.{at}"
    place = if forecast.json_at("{line}.kit") == "null" {
      "bag"
    } else {
      forecast.text_at("{line}.kit")
    }

    packs = List.filled_by(
      forecast.int_at("{line}.unused.size"),
      lot => forecast.int_at("{line}.unused.{lot}.packs"),
    )
    "{place} {packs.sum()} {forecast.text_at("{line}.supply")}"
  })
}

test "the bag counts held packs as usual, and lists them by due day, kit, supply and expiry" {
  with_server(() => {
    add_holds()
    bag = scene.add_person("ann", "keeper").client.get("/bag")
    expect bag.int_at("supplies.0.in_date") == 10 and packs_held() == [1, 3, 1, 2, 2]
    expect bag.json_at("held.3")
      == `{"kit_id":2,"kit":"Garage","supply_id":1,"expires":"2027-06-09","due":"2027-03-31","packs":2}`
    expect admin().get("/kits/1/stock").body == `{"supplies":[]}`
  })
}

test "held packs that go unused are their kit's waste, and not the bag's" {
  with_server(() => {
    add_holds()
    expect unused() == ["bag 2 dressing", "Workshop 1 tape"]
    expect admin().delete("/kits/2/uses/2").status() == 204
    expect unused() == ["bag 2 dressing", "Workshop 1 tape", "Garage 2 dressing"]
  })
}

test "a recount removes that date's spares first, and then held packs from the end of the list" {
  with_server(() => {
    add_holds()
    recounts: List<(Int, List<Int>)> = [
      (7, [1, 3, 1, 2, 2]),
      (6, [1, 3, 1, 2, 1]),
      (4, [1, 3, 1, 1]),
      (9, [1, 3, 1, 1]),
      (0, [1, 1]),
    ]
    for (packs, left) in recounts {
      expect admin().put("/bag", scene.lot_json(1, day(100), packs)).status() == 204
      expect packs_held() == left
    }
  })
}

test "a hold ends for good when its kit is retired or taken off the round" {
  is_retired = each(false, true)
  with_server(() => {
    add_holds()
    scene.set_round([2, 1])
    expect packs_held() == [1, 3, 1, 2, 2]
    if is_retired {
      expect admin().delete("/kits/1").status() == 204
    } else {
      scene.set_round([2])
      scene.set_round([1, 2])
    }

    expect packs_held() == [2] and unused() == ["bag 8 dressing", "bag 1 tape"]
    scene.set_round([])
    expect packs_held() == [] and admin().get("/bag").int_at("supplies.0.in_date") == 10
  })
}

test "a hold lasts through its due day, and its packs are then the first that a recount removes" {
  with_server(() => {
    add_holds()
    skip_days(30)
    expect packs_held() == [1, 3, 1, 2, 2]
    skip_days(1)
    expect packs_held() == [2] and unused() == ["bag 8 dressing", "bag 1 tape"]
    expect admin().put("/bag", scene.lot_json(1, day(100), 2)).status() == 204
    expect packs_held() == [2]
  })
}

test "a plan hands out what's held for the kits that it visits, and only starting it ends that" {
  with_server(() => {
    add_holds()
    scene.set_required(2, 1, 9)
    shown = admin().get("/plans/preview?stop=2")
    expect shown.int_at("waste_before") == 5 and shown.int_at("stops.0.leave.size") == 1
    expect shown.int_at("stops.0.leave.0.packs") == 4 and shown.int_at("purchases.0.packs") == 8
    expect packs_held() == [1, 3, 1, 2, 2]

    expect admin().post("/plans", `{"stops":[2]}`).status() == 201 and packs_held() == [1, 3, 1, 2]
    expect scene.finish(1).status() == 204
    expect admin().get("/bag").int_at("supplies.0.in_date") == 6 and packs_held() == [1, 3, 1, 2]
  })
}

test "held packs aren't left in place of spares that have gone" {
  with_server(() => {
    add_holds()
    scene.set_required(2, 1, 9)
    expect admin().post("/plans", `{"stops":[2]}`).status() == 201
    expect admin().put("/bag", scene.lot_json(1, day(100), 8)).status() == 204
    expect admin().get("/plans/current").text_at("status") == "stale"
    expect scene.finish(1).status() == 409
  })
}

test "held packs never lower a purchase, even if they're due before the next round" {
  with_server(() => {
    add_holds()
    scene.set_required(1, 1, 2)
    _ = admin().put("/round", `{"stops":[1,2],"every_days":60,"horizon_days":180}`)
    expect admin().get("/plans/preview?stop=2").json_at("purchases.0.kits")
      == `[{"kit_id":1,"kit":"Workshop","packs":8,"missing":2}]`
  })
}
