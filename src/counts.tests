import keys
import server/db
import server/scenarios { kill, start, wait }
import server/test_db
import ./scene { add_person, admin, day, lot_json, with_server }

with scenarios
with keys.Keys, keys.KeyChecks = scene.fake_keys()

test "packs stop counting when their expiry date ends in the local time zone" {
  // Midnight comes there at 05:00 UTC, 20 hours into the scene.
  scene.with_server_in("EST5", () => {
    (kit, dressing) = (scene.add_kit("Lobby"), scene.add_supply("dressing"))
    scene.set_required(kit, dressing, 4)
    scene.stock_kit(kit, dressing, "2027-03-01", 3)
    scene.stock_kit(kit, dressing, none, 1)

    kill()
    wait(19h)
    start([])
    expect admin().get("/kits/1/stock").int_at("supplies.0.missing") == 0

    wait(1h)
    shown = admin().get("/kits/1/stock")
    expect shown.int_at("supplies.0.in_date") == 1 and shown.int_at("supplies.0.missing") == 3
    expect shown.json_at("supplies.0.lots")
      == `[{"expires":"2027-03-01","packs":3,"is_expired":true},`
        + `{"expires":null,"packs":1,"is_expired":false}]`
  })
}

test "packs are added and recounted, and the bag is kept apart from the kits" {
  with_server(() => {
    (_, dressing) = (scene.add_kit("Lobby"), scene.add_supply("dressing"))
    for path in ["/kits/1/stock", "/bag"] {
      for _ in 0..2 { _ = admin().post(path, lot_json(dressing, "2028-01-31", 3)) }
      expect admin().get(path).int_at("supplies.0.in_date") == 6
      expect admin().put(path, lot_json(dressing, "2028-01-31", 2)).status() == 204
      expect admin().get(path).int_at("supplies.0.in_date") == 2

      expect admin().post(path, `{"supply_id":1,"packs":1}`).status() == 400
      expect admin().post(path, lot_json(dressing, "2028-02-30", 1)).status() == 400
      expect admin().post(path, lot_json(dressing, none, -1)).status() == 400
      expect admin().post(path, lot_json(9, none, 1)).status() == 400
    }

    expect admin().put("/bag", lot_json(dressing, "2028-01-31", 0)).status() == 204
    expect admin().get("/bag").body == `{"supplies":[],"held":[]}`
    expect admin().get("/kits/1/stock").int_at("supplies.0.in_date") == 2
  })
}

test "a keeper changes only their own kit, and an inspector any kit and the bag" {
  with_server(() => {
    (ann, ivy) = (add_person("ann", "keeper"), add_person("ivy", "inspector"))
    _ = (scene.add_kit("Ann's", ann), scene.add_kit("Bo's", add_person("bo", "keeper")))
    _ = scene.add_kit("Nobody's")
    lot = lot_json(scene.add_supply("dressing"), none, 1)
    for path in ["/kits/1/stock", "/kits/2/stock", "/kits/3/stock", "/bag"] {
      expected = if path == "/kits/1/stock" { 204 } else { 403 }
      expect ann.client.post(path, lot).status() == expected
      expect ann.client.put(path, lot).status() == expected
      expect ivy.client.put(path, lot).status() == 204
    }

    expect ivy.client.put("/kits/0/stock", lot).status() == 404
  })
}

test "a supply has a quota of dates, and the calendar's ends are no trouble" {
  with_server(() => {
    dressing = scene.add_supply("dressing")
    expect admin().post("/bag", lot_json(dressing, "0000-01-01", 1)).status() == 400
    for date in ["0001-01-01", "9999-12-30"] { scene.stock_bag(dressing, date, 100_000) }
    for year in 1..limits.max_dates { scene.stock_bag(dressing, "{2030 + year}-01-01", 1) }
    expect admin().post("/bag", lot_json(dressing, "2030-06-01", 1)).status() == 409
    expect admin().put("/bag", lot_json(dressing, "0001-01-01", 5)).status() == 204
    expect admin().get("/plans/preview").status() == 200
  })
}

// ## The bag's dates

// The status, or the code of a 409.
fn enter_one(path: Str, expires: Str?, is_recount: Bool = false) -> Text {
  lot = lot_json(1, expires, 1)
  reply = if is_recount { admin().put(path, lot) } else { admin().post(path, lot) }
  if reply.status() == 409 { reply.text_at("code") } else { "{reply.status()}" }
}

test "purchases can be entered after a round that holds packs of 30 dates" {
  with_server(() => {
    (dressing, workshop) = (scene.add_supply("dressing"), scene.add_kit("Workshop"))
    scene.set_required(workshop, dressing, 3)
    scene.set_pace(workshop, dressing, 15)
    scene.stock_kit(workshop, dressing, day(900), 18)
    var stops: List<Int> = [workshop]
    for days in 100..130 {
      quiet = scene.add_kit("Room {days}")
      scene.set_required(quiet, dressing, 1)
      scene.stock_kit(quiet, dressing, day(days), 1)
      stops.push(quiet)
    }

    scene.set_round(stops, carry_over: true)
    scene.stock_bag(dressing, day(900), 30)
    expect admin().post("/plans", "\{}").status() == 201
    scene.finish_up_to(stops.size)
    held = scene.holds_listed()
    expect held.size == 30
    expect admin().post("/bag", lot_json(dressing, day(950), 5)).status() == 204
    expect scene.holds_listed() == held
  })
}

test "expired dates in the bag only keep out another expired one" {
  with_server(() => {
    dressing = scene.add_supply("dressing")
    for days in 1..=30 { scene.stock_bag(dressing, day(-days), 1) }
    expect enter_one("/bag", day(-31)) == "too_many_dates"
    for days in 901..=930 { expect enter_one("/bag", day(days)) == "204" }
    expect enter_one("/bag", day(931)) == "too_many_dates" and enter_one("/bag", day(930)) == "204"
  })
}

// A date of each kind has 2 packs, of which `held` are due on the day `due`.
table Kind    | first_day: Int | held: Int | due: Int | has_spares: Bool {
  expired     | -100           | 0         | 0        | false
  wholly_held | 100            | 2         | 0        | false
  partly_held | 200            | 1         | 0        | true
  once_held   | 300            | 2         | -1       | true
}

// Puts these dates in the bag and in kit 1. What's held is for kit 2.
fn add_dates(kind: Kind, count: Int) {
  with db.Pool = db.new_pool(), db.Db = test_db.of_scene() {
    _ = db.execute("""
      with dates as (
        select date '2027-03-01' + {kind.first_day}::int + n as expires
        from generate_series(0, {count}::int - 1) n),
      lots as (
        insert into lot select kit, 1, expires, 2 from dates, (values (null), (1)) kits (kit))
      insert into hold (kit_id, supply_id, expires, due, packs)
      select 2, 1, expires, date '2027-03-01' + {kind.due}::int, {kind.held}::int from dates
      where {kind.held}::int > 0
      """)
  }
}

fn answer_with(dates: Int) -> Str {
  if dates < 30 { "204" } else { "too_many_dates" }
}

type DateCount = Int where 0 <= it <= 16

test "a date is only refused if it's new, and 30 others count against it" (
  counts: [DateCount; 4],
  is_recount: Bool,
) {
  set_time_limit(2m)
  with_server(() => {
    _ = (scene.add_supply("dressing"), scene.add_kit("Lobby"), scene.add_kit("Workshop"))
    scene.stock_bag(scene.add_supply("tape"), day(900), 1)
    for at, kind in Kind.all { add_dates(kind, counts[at]) }
    at_first = Kind.all.sum(kind => Int(counts[Int(kind)]))
    with_spares = Kind.all.sum(kind => if kind.has_spares { Int(counts[Int(kind)]) } else { 0 })

    // Packs that expire today are in date, and so are undated ones.
    var new_dates: List<Text?> = [day(0), none]
    for days in 900..929 { new_dates.push(day(days)) }
    for added, expires in new_dates {
      expect enter_one("/bag", expires, is_recount) == answer_with(with_spares + added)
      expect enter_one("/kits/1/stock", expires, is_recount) == answer_with(at_first + added)
    }

    for path in ["/bag", "/kits/1/stock"] {
      expect enter_one(path, day(-1), is_recount) == "too_many_dates"
      expect admin().put(path, lot_json(1, day(999), 0)).status() == 204
      for at, kind in Kind.all {
        if counts[at] > 0 {
          expect enter_one(path, day(kind.first_day), is_recount) == "204"
        }
      }
    }
  })
}
