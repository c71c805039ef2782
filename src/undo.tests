import keys
import sim
import sql
import tasks
import server/db { Schema }
import server/scenarios { Reply, TestClient }
import server/test_db
import ./database
import ./main as server
import ./scene {
  admin, answer, current, day, everything, finish, finish_up_to, in_bag, in_kit, progress, recount,
  undo, waste, with_server,
}

with scenarios
with keys.Keys, keys.KeyChecks = scene.fake_keys()

const lobby = 1
const workshop = 2
const van = 3

// Plan 1 swaps the Lobby's 3 of day 100 for fresh ones and discards its expired pack, leaves those
// 3 in the Workshop, and fills the Van.
fn start_round(workshop_keeper: scene.Person? = none) {
  _ = scene.add_supply("dressing")
  _ = (scene.add_kit("Lobby"), scene.add_kit("Workshop", workshop_keeper), scene.add_kit("Van"))
  for (kit, packs) in [(lobby, 3), (workshop, 3), (van, 2)] { scene.set_required(kit, 1, packs) }
  scene.set_round([lobby, workshop, van])
  scene.set_pace(workshop, 1, 3)
  for (kit, expires, packs) in [(lobby, 100, 3), (lobby, -5, 1), (workshop, 900, 6)] {
    scene.stock_kit(kit, 1, day(expires), packs)
  }

  scene.stock_bag(1, day(900), 5)
  expect scene.start_plan() == 1
}

const advice: Str = "Recount the kit and the bag, and start a new plan."

// Whether undoing the stop is refused in words that name the dressings of that day.
fn is_refused_for(number: Int, expires: Int) -> Bool {
  reply = undo(number)
  reply.status() == 409
    and reply.text_at("code") == "cannot_undo"
    and reply.text_at("error").contains("dressing (expiry {day(expires)})")
    and reply.text_at("error").ends_with(advice)
}

// ## The ticket's cases

test "a stop that's undone is as if it hadn't been recorded, and can be recorded again" {
  with_server(() => {
    start_round()
    before = everything()
    expect finish(1).status() == 204
    recorded_once = everything()

    expect undo(1).status() == 204 and progress() == "open 0 [1,2,3]"
    expect in_kit(lobby) == [(-5, 1), (100, 3)] and in_bag() == [(900, 5)]
    expect everything() == before

    expect finish(1).status() == 204
      and in_kit(lobby) == [(900, 3)]
      and in_bag() == [(100, 3), (900, 2)]
    expect everything() == recorded_once
  })
}

test "a finished plan can be undone a stop at a time, back to the first" {
  with_server(() => {
    start_round()
    before = everything()
    finish_up_to(3)
    expect progress() == "finished 3 []" and waste() == 0

    expect undo(3).status() == 204 and progress() == "open 2 [3]"
    expect in_kit(van) == []
      and in_bag() == [(900, 2)]
      and current().json_at("plan.purchases") == "[]"

    expect undo(2).status() == 204 and in_kit(workshop) == [(900, 6)]
    forecast = admin().get("/forecast")
    expect forecast.int_at("at_risk.size") == 1 and forecast.json_at("at_risk.0.kit_id") == "null"
    expect forecast.json_at("at_risk.0.unused") == `[{"expires":"2027-06-09","packs":3}]`

    expect undo(1).status() == 204 and everything() == before
  })
}

test "only the last recorded stop can be undone, and not by a keeper" {
  with_server(() => {
    (keeper, inspector) = (scene.add_person("ann", "keeper"), scene.add_person("ivy", "inspector"))
    expect undo(1).status() == 404
    start_round(keeper)
    finish_up_to(2)
    before = everything()
    expect answer(undo(1)) == "409 out_of_order" and answer(undo(3)) == "409 stop_not_done"
    expect undo(4).status() == 404
      and undo(0).status() == 404
      and undo(2, by: keeper.client).status() == 403
    expect everything() == before
    expect undo(2, by: inspector.client).status() == 204
      and answer(undo(2, by: inspector.client)) == "409 stop_not_done"
  })
}

test "a stale plan's stop can be undone, and a use that was struck stays struck" {
  with_server(() => {
    start_round()
    expect finish(1).status() == 204 and admin().delete("/kits/2/uses/1").status() == 204
    expect progress() == "stale 1 [2,3]"
      and undo(1).status() == 204
      and progress() == "stale 0 [1,2,3]"
    expect in_kit(lobby) == [(-5, 1), (100, 3)] and in_bag() == [(900, 5)]
    expect admin().get("/kits/2/uses").json_at("items") == "[]"
  })
}

test "a stop at a retired kit can't be undone" {
  with_server(() => {
    start_round()
    finish_up_to(3)
    expect admin().delete("/kits/3").status() == 204
    expect answer(undo(3)) == "409 cannot_undo" and in_bag() == [] and progress() == "finished 3 []"
  })
}

test "a finished plan can't be undone on another day, or once it's been replaced" {
  with_server(() => {
    start_round()
    finish_up_to(3)
    scene.skip_days(1)
    expect answer(undo(3)) == "409 plan_lapsed" and in_kit(van) == [(900, 2)]
    expect admin().post("/plans", "\{}").status() == 201 and undo(3).status() == 404
  })
}

// ## What has changed since the stop

test "the first refusal that applies is the answer" {
  with_server(() => {
    start_round()
    finish_up_to(2)
    for kit in 1..=3 { expect admin().delete("/kits/{kit}").status() == 204 }
    scene.skip_days(1)
    expect [4, 3, 1, 2].map(number => answer(undo(number)))
      == ["404", "409 stop_not_done", "409 out_of_order", "409 plan_lapsed"]
  })
}

test "the kit gets back as many expired packs as were discarded, whatever the list said" {
  packs = each(0, 4)
  with_server(() => {
    start_round()
    recount("/kits/1/stock", -5, packs)
    recount("/kits/1/stock", -6, 2)
    before = everything()
    expect finish(1).status() == 204 and in_kit(lobby) == [(-6, 2), (900, 3)]
    expect undo(1).status() == 204 and everything() == before

    recount("/kits/1/stock", -5, 2)
    expect finish(1).status() == 204
      and undo(1).status() == 204
      and in_kit(lobby) == [(-6, 2), (-5, 2), (100, 3)]
  })
}

test "packs that were used or added since the stop stay so, as do other dates' recounts" {
  with_server(() => {
    start_round()
    finish_up_to(2)
    expect admin().post("/kits/2/uses", scene.lot_json(1, day(900), 2)).status() == 201
    scene.stock_kit(workshop, 1, day(100), 1)
    recount("/kits/1/stock", 500, 1)
    scene.stock_kit(lobby, 1, day(100), 1)
    scene.stock_bag(1, day(900), 1)
    uses = admin().get("/kits/2/uses").body

    expect undo(2).status() == 204 and in_kit(workshop) == [(100, 1), (900, 4)]
    expect undo(1).status() == 204 and in_kit(lobby) == [(-5, 1), (100, 4), (500, 1)]
    expect in_bag() == [(900, 6)] and admin().get("/kits/2/uses").body == uses
  })
}

test "an undo that a use held up goes through once the pack has been added again" {
  with_server(() => {
    start_round()
    expect finish(1).status() == 204
    use_id = scene.use_packs(admin(), lobby, 1, 1).int_at("id")
    expect is_refused_for(1, 900) and admin().delete("/kits/1/uses/{use_id}").status() == 204
    scene.stock_kit(lobby, 1, day(900), 1)
    expect undo(1).status() == 204
      and in_kit(lobby) == [(-5, 1), (100, 3)]
      and in_bag() == [(900, 5)]
  })
}

test "a refusal gives a supply's name as it was typed, and says if the packs are undated" {
  (name, expires) = (each("dressing", `5" {packs} é\`), each<Str?>(none, "9999-12-31"))
  with_server(() => {
    _ = (scene.add_supply(name), scene.add_kit("Van"))
    scene.set_required(1, 1, 2)
    scene.set_round([1])
    scene.stock_bag(1, none, 2)
    expect admin().post("/plans", "\{}").status() == 201 and finish(1).status() == 204
    expect admin().put("/bag", scene.lot_json(1, expires, 0)).status() == 204
    expect undo(1).text_at("error")
      == "The packs of {name} (undated) have been recounted since the stop. {advice}"
  })
}

// An older release that's still running doesn't note its recounts.
fn recount_unnoted(path: Str, expires: Int, packs: Int) {
  recount(path, expires, packs)
  scene.run_sql("delete from recount")
}

type Loss = used | kit_recounted | bag_recounted

test "a stop isn't undone while any of its packs are gone" {
  loss = each(Loss.all)
  with_server(() => {
    start_round()
    expect finish(1).status() == 204
    match loss {
      :used => expect scene.use_packs(admin(), lobby, 1, 1).status() == 201
      :kit_recounted => recount_unnoted("/kits/1/stock", 900, 2)
      :bag_recounted => recount_unnoted("/bag", 100, 2)
    }

    before = everything()
    refused = undo(1)
    expect refused.status() == 409 and refused.text_at("code") == "cannot_undo"
    expect everything() == before
    expect refused.body.contains(
      if loss == :bag_recounted {
        "The bag can no longer spare all the packs of dressing (expiry {day(100)}) that the stop took. {advice}"
      } else {
        "The kit no longer has all the packs of dressing (expiry {day(900)}) that the stop left. {advice}"
      }
    )

    if loss == :bag_recounted {
      scene.stock_bag(1, day(100), 1)
    } else {
      scene.stock_kit(lobby, 1, day(900), 1)
    }

    expect undo(1).status() == 204
      and in_kit(lobby) == [(-5, 1), (100, 3)]
      and in_bag() == [(900, 5)]
  })
}

// Its packs may have been recounted since, and nothing would show that.
test "a stop that an older release recorded can only be undone if its lists are empty" {
  stops_done = each(1, 2, 3)
  old_rows: List<Sql> = [
    "insert into supply (name) values ('dressing')",
    "insert into kit (name) values ('Lobby'), ('Workshop'), ('Van')",
    "insert into lot values (2, 1, '2027-06-09', 3)",
    """
      insert into plan (stops_done, content) values (0, '\{
        "made_on": "2027-03-01", "next_round": "2027-03-31", "horizon": "2027-08-28",
        "waste_before": 0, "waste_after": 0, "purchases": [], "swaps": [],
        "stops": [
          \{"number": 1, "kit_id": 1, "kit": "Lobby", "leave": [], "take": [],
            "discard": [\{"supply_id": 1, "supply": "dressing", "expires": "2027-02-24", "packs": 1}]},
          \{"number": 2, "kit_id": 2, "kit": "Workshop", "take": [], "discard": [],
            "leave": [\{"supply_id": 1, "supply": "dressing", "expires": "2027-06-09", "packs": 3}]},
          \{"number": 3, "kit_id": 3, "kit": "Van", "leave": [], "take": [], "discard": []}]}')
      """,
  ]
  steps = database.Migrations.steps[..14]
  test_db.run(server.main, steps, settings: ["TZ=UTC0"], inserts: old_rows, () => {
    for number in 1..=stops_done { scene.run_sql("update plan set stops_done = {number}") }

    match stops_done {
      1 => expect is_refused_for(1, -5)
      2 => expect is_refused_for(2, 100)
      else => expect undo(3).status() == 204
    }

    expect current().int_at("stops_done") == min(stops_done, 2)
    expect in_kit(lobby) == [] and in_kit(workshop) == [(100, 3)] and in_bag() == []
  })
}

test "a kit gets all its dates back, even if it then has more than can be entered" {
  with_server(() => {
    start_round()
    expect finish(1).status() == 204
    for days in 201..230 { scene.stock_kit(lobby, 1, day(days), 1) }
    expect undo(1).status() == 204
      and admin().get("/kits/1/stock").int_at("supplies.0.lots.size") == 31
  })
}

// ## Recounts

test "a stop isn't undone once a date on its lists has been recounted, even to the same number" {
  (path, expires, packs) =
    each(("/kits/1/stock", 100, 3), ("/kits/1/stock", -5, 1), ("/bag", 900, 5), ("/bag", 900, 2))
  with_server(() => {
    start_round()
    expect finish(1).status() == 204
    recount(path, expires, packs)
    before = everything()
    expect is_refused_for(1, expires) and everything() == before
    expect current().int_at("stops_done") == 1
    if expires == 100 {
      expect in_kit(lobby) == [(100, 3), (900, 3)] and in_bag() == [(100, 3), (900, 2)]
    }
  })
}

test "an undo isn't held up by earlier recounts, those of other kits or dates, or added packs" {
  with_server(() => {
    start_round()
    recount("/kits/1/stock", 100, 3)
    expect finish(1).status() == 204
    recount("/kits/2/stock", 900, 5)
    recount("/kits/1/stock", 500, 2)
    scene.stock_bag(1, day(900), 1)
    expect undo(1).status() == 204
    expect in_kit(lobby) == [(-5, 1), (100, 3), (500, 2)] and in_bag() == [(900, 6)]
  })
}

test "a recount between two stops only keeps the first from being undone" {
  with_server(() => {
    start_round()
    expect finish(1).status() == 204
    recount("/bag", 100, 3)
    expect finish(2).status() == 204
      and undo(2).status() == 204
      and answer(undo(1)) == "409 cannot_undo"
  })
}

test "a recount only holds up a stop if it came after that was last recorded" {
  with_server(() => {
    start_round()
    expect finish(1).status() == 204 and undo(1).status() == 204
    recount("/kits/1/stock", 100, 3)
    expect finish(1).status() == 204 and undo(1).status() == 204

    expect admin().post("/plans", "\{}").status() == 201
    expect test_db.rows("select from recount union all select from recording").is_empty()
  })
}

test "a recount that's refused doesn't hold up an undo" {
  with_server(() => {
    start_round()
    expect finish(1).status() == 204
    for days in 201..230 { scene.stock_kit(lobby, 1, day(days), 1) }
    expect admin().put("/kits/1/stock", scene.lot_json(1, day(100), 3)).status() == 409
    expect undo(1).status() == 204
  })
}

// ## Recording a stop once the plan is stale

test "a stale or lapsed plan's stop is refused with the advice to recount if it was made" {
  (days, code) = each((0, "plan_stale"), (1, "plan_lapsed"))
  with_server(() => {
    start_round()
    expect admin().delete("/kits/2/uses/1").status() == 204
    scene.skip_days(days)
    refused = finish(1)
    expect refused.status() == 409 and refused.text_at("code") == code
    expect refused.text_at("error").ends_with(
      "If the stop was already made, recount the kit and the bag before you start a new plan."
    )
  })
}

test "a stale plan's stops are recorded if they add no waste" {
  with_server(() => {
    start_round()
    expect admin().delete("/kits/3").status() == 204
    expect progress() == "stale 0 [1,2]" and waste() == 3
    for (number, wasted) in [(1, 3), (2, 0)] {
      expect finish(number).status() == 204 and waste() == wasted
    }
  })
}

// ## Races and faults

type Rival = same_undo | next_stop | use | recount | kit_retired | new_plan

test "an undo happens whole and once, or not at all, whatever is sent along with it" {
  (rival, delays) = (each(Rival.all), each([0s, 0s], [0s, 1s], [1s, 0s]))
  with_server(() => {
    start_round()
    expect finish(1).status() == 204
    answers = tasks.map_index(2, at => {
      scenarios.wait(delays[at])
      if at == 0 { return answer(undo(1)) }
      match rival {
        :same_undo => answer(undo(1))
        :next_stop => "{finish(2).status()}"
        :use => "{scene.use_packs(admin(), lobby, 1, 1).status()}"
        :recount => "{admin().put("/kits/1/stock", scene.lot_json(1, day(100), 3)).status()}"
        :kit_retired => "{admin().delete("/kits/1").status()}"
        :new_plan => "{admin().post("/plans", "\{}").status()}"
      }
    })

    is_undone = answers[0] == "204"
    (outcome, in_lobby, spares): (Str, List<(Int, Int)>, List<(Int, Int)>) = match (
      rival,
      is_undone,
    ) {
      (:same_undo, true) => ("204, 409 stop_not_done", [(-5, 1), (100, 3)], [(900, 5)])
      (:same_undo, false) => ("409 stop_not_done, 204", [(-5, 1), (100, 3)], [(900, 5)])
      (:next_stop, true) => ("204, 409", [(-5, 1), (100, 3)], [(900, 5)])
      (:next_stop, false) => ("409 out_of_order, 204", [(900, 3)], [(900, 2)])
      (:use, true) => ("204, 201", [(-5, 1), (100, 2)], [(900, 5)])
      (:use, false) => ("409 cannot_undo, 201", [(900, 2)], [(100, 3), (900, 2)])
      (:recount, true) => ("204, 204", [(-5, 1), (100, 3)], [(900, 5)])
      (:recount, false) => ("409 cannot_undo, 204", [(100, 3), (900, 3)], [(100, 3), (900, 2)])
      (:kit_retired, true) => ("204, 204", [], [(900, 5)])
      (:kit_retired, false) => ("409 cannot_undo, 204", [], [(100, 3), (900, 2)])
      (:new_plan, true) => ("204, 201", [(-5, 1), (100, 3)], [(900, 5)])
      (:new_plan, false) => ("404, 201", [(900, 3)], [(100, 3), (900, 2)])
    }

    expect answers.join(", ") == outcome and in_bag() == spares
    if rival != :kit_retired { expect in_kit(lobby) == in_lobby }
  })
}

test "a recount that's sent along with a stop only holds up its undo if it came second" {
  delays = each([0s, 0s], [0s, 1s], [1s, 0s])
  with_server(() => {
    start_round()
    _ = tasks.map_index(2, at => {
      scenarios.wait(delays[at])
      if at == 0 { expect finish(1).status() == 204 } else { recount("/kits/1/stock", 100, 3) }
    })

    came_second = in_kit(lobby).has((100, 3))
    expect answer(undo(1)) == if came_second { "409 cannot_undo" } else { "204" }
    expect in_kit(lobby).has((100, 3))
  })
}

test "a stop is undone once, even if a reply is lost" {
  set_time_limit(5m)
  with_server(() => {
    start_round()
    expect finish(1).status() == 204
    before = everything()
    expect finish(2).status() == 204
    _ = simulate(only: [:lost_reply], () => undo(2))
    _ = undo(2)
    expect everything() == before
  })
}

test "an undo is rolled back if the rows that it saves don't add up" {
  sim.allow_panics(1)
  with_server(() => {
    start_round()
    expect finish(1).status() == 204
    before = everything()
    scene.miscount("lot", off_by: "'1'")

    expect undo(1).status() == 500 and everything() == before
  })
}
