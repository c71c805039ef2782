import keys
import sim
import sql
import tasks
import server/db { Schema }
import server/scenarios { TestClient }
import server/test_db
import ./carrying_round { for_workshop }
import ./database
import ./forward_round { lobby, start_round, van, workshop }
import ./main as server
import ./scene {
  ListedHold, admin, answer, current, day, everything, finish, finish_up_to, holds_listed, in_bag,
  in_kit, progress, recount, recount_advice, start_plan, status, undo, undo_is_refused_for, waste,
  with_server,
}

with scenarios
with keys.Keys, keys.KeyChecks = scene.fake_keys()

// ## Which stops can be undone

test "a stop that's undone is as if it hadn't been recorded, and can be recorded again" {
  with_server(() => {
    start_round()
    before = everything()
    expect finish(1).status() == 204
    recorded_once = everything()

    expect undo(1).status() == 204 and progress() == "open 0 [1,2,3]"
    expect in_kit(lobby) == [(-5, 1), (100, 3)] and in_bag() == [(900, 5)]
    expect everything() == before

    expect finish(1).status() == 204
      and in_kit(lobby) == [(900, 3)]
      and in_bag() == [(100, 3), (900, 2)]
    expect everything() == recorded_once
  })
}

test "a finished plan can be undone a stop at a time, back to the first" {
  with_server(() => {
    start_round()
    before = everything()
    finish_up_to(3)
    expect progress() == "finished 3 []" and waste() == 0

    expect undo(3).status() == 204 and progress() == "open 2 [3]"
    expect in_kit(van) == []
      and in_bag() == [(900, 2)]
      and current().json_at("plan.purchases") == "[]"

    expect undo(2).status() == 204 and in_kit(workshop) == [(900, 6)]
    forecast = admin().get("/forecast")
    expect forecast.int_at("at_risk.size") == 1 and forecast.json_at("at_risk.0.kit_id") == "null"
    expect forecast.json_at("at_risk.0.unused") == `[{"expires":"2027-06-09","packs":3}]`

    expect undo(1).status() == 204 and everything() == before
  })
}

test "only the last recorded stop can be undone, and not by a keeper" {
  with_server(() => {
    (keeper, inspector) = (scene.add_person("ann", "keeper"), scene.add_person("ivy", "inspector"))
    expect undo(1).status() == 404
    start_round(keeper)
    finish_up_to(2)
    before = everything()
    expect answer(undo(1)) == "409 out_of_order" and answer(undo(3)) == "409 stop_not_done"
    expect undo(4).status() == 404
      and undo(0).status() == 404
      and undo(2, by: keeper.client).status() == 403
    expect everything() == before
    expect undo(2, by: inspector.client).status() == 204
      and answer(undo(2, by: inspector.client)) == "409 stop_not_done"
  })
}

test "a stale plan's stop can be undone, and a use that was struck stays struck" {
  with_server(() => {
    start_round()
    expect finish(1).status() == 204 and admin().delete("/kits/2/uses/1").status() == 204
    expect progress() == "stale 1 [2,3]"
      and undo(1).status() == 204
      and progress() == "stale 0 [1,2,3]"
    expect in_kit(lobby) == [(-5, 1), (100, 3)] and in_bag() == [(900, 5)]
    expect admin().get("/kits/2/uses").json_at("items") == "[]"
  })
}

test "a stop at a retired kit can't be undone" {
  with_server(() => {
    start_round()
    finish_up_to(3)
    expect admin().delete("/kits/3").status() == 204
    expect answer(undo(3)) == "409 cannot_undo" and in_bag() == [] and progress() == "finished 3 []"
  })
}

test "a finished plan can't be undone on another day, or once it's been replaced" {
  with_server(() => {
    start_round()
    finish_up_to(3)
    scene.skip_days(1)
    expect answer(undo(3)) == "409 plan_lapsed" and in_kit(van) == [(900, 2)]
    expect admin().post("/plans", "\{}").status() == 201 and undo(3).status() == 404
  })
}

// ## What has changed since the stop

test "the first refusal that applies is the answer" {
  with_server(() => {
    start_round()
    finish_up_to(2)
    for kit in 1..=3 { expect admin().delete("/kits/{kit}").status() == 204 }
    scene.skip_days(1)
    expect [4, 3, 1, 2].map(number => answer(undo(number)))
      == ["404", "409 stop_not_done", "409 out_of_order", "409 plan_lapsed"]
  })
}

test "the kit gets back as many expired packs as were discarded, whatever the list said" {
  packs = each(0, 4)
  with_server(() => {
    start_round()
    recount("/kits/1/stock", -5, packs)
    recount("/kits/1/stock", -6, 2)
    before = everything()
    expect finish(1).status() == 204 and in_kit(lobby) == [(-6, 2), (900, 3)]
    expect undo(1).status() == 204 and everything() == before

    recount("/kits/1/stock", -5, 2)
    expect finish(1).status() == 204
      and undo(1).status() == 204
      and in_kit(lobby) == [(-6, 2), (-5, 2), (100, 3)]
  })
}

test "packs that were used or added since the stop stay so, as do other dates' recounts" {
  with_server(() => {
    start_round()
    finish_up_to(2)
    expect admin().post("/kits/2/uses", scene.lot_json(1, day(900), 2)).status() == 201
    scene.stock_kit(workshop, 1, day(100), 1)
    recount("/kits/1/stock", 500, 1)
    scene.stock_kit(lobby, 1, day(100), 1)
    scene.stock_bag(1, day(900), 1)
    uses = admin().get("/kits/2/uses").body

    expect undo(2).status() == 204 and in_kit(workshop) == [(100, 1), (900, 4)]
    expect undo(1).status() == 204 and in_kit(lobby) == [(-5, 1), (100, 4), (500, 1)]
    expect in_bag() == [(900, 6)] and admin().get("/kits/2/uses").body == uses
  })
}

test "an undo that a use held up goes through once the pack has been added again" {
  with_server(() => {
    start_round()
    expect finish(1).status() == 204
    use_id = scene.use_packs(admin(), lobby, 1, 1).int_at("id")
    expect undo_is_refused_for(1, 900) and admin().delete("/kits/1/uses/{use_id}").status() == 204
    scene.stock_kit(lobby, 1, day(900), 1)
    expect undo(1).status() == 204
      and in_kit(lobby) == [(-5, 1), (100, 3)]
      and in_bag() == [(900, 5)]
  })
}

// An older release that's still running doesn't note its recounts.
fn recount_unnoted(path: Str, expires: Int, packs: Int) {
  recount(path, expires, packs)
  scene.run_sql("delete from recount")
}

type Loss = used | kit_recounted | bag_recounted

test "a stop isn't undone while any of its packs are gone" {
  loss = each(Loss.all)
  with_server(() => {
    start_round()
    expect finish(1).status() == 204
    match loss {
      :used => expect scene.use_packs(admin(), lobby, 1, 1).status() == 201
      :kit_recounted => recount_unnoted("/kits/1/stock", 900, 2)
      :bag_recounted => recount_unnoted("/bag", 100, 2)
    }

    before = everything()
    refused = undo(1)
    expect refused.status() == 409 and refused.text_at("code") == "cannot_undo"
    expect everything() == before
    expect refused.body.contains(
      if loss == :bag_recounted {
        "The bag can no longer spare all the packs of dressing (expiry {day(100)}) that the stop took. {recount_advice}"
      } else {
        "The kit no longer has all the packs of dressing (expiry {day(900)}) that the stop left. {recount_advice}"
      }
    )

    if loss == :bag_recounted {
      scene.stock_bag(1, day(100), 1)
    } else {
      scene.stock_kit(lobby, 1, day(900), 1)
    }

    expect undo(1).status() == 204
      and in_kit(lobby) == [(-5, 1), (100, 3)]
      and in_bag() == [(900, 5)]
  })
}

// Its packs may have been recounted since, and nothing would show that.
test "a stop that an older release recorded can only be undone if its lists are empty" {
  stops_done = each(1, 2, 3)
  old_rows: List<Sql> = [
    "insert into supply (name) values ('dressing')",
    "insert into kit (name) values ('Lobby'), ('Workshop'), ('Van')",
    "insert into lot values (2, 1, '2027-06-09', 3)",
    """
      insert into plan (stops_done, content) values (0, '\{
        "made_on": "2027-03-01", "next_round": "2027-03-31", "horizon": "2027-08-28",
        "waste_before": 0, "waste_after": 0, "purchases": [], "swaps": [],
        "stops": [
          \{"number": 1, "kit_id": 1, "kit": "Lobby", "leave": [], "take": [],
            "discard": [\{"supply_id": 1, "supply": "dressing", "expires": "2027-02-24", "packs": 1}]},
          \{"number": 2, "kit_id": 2, "kit": "Workshop", "take": [], "discard": [],
            "leave": [\{"supply_id": 1, "supply": "dressing", "expires": "2027-06-09", "packs": 3}]},
          \{"number": 3, "kit_id": 3, "kit": "Van", "leave": [], "take": [], "discard": []}]}')
      """,
  ]
  steps = database.Migrations.steps[..14]
  test_db.run(server.main, steps, settings: ["TZ=UTC0"], inserts: old_rows, () => {
    for number in 1..=stops_done { scene.run_sql("update plan set stops_done = {number}") }

    match stops_done {
      1 => expect undo_is_refused_for(1, -5)
      2 => expect undo_is_refused_for(2, 100)
      else => expect undo(3).status() == 204
    }

    expect current().int_at("stops_done") == min(stops_done, 2)
    expect in_kit(lobby) == [] and in_kit(workshop) == [(100, 3)] and in_bag() == []
  })
}

test "a kit gets all its dates back, even if it then has more than can be entered" {
  with_server(() => {
    start_round()
    expect finish(1).status() == 204
    for days in 201..230 { scene.stock_kit(lobby, 1, day(days), 1) }
    expect undo(1).status() == 204
      and admin().get("/kits/1/stock").int_at("supplies.0.lots.size") == 31
  })
}

// ## Stops that began a hold

// The Workshop has 3 held for it, and plan 2's only stop is to carry more over from the Store (kit
// 3). That's 4 for the Workshop, or else 6 for a busier Garage (kit 4).
fn start_second_carry_over(has_garage: Bool = false) {
  carrying_round.carry_the_lobbys_over()
  store = scene.add_kit("Store")
  scene.set_required(store, 1, 6)
  scene.stock_kit(store, 1, day(100), 6)
  scene.stock_bag(1, day(900), 6)
  var stops: List<Int> = [carrying_round.workshop, carrying_round.lobby, store]
  if has_garage {
    stops.push(scene.add_kit("Garage"))
    scene.set_pace(4, 1, 9)
  }

  scene.set_round(stops, carry_over: true)
  expect start_plan("[3]") == 2
}

fn for_garage(packs: Int) -> ListedHold { ListedHold { ..for_workshop(packs), kit_id: 4 } }

test "undoing a stop ends the hold that it began, and recording it again holds the packs once" {
  with_server(() => {
    carrying_round.add_kits()
    expect start_plan() == 1 and finish(1).status() == 204
    before = everything()
    expect finish(2).status() == 204
    recorded_once = everything()
    expect undo(2).status() == 204 and holds_listed() == [] and everything() == before
    expect finish(2).status() == 204 and everything() == recorded_once
  })
}

test "undoing a stop keeps what earlier ones held, even in a hold that it added to" {
  has_garage = each(false, true)
  with_server(() => {
    start_second_carry_over(has_garage)
    before = everything()
    expect finish(1, id: 2).status() == 204
    expect holds_listed()
      == if has_garage { [for_workshop(3), for_garage(6)] } else { [for_workshop(7)] }
    expect undo(1, id: 2).status() == 204
      and holds_listed() == [for_workshop(3)]
      and everything() == before
  })
}

test "undoing a stop that holds nothing leaves an earlier stop's hold alone" {
  with_server(() => {
    carrying_round.add_kits()
    scene.set_round(
      [carrying_round.workshop, carrying_round.lobby, scene.add_kit("Hall")],
      carry_over: true,
    )
    expect start_plan() == 1
    for number in 1..=3 { expect finish(number).status() == 204 }
    expect undo(3).status() == 204 and holds_listed() == [for_workshop(3)]
  })
}

test "a stop can be undone once its carry-over has fallen through, and the plan is then stale" {
  letdown = each(carrying_round.Letdown.all)
  with_server(() => {
    carrying_round.carry_the_lobbys_over()
    carrying_round.let_down(letdown)
    expect undo(2).status() == 204 and holds_listed() == [] and status() == "stale"
    expect admin().get("/kits/2/stock").json_at("supplies.0.lots")
      == `[{"expires":"2027-06-09","packs":3,"is_expired":false}]`
  })
}

test "an undo leaves a hold as a recount has left it" {
  counted = each(7, 5, 4, 3)
  with_server(() => {
    start_second_carry_over()
    expect finish(1, id: 2).status() == 204
    recount("/bag", 100, counted)
    expect undo(1, id: 2).text_at("code") == "cannot_undo"
    expect holds_listed() == [for_workshop(counted)]
  })
}

test "an undo doesn't take packs that another stop held" {
  with_server(() => {
    start_second_carry_over(has_garage: true)
    expect finish(1, id: 2).status() == 204
    recount_unnoted("/bag", 100, 8)
    before = everything()
    expect undo(1, id: 2).text_at("code") == "cannot_undo" and everything() == before
    expect holds_listed() == [for_workshop(3), for_garage(5)]

    scene.stock_bag(1, day(100), 1)
    expect undo(1, id: 2).status() == 204 and holds_listed() == [for_workshop(3)]
  })
}

test "undoing a plan's first stop doesn't bring back the holds that starting the plan ended" {
  with_server(() => {
    carrying_round.carry_the_lobbys_over()
    expect start_plan() == 2
    before = everything()
    expect finish(1, id: 2).status() == 204 and undo(1, id: 2).status() == 204
    expect holds_listed() == [] and everything() == before
  })
}

test "an undo that's refused for its second supply changes nothing of the first, or of the holds" {
  with_server(() => {
    carrying_round.add_kits()
    (busy, quiet, tape) = (carrying_round.workshop, carrying_round.lobby, scene.add_supply("tape"))
    required = `{"required":[{"supply_id":1,"packs":3},{"supply_id":2,"packs":3}]}`
    for kit in [busy, quiet] {
      expect admin().put("/kits/{kit}/required", required).status() == 204
    }

    scene.set_pace(busy, tape, 3)
    scene.stock_kit(busy, tape, day(900), 6)
    scene.stock_kit(quiet, tape, day(100), 3)
    scene.stock_bag(tape, day(900), 3)
    finish_up_to(2, start_plan())
    both = [for_workshop(3), ListedHold { ..for_workshop(3), supply_id: tape }]
    expect holds_listed() == both and scene.use_packs(admin(), quiet, tape, 1).status() == 201

    refused = undo(2)
    expect answer(refused) == "409 cannot_undo"
    expect refused.text_at("error")
      == "The kit no longer has all the packs of tape (expiry {day(900)}) that the stop left. {recount_advice}"
    expect holds_listed() == both and in_kit(quiet) == [(900, 3)] and progress() == "finished 2 []"

    scene.stock_kit(quiet, tape, day(900), 1)
    expect undo(2).status() == 204 and holds_listed() == []
    for place in 0..2 {
      expect in_kit(quiet, place) == [(100, 3)] and in_bag(place) == [(900, 3)]
    }
  })
}

// ## Retries, races and faults

fn with_key(key: Str) -> TestClient { admin().with_header("idempotency-key", key) }

test "a stop that was undone is only recorded again under a new idempotency key" {
  with_server(() => {
    carrying_round.add_kits()
    scene.set_round([carrying_round.lobby, carrying_round.workshop])
    expect start_plan() == 1 and finish(1, by: with_key("a")).status() == 204
    expect undo(1).status() == 204
    for (key, stops_done) in [("a", 0), ("b", 1)] {
      expect finish(1, by: with_key(key)).status() == 204
      expect current().int_at("stops_done") == stops_done
    }
  })
}

test "an undo's idempotency key is only used up once the undo goes through" {
  with_server(() => {
    start_round()
    expect finish(1).status() == 204
    use_id = scene.use_packs(admin(), lobby, 1, 1).int_at("id")
    expect answer(undo(1, by: with_key("a"))) == "409 cannot_undo"
    expect admin().delete("/kits/1/uses/{use_id}").status() == 204
    scene.stock_kit(lobby, 1, day(900), 1)
    expect undo(1, by: with_key("a")).status() == 204 and finish(1).status() == 204
    expect undo(1, by: with_key("a")).status() == 204 and current().int_at("stops_done") == 1
  })
}

type Rival = same_undo | next_stop | use | recount | kit_retired | new_plan

test "an undo happens whole and once, or not at all, whatever is sent along with it" {
  (rival, delays) = (each(Rival.all), each([0s, 0s], [0s, 1s], [1s, 0s]))
  with_server(() => {
    start_round()
    expect finish(1).status() == 204
    answers = tasks.map_index(2, at => {
      scenarios.wait(delays[at])
      if at == 0 { return answer(undo(1)) }
      match rival {
        :same_undo => answer(undo(1))
        :next_stop => "{finish(2).status()}"
        :use => "{scene.use_packs(admin(), lobby, 1, 1).status()}"
        :recount => "{admin().put("/kits/1/stock", scene.lot_json(1, day(100), 3)).status()}"
        :kit_retired => "{admin().delete("/kits/1").status()}"
        :new_plan => "{admin().post("/plans", "\{}").status()}"
      }
    })

    is_undone = answers[0] == "204"
    (outcome, in_lobby, spares): (Str, List<(Int, Int)>, List<(Int, Int)>) = match (
      rival,
      is_undone,
    ) {
      (:same_undo, true) => ("204, 409 stop_not_done", [(-5, 1), (100, 3)], [(900, 5)])
      (:same_undo, false) => ("409 stop_not_done, 204", [(-5, 1), (100, 3)], [(900, 5)])
      (:next_stop, true) => ("204, 409", [(-5, 1), (100, 3)], [(900, 5)])
      (:next_stop, false) => ("409 out_of_order, 204", [(900, 3)], [(900, 2)])
      (:use, true) => ("204, 201", [(-5, 1), (100, 2)], [(900, 5)])
      (:use, false) => ("409 cannot_undo, 201", [(900, 2)], [(100, 3), (900, 2)])
      (:recount, true) => ("204, 204", [(-5, 1), (100, 3)], [(900, 5)])
      (:recount, false) => ("409 cannot_undo, 204", [(100, 3), (900, 3)], [(100, 3), (900, 2)])
      (:kit_retired, true) => ("204, 204", [], [(900, 5)])
      (:kit_retired, false) => ("409 cannot_undo, 204", [], [(100, 3), (900, 2)])
      (:new_plan, true) => ("204, 201", [(-5, 1), (100, 3)], [(900, 5)])
      (:new_plan, false) => ("404, 201", [(900, 3)], [(100, 3), (900, 2)])
    }

    expect answers.join(", ") == outcome and in_bag() == spares
    if rival != :kit_retired { expect in_kit(lobby) == in_lobby }
  })
}

test "a stop is undone once, even if a reply is lost" {
  set_time_limit(5m)
  with_server(() => {
    start_round()
    expect finish(1).status() == 204
    before = everything()
    expect finish(2).status() == 204
    _ = simulate(only: [:lost_reply], () => undo(2))
    _ = undo(2)
    expect everything() == before
  })
}

test "an undo is rolled back if the rows that it saves don't add up" {
  sim.allow_panics(1)
  with_server(() => {
    start_round()
    expect finish(1).status() == 204
    before = everything()
    scene.miscount("lot", off_by: "'1'")

    expect undo(1).status() == 500 and everything() == before
  })
}
