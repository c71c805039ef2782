import json
import keys
import server/scenarios { Reply }
import ./carrying_round
import ./forward_round { start_round }
import ./scene { admin, finish, recount_advice, undo, with_server }

with scenarios
with keys.Keys, keys.KeyChecks = scene.fake_keys()

test "a stale or lapsed plan's stop is refused with the advice to recount if it was made" {
  (days, code) = each((0, "plan_stale"), (1, "plan_lapsed"))
  with_server(() => {
    start_round()
    expect admin().delete("/kits/2/uses/1").status() == 204
    scene.skip_days(days)
    refused = finish(1)
    expect refused.status() == 409 and refused.text_at("code") == code
    expect refused.text_at("error").ends_with(
      "If the stop was already made, recount the kit and the bag before you start a new plan."
    )
  })
}

test "a refusal gives a supply's name as it was typed, and says if the packs are undated" {
  (name, expires) = (each("dressing", `5" {packs} é\`), each<Str?>(none, "9999-12-31"))
  with_server(() => {
    _ = (scene.add_supply(name), scene.add_kit("Van"))
    scene.set_required(1, 1, 2)
    scene.set_round([1])
    scene.stock_bag(1, none, 2)
    expect admin().post("/plans", "\{}").status() == 201 and finish(1).status() == 204
    expect admin().put("/bag", scene.lot_json(1, expires, 0)).status() == 204
    expect undo(1).text_at("error")
      == "The packs of {name} (undated) have been recounted since the stop. {recount_advice}"
  })
}

test "a refusal keeps a supply's name out of the log" {
  with_server(() => {
    start_round()
    expect finish(1).status() == 204
    scene.recount("/bag", 900, 2)
    since = scenarios.checkpoint()
    expect undo(1).contains("dressing") and not since.was_logged("dressing")
  })
}

fn says(reply: Reply, code: Str, message: Str) -> Bool {
  reply.status() == 409
    and reply.body == json.object().put("error", message).put("code", code).finish()
}

test "each refusal of a stop or an undo has its own words" {
  with_server(() => {
    start_round()
    scene.finish_up_to(2)
    expect says(finish(2), "stop_done", "That stop is done.")
    expect says(undo(3), "stop_not_done", "That stop isn't done.")
    expect says(undo(1), "out_of_order", "A later stop is done. Undo that first.")
    expect undo(2).status() == 204
    expect says(finish(3), "out_of_order", "An earlier stop isn't done.")

    scene.recount("/bag", 100, 0)
    if_made =
      "If the stop was already made, recount the kit and the bag before you start a new plan."
    expect says(finish(2), "plan_stale", "The stop no longer fits the kits. {if_made}")
    expect says(
      undo(1),
      "cannot_undo",
      "The packs of dressing (expiry {scene.day(100)}) have been recounted since the stop. {recount_advice}",
    )

    scene.run_sql("delete from recording")
    expect says(
      undo(1),
      "cannot_undo",
      "An older release recorded that stop, so the packs of dressing (expiry {scene.day(900)}) may have been recounted since. {recount_advice}",
    )

    scene.skip_days(1)
    if_not = "If the stop wasn't made, recount the kit and the bag before you start a new plan."
    expect says(finish(2), "plan_lapsed", "The plan is from another day. {if_made}")
    expect says(undo(1), "plan_lapsed", "The plan is from another day. {if_not}")
  })
}

test "an undo at a retired kit only says to recount the bag, and other failures give no advice" {
  with_server(() => {
    carrying_round.add_kits()
    scene.set_round([carrying_round.lobby, carrying_round.workshop])
    expect scene.start_plan() == 1 and finish(1).status() == 204
    expect admin().delete("/kits/{carrying_round.lobby}").status() == 204
    expect says(
      undo(1),
      "cannot_undo",
      "That stop's kit has been retired. Recount the bag, and start a new plan.",
    )

    refused = admin().post("/bag", scene.lot_json(1, scene.day(900), -1))
    expect refused.status() == 400
    expect refused.body == `{"error":"packs: must be 0 to 100000","field":"packs"}`
  })
}
