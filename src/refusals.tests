import keys
import server/scenarios
import ./forward_round { start_round }
import ./scene { admin, finish, recount_advice, undo, with_server }

with scenarios
with keys.Keys, keys.KeyChecks = scene.fake_keys()

test "a stale or lapsed plan's stop is refused with the advice to recount if it was made" {
  (days, code) = each((0, "plan_stale"), (1, "plan_lapsed"))
  with_server(() => {
    start_round()
    expect admin().delete("/kits/2/uses/1").status() == 204
    scene.skip_days(days)
    refused = finish(1)
    expect refused.status() == 409 and refused.text_at("code") == code
    expect refused.text_at("error").ends_with(
      "If the stop was already made, recount the kit and the bag before you start a new plan."
    )
  })
}

test "a refusal gives a supply's name as it was typed, and says if the packs are undated" {
  (name, expires) = (each("dressing", `5" {packs} é\`), each<Str?>(none, "9999-12-31"))
  with_server(() => {
    _ = (scene.add_supply(name), scene.add_kit("Van"))
    scene.set_required(1, 1, 2)
    scene.set_round([1])
    scene.stock_bag(1, none, 2)
    expect admin().post("/plans", "\{}").status() == 201 and finish(1).status() == 204
    expect admin().put("/bag", scene.lot_json(1, expires, 0)).status() == 204
    expect undo(1).text_at("error")
      == "The packs of {name} (undated) have been recounted since the stop. {recount_advice}"
  })
}
