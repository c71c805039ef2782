import keys
import server/scenarios
import server/test_db
import ./scene { admin, day, with_server }

with scenarios
with keys.Keys, keys.KeyChecks = scene.fake_keys()

fn saved() -> List<Text> {
  test_db.rows(
    "select concat_ws(' ', plan_id, stop_number, supply_id, expires, packs) from discard"
  ).filter_map(row => copy row[0])
}

test "a stop saves how many packs it really discarded, for as long as its plan is kept" {
  packs = each(0, 2, 5)
  with_server(() => {
    scene.add_quiet_and_busy_kits()
    scene.stock_kit(1, 1, day(-5), 2)
    expect admin().post("/plans", "\{}").status() == 201
    expect admin().put("/kits/1/stock", scene.lot_json(1, day(-5), packs)).status() == 204
    scene.stock_kit(1, 1, day(-6), 1)

    scene.finish_up_to(2)
    expect saved() == ["1 1 1 {day(-5)} {packs}"]
    expect admin().post("/plans", "\{}").status() == 201 and saved() == []
  })
}
