import keys
import tasks
import server/scenarios
import server/test_db
import ./forward_round { lobby, start_round }
import ./scene {
  admin, answer, current, day, everything, finish, in_bag, in_kit, recount, undo,
  undo_is_refused_for, with_server,
}

with scenarios
with keys.Keys, keys.KeyChecks = scene.fake_keys()

test "a stop isn't undone once a date on its lists has been recounted, even to the same number" {
  (path, expires, packs) =
    each(("/kits/1/stock", 100, 3), ("/kits/1/stock", -5, 1), ("/bag", 900, 5), ("/bag", 900, 2))
  with_server(() => {
    start_round()
    expect finish(1).status() == 204
    recount(path, expires, packs)
    before = everything()
    expect undo_is_refused_for(1, expires) and everything() == before
    expect current().int_at("stops_done") == 1
    if expires == 100 {
      expect in_kit(lobby) == [(100, 3), (900, 3)] and in_bag() == [(100, 3), (900, 2)]
    }
  })
}

test "an undo isn't held up by earlier recounts, those of other kits or dates, or added packs" {
  with_server(() => {
    start_round()
    recount("/kits/1/stock", 100, 3)
    expect finish(1).status() == 204
    recount("/kits/2/stock", 900, 5)
    recount("/kits/1/stock", 500, 2)
    scene.stock_bag(1, day(900), 1)
    expect undo(1).status() == 204
    expect in_kit(lobby) == [(-5, 1), (100, 3), (500, 2)] and in_bag() == [(900, 6)]
  })
}

test "a recount between two stops only keeps the first from being undone" {
  with_server(() => {
    start_round()
    expect finish(1).status() == 204
    recount("/bag", 100, 3)
    expect finish(2).status() == 204
      and undo(2).status() == 204
      and answer(undo(1)) == "409 cannot_undo"
  })
}

test "a recount only holds up a stop if it came after that was last recorded" {
  with_server(() => {
    start_round()
    expect finish(1).status() == 204 and undo(1).status() == 204
    recount("/kits/1/stock", 100, 3)
    expect finish(1).status() == 204 and undo(1).status() == 204

    expect admin().post("/plans", "\{}").status() == 201
    expect test_db.rows("select from recount union all select from recording").is_empty()
  })
}

test "a recount that's refused doesn't hold up an undo" {
  with_server(() => {
    start_round()
    expect finish(1).status() == 204
    for days in 201..230 { scene.stock_kit(lobby, 1, day(days), 1) }
    expect admin().put("/kits/1/stock", scene.lot_json(1, day(100), 3)).status() == 409
    expect undo(1).status() == 204
  })
}

test "a recount that's sent along with a stop only holds up its undo if it came second" {
  delays = each([0s, 0s], [0s, 1s], [1s, 0s])
  with_server(() => {
    start_round()
    _ = tasks.map_index(2, at => {
      scenarios.wait(delays[at])
      if at == 0 { expect finish(1).status() == 204 } else { recount("/kits/1/stock", 100, 3) }
    })

    came_second = in_kit(lobby).has((100, 3))
    expect answer(undo(1)) == if came_second { "409 cannot_undo" } else { "204" }
    expect in_kit(lobby).has((100, 3))
  })
}
