import keys
import sim
import tasks
import server/scenarios { kill, start, wait }
import ./scene {
  admin, current, day, finish, in_bag, in_kit, start_rotation, status, waste, with_server,
}

with scenarios
with keys.Keys, keys.KeyChecks = scene.fake_keys()

test "walking a plan moves its packs, a stop at a time and in order" {
  with_server(() => {
    expect current().status() == 404
    start_rotation()
    scene.stock_kit(2, 1, day(-1), 7)
    expect scene.start_plan() == 2 and finish(1, id: 1).status() == 404
    expect current().json_at("plan") == scene.preview().body

    expect finish(2, 2).status() == 409 and finish(3, 2).status() == 404
    expect finish(1, 2).status() == 204 and finish(1, 2).status() == 409
    expect in_bag() == [(60, 3), (1067, 2)] and status() == "open"

    kill()
    start([])
    expect finish(2, 2).status() == 204 and status() == "finished"
    expect in_kit(1) == [(1067, 3)] and in_bag() == []
    expect in_kit(2) == [(60, 3), (1067, 2)]
    expect waste() == 0
  })
}

test "a stop that's sent twice at once, while a pack is used, happens once or not at all" {
  use_delay = each(0s, 1s)
  with_server(() => {
    start_rotation()
    statuses = tasks.map_index(3, i => {
      if i == 2 { wait(use_delay) }
      if i == 2 { scene.use_packs(admin(), 1, 1, 1).status() } else { finish(1).status() }
    })

    expect statuses[2] == 201
    if statuses.has(204) {
      expect statuses.has(409) and in_kit(1) == [(1067, 2)]
      expect in_bag() == [(60, 3), (1067, 2)]
    } else {
      expect statuses == [409, 409, 201] and in_kit(1) == [(60, 2)]
      expect in_bag() == [(1067, 5)]
    }
  })
}

test "a stop is recorded once, even if a reply is lost" {
  set_time_limit(5m)
  with_server(() => {
    start_rotation()
    _ = simulate(only: [:lost_reply], () => finish(1))
    _ = finish(1).status()
    expect in_kit(1) == [(1067, 3)]
    expect in_bag() == [(60, 3), (1067, 2)] and status() == "open"
  })
}

test "a stop is rolled back if the rows that it saves don't add up" {
  sim.allow_panics(1)
  with_server(() => {
    start_rotation()
    scene.miscount("lot", off_by: "'-1'")

    expect finish(1).status() == 500
    expect in_kit(1) == [(60, 3)] and in_bag() == [(1067, 5)]
  })
}
