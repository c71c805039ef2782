import keys
import server/scenarios
import ./scene { admin, with_server }

with scenarios
with keys.Keys, keys.KeyChecks = scene.fake_keys()

test "the round keeps its order, and loses a kit that's retired" {
  with_server(() => {
    expect admin().get("/round").body
      == `{"stops":[],"every_days":30,"horizon_days":180,"carry_over":false}`
    for name in ["Lobby", "Workshop", "Van"] { _ = scene.add_kit(name) }
    scene.set_round([1, 2])
    expect admin().put("/round", `{"stops":[3,2,1],"every_days":7,"horizon_days":7}`).status()
      == 204
    expect admin().delete("/kits/2").status() == 204
    expect admin().get("/round").body
      == `{"stops":[3,1],"every_days":7,"horizon_days":7,"carry_over":false}`
  })
}

test "carrying over is on only while the round says so" {
  with_server(() => {
    on = `{"stops":[],"every_days":30,"horizon_days":180,"carry_over":true}`
    expect admin().put("/round", on).status() == 204 and admin().get("/round").body == on
    scene.set_round([])
    expect admin().get("/round").json_at("carry_over") == "false"
  })
}

test "a round that makes no sense, or isn't a coordinator's, is refused" {
  with_server(() => {
    _ = scene.add_kit("Lobby")
    for bad in [
      `{"stops":[1,1],"every_days":7,"horizon_days":90}`,
      `{"stops":[2],"every_days":7,"horizon_days":90}`,
      `{"stops":[1],"every_days":0,"horizon_days":90}`,
      `{"stops":[1],"every_days":7,"horizon_days":6}`,
    ] {
      expect admin().put("/round", bad).status() == 400
    }

    ivy = scene.add_person("ivy", "inspector").client
    expect ivy.put("/round", `{"stops":[1],"every_days":7,"horizon_days":90}`).status() == 403
  })
}
