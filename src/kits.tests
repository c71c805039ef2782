import keys
import server/scenarios
import ./scene { add_person, admin, with_server }

with scenarios
with keys.Keys, keys.KeyChecks = scene.fake_keys()

test "a kit is added, renamed, handed over and retired" {
  with_server(() => {
    ann = add_person("ann", "keeper")
    _ = (scene.add_kit("Lobby"), scene.add_kit("Workshop"))
    expect admin().post("/kits", `{"name":"Van","keeper_id":99}`).status() == 400
    expect admin().put("/kits/9", `{"name":"Van"}`).status() == 404
    expect admin().put("/kits/1", `{"name":"Hall"}`).status() == 200
    expect admin().put("/kits/1", `{"name":"Hall","keeper_id":2}`).status() == 200
    expect admin().delete("/kits/2").status() == 204
    expect ann.client.get("/kits").body == `{"kits":[{"id":1,"name":"Hall","keeper_id":2}]}`
  })
}

test "kits may share a name" {
  with_server(() => {
    for name in ["Van", "Van", "Lobby"] {
      expect admin().post("/kits", "\{\"name\":\"{name}\"}").status() == 201
    }

    expect admin().put("/kits/3", `{"name":"Van"}`).status() == 200
    listed = admin().get("/kits")
    expect [0, 1, 2].all(at => listed.text_at("kits.{at}.name") == "Van")
  })
}

test "required contents are replaced whole, or not at all" {
  with_server(() => {
    (kit, dressing, tape) =
      (scene.add_kit("Lobby"), scene.add_supply("dressing"), scene.add_supply("tape"))
    scene.set_required(kit, dressing, 4)
    scene.set_required(kit, tape, 2)
    for bad in [
      `{"required":[{"supply_id":1,"packs":1},{"supply_id":9,"packs":1}]}`,
      `{"required":[{"supply_id":1,"packs":1},{"supply_id":1,"packs":2}]}`,
      `{"required":[{"supply_id":1,"packs":-1}]}`,
    ] {
      expect admin().put("/kits/1/required", bad).status() == 400
    }

    expect admin().get("/kits/1/required").body == `{"required":[{"supply_id":2,"packs":2}]}`
    scene.set_required(kit, tape, 0)
    expect admin().get("/kits/1/required").body == `{"required":[]}`
    expect admin().get("/kits/9/required").status() == 404
  })
}

test "only a coordinator sets up a kit, even one that the caller keeps" {
  with_server(() => {
    for role in ["keeper", "inspector"] {
      ann = add_person("ann", role)
      kit = scene.add_kit(role, ann)
      expect ann.client.put("/kits/{kit}/required", `{"required":[]}`).status() == 403
      expect ann.client.put("/kits/{kit}", `{"name":"Mine"}`).status() == 403
      expect ann.client.delete("/kits/{kit}").status() == 403
      expect ann.client.post("/kits", `{"name":"Mine"}`).status() == 403
    }
  })
}

test "kits and supplies have quotas" {
  set_time_limit(2m)
  with_server(() => {
    for n in 0..limits.max_kits { _ = scene.add_kit("kit {n}") }
    for n in 0..limits.max_supplies { _ = scene.add_supply("supply {n}") }
    for path in ["/kits", "/supplies"] {
      expect admin().post(path, `{"name":"one more"}`).status() == 409
    }
  })
}
