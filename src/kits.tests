import keys
import sql
import tasks
import server/db { Schema }
import server/scenarios
import server/test_db
import ./database
import ./main as server
import ./scene { add_person, admin, with_server }

with scenarios
with keys.Keys, keys.KeyChecks = scene.fake_keys()

test "a kit is added, renamed, handed over and retired" {
  with_server(() => {
    ann = add_person("ann", "keeper")
    _ = (scene.add_kit("Lobby"), scene.add_kit("Workshop"))
    expect admin().post("/kits", `{"name":"Van","keeper_id":99}`).status() == 400
    expect admin().put("/kits/9", `{"name":"Van"}`).status() == 404
    expect admin().put("/kits/1", `{"name":"Hall"}`).status() == 200
    expect admin().put("/kits/1", `{"name":"Hall","keeper_id":2}`).status() == 200
    expect admin().delete("/kits/2").status() == 204
    expect ann.client.get("/kits").body == `{"kits":[{"id":1,"name":"Hall","keeper_id":2}]}`
  })
}

test "a kit can't be given exactly another's name" {
  with_server(() => {
    _ = (scene.add_kit("Workshop"), scene.add_kit("Lobby"))
    lobby = `{"name":"Lobby"}`
    for refusal in [admin().post("/kits", lobby), admin().put("/kits/1", lobby)] {
      expect refusal.status() == 409 and refusal.text_at("code") == "name_taken"
    }

    expect admin().get("/kits").int_at("kits.size") == 2
    expect admin().get("/kits").text_at("kits.0.name") == "Workshop"
    expect admin().put("/kits/9", lobby).status() == 404
    expect admin().post("/kits", `{"name":"lobby"}`).status() == 201
    expect admin().put("/kits/1", `{"name":"Lobby "}`).status() == 200
  })
}

test "of kits that are given one name at once, one gets it" {
  with_server(() => {
    _ = (scene.add_kit("Workshop"), scene.add_kit("Lobby"))
    van = `{"name":"Van"}`
    statuses = tasks.map_index(4, at => {
      reply = if at < 2 { admin().put("/kits/{at + 1}", van) } else { admin().post("/kits", van) }
      reply.status()
    })

    expect statuses.count(status => status == 409) == 3
    expect test_db.rows("select id from kit where name = 'Van'").size == 1
  })
}

test "kits that share a name in an older database may keep it" {
  old_rows: List<Sql> = ["insert into kit (name) values ('Van'), ('Van')"]
  steps = database.Migrations.steps[..12]
  test_db.run(server.main, steps, settings: ["TZ=UTC0"], inserts: old_rows, () => {
    _ = add_person("ann", "keeper")
    for kit in 1..=2 {
      expect admin().put("/kits/{kit}", `{"name":"Van","keeper_id":2}`).int_at("keeper_id") == 2
    }

    expect admin().post("/kits", `{"name":"Van"}`).status() == 409
    expect admin().put("/kits/1", `{"name":"Truck"}`).status() == 200
    expect admin().put("/kits/1", `{"name":"Van"}`).status() == 409
  })
}

test "required contents are replaced whole, or not at all" {
  with_server(() => {
    (kit, dressing, tape) =
      (scene.add_kit("Lobby"), scene.add_supply("dressing"), scene.add_supply("tape"))
    scene.set_required(kit, dressing, 4)
    scene.set_required(kit, tape, 2)
    for bad in [
      `{"required":[{"supply_id":1,"packs":1},{"supply_id":9,"packs":1}]}`,
      `{"required":[{"supply_id":1,"packs":1},{"supply_id":1,"packs":2}]}`,
      `{"required":[{"supply_id":1,"packs":-1}]}`,
    ] {
      expect admin().put("/kits/1/required", bad).status() == 400
    }

    expect admin().get("/kits/1/required").body == `{"required":[{"supply_id":2,"packs":2}]}`
    scene.set_required(kit, tape, 0)
    expect admin().get("/kits/1/required").body == `{"required":[]}`
    expect admin().get("/kits/9/required").status() == 404
  })
}

test "only a coordinator sets up a kit, even one that the caller keeps" {
  with_server(() => {
    for role in ["keeper", "inspector"] {
      ann = add_person("ann", role)
      kit = scene.add_kit(role, ann)
      expect ann.client.put("/kits/{kit}/required", `{"required":[]}`).status() == 403
      expect ann.client.put("/kits/{kit}", `{"name":"Mine"}`).status() == 403
      expect ann.client.delete("/kits/{kit}").status() == 403
      expect ann.client.post("/kits", `{"name":"Mine"}`).status() == 403
    }
  })
}

test "kits and supplies have quotas" {
  set_time_limit(2m)
  with_server(() => {
    for n in 0..limits.max_kits { _ = scene.add_kit("kit {n}") }
    for n in 0..limits.max_supplies { _ = scene.add_supply("supply {n}") }
    for path in ["/kits", "/supplies"] {
      expect admin().post(path, `{"name":"one more"}`).status() == 409
    }
  })
}
