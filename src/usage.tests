import keys
import tasks
import server/scenarios
import ./carrying_round { lobby }
import ./scene { Person, add_person, admin, lot_json, use_packs, with_server }

with scenarios
with keys.Keys, keys.KeyChecks = scene.fake_keys()

// Kit 1 holds 2 expired packs of supply 1, 2 that expire in June and 3 that expire in 2029.
fn add_ann_and_her_kit() -> Person {
  ann = add_person("ann", "keeper")
  (kit, dressing) = (scene.add_kit("Lobby", ann), scene.add_supply("dressing"))
  scene.stock_kit(kit, dressing, "2027-02-28", 2)
  scene.stock_kit(kit, dressing, "2027-06-30", 2)
  scene.stock_kit(kit, dressing, "2029-06-30", 3)
  ann
}

fn in_date() -> Int { admin().get("/kits/1/stock").int_at("supplies.0.in_date") }

test "a use takes the packs that it names, or else the earliest that are in date" {
  with_server(() => {
    ann = add_ann_and_her_kit().client
    expect use_packs(ann, 1, 1, 6).status() == 409 and use_packs(ann, 1, 1, 0).status() == 400
    expect ann.post("/kits/1/uses", lot_json(1, "2027-06-30", 3)).status() == 409
    expect ann.post("/kits/1/uses", lot_json(1, "2029-06-30", 1)).status() == 201
    expect use_packs(ann, 1, 1, 3).body
      == `{"id":2,"supply_id":1,"packs":3,"used_on":"2027-03-01","logged_by":2}`

    shown = ann.get("/kits/1/stock")
    expect shown.int_at("supplies.0.lots.0.packs") == 2 and in_date() == 1
    expect shown.text_at("supplies.0.lots.1.expires") == "2029-06-30"
    expect ann.get("/kits/1/uses").int_at("items.size") == 2
  })
}

test "a use may name expired or undated packs, and those count toward the pace too" {
  with_server(() => {
    carrying_round.add_kits()
    dates: List<Text?> = [scene.day(-5), none]
    for expires in dates { scene.stock_kit(lobby, 1, expires, 1) }
    for expires in dates {
      expect admin().post("/kits/{lobby}/uses", lot_json(1, expires, 1)).status() == 201
    }

    expect scene.in_kit(lobby) == [(100, 3)]
    expect scene.waste() == 0
  })
}

test "a keeper logs and strikes only their own kit's uses" {
  with_server(() => {
    (ann, bo) = (add_ann_and_her_kit(), add_person("bo", "keeper"))
    bos_kit = scene.add_kit("Workshop", bo)
    expect use_packs(bo.client, 1, 1, 1).status() == 403
    id = use_packs(ann.client, 1, 1, 1).int_at("id")
    expect bo.client.delete("/kits/1/uses/{id}").status() == 403
    expect bo.client.delete("/kits/{bos_kit}/uses/{id}").status() == 404
    expect ann.client.delete("/kits/1/uses/{id}").status() == 204
    expect ann.client.get("/kits/1/uses").int_at("items.size") == 0 and in_date() == 4
  })
}

test "uses that are logged at once never take the same pack" {
  with_server(() => {
    ann = add_ann_and_her_kit().client
    statuses = tasks.map_index(3, _ => use_packs(ann, 1, 1, 2).status())
    expect statuses.sorted() == [201, 201, 409] and in_date() == 1
  })
}

test "an idempotency key is forgotten after 24 hours" {
  (delay, uses) = each((23h, 1), (25h, 2))
  with_server(() => {
    ann = add_ann_and_her_kit().client.with_header("idempotency-key", "k")
    expect use_packs(ann, 1, 1, 1).status() == 201
    scenarios.kill()
    scenarios.wait(delay)
    scenarios.start([])
    expect use_packs(ann, 1, 1, 1).status() == 201
    expect ann.get("/kits/1/uses").int_at("items.size") == uses
  })
}

test "a retry doesn't log a use twice, even if a reply is lost" {
  with_server(() => {
    ann = add_ann_and_her_kit().client.with_header("idempotency-key", "k")
    _ = simulate(only: [:lost_reply], () => use_packs(ann, 1, 1, 1))
    expect use_packs(ann, 1, 1, 1).status() == 201
    expect ann.get("/kits/1/uses").int_at("items.size") == 1 and in_date() == 4
  })
}
