// The rules that the names of supplies, kits and accounts share, new or already stored.
import json
import keys
import sql
import server/db { Schema }
import server/scenarios
import server/test_db
import ./database
import ./main as server
import ./scene { admin, with_server }

with scenarios
with keys.Keys, keys.KeyChecks = scene.fake_keys()

fn everything_named() -> List<Text> {
  ["/supplies", "/kits", "/accounts"].map(path => copy admin().get(path).body)
}

test "a blank name is refused for a supply, a kit or an account" {
  with_server(() => {
    _ = scene.add_kit("Van")
    before = everything_named()
    for name in ["   ", "", "\t", " \r\n", "\u{a0}\u{3000}\u{2028}"] {
      body = json.object().put("name", name).finish()
      for refusal in [
        admin().post("/supplies", body),
        admin().post("/kits", body),
        admin().put("/kits/1", body),
        admin().post("/accounts", json.object().put("name", name).put("role", "keeper").finish()),
      ] {
        expect refusal.status() == 400 and refusal.text_at("field") == "name"
      }
    }

    expect everything_named() == before
  })
}

test "a name's refusal says what's wrong with it" {
  with_server(() => {
    for (name, why) in [
      (" ".repeat(3), "can't be blank"),
      ("a".repeat(101), "must have 1 to 100 characters"),
    ] {
      refusal = admin().post("/supplies", json.object().put("name", name).finish())
      expect refusal.text_at("error") == "name: {why}"
    }
  })
}

test "supplies whose names already differ only in a zero-width space go on working" {
  old_rows: List<Sql> = ["insert into supply (name) values ('gauze'), ('gauze' || chr(8203))"]
  steps = database.Migrations.steps
  test_db.run(server.main, steps, settings: ["TZ=UTC0"], inserts: old_rows, () => {
    for supply in 1..=2 { scene.stock_bag(supply, none, 1) }
    expect [0, 1].map(at => admin().get("/bag").text_at("supplies.{at}.supply"))
      == ["gauze", "gauze\u{200b}"]
    expect admin().post("/supplies", `{"name":"Gauze"}`).status() == 409
    expect scene.add_supply("tape") == 3
  })
}

test "blank and clashing names in an older database go on working" {
  old_rows: List<Sql> = [
    "insert into supply (name) values ('Dressing'), ('dressing '), (' ')",
    "insert into kit (name) values (' ')",
    "insert into account (name, role) values (' ', 'keeper')",
    "insert into lot (kit_id, supply_id, expires, packs) select 1, id, '2027-04-30', 3 from supply",
  ]
  test_db.run(
    server.main,
    database.Migrations.steps[..11],
    settings: ["TZ=UTC0"],
    inserts: old_rows,
    () => {
      expect everything_named()[..2] == [
        `{"supplies":[{"id":1,"name":"Dressing"},{"id":2,"name":"dressing "},{"id":3,"name":" "}]}`,
        `{"kits":[{"id":1,"name":" ","keeper_id":null}]}`,
      ]
      expect admin().get("/accounts").text_at("items.1.name") == " "
      expect admin().post("/supplies", `{"name":"DRESSING"}`).status() == 409

      busy = scene.add_kit("Workshop")
      for supply in 1..=3 { scene.set_pace(busy, supply, 2) }
      scene.set_round([1, busy])
      expect admin().post("/plans", "\{}").status() == 201
      shown = admin().get("/plans/current")
      expect shown.text_at("plan.stops.0.kit") == " "
      expect [0, 1, 2].map(at => shown.text_at("plan.stops.0.take.{at}.supply"))
        == ["Dressing", "dressing ", " "]
      scene.finish_up_to(2)
      expect admin().get("/forecast").int_at("waste") == 0
    },
  )
}
