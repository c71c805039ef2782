import keys
import server/scenarios
import ./scene { add_person, admin, with_server }

with scenarios
with Keys, keys.KeyChecks = scene.fake_keys()

test "a coordinator adds a supply once, and everyone sees it" {
  with_server(() => {
    ann = add_person("ann", "keeper").client
    expect ann.post("/supplies", `{"name":"dressing"}`).status() == 403
    expect admin().post("/supplies", `{"name":"dressing"}`).status() == 201
    expect admin().post("/supplies", `{"name":"dressing"}`).status() == 409
    expect admin().post("/supplies", `{"name":""}`).status() == 400
    expect ann.get("/supplies").body == `{"supplies":[{"id":1,"name":"dressing"}]}`
  })
}
