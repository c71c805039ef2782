import json
import keys
import server/scenarios
import ./scene { admin, with_server }

with scenarios
with keys.Keys, keys.KeyChecks = scene.fake_keys()

fn everything_named() -> List<Text> {
  ["/supplies", "/kits", "/accounts"].map(path => copy admin().get(path).body)
}

test "a blank name is refused for a supply, a kit or an account" {
  with_server(() => {
    _ = scene.add_kit("Van")
    before = everything_named()
    for name in ["   ", "", "\t", " \r\n", "\u{a0}\u{3000}\u{2028}"] {
      body = json.object().put("name", name).finish()
      for refusal in [
        admin().post("/supplies", body),
        admin().post("/kits", body),
        admin().put("/kits/1", body),
        admin().post("/accounts", json.object().put("name", name).put("role", "keeper").finish()),
      ] {
        expect refusal.status() == 400 and refusal.text_at("field") == "name"
      }
    }

    expect everything_named() == before
  })
}
