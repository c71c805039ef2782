import json
import keys
import tasks
import server/scenarios { Reply }
import ./scene { add_person, admin, with_server }

with scenarios
with Keys, keys.KeyChecks = scene.fake_keys()

test "a coordinator adds a supply once, and everyone sees it" {
  with_server(() => {
    ann = add_person("ann", "keeper").client
    expect ann.post("/supplies", `{"name":"dressing"}`).status() == 403
    expect admin().post("/supplies", `{"name":"dressing"}`).status() == 201
    expect admin().post("/supplies", `{"name":"dressing"}`).status() == 409
    expect admin().post("/supplies", `{"name":""}`).status() == 400
    expect ann.get("/supplies").body == `{"supplies":[{"id":1,"name":"dressing"}]}`
  })
}

fn add(name: Str) -> Reply {
  admin().post("/supplies", json.object().put("name", name).finish())
}

fn is_taken(name: Str) -> Bool {
  reply = add(name)
  reply.status() == 409 and reply.text_at("code") == "name_taken"
}

test "a supply can't be added again in other capitals, or with spaces around it" {
  with_server(() => {
    expect add("Dressing").status() == 201 and add("Écharpe").status() == 201
    for name in ["dressing ", " DRESSING", "écharpe", "\tDressing\r\n"] { expect is_taken(name) }
    expect admin().get("/supplies").int_at("supplies.size") == 2

    for name in ["Dressing, large", "Dres sing", "Echarpe", " TAPE\n"] {
      expect add(name).text_at("name") == name
    }
  })
}

test "of spellings of one supply that are sent at once, one is added" {
  with_server(() => {
    names = ["Écharpe", "Écharpe", "écharpe ", " ÉCHARPE"]
    expect tasks.map_index(names.size, at => is_taken(names[at])).count(taken => taken) == 3
    expect admin().get("/supplies").int_at("supplies.size") == 1
  })
}

test "a supply can't be added again with zero-width spaces around it" {
  with_server(() => {
    expect add("dressing").status() == 201
    for name in [
      "dressing\u{200b}",
      "\u{200b}Dressing",
      "dressing \u{200b}",
      "dressing\u{2060}",
      "\u{feff}dressing",
    ] {
      expect is_taken(name)
    }

    expect add("gauze\u{200b}").status() == 201 and is_taken("gauze")
    expect admin().get("/supplies").text_at("supplies.1.name") == "gauze\u{200b}"
  })
}

// Each character that a blank name can be made of. None is above U+FFFF.
fn spaces() -> List<Text> {
  var found = List<Text>()
  for code in 0..=0xffff {
    text = "{Char.of(u32(code)) else continue}"
    if text.is_blank() { found.push(text) }
  }

  found
}

const all_spaces = spaces()

test "each kind of space is ignored at a name's ends, and counts inside it" {
  with_server(() => {
    for at, space in all_spaces {
      expect add("{space}pad {at}{space}").status() == 201 and is_taken("pad {at}")
      expect is_taken("{space}pad 0") and is_taken("pad 0{space}")
      expect add("p{space}ad {at}").status() == 201
    }
  })
}

type Padding = List<u8> where it.size <= 4

fn padded(name: Str, ends: [Padding; 2]) -> Text {
  ends.map(picks => picks.map(pick => all_spaces[pick % all_spaces.size]).join("")).join(name)
}

test "a name is taken whatever spaces are around it, or around the stored one" (
  stored: [Padding; 2],
  sent: [Padding; 2],
) {
  with_server(() => {
    name = padded("Écharpe", stored)
    expect add(name).text_at("name") == name and is_taken(padded("éCHARPE", sent))
  })
}

test "other invisible characters make a different name" {
  with_server(() => {
    for name in ["tape", "tape\u{200e}", "\u{ad}tape", "tape\u{200b}\u{2061}", "tape\u{2061}"] {
      expect add(name).text_at("name") == name
    }
  })
}
