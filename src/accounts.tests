import keys
import server/db { Schema }
import server/scenarios { anonymous }
import server/test_db
import ./database
import ./main as server
import ./scene { add_person, admin, with_server }

with scenarios
with Keys, keys.KeyChecks = scene.fake_keys()

test "only coordinators hand out tokens, and a new token ends the last one" {
  with_server(() => {
    ann = add_person("ann", "inspector")
    expect ann.client.get("/supplies").status() == 200
    expect anonymous().get("/supplies").status() == 401
    expect ann.client.post("/accounts/{ann.id}/token", "").status() == 403
    expect admin().post("/accounts/{ann.id}/token", "").status() == 201
    expect ann.client.get("/supplies").status() == 401
  })
}

test "a token that's asked for again under one idempotency key is still replaced" {
  with_server(() => {
    (ann, keyed) = (add_person("ann", "keeper"), admin().with_header("idempotency-key", "a"))
    replies = [1, 2].map(_ => keyed.post("/accounts/{ann.id}/token", ""))
    expect replies.map(reply => reply.status()) == [201, 201]
    expect replies.map(
      reply => scene.with_token("ann", reply.text_at("token")).get("/kits").status()
    ) == [401, 200]
  })
}

test "only coordinators list the accounts" {
  with_server(() => {
    expect add_person("ann", "inspector").client.get("/accounts").status() == 403
    expect admin().get("/accounts").json_at("items.1") == `{"id":2,"name":"ann","role":"inspector"}`
  })
}

// If it seemed to work, a coordinator would believe that a leaked ADMIN_TOKEN had been ended.
test "the admin's token is a setting, so a request can't replace it" {
  with_server(() => {
    refusal = admin().post("/accounts/1/token", "")
    expect refusal.status() == 409 and refusal.text_at("code") == "admin_token"
    expect admin().get("/accounts").status() == 200
  })
}

test "an upgrade ends a token that was stored for the admin, and no other" {
  old_rows: List<Sql> = [
    "update account set token_hash = 'a'",
    "insert into account (name, role, token_hash) values ('ann', 'keeper', 'b')",
  ]
  test_db.run(
    server.main,
    database.Migrations.steps[..10],
    settings: ["TZ=UTC0"],
    inserts: old_rows,
    () => {
      expect admin().get("/accounts").status() == 200
      expect test_db.rows("select name from account where token_hash is not null") == [["ann"]]
    },
  )
}
