// These tests run the real server beside an empty database, on a simulated network and clock.
import json
import keys { FakeKeys }
import server/db { Schema }
import server/scenarios { TestClient, anonymous, as_user }
import server/test_db

with scenarios

const admin_token: Str = "the admin's token for tests"

// The test database accepts any client, so its password is empty.
with Keys, KeyChecks =
  FakeKeys.with_keys([("DATABASE_URL", "".bytes), ("ADMIN_TOKEN", admin_token.bytes)])

fn with_server(scene: fn()) { test_db.run(main, database.Migrations.steps, scene) }

// ## Accounts

fn with_token(name: Str, token: Str) -> TestClient {
  as_user(name).with_header("authorization", "Bearer {token}")
}

fn restorer() -> TestClient { with_token("admin", admin_token) }

fn add_apprentice(name: Str) -> TestClient {
  body = json.object().text("name", name).text("role", "apprentice").finish()
  id = restorer().post("/accounts", body).int_at("id")
  with_token(name, restorer().post("/accounts/{id}/token", "").text_at("token"))
}

test "only a restorer hands out tokens, and a new token ends the last one" {
  with_server(() => {
    ann = add_apprentice("ann")
    expect anonymous().post("/accounts/2/token", "").status() == 401
    expect ann.post("/accounts/2/token", "").status() == 403
    expect restorer().post("/accounts/2/token", "").status() == 201
    expect ann.post("/accounts/2/token", "").status() == 401
  })
}

// ## Machines

test "only a restorer records a machine" {
  with_server(() => {
    body = `{"name":"Comet","rows":8,"columns":8}`
    expect add_apprentice("ann").post("/machines", body).status() == 403
    expect restorer().post("/machines", body).body == `{"id":1,"name":"Comet","rows":8,"columns":8}`
  })
}
