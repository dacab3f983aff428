// These tests run the real server beside an empty database, on a simulated network and clock.
import json
import keys { FakeKeys }
import server/db { Schema }
import server/scenarios { TestClient, anonymous, as_user }
import server/test_db
import ./bench { at }
import ./grid { Position }

with scenarios

const admin_token: Str = "the admin's token for tests"

// The test database accepts any client, so its password is empty.
with Keys, KeyChecks =
  FakeKeys.with_keys([("DATABASE_URL", "".bytes), ("ADMIN_TOKEN", admin_token.bytes)])

fn with_server(scene: fn()) { test_db.run(main, database.Migrations.steps, scene) }

// ## Accounts

fn with_token(name: Str, token: Str) -> TestClient {
  as_user(name).with_header("authorization", "Bearer {token}")
}

fn restorer() -> TestClient { with_token("admin", admin_token) }

fn add_apprentice(name: Str) -> TestClient {
  body = json.object().text("name", name).text("role", "apprentice").finish()
  id = restorer().post("/accounts", body).int_at("id")
  with_token(name, restorer().post("/accounts/{id}/token", "").text_at("token"))
}

test "only a restorer hands out tokens, and a new token ends the last one" {
  with_server(() => {
    ann = add_apprentice("ann")
    expect anonymous().post("/accounts/2/token", "").status() == 401
    expect ann.post("/accounts/2/token", "").status() == 403
    expect restorer().post("/accounts/2/token", "").status() == 201
    expect ann.post("/accounts/2/token", "").status() == 401
  })
}

// ## Machines

fn machine_body(rows: Int, columns: Int, fitted: [Position]) -> Text {
  switches = fitted.map(switch => {
    machines.Switch {
      row: switch.row,
      column: switch.column,
      name: "Target {switch.row}-{switch.column}",
    }
  })

  json.object()
    .put("name", "Comet")
    .put("rows", rows)
    .put("columns", columns)
    .put("switches", switches)
    .finish()
}

// Returns the path of a new machine that has 3 rows and 4 columns.
fn add_machine(fitted: [Position]) -> Text {
  "/machines/{restorer().post("/machines", machine_body(3, 4, fitted)).int_at("id")}"
}

test "only a restorer records or deletes a machine, and everyone signed in sees it" {
  with_server(() => {
    (ann, body) = (add_apprentice("ann"), machine_body(3, 4, [at(3, 4), at(1, 2)]))
    expect ann.post("/machines", body).status() == 403
    added = restorer().post("/machines", body)
    expect added.status() == 201
    expect added.json_at("switches.0") == `{"row":1,"column":2,"name":"Target 1-2"}`
    _ = add_machine([at(2, 2)])

    expect ann.get("/machines/1").body == added.body
    expect ann.get("/machines").json_at("items.0") == `{"id":1,"name":"Comet","rows":3,"columns":4}`
    expect anonymous().get("/machines/1").status() == 401

    expect ann.delete("/machines/1").status() == 403
    expect restorer().delete("/machines/1").status() == 204
    expect ann.get("/machines/1").status() == 404 and ann.get("/machines/2").status() == 200
  })
}

test "a grid that can't be wired is refused" {
  with_server(() => {
    for (body, problem) in [
      (machine_body(3, 4, []), "no_switches"),
      (machine_body(3, 4, [at(4, 1)]), "outside_grid"),
      (machine_body(3, 4, [at(1, 5)]), "outside_grid"),
      (machine_body(3, 4, [at(1, 2), at(1, 2)]), "duplicate_switch"),
      (machine_body(17, 4, [at(1, 1)]), "rows"),
      (machine_body(3, 0, [at(1, 1)]), "columns"),
    ] {
      reply = restorer().post("/machines", body)
      expect reply.status() == 400 and reply.contains(problem)
    }

    expect restorer().get("/machines").int_at("items.size") == 0
  })
}
