// Accounts and their tokens.
import tasks
import server/scenarios { TestClient, anonymous }
import ../bench { at }
import ../main { with_server }
import ./helpers/requests {
  account_body, add_account, add_apprentice, add_machine, count_tests, log, machine_body, rest_body,
  restorer, with_token,
}
import ./helpers/rows { all_rows }

with main

test "the admin hands out tokens, and a new token ends the last one" {
  with_server(() => {
    ann = add_apprentice("ann")
    expect anonymous().post("/accounts/2/token", "").status() == 401
    expect ann.post("/accounts/2/token", "").status() == 403
    expect restorer().post("/accounts/2/token", "").status() == 201
    expect ann.post("/accounts/2/token", "").status() == 401
  })
}

test "a restorer who was added manages machines and tests, until their token is replaced" {
  with_server(() => {
    rita = add_account("rita", "restorer")
    (ann, sam) = (add_apprentice("ann"), add_account("sam", "restorer"))
    body = machine_body(3, 4, [at(1, 1)], hides_unfitted: false)
    expect ann.post("/machines", body).status() == 403
    expect rita.post("/machines", body).status() == 201

    machine = "/machines/1"
    for author, client in [restorer(), rita, ann, sam] {
      expect log(client, machine, [], []).int_at("logged_by") == author + 1
    }

    expect ann.delete("{machine}/tests/2").status() == 404
    for id in 1..=4 { expect rita.delete("{machine}/tests/{id}").status() == 204 }
    expect count_tests(machine) == 0 and rita.delete(machine).status() == 204

    expect restorer().post("/accounts/2/token", "").status() == 201
    expect rita.get("/machines").status() == 401
  })
}

test "an account needs a role, and a token needs an account" {
  with_server(() => {
    for body in [
      `{"name":"ann"}`,
      `{"name":"ann","role":"admin"}`,
      `{"name":"","role":"restorer"}`,
      `{"name":"  ","role":"restorer"}`,
    ] {
      expect restorer().post("/accounts", body).status() == 400
    }

    expect restorer().post("/accounts/2/token", "").status() == 404
  })
}

test "the list of accounts has names and roles, and no tokens" {
  with_server(() => {
    expect add_apprentice("ann").get("/accounts").json_at("items")
      == `[{"id":1,"name":"admin","role":"restorer"},{"id":2,"name":"ann","role":"apprentice"}]`
  })
}

// ## Who manages accounts

test "no token but ADMIN_TOKEN manages accounts, even one that was issued for that account" {
  with_server(() => {
    (rae, ann) = (add_account("Rae", "restorer"), add_apprentice("ann"))
    second = with_token("second", restorer().post("/accounts/1/token", "").text_at("token"))
    before = all_rows()
    for client in [rae, second, ann] {
      // The refusal comes before any word on the body, or on whether the account exists.
      for body in [`{"name":"spare","role":"apprentice"}`, `{}`] {
        expect client.post("/accounts", body).status() == 403
      }

      for id in 1..=4 {
        expect client.post("/accounts/{id}/token", "").status() == 403
      }
    }

    expect all_rows() == before
    for client in [rae, second, ann] { expect client.get("/accounts").int_at("items.size") == 3 }
    for client in [rae, second] {
      expect client.post("/machines", machine_body(1, 1, [at(1, 1)])).status() == 201
    }
  })
}

test "a restorer can't issue the admin's account a token, or add an account" {
  with_server(() => {
    (rita, machine) = (add_account("rita", "restorer"), add_machine([at(1, 1)]))
    expect rita.post("/accounts/1/token", "").status() == 403
    expect rita.post("/accounts", account_body("spare", "restorer")).status() == 403

    expect restorer().post("/accounts/2/token", "").status() == 201
    expect rita.delete(machine).status() == 401 and restorer().get(machine).status() == 200
  })
}

test "a token that was issued for the admin's account shares its keys, but not its power" {
  with_server(() => {
    token = restorer().post("/accounts/1/token", "").text_at("token")
    (admin, second) = (restorer(), with_token("second", token))
    for (path, body, repeated) in [
      ("/accounts", copy `{"name":"ann","role":"apprentice"}`, 403),
      ("/machines", machine_body(1, 1, [at(1, 1)]), 201),
    ] {
      expect admin.with_header("idempotency-key", path).post(path, body).status() == 201
      expect second.with_header("idempotency-key", path).post(path, body).status() == repeated
    }

    expect admin.get("/machines").int_at("items.size") == 1
  })
}

test "the admin's token works even once another has been issued for that account" {
  with_server(() => {
    second = with_token("second", restorer().post("/accounts/1/token", "").text_at("token"))
    machine = add_machine([at(1, 1)])
    for admin in [restorer(), second] {
      expect log(admin, machine, [], []).int_at("logged_by") == 1
    }
  })
}

test "a restorer can't lock out another" {
  with_server(() => {
    people = ["rita", "sam"].map(name => add_account(name, "restorer"))
    expect people[0].post("/accounts/3/token", "").status() == 403
    expect people[1].post("/accounts/2/token", "").status() == 403
    expect people.all(person => person.get("/machines").status() == 200)
  })
}

// ## Locking someone out

test "someone who is locked out can't get a new token from a request that they left open" {
  with_server(() => {
    rita = add_account("rita", "restorer").with_slow_body(2s)
    (late, lockout) = tasks.all(
      () => rita.post("/accounts/2/token", `{}`),
      () => {
        _ = tasks.sleep(1s)
        restorer().post("/accounts/2/token", "")
      },
    )

    expect lockout.status() == 201 and late.status() == 401
    expect with_token("rita", lockout.text_at("token")).get("/machines").status() == 200
  })
}

data Action { method: Text, path: Text, body: Text = `{}` }

fn reads() -> List<Action> {
  ["/accounts", "/machines", "/machines/1", "/machines/1/tests", "/machines/1/diagnosis"].map(
    path => Action { method: "GET", path }
  )
}

fn writes() -> List<Action> {
  [
    Action { method: "POST", path: "/accounts", body: `{"name":"spare","role":"restorer"}` },
    Action { method: "POST", path: "/accounts/1/token" },
    Action { method: "POST", path: "/accounts/2/token" },
    Action { method: "POST", path: "/machines", body: machine_body(1, 1, [at(1, 1)]) },
    Action { method: "DELETE", path: "/machines/1" },
    Action { method: "PUT", path: "/machines/1/rest", body: rest_body([at(1, 1)]) },
    Action { method: "POST", path: "/machines/1/tests", body: `{"held":[],"registered":[]}` },
    Action { method: "DELETE", path: "/machines/1/tests/1" },
    Action { method: "POST", path: "/machines/1/repair", body: `{"row":1,"column":1}` },
  ]
}

// Returns account 2, a restorer who could do each of those but write to the accounts.
fn set_up_leaver() -> TestClient {
  rita = add_account("rita", "restorer")
  _ = log(rita, add_machine([at(1, 1)]), [at(1, 1)], [])
  rita
}

// Returns the rows as they were when the lock-out was answered.
fn lock_out_leaver() -> List<List<Text?>> {
  expect restorer().post("/accounts/2/token", "").status() == 201
  all_rows()
}

test "a request that ends after its sender was locked out is refused, whatever it asks" {
  set_time_limit(2m)
  action = each(reads() + writes())
  with_server(() => {
    rita = set_up_leaver().with_slow_body(2s)
    (late, at_lockout) = tasks.all(
      () => rita.call(action.method, action.path, action.body),
      () => {
        _ = tasks.sleep(1s)
        lock_out_leaver()
      },
    )

    expect late.status() == 401 and all_rows() == at_lockout
  })
}

test "a write that races a lock-out is saved before that is answered, or never" {
  set_time_limit(5m)
  action = each(writes())
  with_server(() => {
    rita = set_up_leaver()
    (reply, at_lockout) = simulate(only: [], () => {
      tasks.all(() => rita.call(action.method, action.path, action.body), () => lock_out_leaver())
    })

    expect all_rows() == at_lockout
    if action.path.starts_with("/accounts") {
      expect reply.status() is 403 | 401
    } else if action.method == "PUT" or action.path.ends_with("/repair") {
      expect reply.status() is 200 | 401
    } else {
      expect reply.status() is 201 | 204 | 401
    }
  })
}

test "of two tokens that are issued for an account at once, just one works" {
  with_server(() => {
    ann = add_apprentice("ann")
    tokens = tasks.map_index(2, _ => restorer().post("/accounts/2/token", "").text_at("token"))
    statuses = tokens.map(token => with_token("ann", token).get("/machines").status())
    expect statuses == [200, 401] or statuses == [401, 200]
    expect ann.get("/machines").status() == 401
  })
}
