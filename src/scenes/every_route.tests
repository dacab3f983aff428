// These tests find the routes by themselves, including any that are added later.
import server/access_test { Customer }
import server/request_search
import server/test_db
import ../bench { at }
import ../main { with_server }
import ./helpers/requests {
  add_account, add_apprentice, add_machine, log, machine_body, restorer, set_rest,
}

with main

fn set_up_apprentice(name: Str) -> Customer {
  (apprentice, machine) = (add_apprentice(name), add_machine(bench.full_grid(2, 2)))
  _ = restorer().put("{machine}/rest", set_rest(machine, [at(2, 2)], at(2, 1)).body)
  _ = log(restorer(), machine, [at(1, 2)], [at(1, 2), at(2, 1)], opened: [at(2, 2)])
  id = log(apprentice, machine, [at(1, 1)], [at(1, 1), at(2, 1), at(2, 2)]).int_at("logged_by")
  mistake = log(apprentice, machine, [at(1, 1)], []).int_at("id")
  _ = apprentice.delete("{machine}/tests/{mistake}")
  Customer {
    people: [apprentice],
    staff: [restorer()],
    staff_only: [
      "POST /accounts/*",
      "POST /machines",
      "DELETE /machines/:id",
      "PUT /machines/:id/rest",
    ],
    never_changes: [
      ([apprentice], "select account::text from account"),
      ([apprentice], "select * from machine"),
      ([apprentice], "select * from switch"),
      ([apprentice], "select * from resting_switch"),
      ([apprentice], "select * from test where logged_by <> {id}"),
    ],
  }
}

test "no route lets an apprentice change anything but their own tests" {
  set_time_limit(5m)
  access_test.run(with_server, set_up_apprentice, [:shared("/*")], read_rows: test_db.rows)
}

fn set_up_restorer(name: Str) -> Customer {
  added = add_account(name, "restorer")
  id = added.post("/machines", machine_body(1, 4, bench.full_grid(1, 4))).int_at("id")
  (machine, resting) = ("/machines/{id}", [at(1, 2), at(1, 3)])
  _ = added.put("{machine}/rest", set_rest(machine, resting, at(1, 4)).body)
  _ = log(added, machine, [at(1, 1)], [at(1, 1), at(1, 4)], opened: resting)
  Customer {
    people: [added],
    staff: [restorer()],
    staff_only: ["POST /accounts/*"],
    never_changes: [([added], "select account::text from account")],
  }
}

test "no route lets a restorer add an account or change a token" {
  set_time_limit(5m)
  access_test.run(with_server, set_up_restorer, [:shared("/*")], read_rows: test_db.rows)
}

test "no request makes the server panic or answer 500" (seed: request_search.Seed) {
  set_time_limit(5m)
  request_search.run(with_server, seed, set_up_apprentice)
}
