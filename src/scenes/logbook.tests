// Logging, listing and withdrawing tests.
import json
import tasks
import server/db
import server/scenarios { Reply }
import server/test_db
import ../bench { Rig, at }
import ../grid { Position, Switches }
import ../main { with_server }
import ../planner
import ./helpers/replies { expect_bad_request, position_fields }
import ./helpers/requests {
  add_apprentice, add_machine, count_tests, diagnosis_of, log, machine_body, restorer, with_token,
}
import ./helpers/rigs { add_comet, add_rig, hiding_rig }

with main

test "a test is kept as two sets, under its machine and its author" {
  with_server(() => {
    (ann, fitted) = (add_apprentice("ann"), [at(1, 2), at(3, 1)])
    (machine, other) = (add_machine(fitted), add_machine(fitted))
    added = log(ann, machine, [at(3, 1), at(1, 2), at(3, 1)], [at(3, 4)])
    expect added.status() == 201 and added.int_at("logged_by") == 2
    expect added.json_at("held") == `[{"row":1,"column":2},{"row":3,"column":1}]`
    expect added.json_at("registered") == `[{"row":3,"column":4}]`

    expect add_apprentice("bo").get("{machine}/tests").json_at("items.0") == added.body
    expect count_tests(other) == 0
    expect restorer().delete(machine).status() == 204
    expect ann.get("{machine}/tests").status() == 404 and log(ann, machine, [], []).status() == 404
  })
}

test "a test that the machine couldn't have had is refused" {
  with_server(() => {
    (ann, machine) = (add_apprentice("ann"), add_machine([at(1, 1)]))
    for (held, registered, problem) in [
      (at(1, 2), at(1, 1), "no_such_switch"),
      (at(1, 1), at(4, 1), "outside_grid"),
      (at(1, 1), at(1, 5), "outside_grid"),
    ] {
      reply = log(ann, machine, [held], [registered])
      expect reply.status() == 400 and reply.contains(problem)
    }

    // Leaving the list out mustn't be taken to mean that nothing registered.
    expect ann.post("{machine}/tests", `{"held":[{"row":1,"column":1}]}`).status() == 400
    expect count_tests(machine) == 0
  })
}

test "a test with several mistakes is refused for each in turn" {
  with_server(() => {
    machine = add_rig(Rig { ..hiding_rig(), openable: [at(2, 1)] }, 2, 3)
    var held: List<Position> = [at(2, 1), at(2, 2)]
    var opened: List<Position> = [at(2, 1), at(1, 1)]
    var registered: List<Position> = [at(2, 2), at(3, 1)]
    var reply = log(restorer(), machine, held, registered, opened)
    expect_bad_request(reply, "no_such_switch", "Row 2, column 2 has no switch to hold.")

    held = [at(2, 1)]
    reply = log(restorer(), machine, held, registered, opened)
    expect_bad_request(
      reply,
      "cannot_open",
      "Row 1, column 1 has no resting switch that can be opened.",
    )

    opened = [at(2, 1)]
    reply = log(restorer(), machine, held, registered, opened)
    expect_bad_request(reply, "held_and_opened", "Row 2, column 1 can't be both held and opened.")

    held = []
    reply = log(restorer(), machine, held, registered, opened)
    expect_bad_request(reply, "outside_grid", "Row 3, column 1 is outside the grid.")

    registered = [at(2, 2)]
    reply = log(restorer(), machine, held, registered, opened)
    expect_bad_request(
      reply,
      "hidden_crossing",
      "Row 2, column 2 has no switch, so this machine doesn't show it.",
    )

    expect log(restorer(), machine, held, [], opened).status() == 201
  })
}

test "a test is withdrawn only by its author or a restorer" {
  with_server(() => {
    (ann, bo) = (add_apprentice("ann"), add_apprentice("bo"))
    (machine, other) = (add_machine([at(1, 1)]), add_machine([at(1, 1)]))
    for _ in 0..2 { _ = log(ann, machine, [], []) }

    expect bo.delete("{machine}/tests/1").status() == 404
    expect ann.delete("{other}/tests/1").status() == 404
    expect ann.delete("{machine}/tests/1").status() == 204 and count_tests(machine) == 1
    expect restorer().delete("{machine}/tests/2").status() == 204 and count_tests(machine) == 0
  })
}

// ## Positions that carry names

// Both lists are JSON, and are sent just as they are.
fn log_json(machine: Str, held: Str, registered: Str) -> Reply {
  restorer().post("{machine}/tests", "\{\"held\":{held},\"registered\":{registered}}")
}

test "a proposal's hold is logged as it was given, and its names aren't stored" {
  with_server(() => {
    machine = add_comet()
    hold = diagnosis_of(machine).json_at("next_test.hold")
    expect hold.contains("Left sling")
    added = log_json(machine, hold, hold)
    expect added.status() == 201

    positions = json.encode([at(1, 1), at(1, 2), at(2, 1)])
    expect added.json_at("held") == positions and added.json_at("registered") == positions
    expect restorer().get("{machine}/tests").json_at("items") == "[{added.body}]"
    expect diagnosis_of(machine).int_at("suspects.size") == 5
  })
}

test "a position's name is ignored, but it has to be text, and no other field is taken" {
  with_server(() => {
    machine = add_comet()
    for name in ["Tilt", "", "x".repeat(101), "a\u{0}b"] {
      sent = "[\{{position_fields(at(1, 2))},\"name\":{json.quote(name)}}]"
      added = log_json(machine, sent, sent)
      expect added.status() == 201
      expect added.json_at("held") == `[{"row":1,"column":2}]`
      expect added.json_at("registered") == `[{"row":1,"column":2}]`
    }

    for bad in [
      `[{"row":1,"column":2,"colour":"red"}]`,
      `[{"row":1,"column":2,"name":7}]`,
      `[{"row":1,"column":2,"name":null}]`,
      `[{"name":"Spinner"}]`,
    ] {
      expect log_json(machine, bad, "[]").status() == 400
      expect log_json(machine, "[]", bad).status() == 400
    }

    expect count_tests(machine) == 4
  })
}

test "any list of switches that the service gives can be logged unchanged" (
  others: List<Position>,
  max_held: planner.MaxHeld,
) {
  set_time_limit(2m)
  with_server(() => {
    corner = [at(1, 1), at(1, 2), at(2, 1)]
    fitted = Switches.of(corner + others).list()
    body = machine_body(16, 16, fitted, hides_unfitted: false)
    recorded = restorer().post("/machines", body)
    machine = "/machines/{recorded.int_at("id")}"
    proposed = restorer().get("{machine}/diagnosis?max_held={max_held}")
    logged = log(restorer(), machine, corner, corner + [at(2, 2)])

    for given in [
      recorded.json_at("switches"),
      proposed.json_at("next_test.hold"),
      proposed.json_at("next_test.outcomes.0.registered"),
      logged.json_at("held"),
      diagnosis_of(machine).json_at("phantoms.0.through"),
    ] {
      added = log_json(machine, given, given)
      positions = json.encode(Switches.of(json.decode<List<Position>>(given)).list())
      expect added.status() == 201
      expect added.json_at("held") == positions and added.json_at("registered") == positions
    }
  })
}

// ## Retries and races

test "a test that's sent again under its key counts once, whatever fails" {
  set_time_limit(5m)
  with_server(() => {
    ann = add_apprentice("ann").with_header("idempotency-key", "first try")
    machine = add_machine([at(1, 1)])
    _ = simulate(() => log(ann, machine, [at(1, 1)], []))
    expect log(ann, machine, [at(1, 1)], []).status() == 201
    expect count_tests(machine) == 1
  })
}

test "a key counts once for each apprentice, even if its repeats overlap or follow a withdrawal" {
  with_server(() => {
    people = ["ann", "bo"].map(name => add_apprentice(name).with_header("idempotency-key", "1"))
    machine = add_machine([at(1, 1)])
    replies = tasks.map_index(4, i => log(people[i % 2], machine, [at(1, 1)], []))
    for i, reply in replies {
      expect reply.status() == 201 and reply.int_at("logged_by") == 2 + i % 2
      expect reply.body == replies[i % 2].body
    }

    expect diagnosis_of(machine).int_at("tests") == 2

    expect restorer().delete("{machine}/tests/{replies[0].int_at("id")}").status() == 204
    expect log(people[0], machine, [at(1, 1)], []).body == replies[0].body
    expect restorer().get("{machine}/tests").json_at("items") == "[{replies[1].body}]"
  })
}

test "a key can't be used again for another machine or another test" {
  with_server(() => {
    (first, second) = (add_comet(), add_comet())
    ann = add_apprentice("ann").with_header("idempotency-key", "1")
    expect log(ann, first, [at(1, 1)], [at(1, 1)]).status() == 201
    for reply in [log(ann, second, [at(1, 1)], [at(1, 1)]), log(ann, first, [], [])] {
      expect reply.status() == 409 and reply.text_at("code") == "key_reused"
    }

    expect count_tests(first) == 1 and count_tests(second) == 0
  })
}

test "a key belongs to its account, so it still counts once under a new token" {
  with_server(() => {
    (ann, machine) = (add_apprentice("ann"), add_machine([at(1, 1)]))
    first = log(ann.with_header("idempotency-key", "1"), machine, [], [])
    renewed = with_token("ann", restorer().post("/accounts/2/token", "").text_at("token"))
    expect log(renewed.with_header("idempotency-key", "1"), machine, [], []).body == first.body
    expect count_tests(machine) == 1
  })
}

test "of three who race to withdraw a test, just one does, and never the other apprentice" {
  set_time_limit(2m)
  with_server(() => {
    people = [add_apprentice("ann"), restorer(), add_apprentice("bo")]
    machine = add_machine([at(1, 1)])
    (_, kept) = (log(people[0], machine, [], []), log(people[0], machine, [], []))
    statuses = simulate(only: [], () => {
      tasks.map_index(3, i => people[i].delete("{machine}/tests/1").status())
    })

    expect statuses == [204, 404, 404] or statuses == [404, 204, 404]
    expect restorer().get("{machine}/tests").json_at("items") == "[{kept.body}]"
  })
}

test "apprentices who log at the same time all have their tests kept" {
  with_server(() => {
    fitted = bench.full_grid(1, 3)
    (people, machine) = (["ann", "bo", "cy"].map(name => add_apprentice(name)), add_machine(fitted))
    replies = tasks.map_index(3, i => log(people[i], machine, [fitted[i]], [fitted[i]]))
    listed = restorer().get("{machine}/tests")
    expect listed.int_at("items.size") == 3
    expect replies.all(reply => reply.status() == 201 and listed.body.contains(reply.body))
  })
}

test "a test that races its machine's deletion is refused or goes with it" {
  set_time_limit(2m)
  with_server(() => {
    (ann, machine) = (add_apprentice("ann"), add_machine([at(1, 1)]))
    statuses = simulate(only: [], () => {
      tasks.map_index(3, i => match i {
        0 => restorer().delete(machine).status()
        1 => log(ann, machine, [at(1, 1)], []).status()
        else => diagnosis_of(machine).status()
      })
    })

    expect statuses is [204, 201 | 404, 200 | 404]
    expect test_db.rows("select id from test union all select machine_id from switch").is_empty()
  })
}

test "of two apprentices who race for a logbook's last line, one is refused" {
  with_server(() => {
    (people, machine) = ([add_apprentice("ann"), add_apprentice("bo")], add_machine([at(1, 1)]))
    _ = log(people[0], machine, [], [])
    with db.Pool = db.new_pool(), db.Db = test_db.of_scene() {
      _ = db.execute("""
        insert into test (machine_id, logged_by, held, registered)
        select machine_id, logged_by, held, registered from test, generate_series(1, 998)
        """)
    }

    statuses = tasks.map_index(2, i => log(people[i], machine, [], []).status())
    expect statuses.has(201) and statuses.has(409)
    expect log(people[0], add_machine([at(1, 1)]), [], []).status() == 201
  })
}
