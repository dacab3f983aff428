// These tests run the real server beside an empty database, on a simulated network and clock.
import json { Json }
import sql
import tasks
import server/access_test { Customer }
import server/db { Schema }
import server/request_search
import server/scenarios { Reply, TestClient, anonymous, kill, start }
import server/test_db
import ./bench { Rig, at }
import ./circuit { Suspect }
import ./grid { Position, Switches }
import ./scenes/helpers/replies {
  empty_rest, expect_verdict, outhole_rest, positions_at, switch_fields, switches_json, trace_json,
}
import ./scenes/helpers/requests {
  add_account, add_apprentice, add_machine, count_tests, diagnosis_of, log, machine_body, repair,
  rest_of, restorer, set_rest,
}
import ./scenes/helpers/rigs {
  add_comet, add_resting_comet, add_rig, closed_by, comet, follow_proposals, gapped, hiding_rig,
  log_proposal,
}
import ./scenes/helpers/rows { all_rows, expect_refused, refusal_of }

// This isn't `with main`, since then no test could have other secrets.
with scenarios

with Keys, KeyChecks = secrets()

pub fn with_server(scene: fn()) { test_db.run(main, database.Migrations.steps, scene) }

// ## Starting and staying up

test "the server won't start with an admin's token of under 16 bytes"
    with Keys, KeyChecks = secrets("fifteen letters") {
  test_db.run(main, database.Migrations.steps, autostart: false, () => {
    since = scenarios.checkpoint()
    start([])
    expect since.exit_codes() == [2] and since.was_logged("under 16 bytes")
  })
}

test "while the database is away, a token is neither let in nor called wrong" {
  with_server(() => {
    (ann, machine) = (add_apprentice("ann"), add_machine([at(1, 1)]))
    scenarios.set_peer("sql", :down)
    for client in [ann, restorer()] {
      expect client.get("{machine}/diagnosis").status() == 503
      expect log(client, machine, [], []).status() == 503
    }

    scenarios.set_peer("sql", :ok)
    expect scenarios.becomes_true(1m, () => ann.get(machine).status() == 200)
    expect count_tests(machine) == 0
  })
}

// ## Databases that older builds left

// The migrations that older builds had. Each list stops just short of the step that's named.
const before_grid_rules = database.Migrations.steps[..7]       // switch_is_in_grid
const before_hides_unfitted = database.Migrations.steps[..11]  // add_machine_hides_unfitted
const before_rests = database.Migrations.steps[..13]           // create_resting_switch

test "a database from before its rules on grids is upgraded with its tests" {
  old_rows: Sql = """
    insert into machine (name, rows, columns) values ('Comet', 16, 16);
    insert into switch values (1, 16, 16, 'Tilt');
    insert into test (machine_id, logged_by, held, registered)
    values (1, 1, array_fill(0, array[15]) || 32768, array_fill(65535, array[16]))
    """
  test_db.run(main, before_grid_rules, inserts: [old_rows], () => {
    expect count_tests("/machines/1") == 1
    expect_refused("test_is_final", "update test set registered = held")
  })
}

test "an older account with a blank name is still listed" {
  blank: Sql = "insert into account (name, role) values ('  ', 'apprentice')"
  test_db.run(main, before_hides_unfitted, inserts: [blank], () => {
    expect restorer().get("/accounts").text_at("items.1.name") == "  "
  })
}

test "a machine from before hides_unfitted hides nothing, and keeps its tests and its diagnosis" {
  // Its one test has a phantom at row 2, column 2, where there's no switch.
  old_rows: Sql = """
    insert into machine (name, rows, columns) values ('Comet', 2, 2);
    insert into switch values (1, 1, 1, 'Left sling'), (1, 1, 2, 'Spinner'), (1, 2, 1, 'Outhole');
    insert into test (machine_id, logged_by, held, registered)
    values (1, 1, '\{3,1}' || array_fill(0, array[14]), '\{3,3}' || array_fill(0, array[14]))
    """
  test_db.run(main, before_hides_unfitted, inserts: [old_rows], () => {
    expect restorer().get("/machines/1").json_at("hides_unfitted") == "false"
    expect restorer().get("/machines").json_at("items.0.hides_unfitted") == "false"
    expect count_tests("/machines/1") == 1

    found = diagnosis_of("/machines/1")
    expect_verdict(found, "found", [:shorted(at(1, 1))])
    expect found.json_at("phantoms.0.at") == `{"row":2,"column":2}`
  })
}

test "a machine from before rests keeps its tests and its diagnosis, and can be given one" {
  // Its one test holds the sling and the outhole.
  old_rows: Sql = """
    insert into machine (name, rows, columns) values ('Comet', 2, 2);
    insert into switch
    values (1, 1, 1, 'Left sling'), (1, 1, 2, 'Spinner'), (1, 2, 1, 'Outhole'), (1, 2, 2, 'Tilt');
    insert into test (machine_id, logged_by, held, registered)
    values (1, 1, '\{1,1}' || array_fill(0, array[14]), '\{1,1}' || array_fill(0, array[14]))
    """
  test_db.run(main, before_rests, inserts: [old_rows], () => {
    (machine, listed) = ("/machines/1", restorer().get("/machines/1/tests"))
    expect rest_of(machine) == empty_rest and listed.json_at("items.0.opened") == "[]"
    expect positions_at(listed, "items.0.held") == [at(1, 1), at(2, 1)]

    before = diagnosis_of(machine)
    suspects = bench.truths(bench.full_grid(2, 2))
      .filter(truth => truth != :reversed(at(1, 1)) and truth != :reversed(at(2, 1)))
    expect_verdict(before, "keep_testing", suspects)
    expect before.json_at("next_test.hold") == switches_json([at(1, 2), at(1, 1), at(2, 2)])
    expect before.json_at("next_test.open") == "[]"

    expect set_rest(machine, [at(2, 2)], at(2, 1)).status() == 200
    expect_verdict(diagnosis_of(machine), "keep_testing", suspects)
  })
}

// ## Going back to an older build

type BeforeRests {}
BeforeRests is Schema { steps = before_rests }

// Given "older", this starts as that build did, but exits with 0 where that would serve.
fn either_build() -> u8 {
  if not Env.args().any(word => word == "older") { return main() }

  {
    var opened = db.open_from_settings(db.all_serializable())
    opened.migrate<BeforeRests>()
  } catch e {
    Log.line("{e}")
    return 1
  }

  0
}

// Stops this build, and returns the exit codes of the older one.
fn start_older_build() -> List<Int> {
  scenarios.send_sigterm()
  since = scenarios.checkpoint()
  start(["older"])
  since.exit_codes()
}

test "a build from before rests won't start once this one has, on a new database or on its own" {
  migrations = each([], before_rests)
  test_db.run(either_build, migrations, () => {
    expect start_older_build() == [1]
    start(["this"])
    expect rest_of(add_resting_comet()) == outhole_rest
  })
}

test "a database that has rests but lets older builds start keeps its rows, and then refuses them" {
  test_db.run(either_build, database.Migrations.steps, () => {
    (ann, machine) = (add_apprentice("ann"), add_machine(gapped()))
    _ = set_rest(machine, [at(2, 1)], at(2, 3))
    _ = log(ann, machine, [at(1, 1)], [at(1, 1), at(2, 1), at(2, 3)])
    (rows, diagnosis) = (all_rows(), diagnosis_of(machine))

    // The first builds with rests left the database like this.
    expect refusal_of("update st_step set blocks_rollback = false") is none
    expect start_older_build() == [0]

    start(["this"])
    expect start_older_build() == [1]
    start(["this"])
    expect all_rows() == rows and ann.get("{machine}/diagnosis").body == diagnosis.body
  })
}

// ## Diagnoses

test "following the proposals finds the failed diode" {
  with_server(() => {
    rig = Rig { fitted: bench.full_grid(3, 4) }
    for truth in [Suspect.shorted(at(2, 4)), :reversed(at(2, 4))] {
      expect_verdict(follow_proposals(add_rig(rig), rig, truth), "found", [truth])
    }
  })
}

test "a healthy machine has no diode blamed, and keeps a short that can't show as a suspect" {
  with_server(() => {
    (square, lone) = (Rig { fitted: bench.full_grid(2, 2) }, Rig { fitted: [at(3, 1)] })
    expect_verdict(follow_proposals(add_rig(square), square, :healthy), "no_fault_shows", [
      :healthy,
    ])

    last = follow_proposals(add_rig(lone), lone, :healthy)
    expect_verdict(last, "no_fault_shows", [:healthy, :shorted(at(3, 1))])
  })
}

test "tests that disagree fit nothing, even after a restart, until one is withdrawn" {
  with_server(() => {
    (ann, machine) = (add_apprentice("ann"), add_machine([at(1, 1)]))
    _ = log(ann, machine, [at(1, 1)], [at(1, 1)])
    _ = log(ann, machine, [at(1, 1)], [])
    kill()
    start([])
    expect diagnosis_of(machine).text_at("verdict") == "nothing_fits"
    expect diagnosis_of(machine).int_at("tests") == 2

    expect ann.delete("{machine}/tests/1").status() == 204
    expect ann.get("{machine}/diagnosis").text_at("verdict") == "found"
    expect diagnosis_of("/machines/2").status() == 404
  })
}

test "a phantom is traced once, even where no switch is fitted" {
  with_server(() => {
    held = [at(1, 2), at(1, 4), at(3, 2)]
    machine = add_machine(held)
    for _ in 0..2 { _ = log(restorer(), machine, held, held + [at(3, 4)]) }

    found = diagnosis_of(machine)
    expect found.int_at("phantoms.size") == 1
    expect found.json_at("phantoms.0.at") == `{"row":3,"column":4}`
    expect json.decode<List<Position>>(found.json_at("phantoms.0.through"))
      == [at(1, 4), at(1, 2), at(3, 2)]
  })
}

test "a fault in any row or column is named, with all 225 phantoms of its tests" {
  set_time_limit(2m)
  with_server(() => {
    for line in 1..=16 {
      diode = at(line, 17 - line)
      truth: Suspect = if line % 3 == 0 { :reversed(diode) } else { :shorted(diode) }
      (cross, phantoms) = (
        bench.full_grid(16, 16).filter(place => place.row == line or place.column == diode.column),
        bench.full_grid(16, 16).filter(place => place.row != line and place.column != diode.column),
      )
      machine = add_machine(cross, rows: 16, columns: 16)

      // Each test has phantoms that the other lacks, and both have those of rows 8 and 9.
      for (first, last) in [(8, 16), (1, 9)] {
        held = cross.filter(place => place.row == line or first <= place.row <= last)
        logged = log(restorer(), machine, held, bench.scan(truth, held))
        expect logged.json_at("held") == json.encode(held)
        expect logged.json_at("registered") == json.encode(bench.scan(truth, held))
      }

      found = diagnosis_of(machine)
      expect_verdict(found, "found", [truth])
      expect found.int_at("tests") == 2
      expect found.json_at("phantoms")
        == "[{phantoms.map(phantom => trace_json(phantom, diode)).join(",")}]"
    }
  })
}

test "following the proposals finds a fault in the far corners of the largest grid" {
  set_time_limit(2m)
  with_server(() => {
    fitted = [at(1, 1), at(1, 16), at(9, 9), at(9, 16), at(16, 1), at(16, 9), at(16, 16)]
    rig = Rig { fitted }
    for truth in [Suspect.shorted(at(16, 16)), :shorted(at(9, 16)), :reversed(at(16, 9))] {
      last = follow_proposals(add_rig(rig, 16, 16), rig, truth)
      expect_verdict(last, "found", [truth])
    }
  })
}

test "a proposal names its switches and every outcome, and no phantom is traced yet" {
  with_server(() => {
    (corner, beside, below, opposite) = (at(9, 12), at(9, 16), at(16, 12), at(16, 16))
    machine = add_machine([corner, beside, below], rows: 16, columns: 16)
    reply = diagnosis_of(machine)
    expect reply.json_at("next_test.hold")
      == "[{[corner, beside, below].map(held => "\{{switch_fields(held)}}").join(",")}]"

    predicted: List<(List<Position>, Int)> = [
      ([corner, beside, below], 3),
      ([corner, beside, below, opposite], 1),
      ([beside, below, opposite], 1),
      ([corner, below], 1),
      ([corner, beside], 1),
    ]
    outcomes = predicted.map(
      ((seen, left)) => json.object().put("registered", seen).put("suspects_left", left).finish()
    )
    expect reply.json_at("next_test.outcomes") == "[{outcomes.join(",")}]"
    expect reply.int_at("suspects.size") == 7 and reply.json_at("phantoms") == "[]"
  })
}

test "a proposal holds three switches, unless more can be held" {
  with_server(() => {
    path = "{add_machine(bench.full_grid(3, 4))}/diagnosis"
    expect restorer().get(path).int_at("next_test.hold.size") == 3
    expect restorer().get("{path}?max_held=5").int_at("next_test.hold.size") == 5
    for bad in [2, 17] {
      expect restorer().get("{path}?max_held={bad}").status() == 400
    }
  })
}

// ## Machines that hide their empty crossings

test "a short is found on a machine that hides one of its phantoms" {
  with_server(() => {
    last = follow_proposals(add_rig(hiding_rig(), 2, 3), hiding_rig(), :shorted(at(1, 1)))
    expect_verdict(last, "found", [:shorted(at(1, 1))])
  })
}

test "a phantom that's missing from an empty crossing only clears a short if the menu would show it" {
  with_server(() => {
    (hiding, plain) = (add_rig(hiding_rig(), 2, 3), add_machine(gapped(), rows: 2, columns: 3))
    first = [at(1, 1), at(1, 2), at(2, 1)]
    for machine in [hiding, plain] { _ = log(restorer(), machine, first, first) }

    others: List<Suspect> = [
      :shorted(at(1, 2)),
      :shorted(at(1, 3)),
      :reversed(at(1, 3)),
      :shorted(at(2, 1)),
      :shorted(at(2, 3)),
      :reversed(at(2, 3)),
    ]
    expect_verdict(diagnosis_of(hiding), "keep_testing", [:healthy, :shorted(at(1, 1))] + others)
    expect_verdict(diagnosis_of(plain), "keep_testing", [:healthy] + others)

    second = [at(1, 1), at(1, 3), at(2, 1)]
    for machine in [hiding, plain] { _ = log(restorer(), machine, second, second + [at(2, 3)]) }
    expect_short_at_corner(hiding)
    expect diagnosis_of(plain).text_at("verdict") == "nothing_fits"
  })
}

// The gapped machine's short at row 1, column 1 is found, with the one phantom that its menu shows.
fn expect_short_at_corner(machine: Str) {
  found = diagnosis_of(machine)
  expect_verdict(found, "found", [:shorted(at(1, 1))])
  expect found.json_at("phantoms") == "[{trace_json(at(2, 3), at(1, 1))}]"
}

test "a test that registers a hidden crossing is refused" {
  with_server(() => {
    (machine, held) = (add_rig(hiding_rig(), 2, 3), [at(1, 1), at(1, 2), at(1, 3), at(2, 1)])
    refused = log(restorer(), machine, held, held + [at(2, 2), at(2, 3)])
    expect refused.status() == 400 and refused.contains("hidden_crossing")
    expect diagnosis_of(machine).int_at("tests") == 0

    expect log(restorer(), machine, held, held + [at(2, 3)]).status() == 201
    expect_short_at_corner(machine)
  })
}

test "following the proposals finds every fault that the menu can show" {
  with_server(() => {
    alike: List<Suspect> = [:healthy, :shorted(at(1, 2))]
    for truth in bench.truths(gapped()) {
      last = follow_proposals(add_rig(hiding_rig(), 2, 3), hiding_rig(), truth)
      if alike.has(truth) {
        expect_verdict(last, "no_fault_shows", alike)
      } else {
        expect_verdict(last, "found", [truth])
      }
    }
  })
}

test "no test is proposed for a short whose only phantom is hidden" {
  with_server(() => {
    fitted = [at(1, 1), at(1, 2), at(2, 1)]
    machine = add_machine(fitted, 2, 2, hides_unfitted: true)
    _ = log(restorer(), machine, fitted, fitted)

    last = diagnosis_of(machine)
    expect_verdict(last, "no_fault_shows", [:healthy] + fitted.map(diode => Suspect.shorted(diode)))
    expect last.json_at("next_test") == "null"
  })
}

// ## Repairs

// The repair was accepted, and lists just these tests, in this order.
fn expect_withdrawn(repaired: Reply, tests: [Reply]) {
  expect repaired.status() == 200
  expect repaired.body == "\{\"withdrawn\":{json.encode(tests.map(test => test.int_at("id")))}}"
}

// The machine has just these tests, as they were when they were logged.
fn expect_kept(machine: Str, tests: [Reply]) {
  expect restorer().get("{machine}/tests").json_at("items")
    == "[{tests.map(test => test.body).join(",")}]"
}

// A Comet's sling is open in this test.
fn log_without_sling(client: TestClient, machine: Str) -> Reply {
  held = [at(1, 2), at(2, 1), at(2, 2)]
  log(client, machine, held, held)
}

// This test shows a short at a Comet's sling.
fn log_sling_short(client: TestClient, machine: Str) -> Reply {
  log(client, machine, [at(1, 1), at(1, 2), at(2, 1)], bench.full_grid(2, 2))
}

test "a repair withdraws the old diode's tests, and the search goes on from the others" {
  with_server(() => {
    (ann, machine) = (add_apprentice("ann"), add_comet())
    (sound, short) = (log_without_sling(ann, machine), log_sling_short(ann, machine))
    found = diagnosis_of(machine)
    expect_verdict(found, "found", [:shorted(at(1, 1))])

    expect_withdrawn(repair(ann, machine, at(1, 1)), [short])
    expect_kept(machine, [sound])
    after = diagnosis_of(machine)
    expect after.int_at("tests") == 1
    expect_verdict(after, "keep_testing", [
      :healthy,
      :shorted(at(1, 1)),
      :reversed(at(1, 1)),
      :shorted(at(1, 2)),
      :shorted(at(2, 1)),
    ])

    last = follow_proposals(machine, comet(), :healthy)
    expect_verdict(last, "no_fault_shows", [:healthy])
  })
}

test "a new diode that went in backward is found, and can be replaced again" {
  with_server(() => {
    (ann, machine) = (add_apprentice("ann"), add_comet())
    (sound, short) = (log_without_sling(ann, machine), log_sling_short(ann, machine))
    expect_withdrawn(repair(ann, machine, at(1, 1)), [short])

    dead = log(ann, machine, [at(1, 1)], [])
    found = diagnosis_of(machine)
    expect_verdict(found, "found", [:reversed(at(1, 1))])
    expect found.json_at("phantoms") == "[]"

    named = `{"row":1,"column":1,"name":"Left sling"}`
    expect_withdrawn(ann.post("{machine}/repair", named), [dead])
    expect_kept(machine, [sound])
  })
}

test "a repair keeps a test where its switch was only a phantom, and another machine's tests" {
  with_server(() => {
    (ann, machine, other) = (add_apprentice("ann"), add_comet(), add_comet())
    (short, elsewhere) = (log_sling_short(ann, machine), log_sling_short(ann, other))
    before = diagnosis_of(machine)
    expect_withdrawn(repair(ann, machine, at(2, 2)), [])
    expect diagnosis_of(machine).body == before.body

    held = positions_at(short, "held")
    clean = log(ann, machine, held, held)
    expect diagnosis_of(machine).text_at("verdict") == "nothing_fits"
    expect_withdrawn(repair(restorer(), machine, at(1, 1)), [short, clean])
    expect_verdict(diagnosis_of(machine), "keep_testing", bench.truths(bench.full_grid(2, 2)))
    expect_kept(other, [elsewhere])
  })
}

test "a repair goes by what rested closed in each test, and not by today's rest" {
  with_server(() => {
    (ann, machine) = (add_apprentice("ann"), add_resting_comet())
    resting = log(ann, machine, [at(1, 1)], [at(1, 1), at(2, 1)])
    opened = log(ann, machine, [at(1, 2)], [at(1, 2)], opened: [at(2, 1)])
    expect set_rest(machine, []).status() == 200
    expect_withdrawn(repair(ann, machine, at(2, 1)), [resting])
    expect_kept(machine, [opened])

    expect set_rest(machine, [at(2, 1)]).status() == 200
    expect_withdrawn(repair(ann, machine, at(2, 1)), [])
    expect_kept(machine, [opened])
  })
}

test "repairing the always-closed switch withdraws every test, and leaves the machine as it was" {
  with_server(() => {
    (ann, machine) = (add_apprentice("ann"), add_comet())
    expect set_rest(machine, [], at(2, 1)).status() == 200
    before = ann.get(machine)
    tests = [at(1, 1), at(1, 2)].map(held => log(ann, machine, [held], [held, at(2, 1)]))
    expect_withdrawn(repair(ann, machine, at(2, 1)), tests)
    expect_kept(machine, [])
    expect ann.get(machine).body == before.body
  })
}

test "a repair that's sent again under its key gets the first reply, and keeps a newer test" {
  with_server(() => {
    (ann, machine) = (add_apprentice("ann"), add_comet())
    (keyed, older) = (ann.with_header("idempotency-key", "1"), log_sling_short(ann, machine))
    expect_withdrawn(repair(keyed, machine, at(1, 1)), [older])

    newer = log_sling_short(ann, machine)
    expect_withdrawn(repair(keyed, machine, at(1, 1)), [older])
    expect_kept(machine, [newer])
  })
}

test "a repair that's refused changes nothing" {
  with_server(() => {
    ann = add_apprentice("ann")
    machine = add_machine([at(1, 1), at(1, 2), at(2, 1)], rows: 2, columns: 2)
    logged = log(ann, machine, [at(1, 1)], [at(1, 1)])
    before = all_rows()
    for (body, problem) in [
      (`{"row":2,"column":2}`, "no_such_switch"),
      (`{"row":3,"column":1}`, "no_such_switch"),
      (`{"row":17,"column":1}`, "row"),
      (`{"row":1}`, "column"),
      (`{"row":1,"column":1,"kind":"shorted"}`, "kind"),
    ] {
      reply = ann.post("{machine}/repair", body)
      expect reply.status() == 400 and reply.contains(problem)
    }

    expect repair(anonymous(), machine, at(1, 1)).status() == 401
    expect repair(ann, "/machines/2", at(1, 1)).status() == 404
    expect all_rows() == before
    expect_kept(machine, [logged])
  })
}

test "an apprentice's repair is refused whole if it would withdraw someone else's test" {
  with_server(() => {
    (ann, bo) = (add_apprentice("ann"), add_apprentice("bo"))
    rita = add_account("rita", "restorer")
    for author in [bo, restorer()] {
      machine = add_comet()
      tests = [ann, author, ann].map(client => log_sling_short(client, machine))
      refused = repair(ann, machine, at(1, 1))
      expect refused.status() == 403 and refused.contains("not_your_test")
      expect_kept(machine, tests)

      expect_withdrawn(repair(rita, machine, at(1, 1)), tests)
      expect_kept(machine, [])
    }
  })
}

test "someone else's test only stops a repair if it's on that machine, with that switch closed" {
  with_server(() => {
    (ann, bo) = (add_apprentice("ann"), add_apprentice("bo"))
    (machine, other) = (add_comet(), add_comet())
    (sound, elsewhere) = (log_without_sling(bo, machine), log_sling_short(bo, other))
    (own, short) = (log_sling_short(ann, machine), log_sling_short(bo, machine))
    keyed = ann.with_header("idempotency-key", "1")
    expect repair(keyed, machine, at(1, 1)).status() == 403

    expect bo.delete("{machine}/tests/{short.int_at("id")}").status() == 204
    expect_withdrawn(repair(keyed, machine, at(1, 1)), [own])
    expect_kept(machine, [sound])
    expect_kept(other, [elsewhere])
  })
}

test "a repair happens whole or not at all, and once under its key, whatever fails" {
  set_time_limit(5m)
  with_server(() => {
    (ann, machine) = (add_apprentice("ann"), add_comet())
    (first, sound, second) = (
      log_sling_short(ann, machine),
      log_without_sling(ann, machine),
      log_sling_short(ann, machine),
    )
    keyed = ann.with_header("idempotency-key", "1")
    reply = simulate(() => repair(keyed, machine, at(1, 1)))
    left = count_tests(machine)
    expect left == 1 or left == 3 and reply.end is not :status(200)

    expect_withdrawn(repair(keyed, machine, at(1, 1)), [first, second])
    expect_kept(machine, [sound])
  })
}

test "a test that races a repair is either listed as withdrawn or kept, unless it isn't theirs to take" {
  set_time_limit(2m)
  is_restorer = each(false, true)
  with_server(() => {
    (ann, bo, machine) = (add_apprentice("ann"), add_apprentice("bo"), add_comet())
    (older, sender) = (log_sling_short(ann, machine), if is_restorer { restorer() } else { ann })
    (racing, repaired) = simulate(only: [], () => {
      tasks.all(() => log_sling_short(bo, machine), () => repair(sender, machine, at(1, 1)))
    })

    expect racing.status() == 201
    if count_tests(machine) == 1 {  // The repair came first.
      expect_withdrawn(repaired, [older])
      expect_kept(machine, [racing])
    } else if is_restorer {
      expect_withdrawn(repaired, [older, racing])
      expect_kept(machine, [])
    } else {
      expect repaired.status() == 403
      expect_kept(machine, [older, racing])
    }
  })
}

test "of two repairs and a withdrawal that race for a test, just one takes it" {
  set_time_limit(2m)
  with_server(() => {
    (ann, rita, machine) = (add_apprentice("ann"), add_account("rita", "restorer"), add_comet())
    (_, kept) = (log_sling_short(ann, machine), log(ann, machine, [], []))
    replies = simulate(only: [], () => {
      tasks.map_index(3, i => match i {
        0 => repair(ann, machine, at(1, 1))
        1 => repair(rita, machine, at(1, 2))
        else => restorer().delete("{machine}/tests/1")
      })
    })

    outcome =
      (replies[0].json_at("withdrawn"), replies[1].json_at("withdrawn"), replies[2].status())
    expect outcome is ("[1]", "[]", 404) | ("[]", "[1]", 404) | ("[]", "[]", 204)
    expect_kept(machine, [kept])
  })
}

// ## Trouble that isn't one diode
// These follow README.md's advice.

test "three switches show that two shorts got a good diode blamed, and then find both" {
  with_server(() => {
    fitted = bench.full_grid(3, 3).filter(place => place != at(1, 3) and place != at(2, 3))
    machine = add_machine(fitted, rows: 3, columns: 3)
    var faults: List<Suspect> = [:shorted(at(1, 1)), :shorted(at(3, 2))]
    (six, three) = (fitted.filter(place => place != at(2, 2)), [at(3, 3), at(3, 1), at(1, 1)])
    expect bench.scan_with(faults, six) == bench.full_grid(3, 3)
    wide = log(restorer(), machine, six, bench.full_grid(3, 3))
    blamed = diagnosis_of(machine)
    expect_verdict(blamed, "found", [:shorted(at(3, 1))])
    expect blamed.json_at("phantoms.0.at") == json.encode(at(1, 3))
    expect positions_at(blamed, "phantoms.0.through") == three

    expect Switches.of(bench.scan_with(faults, three)) == Switches.of(three)
    narrow = log(restorer(), machine, three, three)
    expect diagnosis_of(machine).text_at("verdict") == "nothing_fits"
    for test in [wide, narrow] {
      expect restorer().delete("{machine}/tests/{test.int_at("id")}").status() == 204
    }

    var latest = diagnosis_of(machine)
    while latest.text_at("verdict") is "keep_testing" | "found" {
      if latest.text_at("verdict") == "keep_testing" {
        reported = bench.scan_with(faults, closed_by(latest, Rig { fitted }))
        expect log_proposal(latest, machine, reported).status() == 201
      } else {
        diode = json.decode<Position>(latest.json_at("suspects.0"))
        expect faults.has(:shorted(diode))
        expect_verdict(latest, "found", [:shorted(diode)])
        faults.retain(fault => fault != :shorted(diode))
        expect repair(restorer(), machine, diode).status() == 200
      }

      latest = diagnosis_of(machine)
    }

    expect faults.is_empty()
    expect_verdict(latest, "no_fault_shows", [:healthy, :shorted(at(3, 3))])
  })
}

test "a stuck contact gets a good diode blamed, unless it's put in the rest first" {
  with_server(() => {
    (unwarned, warned, stuck) = (add_comet(), add_comet(), at(2, 2))
    first = diagnosis_of(unwarned)
    _ = log_proposal(first, unwarned, bench.scan(:healthy, closed_by(first, comet()) + [stuck]))
    blamed = diagnosis_of(unwarned)
    expect_verdict(blamed, "found", [:shorted(at(1, 1))])

    expect set_rest(warned, [], stuck).status() == 200
    last = follow_proposals(warned, Rig { ..comet(), always_closed: stuck }, :healthy)
    expect_verdict(last, "no_fault_shows", [:healthy, :shorted(at(1, 1))])
  })
}

// ## Long lists

data Listed is Json { id: Int }
data ListPage is Json { items: List<Listed>, next: Text? }

// Follows `next` to the end of a list, and returns the ids on each page.
fn pages_of(path: Str, after: Str? = none) -> List<List<Int>> {
  reply = restorer().get(if after is some(cursor) { "{path}?after={cursor}" } else { copy path })
  page = json.decode<ListPage>(reply.body)
  var pages: List<List<Int>> = [page.items.map(item => item.id)]
  if page.next is some(next) { pages += pages_of(path, next) }
  pages
}

// The ids from `first` to `last`, in pages of 100.
fn in_pages(first: Int, last: Int, step: Int = 1) -> List<List<Int>> {
  List.filled_by((last - first) / step + 1, i => first + i * step).chunks(100).map(ids => copy ids)
}

// Names fall as ids rise, so a list that's sorted by name is noticed.
const many_rows: Sql = """
  insert into account (name, role)
  select 'Apprentice ' || (999 - n), 'apprentice' from generate_series(2, 201) as n;
  insert into machine (name, rows, columns)
  select 'Machine ' || (999 - n), 1, 1 from generate_series(1, 200) as n;
  insert into switch select id, 1, 1, 'Tilt' from machine;
  insert into test (machine_id, logged_by, held, registered)
  select 2 - n % 2, 1, array_fill(0, array[16]), array_fill(0, array[16])
  from generate_series(1, 500) as n
  """

fn with_many_rows(scene: fn()) {
  test_db.run(main, database.Migrations.steps, inserts: [many_rows], scene)
}

test "following next gives all of a list once, oldest first, and no other machine's tests" {
  with_many_rows(() => {
    expect pages_of("/accounts") == in_pages(1, 201)
    expect pages_of("/machines") == in_pages(1, 200)
    expect pages_of("/machines/1/tests") == in_pages(1, 499, step: 2)
    expect pages_of("/machines/2/tests") == in_pages(2, 500, step: 2)
    expect pages_of("/machines/3/tests") == [[]]

    for list in ["/accounts", "/machines", "/machines/1/tests"] {
      expect restorer().get("{list}?after=nonsense").status() == 400
    }
  })
}

test "a change between two pages skips no test, and a diagnosis reads past the first page" {
  with_many_rows(() => {
    next = restorer().get("/machines/2/tests").text_at("next")
    for id in [2, 200] {
      expect restorer().delete("/machines/2/tests/{id}").status() == 204
    }

    _ = log(restorer(), "/machines/1", [], [])
    expect log(restorer(), "/machines/2", [at(1, 1)], []).int_at("id") == 502
    expect pages_of("/machines/2/tests", next) == in_pages(202, 502, step: 2)

    found = diagnosis_of("/machines/2")
    expect found.text_at("verdict") == "found" and found.int_at("tests") == 249
  })
}

// ## Every route
// These tests find the routes by themselves, including any that are added later.

fn set_up_apprentice(name: Str) -> Customer {
  (apprentice, machine) = (add_apprentice(name), add_machine(bench.full_grid(2, 2)))
  _ = restorer().put("{machine}/rest", set_rest(machine, [at(2, 2)], at(2, 1)).body)
  _ = log(restorer(), machine, [at(1, 2)], [at(1, 2), at(2, 1)], opened: [at(2, 2)])
  id = log(apprentice, machine, [at(1, 1)], [at(1, 1), at(2, 1), at(2, 2)]).int_at("logged_by")
  mistake = log(apprentice, machine, [at(1, 1)], []).int_at("id")
  _ = apprentice.delete("{machine}/tests/{mistake}")
  Customer {
    people: [apprentice],
    staff: [restorer()],
    staff_only: [
      "POST /accounts/*",
      "POST /machines",
      "DELETE /machines/:id",
      "PUT /machines/:id/rest",
    ],
    never_changes: [
      ([apprentice], "select account::text from account"),
      ([apprentice], "select * from machine"),
      ([apprentice], "select * from switch"),
      ([apprentice], "select * from resting_switch"),
      ([apprentice], "select * from test where logged_by <> {id}"),
    ],
  }
}

test "no route lets an apprentice change anything but their own tests" {
  set_time_limit(5m)
  access_test.run(with_server, set_up_apprentice, [:shared("/*")], read_rows: test_db.rows)
}

fn set_up_restorer(name: Str) -> Customer {
  added = add_account(name, "restorer")
  id = added.post("/machines", machine_body(1, 4, bench.full_grid(1, 4))).int_at("id")
  (machine, resting) = ("/machines/{id}", [at(1, 2), at(1, 3)])
  _ = added.put("{machine}/rest", set_rest(machine, resting, at(1, 4)).body)
  _ = log(added, machine, [at(1, 1)], [at(1, 1), at(1, 4)], opened: resting)
  Customer {
    people: [added],
    staff: [restorer()],
    staff_only: ["POST /accounts/*"],
    never_changes: [([added], "select account::text from account")],
  }
}

test "no route lets a restorer add an account or change a token" {
  set_time_limit(5m)
  access_test.run(with_server, set_up_restorer, [:shared("/*")], read_rows: test_db.rows)
}

test "no request makes the server panic or answer 500" (seed: request_search.Seed) {
  set_time_limit(5m)
  request_search.run(with_server, seed, set_up_apprentice)
}
