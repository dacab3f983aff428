// How the server is started for a test, on a real database and a simulated network and clock, and
// the tests of starting it. The tests of its routes are in scenes/, by subject.
import sql
import server/db { Schema }
import server/scenarios { start }
import server/test_db
import ./bench { at }
import ./scenes/helpers/replies {
  empty_rest, expect_verdict, outhole_rest, positions_at, switches_json,
}
import ./scenes/helpers/requests {
  add_apprentice, add_machine, count_tests, diagnosis_of, log, rest_of, restorer, set_rest,
}
import ./scenes/helpers/rigs { add_resting_comet, gapped }
import ./scenes/helpers/rows { all_rows, expect_refused, refusal_of }

// This isn't `with main`, since then no test could have other secrets.
with scenarios

with Keys, KeyChecks = secrets()

pub fn with_server(scene: fn()) { test_db.run(main, database.Migrations.steps, scene) }

// The same, on a database that starts with these rows.
pub fn with_rows(inserts: Sql, scene: fn()) {
  test_db.run(main, database.Migrations.steps, inserts: [inserts], scene)
}

// ## Starting and staying up

test "the server won't start with an admin's token of under 16 bytes"
    with Keys, KeyChecks = secrets("fifteen letters") {
  test_db.run(main, database.Migrations.steps, autostart: false, () => {
    since = scenarios.checkpoint()
    start([])
    expect since.exit_codes() == [2] and since.was_logged("under 16 bytes")
  })
}

test "while the database is away, a token is neither let in nor called wrong" {
  with_server(() => {
    (ann, machine) = (add_apprentice("ann"), add_machine([at(1, 1)]))
    scenarios.set_peer("sql", :down)
    for client in [ann, restorer()] {
      expect client.get("{machine}/diagnosis").status() == 503
      expect log(client, machine, [], []).status() == 503
    }

    scenarios.set_peer("sql", :ok)
    expect scenarios.becomes_true(1m, () => ann.get(machine).status() == 200)
    expect count_tests(machine) == 0
  })
}

// ## Databases that older builds left

// The migrations that older builds had. Each list stops just short of the step that's named.
const before_grid_rules = database.Migrations.steps[..7]       // switch_is_in_grid
const before_hides_unfitted = database.Migrations.steps[..11]  // add_machine_hides_unfitted
const before_rests = database.Migrations.steps[..13]           // create_resting_switch

test "a database from before its rules on grids is upgraded with its tests" {
  old_rows: Sql = """
    insert into machine (name, rows, columns) values ('Comet', 16, 16);
    insert into switch values (1, 16, 16, 'Tilt');
    insert into test (machine_id, logged_by, held, registered)
    values (1, 1, array_fill(0, array[15]) || 32768, array_fill(65535, array[16]))
    """
  test_db.run(main, before_grid_rules, inserts: [old_rows], () => {
    expect count_tests("/machines/1") == 1
    expect_refused("test_is_final", "update test set registered = held")
  })
}

test "an older account with a blank name is still listed" {
  blank: Sql = "insert into account (name, role) values ('  ', 'apprentice')"
  test_db.run(main, before_hides_unfitted, inserts: [blank], () => {
    expect restorer().get("/accounts").text_at("items.1.name") == "  "
  })
}

test "a machine from before hides_unfitted hides nothing, and keeps its tests and its diagnosis" {
  // Its one test has a phantom at row 2, column 2, where there's no switch.
  old_rows: Sql = """
    insert into machine (name, rows, columns) values ('Comet', 2, 2);
    insert into switch values (1, 1, 1, 'Left sling'), (1, 1, 2, 'Spinner'), (1, 2, 1, 'Outhole');
    insert into test (machine_id, logged_by, held, registered)
    values (1, 1, '\{3,1}' || array_fill(0, array[14]), '\{3,3}' || array_fill(0, array[14]))
    """
  test_db.run(main, before_hides_unfitted, inserts: [old_rows], () => {
    expect restorer().get("/machines/1").json_at("hides_unfitted") == "false"
    expect restorer().get("/machines").json_at("items.0.hides_unfitted") == "false"
    expect count_tests("/machines/1") == 1

    found = diagnosis_of("/machines/1")
    expect_verdict(found, "found", [:shorted(at(1, 1))])
    expect found.json_at("phantoms.0.at") == `{"row":2,"column":2}`
  })
}

test "a machine from before rests keeps its tests and its diagnosis, and can be given one" {
  // Its one test holds the sling and the outhole.
  old_rows: Sql = """
    insert into machine (name, rows, columns) values ('Comet', 2, 2);
    insert into switch
    values (1, 1, 1, 'Left sling'), (1, 1, 2, 'Spinner'), (1, 2, 1, 'Outhole'), (1, 2, 2, 'Tilt');
    insert into test (machine_id, logged_by, held, registered)
    values (1, 1, '\{1,1}' || array_fill(0, array[14]), '\{1,1}' || array_fill(0, array[14]))
    """
  test_db.run(main, before_rests, inserts: [old_rows], () => {
    (machine, listed) = ("/machines/1", restorer().get("/machines/1/tests"))
    expect rest_of(machine) == empty_rest and listed.json_at("items.0.opened") == "[]"
    expect positions_at(listed, "items.0.held") == [at(1, 1), at(2, 1)]

    before = diagnosis_of(machine)
    suspects = bench.truths(bench.full_grid(2, 2))
      .filter(truth => truth != :reversed(at(1, 1)) and truth != :reversed(at(2, 1)))
    expect_verdict(before, "keep_testing", suspects)
    expect before.json_at("next_test.hold") == switches_json([at(1, 2), at(1, 1), at(2, 2)])
    expect before.json_at("next_test.open") == "[]"

    expect set_rest(machine, [at(2, 2)], at(2, 1)).status() == 200
    expect_verdict(diagnosis_of(machine), "keep_testing", suspects)
  })
}

// ## Going back to an older build

type BeforeRests {}
BeforeRests is Schema { steps = before_rests }

// Given "older", this starts as that build did, but exits with 0 where that would serve.
fn either_build() -> u8 {
  if not Env.args().any(word => word == "older") { return main() }

  {
    var opened = db.open_from_settings(db.all_serializable())
    opened.migrate<BeforeRests>()
  } catch e {
    Log.line("{e}")
    return 1
  }

  0
}

// Stops this build, and returns the exit codes of the older one.
fn start_older_build() -> List<Int> {
  scenarios.send_sigterm()
  since = scenarios.checkpoint()
  start(["older"])
  since.exit_codes()
}

test "a build from before rests won't start once this one has, on a new database or on its own" {
  migrations = each([], before_rests)
  test_db.run(either_build, migrations, () => {
    expect start_older_build() == [1]
    start(["this"])
    expect rest_of(add_resting_comet()) == outhole_rest
  })
}

test "a database that has rests but lets older builds start keeps its rows, and then refuses them" {
  test_db.run(either_build, database.Migrations.steps, () => {
    (ann, machine) = (add_apprentice("ann"), add_machine(gapped()))
    _ = set_rest(machine, [at(2, 1)], at(2, 3))
    _ = log(ann, machine, [at(1, 1)], [at(1, 1), at(2, 1), at(2, 3)])
    (rows, diagnosis) = (all_rows(), diagnosis_of(machine))

    // The first builds with rests left the database like this.
    expect refusal_of("update st_step set blocks_rollback = false") is none
    expect start_older_build() == [0]

    start(["this"])
    expect start_older_build() == [1]
    start(["this"])
    expect all_rows() == rows and ann.get("{machine}/diagnosis").body == diagnosis.body
  })
}
