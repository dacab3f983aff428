// The database's own rules. No route can break these, so the tests send plain statements.
import sql
import ../bench { at }
import ../grid { Line }
import ../main { with_server }
import ./helpers/requests { add_apprentice, add_machine, count_tests, log, restorer, set_rest }
import ./helpers/rigs { add_rig, hiding_rig }
import ./helpers/rows { expect_refused, refusal_of }

with main

// Adds a test to the first machine, with one word in each of its sets.
fn stored_test(row: Line, closed: Int?, registered: Int?) -> sql.Statement {
  """
    insert into test (machine_id, logged_by, held, registered)
    select 1, 1,
      array_agg(case when row_no = {row} then {closed} else 0 end order by row_no),
      array_agg(case when row_no = {row} then {registered} else 0 end order by row_no)
    from generate_series(1, 16) as row_no
    """
}

test "the database refuses a test that holds an unfitted switch or leaves its grid" {
  with_server(() => {
    machine = add_machine([at(1, 1), at(3, 4)])
    _ = add_machine(bench.full_grid(3, 4))  // Another machine's switches don't count.
    expect refusal_of(stored_test(3, closed: 0b1000, registered: 0b1111)) is none

    for (row, word) in [(1, 0b1000), (3, 0b1001), (2, 1), (16, 1), (1, 1 << 16), (1, -1)] {
      expect_refused("held_is_fitted", stored_test(row, closed: word, registered: 0))
    }

    for (row, word) in [(3, 0b10000), (4, 1), (16, 1), (1, 1 << 16), (1, -1)] {
      expect_refused("registered_is_in_grid", stored_test(row, closed: 0, registered: word))
    }

    expect_refused("held_is_fitted", stored_test(1, closed: none, registered: 0))
    expect_refused("registered_is_in_grid", stored_test(1, closed: 0, registered: none))
    expect count_tests(machine) == 1
  })
}

test "the database refuses a test that registers a crossing that its machine hides" {
  with_server(() => {
    (hiding, plain) = (add_rig(hiding_rig(), 2, 3), add_machine([at(2, 2)]))
    expect refusal_of(stored_test(2, closed: 0, registered: 0b101)) is none
    expect_refused("registered_is_shown", stored_test(2, closed: 0, registered: 0b111))
    expect_refused("registered_is_shown", "delete from switch where row_no = 2 and column_no = 3")
    expect count_tests(hiding) == 1

    expect log(restorer(), plain, [], [at(1, 1)]).status() == 201
    expect_refused("registered_is_shown", "update machine set hides_unfitted = true")
  })
}

test "the database keeps a grid under its switches and tests, and never changes a test" {
  with_server(() => {
    (ann, machine) = (add_apprentice("ann"), add_machine([at(1, 1), at(2, 2)]))
    logged = log(ann, machine, [at(1, 1)], [at(3, 4)])

    expect_refused("switch_is_in_grid", "insert into switch values (1, 4, 1, 'Too low')")
    expect_refused("switch_is_in_grid", "insert into switch values (1, 1, 5, 'Too far')")
    expect_refused("held_is_fitted", "delete from switch where row_no = 1")
    expect_refused("registered_is_in_grid", "update machine set rows = 2")
    expect_refused("registered_is_in_grid", "update machine set columns = 3")
    expect_refused("test_is_final", "update test set logged_by = 1")
    expect_refused("test_is_final", "update test set registered = held")
    expect ann.get("{machine}/tests").json_at("items.0") == logged.body
  })
}

test "the database refuses a resting switch that isn't fitted, or a second that's always closed" {
  with_server(() => {
    _ = set_rest(add_machine([at(1, 1), at(1, 2)]), [], at(1, 1))
    expect_refused("fkey", "insert into resting_switch values (1, 2, 2, 'closed')")
    expect_refused("pkey", "insert into resting_switch values (1, 1, 1, 'closed')")
    expect_refused(
      "one_always_closed",
      "insert into resting_switch values (1, 1, 2, 'always_closed')",
    )
  })
}

test "the database refuses a test in which the always-closed switch is open" {
  with_server(() => {
    _ = set_rest(add_machine([at(3, 1), at(3, 4)]), [at(3, 1)], at(3, 4))
    expect refusal_of(stored_test(3, closed: 0b1000, registered: 0)) is none
    expect_refused("always_closed_is_held", stored_test(3, closed: 0b1, registered: 0))

    expect refusal_of("delete from resting_switch where column_no = 4") is none
    expect_refused("always_closed_is_held", "update resting_switch set rests_as = 'always_closed'")
  })
}
