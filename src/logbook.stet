// Apprentices log which switches they held and opened, and which registered.
import error
import json { Json }
import sql { Row }
import server/db { Db, Page, Tx }
import server/http { Created }
import server/owned
import server/row
import server/row_ids { Id }
import server/verbs { Verbs }
import ./access { Login, Machines, Member, Tests }
import ./grid { Position, Switches, Words }
import ./machines { Machine }
import ./refusals { Refusal }
import ./sent_positions { SentPosition, is_among }
import ./suspects { Test }

pub fn add_routes(edit router: http.Router<Login>) {
  // That's room for all of the largest grid to be held or opened and to register, with every
  // character of every name escaped.
  router.with(http.Options { max_body: 1 << 20 }, group => {
    group.change("POST /machines/:id/tests", log_test)
  })

  router.query("GET /machines/:id/tests", list_tests)
  router.change("DELETE /machines/:id/tests/:test_id", withdraw_test)
}

// A logged test has every switch that was closed, by hand or at rest. The database and the JSON
// both call those `held`.
pub data EntryRow {
  id: Int,
  logged_by: Int,
  logged_at: Moment,
  closed: Words,
  opened: Words,
  registered: Words,
}

EntryRow is Row { closed as "held" }

data Entry {
  id: Int,
  logged_by: Int,
  logged_at: Moment,
  closed: List<Position>,
  opened: List<Position>,
  registered: List<Position>,
}

Entry is Json { closed as "held" }

pub fn EntryRow.test(self) -> Test {
  Test { closed: Switches { words: @closed }, registered: Switches { words: @registered } }
}

fn EntryRow.entry(self) -> Entry {
  test = @test()
  Entry {
    id: @id,
    logged_by: @logged_by,
    logged_at: @logged_at,
    closed: test.closed.list(),
    opened: Switches { words: @opened }.list(),
    registered: test.registered.list(),
  }
}

// All of a machine's tests, oldest first.
pub fn load(caller: Member, edit tx: Tx, id: Id<Machines>) -> List<Test> {
  load_rows(caller, edit tx, id).map(stored => stored.test())
}

pub fn load_rows(caller: Member, edit tx: Tx, id: Id<Machines>) -> List<EntryRow> {
  tx.all<EntryRow>("select * from {access.tests(caller)} where machine_id = {id} order by id")
}

data NewTest is Json {
  held: List<SentPosition>,
  opened: List<SentPosition> = [],
  registered: List<SentPosition>,
}

data CheckedTest { test: Test, opened: Switches }

// A test keeps every switch that was closed, so it means the same whatever the rest becomes.
spec fn NewTest.is_kept_as(self, kept: CheckedTest, machine: Machine) -> Bool {
  every at: Position {
    kept.test.closed.has(at)
        == ((is_among(at, @held) or machine.rest.has(at)) and not is_among(at, @opened))
      and kept.opened.has(at) == is_among(at, @opened)
      and kept.test.registered.has(at) == is_among(at, @registered)
  }
}

// Only a fitted switch can be held, but a phantom can be anywhere that the menu shows.
fn NewTest.checked(self, machine: Machine) -> CheckedTest {
  claim succeeds
    == (every at in @held { machine.fitted().has(at.position()) }
      and every at in @opened {
        machine.rest.openable.has(at.position()) and not is_among(at.position(), @held)
      }
      and every at in @registered { at.row <= machine.rows and at.column <= machine.columns }
      and every at in @registered {
        machine.fitted().has(at.position()) or not machine.hides_unfitted
      })

  claim if succeeds { @is_kept_as(result, machine) }

  held = @held.map(sent => sent.position())
  opened = @opened.map(sent => sent.position())
  registered = @registered.map(sent => sent.position())
  (menu, rest, by_hand) = (machine.menu(), machine.rest, Switches.of(held))
  Refusal.no_switch_to_hold.check(held, at => not menu.fitted.has(at))
  Refusal.cannot_open.check(opened, at => not rest.openable.has(at))
  Refusal.held_and_opened.check(opened, at => by_hand.has(at))
  Refusal.outside_grid.check(registered, at => at.row > machine.rows or at.column > machine.columns)
  Refusal.hidden_crossing.check(registered, at => not menu.shows(at))

  closed = rest.closed_with(by_hand, Switches.of(opened))
  CheckedTest {
    test: Test { closed, registered: Switches.of(registered) },
    opened: Switches.of(opened),
  }
}

// A test that no suspect explains is kept too, since the mistake may be in an earlier one.
fn log_test(caller: Member, edit tx: Tx, id: Id<Machines>, new: NewTest) -> Created<Entry> {
  // A request writes one statement, to add the test that was sent.
  claim never uses Db.write except [Tx.execute_one]
  claim Tx.execute_one.calls.size <= 1
  claim if succeeds { add returned _ }

  // It goes under the machine that was named, with that one's rest, and only if it's valid there.
  claim before add(_, _, machine_id, test) {
    machine_id == id and any machines.load(id: loaded) returned machine {
      loaded == id and NewTest.checked(new, machine) returned test and new.is_kept_as(test, machine)
    }
  }

  test = new.checked(machines.load(caller, edit tx, id))
  Created(add(caller, edit tx, id, test).entry())
}

fn add(caller: Member, edit tx: Tx, id: Id<Machines>, checked: CheckedTest) -> EntryRow {
  closed = checked.test.closed.words.map(word => Int(word))
  opened = checked.opened.words.map(word => Int(word))
  registered = checked.test.registered.words.map(word => Int(word))
  row.required(tx.execute_one<EntryRow>("""
    insert into {access.own_tests(caller)} (machine_id, logged_by, held, opened, registered)
    values ({id}, {caller.account_id}, {closed}::int4[], {opened}::int4[], {registered}::int4[])
    returning *
    """))
}

fn list_tests(
  caller: Member,
  edit tx: Tx,
  id: Id<Machines>,
  paging: owned.Wanted<100>,
) -> Page<Entry> {
  machine = machines.load(caller, edit tx, id)
  page =
    tx.page<EntryRow>(access.tests(caller).where("machine_id = {machine.id}"), "id", paging.page())
  Page { items: page.items.map(stored => stored.entry()), next: page.next }
}

// Another apprentice's test gets 404.
fn withdraw_test(caller: Member, edit tx: Tx, id: Id<Machines>, test_id: Int) {
  // It writes nothing but to delete the test that was named, for its author or a restorer.
  claim never uses Db.write except [Tx.delete]
  claim Tx.delete.calls.size <= 1
  claim if succeeds { Tx.delete<Tests, sql.Everyone, EntryRow> called }
  claim before Tx.delete<Tests, sql.Everyone, EntryRow>(_, _, removed) {
    caller.is_restorer or removed.logged_by == caller.account_id
  }

  claim before Tx.delete<Tests, sql.Everyone, EntryRow>(_, _, removed) {
    find(id: id, test_id: test_id) returned removed
  }

  stored = find(caller, edit tx, id, test_id)

  // `withdrawable_tests` refuses this too, but in SQL, which a proof can't see.
  if not caller.is_restorer and stored.logged_by != caller.account_id { fail error.not_found() }

  tx.delete(access.withdrawable_tests(caller), stored)
}

fn find(caller: Member, edit tx: Tx, id: Id<Machines>, test_id: Int) -> EntryRow {
  error.found(tx.find<EntryRow>(access.tests(caller).where("machine_id = {id}"), test_id))
}
