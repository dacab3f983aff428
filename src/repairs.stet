// Someone says that a switch's diode was replaced, which withdraws the tests of the old one.
import error
import json { Json }
import server/db { Db, Tx }
import server/http
import server/row_ids { Id }
import server/verbs { Verbs }
import ./access { Login, Machines, Member }
import ./grid { Position, Switches }
import ./logbook { EntryRow, load_rows }
import ./machines
import ./refusals { Refusal }
import ./sent_positions { SentPosition }

pub fn add_routes(edit router: http.Router<Login>) {
  router.change("POST /machines/:id/repair", repair)
}

data Repaired is Json { withdrawn: List<Int> }

// The tests in which that switch was closed no longer count.
fn repair(caller: Member, edit tx: Tx, id: Id<Machines>, sent: SentPosition) -> Repaired {
  // It writes nothing but to remove the tests that its reply lists.
  claim never uses Db.write except [remove_all]
  claim remove_all.calls.size <= 1
  claim if succeeds { remove_all(ids: result.withdrawn) returned _ }

  // The machine that was named has that switch, and they're picked from all of its tests.
  claim before remove_all {
    any machines.load(id: loaded) returned machine {
      loaded == id and machine.fitted().has(Position { row: sent.row, column: sent.column })
    }
  }

  claim before remove_all(_, _, ids) {
    any load_rows(id: loaded) returned rows {
      loaded == id
        and outdated_ids(caller, rows, Position { row: sent.row, column: sent.column }) returned ids
    }
  }

  at = sent.position()
  if not machines.load(caller, edit tx, id).fitted().has(at) { fail Refusal.no_switch.at(at) }

  withdrawn = outdated_ids(caller, load_rows(caller, edit tx, id), at)
  remove_all(caller, edit tx, withdrawn)
  Repaired { withdrawn }
}

spec fn had_closed(stored: EntryRow, at: Position) -> Bool {
  Switches { words: stored.closed }.has(at)
}

// An apprentice can't take away someone else's test, and a repair can't leave an outdated one. So
// if it would have to do either, it's refused.
fn outdated_ids(caller: Member, rows: [EntryRow], at: Position) -> List<Int> {
  claim succeeds == every stored in rows {
    if had_closed(stored, at) { caller.is_restorer or stored.logged_by == caller.account_id }
  }

  claim if succeeds {
    result == rows.filter(stored => had_closed(stored, at)).map(stored => stored.id)
  }

  // No test of the old diode is left.
  claim if succeeds {
    every stored in rows { result.has(stored.id) or not had_closed(stored, at) }
  }

  // Nobody loses a test that's still good, or loses any test to another apprentice.
  claim if succeeds and rows.all_distinct(stored => stored.id) {
    every stored in rows {
      if result.has(stored.id) {
        had_closed(stored, at) and (caller.is_restorer or stored.logged_by == caller.account_id)
      }
    }
  }

  outdated = rows.filter(stored => stored.test().closed.has(at))
  if not caller.is_restorer and outdated.any(stored => stored.logged_by != caller.account_id) {
    fail error.new(
      403,
      "This repair would withdraw someone else's test, so a restorer has to send it.",
      code: "not_your_test",
    )
  }

  outdated.map(stored => stored.id)
}

fn remove_all(caller: Member, edit tx: Tx, ids: [Int]) {
  tx.execute("delete from {access.withdrawable_tests(caller)} where id = any({ids})")
}
