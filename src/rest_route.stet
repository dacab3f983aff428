// The route by which a restorer says which of a machine's switches rest closed.
import format
import json { Json }
import sql { Row }
import server/db { Db, Tx }
import server/http
import server/row_ids { Id }
import server/verbs { Verbs }
import ./access { Login, Machines, Restorer }
import ./grid { Line, Position, Switches }
import ./logbook
import ./machines { Machine }
import ./refusals { Refusal }
import ./rests { Rest, RestView, RestsAs }
import ./sent_positions { SentPosition, is_among }
import ./suspects { Test }

pub fn add_routes(edit router: http.Router<Login>) {
  // That's room for all of the largest grid, with every character of every name escaped.
  router.with(http.Options { max_body: 512 << 10 }, group => {
    group.change("PUT /machines/:id/rest", set_rest)
  })
}

// `always_closed` is none if it was left out, and some(none) if it was null.
data NewRest { openable: List<SentPosition>, always_closed: SentPosition?? }
NewRest is Json { openable as "closed" }

spec fn NewRest.is_kept_as(self, rest: Rest) -> Bool {
  (@always_closed is not some(sent) or rest.always_closed == sent?.position())
    and every at: Position { rest.openable.has(at) == is_among(at, @openable) }
}

// The always-closed switch that the machine would have with this rest.
fn NewRest.always_closed_on(self, machine: Machine) -> Position? {
  sent = @always_closed else return machine.rest.always_closed
  sent?.position()
}

fn NewRest.checked(self, machine: Machine) -> Rest {
  claim succeeds
    == (every at in @openable { machine.fitted().has(at.position()) }
      and (@always_closed_on(machine) is not some(always)
        or machine.fitted().has(always) and not is_among(always, @openable)))

  claim if succeeds { @is_kept_as(result) and result.suits(machine.fitted()) }

  fitted = machine.fitted()
  openable = @openable.map(sent => sent.position())
  always_closed = @always_closed_on(machine)
  Refusal.no_switch.check(openable, at => not fitted.has(at))
  if always_closed is some(at) {
    if not fitted.has(at) { fail Refusal.no_switch.at(at) }
    if openable.has(at) { fail Refusal.in_both_fields.at(at) }
  }

  Rest { openable: Switches.of(openable), always_closed }
}

// A switch that was open in a test can evidently be opened.
fn check_always_closed(at: Position, tests: [Test]) {
  claim succeeds == every test in tests { test.closed.has(at) }

  if tests.any(test => not test.closed.has(at)) { fail Refusal.was_open.at(at) }
}

// The id isn't shown. It keeps a repeat from showing the names of a machine that's been deleted.
data SavedRest { id: Id<Machines>? = none, rest: format.Flat<RestView> }

SavedRest is Json {
  skip id
  writes_null = true
}

SavedRest is row_ids.Searchable { skip rest }

fn set_rest(restorer: Restorer, edit tx: Tx, id: Id<Machines>, new: NewRest) -> SavedRest {
  // It stores the rest that was sent, and only if that's valid for the machine that was named.
  claim never uses Db.write except [store]
  claim if succeeds { store returned _ }
  claim before store(_, _, machine_id, rest) {
    machine_id == id and new.is_kept_as(rest) and any machines.load(id: loaded) returned machine {
      loaded == id and NewRest.checked(new, machine) returned rest
    }
  }

  // The machine's always-closed switch changes only if that field was sent.
  claim before store(_, _, _, rest) {
    new.always_closed is not none or any machines.load(id: loaded) returned machine {
      loaded == id and rest.always_closed == machine.rest.always_closed
    }
  }

  // An always-closed switch has first been checked against that machine's tests.
  claim before store(_, _, _, rest) {
    rest.always_closed is not some(at) or any logbook.load(id: loaded) returned tests {
      loaded == id and check_always_closed(at, tests) returned _
    }
  }

  machine = machines.load(restorer.member, edit tx, id)
  rest = new.checked(machine)
  if rest.always_closed is some(at) {
    check_always_closed(at, logbook.load(restorer.member, edit tx, id))
  }

  store(restorer, edit tx, id, rest)
  SavedRest { id, rest: format.Flat(rest.view(machine.switches)) }
}

data RestingRow is Row {
  machine_id: Id<Machines>,
  row_no: Line,
  column_no: Line,
  rests_as: RestsAs,
}

fn RestingRow.new(machine_id: Id<Machines>, at: Position, rests_as: RestsAs) -> RestingRow {
  RestingRow { machine_id, row_no: at.row, column_no: at.column, rests_as }
}

fn store(restorer: Restorer, edit tx: Tx, id: Id<Machines>, rest: Rest) {
  var rows = rest.openable.list().map(at => RestingRow(id, at, :openable))
  if rest.always_closed is some(at) { rows.push(RestingRow(id, at, :always_closed)) }

  tx.execute("delete from {access.editable_rests(restorer)} where machine_id = {id}")
  _ = tx.insert_all(access.editable_rests(restorer), rows)
}
