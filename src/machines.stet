// A restorer records each machine's grid. It never changes, since the tests were logged against it.
import error
import json { Json }
import sql { Row }
import server/db { Db, Page, Tx }
import server/http { Created }
import server/owned
import server/row
import server/row_ids { Id }
import server/verbs { Verbs }
import ./access { Login, Machines, Member, Restorer }
import ./grid { Line, Position, Switches }
import ./menus { Menu }
import ./names { Name, Switch }
import ./refusals { Refusal }
import ./rests { FittedRow, Rest, RestView }

pub fn add_routes(edit router: http.Router<Login>) {
  // That's room for the largest grid, with every character of every name escaped.
  router.with(http.Options { max_body: 512 << 10 }, group => {
    group.change("POST /machines", add_machine)
  })

  router.read("GET /machines", list_machines)
  router.query("GET /machines/:id", show_machine)
  router.change("DELETE /machines/:id", delete_machine)
}

pub data Machine {
  id: Id<Machines>,
  name: Name,
  rows: Line,
  columns: Line,
  hides_unfitted: Bool,  // Its test menu never shows a crossing where no switch is fitted.
  switches: List<Switch>,
  rest: Rest,
}

pub fn Machine.fitted(self) -> Switches {
  claim every at: Position {
    result.has(at)
      == any switch in @switches { switch.row == at.row and switch.column == at.column }
  }

  Switches.of(@switches.map(switch => switch.position()))
}

pub fn Machine.menu(self) -> Menu { Menu { fitted: @fitted(), hides_unfitted: @hides_unfitted } }

pub fn Machine.switch_at(self, at: Position) -> Switch {
  proved require @fitted().has(at)
  claim never panics
  claim @switches.has(result) and result.row == at.row and result.column == at.column

  @switches.first_where(switch => switch.position() == at) else panic("no switch is fitted there")
}

// A machine as its replies show it.
data MachineView is Json {
  id: Id<Machines>,
  name: Name,
  rows: Line,
  columns: Line,
  hides_unfitted: Bool,
  switches: List<Switch>,
  rest: RestView,
}

// The switches are deleted with the machine, so its id stands for them too.
MachineView is row_ids.Searchable {
  skip switches
  skip rest
}

fn Machine.view(take self) -> MachineView {
  rest = @rest.view(@switches)
  Machine { id, name, rows, columns, hides_unfitted, switches, .. } = take self
  MachineView { id, name, rows, columns, hides_unfitted, switches, rest }
}

data NewMachine {
  name: Name,
  rows: Line,
  columns: Line,
  hides_unfitted: Bool?,  // It's none if it was left out.
  switches: List<Switch>,
}

NewMachine is Json { null_is_none = false }

spec fn NewMachine.is_full(self) -> Bool {
  every at: Position {
    if at.row <= @rows and at.column <= @columns {
      any switch in @switches { switch.position() == at }
    }
  }
}

fn NewMachine.check(self) {
  claim succeeds
    == (@switches.size > 0
      and every switch in @switches { switch.row <= @rows and switch.column <= @columns }
      and @switches.all_distinct(switch => switch.position())
      and (@hides_unfitted is not none or @is_full()))

  if @switches.is_empty() {
    fail error.bad_request("A machine needs a switch.", code: "no_switches")
  }

  fitted = @checked_positions()
  if @hides_unfitted is none {
    Refusal.undescribed_gap.check(Switches.full(@rows, @columns).list(), at => not fitted.has(at))
  }
}

// Fails at the first switch in the list that's outside the grid, or where an earlier one is.
fn NewMachine.checked_positions(self) -> Switches {
  claim succeeds
    == (every switch in @switches { switch.row <= @rows and switch.column <= @columns }
      and @switches.all_distinct(switch => switch.position()))

  claim if succeeds {
    every at: Position {
      result.has(at) == any switch in @switches { switch.position() == at }
    }
  }

  var taken = Switches {}
  for done, switch in @switches {
    invariant every at: Position {
      taken.has(at) == any earlier in @switches[..done] { earlier.position() == at }
    }

    at = switch.position()
    if at.row > @rows or at.column > @columns { fail Refusal.outside_grid.at(at) }
    if taken.has(at) { fail Refusal.duplicate_switch.at(at) }
    taken.add(at)
  }

  taken
}

data SwitchRow is Row { machine_id: Id<Machines>, switch: Switch }

fn add_machine(restorer: Restorer, edit tx: Tx, new: NewMachine) -> Created<MachineView> {
  // Nothing is stored for a grid that isn't valid.
  claim before Db.write { NewMachine.check(new) returned _ }

  // A menu is never guessed at, unless it has no empty crossing to show or to hide.
  claim before Db.write { new.hides_unfitted is not none or new.is_full() }
  claim if succeeds {
    result.value.hides_unfitted == (new.hides_unfitted is some(true))
  }

  new.check()
  hides_unfitted = new.hides_unfitted else false
  id = row.required(tx.execute_one<Id<Machines>>("""
    insert into {access.editable_machines(restorer)} (name, rows, columns, hides_unfitted)
    values ({new.name}, {new.rows}, {new.columns}, {hides_unfitted}) returning id
    """))
  switches = new.switches.sorted_by(switch => (switch.row, switch.column))
  _ = tx.insert_all(
    access.editable_switches(restorer),
    switches.map(switch => SwitchRow { machine_id: id, switch }),
  )
  Created(MachineView {
    id,
    name: new.name,
    rows: new.rows,
    columns: new.columns,
    hides_unfitted,
    switches,
    rest: RestView {},
  })
}

data Summary is Json, Row {
  id: Id<Machines>,
  name: Name,
  rows: Line,
  columns: Line,
  hides_unfitted: Bool,
}

fn list_machines(caller: Member, paging: owned.Wanted<100>) -> Page<Summary> {
  db.page<Summary>(access.machines(caller), "id", paging.page())
}

fn show_machine(caller: Member, edit tx: Tx, id: Id<Machines>) -> MachineView {
  load(caller, edit tx, id).view()
}

// Fails with 404 if there's no such machine.
pub fn load(caller: Member, edit tx: Tx, id: Id<Machines>) -> Machine {
  found = error.found(tx.find<Summary>(access.machines(caller), id))
  fitted = tx.all<FittedRow>("""
    select * from {access.switches(caller)}
    left join {access.rests(caller)} using (machine_id, row_no, column_no)
    where machine_id = {id} order by row_no, column_no
    """)
  Machine {
    id,
    name: found.name,
    rows: found.rows,
    columns: found.columns,
    hides_unfitted: found.hides_unfitted,
    switches: fitted.map(stored => stored.switch),
    rest: Rest.of(fitted),
  }
}

fn delete_machine(restorer: Restorer, edit tx: Tx, id: Id<Machines>) {
  tx.must_change("delete from {access.editable_machines(restorer)} where id = {id}")
}
