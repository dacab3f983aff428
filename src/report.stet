// The route that shows a diagnosis. None is stored, so it always follows from the tests as they
// are.
import json { Json }
import server/db
import server/http
import server/row_ids { Id }
import server/verbs { Verbs }
import ./access { Login, Machines, Member }
import ./circuit { Suspect }
import ./diagnosis { Verdict }
import ./grid { Position, Switches }
import ./likeness
import ./logbook
import ./machines { Machine }
import ./menus { Menu }
import ./names { Switch }
import ./planner { MaxHeld, Plan }
import ./suspects { Test, fits }

part proofs/report

pub fn add_routes(edit router: http.Router<Login>) {
  router.read("GET /machines/:id/diagnosis", show_report)
}

data Options is http.Query { max_held: MaxHeld = 3 }

data Report {
  verdict: Verdict,
  tests: Int,
  suspects: List<NamedSuspect>,
  next_test: Proposal?,
  phantoms: List<Trace>,
}

Report is Json { writes_null = true }

type NamedSuspect = healthy | shorted(Switch) | reversed(Switch)
NamedSuspect is Json { tag = :member("kind") }

data Proposal { hold: List<Switch>, open: List<Switch>, outcomes: List<Outcome> }
data Outcome { registered: List<Position>, suspects_left: Int }

data Trace { at: Position, through: List<Switch> }

// The suspects that a reader takes the list to mean.
spec fn Report.meant(self) -> [Suspect] { @suspects.map(listed => listed.meant()) }

spec fn NamedSuspect.meant(self) -> Suspect {
  match self {
    :healthy => :healthy
    :shorted(switch) => :shorted(Position { row: switch.row, column: switch.column })
    :reversed(switch) => :reversed(Position { row: switch.row, column: switch.column })
  }
}

spec fn NamedSuspect.is_part_of(self, machine: Machine) -> Bool {
  match self {
    :healthy => true
    :shorted(switch) | :reversed(switch) => machine.switches.has(switch)
  }
}

fn Proposal.plan(self) -> Plan {
  Plan {
    hold: @hold.map(switch => switch.position()),
    open: @open.map(switch => switch.position()),
  }
}

spec fn Proposal.is_part_of(self, machine: Machine) -> Bool {
  every switch in @hold { machine.switches.has(switch) }
    and every switch in @open { machine.switches.has(switch) }
}

// Whether the outcomes are what these suspects predict, each once and with its number of suspects.
spec fn are_predicted(
  menu: Menu,
  listed: [Outcome],
  remaining: [Suspect],
  closed: Switches,
) -> Bool {
  listed.all_distinct(outcome => Switches.of(outcome.registered))
    and every suspect in remaining {
      any outcome in listed {
        Switches.of(outcome.registered) == menu.reported(suspect, closed)
      }
    }
    and every outcome in listed {
      outcome.suspects_left > 0
        and outcome.suspects_left == remaining.count(
          suspect => menu.reported(suspect, closed) == Switches.of(outcome.registered)
        )
    }
}

// Whether this path carried the current, in each test that showed its phantom.
spec fn Trace.explains(self, fault: Suspect, machine: Machine, tests: [Test]) -> Bool {
  crossed = @through.map(switch => switch.position())
  every switch in @through { machine.switches.has(switch) } and every test in tests {
    if test.has_phantom(@at) { circuit.leads_to(fault, test.closed, crossed, @at) }
  }
}

// This isn't a `query`, so that it doesn't hold a database connection while it computes.
fn show_report(
  caller: Member,
  request: http.Request,
  id: Id<Machines>,
  options: Options,
) -> Report {
  // The reply is the report on this machine and all of its tests, for the hands that were asked
  // for.
  claim if succeeds { report returned result }
  claim before report(machine, tests, max_held) {
    machines.load(id: id) returned machine
      and logbook.load(id: id) returned tests
      and max_held == options.max_held
  }

  (machine, tests) = db.snapshot(tx => {
    (machines.load(caller, edit tx, id), logbook.load(caller, edit tx, id))
  })

  request.compute(() => report(machine, tests, options.max_held))
}

fn report(machine: Machine, tests: [Test], max_held: MaxHeld) -> Report {
  require are_consistent(machine, tests)  // The database refuses any other rest or test.
  claim result.verdict == diagnosis.diagnose(machine.menu(), machine.rest, tests, max_held).verdict
  claim result.tests == tests.size

  // A machine is never passed if a test has shown a phantom or missed a switch.
  claim if result.verdict is :no_fault_shows {
    every test in tests { test.registered == test.closed }
  }

  // It lists the suspects that fit every test, once each, under the names that were recorded.
  claim every suspect: Suspect {
    result.meant().has(suspect) == fits(suspect, machine.menu(), tests)
  }

  claim result.meant().all_distinct(suspect => suspect)
  claim every listed in result.suspects { listed.is_part_of(machine) }

  // A test is proposed for as long as one could help, and it can be carried out.
  claim (result.next_test is not none) == (result.verdict is :keep_testing)
  claim if result.next_test is none {
    likeness.are_alike(result.meant(), machine.menu(), machine.rest)
  }

  claim if result.next_test is some(next) {
    next.plan().can_be_done(machine.menu(), machine.rest, max_held) and next.is_part_of(machine)
  }

  claim if result.next_test is some(next) and not next.open.is_empty() {
    likeness.are_alike_unopened(result.meant(), machine.menu(), machine.rest)
  }

  claim if result.next_test is some(next) {
    next.outcomes.size >= 2
      and are_predicted(
        machine.menu(),
        next.outcomes,
        result.meant(),
        next.plan().closed(machine.rest),
      )
  }

  // Once a fault is found, each phantom that was logged is traced once, and nothing else is.
  claim every at: Position {
    result.phantoms.map(trace => trace.at).has(at)
      == (result.verdict is :found and any test in tests { test.has_phantom(at) })
  }

  claim result.phantoms.all_distinct(trace => trace.at)
  claim every trace in result.phantoms {
    result.meant() is [fault] and trace.explains(fault, machine, tests)
  }

  found = diagnosis.diagnose(machine.menu(), machine.rest, tests, max_held)
  Report {
    verdict: found.verdict,
    tests: tests.size,
    suspects: found.remaining.map(suspect => named(machine, suspect)),
    next_test: found.next_plan.map(plan => proposal(machine, found.remaining, plan)),
    phantoms: if found.failed_diode() is some(diode) { traces(machine, diode, tests) } else { [] },
  }
}

fn are_consistent(machine: Machine, tests: [Test]) -> Bool {
  (fitted, rest) = (machine.fitted(), machine.rest)
  rest.suits(fitted) and tests.all(test => fitted.has_all(test.closed) and rest.allows(test.closed))
}

fn named(machine: Machine, suspect: Suspect) -> NamedSuspect {
  proved require suspects.is_possible(suspect, machine.fitted())
  claim result.meant() == suspect and result.is_part_of(machine)

  match suspect {
    :healthy => :healthy
    :shorted(at) => :shorted(machine.switch_at(at))
    :reversed(at) => :reversed(machine.switch_at(at))
  }
}

fn proposal(machine: Machine, remaining: [Suspect], plan: Plan) -> Proposal {
  proved require every at in plan.hold { machine.fitted().has(at) }
  proved require every at in plan.open { machine.fitted().has(at) }
  claim result.plan() == plan and result.is_part_of(machine)
  claim are_predicted(machine.menu(), result.outcomes, remaining, plan.closed(machine.rest))

  Proposal {
    hold: plan.hold.map(at => machine.switch_at(at)),
    open: plan.open.map(at => machine.switch_at(at)),
    outcomes: outcomes(machine.menu(), remaining, plan.closed(machine.rest)),
  }
}

fn outcomes(menu: Menu, remaining: [Suspect], closed: Switches) -> List<Outcome> {
  claim are_predicted(menu, result, remaining, closed)

  counts = planner.outcomes(menu, remaining, closed)
  listed = counts.map((seen, count) => Outcome { registered: seen.list(), suspects_left: count })
  spec entries = counts.entry_list()
  prove every i in 0..listed.size {
    Switches.of(listed[i].registered) == entries[i].key
      and listed[i].suspects_left == entries[i].value
  } by {
    grid.list_reads_back(entries[i].key)
  }

  listed
}

fn traces(machine: Machine, diode: Position, tests: [Test]) -> List<Trace> {
  proved require every test in tests { test.closed.is_within(machine.fitted()) }
  proved require fits(:shorted(diode), machine.menu(), tests)
    or fits(:reversed(diode), machine.menu(), tests)
  claim result.map(trace => trace.at) == suspects.phantoms(tests)
  claim every fault: Suspect {
    if fault.diode() == diode and fits(fault, machine.menu(), tests) {
      every trace in result { trace.explains(fault, machine, tests) }
    }
  }

  suspects.phantoms(tests).map(at => {
    Trace { at, through: circuit.stray_path(diode, at).map(step => machine.switch_at(step)) }
  })
}
