// The route that shows a diagnosis. None is stored, so it always follows from the tests as they
// are.
import json { Json }
import server/db
import server/http { SignedIn }
import server/row_ids { Id }
import server/verbs { Verbs }
import ./access { Machines }
import ./circuit { Suspect }
import ./diagnosis { Verdict }
import ./grid { Position, Switches }
import ./logbook
import ./machines { Machine, Switch }
import ./planner { MaxHeld }
import ./suspects { Test }

pub fn add_routes(edit router: http.Router<Text>) {
  router.read("GET /machines/:id/diagnosis", show_report)
}

data Options is http.Query { max_held: MaxHeld = 3 }

data Report {
  verdict: Verdict,
  tests: Int,
  suspects: List<NamedSuspect>,
  next_test: Proposal?,
  phantoms: List<Trace>,
}

Report is Json { writes_null = true }

type NamedSuspect = healthy | shorted(Switch) | reversed(Switch)
NamedSuspect is Json { tag = :member("kind") }

data Proposal { hold: List<Switch>, outcomes: List<Outcome> }
data Outcome { registered: List<Position>, suspects_left: Int }

data Trace { at: Position, through: List<Switch> }

// This isn't a `query`, so that it doesn't hold a database connection while it computes.
fn show_report(
  caller: SignedIn<Text>,
  request: http.Request,
  id: Id<Machines>,
  options: Options,
) -> Report {
  (machine, tests) = db.snapshot(tx => {
    (machines.load(caller, edit tx, id), logbook.load(caller, edit tx, id))
  })

  request.compute(() => report(machine, tests, options.max_held))
}

fn report(machine: Machine, tests: [Test], max_held: MaxHeld) -> Report {
  found = diagnosis.diagnose(machine.fitted(), tests, max_held)
  Report {
    verdict: found.verdict,
    tests: tests.size,
    suspects: found.remaining.map(suspect => named(machine, suspect)),
    next_test: found.next_hold.map(hold => proposal(machine, found.remaining, hold)),
    phantoms: if found.failed_diode() is some(diode) { traces(machine, diode, tests) } else { [] },
  }
}

fn named(machine: Machine, suspect: Suspect) -> NamedSuspect {
  match suspect {
    :healthy => :healthy
    :shorted(at) => :shorted(machine.switch_at(at))
    :reversed(at) => :reversed(machine.switch_at(at))
  }
}

fn proposal(machine: Machine, remaining: [Suspect], hold: [Position]) -> Proposal {
  Proposal {
    hold: hold.map(at => machine.switch_at(at)),
    outcomes: planner.outcomes(remaining, Switches.of(hold))
      .map((seen, count) => Outcome { registered: seen.list(), suspects_left: count }),
  }
}

fn traces(machine: Machine, diode: Position, tests: [Test]) -> List<Trace> {
  suspects.phantoms(tests).map(at => {
    Trace { at, through: circuit.stray_path(diode, at).map(step => machine.switch_at(step)) }
  })
}
