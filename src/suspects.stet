// Which single faults fit a machine's tests.
import ./circuit { Suspect }
import ./grid { Position, Switches }
import ./menus { Menu }

// The switches that were closed, by hand or at rest, and what the machine reported.
pub data Test { closed: Switches, registered: Switches }

pub spec fn Test.has_phantom(self, at: Position) -> Bool {
  @registered.has(at) and not @closed.has(at)
}

// Each position that registered in some test while it was open.
pub fn phantoms(tests: [Test]) -> List<Position> {
  claim every at: Position {
    result.has(at) == any test in tests { test.has_phantom(at) }
  }

  claim result.all_distinct(at => at)

  var all = Switches {}
  for done, test in tests {
    invariant every at: Position {
      all.has(at) == any earlier in tests[..done] { earlier.has_phantom(at) }
    }

    spec before = all
    reported = test.registered.list()
    for next, at in reported {
      invariant every other: Position {
        all.has(other)
          == (before.has(other) or reported[..next].has(other) and not test.closed.has(other))
      }

      if not test.closed.has(at) { all.add(at) }
    }
  }

  all.list()
}

// Only a switch that's fitted has a diode to fail.
pub spec fn is_possible(suspect: Suspect, fitted: Switches) -> Bool {
  match suspect {
    :healthy => true
    :shorted(at) | :reversed(at) => fitted.has(at)
  }
}

// Whether a machine with this menu and this suspect would have reported just what was logged.
pub spec fn fits(suspect: Suspect, menu: Menu, tests: [Test]) -> Bool {
  is_possible(suspect, menu.fitted)
    and every test in tests { menu.reported(suspect, test.closed) == test.registered }
}

// A healthy grid comes first, and then the faults, row by row.
pub fn remaining(menu: Menu, tests: [Test]) -> List<Suspect> {
  // Every remaining suspect reproduces exactly the switches reported in every test.
  claim every suspect in result {
    is_possible(suspect, menu.fitted)
      and every test in tests { menu.reported(suspect, test.closed) == test.registered }
  }

  // The real fault is never ruled out.
  claim every truth: Suspect {
    if is_possible(truth, menu.fitted)
        and every test in tests { menu.reported(truth, test.closed) == test.registered } {
      result.has(truth)
    }
  }

  claim result.all_distinct(suspect => suspect)

  possible(menu.fitted).filter(suspect => {
    tests.all(test => menu.reported(suspect, test.closed) == test.registered)
  })
}

// The same suspects remain if a test is logged twice, or the tests are in another order.
pub proof fn repeats_change_nothing(menu: Menu, tests: [Test], others: [Test]) {
  require every test: Test { tests.has(test) == others.has(test) }
  claim every suspect in remaining(menu, tests) { remaining(menu, others).has(suspect) }
  claim every suspect in remaining(menu, others) { remaining(menu, tests).has(suspect) }
}

fn possible(fitted: Switches) -> List<Suspect> {
  claim every suspect: Suspect { result.has(suspect) == is_possible(suspect, fitted) }
  claim result.all_distinct(suspect => suspect)

  var all: List<Suspect> = [:healthy]
  diodes = fitted.list()
  for done, at in diodes {
    invariant every suspect: Suspect {
      all.has(suspect) == (suspect.diode() is not some(diode) or diodes[..done].has(diode))
    }

    all.push(:shorted(at))
    all.push(:reversed(at))
  }

  all
}
