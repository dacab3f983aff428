// What must hold for someone at the machine, who only sees its menu. This is worded from the
// wires and the machine's record, so that it shares nothing else with the code that it checks.
part of report

spec fn is_seen(machine: Machine, truth: Suspect, held: Switches, at: Position) -> Bool {
  circuit.registered(truth, held).has(at)
    and (machine.fitted().has(at) or not machine.hides_unfitted)
}

spec fn is_logged_truly(machine: Machine, truth: Suspect, test: Test) -> Bool {
  every at: Position {
    test.registered.has(at) == is_seen(machine, truth, test.held, at)
  }
}

spec fn look_alike(machine: Machine, a: Suspect, b: Suspect, held: Switches) -> Bool {
  every at: Position {
    is_seen(machine, a, held, at) == is_seen(machine, b, held, at)
  }
}

// The real fault is never ruled out by tests that are logged as the menu showed them.
pub proof fn keeps_the_truth(machine: Machine, tests: [Test], max_held: MaxHeld, truth: Suspect) {
  require are_consistent(machine, tests), suspects.is_possible(truth, machine.fitted())
  require every test in tests { is_logged_truly(machine, truth, test) }
  claim if report(machine, tests, max_held) returns shown { shown.meant().has(truth) }

  prove every test in tests { machine.menu().reported(truth, test.held) == test.registered } by {
    grid.same_members_are_equal(machine.menu().reported(truth, test.held), test.registered)
  }
}

// A proposed test would look different in the menu for at least two remaining suspects.
pub proof fn wastes_no_test(machine: Machine, tests: [Test], max_held: MaxHeld, shown: Report) {
  require are_consistent(machine, tests), shown == report(machine, tests, max_held)
  claim if shown.next_test is some(next) {
    any a in shown.meant() {
      any b in shown.meant() {
        not look_alike(machine, a, b, next.plan().closed(machine.at_rest()))
      }
    }
  }

  if shown.next_test is some(next) {
    two_outcomes_look_different(
      machine,
      next.outcomes,
      shown.meant(),
      next.plan().closed(machine.at_rest()),
    )
  }
}

proof fn two_outcomes_look_different(
  machine: Machine,
  listed: [Outcome],
  remaining: [Suspect],
  held: Switches,
) {
  require listed.size >= 2, are_predicted(machine.menu(), listed, remaining, held)
  claim any a in remaining {
    any b in remaining { not look_alike(machine, a, b, held) }
  }

  (menu, first, second) =
    (machine.menu(), Switches.of(listed[0].registered), Switches.of(listed[1].registered))
  at = grid.differing_position(first, second)
  prove first.has(at) != second.has(at)
  prove any a in remaining { menu.reported(a, held) == first }
  prove any b in remaining { menu.reported(b, held) == second }
}

// Nobody is told to stop while some test would.
pub proof fn never_stops_early(
  machine: Machine,
  tests: [Test],
  max_held: MaxHeld,
  shown: Report,
  held: Switches,
) {
  require are_consistent(machine, tests), shown == report(machine, tests, max_held)
  require shown.verdict is not :keep_testing,
    planner.can_be_closed(held, machine.menu(), machine.at_rest())
  claim every a in shown.meant() {
    every b in shown.meant() { look_alike(machine, a, b, held) }
  }
}
