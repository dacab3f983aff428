// What must hold for someone at the machine, who only sees its menu. This is worded from the
// wires and the machine's record, so that it shares nothing else with the code that it checks.
part of report

spec fn is_seen(machine: Machine, truth: Suspect, closed: Switches, at: Position) -> Bool {
  circuit.registered(truth, closed).has(at)
    and (machine.fitted().has(at) or not machine.hides_unfitted)
}

spec fn can_be_opened(machine: Machine, at: Position) -> Bool { machine.rest.openable.has(at) }

spec fn is_always_closed(machine: Machine, at: Position) -> Bool {
  machine.rest.always_closed == at
}

// Whether just these are closed, while someone at the machine holds some and tries to open others.
spec fn are_closed(machine: Machine, closed: Switches, held: Switches, opened: Switches) -> Bool {
  every at: Position {
    closed.has(at)
      == (held.has(at)
        or is_always_closed(machine, at)
        or can_be_opened(machine, at) and not opened.has(at))
  }
}

spec fn is_logged_truly(machine: Machine, truth: Suspect, test: Test) -> Bool {
  every at: Position {
    test.registered.has(at) == is_seen(machine, truth, test.closed, at)
  }
}

spec fn look_alike(machine: Machine, a: Suspect, b: Suspect, closed: Switches) -> Bool {
  every at: Position {
    is_seen(machine, a, closed, at) == is_seen(machine, b, closed, at)
  }
}

// The real fault is never ruled out by tests that are logged as the menu showed them.
pub proof fn keeps_the_truth(machine: Machine, tests: [Test], max_held: MaxHeld, truth: Suspect) {
  require are_consistent(machine, tests), suspects.is_possible(truth, machine.fitted())
  require every test in tests { is_logged_truly(machine, truth, test) }
  claim if report(machine, tests, max_held) returns shown { shown.meant().has(truth) }

  prove every test in tests {
    machine.menu().reported(truth, test.closed) == test.registered
  } by {
    grid.same_members_are_equal(machine.menu().reported(truth, test.closed), test.registered)
  }
}

// A test in which a switch was open is as true of its new diode as of the old one. So the tests
// that a repair leaves never rule out what the machine has become, even if the new diode is bad.
pub proof fn keeps_the_truth_after_repair(
  machine: Machine,
  kept: [Test],
  max_held: MaxHeld,
  repaired: Position,
  was: Suspect,
  now: Suspect,
) {
  require are_consistent(machine, kept), machine.fitted().has(repaired)
  require was is :healthy or was.diode() == repaired, now is :healthy or now.diode() == repaired
  require every test in kept {
    is_logged_truly(machine, was, test) and not test.closed.has(repaired)
  }

  claim if report(machine, kept, max_held) returns shown { shown.meant().has(now) }

  keeps_the_truth(machine, kept, max_held, now)
}

// Whatever a machine's rest becomes, its tests leave the same suspects.
pub proof fn rest_changes_no_suspect(
  machine: Machine,
  changed: Machine,
  tests: [Test],
  max_held: MaxHeld,
  before: Report,
  after: Report,
) {
  require changed.switches == machine.switches, changed.hides_unfitted == machine.hides_unfitted
  require are_consistent(machine, tests), before == report(machine, tests, max_held)
  require are_consistent(changed, tests), after == report(changed, tests, max_held)
  claim every suspect: Suspect { after.meant().has(suspect) == before.meant().has(suspect) }
}

// A proposal asks for no more hands than I have, and for nothing that the machine won't let me do.
pub proof fn can_be_carried_out(
  machine: Machine,
  tests: [Test],
  max_held: MaxHeld,
  shown: Report,
  next: Proposal,
) {
  require are_consistent(machine, tests), shown == report(machine, tests, max_held)
  require shown.next_test == next
  claim next.hold.size <= max_held and next.open.size <= 2
  claim every switch in next.hold {
    machine.switches.has(switch)
      and not can_be_opened(machine, switch.position())
      and not is_always_closed(machine, switch.position())
  }

  claim every switch in next.open {
    can_be_opened(machine, switch.position()) and not is_always_closed(machine, switch.position())
  }
}

// Done on the machine at rest, it would look different in the menu for at least two remaining
// suspects.
pub proof fn wastes_no_test(
  machine: Machine,
  tests: [Test],
  max_held: MaxHeld,
  shown: Report,
  next: Proposal,
  closed: Switches,
) {
  require are_consistent(machine, tests), shown == report(machine, tests, max_held)
  require shown.next_test == next
  require are_closed(machine, closed, Switches.of(next.plan().hold), Switches.of(next.plan().open))
  claim are_predicted(machine.menu(), next.outcomes, shown.meant(), closed)
  claim any a in shown.meant() {
    any b in shown.meant() { not look_alike(machine, a, b, closed) }
  }

  plan = next.plan()
  closes_as_planned(machine, plan, max_held, closed)
  two_outcomes_look_different(machine, next.outcomes, shown.meant(), closed)
}

proof fn closes_as_planned(machine: Machine, plan: Plan, max_held: MaxHeld, closed: Switches) {
  require machine.rest.suits(machine.fitted())
  require plan.can_be_done(machine.menu(), machine.rest, max_held)
  require are_closed(machine, closed, Switches.of(plan.hold), Switches.of(plan.open))
  claim closed == plan.closed(machine.rest)

  grid.same_members_are_equal(closed, plan.closed(machine.rest))
}

proof fn two_outcomes_look_different(
  machine: Machine,
  listed: [Outcome],
  remaining: [Suspect],
  closed: Switches,
) {
  require listed.size >= 2, are_predicted(machine.menu(), listed, remaining, closed)
  claim any a in remaining {
    any b in remaining { not look_alike(machine, a, b, closed) }
  }

  (menu, first, second) =
    (machine.menu(), Switches.of(listed[0].registered), Switches.of(listed[1].registered))
  at = grid.differing_position(first, second)
  prove first.has(at) != second.has(at)
  prove any a in remaining { menu.reported(a, closed) == first }
  prove any b in remaining { menu.reported(b, closed) == second }
}

// Nobody is told to stop while some test would, whatever it holds and opens.
pub proof fn never_stops_early(
  machine: Machine,
  tests: [Test],
  max_held: MaxHeld,
  shown: Report,
  held: Switches,
  opened: Switches,
  closed: Switches,
) {
  require are_consistent(machine, tests), shown == report(machine, tests, max_held)
  require shown.verdict is not :keep_testing
  require held.is_within(machine.fitted()), are_closed(machine, closed, held, opened)
  claim every a in shown.meant() {
    every b in shown.meant() { look_alike(machine, a, b, closed) }
  }

  is_allowed(machine, closed, held, opened)
  same_reports_look_alike(machine, shown.meant(), closed)
}

// Nobody is asked to open a switch while a test that opens nothing would.
pub proof fn opens_only_if_needed(
  machine: Machine,
  tests: [Test],
  max_held: MaxHeld,
  shown: Report,
  held: Switches,
  closed: Switches,
) {
  require are_consistent(machine, tests), shown == report(machine, tests, max_held)
  require shown.next_test is some(next) and not next.open.is_empty()
  require held.is_within(machine.fitted()), are_closed(machine, closed, held, Switches {})
  claim every a in shown.meant() {
    every b in shown.meant() { look_alike(machine, a, b, closed) }
  }

  is_allowed(machine, closed, held, Switches {})
  same_reports_look_alike(machine, shown.meant(), closed)
}

proof fn is_allowed(machine: Machine, closed: Switches, held: Switches, opened: Switches) {
  require machine.rest.suits(machine.fitted())
  require held.is_within(machine.fitted()), are_closed(machine, closed, held, opened)
  claim likeness.can_be_closed(closed, machine.menu(), machine.rest)
  claim if opened == Switches {} { machine.rest.openable.is_within(closed) }
}

proof fn same_reports_look_alike(machine: Machine, remaining: [Suspect], closed: Switches) {
  require every a in remaining {
    every b in remaining {
      machine.menu().reported(a, closed) == machine.menu().reported(b, closed)
    }
  }

  claim every a in remaining {
    every b in remaining { look_alike(machine, a, b, closed) }
  }
}
