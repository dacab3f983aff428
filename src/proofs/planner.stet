part of planner

// Whether the menu could show a short's phantom here, with the other three corners closed.
spec fn can_show(menu: Menu, diode: Position, phantom: Position) -> Bool {
  phantom.row != diode.row
    and phantom.column != diode.column
    and menu.fitted.has(Position { ..diode, column: phantom.column })
    and menu.fitted.has(Position { ..diode, row: phantom.row })
    and menu.shows(phantom)
}

spec fn is_passed_over(
  menu: Menu,
  diode: Position,
  beside: Position,
  below: Position,
  will_do: pure fn(Position) -> Bool,
) -> Bool {
  phantom = Position { row: below.row, column: beside.column }
  beside.row != diode.row
    or beside == diode
    or below.column != diode.column
    or below == diode
    or not menu.shows(phantom)
    or not will_do(phantom)
}

// Whether none of the tests that `probe` tries for this diode tells suspects apart.
spec fn is_exhausted(
  menu: Menu,
  rest: Rest,
  remaining: [Suspect],
  diode: Position,
  max_opened: MaxOpened,
) -> Bool {
  opaque
  not tells_apart(menu, remaining, lone_plan(rest, diode).closed(rest))
    and every phantom: Position {
      if can_show(menu, diode, phantom) {
        not reveals(
          menu,
          rest,
          remaining,
          corner_plan(rest, diode, phantom, rival(remaining, diode), max_opened),
          phantom,
        )
      }
    }
}

spec fn all_are_exhausted(
  menu: Menu,
  rest: Rest,
  remaining: [Suspect],
  max_opened: MaxOpened,
) -> Bool {
  every suspect in remaining {
    if suspect.diode() is some(diode) { is_exhausted(menu, rest, remaining, diode, max_opened) }
  }
}

// Any test that closes a reversed diode's switch tells it from every other suspect.
proof fn reversed_is_singled_out(
  menu: Menu,
  rest: Rest,
  remaining: [Suspect],
  diode: Position,
  other: Suspect,
) {
  require menu.fitted.has(diode),
    remaining.has(:reversed(diode)),
    remaining.has(other),
    other != :reversed(diode)
  claim tells_apart(menu, remaining, lone_plan(rest, diode).closed(rest))

  // Only this fault hides the diode's own switch.
  closed = lone_plan(rest, diode).closed(rest)
  prove not menu.reported(:reversed(diode), closed).has(diode)
    and menu.reported(other, closed).has(diode)
}

// If a test that opens nothing shows a phantom for one suspect and not for another, so does that
// phantom's corner. It closes no more than that test did, so it gives the other no new path.
proof fn corner_is_enough(
  menu: Menu,
  rest: Rest,
  remaining: [Suspect],
  closed: Switches,
  fault: Suspect,
  other: Suspect,
  diode: Position,
  phantom: Position,
) {
  require can_be_closed(closed, menu, rest),
    rest.openable.is_within(closed),
    not closed.has(phantom)
  require remaining.has(fault), remaining.has(other), fault.diode() == diode
  require menu.reported(fault, closed).has(phantom), not menu.reported(other, closed).has(phantom)
  claim not is_exhausted(menu, rest, remaining, diode, 0)

  prove circuit.has_detour(closed, diode, phantom)
  prove can_show(menu, diode, phantom)

  plan = corner_plan(rest, diode, phantom, rival(remaining, diode), 0)
  probed = plan.closed(rest)
  prove probed.is_within(closed)
  prove circuit.has_detour(probed, diode, phantom)
  prove menu.reported(fault, probed).has(phantom)
  prove not menu.reported(other, probed).has(phantom)
  prove reveals(menu, rest, remaining, plan, phantom)
}

proof fn holds_are_enough(menu: Menu, rest: Rest, remaining: [Suspect]) {
  require every suspect in remaining { is_possible(suspect, menu.fitted) }
  require all_are_exhausted(menu, rest, remaining, 0)
  claim are_alike_unopened(remaining, menu, rest)

  prove every closed: Switches {
    every a in remaining {
      every b in remaining {
        if can_be_closed(closed, menu, rest) and rest.openable.is_within(closed) {
          menu.reported(a, closed) == menu.reported(b, closed)
        }
      }
    }
  } by {
    at = grid.differing_position(menu.reported(a, closed), menu.reported(b, closed))
    shows_no_more(menu, rest, remaining, closed, a, b, at)
    shows_no_more(menu, rest, remaining, closed, b, a, at)
  }
}

proof fn shows_no_more(
  menu: Menu,
  rest: Rest,
  remaining: [Suspect],
  closed: Switches,
  a: Suspect,
  b: Suspect,
  at: Position,
) {
  require all_are_exhausted(menu, rest, remaining, 0), remaining.has(a), remaining.has(b)
  require can_be_closed(closed, menu, rest), rest.openable.is_within(closed)
  claim if menu.reported(a, closed).has(at) { menu.reported(b, closed).has(at) }

  if menu.reported(a, closed).has(at) and not menu.reported(b, closed).has(at) {
    if closed.has(at) {
      prove b == :reversed(at)  // Nothing else misses a closed switch.
      reversed_is_singled_out(menu, rest, remaining, at, a)
    } else if a.diode() is some(diode) {
      corner_is_enough(menu, rest, remaining, closed, a, b, diode, at)
    }
  }
}

// With two switches opened, a corner's phantom is uncovered, and the rival has no path to it. That
// path would need two switches outside the corner, and only one can't be opened.
proof fn rival_is_cut_off(rest: Rest, diode: Position, phantom: Position, other: Position) {
  require phantom.row != diode.row, phantom.column != diode.column
  require rest.always_closed != phantom, other != diode
  claim not circuit.has_detour(
    corner_plan(rest, diode, phantom, other, 2).closed(rest),
    other,
    phantom,
  )

  plan = corner_plan(rest, diode, phantom, other, 2)
  probed = plan.closed(rest)
  path = circuit.stray_path(other, phantom)
  prove not probed.has(phantom)
  prove path
    == [Position { ..other, column: phantom.column }, other, Position { ..other, row: phantom.row }]
  if circuit.has_detour(probed, other, phantom) {
    prove every at in path { probed.has(at) }
    prove every at in path { corner(diode, phantom).has(at) or rest.always_closed == at }
  }
}

// If a short shows in any test, its corner tells it from some other suspect.
proof fn short_is_singled_out(
  menu: Menu,
  rest: Rest,
  remaining: [Suspect],
  closed: Switches,
  diode: Position,
  other: Suspect,
) {
  require can_be_closed(closed, menu, rest), menu.reported(:shorted(diode), closed) != closed
  require remaining.has(:shorted(diode)),
    remaining.has(other),
    other != :shorted(diode),
    other != :reversed(diode)
  claim not is_exhausted(menu, rest, remaining, diode, 2)

  phantom = grid.differing_position(menu.reported(:shorted(diode), closed), closed)
  prove not closed.has(phantom) and circuit.has_detour(closed, diode, phantom)
  prove can_show(menu, diode, phantom) and rest.always_closed != phantom
  plan = corner_plan(rest, diode, phantom, rival(remaining, diode), 2)
  probed = plan.closed(rest)
  prove not probed.has(phantom) and circuit.has_detour(probed, diode, phantom)
  prove menu.reported(:shorted(diode), probed).has(phantom)
  if rival(remaining, diode) is some(at) {
    rival_is_cut_off(rest, diode, phantom, at)
    prove any suspect in remaining { not menu.reported(suspect, probed).has(phantom) }
  } else {
    prove other == :healthy
    prove not menu.reported(other, probed).has(phantom)
  }

  prove reveals(menu, rest, remaining, plan, phantom)
}

proof fn probes_are_enough(menu: Menu, rest: Rest, remaining: [Suspect]) {
  require every suspect in remaining { is_possible(suspect, menu.fitted) }
  require all_are_exhausted(menu, rest, remaining, 2)
  claim are_alike(remaining, menu, rest)
  claim every a in remaining {
    every b in remaining { a == b or never_shows(a, menu, rest) }
  }

  prove every closed: Switches {
    every fault in remaining {
      every other in remaining {
        if can_be_closed(closed, menu, rest) and other != fault {
          menu.reported(fault, closed) == closed
        }
      }
    }
  } by {
    if fault.diode() is some(diode) and menu.reported(fault, closed) != closed {
      if fault is :reversed(_) {
        reversed_is_singled_out(menu, rest, remaining, diode, other)
      } else if other == :reversed(diode) {
        reversed_is_singled_out(menu, rest, remaining, diode, fault)
      } else {
        short_is_singled_out(menu, rest, remaining, closed, diode, other)
      }
    }
  }
}
