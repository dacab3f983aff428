part of planner

// Whether the menu could show a short's phantom here, with the other three corners closed.
spec fn can_show(menu: Menu, diode: Position, phantom: Position) -> Bool {
  phantom.row != diode.row
    and phantom.column != diode.column
    and menu.fitted.has(Position { ..diode, column: phantom.column })
    and menu.fitted.has(Position { ..diode, row: phantom.row })
    and menu.shows(phantom)
}

spec fn is_passed_over(
  menu: Menu,
  diode: Position,
  beside: Position,
  below: Position,
  will_do: pure fn(Position) -> Bool,
) -> Bool {
  phantom = Position { row: below.row, column: beside.column }
  beside.row != diode.row
    or beside == diode
    or below.column != diode.column
    or below == diode
    or not menu.shows(phantom)
    or not will_do(phantom)
}

spec fn Search.is_probe(self, plan: Plan, max_opened: MaxOpened) -> Bool {
  plan.can_be_done(@menu, @rest, 3)
    and plan.open.size <= max_opened
    and @tells_apart(plan.closed(@rest))
}

// Whether none of the tests that `probe` tries for this diode tells suspects apart.
spec fn Search.is_exhausted(self, diode: Position, max_opened: MaxOpened) -> Bool {
  opaque
  not @tells_apart(lone_plan(@rest, diode).closed(@rest)) and every phantom: Position {
    if can_show(@menu, diode, phantom) {
      not @reveals(corner_plan(@rest, diode, phantom, @rival(diode), max_opened), phantom)
    }
  }
}

spec fn Search.all_are_exhausted(self, max_opened: MaxOpened) -> Bool {
  every suspect in @remaining {
    if suspect.diode() is some(diode) { @is_exhausted(diode, max_opened) }
  }
}

// Any test that closes a reversed diode's switch tells it from every other suspect.
proof fn reversed_is_singled_out(search: Search, diode: Position, other: Suspect) {
  require search.menu.fitted.has(diode),
    search.remaining.has(:reversed(diode)),
    search.remaining.has(other),
    other != :reversed(diode)
  claim search.tells_apart(lone_plan(search.rest, diode).closed(search.rest))

  // Only this fault hides the diode's own switch.
  closed = lone_plan(search.rest, diode).closed(search.rest)
  prove not search.menu.reported(:reversed(diode), closed).has(diode)
    and search.menu.reported(other, closed).has(diode)
}

// If a test that opens nothing shows a phantom for one suspect and not for another, so does that
// phantom's corner. It closes no more than that test did, so it gives the other no new path.
proof fn corner_is_enough(
  search: Search,
  closed: Switches,
  fault: Suspect,
  other: Suspect,
  diode: Position,
  phantom: Position,
) {
  require can_be_closed(closed, search.menu, search.rest),
    search.rest.openable.is_within(closed),
    not closed.has(phantom)
  require search.remaining.has(fault), search.remaining.has(other), fault.diode() == diode
  require search.menu.reported(fault, closed).has(phantom),
    not search.menu.reported(other, closed).has(phantom)
  claim not search.is_exhausted(diode, 0)

  // That test had the whole corner closed.
  prove circuit.has_detour(closed, diode, phantom)
  prove can_show(search.menu, diode, phantom)

  plan = corner_plan(search.rest, diode, phantom, search.rival(diode), 0)
  probed = plan.closed(search.rest)
  prove probed.is_within(closed)
  prove circuit.has_detour(probed, diode, phantom)
  prove search.menu.reported(fault, probed).has(phantom)
  prove not search.menu.reported(other, probed).has(phantom)
  prove search.reveals(plan, phantom)
}

proof fn holds_are_enough(search: Search) {
  require search.all_are_exhausted(0)
  claim are_alike_unopened(search.remaining, search.menu, search.rest)

  prove every closed: Switches {
    every a in search.remaining {
      every b in search.remaining {
        if can_be_closed(closed, search.menu, search.rest)
            and search.rest.openable.is_within(closed) {
          search.menu.reported(a, closed) == search.menu.reported(b, closed)
        }
      }
    }
  } by {
    at = grid.differing_position(search.menu.reported(a, closed), search.menu.reported(b, closed))
    shows_no_more(search, closed, a, b, at)
    shows_no_more(search, closed, b, a, at)  // The difference could be either way.
  }
}

proof fn shows_no_more(search: Search, closed: Switches, a: Suspect, b: Suspect, at: Position) {
  require search.all_are_exhausted(0), search.remaining.has(a), search.remaining.has(b)
  require can_be_closed(closed, search.menu, search.rest), search.rest.openable.is_within(closed)
  claim if search.menu.reported(a, closed).has(at) { search.menu.reported(b, closed).has(at) }

  if search.menu.reported(a, closed).has(at) and not search.menu.reported(b, closed).has(at) {
    if closed.has(at) {
      prove b == :reversed(at)  // Nothing else misses a closed switch.
      reversed_is_singled_out(search, at, a)
    } else if a.diode() is some(diode) {
      corner_is_enough(search, closed, a, b, diode, at)
    }
  }
}

// With two switches opened, a corner's phantom is uncovered, and the rival has no path to it. That
// path would need two switches outside the corner, and only one can't be opened.
proof fn rival_is_cut_off(rest: Rest, diode: Position, phantom: Position, other: Position) {
  require phantom.row != diode.row, phantom.column != diode.column
  require rest.always_closed != phantom, other != diode
  claim not circuit.has_detour(
    corner_plan(rest, diode, phantom, other, 2).closed(rest),
    other,
    phantom,
  )

  plan = corner_plan(rest, diode, phantom, other, 2)
  probed = plan.closed(rest)
  path = circuit.stray_path(other, phantom)
  prove not probed.has(phantom)
  prove path
    == [Position { ..other, column: phantom.column }, other, Position { ..other, row: phantom.row }]
  if circuit.has_detour(probed, other, phantom) {
    prove every at in path { probed.has(at) }
    prove every at in path { corner(diode, phantom).has(at) or rest.always_closed == at }
  }
}

// If a short shows in any test, its corner tells it from some other suspect.
proof fn short_is_singled_out(search: Search, closed: Switches, diode: Position, other: Suspect) {
  require can_be_closed(closed, search.menu, search.rest),
    search.menu.reported(:shorted(diode), closed) != closed
  require search.remaining.has(:shorted(diode)),
    search.remaining.has(other),
    other != :shorted(diode),
    other != :reversed(diode)
  claim not search.is_exhausted(diode, 2)

  phantom = grid.differing_position(search.menu.reported(:shorted(diode), closed), closed)
  prove not closed.has(phantom) and circuit.has_detour(closed, diode, phantom)
  prove can_show(search.menu, diode, phantom) and search.rest.always_closed != phantom
  plan = corner_plan(search.rest, diode, phantom, search.rival(diode), 2)
  probed = plan.closed(search.rest)
  prove not probed.has(phantom) and circuit.has_detour(probed, diode, phantom)
  prove search.menu.reported(:shorted(diode), probed).has(phantom)
  if search.rival(diode) is some(at) {
    rival_is_cut_off(search.rest, diode, phantom, at)
    prove any suspect in search.remaining { not search.menu.reported(suspect, probed).has(phantom) }
  } else {
    prove other == :healthy
    prove not search.menu.reported(other, probed).has(phantom)
  }

  prove search.reveals(plan, phantom)
}

proof fn probes_are_enough(search: Search) {
  require search.all_are_exhausted(2)
  claim are_alike(search.remaining, search.menu, search.rest)
  claim every a in search.remaining {
    every b in search.remaining { a == b or never_shows(a, search.menu, search.rest) }
  }

  prove every closed: Switches {
    every fault in search.remaining {
      every other in search.remaining {
        if can_be_closed(closed, search.menu, search.rest) and other != fault {
          search.menu.reported(fault, closed) == closed
        }
      }
    }
  } by {
    if fault.diode() is some(diode) and search.menu.reported(fault, closed) != closed {
      if fault is :reversed(_) {
        reversed_is_singled_out(search, diode, other)
      } else if other == :reversed(diode) {
        reversed_is_singled_out(search, diode, fault)
      } else {
        short_is_singled_out(search, closed, diode, other)
      }
    }
  }
}
