part of planner

// If a fault shows under any hold, its own probe tells it from every other suspect.
proof fn probe_singles_out(
  menu: Menu,
  choices: [Position],
  held: Switches,
  diode: Position,
  fault: Suspect,
  other: Suspect,
) {
  require every at: Position { choices.has(at) == menu.fitted.has(at) }
  require held.is_within(menu.fitted), menu.fitted.has(diode)
  require fault.diode() == diode, other != fault, menu.reported(fault, held) != held
  claim menu.reported(fault, Switches.of(probe(menu, diode, choices)))
    != menu.reported(other, Switches.of(probe(menu, diode, choices)))

  hold = probe(menu, diode, choices)
  probed = Switches.of(hold)
  if fault is :reversed(_) {
    // Only this fault hides the diode's own switch.
    prove not menu.reported(fault, probed).has(diode) and menu.reported(other, probed).has(diode)
  } else {
    // A short only shows as a phantom, which takes another switch in its row and in its column.
    phantom = grid.differing_position(menu.reported(fault, held), held)
    (beside, below) =
      (Position { ..diode, column: phantom.column }, Position { ..diode, row: phantom.row })
    prove choices.has(beside) and choices.has(below) and shows_short(menu, diode, beside, below)

    // So its probe is three corners of a rectangle.
    prove hold.size == 3 and hold == [diode, hold[1], hold[2]]
    only_the_corner_shows(menu, diode, hold[1], hold[2], probed, other)
  }
}

// Three corners of a rectangle show the fourth only if the diode opposite it has failed.
proof fn only_the_corner_shows(
  menu: Menu,
  diode: Position,
  beside: Position,
  below: Position,
  held: Switches,
  other: Suspect,
) {
  require shows_short(menu, diode, beside, below), menu.fitted.has(diode)
  require every at: Position { held.has(at) == (at == diode or at == beside or at == below) }
  require other != :shorted(diode)
  claim menu.reported(:shorted(diode), held) != menu.reported(other, held)

  phantom = Position { row: below.row, column: beside.column }
  prove menu.reported(:shorted(diode), held).has(phantom)
    and menu.reported(:shorted(diode), held).has(diode)

  // Only that diode reversed has the same phantom, and then its own switch is missing.
  prove not menu.reported(other, held).has(phantom) or not menu.reported(other, held).has(diode)
}

proof fn probes_are_enough(menu: Menu, choices: [Position], remaining: [Suspect]) {
  require every at: Position { choices.has(at) == menu.fitted.has(at) }
  require every suspect in remaining { is_possible(suspect, menu.fitted) }
  require every suspect in remaining {
    if suspect.diode() is some(diode) {
      not tells_apart(menu, remaining, Switches.of(probe(menu, diode, choices)))
    }
  }

  claim are_alike(remaining, menu)
  claim every a in remaining {
    every b in remaining { a == b or never_shows(a, menu) }
  }

  prove every held: Switches {
    every fault in remaining {
      every other in remaining {
        if held.is_within(menu.fitted) and other != fault { menu.reported(fault, held) == held }
      }
    }
  } by {
    if fault.diode() is some(diode) and menu.reported(fault, held) != held {
      probe_singles_out(menu, choices, held, diode, fault, other)
    }
  }
}
