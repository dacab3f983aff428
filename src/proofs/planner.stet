part of planner

// If a fault shows under any hold, its own probe tells it from every other suspect.
proof fn probe_singles_out(
  choices: [Position],
  held: Switches,
  diode: Position,
  fault: Suspect,
  other: Suspect,
) {
  require every at: Position {
    if held.has(at) { choices.has(at) }
  }

  require fault.diode() == diode, other != fault, registered(fault, held) != held
  claim registered(fault, Switches.of(probe(diode, choices)))
    != registered(other, Switches.of(probe(diode, choices)))

  hold = probe(diode, choices)
  probed = Switches.of(hold)
  if fault is :reversed(_) {
    // Only this fault hides the diode's own switch.
    prove not registered(fault, probed).has(diode) and registered(other, probed).has(diode)
  } else {
    // A short only shows as a phantom, which takes another switch in its row and in its column.
    grid.same_members_are_equal(registered(fault, held), held)

    // So its probe is three corners of a rectangle.
    prove hold.size == 3 and hold == [diode, hold[1], hold[2]]
    only_the_corner_shows(diode, hold[1], hold[2], probed, other)
  }
}

// Three corners of a rectangle show the fourth only if the diode opposite it has failed.
proof fn only_the_corner_shows(
  diode: Position,
  beside: Position,
  below: Position,
  held: Switches,
  other: Suspect,
) {
  require beside.row == diode.row, below.column == diode.column, beside != diode, below != diode
  require every at: Position { held.has(at) == (at == diode or at == beside or at == below) }
  require other != :shorted(diode)
  claim registered(:shorted(diode), held) != registered(other, held)

  phantom = Position { row: below.row, column: beside.column }
  prove registered(:shorted(diode), held).has(phantom)
    and registered(:shorted(diode), held).has(diode)
  prove not registered(other, held).has(phantom) or not registered(other, held).has(diode)
}

proof fn probes_are_enough(fitted: Switches, choices: [Position], remaining: [Suspect]) {
  require every at: Position { choices.has(at) == fitted.has(at) }
  require every suspect in remaining {
    if suspect.diode() is some(diode) {
      not tells_apart(remaining, Switches.of(probe(diode, choices)))
    }
  }

  claim are_alike(remaining, fitted)
  claim every a in remaining {
    every b in remaining { a == b or never_shows(a, fitted) }
  }

  prove every held: Switches {
    every fault in remaining {
      every other in remaining {
        if held.is_within(fitted) and other != fault { registered(fault, held) == held }
      }
    }
  } by {
    if fault.diode() is some(diode) and registered(fault, held) != held {
      probe_singles_out(choices, held, diode, fault, other)
    }
  }
}
