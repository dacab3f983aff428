// What it means that no test can tell suspects apart. The claims about proposals and verdicts are
// worded with these, and none of them runs.
import ./circuit { Suspect }
import ./grid { Position, Switches }
import ./menus { Menu }
import ./rests { Rest }

// Whether holding and opening switches can leave just these closed.
pub spec fn can_be_closed(closed: Switches, menu: Menu, rest: Rest) -> Bool {
  closed.is_within(menu.fitted) and rest.allows(closed)
}

// Whether the menu reports the same for all of these suspects, whatever is held or opened.
pub spec fn are_alike(remaining: [Suspect], menu: Menu, rest: Rest) -> Bool {
  every closed: Switches {
    if can_be_closed(closed, menu, rest) {
      every a in remaining {
        every b in remaining { menu.reported(a, closed) == menu.reported(b, closed) }
      }
    }
  }
}

// Whether it reports the same for all of them, whatever is held, as long as nothing is opened.
pub spec fn are_alike_unopened(remaining: [Suspect], menu: Menu, rest: Rest) -> Bool {
  every closed: Switches {
    if can_be_closed(closed, menu, rest) and rest.openable.is_within(closed) {
      every a in remaining {
        every b in remaining { menu.reported(a, closed) == menu.reported(b, closed) }
      }
    }
  }
}

// Whether the menu reports just what's closed, whatever is held or opened.
pub spec fn never_shows(suspect: Suspect, menu: Menu, rest: Rest) -> Bool {
  every closed: Switches {
    if can_be_closed(closed, menu, rest) { menu.reported(suspect, closed) == closed }
  }
}

// The only fault that can't show is a short whose switch is alone in its row or in its column, or
// whose phantoms would all fall on the always-closed switch or on crossings that the menu hides.
pub proof fn only_a_harmless_short_hides(fault: Suspect, diode: Position, menu: Menu, rest: Rest) {
  require fault.diode() == diode, menu.fitted.has(diode), rest.suits(menu.fitted)
  require never_shows(fault, menu, rest)
  claim fault == :shorted(diode)
  claim every beside: Position {
    every below: Position {
      if menu.fitted.has(beside)
          and beside.row == diode.row
          and menu.fitted.has(below)
          and below.column == diode.column {
        beside == diode
          or below == diode
          or rest.always_closed == Position { row: below.row, column: beside.column }
          or menu.hides_unfitted
            and not menu.fitted.has(Position { row: below.row, column: beside.column })
      }
    }
  } by {
    closed = Rest { always_closed: rest.always_closed }.closed_with(
      Switches.of([diode, beside, below]),
      Switches {},
    )
    prove can_be_closed(closed, menu, rest)
    prove circuit.registered(fault, closed).has(Position { row: below.row, column: beside.column })
  }
}
