// Chooses the next switches to hold.
import ./circuit { Suspect }
import ./grid { Position, Switches }
import ./menus { Menu }
import ./suspects { is_possible }

part proofs/planner

// How many switches may be held at once. It takes three to make a phantom.
pub type MaxHeld = Int where 3 <= it <= 16

// Returns none if no test can tell any two of the suspects apart.
pub fn next_hold(menu: Menu, remaining: [Suspect], max_held: MaxHeld) -> List<Position>? {
  proved require every suspect in remaining { is_possible(suspect, menu.fitted) }

  // A proposed test has different outcomes for at least two remaining suspects.
  claim if result is some(hold) {
    any a in remaining {
      any b in remaining {
        menu.reported(a, Switches.of(hold)) != menu.reported(b, Switches.of(hold))
      }
    }
  }

  // It can be carried out.
  claim if result is some(hold) {
    hold.size <= max_held and every at in hold { menu.fitted.has(at) }
  }

  // Testing only stops when no hold, however large, would teach anything.
  claim if result is none { are_alike(remaining, menu) }

  // Two suspects are only alike if neither does any harm.
  claim if result is none {
    every a in remaining {
      every b in remaining { a == b or never_shows(a, menu) }
    }
  }

  diodes = Switches.of(remaining.filter_map(suspect => suspect.diode()))

  // A switch that's still suspected comes first, since holding it tests its diode too.
  choices = menu.fitted.list().sorted_by(at => not diodes.has(at))
  best = best_probe(menu, remaining, choices) else {
    proof probes_are_enough(menu, choices, remaining)
    return none
  }

  widened(menu, best, remaining, diodes.list(), choices, max_held)
}

// Whether the menu reports the same for all of these suspects, whichever fitted switches are held.
pub spec fn are_alike(remaining: [Suspect], menu: Menu) -> Bool {
  every held: Switches {
    if held.is_within(menu.fitted) {
      every a in remaining {
        every b in remaining { menu.reported(a, held) == menu.reported(b, held) }
      }
    }
  }
}

// Whether the menu reports just what's held, whichever of the fitted switches that is.
pub spec fn never_shows(suspect: Suspect, menu: Menu) -> Bool {
  every held: Switches {
    if held.is_within(menu.fitted) { menu.reported(suspect, held) == held }
  }
}

// The only fault that can't show is a short whose switch is alone in its row or in its column, or
// whose phantoms would all fall on crossings that the menu hides.
pub proof fn only_a_harmless_short_hides(fault: Suspect, diode: Position, menu: Menu) {
  require fault.diode() == diode, menu.fitted.has(diode), never_shows(fault, menu)
  claim fault == :shorted(diode)
  claim every beside: Position {
    every below: Position {
      if menu.fitted.has(beside)
          and beside.row == diode.row
          and menu.fitted.has(below)
          and below.column == diode.column {
        beside == diode
          or below == diode
          or menu.hides_unfitted
            and not menu.fitted.has(Position { row: below.row, column: beside.column })
      }
    }
  } by {
    corner = Switches.of([diode, beside, below])
    prove corner.is_within(menu.fitted)
    prove circuit.registered(fault, corner).has(Position { row: below.row, column: beside.column })
  }
}

fn best_probe(menu: Menu, remaining: [Suspect], choices: [Position]) -> List<Position>? {
  claim if result is some(hold) {
    tells_apart(menu, remaining, Switches.of(hold)) and any suspect in remaining {
      suspect.diode() is some(diode) and hold == probe(menu, diode, choices)
    }
  }

  claim if result is none {
    every suspect in remaining {
      if suspect.diode() is some(diode) {
        not tells_apart(menu, remaining, Switches.of(probe(menu, diode, choices)))
      }
    }
  }

  remaining
    .filter_map(suspect => suspect.diode())
    .map(diode => probe(menu, diode, choices))
    .filter(hold => tells_apart(menu, remaining, Switches.of(hold)))
    .min_by(hold => confusion(menu, remaining, Switches.of(hold)))
}

// Joins more probes to a hold while they fit and help, first the one that adds the fewest switches.
fn widened(
  menu: Menu,
  take start: List<Position>,
  remaining: [Suspect],
  diodes: [Position],
  choices: [Position],
  max_held: MaxHeld,
) -> List<Position> {
  proved require start.size <= max_held, every at in start { choices.has(at) }
  proved require every at in diodes { choices.has(at) }
  proved require tells_apart(menu, remaining, Switches.of(start))
  claim result.size <= max_held and every at in result { choices.has(at) }
  claim tells_apart(menu, remaining, Switches.of(result))

  var hold = start
  while hold.size < max_held {
    invariant hold.size <= max_held and every at in hold { choices.has(at) }

    to_beat = confusion(menu, remaining, Switches.of(hold))
    hold = diodes
        .map(diode => with_probe(menu, hold, diode, choices))
        .filter(
          wider => wider.size <= max_held and tells_apart(menu, remaining, Switches.of(wider))
        )
        .filter(wider => confusion(menu, remaining, Switches.of(wider)) < to_beat)
        .min_by(wider => (wider.size, confusion(menu, remaining, Switches.of(wider))))
      else break
  }

  hold
}

// The probe reuses switches that are held already, where it can.
fn with_probe(
  menu: Menu,
  hold: [Position],
  diode: Position,
  choices: [Position],
) -> List<Position> {
  claim every at in result { at == diode or hold.has(at) or choices.has(at) }

  hold + probe(menu, diode, hold + choices).filter(at => not hold.has(at))
}

// The fewest switches that show up any fault of one diode: its own, and the first of `choices` in
// its row and in its column whose phantom the menu shows. With no such pair, a short can never
// show.
fn probe(menu: Menu, diode: Position, choices: [Position]) -> List<Position> {
  claim every at in result { at == diode or choices.has(at) }
  claim result.size <= 3 and result.has(diode)

  // If any two of `choices` would show a short, the probe has such a pair.
  claim every beside in choices {
    every below in choices {
      if shows_short(menu, diode, beside, below) {
        result is [first, second, third]
          and first == diode
          and shows_short(menu, diode, second, third)
      }
    }
  }

  for beside in choices {
    if beside.row != diode.row or beside == diode { continue }
    below = choices.first_where(at => shows_short(menu, diode, beside, at)) else continue
    return [diode, beside, below]
  }

  [diode]
}

// Whether these are three corners of a rectangle, and the menu shows the fourth, opposite the
// diode.
fn shows_short(menu: Menu, diode: Position, beside: Position, below: Position) -> Bool {
  below.column == diode.column
    and below != diode
    and beside.row == diode.row
    and beside != diode
    and menu.shows(Position { row: below.row, column: beside.column })
}

fn tells_apart(menu: Menu, remaining: [Suspect], held: Switches) -> Bool {
  claim result == any a in remaining {
    any b in remaining { menu.reported(a, held) != menu.reported(b, held) }
  }

  first = remaining.first() else return false
  outcome = menu.reported(first, held)
  remaining.any(other => menu.reported(other, held) != outcome)
}

// How many suspects would remain after this test, summed over which of them is the truth.
fn confusion(menu: Menu, remaining: [Suspect], held: Switches) -> Int {
  outcomes(menu, remaining, held).values().sum(count => count * count)
}

// Each set of switches that could be reported, with how many of the suspects predict it.
pub fn outcomes(menu: Menu, remaining: [Suspect], held: Switches) -> Map<Switches, Int> {
  claim every suspect in remaining { result.has(menu.reported(suspect, held)) }
  claim every seen, count in result {
    count > 0 and count == remaining.count(suspect => menu.reported(suspect, held) == seen)
  }

  var counts = Map<Switches, Int>()
  for done, predictor in remaining {
    invariant every seen: Switches {
      (counts.get(seen) else 0)
          == remaining[..done].count(suspect => menu.reported(suspect, held) == seen)
        and counts.get(seen) != some(0)
    }

    counts.increment(menu.reported(predictor, held))
  }

  counts
}
