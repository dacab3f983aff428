// Chooses the next switches to hold.
import ./circuit { Suspect, registered }
import ./grid { Position, Switches }
import ./suspects { is_possible }

part proofs/planner

// How many switches may be held at once. It takes three to make a phantom.
pub type MaxHeld = Int where 3 <= it <= 16

// Returns none if no test can tell any two of the suspects apart.
pub fn next_hold(fitted: Switches, remaining: [Suspect], max_held: MaxHeld) -> List<Position>? {
  proved require every suspect in remaining { is_possible(suspect, fitted) }

  // A proposed test has different outcomes for at least two remaining suspects.
  claim if result is some(hold) {
    any a in remaining {
      any b in remaining {
        registered(a, Switches.of(hold)) != registered(b, Switches.of(hold))
      }
    }
  }

  // It can be carried out.
  claim if result is some(hold) {
    hold.size <= max_held and every at in hold { fitted.has(at) }
  }

  // Testing only stops when no hold, however large, would teach anything.
  claim if result is none { are_alike(remaining, fitted) }

  // Two suspects are only alike if neither does any harm.
  claim if result is none {
    every a in remaining {
      every b in remaining { a == b or never_shows(a, fitted) }
    }
  }

  diodes = Switches.of(remaining.filter_map(suspect => suspect.diode()))

  // A switch that's still suspected comes first, since holding it tests its diode too.
  choices = fitted.list().sorted_by(at => not diodes.has(at))
  best = best_probe(remaining, choices) else {
    proof probes_are_enough(fitted, choices, remaining)
    return none
  }

  widened(best, remaining, diodes.list(), choices, max_held)
}

// Whether these suspects register the same switches, whichever of the fitted ones are held.
pub spec fn are_alike(remaining: [Suspect], fitted: Switches) -> Bool {
  every held: Switches {
    if held.is_within(fitted) {
      every a in remaining {
        every b in remaining { registered(a, held) == registered(b, held) }
      }
    }
  }
}

// Whether the machine registers just what's held, whichever of the fitted switches that is.
pub spec fn never_shows(suspect: Suspect, fitted: Switches) -> Bool {
  every held: Switches {
    if held.is_within(fitted) { registered(suspect, held) == held }
  }
}

// The only fault that can't show is a short whose switch is alone in its row or in its column.
pub proof fn only_a_lone_short_hides(fault: Suspect, diode: Position, fitted: Switches) {
  require fault.diode() == diode, fitted.has(diode), never_shows(fault, fitted)
  claim fault == :shorted(diode)
  claim every beside: Position {
    every below: Position {
      if fitted.has(beside)
          and beside.row == diode.row
          and fitted.has(below)
          and below.column == diode.column {
        beside == diode or below == diode
      }
    }
  } by {
    corner = Switches.of([diode, beside, below])
    prove corner.is_within(fitted)
    prove registered(fault, corner).has(Position { row: below.row, column: beside.column })
  }
}

fn best_probe(remaining: [Suspect], choices: [Position]) -> List<Position>? {
  claim if result is some(hold) {
    tells_apart(remaining, Switches.of(hold)) and any suspect in remaining {
      suspect.diode() is some(diode) and hold == probe(diode, choices)
    }
  }

  claim if result is none {
    every suspect in remaining {
      if suspect.diode() is some(diode) {
        not tells_apart(remaining, Switches.of(probe(diode, choices)))
      }
    }
  }

  remaining
    .filter_map(suspect => suspect.diode())
    .map(diode => probe(diode, choices))
    .filter(hold => tells_apart(remaining, Switches.of(hold)))
    .min_by(hold => confusion(remaining, Switches.of(hold)))
}

// Joins more probes to a hold while they fit and help, first the one that adds the fewest switches.
fn widened(
  take start: List<Position>,
  remaining: [Suspect],
  diodes: [Position],
  choices: [Position],
  max_held: MaxHeld,
) -> List<Position> {
  proved require start.size <= max_held, every at in start { choices.has(at) }
  proved require every at in diodes { choices.has(at) }
  proved require tells_apart(remaining, Switches.of(start))
  claim result.size <= max_held and every at in result { choices.has(at) }
  claim tells_apart(remaining, Switches.of(result))

  var hold = start
  while hold.size < max_held {
    invariant hold.size <= max_held and every at in hold { choices.has(at) }

    to_beat = confusion(remaining, Switches.of(hold))
    hold = diodes
        .map(diode => with_probe(hold, diode, choices))
        .filter(wider => wider.size <= max_held and tells_apart(remaining, Switches.of(wider)))
        .filter(wider => confusion(remaining, Switches.of(wider)) < to_beat)
        .min_by(wider => (wider.size, confusion(remaining, Switches.of(wider))))
      else break
  }

  hold
}

// The probe reuses switches that are held already, where it can.
fn with_probe(hold: [Position], diode: Position, choices: [Position]) -> List<Position> {
  claim every at in result { at == diode or hold.has(at) or choices.has(at) }

  hold + probe(diode, hold + choices).filter(at => not hold.has(at))
}

// The fewest switches that show up any fault of one diode: its own, and the first of `choices` in
// its row and in its column. If either has no other switch, a short can never show.
fn probe(diode: Position, choices: [Position]) -> List<Position> {
  claim every at in result { at == diode or choices.has(at) }

  beside = choices.first_where(at => at.row == diode.row and at != diode) else return [diode]
  below = choices.first_where(at => at.column == diode.column and at != diode) else return [diode]
  [diode, beside, below]
}

fn tells_apart(remaining: [Suspect], held: Switches) -> Bool {
  claim result == any a in remaining {
    any b in remaining { registered(a, held) != registered(b, held) }
  }

  first = remaining.first() else return false
  outcome = registered(first, held)
  remaining.any(other => registered(other, held) != outcome)
}

// How many suspects would remain after this test, summed over which of them is the truth.
fn confusion(remaining: [Suspect], held: Switches) -> Int {
  outcomes(remaining, held).values().sum(count => count * count)
}

// Each set of switches that could register, with how many of the suspects predict it.
pub fn outcomes(remaining: [Suspect], held: Switches) -> Map<Switches, Int> {
  claim every suspect in remaining { result.has(registered(suspect, held)) }
  claim every seen, count in result {
    count > 0 and count == remaining.count(suspect => registered(suspect, held) == seen)
  }

  var counts = Map<Switches, Int>()
  for done, predictor in remaining {
    invariant every seen: Switches {
      (counts.get(seen) else 0)
          == remaining[..done].count(suspect => registered(suspect, held) == seen)
        and counts.get(seen) != some(0)
    }

    counts.increment(registered(predictor, held))
  }

  counts
}
