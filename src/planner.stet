// Chooses the next switches to hold.
import ./circuit { Suspect, registered }
import ./grid { Position, Switches }
import ./suspects { is_possible }

part proofs/planner

// Returns none if no test can tell any two of the suspects apart.
pub fn next_hold(fitted: Switches, remaining: [Suspect]) -> List<Position>? {
  proved require every suspect in remaining { is_possible(suspect, fitted) }

  // A proposed test has different outcomes for at least two remaining suspects.
  claim if result is some(hold) {
    any a in remaining {
      any b in remaining {
        registered(a, Switches.of(hold)) != registered(b, Switches.of(hold))
      }
    }
  }

  // It can be carried out.
  claim if result is some(hold) {
    hold.size <= 3 and every at in hold { fitted.has(at) }
  }

  // Testing only stops when no hold, however large, would teach anything.
  claim if result is none { are_alike(remaining, fitted) }

  choices = fitted.list()
  useful = remaining
    .filter_map(suspect => suspect.diode())
    .map(diode => probe(diode, choices))
    .filter(hold => tells_apart(remaining, Switches.of(hold)))
  if useful.is_empty() {
    proof probes_are_enough(fitted, choices, remaining)
    return none
  }

  useful.min_by(hold => confusion(remaining, Switches.of(hold)))
}

// Whether these suspects register the same switches, whichever of the fitted ones are held.
pub spec fn are_alike(remaining: [Suspect], fitted: Switches) -> Bool {
  every held: Switches {
    if held.is_within(fitted) {
      every a in remaining {
        every b in remaining { registered(a, held) == registered(b, held) }
      }
    }
  }
}

// The fewest switches that show up any fault of one diode: its own, and the first of `choices` in
// its row and in its column. If either has no other switch, a short can never show.
fn probe(diode: Position, choices: [Position]) -> List<Position> {
  claim every at in result { at == diode or choices.has(at) }

  beside = choices.first_where(at => at.row == diode.row and at != diode) else return [diode]
  below = choices.first_where(at => at.column == diode.column and at != diode) else return [diode]
  [diode, beside, below]
}

fn tells_apart(remaining: [Suspect], held: Switches) -> Bool {
  claim result == any a in remaining {
    any b in remaining { registered(a, held) != registered(b, held) }
  }

  first = remaining.first() else return false
  outcome = registered(first, held)
  remaining.any(other => registered(other, held) != outcome)
}

// How many suspects would remain after this test, summed over which of them is the truth.
fn confusion(remaining: [Suspect], held: Switches) -> Int {
  outcomes(remaining, held).values().sum(count => count * count)
}

// Each set of switches that could register, with how many of the suspects predict it.
pub fn outcomes(remaining: [Suspect], held: Switches) -> Map<Switches, Int> {
  var counts = Map<Switches, Int>()
  for suspect in remaining { counts.increment(registered(suspect, held)) }
  counts
}
