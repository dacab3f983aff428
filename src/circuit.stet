// What a machine registers while some switches are closed, whether by hand or at rest. Its menu may
// not show it all (menus.stet).
//
// It sends current down one column at a time, and registers a switch in that column for each row
// that the current reaches. `carries_current` says that in terms of wires and paths, and
// `registered` is proved to give the same answer.
import ./grid { Line, Position, Switches, max_lines }

part proofs/circuit

// One explanation of a machine's behavior, in which at most one diode has failed.
pub type Suspect = healthy | shorted(Position) | reversed(Position)

pub fn Suspect.diode(self) -> Position? {
  match self {
    :healthy => none
    :shorted(at) | :reversed(at) => at
  }
}

pub type Wire = row(Line) | column(Line)

// Whether current can cross one switch. A sound diode only lets it go from the column to the row.
pub spec fn conducts(suspect: Suspect, closed: Switches, from: Wire, to: Wire) -> Bool {
  match (from, to) {
    (:column(column), :row(row)) => {
      at = Position { row, column }
      closed.has(at) and suspect != :reversed(at)
    }
    (:row(row), :column(column)) => {
      at = Position { row, column }
      closed.has(at) and (suspect == :shorted(at) or suspect == :reversed(at))
    }
    else => false
  }
}

// Whether current follows this path, of any length, from a position's column to its row.
pub spec fn carries_current(
  suspect: Suspect,
  closed: Switches,
  path: [Wire],
  at: Position,
) -> Bool {
  path.size > 0
    and path[0] == :column(at.column)
    and path[path.size - 1] == :row(at.row)
    and every i in 1..path.size { conducts(suspect, closed, path[i - 1], path[i]) }
}

// Current can only leave a row through the failed diode. So there's one kind of roundabout path:
// from a column into that diode's row, backward through it, and on to any row with a closed switch
// in the diode's column. That row then registers all that's closed in the diode's row.
pub fn registered(suspect: Suspect, closed: Switches) -> Switches {
  claim every at: Position { result.has(at) == has_short_path(suspect, closed, at) }

  // A healthy grid never produces a phantom, and never misses a switch.
  claim if suspect is :healthy { result == closed }

  diode = suspect.diode() else return closed
  if not closed.has(diode) { return closed }

  var seen = closed
  for row in 1..max_lines + 1 {
    invariant every at: Position {
      seen.has(at) == (closed.has(at) or at.row < row and has_detour(closed, diode, at))
    }

    if closed.has(Position { ..diode, row }) { seen.merge_row(from: diode.row, into: row) }
  }

  if suspect is :reversed(_) { seen.remove(diode) }
  seen
}

// The switches that stray current crosses, in order, from a phantom's column to its row.
pub fn stray_path(diode: Position, phantom: Position) -> List<Position> {
  claim every fault: Suspect {
    every closed: Switches {
      if fault.diode() == diode
          and registered(fault, closed).has(phantom)
          and not closed.has(phantom) {
        leads_to(fault, closed, result, phantom)
      }
    }
  }

  [Position { ..diode, column: phantom.column }, diode, Position { ..diode, row: phantom.row }]
}

// Whether current crosses these three switches in order, from a position's column to its row.
pub spec fn leads_to(
  suspect: Suspect,
  closed: Switches,
  crossed: [Position],
  at: Position,
) -> Bool {
  [first, second, third] = crossed else return false
  path: List<Wire> = [
    :column(first.column),
    :row(first.row),
    :column(second.column),
    :row(third.row),
  ]
  second.row == first.row
    and third.column == second.column
    and carries_current(suspect, closed, path, at)
}

// Whether a path of one switch or of three leads from a position's column to its row.
pub spec fn has_short_path(suspect: Suspect, closed: Switches, at: Position) -> Bool {
  suspect != :reversed(at)
    and (closed.has(at) or suspect.diode() is some(diode) and has_detour(closed, diode, at))
}

pub spec fn has_detour(closed: Switches, diode: Position, at: Position) -> Bool {
  closed.has(Position { row: diode.row, column: at.column })
    and closed.has(diode)
    and closed.has(Position { row: at.row, column: diode.column })
}

// A switch registers exactly when some path carries current from its column to its row.
pub proof fn follows_every_path(suspect: Suspect, closed: Switches, at: Position) {
  claim registered(suspect, closed).has(at)
    == any path: List<Wire> { carries_current(suspect, closed, path, at) }

  if has_short_path(suspect, closed, at) { short_path_carries_current(suspect, closed, at) }

  // No longer path gets anywhere that a short one doesn't.
  prove every path: List<Wire> {
    if carries_current(suspect, closed, path, at) { has_short_path(suspect, closed, at) }
  } by {
    // By induction on the path, current never leaves the wires that three switches reach.
    stays_in_reach(suspect, closed, path, at, path.size - 1)
  }
}
