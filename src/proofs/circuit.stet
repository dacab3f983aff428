part of circuit

// The wires that current from the column `start` reaches by at most three switches.
spec fn is_in_reach(suspect: Suspect, closed: Switches, start: Line, wire: Wire) -> Bool {
  match wire {
    :row(row) => has_short_path(suspect, closed, Position { row, column: start })
    :column(column) => column == start
      or suspect.diode() is some(diode)
        and column == diode.column
        and closed.has(diode)
        and closed.has(Position { row: diode.row, column: start })
  }
}

// A longer path reaches no other wire.
proof fn stays_in_reach(suspect: Suspect, closed: Switches, path: [Wire], at: Position, step: Int) {
  require carries_current(suspect, closed, path, at), 0 <= step < path.size
  claim is_in_reach(suspect, closed, at.column, path[step])

  if step > 0 {
    stays_in_reach(suspect, closed, path, at, step - 1)

    // One more switch can't lead out of reach.
    prove conducts(suspect, closed, path[step - 1], path[step])
  }
}

proof fn short_path_carries_current(suspect: Suspect, closed: Switches, at: Position) {
  require has_short_path(suspect, closed, at)
  claim any path: List<Wire> { carries_current(suspect, closed, path, at) }

  if not closed.has(at) and suspect.diode() is some(diode) {
    detour: List<Wire> = [:column(at.column), :row(diode.row), :column(diode.column), :row(at.row)]
    prove carries_current(suspect, closed, detour, at)
  } else {
    direct: List<Wire> = [:column(at.column), :row(at.row)]
    prove carries_current(suspect, closed, direct, at)
  }
}
