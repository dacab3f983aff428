// A slow, plain machine for tests to hold switches on. It spreads current from wire to wire until
// nothing changes, and calls none of the code that it checks.
import ./circuit { Suspect }
import ./grid { Line, Position, Switches }
import ./menus { Menu }
import ./rests { Rest }

pub fn at(row: Line, column: Line) -> Position { Position { row, column } }

pub fn full_grid(rows: Line, columns: Line) -> List<Position> {
  var all = List<Position>()
  for row in 1..=rows {
    for column in 1..=columns { all.push(at(row, column)) }
  }

  all
}

// What the machine registers, row by row.
pub fn scan(truth: Suspect, closed: [Position]) -> List<Position> { scan_with([truth], closed) }

// The same, with any number of faults at once.
pub fn scan_with(faults: [Suspect], closed: [Position]) -> List<Position> {
  var reported = List<Position>()
  for driven in 1..=16 {
    var live_columns = Set<Line>(), live_rows = Set<Line>()
    live_columns.add(driven)
    loop {
      live_before = live_columns.size + live_rows.size
      for switch in closed {
        passes_forward = not faults.has(:reversed(switch))
        passes_backward = faults.has(:reversed(switch)) or faults.has(:shorted(switch))
        if passes_forward and live_columns.has(switch.column) { live_rows.add(switch.row) }
        if passes_backward and live_rows.has(switch.row) { live_columns.add(switch.column) }
      }

      if live_columns.size + live_rows.size == live_before { break }
    }

    for row in live_rows { reported.push(at(row, driven)) }
  }

  reported.sorted_by(switch => (switch.row, switch.column))
}

// A machine on the bench.
pub data Rig {
  fitted: List<Position>,
  hides_unfitted: Bool = false,
  openable: List<Position> = [],  // These rest closed.
  always_closed: Position? = none,
}

// The switches that are closed while someone holds some and opens others, row by row.
pub fn Rig.closed(self, held: [Position], opened: [Position]) -> List<Position> {
  @fitted.filter(switch => {
    held.has(switch) or @always_closed == switch or @openable.has(switch) and not opened.has(switch)
  })
}

// Whether its menu can show this crossing.
pub fn Rig.shows(self, place: Position) -> Bool { not @hides_unfitted or @fitted.has(place) }

// What its menu shows of a scan.
pub fn Rig.read(self, truth: Suspect, closed: [Position]) -> List<Position> {
  scan(truth, closed).filter(place => @shows(place))
}

// The same machine, as the code under test is told of it.
pub fn Rig.menu(self) -> Menu {
  Menu { fitted: Switches.of(@fitted), hides_unfitted: @hides_unfitted }
}

pub fn Rig.rest(self) -> Rest {
  Rest { openable: Switches.of(@openable), always_closed: @always_closed }
}

// Everything that could be true of a machine with these switches.
pub fn truths(fitted: [Position]) -> List<Suspect> {
  var all: List<Suspect> = [:healthy]
  for switch in fitted { all += [:shorted(switch), :reversed(switch)] }
  all
}

pub fn subsets(switches: [Position]) -> List<List<Position>> {
  var all: List<List<Position>> = [[]]
  for switch in switches { all += all.map(subset => subset + [switch]) }
  all
}
