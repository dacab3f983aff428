// Which of a machine's switches are closed with nobody touching them.
import ./grid { Position, Switches }

pub data Rest {
  // Each of these is closed until someone opens it. The JSON and the database call them `closed`.
  openable: Switches = Switches {},
  always_closed: Position? = none,
}

pub fn Rest.has(self, at: Position) -> Bool { @openable.has(at) or @always_closed == at }

// Whether a test can have just these closed, as far as opening the others goes.
pub fn Rest.allows(self, closed: Switches) -> Bool {
  @always_closed is not some(at) or closed.has(at)
}

// All the switches that are closed while someone holds some, and has opened others.
pub fn Rest.closed_with(self, held: Switches, opened: Switches) -> Switches {
  claim every at: Position {
    result.has(at) == ((held.has(at) or @has(at)) and not opened.has(at))
  }

  var closed = held.union(@openable)
  if @always_closed is some(at) { closed.add(at) }
  closed.difference(opened)
}

// Whether a machine with these switches can have this rest.
pub fn Rest.suits(self, fitted: Switches) -> Bool {
  fitted.has_all(@openable)
    and (@always_closed is not some(at) or fitted.has(at) and not @openable.has(at))
}
