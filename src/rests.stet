// Which of a machine's switches are closed with nobody touching them.
import ./grid { Position, Switches }

pub data Rest {
  closed: Switches = Switches {},  // Each of these is closed until someone opens it.
  always_closed: Position? = none,
}

pub fn Rest.has(self, at: Position) -> Bool { @closed.has(at) or @always_closed == at }

// Whether a test can have just these closed, as far as opening the others goes.
pub fn Rest.allows(self, closed: Switches) -> Bool {
  @always_closed is not some(at) or closed.has(at)
}

// All the switches that are closed while someone holds some, and has opened others.
pub fn Rest.closed_with(self, held: Switches, opened: Switches) -> Switches {
  claim every at: Position {
    result.has(at) == ((held.has(at) or @has(at)) and not opened.has(at))
  }

  var closed = held.union(@closed)
  if @always_closed is some(at) { closed.add(at) }
  closed.difference(opened)
}

// Whether a machine with these switches can have this rest.
pub fn Rest.suits(self, fitted: Switches) -> Bool {
  fitted.has_all(@closed)
    and (@always_closed is not some(at) or fitted.has(at) and not @closed.has(at))
}
