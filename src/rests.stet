// Which of a machine's switches are closed with nobody touching them, and how that's loaded and
// shown.
import json { Json }
import sql { Row }
import ./grid { Position, Switches }
import ./names { Switch }

pub data Rest {
  // Each of these is closed until someone opens it. The JSON and the database call them `closed`.
  openable: Switches = Switches {},
  always_closed: Position? = none,
}

pub fn Rest.has(self, at: Position) -> Bool { @openable.has(at) or @always_closed == at }

// Whether a test can have just these closed, as far as opening the others goes.
pub fn Rest.allows(self, closed: Switches) -> Bool {
  @always_closed is not some(at) or closed.has(at)
}

// All the switches that are closed while someone holds some, and has opened others.
pub fn Rest.closed_with(self, held: Switches, opened: Switches) -> Switches {
  claim every at: Position {
    result.has(at) == ((held.has(at) or @has(at)) and not opened.has(at))
  }

  var closed = held.union(@openable)
  if @always_closed is some(at) { closed.add(at) }
  closed.difference(opened)
}

// Whether a machine with these switches can have this rest.
pub fn Rest.suits(self, fitted: Switches) -> Bool {
  fitted.has_all(@openable)
    and (@always_closed is not some(at) or fitted.has(at) and not @openable.has(at))
}

// ## In the database

pub type RestsAs = openable | always_closed
pub RestsAs is Row { openable as "closed" }

// One of a machine's switches, and how it rests unless that's open.
pub data FittedRow is Row { switch: Switch, rests_as: RestsAs? }

// The database keeps a machine to one always-closed switch.
pub fn Rest.of(rows: [FittedRow]) -> Rest {
  claim every at: Position {
    result.openable.has(at) == any stored in rows {
      stored.rests_as is some(:openable) and is_at(stored.switch, at)
    }
  }

  claim if result.always_closed is some(at) {
    any stored in rows {
      stored.rests_as is some(:always_closed) and is_at(stored.switch, at)
    }
  } else {
    every stored in rows { stored.rests_as is not some(:always_closed) }
  }

  openable = rows.filter(stored => stored.rests_as is some(:openable))
  always_closed = rows.first_where(stored => stored.rests_as is some(:always_closed))
  Rest {
    openable: Switches.of(openable.map(stored => stored.switch.position())),
    always_closed: always_closed?.switch.position(),
  }
}

spec fn is_at(switch: Switch, at: Position) -> Bool {
  switch.row == at.row and switch.column == at.column
}

// ## In a reply

pub data RestView { openable: List<Switch> = [], always_closed: Switch? = none }

pub RestView is Json {
  writes_null = true
  openable as "closed"
}

// Names the resting switches. They're in the order of `switches`, which are all of the machine's.
pub fn Rest.view(self, switches: [Switch]) -> RestView {
  claim every switch: Switch {
    result.openable.has(switch)
      == (switches.has(switch)
        and @openable.has(Position { row: switch.row, column: switch.column }))
  }

  claim if result.always_closed is some(switch) {
    switches.has(switch) and @always_closed is some(at) and is_at(switch, at)
  } else {
    @always_closed is not some(at) or every switch in switches { not is_at(switch, at) }
  }

  RestView {
    openable: switches.filter(switch => @openable.has(switch.position())),
    always_closed: switches.first_where(switch => @always_closed == switch.position()),
  }
}
