// What a machine's test menu reports, of all that the wires register.
import ./circuit { Suspect, registered }
import ./grid { Position, Switches }

// Some menus never show a crossing where no switch is fitted.
pub data Menu { fitted: Switches, hides_unfitted: Bool }

pub fn Menu.shows(self, at: Position) -> Bool { @fitted.has(at) or not @hides_unfitted }

pub fn Menu.reported(self, suspect: Suspect, closed: Switches) -> Switches {
  claim every at: Position {
    result.has(at) == (registered(suspect, closed).has(at) and @shows(at))
  }

  // On either kind of machine, a healthy grid reports just what's closed.
  claim if suspect is :healthy and closed.is_within(@fitted) { result == closed } by {
    grid.same_members_are_equal(result, closed)
  }

  seen = registered(suspect, closed)
  if @hides_unfitted { seen.intersection(@fitted) } else { seen }
}
