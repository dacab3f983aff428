// Chooses the next test.
//
// For each diode that's still suspected, it looks for a probe, which is a test of at most three
// switches that tells suspects apart. It takes the best probe that opens as little as it can, and
// then widens that with other diodes' switches, for as long as there are hands to spare.
import ./circuit { Suspect }
import ./grid { Position, Switches }
import ./likeness { are_alike, are_alike_unopened, can_be_closed, never_shows }
import ./menus { Menu }
import ./rests { Rest }
import ./suspects { is_possible }

part proofs/planner

// How many switches may be held at once. It takes three to make a phantom.
pub type MaxHeld = Int where 3 <= it <= 16

// One switch may cover a phantom, and another may let a second suspect cause it too.
type MaxOpened = Int where 0 <= it <= 2

// What to do to a machine at rest.
pub data Plan { hold: List<Position>, open: List<Position> = [] }

pub fn Plan.closed(self, rest: Rest) -> Switches {
  rest.closed_with(Switches.of(@hold), Switches.of(@open))
}

pub spec fn Plan.can_be_done(self, menu: Menu, rest: Rest, max_held: Int) -> Bool {
  @hold.size <= max_held
    and every at in @hold { menu.fitted.has(at) and not rest.has(at) }
    and @open.size <= 2
    and every at in @open { rest.openable.has(at) }
}

// Returns none if no test can tell any two of the suspects apart.
pub fn next_plan(menu: Menu, rest: Rest, remaining: [Suspect], max_held: MaxHeld) -> Plan? {
  proved require rest.suits(menu.fitted)
  proved require every suspect in remaining { is_possible(suspect, menu.fitted) }

  // A proposed test has different outcomes for at least two remaining suspects.
  claim if result is some(plan) {
    any a in remaining {
      any b in remaining {
        menu.reported(a, plan.closed(rest)) != menu.reported(b, plan.closed(rest))
      }
    }
  }

  claim if result is some(plan) { plan.can_be_done(menu, rest, max_held) }

  // Nothing is opened while holding switches could teach something.
  claim if result is some(plan) and not plan.open.is_empty() {
    are_alike_unopened(remaining, menu, rest)
  }

  // Testing only stops when no test, however large, would teach anything.
  claim if result is none { are_alike(remaining, menu, rest) }

  // Two suspects are only alike if neither does any harm.
  claim if result is none {
    every a in remaining {
      every b in remaining { a == b or never_shows(a, menu, rest) }
    }
  }

  search = Search(menu, rest, remaining)
  for max_opened in 0..3 {
    invariant if max_opened > 0 {
      search.all_are_exhausted(0) and search.all_are_exhausted(max_opened - 1)
    }

    best = search.best_probe(max_opened) else continue
    prove if max_opened > 0 { are_alike_unopened(remaining, menu, rest) } by {
      holds_are_enough(search)
    }

    return search.widened(best, max_held)
  }

  proof probes_are_enough(search)
  none
}

// What stays the same while one test is chosen.
type Search {
  menu: Menu,
  rest: Rest,
  remaining: [Suspect],
  diodes: List<Position>,   // Those that are still suspected, row by row.
  choices: List<Position>,  // Every fitted switch, in the order that they're tried.
}
  claim every suspect in @remaining { is_possible(suspect, @menu.fitted) }
  claim every suspect in @remaining {
    if suspect.diode() is some(diode) { @diodes.has(diode) }
  }
  claim every at in @diodes { @menu.fitted.has(at) }
  claim every at: Position { @choices.has(at) == @menu.fitted.has(at) }

fn Search.new(menu: Menu, rest: Rest, remaining: [Suspect]) -> Search {
  proved require every suspect in remaining { is_possible(suspect, menu.fitted) }
  claim result.menu == menu and result.rest == rest and result.remaining == remaining

  diodes = Switches.of(remaining.filter_map(suspect => suspect.diode()))

  // A resting switch comes first, since it takes no hand. So does one that's still suspected, since
  // closing it tests its diode too.
  choices = menu.fitted.list().sorted_by(at => (not rest.has(at), not diodes.has(at)))
  Search { menu, rest, remaining, diodes: diodes.list(), choices }
}

// ## Finding a probe

fn Search.best_probe(self, max_opened: MaxOpened) -> Plan? {
  claim if result is some(plan) { @is_probe(plan, max_opened) }
  claim if result is none { @all_are_exhausted(max_opened) }

  probes = @diodes.filter_map(diode => @probe(diode, max_opened))
  prove every diode in @diodes {
    if probes.is_empty() { @is_exhausted(diode, max_opened) }
  }

  probes.min_by(plan => @confusion(plan.closed(@rest)))
}

// The first test of one diode that tells suspects apart. A corner shows up either fault, unless a
// resting switch covers its phantom, and the diode's own switch shows that it's reversed.
fn Search.probe(self, diode: Position, max_opened: MaxOpened) -> Plan? {
  proved require @menu.fitted.has(diode)
  claim if result is some(plan) { @is_probe(plan, max_opened) }
  claim if result is none { @is_exhausted(diode, max_opened) }

  other = @rival(diode)
  telling = first_phantom(@menu, diode, @choices, phantom => {
    @reveals(corner_plan(@rest, diode, phantom, other, max_opened), phantom)
  })

  if telling is some(phantom) { return corner_plan(@rest, diode, phantom, other, max_opened) }

  prove every phantom: Position {
    if can_show(@menu, diode, phantom) {
      not @reveals(corner_plan(@rest, diode, phantom, other, max_opened), phantom)
    }
  } by {
    (beside, below) =
      (Position { ..diode, column: phantom.column }, Position { ..diode, row: phantom.row })
    prove @choices.has(beside) and @choices.has(below)
  }

  alone = lone_plan(@rest, diode)
  if @tells_apart(alone.closed(@rest)) { alone } else { none }
}

// Another diode that's still suspected.
fn Search.rival(self, diode: Position) -> Position? {
  claim if result is some(other) {
    other != diode and any suspect in @remaining { suspect.diode() == other }
  }

  claim if result is none {
    every suspect in @remaining { suspect.diode() is none or suspect.diode() == diode }
  }

  @remaining.first_where(suspect => suspect.diode() is some(at) and at != diode)?.diode()
}

// Whether the plan leaves the phantom uncovered, and tells suspects apart.
fn Search.reveals(self, plan: Plan, phantom: Position) -> Bool {
  closed = plan.closed(@rest)
  not closed.has(phantom) and @tells_apart(closed)
}

// ## Widening it

// Holds more corners while they fit and help, first the one that adds the fewest switches.
fn Search.widened(self, take start: Plan, max_held: MaxHeld) -> Plan {
  proved require start.can_be_done(@menu, @rest, max_held) and @tells_apart(start.closed(@rest))
  claim result.can_be_done(@menu, @rest, max_held) and result.open == (old start).open
  claim @tells_apart(result.closed(@rest))

  var plan = start
  while plan.hold.size < max_held {
    invariant plan.can_be_done(@menu, @rest, max_held)

    // Holding more never opens anything, or spoils the probe.
    invariant plan.open == (old start).open and @tells_apart(plan.closed(@rest))

    wider = @diodes
      .map(diode => @with_corner(plan, diode))
      .filter(other => plan.hold.size < other.hold.size <= max_held)
    prove every other in wider {
      other.can_be_done(@menu, @rest, max_held) and other.open == plan.open
    }

    plan = @smallest_helpful(wider, to_beat: @confusion(plan.closed(@rest))) else break
  }

  plan
}

// The corner reuses switches that are held already, where it can, and nothing more is opened.
fn Search.with_corner(self, plan: Plan, diode: Position) -> Plan {
  proved require @menu.fitted.has(diode)
  proved require every at in plan.hold { @menu.fitted.has(at) and not @rest.has(at) }
  claim result.open == plan.open
  claim every at in result.hold { @menu.fitted.has(at) and not @rest.has(at) }

  covered = @rest.closed_with(Switches {}, Switches.of(plan.open))
  phantom = first_phantom(@menu, diode, plan.hold + @choices, at => not covered.has(at))
  needed: List<Position> = if phantom is some(at) { corner(diode, at) } else { [diode] }
  Plan {
    ..plan,
    hold: plan.hold + needed.filter(at => not plan.hold.has(at) and not @rest.has(at)),
  }
}

fn Search.smallest_helpful(self, plans: [Plan], to_beat: Int) -> Plan? {
  claim if result is some(plan) { plans.has(plan) and @tells_apart(plan.closed(@rest)) }

  (best, _) = try plans
    .filter(plan => @tells_apart(plan.closed(@rest)))
    .map(plan => (plan, @confusion(plan.closed(@rest))))
    .filter(((_, score)) => score < to_beat)
    .min_by(((plan, score)) => (plan.hold.size, score))
  best
}

// ## The switches that test one diode

fn lone_plan(rest: Rest, diode: Position) -> Plan {
  if rest.has(diode) { Plan { hold: [] } } else { Plan { hold: [diode] } }
}

// Closes the diode's corner. As far as it may, it opens the phantom's own switch, and then one that
// would let a short at `other` cause the same phantom.
fn corner_plan(
  rest: Rest,
  diode: Position,
  phantom: Position,
  other: Position?,
  max_opened: MaxOpened,
) -> Plan {
  claim result.hold.size <= 3 and result.open.size <= max_opened
  claim every at: Position {
    result.hold.has(at) == (corner(diode, phantom).has(at) and not rest.has(at))
  }

  claim every at in result.open {
    rest.openable.has(at) and (at == phantom or not corner(diode, phantom).has(at))
  }

  claim if max_opened > 0 and rest.openable.has(phantom) { result.open.has(phantom) }

  needed = corner(diode, phantom)
  var open = List<Position>()
  if max_opened > 0 and rest.openable.has(phantom) { open.push(phantom) }
  if open.size < max_opened and other is some(second) {
    path = circuit.stray_path(second, phantom)
    cut = path.first_where(at => rest.openable.has(at) and at != phantom and not needed.has(at))
    if cut is some(at) { open.push(at) }
  }

  Plan { hold: needed.filter(at => not rest.has(at)), open }
}

// Three corners of a rectangle, where a short at the diode makes the fourth register. A stray path
// has them in the current's order. This is a proposal's, which begins with the diode that it tests.
// `with_corner` tries held switches in that order too, so another would change what's proposed.
fn corner(diode: Position, phantom: Position) -> List<Position> {
  claim every at: Position { result.has(at) == circuit.stray_path(diode, phantom).has(at) }

  [diode, Position { ..diode, column: phantom.column }, Position { ..diode, row: phantom.row }]
}

// The first crossing that will do, of those where the menu could show a short's phantom if two of
// `choices` were closed with its own switch.
fn first_phantom(
  menu: Menu,
  diode: Position,
  choices: [Position],
  will_do: pure fn(Position) -> Bool,
) -> Position? {
  claim if result is some(phantom) {
    will_do(phantom)
      and choices.has(Position { ..diode, column: phantom.column })
      and choices.has(Position { ..diode, row: phantom.row })
  }

  claim if result is none {
    every beside in choices {
      every below in choices { is_passed_over(menu, diode, beside, below, will_do) }
    }
  }

  for beside in choices {
    if beside.row != diode.row or beside == diode { continue }
    for next, below in choices {
      invariant every earlier in choices[..next] {
        is_passed_over(menu, diode, beside, earlier, will_do)
      }

      if below.column != diode.column or below == diode { continue }
      phantom = Position { row: below.row, column: beside.column }
      if menu.shows(phantom) and will_do(phantom) { return phantom }
    }
  }

  none
}

// ## What a test would teach

fn Search.tells_apart(self, closed: Switches) -> Bool {
  claim result == any a in @remaining {
    any b in @remaining { @menu.reported(a, closed) != @menu.reported(b, closed) }
  }

  first = @remaining.first() else return false
  outcome = @menu.reported(first, closed)
  @remaining.any(other => @menu.reported(other, closed) != outcome)
}

// How many suspects would remain after this test, summed over which of them is the truth.
fn Search.confusion(self, closed: Switches) -> Int {
  outcomes(@menu, @remaining, closed).values().sum(count => count * count)
}

// Each set of switches that could be reported, with how many of the suspects predict it.
pub fn outcomes(menu: Menu, remaining: [Suspect], closed: Switches) -> Map<Switches, Int> {
  claim every suspect in remaining { result.has(menu.reported(suspect, closed)) }
  claim every seen, count in result {
    count > 0 and count == remaining.count(suspect => menu.reported(suspect, closed) == seen)
  }

  var counts = Map<Switches, Int>()
  for done, predictor in remaining {
    invariant every seen: Switches {
      (counts.get(seen) else 0)
          == remaining[..done].count(suspect => menu.reported(suspect, closed) == seen)
        and counts.get(seen) != some(0)
    }

    counts.increment(menu.reported(predictor, closed))
  }

  counts
}
