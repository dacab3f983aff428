import ./bench { Rig, at }
import ./suspects { Test }

data Finish { tests: Int, remaining: List<Suspect> }

// Carries out each proposal on the bench, until there are no more.
fn search(rig: Rig, truth: Suspect, max_held: MaxHeld) -> Finish {
  var tests = List<Test>(), remaining = suspects.remaining(rig.menu(), [])
  while next_plan(rig.menu(), rig.rest(), remaining, max_held) is some(plan) {
    expect Set.of(plan.hold).size == plan.hold.size and plan.hold.size <= max_held
    expect plan.hold.all(switch => rig.fitted.has(switch) and not rig.closed([], []).has(switch))
    expect Set.of(plan.open).size == plan.open.size
    expect plan.open.all(switch => rig.openable.has(switch))
    closed = rig.closed(plan.hold, plan.open)
    tests.push(Test {
      closed: Switches.of(closed),
      registered: Switches.of(rig.read(truth, closed)),
    })

    fewer = suspects.remaining(rig.menu(), tests)
    expect fewer.size < remaining.size
    remaining = fewer
  }

  Finish { tests: tests.size, remaining }
}

test "on every small grid, the search leaves just what no hold can tell from the truth" {
  (max_held, hides_unfitted) = (each(3, 5), each(false, true))
  for fitted in bench.subsets(bench.full_grid(2, 3)) {
    rig = Rig { fitted, hides_unfitted }
    (truths, holds) = (bench.truths(fitted), bench.subsets(fitted))
    behavior = Map.of(truths, truth => (truth, holds.map(hold => rig.read(truth, hold))))
    for truth in truths {
      expect search(rig, truth, max_held).remaining
        == truths.filter(other => behavior.get(other) == behavior.get(truth))
    }
  }
}

test "on any grid that hides its gaps, a short is found just if some hold would show it" (
  fitted: Switches,
  diode: Position,
) {
  rig = Rig { fitted: Switches.of(fitted.list() + [diode]).list(), hides_unfitted: true }
  cross = rig.fitted.filter(place => place.row == diode.row or place.column == diode.column)
  pair: List<Suspect> = [:healthy, :shorted(diode)]
  if next_plan(rig.menu(), Rest {}, pair, 3) is some(plan) {
    expect rig.read(:healthy, plan.hold) != rig.read(:shorted(diode), plan.hold)
  } else {
    expect rig.read(:shorted(diode), cross) == cross
  }
}

test "a full grid takes at most one test for each switch" {
  truth = each(bench.truths([at(1, 1), at(4, 6), at(8, 8)]))
  found = search(Rig { fitted: bench.full_grid(8, 8) }, truth, 3)
  expect found.remaining == [truth] and found.tests <= 64
}

test "a switch that's alone in its row is held by itself" {
  menu = Rig { fitted: [at(1, 1), at(2, 1)] }.menu()
  expect next_plan(menu, Rest {}, [:healthy, :reversed(at(2, 1))], 3) == Plan { hold: [at(2, 1)] }
  expect next_plan(menu, Rest {}, [:healthy, :shorted(at(2, 1))], 3) is none
}

test "nothing is proposed for one suspect, or for none" {
  menu = Rig { fitted: bench.full_grid(2, 2) }.menu()
  expect next_plan(menu, Rest {}, [:shorted(at(1, 1))], 3) is none
  expect next_plan(menu, Rest {}, [], 3) is none
}

test "holding more switches takes fewer tests" {
  truth = each(bench.truths([at(8, 8)]))
  (max_held, most_tests) = each((6, 16), (16, 7))
  found = search(Rig { fitted: bench.full_grid(8, 8) }, truth, max_held)
  expect found.remaining == [truth] and found.tests <= most_tests
}

test "clearing a healthy 8 by 8 grid takes as many tests as README.md says" {
  (max_held, tests) = each((3, 64), (6, 15), (16, 5))
  expect search(Rig { fitted: bench.full_grid(8, 8) }, :healthy, max_held)
    == Finish { tests, remaining: [:healthy] }
}

test "a phantom isn't looked for where a resting switch would cover it" {
  rig = Rig { fitted: bench.full_grid(2, 3), openable: [at(2, 1), at(2, 2)] }
  expect next_plan(rig.menu(), rig.rest(), [:healthy, :shorted(at(1, 1))], 3)
    == Plan { hold: [at(1, 1), at(1, 3)] }
}

test "two shorts that share one phantom are told apart by another, with nothing opened" {
  rig = Rig {
    fitted: bench.full_grid(3, 4),
    openable: [at(1, 1), at(1, 2), at(2, 1), at(2, 3), at(3, 2), at(3, 3)],
  }

  pair: List<Suspect> = [:shorted(at(1, 1)), :shorted(at(3, 3))]
  plan = next_plan(rig.menu(), rig.rest(), pair, 3) else panic("nothing was proposed")
  closed = rig.closed(plan.hold, [])
  expect plan.open.is_empty() and rig.read(pair[0], closed) != rig.read(pair[1], closed)
}

// One test that can be done on a rig, with what each of `bench.truths` would show.
data Trial { opens: Int, shown: List<List<Position>> }

fn all_trials(rig: Rig) -> List<Trial> {
  bench.subsets(rig.fitted.filter(switch => rig.always_closed != switch)).map(chosen => {
    opened = rig.openable.filter(switch => not chosen.has(switch))
    closed = rig.closed(chosen, opened)
    Trial {
      opens: opened.size,
      shown: bench.truths(rig.fitted).map(truth => rig.read(truth, closed)),
    }
  })
}

// For each pair of suspects, a test is proposed just if one of all the trials would tell them
// apart, and it opens as few switches as any of those.
fn expect_best_for_every_pair(rig: Rig) {
  (truths, trials) = (bench.truths(rig.fitted), all_trials(rig))
  for a in 0..truths.size {
    for b in 0..a {
      fewest = trials
        .filter_map(trial => if trial.shown[a] != trial.shown[b] { trial.opens } else { none })
        .min()
      proposed = next_plan(rig.menu(), rig.rest(), [truths[b], truths[a]], 3)
      expect proposed.map(plan => plan.open.size) == fewest
      if proposed is some(plan) {
        closed = rig.closed(plan.hold, plan.open)
        expect plan.open.size <= 2 and rig.read(truths[a], closed) != rig.read(truths[b], closed)
      }
    }
  }
}

type Crossing = empty | open | resting

// A grid of three columns. The always-closed switch takes the place of what's at its index, if any.
fn rig_of(crossings: [Crossing], always_closed: Int, hides_unfitted: Bool) -> Rig {
  var rig = Rig { fitted: [], hides_unfitted }
  for i, place in bench.full_grid(3, 3)[..crossings.size] {
    if i == always_closed or crossings[i] != :empty { rig.fitted.push(place) }
    if i == always_closed {
      rig.always_closed = place
    } else if crossings[i] == :resting {
      rig.openable.push(place)
    }
  }

  rig
}

type Index = Int where 0 <= it <= 12

test "on any 3 by 3 at rest, two suspects are told apart by opening as little as can be" (
  crossings: [Crossing; 9],
  always_closed: Index,
  hides_unfitted: Bool,
) {
  set_time_limit(2m)
  expect_best_for_every_pair(rig_of(crossings, always_closed, hides_unfitted))
}

test "that holds too where two shorts share their only phantom, whichever switch is always closed" {
  crossings: List<Crossing> = [
    :resting,
    :resting,
    :empty,
    :resting,
    each(Crossing.all),
    :resting,
    :empty,
    :resting,
    :resting,
  ]
  expect_best_for_every_pair(rig_of(crossings, each(0..=9), each(false, true)))
}

test "on any 3 by 3 at rest, the search leaves just what no test can tell from the truth" (
  crossings: [Crossing; 9],
  always_closed: Index,
  hides_unfitted: Bool,
  max_held: MaxHeld,
) {
  set_time_limit(2m)
  rig = rig_of(crossings, always_closed, hides_unfitted)
  (truths, trials) = (bench.truths(rig.fitted), all_trials(rig))
  for i, truth in truths {
    alike = List
      .filled_by(truths.size, j => j)
      .filter(j => trials.all(trial => trial.shown[i] == trial.shown[j]))
    expect search(rig, truth, max_held).remaining == alike.map(j => truths[j])
  }
}

test "every fault is found on an 8 by 8 grid with 48 switches, some of them resting" {
  set_time_limit(2m)
  rig = Rig {
    fitted: bench.full_grid(8, 8).filter(place => (place.row + 3 * place.column) % 4 != 0),
    hides_unfitted: each(false, true),
    openable: [at(1, 2), at(2, 1), at(2, 3), at(3, 2), at(5, 8), at(8, 7)],
    always_closed: at(2, 4),
  }

  expect rig.fitted.size == 48 and rig.closed([], []).size == 7
  for truth in bench.truths(rig.fitted) { expect search(rig, truth, 3).remaining == [truth] }
}
