import ./bench { Rig, at }
import ./suspects { Test }

data Search { tests: Int, remaining: List<Suspect> }

// Carries out each proposal on the bench, until there are no more.
fn search(rig: Rig, truth: Suspect, max_held: MaxHeld) -> Search {
  var tests = List<Test>(), remaining = suspects.remaining(rig.menu(), [])
  while next_plan(rig.menu(), rig.rest(), remaining, max_held) is some(plan) {
    expect Set.of(plan.hold).size == plan.hold.size and plan.hold.size <= max_held
    expect plan.hold.all(switch => rig.fitted.has(switch) and not rig.closed([], []).has(switch))
    closed = rig.closed(plan.hold, plan.open)
    tests.push(Test { held: Switches.of(closed), registered: Switches.of(rig.read(truth, closed)) })
    fewer = suspects.remaining(rig.menu(), tests)
    expect fewer.size < remaining.size
    remaining = fewer
  }

  Search { tests: tests.size, remaining }
}

test "on every small grid, the search leaves just what no hold can tell from the truth" {
  (max_held, hides_unfitted) = (each(3, 5), each(false, true))
  for fitted in bench.subsets(bench.full_grid(2, 3)) {
    rig = Rig { fitted, hides_unfitted }
    (truths, holds) = (bench.truths(fitted), bench.subsets(fitted))
    behavior = Map.of(truths, truth => (truth, holds.map(hold => rig.read(truth, hold))))
    for truth in truths {
      expect search(rig, truth, max_held).remaining
        == truths.filter(other => behavior.get(other) == behavior.get(truth))
    }
  }
}

test "on any grid that hides its gaps, a short is found just if some hold would show it" (
  fitted: Switches,
  diode: Position,
) {
  rig = Rig { fitted: Switches.of(fitted.list() + [diode]).list(), hides_unfitted: true }
  cross = rig.fitted.filter(place => place.row == diode.row or place.column == diode.column)
  pair: List<Suspect> = [:healthy, :shorted(diode)]
  if next_plan(rig.menu(), Rest {}, pair, 3) is some(plan) {
    expect rig.read(:healthy, plan.hold) != rig.read(:shorted(diode), plan.hold)
  } else {
    expect rig.read(:shorted(diode), cross) == cross
  }
}

test "a full grid takes at most one test for each switch" {
  truth = each(bench.truths([at(1, 1), at(4, 6), at(8, 8)]))
  found = search(Rig { fitted: bench.full_grid(8, 8) }, truth, 3)
  expect found.remaining == [truth] and found.tests <= 64
}

test "a switch that's alone in its row is held by itself" {
  menu = Rig { fitted: [at(1, 1), at(2, 1)] }.menu()
  expect next_plan(menu, Rest {}, [:healthy, :reversed(at(2, 1))], 3) == Plan { hold: [at(2, 1)] }
  expect next_plan(menu, Rest {}, [:healthy, :shorted(at(2, 1))], 3) is none
}

test "nothing is proposed for one suspect, or for none" {
  menu = Rig { fitted: bench.full_grid(2, 2) }.menu()
  expect next_plan(menu, Rest {}, [:shorted(at(1, 1))], 3) is none
  expect next_plan(menu, Rest {}, [], 3) is none
}

test "holding more switches takes fewer tests" {
  truth = each(bench.truths([at(8, 8)]))
  (max_held, most_tests) = each((6, 16), (16, 7))
  found = search(Rig { fitted: bench.full_grid(8, 8) }, truth, max_held)
  expect found.remaining == [truth] and found.tests <= most_tests
}

test "clearing a healthy 8 by 8 grid takes as many tests as README.md says" {
  (max_held, tests) = each((3, 64), (6, 15), (16, 5))
  expect search(Rig { fitted: bench.full_grid(8, 8) }, :healthy, max_held)
    == Search { tests, remaining: [:healthy] }
}

test "a phantom isn't looked for where a resting switch would cover it" {
  rig = Rig { fitted: bench.full_grid(2, 3), resting: [at(2, 1), at(2, 2)] }
  expect next_plan(rig.menu(), rig.rest(), [:healthy, :shorted(at(1, 1))], 3)
    == Plan { hold: [at(1, 1), at(1, 3)] }
}

test "two shorts that share one phantom are told apart by another, with nothing opened" {
  rig = Rig {
    fitted: bench.full_grid(3, 4),
    resting: [at(1, 1), at(1, 2), at(2, 1), at(2, 3), at(3, 2), at(3, 3)],
  }

  pair: List<Suspect> = [:shorted(at(1, 1)), :shorted(at(3, 3))]
  plan = next_plan(rig.menu(), rig.rest(), pair, 3) else panic("nothing was proposed")
  closed = rig.closed(plan.hold, [])
  expect plan.open.is_empty() and rig.read(pair[0], closed) != rig.read(pair[1], closed)
}
