import ./bench { at }
import ./suspects { Test }

data Search { tests: Int, remaining: List<Suspect> }

// Carries out each proposal on the bench, until there are no more.
fn search(fitted: [Position], truth: Suspect, max_held: MaxHeld) -> Search {
  var tests = List<Test>(), remaining = suspects.remaining(Switches.of(fitted), [])
  while next_hold(Switches.of(fitted), remaining, max_held) is some(hold) {
    expect Set.of(hold).size == hold.size
    tests.push(Test { held: Switches.of(hold), registered: Switches.of(bench.scan(truth, hold)) })
    fewer = suspects.remaining(Switches.of(fitted), tests)
    expect fewer.size < remaining.size
    remaining = fewer
  }

  Search { tests: tests.size, remaining }
}

test "on every small grid, the search leaves just what no hold can tell from the truth" {
  max_held = each(3, 5)
  for fitted in bench.subsets(bench.full_grid(2, 3)) {
    (truths, holds) = (bench.truths(fitted), bench.subsets(fitted))
    behavior = Map.of(truths, truth => (truth, holds.map(hold => bench.scan(truth, hold))))
    for truth in truths {
      expect search(fitted, truth, max_held).remaining
        == truths.filter(other => behavior.get(other) == behavior.get(truth))
    }
  }
}

test "a full grid takes at most one test for each switch" {
  truth = each(bench.truths([at(1, 1), at(4, 6), at(8, 8)]))
  found = search(bench.full_grid(8, 8), truth, 3)
  expect found.remaining == [truth] and found.tests <= 64
}

test "a switch that's alone in its row is held by itself" {
  fitted = Switches.of([at(1, 1), at(2, 1)])
  expect next_hold(fitted, [:healthy, :reversed(at(2, 1))], 3) == some([at(2, 1)])
  expect next_hold(fitted, [:healthy, :shorted(at(2, 1))], 3) is none
}

test "nothing is proposed for one suspect, or for none" {
  fitted = Switches.of(bench.full_grid(2, 2))
  expect next_hold(fitted, [:shorted(at(1, 1))], 3) is none
  expect next_hold(fitted, [], 3) is none
}

test "holding more switches takes fewer tests" {
  truth = each(bench.truths([at(8, 8)]))
  (max_held, most_tests) = each((6, 16), (16, 7))
  found = search(bench.full_grid(8, 8), truth, max_held)
  expect found.remaining == [truth] and found.tests <= most_tests
}

test "clearing a healthy 8 by 8 grid takes as many tests as README.md says" {
  (max_held, tests) = each((3, 64), (6, 15), (16, 5))
  expect search(bench.full_grid(8, 8), :healthy, max_held)
    == Search { tests, remaining: [:healthy] }
}
