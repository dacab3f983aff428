import ./bench { at }

fn logged(held: [Position], reported: [Position]) -> Test {
  Test { held: Switches.of(held), registered: Switches.of(reported) }
}

fn square() -> Switches { Switches.of(bench.full_grid(2, 2)) }

test "before any test, each fitted diode is suspected both ways" {
  expect remaining(Switches.of([at(3, 5)]), [])
    == [:healthy, :shorted(at(3, 5)), :reversed(at(3, 5))]
}

test "a phantom points to the opposite corner" {
  test = logged([at(1, 1), at(1, 2), at(2, 1)], bench.full_grid(2, 2))
  expect remaining(square(), [test]) == [:shorted(at(1, 1))]
}

test "a held switch that doesn't register is reversed" {
  expect remaining(square(), [logged([at(2, 1)], [])]) == [:reversed(at(2, 1))]
}

test "nothing fits two faults, a stuck switch, or tests that disagree" {
  one = [at(1, 1)]
  expect remaining(square(), [logged([at(1, 1), at(2, 2)], [])]).is_empty()
  expect remaining(square(), [logged([], one)]).is_empty()
  expect remaining(square(), [logged(one, one), logged(one, [])]).is_empty()
}

test "an open diode looks reversed, until a reversed one would have caused a phantom" {
  (open, beside, below) = (at(1, 1), at(1, 2), at(2, 1))
  expect remaining(square(), [logged([open, beside], [beside])]) == [:reversed(open)]
  expect remaining(square(), [logged([open, beside, below], [beside, below])]).is_empty()
}

test "what remains is what the bench can't tell from the truth" {
  fitted = bench.full_grid(2, 3)
  truths = bench.truths(fitted)
  for truth in truths {
    for held in bench.subsets(fitted) {
      reported = bench.scan(truth, held)
      expect remaining(Switches.of(fitted), [logged(held, reported)])
        == truths.filter(other => bench.scan(other, held) == reported)
    }
  }
}
