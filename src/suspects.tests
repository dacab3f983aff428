import ./bench { Rig, at }

fn logged(closed: [Position], reported: [Position]) -> Test {
  Test { closed: Switches.of(closed), registered: Switches.of(reported) }
}

fn square() -> Menu { Rig { fitted: bench.full_grid(2, 2) }.menu() }

test "before any test, each fitted diode is suspected both ways" {
  expect remaining(Rig { fitted: [at(3, 5)] }.menu(), [])
    == [:healthy, :shorted(at(3, 5)), :reversed(at(3, 5))]
}

test "a phantom points to the opposite corner" {
  test = logged([at(1, 1), at(1, 2), at(2, 1)], bench.full_grid(2, 2))
  expect remaining(square(), [test]) == [:shorted(at(1, 1))]
}

test "a closed switch that doesn't register is reversed" {
  expect remaining(square(), [logged([at(2, 1)], [])]) == [:reversed(at(2, 1))]
}

test "nothing fits two faults, a stuck switch, or tests that disagree" {
  one = [at(1, 1)]
  expect remaining(square(), [logged([at(1, 1), at(2, 2)], [])]).is_empty()
  expect remaining(square(), [logged([], one)]).is_empty()
  expect remaining(square(), [logged(one, one), logged(one, [])]).is_empty()
}

test "an open diode looks reversed, until a reversed one would have caused a phantom" {
  (open, beside, below) = (at(1, 1), at(1, 2), at(2, 1))
  expect remaining(square(), [logged([open, beside], [beside])]) == [:reversed(open)]
  expect remaining(square(), [logged([open, beside, below], [beside, below])]).is_empty()
}

test "what remains is what the bench can't tell from the truth" {
  rig = Rig {
    fitted: each(bench.subsets(bench.full_grid(2, 3))),
    hides_unfitted: each(false, true),
  }

  truths = bench.truths(rig.fitted)
  for truth in truths {
    for closed in bench.subsets(rig.fitted) {
      reported = rig.read(truth, closed)
      expect remaining(rig.menu(), [logged(closed, reported)])
        == truths.filter(other => rig.read(other, closed) == reported)
    }
  }
}
