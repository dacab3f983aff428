import ./bench { at }

fn seen(suspect: Suspect, held: [Position]) -> List<Position> {
  registered(suspect, Switches.of(held)).list()
}

test "three corners of a rectangle show the fourth if the opposite diode has failed" {
  held = [at(2, 3), at(2, 7), at(5, 3)]
  expect seen(:healthy, held) == held
  expect seen(:shorted(at(2, 3)), held) == [at(2, 3), at(2, 7), at(5, 3), at(5, 7)]
  expect seen(:reversed(at(2, 3)), held) == [at(2, 7), at(5, 3), at(5, 7)]
  expect seen(:shorted(at(2, 7)), held) == held
  expect seen(:reversed(at(2, 7)), held) == [at(2, 3), at(5, 3)]
  expect seen(:shorted(at(5, 7)), held) == held
}

test "every fault and every hold of a small grid matches the bench" {
  fitted = bench.full_grid(3, 3)
  for truth in bench.truths(fitted) {
    for held in bench.subsets(fitted) { expect seen(truth, held) == bench.scan(truth, held) }
  }
}

test "a held fault on the largest grid matches the bench" (diode: Position, others: Switches) {
  held = others.list() + [diode]
  for truth in bench.truths([diode]) { expect seen(truth, held) == bench.scan(truth, held) }
}

test "a stray path is held, and causes its phantom with no other switch" {
  fitted = bench.full_grid(3, 3)
  for truth in bench.truths(fitted) {
    diode = truth.diode() else continue
    for held in bench.subsets(fitted) {
      for phantom in bench.scan(truth, held).filter(reported => not held.has(reported)) {
        path = stray_path(diode, phantom)
        expect path.all(step => held.has(step)) and bench.scan(truth, path).has(phantom)
      }
    }
  }
}
