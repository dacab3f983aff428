import ./bench { at }

fn seen(suspect: Suspect, closed: [Position]) -> List<Position> {
  registered(suspect, Switches.of(closed)).list()
}

test "three corners of a rectangle show the fourth if the opposite diode has failed" {
  closed = [at(2, 3), at(2, 7), at(5, 3)]
  expect seen(:healthy, closed) == closed
  expect seen(:shorted(at(2, 3)), closed) == [at(2, 3), at(2, 7), at(5, 3), at(5, 7)]
  expect seen(:reversed(at(2, 3)), closed) == [at(2, 7), at(5, 3), at(5, 7)]
  expect seen(:shorted(at(2, 7)), closed) == closed
  expect seen(:reversed(at(2, 7)), closed) == [at(2, 3), at(5, 3)]
  expect seen(:shorted(at(5, 7)), closed) == closed
}

test "every fault of a small grid matches the bench, whatever is closed" {
  fitted = bench.full_grid(3, 3)
  for truth in bench.truths(fitted) {
    for closed in bench.subsets(fitted) { expect seen(truth, closed) == bench.scan(truth, closed) }
  }
}

test "a fault at a closed switch of the largest grid matches the bench" (
  diode: Position,
  others: Switches,
) {
  closed = others.list() + [diode]
  for truth in bench.truths([diode]) { expect seen(truth, closed) == bench.scan(truth, closed) }
}

test "a stray path is closed, and causes its phantom with no other switch" {
  fitted = bench.full_grid(3, 3)
  for truth in bench.truths(fitted) {
    diode = truth.diode() else continue
    for closed in bench.subsets(fitted) {
      for phantom in bench.scan(truth, closed).filter(reported => not closed.has(reported)) {
        path = stray_path(diode, phantom)
        expect path.all(step => closed.has(step)) and bench.scan(truth, path).has(phantom)
      }
    }
  }
}
