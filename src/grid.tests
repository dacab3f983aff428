import ./bench

test "a set lists each of its positions once, row by row" (positions: List<Position>) {
  var expected = positions.sorted_by(at => (at.row, at.column))
  expected.dedup()
  expect Switches.of(positions).list() == expected
}

test "a full set has every crossing of its grid" {
  (rows, columns) = (each(1..=16), each(1..=16))
  expect Switches.full(rows, columns).list() == bench.full_grid(rows, columns)
}

test "removing a position leaves the others" (positions: List<Position>, removed: Position) {
  var set = Switches.of(positions + [removed])
  set.remove(removed)
  expect set == Switches.of(positions.filter(at => at != removed))
}

test "a merged row keeps its own columns too" {
  (first, last) = (Position { row: 1, column: 1 }, Position { row: 16, column: 16 })
  var set = Switches.of([first, last])
  set.merge_row(from: 16, into: 1)
  expect set.list() == [first, Position { row: 1, column: 16 }, last]
}

test "an intersection has the positions that are in both sets" (a: Switches, b: Switches) {
  expect a.intersection(b).list() == a.list().filter(at => b.has(at))
}

test "a union has what either set has, and a difference what only the first has" (
  a: Switches,
  b: Switches,
) {
  expect a.union(b) == Switches.of(a.list() + b.list())
  expect a.difference(b).list() == a.list().filter(at => not b.has(at))
}

test "a set has all of another just when it has each of its positions" (a: Switches, b: Switches) {
  expect a.has_all(b) == b.list().all(at => a.has(at))
  expect Switches.of(a.list() + b.list()).has_all(b)
}
