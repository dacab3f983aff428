// Positions in a machine's grid, and sets of them.
import json { Json }

// The most rows or columns that a grid has. Real machines have 8 by 8, 8 by 10 or 4 by 16.
pub const max_lines = 16

// A row's or a column's number. They start at 1, as in a machine's manual.
pub type Line = Int where 1 <= it <= max_lines

pub data Position is Json { row: Line, column: Line }

// A word for each row, in which column 1 is the lowest bit. The database stores sets in this form.
pub type Words = [u16; max_lines]

// A set of switches, by position.
pub data Switches { words: Words = [0; max_lines] }

pub fn Switches.of(positions: [Position]) -> Switches {
  claim every at: Position { result.has(at) == positions.has(at) }

  var set = Switches {}
  for at in positions { set.add(at) }
  set
}

// Every crossing of a grid of this size.
pub fn Switches.full(rows: Line, columns: Line) -> Switches {
  claim every at: Position { result.has(at) == (at.row <= rows and at.column <= columns) }

  var set = Switches {}
  for i in 0..rows { set.words[i] = u16.max_value() >> (max_lines - columns) }
  set
}

pub fn Switches.has(self, at: Position) -> Bool { has_column(@words[at.row - 1], at.column) }

pub spec fn Switches.is_within(self, others: Switches) -> Bool {
  every at: Position {
    if @has(at) { others.has(at) }
  }
}

pub fn Switches.has_all(self, others: Switches) -> Bool {
  claim result == others.is_within(self)

  for i in 0..max_lines {
    if (others.words[i] & ~@words[i]) != 0 {
      spec column = differing_column(others.words[i] & ~@words[i], 0)
      prove others.has(Position { row: i + 1, column })
        and not @has(Position { row: i + 1, column })
      return false
    }
  }

  true
}

pub fn Switches.intersection(self, others: Switches) -> Switches {
  claim every at: Position { result.has(at) == (@has(at) and others.has(at)) }

  var both = self
  for i in 0..max_lines { both.words[i] &= others.words[i] }
  both
}

pub fn Switches.union(self, others: Switches) -> Switches {
  claim every at: Position { result.has(at) == (@has(at) or others.has(at)) }

  var either = self
  for i in 0..max_lines { either.words[i] |= others.words[i] }
  either
}

pub fn Switches.difference(self, others: Switches) -> Switches {
  claim every at: Position { result.has(at) == (@has(at) and not others.has(at)) }

  var left = self
  for i in 0..max_lines { left.words[i] &= ~others.words[i] }
  left
}

// Lists them row by row.
pub fn Switches.list(self) -> List<Position> {
  claim every at: Position { result.has(at) == @has(at) }
  claim result.all_distinct(at => at)

  var found = List<Position>()
  for row in 1..max_lines + 1 {
    for column in 1..max_lines + 1 {
      invariant every at: Position {
        found.has(at) == (@has(at) and (at.row < row or at.row == row and at.column < column))
      }

      if @has(Position { row, column }) { found.push(Position { row, column }) }
    }
  }

  found
}

pub fn Switches.add(edit self, added: Position) {
  claim every at: Position { @has(at) == ((old self).has(at) or at == added) }

  @words[added.row - 1] |= bit(added.column)
}

pub fn Switches.remove(edit self, removed: Position) {
  claim every at: Position { @has(at) == ((old self).has(at) and at != removed) }

  @words[removed.row - 1] &= ~bit(removed.column)
}

// Gives the row `into` each column that the row `from` has.
pub fn Switches.merge_row(edit self, from: Line, into: Line) {
  claim every at: Position {
    @has(at)
      == ((old self).has(at) or at.row == into and (old self).has(Position { ..at, row: from }))
  }

  @words[into - 1] |= @words[from - 1]
}

fn bit(column: Line) -> u16 { u16(1) << (column - 1) }

fn has_column(word: u16, column: Line) -> Bool { (word & bit(column)) != 0 }

pub proof fn same_members_are_equal(a: Switches, b: Switches) {
  claim if every at: Position { a.has(at) == b.has(at) } { a == b }

  if every at: Position { a.has(at) == b.has(at) } {
    prove every i in 0..max_lines { a.words[i] == b.words[i] } by {
      column = differing_column(a.words[i], b.words[i])
      prove a.has(Position { row: i + 1, column }) == b.has(Position { row: i + 1, column })
    }
  }
}

pub proof fn list_reads_back(set: Switches) {
  claim Switches.of(set.list()) == set

  same_members_are_equal(Switches.of(set.list()), set)
}

pub spec fn differing_position(a: Switches, b: Switches) -> Position {
  claim a == b or a.has(result) != b.has(result)

  for row in 1..max_lines + 1 {
    if a.words[row - 1] != b.words[row - 1] {
      return Position { row, column: differing_column(a.words[row - 1], b.words[row - 1]) }
    }
  }

  Position { row: 1, column: 1 }
}

spec fn differing_column(a: u16, b: u16) -> Line {
  claim a == b or has_column(a, result) != has_column(b, result)

  for column in 1..max_lines {
    if has_column(a, column) != has_column(b, column) { return column }
  }

  max_lines
}
