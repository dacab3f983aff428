// The names that people give to machines, switches and accounts.
import json { Json }
import sql { Row }
import ./grid { Line, Position }

pub type Name = Text
  where not it.is_blank() and it.char_count() <= 100, "must have 1 to 100 characters"

pub data Switch is Json { row: Line, column: Line, name: Name }

Switch is Row {
  row as "row_no"
  column as "column_no"
}

pub fn Switch.position(self) -> Position { Position { row: @row, column: @column } }
