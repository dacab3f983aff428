// A position as it's sent in a test, a rest or a repair.
import json { Json }
import ./grid { Line, Position }

// A name may be sent, so that a proposal can be logged as it was given. It's ignored.
pub data SentPosition is Json { row: Line, column: Line, name: Text = "" }

pub fn SentPosition.position(self) -> Position { Position { row: @row, column: @column } }

pub spec fn is_among(at: Position, sent: [SentPosition]) -> Bool {
  any one in sent { one.row == at.row and one.column == at.column }
}
