// The refusals that blame one position in a request.
import error
import ./grid { Position }

// Its words follow the position, as in "Row 3, column 1 is outside the grid."
pub table Refusal   | status: u16 | code: Literal           | words: Literal {
  outside_grid      | 400         | "outside_grid"          | "is outside the grid"
  duplicate_switch  | 400         | "duplicate_switch"      | "has two switches"
  undescribed_gap   | 400         | "hides_unfitted_needed" | "has no switch, so hides_unfitted has to be true or false"
  no_switch         | 400         | "no_such_switch"        | "has no switch"
  no_switch_to_hold | 400         | "no_such_switch"        | "has no switch to hold"
  cannot_open       | 400         | "cannot_open"           | "has no resting switch that can be opened"
  held_and_opened   | 400         | "held_and_opened"       | "can't be both held and opened"
  hidden_crossing   | 400         | "hidden_crossing"       | "has no switch, so this machine doesn't show it"
  in_both_fields    | 400         | "in_both_fields"        | "can't be both closed and always closed"
  was_open          | 409         | "was_open"              | "was open in a test that's logged"
}

pub fn Refusal.at(self, at: Position) -> error.Error {
  error.new(@status, "Row {at.row}, column {at.column} {@words}.", code: "{@code}")
}

// Fails at the first of the positions that's wrong, if any is.
pub fn Refusal.check(self, positions: [Position], is_wrong: pure fn(Position) -> Bool) {
  claim succeeds == every at in positions { not is_wrong(at) }

  if positions.first_where(is_wrong) is some(at) { fail @at(at) }
}
