// What a machine's tests add up to.
import json { Json }
import ./circuit { Suspect }
import ./grid { Position, Switches }
import ./planner { MaxHeld }
import ./suspects { Test }

pub type Verdict =
  | keep_testing
  | found           // One fault is left.
  | no_fault_shows  // The grid is healthy, or has a short that no hold can show.
  | nothing_fits    // A test is wrong, or the trouble isn't one shorted or reversed diode.

pub Verdict is Json

pub data Diagnosis { verdict: Verdict, remaining: List<Suspect>, next_hold: List<Position>? }

pub fn Diagnosis.failed_diode(self) -> Position? {
  if @verdict is :found { @remaining[0].diode() } else { none }
}

pub fn diagnose(fitted: Switches, tests: [Test], max_held: MaxHeld) -> Diagnosis {
  claim result.remaining == suspects.remaining(fitted, tests)
  claim result.next_hold == planner.next_hold(fitted, result.remaining, max_held)
  claim (result.verdict is :keep_testing) == (result.next_hold is not none)

  // Nobody is sent to replace a diode while there's another explanation.
  claim if result.verdict is :found { result.remaining is [only] and only != :healthy }

  remaining = suspects.remaining(fitted, tests)
  next_hold = planner.next_hold(fitted, remaining, max_held)
  verdict: Verdict = match remaining {
    _ if next_hold is not none => :keep_testing
    [] => :nothing_fits
    [only] if only != :healthy => :found
    else => :no_fault_shows
  }

  Diagnosis { verdict, remaining, next_hold }
}
