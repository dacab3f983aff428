// What a machine's tests add up to.
import json { Json }
import ./circuit { Suspect }
import ./grid { Position }
import ./likeness { can_be_closed, never_shows }
import ./menus { Menu }
import ./planner { MaxHeld, Plan }
import ./rests { Rest }
import ./suspects { Test, fits }

pub type Verdict =
  | keep_testing
  | found           // One fault is left.
  | no_fault_shows  // The grid is healthy, or has a short that no test can show.
  | nothing_fits    // A test is wrong, or the trouble isn't one shorted or reversed diode.

pub Verdict is Json

pub data Diagnosis { verdict: Verdict, remaining: List<Suspect>, next_plan: Plan? }

pub fn Diagnosis.failed_diode(self) -> Position? {
  if @verdict is :found { @remaining[0].diode() } else { none }
}

spec fn is_only_fit(only: Suspect, menu: Menu, tests: [Test]) -> Bool {
  every suspect: Suspect { fits(suspect, menu, tests) == (suspect == only) }
}

pub fn diagnose(menu: Menu, rest: Rest, tests: [Test], max_held: MaxHeld) -> Diagnosis {
  proved require rest.suits(menu.fitted)
  claim result.remaining == suspects.remaining(menu, tests)
  claim result.next_plan == planner.next_plan(menu, rest, result.remaining, max_held)
  claim (result.verdict is :keep_testing) == (result.next_plan is not none)

  // Nobody is sent to replace a diode while there's another explanation.
  claim if result.verdict is :found { result.remaining is [only] and only != :healthy }

  // A fault that's the only explanation is always found.
  claim every fault: Suspect {
    if fault != :healthy and is_only_fit(fault, menu, tests) { result.verdict is :found }
  }

  // The logbook is doubted exactly when nothing explains it.
  claim (result.verdict is :nothing_fits)
    == every suspect: Suspect { not fits(suspect, menu, tests) }

  // A machine is never passed if a test has shown a phantom or missed a switch.
  claim if result.verdict is :no_fault_shows
      and every test in tests { can_be_closed(test.closed, menu, rest) } {
    every test in tests { test.registered == test.closed }
  }

  // Nor is it passed while it may have a fault that some test would show.
  claim if result.verdict is :no_fault_shows {
    every suspect in result.remaining { never_shows(suspect, menu, rest) }
  }

  remaining = suspects.remaining(menu, tests)
  next_plan = planner.next_plan(menu, rest, remaining, max_held)
  verdict: Verdict = match remaining {
    _ if next_plan is not none => :keep_testing
    [] => :nothing_fits
    [only] if only != :healthy => :found
    else => :no_fault_shows
  }

  Diagnosis { verdict, remaining, next_plan }
}
