// Machines on the bench, and how scenes record them and carry out their proposals.
import json
import server/scenarios { Reply }
import /src/bench { Rig, at }
import /src/circuit { Suspect }
import /src/grid { Position }
import ./replies { positions_at }
import ./requests { add_machine, diagnosis_of, restorer, set_rest }

// Records a machine that's on the bench, with its rest if it has one.
pub fn add_rig(rig: Rig, rows: Int = 3, columns: Int = 4) -> Text {
  machine = add_machine(rig.fitted, rows, columns, rig.hides_unfitted)
  if not rig.closed([], []).is_empty() {
    expect set_rest(machine, rig.openable, rig.always_closed).status() == 200
  }

  machine
}

pub fn comet() -> Rig { Rig { fitted: bench.full_grid(2, 2) } }

// Records README.md's Comet as it's written there, without `hides_unfitted`.
pub fn add_comet() -> Text { add_machine(comet().fitted, 2, 2, hides_unfitted: none) }

// Returns the path of a new Comet whose Outhole rests closed.
pub fn add_resting_comet() -> Text {
  machine = add_comet()
  expect set_rest(machine, [at(2, 1)]).status() == 200
  machine
}

pub fn gapped() -> List<Position> { bench.full_grid(2, 3).filter(place => place != at(2, 2)) }

// A 2 by 3 whose menu hides its one empty crossing.
pub fn hiding_rig() -> Rig { Rig { fitted: gapped(), hides_unfitted: true } }

// The switches that are closed while a diagnosis's proposal is carried out on the rig.
pub fn closed_by(diagnosis: Reply, rig: Rig) -> List<Position> {
  rig.closed(positions_at(diagnosis, "next_test.hold"), positions_at(diagnosis, "next_test.open"))
}

// Sends a proposal's `hold` and `open` back just as they were given.
pub fn log_proposal(diagnosis: Reply, machine: Str, registered: [Position]) -> Reply {
  (hold, open) = (diagnosis.json_at("next_test.hold"), diagnosis.json_at("next_test.open"))
  body = "\{\"held\":{hold},\"opened\":{open},\"registered\":{json.encode(registered)}}"
  restorer().post("{machine}/tests", body)
}

// Carries out each proposed test on the rig, and returns the last diagnosis.
pub fn follow_proposals(machine: Str, rig: Rig, truth: Suspect) -> Reply {
  var latest = diagnosis_of(machine)
  while latest.text_at("verdict") == "keep_testing" {
    reported = rig.read(truth, closed_by(latest, rig))
    expect log_proposal(latest, machine, reported).status() == 201
    for i in 0..latest.int_at("next_test.outcomes.size") {
      expect positions_at(latest, "next_test.outcomes.{i}.registered")
        .all(place => rig.shows(place))
    }

    // What happened is one of the several outcomes that were foretold.
    next = diagnosis_of(machine)
    outcome =
      json.object().put("registered", reported).put("suspects_left", next.int_at("suspects.size"))
    expect latest.int_at("next_test.outcomes.size") >= 2
    expect next.int_at("suspects.size") < latest.int_at("suspects.size")
    expect latest.json_at("next_test.outcomes").contains(outcome.finish())
    latest = next
  }

  expect latest.json_at("next_test") == "null"
  latest
}
