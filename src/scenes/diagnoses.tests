// Verdicts, proposals and the paths of phantoms.
import json
import server/scenarios { kill, start }
import ../bench { Rig, at }
import ../circuit { Suspect }
import ../grid { Position, Switches }
import ../main { with_server }
import ./helpers/replies { expect_verdict, positions_at, switch_fields, trace_json }
import ./helpers/requests {
  add_apprentice, add_machine, diagnosis_of, log, repair, restorer, set_rest,
}
import ./helpers/rigs {
  add_comet, add_rig, closed_by, comet, follow_proposals, gapped, hiding_rig, log_proposal,
}

with main

test "following the proposals finds the failed diode" {
  with_server(() => {
    rig = Rig { fitted: bench.full_grid(3, 4) }
    for truth in [Suspect.shorted(at(2, 4)), :reversed(at(2, 4))] {
      expect_verdict(follow_proposals(add_rig(rig), rig, truth), "found", [truth])
    }
  })
}

test "a healthy machine has no diode blamed, and keeps a short that can't show as a suspect" {
  with_server(() => {
    (square, lone) = (Rig { fitted: bench.full_grid(2, 2) }, Rig { fitted: [at(3, 1)] })
    expect_verdict(follow_proposals(add_rig(square), square, :healthy), "no_fault_shows", [
      :healthy,
    ])

    last = follow_proposals(add_rig(lone), lone, :healthy)
    expect_verdict(last, "no_fault_shows", [:healthy, :shorted(at(3, 1))])
  })
}

test "tests that disagree fit nothing, even after a restart, until one is withdrawn" {
  with_server(() => {
    (ann, machine) = (add_apprentice("ann"), add_machine([at(1, 1)]))
    _ = log(ann, machine, [at(1, 1)], [at(1, 1)])
    _ = log(ann, machine, [at(1, 1)], [])
    kill()
    start([])
    expect diagnosis_of(machine).text_at("verdict") == "nothing_fits"
    expect diagnosis_of(machine).int_at("tests") == 2

    expect ann.delete("{machine}/tests/1").status() == 204
    expect ann.get("{machine}/diagnosis").text_at("verdict") == "found"
    expect diagnosis_of("/machines/2").status() == 404
  })
}

test "a phantom is traced once, even where no switch is fitted" {
  with_server(() => {
    held = [at(1, 2), at(1, 4), at(3, 2)]
    machine = add_machine(held)
    for _ in 0..2 { _ = log(restorer(), machine, held, held + [at(3, 4)]) }

    found = diagnosis_of(machine)
    expect found.int_at("phantoms.size") == 1
    expect found.json_at("phantoms.0.at") == `{"row":3,"column":4}`
    expect json.decode<List<Position>>(found.json_at("phantoms.0.through"))
      == [at(1, 4), at(1, 2), at(3, 2)]
  })
}

test "a fault in any row or column is named, with all 225 phantoms of its tests" {
  set_time_limit(2m)
  with_server(() => {
    for line in 1..=16 {
      diode = at(line, 17 - line)
      truth: Suspect = if line % 3 == 0 { :reversed(diode) } else { :shorted(diode) }
      (cross, phantoms) = (
        bench.full_grid(16, 16).filter(place => place.row == line or place.column == diode.column),
        bench.full_grid(16, 16).filter(place => place.row != line and place.column != diode.column),
      )
      machine = add_machine(cross, rows: 16, columns: 16)

      // Each test has phantoms that the other lacks, and both have those of rows 8 and 9.
      for (first, last) in [(8, 16), (1, 9)] {
        held = cross.filter(place => place.row == line or first <= place.row <= last)
        logged = log(restorer(), machine, held, bench.scan(truth, held))
        expect logged.json_at("held") == json.encode(held)
        expect logged.json_at("registered") == json.encode(bench.scan(truth, held))
      }

      found = diagnosis_of(machine)
      expect_verdict(found, "found", [truth])
      expect found.int_at("tests") == 2
      expect found.json_at("phantoms")
        == "[{phantoms.map(phantom => trace_json(phantom, diode)).join(",")}]"
    }
  })
}

test "following the proposals finds a fault in the far corners of the largest grid" {
  set_time_limit(2m)
  with_server(() => {
    fitted = [at(1, 1), at(1, 16), at(9, 9), at(9, 16), at(16, 1), at(16, 9), at(16, 16)]
    rig = Rig { fitted }
    for truth in [Suspect.shorted(at(16, 16)), :shorted(at(9, 16)), :reversed(at(16, 9))] {
      last = follow_proposals(add_rig(rig, 16, 16), rig, truth)
      expect_verdict(last, "found", [truth])
    }
  })
}

test "a proposal names its switches and every outcome, and no phantom is traced yet" {
  with_server(() => {
    (corner, beside, below, opposite) = (at(9, 12), at(9, 16), at(16, 12), at(16, 16))
    machine = add_machine([corner, beside, below], rows: 16, columns: 16)
    reply = diagnosis_of(machine)
    expect reply.json_at("next_test.hold")
      == "[{[corner, beside, below].map(held => "\{{switch_fields(held)}}").join(",")}]"

    predicted: List<(List<Position>, Int)> = [
      ([corner, beside, below], 3),
      ([corner, beside, below, opposite], 1),
      ([beside, below, opposite], 1),
      ([corner, below], 1),
      ([corner, beside], 1),
    ]
    outcomes = predicted.map(
      ((seen, left)) => json.object().put("registered", seen).put("suspects_left", left).finish()
    )
    expect reply.json_at("next_test.outcomes") == "[{outcomes.join(",")}]"
    expect reply.int_at("suspects.size") == 7 and reply.json_at("phantoms") == "[]"
  })
}

test "a proposal holds three switches, unless more can be held" {
  with_server(() => {
    path = "{add_machine(bench.full_grid(3, 4))}/diagnosis"
    expect restorer().get(path).int_at("next_test.hold.size") == 3
    expect restorer().get("{path}?max_held=5").int_at("next_test.hold.size") == 5
    for bad in [2, 17] {
      expect restorer().get("{path}?max_held={bad}").status() == 400
    }
  })
}

// ## Machines that hide their empty crossings

test "a short is found on a machine that hides one of its phantoms" {
  with_server(() => {
    last = follow_proposals(add_rig(hiding_rig(), 2, 3), hiding_rig(), :shorted(at(1, 1)))
    expect_verdict(last, "found", [:shorted(at(1, 1))])
  })
}

test "a phantom that's missing from an empty crossing only clears a short if the menu would show it" {
  with_server(() => {
    (hiding, plain) = (add_rig(hiding_rig(), 2, 3), add_machine(gapped(), rows: 2, columns: 3))
    first = [at(1, 1), at(1, 2), at(2, 1)]
    for machine in [hiding, plain] { _ = log(restorer(), machine, first, first) }

    others: List<Suspect> = [
      :shorted(at(1, 2)),
      :shorted(at(1, 3)),
      :reversed(at(1, 3)),
      :shorted(at(2, 1)),
      :shorted(at(2, 3)),
      :reversed(at(2, 3)),
    ]
    expect_verdict(diagnosis_of(hiding), "keep_testing", [:healthy, :shorted(at(1, 1))] + others)
    expect_verdict(diagnosis_of(plain), "keep_testing", [:healthy] + others)

    second = [at(1, 1), at(1, 3), at(2, 1)]
    for machine in [hiding, plain] { _ = log(restorer(), machine, second, second + [at(2, 3)]) }
    expect_short_at_corner(hiding)
    expect diagnosis_of(plain).text_at("verdict") == "nothing_fits"
  })
}

// The gapped machine's short at row 1, column 1 is found, with the one phantom that its menu shows.
fn expect_short_at_corner(machine: Str) {
  found = diagnosis_of(machine)
  expect_verdict(found, "found", [:shorted(at(1, 1))])
  expect found.json_at("phantoms") == "[{trace_json(at(2, 3), at(1, 1))}]"
}

test "a test that registers a hidden crossing is refused" {
  with_server(() => {
    (machine, held) = (add_rig(hiding_rig(), 2, 3), [at(1, 1), at(1, 2), at(1, 3), at(2, 1)])
    refused = log(restorer(), machine, held, held + [at(2, 2), at(2, 3)])
    expect refused.status() == 400 and refused.contains("hidden_crossing")
    expect diagnosis_of(machine).int_at("tests") == 0

    expect log(restorer(), machine, held, held + [at(2, 3)]).status() == 201
    expect_short_at_corner(machine)
  })
}

test "following the proposals finds every fault that the menu can show" {
  with_server(() => {
    alike: List<Suspect> = [:healthy, :shorted(at(1, 2))]
    for truth in bench.truths(gapped()) {
      last = follow_proposals(add_rig(hiding_rig(), 2, 3), hiding_rig(), truth)
      if alike.has(truth) {
        expect_verdict(last, "no_fault_shows", alike)
      } else {
        expect_verdict(last, "found", [truth])
      }
    }
  })
}

test "no test is proposed for a short whose only phantom is hidden" {
  with_server(() => {
    fitted = [at(1, 1), at(1, 2), at(2, 1)]
    machine = add_machine(fitted, 2, 2, hides_unfitted: true)
    _ = log(restorer(), machine, fitted, fitted)

    last = diagnosis_of(machine)
    expect_verdict(last, "no_fault_shows", [:healthy] + fitted.map(diode => Suspect.shorted(diode)))
    expect last.json_at("next_test") == "null"
  })
}

// ## Trouble that isn't one diode
// These follow README.md's advice.

test "three switches show that two shorts got a good diode blamed, and then find both" {
  with_server(() => {
    fitted = bench.full_grid(3, 3).filter(place => place != at(1, 3) and place != at(2, 3))
    machine = add_machine(fitted, rows: 3, columns: 3)
    var faults: List<Suspect> = [:shorted(at(1, 1)), :shorted(at(3, 2))]
    (six, three) = (fitted.filter(place => place != at(2, 2)), [at(3, 3), at(3, 1), at(1, 1)])
    expect bench.scan_with(faults, six) == bench.full_grid(3, 3)
    wide = log(restorer(), machine, six, bench.full_grid(3, 3))
    blamed = diagnosis_of(machine)
    expect_verdict(blamed, "found", [:shorted(at(3, 1))])
    expect blamed.json_at("phantoms.0.at") == json.encode(at(1, 3))
    expect positions_at(blamed, "phantoms.0.through") == three

    expect Switches.of(bench.scan_with(faults, three)) == Switches.of(three)
    narrow = log(restorer(), machine, three, three)
    expect diagnosis_of(machine).text_at("verdict") == "nothing_fits"
    for test in [wide, narrow] {
      expect restorer().delete("{machine}/tests/{test.int_at("id")}").status() == 204
    }

    var latest = diagnosis_of(machine)
    while latest.text_at("verdict") is "keep_testing" | "found" {
      if latest.text_at("verdict") == "keep_testing" {
        reported = bench.scan_with(faults, closed_by(latest, Rig { fitted }))
        expect log_proposal(latest, machine, reported).status() == 201
      } else {
        diode = json.decode<Position>(latest.json_at("suspects.0"))
        expect faults.has(:shorted(diode))
        expect_verdict(latest, "found", [:shorted(diode)])
        faults.retain(fault => fault != :shorted(diode))
        expect repair(restorer(), machine, diode).status() == 200
      }

      latest = diagnosis_of(machine)
    }

    expect faults.is_empty()
    expect_verdict(latest, "no_fault_shows", [:healthy, :shorted(at(3, 3))])
  })
}

test "a stuck contact gets a good diode blamed, unless it's put in the rest first" {
  with_server(() => {
    (unwarned, warned, stuck) = (add_comet(), add_comet(), at(2, 2))
    first = diagnosis_of(unwarned)
    _ = log_proposal(first, unwarned, bench.scan(:healthy, closed_by(first, comet()) + [stuck]))
    blamed = diagnosis_of(unwarned)
    expect_verdict(blamed, "found", [:shorted(at(1, 1))])

    expect set_rest(warned, [], stuck).status() == 200
    last = follow_proposals(warned, Rig { ..comet(), always_closed: stuck }, :healthy)
    expect_verdict(last, "no_fault_shows", [:healthy, :shorted(at(1, 1))])
  })
}

test "a short that fails to show once is passed, until that test is done again and withdrawn" {
  with_server(() => {
    (machine, truth) = (add_comet(), Suspect.shorted(at(1, 1)))
    first = diagnosis_of(machine)
    missed = log_proposal(first, machine, closed_by(first, comet()))
    passed = follow_proposals(machine, comet(), truth)
    expect_verdict(passed, "no_fault_shows", [:healthy])
    expect passed.int_at("tests") == 4

    _ = log_proposal(first, machine, closed_by(first, comet()) + [at(2, 2)])
    expect_verdict(diagnosis_of(machine), "nothing_fits", [])
    expect restorer().delete("{machine}/tests/{missed.int_at("id")}").status() == 204
    expect_verdict(diagnosis_of(machine), "found", [truth])
  })
}
