// Switches that rest closed.
import json
import tasks
import server/scenarios { Reply }
import server/test_db
import ../bench { Rig, at }
import ../circuit { Suspect }
import ../grid { Position }
import ../main { with_server }
import ./helpers/replies {
  empty_rest, expect_bad_request, expect_verdict, outhole_rest, positions_at, switch_fields,
  switches_json,
}
import ./helpers/requests {
  add_account, add_apprentice, add_machine, always_closed_of, count_tests, diagnosis_of, log,
  machine_body, repair, rest_body, rest_of, restorer, set_closed, set_rest,
}
import ./helpers/rigs {
  add_comet, add_resting_comet, add_rig, closed_by, comet, follow_proposals, hiding_rig,
  log_proposal,
}

with main

// ## Setting a rest

test "a new machine has an empty rest, and is shown with the one that's set" {
  with_server(() => {
    added = restorer().post("/machines", machine_body(2, 2, bench.full_grid(2, 2)))
    expect added.json_at("rest") == empty_rest
    other = add_comet()
    saved = restorer().put("/machines/1/rest", `{"closed":[{"row":2,"column":1}]}`)
    expect saved.status() == 200 and saved.body == outhole_rest
    expect add_apprentice("ann").get("/machines/1").json_at("rest") == outhole_rest
    expect rest_of(other) == empty_rest

    expect set_rest(other, []).body == empty_rest and rest_of("/machines/1") == outhole_rest
  })
}

test "a rest replaces the last, lists its switches row by row, and can be sent back unchanged" {
  with_server(() => {
    machine = add_machine(bench.full_grid(3, 4))
    _ = set_rest(machine, [at(1, 1), at(2, 2)], at(3, 1))
    saved = set_rest(machine, [at(3, 1), at(1, 4), at(3, 1), at(1, 2)], at(2, 2))
    expect saved.json_at("closed") == switches_json([at(1, 2), at(1, 4), at(3, 1)])
    expect saved.json_at("always_closed") == "\{{switch_fields(at(2, 2))}}"
    expect rest_of(machine) == saved.body

    renamed = saved.body.replace(`"name":"`, `"name":"Ignored `)
    expect restorer().put("{machine}/rest", renamed).body == saved.body
    expect set_rest(machine, []).body == empty_rest and rest_of(machine) == empty_rest
  })
}

test "a rest that's refused changes nothing" {
  with_server(() => {
    (machine, gappy) = (add_resting_comet(), add_machine([at(1, 1)]))
    expect add_apprentice("ann").put("{machine}/rest", rest_body([])).status() == 403
    expect set_rest("/machines/3", []).status() == 404
    for (path, body, problem) in [
      (machine, rest_body([at(1, 1), at(3, 1)]), "no_such_switch"),
      (machine, rest_body([], at(3, 1)), "no_such_switch"),
      (gappy, rest_body([at(1, 2)]), "no_such_switch"),
      (gappy, rest_body([], at(1, 2)), "no_such_switch"),
      (machine, rest_body([at(1, 1), at(2, 1)], at(2, 1)), "in_both_fields"),
      (machine, copy `{"always_closed":null}`, "closed"),
      (machine, copy `{"closed":null}`, "closed"),
      (machine, copy `{"closed":[],"open":[]}`, "open"),
    ] {
      reply = restorer().put("{path}/rest", body)
      expect reply.status() == 400 and reply.contains(problem)
    }

    expect rest_of(machine) == outhole_rest and rest_of(gappy) == empty_rest
  })
}

test "a rest is refused for the first position in closed that has no switch" {
  with_server(() => {
    machine = add_rig(hiding_rig(), 2, 3)
    outside = set_rest(machine, [at(1, 1), at(3, 1), at(2, 2)], at(1, 1))
    expect_bad_request(outside, "no_such_switch", "Row 3, column 1 has no switch.")
    empty = set_rest(machine, [at(2, 2)], at(3, 1))
    expect_bad_request(empty, "no_such_switch", "Row 2, column 2 has no switch.")
  })
}

test "a rest that's sent again under its key doesn't undo a later one, or outlast its machine" {
  with_server(() => {
    (machine, body) = (add_comet(), rest_body([at(2, 1)]))
    keyed = restorer().with_header("idempotency-key", "1")
    expect keyed.put("{machine}/rest", body).body == outhole_rest
    _ = set_rest(machine, [])
    expect keyed.put("{machine}/rest", body).body == outhole_rest and rest_of(machine) == empty_rest

    _ = set_rest(machine, [at(1, 1)], at(2, 2))
    expect restorer().delete(machine).status() == 204
    expect keyed.put("{machine}/rest", body).status() == 409
    expect test_db.rows("select * from resting_switch").is_empty()
  })
}

test "of two rests that are set at once, one is kept whole" {
  set_time_limit(2m)
  with_server(() => {
    (people, machine) = ([restorer(), add_account("rita", "restorer")], add_comet())
    bodies = [rest_body([at(1, 1), at(2, 1)], at(2, 2)), rest_body([at(1, 2), at(2, 2)], at(1, 1))]
    replies = simulate(only: [], () => {
      tasks.map_index(2, i => people[i].put("{machine}/rest", bodies[i]))
    })

    expect replies.all(reply => reply.status() == 200)
    expect replies.map(reply => reply.body).has(rest_of(machine))
  })
}

// ## The always-closed switch

test "moving a ball keeps the always-closed switch, so a healthy machine is passed" {
  with_server(() => {
    machine = add_comet()
    expect set_rest(machine, [], at(2, 2)).status() == 200
    saved = set_closed(machine, [at(2, 1)])
    expect saved.status() == 200 and rest_of(machine) == saved.body
    expect saved.json_at("closed") == `[{"row":2,"column":1,"name":"Outhole"}]`
    expect saved.json_at("always_closed") == `{"row":2,"column":2,"name":"Tilt"}`

    rig = Rig { ..comet(), openable: [at(2, 1)], always_closed: at(2, 2) }
    last = follow_proposals(machine, rig, :healthy)
    expect_verdict(last, "no_fault_shows", [:healthy, :shorted(at(1, 1))])
  })
}

test "a switch can't be called always closed while a test has it open" {
  with_server(() => {
    (machine, other) = (add_resting_comet(), add_comet())
    _ = log(restorer(), other, [], [])  // Another machine's tests don't count.
    _ = log(restorer(), machine, [at(1, 1)], [at(1, 1), at(2, 1)])
    opening = log(restorer(), machine, [at(1, 1)], [at(1, 1)], opened: [at(2, 1)])
    for was_open in [at(2, 1), at(1, 2)] {
      refused = set_rest(machine, [], was_open)
      expect refused.status() == 409 and refused.text_at("code") == "was_open"
      expect refused.text_at("error")
        == "Row {was_open.row}, column {was_open.column} was open in a test that's logged."
    }

    expect set_rest(machine, [at(3, 1)], at(2, 1)).status() == 400
    expect rest_of(machine) == outhole_rest

    expect set_rest(machine, [], at(1, 1)).status() == 200
    expect restorer().delete("{machine}/tests/{opening.int_at("id")}").status() == 204
    expect set_rest(machine, [], at(2, 1)).status() == 200
  })
}

test "of a test that opens a switch and a rest that calls it always closed, just one is kept" {
  set_time_limit(2m)
  with_server(() => {
    (ann, machine) = (add_apprentice("ann"), add_resting_comet())
    (logged, saved) = simulate(only: [], () => {
      tasks.all(
        () => log(ann, machine, [], [], opened: [at(2, 1)]),
        () => set_rest(machine, [], at(2, 1)),
      )
    })

    outcome = (logged.status(), saved.status(), count_tests(machine), rest_of(machine))
    expect outcome == (201, 409, 1, copy outhole_rest) or outcome == (400, 200, 0, saved.body)
  })
}

test "the always-closed switch can only be moved to closed if it's cleared too" {
  with_server(() => {
    machine = add_comet()
    before = set_rest(machine, [at(2, 1)], at(2, 2))
    refused = set_closed(machine, [at(2, 2)])
    expect_bad_request(
      refused,
      "in_both_fields",
      "Row 2, column 2 can't be both closed and always closed.",
    )
    expect rest_of(machine) == before.body

    cleared = set_rest(machine, [at(2, 2)], none)
    expect cleared.status() == 200 and rest_of(machine) == cleared.body
    expect cleared.body == `{"closed":[{"row":2,"column":2,"name":"Tilt"}],"always_closed":null}`

    emptied = set_closed(machine, [])
    expect emptied.status() == 200 and emptied.body == empty_rest and rest_of(machine) == empty_rest
  })
}

test "a rest that leaves out the always-closed switch doesn't undo one that's sent at once" {
  set_time_limit(2m)
  first: Position? = each(some(at(2, 2)), none)
  with_server(() => {
    (rita, machine) = (add_account("rita", "restorer"), add_comet())
    expect set_rest(machine, [], first).status() == 200
    (ball, named) = simulate(only: [], () => {
      tasks.all(
        () => set_closed(machine, [at(2, 1)]),
        () => rita.put("{machine}/rest", rest_body([], at(1, 2))),
      )
    })

    expect ball.status() == 200 and named.status() == 200
    expect [ball.body, named.body].has(rest_of(machine))
    expect always_closed_of(machine) == at(1, 2)
  })
}

type CometLine = Int where 1 <= it <= 2
data CometSwitch { row: CometLine, column: CometLine }

fn CometSwitch.position(self) -> Position { at(@row, @column) }

// Each write that can be made to a Comet, short of deleting it.
type Chore =
  | send_closed(CometSwitch?)
  | send_both(CometSwitch?, CometSwitch?)
  | log_test(CometSwitch?)
  | withdraw_first
  | replace_diode(CometSwitch)

fn as_list(switch: CometSwitch?) -> List<Position> {
  if switch is some(one) { [one.position()] } else { [] }
}

test "whatever is done to a machine, its always-closed switch is the last that was sent" (
  first: CometSwitch?,
  chores: List<Chore>,
) {
  set_time_limit(2m)
  with_server(() => {
    machine = add_comet()
    var expected = first?.position()
    expect set_rest(machine, [], expected).status() == 200
    for chore in chores {
      match chore {
        :send_closed(closed) => {
          names_it = as_list(closed).any(place => expected == place)
          expect set_closed(machine, as_list(closed)).status() == if names_it { 400 } else { 200 }
        }
        :send_both(closed, always) => {
          saved = set_rest(machine, as_list(closed), always?.position())
          if saved.status() == 200 { expected = always?.position() }
        }
        :log_test(held) => expect log(restorer(), machine, as_list(held), []).status() == 201
        :withdraw_first => if count_tests(machine) > 0 {
          id = restorer().get("{machine}/tests").int_at("items.0.id")
          expect restorer().delete("{machine}/tests/{id}").status() == 204
        }
        :replace_diode(switch) =>
          expect repair(restorer(), machine, switch.position()).status() == 200
      }

      expect always_closed_of(machine) == expected
    }
  })
}

// ## Logging a test on a machine at rest

test "a test's closed switches include the resting ones, and a phantom is traced through them" {
  with_server(() => {
    machine = add_resting_comet()
    added = log(add_apprentice("ann"), machine, [at(1, 1), at(1, 2)], bench.full_grid(2, 2))
    expect added.status() == 201 and added.json_at("opened") == "[]"
    expect added.json_at("held") == json.encode([at(1, 1), at(1, 2), at(2, 1)])

    found = diagnosis_of(machine)
    expect_verdict(found, "found", [:shorted(at(1, 1))])
    expect found.int_at("phantoms.size") == 1
    expect found.json_at("phantoms.0.at") == json.encode(at(2, 2))
    expect positions_at(found, "phantoms.0.through") == [at(1, 2), at(1, 1), at(2, 1)]
  })
}

test "a resting switch that doesn't register is reversed" {
  with_server(() => {
    machine = add_resting_comet()
    _ = log(restorer(), machine, [], [])
    found = diagnosis_of(machine)
    expect_verdict(found, "found", [:reversed(at(2, 1))])
  })
}

test "a test is kept with what it opened, and as it was logged whatever the rest becomes" {
  with_server(() => {
    machine = add_machine(bench.full_grid(3, 4))
    _ = set_rest(machine, [at(1, 1), at(1, 2), at(2, 2), at(3, 3)], at(3, 4))
    closed = [at(1, 1), at(2, 1), at(2, 2), at(3, 4)]
    opened = [at(3, 3), at(1, 2), at(3, 3)]
    added = log(restorer(), machine, [at(2, 1), at(2, 2)], closed, opened)
    expect positions_at(added, "held") == closed
    expect positions_at(added, "opened") == [at(1, 2), at(3, 3)]

    before = diagnosis_of(machine).json_at("suspects")
    for resting in [bench.full_grid(3, 4), []] {
      expect set_rest(machine, resting).status() == 200
      expect restorer().get("{machine}/tests").json_at("items") == "[{added.body}]"
      expect diagnosis_of(machine).json_at("suspects") == before
    }
  })
}

test "a test may only open a switch that rests closed, can be opened, and isn't held" {
  with_server(() => {
    machine = add_resting_comet()
    for (held, opened, problem) in [
      (at(1, 2), at(1, 1), "cannot_open"),
      (at(1, 2), at(3, 1), "cannot_open"),
      (at(2, 1), at(2, 1), "held_and_opened"),
    ] {
      reply = log(restorer(), machine, [held], [], [opened])
      expect reply.status() == 400 and reply.contains(problem)
    }

    null_opened = `{"held":[],"opened":null,"registered":[]}`
    expect restorer().post("{machine}/tests", null_opened).status() == 400
    expect rest_of(machine) == outhole_rest and diagnosis_of(machine).int_at("tests") == 0

    expect set_rest(machine, [], at(2, 1)).status() == 200
    expect log(restorer(), machine, [], [], opened: [at(2, 1)]).status() == 400
    expect log(restorer(), machine, [at(2, 1)], [at(2, 1)]).status() == 201
  })
}

test "a test that's sent again under its key counts once, even if the rest has changed" {
  with_server(() => {
    (ann, machine) =
      (add_apprentice("ann").with_header("idempotency-key", "1"), add_resting_comet())
    first = log(ann, machine, [], [], opened: [at(2, 1)])
    _ = set_rest(machine, [at(1, 1)])
    expect first.status() == 201
      and log(ann, machine, [], [], opened: [at(2, 1)]).body == first.body
    expect count_tests(machine) == 1
  })
}

test "a test that races a new rest takes all of the old one or all of the new" {
  set_time_limit(2m)
  with_server(() => {
    (ann, machine) = (add_apprentice("ann"), add_resting_comet())
    (logged, saved) = simulate(only: [], () => {
      tasks.all(() => log(ann, machine, [], []), () => set_rest(machine, [at(1, 1)], at(1, 2)))
    })

    outcome = (positions_at(logged, "held"), saved.status())
    expect outcome == ([at(2, 1)], 409) or outcome == ([at(1, 1), at(1, 2)], 200)
  })
}

// ## Proposals for a machine at rest

test "a proposal doesn't hold a resting switch, and its outcomes show it" {
  with_server(() => {
    machine = add_resting_comet()
    _ = log(restorer(), machine, [], [at(2, 1)])
    reply = diagnosis_of(machine)
    expect_verdict(
      reply,
      "keep_testing",
      bench.truths(bench.full_grid(2, 2)).filter(truth => truth != :reversed(at(2, 1))),
    )
    expect reply.json_at("next_test.open") == "[]"
    expect not positions_at(reply, "next_test.hold").has(at(2, 1))
    for i in 0..reply.int_at("next_test.outcomes.size") {
      expect positions_at(reply, "next_test.outcomes.{i}.registered").has(at(2, 1))
    }
  })
}

// Returns a Comet on which only opening the Outhole can tell healthy from a short at the Spinner.
fn add_nearly_cleared_comet() -> Text {
  machine = add_resting_comet()
  for held in [[at(1, 1), at(1, 2)], [at(1, 2), at(2, 2)], [at(1, 1), at(2, 2)]] {
    expect log(restorer(), machine, held, held + [at(2, 1)]).status() == 201
  }

  machine
}

test "a resting switch is opened once nothing else would help, and that can be logged as given" {
  with_server(() => {
    (machine, three) = (add_nearly_cleared_comet(), [at(1, 1), at(1, 2), at(2, 2)])
    proposed = diagnosis_of(machine)
    expect_verdict(proposed, "keep_testing", [:healthy, :shorted(at(1, 2))])
    expect positions_at(proposed, "next_test.hold").sorted_by(held => (held.row, held.column))
      == three
    expect proposed.json_at("next_test.open") == `[{"row":2,"column":1,"name":"Outhole"}]`
    outcomes = [copy three[..], bench.full_grid(2, 2)].map(
      seen => json.object().put("registered", seen).put("suspects_left", 1).finish()
    )
    expect proposed.json_at("next_test.outcomes") == "[{outcomes.join(",")}]"

    added = log_proposal(proposed, machine, bench.full_grid(2, 2))
    expect positions_at(added, "held") == three and positions_at(added, "opened") == [at(2, 1)]
    found = diagnosis_of(machine)
    expect_verdict(found, "found", [:shorted(at(1, 2))])
    expect found.int_at("phantoms.size") == 1
    expect found.json_at("phantoms.0.at") == json.encode(at(2, 1))
  })
}

test "changing the rest changes what's proposed, but not the tests or what they show" {
  with_server(() => {
    machine = add_nearly_cleared_comet()
    proposed = diagnosis_of(machine)
    fourth = log_proposal(proposed, machine, bench.full_grid(2, 2))
    (tests, found) = (restorer().get("{machine}/tests"), diagnosis_of(machine))
    expect set_rest(machine, []).status() == 200
    expect restorer().get("{machine}/tests").body == tests.body
    expect diagnosis_of(machine).body == found.body

    expect set_rest(machine, [], at(2, 1)).status() == 409 and rest_of(machine) == empty_rest
    expect restorer().delete("{machine}/tests/{fourth.int_at("id")}").status() == 204
    expect set_rest(machine, [], at(2, 1)).status() == 200
    passed = diagnosis_of(machine)
    expect_verdict(passed, "no_fault_shows", [:healthy, :shorted(at(1, 2))])
    expect passed.json_at("next_test") == "null"

    expect set_rest(machine, [at(2, 1)]).status() == 200
    expect diagnosis_of(machine).body == proposed.body
  })
}

test "two switches are opened to tell apart two shorts that share their only phantom" {
  with_server(() => {
    fitted = bench.full_grid(3, 3).filter(place => place != at(1, 3) and place != at(3, 1))
    rig = Rig { fitted, openable: fitted }
    machine = add_rig(rig, 3, 3)
    first = diagnosis_of(machine)
    expect first.json_at("next_test.hold") == "[]" and first.json_at("next_test.open") == "[]"

    expect log(restorer(), machine, [], fitted, opened: [at(2, 2)]).status() == 201
    second = diagnosis_of(machine)
    expect_verdict(second, "keep_testing", [:shorted(at(1, 1)), :shorted(at(3, 3))])
    open = positions_at(second, "next_test.open")
    expect second.json_at("next_test.hold") == "[]" and open.size == 2 and open.has(at(2, 2))
    last = follow_proposals(machine, rig, :shorted(at(3, 3)))
    expect_verdict(last, "found", [:shorted(at(3, 3))])
  })
}

test "a healthy machine at rest is cleared by just these proposals, in this order" {
  with_server(() => {
    rig = Rig {
      fitted: bench.full_grid(3, 3),
      openable: [at(1, 2), at(2, 1)],
      always_closed: at(3, 3),
    }

    machine = add_rig(rig, 3, 3)
    holds: List<List<Position>> = [
      [at(1, 1), at(3, 2), at(2, 3), at(1, 3)],
      [at(2, 2), at(3, 1)],
      [at(3, 2)],
    ]
    var after = List<Reply>()
    for hold in holds {
      proposed = restorer().get("{machine}/diagnosis?max_held=4")
      expect proposed.json_at("next_test.hold") == switches_json(hold)
      expect proposed.json_at("next_test.open") == "[]"
      _ = log_proposal(proposed, machine, rig.read(:healthy, closed_by(proposed, rig)))
      after.push(diagnosis_of(machine))
    }

    expect after[0].int_at("suspects.size") == 7
    expect_verdict(after[1], "keep_testing", [:healthy, :shorted(at(3, 2))])
    expect_verdict(after[2], "no_fault_shows", [:healthy])
  })
}

test "following the proposals on a machine at rest finds every fault" {
  set_time_limit(2m)
  with_server(() => {
    rig = Rig {
      fitted: bench.full_grid(3, 3),
      openable: [at(2, 1), at(2, 2), at(3, 3)],
      always_closed: at(1, 3),
    }

    for truth in bench.truths(rig.fitted) {
      last = follow_proposals(add_rig(rig, 3, 3), rig, truth)
      expect_verdict(last, if truth is :healthy { "no_fault_shows" } else { "found" }, [truth])
    }
  })
}

test "a short stays listed if its phantoms are all hidden or on the always-closed switch" {
  with_server(() => {
    alike: List<Suspect> = [:healthy, :shorted(at(1, 1)), :shorted(at(1, 2))]
    rig = Rig { ..hiding_rig(), always_closed: at(2, 3) }
    for truth in bench.truths(rig.fitted) {
      last = follow_proposals(add_rig(rig, 2, 3), rig, truth)
      if alike.has(truth) {
        expect_verdict(last, "no_fault_shows", alike)
      } else {
        expect_verdict(last, "found", [truth])
      }
    }
  })
}
