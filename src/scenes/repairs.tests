// Repairs, and the tests that they withdraw.
import json
import tasks
import server/scenarios { Reply, TestClient, anonymous }
import ../bench { at }
import ../main { with_server }
import ./helpers/replies { expect_bad_request, expect_verdict, positions_at }
import ./helpers/requests {
  add_account, add_apprentice, add_machine, count_tests, diagnosis_of, log, repair, restorer,
  set_rest,
}
import ./helpers/rigs { add_comet, add_resting_comet, add_rig, comet, follow_proposals, hiding_rig }
import ./helpers/rows { all_rows }

with main

// The repair was accepted, and lists just these tests, in this order.
fn expect_withdrawn(repaired: Reply, tests: [Reply]) {
  expect repaired.status() == 200
  expect repaired.body == "\{\"withdrawn\":{json.encode(tests.map(test => test.int_at("id")))}}"
}

// The machine has just these tests, as they were when they were logged.
fn expect_kept(machine: Str, tests: [Reply]) {
  expect restorer().get("{machine}/tests").json_at("items")
    == "[{tests.map(test => test.body).join(",")}]"
}

// A Comet's sling is open in this test.
fn log_without_sling(client: TestClient, machine: Str) -> Reply {
  held = [at(1, 2), at(2, 1), at(2, 2)]
  log(client, machine, held, held)
}

// This test shows a short at a Comet's sling.
fn log_sling_short(client: TestClient, machine: Str) -> Reply {
  log(client, machine, [at(1, 1), at(1, 2), at(2, 1)], bench.full_grid(2, 2))
}

test "a repair withdraws the old diode's tests, and the search goes on from the others" {
  with_server(() => {
    (ann, machine) = (add_apprentice("ann"), add_comet())
    (sound, short) = (log_without_sling(ann, machine), log_sling_short(ann, machine))
    found = diagnosis_of(machine)
    expect_verdict(found, "found", [:shorted(at(1, 1))])

    expect_withdrawn(repair(ann, machine, at(1, 1)), [short])
    expect_kept(machine, [sound])
    after = diagnosis_of(machine)
    expect after.int_at("tests") == 1
    expect_verdict(after, "keep_testing", [
      :healthy,
      :shorted(at(1, 1)),
      :reversed(at(1, 1)),
      :shorted(at(1, 2)),
      :shorted(at(2, 1)),
    ])

    last = follow_proposals(machine, comet(), :healthy)
    expect_verdict(last, "no_fault_shows", [:healthy])
  })
}

test "a new diode that went in backward is found, and can be replaced again" {
  with_server(() => {
    (ann, machine) = (add_apprentice("ann"), add_comet())
    (sound, short) = (log_without_sling(ann, machine), log_sling_short(ann, machine))
    expect_withdrawn(repair(ann, machine, at(1, 1)), [short])

    dead = log(ann, machine, [at(1, 1)], [])
    found = diagnosis_of(machine)
    expect_verdict(found, "found", [:reversed(at(1, 1))])
    expect found.json_at("phantoms") == "[]"

    named = `{"row":1,"column":1,"name":"Left sling"}`
    expect_withdrawn(ann.post("{machine}/repair", named), [dead])
    expect_kept(machine, [sound])
  })
}

test "a mistaken repair loses a good test, until that's logged again" {
  with_server(() => {
    (ann, machine) = (add_apprentice("ann"), add_comet())
    short = log_sling_short(ann, machine)
    expect_withdrawn(repair(ann, machine, at(1, 2)), [short])
    after = diagnosis_of(machine)
    expect after.int_at("tests") == 0
    expect_verdict(after, "keep_testing", bench.truths(comet().fitted))

    _ = log_sling_short(ann, machine)
    expect_verdict(diagnosis_of(machine), "found", [:shorted(at(1, 1))])
  })
}

test "a repair keeps a test where its switch was only a phantom, and another machine's tests" {
  with_server(() => {
    (ann, machine, other) = (add_apprentice("ann"), add_comet(), add_comet())
    (short, elsewhere) = (log_sling_short(ann, machine), log_sling_short(ann, other))
    before = diagnosis_of(machine)
    expect_withdrawn(repair(ann, machine, at(2, 2)), [])
    expect diagnosis_of(machine).body == before.body

    held = positions_at(short, "held")
    clean = log(ann, machine, held, held)
    expect diagnosis_of(machine).text_at("verdict") == "nothing_fits"
    expect_withdrawn(repair(restorer(), machine, at(1, 1)), [short, clean])
    expect_verdict(diagnosis_of(machine), "keep_testing", bench.truths(bench.full_grid(2, 2)))
    expect_kept(other, [elsewhere])
  })
}

test "a repair goes by what rested closed in each test, and not by today's rest" {
  with_server(() => {
    (ann, machine) = (add_apprentice("ann"), add_resting_comet())
    resting = log(ann, machine, [at(1, 1)], [at(1, 1), at(2, 1)])
    opened = log(ann, machine, [at(1, 2)], [at(1, 2)], opened: [at(2, 1)])
    expect set_rest(machine, []).status() == 200
    expect_withdrawn(repair(ann, machine, at(2, 1)), [resting])
    expect_kept(machine, [opened])

    expect set_rest(machine, [at(2, 1)]).status() == 200
    expect_withdrawn(repair(ann, machine, at(2, 1)), [])
    expect_kept(machine, [opened])
  })
}

test "repairing the always-closed switch withdraws every test, and leaves the machine as it was" {
  with_server(() => {
    (ann, machine) = (add_apprentice("ann"), add_comet())
    expect set_rest(machine, [], at(2, 1)).status() == 200
    before = ann.get(machine)
    tests = [at(1, 1), at(1, 2)].map(held => log(ann, machine, [held], [held, at(2, 1)]))
    expect_withdrawn(repair(ann, machine, at(2, 1)), tests)
    expect_kept(machine, [])
    expect ann.get(machine).body == before.body
  })
}

test "a repair that's sent again under its key gets the first reply, and keeps a newer test" {
  with_server(() => {
    (ann, machine) = (add_apprentice("ann"), add_comet())
    (keyed, older) = (ann.with_header("idempotency-key", "1"), log_sling_short(ann, machine))
    expect_withdrawn(repair(keyed, machine, at(1, 1)), [older])

    newer = log_sling_short(ann, machine)
    expect_withdrawn(repair(keyed, machine, at(1, 1)), [older])
    expect_kept(machine, [newer])
  })
}

test "a repair that's refused changes nothing" {
  with_server(() => {
    ann = add_apprentice("ann")
    machine = add_machine([at(1, 1), at(1, 2), at(2, 1)], rows: 2, columns: 2)
    logged = log(ann, machine, [at(1, 1)], [at(1, 1)])
    before = all_rows()
    for (body, problem) in [
      (`{"row":2,"column":2}`, "no_such_switch"),
      (`{"row":3,"column":1}`, "no_such_switch"),
      (`{"row":17,"column":1}`, "row"),
      (`{"row":1}`, "column"),
      (`{"row":1,"column":1,"kind":"shorted"}`, "kind"),
    ] {
      reply = ann.post("{machine}/repair", body)
      expect reply.status() == 400 and reply.contains(problem)
    }

    expect repair(anonymous(), machine, at(1, 1)).status() == 401
    expect repair(ann, "/machines/2", at(1, 1)).status() == 404
    expect all_rows() == before
    expect_kept(machine, [logged])
  })
}

test "an empty crossing can't be repaired" {
  with_server(() => {
    refused = repair(restorer(), add_rig(hiding_rig(), 2, 3), at(2, 2))
    expect_bad_request(refused, "no_such_switch", "Row 2, column 2 has no switch.")
  })
}

test "an apprentice's repair is refused whole if it would withdraw someone else's test" {
  with_server(() => {
    (ann, bo) = (add_apprentice("ann"), add_apprentice("bo"))
    rita = add_account("rita", "restorer")
    for author in [bo, restorer()] {
      machine = add_comet()
      tests = [ann, author, ann].map(client => log_sling_short(client, machine))
      refused = repair(ann, machine, at(1, 1))
      expect refused.status() == 403 and refused.contains("not_your_test")
      expect_kept(machine, tests)

      expect_withdrawn(repair(rita, machine, at(1, 1)), tests)
      expect_kept(machine, [])
    }
  })
}

test "someone else's test only stops a repair if it's on that machine, with that switch closed" {
  with_server(() => {
    (ann, bo) = (add_apprentice("ann"), add_apprentice("bo"))
    (machine, other) = (add_comet(), add_comet())
    (sound, elsewhere) = (log_without_sling(bo, machine), log_sling_short(bo, other))
    (own, short) = (log_sling_short(ann, machine), log_sling_short(bo, machine))
    keyed = ann.with_header("idempotency-key", "1")
    expect repair(keyed, machine, at(1, 1)).status() == 403

    expect bo.delete("{machine}/tests/{short.int_at("id")}").status() == 204
    expect_withdrawn(repair(keyed, machine, at(1, 1)), [own])
    expect_kept(machine, [sound])
    expect_kept(other, [elsewhere])
  })
}

test "a repair happens whole or not at all, and once under its key, whatever fails" {
  set_time_limit(5m)
  with_server(() => {
    (ann, machine) = (add_apprentice("ann"), add_comet())
    (first, sound, second) = (
      log_sling_short(ann, machine),
      log_without_sling(ann, machine),
      log_sling_short(ann, machine),
    )
    keyed = ann.with_header("idempotency-key", "1")
    reply = simulate(() => repair(keyed, machine, at(1, 1)))
    left = count_tests(machine)
    expect left == 1 or left == 3 and reply.end is not :status(200)

    expect_withdrawn(repair(keyed, machine, at(1, 1)), [first, second])
    expect_kept(machine, [sound])
  })
}

test "a test that races a repair is either listed as withdrawn or kept, unless it isn't theirs to take" {
  set_time_limit(2m)
  is_restorer = each(false, true)
  with_server(() => {
    (ann, bo, machine) = (add_apprentice("ann"), add_apprentice("bo"), add_comet())
    (older, sender) = (log_sling_short(ann, machine), if is_restorer { restorer() } else { ann })
    (racing, repaired) = simulate(only: [], () => {
      tasks.all(() => log_sling_short(bo, machine), () => repair(sender, machine, at(1, 1)))
    })

    expect racing.status() == 201
    if count_tests(machine) == 1 {  // The repair came first.
      expect_withdrawn(repaired, [older])
      expect_kept(machine, [racing])
    } else if is_restorer {
      expect_withdrawn(repaired, [older, racing])
      expect_kept(machine, [])
    } else {
      expect repaired.status() == 403
      expect_kept(machine, [older, racing])
    }
  })
}

test "of two repairs and a withdrawal that race for a test, just one takes it" {
  set_time_limit(2m)
  with_server(() => {
    (ann, rita, machine) = (add_apprentice("ann"), add_account("rita", "restorer"), add_comet())
    (_, kept) = (log_sling_short(ann, machine), log(ann, machine, [], []))
    replies = simulate(only: [], () => {
      tasks.map_index(3, i => match i {
        0 => repair(ann, machine, at(1, 1))
        1 => repair(rita, machine, at(1, 2))
        else => restorer().delete("{machine}/tests/1")
      })
    })

    outcome =
      (replies[0].json_at("withdrawn"), replies[1].json_at("withdrawn"), replies[2].status())
    expect outcome is ("[1]", "[]", 404) | ("[]", "[1]", 404) | ("[]", "[]", 204)
    expect_kept(machine, [kept])
  })
}
