// Recording, showing and deleting machines.
import json
import server/scenarios { anonymous }
import ../bench { Rig, at }
import ../grid { Position }
import ../main { with_server }
import ./helpers/replies { expect_bad_request, expect_verdict }
import ./helpers/requests {
  account_body, add_apprentice, add_machine, diagnosis_of, grid_fields, machine_body, restorer,
}
import ./helpers/rigs { add_comet, follow_proposals, gapped }

with main

test "only a restorer records or deletes a machine, and everyone signed in sees it" {
  with_server(() => {
    ann = add_apprentice("ann")
    body = machine_body(3, 4, [at(3, 4), at(1, 2)], hides_unfitted: false)
    expect ann.post("/machines", body).status() == 403
    added = restorer().post("/machines", body)
    expect added.status() == 201
    expect added.json_at("switches.0") == `{"row":1,"column":2,"name":"Spinner"}`
    _ = add_machine([at(2, 2)])

    expect ann.get("/machines/1").body == added.body
    expect ann.get("/machines").json_at("items.0")
      == `{"id":1,"name":"Comet","rows":3,"columns":4,"hides_unfitted":false}`
    expect anonymous().get("/machines/1").status() == 401

    expect ann.delete("/machines/1").status() == 403
    expect restorer().delete("/machines/1").status() == 204
    expect ann.get("/machines/1").status() == 404 and ann.get("/machines/2").status() == 200
  })
}

test "a grid that can't be wired is refused" {
  with_server(() => {
    grids: List<(Int, Int, List<Position>, Str)> = [
      (3, 4, [], "no_switches"),
      (3, 4, [at(4, 1)], "outside_grid"),
      (3, 4, [at(1, 5)], "outside_grid"),
      (3, 4, [at(1, 2), at(1, 2)], "duplicate_switch"),
      (17, 4, [at(1, 1)], "rows"),
      (3, 0, [at(1, 1)], "columns"),
    ]
    for (rows, columns, fitted, problem) in grids {
      for setting in [none, some(false)] {
        reply = restorer().post("/machines", machine_body(rows, columns, fitted, setting))
        expect reply.status() == 400 and reply.contains(problem)
      }
    }

    expect restorer().get("/machines").int_at("items.size") == 0
  })
}

test "a grid is refused for the first wrong switch in its list, or else for its first gap" {
  with_server(() => {
    for (fitted, code, words) in [
      ([at(1, 1), at(1, 1), at(3, 1)], "duplicate_switch", "Row 1, column 1 has two switches."),
      ([at(3, 1), at(1, 1), at(1, 1)], "outside_grid", "Row 3, column 1 is outside the grid."),
      (
        [at(1, 1), at(2, 2), at(2, 3)],
        "hides_unfitted_needed",
        "Row 1, column 2 has no switch, so hides_unfitted has to be true or false.",
      ),
    ] {
      expect_bad_request(restorer().post("/machines", machine_body(2, 3, fitted)), code, words)
    }
  })
}

test "a machine hides its empty crossings only if it's recorded so" {
  with_server(() => {
    (lone, square) = ([at(1, 1)], bench.full_grid(2, 2))
    for bad in [`"yes"`, `"true"`, "1", "null"] {
      for fields in take [grid_fields(2, 3, lone), grid_fields(2, 2, square)] {
        reply = restorer().post("/machines", fields.raw("hides_unfitted", bad).finish())
        expect reply.status() == 400 and reply.contains("hides_unfitted")
      }
    }

    for i, (sent, shown) in [
      (machine_body(2, 2, square), "false"),
      (machine_body(16, 16, bench.full_grid(16, 16)), "false"),
      (machine_body(2, 2, square, hides_unfitted: true), "true"),
      (machine_body(2, 3, lone, hides_unfitted: true), "true"),
      (machine_body(2, 3, lone, hides_unfitted: false), "false"),
    ] {
      added = restorer().post("/machines", sent)
      expect added.json_at("hides_unfitted") == shown
      expect restorer().get("/machines/{i + 1}").body == added.body
      expect restorer().get("/machines").json_at("items.{i}.hides_unfitted") == shown
    }
  })
}

test "a grid with an empty crossing isn't recorded until its menu is described" {
  with_server(() => {
    (_, body) = (add_comet(), machine_body(2, 3, gapped()))
    before = restorer().get("/machines").body
    refused = restorer().post("/machines", body)
    expect refused.status() == 400 and refused.contains("hides_unfitted")
    expect restorer().get("/machines").body == before

    for hides_unfitted in [true, false] {
      added = restorer().post("/machines", machine_body(2, 3, gapped(), hides_unfitted))
      expect added.status() == 201
      rig = Rig { fitted: gapped(), hides_unfitted }
      last = follow_proposals("/machines/{added.int_at("id")}", rig, :shorted(at(1, 1)))
      expect_verdict(last, "found", [:shorted(at(1, 1))])
    }
  })
}

test "one empty crossing is enough to need the setting, wherever it is" {
  with_server(() => {
    for (rows, columns, empty) in [
      (16, 16, at(16, 16)),
      (16, 16, at(1, 1)),
      (1, 2, at(1, 2)),
      (2, 1, at(2, 1)),
    ] {
      fitted = bench.full_grid(rows, columns).filter(place => place != empty)
      reply = restorer().post("/machines", machine_body(rows, columns, fitted))
      expect reply.status() == 400 and reply.text_at("code") == "hides_unfitted_needed"
      expect reply.text_at("error")
        .contains("Row {empty.row}, column {empty.column} has no switch, so hides_unfitted")
    }

    expect restorer().get("/machines").int_at("items.size") == 0
  })
}

fn named_machine(machine_name: Str, switch_name: Str) -> Text {
  switch = json.object().put("row", 1).put("column", 1).text("name", switch_name).finish()
  json.object()
    .text("name", machine_name)
    .put("rows", 1)
    .put("columns", 1)
    .raw_list("switches", [switch])
    .finish()
}

test "a name has 1 to 100 characters, isn't blank, and is kept as it was written" {
  with_server(() => {
    for bad in ["", " \t", "é".repeat(101), "a\u{0}b", "\u{a0}\u{3000}"] {
      expect restorer().post("/machines", named_machine(bad, "Tilt")).status() == 400
      expect restorer().post("/machines", named_machine("Comet", bad)).status() == 400
      expect restorer().post("/accounts", account_body(bad, "apprentice")).status() == 400
    }

    for i, good in ["x", "é".repeat(100), ` O'Neil's "left" \ {sling}`] {
      id = restorer().post("/machines", named_machine(good, good)).int_at("id")
      expect restorer().get("/machines/{id}").text_at("name") == good
      expect diagnosis_of("/machines/{id}").text_at("suspects.1.name") == good
      expect add_apprentice(good).get("/accounts").text_at("items.{i + 1}.name") == good
    }
  })
}
