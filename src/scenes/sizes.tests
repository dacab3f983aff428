// Lists that take more than one page, and bodies that are as large as they may be.
import json { Json }
import sql
import ../bench { at }
import ../main { with_rows, with_server }
import ./helpers/requests { diagnosis_of, log, machine_body, rest_body, restorer }
import ./helpers/rigs { add_comet }

with main

data Listed is Json { id: Int }
data ListPage is Json { items: List<Listed>, next: Text? }

// Follows `next` to the end of a list, and returns the ids on each page.
fn pages_of(path: Str, after: Str? = none) -> List<List<Int>> {
  reply = restorer().get(if after is some(cursor) { "{path}?after={cursor}" } else { copy path })
  page = json.decode<ListPage>(reply.body)
  var pages: List<List<Int>> = [page.items.map(item => item.id)]
  if page.next is some(next) { pages += pages_of(path, next) }
  pages
}

// The ids from `first` to `last`, in pages of 100.
fn in_pages(first: Int, last: Int, step: Int = 1) -> List<List<Int>> {
  List.filled_by((last - first) / step + 1, i => first + i * step).chunks(100).map(ids => copy ids)
}

// Names fall as ids rise, so a list that's sorted by name is noticed.
const many_rows: Sql = """
  insert into account (name, role)
  select 'Apprentice ' || (999 - n), 'apprentice' from generate_series(2, 201) as n;
  insert into machine (name, rows, columns)
  select 'Machine ' || (999 - n), 1, 1 from generate_series(1, 200) as n;
  insert into switch select id, 1, 1, 'Tilt' from machine;
  insert into test (machine_id, logged_by, held, registered)
  select 2 - n % 2, 1, array_fill(0, array[16]), array_fill(0, array[16])
  from generate_series(1, 500) as n
  """

test "following next gives all of a list once, oldest first, and no other machine's tests" {
  with_rows(many_rows, () => {
    expect pages_of("/accounts") == in_pages(1, 201)
    expect pages_of("/machines") == in_pages(1, 200)
    expect pages_of("/machines/1/tests") == in_pages(1, 499, step: 2)
    expect pages_of("/machines/2/tests") == in_pages(2, 500, step: 2)
    expect pages_of("/machines/3/tests") == [[]]

    for list in ["/accounts", "/machines", "/machines/1/tests"] {
      expect restorer().get("{list}?after=nonsense").status() == 400
    }
  })
}

test "a change between two pages skips no test, and a diagnosis reads past the first page" {
  with_rows(many_rows, () => {
    next = restorer().get("/machines/2/tests").text_at("next")
    for id in [2, 200] {
      expect restorer().delete("/machines/2/tests/{id}").status() == 204
    }

    _ = log(restorer(), "/machines/1", [], [])
    expect log(restorer(), "/machines/2", [at(1, 1)], []).int_at("id") == 502
    expect pages_of("/machines/2/tests", next) == in_pages(202, 502, step: 2)

    found = diagnosis_of("/machines/2")
    expect found.text_at("verdict") == "found" and found.int_at("tests") == 249
  })
}

test "a body may be as large as its route's limit, and not a byte more" {
  with_server(() => {
    machine = add_comet()
    for (method, path, body, limit, accepted) in [
      ("POST", copy "/machines", machine_body(1, 1, [at(1, 1)]), 524_288, 201),
      ("PUT", "{machine}/rest", rest_body([]), 524_288, 200),
      ("POST", "{machine}/tests", copy `{"held":[],"registered":[]}`, 1_048_576, 201),
      ("POST", "{machine}/repair", json.encode(at(1, 1)), 65_536, 200),
    ] {
      expect restorer().call(method, path, body.pad_end(limit)).status() == accepted
      expect restorer().call(method, path, body.pad_end(limit + 1)).status() == 413
    }
  })
}
