// The requests that scenes send. A `machine` is its path, such as /machines/1.
import json
import server/scenarios { Reply, TestClient, as_user }
import /src/grid { Position }
import /src/main { admin_token }
import ./replies { switches_json }

// ## Accounts

pub fn with_token(name: Str, token: Str) -> TestClient {
  as_user(name).with_header("authorization", "Bearer {token}")
}

pub fn restorer() -> TestClient { with_token("admin", admin_token) }

pub fn account_body(name: Str, role: Str) -> Text {
  json.object().text("name", name).text("role", role).finish()
}

pub fn add_account(name: Str, role: Str) -> TestClient {
  id = restorer().post("/accounts", account_body(name, role)).int_at("id")
  with_token(name, restorer().post("/accounts/{id}/token", "").text_at("token"))
}

pub fn add_apprentice(name: Str) -> TestClient { add_account(name, "apprentice") }

// ## Machines

// All of a machine's body but `hides_unfitted`.
pub fn grid_fields(rows: Int, columns: Int, fitted: [Position]) -> json.Writer {
  json.object()
    .put("name", "Comet")
    .put("rows", rows)
    .put("columns", columns)
    .raw("switches", switches_json(fitted))
}

// `hides_unfitted` is left out if it's none.
pub fn machine_body(
  rows: Int,
  columns: Int,
  fitted: [Position],
  hides_unfitted: Bool? = none,
) -> Text {
  fields = grid_fields(rows, columns, fitted)
  setting = hides_unfitted else return fields.finish()
  fields.put("hides_unfitted", setting).finish()
}

// Returns the path of a new machine.
pub fn add_machine(
  fitted: [Position],
  rows: Int = 3,
  columns: Int = 4,
  hides_unfitted: Bool? = false,
) -> Text {
  added = restorer().post("/machines", machine_body(rows, columns, fitted, hides_unfitted))
  "/machines/{added.int_at("id")}"
}

// ## Rests

pub fn rest_body(closed: [Position], always_closed: Position? = none) -> Text {
  "\{\"closed\":{json.encode(closed)},\"always_closed\":{json.encode(always_closed)}}"
}

pub fn set_rest(machine: Str, closed: [Position], always_closed: Position? = none) -> Reply {
  restorer().put("{machine}/rest", rest_body(closed, always_closed))
}

// Sets a rest, and leaves out `always_closed`.
pub fn set_closed(machine: Str, closed: [Position]) -> Reply {
  restorer().put("{machine}/rest", json.object().put("closed", closed).finish())
}

pub fn rest_of(machine: Str) -> Text { restorer().get(machine).json_at("rest") }

pub fn always_closed_of(machine: Str) -> Position? {
  json.decode<Position?>(restorer().get(machine).json_at("rest.always_closed"))
}

// ## Tests, repairs and diagnoses

pub fn log(
  client: TestClient,
  machine: Str,
  held: [Position],
  registered: [Position],
  opened: [Position] = [],
) -> Reply {
  var body = json.object().put("held", held).put("registered", registered)
  if not opened.is_empty() { body = body.put("opened", opened) }
  client.post("{machine}/tests", body.finish())
}

pub fn count_tests(machine: Str) -> Int { restorer().get("{machine}/tests").int_at("items.size") }

pub fn repair(client: TestClient, machine: Str, place: Position) -> Reply {
  client.post("{machine}/repair", json.encode(place))
}

pub fn diagnosis_of(machine: Str) -> Reply { restorer().get("{machine}/diagnosis") }
