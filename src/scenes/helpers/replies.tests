// What replies should say. It's written out here, and not by the server's own types.
import json
import server/scenarios { Reply }
import /src/bench { at }
import /src/circuit { Suspect }
import /src/grid { Position }

// The first two rows and columns have the names of README.md's Comet.
pub fn name_of(place: Position) -> Text {
  match (place.row, place.column) {
    (1, 1) => "Left sling"
    (1, 2) => "Spinner"
    (2, 1) => "Outhole"
    (2, 2) => "Tilt"
    else => "Target {place.row}-{place.column}"
  }
}

// What a reply should say of a position, and of the switch that `machine_body` puts there.
pub fn position_fields(place: Position) -> Text { "\"row\":{place.row},\"column\":{place.column}" }

pub fn switch_fields(place: Position) -> Text {
  "{position_fields(place)},\"name\":\"{name_of(place)}\""
}

pub fn switches_json(places: [Position]) -> Text {
  "[{places.map(place => "\{{switch_fields(place)}}").join(",")}]"
}

pub fn trace_json(phantom: Position, diode: Position) -> Text {
  path = [at(diode.row, phantom.column), diode, at(phantom.row, diode.column)]
  through = path.map(step => "\{{switch_fields(step)}}").join(",")
  "\{\"at\":\{{position_fields(phantom)}},\"through\":[{through}]}"
}

pub const empty_rest: Str = `{"closed":[],"always_closed":null}`

pub const outhole_rest: Str =
  `{"closed":[{"row":2,"column":1,"name":"Outhole"}],"always_closed":null}`

pub fn positions_at(reply: Reply, path: Str) -> List<Position> {
  json.decode<List<Position>>(reply.json_at(path))
}

// The diagnosis has this verdict, and lists just these suspects, in order and by name.
pub fn expect_verdict(diagnosis: Reply, verdict: Str, suspects: [Suspect]) {
  listed = suspects.map(suspect => match suspect {
    :healthy => "\{\"kind\":\"healthy\"}"
    :shorted(diode) => "\{\"kind\":\"shorted\",{switch_fields(diode)}}"
    :reversed(diode) => "\{\"kind\":\"reversed\",{switch_fields(diode)}}"
  })

  expect diagnosis.text_at("verdict") == verdict
  expect diagnosis.json_at("suspects") == "[{listed.join(",")}]"
}

// The request got 400, with just this code and these words.
pub fn expect_bad_request(reply: Reply, code: Str, words: Str) {
  expect reply.status() == 400 and reply.text_at("code") == code
  expect reply.text_at("error") == words
}
