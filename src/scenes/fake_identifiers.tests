// The identification services that the scenes talk to.
import json
import server/scenarios { FakeResponse, PeerRequest, Peers }

pub const identifier_names = ["alpha", "beta", "gamma"]

// A test's picture ends with its label and its sight, as in "#P1:Peacock". The sight spells out
// what the identifiers see: "Peacock" if they agree, or else "Peacock|Peacock|Small White".
//
// In place of a name, a number is a status to answer with, "slow" is a Peacock that takes a minute,
// "hang" takes a day, "nothing" has no candidates, and "torn" can't choose between two whites.
pub shared type Identifiers {
  pub asked: List<Text> = [],           // an entry such as "alpha P1" for each call
  pub times: List<Moment> = [],         // when each of those came
  pub faults: Map<Text, Text> = Map(),  // what such a call gets in place of its picture's sight
}

pub fn Identifiers.break_on(edit self, identifier: Str, label: Str, fault: Str) {
  @faults["{identifier} {label}"] = fault
}

pub fn Identifiers.mend(edit self) { @faults = Map() }

const torn_reply =
  `{"candidates": [{"name": "Pieris rapae", "score": 0.4}, {"name": "Pieris napi", "score": 0.5}]}`

pub Identifiers is Peers {
  fn respond(edit self, request: PeerRequest) -> FakeResponse {
    expect request.route == ["POST"] and request.header("content-type") == "image/jpeg"
    file = request.binary_body else panic("a JPEG isn't text")
    picture = file[..file.size - 2].cut_last('#').1?.utf8() else panic("the picture has a #")
    (label, sights) = picture.cut(':')
    @asked.push("{request.peer} {label}")
    @times.push(request.at)

    names = (sights else "").split('|').list()
    own = names[(identifier_names.find(request.peer) else panic("that's a peer")) % names.size]
    name: Text = @faults.get("{request.peer} {label}") else own
    if name.to_int() is some(status) { return FakeResponse { status, delay_ms: 1000 } }
    if name == "hang" { return FakeResponse { delay_ms: 86_400_000 } }
    if name == "nothing" {
      return FakeResponse { body: `{"candidates": []}`, delay_ms: 1000 }
    }

    if name == "torn" { return FakeResponse { body: torn_reply, delay_ms: 1000 } }

    (seen, delay_ms) = if name == "slow" { ("Peacock", 60_000) } else { (name, 1000) }
    body = `{"candidates": [{"name": NAME, "score": 0.9}]}`.replace("NAME", json.quote(seen))
    FakeResponse { body, delay_ms }
  }
}

with Peers = Identifiers {}

pub fn break_everywhere(label: Str, fault: Str) {
  for name in identifier_names { Peers.break_on(name, label, fault) }
}

// The labels, in the order in which they came.
pub fn pictures_seen_by(identifier: Str) -> Text {
  Peers.asked.filter_map(call => call.strip_prefix("{identifier} ")?.trim()).join(" ")
}
