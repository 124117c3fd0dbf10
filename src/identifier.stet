// Asks one identification service about one picture.
import json { Json }
import web
import ./inquiry { Candidate, Reply }

// `at_once` is how many pictures it may be sent at a time.
pub data Identifier { name: Text, at_once: Size, api: web.Client }

// An outage is trouble that any other picture would meet too.
pub data Trouble { reason: Text, is_outage: Bool = false, was_sent: Bool = true }

data Body { candidates: List<Candidate> }

Body is Json

// How long one try may take.
pub fn Identifier.timeout(self) -> Duration { @api.timeout else panic("the setup gives it one") }

pub fn Identifier.ask(self, jpeg: [u8]) -> Reply {
  // The call changes nothing at the service, so the client may try it again.
  request = web.Request { method: "POST", body: :bytes("image/jpeg", jpeg), effect: :reads }
  result = @api.send("/", request)
  :response(response) = result else fail Trouble {
    reason: result.describe(),
    is_outage: true,
    was_sent: result is not (:not_sent(_) | :invalid(_)),
  }

  if response.status is 413 | 422 { return :declined }
  if not response.ok() {
    is_outage = response.status is 401..=404 | 429 | 502..=504
    fail Trouble { reason: "it answered with status {response.status}", is_outage }
  }

  body = json.decode<Body>(response.body) catch e {
    fail Trouble { reason: "its reply can't be read: {e}" }
  }

  :candidates(body.candidates)
}
