// Shows every sighting to all the identifiers, many at a time.
import semaphore { Semaphore }
import tasks
import ./album
import ./identifier { Identifier, Trouble }
import ./inquiry { Inquiry, Reply, Round }
import ./photo { Photo }
import ./results { Results }
import ./setup { Setup }
import ./sighting { Sighting }

// Each identifier has its own queue, so a slow one doesn't keep pictures from the others.
type Desk { queue: Semaphore, last_trouble: Text? = none }

type DeskList { desks: List<Desk> }

shared port Desks = DeskList { handle, note_trouble, last_trouble }

fn DeskList.handle(edit self, desk: Int, request: semaphore.Request) -> semaphore.Response {
  @desks[desk].queue.handle(request)
}

fn DeskList.note_trouble(edit self, desk: Int, take trouble: Trouble) {
  @desks[desk].last_trouble = trouble.reason
}

fn DeskList.last_trouble(self, desk: Int) -> Text? { @desks[desk].last_trouble }

pub data Panel { walk: Path, setup: read Setup, results: read Results }

// `inquiries` follows the order of the sightings. `troubles` has a line for each identifier that
// had any.
pub data Findings { inquiries: List<Inquiry>, troubles: List<Text> }

// All the sightings join the queues at once, so each one's best picture goes before any other
// angle.
pub fn Panel.survey(self, sightings: [Sighting]) -> Findings {
  identifiers = @setup.identifiers
  desks = identifiers.map(service => Desk { queue: Semaphore.new(service.at_once) })
  with Desks = DeskList { desks } {
    inquiries = tasks.map(sightings, seen => @inquire(seen))

    var troubles = List<Text>()
    for desk, service in identifiers {
      if Desks.last_trouble(desk) is some(reason) { troubles.push("{service.name}: {reason}") }
    }

    Findings { inquiries, troubles }
  }
}

fn Panel.inquire(self, seen: Sighting) -> Inquiry {
  var inquiry = Inquiry {}
  for photo in seen.angles().first_items(@setup.settings.max_pictures) {
    if not inquiry.needs_another_angle(@setup.checklist, @setup.settings.support_percent) { break }

    replies = tasks.map_index(@setup.identifiers.size, desk => @consult(desk, photo))
    inquiry.rounds.push(Round { photo, replies })
  }

  inquiry
}

fn Panel.consult(self, desk: Int, photo: Photo) -> Reply? {
  // An identifier isn't asked for a reply that's already saved.
  claim before Panel.ask(_, _, _) { Results.saved_reply returned none }

  name = @setup.identifiers[desk].name
  if @results.saved_reply(photo, name) is some(saved) { return saved }

  reply = try @ask(desk, photo)
  @results.save_reply(photo, name, reply)
  reply
}

// The picture is read only when its turn comes, so few are in memory at once.
fn Panel.ask(self, desk: Int, photo: Photo) -> Reply? {
  semaphore.with_permit_from(
    request => Desks.handle(desk, request),
    () => {
      jpeg = album.reread(@walk, photo) catch e { fail Trouble { reason: "wasn't sent {e}" } }
      @setup.identifiers[desk].ask(jpeg)
    },
  ) catch Trouble(trouble) {
    Desks.note_trouble(desk, trouble)
    none
  }
}
