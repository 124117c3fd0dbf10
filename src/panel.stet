// Shows every sighting to all the identifiers, many at a time.
import semaphore { Semaphore }
import tasks
import ./album
import ./answers { Answers }
import ./bedtime { Bedtime }
import ./census { Record }
import ./identifier { Identifier, Trouble }
import ./inquiry { Inquiry, Reply, Round }
import ./photo { Photo }
import ./results { Results }
import ./setup { Setup }
import ./sighting { Sighting }
import ./verdict

// After this many outages in a row, an identifier is left alone for the rest of the run. Otherwise
// one that hangs would use up the evening, and no sighting would get to its second angle.
const max_outages = 5

// Each identifier has its own queue, so a slow one doesn't keep pictures from the others.
type Desk { queue: Semaphore, last_trouble: Text? = none, outages: Int = 0 }

type DeskList { desks: List<Desk> }

shared port Desks = DeskList { handle, note_reply, note_trouble, last_trouble, is_given_up }

fn DeskList.handle(edit self, desk: Int, request: semaphore.Request) -> semaphore.Response {
  @desks[desk].queue.handle(request)
}

// A reply that was already on its way doesn't bring back an identifier that has been given up on.
fn DeskList.note_reply(edit self, desk: Int) {
  claim @is_given_up(desk) == (old self).is_given_up(desk)
  claim @is_given_up(desk) or @desks[desk].outages == 0

  if not @is_given_up(desk) { @desks[desk].outages = 0 }
}

fn DeskList.note_trouble(edit self, desk: Int, take trouble: Trouble) {
  if trouble.is_outage { @desks[desk].outages += 1 }
  @desks[desk].last_trouble = trouble.reason
}

fn DeskList.last_trouble(self, desk: Int) -> Text? { @desks[desk].last_trouble }

fn DeskList.is_given_up(self, desk: Int) -> Bool { @desks[desk].outages >= max_outages }

// After `bedtime`, only saved replies are used.
pub data Panel {
  walk: Path,
  setup: read Setup,
  results: read Results,
  answers: read Answers,
  bedtime: Bedtime,
}

// `records` follows the order of the sightings. `troubles` has a line for each identifier that
// had any.
pub data Findings { records: List<Record>, troubles: List<Text> }

// All the sightings join the queues at once, so each one's best picture goes before any other
// angle.
pub fn Panel.survey(self, sightings: [Sighting]) -> Findings {
  // There's one record for each sighting.
  claim if succeeds { result.records.map(record => record.sighting) == sightings }
  claim if succeeds {
    every record in result.records { record.is_sound(@answers, @setup) }
  }

  claim if succeeds {
    every record in result.records {
      every round in record.inquiry.rounds { @is_what_they_said(round) }
    }
  }

  claim if succeeds {
    every record in result.records { record.respects_the_season(@answers, @setup.checklist) }
  }

  identifiers = @setup.identifiers
  desks = identifiers.map(service => Desk { queue: Semaphore.new(service.at_once) })
  with Desks = DeskList { desks } {
    records = tasks.map(sightings, seen => @examine(seen))

    var troubles = List<Text>()
    for desk, service in identifiers {
      if Desks.last_trouble(desk) is some(reason) { troubles.push("{service.name}: {reason}") }
    }

    Findings { records, troubles }
  }
}

fn Panel.examine(self, seen: Sighting) -> Record {
  claim if succeeds {
    result.sighting == seen and result.is_sound(@answers, @setup)
  }

  claim if succeeds {
    every round in result.inquiry.rounds { @is_what_they_said(round) }
  }

  claim if succeeds { result.respects_the_season(@answers, @setup.checklist) }

  // The identifiers are asked unless an expert has named it.
  claim if succeeds {
    if result.ruling?.name is none {
      any Panel.inquire(_, about) returned inquiry {
        about == seen and identical(inquiry, result.inquiry)
      }
    } else {
      result.inquiry.rounds.is_empty()
    }
  }

  ruling = @answers.ruling_on(seen, @setup.checklist)
  inquiry = if ruling?.name is none { @inquire(seen) } else { Inquiry {} }
  threshold = @setup.settings.support_percent
  Record {
    sighting: seen,
    place: @setup.route.place_of(seen),
    inquiry,
    ruling,
    verdict: verdict.decide(inquiry, ruling, seen.date(), @setup.checklist, threshold),
  }
}

fn Panel.inquire(self, seen: Sighting) -> Inquiry {
  // The sighting's own pictures are tried, in order and up to the limit.
  claim if succeeds {
    result.rounds.size <= @setup.settings.max_pictures
      and result.rounds.map(round => round.photo).is_prefix_of(seen.angles())
  }

  // It stops short only when another angle is no use, and goes on only while one is.
  claim if succeeds and result.rounds.size < min(@setup.settings.max_pictures, seen.photos.size) {
    not result.is_open(@setup.checklist, @setup.settings.support_percent)
  }

  claim if succeeds {
    every tried in 0..result.rounds.size {
      Inquiry { rounds: result.rounds[..tried] }.is_open(
        @setup.checklist, @setup.settings.support_percent,
      )
    }
  }

  claim if succeeds {
    every round in result.rounds { @is_what_they_said(round) }
  }

  var inquiry = Inquiry {}
  angles = seen.angles()
  for at, photo in angles.first_items(@setup.settings.max_pictures) {
    invariant inquiry.rounds.map(round => round.photo) == angles[..at]
    invariant every tried in 0..at {
      Inquiry { rounds: inquiry.rounds[..tried] }.is_open(
        @setup.checklist, @setup.settings.support_percent,
      )
    }

    if not inquiry.needs_another_angle(@setup.checklist, @setup.settings.support_percent) { break }

    replies = tasks.map_index(@setup.identifiers.size, desk => @consult(desk, photo))
    inquiry.rounds.push(Round { photo, replies })
  }

  inquiry
}

// The round has a place for each identifier, with that one's own reply about the round's picture.
spec fn Panel.is_what_they_said(self, round: Round) -> Bool {
  round.replies.size == @setup.identifiers.size
    and every desk, reply in round.replies { Panel.consult(_, desk, round.photo) returned reply }
}

fn Panel.consult(self, desk: Int, photo: Photo) -> Reply? {
  // An identifier isn't asked for a reply that's already saved, and is sent that very picture.
  claim before Identifier.ask(asked, jpeg) {
    asked.name == @setup.identifiers[desk].name
      and Results.saved_reply(_, photo, asked.name) returned none
      and album.reread(_, photo) returned jpeg
  }

  // A reply is saved only as that of the identifier that gave it, about the picture that it saw.
  claim before Results.save_reply(_, about, by, reply) {
    about == photo
      and any Identifier.ask(asked, _) returned given {
        asked.name == by and identical(given, reply)
      }
  }

  // Every reply is saved, and a saved one is always used.
  claim if succeeds {
    if result is some(reply) {
      is_on_file(photo, @setup.identifiers[desk].name, reply)
    } else {
      Results.saved_reply returned none and not Identifier.ask returned _
    }
  }

  name = @setup.identifiers[desk].name
  if @results.saved_reply(photo, name) is some(saved) { return saved }

  reply = try @ask(desk, photo)
  @results.save_reply(photo, name, reply)
  reply
}

// The reply was found under this picture and identifier, or has been saved under them.
spec fn is_on_file(photo: Photo, identifier: Str, reply: Reply) -> Bool {
  Results.saved_reply(_, photo, identifier) returned some(reply)
    or Results.save_reply(_, photo, identifier, reply) returned _
}

// The wait for a turn has no deadline, since a semaphore reorders callers that have one. At bedtime
// the calls in progress are cut off, and those in the queue then leave it at once.
fn Panel.ask(self, desk: Int, photo: Photo) -> Reply? {
  semaphore.with_permit_from(
    request => Desks.handle(desk, request),
    () => {
      time_left = @bedtime.time_left()
      if time_left <= 0s or Desks.is_given_up(desk) { return none }

      tasks.limit_waits(time_left, () => @send(desk, photo))
    },
  )
}

// The picture is read only when its turn comes, so few are in memory at once.
fn Panel.send(self, desk: Int, photo: Photo) -> Reply? {
  jpeg = album.reread(@walk, photo) catch e {
    return note_trouble(desk, Trouble { reason: "wasn't sent {e}" })
  }

  reply = @setup.identifiers[desk].ask(jpeg) catch trouble { return note_trouble(desk, trouble) }
  Desks.note_reply(desk)
  reply
}

fn note_trouble(desk: Int, trouble: Trouble) -> Reply? {
  // Being cut off at bedtime isn't the identifier's fault.
  if not tasks.is_canceled() { Desks.note_trouble(desk, trouble) }
  none
}
