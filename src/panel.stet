// Shows every sighting to all the identifiers, many at a time.
import tasks
import ./album
import ./answers { Answers }
import ./bedtime { Bedtime }
import ./census { Record }
import ./desks { DeskList, Desks }
import ./identifier { Identifier, Trouble }
import ./inquiry { Call, Inquiry, Reply, Round }
import ./photo { Photo }
import ./results { Results }
import ./setup { Setup }
import ./sighting { Sighting }
import ./verdict

// After `bedtime`, only saved replies are used.
pub data Panel {
  walk: Path,
  setup: read Setup,
  results: read Results,
  answers: read Answers,
  bedtime: Bedtime,
}

// `records` follows the order of the sightings. `troubles` has lines for each identifier that
// had any.
pub data Findings { records: List<Record>, troubles: List<Text> }

pub fn Findings.sightings_lacking_replies(self) -> Int {
  @records.count(record => record.inquiry.missing_replies() > 0)
}

// The record keeps every rule about names, and has the identifiers' own replies.
pub spec fn Panel.stands_behind(self, record: Record) -> Bool {
  record.is_sound(@answers, @setup)
    and record.respects_the_season(@answers, @setup.checklist)
    and record.is_struck_out_only_if_answered(@answers)
    and every round in record.inquiry.rounds { @is_what_they_said(round) }
}

// The saved replies are looked through first, to find every call that's due. Those all join the
// queues before any is sent.
pub fn Panel.survey(self, sightings: [Sighting]) -> Findings {
  // There's one record for each sighting.
  claim if succeeds { result.records.map(record => record.sighting) == sightings }
  claim if succeeds {
    every record in result.records { @stands_behind(record) }
  }

  with Desks = DeskList.new(@setup.identifiers) {
    so_far = @recall(sightings)
    @announce(so_far)
    records = tasks.map(so_far, record => @follow_up(record))
    Findings { records, troubles: @troubles(records) }
  }
}

fn Panel.troubles(self, records: [Record]) -> List<Text> {
  var lines = List<Text>()
  for desk, service in @setup.identifiers {
    for trouble in Desks.troubles(desk, records) { lines.push("{service.name}: {trouble}") }
  }

  lines
}

// Returns the records as the saved replies leave them.
fn Panel.recall(self, sightings: [Sighting]) -> List<Record> {
  claim if succeeds { result.map(record => record.sighting) == sightings }
  claim if succeeds {
    every record in result { @stands_behind(record) }
  }

  without_asking = Panel { ..self, bedtime: Bedtime.after(0s) }
  tasks.map(sightings, seen => without_asking.examine(seen))
}

// Tells the desks what's coming.
fn Panel.announce(self, so_far: [Record]) {
  for record in so_far {
    for call in record.inquiry.calls_due() { Desks.await_call(call) }
    if @may_go_further(record) { Desks.open_sighting() }
  }
}

// Makes the calls that were due from the start, and then any that their replies lead to.
fn Panel.follow_up(self, so_far: Record) -> Record {
  claim if succeeds { result.sighting == so_far.sighting }

  // A record is made afresh unless it had every reply already.
  claim if succeeds {
    @stands_behind(result) or (identical(result, so_far) and so_far.inquiry.missing_replies() == 0)
  }

  calls = so_far.inquiry.calls_due()
  if calls.is_empty() { return so_far }

  tasks.each_index(calls.size, at => {
    _ = @consult(calls[at])
    Desks.leave(calls[at])  // in case it never joined the queue
  })

  record = @examine(so_far.sighting)
  if @may_go_further(so_far) { Desks.close_sighting() }
  record
}

// Whether the sighting has a call that's due, and another angle after that one.
fn Panel.may_go_further(self, so_far: Record) -> Bool {
  so_far.inquiry.calls_due().first() is some(call)
    and call.angle + 1 < min(@setup.settings.max_pictures, so_far.sighting.photos.size)
}

fn Panel.examine(self, seen: Sighting) -> Record {
  claim if succeeds { result.sighting == seen and @stands_behind(result) }

  // The identifiers are asked unless an answer has named it.
  claim if succeeds {
    if result.ruling?.name() is none {
      any Panel.inquire(_, about) returned inquiry {
        about == seen and identical(inquiry, result.inquiry)
      }
    } else {
      result.inquiry.rounds.is_empty()
    }
  }

  ruling = @answers.ruling_on(seen, @setup.checklist)
  inquiry = if ruling?.name() is none { @inquire(seen) } else { Inquiry {} }
  threshold = @setup.settings.support_percent
  Record {
    sighting: seen,
    place: @setup.route.place_of(seen),
    inquiry,
    ruling,
    verdict: verdict.decide(inquiry, ruling, seen.date(), @setup.checklist, threshold),
  }
}

fn Panel.inquire(self, seen: Sighting) -> Inquiry {
  // The sighting's own pictures are tried, in order and up to the limit.
  claim if succeeds {
    result.rounds.size <= @setup.settings.max_pictures
      and result.rounds.map(round => round.photo).is_prefix_of(seen.angles())
  }

  // It stops short only when another angle is no use, and goes on only while one is.
  claim if succeeds and result.rounds.size < min(@setup.settings.max_pictures, seen.photos.size) {
    not result.is_open(@setup.checklist, @setup.settings.support_percent)
  }

  claim if succeeds {
    every tried in 0..result.rounds.size {
      Inquiry { rounds: result.rounds[..tried] }.is_open(
        @setup.checklist, @setup.settings.support_percent,
      )
    }
  }

  claim if succeeds {
    every round in result.rounds { @is_what_they_said(round) }
  }

  var inquiry = Inquiry {}
  angles = seen.angles()
  for at, photo in angles.first_items(@setup.settings.max_pictures) {
    invariant inquiry.rounds.map(round => round.photo) == angles[..at]
    invariant every tried in 0..at {
      Inquiry { rounds: inquiry.rounds[..tried] }.is_open(
        @setup.checklist, @setup.settings.support_percent,
      )
    }

    if not inquiry.needs_another_angle(@setup.checklist, @setup.settings.support_percent) { break }

    desks = @setup.identifiers.size
    replies = tasks.map_index(desks, desk => @consult(Call { desk, photo, angle: at }))
    failed_runs = List.filled_by(desks, desk => {
      if replies[desk] is none {
        @results.failed_runs(photo, @setup.identifiers[desk].name)
      } else {
        0
      }
    })

    inquiry.rounds.push(Round { photo, replies, failed_runs })
  }

  inquiry
}

// The round has a place for each identifier, with that one's own reply about the round's picture.
spec fn Panel.is_what_they_said(self, round: Round) -> Bool {
  round.replies.size == @setup.identifiers.size and every desk, reply in round.replies {
    any Panel.consult(_, call) returned given {
      call.desk == desk and call.photo == round.photo and identical(given, reply)
    }
  }
}

fn Panel.consult(self, call: Call) -> Reply? {
  // An identifier isn't asked for a reply that's already saved, and is sent that very picture.
  claim before Identifier.ask(asked, jpeg) {
    asked.name == @setup.identifiers[call.desk].name
      and Results.saved_reply(_, call.photo, asked.name) returned none
      and album.reread(_, call.photo) returned jpeg
  }

  // A reply is saved only as that of the identifier that gave it, about the picture that it saw.
  claim before Results.save_reply(_, about, by, reply) {
    about == call.photo
      and any Identifier.ask(asked, _) returned given {
        asked.name == by and identical(given, reply)
      }
  }

  // Every reply is saved, and a saved one is always used.
  claim if succeeds {
    if result is some(reply) {
      is_on_file(call.photo, @setup.identifiers[call.desk].name, reply)
    } else {
      Results.saved_reply returned none and not Identifier.ask returned _
    }
  }

  // A failure is saved only for a picture that this identifier was sent and gave no reply about,
  // and it adds one to the earlier runs.
  claim before Results.save_failed_runs(_, about, by, runs) {
    about == call.photo
      and (any Identifier.ask(asked, _) failed trouble { asked.name == by and trouble.was_sent })
      and any Results.failed_runs(_, read_about, read_by) returned earlier {
        read_about == about and read_by == by and runs == earlier + 1
      }
  }

  name = @setup.identifiers[call.desk].name
  if @results.saved_reply(call.photo, name) is some(saved) { return saved }
  if @bedtime.time_left() <= 0s { return none }

  failed_runs = @results.failed_runs(call.photo, name)
  match @ask(call, failed_runs) {
    :replied(reply) => {
      @results.save_reply(call.photo, name, reply)
      reply
    }
    :failed => {
      @results.save_failed_runs(call.photo, name, failed_runs + 1)
      if failed_runs > 0 { Desks.note_failed_again(call) }
      none
    }
    :untried => none
  }
}

// The reply was found under this picture and identifier, or has been saved under them.
spec fn is_on_file(photo: Photo, identifier: Str, reply: Reply) -> Bool {
  Results.saved_reply(_, photo, identifier) returned some(reply)
    or Results.save_reply(_, photo, identifier, reply) returned _
}

// A picture is untried if it never went, or was cut off at bedtime.
type Outcome = replied(Reply) | failed | untried

// At bedtime the calls in progress are cut off, and those in the queue then leave it at once.
fn Panel.ask(self, call: Call, failed_runs: Size) -> Outcome {
  bell = Desks.join(call, failed_runs) else return :untried
  has_turn = bell.wait_until(() => Desks.is_serving(call))
  time_left = @bedtime.time_left()
  outcome = if has_turn and time_left > 0s and not Desks.is_given_up(call.desk, failed_runs) {
    tasks.limit_waits(time_left, () => @send(call, failed_runs))
  } else {
    Outcome.untried
  }

  Desks.leave(call)
  outcome
}

// The picture is read only when its turn comes, so few are in memory at once.
fn Panel.send(self, call: Call, failed_runs: Size) -> Outcome {
  jpeg = album.reread(@walk, call.photo) catch e {
    if not tasks.is_canceled() {
      Desks.note_trouble(call.desk, failed_runs, Trouble {
        reason: "wasn't sent {e}",
        was_sent: false,
      })
    }

    return :untried
  }

  service = @setup.identifiers[call.desk]
  times_out = Clock.monotonic() + service.timeout()
  reply = service.ask(jpeg) catch trouble {
    // Being cut off at bedtime is nobody's fault. But a picture that has had its full time has
    // failed by then, and if it didn't count, it would come first again in every run.
    if tasks.is_canceled() and Clock.monotonic() < times_out { return :untried }

    Desks.note_trouble(call.desk, failed_runs, trouble)
    return if trouble.was_sent { :failed } else { :untried }
  }

  Desks.note_reply(call.desk)
  :replied(reply)
}
