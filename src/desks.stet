// Each identifier has a desk with its own queue, so a slow one doesn't keep pictures from the
// others.
import tasks { Notify }
import ./census { Record }
import ./identifier { Identifier, Trouble }
import ./inquiry { Call }
import ./photo { Photo }

// After this many outages in a row, an identifier is left alone for the rest of the run. Otherwise
// one that hangs would use up the evening, and no sighting would get to its second angle.
const max_outages = 5

// Pictures that failed in an earlier run may well be the trouble themselves. So their outages are
// counted apart from the others', and each kind is given up on by itself.
type Outages { of_new: Size = 0, of_failed: Size = 0 }

fn Outages.rule_out(self, failed_runs: Size) -> Bool {
  (if failed_runs == 0 { @of_new } else { @of_failed }) >= max_outages
}

fn Outages.add(edit self, failed_runs: Size) {
  // A picture that fails again never stops those that haven't failed from being sent.
  claim failed_runs == 0 or @of_new == old @of_new

  if failed_runs == 0 { @of_new += 1 } else { @of_failed += 1 }
}

// A reply that was already on its way doesn't bring back an identifier that has been given up on.
fn Outages.note_reply(edit self) {
  claim every failed_runs: Size { @rule_out(failed_runs) == (old self).rule_out(failed_runs) }
  claim (@rule_out(0) or @of_new == 0) and (@rule_out(1) or @of_failed == 0)

  if @of_new < max_outages { @of_new = 0 }
  if @of_failed < max_outages { @of_failed = 0 }
}

type Waiter { call: Call, failed_runs: Size, bell: Notify }

// Those that have failed least go first, and among them the best pictures, in the walk's order.
fn goes_before(a: Waiter, b: Waiter) -> Bool {
  (a.failed_runs, a.call.angle, a.call.photo.taken)
    < (b.failed_runs, b.call.angle, b.call.photo.taken)
}

// The sets hold pictures' digests.
type Desk {
  at_once: Size,
  expected: Set<Text> = Set(),  // Nothing is sent until these have joined the queue.
  joined: Set<Text> = Set(),
  queue: Heap<Waiter> = Heap(),
  serving: Set<Text> = Set(),
  outages: Outages = Outages {},
  last_trouble: Text? = none,
  failed_again: List<Photo> = [],
}

// While other angles may still come, failed pictures leave a place free for them, since they may
// well hang until bedtime.
fn Desk.call_next(edit self, may_angles_come: Bool) {
  while @expected.is_empty() and @queue.peek() is some(first) {
    leaves_a_place = first.failed_runs > 0 and may_angles_come and @at_once > 1
    if @serving.size >= (if leaves_a_place { @at_once - 1 } else { @at_once }) { break }

    @serving.add(first.call.photo.digest)
    first.bell.wake_all()
    @queue.pop(goes_before)
  }
}

// `open_sightings` counts those that may yet go on to another angle.
pub type DeskList { desks: List<Desk>, open_sightings: Size = 0 }

pub shared port Desks = DeskList {
  await_call,
  open_sighting,
  close_sighting,
  join,
  is_serving,
  leave,
  is_given_up,
  note_reply,
  note_trouble,
  note_failed_again,
  troubles,
}

pub fn DeskList.new(identifiers: [Identifier]) -> DeskList {
  DeskList { desks: identifiers.map(service => Desk { at_once: service.at_once }) }
}

// The desk stays shut until this call has joined its queue or left.
fn DeskList.await_call(edit self, call: Call) { @desks[call.desk].expected.add(call.photo.digest) }

fn DeskList.open_sighting(edit self) { @open_sightings += 1 }

fn DeskList.close_sighting(edit self) {
  @open_sightings -= 1
  for edit desk in @desks { desk.call_next(@open_sightings > 0) }
}

// Returns what to wait on, or none if the picture has already had its turn in this run.
fn DeskList.join(edit self, call: Call, failed_runs: Size) -> Notify? {
  edit desk = @desks[call.desk]
  if not desk.joined.add(call.photo.digest) { return none }

  bell = Notify.new()
  desk.queue.push(Waiter { call, failed_runs, bell }, goes_before)
  desk.expected.swap_remove(call.photo.digest)
  desk.call_next(@open_sightings > 0)
  bell
}

fn DeskList.is_serving(self, call: Call) -> Bool {
  @desks[call.desk].serving.has(call.photo.digest)
}

// The call has had its turn, or doesn't need one.
fn DeskList.leave(edit self, call: Call) {
  edit desk = @desks[call.desk]
  desk.expected.swap_remove(call.photo.digest)
  desk.serving.swap_remove(call.photo.digest)
  desk.call_next(@open_sightings > 0)
}

fn DeskList.is_given_up(self, desk: Int, failed_runs: Size) -> Bool {
  @desks[desk].outages.rule_out(failed_runs)
}

fn DeskList.note_reply(edit self, desk: Int) { @desks[desk].outages.note_reply() }

fn DeskList.note_trouble(edit self, desk: Int, failed_runs: Size, take trouble: Trouble) {
  if trouble.is_outage { @desks[desk].outages.add(failed_runs) }
  @desks[desk].last_trouble = trouble.reason
}

fn DeskList.note_failed_again(edit self, call: Call) {
  @desks[call.desk].failed_again.push(call.photo)
}

// ## What to tell the user about an identifier

fn DeskList.troubles(self, desk: Int, records: [Record]) -> List<Text> {
  var lines = List<Text>()
  if @desks[desk].last_trouble is some(reason) { lines.push(reason) }
  if failed_again_warning(@desks[desk].failed_again) is some(line) { lines.push(line) }
  if named_nothing_warning(desk, records) is some(line) { lines.push(line) }
  lines
}

const max_pictures_named = 5

fn failed_again_warning(photos: [Photo]) -> Text? {
  if photos.is_empty() { return none }

  names = photos.sorted_by(photo => photo.taken).map(photo => photo.name)
  unnamed = names.size - max_pictures_named
  rest = if unnamed > 0 { " and {unnamed} more" } else { "" }
  "failed again on {names.first_items(max_pictures_named).join(", ")}{rest}"
}

// With fewer than this, it may be the pictures that are at fault.
const min_blank_replies = 5

// Returns a warning if the identifier has no candidate in any reply that the records use.
fn named_nothing_warning(desk: Int, records: [Record]) -> Text? {
  var blanks = 0
  for record in records {
    for round in record.inquiry.rounds {
      match round.replies[desk] {
        some(:declined | :candidates([])) => blanks += 1
        some(:candidates(_)) => return none
        none => {}
      }
    }
  }

  if blanks < min_blank_replies { return none }

  advice = "Once it's put right, it needs a new name in settings.json to be asked again"
  "named nothing in {blanks} pictures. {advice}"
}
