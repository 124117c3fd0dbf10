// The results folder inside a walk's folder, which is the only place where the program writes.
import io
import json { Json }
import ./answer_file { AnswerFile }
import ./answers { Answer, Answers }
import ./corrections { Correction, Corrections }
import ./inquiry { Reply }
import ./mistake { Mistake }
import ./photo { Photo }

pub const folder_name = "results"

// While this exists, no other run can work on the same walk.
pub type Results { pub readonly folder: Path, _lock: io.Lock }

pub fn open(walk: Path) -> Results {
  folder: Path = "{walk}/{folder_name}"
  io.make_folders("{folder}/replies")
  io.make_folders("{folder}/failures")
  lock = io.lock("{folder}/", wait: 5s) catch io.Error { reason: :busy, .. } {
    fail Mistake { message: "another run is still working on this walk" }
  }

  Results { folder, _lock: lock }
}

// Returns none if the file is missing. `advice` says what to do if it's damaged.
fn read_saved<T: Json + Owned>(file: Path, advice: Str? = none) -> T? {
  saved = io.read(file) catch io.Error { reason: :missing, .. } { return none }
  json.decode<T>(saved) catch e {
    remedy = if advice is some(words) { ", so {words}" } else { "" }
    fail Mistake { message: "{file} is damaged{remedy}: {e}" }
  }
}

// Each reply has a file of its own, so it's saved whole or not at all, as soon as it arrives.
fn Results.reply_file(self, photo: Photo, identifier: Str) -> Path {
  "{@folder}/replies/{identifier}-{photo.digest}.json"
}

pub fn Results.save_reply(self, photo: Photo, identifier: Str, reply: Reply) {
  io.save(@reply_file(photo, identifier), json.encode(reply))
}

pub fn Results.saved_reply(self, photo: Photo, identifier: Str) -> Reply? {
  read_saved<Reply>(@reply_file(photo, identifier), advice: "delete it to ask again")
}

// How many runs one picture has failed in at one identifier.
data Failures { runs: Size }

Failures is Json { is_saved = true }

fn Results.failures_file(self, photo: Photo, identifier: Str) -> Path {
  "{@folder}/failures/{identifier}-{photo.digest}.json"
}

pub fn Results.save_failed_runs(self, photo: Photo, identifier: Str, runs: Size) {
  io.save(@failures_file(photo, identifier), json.encode(Failures { runs }))
}

pub fn Results.failed_runs(self, photo: Photo, identifier: Str) -> Size {
  read_saved<Failures>(@failures_file(photo, identifier), advice: "delete it")?.runs else 0
}

fn Results.answers_file(self) -> Path { "{@folder}/answers.json" }

fn Results.read_answer_file(self) -> AnswerFile {
  read_saved<AnswerFile>(@answers_file()) else AnswerFile {}
}

pub fn Results.saved_answers(self) -> Answers { @read_answer_file().answers() }

pub fn Results.add_answer(self, answer: Answer) {
  // Every answer that was in the file is kept, and the new one is saved after them.
  claim before Results.save_answers(_, now) {
    last Results.read_answer_file returned was
      and now.all.last() is some(added)
      and now.all == was.all + [added]
      and added.answer() == answer
  }

  claim if succeeds { Results.save_answers returned _ }
  claim never uses files except [files.read, Results.save_answers]

  var answers = @read_answer_file()
  answers.all.push(answer_file.saved_form(answer))
  @save_answers(answers)
}

fn Results.save_answers(self, answers: AnswerFile) {
  io.save(@answers_file(), json.pretty(json.encode(answers)))
}

fn Results.corrections_file(self) -> Path { "{@folder}/corrections.json" }

pub fn Results.saved_corrections(self) -> Corrections {
  read_saved<Corrections>(@corrections_file()) else Corrections { all: [] }
}

pub fn Results.add_correction(self, take correction: Correction) {
  // Every correction that was in the file is kept, and the new one is saved after them.
  claim before Results.save_corrections(_, now) {
    last Results.saved_corrections returned was and now.all == was.all + [correction]
  }

  claim if succeeds { Results.save_corrections returned _ }
  claim never uses files except [files.read, Results.save_corrections]

  var corrections = @saved_corrections()
  corrections.all.push(correction)
  @save_corrections(corrections)
}

pub fn Results.undo_correction(self) {
  // Just the latest correction is removed.
  claim before Results.save_corrections(_, now) {
    last Results.saved_corrections returned was
      and was.all.last() is some(latest)
      and was.all == now.all + [latest]
  }

  claim if succeeds { Results.save_corrections returned _ }
  claim never uses files except [files.read, Results.save_corrections]

  var corrections = @saved_corrections()
  _ = corrections.all.pop() else fail Mistake { message: "there's nothing to undo" }
  @save_corrections(corrections)
}

fn Results.save_corrections(self, corrections: Corrections) {
  io.save(@corrections_file(), json.pretty(json.encode(corrections)))
}

// A report is made afresh by every run.
pub fn Results.save_report(self, name: Str, contents: Str) { io.save("{@folder}/{name}", contents) }

pub fn Results.save_report_with<E>(
  self,
  name: Str,
  fill: fn(fn([u8]) fails io.Error) fails E | io.Error,
) {
  io.save_with("{@folder}/{name}", fill: fill)
}
