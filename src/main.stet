// butterflies count WALK
// butterflies answer WALK PHOTO NAME [--by EXPERT]
// butterflies split WALK PHOTO
// butterflies join WALK PHOTO PHOTO
// butterflies undo WALK
//
// Names and counts the butterflies in a folder of photographs.
import cli
import client
import io
import system
import web { Http }
import ./album { Album }
import ./answers { Answers }
import ./bedtime { Bedtime }
import ./census { Record }
import ./corrections { Corrections }
import ./gallery
import ./identifier { Identifier }
import ./options { Options }
import ./panel { Findings, Panel }
import ./questions
import ./report
import ./results { Results }
import ./setup { Setup }
import ./sighting { Sighting }

// Every picture that's sent, and every reply or failure that's saved, is covered by
// `Panel.consult`'s claims.
claim never uses Identifier.ask except [Panel.consult]
claim never uses Results.save_reply except [Panel.consult]
claim never uses Results.save_failed_runs except [Panel.consult]
claim never uses Http except [Identifier.ask]

// A correction can't be removed in any way that `run`'s claims don't cover.
claim never uses Results.undo_correction except [run]

// Nothing is written or removed in any other way.
claim never uses files except [
  files.read,
  results.open,
  Results.save_reply,
  Results.save_failed_runs,
  Results.add_answer,
  Results.add_correction,
  Results.undo_correction,
  Results.save_report,
  Results.save_report_with,
]

const finished = 0
const unfinished = 1  // There are counts, but something is missing from them.
const failed = 2

fn warn(message: Str) {
  io.print_error("butterflies: {system.unquoted_line(message)}")
}

type Walk { folder: Path, setup: Setup, album: Album, results: Results }

fn Walk.open(folder: Path, setup_folder: Path) -> Walk {
  given = setup.load(setup_folder, folder)
  found = album.read(folder)
  Walk { folder, setup: given, album: found, results: results.open(folder) }
}

fn Walk.sightings(self, corrected: Corrections) -> List<Sighting> {
  claim @is_grouped_into(result, corrected)

  max_pause = Duration.from_seconds(@setup.settings.max_pause_seconds)
  corrected.applied_to(sighting.group(@album.photos, max_pause))
}

fn Walk.corrected_sightings(self) -> List<Sighting> { @sightings(@results.saved_corrections()) }

// Each photograph is in exactly one sighting, and only a correction overrules the pauses.
spec fn Walk.is_grouped_into(self, sightings: [Sighting], corrected: Corrections) -> Bool {
  photos = sighting.photos_in(sightings)
  max_pause = Duration.from_seconds(@setup.settings.max_pause_seconds)
  is_permutation(photos, @album.photos)
    and sighting.are_each_in_time_order(sightings)
    and corrections.are_splits_kept_in(sightings, corrected.all)
    and (any sighting.group(grouped, pause) returned by_pauses {
      identical(grouped, @album.photos[..])
        and pause == max_pause
        and any Corrections.applied_to(given, before) returned after {
          given == corrected
            and identical(before, by_pauses[..])
            and identical(after[..], sightings)
        }
    })
    and if corrected.all.is_empty() {
      photos.map(photo => photo.taken).is_sorted()
        and sighting.are_split_at_pauses(sightings, max_pause)
    }
}

// ## Counting

// Returns the exit code.
fn Walk.count(self, bedtime: Bedtime) -> u8 {
  claim before Walk.publish_counts(_, records) { @is_recorded_in(records) }
  claim before Walk.publish_counts(_, records) {
    any Panel.survey returned findings { identical(findings.records[..], records) }
  }

  claim before Walk.publish_questions(_, records) { Walk.publish_counts(_, records) returned _ }
  claim if succeeds { Walk.publish_questions returned _ }

  // No expert is asked about a sighting that has an angle to try, unless it's out of season.
  claim before questions.save(asked, _, _, _) {
    every record in asked {
      record.verdict.basis is :out_of_season(_) or not record.inquiry.has_untried_angle()
    }
  }

  // Nothing is printed until every report is saved, so a closed pipe can't leave an old one behind.
  claim before io.write_stdout(_) { Walk.publish_counts returned _ and questions.save returned _ }

  // The counts are called finished just if no picture was left out, and no reply is missing.
  claim if succeeds {
    any Walk.publish_counts(_, records) returned _ {
      has_every_picture = @album.left_out.is_empty()
        and any Walk.publish_questions returned page { page.left_out.is_empty() }
      is_complete = has_every_picture and every record in records {
        every round in record.inquiry.rounds {
          every reply in round.replies { reply is not none }
        }
      }

      result == if is_complete { 0 } else { 1 }
    }
  }

  (answered, corrected) = @read_with_warnings()
  findings = @survey(answered, corrected, bedtime)
  prove every record in findings.records {
    if record.verdict.basis == :unsettled { not record.inquiry.has_untried_angle() }
  }

  counts = @publish_counts(findings.records)
  page = @publish_questions(findings.records)
  @print(counts, page, findings.records)
  warn_of_gaps(page, findings)
  @exit_code(page, findings)
}

// Each photograph is in exactly one record, and each record is a whole sighting, soundly decided.
spec fn Walk.is_recorded_in(self, records: [Record]) -> Bool {
  sightings = records.map(record => record.sighting)
  (any Results.saved_corrections returned corrected { @is_grouped_into(sightings, corrected) })
    and any Results.saved_answers returned answered {
      every record in records {
        record.is_sound(answered, @setup)
          and record.respects_the_season(answered, @setup.checklist)
          and record.is_struck_out_only_if_answered(answered)
      }
    }
}

// Returns the saved answers and corrections, having warned of all that the count can't use.
fn Walk.read_with_warnings(self) -> (Answers, Corrections) {
  for file in @album.left_out { warn("left out {file}") }

  answered = @results.saved_answers()
  for warning in answered.warnings(@album.photos) { warn(warning) }

  corrected = @results.saved_corrections()
  for warning in corrected.warnings(@album.photos) { warn(warning) }

  (answered, corrected)
}

fn Walk.survey(self, answered: Answers, corrected: Corrections, bedtime: Bedtime) -> Findings {
  panel = Panel { walk: @folder, setup: @setup, results: @results, answers: answered, bedtime }
  panel.survey(@sightings(corrected))
}

// Returns the table to print.
fn Walk.publish_counts(self, records: [Record]) -> Text {
  // What's saved and printed is the tally of all the records.
  claim before report.counts_csv(lines, _) {
    any census.tally(all, _) returned tally { identical(all, records) and tally.lines == lines }
  }

  claim before report.counts_table(tally, _, _) { census.tally(records, _) returned tally }
  claim if succeeds {
    any report.counts_csv returned sheet { Results.save_report(_, "counts.csv", sheet) returned _ }
  }

  claim if succeeds {
    any gallery.page(shown, _) returned page {
      identical(shown, records) and Results.save_report(_, "sightings.html", page) returned _
    }
  }

  stretches = @setup.route.stretches()
  tally = census.tally(records, stretches)
  @results.save_report("counts.csv", report.counts_csv(tally.lines, @setup.checklist))
  @results.save_report("sightings.csv", report.sightings_csv(records, @setup.checklist))
  @results.save_report("sightings.html", gallery.page(records, @setup.checklist))
  report.counts_table(tally, stretches, @setup.checklist)
}

fn Walk.publish_questions(self, records: [Record]) -> questions.Page {
  claim before questions.save(asked, _, _, _) {
    census.questions(records, @setup.settings.max_questions) returned asked
  }

  asked = census.questions(records, @setup.settings.max_questions)
  questions.save(asked, @folder, @setup, @results)
}

fn Walk.print(self, counts: Str, page: questions.Page, records: [Record]) {
  io.write_stdout(counts)
  hard = records.count(record => record.is_hard())
  if hard > 0 {
    share = "{page.questions} of {hard.with_noun("hard sighting", "hard sightings")}"
    io.write_stdout("\nQuestions for experts: {share}, in {@results.folder}/questions.html\n")
  }
}

fn warn_of_gaps(page: questions.Page, findings: Findings) {
  for file in page.left_out { warn("the experts' page lacks {file}") }
  for trouble in findings.troubles { warn(trouble) }

  lacking = findings.sightings_lacking_replies()
  if lacking > 0 {
    warn("replies are missing for {lacking.with_noun("sighting", "sightings")}, so run count again")
  }
}

fn Walk.exit_code(self, page: questions.Page, findings: Findings) -> u8 {
  has_every_picture = @album.left_out.is_empty() and page.left_out.is_empty()
  if has_every_picture and findings.sightings_lacking_replies() == 0 {
    finished
  } else {
    unfinished
  }
}

// ## The commands

fn Walk.answer(self, photo: Str, reply: Str, expert: Str?) {
  answer = answers.parse(
    photo,
    reply,
    expert,
    @album.files,
    @setup.checklist,
    () => @corrected_sightings(),
  )
  @results.add_answer(answer)
}

fn Walk.split(self, photo: Str) {
  @results.add_correction(corrections.parse_split(photo, @album.files, @corrected_sightings()))
}

fn Walk.join(self, photo: Str, other: Str) {
  sightings = @corrected_sightings()
  answered = @results.saved_answers()
  join = corrections.parse_join(photo, other, @album.files, sightings, answered, @setup.checklist)
  @results.add_correction(join)
}

// Every command ends by counting the walk. Returns the exit code.
fn run(chosen: Options) -> u8 {
  // Only undo removes a saved correction. It removes one, and never touches the answers.
  claim if chosen.command is not :undo(_) { Results.undo_correction never called }
  claim Results.undo_correction.calls.size <= 1
  claim if chosen.command is not :answer(_, _, _, _) { Results.add_answer never called }

  // An expert's doubt is saved with the pictures of its own sighting, as the walk then has it.
  claim before Results.add_answer(_, answer) {
    answer.expert() is none
      or answer.name() is not none
      or any Walk.sightings returned sightings { answer.has_its_sighting_from(sightings) }
  }

  bedtime = Bedtime.after(chosen.command.time_for_asking())
  walk = Walk.open(chosen.command.walk_folder(), chosen.setup_folder())
  match chosen.command {
    :count(_, _) => {}
    :answer(_, photo, words, answering) => walk.answer(photo, words.join(" "), answering.expert)
    :split(_, photo) => walk.split(photo)
    :join(_, photo, other) => walk.join(photo, other)
    :undo(_) => walk.results.undo_correction()
  }

  walk.count(bedtime) catch e {
    // Without this, the user would try again, and take back another correction.
    if chosen.command is :undo(_) {
      warn("the latest correction was taken back, so run count next, and not undo")
    }

    fail e
  }
}

fn main() -> u8 {
  chosen = cli.read<Options>("butterflies") catch e { return cli.report(e) }

  // Each identifier's trouble is reported once at the end, and not at every call.
  with Http = client.new_pool(quiet: true) {
    run(chosen) catch e {
      warn("{e}")
      failed
    }
  }
}
