// butterflies count WALK
//
// Names and counts the butterflies in a folder of photographs.
import cli
import client
import io
import system
import web { Http }
import ./album
import ./census { Record }
import ./inquiry { Inquiry }
import ./options { Options }
import ./panel { Panel }
import ./questions
import ./report
import ./results { Results }
import ./setup { Setup }
import ./sighting { Sighting }
import ./verdict

const finished = 0
const unfinished = 1  // There are counts, but something is missing from them.
const failed = 2

fn warn(message: Str) {
  io.print_error("butterflies: {system.unquoted_line(message)}")
}

fn record_of(seen: Sighting, inquiry: Inquiry, given: Setup) -> Record {
  threshold = given.settings.support_percent
  Record {
    sighting: seen,
    place: given.route.place_of(seen),
    inquiry,
    ruling: none,
    verdict: verdict.decide(inquiry, none, seen.date(), given.checklist, threshold),
  }
}

fn publish(records: [Record], folder: Path, given: Setup, saved: Results) {
  stretches = given.route.stretches()
  lines = census.tally(records, stretches)
  saved.save_report("counts.csv", report.counts_csv(lines, given.checklist))
  saved.save_report("sightings.csv", report.sightings_csv(records, given.checklist))
  io.write_stdout(report.counts_table(lines, stretches, given.checklist))

  asked = census.questions(records, given.settings.max_questions)
  questions.save(asked, folder, given, saved)
  hard = records.count(record => record.is_hard())
  if hard > 0 {
    io.write_stdout("""

      Questions for experts: {asked.size} of {hard.with_noun("hard sighting", "hard sightings")}, in {saved.folder}/questions.html

      """)
  }
}

fn count(folder: Path, setup_folder: Path, bedtime: Moment) -> u8 {
  given = setup.load(setup_folder, folder)
  found = album.read(folder)
  for file in found.left_out { warn("left out {file}") }

  sightings = sighting.group(found.photos, Duration.from_seconds(given.settings.max_pause_seconds))
  saved = results.open(folder)
  findings = Panel { walk: folder, setup: given, results: saved, bedtime }.survey(sightings)
  for trouble in findings.troubles { warn(trouble) }

  records =
    List.filled_by(sightings.size, i => record_of(sightings[i], findings.inquiries[i], given))
  publish(records, folder, given, saved)

  waiting = records.count(record => record.inquiry.missing_replies() > 0)
  if waiting > 0 {
    warn("replies are missing for {waiting.with_noun("sighting", "sightings")}, so run count again")
  }

  if found.left_out.is_empty() and waiting == 0 { finished } else { unfinished }
}

fn main() -> u8 {
  chosen = cli.read<Options>("butterflies") catch e { return cli.report(e) }
  :count(walk, counting) = chosen.command

  // Each identifier's trouble is reported once at the end, and not at every call.
  with Http = client.new_pool(quiet: true) {
    count(walk.path(), chosen.setup_folder(), Clock.now() + counting.within) catch e {
      warn("{e}")
      failed
    }
  }
}
