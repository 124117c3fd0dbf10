// butterflies count WALK
//
// Names and counts the butterflies in a folder of photographs.
import cli
import io
import system
import ./album
import ./census { Record }
import ./inquiry { Inquiry }
import ./options { Options }
import ./report
import ./setup { Setup }
import ./sighting { Sighting }
import ./verdict

const finished = 0
const unfinished = 1  // There are counts, but something is missing from them.
const failed = 2

fn warn(message: Str) {
  io.print_error("butterflies: {system.unquoted_line(message)}")
}

fn record_of(seen: Sighting, given: Setup) -> Record {
  inquiry = Inquiry {}
  Record {
    sighting: seen,
    place: given.route.place_of(seen),
    inquiry,
    ruling: none,
    verdict: verdict.decide(
      inquiry,
      none,
      seen.date(),
      given.checklist,
      given.settings.support_percent,
    ),
  }
}

fn count(folder: Path, setup_folder: Path) -> u8 {
  given = setup.load(setup_folder, folder)
  found = album.read(folder)
  for file in found.left_out { warn("left out {file.name}: {file.reason}") }

  sightings = sighting.group(found.photos, Duration.from_seconds(given.settings.max_pause_seconds))
  records = sightings.map(seen => record_of(seen, given))
  stretches = given.route.stretches()
  io.write_stdout(report.counts_table(census.tally(records, stretches), stretches, given.checklist))
  if found.left_out.is_empty() { finished } else { unfinished }
}

fn main() -> u8 {
  chosen = cli.read<Options>("butterflies") catch e { return cli.report(e) }
  :count(walk) = chosen.command
  count(walk.path(), chosen.setup_folder()) catch e {
    warn("{e}")
    failed
  }
}
