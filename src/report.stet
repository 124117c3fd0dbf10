// Words the counts for people.
import csv
import time
import unicode
import ./census { Line, Record, Tally }
import ./checklist { Checklist }
import ./route { Place }
import ./taxon { Taxon }

// Such as "Small White (Pieris rapae)", "Pieris (genus)" or "Unidentified".
pub fn describe(taxon: Taxon, checklist: Checklist) -> Text {
  common_name = checklist.common_name(taxon)
  match taxon.rank() {
    :family | :genus => "{taxon.name()} ({taxon.rank().name})"
    :species if not common_name.is_empty() => "{common_name} ({taxon.name()})"
    :species | :unidentified => taxon.name()
  }
}

// A stretch is listed even if nothing was seen there, since that's a result too.
pub fn counts_table(tally: Tally, stretches: [Place], checklist: Checklist) -> Text {
  lines = tally.lines
  var rows = List<List<Text>>()
  for place in Set.of(stretches + lines.map(line => line.place)) {
    here = lines.filter(line => line.place == place)
    rows.push([place.label(), "{here.sum(line => line.count)}"])
    for line in here {
      rows.push(["  {describe(line.name, checklist)}", "{line.count}"])
    }
  }

  rows.push(["Total", "{lines.sum(line => line.count)}"])
  counts = unicode.format_table(rows, [:left, :right])
  if tally.not_butterflies == 0 { return counts }

  "{counts}\nNot butterflies: {tally.not_butterflies}\n"
}

pub fn counts_csv(lines: [Line], checklist: Checklist) -> Text {
  sheet(["stretch", "name", "common_name", "rank", "count"], lines.map(line => [
    line.place.label(),
    line.name.name(),
    checklist.common_name(line.name),
    "{line.name.rank().name}",
    "{line.count}",
  ]))
}

// This has a row for each sighting, so that any count can be traced to its photographs.
pub fn sightings_csv(records: [Record], checklist: Checklist) -> Text {
  header: List<Text> = [
    "date", "time", "stretch", "name", "common_name", "basis", "missing_replies", "photographs",
  ]
  sheet(header, records.map(record => [
    "{record.sighting.date()}",
    clock_time(record.sighting.start()),
    record.place.label(),
    record.verdict.name.name(),
    checklist.common_name(record.verdict.name),
    explain(record, checklist),
    "{record.inquiry.missing_replies()}",
    record.sighting.angles().map(photo => photo.name).join(" | "),
  ]))
}

// Says why a sighting has the name that it has.
pub fn explain(record: Record, checklist: Checklist) -> Text {
  match record.verdict.basis {
    :confirmed(expert) => "named by {expert}"
    :own_answer => "the walker's own answer"
    :agreed => "the identifiers agree"
    :out_of_season(species) => "{describe(species, checklist)} would be out of season"
    :unsettled => "no species has enough support"
    :waiting => "another angle has yet to be tried"
    :unheard => "too few identifiers have replied"
  }
}

pub fn clock_time(moment: Moment) -> Text {
  clock = time.time_of_day(moment)
  [clock.hour, clock.minute, clock.second].map(part => part.zero_pad(2)).join(":")
}

// The byte-order mark tells a spreadsheet that the file is UTF-8.
fn sheet(header: [Text], rows: [List<Text>]) -> Text {
  var writer = csv.Writer.for_people(',')
  writer.write_row(header)
  for row in rows { writer.write_row(row) }
  "\u{feff}{writer.take_text()}"
}
