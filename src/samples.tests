// Sample data that several modules' tests share.
import time
import ./census { Record }
import ./checklist { Checklist }
import ./inquiry { Candidate, Inquiry, Reply, Round }
import ./photo { Photo }
import ./route { Place }
import ./sighting { Sighting }
import ./taxon { Taxon }
import ./verdict { Ruling }

pub const species_csv = """
  family,genus,species,common_name,season,other_names
  Pieridae,Pieris,rapae,Small White,03-15..10-31,
  Pieridae,Pieris,napi,Green-veined White,04-01..09-30,
  Pieridae,Anthocharis,cardamines,Orange-tip,04-01..06-15,
  Nymphalidae,Aglais,io,Peacock,01-01..12-31,Inachis io; European Peacock
  Lycaenidae,Thecla,betulae,Brown Hairstreak,07-20..09-30,
  """

pub fn sample_checklist() -> Checklist {
  checklist.parse(species_csv) catch _ { panic("the sample is valid") }
}

pub fn named(name: Str) -> Taxon {
  sample_checklist().find(name) else panic("the name is listed")
}

// A photograph taken this many seconds after 10:00 on 5 June 2027.
pub fn photo_at(seconds: Int, name: Str, detail: Size = 1) -> Photo {
  start = time.parse("2027-06-05T10:00:00Z") else panic("that's a time")
  Photo { name, digest: "digest of {name}", taken: start + 1s * seconds, detail }
}

// Reads what the identifiers said of each picture, as in "Peacock 0.6, Pieris 0.3|declined|down".
// "down 2" is a missing reply about a picture that has failed there in two runs.
pub fn inquiry_of(rounds: [Str]) -> Inquiry {
  Inquiry {
    rounds: rounds.map(round => Round {
      photo: photo_at(0, round),
      replies: round.split('|').map(reply => reply_of(reply)),
      failed_runs: round.split('|').map(reply => failed_runs_of(reply)),
    }),
  }
}

fn failed_runs_of(text: Str) -> Size {
  digits = text.strip_prefix("down ") else return 0
  digits.to_int() else panic("that's a number")
}

fn reply_of(text: Str) -> Reply? {
  if text.starts_with("down") { return none }
  if text == "declined" { return :declined }

  :candidates(text.split(',').filter(part => not part.is_blank()).map(part => {
    (name, some(digits)) = part.cut_last(' ') else panic("a candidate has a score")
    Candidate { name: name.trim(), score: digits.to_float() else panic("that's a number") }
  }))
}

// This goes 1,112 m north through the meadow, and then 700 m east through the wood.
pub const path_csv = """
  stretch,latitude,longitude
  Meadow,51.000,0.000
  Meadow,51.005,0.000
  Wood,51.010,0.000
  ,51.010,0.010
  """

// A sighting with one photograph on 5 June, about which the identifiers said `round`.
pub fn record_of(file: Str, place: Place, round: Str, ruling: Ruling? = none) -> Record {
  sighting = Sighting { photos: [photo_at(0, file)] }
  said = inquiry_of([round])
  decided = verdict.decide(said, ruling, sighting.date(), sample_checklist(), 70)
  Record { sighting, place, inquiry: said, ruling, verdict: decided }
}
