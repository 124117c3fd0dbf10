// Sample data that several modules' tests share.
import time
import ./checklist { Checklist }
import ./photo { Photo }
import ./taxon { Taxon }

pub const species_csv = """
  family,genus,species,common_name,season,other_names
  Pieridae,Pieris,rapae,Small White,03-15..10-31,
  Pieridae,Pieris,napi,Green-veined White,04-01..09-30,
  Pieridae,Anthocharis,cardamines,Orange-tip,04-01..06-15,
  Nymphalidae,Aglais,io,Peacock,01-01..12-31,Inachis io; European Peacock
  """

pub fn sample_checklist() -> Checklist {
  checklist.parse(species_csv) catch _ { panic("the sample is valid") }
}

pub fn named(name: Str) -> Taxon {
  sample_checklist().find(name) else panic("the name is listed")
}

// A photograph taken this many seconds after 10:00 on 5 June 2027.
pub fn photo_at(seconds: Int, name: Str, detail: Size = 1) -> Photo {
  start = time.parse("2027-06-05T10:00:00Z") else panic("that's a time")
  Photo { name, digest: "digest of {name}", taken: start + 1s * seconds, detail }
}
