// Sample data that several modules' tests share.
import ./checklist { Checklist }
import ./taxon { Taxon }

pub const species_csv = """
  family,genus,species,common_name,season,other_names
  Pieridae,Pieris,rapae,Small White,03-15..10-31,
  Pieridae,Pieris,napi,Green-veined White,04-01..09-30,
  Pieridae,Anthocharis,cardamines,Orange-tip,04-01..06-15,
  Nymphalidae,Aglais,io,Peacock,01-01..12-31,Inachis io; European Peacock
  """

pub fn sample_checklist() -> Checklist {
  checklist.parse(species_csv) catch _ { panic("the sample is valid") }
}

pub fn named(name: Str) -> Taxon {
  sample_checklist().find(name) else panic("the name is listed")
}
