// Words the counts for people.
import unicode
import ./census { Line }
import ./checklist { Checklist }
import ./route { Place }
import ./taxon { Taxon }

// Such as "Small White (Pieris rapae)", "Pieris (genus)" or "Unidentified".
pub fn describe(taxon: Taxon, checklist: Checklist) -> Text {
  common_name = checklist.common_name(taxon)
  match taxon.rank() {
    :family | :genus => "{taxon.name()} ({taxon.rank().name})"
    :species if not common_name.is_empty() => "{common_name} ({taxon.name()})"
    :species | :unidentified => taxon.name()
  }
}

// A stretch is listed even if nothing was seen there, since that's a result too.
pub fn counts_table(lines: [Line], stretches: [Place], checklist: Checklist) -> Text {
  var rows = List<List<Text>>()
  for place in Set.of(stretches + lines.map(line => line.place)) {
    here = lines.filter(line => line.place == place)
    rows.push([place.label(), "{here.sum(line => line.count)}"])
    for line in here {
      rows.push(["  {describe(line.name, checklist)}", "{line.count}"])
    }
  }

  rows.push(["Total", "{lines.sum(line => line.count)}"])
  unicode.format_table(rows, [:left, :right])
}
