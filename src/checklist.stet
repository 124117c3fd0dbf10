// The supplied tree of families, genera and species, with each species' season.
import csv
import unicode
import ./season { Season }
import ./taxon { InTree, Taxon }

pub data Species { common_name: Text, season: Season }

pub type Checklist {
  pub readonly species: Map<Taxon, Species> = Map(),
  by_name: Map<Text, InTree> = Map(),  // The keys come from `key_of`.
}

pub data Invalid { line: Int, reason: Text }

pub Invalid is Shown {
  fn text(self) -> Text { "line {@line}: {@reason}" }
}

type Word = Text where it.words().count() == 1, "must be one word"

data Row {
  family: Word,
  genus: Word,
  species: Word,
  season: Text,
  common_name: Text = "",
  other_names: Text = "",  // with semicolons between them
}

Row is csv.Csv

// Reads species.csv, which has a row for each species.
pub fn parse(text: Str) -> Checklist {
  options = csv.RecordOptions { allow_missing: ["common_name", "other_names"], trim_cells: true }
  var checklist = Checklist {}, rows = csv.named_reader(text, ',')
  while rows.next() { checklist.add(rows.decode<Row>(options), rows.line) }
  if checklist.species.is_empty() {
    fail Invalid { line: rows.line, reason: "no species is listed" }
  }

  checklist
}

fn Checklist.add(edit self, row: Row, line: Int) {
  taxon = Taxon.species(row.family, row.genus, row.species)
  if @species.has(taxon) {
    fail Invalid { line, reason: "{taxon.name()} is listed twice" }
  }

  flight_season = season.parse(row.season)
    else fail Invalid { line, reason: "expected a season such as 04-15..09-30" }
  @species[taxon] = Species { common_name: row.common_name, season: flight_season }

  for group in taxon.lineage()[1..] { @add_name(group.name(), group, line) }
  for name in "{row.common_name};{row.other_names}".split(';') {
    if not name.is_blank() { @add_name(name.trim(), taxon, line) }
  }
}

// This also keeps the checklist a tree, since a genus in two families would have two meanings.
fn Checklist.add_name(edit self, name: Str, taxon: InTree, line: Int) {
  if @by_name.get_or_insert(key_of(name), taxon) != taxon {
    fail Invalid { line, reason: "{name} already has another place in the tree" }
  }
}

fn key_of(name: Str) -> Text { unicode.name_key(name).words().list().join(" ") }

// Finds a taxon by any of its listed names, in any case.
pub fn Checklist.find(self, name: Str) -> InTree? { @by_name.get(key_of(name)) }

// Finds what an answer's name means. Unlike an identifier, a person can strike a sighting out.
pub fn Checklist.find_answer(self, name: Str) -> Taxon? {
  if says_not_a_butterfly(name) { :not_butterfly } else { @find(name) }
}

pub fn says_not_a_butterfly(name: Str) -> Bool { key_of(name) == "not a butterfly" }

// Finds what an identifier's name supports. A subspecies such as "Pieris napi sabellicae" supports
// its species, and a species that isn't listed supports its genus. Only scientific names are
// shortened, since a "Peacock Pansy" isn't a kind of Peacock.
pub fn Checklist.find_nearest(self, name: Str) -> InTree? {
  if @find(name) is some(taxon) { return taxon }

  // A species keeps its second word when it moves to another genus, which marks an older name too
  // as scientific.
  words = name.words().list()
  if words.size > 2
      and @find(words[..2].join(" ")) is some(:species(family, genus, species))
      and key_of(words[1]) == key_of(species) {
    is_doubtful = shows_doubt(words[2..])
    return if is_doubtful { :genus(family, genus) } else { :species(family, genus, species) }
  }

  group = try @find(try words.first())
  if group is :species(_, _, _) { none } else { group }
}

// Each word is without the `punctuation` around it, so "s l" is for "s. l.".
const words_of_doubt = [
  "or", "vel", "x", "×", "cf", "agg", "aggr", "aggregate", "complex", "group", "species-complex",
  "species-group", "s.l", "s l", "s.lat", "s lat", "lato",
]

const punctuation = ascii_set("().")

// Whether the words after a species' name say that it may be another, as in "Pieris rapae or napi".
fn shows_doubt(words: [Str]) -> Bool {
  ending = " {words.map(word => word.trim_chars(punctuation).lower_ascii()).join(" ")} "
  ending.has('/') or ending.has('?') or words_of_doubt.any(doubt => ending.contains(" {doubt} "))
}

// Only a species has a common name. It's empty if none is listed.
pub fn Checklist.common_name(self, taxon: Taxon) -> Text {
  @species.get(taxon)?.common_name else ""
}
