import ./samples { sample_checklist, species_csv }

fn nearest(name: Str) -> Text { sample_checklist().find_nearest(name)?.name() else "nothing" }

test nearest {
  "Pieris rapae"           => "Pieris rapae"
  " pieris  RAPAE "        => "Pieris rapae"
  "small white"            => "Pieris rapae"
  "Inachis io"             => "Aglais io"
  "European Peacock"       => "Aglais io"
  "Pieris"                 => "Pieris"
  "Pieridae"               => "Pieridae"
  "Pieris napi sabellicae" => "Pieris napi"
  "Inachis io geisha"      => "Aglais io"
  "Pieris rapae or napi"   => "Pieris"
  "Pieris mannii"          => "Pieris"
  "Peacock Pansy"          => "nothing"
  "Small White Wave"       => "nothing"
  "Unidentified"           => "nothing"
  ""                       => "nothing"
}

test "what follows any scientific name either narrows the species or leaves only its genus" {
  (binomial, genus, species) = each(
    ("Pieris rapae", "Pieris", "rapae"),
    ("aglais  IO", "Aglais", "io"),
    ("Inachis io", "Aglais", "io"),
  )
  for more in ["", "geisha", "ssp. xanthus", "f. orientalis", "L.", "(Linnaeus, 1758)"] {
    expect nearest("{binomial} {more}") == "{genus} {species}"
  }

  doubts = [
    "or napi", "OR Pieris napi", "/ napi", "/napi", "x napi", "× napi", "?", "(?)", "agg.", "agg",
    "(agg.)", "complex", "species group", "s.l.", "sensu lato", "aggregate", "aggr.", "cf.",
    "s. l.", "s.lat.", "s. lat.", "species-group", "species-complex", "vel rapae",
  ]
  for doubt in doubts { expect nearest("{binomial} {doubt}") == genus }
}

const readme: Str = embed "../README.md"

// The marks that README.md promises, each of which it has in backticks.
fn marks_in_readme() -> List<Text> {
  listing = readme.cut_text("The marks are ").1 else panic("README.md gives the marks of doubt")
  listing.cut('\n').0
    .split('`')
    .list()
    .chunks(2)
    .filter_map(pair => pair.get(1).map(mark => "{mark}"))
}

// Some of these begin or end as a mark does, or have one inside them.
table Harmless | words: Str {
  nothing      | ""
  subspecies   | "ssp. orientalis"
  form         | "f. aggregata"
  initial      | "L."
  short_name   | "Lat."
  author       | "(Velez & Moore, 1857)"
  strictly     | "s. str."
}

type Style = as_listed | capitals | parentheses | no_final_dot | wide_spaces

fn Style.applied_to(self, mark: Str) -> Text {
  match self {
    :as_listed => mark
    :capitals => mark.upper_ascii()
    :parentheses => "({mark})"
    :no_final_dot => mark.trim_suffix(".")
    :wide_spaces => mark.replace(" ", "  ")
  }
}

test "every mark that README.md gives leaves only the genus, wherever and however it's written" (
  before: Harmless,
  after: Harmless,
  style: Style,
) {
  expect nearest("Pieris napi {style.applied_to(before.words)} {after.words}") == "Pieris napi"
  for mark in marks_in_readme() {
    expect nearest("Pieris napi {before.words} {style.applied_to(mark)} {after.words}") == "Pieris"
  }
}

test "README.md gives every mark of doubt" {
  listed = marks_in_readme().map(mark => mark.trim_suffix(".").replace(". ", " "))
  expect words_of_doubt.all(word => listed.has(word))
}

test "each species keeps every period of its own season" {
  listed =
    parse("family,genus,species,season\nA,B,c,04-01..05-01; 07-01..08-01\nA,B,d,11-01..02-01")
  expect listed.species.map((taxon, species) => "{taxon.name()}: {species.season}")
    == ["B c: 1 April to 1 May and 1 July to 1 August", "B d: 1 November to 1 February"]
}

fn problem_with(row: Str) -> Text {
  _ = parse("{species_csv}\n{row}") catch e { return "{e}" }
  "none"
}

test problem_with {
  "Pieridae,Pieris,brassicae,,04-01..09-30,"         => "none"
  "Pieridae,Pieris,napi,,04-01..09-30,"              => "line 7: Pieris napi is listed twice"
  "Lycaenidae,Pieris,mannii,,04-01..09-30,"          => "line 7: Pieris already has another place in the tree"
  "Pieridae,Pieris,mannii,Small White,04-01..09-30," => "line 7: Small White already has another place in the tree"
  "Pieridae,Pieris,mannii,,,"                        => "line 7: expected a season such as 04-15..09-30"
}

test "each part of a scientific name is one word" {
  expect problem_with("Pieridae,Pieris,Pieris mannii,,04-01..09-30,").contains("must be one word")
}

test "the columns of other names can be left out, but not every species" {
  expect parse("family,genus,species,season\nA,B,c,01-01..12-31").find("B c") is not none
  expect parse("family,genus,species,season\n") fails Invalid { .. }
}
