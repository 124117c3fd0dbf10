import ./samples { named, record_of }
import ./verdict { SecondOpinion }

const peacock = "Peacock 1|Peacock 1"
const some_white = "Small White 1|Green-veined White 1"
const puzzle = "Small White 1|Peacock 1"
const too_early = "Brown Hairstreak 1|Brown Hairstreak 1"

test "lines follow the path, and then the tree" {
  (wood, meadow) = (Place.stretch("Wood"), Place.stretch("Meadow"))
  records = [
    record_of("a", :unknown, peacock),
    record_of("b", meadow, peacock),
    record_of("c", wood, puzzle),
    record_of("d", wood, "Small White 1|Small White 1"),
    record_of("e", wood, some_white),
    record_of("f", meadow, peacock),
    record_of("g", wood, peacock),
  ]
  lines = tally(records, [wood, meadow]).lines
  expect lines.map(line => "{line.place.label()}: {line.count} {line.name.name()}") == [
    "Wood: 1 Aglais io",
    "Wood: 1 Pieris",
    "Wood: 1 Pieris rapae",
    "Wood: 1 Unidentified",
    "Meadow: 2 Aglais io",
    "(no position): 1 Aglais io",
  ]
}

fn asked(max_questions: Size) -> Text {
  records = [
    record_of("easy", :unknown, peacock),
    record_of("genus", :unknown, some_white),
    record_of("unheard", :unknown, "Peacock 1|down"),
    record_of("seen", :unknown, puzzle, :unsure),
    record_of("puzzle", :unknown, puzzle),
    record_of("early", :unknown, too_early),
  ]
  questions(records, max_questions).map(record => record.sighting.photos[0].name).join(" ")
}

test asked {
  0 => ""
  2 => "early puzzle"
  9 => "early puzzle genus"
}

fn is_hard_after_own(name: Str, second_opinion: SecondOpinion) -> Bool {
  record_of("a", :unknown, puzzle, :by_walker(named(name), second_opinion)).is_hard()
}

test "the walker's name leaves a question only if it's out of season, and no expert has looked" {
  expect not is_hard_after_own(each("Peacock", "Thecla", "Pieridae"), each(SecondOpinion.all))
  expect is_hard_after_own("Brown Hairstreak", :no_expert_has_looked)
  expect not is_hard_after_own("Brown Hairstreak", :expert_is_unsure)
}
