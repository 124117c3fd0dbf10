// An expert's answer about a sighting.
import server/scenarios { Peers, check_concurrent, read_file, remove_file, write_file }
import ./fake_identifiers { Identifiers, pictures_seen_by }
import ./helpers {
  all_in_wood, bases, butterflies, choose, meadow, numbers_shown, questions_asked, replace_in,
  saved, shoot, shoot_hard_walk, with_setup,
}

with scenarios
with Peers = Identifiers {}

test "an expert's confirmation accepts a species out of season, and makes room for a question" {
  with_setup(() => {
    shoot_hard_walk()
    expect butterflies("count walk").counts().contains("Thecla (genus) 1")

    run = butterflies("answer walk under.jpg brown hairstreak --by Ann")
    expect run.exit_code == 0 and run.counts().contains("Brown Hairstreak (Thecla betulae) 1")
    expect run.counts().ends_with("Total 4") and saved("sightings.csv").contains("named by Ann")
    expect questions_asked() == ["odd.jpg", "white.jpg"]
    expect butterflies("count walk") == run
  })
}

test "a later answer corrects an earlier one, and an unsure expert confirms nothing" {
  with_setup(() => {
    shoot_hard_walk()
    _ = butterflies("count walk")
    _ = butterflies("answer walk early.jpg Thecla betulae --by Ann")
    run = butterflies("answer walk under.jpg unsure --by Ann")
    expect run.counts().contains("Thecla (genus) 1") and not questions_asked().has("early.jpg")
  })
}

test "one expert's doubt doesn't undo another's name, but another name does" {
  with_setup(() => {
    shoot("a.jpg", "10:00:00")
    _ = butterflies("answer walk a.jpg Orange-tip --by Ann")
    expect butterflies("answer walk a.jpg unsure --by Bo").counts().contains("Orange-tip")
    expect butterflies("answer walk a.jpg Pieridae --by Bo")
      .counts()
      .contains("Pieridae (family) 1")
  })
}

test "whoever --by names is an expert" {
  expert = each("me", "the walker", "null", "none")
  with_setup(identifiers: 2, () => {
    shoot("P1.JPG", "10:00:00", "Ringlet")
    _ = butterflies("answer walk P1.JPG Orange-tip --by '{expert}'")
    for name in ["Ringlet", "not a butterfly", "unsure"] {
      expect butterflies("answer walk P1.JPG {name}").summary()
        == all_in_wood(1, "Orange-tip (Anthocharis cardamines) 1")
      expect bases() == ["named by {expert}"]
    }
  })
}

test "an answer follows its picture, and not its file name" {
  with_setup(() => {
    shoot("a.jpg", "10:00:00", "Brown Hairstreak", label: "first")
    _ = butterflies("answer walk a.jpg Brown Hairstreak --by Ann")
    expect Peers.asked.is_empty()

    shoot("b.jpg", "10:00:00", "Brown Hairstreak", label: "first")
    shoot("a.jpg", "11:00:00", "Brown Hairstreak", place: meadow, label: "second")
    expect butterflies("count walk").counts()
      == "Meadow 1; Thecla (genus) 1; Wood 1; Brown Hairstreak (Thecla betulae) 1; Total 2"
    expect pictures_seen_by("alpha") == "second"

    remove_file("walk/b.jpg")
    expect butterflies("count walk").stderr.contains("Ann's answer isn't used")
  })
}

test "an expert's confirmation stays with its own part of a split, and undo leaves it alone" {
  with_setup(identifiers: 2, () => {
    shoot("P1.JPG", "10:00:00", "Orange-tip")
    shoot("P2.JPG", "10:00:06", "Orange-tip")
    confirmed = "exit 0; Meadow 0; Wood 1; Orange-tip (Anthocharis cardamines) 1; Total 1"
    _ = butterflies("count walk")
    expect butterflies("answer walk P1.JPG Orange-tip --by Ann").summary() == confirmed
    answers = saved("answers.json")
    expect butterflies("split walk P2.JPG").summary()
      == "exit 1; Meadow 0; Wood 2; Orange-tip (Anthocharis cardamines) 1; Unidentified 1; Total 2"
    expect butterflies("count walk").summary()
      == "exit 0; Meadow 0; Wood 2; Anthocharis (genus) 1; Orange-tip (Anthocharis cardamines) 1; Total 2; sent alpha P2; sent beta P2; asks P2.JPG"
    expect butterflies("undo walk").summary() == confirmed and saved("answers.json") == answers
  })
}

// ## Answers that are refused, and keeping the rest safe

test "an answer that makes no sense is refused, and not saved" {
  (arguments, message) = each(
    ("nope.jpg Peacock --by Ann", "nope.jpg isn't one of the photographs"),
    ("odd.jpg Pieris rape --by Ann", "Pieris rape isn't in species.csv"),
    ("odd.jpg Pieris rape", "Pieris rape isn't in species.csv"),
    ("odd.jpg Peacock --by", "--by"),
    ("odd.jpg Peacock --by ''", "blank"),
    ("odd.jpg Peacock --by=", "blank"),
    ("odd.jpg Peacock --by ' '", "blank"),
  )
  with_setup(() => {
    shoot_hard_walk()
    run = butterflies("answer walk {arguments}")
    expect run.exit_code == 2 and run.stderr.contains(message)
    expect read_file("walk/results/answers.json") is none
  })
}

test "answers that can't be read or applied stop the count, and aren't overwritten" {
  with_setup(() => {
    shoot_hard_walk()
    _ = butterflies("answer walk odd.jpg Orange-tip --by Ann")
    replace_in("setup/species.csv", "cardamines", "euphenoides")
    expect butterflies("count walk").stderr.contains("no longer in species.csv")

    write_file("walk/results/answers.json", "damaged")
    expect butterflies("answer walk odd.jpg Peacock --by Bo").exit_code == 2
    expect saved("answers.json") == "damaged"
  })
}

test "whatever fails, no answer that was saved is lost" {
  with_setup(() => {
    shoot("a.jpg", "10:00:00")
    shoot("b.jpg", "11:00:00")
    _ = butterflies("answer walk a.jpg Peacock --by Ann")
    run = simulate(() => butterflies("answer walk b.jpg Peacock --by Bo"))
    _ = butterflies("count walk --within 0s")
    expect saved("sightings.csv").contains("named by Ann")
    if run.exit_code == 0 { expect saved("sightings.csv").contains("named by Bo") }
  })
}

test "two answers at once are both kept" {
  with_setup(() => {
    shoot("a.jpg", "10:00:00")
    shoot("b.jpg", "11:00:00")
    check_concurrent(
      "answer walk a.jpg Peacock --by Ann",
      "answer walk b.jpg Orange-tip --by Bo",
      busy: ["another run"],
    )
  })
}

// ## What an expert's doubt takes back

test "an expert's doubt about another sighting leaves their name standing when the two become one" {
  way = each("join", "undo", "pause")
  with_setup(identifiers: 2, () => {
    shoot("P1.JPG", "10:00:00", "Pieris")
    shoot("P2.JPG", if way == "undo" { "10:00:05" } else { "10:00:15" }, "Pieris")
    if way == "undo" { _ = butterflies("split walk P2.JPG") }
    for answer in ["P1.JPG Large White", "P1.JPG Small White --by Ann", "P2.JPG unsure --by Ann"] {
      _ = butterflies("answer walk {answer}")
    }

    if way == "pause" { choose("max_pause_seconds", 20) }
    command = if way == "join" {
      "join walk P1.JPG P2.JPG"
    } else if way == "undo" {
      "undo walk"
    } else {
      "count walk"
    }

    expect butterflies(command).summary() == all_in_wood(1, "Small White (Pieris rapae) 1")
      and bases() == ["named by Ann"]
  })
}

test "an expert's doubt takes back just the names in the sighting as it then was" {
  with_setup(identifiers: 2, () => {
    shoot("P1.JPG", "10:00:00", "Pieris")
    shoot("P2.JPG", "10:01:00", "Pieris")
    _ = butterflies("count walk")
    for answer in [
      "P1.JPG not a butterfly",
      "P1.JPG Small White --by Ann",
      "P2.JPG Large White --by Ann",
    ] {
      _ = butterflies("answer walk {answer}")
    }

    expect butterflies("answer walk P2.JPG unsure --by Ann").summary()
      == all_in_wood(2, "Pieris (genus) 1; Small White (Pieris rapae) 1")
    expect butterflies("join walk P1.JPG P2.JPG").summary()
      == all_in_wood(1, "Small White (Pieris rapae) 1")
    expect bases() == ["named by Ann"]
    expect butterflies("answer walk P2.JPG unsure --by Ann").summary()
      == "exit 0; Meadow 0; Wood 0; Total 0; Not butterflies: 1"
  })
}

test "an expert's doubt is the only answer that isn't saved while the corrections are damaged" {
  (answer, is_saved) =
    each(("unsure --by Ann", false), ("Ringlet --by Ann", true), ("unsure", true))
  with_setup(identifiers: 2, () => {
    shoot("P1.JPG", "10:00:00", "Ringlet")
    write_file("walk/results/corrections.json", "damaged")
    run = butterflies("answer walk P1.JPG {answer}")
    expect run.exit_code == 2 and run.stderr.contains("corrections.json is damaged")
    expect (read_file("walk/results/answers.json") is not none) == is_saved
  })
}

// Three pictures are 15 seconds apart, so the pause decides whether they're one sighting.
type Trio = Size where it < 3

table Opinion | words: Str {
  unsure      | "unsure"
  peacock     | "Aglais io"
  white       | "Pieris rapae"
}

type Expert = ann | bo

data Word { picture: Trio, expert: Expert, opinion: Opinion }

type Regrouping = split(Trio) | join(Trio, Trio) | undo | set_pause(is_long: Bool)

fn Regrouping.carry_out(self) {
  _ = match self {
    :split(picture) => butterflies("split walk p{picture}.JPG")
    :join(one, other) => butterflies("join walk p{one}.JPG p{other}.JPG")
    :undo => butterflies("undo walk")
    :set_pause(is_long) => {
      choose("max_pause_seconds", if is_long { 20 } else { none })
      butterflies("count walk --within 0s")
    }
  }
}

// `sighting` has the pictures that were shown with this one when it was said.
data Said { picture: Int, expert: Expert, opinion: Opinion, sighting: List<Int> }

fn expected_name_and_basis(seen: [Int], said: [Said]) -> Text {
  var standing = List<Said>()
  for word in said.filter(word => seen.has(word.picture)) {
    if word.opinion == :unsure {
      standing.retain(name => name.expert != word.expert or not word.sighting.has(name.picture))
    } else {
      standing.push(word)
    }
  }

  latest = standing.last() else return "Unidentified: too few identifiers have replied"
  "{latest.opinion.words}: named by {latest.expert.name}"
}

test "however sightings part and merge, only a doubt about its own sighting takes back a name" (
  rounds: [(Word, Regrouping); 10],
) {
  with_setup(identifiers: 2, () => {
    for number in 0..3 {
      shoot("p{number}.JPG", "10:00:{(15 * number).zero_pad(2)}", "Pieris")
    }

    var said = List<Said>()
    _ = butterflies("count walk --within 0s")
    for (word, regrouping) in rounds {
      Word { picture, expert, opinion } = word
      sighting = numbers_shown().first_where(seen => seen.has(picture)) else panic("it's shown")
      said.push(Said { picture, expert, opinion, sighting })
      _ = butterflies("answer walk p{picture}.JPG {opinion.words} --by {expert.name}")
      regrouping.carry_out()

      rows = saved("sightings.csv").lines()[1..].map(row => row.split(',').list())
      expect rows.map(row => "{row[3]}: {row[5]}")
        == numbers_shown().map(seen => expected_name_and_basis(seen, said))
    }
  })
}
