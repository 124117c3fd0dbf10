// The walker's own answer about a sighting.
import server/scenarios { Peers, check_concurrent, remove_file, write_file }
import ../samples { species_csv }
import ./fake_identifiers { Identifiers }
import ./helpers {
  all_in_wood, bases, butterflies, choose, is_refused, move_photo, move_setup_to, one_ringlet,
  replace_in, saved, shoot, shoot_ringlet_twice, with_setup,
}

with scenarios
with Peers = Identifiers {}

const own_basis = "the walker's own answer"

test "my answer settles a sighting and makes room for a question, until I take it back" {
  with_setup(identifiers: 2, () => {
    choose("max_questions", 1)
    shoot("P1.JPG", "10:00:00", "Pieris")
    shoot("P2.JPG", "10:01:00", "Pieris")
    (both, one_each) = (
      all_in_wood(2, "Pieris (genus) 2"),
      all_in_wood(2, "Pieris (genus) 1; Small White (Pieris rapae) 1"),
    )
    expect butterflies("count walk").summary()
      == "{both}; sent alpha P1; sent alpha P2; sent beta P1; sent beta P2; asks P1.JPG"
    expect butterflies("answer walk P1.JPG small white").summary() == "{one_each}; asks P2.JPG"
    expect bases() == [own_basis, "no species has enough support"]
    expect butterflies("answer walk P2.JPG Pieris").summary() == one_each
    expect butterflies("answer walk P1.JPG unsure").summary() == "{both}; asks P1.JPG"
    expect bases() == ["no species has enough support", own_basis]
  })
}

test "what I've named isn't sent, and an expert's name beats mine whichever came first" {
  with_setup(identifiers: 2, () => {
    shoot("P1.JPG", "10:00:00", "Ringlet")
    expect butterflies("answer walk P1.JPG Meadow Brown").summary()
      == all_in_wood(1, "Meadow Brown (Maniola jurtina) 1")
    expect butterflies("count walk").summary() == all_in_wood(1, "Meadow Brown (Maniola jurtina) 1")
    expect saved("sightings.csv").lines()[1].ends_with("Meadow Brown,{own_basis},0,P1.JPG")
    for answer in ["Gatekeeper --by Ann", "Ringlet"] {
      expect butterflies("answer walk P1.JPG {answer}").summary()
        == all_in_wood(1, "Gatekeeper (Pyronia tithonus) 1")
      expect bases() == ["named by Ann"]
    }

    expect butterflies("answer walk P1.JPG unsure --by Ann").summary() == one_ringlet
      and bases() == [own_basis]
  })
}

test "my answers stay with their pictures through a split and its undoing" {
  with_setup(identifiers: 2, () => {
    shoot("P1.JPG", "10:00:00", "Ringlet")
    shoot("P2.JPG", "10:00:06", "Ringlet")
    expect butterflies("count walk").summary() == "{one_ringlet}; sent alpha P1; sent beta P1"
    expect butterflies("answer walk P2.JPG Gatekeeper").summary()
      == all_in_wood(1, "Gatekeeper (Pyronia tithonus) 1")
    for command in ["split walk P2.JPG", "count walk"] {
      expect butterflies(command).summary()
        == all_in_wood(2, "Ringlet (Aphantopus hyperantus) 1; Gatekeeper (Pyronia tithonus) 1")
    }

    expect butterflies("answer walk P1.JPG Meadow Brown").summary()
      == all_in_wood(2, "Meadow Brown (Maniola jurtina) 1; Gatekeeper (Pyronia tithonus) 1")
    expect butterflies("undo walk").summary() == all_in_wood(1, "Meadow Brown (Maniola jurtina) 1")
  })
}

test "my name for a species out of season stays at its genus until an expert confirms it" {
  sight = each("Orange-tip", "Ringlet", "nothing")
  is_counted_first = each(false, true)
  with_setup(identifiers: 2, () => {
    shoot("P1.JPG", "10:00:00", sight)
    if is_counted_first { _ = butterflies("count walk") }
    for command in ["answer walk P1.JPG Orange-tip", "count walk"] {
      expect butterflies(command).summary()
        == "{all_in_wood(1, "Anthocharis (genus) 1")}; asks P1.JPG"
      expect bases() == ["Orange-tip (Anthocharis cardamines) would be out of season"]
    }

    page = saved("questions.html")
    expect page.contains("The walker says Orange-tip") and page.contains("1 April to 15 June")
    expect page.count("<img") == 1 and not page.contains("identifiers")

    for answer in ["unsure --by Ann", "unsure", "Orange-tip"] {
      expect not butterflies("answer walk P1.JPG {answer}").summary().contains("asks")
    }

    expect butterflies("count walk").summary() == all_in_wood(1, "Anthocharis (genus) 1")
    expect butterflies("answer walk P1.JPG Orange-tip --by Bo").summary()
      == all_in_wood(1, "Orange-tip (Anthocharis cardamines) 1")
  })
}

test "my name is held to the season that's listed now, and may replace one that's out of season" {
  with_setup(identifiers: 2, () => {
    shoot("P1.JPG", "10:00:00", "Orange-tip")
    _ = butterflies("count walk")
    expect saved("questions.html").contains("The identifiers say Orange-tip")
    expect butterflies("answer walk P1.JPG Anthocharis").summary()
      == all_in_wood(1, "Anthocharis (genus) 1")
    expect butterflies("answer walk P1.JPG Small White").summary()
      == all_in_wood(1, "Small White (Pieris rapae) 1")

    replace_in("setup/species.csv", "03-15..10-31", "03-15..07-16")
    expect butterflies("count walk").summary()
      == "{all_in_wood(1, "Pieris (genus) 1")}; asks P1.JPG"
  })
}

test "my answer follows its picture, and I'm told when that has gone" {
  with_setup(identifiers: 2, () => {
    shoot("P1.JPG", "10:00:00", "Ringlet")
    _ = butterflies("answer walk P1.JPG Gatekeeper")
    move_photo("P1.JPG", "renamed.JPG")
    shoot("P1.JPG", "11:00:00", "Peacock")
    expect butterflies("count walk").summary()
      == "{all_in_wood(2, "Peacock (Aglais io) 1; Gatekeeper (Pyronia tithonus) 1")}; sent alpha P1; sent beta P1"

    remove_file("walk/renamed.JPG")
    expect butterflies("count walk").stderr
      == "butterflies: the walker's answer isn't used, since P1.JPG has gone or been edited\n"
  })
}

test "my name stops the count if it leaves species.csv, but only while it stands" {
  answer = each("unsure", "Peacock", "Peacock --by Ann")
  with_setup(identifiers: 2, () => {
    shoot("P1.JPG", "10:00:00", "Peacock")
    _ = butterflies("count walk")
    _ = butterflies("answer walk P1.JPG Ringlet")
    write_file("setup/species.csv", species_csv)
    expect is_refused("count walk", "the walker named P1.JPG as Aphantopus hyperantus")
    expect butterflies("answer walk P1.JPG {answer}").summary()
      == all_in_wood(1, "Peacock (Aglais io) 1")
  })
}

test "my answer and another at once are both kept" {
  other = each("P1.JPG Peacock --by Ann", "P2.JPG Peacock")
  with_setup(identifiers: 2, () => {
    shoot_ringlet_twice()
    check_concurrent("answer walk P1.JPG Ringlet", "answer walk {other}", busy: ["another run"])
  })
}

test "my answer is refused for a file that's in no sighting" {
  with_setup(identifiers: 2, () => {
    write_file("walk/notes.txt", "sunny\n")
    expect is_refused("answer walk IMG_7.JPG Small White", "IMG_7.JPG")
    expect is_refused("answer walk IMG_7.JPG Pieris --by ' '", "blank")

    move_setup_to("mine")
    write_file("walk/IMG_3.JPG", "not a real picture\n")
    expect is_refused("answer walk IMG_3.JPG not a butterfly --setup mine", "IMG_3.JPG")
  })
}
