// Joining two sightings.
import server/scenarios { Peers, write_file }
import ./fake_identifiers { Identifiers }
import ./helpers {
  between, butterflies, is_refused, move_photo, move_setup_to, ringlet_and_white, shoot,
  shoot_ringlet_twice, sightings_shown, with_setup,
}

with scenarios
with Peers = Identifiers {}

const ringlet_twice = "exit 0; Meadow 1; Ringlet (Aphantopus hyperantus) 1; Wood 2; Ringlet (Aphantopus hyperantus) 1; Small White (Pieris rapae) 1; Total 3"

test "a join makes two sightings one, and leaves the one between them, until it's undone" {
  with_setup(identifiers: 2, () => {
    shoot_ringlet_twice()
    expect butterflies("count walk").summary().starts_with(ringlet_twice)
    expect butterflies("join walk P3.JPG P1.JPG").summary() == ringlet_and_white
    expect sightings_shown() == "P1.JPG P3.JPG | P2.JPG"
    expect butterflies("undo walk").summary() == ringlet_twice
    expect is_refused("undo walk", "nothing to undo")
  })
}

test "a join is skipped while either picture has gone, and each that has is named" {
  gone = each("P1.JPG", "P3.JPG", "P1.JPG P3.JPG").words().list()
  with_setup(identifiers: 2, () => {
    shoot_ringlet_twice()
    _ = butterflies("join walk P1.JPG P3.JPG")
    for name in gone { move_photo(name, ".hidden/{name}") }
    run = butterflies("count walk")
    expect run.exit_code == 0 and run.counts().ends_with("Total {3 - gone.size}")
    expect between(run.stderr, "a join is skipped, since ", " has gone").join(" ") == gone.join(" ")

    for name in gone { move_photo(".hidden/{name}", name) }
    expect butterflies("count walk").summary().starts_with(ringlet_and_white)
  })
}

test "after a join the answers about both count together, in the order given" {
  (answers, name) = each(
    ("P1.JPG Pieris --by Ann;P3.JPG Aglais --by Bo", "Aglais (genus)"),
    ("P3.JPG Aglais --by Bo;P1.JPG Pieris --by Ann", "Pieris (genus)"),
    ("P1.JPG Pieris --by Ann;P3.JPG unsure --by Bo", "Pieris (genus)"),
    ("P1.JPG Pieris --by Ann;P3.JPG unsure --by Ann", "Pieris (genus)"),
    ("P3.JPG Aglais;P1.JPG Pieris", "Pieris (genus)"),
    ("P1.JPG Pieris;P3.JPG unsure", "Unidentified"),
    ("P1.JPG Pieris --by Ann;P3.JPG Aglais", "Pieris (genus)"),
    ("P1.JPG Pieris;P3.JPG unsure --by Ann", "Pieris (genus)"),
  )
  with_setup(identifiers: 2, () => {
    shoot("P1.JPG", "10:00:00", "Ringlet")
    shoot("P3.JPG", "10:00:40", "Ringlet")
    for answer in answers.split(';') { _ = butterflies("answer walk {answer}") }
    expect butterflies("join walk P1.JPG P3.JPG").counts() == "Meadow 0; Wood 1; {name} 1; Total 1"
    expect Peers.asked.is_empty()
  })
}

test "a join that makes no sense is refused" {
  (photos, reason) = each(
    ("P1.JPG P1.JPG", "already in one sighting"),
    ("P1.JPG P3.JPG", "already in one sighting"),
    ("P2.JPG copy.JPG", "already in one sighting"),
    ("P1.JPG june.JPG", "different dates"),
    ("P1.JPG nope.JPG", "nope.JPG isn't one of"),
    ("nope.JPG P1.JPG", "nope.JPG isn't one of"),
  )
  with_setup(identifiers: 2, () => {
    shoot_ringlet_twice()
    move_photo("P2.JPG", "copy.JPG")
    shoot_ringlet_twice()
    shoot("june.JPG", "10:00:00", "Peacock", date: "2027:06:05")
    _ = butterflies("join walk P1.JPG P3.JPG")
    expect is_refused("join walk {photos}", reason)
  })
}

test "it's the dates of the two photographs that a join goes by" {
  with_setup(identifiers: 2, () => {
    shoot("P1.JPG", "23:59:58", "Ringlet")
    for (name, clock) in [("a", "00:00:02"), ("b", "00:10:00")] {
      shoot("{name}.JPG", clock, place: none, date: "2027:07:18")
    }

    expect is_refused("join walk P1.JPG b.JPG", "different dates")
    expect butterflies("join walk a.JPG b.JPG").exit_code == 1
    expect sightings_shown() == "P1.JPG a.JPG b.JPG"
  })
}

test "a saved join still applies when a picture's date is changed" {
  with_setup(identifiers: 2, () => {
    shoot("a.jpg", "10:00:00", "Peacock")
    shoot("b.jpg", "11:00:00", "Peacock")
    _ = butterflies("join walk a.jpg b.jpg")
    shoot("b.jpg", "11:00:00", "Peacock", place: none, date: "2027:07:16")
    expect butterflies("count walk").stderr == "" and sightings_shown() == "b.jpg a.jpg"
  })
}

test "a join of two files that are in no sighting names the first" {
  with_setup(() => {
    move_setup_to("mine")
    for name in ["IMG_1.JPG", "IMG_2.JPG"] { write_file("walk/{name}", "not a real picture\n") }
    expect is_refused("join walk IMG_1.JPG IMG_2.JPG --setup mine", "IMG_1.JPG isn't one of")
  })
}
