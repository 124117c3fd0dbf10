// Answering that a sighting isn't a butterfly.
import server/scenarios { Peers }
import ./fake_identifiers { Identifiers, pictures_seen_by }
import ./helpers {
  all_in_wood, bases, between, butterflies, is_refused, one_ringlet, questions_asked, saved, shoot,
  shoot_ringlet_twice, shoot_sightings, sightings_shown, with_setup,
}

with scenarios
with Peers = Identifiers {}

test "what isn't a butterfly leaves the counts, and stays in the lists of sightings" {
  words = each("not a butterfly", "NOT A Butterfly", "'Not  a butterfly'")
  with_setup(() => {
    shoot("a.jpg", "10:00:00", "Pieris")
    shoot("moth.jpg", "11:00:00", "Pieris")
    shoot("bee.jpg", "12:00:00", "Peacock", place: none)
    _ = butterflies("answer walk moth.jpg {words} --by Ann")
    _ = butterflies("answer walk bee.jpg {words} --by Bo")
    run = butterflies("count walk")
    expect (run.exit_code, run.stderr) == (0, "")
    expect run.stdout == """
      Meadow            0
      Wood              1
        Pieris (genus)  1
      Total             1

      Not butterflies: 2

      Questions for experts: 1 of 1 hard sighting, in walk/results/questions.html

      """

    expect pictures_seen_by("alpha") == "a" and questions_asked() == ["a.jpg"]
    expect saved("questions.html").contains(`reply "not a butterfly"`)
    expect saved("counts.csv").lines()[1..] == ["Wood,Pieris,,genus,1"]
    expect saved("sightings.csv").lines()[2]
      == "2027-07-17,11:00:00,Wood,Not a butterfly,,named by Ann,0,moth.jpg"
    expect between(saved("sightings.html"), "<h2>", "</h2>")
      == ["Pieris (genus)", "Not a butterfly", "Not a butterfly"]
  })
}

test "a later name brings a sighting back, and so does its own expert's doubt" {
  (answer, ending) = each(
    ("Small White --by Bo", "Small White (Pieris rapae) 1 Total 1"),
    ("unsure --by Ann", "Peacock (Aglais io) 1 Total 1"),
    ("unsure --by Bo", "Wood 0 Total 0 Not butterflies: 1"),
  )
  with_setup(() => {
    shoot_sightings(1, "Peacock")
    _ = butterflies("count walk")
    _ = butterflies("answer walk 00a.jpg not a butterfly --by Ann")
    run = butterflies("answer walk 00a.jpg {answer}")
    expect run.exit_code == 0 and run.stdout.words().list().join(" ").ends_with(ending)
  })
}

test "I can strike a sighting out, and an expert can bring it back" {
  with_setup(identifiers: 2, () => {
    shoot("P1.JPG", "10:00:00", "nothing")
    expect butterflies("count walk").summary()
      == "{all_in_wood(1, "Unidentified 1")}; sent alpha P1; sent beta P1; asks P1.JPG"
    expect butterflies("answer walk P1.JPG not a butterfly").summary()
      == "exit 0; Meadow 0; Wood 0; Total 0; Not butterflies: 1"
    expect butterflies("answer walk P1.JPG Lycaenidae --by Ann").summary()
      == all_in_wood(1, "Lycaenidae (family) 1")
  })
}

test "the identifiers can't strike a sighting out" {
  with_setup(() => {
    shoot_sightings(1, "Not a butterfly")
    run = butterflies("count walk")
    expect run.counts() == "Meadow 0; Wood 1; Unidentified 1; Total 1"
    expect not run.stdout.contains("Not butterflies") and questions_asked() == ["00a.jpg"]
  })
}

// ## With splits and joins

test "a joined sighting can be struck out as a whole, and stays joined" {
  with_setup(identifiers: 2, () => {
    shoot_ringlet_twice()
    _ = butterflies("join walk P1.JPG P3.JPG")
    _ = butterflies("answer walk P3.JPG not a butterfly --by Ann")
    expect butterflies("count walk").summary()
      == "exit 0; Meadow 0; Wood 1; Small White (Pieris rapae) 1; Total 1; Not butterflies: 1; sent alpha P2; sent beta P2"
  })
}

test "a split takes a part out of a sighting that's struck out" {
  with_setup(identifiers: 2, () => {
    shoot("P1.JPG", "10:00:00", "Ringlet")
    shoot("P2.JPG", "10:01:00", "nothing")
    shoot("P3.JPG", "10:01:06", "nothing")
    two = "exit 0; Meadow 0; Wood 2; Ringlet (Aphantopus hyperantus) 1; Unidentified 1; Total 2"
    _ = butterflies("count walk")
    expect butterflies("count walk").summary() == "{two}; asks P2.JPG"
    expect butterflies("answer walk P2.JPG Not a Butterfly --by Ann").summary()
      == "{one_ringlet}; Not butterflies: 1"
    expect is_refused("join walk P1.JPG P3.JPG", "P3.JPG is in a sighting that's struck out")
    expect is_refused("join walk P3.JPG P1.JPG", "P3.JPG is in a sighting that's struck out")
    expect butterflies("split walk P3.JPG").summary() == "{two}; Not butterflies: 1; asks P3.JPG"
    expect butterflies("answer walk P2.JPG unsure --by Ann").summary()
      == "exit 0; Meadow 0; Wood 3; Ringlet (Aphantopus hyperantus) 1; Unidentified 2; Total 3; asks P3.JPG"
  })
}

test "a sighting that I struck out can't be joined, unless an expert has named it" {
  with_setup(identifiers: 2, () => {
    shoot_ringlet_twice()
    _ = butterflies("answer walk P1.JPG not a butterfly")
    expect is_refused("join walk P3.JPG P1.JPG", "P1.JPG is in a sighting that's struck out")
    _ = butterflies("answer walk P1.JPG Ringlet --by Ann")
    _ = butterflies("join walk P3.JPG P1.JPG")
    expect sightings_shown() == "P1.JPG P3.JPG | P2.JPG" and bases()[0] == "named by Ann"
  })
}
