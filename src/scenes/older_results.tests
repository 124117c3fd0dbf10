// Results folders that this version and earlier ones wrote.
import json
import server/scenarios { Peers, remove_file, write_file }
import ./fake_identifiers { Identifiers }
import ./helpers {
  all_in_wood, bases, between, butterflies, digest_of, is_refused, one_ringlet, ringlet_and_white,
  saved, shoot, shoot_ringlet_and_white, sightings_shown, with_setup,
}

with scenarios
with Peers = Identifiers {}

// Writes answers.json or corrections.json. In an entry, <P1.JPG> stands for that picture's file
// and digest.
fn write_saved(name: Str, entries: [Str]) {
  var listed = entries.join(", ")
  for file in between(listed, "<", ">") {
    listed = listed.replace("<{file}>", "\"file\": \"{file}\", \"digest\": \"{digest_of(file)}\"")
  }

  write_file("walk/results/{name}", "\{\"all\": [{listed}]\}")
}

const ann_names_p1 = `{<P1.JPG>, "expert": "Ann", "name": "Pieris rapae"}`
const ann_doubts_p2 = `{<P2.JPG>, "expert": "Ann"}`

test "a split that was saved without its sides goes by the order, and needs its own picture" {
  with_setup(identifiers: 2, () => {
    shoot_ringlet_and_white()
    write_saved("corrections.json", [`{"split": {<P2.JPG>}}`])
    for command in ["split walk P3.JPG", "undo walk"] { _ = butterflies(command) }
    expect butterflies("count walk").summary().starts_with(ringlet_and_white)

    shoot("A.JPG", "10:00:06", "Ringlet")
    expect butterflies("count walk").stderr == ""
    expect sightings_shown() == "P1.JPG A.JPG | P2.JPG P3.JPG"

    shoot("P2.JPG", "10:00:06", "retouched")
    expect butterflies("count walk").summary() == one_ringlet
    expect butterflies("count walk").stderr
      == "butterflies: a split is skipped, since P2.JPG has gone or been edited\n"
  })
}

test "an older results folder's corrections are warned of, and undone in turn" {
  with_setup(identifiers: 2, () => {
    shoot("P1.JPG", "10:00:00")
    shoot("P2.JPG", "10:01:00")
    write_saved("corrections.json", [`{"split": {<P1.JPG>}}`, `{"join": [{<P1.JPG>}, {<P2.JPG>}]}`])
    write_saved("answers.json", [ann_names_p1, ann_doubts_p2])
    for file in ["P1.JPG", "P2.JPG"] { remove_file("walk/{file}") }

    for (command, warning) in [
      ("count walk", "a join is skipped, since P2.JPG"),
      ("undo walk", "a split is skipped, since P1.JPG"),
      ("undo walk", "Ann's answer isn't used, since P2.JPG"),
    ] {
      run = butterflies(command)
      expect (run.exit_code, run.counts()) == (0, "Meadow 0; Wood 0; Total 0")
      expect run.stderr.contains(warning)
    }

    expect is_refused("undo walk", "nothing to undo")
  })
}

test "a doubt that was saved without its sighting takes back a name in any that it's now in" {
  with_setup(identifiers: 2, () => {
    shoot("P1.JPG", "10:00:00", "Pieris")
    shoot("P2.JPG", "10:01:00", "Pieris")
    write_saved("answers.json", [ann_names_p1, ann_doubts_p2])
    _ = butterflies("answer walk P1.JPG Large White")
    expect butterflies("count walk")
      .summary()
      .starts_with(all_in_wood(2, "Pieris (genus) 1; Small White (Pieris rapae) 1"))
    expect butterflies("join walk P1.JPG P2.JPG").summary()
      == all_in_wood(1, "Large White (Pieris brassicae) 1")
  })
}

test "everyone in an older results folder is an expert, whatever they're called" {
  expert = each("me", "the walker", "null", "none")
  with_setup(identifiers: 2, () => {
    shoot("P1.JPG", "10:00:00", "Ringlet")
    answer = `{<P1.JPG>, "expert": "EXPERT", "name": "Anthocharis cardamines"}`
    write_saved("answers.json", [answer.replace("EXPERT", expert)])
    for name in ["Ringlet", "not a butterfly", "unsure"] {
      expect butterflies("answer walk P1.JPG {name}").summary()
        == all_in_wood(1, "Orange-tip (Anthocharis cardamines) 1")
      expect bases() == ["named by {expert}"]
    }
  })
}

test "a split with its sides, an expert's doubt with its sighting and my answer are read back" {
  with_setup(() => {
    shoot("P1.JPG", "10:00:00")
    shoot("P2.JPG", "10:00:05")
    (p1, p2) = (digest_of("P1.JPG"), digest_of("P2.JPG"))
    sides =
      "\"taken\": \"2027-07-17T10:00:05.000Z\", \"earlier\": [\"{p1}\"], \"later\": [\"{p2}\"]"
    split = `{"split_by_sides": {"picture": {<P2.JPG>}, SIDES}}`.replace("SIDES", sides)
    doubt = `{<P1.JPG>, "expert": "Ann", "sighting": ["DIGEST"]}`.replace("DIGEST", p1)
    write_saved("corrections.json", [split])
    write_saved("answers.json", [doubt, `{<P2.JPG>, "name": "Not a butterfly"}`])
    expect butterflies("count walk --within 0s").counts()
      == "Meadow 0; Wood 1; Unidentified 1; Total 1; Not butterflies: 1"

    for file in ["P1.JPG", "P2.JPG"] { remove_file("walk/{file}") }
    for (command, warning) in [
      ("count walk", "a split is skipped, since P2.JPG"),
      ("undo walk", "the walker's answer isn't used, since P2.JPG"),
    ] {
      run = butterflies(command)
      expect (run.exit_code, run.counts()) == (0, "Meadow 0; Wood 0; Total 0")
      expect run.stderr.contains(warning)
    }
  })
}

test "each kind of answer is saved in its own form, and the earlier ones stay as they were" {
  with_setup(() => {
    shoot("P1.JPG", "10:00:00")
    shoot("P2.JPG", "10:01:00")
    edited_by_hand = `{<P2.JPG>, "expert": "Cy", "name": "Pieris", "sighting": []}`
    write_saved("answers.json", [ann_doubts_p2, edited_by_hand])
    for answer in ["Small White --by Ann", "unsure --by Bo", "Peacock", "unsure"] {
      _ = butterflies("answer walk P1.JPG {answer}")
    }

    written = saved("answers.json")
    write_saved("answers.json", [
      ann_doubts_p2,
      edited_by_hand,
      ann_names_p1,
      `{<P1.JPG>, "expert": "Bo", "sighting": ["DIGEST"]}`.replace("DIGEST", digest_of("P1.JPG")),
      `{<P1.JPG>, "name": "Aglais io"}`,
      `{<P1.JPG>}`,
    ])
    expect written == json.pretty(saved("answers.json"))
  })
}
