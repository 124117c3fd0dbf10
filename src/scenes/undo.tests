// Taking a correction back, and losing none in any other way.
import server/scenarios { Peers, check_concurrent, write_file }
import ./fake_identifiers { Identifiers }
import ./helpers {
  Run, butterflies, is_refused, move_photo, shoot, shoot_ringlet_and_white, sightings_shown,
  with_setup,
}

with scenarios
with Peers = Identifiers {}

test "undo goes back a correction at a time, including one that's being skipped" {
  with_setup(identifiers: 2, () => {
    shoot_ringlet_and_white()
    for command in ["split walk P2.JPG", "split walk P3.JPG", "join walk P1.JPG P3.JPG"] {
      _ = butterflies(command)
    }

    expect sightings_shown() == "P1.JPG P3.JPG | P2.JPG"
    move_photo("P1.JPG", ".P1.JPG")
    expect not butterflies("undo walk").stderr.contains("skipped")
    move_photo(".P1.JPG", "P1.JPG")
    expect butterflies("count walk").exit_code == 0
    expect sightings_shown() == "P1.JPG | P2.JPG | P3.JPG"
    for shown in ["P1.JPG | P2.JPG P3.JPG", "P1.JPG P2.JPG P3.JPG"] {
      expect butterflies("undo walk --setup setup").exit_code == 0 and sightings_shown() == shown
    }
  })
}

test "there's nothing to undo in a new walk, and an answer isn't a correction" {
  with_setup(identifiers: 2, () => {
    write_file("walk/notes.txt", "sunny\n")
    expect is_refused("undo walk", "nothing to undo")
    expect butterflies("count walk")
      == Run { exit_code: 0, stdout: "Meadow  0\nWood    0\nTotal   0\n", stderr: "" }

    shoot("P1.JPG", "10:00:00", "Ringlet")
    _ = butterflies("answer walk P1.JPG Ringlet --by Ann")
    expect is_refused("undo walk", "nothing to undo")
  })
}

test "undo says that it has been done, if the count after it fails" {
  correction = each("split walk P2.JPG", "join walk P1.JPG P4.JPG")
  with_setup(identifiers: 2, () => {
    shoot_ringlet_and_white()
    shoot("P4.JPG", "11:00:00", "Ringlet")
    _ = butterflies(correction)
    write_file("walk/results/answers.json", "damaged")
    run = butterflies("undo walk")
    expect run.exit_code == 2 and run.stderr.contains("the latest correction was taken back")
    expect run.stdout == "" and run.stderr.contains("answers.json is damaged: ")
    expect is_refused("undo walk", "nothing to undo")
  })
}

test "corrections that can't be read stop every command, and aren't overwritten" {
  command = each("count walk", "split walk P2.JPG", "join walk P1.JPG P4.JPG", "undo walk")
  damage = each("", "\{\}", `{"all": [{"merge": []}]}`)
  with_setup(identifiers: 2, () => {
    shoot_ringlet_and_white()
    shoot("P4.JPG", "11:00:00", "Ringlet")
    write_file("walk/results/corrections.json", damage)
    expect is_refused(command, "corrections.json is damaged: ")
  })
}

test "whatever fails, a correction is saved or undone whole, and the earlier ones are kept" {
  (command, done) = each(
    ("join walk P1.JPG P3.JPG", "P1.JPG P3.JPG | P2.JPG"),
    ("undo walk", "P1.JPG | P2.JPG P3.JPG"),
  )
  with_setup(identifiers: 2, () => {
    shoot_ringlet_and_white()
    for name in ["P2.JPG", "P3.JPG"] { _ = butterflies("split walk {name}") }
    run = simulate(() => butterflies(command))
    expect butterflies("count walk --within 0s").exit_code == 1
    expect sightings_shown() == done
      or (run.exit_code != 1 and sightings_shown() == "P1.JPG | P2.JPG | P3.JPG")
  })
}

test "two corrections at once take turns" {
  other = each("join walk P1.JPG P4.JPG", "undo walk")
  with_setup(identifiers: 2, () => {
    shoot_ringlet_and_white()
    shoot("P4.JPG", "11:00:00", "Ringlet")
    _ = butterflies("split walk P3.JPG")
    check_concurrent("split walk P2.JPG", other, busy: ["another run"])
  })
}
