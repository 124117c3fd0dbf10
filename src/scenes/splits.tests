// Splitting a sighting.
import server/scenarios { Peers, read_file_bytes, remove_file, write_file }
import ./fake_identifiers { Identifiers }
import ./helpers {
  all_in_wood, butterflies, choose, copy_photo, is_refused, move_photo, numbers_shown, one_ringlet,
  ringlet_and_white, saved, shoot, shoot_ringlet_and_white, sightings_shown, with_setup,
}

with scenarios
with Peers = Identifiers {}

test "a split makes a sighting that's named like any other, and follows its picture" {
  with_setup(identifiers: 2, () => {
    shoot_ringlet_and_white()
    expect butterflies("count walk").summary() == "{one_ringlet}; sent alpha P1; sent beta P1"
    expect butterflies("split walk P2.JPG").summary()
      == "exit 1; Meadow 0; Wood 2; Ringlet (Aphantopus hyperantus) 1; Unidentified 1; Total 2"
    expect butterflies("count walk").summary() == "{ringlet_and_white}; sent alpha P2; sent beta P2"
    expect is_refused("split walk P2.JPG", "P2.JPG is already the first")

    move_photo("P2.JPG", ".out of sight")
    expect butterflies("count walk").summary() == "{ringlet_and_white}; sent alpha P3; sent beta P3"
    expect butterflies("count walk").stderr == ""

    move_photo(".out of sight", "white #2 100%.JPG")
    expect butterflies("count walk").summary() == ringlet_and_white
      and butterflies("count walk").stderr == ""
    expect sightings_shown() == "P1.JPG | white #2 100%.JPG P3.JPG"
    expect saved("sightings.html").contains(`src="../white%20%232%20100%25.JPG"`)
  })
}

test "a split may name any copy, and doesn't pass to a picture that takes its file name" {
  with_setup(identifiers: 2, () => {
    shoot_ringlet_and_white()
    move_photo("P2.JPG", "copies/2.JPG")
    shoot_ringlet_and_white()
    _ = butterflies("split walk copies/2.JPG")
    remove_file("walk/copies/2.JPG")
    expect butterflies("count walk").stderr == "" and sightings_shown() == "P1.JPG | P2.JPG P3.JPG"

    shoot("P2.JPG", "10:00:03", "another")
    expect butterflies("count walk").stderr == "" and sightings_shown() == "P1.JPG P2.JPG | P3.JPG"

    for number in 1..=3 { shoot("P{number}.JPG", "10:00:0{3 * number}", "retouched") }
    run = butterflies("count walk")
    expect run.exit_code == 0
    expect run.stderr
      == "butterflies: a split is skipped, since copies/2.JPG has gone or been edited\n"
    expect sightings_shown() == "P1.JPG P2.JPG P3.JPG"
  })
}

test "a split is applied to new photographs, and passed over while the pauses make it anyway" {
  with_setup(identifiers: 2, () => {
    shoot_ringlet_and_white()
    _ = butterflies("split walk P2.JPG")
    choose("max_pause_seconds", 1)
    expect butterflies("count walk").stderr == ""
    expect sightings_shown() == "P1.JPG | P2.JPG | P3.JPG"

    choose("max_pause_seconds", none)
    shoot("P4.JPG", "10:00:03", "Ringlet")
    shoot("P5.JPG", "10:00:15", "Small White")
    expect butterflies("count walk").summary() == ringlet_and_white
    expect sightings_shown() == "P1.JPG P4.JPG | P2.JPG P3.JPG P5.JPG"
  })
}

test "a split is refused for a file that's in no sighting" {
  with_setup(identifiers: 2, () => {
    write_file("walk/notes.txt", "sunny\n")
    expect is_refused("split walk IMG_9.JPG", "IMG_9.JPG")
    expect is_refused("split walk notes.txt", "notes.txt")
  })
}

// ## A split keeps its sides

const peacock_and_brimstone =
  "exit 0; Meadow 0; Wood 2; Peacock (Aglais io) 1; Brimstone (Gonepteryx rhamni) 1; Total 2"

const one_brimstone = "exit 0; Meadow 0; Wood 1; Brimstone (Gonepteryx rhamni) 1; Total 1"

fn split_peacock_from_brimstone() {
  shoot("IMG_1.JPG", "10:00:00", "Peacock", quality: 1)
  shoot("IMG_2.JPG", "10:00:05", "Brimstone", quality: 2)
  shoot("IMG_3.JPG", "10:00:05", "Brimstone", quality: 3)
  _ = butterflies("split walk IMG_2.JPG")
  expect butterflies("count walk").summary().starts_with(peacock_and_brimstone)
}

test "renaming or copying a picture doesn't move it across a split" {
  is_copied = each(false, true)
  with_setup(identifiers: 2, () => {
    split_peacock_from_brimstone()
    if is_copied {
      copy_photo("IMG_3.JPG", "Best/IMG_3.JPG")
    } else {
      move_photo("IMG_3.JPG", "Brimstone.JPG")
    }

    expect butterflies("count walk").summary() == peacock_and_brimstone
  })
}

test "a split within one second outlasts renaming, and can be joined again" {
  with_setup(identifiers: 2, () => {
    shoot("IMG_1.JPG", "10:00:00", "Peacock", quality: 1)
    shoot("IMG_2.JPG", "10:00:00", "Brimstone", quality: 2)
    _ = butterflies("split walk IMG_2.JPG")
    expect butterflies("count walk").summary().starts_with(peacock_and_brimstone)

    move_photo("IMG_2.JPG", "Brimstone.JPG")
    expect butterflies("count walk").summary() == peacock_and_brimstone
    expect butterflies("join walk IMG_1.JPG Brimstone.JPG").summary() == one_brimstone
    expect sightings_shown() == "Brimstone.JPG IMG_1.JPG"
    expect butterflies("undo walk").summary() == peacock_and_brimstone
  })
}

test "a retouched picture goes on the later side, and stays there when the originals have gone" {
  with_setup(identifiers: 2, () => {
    split_peacock_from_brimstone()
    shoot("IMG_2-edit.JPG", "10:00:05", "Brimstone", quality: 4)
    expect butterflies("count walk").summary().starts_with(peacock_and_brimstone)
    expect sightings_shown() == "IMG_1.JPG | IMG_2-edit.JPG IMG_2.JPG IMG_3.JPG"

    for name in ["IMG_2.JPG", "IMG_3.JPG"] { remove_file("walk/{name}") }
    expect butterflies("count walk").summary() == peacock_and_brimstone
      and butterflies("count walk").stderr == ""
    expect butterflies("undo walk").summary() == one_brimstone
  })
}

test "deleting the picture that a split named doesn't strike out the butterfly before it" {
  with_setup(identifiers: 2, () => {
    shoot("P1.JPG", "10:00:00", "Peacock")
    shoot("P2.JPG", "10:00:04", "nothing")
    shoot("P3.JPG", "10:00:06", "nothing")
    for command in ["count walk", "split walk P2.JPG", "answer walk P3.JPG not a butterfly"] {
      _ = butterflies(command)
    }

    remove_file("walk/P2.JPG")
    expect butterflies("count walk").summary()
      == "{all_in_wood(1, "Peacock (Aglais io) 1")}; Not butterflies: 1"
    expect butterflies("count walk").stderr == ""
  })
}

test "a split follows its pictures when the camera's times are put right" {
  with_setup(identifiers: 2, () => {
    shoot_ringlet_and_white()
    _ = butterflies("split walk P2.JPG")
    shoot("P1.JPG", "11:00:00", "Ringlet")
    shoot("P2.JPG", "11:00:06", "Small White")
    shoot("P3.JPG", "11:00:08", "Small White")
    shoot("P4.JPG", "11:00:03", "Ringlet")
    expect butterflies("count walk").stderr == ""
    expect sightings_shown() == "P1.JPG P4.JPG | P2.JPG P3.JPG"
  })
}

test "a split remembers its picture's time, to a fraction of a second and in any year" {
  (date, clock) =
    each(("2027:07:17", "10:00:00"), ("0000:01:01", "00:00:00"), ("9999:12:31", "23:59:59"))
  with_setup(identifiers: 2, () => {
    for (name, fraction) in [("a", "1"), ("b", "255"), ("c", "254"), ("d", "255")] {
      shoot("{name}.JPG", "{clock}.{fraction}", "Peacock", place: none, date: date)
      if name == "b" { _ = butterflies("split walk b.JPG") }
    }

    remove_file("walk/b.JPG")
    expect butterflies("count walk").stderr == "" and sightings_shown() == "a.JPG c.JPG | d.JPG"
  })
}

// ## Any chores, one after another

// Five pictures are taken at four times, so ties are common, and a deletion can open a pause.
type PictureNumber = Size where it < 5
type Instant = Size where it < 4

fn clock_at(instant: Instant) -> Text { "10:00:{(6 * instant).zero_pad(2)}" }

// A file is named by a letter and its picture's number, so the letter decides a tie.
type Letter = a | b | c

type Chore =
  | split(PictureNumber)
  | join(PictureNumber, PictureNumber)
  | undo
  | rename(PictureNumber, Letter)
  | duplicate(PictureNumber, Letter)
  | delete(PictureNumber)

// A split that's saved, with the pictures that it put on each side, or else a join.
type Given = split(earlier: List<Int>, later: List<Int>) | join

fn remove_copies_of(number: Int) {
  for letter in Letter.all {
    file = "walk/{letter.name}{number}.JPG"
    if read_file_bytes(file) is not none { remove_file(file) }
  }
}

test "whatever is renamed, copied or deleted, the pictures that a split parted stay apart" (
  instants: [Instant; 5],
  chores: [Chore; 12],
) {
  with_setup(identifiers: 2, () => {
    var files = List.filled_by(5, number => "b{number}"), given = List<Given>()
    for number, file in files {
      shoot("{file}.JPG", clock_at(instants[number]), "Peacock", label: "{number}")
    }

    _ = butterflies("count walk --within 0s")
    for chore in chores {
      was = numbers_shown()
      match chore {
        :split(number) => if butterflies("split walk {files[number]}.JPG").exit_code != 2 {
          whole = was.first_where(seen => seen.has(number)) else panic("it was shown")
          at = whole.find(number) else panic("it's in that one")
          given.push(:split(whole[..at], whole[at..]))
        }
        :join(one, other) => {
          run = butterflies("join walk {files[one]}.JPG {files[other]}.JPG")
          if run.exit_code != 2 { given.push(:join) }
        }
        :undo => expect (butterflies("undo walk").exit_code != 2) == (given.pop() is not none)
        // These also bring back a picture that was deleted.
        :rename(number, letter) | :duplicate(number, letter) => {
          if chore is :rename(_, _) { remove_copies_of(number) }
          files[number] = "{letter.name}{number}"
          shoot("{files[number]}.JPG", clock_at(instants[number]), "Peacock", label: "{number}")
        }
        :delete(number) => remove_copies_of(number)
      }

      run = butterflies("count walk --within 0s")
      now = numbers_shown()
      if chore is :rename(number, _) | :duplicate(number, _) and was.any(seen => seen.has(number)) {
        expect now.map(seen => seen.sorted()).sorted() == was.map(seen => seen.sorted()).sorted()
      }

      var skipped = 0
      for at, correction in given {
        :split(earlier, later) = correction else continue
        if not now.any(seen => seen.any(number => (earlier + later).has(number))) { skipped += 1 }
        if given[at..].has(:join) { continue }

        for seen in now {
          expect not (seen.any(number => earlier.has(number))
            and seen.any(number => later.has(number)))
        }
      }

      expect run.stderr.count("a split is skipped") == skipped
    }
  })
}
