// Trying a call again, and giving up on an identifier that's down.
import server/scenarios { Behavior, Peers, set_peer_behavior }
import ./fake_identifiers { Identifiers, pictures_seen_by }
import ./helpers {
  butterflies, choose_for_beta, saved, shoot, shoot_sighting, shoot_sightings, with_setup,
}

with scenarios
with Peers = Identifiers {}

test "a call that may work later is tried three times, and any other once" {
  (status, tries) = each((429, 3), (502, 3), (503, 3), (504, 3), (400, 1), (401, 1), (500, 1))
  with_setup(() => {
    shoot_sightings(1, "Peacock|{status}|Peacock")
    expect butterflies("count walk").exit_code == 1
    expect pictures_seen_by("beta").words().count() == tries
  })
}

test "a status is an outage if any other picture would meet it too" {
  (status, is_outage) = each(
    (400, false),
    (401, true),
    (403, true),
    (404, true),
    (429, true),
    (500, false),
    (502, true),
    (503, true),
    (504, true),
  )
  with_setup(() => {
    choose_for_beta("at_once", 1)
    shoot_sightings(6, "Peacock|{status}|Peacock")
    expect butterflies("count walk").exit_code == 1
    expect Peers.asked.has("beta 05a") == not is_outage
  })
}

test "an identifier that hangs is given up on, and the others finish" {
  with_setup(() => {
    shoot_sightings(40, "Peacock")
    set_peer_behavior("beta", Behavior { delay: 24h })
    start = Clock.now()
    run = butterflies("count walk")
    expect Clock.now() - start < 20m and run.stderr.contains("beta: ")
    expect run.exit_code == 1 and run.counts().contains("Peacock (Aglais io) 40")
  })
}

// Each letter is a sighting, and says what beta does with it. The others see a Peacock.
fn shoot_for_beta(letters: Str) {
  for i, letter in letters.bytes {
    sight = match letter {
      'r' => "Peacock"
      'd' => "422"  // It declines, which is a reply too.
      'o' => "401"  // an outage
      'e' => "500"  // an error that's only about this picture
      else => panic("that's not one of the letters")
    }

    shoot_sighting(i, ["Peacock|{sight}|Peacock"])
  }
}

test "an identifier is left alone after five outages with no reply between them, and no sooner" {
  (letters, asked) = each(
    ("ooooorr", 5),
    ("ooooroooorooooor", 15),
    ("oooodoooor", 10),
    ("eeeeeer", 7),
    ("ooooeorr", 6),
  )
  with_setup(() => {
    choose_for_beta("at_once", 1)
    shoot_for_beta(letters)
    run = butterflies("count walk")
    expect run.exit_code == 1 and run.counts().contains("Peacock (Aglais io) {letters.size}")
    expect pictures_seen_by("beta").words().count() == asked
  })
}

test "a reply that was already on its way doesn't bring back an identifier that's left alone" {
  with_setup(() => {
    shoot("best.jpg", "09:00:00", "Peacock|slow|Pieris", quality: 1)
    shoot("next.jpg", "09:00:05", "Peacock")
    shoot_for_beta("ooooo")
    expect butterflies("count walk").exit_code == 1
    expect pictures_seen_by("beta").words().list().sorted().join(" ") == "00a 01a 02a 03a 04a best"
    expect saved("sightings.csv").contains("Peacock,the identifiers agree,1,best.jpg | next.jpg")
  })
}
