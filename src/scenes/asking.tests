// Which pictures go to the identifiers, and what comes of their replies.
import server/scenarios { Behavior, Peers, checkpoint, set_peer, set_peer_behavior, write_file }
import ./fake_identifiers { Identifiers, identifier_names, pictures_seen_by }
import ./helpers {
  Run, butterflies, label_of, replace_in, shoot, shoot_sighting, shoot_sightings, with_setup,
}

with scenarios
with Peers = Identifiers {}

test "only the best picture is sent when they agree" {
  with_setup(() => {
    shoot("blur.jpg", "10:00:00", "Pieris")
    shoot("sharpest.jpg", "10:00:01", "Peacock", quality: 1)
    run = butterflies("count walk")
    expect (run.exit_code, run.counts()) == (0, "Meadow 0; Wood 1; Peacock (Aglais io) 1; Total 1")
    expect Peers.asked.sorted() == ["alpha sharpest", "beta sharpest", "gamma sharpest"]
  })
}

test "when they disagree, other angles are tried until one settles it" {
  with_setup(() => {
    shoot("top.jpg", "10:00:00", "Small White|Small White|Green-veined White", quality: 2)
    shoot("same.jpg", "10:00:01", "Small White|Small White|Pieris napi", quality: 1)
    shoot("under.jpg", "10:00:05", "Small White")
    expect butterflies("count walk").counts().contains("Small White (Pieris rapae) 1")
    expect pictures_seen_by("alpha") == "top under"
  })
}

test "after three angles the name rises to the group that they agree on" {
  with_setup(() => {
    for i in 0..5 {
      shoot("{i}.jpg", "10:00:0{i}", "Small White|Pieris napi|Orange-tip")
    }

    expect butterflies("count walk").counts().contains("Pieridae (family) 1")
    expect pictures_seen_by("gamma") == "0 1 2"
  })
}

test "the identifiers work at the same time, each on two pictures" {
  with_setup(() => {
    shoot_sightings(6, "Peacock")
    expect butterflies("count walk").exit_code == 0
    expect Peers.times.chunks(6).all(wave => wave[5] - wave[0] < 500ms)
    expect Peers.times.size == 18 and Peers.times[6] - Peers.times[0] >= 1s
  })
}

test "a key goes to its own identifier alone" {
  with_setup(() => {
    shoot_sightings(1, "Peacock")
    write_file("setup/keys/beta", "placeholder-key\n")
    since = checkpoint()
    expect butterflies("count walk").exit_code == 0
    expect since.outgoing_calls("POST").count(call => call.contains("Bearer placeholder-key")) == 1
  })
}

test "the others name it when one identifier fails, and the user is told" {
  (behavior, message) = each(
    (Behavior { response: :status(401) }, "beta: it answered with status 401"),
    (Behavior { body: "<html>" }, "beta: its reply can't be read"),
    (Behavior { body: `{"candidates": [{"name": "Pieris", "score": 90}]}` }, "score"),
  )
  with_setup(() => {
    shoot_sightings(1, "Peacock")
    set_peer_behavior("beta", behavior)
    run = butterflies("count walk")
    expect run.exit_code == 1 and run.counts().contains("Peacock (Aglais io) 1")
    expect run.stderr.contains(message) and run.stderr.contains("missing for 1 sighting")
  })
}

test "an identifier may decline a picture" {
  with_setup(() => {
    shoot_sightings(1, "Peacock")
    set_peer("beta", :status(each(413, 422)))
    run = butterflies("count walk")
    expect run.exit_code == 0 and run.counts().contains("Peacock (Aglais io) 1")
  })
}

// ## An identifier that names nothing

fn named_nothing(identifier: Str, pictures: Int) -> Text {
  advice = "Once it's put right, it needs a new name in settings.json to be asked again"
  "butterflies: {identifier}: named nothing in {pictures} pictures. {advice}\n"
}

test "I'm told of an identifier that declines every picture, and a new name has it asked again" {
  with_setup(identifiers: 2, () => {
    shoot_sightings(20, "Peacock")
    set_peer("beta", :status(422))
    run = butterflies("count walk")
    expect (run.exit_code, run.counts()) == (0, "Meadow 0; Wood 20; Unidentified 20; Total 20")
    expect run.stderr == named_nothing("beta", 20)

    set_peer("beta", :ok)
    replace_in("setup/settings.json", `"beta"`, `"delta"`)
    mended = butterflies("count walk")
    expect (mended.counts(), mended.stderr)
      == ("Meadow 0; Wood 20; Peacock (Aglais io) 20; Total 20", "")
  })
}

test "saved replies that name nothing are mentioned while five of them are used" {
  with_setup(identifiers: 2, () => {
    for number in 1..=5 {
      sight = if number < 5 { "Peacock|422" } else { "Peacock|nothing" }
      shoot("P{number}.JPG", "10:0{number}:00", sight)
    }

    first = butterflies("count walk")
    expect (first.exit_code, first.counts()) == (0, "Meadow 0; Wood 5; Unidentified 5; Total 5")
    expect first.stderr == named_nothing("beta", 5)
    expect butterflies("count walk") == Run { ..first, calls: [] }

    run = butterflies("answer walk P1.JPG Peacock")
    expect run.counts() == "Meadow 0; Wood 5; Peacock (Aglais io) 1; Unidentified 4; Total 5"
    expect (run.exit_code, run.stderr) == (0, "")
  })
}

test "every command that counts mentions it, and other angles count as pictures" {
  with_setup(identifiers: 2, () => {
    for number in 0..3 { shoot_sighting(number, ["Peacock|422", "Peacock|nothing"]) }
    for (command, pictures) in [
      ("count walk", 6),
      ("split walk 00b.jpg", 6),
      ("answer walk 00a.jpg Peacock", 5),
      ("join walk 00b.jpg 01a.jpg", 5),
      ("undo walk", 5),
    ] {
      run = butterflies(command)
      expect (run.exit_code, run.stderr) == (0, named_nothing("beta", pictures))
    }
  })
}

table Blank     | sight: Str {
  too_large     | "413"
  declined      | "422"
  no_candidates | "nothing"
  no_reply      | "500"
}

type Position = Size where it < 8

// One identifier's replies. It has a candidate for at most one picture, and that may be unlisted.
data Useless { blanks: [Blank; 8], exception: Position?, is_listed: Bool }

fn Useless.sight(self, picture: Int) -> Str {
  if @exception != picture { return @blanks[picture].sight }
  if @is_listed { "Peacock" } else { "Silver Y" }
}

test "an identifier is mentioned just if five or more of its replies are used, and none has a name" (
  services: [Useless; 3],
  answered: [Position; 3],
) {
  with_setup(() => {
    var used = List.filled_by(8, picture => picture)
    for picture in used {
      shoot_sighting(picture, [services.map(service => service.sight(picture)).join("|")])
    }

    var run = butterflies("count walk")
    for picture in answered {
      var expected = List<Text>()
      for desk, service in services {
        replies = used.map(number => service.sight(number)).filter(sight => sight != "500")
        if replies.size >= 5 and not replies.has("Peacock") and not replies.has("Silver Y") {
          expected.push(named_nothing(identifier_names[desk], replies.size))
        }
      }

      expect run.stderr.lines()
          .filter(line => line.contains("named nothing"))
          .map(line => "{line}\n")
        == expected
      is_missing = used.any(number => services.any(service => service.sight(number) == "500"))
      expect run.exit_code == if is_missing { 1 } else { 0 }

      run = butterflies("answer walk {label_of(picture, 0)}.jpg Peacock")
      used.retain(number => number != picture)
    }
  })
}
