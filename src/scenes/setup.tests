// The setup folder: its mistakes, and each setting at its default and at other values.
import server/scenarios { Behavior, Peers, set_peer, set_peer_behavior, write_file }
import ../samples { path_csv, species_csv }
import ./fake_identifiers { Identifiers, identifier_names, pictures_seen_by }
import ./helpers {
  butterflies, choose, choose_for_beta, questions_asked, saved, shoot, shoot_sightings, text_of,
  with_setup,
}

with scenarios
with Peers = Identifiers {}

// ## Mistakes

test "a mistake in the setup is reported with its file" {
  (file, text, message) = each(
    ("settings.json", `{"identifiers": [], "support_percent": 50}`, "support_percent"),
    ("settings.json", `{"identifiers": []}`, "at least 2"),
    ("settings.json", `{"identifiers": [{"name": "../a", "url": "https://a.example"}]}`, "hyphens"),
    (
      "settings.json",
      `{"identifiers": [{"name": "a", "url": "https://a.example"}, {"name": "b", "url": "https://a.example"}]}`,
      "b repeats",
    ),
    ("settings.json", `{"identifiers": [], "max_question": 5}`, "max_question"),
    ("species.csv", "family,genus,species,season\nA,B,c,May", "line 2: expected a season"),
    ("path.csv", "stretch,latitude,longitude\nA,north,0", "latitude"),
    (
      "settings.json",
      `{"identifiers": [{"name": "a", "url": "https://a.example"}, {"name": "a", "url": "https://b.example"}]}`,
      "a repeats",
    ),
    ("settings.json", `{"identifiers": [{"name": "a", "url": "https://a.example"}]}`, "at least 2"),
  )
  with_setup(() => {
    shoot("a.jpg", "10:00:00")
    write_file("setup/{file}", text)
    run = butterflies("count walk")
    expect run.exit_code == 2 and run.stderr.contains(file) and run.stderr.contains(message)
  })
}

test "one service can't be listed twice by spelling its url another way" {
  (other, is_the_same) = each(
    ("https://A.Example/id", true),
    ("https://a.example./id", true),
    ("https://a.example:443/id", true),
    ("https://a.example/id/", true),
    ("http://a.example/id", true),
    ("http://A.example/id/", true),
    ("https://a.example:8443/id", false),
    ("https://a.example/id2", false),
    ("https://a.example/id?model=2", false),
  )
  with_setup(() => {
    shoot("a.jpg", "10:00:00")
    listed =
      `{"identifiers": [{"name": "a", "url": "https://a.example/id"}, {"name": "b", "url": "URL"}]}`
    write_file("setup/settings.json", listed.replace("URL", other))
    run = butterflies("count walk --within 0s")
    expect (run.exit_code, run.stderr.contains("b repeats"))
      == if is_the_same { (2, true) } else { (1, false) }
  })
}

// ## Settings

test "support_percent decides the name, and whether another angle is tried" {
  // Small White has 60% after one picture and 75% after two, and Pieris always has 90%.
  (percent, name, pictures) = each(
    (60, "Small White", "top"),
    (61, "Small White", "top under"),
    (75, "Small White", "top under"),
    (76, "Pieris (genus)", "top under"),
    (91, "Unidentified", "top under"),
  )
  with_setup(() => {
    choose("support_percent", percent)
    shoot("top.jpg", "10:00:00", "Small White|Small White|Green-veined White", quality: 1)
    shoot("under.jpg", "10:00:05", "Small White")
    expect butterflies("count walk").counts().contains(name)
    expect pictures_seen_by("alpha") == pictures
  })
}

test "a name needs 70% unless that's set" {
  (score, name) = each(("0.7", "Peacock"), ("0.699999", "Unidentified"))
  with_setup(() => {
    shoot_sightings(1, "Peacock")
    body = `{"candidates": [{"name": "Peacock", "score": SCORE}]}`.replace("SCORE", score)
    for identifier in identifier_names { set_peer_behavior(identifier, Behavior { body }) }
    expect butterflies("count walk").counts().contains(name)
  })
}

test "max_pause_seconds decides where a sighting ends" {
  (seconds, total): (Int?, Int) = each((0, 5), (9, 4), (none, 3), (11, 2), (30, 1))
  with_setup(() => {
    choose("max_pause_seconds", seconds)
    for second in ["00", "01", "11", "22", "52"] {
      shoot("{second}.jpg", "10:00:{second}", "Peacock")
    }

    expect butterflies("count walk").counts().ends_with("Total {total}")
  })
}

test "max_pictures limits what the identifiers and the experts are shown" {
  (limit, pictures): (Int?, Str) = each((1, "0"), (none, "0 1 2"), (4, "0 1 2 3"), (9, "0 1 2 3 4"))
  with_setup(() => {
    choose("max_pictures", limit)
    for i in 0..5 { shoot("{i}.jpg", "10:00:0{i}", "Small White|Pieris napi") }

    expect butterflies("count walk").exit_code == 0
    expect identifier_names.all(name => pictures_seen_by(name) == pictures)
    expect saved("questions.html").count("<img") == pictures.words().count()
  })
}

test "max_questions limits the questions" {
  (limit, asked): (Int?, Int) = each((0, 0), (none, 5), (6, 6), (9, 7))
  with_setup(() => {
    choose("max_questions", limit)
    shoot_sightings(7, "Pieris")
    expect butterflies("count walk").stdout.contains("{asked} of 7 hard sightings")
    expect questions_asked().size == asked
  })
}

test "max_meters_from_path decides what's on the path" {
  (meters, on_path): (Int?, Int) = each((90, 0), (none, 1), (110, 2))
  with_setup(() => {
    choose("max_meters_from_path", meters)
    shoot("98 m.jpg", "10:00:00", place: (51.0025, 0.0014))
    shoot("105 m.jpg", "11:00:00", place: (51.0025, 0.0015))
    expect butterflies("count walk").counts().starts_with("Meadow {on_path};")
  })
}

test "at_once limits its own identifier alone" {
  at_once = each(1, 4)
  with_setup(() => {
    choose_for_beta("at_once", at_once)
    shoot_sightings(5, "Peacock")
    expect butterflies("count walk").exit_code == 0

    first_wave = Peers.asked[..Peers.times.count(time => time - Peers.times[0] < 500ms)]
    expect identifier_names.map(name => first_wave.count(call => call.starts_with(name)))
      == [2, at_once, 2]
  })
}

test "timeout_seconds is how long its own identifier may take" {
  (seconds, takes, is_heard): (Int?, Duration, Bool) =
    each((none, 119s, true), (none, 121s, false), (5, 6s, false), (300, 299s, true))
  with_setup(() => {
    choose_for_beta("timeout_seconds", seconds)
    shoot_sightings(1, "Peacock")
    set_peer("alpha", :slow(60s))
    set_peer_behavior("beta", Behavior { delay: takes - 1s })  // The fake adds a second of its own.
    run = butterflies("count walk")
    expect run.exit_code == (if is_heard { 0 } else { 1 }) and not run.stderr.contains("alpha")
  })
}

test "--setup names the folder of every file in the setup" {
  with_setup(() => {
    settings = text_of("setup/settings.json").replace("]", `], "support_percent": 60`)
    write_file("other/settings.json", settings)
    write_file("other/species.csv", species_csv.replace("Peacock,", "Tagpfauenauge,"))
    write_file("other/path.csv", path_csv.replace("Wood", "Wald"))
    shoot("a.jpg", "10:00:00", "Aglais io|Aglais io|Pieris")
    expect butterflies("count walk --setup other").counts()
      == "Meadow 0; Wald 1; Tagpfauenauge (Aglais io) 1; Total 1"
  })
}
