// What's saved for people to read.
import codec
import system
import server/scenarios { Peers, read_file, read_file_bytes, remove_file, set_peer, start_command }
import ./fake_identifiers { Identifiers }
import ./helpers {
  all_in_wood, between, butterflies, copy_photo, meadow, questions_asked, saved, shoot,
  shoot_hard_walk, shoot_mixed_walk, shoot_sighting, shoot_sightings, sightings_shown, with_setup,
}

with scenarios
with Peers = Identifiers {}

// ## The spreadsheets

test "the counts and the sightings behind them are saved for a spreadsheet" {
  with_setup(() => {
    shoot_mixed_walk()
    shoot("4.jpg", "10:31:00", "Brown Hairstreak")
    shoot("5.jpg", "10:32:00", "Small White|Pieris napi|Orange-tip")
    shoot("6.jpg", "10:33:00", "Inachis io")
    expect butterflies("count walk").exit_code == 0
    expect saved("counts.csv").lines() == [
      "stretch,name,common_name,rank,count",
      "Meadow,Pieris rapae,Small White,species,1",
      "Wood,Thecla,,genus,1",
      "Wood,Aglais io,Peacock,species,2",
      "Wood,Pieridae,,family,1",
    ]
    expect saved("sightings.csv").lines()[..5] == [
      "date,time,stretch,name,common_name,basis,missing_replies,photographs",
      "2027-07-17,10:00:00,Meadow,Pieris rapae,Small White,the identifiers agree,0,1.jpg | 2.jpg",
      "2027-07-17,10:30:00,Wood,Aglais io,Peacock,the identifiers agree,0,3.jpg",
      "2027-07-17,10:31:00,Wood,Thecla,,Brown Hairstreak (Thecla betulae) would be out of season,0,4.jpg",
      "2027-07-17,10:32:00,Wood,Pieridae,,no species has enough support,0,5.jpg",
    ]
  })
}

// ## The page of sightings

test "sightings.html has each sighting, and all its photographs in time order" {
  with_setup(() => {
    shoot("a.jpg", "10:30:00", "Pieris")
    shoot("e.jpg", "10:00:00", "Peacock", place: meadow)
    for name in ["d", "c/1", "c"] { shoot("{name}.jpg", "10:00:04", "Peacock", place: meadow) }
    shoot("b.jpg", "10:00:09", "Peacock", quality: 1, place: meadow)
    copy_photo("b.jpg", "copy of b.jpg")
    expect butterflies("count walk").exit_code == 0
    expect sightings_shown() == "e.jpg c.jpg c/1.jpg d.jpg b.jpg | a.jpg"

    page = saved("sightings.html")
    expect between(page, "<h2>", "</h2>") == ["Peacock (Aglais io)", "Pieris (genus)"]
    expect between(page, "<p>", "</p>") == [
      "Meadow, 2027-07-17 at 10:00:00: the identifiers agree",
      "Wood, 2027-07-17 at 10:30:00: no species has enough support",
    ]
    expect between(page, "<br>", "<").join(" ")
      == "10:00:00 10:00:04 10:00:04 10:00:04 10:00:09 10:30:00"
    expect page.count(`loading="lazy"`) == 6 and not page.contains("data:")

    _ = butterflies("answer walk a.jpg Small White --by <Ann>")
    expect saved("sightings.html").contains("10:30:00: named by &lt;Ann&gt;")
  })
}

test "sightings.html leads to a photograph whatever it's called, from the results folder" {
  (name, address) = each(
    ("white #2 100%.JPG", "../white%20%232%20100%25.JPG"),
    ("a b/c?d=%41.jpg", "../a%20b/c%3Fd%3D%2541.jpg"),
    (`<i>"&'.jpg`, "../%3Ci%3E%22%26%27.jpg"),
    (`http:\é.jpg`, "../http%3A%5C%C3%A9.jpg"),
    (system.decode_file_name(concat(["caf", [0xe9], ".jpg"])), "../caf%E9.jpg"),
  )
  with_setup(() => {
    shoot(name, "10:00:00", "Peacock", label: "a")
    expect butterflies("count walk").exit_code == 0
    page = saved("sightings.html")
    expect between(page, `<img src="`, `"`) == [address]
    expect between(page, `<a href="`, `"`) == [address] and not page.contains("<i>")
  })
}

test "sightings.html is made again when the last photograph has gone" {
  with_setup(() => {
    shoot_sightings(1, "Peacock")
    _ = butterflies("count walk")
    remove_file("walk/00a.jpg")
    _ = butterflies("count walk")
    expect sightings_shown() == "" and saved("sightings.html").contains("no sightings")
  })
}

// ## The experts' page

test "experts get only the hardest few, with the pictures and what the identifiers said" {
  with_setup(() => {
    shoot_hard_walk()
    run = butterflies("count walk")
    expect run.exit_code == 0 and run.stdout.contains("2 of 3 hard sightings")
    expect questions_asked() == ["early.jpg", "odd.jpg"]

    page = saved("questions.html")
    expect page.contains("20 July to 30 September") and page.contains("beta: Brown Hairstreak 90%")
    expect page.contains("&lt;b&gt;Silver Y") and page.count("<img") == 3
    expect page.contains(codec.base64(read_file_bytes("walk/under.jpg") else panic("it's there")))
  })
}

test "experts see each identifier's own reply beside its name" {
  with_setup(() => {
    shoot_sighting(0, ["Pieris|422|Pieridae", "500|Peacock|Pieris"])
    _ = butterflies("count walk")
    expect between(saved("questions.html"), "<li>", "<") == [
      "alpha: Pieris 90%",
      "beta: declined the picture",
      "gamma: Pieridae 90%",
      "alpha: no reply",
      "beta: Peacock 90%",
      "gamma: Pieris 90%",
    ]
  })
}

test "a doubtful name is counted under its genus, and gets a question" {
  with_setup(identifiers: 2, () => {
    shoot("P1.JPG", "10:00:00", "Pieris napi aggregate")
    expect butterflies("count walk").summary()
      == "{all_in_wood(1, "Pieris (genus) 1")}; sent alpha P1; sent beta P1; asks P1.JPG"
  })
}

test "experts aren't asked to stand in for identifiers that are down" {
  with_setup(() => {
    shoot_hard_walk()
    for name in ["alpha", "beta"] { set_peer(name, :status(503)) }
    expect butterflies("count walk").exit_code == 1 and questions_asked().is_empty()
  })
}

test "the experts' page is saved even if nobody reads the table" {
  with_setup(() => {
    shoot_sightings(1, "Pieris")
    run = start_command("count walk")
    run.close_output()
    expect run.wait_for_exit(1m) == 2
    expect read_file("walk/results/questions.html") is not none and questions_asked() == ["00a.jpg"]
  })
}
