// These tests run the real main on a simulated machine.
import json
import tasks
import server/scenarios {
  Behavior, CommandResult, Peers, check_concurrent, checkpoint, main_host, move_clock, remove_file,
  peer_address, read_file, read_file_bytes, run_command, set_peer, set_peer_behavior, start_command,
  wait, write_file,
}
import ./camera { Shot }
import ./photo
import ./samples { path_csv, species_csv }
import ./scenes/fake_identifiers {
  Identifiers, break_everywhere, identifier_names, pictures_seen_by,
}

with scenarios
with Peers = Identifiers {}

const meadow = (51.002, 0.0)
const wood = (51.01, 0.005)

// ## Running the tool

// `more` has further members, each after a comma, and `beta` has those of that identifier.
fn settings_json(more: Str = "", beta: Str = "", identifiers: Size = 3) -> Text {
  services = identifier_names[..identifiers].map(name => {
    own = if name == "beta" { beta } else { "" }
    "\{\"name\": {json.quote(name)}, \"url\": {json.quote(peer_address(name))}{own}\}"
  })

  "\{\"identifiers\": [{services.join(", ")}]{more}\}"
}

fn with_setup(scene: fn()) {
  settings_file = settings_json()
  files: [(Str, [u8])] = [
    ("setup/settings.json", settings_file),
    ("setup/species.csv", species_csv),
    ("setup/path.csv", path_csv),
  ]
  scenarios.run(main, autostart: false, files: files, scene)
}

// Takes a photograph on 5 June, at a time such as "10:31:07".
fn shoot(name: Str, clock: Str, place: (F64, F64)?, picture: Str) {
  write_file(
    "walk/{name}",
    Shot { taken: "2027:06:05 {clock}", place, picture: "#{picture}" }.jpeg(),
  )
}

// The printed table, without the spaces that line it up.
fn counts(run: CommandResult) -> Text {
  run.stdout.cut_text("\n\n").0.lines().map(line => line.words().list().join(" ")).join("; ")
}

// ## Asking the identifiers

// Each has a number for a label, and is a minute after the one before.
fn shoot_many(count: Int, sight: Str) {
  for i in 0..count {
    shoot("{i}.jpg", "10:{i.zero_pad(2)}:00", wood, "{i}:{sight}")
  }
}

// ## Running it again

fn digest_of(name: Str) -> Text {
  jpeg = read_file_bytes("walk/{name}") else panic("it's there")
  photo.read(name, jpeg).digest catch _ { panic("it's a photograph") }
}

// ## Pictures that fail

fn use_two_identifiers(more: Str = "") {
  write_file("setup/settings.json", settings_json(more, identifiers: 2))
}

// ## The reports

fn saved(name: Str) -> Text {
  (read_file("walk/results/{name}") else panic("{name} was saved")).trim_prefix("\u{feff}")
}

// Every piece of `text` that's between these two.
fn between(text: Str, start: Str, end: Str) -> List<Text> {
  text.split_text(start).list()[1..].map(rest => rest.cut_text(end).0)
}

// The files on sightings.html, as in "a.jpg b.jpg | c.jpg" for two sightings.
fn sightings_shown() -> Text {
  between(saved("sightings.html"), "<section>", "</section>")
    .map(section => between(section, "<figcaption>", "<br>").join(" "))
    .join(" | ")
}

// ## Experts

// The file names that head the page's questions.
fn questions_asked() -> List<Text> {
  saved("questions.html").split_text("<h2>").list()[1..].map(rest => rest.cut('<').0)
}

fn shoot_hard_walk() {
  write_file("setup/settings.json", settings_json(`, "max_questions": 2`))
  shoot("easy.jpg", "10:00:00", wood, "easy:Peacock")
  shoot("white.jpg", "10:01:00", wood, "white:Small White|Pieris napi")
  shoot("odd.jpg", "10:02:00", wood, "odd:<b>Silver Y</b>")
  shoot("early.jpg", "10:03:00", wood, "early:Brown Hairstreak")
  shoot("under.jpg", "10:03:05", wood, "blur:Thecla")
}

// ## Striking out

test "what isn't a butterfly leaves the counts, and stays in the lists of sightings" {
  words = each("not a butterfly", "NOT A Butterfly", "'Not  a butterfly'")
  with_setup(() => {
    shoot("a.jpg", "10:00:00", wood, "a:Pieris")
    shoot("moth.jpg", "11:00:00", wood, "moth:Pieris")
    shoot("bee.jpg", "12:00:00", none, "bee:Peacock")
    _ = run_command("answer walk moth.jpg {words} --by Ann")
    _ = run_command("answer walk bee.jpg {words} --by Bo")
    expect run_command("count walk") == CommandResult {
      stdout: """
        Meadow            0
        Wood              1
          Pieris (genus)  1
        Total             1

        Not butterflies: 2

        Questions for experts: 1 of 1 hard sighting, in walk/results/questions.html

        """,
    }

    expect pictures_seen_by("alpha") == "a" and questions_asked() == ["a.jpg"]
    expect saved("questions.html").contains(`reply "not a butterfly"`)
    expect saved("counts.csv").lines()[1..] == ["Wood,Pieris,,genus,1"]
    expect saved("sightings.csv").lines()[2]
      == "2027-06-05,11:00:00,Wood,Not a butterfly,,named by Ann,0,moth.jpg"
    expect between(saved("sightings.html"), "<h2>", "</h2>")
      == ["Pieris (genus)", "Not a butterfly", "Not a butterfly"]
  })
}

test "a later name brings a sighting back, and so does its own expert's doubt" {
  (answer, ending) = each(
    ("Small White --by Bo", "Small White (Pieris rapae) 1 Total 1"),
    ("unsure --by Ann", "Peacock (Aglais io) 1 Total 1"),
    ("unsure --by Bo", "Wood 0 Total 0 Not butterflies: 1"),
  )
  with_setup(() => {
    shoot_many(1, "Peacock")
    _ = run_command("count walk")
    _ = run_command("answer walk 0.jpg not a butterfly --by Ann")
    run = run_command("answer walk 0.jpg {answer}")
    expect run.exit_code == 0 and run.stdout.words().list().join(" ").ends_with(ending)
  })
}

test "the identifiers can't strike a sighting out" {
  with_setup(() => {
    shoot_many(1, "Not a butterfly")
    run = run_command("count walk")
    expect counts(run) == "Meadow 0; Wood 1; Unidentified 1; Total 1"
    expect not run.stdout.contains("Not butterflies") and questions_asked() == ["0.jpg"]
  })
}

// ## Correcting the sightings

const lane = (51.002, 0.0)

// These walks are on 17 July, with two identifiers, and a path that begins on Lane.
fn with_july_setup(scene: fn()) {
  with_setup(() => {
    use_two_identifiers()
    more_species = """
      Nymphalidae,Aphantopus,hyperantus,Ringlet,06-10..08-20,
      Nymphalidae,Maniola,jurtina,Meadow Brown,06-01..09-30,
      Nymphalidae,Pyronia,tithonus,Gatekeeper,07-01..08-31,
      Pieridae,Gonepteryx,rhamni,Brimstone,01-01..12-31,
      Pieridae,Pieris,brassicae,Large White,04-01..10-31,
      """
    write_file("setup/species.csv", "{species_csv}\n{more_species}")
    write_file("setup/path.csv", path_csv.replace("Meadow", "Lane").replace("Wood", "Meadow"))
    scene()
  })
}

// Takes P1, P2 or another up to P9. The lower its number, the better the picture.
fn shoot_p(number: Int, clock: Str, sight: Str, place: (F64, F64) = lane) {
  label = "P{number}:{sight}"
  picture = "#{label}".pad_start(100 - number)
  write_file("walk/P{number}.JPG", Shot { taken: "2027:07:17 {clock}", place, picture }.jpeg())
}

fn copy_photo(from: Str, to: Str) {
  write_file("walk/{to}", read_file_bytes("walk/{from}") else panic("it's there"))
}

fn move_photo(from: Str, to: Str) {
  copy_photo(from, to)
  remove_file("walk/{from}")
}

// The exit code, the counts without their scientific names, what was sent and what's asked.
fn outcome(command: Str) -> Text {
  earlier = Peers.asked.size
  run = run_command(command)
  var parts: List<Text> = ["exit {run.exit_code}"]
  for line in run.stdout.lines() {
    if line.is_empty() or line.starts_with("Questions") { continue }

    (name, rest) = line.cut('(')
    parts.push("{name}{rest?.cut(')').1 else ""}".words().list().join(" "))
  }

  for call in Peers.asked[earlier..].sorted() { parts.push("sent {call}") }
  for file in questions_asked() { parts.push("asks {file}") }
  parts.join("; ")
}

fn is_refused(command: Str, reason: Str) -> Bool {
  files = ["corrections.json", "answers.json", "counts.csv", "sightings.csv", "sightings.html"]
  before = files.map(name => read_file("walk/results/{name}"))
  run = run_command(command)
  (run.exit_code, run.stdout) == (2, "")
    and run.stderr.contains(reason)
    and files.map(name => read_file("walk/results/{name}")) == before
}

fn shoot_ringlet_and_white() {
  shoot_p(1, "10:00:00", "Ringlet")
  shoot_p(2, "10:00:06", "Small White")
  shoot_p(3, "10:00:08", "Small White")
}

const one_ringlet = "exit 0; Lane 1; Ringlet 1; Meadow 0; Total 1"
const ringlet_and_white = "exit 0; Lane 2; Ringlet 1; Small White 1; Meadow 0; Total 2"

fn shoot_ringlet_twice() {
  shoot_p(1, "10:00:00", "Ringlet")
  shoot_p(2, "10:00:20", "Small White")
  shoot_p(3, "10:00:40", "Ringlet", place: wood)
}

test "a joined sighting can be struck out as a whole, and stays joined" {
  with_july_setup(() => {
    shoot_ringlet_twice()
    _ = run_command("join walk P1.JPG P3.JPG")
    _ = run_command("answer walk P3.JPG not a butterfly --by Ann")
    expect outcome("count walk")
      == "exit 0; Lane 1; Small White 1; Meadow 0; Total 1; Not butterflies: 1; sent alpha P2; sent beta P2"
  })
}

test "a split takes a part out of a sighting that's struck out" {
  with_july_setup(() => {
    shoot_p(1, "10:00:00", "Ringlet")
    shoot_p(2, "10:01:00", "nothing")
    shoot_p(3, "10:01:06", "nothing")
    two = "exit 0; Lane 2; Ringlet 1; Unidentified 1; Meadow 0; Total 2"
    _ = run_command("count walk")
    expect outcome("count walk") == "{two}; asks P2.JPG"
    expect outcome("answer walk P2.JPG Not a Butterfly --by Ann")
      == "{one_ringlet}; Not butterflies: 1"
    expect is_refused("join walk P1.JPG P3.JPG", "P3.JPG is in a sighting that's struck out")
    expect is_refused("join walk P3.JPG P1.JPG", "P3.JPG is in a sighting that's struck out")
    expect outcome("split walk P3.JPG") == "{two}; Not butterflies: 1; asks P3.JPG"
    expect outcome("answer walk P2.JPG unsure --by Ann")
      == "exit 0; Lane 3; Ringlet 1; Unidentified 2; Meadow 0; Total 3; asks P3.JPG"
  })
}

fn move_setup_to(folder: Str) {
  for name in ["settings.json", "species.csv", "path.csv"] {
    write_file("{folder}/{name}", read_file("setup/{name}") else panic("it's there"))
    remove_file("setup/{name}")
  }
}

// ## The walker's own answers

const own_basis = "the walker's own answer"

// Each sighting's basis in sightings.csv, which has to be the one on sightings.html too.
fn bases() -> List<Text> {
  listed: List<Text> = saved("sightings.csv").lines()[1..].map(row => "{row.split(',').list()[5]}")
  shown = between(saved("sightings.html"), "<p>", "</p>")
  expect shown.map(line => line.cut_text(": ").1?.replace("&#39;", "'") else "") == listed
  listed
}

// What `outcome` gives for finished counts that are all on Lane.
fn on_lane(total: Int, lines: Str) -> Text {
  "exit 0; Lane {total}; {lines}; Meadow 0; Total {total}"
}

test "my answer settles a sighting and makes room for a question, until I take it back" {
  with_july_setup(() => {
    use_two_identifiers(`, "max_questions": 1`)
    shoot_p(1, "10:00:00", "Pieris")
    shoot_p(2, "10:01:00", "Pieris")
    (both, one_each) = (on_lane(2, "Pieris 2"), on_lane(2, "Pieris 1; Small White 1"))
    expect outcome("count walk")
      == "{both}; sent alpha P1; sent alpha P2; sent beta P1; sent beta P2; asks P1.JPG"
    expect outcome("answer walk P1.JPG small white") == "{one_each}; asks P2.JPG"
    expect bases() == [own_basis, "no species has enough support"]
    expect outcome("answer walk P2.JPG Pieris") == one_each
    expect outcome("answer walk P1.JPG unsure") == "{both}; asks P1.JPG"
    expect bases() == ["no species has enough support", own_basis]
  })
}

test "what I've named isn't sent, and an expert's name beats mine whichever came first" {
  with_july_setup(() => {
    shoot_p(1, "10:00:00", "Ringlet")
    expect outcome("answer walk P1.JPG Meadow Brown") == on_lane(1, "Meadow Brown 1")
    expect outcome("count walk") == on_lane(1, "Meadow Brown 1")
    expect saved("sightings.csv").lines()[1].ends_with("Meadow Brown,{own_basis},0,P1.JPG")
    for answer in ["Gatekeeper --by Ann", "Ringlet"] {
      expect outcome("answer walk P1.JPG {answer}") == on_lane(1, "Gatekeeper 1")
      expect bases() == ["named by Ann"]
    }

    expect outcome("answer walk P1.JPG unsure --by Ann") == one_ringlet and bases() == [own_basis]
  })
}

test "my answers stay with their pictures through a split and its undoing" {
  with_july_setup(() => {
    shoot_p(1, "10:00:00", "Ringlet")
    shoot_p(2, "10:00:06", "Ringlet")
    expect outcome("count walk") == "{one_ringlet}; sent alpha P1; sent beta P1"
    expect outcome("answer walk P2.JPG Gatekeeper") == on_lane(1, "Gatekeeper 1")
    for command in ["split walk P2.JPG", "count walk"] {
      expect outcome(command) == on_lane(2, "Ringlet 1; Gatekeeper 1")
    }

    expect outcome("answer walk P1.JPG Meadow Brown") == on_lane(2, "Meadow Brown 1; Gatekeeper 1")
    expect outcome("undo walk") == on_lane(1, "Meadow Brown 1")
  })
}

test "I can strike a sighting out, and an expert can bring it back" {
  with_july_setup(() => {
    shoot_p(1, "10:00:00", "nothing")
    expect outcome("count walk")
      == "{on_lane(1, "Unidentified 1")}; sent alpha P1; sent beta P1; asks P1.JPG"
    expect outcome("answer walk P1.JPG not a butterfly")
      == "exit 0; Lane 0; Meadow 0; Total 0; Not butterflies: 1"
    expect outcome("answer walk P1.JPG Lycaenidae --by Ann") == on_lane(1, "Lycaenidae 1")
  })
}

test "my name for a species out of season stays at its genus until an expert confirms it" {
  sight = each("Orange-tip", "Ringlet", "nothing")
  is_counted_first = each(false, true)
  with_july_setup(() => {
    shoot_p(1, "10:00:00", sight)
    if is_counted_first { _ = run_command("count walk") }
    for command in ["answer walk P1.JPG Orange-tip", "count walk"] {
      expect outcome(command) == "{on_lane(1, "Anthocharis 1")}; asks P1.JPG"
      expect bases() == ["Orange-tip (Anthocharis cardamines) would be out of season"]
    }

    page = saved("questions.html")
    expect page.contains("The walker says Orange-tip") and page.contains("1 April to 15 June")
    expect page.count("<img") == 1 and not page.contains("identifiers")

    for answer in ["unsure --by Ann", "unsure", "Orange-tip"] {
      expect not outcome("answer walk P1.JPG {answer}").contains("asks")
    }

    expect outcome("count walk") == on_lane(1, "Anthocharis 1")
    expect outcome("answer walk P1.JPG Orange-tip --by Bo") == on_lane(1, "Orange-tip 1")
  })
}

test "my name is held to the season that's listed now, and may replace one that's out of season" {
  with_july_setup(() => {
    shoot_p(1, "10:00:00", "Orange-tip")
    _ = run_command("count walk")
    expect saved("questions.html").contains("The identifiers say Orange-tip")
    expect outcome("answer walk P1.JPG Anthocharis") == on_lane(1, "Anthocharis 1")
    expect outcome("answer walk P1.JPG Small White") == on_lane(1, "Small White 1")

    write_file("setup/species.csv", species_csv.replace("03-15..10-31", "03-15..07-16"))
    expect outcome("count walk") == "{on_lane(1, "Pieris 1")}; asks P1.JPG"
  })
}

test "my answer follows its picture, and I'm told when that has gone" {
  with_july_setup(() => {
    shoot_p(1, "10:00:00", "Ringlet")
    _ = run_command("answer walk P1.JPG Gatekeeper")
    move_photo("P1.JPG", "renamed.JPG")
    shoot_p(1, "11:00:00", "Peacock")
    expect outcome("count walk")
      == "{on_lane(2, "Peacock 1; Gatekeeper 1")}; sent alpha P1; sent beta P1"

    remove_file("walk/renamed.JPG")
    expect run_command("count walk").stderr
      == "butterflies: the walker's answer isn't used, since P1.JPG has gone or been edited\n"
  })
}

test "a sighting that I struck out can't be joined, unless an expert has named it" {
  with_july_setup(() => {
    shoot_ringlet_twice()
    _ = run_command("answer walk P1.JPG not a butterfly")
    expect is_refused("join walk P3.JPG P1.JPG", "P1.JPG is in a sighting that's struck out")
    _ = run_command("answer walk P1.JPG Ringlet --by Ann")
    _ = run_command("join walk P3.JPG P1.JPG")
    expect sightings_shown() == "P1.JPG P3.JPG | P2.JPG" and bases()[0] == "named by Ann"
  })
}

test "my name stops the count if it leaves species.csv, but only while it stands" {
  answer = each("unsure", "Peacock", "Peacock --by Ann")
  with_july_setup(() => {
    shoot_p(1, "10:00:00", "Peacock")
    _ = run_command("count walk")
    _ = run_command("answer walk P1.JPG Ringlet")
    write_file("setup/species.csv", species_csv)
    expect is_refused("count walk", "the walker named P1.JPG as Aphantopus hyperantus")
    expect outcome("answer walk P1.JPG {answer}") == on_lane(1, "Peacock 1")
  })
}

test "my answer and another at once are both kept" {
  other = each("P1.JPG Peacock --by Ann", "P2.JPG Peacock")
  with_july_setup(() => {
    shoot_ringlet_twice()
    check_concurrent("answer walk P1.JPG Ringlet", "answer walk {other}", busy: ["another run"])
  })
}

test "my answer is refused for a file that's in no sighting" {
  with_july_setup(() => {
    write_file("walk/notes.txt", "sunny\n")
    expect is_refused("answer walk IMG_7.JPG Small White", "IMG_7.JPG")
    expect is_refused("answer walk IMG_7.JPG Pieris --by ' '", "blank")

    move_setup_to("mine")
    write_file("walk/IMG_3.JPG", "not a real picture\n")
    expect is_refused("answer walk IMG_3.JPG not a butterfly --setup mine", "IMG_3.JPG")
  })
}

// ## Settings

// With no value, the setting is left out, which tries its default.
fn choose(setting: Str, value: Int?) {
  if value is some(number) {
    write_file("setup/settings.json", settings_json(", \"{setting}\": {number}"))
  }
}
