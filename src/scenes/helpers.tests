// The tests in this folder run the real main on a simulated machine, with a file for each subject.
// These are the helpers that they share.
import json
import server/scenarios {
  Peers, peer_address, read_file, read_file_bytes, remove_file, run_command, write_file,
}
import ../camera { Shot }
import ../main
import ../photo
import ../samples { path_csv, species_csv }
import ./fake_identifiers { Identifiers, identifier_names }

with scenarios
with Peers = Identifiers {}

// ## The setup

// The path goes through Meadow, and then Wood.
pub const meadow = (51.002, 0.0)
pub const wood = (51.01, 0.005)

const more_species = """
  Nymphalidae,Aphantopus,hyperantus,Ringlet,06-10..08-20,
  Nymphalidae,Maniola,jurtina,Meadow Brown,06-01..09-30,
  Nymphalidae,Pyronia,tithonus,Gatekeeper,07-01..08-31,
  Pieridae,Gonepteryx,rhamni,Brimstone,01-01..12-31,
  Pieridae,Pieris,brassicae,Large White,04-01..10-31,
  """

// Runs the scene with a setup folder that lists this many of alpha, beta and gamma.
pub fn with_setup(identifiers: Size = 3, scene: fn()) {
  services = identifier_names[..identifiers].map(name => {
    "\{\"name\": {json.quote(name)}, \"url\": {json.quote(peer_address(name))}\}"
  })

  settings = "\{\"identifiers\": [{services.join(", ")}]\}"
  species = "{species_csv}\n{more_species}"
  files: [(Str, [u8])] = [
    ("setup/settings.json", settings),
    ("setup/species.csv", species),
    ("setup/path.csv", path_csv),
  ]
  scenarios.run(main.main, autostart: false, files: files, scene)
}

// Changes settings.json. With no value, the setting is left out, which tries its default.
pub fn choose(setting: Str, value: Int?) { put_setting([setting], value) }

pub fn choose_for_beta(setting: Str, value: Int?) {
  put_setting(["identifiers", "1", setting], value)
}

fn put_setting(path: [Str], value: Int?) {
  var settings = json.Tree.read_json(text_of("setup/settings.json")) else panic("it's JSON")
  match value {
    some(number) => expect settings.put_at(path, json.from_int(number))
    none => _ = settings.remove_at(path)
  }

  write_file("setup/settings.json", settings.json())
}

pub fn text_of(file: Str) -> Text { read_file(file) else panic("{file} is there") }

pub fn replace_in(file: Str, from: Str, to: Str) {
  write_file(file, text_of(file).replace(from, to))
}

pub fn move_setup_to(folder: Str) {
  for name in ["settings.json", "species.csv", "path.csv"] {
    write_file("{folder}/{name}", text_of("setup/{name}"))
    remove_file("setup/{name}")
  }
}

// ## Taking pictures

// Alpha and beta get only as far as Pieris on a disputed picture, and a clear one then settles it.
pub const disputed = "Pieris rapae|torn"
pub const clear = "Pieris rapae"

// On this date, the Orange-tip and the Brown Hairstreak are the only species out of season.
const walk_date = "2027:07:17"

// Puts a photograph in the walk's folder.
// - `clock` is a time such as "10:31:07" or "10:31:07.25".
// - `sight` is what the identifiers see, as fake_identifiers.tests describes. With none, they give
//   a name that isn't listed.
// - The higher its `quality`, the better the picture. Of equals, the earliest is tried first.
// - `label` is what the identifiers know it by, which is otherwise the file without its extension.
//   Two files with the same label, sight and quality are copies of one picture.
pub fn shoot(
  file: Str,
  clock: Str,
  sight: Str = "",
  quality: Size = 0,
  place: (F64, F64)? = wood,
  date: Str = walk_date,
  label: Str? = none,
) {
  (seconds, fraction) = clock.cut('.')
  picture = "#{label else file.cut_last('.').0}:{sight}".pad_start(100 + quality)
  shot = Shot { taken: "{date} {seconds}", fraction: fraction else "", place, picture }
  write_file("walk/{file}", shot.jpeg())
}

// A picture's label in a numbered sighting, such as "07b" for the second angle of sighting 7.
pub fn label_of(number: Int, angle: Int) -> Text { "{number.zero_pad(2)}{"abc"[angle..angle + 1]}" }

// Shoots an angle for each sight, beginning with the best, at `number` minutes past ten. The files
// are named after their labels, as in 07b.jpg.
pub fn shoot_sighting(number: Int, sights: [Str]) {
  for angle, sight in sights {
    clock = "10:{number.zero_pad(2)}:0{3 * angle}"
    shoot("{label_of(number, angle)}.jpg", clock, sight, quality: sights.size - 1 - angle)
  }
}

// Shoots 00a.jpg, 01a.jpg and so on, each of which is a sighting by itself.
pub fn shoot_sightings(count: Int, sight: Str) {
  for number in 0..count { shoot_sighting(number, [sight]) }
}

pub fn copy_photo(from: Str, to: Str) {
  write_file("walk/{to}", read_file_bytes("walk/{from}") else panic("it's there"))
}

pub fn move_photo(from: Str, to: Str) {
  copy_photo(from, to)
  remove_file("walk/{from}")
}

// ## Walks that several subjects use

// The Small White takes both its angles to settle.
pub fn shoot_mixed_walk() {
  disputed_white = "Small White|Small White|Green-veined White"
  shoot("1.jpg", "10:00:00", disputed_white, quality: 1, place: meadow)
  shoot("2.jpg", "10:00:05", "Small White", place: meadow)
  shoot("3.jpg", "10:30:00", "Peacock")
}

// Three of its four sightings are hard, and there's room for two questions.
pub fn shoot_hard_walk() {
  choose("max_questions", 2)
  shoot("easy.jpg", "10:00:00", "Peacock")
  shoot("white.jpg", "10:01:00", "Small White|Pieris napi")
  shoot("odd.jpg", "10:02:00", "<b>Silver Y</b>")
  shoot("early.jpg", "10:03:00", "Brown Hairstreak", quality: 1)
  shoot("under.jpg", "10:03:05", "Thecla")
}

pub fn shoot_ringlet_and_white() {
  shoot("P1.JPG", "10:00:00", "Ringlet")
  shoot("P2.JPG", "10:00:06", "Small White")
  shoot("P3.JPG", "10:00:08", "Small White")
}

pub const one_ringlet = "exit 0; Meadow 0; Wood 1; Ringlet (Aphantopus hyperantus) 1; Total 1"
pub const ringlet_and_white = "exit 0; Meadow 0; Wood 2; Ringlet (Aphantopus hyperantus) 1; Small White (Pieris rapae) 1; Total 2"

// The Ringlet is seen again in another stretch, after the Small White.
pub fn shoot_ringlet_twice() {
  shoot("P1.JPG", "10:00:00", "Ringlet")
  shoot("P2.JPG", "10:00:20", "Small White")
  shoot("P3.JPG", "10:00:40", "Ringlet", place: meadow)
}

// ## Running the tool

// `calls` has those that the identifiers got during the run, such as "alpha P1".
pub data Run { exit_code: Int, stdout: Text, stderr: Text, calls: List<Text> = [] }

pub fn butterflies(arguments: Str) -> Run {
  earlier = Peers.asked.size
  ended = run_command(arguments)
  Run {
    exit_code: ended.exit_code,
    stdout: ended.stdout,
    stderr: ended.stderr,
    calls: Peers.asked[earlier..],
  }
}

// What's printed before the questions, on one line, and without the spaces that line it up.
pub fn Run.counts(self) -> Text {
  @stdout.cut_text("\nQuestions for experts").0
    .lines()
    .filter(line => not line.is_empty())
    .map(line => line.words().list().join(" "))
    .join("; ")
}

// The exit code, the counts, what was sent, and what the experts' page now asks about, as in
// "exit 0; Meadow 0; Wood 1; Pieris (genus) 1; Total 1; sent alpha P1; sent beta P1; asks P1.JPG".
pub fn Run.summary(self) -> Text {
  sent = @calls.sorted().map(call => "; sent {call}")
  asked = questions_asked().map(file => "; asks {file}")
  "exit {@exit_code}; {@counts()}{sent.join("")}{asked.join("")}"
}

// How the summary begins when the counts are finished, and every sighting is in Wood.
pub fn all_in_wood(total: Int, lines: Str) -> Text {
  "exit 0; Meadow 0; Wood {total}; {lines}; Total {total}"
}

// Whether the command ends with 2 for this reason, prints no counts, and saves nothing.
pub fn is_refused(command: Str, reason: Str) -> Bool {
  files = ["corrections.json", "answers.json", "counts.csv", "sightings.csv", "sightings.html"]
  before = files.map(name => read_file("walk/results/{name}"))
  run = butterflies(command)
  (run.exit_code, run.stdout) == (2, "")
    and run.stderr.contains(reason)
    and files.map(name => read_file("walk/results/{name}")) == before
}

// ## Reading the results folder

pub fn saved(name: Str) -> Text { text_of("walk/results/{name}").trim_prefix("\u{feff}") }

// What a picture is known by in the results folder.
pub fn digest_of(file: Str) -> Text {
  jpeg = read_file_bytes("walk/{file}") else panic("it's there")
  photo.read(file, jpeg).digest catch _ { panic("it's a photograph") }
}

// Every piece of `text` that's between these two.
pub fn between(text: Str, start: Str, end: Str) -> List<Text> {
  text.split_text(start).list()[1..].map(rest => rest.cut_text(end).0)
}

// The files on sightings.html, as in "a.jpg b.jpg | c.jpg" for two sightings.
pub fn sightings_shown() -> Text {
  between(saved("sightings.html"), "<section>", "</section>")
    .map(section => between(section, "<figcaption>", "<br>").join(" "))
    .join(" | ")
}

// Each sighting's pictures, by the numbers in their names, such as 3 for b3.JPG.
pub fn numbers_shown() -> List<List<Int>> {
  sightings_shown().split('|').map(seen => {
    seen.words().map(file => file[1..2].to_int() else panic("that's its number"))
  })
}

// Each sighting's basis in sightings.csv, which has to be the one on sightings.html too.
pub fn bases() -> List<Text> {
  listed: List<Text> = saved("sightings.csv").lines()[1..].map(row => "{row.split(',').list()[5]}")
  shown = between(saved("sightings.html"), "<p>", "</p>")
  expect shown.map(line => line.cut_text(": ").1?.replace("&#39;", "'") else "") == listed
  listed
}

// The file names that head the questions on the experts' page.
pub fn questions_asked() -> List<Text> { between(saved("questions.html"), "<h2>", "<") }
