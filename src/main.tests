// These tests run the real main on a simulated machine.
import server/scenarios { CommandResult, run_command, write_file }
import ./camera { Shot }
import ./samples { path_csv, species_csv }

with scenarios

const meadow = (51.002, 0.0)
const wood = (51.01, 0.005)

fn with_setup(scene: fn()) {
  files: [(Str, [u8])] = [
    ("setup/settings.json", `{}`),
    ("setup/species.csv", species_csv),
    ("setup/path.csv", path_csv),
  ]
  scenarios.run(main, autostart: false, files: files, scene)
}

// Takes a photograph on 5 June, at a time such as "10:31:07".
fn shoot(name: Str, clock: Str, place: (F64, F64)?, picture: Str) {
  write_file("walk/{name}", Shot { taken: "2027:06:05 {clock}", place, picture }.jpeg())
}

// The printed table, without the spaces that line it up.
fn counts(run: CommandResult) -> Text {
  run.stdout.lines().map(line => line.words().list().join(" ")).join("; ")
}

test "a burst is counted once, even across folders and with copies" {
  with_setup(() => {
    shoot("100/9999.JPG", "10:00:00", meadow, "a")
    shoot("101/0001.JPG", "10:00:01", meadow, "b")
    shoot("101/0002.jpeg", "10:00:12", meadow, "c")
    shoot("copy with another time.jpg", "15:00:00", meadow, "c")
    shoot("garden.jpg", "12:00:00", (52.0, 0.0), "d")
    expect run_command("count walk") == CommandResult {
      stdout: """
        Meadow          2
          Unidentified  2
        Wood            0
        (off the path)  1
          Unidentified  1
        Total           3

        """,
    }
  })
}

test "a picture that can't be used is named, and the rest are counted" {
  with_setup(() => {
    shoot("a.jpg", "10:00:00", wood, "a")
    shoot("b.jpg", "unknown", wood, "b")
    for name in ["c.jpg", "._a.jpg", ".trash/x.jpg", "raw/a.CR3", "d.heic", "notes.txt"] {
      write_file("walk/{name}", "other")
    }

    run = run_command("count walk")
    expect (run.exit_code, counts(run)) == (1, "Meadow 0; Wood 1; Unidentified 1; Total 1")
    expect run.stderr.lines() == [
      "butterflies: left out b.jpg: it doesn't say when it was taken",
      "butterflies: left out c.jpg: it isn't a JPEG",
      "butterflies: left out d.heic: only JPEG files can be read",
    ]
  })
}

test "without GPS, times.csv places the sightings" {
  with_setup(() => {
    shoot("a.jpg", "10:20:00", none, "a")
    expect counts(run_command("count walk")).contains("(no position) 1")

    write_file("walk/times.csv", "stretch,start\nLane,10:00\nPond,10:15")
    expect counts(run_command("count walk")) == "Lane 0; Pond 1; Unidentified 1; Total 1"
  })
}

test "a mistake in the setup is reported with its file" {
  (file, text, message) = each(
    ("settings.json", `{"support_percent": 50}`, "support_percent"),
    ("settings.json", `{"max_question": 5}`, "max_question"),
    ("species.csv", "family,genus,species,season\nA,B,c,May", "line 2: expected a season"),
    ("path.csv", "stretch,latitude,longitude\nA,north,0", "latitude"),
  )
  with_setup(() => {
    shoot("a.jpg", "10:00:00", wood, "a")
    write_file("setup/{file}", text)
    run = run_command("count walk")
    expect run.exit_code == 2 and run.stderr.contains(file) and run.stderr.contains(message)
  })
}
