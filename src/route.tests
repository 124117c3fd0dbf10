import ./photo { Photo }
import ./samples { path_csv, photo_at }

fn photo_in(latitude: F64, longitude: F64) -> Photo {
  Photo { ..photo_at(0, "a"), position: Position.of(latitude, longitude) }
}

fn place_on_path(photos: List<Photo>) -> Text {
  parse_path(path_csv, 100).place_of(Sighting { photos }).label()
}

fn place_at(latitude: F64, longitude: F64) -> Text {
  place_on_path([photo_in(latitude, longitude)])
}

test place_at {
  51.0, 0.0       => "Meadow"
  51.0025, 0.0014 => "Meadow"
  51.0025, 0.0015 => "(off the path)"
  51.009, 0.0001  => "Meadow"
  51.0099, 0.001  => "Wood"
  51.01, 0.011    => "Wood"
  51.01, 0.012    => "(off the path)"
  -51.0, 180.0    => "(off the path)"
}

test "a sighting is placed by its first photograph that has a position" {
  expect place_on_path([photo_at(0, "a")]) == "(no position)"
  expect place_on_path([photo_at(0, "a"), photo_in(51.01, 0.005), photo_in(51.0, 0.0)]) == "Wood"
}

test "a path can cross the date line, and repeat a point" {
  path =
    parse_path("stretch,latitude,longitude\nA,-16.8,179.99\nA,-16.8,179.99\nA,-16.8,-179.99", 5)
  expect path.place_of(Sighting { photos: [photo_in(-16.8, -179.995)] }) == :stretch("A")
}

const times_csv = "stretch,start\nWood,10:00\nMeadow,10:10\nWood,10:20:30\n,10:30"

fn place_after(seconds: Int) -> Text {
  parse_times(times_csv).place_of(Sighting { photos: [photo_at(seconds, "a")] }).label()
}

test place_after {
  -1   => "(off the path)"
  0    => "Wood"
  599  => "Wood"
  600  => "Meadow"
  1230 => "Wood"
  1800 => "(off the path)"
}

test "each stretch is listed once, in order" {
  expect parse_path(path_csv, 100).stretches() == [:stretch("Meadow"), :stretch("Wood")]
  expect parse_times(times_csv).stretches() == [:stretch("Wood"), :stretch("Meadow")]
}

test "a route that makes no sense is refused" {
  rows = each("A,51,0", "A,51,0\nA,91,0", ",51,0\nA,51,1")
  expect parse_path("stretch,latitude,longitude\n{rows}", 100) fails Invalid { .. }
  expect parse_times("stretch,start\n{each("", "A,12:50\nB,01:10")}") fails Invalid { .. }
}
