import ./samples { photo_at }

fn grouped(seconds: [Int]) -> Text {
  sightings = group(seconds.map(second => photo_at(second, "{second}")), 10s)
  sightings.map(sighting => sighting.photos.map(photo => photo.name).join(" ")).join(" | ")
}

test grouped {
  []                 => ""
  [5]                => "5"
  [5, 5, 5]          => "5 5 5"
  [0, 10, 20, 31]    => "0 10 20 | 31"
  [60, 1, 61, 0, 30] => "0 1 | 30 | 60 61"
}

test "the best picture comes first, and then other bursts before the rest of its own" {
  sighting = Sighting {
    photos: [
      photo_at(0, "blurred", detail: 10),
      photo_at(0, "best", detail: 90),
      photo_at(1, "nearly the same", detail: 89),
      photo_at(4, "underside", detail: 50),
      photo_at(8, "from behind", detail: 60),
    ],
  }

  expect sighting.angles().map(photo => photo.name).join(", ")
    == "best, from behind, underside, nearly the same, blurred"
}

test "every photograph is an angle once, and none beats the first" (shots: List<(u8, u8)>) {
  photos = shots.map(((second, detail)) => photo_at(second, "{second} {detail}", detail))
  for sighting in group(photos, 10s) {
    angles = sighting.angles()
    expect angles.map(photo => photo.name).sorted()
      == sighting.photos.map(photo => photo.name).sorted()
    expect sighting.photos.all(photo => photo.detail <= angles[0].detail)
  }
}
