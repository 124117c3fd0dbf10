import ./camera { Shot }

fn plain_shot() -> Shot { Shot { taken: "2027:06:05 10:31:07", picture: "wings" } }

fn time_of(taken: Str, fraction: Str) -> Text {
  shot = Shot { taken, fraction, picture: "wings" }
  "{read("a.jpg", shot.jpeg()).taken}" catch flaw { flaw.name }
}

test time_of {
  "2027:06:05 10:31:07", ""       => "2027-06-05T10:31:07.000Z"
  "2027:06:05 10:31:07", "5"      => "2027-06-05T10:31:07.500Z"
  "2027:06:05 10:31:07", "05"     => "2027-06-05T10:31:07.050Z"
  "2027:06:05 10:31:07", "123456" => "2027-06-05T10:31:07.123Z"
  "0000:00:00 00:00:00", ""       => "no_time"
  "    :  :     :  :  ", ""       => "no_time"
  "", ""                          => "no_time"
}

test "the position is read in either byte order, on each side of the world" {
  (north, east) = (each(51.2625, -33.875), each(0.3125, -179.5))
  shot = Shot { ..plain_shot(), place: (north, east), is_big_endian: each(true, false) }
  expect read("a.jpg", shot.jpeg()).position is some(found) and found == Position.of(north, east)
}

test "a camera with no fix gives no position" {
  shot = Shot { ..plain_shot(), place: each(none, (0.0, 0.0), (91.0, 0.0)) }
  expect read("a.jpg", shot.jpeg()).position is none
}

test "a position that the camera marks as void isn't used" {
  shot = Shot { ..plain_shot(), place: (51.0, 1.0), gps_status: each("A", "V") }
  expect (read("a.jpg", shot.jpeg()).position is none) == (shot.gps_status == "V")
}

test "only the picture decides the digest and the detail" {
  original = read("a.jpg", plain_shot().jpeg())
  retagged = Shot { ..plain_shot(), place: (1.0, 1.0) }.jpeg()
  edited = read("b.jpg", concat([retagged, "and a video"]))
  expect (edited.digest, edited.detail) == (original.digest, original.detail)

  sharper = read("c.jpg", Shot { ..plain_shot(), picture: "wings and veins" }.jpeg())
  expect sharper.digest != original.digest and sharper.detail > original.detail
}

test "a picture goes on past escapes, restart markers, tables and later scans" {
  file = plain_shot().jpeg()
  more: [u8] = [0xff, 0, 0xff, 0xd3, 0xff, 0xff, 0xc4, 0, 4, 0xff, 0xd9, 0xff, 0xda, 0, 2, 7]
  longer = concat([file[..file.size - 2], more, [0xff, 0xd9]])
  expect read("a.jpg", longer).detail == read("a.jpg", file).detail + more.size
}

test "a restart marker may have padding before it" {
  file = plain_shot().jpeg()
  padded = concat([file[..file.size - 2], [0xff, 0xff, 0xd0, 7, 0xff, 0xd9]])
  expect read("a.jpg", padded).detail == read("a.jpg", file).detail + 4
}

type Piece = restart(u8) | another_scan | table_and_scan

type Padding = Size where it <= 3

test "a picture is read whole, whatever its markers and padding" (pieces: List<(Padding, Piece)>) {
  more = pieces.flat_map(((count, piece)) => {
    marked: List<u8> = match piece {
      :restart(number) => [0xff, 0xd0 + number % 8]
      :another_scan => [0xff, 0xda, 0, 2]
      :table_and_scan => [0xff, 0xc4, 0, 4, 0xff, 0xd9, 0xff, 0xda, 0, 2]
    }

    concat([List.filled(count, u8(0xff)), marked, [7, 0xff, 0]])
  })

  file = plain_shot().jpeg()
  longer = concat([file[..file.size - 2], more, [0xff, 0xff, 0xd9]])
  expect read("a.jpg", longer).detail == read("a.jpg", file).detail + more.size + 1
}

test "a file that's cut short anywhere is refused" {
  file = plain_shot().jpeg()
  expect read("a.jpg", "GIF89a") fails Flaw.not_jpeg
  for size in 2..file.size { expect read("a.jpg", file[..size]) fails Flaw.damaged }
}

test "no damaged byte causes a panic" {
  file = Shot { ..plain_shot(), fraction: "25", place: (51.0, -1.0) }.jpeg()
  for at in 0..file.size {
    for byte in [u8(0), 1, '9', 0x80, 0xff] {
      var damaged = copy file
      damaged[at] = byte
      expect (read("a.jpg", damaged).name catch _ { "a.jpg" }) == "a.jpg"
    }
  }
}
