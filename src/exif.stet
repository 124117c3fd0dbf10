// Reads when and where a photograph was taken from its Exif data, which is a TIFF structure.
import time
import ./position { Position }

const exif_directory_tag = 0x8769
const gps_directory_tag = 0x8825
const time_taken_tag = 0x9003
const fraction_taken_tag = 0x9291
const gps_status_tag = 9
const latitude_side_tag = 1  // The degrees have the tag after their side's.
const longitude_side_tag = 3

const entry_size = 12
const text_format = 2
const fraction_format = 5

pub type Exif { bytes: [u8] }

pub fn Exif.new(bytes: [u8]) -> Exif { Exif { bytes } }

// Returns the time on the camera's clock, as if that clock were in UTC.
pub fn Exif.time_taken(self) -> Moment? {
  directory = try @subdirectory(exif_directory_tag)
  (day, time_of_day) = (try @text(directory, time_taken_tag)).cut(' ')  // 2027:06:05 10:31:07
  date = try time.Date.parse(day.replace(":", "-"))
  whole_second = date.at(try time.TimeOfDay.parse(try time_of_day))

  // Not every camera records the digits after the point.
  whole_second + Duration.from_ms(@milliseconds(directory) else 0)
}

fn Exif.milliseconds(self, directory: Int) -> Int? {
  digits = try @text(directory, fraction_taken_tag)
  (try digits.first_bytes(3).pad_end(3, '0').parse_digits(10))
}

// Returns none if the camera had no fix, which some show by a status of V and some by zeros.
pub fn Exif.position(self) -> Position? {
  directory = try @subdirectory(gps_directory_tag)
  if @text(directory, gps_status_tag) == "V" { return none }

  latitude = try @degrees(directory, latitude_side_tag, negative_side: "S")
  longitude = try @degrees(directory, longitude_side_tag, negative_side: "W")
  if latitude == 0.0 and longitude == 0.0 { return none }

  Position.of(latitude, longitude)
}

fn Exif.degrees(self, directory: Int, side_tag: Int, negative_side: Str) -> F64? {
  entry = try @find_entry(directory, side_tag + 1)
  if @short(entry + 2) != fraction_format or @long(entry + 4) != 3 { return none }

  at = try @long(entry + 8)
  degrees = (try @fraction(at)) + (try @fraction(at + 8)) / 60.0 + (try @fraction(at + 16)) / 3600.0
  if (try @text(directory, side_tag)) == negative_side { -degrees } else { degrees }
}

fn Exif.subdirectory(self, tag: Int) -> Int? { @long((try @find_entry(try @long(4), tag)) + 8) }

// An entry has a tag, a format, a count, and then its value, or where that is if it's over 4 bytes.
fn Exif.find_entry(self, directory: Int, tag: Int) -> Int? {
  for index in 0..(try @short(directory)) {
    entry = directory + 2 + index * entry_size
    if (try @short(entry)) == tag { return entry }
  }

  none
}

fn Exif.text(self, directory: Int, tag: Int) -> Str? {
  entry = try @find_entry(directory, tag)
  if @short(entry + 2) != text_format { return none }

  size = try @long(entry + 4)
  start = if size <= 4 { entry + 8 } else { try @long(entry + 8) }
  (try @bytes.slice(start, start + size)).cut(0).0.trim().utf8()
}

fn Exif.fraction(self, at: Int) -> F64? {
  (numerator, denominator) = (try @long(at), try @long(at + 4))
  if denominator == 0 { none } else { F64(numerator) / F64(denominator) }
}

fn Exif.is_big_endian(self) -> Bool { @bytes.starts_with("MM") }

fn Exif.short(self, at: Int) -> Int? {
  Int(try if @is_big_endian() { @bytes.be16(at) } else { @bytes.le16(at) })
}

fn Exif.long(self, at: Int) -> Int? {
  Int(try if @is_big_endian() { @bytes.be32(at) } else { @bytes.le32(at) })
}
