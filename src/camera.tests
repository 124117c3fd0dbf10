// Makes JPEG files for tests. They have a real file's structure, with any bytes as the picture.

pub data Shot {
  taken: Text,  // as in "2027:06:05 10:31:07"
  picture: Text,
  fraction: Text = "",
  place: (F64, F64)? = none,
  gps_status: Text = "",
  is_big_endian: Bool = false,
}

data Entry { tag: Int, format: Int, count: Int, value: List<u8> }

pub fn Shot.jpeg(self) -> List<u8> {
  concat([
    [0xff, 0xd8],
    segment(0xe1, concat(["Exif\0\0", @tiff()])),
    segment(0xda, [1, 1, 0, 0, 63, 0]),
    @picture,
    [0xff, 0xd9],
  ])
}

fn segment(marker: u8, body: [u8]) -> List<u8> {
  concat([[0xff, marker], u16(body.size + 2).be_bytes(), body])
}

fn Shot.tiff(self) -> List<u8> {
  times_at = 38  // This is after the header, and a directory of two entries.
  times = @directory(times_at, [text_entry(0x9003, @taken), text_entry(0x9291, @fraction)])
  gps_at = times_at + times.size
  gps = @directory(
    gps_at,
    if @place is some((north, east)) {
      [
        text_entry(1, if north < 0.0 { "S" } else { "N" }),
        @degrees_entry(2, north),
        text_entry(3, if east < 0.0 { "W" } else { "E" }),
        @degrees_entry(4, east),
      ] + if @gps_status.is_empty() { [] } else { [text_entry(9, @gps_status)] }
    } else {
      []
    },
  )

  pointers = @directory(8, [
    Entry { tag: 0x8769, format: 4, count: 1, value: @number(times_at, 4) },
    Entry { tag: 0x8825, format: 4, count: 1, value: @number(gps_at, 4) },
  ])
  order = if @is_big_endian { "MM" } else { "II" }
  concat([order, @number(42, 2), @number(8, 4), pointers, times, gps])
}

fn Shot.directory(self, at: Int, entries: [Entry]) -> List<u8> {
  var head = @number(entries.size, 2), long_values = List<u8>()
  for entry in entries {
    head += @number(entry.tag, 2) + @number(entry.format, 2) + @number(entry.count, 4)
    if entry.value.size <= 4 {
      head += entry.value + List.filled(4 - entry.value.size, u8(0))
    } else {
      head += @number(at + 6 + 12 * entries.size + long_values.size, 4)
      long_values += entry.value
    }
  }

  head + @number(0, 4) + long_values
}

fn text_entry(tag: Int, text: Str) -> Entry {
  Entry { tag, format: 2, count: text.size + 1, value: concat([text, "\0"]) }
}

fn Shot.degrees_entry(self, tag: Int, degrees: F64) -> Entry {
  ms = (degrees.abs() * 3_600_000.0).round().to_int() else panic("that's an angle")
  fractions = [ms / 3_600_000, 1, ms / 60_000 % 60, 1, ms % 60_000, 1000]
  Entry { tag, format: 5, count: 3, value: fractions.flat_map(n => @number(n, 4)) }
}

fn Shot.number(self, value: Int, size: Size) -> List<u8> {
  bytes = u32(value).le_bytes()[..size].map(byte => byte)
  if @is_big_endian { bytes.reversed() } else { bytes }
}
