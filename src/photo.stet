// What the program needs to know about one JPEG file.
import codec
import sha256
import time
import ./exif { Exif }
import ./mistake { Mistake }
import ./position { Position }

pub data Photo {
  name: Text,  // its path in the walk's folder
  // A hash of the picture without its metadata, so renaming or captioning a file doesn't change it.
  digest: Text,
  taken: Moment,  // by the camera's clock
  position: Position? = none,
  // The size of the compressed picture. Blur compresses well, so of several pictures of one scene,
  // the sharpest tends to be the largest.
  detail: Size,
}

pub table Flaw | message: Str {
  not_jpeg     | "it isn't a JPEG"
  damaged      | "it's damaged or cut short"
  no_time      | "it doesn't say when it was taken"
}

pub fn read(name: Str, file: [u8]) -> Photo {
  parts = split_jpeg(file)
  metadata = Exif(parts.exif)
  Photo {
    name,
    digest: codec.hex(sha256.sha256(parts.picture)),
    taken: metadata.time_taken() else fail Flaw.no_time,
    position: metadata.position(),
    detail: parts.picture.size,
  }
}

// Finds the file that the user named, among all those that were read.
pub fn find(file: Str, files: [Photo]) -> Photo {
  files.first_where(photo => photo.name == file)
    else fail Mistake { message: "{file} isn't one of the photographs in this walk's sightings" }
}

pub fn Photo.date(self) -> time.Date { time.date(@taken) }

// Photographs go in time order, with ties going by file name.
pub fn Photo.order(self) -> (Moment, Str) { (@taken, @name) }

const start_of_image = 0xffd8
const end_of_image = 0xffd9
const start_of_scan = 0xffda
const exif_marker = 0xffe1
const padding = 0xffff

// `picture` leaves out thumbnails, and the videos that some phones put after the end of the image.
data Parts { exif: [u8], picture: [u8] }

fn split_jpeg(file: [u8]) -> Parts {
  if file.be16(0) != start_of_image { fail Flaw.not_jpeg }

  var at = 2, exif: [u8] = [], first_scan: Int? = none
  loop {
    marker = file.be16(at) else fail Flaw.damaged
    if marker == end_of_image { break }
    if marker < 0xff00 { fail Flaw.damaged }
    if marker == padding {
      at += 1
      continue
    }

    end = at + 2 + (file.be16(at + 2) else fail Flaw.damaged)
    segment = file.slice(at + 4, end) else fail Flaw.damaged
    if marker == exif_marker
        and exif.is_empty()
        and segment.strip_prefix("Exif\0\0") is some(tiff) {
      exif = tiff
    }

    if marker == start_of_scan and first_scan is none { first_scan = at }
    at = if marker == start_of_scan { end_of_scan(file, end) } else { end }
  }

  Parts { exif, picture: file[(first_scan else fail Flaw.damaged)..at] }
}

// A scan has no length. It ends at the first 0xff that isn't an escape, a restart marker or
// padding.
fn end_of_scan(file: [u8], start: Int) -> Int {
  var at = start
  loop {
    at += file[at..].find(0xff) else fail Flaw.damaged
    next = file.get(at + 1) else fail Flaw.damaged
    if next is not (0 | 0xd0..=0xd7 | 0xff) { return at }
    at += 1
  }
}
