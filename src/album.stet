// Reads a walk's folder of photographs.
import cores
import io
import ./photo { Photo }
import ./results

const jpeg_extensions = ["jpg", "jpeg", "jpe", "jfif"]

// A picture in one of these is left out, so the user has to hear of it unless it has a JPEG twin.
const other_extensions = ["avif", "heic", "heif", "jxl", "png", "tif", "tiff", "webp"]

// The same goes for these. They often have a folder of their own, so their twin may be in any.
const raw_extensions = [
  "arw", "cr2", "cr3", "crw", "dng", "nef", "nrw", "orf", "pef", "raf", "raw", "rw2", "srw",
]

// How JPEG, PNG, GIF, TIFF and most raw files begin. It finds them under any other extension.
const signatures: [[u8]] = [
  [0xff, 0xd8, 0xff],
  [0x89, 'P', 'N', 'G'],
  "GIF8",
  "II*\0",
  "MM\0*",
  "IIU\0",
]

// These come after four bytes, where a video has a brand of its own.
const heif_brands = ["ftypheic", "ftypheix", "ftypmif1"]

const video_thumbnail_extension = "thm"

pub data LeftOut { name: Text, reason: Text }

pub LeftOut is Shown {
  fn text(self) -> Text { "{@name}: {@reason}" }
}

// `files` has every file that was read, and `photos` has each of their pictures once.
pub data Album { files: List<Photo>, photos: List<Photo>, left_out: List<LeftOut> }

type Reading = read(Photo) | unreadable(LeftOut)

pub fn read(folder: Path) -> Album {
  claim if succeeds { has_each_picture_once(result.photos, result.files) }
  claim if succeeds { has_earliest_times(result.photos, result.files) }

  entries = io
    .walk(folder, enter: below => below != results.folder_name and not is_hidden(below))
    .filter(entry => entry.stat.kind != :folder and not is_hidden(entry.name))
  jpegs = entries.map(entry => entry.name).filter(name => is_jpeg(name))

  var files = List<Photo>(), left_out = List<LeftOut>()
  for reading in cores.map(jpegs, name => try_photo(folder, name)) {
    match reading {
      :read(found) => files.push(found)
      :unreadable(file) => left_out.push(file)
    }
  }

  var jpeg_folders = Map<Text, Set<Text>>()
  for name in jpegs {
    jpeg_folders.get_or_insert(stem(name), Set()).add(folder_of(name))
  }

  for entry in entries {
    if not is_jpeg(entry.name) and reason_to_mention(entry, jpeg_folders) is some(reason) {
      left_out.push(LeftOut { name: entry.name, reason })
    }
  }

  Album { files, photos: merge_copies(files), left_out }
}

// A picture can't be in two sightings by being in two files, and neither it nor its position is
// lost.
spec fn has_each_picture_once(photos: [Photo], files: [Photo]) -> Bool {
  (every i in 0..photos.size {
    every j in 0..i { photos[j].digest != photos[i].digest }
  })
    and every file in files {
      any kept in photos {
        kept.digest == file.digest and (file.position is none or kept.position is not none)
      }
    }
}

// A picture's time decides its sighting, so it mustn't depend on what its files are called.
spec fn has_earliest_times(photos: [Photo], files: [Photo]) -> Bool {
  every kept in photos {
    (any file in files { file.digest == kept.digest and file.taken == kept.taken })
      and every file in files { file.digest != kept.digest or kept.taken <= file.taken }
  }
}

// A picture has the name of its first file, and the first position that any of them has.
fn merge_copies(files: [Photo]) -> List<Photo> {
  claim has_each_picture_once(result, files)
  claim has_earliest_times(result, files)

  var photos = List<Photo>()
  for file in files {
    match photos.find_where(kept => kept.digest == file.digest) {
      none => photos.push(file)
      some(first) => {
        edit kept = photos[first]
        kept.taken = min(kept.taken, file.taken)
        if kept.position is none { kept.position = file.position }
      }
    }
  }

  photos
}

// Returns why an entry that wasn't read is left out, if it may hold a picture that no JPEG does.
// `jpeg_folders` has, for each stem, the folders with such a JPEG.
fn reason_to_mention(entry: io.WalkEntry, jpeg_folders: Map<Text, Set<Text>>) -> Text? {
  if entry.stat.kind == :link { return "it's a link, which isn't followed" }

  is_raw = raw_extensions.has(extension(entry.name))
  if jpeg_folders.get(stem(entry.name)) is some(folders)
      and (is_raw or folders.has(folder_of(entry.name))) {
    return none
  }

  if is_raw or other_extensions.has(extension(entry.name)) { return "only JPEG files can be read" }
  if entry.stat.kind != :file or extension(entry.name) == video_thumbnail_extension { return none }

  start = try (io.open(entry.path).read_exact(0, 12) catch e { return "{e.reason}" })
  is_picture = signatures.any(signature => start.starts_with(signature))
    or heif_brands.any(brand => start[4..].starts_with(brand))
  if is_picture { "it looks like a picture, but isn't a .jpg file" } else { none }
}

// Returns the file's bytes, as long as it still holds the same picture.
pub fn reread(folder: Path, expected: Photo) -> List<u8> {
  claim if succeeds { photo.read(expected.name, result).digest == expected.digest }

  (found, file) = read_photo(folder, expected.name)
  if found.digest != expected.digest {
    fail LeftOut { name: expected.name, reason: "it has changed since the run began" }
  }

  file
}

fn try_photo(folder: Path, name: Str) -> Reading {
  :read(read_photo(folder, name).0) catch left_out { :unreadable(left_out) }
}

fn read_photo(folder: Path, name: Str) -> (Photo, List<u8>) {
  path = folder.inside(name) else panic("the name came from the folder's listing")
  file = io.read(path) catch e { fail LeftOut { name, reason: "{e.reason}" } }
  (photo.read(name, file) catch flaw { fail LeftOut { name, reason: flaw.message } }, file)
}

fn is_jpeg(name: Str) -> Bool { jpeg_extensions.has(extension(name)) }

// These include the ._IMG_1.JPG that a Mac writes beside each file on a memory card.
fn is_hidden(name: Str) -> Bool { file_name(name).starts_with(".") }

fn extension(name: Str) -> Text { (name.cut_last('.').1 else "").lower_ascii() }

// A file's name without its folder or its extension.
fn stem(name: Str) -> Text { file_name(name).cut_last('.').0 }

fn folder_of(name: Str) -> Str { name[..name.size - file_name(name).size] }

fn file_name(name: Str) -> Str { name.cut_last('/').1 else name }
