// The walker's corrections to the sightings that the pauses make.
import json { Json }
import ./answers { Answers }
import ./checklist { Checklist }
import ./photo { Photo }
import ./setup { Mistake }
import ./sighting { Sighting, are_each_in_time_order, photos_in }

// Like an answer, a correction is tied to a picture's digest. `file` is only for warnings.
pub data Picture { file: Text, digest: Text }

pub type Correction = split(Picture) | join(Picture, Picture)

// The oldest is first.
pub data Corrections { all: List<Correction> }

pub Corrections is Json { is_saved = true }

// ## Applying them

pub fn Corrections.applied_to(self, by_pauses: [Sighting]) -> List<Sighting> {
  // Whatever is corrected, every photograph is still in exactly one sighting.
  claim is_permutation(photos_in(result), photos_in(by_pauses))
  claim if are_each_in_time_order(by_pauses) { are_each_in_time_order(result) }
  claim if @all.is_empty() { result == by_pauses }

  var sightings = copy by_pauses
  if @all.is_empty() { return sightings }

  for correction in @all { correction.apply(edit sightings) }

  sightings.sorted_by(seen => seen.photos[0].order())
}

// It does nothing if a picture has gone, or if the sightings are already as it asks.
fn Correction.apply(self, edit sightings: List<Sighting>) {
  match self {
    :split(picture) => {
      spot = picture.locate(sightings) else return
      if spot.photo > 0 { split(edit sightings, spot) }
    }
    :join(one, other) => {
      a = one.locate(sightings)?.sighting else return
      b = other.locate(sightings)?.sighting else return
      if a != b { join(edit sightings, min(a, b), max(a, b)) }
    }
  }
}

fn split(edit sightings: List<Sighting>, spot: Spot) {
  whole = sightings.remove(spot.sighting)
  sightings.push(Sighting { photos: whole.photos[..spot.photo] })
  sightings.push(Sighting { photos: whole.photos[spot.photo..] })
}

fn join(edit sightings: List<Sighting>, low: Size, high: Size) {
  other = sightings.remove(high)
  one = sightings.remove(low)
  sightings.push(Sighting { photos: (one.photos + other.photos).sorted_by(photo => photo.order()) })
}

// Which of the sightings a picture is in, and which of that one's photographs it is.
data Spot { sighting: Size, photo: Size }

fn Spot.photo_in(self, sightings: [Sighting]) -> Photo { sightings[@sighting].photos[@photo] }

fn Picture.locate(self, sightings: [Sighting]) -> Spot? {
  for index, seen in sightings {
    if seen.photos.find_where(photo => photo.digest == @digest) is some(at) {
      return Spot { sighting: index, photo: at }
    }
  }

  none
}

// Returns a warning for each picture that a correction needs, and that isn't among `photos`.
pub fn Corrections.warnings(self, photos: [Photo]) -> List<Text> {
  present = Set.of(photos.map(photo => photo.digest))
  @all.flat_map(correction => {
    (kind, pictures): (Str, List<Picture>) = match correction {
      :split(picture) => ("split", [picture])
      :join(one, other) => ("join", [one, other])
    }

    pictures
      .filter(picture => not present.has(picture.digest))
      .map(picture => "a {kind} is skipped, since {picture.file} has gone or been edited")
  })
}

// ## Making them

// `files` has every copy of each picture, and `sightings` has the earlier corrections in it.
pub fn parse_split(file: Str, files: [Photo], sightings: [Sighting]) -> Correction {
  (picture, spot) = find(file, files, sightings)
  if spot.photo == 0 {
    fail Mistake { message: "{file} is already the first photograph of its sighting" }
  }

  :split(picture)
}

pub fn parse_join(
  file: Str,
  other_file: Str,
  files: [Photo],
  sightings: [Sighting],
  answered: Answers,
  checklist: Checklist,
) -> Correction {
  (one, a) = find(file, files, sightings)
  (other, b) = find(other_file, files, sightings)
  if a.sighting == b.sighting {
    fail Mistake { message: "{file} and {other_file} are already in one sighting" }
  }

  if a.photo_in(sightings).date() != b.photo_in(sightings).date() {
    fail Mistake { message: "{file} and {other_file} were taken on different dates" }
  }

  for (name, spot) in [(file, a), (other_file, b)] {
    if answered.ruling_on(sightings[spot.sighting], checklist)?.name == :not_butterfly {
      fail Mistake { message: "{name} is in a sighting that's struck out as not a butterfly" }
    }
  }

  :join(one, other)
}

fn find(file: Str, files: [Photo], sightings: [Sighting]) -> (Picture, Spot) {
  photo = files.first_where(photo => photo.name == file)
    else fail Mistake { message: "{file} isn't one of the photographs in this walk's sightings" }
  picture = Picture { file, digest: photo.digest }
  (picture, picture.locate(sightings) else panic("every picture is in a sighting"))
}
