// The walker's corrections to the sightings that the pauses make.
import json { Json }
import ./answers { Answers }
import ./checklist { Checklist }
import ./mistake { Mistake }
import ./photo { Photo }
import ./sighting { Sighting, are_each_in_time_order, photos_in }

// Like an answer, a correction is tied to a picture's digest. `file` is only for warnings.
pub data Picture { file: Text, digest: Text }

// `picture` is the one that the walker named, and `taken` is its time, in case it goes. The sides
// have the digests of the sighting's pictures, since renaming can change their order.
pub data Split { picture: Picture, taken: Moment, earlier: Set<Text>, later: Set<Text> }
  where not earlier.has_any(later)

pub type Correction =
  | split_by_sides(Split)
  | join(Picture, Picture)
  | split_by_order(Picture)  // Only an older results folder has these.

pub Correction is Json { split_by_order as "split" }

// The oldest is first.
pub data Corrections { all: List<Correction> }

pub Corrections is Json { is_saved = true }

spec fn Picture.is_in(self, seen: Sighting) -> Bool {
  any photo in seen.photos { photo.digest == @digest }
}

spec fn Picture.is_in_one_of(self, sightings: [Sighting]) -> Bool {
  any seen in sightings { @is_in(seen) }
}

spec fn Split.is_about(self, seen: Sighting) -> Bool {
  any photo in seen.photos { @earlier.has(photo.digest) or @later.has(photo.digest) }
}

// No sighting has pictures from both of the split's sides.
spec fn Split.is_kept_in(self, sightings: [Sighting]) -> Bool {
  every seen in sightings {
    (every photo in seen.photos { not @earlier.has(photo.digest) })
      or every photo in seen.photos { not @later.has(photo.digest) }
  }
}

// The pictures that a split parted are apart, unless there's been a join since.
pub spec fn are_splits_kept_in(sightings: [Sighting], all: [Correction]) -> Bool {
  every at, correction in all {
    if correction is :split_by_sides(given)
        and every since in at..all.size { all[since] is not :join(_, _) } {
      given.is_kept_in(sightings)
    }
  }
}

spec fn is_part_of(part: Sighting, whole: Sighting) -> Bool {
  every photo in part.photos { whole.photos.has(photo) }
}

spec fn are_parts_of(parts: [Sighting], wholes: [Sighting]) -> Bool {
  every part in parts {
    any whole in wholes { is_part_of(part, whole) }
  }
}

spec fn Correction.is_about(self, seen: Sighting) -> Bool {
  match self {
    :split_by_sides(given) => given.is_about(seen)
    :join(one, other) => one.is_in(seen) or other.is_in(seen)
    :split_by_order(picture) => picture.is_in(seen)
  }
}

// ## Applying them

pub fn Corrections.applied_to(self, by_pauses: [Sighting]) -> List<Sighting> {
  // Whatever is corrected, every photograph is still in exactly one sighting.
  claim is_permutation(photos_in(result), photos_in(by_pauses))
  claim if are_each_in_time_order(by_pauses) { are_each_in_time_order(result) }
  claim if @all.is_empty() {
    result == by_pauses
  } else {
    result.map(seen => seen.start()).is_sorted()
  }

  // A sighting is changed only by a correction that names one of its pictures.
  claim every seen in by_pauses { result.has(seen) or @all.any(given => given.is_about(seen)) }

  claim are_splits_kept_in(result, @all)

  var sightings = copy by_pauses
  if @all.is_empty() { return sightings }

  for at, correction in @all {
    invariant are_splits_kept_in(sightings, @all[..at])

    correction.apply(edit sightings)
  }

  spec unsorted = sightings
  sightings.sort_by(seen => seen.photos[0].order())
  proof sighting.reordered(sightings, unsorted)
  sightings
}

// It does nothing if the pictures that it needs have gone, or if the sightings are already as it
// asks.
fn Correction.apply(self, edit sightings: List<Sighting>) {
  claim is_permutation(photos_in(sightings), photos_in(old sightings))
  claim if are_each_in_time_order(old sightings) { are_each_in_time_order(sightings) }
  claim every seen in old sightings { sightings.has(seen) or @is_about(seen) }

  // Only a join brings pictures together.
  claim self is :join(_, _) or are_parts_of(sightings, old sightings)

  // If its pictures are there, the sightings are then as it asks.
  claim match self {
    :split_by_sides(given) => given.is_kept_in(sightings)
    :split_by_order(picture) => if picture.is_in_one_of(old sightings) {
      any seen in sightings { seen.photos[0].digest == picture.digest }
    }
    :join(one, other) => if one.is_in_one_of(old sightings) and other.is_in_one_of(old sightings) {
      any seen in sightings { one.is_in(seen) and other.is_in(seen) }
    }
  }

  match self {
    :split_by_sides(given) => given.apply(edit sightings)
    :split_by_order(picture) => {
      spot = picture.locate(sightings) else return
      if spot.photo > 0 { apply_older_split(edit sightings, spot) }
    }
    :join(one, other) => {
      a = one.locate(sightings)?.sighting else return
      b = other.locate(sightings)?.sighting else return
      if a != b { join(edit sightings, min(a, b), max(a, b)) }
    }
  }
}

// Its pictures may be in several sightings by now, if a pause has opened or a join is skipped.
fn Split.apply(self, edit sightings: List<Sighting>) {
  claim is_permutation(photos_in(sightings), photos_in(old sightings))
  claim if are_each_in_time_order(old sightings) { are_each_in_time_order(sightings) }
  claim every seen in old sightings { sightings.has(seen) or @is_about(seen) }
  claim are_parts_of(sightings, old sightings)
  claim @is_kept_in(sightings)

  start = @picture.locate(sightings)?.photo_in(sightings).taken else @taken
  wholes = replace(edit sightings, [])
  for at, seen in take wholes {
    spec done = (old sightings)[..at]

    invariant is_permutation(photos_in(sightings), photos_in(done))
    invariant if are_each_in_time_order(old sightings) { are_each_in_time_order(sightings) }
    invariant every whole in done { sightings.has(whole) or @is_about(whole) }
    invariant are_parts_of(sightings, old sightings)
    invariant @is_kept_in(sightings)

    if seen.photos.any(photo => @has_side_for(photo.digest)) {
      sightings.append(@divide(seen, start))
    } else {
      sightings.push(seen)
    }
  }
}

// Returns the sides that aren't empty.
fn Split.divide(self, seen: Sighting, start: Moment) -> List<Sighting> {
  claim is_permutation(photos_in(result), seen.photos)
  claim if are_each_in_time_order([seen]) { are_each_in_time_order(result) }
  claim every part in result { is_part_of(part, seen) }
  claim @is_kept_in(result)

  earlier = seen.photos.filter(photo => @puts_earlier(photo, start))
  later = seen.photos.filter(photo => not @puts_earlier(photo, start))
  if earlier.is_empty() or later.is_empty() { return [seen] }

  [Sighting { photos: earlier }, Sighting { photos: later }]
}

fn Split.has_side_for(self, digest: Str) -> Bool { @earlier.has(digest) or @later.has(digest) }

// A picture that has come since goes by `start`, which is when the split's own was taken.
fn Split.puts_earlier(self, photo: Photo, start: Moment) -> Bool {
  if @has_side_for(photo.digest) { @earlier.has(photo.digest) } else { photo.taken < start }
}

// A split from an older results folder has no sides, so it goes by the order of the photographs.
fn apply_older_split(edit sightings: List<Sighting>, spot: Spot) {
  require spot.sighting < sightings.size, 0 < spot.photo < sightings[spot.sighting].photos.size
  claim is_permutation(photos_in(sightings), photos_in(old sightings))
  claim if are_each_in_time_order(old sightings) { are_each_in_time_order(sightings) }
  claim every index, seen in old sightings { index == spot.sighting or sightings.has(seen) }
  claim are_parts_of(sightings, old sightings)
  claim sightings.last() is some(later)
    and later.photos == (old sightings)[spot.sighting].photos[spot.photo..]

  whole = take_out(edit sightings, spot.sighting)
  sightings.push(Sighting { photos: whole.photos[..spot.photo] })
  sightings.push(Sighting { photos: whole.photos[spot.photo..] })
}

fn join(edit sightings: List<Sighting>, low: Size, high: Size) {
  require low < high < sightings.size
  claim is_permutation(photos_in(sightings), photos_in(old sightings))
  claim if are_each_in_time_order(old sightings) { are_each_in_time_order(sightings) }
  claim every index, seen in old sightings { index == low or index == high or sightings.has(seen) }
  claim sightings.last() is some(both)
    and is_permutation(both.photos, (old sightings)[low].photos + (old sightings)[high].photos)

  other = take_out(edit sightings, high)
  one = take_out(edit sightings, low)
  sightings.push(Sighting { photos: (one.photos + other.photos).sorted_by(photo => photo.order()) })
}

fn take_out(edit sightings: List<Sighting>, at: Size) -> Sighting {
  require at < sightings.size
  claim result == (old sightings)[at]
  claim sightings == (old sightings)[..at] + (old sightings)[at + 1..]
  claim is_permutation(photos_in(sightings) + result.photos, photos_in(old sightings))

  proof sighting.one_taken_out(sightings, at)
  sightings.remove(at)
}

// Which of the sightings a picture is in, and which of that one's photographs it is.
data Spot { sighting: Size, photo: Size }

fn Spot.photo_in(self, sightings: [Sighting]) -> Photo { sightings[@sighting].photos[@photo] }

fn Picture.locate(self, sightings: [Sighting]) -> Spot? {
  claim if result is some(spot) {
    spot.sighting < sightings.size
      and spot.photo < sightings[spot.sighting].photos.size
      and sightings[spot.sighting].photos[spot.photo].digest == @digest
  } else {
    not @is_in_one_of(sightings)
  }

  for index, seen in sightings {
    if seen.photos.find_where(photo => photo.digest == @digest) is some(at) {
      return Spot { sighting: index, photo: at }
    }
  }

  none
}

// Returns a warning for each picture that a skipped correction named, and that isn't among
// `photos`.
pub fn Corrections.warnings(self, photos: [Photo]) -> List<Text> {
  present = Set.of(photos.map(photo => photo.digest))
  @all.flat_map(correction => {
    (kind, pictures): (Str, List<Picture>) = match correction {
      :split_by_sides(given) => {
        if present.has_any(given.earlier) or present.has_any(given.later) { return [] }

        ("split", [given.picture])
      }
      :join(one, other) => ("join", [one, other])
      :split_by_order(picture) => ("split", [picture])
    }

    pictures
      .filter(picture => not present.has(picture.digest))
      .map(picture => "a {kind} is skipped, since {picture.file} has gone or been edited")
  })
}

// ## Making them

// `files` has every copy of each picture, and `sightings` has the earlier corrections in it.
pub fn parse_split(file: Str, files: [Photo], sightings: [Sighting]) -> Correction {
  // Every picture of the sighting is given a side, and the later one begins at that file's.
  claim if succeeds {
    result is :split_by_sides(given)
      and (any photo in files { photo.name == file and photo.digest == given.picture.digest })
      and given.picture.locate(sightings) is some(first)
      and every at, photo in sightings[first.sighting].photos {
        if at < first.photo {
          given.earlier.has(photo.digest)
        } else {
          given.later.has(photo.digest)
        }
      }
  }

  (picture, spot) = find(file, files, sightings)
  if spot.photo == 0 {
    fail Mistake { message: "{file} is already the first photograph of its sighting" }
  }

  digests = sightings[spot.sighting].photos.map(photo => photo.digest)
  :split_by_sides(Split {
    picture,
    taken: spot.photo_in(sightings).taken,
    earlier: Set.of(digests[..spot.photo]),
    later: Set.of(digests[spot.photo..]),
  })
}

pub fn parse_join(
  file: Str,
  other_file: Str,
  files: [Photo],
  sightings: [Sighting],
  answered: Answers,
  checklist: Checklist,
) -> Correction {
  (one, a) = find(file, files, sightings)
  (other, b) = find(other_file, files, sightings)
  if a.sighting == b.sighting {
    fail Mistake { message: "{file} and {other_file} are already in one sighting" }
  }

  if a.photo_in(sightings).date() != b.photo_in(sightings).date() {
    fail Mistake { message: "{file} and {other_file} were taken on different dates" }
  }

  for (name, spot) in [(file, a), (other_file, b)] {
    if answered.ruling_on(sightings[spot.sighting], checklist)?.name() == :not_butterfly {
      fail Mistake { message: "{name} is in a sighting that's struck out as not a butterfly" }
    }
  }

  :join(one, other)
}

fn find(file: Str, files: [Photo], sightings: [Sighting]) -> (Picture, Spot) {
  picture = Picture { file, digest: photo.find(file, files).digest }
  (picture, picture.locate(sightings) else panic("every picture is in a sighting"))
}
