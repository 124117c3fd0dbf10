// Groups photographs into sightings, and chooses which of them to show to others.
import time
import ./photo { Photo }

// A camera's continuous shots are at most this far apart, even if its clock has whole seconds.
const burst_pause = 1s

// The photographs of one butterfly, in the order in which they were taken.
pub data Sighting { photos: List<Photo> } where photos.size > 0

// A pause of more than `max_pause` begins a new sighting.
pub fn group(photos: [Photo], max_pause: Duration) -> List<Sighting> {
  // Every photograph is in exactly one sighting.
  claim is_permutation(result.flat_map(sighting => sighting.photos), photos)
  claim result.flat_map(sighting => sighting.photos).map(photo => photo.taken).is_sorted()
  claim are_split_at_pauses(result, max_pause)
  claim are_each_in_time_order(result)

  split_at_pauses(photos.sorted_by(photo => photo.order()), max_pause)
}

pub spec fn photos_in(sightings: [Sighting]) -> [Photo] { sightings.flat_map(seen => seen.photos) }

pub spec fn are_each_in_time_order(sightings: [Sighting]) -> Bool {
  every seen in sightings { seen.photos.map(photo => photo.taken).is_sorted() }
}

// No sighting has a long pause in it, and there's one between each sighting and the next.
pub spec fn are_split_at_pauses(sightings: [Sighting], max_pause: Duration) -> Bool {
  (every sighting in sightings {
    every i in 1..sighting.photos.size {
      sighting.photos[i].taken - sighting.photos[i - 1].taken <= max_pause
    }
  })
    and (every i in 1..sightings.size { sightings[i].start() - sightings[i - 1].end() > max_pause })
}

fn split_at_pauses(photos: [Photo], max_pause: Duration) -> List<Sighting> {
  claim result.flat_map(sighting => sighting.photos) == photos
  claim are_split_at_pauses(result, max_pause)

  var sightings = List<Sighting>(), first = 0
  for at, photo in photos {
    // `first` begins the sighting that is still open, and none is left open at the end.
    invariant 0 <= first <= at and (at < photos.size or first == at)
    invariant sightings.flat_map(sighting => sighting.photos) == photos[..first]

    invariant if sightings.last() is some(last) and first < photos.size {
      photos[first].taken - last.end() > max_pause
    }

    if at + 1 == photos.size or photos[at + 1].taken - photo.taken > max_pause {
      sightings.push(Sighting { photos: photos[first..at + 1] })
      first = at + 1
    }
  }

  sightings
}

pub fn Sighting.start(self) -> Moment { @photos[0].taken }

fn Sighting.end(self) -> Moment { @photos[@photos.size - 1].taken }

pub fn Sighting.date(self) -> time.Date { time.date(@start()) }

// Returns the photographs in the order in which to try them, beginning with the best. A burst's
// pictures share an angle, so the best of every burst comes before the second best of any.
pub fn Sighting.angles(self) -> List<Photo> {
  // They're this sighting's own, and each is there once.
  claim is_permutation(result, @photos)

  var ranked = List<(Int, Photo)>()
  bursts = split_at_pauses(@photos, burst_pause)
  for at, burst in bursts {
    invariant is_permutation(ranked.map(pair => pair.1), bursts[..at].flat_map(done => done.photos))

    spec earlier = ranked.map(pair => pair.1)
    best_first = burst.photos.sorted_by(photo => -photo.detail)
    for place, photo in best_first {
      invariant ranked.map(pair => pair.1) == earlier + best_first[..place]

      ranked.push((place, photo))
    }
  }

  ranked.sorted_by(((place, photo)) => (place, -photo.detail)).map(((_, photo)) => photo)
}

// ## Moving sightings about loses no photograph

pub proof fn one_taken_out(sightings: [Sighting], at: Int) {
  require 0 <= at < sightings.size
  claim is_permutation(
    photos_in(sightings[..at] + sightings[at + 1..]) + sightings[at].photos,
    photos_in(sightings),
  )

  spec (earlier, later) = (sightings[..at], sightings[at + 1..])
  prove photos_in(sightings) == photos_in(earlier) + sightings[at].photos + photos_in(later)
}

pub proof fn reordered(a: [Sighting], b: [Sighting]) {
  require is_permutation(a, b)
  claim is_permutation(photos_in(a), photos_in(b))

  // A photograph's count is a sum over the sightings, and their order doesn't change a sum.
  prove every photo: Photo { photos_in(a).count_of(photo) == photos_in(b).count_of(photo) } by {
    counted_by_sighting(a, photo)
    counted_by_sighting(b, photo)  // The same goes for the other order.
    permutation_sum(a, b, seen => seen.photos.count_of(photo))  // So the two sums are equal.
  }
}

proof fn counted_by_sighting(sightings: [Sighting], photo: Photo) {
  claim photos_in(sightings).count_of(photo) == sightings.sum(seen => seen.photos.count_of(photo))

  if not sightings.is_empty() { counted_by_sighting(sightings[..sightings.size - 1], photo) }
}
