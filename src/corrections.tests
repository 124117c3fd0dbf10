import ./samples { photo_at }

// A walk has up to eight photographs in 40 seconds, so ties and short pauses are common.
type Number = Size where it < 8
type Second = Size where it < 20

// Where a photograph was when a split was given.
type Side = earlier | later | elsewhere

// `second` is when the split's own picture had been taken.
type Step =
  | split(Number, second: Second, sides: [Side; 8])
  | join(Number, Number)
  | older_split(Number)

data Shot { second: Second, is_gone: Bool }

fn picture(number: Number) -> Picture { Picture { file: "{number}", digest: "digest of {number}" } }

fn time_of(second: Second) -> Moment { photo_at(2 * second, "any").taken }

fn digests_on(side: Side, sides: [Side; 8]) -> Set<Text> {
  Set.of(
    [0, 1, 2, 3, 4, 5, 6, 7]
      .filter(number => sides[number] == side)
      .map(number => picture(number).digest)
  )
}

// The model lines the photographs up once, and gives each the label of its sighting.
fn modeled(photos: [Photo], max_pause: Duration, steps: [Step]) -> Text {
  line = photos.sorted_by(photo => photo.name).sorted_by(photo => photo.taken)
  var labels = List<Text>()
  for at, photo in line {
    follows_on = at > 0 and photo.taken - line[at - 1].taken <= max_pause
    labels.push(if follows_on { labels[at - 1] } else { "{at}" })
  }

  for count, step in steps {
    match step {
      :split(number, second, sides) => {
        start = line.first_where(photo => photo.name == "{number}")?.taken else time_of(second)
        were = line.map(photo => sides[photo.name.to_int() else panic("that's its number")])
        var touched = List<Text>()
        for at, side in were {
          if side != :elsewhere { touched.push(labels[at]) }
        }

        for at, photo in line {
          is_later = were[at] == :later or (were[at] == :elsewhere and photo.taken >= start)
          if is_later and touched.has(labels[at]) { labels[at].add(" after {count}") }
        }
      }
      :older_split(number) => {
        from = line.find_where(photo => photo.name == "{number}") else continue
        old_label = labels[from]
        for edit label in labels[from..] {
          if label == old_label { label.add(" after {count}") }
        }
      }
      :join(one, other) => {
        kept = labels[line.find_where(photo => photo.name == "{one}") else continue]
        lost = labels[line.find_where(photo => photo.name == "{other}") else continue]
        for edit label in labels {
          if label == lost { label = kept }
        }
      }
    }
  }

  var names = Map<Text, List<Text>>()
  for at, photo in line { names.get_or_insert(labels[at], []).push(photo.name) }
  names.values().map(group => group.join(" ")).join(" | ")
}

test "any corrections give the model's sightings" (shots: [Shot; 8], steps: List<Step>) {
  max_pause = each(0s, 4s, 40s)
  var photos = List<Photo>()
  for number, shot in reverse shots {
    if not shot.is_gone { photos.push(photo_at(2 * shot.second, "{number}")) }
  }

  all = steps.map(step => match step {
    :split(number, second, sides) => Correction.split_by_sides(Split {
      picture: picture(number),
      taken: time_of(second),
      earlier: digests_on(:earlier, sides),
      later: digests_on(:later, sides),
    })
    :join(one, other) => Correction.join(picture(one), picture(other))
    :older_split(number) => Correction.split_by_order(picture(number))
  })

  // It's checked after each step, since many splits leave every photograph by itself.
  for given in 0..=steps.size {
    sightings = Corrections { all: all[..given] }.applied_to(sighting.group(photos, max_pause))
    expect sightings.map(seen => seen.photos.map(photo => photo.name).join(" ")).join(" | ")
      == modeled(photos, max_pause, steps[..given])
  }
}
