import ./samples { photo_at }

// A walk has up to eight photographs in 40 seconds, so ties and short pauses are common.
type Number = Size where it < 8
type Second = Size where it < 20
type Step = split(Number) | join(Number, Number)

data Shot { second: Second, is_gone: Bool }

fn picture(number: Number) -> Picture { Picture { file: "{number}", digest: "digest of {number}" } }

// The model lines the photographs up once, and gives each the label of its sighting.
fn modeled(photos: [Photo], max_pause: Duration, steps: [Step]) -> Text {
  line = photos.sorted_by(photo => photo.name).sorted_by(photo => photo.taken)
  var labels = List<Int>()
  for at, photo in line {
    follows_on = at > 0 and photo.taken - line[at - 1].taken <= max_pause
    labels.push(if follows_on { labels[at - 1] } else { at })
  }

  for count, step in steps {
    match step {
      :split(number) => {
        from = line.find_where(photo => photo.name == "{number}") else continue
        old_label = labels[from]
        for edit label in labels[from..] {
          if label == old_label { label = line.size + count }
        }
      }
      :join(one, other) => {
        kept = labels[line.find_where(photo => photo.name == "{one}") else continue]
        lost = labels[line.find_where(photo => photo.name == "{other}") else continue]
        for edit label in labels {
          if label == lost { label = kept }
        }
      }
    }
  }

  var names = Map<Int, List<Text>>()
  for at, photo in line { names.get_or_insert(labels[at], []).push(photo.name) }
  names.values().map(group => group.join(" ")).join(" | ")
}

test "any corrections give the model's sightings" (shots: [Shot; 8], steps: List<Step>) {
  max_pause = each(0s, 4s, 40s)
  var photos = List<Photo>()
  for number, shot in reverse shots {
    if not shot.is_gone { photos.push(photo_at(2 * shot.second, "{number}")) }
  }

  all = steps.map(step => match step {
    :split(number) => Correction.split(picture(number))
    :join(one, other) => Correction.join(picture(one), picture(other))
  })

  sightings = Corrections { all }.applied_to(sighting.group(photos, max_pause))
  expect sightings.map(seen => seen.photos.map(photo => photo.name).join(" ")).join(" | ")
    == modeled(photos, max_pause, steps)
}
