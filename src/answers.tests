import ./samples { named, photo_at, sample_checklist }

type Picture = top | underside | of_another_sighting
type Author = ann | ann_in_capitals | bo | cy | walker
type Says = unsure | peacock | pieris | not_a_butterfly

data Word { picture: Picture, author: Author, says: Says }

table expert_of(author: Author) -> Str? {
  :ann             => "Ann"
  :ann_in_capitals => "ANN"
  :bo              => "Bo"
  :cy              => "Cy"
  :walker          => none
}

fn Word.name(self) -> Taxon {
  if @says == :not_a_butterfly { :not_butterfly } else { named(@says.name) }
}

// Looks back from the newest word, past anyone who has spoken since.
fn expected_ruling(words: [Word]) -> Ruling? {
  var heard = Set<Text>(), walkers_words = List<Word>()
  for word in words.reversed() {
    if expert_of(word.author) is some(expert) {
      is_their_last = heard.add(expert.lower_ascii())
      if is_their_last and word.says != :unsure { return :by_expert(expert, word.name()) }
    } else {
      walkers_words.push(word)
    }
  }

  if walkers_words.first() is some(word) and word.says != :unsure {
    return :by_walker(
      word.name(),
      if heard.is_empty() { :no_expert_has_looked } else { :expert_is_unsure },
    )
  }

  if heard.is_empty() { none } else { :unsure }
}

test "the latest expert's name stands, or else the walker's, unless its author has taken it back" (
  words: List<Word>,
) {
  listed = sample_checklist()
  photos = Picture.all.map(picture => photo_at(0, picture.name))
  sightings = [Sighting { photos: photos[..2] }, Sighting { photos: photos[2..] }]
  all = words.map(
    word => parse(
      word.picture.name,
      word.says.name.replace("_", " "),
      expert_of(word.author),
      photos,
      listed,
      () => sightings,
    )
  )

  // It's checked after each word, since a long history nearly always ends with an expert's name.
  for given in 0..=words.size {
    ruling = Answers { all: all[..given] }.ruling_on(sightings[0], listed)
    about_it = words[..given].filter(word => word.picture != :of_another_sighting)
    expect ruling == expected_ruling(about_it)
  }
}
