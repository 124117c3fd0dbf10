import ./samples { named, photo_at, sample_checklist }

type Picture = top | underside | of_another_sighting
type Expert = ann | ann_in_capitals | bo | cy
type Says = unsure | peacock | pieris | not_a_butterfly

data Word { picture: Picture, expert: Expert, says: Says }

table name_of(expert: Expert) -> Str {
  :ann             => "Ann"
  :ann_in_capitals => "ANN"
  :bo              => "Bo"
  :cy              => "Cy"
}

// Looks back from the newest word, past any expert who has spoken since.
fn standing_word(words: [Word]) -> Word? {
  var heard = Set<Text>()
  for word in words.reversed() {
    is_their_last = heard.add(name_of(word.expert).lower_ascii())
    if is_their_last and word.says != :unsure { return word }
  }

  none
}

test "the latest name stands, unless its own expert has taken it back" (words: List<Word>) {
  listed = sample_checklist()
  photos = Picture.all.map(picture => photo_at(0, picture.name))
  all = words.map(
    word => parse(
      word.picture.name,
      word.says.name.replace("_", " "),
      name_of(word.expert),
      photos,
      listed,
    )
  )
  ruling = Answers { all }.ruling_on(Sighting { photos: photos[..2] }, listed)

  about_it = words.filter(word => word.picture != :of_another_sighting)
  if standing_word(about_it) is some(word) {
    name = if word.says == :not_a_butterfly { :not_butterfly } else { named(word.says.name) }
    expect ruling == :by_expert(name_of(word.expert), name)
  } else {
    expect ruling?.name() is none and (ruling is none) == about_it.is_empty()
  }
}
