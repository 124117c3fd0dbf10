// The experts' answers and the walker's own, and the sightings that they apply to.
import unicode
import ./checklist { Checklist }
import ./mistake { Mistake }
import ./photo { Photo }
import ./sighting { Sighting }
import ./taxon { Taxon }
import ./verdict { Ruling }

// An answer is tied to a picture's digest, so it survives renaming, and can't pass to another
// picture that takes the same file name.
pub data Answer { file: Text, digest: Text, opinion: Opinion }

// An expert's doubt has the digests of the pictures that its sighting had then, since others may
// join them later.
pub type Opinion =
  | experts_name(expert: Text, name: Text)
  | experts_doubt(expert: Text, sighting: List<Text>)
  | older_doubt(expert: Text)  // Only an older results folder has these, which lack the sighting.
  | walkers_name(name: Text)
  | walkers_doubt

// The oldest is first.
pub data Answers { all: List<Answer> }

// It's none if the answer is the walker's own.
pub fn Answer.expert(self) -> Str? {
  match @opinion {
    :experts_name(expert, _) | :experts_doubt(expert, _) | :older_doubt(expert) => expert
    :walkers_name(_) | :walkers_doubt => none
  }
}

// It's none if the answer is a doubt.
pub fn Answer.name(self) -> Str? {
  match @opinion {
    :experts_name(_, name) | :walkers_name(name) => name
    :experts_doubt(_, _) | :older_doubt(_) | :walkers_doubt => none
  }
}

// `file` is any photograph of the sighting, and `reply` is a listed name, "not a butterfly" or
// "unsure". Only an expert's doubt calls for the `sightings`, so any other answer can be given
// while the corrections are damaged.
pub fn parse<E>(
  file: Str,
  reply: Str,
  expert: Str?,
  photos: [Photo],
  checklist: Checklist,
  sightings: fn() -> List<Sighting> fails E,
) -> Answer {
  // The answer is tied to the picture in that file.
  claim if succeeds {
    result.expert() == expert
      and any photo in photos { photo.name == file and photo.digest == result.digest }
  }

  // It has the name that was given, and an expert who is unsure confirms nothing.
  claim if succeeds {
    if reply.equals_no_case_ascii("unsure") {
      result.name() is none
    } else {
      checklist.find_answer(reply) is some(given) and result.name() == given.name()
    }
  }

  digest = photo.find(file, photos).digest
  opinion: Opinion = if reply.equals_no_case_ascii("unsure") {
    if expert is some(who) {
      :experts_doubt(who, pictures_with(digest, sightings()))
    } else {
      :walkers_doubt
    }
  } else {
    taxon = checklist.find_answer(reply)
      else fail Mistake { message: "{reply} isn't in species.csv" }
    if expert is some(who) { :experts_name(who, taxon.name()) } else { :walkers_name(taxon.name()) }
  }

  Answer { file, digest, opinion }
}

// Returns the digests of all the pictures in the sighting that has this one.
fn pictures_with(digest: Str, sightings: [Sighting]) -> List<Text> {
  seen = sightings.first_where(seen => seen.photos.any(photo => photo.digest == digest))
    else panic("every picture is in a sighting")
  seen.photos.map(photo => photo.digest)
}

pub spec fn Answer.has_its_sighting_from(self, sightings: [Sighting]) -> Bool {
  @opinion is :experts_doubt(_, digests) and any seen in sightings {
    @is_about(seen) and digests == seen.photos.map(photo => photo.digest)
  }
}

// An expert's name comes first, and then the walker's latest answer, unless that's unsure.
pub fn Answers.ruling_on(self, seen: Sighting, checklist: Checklist) -> Ruling? {
  // It's been seen by an expert just if one has answered about one of its own pictures.
  claim if succeeds {
    (result is not (none | some(:by_walker(_, :no_expert_has_looked))))
      == any answer in @all { answer.is_about(seen) and answer.expert() is not none }
  }

  // An expert's name comes from such an answer, and not from one about another sighting.
  claim if succeeds and result is some(:by_expert(expert, taxon)) {
    any answer in @all {
      answer.is_about(seen)
        and answer.expert() == expert
        and answer.name() is some(name)
        and checklist.find_answer(name) == taxon
    }
  }

  // If the experts' last word on it is a name, that's the one.
  claim if succeeds
      and @all.last_where(answer => answer.is_about(seen) and answer.expert() is not none)
        is some(last)
      and last.name() is some(name) {
    result is some(:by_expert(_, taxon)) and checklist.find_answer(name) == taxon
  }

  // Whether an expert's name stands, and which, depends on the experts' answers alone.
  claim if succeeds {
    from_experts = from_experts_about(@all, seen)
    standing_name(from_experts) returns _
      and if standing_name(from_experts) is some(answer) {
        result is some(:by_expert(expert, taxon))
          and answer.expert() == expert
          and answer.name() is some(name)
          and checklist.find_answer(name) == taxon
      } else {
        result is not some(:by_expert(_, _))
      }
  }

  // Otherwise it has the walker's name just if the walker's last word on it is a name.
  claim if succeeds and result is not some(:by_expert(_, _)) {
    if @all.last_where(answer => answer.is_about(seen) and answer.expert() is none) is some(last)
        and last.name() is some(name) {
      result is some(:by_walker(taxon, _)) and checklist.find_answer(name) == taxon
    } else {
      result is (none | some(:unsure))
    }
  }

  about_it = @all.filter(answer => answer.is_about_one_of(seen.photos))
  from_experts = about_it.filter(answer => answer.expert() is not none)
  prove identical(from_experts[..], from_experts_about(@all, seen))
  prove from_experts.last()
    == @all.last_where(answer => answer.is_about(seen) and answer.expert() is not none)
  if standing_name(from_experts) is some(answer)
      and answer.expert() is some(expert)
      and answer.taxon(checklist) is some(taxon) {
    return :by_expert(expert, taxon)
  }

  if about_it.last_where(answer => answer.expert() is none) is some(own)
      and own.taxon(checklist) is some(taxon) {
    return :by_walker(
      taxon,
      if from_experts.is_empty() { :no_expert_has_looked } else { :expert_is_unsure },
    )
  }

  if from_experts.is_empty() { none } else { :unsure }
}

// Whatever the walker answers, and whether before the experts or after, an expert's name stands.
pub proof fn the_walker_overrules_no_expert(
  answers: Answers,
  experts_alone: Answers,
  seen: Sighting,
  checklist: Checklist,
) {
  require identical(experts_alone.all, answers.all.filter(answer => answer.expert() is not none))
  claim if experts_alone.ruling_on(seen, checklist) returns theirs
      and theirs is some(:by_expert(_, _))
      and answers.ruling_on(seen, checklist) returns ruling {
    ruling == theirs
  }

  the_walker_adds_nothing_from_experts(answers.all, seen)
}

proof fn the_walker_adds_nothing_from_experts(all: [Answer], seen: Sighting) {
  claim identical(
    from_experts_about(all.filter(answer => answer.expert() is not none), seen),
    from_experts_about(all, seen),
  )

  if not all.is_empty() {
    the_walker_adds_nothing_from_experts(all[..all.size - 1], seen)
  }
}

spec fn from_experts_about(all: [Answer], seen: Sighting) -> [Answer] {
  all.filter(answer => answer.is_about(seen)).filter(answer => answer.expert() is not none)
}

// An answer changes the ruling on no sighting but the one that its picture is in.
pub proof fn an_answer_leaves_other_sightings_alone(
  was: Answers,
  answer: Answer,
  now: Answers,
  other: Sighting,
  checklist: Checklist,
) {
  require now.all == was.all + [answer], not answer.is_about(other)
  claim if was.ruling_on(other, checklist) returns earlier
      and now.ruling_on(other, checklist) returns ruling {
    ruling == earlier
  }
}

// The latest name that hasn't been taken back stands, which is how a wrong one is corrected.
fn standing_name(from_experts: [Answer]) -> Answer? {
  claim if result is some(answer) { from_experts.has(answer) and answer.name() is not none }
  claim if from_experts.last() is some(last) and last.name() is not none { result == last }

  // Doubts about other sightings never cancel a name, however many follow it.
  claim every at, named in from_experts {
    if named.name() is not none and every since in at + 1..from_experts.size {
      from_experts[since].opinion is :experts_doubt(_, digests) and not digests.has(named.digest)
    } {
      result == named
    }
  }

  for at, answer in reverse from_experts {
    if answer.name() is not none
        and not from_experts[at + 1..].any(later => later.takes_back(answer)) {
      return answer
    }
  }

  none
}

// An expert who is unsure takes back their own earlier names for that sighting, but nobody else's.
fn Answer.takes_back(self, earlier: Answer) -> Bool {
  match @opinion {
    :experts_doubt(expert, sighting) => sighting.has(earlier.digest) and earlier.is_by(expert)
    :older_doubt(expert) => earlier.is_by(expert)
    :experts_name(_, _) | :walkers_name(_) | :walkers_doubt => false
  }
}

fn Answer.is_by(self, expert: Str) -> Bool {
  @expert() is some(author) and unicode.name_key(author) == unicode.name_key(expert)
}

// It's none if the answer is unsure.
fn Answer.taxon(self, checklist: Checklist) -> Taxon? {
  name = try @name()
  taxon = checklist.find_answer(name) else fail Mistake {
    message: "{@author()} named {@file} as {name}, which is no longer in species.csv",
  }

  taxon
}

// Returns a warning for each answer whose picture isn't among `photos`.
pub fn Answers.warnings(self, photos: [Photo]) -> List<Text> {
  @all.filter_map(answer => {
    if answer.is_about_one_of(photos) { return none }

    "{answer.author()}'s answer isn't used, since {answer.file} has gone or been edited"
  })
}

fn Answer.author(self) -> Str { @expert() else "the walker" }

fn Answer.is_about_one_of(self, photos: [Photo]) -> Bool {
  photos.any(photo => photo.digest == @digest)
}

pub spec fn Answer.is_about(self, seen: Sighting) -> Bool {
  any photo in seen.photos { photo.digest == @digest }
}
