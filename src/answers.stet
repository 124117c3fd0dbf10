// The experts' answers, and the sightings that they apply to.
import json { Json }
import unicode
import ./checklist { Checklist }
import ./photo { Photo }
import ./setup { Mistake }
import ./sighting { Sighting }
import ./verdict { Ruling }

// An answer is tied to a picture's digest, so it survives renaming, and can't pass to another
// picture that takes the same file name. `name` is none if the expert couldn't tell.
pub data Answer { file: Text, digest: Text, expert: Text, name: Text? }

// The oldest is first, and none is ever removed.
pub data Answers { all: List<Answer> = [] }

pub Answers is Json { is_saved = true }

// `file` is any photograph of the sighting, and `reply` is a listed name, "not a butterfly" or
// "unsure".
pub fn parse(file: Str, reply: Str, expert: Str, photos: [Photo], checklist: Checklist) -> Answer {
  // The answer is tied to the picture in that file.
  claim if succeeds {
    result.expert == expert
      and any photo in photos { photo.name == file and photo.digest == result.digest }
  }

  // It has the name that the expert gave, and an expert who is unsure confirms nothing.
  claim if succeeds {
    if reply.equals_no_case_ascii("unsure") {
      result.name is none
    } else {
      checklist.find_answer(reply) is some(given) and result.name == given.name()
    }
  }

  photo = photos.first_where(photo => photo.name == file)
    else fail Mistake { message: "{file} isn't one of the photographs in this walk's sightings" }
  if reply.equals_no_case_ascii("unsure") {
    return Answer { file, digest: photo.digest, expert, name: none }
  }

  taxon = checklist.find_answer(reply) else fail Mistake { message: "{reply} isn't in species.csv" }
  Answer { file, digest: photo.digest, expert, name: taxon.name() }
}

// The latest name stands, which is how a wrong one is corrected. An expert who is unsure takes back
// their own earlier name, but nobody else's.
pub fn Answers.ruling_on(self, seen: Sighting, checklist: Checklist) -> Ruling? {
  // It has a ruling just if an expert has answered about one of its own pictures.
  claim if succeeds {
    (result is not none) == any answer in @all { answer.is_about(seen) }
  }

  // A name comes from such an answer, and not from one about another sighting.
  claim if succeeds and result is some(:by_expert(expert, taxon)) {
    any answer in @all {
      answer.is_about(seen)
        and answer.expert == expert
        and answer.name is some(name)
        and checklist.find_answer(name) == taxon
    }
  }

  // If the last word on it is a name, that's the one.
  claim if succeeds
      and @all.last_where(answer => answer.is_about(seen)) is some(last)
      and last.name is some(name) {
    result is some(:by_expert(_, taxon)) and checklist.find_answer(name) == taxon
  }

  var standing = List<Answer>()
  for at, answer in @all {
    invariant every kept in standing { @all.has(kept) and kept.is_about(seen) }
    invariant standing.last() == @all[..at].last_where(done => done.is_about(seen))

    if not answer.is_about_one_of(seen.photos) { continue }

    standing.retain(earlier => unicode.name_key(earlier.expert) != unicode.name_key(answer.expert))
    standing.push(answer)
  }

  latest = standing.last_where(answer => answer.name is not none) else try standing.last()
  name = latest.name else return :unsure
  taxon = checklist.find_answer(name) else fail Mistake {
    message: "{latest.expert} named {latest.file} as {name}, which is no longer in species.csv",
  }

  :by_expert(latest.expert, taxon)
}

pub fn Answer.is_about_one_of(self, photos: [Photo]) -> Bool {
  photos.any(photo => photo.digest == @digest)
}

pub spec fn Answer.is_about(self, seen: Sighting) -> Bool {
  any photo in seen.photos { photo.digest == @digest }
}
