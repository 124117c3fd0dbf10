// What answers.json holds. Its form stays the same, so that every results folder still opens.
import json { Json }
import ./answers { Answer, Answers, Opinion }

// The fields that are there say which kind of answer it is.
pub data SavedAnswer {
  file: Text,
  digest: Text,
  expert: Text?,
  name: Text?,
  sighting: List<Text>? = none,
}

// The oldest is first, and none is ever removed.
pub data AnswerFile { all: List<SavedAnswer> = [] }

pub AnswerFile is Json { is_saved = true }

pub fn AnswerFile.answers(self) -> Answers { Answers { all: @all.map(saved => saved.answer()) } }

pub fn SavedAnswer.answer(self) -> Answer {
  // It stays with its picture, is an expert's only if it names one, and keeps its name.
  claim result.digest == @digest and result.expert() == @expert and result.name() == @name

  opinion: Opinion = match (@expert, @name, @sighting) {
    (some(expert), some(name), _) => :experts_name(expert, name)
    (some(expert), none, some(digests)) => :experts_doubt(expert, digests)
    (some(expert), none, none) => :older_doubt(expert)
    (none, some(name), _) => :walkers_name(name)
    (none, none, _) => :walkers_doubt
  }

  Answer { file: @file, digest: @digest, opinion }
}

pub fn saved_form(answer: Answer) -> SavedAnswer {
  claim result.answer() == answer

  SavedAnswer {
    file: answer.file,
    digest: answer.digest,
    expert: answer.expert(),
    name: answer.name(),
    sighting: if answer.opinion is :experts_doubt(_, digests) { digests } else { none },
  }
}
