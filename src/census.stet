// Counts a walk's sightings, and chooses the few to ask experts about.
import time
import ./answers { Answers }
import ./checklist { Checklist }
import ./inquiry { Inquiry }
import ./route { Place }
import ./setup { Setup }
import ./sighting { Sighting }
import ./taxon { Taxon }
import ./verdict { Ruling, Verdict, flies_on }

// All that's known about one sighting.
pub data Record {
  sighting: Sighting,
  place: Place,
  inquiry: Inquiry,
  ruling: Ruling?,
  verdict: Verdict,
}

// Everything in the record was worked out from its own sighting, and with the user's settings.
pub spec fn Record.is_sound(self, answers: Answers, given: Setup) -> Bool {
  date = time.date(@sighting.photos[0].taken)
  threshold = given.settings.support_percent
  given.route.place_of(@sighting) returns _
    and @place == given.route.place_of(@sighting)
    and answers.ruling_on(@sighting, given.checklist) returns ruling
    and @ruling == ruling
    and (every round in @inquiry.rounds { @sighting.photos.has(round.photo) })
    and verdict.decide(@inquiry, @ruling, date, given.checklist, threshold) returns _
    and @verdict == verdict.decide(@inquiry, @ruling, date, given.checklist, threshold)
}

// A species is counted out of season only if an expert named it for one of these very pictures.
pub spec fn Record.respects_the_season(self, answers: Answers, checklist: Checklist) -> Bool {
  @verdict.name is not :species(_, _, _)
    or flies_on(time.date(@sighting.photos[0].taken), @verdict.name, checklist)
    or any answer in answers.all {
      answer.is_about(@sighting)
        and answer.expert() is not none
        and answer.name() is some(name)
        and (if checklist.find_answer(name) returns named { named == @verdict.name })
    }
}

// A sighting is outside the total only if someone said so about one of these very pictures.
pub spec fn Record.is_struck_out_only_if_answered(self, answers: Answers) -> Bool {
  @verdict.name != :not_butterfly or any answer in answers.all {
    answer.is_about(@sighting)
      and answer.name() is some(name)
      and (if checklist.says_not_a_butterfly(name) returns says { says })
  }
}

pub data Line { place: Place, name: Taxon, count: Int }

// `lines` make up the total, and `not_butterflies` is how many sightings are outside it.
pub data Tally { lines: List<Line>, not_butterflies: Int }

pub fn tally(records: [Record], stretches: [Place]) -> Tally {
  // Each sighting is counted once, in the total or among those that aren't butterflies.
  claim result.lines.sum(line => line.count) + result.not_butterflies == records.size
  claim result.not_butterflies == records.count(record => record.verdict.name == :not_butterfly)

  // A butterfly is counted at its own place and under its own name, and nothing else is on a line.
  claim every line in result.lines {
    line.count == records.count(record => belongs_on(line, record))
  }

  claim every record in records {
    result.lines.count(line => belongs_on(line, record))
      == if record.verdict.name == :not_butterfly { 0 } else { 1 }
  }

  butterflies = records.filter(record => record.verdict.name != :not_butterfly)
  Tally {
    lines: lines_of(butterflies, stretches),
    not_butterflies: records.size - butterflies.size,
  }
}

// The lines follow the order of `stretches`, with any other place last, and then that of the tree.
fn lines_of(records: [Record], stretches: [Place]) -> List<Line> {
  // Each sighting is counted exactly once, at its own place and under its own name.
  claim every line in result { line.count > 0 }
  claim result.sum(line => line.count) == records.size
  claim every line in result {
    line.count == records.count(record => belongs_on(line, record))
  }

  claim every record in records { result.count(line => belongs_on(line, record)) == 1 }

  var counts = Map<(Place, Taxon), Int>()
  for at, record in records {
    invariant counts.values().sum() == at
    invariant every key: (Place, Taxon) {
      (counts.get(key) else 0) == records[..at].count(done => done.key() == key)
    }

    counts.increment(record.key())
  }

  lines = counts.entry_list()
    .map(entry => Line { place: entry.key.0, name: entry.key.1, count: entry.value })
  prove every record in records { lines.count(line => belongs_on(line, record)) == 1 } by {
    prove counts.has(record.key())
    prove counts.entry_list().count(entry => entry.key == record.key()) == 1
  }

  prove every line in lines {
    line.count == records.count(record => belongs_on(line, record))
  }

  lines.sorted_by(
    line => (
      stretches.find(line.place) else stretches.size,
      line.place.label(),
      line.name.sort_key(),
    )
  )
}

spec fn belongs_on(line: Line, record: Record) -> Bool {
  line.place == record.place and line.name == record.verdict.name
}

fn Record.key(self) -> (Place, Taxon) { (@place, @verdict.name) }

// Whether the identifiers or the walker have had their say without settling it, and no expert has
// looked.
pub fn Record.is_hard(self) -> Bool {
  claim result
    == (@ruling is not (some(:by_expert(_, _))
        | some(:unsure)
        | some(:by_walker(_, :expert_is_unsure)))
      and @verdict.basis is not (:confirmed(_) | :own_answer | :agreed | :waiting | :unheard))

  @ruling is (none | some(:by_walker(_, :no_expert_has_looked)))
    and @verdict.basis is :out_of_season(_) | :unsettled
}

// The lowest is asked first: a species out of season, and then the vaguest name.
fn Record.priority(self) -> Int {
  if @verdict.basis is :out_of_season(_) { -1 } else { @verdict.name.depth() }
}

pub fn questions(records: [Record], max_questions: Size) -> List<Record> {
  claim result.size == min(max_questions, records.count(record => record.is_hard()))

  // Experts are asked only about hard sightings, and never about one that an expert has seen.
  claim every asked in result {
    records.has(asked)
      and asked.ruling is (none | some(:by_walker(_, :no_expert_has_looked)))
      and asked.verdict.basis is :out_of_season(_) | :unsettled
  }

  var hard = records.filter(record => record.is_hard()).sorted_by(record => record.priority())
  hard.truncate(max_questions)
  hard
}
