// What the identifiers have said about one sighting, and whether to show them another angle.
import json { Json }
import ./checklist { Checklist }
import ./consensus { Guess, Threshold, Vote, min_voters, support_of, whole_vote }
import ./photo { Photo }
import ./taxon { Taxon }

pub type Score = F64 where 0.0 <= it <= 1.0

pub data Candidate { name: Text, score: Score }

// One identifier's reply about one picture. Names are kept as they came, so that a corrected
// checklist applies to old replies too.
pub type Reply =
  | candidates(List<Candidate>)
  | declined  // It won't look at this picture.

pub Reply is Json { is_saved = true }

// One picture, and what each identifier said of it. A reply is none if it couldn't be had.
// Beside each missing reply, `failed_runs` has how many runs the picture has failed in there.
pub data Round { photo: Photo, replies: List<Reply?>, failed_runs: List<Size> }
  where failed_runs.size == replies.size

// One picture for the identifier at `desk`. `angle` is 0 for a sighting's best picture.
pub data Call { desk: Int, photo: Photo, angle: Int }

// Every round has the identifiers in the same order.
pub data Inquiry { rounds: List<Round> = [] }

const million = 1_000_000

// ## What support means, in terms of the replies

// At least two identifiers looked, and their average support reaches the threshold.
pub spec fn Inquiry.supports(self, taxon: Taxon, checklist: Checklist, threshold: Int) -> Bool {
  @voters().size >= 2
    and consensus.reaches(
      @voters().sum(voter => average_support(@opinions_of(voter), taxon, checklist)),
      @voters().size,
      threshold,
    )
}

// The identifiers that looked at a picture, each once.
pub spec fn Inquiry.voters(self) -> [Int] {
  range_list(0, @rounds.first()?.replies.size else 0)
    .filter(identifier => @opinions_of(identifier).size > 0)
}

// An identifier's candidates, for each picture that it looked at.
spec fn Inquiry.opinions_of(self, identifier: Int) -> [List<Candidate>] {
  @rounds.flat_map(round => {
    if round.replies.get(identifier) is some(some(:candidates(opinion))) { [opinion] } else { [] }
  })
}

spec fn average_support(opinions: [List<Candidate>], taxon: Taxon, checklist: Checklist) -> Int {
  opinions.sum(opinion => support_in(opinion, scale_of(opinion), opinions.size, taxon, checklist))
}

// What a picture's scores are divided by, in millionths: their total, if that's more than 1.
spec fn scale_of(opinion: [Candidate]) -> Int {
  max(opinion.sum(candidate => millionths(candidate.score)), million)
}

spec fn support_in(
  candidates: [Candidate],
  scale: Int,
  pictures: Int,
  taxon: Taxon,
  checklist: Checklist,
) -> Int {
  candidates.sum(candidate => if candidate.counts_for(taxon, checklist) {
    part_of_vote(millionths(candidate.score), scale, pictures)
  } else {
    0
  })
}

// Rounding never adds support, and takes less than one part in `whole_vote` from a candidate.
spec fn part_of_vote(score: Int, scale: Int, pictures: Int) -> Int {
  claim if score >= 0 and scale > 0 and pictures > 0 {
    result * scale * pictures <= score * whole_vote < (result + 1) * scale * pictures
  }

  if scale > 0 and pictures > 0 { score * whole_vote / scale / pictures } else { 0 }
}

spec fn Candidate.counts_for(self, taxon: Taxon, checklist: Checklist) -> Bool {
  checklist.find_nearest(@name) is some(found) and taxon.includes(found)
}

// How many identifiers gave any score at all to this taxon or to a member of it.
pub spec fn Inquiry.backers(self, taxon: Taxon, checklist: Checklist) -> Int {
  @voters().count(voter => @is_backed_by(voter, taxon, checklist))
}

spec fn Inquiry.is_backed_by(self, identifier: Int, taxon: Taxon, checklist: Checklist) -> Bool {
  any opinion in @opinions_of(identifier) {
    any candidate in opinion {
      candidate.counts_for(taxon, checklist) and millionths(candidate.score) > 0
    }
  }
}

// ## Turning replies into votes

// Each identifier gets one vote, which is the average over the pictures that it looked at.
pub fn Inquiry.votes(self, checklist: Checklist) -> List<Vote> {
  claim result.size == @voters().size
  claim every taxon: Taxon {
    result.map(vote => support_of(vote, taxon))
      == @voters().map(voter => average_support(@opinions_of(voter), taxon, checklist))
  }

  claim every taxon: Taxon {
    result.count(vote => support_of(vote, taxon) > 0) <= @backers(taxon, checklist)
  } by {
    prove result.count(vote => support_of(vote, taxon) > 0)
      == result.map(vote => support_of(vote, taxon)).count(support => support > 0)
    support_comes_from_backers(self, @voters(), taxon, checklist)
  }

  var votes = List<Vote>()
  first = @rounds.first() else return votes
  for identifier in 0..first.replies.size {
    spec done = range_list(0, identifier).filter(voter => @opinions_of(voter).size > 0)

    invariant every taxon: Taxon {
      votes.map(vote => support_of(vote, taxon))
        == done.map(voter => average_support(@opinions_of(voter), taxon, checklist))
    }

    opinions = @opinions_from(identifier)
    if not opinions.is_empty() { votes.push(average(opinions, checklist)) }
  }

  votes
}

fn Inquiry.opinions_from(self, identifier: Int) -> List<List<Candidate>> {
  claim identical(result[..], @opinions_of(identifier))

  var opinions = List<List<Candidate>>()
  for round in @rounds {
    if round.replies[identifier] is some(:candidates(opinion)) { opinions.push(opinion) }
  }

  opinions
}

fn average(opinions: [List<Candidate>], checklist: Checklist) -> Vote {
  claim every taxon: Taxon {
    support_of(result, taxon) == average_support(opinions, taxon, checklist)
  }

  var guesses = List<Guess>()
  for at, opinion in opinions {
    invariant every taxon: Taxon {
      guesses.sum(guess => if taxon.includes(guess.taxon) { guess.share } else { 0 })
        == opinions[..at].sum(
          done => support_in(done, scale_of(done), opinions.size, taxon, checklist)
        )
    }

    guesses.append(guesses_from(opinion, opinions.size, checklist))
  }

  Vote { guesses }
}

fn guesses_from(opinion: [Candidate], pictures: Int, checklist: Checklist) -> List<Guess> {
  require pictures > 0
  claim every taxon: Taxon {
    result.sum(guess => if taxon.includes(guess.taxon) { guess.share } else { 0 })
      == support_in(opinion, scale_of(opinion), pictures, taxon, checklist)
  }

  // Scores that add up to more than 1 are scaled down, so that nobody gets a louder voice.
  total = max(opinion.sum(candidate => millionths(candidate.score)), million)
  var guesses = List<Guess>()
  for at, candidate in opinion {
    invariant every taxon: Taxon {
      guesses.sum(guess => if taxon.includes(guess.taxon) { guess.share } else { 0 })
        == support_in(opinion[..at], total, pictures, taxon, checklist)
    }

    taxon = checklist.find_nearest(candidate.name) else continue
    share = Int(i128(millionths(candidate.score)) * whole_vote / total / pictures)
    guesses.push(Guess { taxon, share })
  }

  guesses
}

fn millionths(score: Score) -> Int {
  claim never panics
  claim 0 <= result <= million
  claim (F64(result) - score * 1e6).abs() <= 0.501

  (score * F64(million)).round().to_int() else panic("a score is from 0 to 1")
}

proof fn support_comes_from_backers(
  inquiry: Inquiry,
  voters: [Int],
  taxon: Taxon,
  checklist: Checklist,
) {
  claim voters
      .map(voter => average_support(inquiry.opinions_of(voter), taxon, checklist))
      .count(support => support > 0)
    <= voters.count(voter => inquiry.is_backed_by(voter, taxon, checklist))

  if voters.last() is some(last) {
    support_comes_from_backers(inquiry, voters[..voters.size - 1], taxon, checklist)
    opinions = inquiry.opinions_of(last)
    if not inquiry.is_backed_by(last, taxon, checklist) {
      prove every opinion in opinions {
        support_in(opinion, scale_of(opinion), opinions.size, taxon, checklist) <= 0
      }

      prove average_support(opinions, taxon, checklist) <= 0
    }
  }
}

// ## Whether to go on

// Another angle is worth trying until a species has enough support. But it's no help when the
// identifiers couldn't be reached.
pub fn Inquiry.needs_another_angle(self, checklist: Checklist, threshold: Threshold) -> Bool {
  claim result == @is_open(checklist, threshold)

  latest = @rounds.last() else return true
  if latest.replies.count(reply => reply is not none) < min_voters { return false }

  consensus.settle(@votes(checklist), threshold).rank() != :species
}

pub spec fn Inquiry.is_open(self, checklist: Checklist, threshold: Int) -> Bool {
  last = @rounds.last() else return true
  last.replies.count(reply => reply is not none) >= 2 and not any name: Taxon {
    name is :species(_, _, _) and @supports(name, checklist, threshold)
  }
}

// Fewer than two identifiers have had their say about the latest picture. Declining is a reply, and
// failing in two runs is as good as one.
pub spec fn Inquiry.has_untried_angle(self) -> Bool {
  @rounds.last() is some(last)
    and range_list(0, last.replies.size)
        .count(desk => last.replies[desk] is not none or last.failed_runs[desk] >= 2)
      < 2
}

// After this many failed runs a sighting stops waiting for a reply, or it could wait for ever.
const max_runs_awaited = 2

pub fn Inquiry.awaits_an_angle(self) -> Bool {
  claim result == @has_untried_angle()

  latest = @rounds.last() else return false
  var heard = 0
  for desk, reply in latest.replies {
    if reply is not none or latest.failed_runs[desk] >= max_runs_awaited { heard += 1 }
  }

  heard < min_voters
}

// Returns the calls to queue at the start of a run. A missing reply is due in either of two cases:
// - Its picture has failed at that identifier before. If the call were queued later, the identifier
//   might by then have been given up on for such pictures, and the same could happen in every run.
// - Its picture is the first that lacks a reply where it hasn't failed. The angles after that one
//   can wait, since its replies may settle the sighting.
pub fn Inquiry.calls_due(self) -> List<Call> {
  claim result.is_empty() == every round in @rounds {
    every reply in round.replies { reply is not none }
  }

  var calls = List<Call>(), first_new: Int? = none
  for angle, round in @rounds {
    invariant first_new is none or not calls.is_empty()

    for desk, reply in round.replies {
      if reply is not none { continue }

      has_failed = round.failed_runs[desk] > 0
      if not has_failed and first_new is none { first_new = angle }
      if has_failed or first_new == angle { calls.push(Call { desk, photo: round.photo, angle }) }
    }
  }

  calls
}

pub fn Inquiry.missing_replies(self) -> Int {
  claim (result > 0) == any round in @rounds {
    any reply in round.replies { reply is none }
  }

  @rounds.sum(round => round.replies.count(reply => reply is none))
}
