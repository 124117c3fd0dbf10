// What the identifiers have said about one sighting, and whether to show them another angle.
import json { Json }
import ./checklist { Checklist }
import ./consensus { Guess, Threshold, Vote, min_voters, whole_vote }
import ./photo { Photo }

pub type Score = F64 where 0.0 <= it <= 1.0

pub data Candidate { name: Text, score: Score }

// One identifier's reply about one picture. Names are kept as they came, so that a corrected
// checklist applies to old replies too.
pub type Reply =
  | candidates(List<Candidate>)
  | declined  // It won't look at this picture.

pub Reply is Json { is_saved = true }

// One picture, and what each identifier said of it. A reply is none if it couldn't be had.
pub data Round { photo: Photo, replies: List<Reply?> }

// Every round has the identifiers in the same order.
pub data Inquiry { rounds: List<Round> = [] }

// Each identifier gets one vote, which is the average over the pictures that it looked at.
pub fn Inquiry.votes(self, checklist: Checklist) -> List<Vote> {
  var votes = List<Vote>()
  first = @rounds.first() else return votes
  for identifier in 0..first.replies.size {
    var opinions = List<List<Candidate>>()
    for round in @rounds {
      if round.replies[identifier] is some(:candidates(opinion)) { opinions.push(opinion) }
    }

    if not opinions.is_empty() { votes.push(average(opinions, checklist)) }
  }

  votes
}

const million = 1_000_000

fn average(opinions: [List<Candidate>], checklist: Checklist) -> Vote {
  var guesses = List<Guess>()
  for opinion in opinions {
    // Scores that add up to more than 1 are scaled down, so that nobody gets a louder voice.
    total = max(opinion.sum(candidate => millionths(candidate.score)), million)
    for candidate in opinion {
      taxon = checklist.find_nearest(candidate.name) else continue
      share = millionths(candidate.score) * whole_vote / total / opinions.size
      guesses.push(Guess { taxon, share })
    }
  }

  Vote { guesses }
}

fn millionths(score: Score) -> Int {
  (score * F64(million)).round().to_int() else panic("a score is from 0 to 1")
}

// Another angle is worth trying until a species has enough support. But it's no help when the
// identifiers couldn't be reached.
pub fn Inquiry.needs_another_angle(self, checklist: Checklist, threshold: Threshold) -> Bool {
  latest = @rounds.last() else return true
  if latest.replies.count(reply => reply is not none) < min_voters { return false }

  consensus.settle(@votes(checklist), threshold).rank() != :species
}

pub fn Inquiry.missing_replies(self) -> Int {
  @rounds.sum(round => round.replies.count(reply => reply is none))
}
