import ./samples { inquiry_of, sample_checklist }

fn settled(rounds: [Str]) -> Text {
  consensus.settle(inquiry_of(rounds).votes(sample_checklist()), 70).name()
}

test "another angle can settle a disagreement" {
  disputed = "Small White 0.9|Small White 0.9|Green-veined White 0.9"
  expect settled([disputed]) == "Pieris"
  expect settled([disputed, "Small White 0.9|Small White 0.9|Small White 0.9"]) == "Pieris rapae"
}

test "an identifier has the same say however many pictures it saw" {
  alone = "Peacock 1|down"
  expect settled(["Peacock 1|Small White 1", alone, alone, alone]) == "Unidentified"
  expect settled([alone, alone]) == "Unidentified"
}

test "averaging loses nothing at the threshold" {
  expect settled(List.filled(each(1..=6), "Peacock 0.7|Peacock 0.7"[..])) == "Aglais io"
}

test "scores that add up to more than 1 are scaled down" {
  expect settled(["Small White 1, Green-veined White 1|Small White 0.8"]) == "Pieris"
}

test "exactly enough support is enough, even if scores were scaled down" {
  scaled = "Small White 0.8, Green-veined White 0.6"
  expect settled(["{scaled}|Pieris 0.399999"]) == "Unidentified"
  expect settled(["{scaled}|Pieris 0.4"]) == "Pieris"
  expect settled(["{scaled}|Pieris 0.400001"]) == "Pieris"
}

type Fifths = Int where 0 <= it <= 5

data Scores { rapae: Fifths, napi: Fifths, unlisted: Fifths }

type Pictures = Size where 1 <= it <= 7

// Every total of three scores divides this, as does that total times any number of pictures.
const denominator = 360_360 * 420

test "a name is given at just the thresholds that its exact support reaches" (
  voters: [(Scores, Scores, Pictures); 2],
) {
  var rounds = List.filled(7, List<Text>()), support = 0
  for voter in voters {
    (first, later, pictures) = voter
    for at in 0..rounds.size {
      if at >= pictures {
        rounds[at].push("declined")
        continue
      }

      Scores { rapae, napi, unlisted } = if at == 0 { first } else { later }
      support += (rapae + napi) * (denominator / max(rapae + napi + unlisted, 5) / pictures)
      scores = [("Small White", rapae), ("Pieris napi", napi), ("Silver Y", unlisted)]
      rounds[at].push(scores.map(((name, fifths)) => "{name} {F64(fifths) / 5.0}").join(","))
    }
  }

  lines = rounds.map(replies => replies.join("|"))
  votes = inquiry_of(lines.map(line => line[..])).votes(sample_checklist())
  for threshold in 51..=100 {
    is_named = consensus.settle(votes, threshold) != :unidentified
    expect is_named == (support * 100 >= threshold * denominator * voters.size)
  }
}

test "a score of six decimal places is kept exactly" {
  expect every n in 0..=million { millionths(F64(n) / 1e6) == n }
}

test "naming a species twice, or by two of its names, gives no louder voice" {
  expect settled(["Peacock 1, Peacock 1, Inachis io 1|Peacock 0.39"]) == "Unidentified"
}

test "a name that isn't listed still counts when scores are scaled down" {
  expect settled(["Peacock 0.9, Silver Y 0.9|Peacock 0.89"]) == "Unidentified"
}

test "an identifier that's down or declines has no vote, but one that sees nothing does" {
  expect settled(["Peacock 0.9|Peacock 0.9|{each("down", "declined")}"]) == "Aglais io"
  expect settled(["Peacock 0.9|Peacock 0.9|{each("", "Silver Y 0.9")}"]) == "Unidentified"
}

fn needs_more(round: Str) -> Bool {
  inquiry_of([round]).needs_another_angle(sample_checklist(), 70)
}

test needs_more {
  "Peacock 0.9|Peacock 0.9|Peacock 0.9"     => false
  "Peacock 0.9|Peacock 0.9|down"            => false
  "Peacock 0.9|Peacock 0.9|Small White 0.9" => true
  "Peacock 0.4|Peacock 0.4|Peacock 0.4"     => true
  "Peacock 0.9|declined|declined"           => true
  "Peacock 0.9|down|down"                   => false
}

// Each call is its angle, and then its identifier.
fn due(rounds: Str) -> Text {
  calls = inquiry_of(rounds.split(';').list()).calls_due()
  calls.map(call => "{call.angle}{call.desk}").join(" ")
}

test due {
  "declined|declined|declined"                    => ""
  "down|declined|down 1"                          => "00 02"
  "declined|declined|declined;down|down 1|down"   => "10 11 12"
  "declined|declined|down;down|down 1|down"       => "02 11"
  "declined|declined|down 1;down|down 1|declined" => "02 10 11"
}

test "any scores make a valid vote" (opinions: List<List<Score>>) {
  candidates = opinions.map(scores => scores.map(score => Candidate { name: "Peacock", score }))
  expect average(candidates, sample_checklist()).guesses.sum(guess => guess.share) <= whole_vote
}
