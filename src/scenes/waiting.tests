// A sighting that's waiting for another angle.
import server/scenarios { Peers }
import ./fake_identifiers { Identifiers, break_everywhere }
import ./helpers {
  butterflies, choose, clear, disputed, questions_asked, saved, shoot_sighting, with_setup,
}

with scenarios
with Peers = Identifiers {}

// Only the first sighting has another angle, which meets this fault.
fn shoot_two_disputed_sightings(fault: Str) {
  choose("max_questions", 1)
  shoot_sighting(0, [disputed, clear])
  shoot_sighting(1, [disputed])
  break_everywhere("00b", fault)
}

const two_pieris = "Meadow 0; Wood 2; Pieris (genus) 2; Total 2"
const pieris_and_white = "Meadow 0; Wood 2; Pieris (genus) 1; Small White (Pieris rapae) 1; Total 2"

test "a sighting whose other angle is cut off by bedtime is counted, and experts aren't asked" {
  with_setup(identifiers: 2, () => {
    shoot_two_disputed_sightings("hang")
    for _ in 0..3 {
      run = butterflies("count walk --within 10s")
      expect (run.exit_code, run.counts()) == (1, two_pieris)
      expect run.stdout.contains(": 1 of 1 hard sighting,") and questions_asked() == ["01a.jpg"]
      expect saved("sightings.csv")
        .lines()[1]
        .ends_with("Pieris,,another angle has yet to be tried,2,00a.jpg | 00b.jpg")
    }

    Peers.mend()
    run = butterflies("count walk")
    expect (run.exit_code, run.counts()) == (0, pieris_and_white)
    expect run.stdout.contains(": 1 of 1 hard sighting,") and questions_asked() == ["01a.jpg"]
  })
}

test "a sighting stops waiting once its other angle has failed in two runs" {
  with_setup(identifiers: 2, () => {
    shoot_two_disputed_sightings("403")
    for (command, share, asked) in [
      ("count walk", "1 of 1 hard sighting", "01a.jpg"),
      ("count walk", "1 of 2 hard sightings", "00a.jpg"),
      ("answer walk 01a.jpg Small White --by Ann", "1 of 1 hard sighting", "00a.jpg"),
    ] {
      run = butterflies(command)
      expect run.exit_code == 1 and run.stdout.contains(": {share},")
      expect questions_asked() == [asked]
    }
  })
}

test "answer leaves a sighting waiting, or names it" {
  with_setup(identifiers: 2, () => {
    shoot_two_disputed_sightings("403")
    _ = butterflies("count walk")
    first = butterflies("answer walk 01a.jpg Small White --by Ann")
    expect first.summary() == "exit 1; {pieris_and_white}" and not first.stdout.contains("experts")

    run = butterflies("answer walk 00b.jpg Small White --by Ann")
    expect (run.exit_code, run.counts())
      == (0, "Meadow 0; Wood 2; Small White (Pieris rapae) 2; Total 2")
  })
}

test "my answer ends a sighting's missing replies, and my doubt brings them back" {
  with_setup(identifiers: 2, () => {
    shoot_two_disputed_sightings("403")
    before = butterflies("count walk")
    sheet = saved("sightings.csv")
    named = butterflies("answer walk 00b.jpg Small White")
    expect named.summary() == "exit 0; {pieris_and_white}; asks 01a.jpg"
    expect named.stdout.contains(": 1 of 1 hard sighting,")
    expect butterflies("count walk").calls.is_empty()

    run = butterflies("answer walk 00a.jpg unsure")
    expect (run.exit_code, run.stdout) == (1, before.stdout) and saved("sightings.csv") == sheet
  })
}
