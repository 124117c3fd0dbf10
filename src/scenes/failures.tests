// Pictures that fail at an identifier, and how later runs get past them.
import server/scenarios { Behavior, Peers, read_file, remove_file, set_peer_behavior, write_file }
import ./fake_identifiers { Identifiers, break_everywhere, identifier_names }
import ./helpers {
  Run, butterflies, choose, clear, digest_of, disputed, label_of, questions_asked, saved,
  shoot_sighting, shoot_sightings, with_setup,
}

with scenarios
with Peers = Identifiers {}

// The labels of the pictures that standard error names for this identifier.
fn pictures_blamed(run: Run, identifier: Str) -> List<Text> {
  run.stderr.lines()
    .filter(line => line.starts_with("butterflies: {identifier}: "))
    .flat_map(line => line.words().filter_map(word => word.trim_suffix(",").strip_suffix(".jpg")))
}

fn failures_file(identifier: Str, name: Str) -> Text {
  "walk/results/failures/{identifier}-{digest_of(name)}.json"
}

const twelve_named = "Meadow 0; Wood 18; Small White (Pieris rapae) 12; Unidentified 6; Total 18"

test "the second run gets past six pictures that always fail, and the third asks for just those" {
  fault = each("403", "hang")
  with_setup(identifiers: 2, () => {
    shoot_sightings(18, clear)
    six = List.filled_by(6, i => label_of(i, 0))
    for label in six { break_everywhere(label, fault) }
    expect not butterflies("count walk").stderr.contains(".jpg")

    second = butterflies("count walk")
    expect (second.exit_code, second.counts()) == (1, twelve_named) and questions_asked().is_empty()
    for name in ["alpha", "beta"] { expect pictures_blamed(second, name) == six[..5] }

    Peers.mend()
    third = butterflies("count walk")
    expect (third.exit_code, third.counts(), third.stderr)
      == (0, "Meadow 0; Wood 18; Small White (Pieris rapae) 18; Total 18", "")
    expect third.calls.sorted()
      == six.map(label => "alpha {label}") + six.map(label => "beta {label}")
  })
}

test "pictures that always fail don't stop other sightings' second angles" {
  fault = each("403", "hang")
  with_setup(identifiers: 2, () => {
    for i in 0..6 {
      shoot_sighting(i, [clear])
      break_everywhere(label_of(i, 0), fault)
    }

    for i in 6..18 { shoot_sighting(i, [disputed, clear]) }
    _ = butterflies("count walk")
    expect butterflies("count walk").counts() == twelve_named
  })
}

test "an identifier that's down is sent at most twelve pictures, and one run makes up for it" {
  fault = each("401", "503", "hang")
  with_setup(() => {
    for i in 0..20 {
      shoot_sighting(i, ["torn", "torn", "torn"])
      for angle in 0..3 { Peers.break_on("beta", label_of(i, angle), fault) }
    }

    for _ in 0..3 {
      run = butterflies("count walk")
      expect run.exit_code == 1
      expect 5 <= Set.of(run.calls).count(call => call.starts_with("beta")) <= 12
    }

    Peers.mend()
    run = butterflies("count walk")
    expect run.exit_code == 0 and run.calls.size == 60
  })
}

test "a picture that was never sent, or was cut off by bedtime, hasn't failed" {
  (options, behavior) = each(
    ("--within 0s", Behavior {}),
    ("--within 5s", Behavior { delay: 24h }),
    ("", Behavior { response: :down }),
  )
  with_setup(() => {
    shoot_sighting(0, ["403"])
    for name in identifier_names { set_peer_behavior(name, behavior) }
    for _ in 0..2 {
      expect not butterflies("count walk {options}").stderr.contains(".jpg")
    }

    for name in identifier_names { set_peer_behavior(name, Behavior {}) }
    expect not butterflies("count walk").stderr.contains(".jpg")
    expect butterflies("count walk").stderr.contains("beta: failed again on 00a.jpg\n")
  })
}

test "a picture that has timed out has failed, even if bedtime cuts off its next try" {
  (within, named) = each(("119s", 0), ("121s", 1), ("5m", 1))
  with_setup(() => {
    for i, sight in ["hang", "hang", "Peacock"] { shoot_sighting(i, [sight]) }
    for _ in 0..2 {
      expect butterflies("count walk --within {within}").exit_code == 1
    }

    expect saved("sightings.csv").count("Peacock") == named
  })
}

test "an angle that failed isn't kept back by an identifier that never replies about the first" {
  gamma = each(Behavior { delay: 24h }, Behavior { response: :down })
  with_setup(() => {
    choose("support_percent", 55)
    set_peer_behavior("gamma", gamma)
    shoot_sighting(0, ["torn", clear])
    break_everywhere("00b", "500")
    _ = butterflies("count walk")

    for i in 1..7 { shoot_sighting(i, ["403"]) }
    _ = butterflies("count walk")

    Peers.mend()
    for _ in 0..3 { _ = butterflies("count walk") }
    expect saved("sightings.csv").lines()[1].contains("Small White")
  })
}

test "an angle that failed once isn't kept back by its sighting's picture that always fails" {
  with_setup(() => {
    choose("support_percent", 55)
    shoot_sighting(0, ["torn|torn|hang", clear])
    break_everywhere("00b", "500")
    for i in 1..7 { shoot_sighting(i, ["403"]) }
    for _ in 0..2 { _ = butterflies("count walk") }

    Peers.mend()
    for _ in 0..2 { _ = butterflies("count walk") }
    expect saved("sightings.csv").lines()[1].contains("Small White")
  })
}

test "failed pictures that hang leave a place for an angle that isn't due yet" {
  with_setup(identifiers: 2, () => {
    for i in 0..6 {
      shoot_sighting(i, [clear])
      break_everywhere(label_of(i, 0), "403")
    }

    shoot_sighting(6, [disputed, clear])
    _ = butterflies("count walk")
    for i in 0..6 { break_everywhere(label_of(i, 0), "hang") }
    expect butterflies("count walk --within 10s").counts().contains("Small White (Pieris rapae) 1")
  })
}

test "failed pictures have every place once no other angle can come" {
  with_setup(() => {
    for i in 0..4 {
      shoot_sighting(i, [clear])
      break_everywhere(label_of(i, 0), "403")
    }

    _ = butterflies("count walk")
    Peers.mend()
    shoot_sighting(4, [clear, clear])
    expect butterflies("count walk --within 3500ms").exit_code == 0
  })
}

test "a slow identifier doesn't keep another from trying its failed pictures again" {
  with_setup(() => {
    for i in 0..4 {
      shoot_sighting(i, ["Peacock|hang|Peacock", "Peacock"])
      Peers.break_on("alpha", label_of(i, 0), "500")
    }

    _ = butterflies("count walk --within 10s")
    Peers.mend()
    expect butterflies("count walk --within 10s").counts().contains("Peacock (Aglais io) 4")
  })
}

test "whatever else fails, a failure counts at most once in a run and is never a reply" {
  with_setup(() => {
    shoot_sighting(0, ["Peacock|503|403"])
    first = simulate(() => butterflies("count walk"))
    expect first.exit_code != 0

    file = failures_file("beta", "00a.jpg")
    expect (read_file(file) else `{"runs":1}`) == `{"runs":1}`
    run = butterflies("count walk")
    expect (run.exit_code, run.counts()) == (1, "Meadow 0; Wood 1; Unidentified 1; Total 1")
  })
}

test "a damaged record of failures stops the count until it's deleted" {
  with_setup(() => {
    shoot_sighting(0, ["Peacock"])
    file = failures_file("beta", "00a.jpg")
    write_file(file, "damaged")
    run = butterflies("count walk")
    expect run.exit_code == 2 and run.stderr.contains("{file} is damaged, so delete it: ")

    remove_file(file)
    expect butterflies("count walk").exit_code == 0
  })
}

// ## Any faults, run after run

table Fault | answer: Str? {
  sound     | none
  forbidden | "403"
  error     | "500"
  hanging   | "hang"
}

type GroupSize = Size where 1 <= it <= 7

// Sightings in a row that are alike. `faults` says what each angle always meets at each identifier.
data Group { size: GroupSize, is_torn: Bool, faults: [[Fault; 3]; 2] }

// At 55%, a picture on which all are torn takes a clear one as well, from any two identifiers.
fn Group.can_be_named(self) -> Bool {
  @faults[..if @is_torn { 2 } else { 1 }].all(angle => angle.count(fault => fault == :sound) >= 2)
}

// Returns each sighting's group.
fn shoot_groups(groups: [Group]) -> List<Group> {
  sightings = groups.flat_map(group => List.filled(group.size, group))
  for number, group in sightings {
    shoot_sighting(number, if group.is_torn { ["torn", clear] } else { [clear] })
  }

  sightings
}

fn set_faults(sightings: [Group], is_down: [Bool]) {
  Peers.mend()
  for number, group in sightings {
    for angle, faults in group.faults {
      for desk, name in identifier_names {
        fault = if is_down[desk] { "401" } else { faults[desk].answer else continue }
        Peers.break_on(name, label_of(number, angle), fault)
      }
    }
  }
}

// What the test has seen of earlier runs. The keys are calls, such as "alpha 07b".
type History { failed_runs: Map<Text, Int> = Map(), answered: Set<Text> = Set() }

fn History.runs_failed(self, call: Str) -> Int { @failed_runs.get(call) else 0 }

// Runs count once, and checks what it sends to each identifier and says about it.
fn History.count(edit self, sightings: [Group], is_down: [Bool]) -> Run {
  set_faults(sightings, is_down)
  run = butterflies("count walk")
  for desk, name in identifier_names {
    calls = Set.of(run.calls.filter(call => call.starts_with(name))).keys()
    failed = calls.filter(call => Peers.faults.has(call))
    expect not calls.any(call => @answered.has(call))
    if is_down[desk] { expect calls.size <= 12 }

    // Best pictures are due from the start, so none is passed over for one that has failed more.
    best = List.filled_by(sightings.size, number => "{name} {label_of(number, 0)}")
    sent = calls.filter(call => best.has(call))
    runs = sent.map(call => @runs_failed(call))
    times = Peers.times.last_items(run.calls.size)
    arrivals = sent.map(call => times[run.calls.find(call) else panic("it was made")])

    // Two that are sent together may arrive in either order.
    expect every i in 0..sent.size {
      every j in 0..i { runs[j] <= runs[i] or arrivals[i] - arrivals[j] < 100ms }
    }

    for call in best.filter(call => not calls.has(call) and not @answered.has(call)) {
      is_new = @runs_failed(call) == 0
      expect failed.count(other => (@runs_failed(other) == 0) == is_new) >= 5
      expect is_new or runs.all(other => other <= @runs_failed(call))
    }

    again = failed.filter(call => @runs_failed(call) > 0)
    blamed = pictures_blamed(run, name).map(label => "{name} {label}")
    expect Set.of(blamed).size == min(again.size, 5) and blamed.all(call => again.has(call))

    for call in calls {
      if failed.has(call) { @failed_runs.increment(call) } else { @answered.add(call) }
    }
  }

  if @failed_runs.any((call, _) => call.ends_with("a") and not @answered.has(call)) {
    expect run.exit_code == 1
  }

  run
}

test "whichever pictures always fail, and whoever was down, running count again names the rest" (
  groups: [Group; 3],
  outages: [[Bool; 3]; 2],
) {
  set_time_limit(120s)
  with_setup(() => {
    choose("support_percent", 55)
    sightings = shoot_groups(groups)
    var history = History {}
    for is_down in outages { _ = history.count(sightings, is_down) }

    // A run tries at least five of 42 pictures, and none has to fail more than three times.
    var runs = 0
    loop {
      run = history.count(sightings, [false; 3])
      expect run.counts().ends_with("Total {sightings.size}")
      rows = saved("sightings.csv").lines()[1..]
      if every number, group in sightings {
        not group.can_be_named() or rows[number].contains("Small White")
      } {
        break
      }

      runs += 1
      expect runs < 30
    }

    Peers.mend()
    last = butterflies("count walk")
    expect last.exit_code == 0
      and last.counts().contains("Small White (Pieris rapae) {sightings.size};")
  })
}
