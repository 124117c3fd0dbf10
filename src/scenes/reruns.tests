// Running count again, twice at once, or while the pictures change.
import tasks
import server/scenarios { Peers, read_file, remove_file, set_peer, start_command, wait, write_file }
import ./fake_identifiers { Identifiers, identifier_names }
import ./helpers {
  Run, butterflies, digest_of, move_photo, questions_asked, replace_in, saved, shoot_mixed_walk,
  shoot_sighting, shoot_sightings, with_setup,
}

with scenarios
with Peers = Identifiers {}

const mixed_counts =
  "Meadow 1; Small White (Pieris rapae) 1; Wood 1; Peacock (Aglais io) 1; Total 2"

fn reply_file(identifier: Str, name: Str) -> Text {
  "walk/results/replies/{identifier}-{digest_of(name)}.json"
}

test "a second run asks only for what's missing" {
  with_setup(() => {
    shoot_mixed_walk()
    set_peer("gamma", :status(500))
    expect butterflies("count walk").exit_code == 1

    set_peer("gamma", :ok)
    for _ in 0..2 {
      run = butterflies("count walk")
      expect (run.exit_code, run.counts()) == (0, mixed_counts)
      expect Peers.asked.size == 9 and Set.of(Peers.asked).size == 9
    }
  })
}

test "whatever fails, the next run gives the same counts as if nothing had" {
  with_setup(() => {
    shoot_mixed_walk()
    first = simulate(() => butterflies("count walk"))
    if first.exit_code == 0 { expect first.counts() == mixed_counts }

    run = butterflies("count walk")
    expect (run.exit_code, run.counts()) == (0, mixed_counts)
  })
}

test "whatever fails, a reply that was saved isn't asked for again" {
  with_setup(() => {
    shoot_sightings(1, "Peacock")
    _ = simulate(() => butterflies("count walk"))
    wait(1m)  // Any call that was still on its way has arrived by then.
    unsaved = identifier_names.filter(name => read_file(reply_file(name, "00a.jpg")) is none)
    run = butterflies("count walk")
    expect run.exit_code == 0 and run.calls.sorted() == unsaved.map(name => "{name} 00a")
  })
}

test "replies follow an identifier's name and a picture's contents" {
  with_setup(() => {
    shoot_sightings(1, "Peacock")
    _ = butterflies("count walk")
    move_photo("00a.jpg", "renamed.jpg")
    replace_in("setup/settings.json", `"beta"`, `"delta"`)
    expect butterflies("count walk").exit_code == 0 and Peers.asked[3..] == ["beta 00a"]
  })
}

test "a damaged reply stops the count, and deleting it asks for that one again" {
  with_setup(() => {
    shoot_sightings(1, "Peacock")
    _ = butterflies("count walk")
    file = reply_file("beta", "00a.jpg")
    write_file(file, "damaged")
    run = butterflies("count walk")
    expect run.exit_code == 2
      and run.stderr.contains("{file} is damaged, so delete it to ask again: ")

    remove_file(file)
    expect butterflies("count walk").exit_code == 0 and Peers.asked[3..] == ["beta 00a"]
  })
}

test "a folder that isn't there isn't made" {
  with_setup(() => {
    for _ in 0..2 {
      expect butterflies("count wlak").stderr.contains("no such file or folder")
    }
  })
}

// ## Two runs at once

test "two runs at once don't both ask" {
  with_setup(() => {
    shoot_mixed_walk()
    runs = simulate(only: [], () => tasks.map_index(2, _ => butterflies("count walk")))
    expect runs.all(run => run.counts() == mixed_counts or run.stderr.contains("another run"))
    expect Peers.asked.size == 9
  })
}

test "a second run gives up if the first goes on for more than five seconds" {
  with_setup(() => {
    shoot_sightings(1, "slow")
    first = start_command("count walk")
    wait(1s)
    start = Clock.now()
    second = butterflies("answer walk 00a.jpg Pieris --by Ann")
    expect second.exit_code == 2 and second.stderr.contains("another run")
    expect 5s <= Clock.now() - start < 6s
    expect first.wait_for_exit(2m) == 0 and read_file("walk/results/answers.json") is none
  })
}

// ## Pictures that change during a run

// Starts a count, and makes the change while the first pictures are being looked at.
fn count_during(change: fn()) -> Run {
  run = start_command("count walk")
  wait(500ms)
  change()
  exit_code = run.wait_for_exit(1m) else panic("it ends")
  Run { exit_code, stdout: run.stdout(), stderr: run.stderr() }
}

test "a picture that changes while it waits its turn isn't sent in the old one's place" {
  with_setup(() => {
    shoot_sightings(3, "Peacock")
    run = count_during(() => shoot_sighting(2, ["Small White"]))
    expect run.exit_code == 1 and run.stderr.contains("02a.jpg: it has changed since the run began")
    expect run.counts() == "Meadow 0; Wood 3; Peacock (Aglais io) 2; Unidentified 1; Total 3"
    expect Peers.asked.size == 6

    // No reply was saved for the old picture, so it gets its own when it's put back.
    shoot_sightings(3, "Peacock")
    expect butterflies("count walk").counts() == "Meadow 0; Wood 3; Peacock (Aglais io) 3; Total 3"
  })
}

test "experts aren't shown a picture that has changed or gone, and get the rest of the page" {
  is_removed = each(false, true)
  with_setup(() => {
    shoot_sightings(2, "Pieris")
    run = count_during(() => {
      if is_removed { remove_file("walk/00a.jpg") } else { shoot_sighting(0, ["retouched"]) }
    })

    expect run.exit_code == 1 and run.stderr.contains("the experts' page lacks 00a.jpg")
    expect saved("counts.csv").contains("Wood,Pieris,,genus,2")
    expect questions_asked() == ["00a.jpg", "01a.jpg"]
      and saved("questions.html").count("<img") == 1
  })
}
