// The counts come by bedtime, whatever the identifiers and the clock do.
import server/scenarios { Behavior, Peers, move_clock, set_peer_behavior, start_command, wait }
import ./fake_identifiers { Identifiers, identifier_names }
import ./helpers { butterflies, choose_for_beta, shoot, shoot_sightings, with_setup }

with scenarios
with Peers = Identifiers {}

test "at bedtime it counts what it has, and best pictures have gone first" {
  with_setup(() => {
    shoot_sightings(20, "Peacock")
    shoot("best.jpg", "10:00:05", "Peacock|Peacock|Pieris", quality: 1)
    start = Clock.now()
    run = butterflies("count walk --within 5500ms")
    expect Clock.now() - start < 6s and run.exit_code == 1
    expect run.counts() == "Meadow 0; Wood 20; Peacock (Aglais io) 9; Unidentified 11; Total 20"
    expect run.stderr == "butterflies: replies are missing for 11 sightings, so run count again\n"
    expect not Peers.asked.has("alpha 00a")

    expect butterflies("count walk").exit_code == 0
  })
}

test "bedtime holds when every identifier hangs" {
  with_setup(() => {
    shoot_sightings(3, "Peacock")
    for name in identifier_names { set_peer_behavior(name, Behavior { delay: 24h }) }
    start = Clock.now()
    run = butterflies("count walk --within 3m")
    expect Clock.now() - start < 3m + 1s
    expect (run.exit_code, run.counts()) == (1, "Meadow 0; Wood 3; Unidentified 3; Total 3")
  })
}

test "setting the clock back doesn't put bedtime off" {
  with_setup(() => {
    shoot_sightings(30, "Peacock")
    run = start_command("count walk --within 5s")
    wait(500ms)
    move_clock(-1h)
    expect run.wait_for_exit(5s) == 1
  })
}

// A jump forward is what the program sees when the computer has been asleep.
test "however the clock jumps, the run ends when either it or the time that's passed says so" {
  (jump_at, jump) = (each(500ms, 3500ms), each(-24h, -2s, 2s, 24h))
  with_setup(() => {
    shoot_sightings(20, "Peacock")
    start = Clock.monotonic()
    run = start_command("count walk --within 6s")
    wait(jump_at)
    move_clock(jump)
    expect run.wait_for_exit(1m) == 1

    due = min(6s, max(6s - jump, jump_at))
    expect due <= Clock.monotonic() - start < due + 1s
  })
}

test "bedtime is two hours after the start, unless it's given" {
  with_setup(() => {
    choose_for_beta("timeout_seconds", 86400)
    shoot_sightings(1, "Peacock")
    set_peer_behavior("beta", Behavior { delay: 24h })
    start = Clock.now()
    expect butterflies("count walk").exit_code == 1
    expect 2h <= Clock.now() - start < 2h + 1s
  })
}

test "bedtime holds however an identifier drags its feet" {
  behavior = each(
    Behavior { response: :status(429), headers: [("retry-after", "25")] },
    Behavior { response: :status(503), headers: [("retry-after", "86400")] },
    Behavior { send_duration: 24h },
    Behavior { response: :stall },
    Behavior { response: :drop },
    Behavior { response: :down },
  )
  with_setup(() => {
    shoot_sightings(3, "Peacock")
    set_peer_behavior("beta", behavior)
    start = Clock.now()
    run = butterflies("count walk --within 5s")
    expect Clock.now() - start < 6s and run.stderr.contains("missing for 3 sightings")
    expect (run.exit_code, run.counts()) == (1, "Meadow 0; Wood 3; Peacock (Aglais io) 3; Total 3")
  })
}
