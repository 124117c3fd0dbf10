// When to stop asking the identifiers.

// It comes when either clock says so. The wall clock can be set back, and the steady one stops
// while the computer is asleep.
pub type Bedtime { by_wall_clock: Moment, by_steady_clock: MonotonicTime }

pub fn Bedtime.after(length: Duration) -> Bedtime {
  Bedtime { by_wall_clock: Clock.now() + length, by_steady_clock: Clock.monotonic() + length }
}

pub fn Bedtime.time_left(self) -> Duration {
  min(@by_wall_clock - Clock.now(), @by_steady_clock - Clock.monotonic())
}
