// Which readings a tracker refuses, and what a late one can't do, in plain inequalities.

import /feasible {
  Contradiction, Corner, Interval, OutOfOrder, Reading, TooFarAhead, Tracker, forecasts_narrow,
}
import /geometry/motion { flat_out }

// A reading is too far ahead just when it's more than the longest gap after the tracker's time, and
// out of order just when it's more than the longest delay before it. Any other is a contradiction
// if no corner can get within the largest error of it, by moving rate * t ± acceleration * t² / 2.
// For a late one, t is negative.
pub fn refuses_what_it_must(tracker: Tracker, reading: Reading) -> Tracker {
  spec ticks = reading.time.micros() - tracker.time.micros()
  spec swerve = tracker.bounds.max_acceleration * ticks * ticks
  spec error = tracker.bounds.max_error
  spec is_too_far = tracker.bounds.max_gap is some(max_gap) and ticks > max_gap.micros()
  spec is_too_old = if tracker.bounds.max_delay is some(max_delay) {
    -ticks > max_delay.micros()
  } else {
    ticks < 0
  }

  // However wrong its time is, it can't move the tracker on by more than the longest gap.
  claim if succeeds and tracker.bounds.max_gap is some(max_gap) {
    result.time.micros() - tracker.time.micros() <= max_gap.micros()
  }

  claim (fails TooFarAhead) == is_too_far and (fails OutOfOrder) == is_too_old
  claim if not is_too_old and not is_too_far and every corner in tracker.corners() {
    coasted(corner, ticks) + swerve < (reading.value - error) * parts
  } {
    fails Contradiction
  }

  claim if not is_too_old and not is_too_far and every corner in tracker.corners() {
    coasted(corner, ticks) - swerve > (reading.value + error) * parts
  } {
    fails Contradiction
  }

  proof {
    drives_within(
      tracker.corners(),
      tracker.bounds.max_acceleration,
      ticks,
      reading.value - error,
      reading.value + error,
    )
  }

  var next = copy tracker
  next.add(reading)
  next
}

// In these parts of a unit, a steady acceleration moves a whole number each microsecond.
const parts = 2_000_000_000_000

spec fn coasted(corner: Corner, ticks: Int) -> Int {
  2 * (corner.value * 1_000_000 + corner.rate * ticks)
}

proof fn drives_within(corners: [Corner], acceleration: Int, ticks: Int, low: Int, high: Int) {
  require acceleration >= 0

  spec (swerve, states) = (acceleration * ticks * ticks, flat_out(corners, acceleration, ticks))
  claim if every corner in corners { coasted(corner, ticks) + swerve < low * parts } {
    every state in states { state.value < low * 1_000_000 * state.scale }
  }

  claim if every corner in corners { coasted(corner, ticks) - swerve > high * parts } {
    every state in states { state.value > high * 1_000_000 * state.scale }
  }
}

// Whatever its value is, a reading from before the tracker's time leaves that time alone, and
// widens no interval, now or later.
pub fn late_reading_widens_nothing(tracker: Tracker, reading: Reading, later: Duration) -> Tracker {
  require reading.time < tracker.time <= later
  claim result.time == tracker.time
  claim is_part_of(result.value(), tracker.value()) and is_part_of(result.rate(), tracker.rate())
  claim is_part_of(result.value_at(later), tracker.value_at(later))
  claim is_part_of(result.rate_at(later), tracker.rate_at(later))

  var next = copy tracker
  next.add(reading) catch _ {}
  proof forecasts_narrow(next, tracker, later)
  next
}

spec fn is_part_of(part: Interval, whole: Interval) -> Bool {
  whole.low <= part.low and part.high <= whole.high
}
