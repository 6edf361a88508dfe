// What the tracker's answers mean, in plain inequalities. These use none of the terms that the
// claims describe the answers in, so the guarantees stay proved even if one of those is watered
// down.

import /feasible {
  Amount, Corner, Contradiction, Interval, OutOfOrder, Reading, TooFarAhead, Tracker,
}
import /geometry/motion { flat_out }
import /geometry/region { HalfPlane }
import ./course { Course, is_sampled }

pub proof fn intervals_hold(tracker: Tracker, course: Course, time: Duration) {
  require tracker.follows(course.as_motion()), course.lasts_through(time), time >= tracker.time

  spec truth = course.at(time)
  claim is_inside(truth.value, course.scale, tracker.value_at(time))
  claim is_inside(truth.rate, course.scale, tracker.rate_at(time))
  claim if time == tracker.time {
    is_inside(truth.value, course.scale, tracker.value())
      and is_inside(truth.rate, course.scale, tracker.rate())
  }

  is_sampled(course, time)
}

spec fn is_inside(amount: Int, scale: Int, interval: Interval) -> Bool {
  interval.low * scale <= amount <= interval.high * scale
}

// The intervals are the polygon's own ends, rounded outward by less than a unit.
pub proof fn intervals_are_the_ends(tracker: Tracker) {
  spec (corners, value, rate) = (tracker.corners(), tracker.value(), tracker.rate())
  claim every corner in corners {
    is_inside(corner.value, 1_000_000, value) and is_inside(corner.rate, 1_000_000, rate)
  }

  claim any corner in corners {
    corner.value < (value.low + 1) * 1_000_000 and corner.rate < (rate.low + 1) * 1_000_000
  }

  claim any corner in corners {
    corner.value > (value.high - 1) * 1_000_000 and corner.rate > (rate.high - 1) * 1_000_000
  }
}

// Touching a limit counts as reaching it, and any time that a Duration holds is covered.
pub proof fn limits_hold(tracker: Tracker, course: Course, time: Duration, amount: Amount) {
  require tracker.follows(course.as_motion()), course.lasts_through(time), time >= tracker.time

  spec (truth, limit) = (course.at(time), amount * course.scale)
  claim if truth.value >= limit { is_by(tracker.earliest(:value_at_least(amount)), time) }
  claim if truth.value <= limit { is_by(tracker.earliest(:value_at_most(amount)), time) }
  claim if truth.rate >= limit { is_by(tracker.earliest(:rate_at_least(amount)), time) }
  claim if truth.rate <= limit { is_by(tracker.earliest(:rate_at_most(amount)), time) }

  is_sampled(course, time)
}

spec fn is_by(earliest: Duration?, time: Duration) -> Bool {
  earliest is some(moment) and moment <= time
}

// Where a line has all of the corners on its left or on it, as an edge does, the truth is there
// too.
pub proof fn edges_hold(tracker: Tracker, course: Course, a: Corner, b: Corner) {
  require tracker.follows(course.as_motion()), course.lasts_through(tracker.time)

  spec truth = course.at(tracker.time)
  claim if every corner in tracker.corners() { is_left_of(a, b, corner.value, corner.rate, 1) } {
    is_left_of(a, b, truth.value * 1_000_000, truth.rate * 1_000_000, course.scale)
  }

  is_sampled(course, tracker.time)
  (run, rise) = (b.value - a.value, b.rate - a.rate)
  left = HalfPlane { value_weight: rise, rate_weight: -run, limit: rise * a.value - run * a.rate }
  prove every corner in tracker.corners() {
    left.has(corner) == is_left_of(a, b, corner.value, corner.rate, 1)
  }

  prove if left.has_all(tracker.corners()) {
    left.has_state(course.as_motion().at(tracker.time.micros()))
  }
}

spec fn is_left_of(a: Corner, b: Corner, value: Int, rate: Int, scale: Int) -> Bool {
  (b.value - a.value) * (rate - a.rate * scale) >= (b.rate - a.rate) * (value - a.value * scale)
}

// A reading is too far ahead just when it's more than the longest gap after the tracker's time, and
// out of order just when it's more than the longest delay before it. Any other is a contradiction
// if no corner can get within the largest error of it, by moving rate * t ± acceleration * t² / 2.
// For a late one, t is negative.
pub fn with_reading(tracker: Tracker, reading: Reading) -> Tracker {
  spec ticks = reading.time.micros() - tracker.time.micros()
  spec swerve = tracker.bounds.max_acceleration * ticks * ticks
  spec error = tracker.bounds.max_error
  spec is_too_far = tracker.bounds.max_gap is some(max_gap) and ticks > max_gap.micros()
  spec is_too_old = if tracker.bounds.max_delay is some(max_delay) {
    -ticks > max_delay.micros()
  } else {
    ticks < 0
  }

  // However wrong its time is, it can't move the tracker on by more than the longest gap.
  claim if succeeds and tracker.bounds.max_gap is some(max_gap) {
    result.time.micros() - tracker.time.micros() <= max_gap.micros()
  }

  claim (fails TooFarAhead) == is_too_far and (fails OutOfOrder) == is_too_old
  claim if not is_too_old and not is_too_far and every corner in tracker.corners() {
    coasted(corner, ticks) + swerve < (reading.value - error) * parts
  } {
    fails Contradiction
  }

  claim if not is_too_old and not is_too_far and every corner in tracker.corners() {
    coasted(corner, ticks) - swerve > (reading.value + error) * parts
  } {
    fails Contradiction
  }

  proof {
    drives_within(
      tracker.corners(),
      tracker.bounds.max_acceleration,
      ticks,
      reading.value - error,
      reading.value + error,
    )
  }

  var next = copy tracker
  next.add(reading)
  next
}

// In these parts of a unit, a steady acceleration moves a whole number each microsecond.
const parts = 2_000_000_000_000

spec fn coasted(corner: Corner, ticks: Int) -> Int {
  2 * (corner.value * 1_000_000 + corner.rate * ticks)
}

proof fn drives_within(corners: [Corner], acceleration: Int, ticks: Int, low: Int, high: Int) {
  require acceleration >= 0

  spec (swerve, states) = (acceleration * ticks * ticks, flat_out(corners, acceleration, ticks))
  claim if every corner in corners { coasted(corner, ticks) + swerve < low * parts } {
    every state in states { state.value < low * 1_000_000 * state.scale }
  }

  claim if every corner in corners { coasted(corner, ticks) - swerve > high * parts } {
    every state in states { state.value > high * 1_000_000 * state.scale }
  }
}
