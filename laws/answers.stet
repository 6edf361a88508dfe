// What the tracker's answers mean, in plain inequalities. These use none of the terms that the
// claims describe the answers in, so the guarantees stay proved even if one of those is watered
// down.

import /feasible { Amount, Corner, Interval, Tracker }
import /geometry/region { HalfPlane }
import ./course { Course, is_sampled }

pub proof fn intervals_hold(tracker: Tracker, course: Course, time: Duration) {
  require tracker.follows(course.as_motion()), course.lasts_through(time), time >= tracker.time

  spec truth = course.at(time)
  claim is_inside(truth.value, course.scale, tracker.value_at(time))
  claim is_inside(truth.rate, course.scale, tracker.rate_at(time))
  claim if time == tracker.time {
    is_inside(truth.value, course.scale, tracker.value())
      and is_inside(truth.rate, course.scale, tracker.rate())
  }

  is_sampled(course, time)
}

spec fn is_inside(amount: Int, scale: Int, interval: Interval) -> Bool {
  interval.low * scale <= amount <= interval.high * scale
}

// The intervals are the polygon's own ends, rounded outward by less than a unit.
pub proof fn intervals_are_the_ends(tracker: Tracker) {
  spec (corners, value, rate) = (tracker.corners(), tracker.value(), tracker.rate())
  claim every corner in corners {
    is_inside(corner.value, 1_000_000, value) and is_inside(corner.rate, 1_000_000, rate)
  }

  claim any corner in corners {
    corner.value < (value.low + 1) * 1_000_000 and corner.rate < (rate.low + 1) * 1_000_000
  }

  claim any corner in corners {
    corner.value > (value.high - 1) * 1_000_000 and corner.rate > (rate.high - 1) * 1_000_000
  }
}

// Touching a limit counts as reaching it, and any time that a Duration holds is covered.
pub proof fn limits_hold(tracker: Tracker, course: Course, time: Duration, amount: Amount) {
  require tracker.follows(course.as_motion()), course.lasts_through(time), time >= tracker.time

  spec (truth, limit) = (course.at(time), amount * course.scale)
  claim if truth.value >= limit { is_by(tracker.earliest(:value_at_least(amount)), time) }
  claim if truth.value <= limit { is_by(tracker.earliest(:value_at_most(amount)), time) }
  claim if truth.rate >= limit { is_by(tracker.earliest(:rate_at_least(amount)), time) }
  claim if truth.rate <= limit { is_by(tracker.earliest(:rate_at_most(amount)), time) }

  is_sampled(course, time)
}

spec fn is_by(earliest: Duration?, time: Duration) -> Bool {
  earliest is some(moment) and moment <= time
}

// Where a line has all of the corners on its left or on it, as an edge does, the truth is there
// too.
pub proof fn edges_hold(tracker: Tracker, course: Course, a: Corner, b: Corner) {
  require tracker.follows(course.as_motion()), course.lasts_through(tracker.time)

  spec truth = course.at(tracker.time)
  claim if every corner in tracker.corners() { is_left_of(a, b, corner.value, corner.rate, 1) } {
    is_left_of(a, b, truth.value * 1_000_000, truth.rate * 1_000_000, course.scale)
  }

  is_sampled(course, tracker.time)
  (run, rise) = (b.value - a.value, b.rate - a.rate)
  left = HalfPlane { value_weight: rise, rate_weight: -run, limit: rise * a.value - run * a.rate }
  prove every corner in tracker.corners() {
    left.has(corner) == is_left_of(a, b, corner.value, corner.rate, 1)
  }

  prove if left.has_all(tracker.corners()) {
    left.has_state(course.as_motion().at(tracker.time.micros()))
  }
}

spec fn is_left_of(a: Corner, b: Corner, value: Int, rate: Int, scale: Int) -> Bool {
  (b.value - a.value) * (rate - a.rate * scale) >= (b.rate - a.rate) * (value - a.value * scale)
}
