// A second description of a real motion, from first principles. The package's claims are only as
// good as their terms, and an edit to one of those could empty them all and leave them true. So
// this file says what a user means in plain units, with the README's numbers written out, and
// proves that the terms agree. Keep the two apart. None of this is compiled.

part proofs/course

import /feasible { Bounds, Motion, Reading, State }
import /geometry/motion { can_become, is_in_range }

// A value in units and a rate in units per second, each multiplied by the course's `scale`.
pub spec data Sample { value: Int, rate: Int }

// A motion that lasts `length` microseconds from `start`. Each microsecond is cut into `slices`,
// and there's a sample at each cut.
pub spec data Course { start: Int, length: Int, slices: Int, scale: Int, samples: List<Sample> }
  where length >= 0 and slices > 0 and scale > 0 and samples.size == length * slices + 1

pub spec fn Course.lasts_through(self, time: Duration) -> Bool {
  @start <= time.micros() <= @start + @length
}

pub spec fn Course.at(self, time: Duration) -> Sample {
  require @lasts_through(time)

  @samples[(time.micros() - @start) * @slices]
}

// Whether it stays in range, and accelerates by any amount up to the limit, afresh in each slice.
pub spec fn Course.keeps_to(self, max_acceleration: Int) -> Bool {
  (every sample in @samples { max(sample.value.abs(), sample.rate.abs()) <= range * @scale })
    and every i in 1..@samples.size {
      is_steady(@samples[i - 1], @samples[i], 1_000_000 * @slices, max_acceleration * @scale)
    }
}

const range = 1_000_000_000_000

// At a steady acceleration, the value moves at the mean of the rates at the two ends.
spec fn is_steady(from: Sample, to: Sample, per_second: Int, hardest: Int) -> Bool {
  -hardest <= (to.rate - from.rate) * per_second <= hardest
    and 2 * (to.value - from.value) * per_second == from.rate + to.rate
}

// Whether a sensor with this much error could have given the reading.
pub spec fn Course.could_give(self, reading: Reading, max_error: Int) -> Bool {
  @lasts_through(reading.time)
    and (reading.value * @scale - @at(reading.time).value).abs() <= max_error * @scale
}

// The same course, in the package's terms.
pub spec fn Course.as_motion(self) -> Motion {
  Motion { start: @start, states: range_list(0, @length + 1).map(i => @state(i * @slices)) }
}

spec fn Course.state(self, index: Int) -> State {
  sample = @samples.get(index) else Sample { value: 0, rate: 0 }
  State { value: sample.value * 1_000_000, rate: sample.rate * 1_000_000, scale: @scale }
}

// Every course that keeps to the bounds is a motion that the claims cover, however long it is.
pub proof fn obeys_the_bounds(course: Course, max_acceleration: Int) {
  require max_acceleration >= 0, course.keeps_to(max_acceleration)
  claim course.as_motion().obeys(max_acceleration)

  states = course.as_motion().states
  prove every i in 1..=course.length {
    can_become(states[i - 1], states[i], 1, max_acceleration)
  } by {
    over_a_tick(course, max_acceleration, (i - 1) * course.slices)
  }
}

// Every reading that's within the largest error of a course is one that the claims call honest.
pub proof fn is_honest(course: Course, reading: Reading, bounds: Bounds) {
  require course.could_give(reading, bounds.max_error)
  claim reading.is_honest(course.as_motion(), bounds)
}

pub proof fn is_sampled(course: Course, time: Duration) {
  require course.lasts_through(time)
  claim course.as_motion().covers(time.micros())
  claim course.as_motion().at(time.micros()) == State {
    value: course.at(time).value * 1_000_000,
    rate: course.at(time).rate * 1_000_000,
    scale: course.scale,
  }
}

// Nor is this file's own description empty. A course can accelerate flat out from rest for any time
// that keeps it in range.
pub proof fn may_go_flat_out(length: Int, acceleration: Int) {
  require length >= 0, acceleration >= 0
  require acceleration * length <= range * 1_000_000
  require acceleration * length * length <= range * 2_000_000_000_000

  spec samples = range_list(0, length + 1).map(tick => flat_out(acceleration, tick))
  spec course = Course { start: 0, length, slices: 1, scale: 2_000_000_000_000, samples }
  claim course.keeps_to(acceleration)
}

spec fn flat_out(acceleration: Int, tick: Int) -> Sample {
  Sample { value: acceleration * tick * tick, rate: 2_000_000 * acceleration * tick }
}
