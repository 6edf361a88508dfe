// A Duration counts whole microseconds, but a limit can be touched between two of them. This proves
// that `earliest` holds at those instants too. None of this is compiled.

part proofs/instants

import /feasible { Amount, Corner, Limit, State, Tracker }
import /geometry/motion { driven }
import /geometry/region { HalfPlane, encloses }
import ./course { Course, Sample, is_sampled, is_within_reach, over_slices }

// If a limit is reached at any instant before a time, the earliest moment is before that time too.
// With the next whole microsecond as the time, that makes it no later than the instant.
pub proof fn limits_hold_between_ticks(
  tracker: Tracker,
  course: Course,
  time: Duration,
  instant: Int,
  amount: Amount,
) {
  require tracker.follows(course.as_motion()), course.keeps_to(tracker.bounds.max_acceleration)
  require course.lasts_through(tracker.time), course.lasts_through(time)
  require 0
    <= instant_of(course, tracker.time)
    <= instant
    < instant_of(course, time)
    < course.samples.size

  // This only supposes that memory doesn't run out.
  require tracker.corners() returns _

  spec (truth, limit) = (course.samples[instant], amount * course.scale)
  claim if truth.value >= limit { is_before(tracker.earliest(:value_at_least(amount)), time) }
  claim if truth.value <= limit { is_before(tracker.earliest(:value_at_most(amount)), time) }
  claim if truth.rate >= limit { is_before(tracker.earliest(:rate_at_least(amount)), time) }
  claim if truth.rate <= limit { is_before(tracker.earliest(:rate_at_most(amount)), time) }

  first = instant_of(course, tracker.time)
  is_sampled(course, tracker.time)
  over_slices(course, tracker.bounds.max_acceleration, first, instant - first)
  leg = Leg {
    from: course.at(tracker.time),
    to: truth,
    scale: course.scale,
    acceleration: tracker.bounds.max_acceleration,
    count: instant - first,
    slices: course.slices,
    ticks: time.micros() - tracker.time.micros(),
  }

  corners_get_there(leg, tracker.corners(), amount)
  if truth.value >= limit {
    earliest_foresees(tracker, leg, time, :value_at_least(amount))
  }

  if truth.value <= limit {
    earliest_foresees(tracker, leg, time, :value_at_most(amount))
  }

  if truth.rate >= limit {
    earliest_foresees(tracker, leg, time, :rate_at_least(amount))
  }

  if truth.rate <= limit { earliest_foresees(tracker, leg, time, :rate_at_most(amount)) }
}

spec fn instant_of(course: Course, time: Duration) -> Int {
  (time.micros() - course.start) * course.slices
}

spec fn is_before(earliest: Duration?, time: Duration) -> Bool {
  earliest is some(moment) and moment < time
}
