// The guarantees over a whole run with an allowance, which is said again here in plain terms. A
// tracker that follows a course has the answers that answers.stet and instants.stet describe.

import /feasible { Bounds, Contradiction, CornerLimit, Reading, Tracker, Verdict }
import ./course { Course, obeys_the_bounds }

pub data Run { tracker: Tracker, accepted: List<Reading>, contradictions: List<Reading> }

// Whichever readings are bad, and in whatever order they come, if the accepted ones keep to the
// allowance, then the tracker follows the course, and has called no good reading a contradiction.
pub fn track(bounds: Bounds, max_corners: CornerLimit, first: Reading, later: [Reading]) -> Run {
  claim every course: Course {
    if succeeds and bounds_hold(bounds, course, result.accepted) {
      result.tracker.follows(course.as_motion())
        and every reading in result.contradictions { is_bad(reading, course, bounds) }
    }
  }

  // It only fails to start if the first reading is bad.
  claim every course: Course {
    if fails and course.keeps_to(bounds.max_acceleration) { is_bad(first, course, bounds) }
  }

  prove every course: Course {
    if course.keeps_to(bounds.max_acceleration) and course.lasts_through(first.time) {
      is_in_terms(bounds, course, first)
    }
  } by {
    in_terms(bounds, course, first)
  }

  var run = Run {
    tracker: Tracker.new(bounds, first, max_corners),
    accepted: [first],
    contradictions: [],
  }

  prove every course: Course { run.is_right_about(course) }

  for reading in later {
    invariant run.tracker.bounds == bounds
    invariant every course: Course { run.is_right_about(course) }

    run.add(reading)
  }

  run
}

fn Run.add(edit self, reading: Reading) {
  spec before = old self
  spec bounds = before.tracker.bounds
  claim @tracker.bounds == bounds
  claim every course: Course {
    if before.is_right_about(course) { @is_right_about(course) }
  }

  @tracker.add(reading) catch problem {
    if problem is Contradiction(_) {
      prove every course: Course {
        if bounds_hold(bounds, course, @accepted) and is_on(before.tracker, course, @accepted) {
          is_bad(reading, course, bounds)
        }
      } by {
        if course.lasts_through(reading.time) { in_terms(bounds, course, reading) }
      }

      @contradictions.push(reading)
    }

    return
  }

  prove every course: Course {
    if bounds_hold(bounds, course, @accepted + [reading]) and before.is_right_about(course) {
      bounds_hold(bounds, course, @accepted) and is_on(@tracker, course, @accepted + [reading])
    }
  } by {
    one_more(bounds, course, @accepted, reading)
    in_terms(bounds, course, reading)
    prove before.tracker.follows_under(course.as_motion(), verdicts_on(@accepted, course, bounds))
  }

  @accepted.push(reading)
}

spec fn Run.is_right_about(self, course: Course) -> Bool {
  if bounds_hold(@tracker.bounds, course, @accepted) {
    is_on(@tracker, course, @accepted)
      and every reading in @contradictions { is_bad(reading, course, @tracker.bounds) }
  }
}

// Setting a bad reading aside never breaks the allowance. So a sensor that keeps to it is covered,
// whichever of its bad readings are refused.
pub proof fn may_drop_a_bad_reading(bounds: Bounds, course: Course, readings: [Reading], at: Int) {
  require bounds_hold(bounds, course, readings)
  require 0 <= at < readings.size, is_bad(readings[at], course, bounds)

  spec rest = readings[..at] + readings[at + 1..]
  claim bounds_hold(bounds, course, rest)

  if bounds.allowance is some(allowance) {
    prove every end in 0..=rest.size {
      count_bad(rest[max(end - allowance.in_any, 0)..end], course, bounds) <= allowance.max_bad
    } by {
      start = max(end - allowance.in_any, 0)
      if start > at {
        prove count_bad(readings[max(end + 1 - allowance.in_any, 0)..end + 1], course, bounds)
          <= allowance.max_bad
      } else if end > at {
        // The window loses a bad reading, and gains one that's no worse.
        prove readings[start..end] == readings[start..at] + [readings[at]] + readings[at + 1..end]
        prove rest[start..end] == readings[start..at] + readings[at + 1..end] + [readings[end]]
      }
    }
  }
}

spec fn count_bad(readings: [Reading], course: Course, bounds: Bounds) -> Int {
  readings.count(reading => is_bad(reading, course, bounds))
}

spec fn is_bad(reading: Reading, course: Course, bounds: Bounds) -> Bool {
  not course.could_give(reading, bounds.max_error)
}

// Whether there's an allowance, and no stretch of the readings that's as short as its window has
// more bad ones than it allows.
spec fn bounds_hold(bounds: Bounds, course: Course, readings: [Reading]) -> Bool {
  allowance = bounds.allowance else return false
  course.keeps_to(bounds.max_acceleration)
    and (every reading in readings { course.lasts_through(reading.time) })
    and every end in 0..=readings.size {
      count_bad(readings[max(end - allowance.in_any, 0)..end], course, bounds) <= allowance.max_bad
    }
}

spec fn verdict_on(reading: Reading, course: Course, bounds: Bounds) -> Verdict {
  if is_bad(reading, course, bounds) { :bad } else { :good }
}

spec fn verdicts_on(readings: [Reading], course: Course, bounds: Bounds) -> [Verdict] {
  readings.map(reading => verdict_on(reading, course, bounds))
}

// Whether the tracker follows a course under the choice that's right about every reading.
spec fn is_on(tracker: Tracker, course: Course, accepted: [Reading]) -> Bool {
  tracker.follows_under(course.as_motion(), verdicts_on(accepted, course, tracker.bounds))
}

spec fn is_in_terms(bounds: Bounds, course: Course, reading: Reading) -> Bool {
  course.as_motion().obeys(bounds.max_acceleration)
    and course.as_motion().covers(reading.time.micros())
    and (is_bad(reading, course, bounds) or reading.is_honest(course.as_motion(), bounds))
}

proof fn in_terms(bounds: Bounds, course: Course, reading: Reading) {
  require course.keeps_to(bounds.max_acceleration), course.lasts_through(reading.time)
  claim is_in_terms(bounds, course, reading)

  obeys_the_bounds(course, bounds.max_acceleration)
}

// If the bounds hold after a reading, they did before it, and left it room to be bad if it is.
proof fn one_more(bounds: Bounds, course: Course, readings: [Reading], reading: Reading) {
  require bounds_hold(bounds, course, readings + [reading])

  spec verdicts = verdicts_on(readings, course, bounds)
  claim bounds_hold(bounds, course, readings) and course.lasts_through(reading.time)
  claim if is_bad(reading, course, bounds) { bounds.allows_bad_after(verdicts) }
  claim verdicts_on(readings + [reading], course, bounds)
    == verdicts + [verdict_on(reading, course, bounds)]

  if bounds.allowance is some(allowance) {
    all = readings + [reading]
    counts_agree(all[max(all.size - allowance.in_any, 0)..all.size], course, bounds)
  }
}

proof fn counts_agree(readings: [Reading], course: Course, bounds: Bounds) {
  claim verdicts_on(readings, course, bounds).count(verdict => verdict == :bad)
    == count_bad(readings, course, bounds)
}
