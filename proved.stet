// The main guarantee, over a whole run. It's in the plain terms of laws/course.stet, so that an
// edit to terms.stet can't empty it unnoticed. The package's users can't import this file.
//
// A tracker that follows a course has the answers that laws/answers.stet and laws/instants.stet
// describe.

part proofs/proved

import ./feasible { Bounds, Contradiction, CornerLimit, Motion, Reading, Tracker, Verdict }
import ./geometry/region { encloses }
import ./laws/answers
import ./laws/course { Course, obeys_the_bounds }
import ./laws/gap_and_delay
import ./laws/instants
import ./laws/readings

// The readings that are in neither list were refused for their time.
pub data Run { tracker: Tracker, accepted: List<Reading>, contradictions: List<Reading> }

// Gives a tracker any number of readings, in any order and however far apart.
pub fn track(bounds: Bounds, max_corners: CornerLimit, first: Reading, later: [Reading]) -> Run {
  // If the accepted readings keep to the bounds, whichever of them are bad or late, then the
  // tracker follows the course, and has called no good reading a contradiction.
  claim every course: Course {
    if succeeds and bounds_hold(bounds, course, result.accepted) {
      result.tracker.follows(course.as_motion())
        and every reading in result.contradictions { is_bad(reading, course, bounds) }
    }
  }

  // It only fails to start if the first reading is bad.
  claim every course: Course {
    if fails and course.keeps_to(bounds.max_acceleration) { is_bad(first, course, bounds) }
  }

  // So if every reading is good, there's no contradiction at all.
  claim every course: Course {
    if are_all_good(bounds, course, first, later) {
      succeeds and result.contradictions.is_empty() and result.tracker.follows(course.as_motion())
    }
  }

  // That also holds for any motion that the package's own terms allow, real or not.
  claim every truth: Motion {
    if are_all_honest(bounds, truth, first, later) {
      succeeds
        and result.contradictions.is_empty()
        and encloses(result.tracker.corners(), truth.at(result.tracker.time.micros()))
    }
  }

  // If the longest gap holds too, every reading that's in order or within the longest delay is
  // accepted, and the tracker gets to the latest of their times.
  claim if succeeds and result.contradictions.is_empty() and gap_holds(bounds, first, later) {
    result.accepted == within_the_delay(bounds, first, later)
      and result.tracker.time == latest_time(first, later)
  }

  prove every course: Course {
    if are_all_good(bounds, course, first, later) {
      are_all_honest(bounds, course.as_motion(), first, later)
    }
  } by {
    good_runs_are_honest(bounds, course, first, later)
  }

  var run = Run {
    tracker: Tracker.new(bounds, first, max_corners),
    accepted: [first],
    contradictions: [],
  }

  prove every course: Course { run.is_right_about(course) }

  for at, reading in later {
    invariant run.tracker.bounds == bounds
    invariant every course: Course { run.is_right_about(course) }
    invariant every truth: Motion {
      if are_all_honest(bounds, truth, first, later) { run.trusts_all_of(truth) }
    }

    invariant if run.contradictions.is_empty() and gap_holds(bounds, first, later) {
      run.accepted == within_the_delay(bounds, first, later[..at])
        and run.tracker.time == latest_time(first, later[..at])
    }

    run.add(reading)
  }

  run
}

// Setting a bad reading aside never breaks the allowance. So a sensor that keeps to it is covered,
// whichever of its bad readings are refused.
pub proof fn may_drop_a_bad_reading(bounds: Bounds, course: Course, readings: [Reading], at: Int) {
  require bounds_hold(bounds, course, readings)
  require 0 <= at < readings.size, is_bad(readings[at], course, bounds)

  spec rest = readings[..at] + readings[at + 1..]
  claim bounds_hold(bounds, course, rest)

  if bounds.allowance is some(allowance) {
    prove every end in 0..=rest.size {
      count_bad(rest[max(end - allowance.in_any, 0)..end], course, bounds) <= allowance.max_bad
    } by {
      start = max(end - allowance.in_any, 0)
      if start > at {
        prove count_bad(readings[max(end + 1 - allowance.in_any, 0)..end + 1], course, bounds)
          <= allowance.max_bad
      } else if end > at {
        // The window loses a bad reading, and gains one that's no worse.
        prove readings[start..end] == readings[start..at] + [readings[at]] + readings[at + 1..end]
        prove rest[start..end] == readings[start..at] + readings[at + 1..end] + [readings[end]]
      }
    }
  }
}

// Whether the course keeps to the acceleration, and the readings keep to the allowance: no stretch
// of them that's as short as its window has more bad ones than it allows. With none, all are good.
spec fn bounds_hold(bounds: Bounds, course: Course, readings: [Reading]) -> Bool {
  course.keeps_to(bounds.max_acceleration)
    and (every reading in readings { course.lasts_through(reading.time) })
    and if bounds.allowance is some(allowance) {
      every end in 0..=readings.size {
        count_bad(readings[max(end - allowance.in_any, 0)..end], course, bounds)
          <= allowance.max_bad
      }
    } else {
      every reading in readings { not is_bad(reading, course, bounds) }
    }
}

spec fn count_bad(readings: [Reading], course: Course, bounds: Bounds) -> Int {
  readings.count(reading => is_bad(reading, course, bounds))
}

spec fn is_bad(reading: Reading, course: Course, bounds: Bounds) -> Bool {
  not course.could_give(reading, bounds.max_error)
}

spec fn are_all_good(bounds: Bounds, course: Course, first: Reading, later: [Reading]) -> Bool {
  course.keeps_to(bounds.max_acceleration)
    and course.could_give(first, bounds.max_error)
    and every reading in later { course.could_give(reading, bounds.max_error) }
}

// The same, in the package's terms.
spec fn are_all_honest(bounds: Bounds, truth: Motion, first: Reading, later: [Reading]) -> Bool {
  truth.obeys(bounds.max_acceleration)
    and first.is_honest(truth, bounds)
    and every reading in later { reading.is_honest(truth, bounds) }
}

// Whether each reading is within any longest gap of the latest time before it.
spec fn gap_holds(bounds: Bounds, first: Reading, later: [Reading]) -> Bool {
  max_gap = bounds.max_gap else return true
  every at, reading in later {
    reading.time.micros() - latest_time(first, later[..at]).micros() <= max_gap.micros()
  }
}

// The readings that aren't more than the longest delay behind the latest time before them.
spec fn within_the_delay(bounds: Bounds, first: Reading, later: [Reading]) -> [Reading] {
  last = later.last() else return [first]
  earlier = later[..later.size - 1]
  kept = within_the_delay(bounds, first, earlier)
  delay = latest_time(first, earlier).micros() - last.time.micros()
  if delay <= (bounds.max_delay else 0s).micros() { kept + [last] } else { kept }
}

spec fn latest_time(first: Reading, later: [Reading]) -> Duration {
  last = later.last() else return first.time
  max(latest_time(first, later[..later.size - 1]), last.time)
}
