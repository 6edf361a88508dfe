// This file is only here for its proofs. The package's users can't import it.

import ./feasible {
  Bounds, Contradiction, CornerLimit, Motion, OutOfOrder, Reading, TooFarAhead, Tracker, Verdict,
}
import ./geometry/region { encloses }
import ./laws/answers
import ./laws/course { Course, is_honest, obeys_the_bounds }
import ./laws/gap_and_delay
import ./laws/glitches
import ./laws/instants
import ./laws/readings

// However many readings come, in whatever order and however far apart, none is called a
// contradiction, and the truth is inside the polygon at the end.
pub fn track(
  bounds: Bounds,
  max_corners: CornerLimit,
  first: Reading,
  later: [Reading],
) -> Tracker {
  claim every truth: Motion {
    if bounds_hold(bounds, truth, first, later) {
      succeeds and encloses(result.corners(), truth.at(result.time.micros()))
    }
  }

  claim every course: Course {
    if is_real_run(bounds, course, first, later) { succeeds and result.follows(course.as_motion()) }
  }

  prove every course: Course {
    if is_real_run(bounds, course, first, later) {
      bounds_hold(bounds, course.as_motion(), first, later)
    }
  } by {
    real_runs_count(bounds, course, first, later)
  }

  var tracker = Tracker.new(bounds, first, max_corners)
  spec var verdicts: List<Verdict> = [:good]
  for reading in later {
    // This only makes the proof quicker.
    invariant tracker.bounds == bounds
    invariant every truth: Motion {
      if bounds_hold(bounds, truth, first, later) { tracker.follows_under(truth, verdicts) }
    }

    tracker.add(reading) catch OutOfOrder(_) | TooFarAhead(_) { continue }
    spec verdicts += [:good]
  }

  tracker
}

// If the longest gap holds too, no reading that comes in order or within any longest delay is
// refused, and the tracker gets to the latest of their times.
pub fn track_in_order(
  bounds: Bounds,
  max_corners: CornerLimit,
  first: Reading,
  later: [Reading],
) -> Tracker {
  claim every course: Course {
    if is_real_run(bounds, course, first, later) and gap_holds(bounds, first, later) {
      succeeds and result.follows(course.as_motion()) and result.time == latest_time(first, later)
    }
  }

  prove every course: Course {
    if is_real_run(bounds, course, first, later) {
      bounds_hold(bounds, course.as_motion(), first, later)
    }
  } by {
    real_runs_count(bounds, course, first, later)
  }

  var tracker = Tracker.new(bounds, first, max_corners)
  spec var verdicts: List<Verdict> = [:good]
  for at, reading in later {
    invariant tracker.bounds == bounds and tracker.time == latest_time(first, later[..at])
    invariant every truth: Motion {
      if bounds_hold(bounds, truth, first, later) { tracker.follows_under(truth, verdicts) }
    }

    if tracker.time.micros() - reading.time.micros() <= (bounds.max_delay else 0s).micros() {
      tracker.add(reading)
      spec verdicts += [:good]
    }
  }

  tracker
}

// Whether each reading is within any longest gap of the latest time before it.
spec fn gap_holds(bounds: Bounds, first: Reading, later: [Reading]) -> Bool {
  max_gap = bounds.max_gap else return true
  every at, reading in later {
    reading.time.micros() - latest_time(first, later[..at]).micros() <= max_gap.micros()
  }
}

spec fn latest_time(first: Reading, later: [Reading]) -> Duration {
  last = later.last() else return first.time
  max(latest_time(first, later[..later.size - 1]), last.time)
}

spec fn bounds_hold(bounds: Bounds, truth: Motion, first: Reading, later: [Reading]) -> Bool {
  truth.obeys(bounds.max_acceleration)
    and first.is_honest(truth, bounds)
    and every reading in later { reading.is_honest(truth, bounds) }
}

// The same, without any of the package's terms.
spec fn is_real_run(bounds: Bounds, course: Course, first: Reading, later: [Reading]) -> Bool {
  course.keeps_to(bounds.max_acceleration)
    and course.could_give(first, bounds.max_error)
    and every reading in later { course.could_give(reading, bounds.max_error) }
}

proof fn real_runs_count(bounds: Bounds, course: Course, first: Reading, later: [Reading]) {
  require is_real_run(bounds, course, first, later)
  claim bounds_hold(bounds, course.as_motion(), first, later)

  obeys_the_bounds(course, bounds.max_acceleration)
  is_honest(course, first, bounds)

  // The later readings are honest for the same reason as the first.
  prove every reading in later { reading.is_honest(course.as_motion(), bounds) } by {
    is_honest(course, reading, bounds)
  }
}
