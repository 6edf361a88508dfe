// This file is only here for its proofs. The package's users can't import it.

import ./feasible { Bounds, Motion, Reading, State, Tracker }
import ./geometry/motion { can_become, is_in_range }
import ./geometry/region { encloses }

// However many readings come, and in whatever order, the truth is inside the polygon at the end.
pub fn track(bounds: Bounds, first: Reading, later: [Reading]) -> Tracker {
  claim every truth: Motion {
    if bounds_hold(bounds, truth, first, later) {
      succeeds and encloses(result.corners(), truth.at(result.time.micros()))
    }
  }

  var tracker = Tracker.new(bounds, first)
  for reading in later {
    invariant every truth: Motion {
      if bounds_hold(bounds, truth, first, later) { tracker.follows(truth) }
    }

    tracker.add(reading) catch _ { continue }
  }

  tracker
}

spec fn bounds_hold(bounds: Bounds, truth: Motion, first: Reading, later: [Reading]) -> Bool {
  truth.obeys(bounds.max_acceleration)
    and first.is_honest(truth, bounds)
    and every reading in later { reading.is_honest(truth, bounds) }
}

// The claims would be empty if no motion obeyed the bounds. This shows that one may accelerate by
// any amount up to the limit, afresh in each tick. `push` is in the same fractions as the states.
pub proof fn may_accelerate(from: State, to: State, push: Int, max_acceleration: Int) {
  require is_in_range(from), is_in_range(to), to.scale == from.scale
  require -max_acceleration * from.scale <= push <= max_acceleration * from.scale
  require to.rate == from.rate + push
  require 2 * (to.value - from.value) * 1_000_000 == from.rate + to.rate
  claim Motion { start: 0, states: [from, to] }.obeys(max_acceleration)
}
