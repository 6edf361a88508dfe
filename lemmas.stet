// Lemmas for feasible.stet.

part of feasible

// The worst case reaches or passes a limit just when one of the corners does.
proof fn climbs_with_corners(tracker: Tracker, corners: [Corner], limit: Limit, tick: Int) {
  require tracker.polygon.is_spanned_by(corners), tick >= tracker.time.micros()

  spec (quantity, amount) = (limit.as_upper_limit().0, limit.as_upper_limit().1)
  spec (acceleration, ticks) = (tracker.bounds.max_acceleration, tick - tracker.time.micros())
  spec height = worst_case(tracker.polygon, quantity, acceleration).exact_height(ticks)
  spec (states, target) = (tracker.drives(corners, tick), amount * steps_per_unit * parts_per_step)
  claim limit.is_reached_by(states) == (height >= target)
  claim limit.is_passed_by(states) == (height > target)

  is_worst_corner(tracker.polygon, corners, quantity, acceleration, ticks)
}
