// A convex polygon of values and rates.
//
// A higher rate always leads to a higher value, so every edge slopes upward. The polygon is a lens
// that runs from its lowest corner, which has both the lowest value and the lowest rate, to its
// highest. The two sides between those obey the same rules if one of them is mirrored.

import ./grid { Coordinate, Corner, Ticks, extent, largest, ticks_per_second }
import ./side { Side }

// In units per second, per second. That's also steps of the rate per tick.
pub type Acceleration = Int where 0 <= it <= largest

pub type Strides = Int where it >= 1

// A box is the simplest shape that a polygon can be reduced to.
pub type CornerLimit = Int where it >= 4

// `ahead` limits how high the value can be for each rate. `behind` limits how low, and is mirrored.
pub type Polygon { ahead: Side, behind: Side }

// Holds every value and rate that there can be.
pub fn Polygon.everything() -> Polygon {
  side = Side.new(Corner { value: extent, rate: -extent })
  Polygon { ahead: side, behind: side }
}

pub fn Polygon.highest(self) -> Corner {
  Corner { value: @ahead.last().value, rate: -@behind.first().rate }
}

// The highest corner of the mirror image, so that code about one extreme can serve for both.
pub fn Polygon.mirrored_lowest(self) -> Corner {
  Corner { value: @behind.last().value, rate: -@ahead.first().rate }
}

// The corners, counterclockwise from the lowest. There are fewer than three if it has no area.
pub fn Polygon.corners(self) -> List<Corner> {
  behind = @behind.corners.map(corner => corner.mirrored())
  var corners = [@mirrored_lowest().mirrored()] + @ahead.corners + [@highest()] + behind
  corners.dedup()
  if corners.size > 1 and corners.last() == corners.first() { _ = corners.pop() }
  corners
}

// Keeps the states whose value is in a range. Returns none if there aren't any.
pub fn Polygon.clip_values(self, low: Coordinate, high: Coordinate) -> Polygon? {
  require low <= high

  Polygon { ahead: try @ahead.clip_values(low, high), behind: try @behind.clip_values(-high, -low) }
}

// Grows the polygon until it has at most this many corners. Its lowest and highest stay put.
pub fn Polygon.simplify(edit self, max_corners: CornerLimit) {
  per_side = (max_corners - 2) / 2
  @ahead.simplify(per_side)
  @behind.simplify(per_side)
}

// Grows the polygon to hold every state that one of its own can reach in this time. Returns none if
// all of those are beyond the extent.
//
// The states that one can reach have a curved outline, which more strides follow more closely.
pub fn Polygon.stretch(
  take self,
  ticks: Ticks,
  acceleration: Acceleration,
  strides: Strides = 1,
) -> Polygon? {
  longest = ticks.ceil_div(strides)
  var stretched = self, left = ticks
  while left > 0 {
    stride = min(longest, left)
    stretched = try stretched.stride(stride, acceleration)
    left -= stride
  }

  stretched
}

// However the rate changes, its average over the time is within acceleration * ticks / 2 of the
// rate at each end. So the polygon is widened by that much to hold the average rate, drifts at that
// rate, and is widened again to hold the final rate.
fn Polygon.stride(take self, ticks: Ticks, acceleration: Acceleration) -> Polygon? {
  require ticks > 0

  // No two rates are further apart than twice the extent, and nor are two values. Using that keeps
  // the corners in range, however long the time is.
  change = Int(min((i128(acceleration) * ticks + 1) / 2, 2 * extent))
  top_speed = Int(min(i128(2 * extent) * ticks_per_second / ticks + 1, extent))

  averaged = try @widen_rates(change, top_speed)
  drifted = try averaged.drift(ticks).clip_values(-extent, extent)
  drifted.widen_rates(change, extent)
}

// Lets the rate move by up to `change` either way, as long as it stays within `top_speed` of 0.
fn Polygon.widen_rates(take self, change: Int, top_speed: Coordinate) -> Polygon? {
  Polygon { ahead, behind } = take self
  Polygon {
    ahead: try ahead.lower_rates(change).clip_rates(-top_speed, top_speed),
    behind: try behind.lower_rates(change).clip_rates(-top_speed, top_speed),
  }
}

fn Polygon.drift(self, ticks: Ticks) -> Polygon {
  Polygon {
    ahead: @ahead.drift(ticks, @highest().rate),
    behind: @behind.drift(ticks, @mirrored_lowest().rate),
  }
}
