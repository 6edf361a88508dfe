// A convex polygon of values and rates.
//
// A higher rate always leads to a higher value, so every edge slopes upward. The polygon is a lens
// that runs from its lowest corner, which has both the lowest value and the lowest rate, to its
// highest. The two sides between those obey the same rules if one of them is mirrored.

import ./grid { Coordinate, Corner, Ticks, extent, largest, ticks_per_second }
import ./side { Side }

// In units per second, per second. That's also steps of the rate per tick.
pub type Acceleration = Int where 0 <= it <= largest

pub type Strides = Int where it >= 1

// A box is the simplest shape that a polygon can be reduced to.
pub type CornerLimit = Int where it >= 4

// `ahead` limits how high the value can be for each rate. `behind` limits how low, and is mirrored.
pub type Polygon { ahead: Side, behind: Side }

// Whether the corners' values and rates are no further than this from 0.
pub spec fn Polygon.is_within(self, values: Int, rates: Int) -> Bool {
  @ahead.is_within(-values, values, -rates, rates)
    and @behind.is_within(-values, values, -rates, rates)
}

// Holds every value and rate that there can be.
pub fn Polygon.everything() -> Polygon {
  claim result.is_within(extent, extent)

  widest = Side.new(Corner { value: extent, rate: -extent })
  Polygon { ahead: widest, behind: widest }
}

pub fn Polygon.highest(self) -> Corner {
  Corner { value: @ahead.last().value, rate: -@behind.first().rate }
}

// The highest corner of the mirror image, so that code about one extreme can serve for both.
pub fn Polygon.mirrored_lowest(self) -> Corner {
  Corner { value: @behind.last().value, rate: -@ahead.first().rate }
}

// The corners, counterclockwise from the lowest. There are fewer than three if it has no area.
pub fn Polygon.corners(self) -> List<Corner> {
  behind = @behind.corners.map(corner => corner.mirrored())
  var corners = [@mirrored_lowest().mirrored()] + @ahead.corners + [@highest()] + behind
  corners.dedup()
  if corners.size > 1 and corners.last() == corners.first() { _ = corners.pop() }
  corners
}

// Keeps the states whose value is in a range. Returns none if there aren't any.
pub fn Polygon.clip_values(self, low: Coordinate, high: Coordinate) -> Polygon? {
  require -extent <= low <= high <= extent
  claim if result is some(clipped) and @is_within(4 * extent, extent) {
    clipped.is_within(extent, extent)
  }

  Polygon { ahead: try @ahead.clip_values(low, high), behind: try @behind.clip_values(-high, -low) }
}

// Grows the polygon until it has at most this many corners. Its lowest and highest stay put.
pub fn Polygon.simplify(edit self, max_corners: CornerLimit) {
  claim if (old self).is_within(extent, extent) { @is_within(extent, extent) }

  per_side = (max_corners - 2) / 2
  @ahead.simplify(per_side)
  @behind.simplify(per_side)
}

// Grows the polygon to hold every state that one of its own can reach in this time. Returns none if
// all of those are beyond the extent.
//
// The states that one can reach have a curved outline, which more strides follow more closely.
pub fn Polygon.stretch(
  take self,
  ticks: Ticks,
  acceleration: Acceleration,
  strides: Strides = 1,
) -> Polygon? {
  proved require @is_within(extent, extent)
  claim if result is some(stretched) { stretched.is_within(extent, extent) }

  longest = ticks.ceil_div(strides)
  var stretched = self, left = ticks
  while left > 0 {
    invariant stretched.is_within(extent, extent) and left <= ticks
    decreases left

    stride = min(longest, left)
    stretched = try stretched.stride(stride, acceleration)
    left -= stride
  }

  stretched
}

// However the rate changes, its average over the time is within acceleration * ticks / 2 of the
// rate at each end. So the polygon is widened by that much to hold the average rate, drifts at that
// rate, and is widened again to hold the final rate.
fn Polygon.stride(self, ticks: Ticks, acceleration: Acceleration) -> Polygon? {
  require ticks > 0
  proved require @is_within(extent, extent)
  claim if result is some(stretched) { stretched.is_within(extent, extent) }

  // No two rates are further apart than twice the extent, and nor are two values. Using that keeps
  // the corners in range, however long the time is.
  change = Int(min((i128(acceleration) * ticks + 1) / 2, 2 * extent))
  top_speed = Int(min(i128(2 * extent) * ticks_per_second / ticks + 1, extent))

  averaged = try @widen_rates(change, top_speed)
  drifted = try averaged.drift(ticks, proof_only(top_speed)).clip_values(-extent, extent)
  drifted.widen_rates(change, extent)
}

// Lets the rate move by up to `change` either way, as long as it stays within `top_speed` of 0.
fn Polygon.widen_rates(self, change: Int, top_speed: Int) -> Polygon? {
  require 0 <= change <= 2 * extent, 0 <= top_speed <= extent
  proved require @is_within(extent, extent)
  claim if result is some(widened) { widened.is_within(extent, top_speed) }

  Polygon {
    ahead: try @ahead.lower_rates(change).clip_rates(-top_speed, top_speed),
    behind: try @behind.lower_rates(change).clip_rates(-top_speed, top_speed),
  }
}

fn Polygon.drift(self, ticks: Ticks, top_speed: ProofOnly<Int>) -> Polygon {
  proved require @is_within(extent, top_speed)
    and top_speed <= extent
    and side.is_short_drift(top_speed, ticks)
  claim result.is_within(4 * extent, extent)

  Polygon {
    ahead: @ahead.drift(ticks, @highest().rate),
    behind: @behind.drift(ticks, @mirrored_lowest().rate),
  }
}
