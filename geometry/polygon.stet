// A convex polygon of values and rates.
//
// A higher rate always leads to a higher value, so every edge slopes upward. The polygon is a lens
// that runs from its lowest corner, which has both the lowest value and the lowest rate, to its
// highest. The two sides between those obey the same rules if one of them is mirrored.

part proofs/polygon

import ./grid { Coordinate, Corner, Ticks, bend, extent, largest, ticks_per_second }
import ./motion { Motion, can_become, is_in_range, obeys_over }
import ./region {
  HalfPlane, Move, State, between, encloses, exactly, has_lower_state, is_convex_outline,
  is_edge_of,
}
import ./side { Side }
import ./slant { Slant, cut_rounding }

// In units per second, per second. That's also steps of the rate per tick.
pub type Acceleration = Int where 0 <= it <= largest

pub type Strides = Int where it >= 1

// A box is the simplest shape that a polygon can be reduced to.
pub type CornerLimit = Int where it >= 4

// No polygon has this many corners, so with this limit nothing is ever simplified. A claim about
// how tight a polygon is can suppose it, since how much simplifying adds isn't proved.
pub const no_corner_limit = Int.max_value()

// `ahead` limits how high the value can be for each rate. `behind` limits how low, and is mirrored.
pub type Polygon { ahead: Side, behind: Side }
  claim meets(@ahead, @behind) and meets(@behind, @ahead)

// Whether a side's ends stop at the lowest value and the highest rate, which the other side sets.
// Then the two can't cross, and the polygon is never empty.
spec fn meets(one: Side, other: Side) -> Bool {
  one.first().value >= -other.last().value and one.last().rate <= -other.first().rate
}

pub spec fn Polygon.holds(self, state: State) -> Bool {
  @ahead.allows(state) and @behind.allows(state.mirrored())
}

// Whether it's all in a half-plane that only shuts out high values and low rates.
pub spec fn Polygon.is_behind(self, plane: HalfPlane) -> Bool { @ahead.is_behind(plane) }

// Whether the corners' values and rates are no further than this from 0.
pub spec fn Polygon.is_within(self, values: Int, rates: Int) -> Bool {
  @ahead.is_within(-values, values, -rates, rates)
    and @behind.is_within(-values, values, -rates, rates)
}

// Holds every value and rate that there can be.
pub fn Polygon.everything() -> Polygon {
  claim result.is_within(extent, extent)
  claim every state: State {
    if is_in_range(state) { result.holds(state) }
  }

  widest = Side.new(Corner { value: extent, rate: -extent })
  proof allows_all_in_range(widest)
  Polygon { ahead: widest, behind: widest }
}

// The smallest lens around some corners.
pub fn Polygon.around(corners: [Corner]) -> Polygon {
  require corners.size > 0
  claim every state: State {
    if encloses(corners, state) { result.holds(state) }
  }

  claim every other: Polygon {
    if every corner in corners { other.has_in_box(corner) } { result.is_in_box_of(other) }
  }

  claim every plane: HalfPlane {
    if plane.is_outward() and plane.has_all(corners) { result.is_behind(plane) }
  }

  claim every plane: HalfPlane {
    if plane.is_outward() and every corner in corners { plane.has(corner.mirrored()) } {
      result.mirrored().is_behind(plane)
    }
  }

  mirrored = corners.map(corner => corner.mirrored())
  proof mirroring_encloses(corners, mirrored)
  Polygon { ahead: Side.around(corners), behind: Side.around(mirrored) }
}

// The same polygon, seen with both axes reversed.
pub fn Polygon.mirrored(take self) -> Polygon { Polygon { ahead: @behind, behind: @ahead } }

pub fn Polygon.highest(self) -> Corner {
  claim every state: State {
    if @holds(state) { state.is_at_most(result) }
  }

  proof {
    side.limits_hold(@ahead)
    side.limits_hold(@behind)
  }

  Corner { value: @ahead.last().value, rate: -@behind.first().rate }
}

// The highest corner of the mirror image, so that code about one extreme can serve for both.
pub fn Polygon.mirrored_lowest(self) -> Corner {
  claim every state: State {
    if @holds(state) { state.mirrored().is_at_most(result) }
  }

  proof {
    side.limits_hold(@ahead)
    side.limits_hold(@behind)
  }

  Corner { value: @behind.last().value, rate: -@ahead.first().rate }
}

// The corner that had the highest value this long ago, if each has kept its rate since. Unlike the
// one that will have the highest, it depends on the time.
pub fn Polygon.highest_before(self, ticks: Ticks) -> Corner {
  claim @holds(exactly(result))
  claim every state: State {
    if @holds(state) { state.was_at_most(result, ticks) }
  }

  proof holds_its_corners(self)
  @ahead.highest_before(ticks)
}

pub fn Polygon.mirrored_lowest_before(self, ticks: Ticks) -> Corner {
  claim @holds(exactly(result.mirrored()))
  claim every state: State {
    if @holds(state) { state.mirrored().was_at_most(result, ticks) }
  }

  proof holds_its_corners(self)
  @behind.highest_before(ticks)
}

// This counts a corner twice if it's both the end of a side and the lowest or highest.
pub spec fn Polygon.corner_count(self) -> Int { @ahead.corners.size + @behind.corners.size + 2 }

// Whether each side has no more than its half of a limit on the corners.
pub spec fn Polygon.fits_in(self, max_corners: Int) -> Bool {
  2 * max(@ahead.corners.size, @behind.corners.size) + 2 <= max_corners
}

// Whether these corners include the lowest and the highest, and the rest are between those two.
pub spec fn Polygon.is_spanned_by(self, corners: [Corner]) -> Bool {
  corners.has(@mirrored_lowest().mirrored())
    and corners.has(@highest())
    and every corner in corners { @has_in_box(corner) }
}

spec fn Polygon.has_in_box(self, corner: Corner) -> Bool {
  -@behind.last().value <= corner.value <= @ahead.last().value
    and @ahead.first().rate <= corner.rate <= -@behind.first().rate
}

// The corners, counterclockwise from the lowest. There are fewer than three if it has no area.
pub fn Polygon.corners(self) -> List<Corner> {
  claim every state: State {
    if @holds(state) { encloses(result, state) }
  }

  claim every corner in result { @holds(exactly(corner)) }
  claim result.size <= @corner_count()
  claim @is_spanned_by(result)
  claim is_convex_outline(result)
  claim every i in 1..result.size { result[i] != result[i - 1] }

  behind = @behind.corners.map(corner => corner.mirrored())
  prove every corner in @ahead.corners { @has_in_box(corner) }
  prove every corner in behind { @has_in_box(corner) }
  var corners = [@mirrored_lowest().mirrored()] + copy @ahead.corners + [@highest()] + behind
  spec all = corners
  prove lists_corners(all, self)
  prove every corner in all { @has_in_box(corner) }
  corners.dedup()
  prove every corner in corners { all.has(corner) }
  prove every corner in corners { @has_in_box(corner) }
  proof {
    sides_join(self, all)
    dedup_keeps_outline(all)
  }

  spec distinct = corners
  if corners.size > 1 and corners.last() == corners.first() {
    _ = corners.pop()
    proof closing_keeps_outline(distinct)
  }

  proof holds_its_corners(self)
  proof corners_enclose(self, corners)
  corners
}

pub spec fn Polygon.values_are_within(self, low: Int, high: Int) -> Bool {
  @highest().value <= high and @mirrored_lowest().value <= -low
}

// Whether its rates go no more than this many steps beyond another polygon's.
pub spec fn Polygon.has_rates_of(self, other: Polygon, margin: Int) -> Bool {
  @ahead.first().rate >= other.ahead.first().rate - margin
    and @behind.first().rate >= other.behind.first().rate - margin
}

// Whether neither its values nor its rates go beyond another polygon's.
pub spec fn Polygon.is_in_box_of(self, other: Polygon) -> Bool {
  @values_are_within(-other.mirrored_lowest().value, other.highest().value)
    and @has_rates_of(other, 0)
}

// Keeps the states whose value is in a range. Returns none if there aren't any.
pub fn Polygon.clip_values(self, low: Coordinate, high: Coordinate) -> Polygon? {
  require -extent <= low <= high <= extent
  claim if result is some(clipped) and @is_within(4 * extent, extent) {
    clipped.is_within(extent, extent)
  }

  claim if result is some(clipped) {
    clipped.values_are_within(low, high)
      and clipped.is_in_box_of(self)
      and clipped.corner_count() <= @corner_count() + 4
  }

  claim every state: State {
    if @holds(state) and low * state.scale <= state.value <= high * state.scale {
      result is some(clipped) and clipped.holds(state)
    }
  }

  ahead = try @ahead.clip_values(low, high)
  behind = try @behind.clip_values(-high, -low)
  proof {
    meets_at_value(@ahead, @behind, ahead, behind, low, high)
    meets_at_value(@behind, @ahead, behind, ahead, -high, -low)
  }

  Polygon { ahead, behind }
}

// Keeps the states that aren't beyond a slanted line. Returns none if there aren't any.
pub fn Polygon.clip_along(self, slant: Slant) -> Polygon? {
  claim if result is some(clipped) {
    clipped.is_in_box_of(self)
      and if @is_within(extent, extent) { clipped.is_within(extent, extent) }
  }

  claim every state: State {
    if @holds(state) and slant.plane().has_state(state) {
      result is some(clipped) and clipped.holds(state)
    }
  }

  // Rounding may leave it a little beyond the line.
  claim if result is some(clipped) { clipped.is_behind(slant.plane_within(cut_rounding)) }

  // If an earlier cut bounded it from the other side, this one's rounding adds to that one's.
  claim every other: Slant {
    if result is some(clipped)
        and other.ticks == slant.ticks
        and @mirrored().is_behind(other.plane_within(cut_rounding)) {
      clipped.mirrored().is_behind(other.plane_within(2 * cut_rounding))
    }
  }

  if slant.excess(@highest_before(slant.ticks)) <= 0 { return self }

  // The line may cross either side, and cut off either extreme, so this starts from the outline.
  corners = @corners()
  kept = slant.cut(corners)
  prove every other: Slant {
    if other.ticks == slant.ticks and @mirrored().is_behind(other.plane_within(cut_rounding)) {
      every point in kept { other.plane_within(2 * cut_rounding).has(point.mirrored()) }
    }
  } by {
    prove every corner in corners { other.plane_within(cut_rounding).has(corner.mirrored()) } by {
      prove other.plane_within(cut_rounding).has_state(exactly(corner).mirrored())
    }
  }

  if kept.is_empty() { none } else { Polygon.around(kept) }
}

// The smallest lens around two polygons. Its highest corner may take its value from one of them and
// its rate from the other, and so may its lowest.
pub fn Polygon.hull(self, other: Polygon) -> Polygon {
  claim result.highest() == @highest().max(other.highest())
  claim result.mirrored_lowest() == @mirrored_lowest().max(other.mirrored_lowest())
  claim if @is_within(extent, extent) and other.is_within(extent, extent) {
    result.is_within(extent, extent)
  }

  claim every state: State {
    if @holds(state) or other.holds(state) { result.holds(state) }
  }

  Polygon { ahead: @ahead.hull(other.ahead), behind: @behind.hull(other.behind) }
}

// Grows the polygon until it has at most this many corners. Its extremes stay put.
pub fn Polygon.simplify(edit self, max_corners: CornerLimit) {
  claim if (old self).is_within(extent, extent) { @is_within(extent, extent) }
  claim @corner_count() <= max_corners
  claim if (old self).fits_in(max_corners) { identical(self, old self) }
  claim @highest() == (old self).highest() and @mirrored_lowest() == (old self).mirrored_lowest()
  claim every state: State {
    if (old self).holds(state) { @holds(state) }
  }

  per_side = (max_corners - 2) / 2
  @ahead.simplify(per_side)
  @behind.simplify(per_side)
}

// Whether a motion obeys the limit on its acceleration, and is in the polygon at this tick.
pub spec fn Polygon.follows(self, motion: Motion, tick: Int, acceleration: Int) -> Bool {
  motion.obeys(acceleration) and motion.covers(tick) and @holds(motion.at(tick))
}

// Grows the polygon to hold every state that one of its own can reach in this time. Returns none if
// all of those are beyond the extent.
//
// The states that one can reach have a curved outline, which more strides follow more closely.
pub fn Polygon.stretch(
  self,
  ticks: Ticks,
  acceleration: Acceleration,
  strides: Strides = 1,
) -> Polygon? {
  proved require @is_within(extent, extent)
  claim if result is some(stretched) { stretched.is_within(extent, extent) }
  claim if result is some(stretched) {
    stretched.has_rates_of(self, acceleration * ticks + strides)
  }

  claim every motion: Motion {
    every start: Int {
      if @follows(motion, start, acceleration) and motion.covers(start + ticks) {
        result is some(stretched) and stretched.holds(motion.at(start + ticks))
      }
    }
  }

  longest = ticks.ceil_div(strides)
  var stretched = copy self, left = ticks
  spec var taken = 0
  while left > 0 {
    invariant taken <= strides and left <= longest * (strides - taken)
    invariant stretched.has_rates_of(self, acceleration * (ticks - left) + taken)
    invariant every motion: Motion {
      every start: Int {
        if @follows(motion, start, acceleration) and motion.covers(start + ticks) {
          stretched.holds(motion.at(start + ticks - left))
        }
      }
    }

    decreases left

    stride = min(longest, left)
    next = stretched.stride(stride, acceleration)
    prove every motion: Motion {
      every start: Int {
        if @follows(motion, start, acceleration) and motion.covers(start + ticks) {
          next is some(shape) and shape.holds(motion.at(start + ticks - left + stride))
        }
      }
    } by {
      obeys_over(motion, acceleration, start + ticks - left, stride)
    }

    stretched = try next
    left -= stride
    spec taken += 1
  }

  stretched
}

// However the rate changes, its average over the time is within acceleration * ticks / 2 of the
// rate at each end. So the polygon is widened by that much to hold the average rate, drifts at that
// rate, and is widened again to hold the final rate.
fn Polygon.stride(self, ticks: Ticks, acceleration: Acceleration) -> Polygon? {
  require ticks > 0
  proved require @is_within(extent, extent)
  claim if result is some(stretched) { stretched.is_within(extent, extent) }
  claim if result is some(stretched) { stretched.has_rates_of(self, acceleration * ticks + 1) }
  claim every move: Move {
    if @holds(move.from) and is_possible(move, ticks, acceleration) {
      result is some(stretched) and stretched.holds(move.to)
    }
  }

  // No two rates are further apart than twice the extent, and nor are two values. Using that keeps
  // the corners in range, however long the time is.
  change = Int(min((i128(acceleration) * ticks + 1) / 2, 2 * extent))
  top_speed = Int(min(i128(2 * extent) * ticks_per_second / ticks + 1, extent))

  averaged = @widen_rates(change, top_speed)
  prove every move: Move {
    if @holds(move.from) and is_possible(move, ticks, acceleration) {
      averaged is some(shape) and shape.holds(coasting(move, move.from, ticks))
    }
  } by {
    splits_in_three(move, ticks, acceleration, change, top_speed)
    rescaling_keeps(self, move.from, ticks)
  }

  drifted = (try averaged).drift(ticks, proof_only(top_speed)).clip_values(-extent, extent)

  // The polygon now holds each final value, paired with the average rate that led to it.
  prove every move: Move {
    if @holds(move.from) and is_possible(move, ticks, acceleration) {
      drifted is some(shape) and shape.holds(coasting(move, move.to, ticks))
    }
  } by {
    // This is the second of the move's three parts.
    splits_in_three(move, ticks, acceleration, change, top_speed)
  }

  stretched = (try drifted).widen_rates(change, extent)

  // And now with its final rate.
  prove every move: Move {
    if @holds(move.from) and is_possible(move, ticks, acceleration) {
      stretched is some(shape) and shape.holds(move.to)
    }
  } by {
    // This is the third, which ends at the final state, over a larger denominator.
    splits_in_three(move, ticks, acceleration, change, top_speed)
  }

  stretched
}

// Lets the rate move by up to `change` either way, as long as it stays within `top_speed` of 0.
fn Polygon.widen_rates(self, change: Int, top_speed: Int) -> Polygon? {
  require 0 <= change <= 2 * extent, 0 <= top_speed <= extent
  proved require @is_within(extent, extent)
  claim if result is some(widened) {
    widened.is_within(extent, top_speed) and widened.has_rates_of(self, change)
  }

  claim every move: Move {
    if @holds(move.from) and move.is_rate_change(change) and is_slower_than(move.to, top_speed) {
      result is some(widened) and widened.holds(move.to)
    }
  }

  prove every move: Move {
    if move.is_rate_change(change) { move.mirrored().is_rate_change(change) }
  }

  wide_ahead = @ahead.lower_rates(change)
  wide_behind = @behind.lower_rates(change)
  spec (one, other) = (wide_ahead, wide_behind)
  ahead = try wide_ahead.clip_rates(-top_speed, top_speed)
  behind = try wide_behind.clip_rates(-top_speed, top_speed)
  proof {
    meets_at_rate(one, other, ahead, behind, -top_speed, top_speed)
    meets_at_rate(other, one, behind, ahead, -top_speed, top_speed)
  }

  Polygon { ahead, behind }
}

fn Polygon.drift(self, ticks: Ticks, top_speed: ProofOnly<Int>) -> Polygon {
  proved require @is_within(extent, top_speed)
    and top_speed <= extent
    and side.is_short_drift(top_speed, ticks)
  claim result.is_within(4 * extent, extent) and result.has_rates_of(self, 0)
  claim every move: Move {
    if @holds(move.from) and move.is_drift(ticks) { result.holds(move.to) }
  }

  prove every move: Move {
    if move.is_drift(ticks) { move.mirrored().is_drift(ticks) }
  }

  Polygon {
    ahead: @ahead.drift(ticks, @highest().rate),
    behind: @behind.drift(ticks, @mirrored_lowest().rate),
  }
}
