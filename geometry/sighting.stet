// Narrows a polygon by what the value was some time ago.
//
// Where a state can have come from depends on its rate, so a sighting leaves a slanted band of the
// polygon. The slant has to be kept, since it's what ties the rate to the value for the next
// reading.

part proofs/sighting

import ./climb { parts_per_step }
import ./forecast { worst_cases_before }
import ./grid { Amount, Corner, Ticks, extent, steps_per_unit, ticks_per_second }
import ./motion { Motion, is_in_range, obeys_over }
import ./polygon { Acceleration, Polygon }
import ./region { State, exactly }
import ./slant { Slant, cut_rounding }

// A polygon is cut once along each of the band's edges, and the second cut may move the corners
// that the first one made.
const clip_rounding = 2 * cut_rounding

// Each edge is itself drawn through a point of the grid, whose rate is rounded outward.
const edge_rounding = 1

// How many of the grid's steps a clipped polygon may stray beyond the band, in all.
const rounding = clip_rounding + edge_rounding

// The value was from `low` to `high`, `delay` ticks ago, and has kept to `acceleration` since.
// Every range of values that narrows a polygon is one of these. It's in whole units, and only this
// file turns it into the grid's steps.
pub data Sighting { low: Amount, high: Amount, delay: Ticks, acceleration: Acceleration }
  where low <= high

// Whether a state can have come from one of the values.
pub spec fn Sighting.has(self, state: State) -> Bool {
  @is_reached_from(state) and @mirrored().is_reached_from(state.mirrored())
}

// Whether a state can have come from `low`, or from any higher value.
pub spec fn Sighting.is_reached_from(self, state: State) -> Bool {
  coasted = 2 * (state.value * ticks_per_second - state.rate * @delay)
  swerve = @acceleration * @delay * @delay * state.scale
  coasted + swerve >= @low * steps_per_unit * parts_per_step * state.scale
}

// Whether a state is no further from one of those than rounding can put it, in value and in rate.
pub spec fn Sighting.nearly_has(self, state: State) -> Bool {
  @is_reached_from(state.nudged(rounding))
    and @mirrored().is_reached_from(state.mirrored().nudged(rounding))
}

// Whether a polygon is between the band's edges, apart from rounding. A hull of such polygons is
// too.
pub spec fn Sighting.confines(self, shape: Polygon) -> Bool {
  shape.is_behind(@ceiling().plane_within(clip_rounding))
    and shape.mirrored().is_behind(@mirrored().ceiling().plane_within(clip_rounding))
}

// Whether a polygon's values are all from `low` to `high`.
pub spec fn Sighting.has_values_of(self, shape: Polygon) -> Bool {
  shape.values_are_within(@low * steps_per_unit, @high * steps_per_unit)
}

// Whether neither sighting has a delay, and the other's values are among this one's.
pub spec fn Sighting.has_all_of(self, other: Sighting) -> Bool {
  @delay == 0 and other.delay == 0 and @low <= other.low and other.high <= @high
}

// Whether a polygon has a corner that can have been high enough, and one that can have been low
// enough.
pub spec fn Sighting.touches(self, shape: Polygon) -> Bool {
  @is_reached_from(exactly(shape.highest_before(@delay)))
    and @mirrored().is_reached_from(exactly(shape.mirrored_lowest_before(@delay)))
}

pub fn Sighting.mirrored(self) -> Sighting { Sighting { ..self, low: -@high, high: -@low } }

// Keeps just the states that can have come from one of the values, apart from rounding. Returns
// none if there aren't any.
pub fn Sighting.clip(self, shape: Polygon) -> Polygon? {
  proved require shape.is_within(extent, extent)
  claim if result is some(clipped) {
    clipped.is_within(extent, extent) and clipped.is_in_box_of(shape)
  }

  claim every state: State {
    if shape.holds(state) and @has(state) { result is some(clipped) and clipped.holds(state) }
  }

  claim every state: State {
    if result is some(clipped) and clipped.holds(state) { @nearly_has(state) }
  }

  claim if result is some(clipped) and @delay > 0 { @confines(clipped) }
  claim if result is some(clipped) and @delay == 0 { @has_values_of(clipped) }

  // However little the polygon misses the values by, it's noticed.
  claim if result is not none and @delay > 0 { @touches(shape) }

  if @delay == 0 {
    return shape.clip_values(@low * steps_per_unit, @high * steps_per_unit)
  }

  (value, negated_value) = worst_cases_before(shape, @acceleration, @delay)
  if value.is_below(@low, @delay) or negated_value.is_below(-@high, @delay) { return none }

  (top, bottom) = (@ceiling(), @mirrored().ceiling())
  prove every state: State {
    if shape.holds(state) and @has(state) {
      top.plane().has_state(state) and bottom.plane().has_state(state.mirrored())
    }
  } by {
    stays_in_range(shape, state)
  }

  not_too_high = try shape.clip_along(top)
  clipped = (try not_too_high.mirrored().clip_along(bottom)).mirrored()
  prove @confines(clipped)
  clipped
}

// The band's edge, beyond which a state can only have come from above `high`. A state's rate is
// at most acceleration * delay / 2 below its average since then.
fn Sighting.ceiling(self) -> Slant {
  claim result.ticks == @delay
  claim every state: State {
    if is_in_range(state) and @mirrored().is_reached_from(state.mirrored()) {
      result.plane().has_state(state)
    }
  }

  claim every state: State {
    if result.plane_within(clip_rounding).has_state(state) {
      @mirrored().is_reached_from(state.mirrored().nudged(rounding))
    }
  }

  // It takes seconds to change by twice the extent, and by then the line is clear of every polygon.
  change = Int(min((i128(@acceleration) * @delay + 1) / 2, 2 * extent))
  ceiling = Slant {
    through: Corner { value: @high * steps_per_unit, rate: -change },
    ticks: @delay,
  }

  proof is_clear_of_band(self, ceiling, change)
  ceiling
}
