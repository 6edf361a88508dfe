// Narrows a polygon by what the value was some time ago.
//
// Where a state can have come from depends on its rate, so a sighting leaves a slanted band of the
// polygon. Whether that's empty is decided exactly, but the polygon is only clipped to a box around
// what's left, and so forgets the slant.

part proofs/sighting

import ./climb { Climb, parts_per_step }
import ./forecast { Quantity, worst_cases_before }
import ./grid { Amount, Coordinate, Corner, Ticks, extent, steps_per_unit, ticks_per_second }
import ./motion { Motion, driven, flat_out, obeys_over }
import ./polygon { Acceleration, Polygon }
import ./region { HalfPlane, State, encloses, exactly }

// The box depends on the polygon's rates, and clipping to it narrows those, so it pays to go again.
// With one pass, sparse readings and an allowance left the value 60% too wide, and with three, 1%.
// Any number would be safe.
const passes = 3

// How many of the grid's steps a clipped polygon may stray beyond the band.
const rounding = 3

// The value was from `low` to `high`, `delay` ticks ago, and has kept to `acceleration` since.
pub data Sighting { low: Amount, high: Amount, delay: Ticks, acceleration: Acceleration }
  where low <= high

// Whether a state can have come from one of the values.
pub spec fn Sighting.has(self, state: State) -> Bool {
  @is_reached_from(state) and @mirrored().is_reached_from(state.mirrored())
}

// Whether a state can have come from `low`, or from any higher value.
pub spec fn Sighting.is_reached_from(self, state: State) -> Bool {
  coasted = 2 * (state.value * ticks_per_second - state.rate * @delay)
  swerve = @acceleration * @delay * @delay * state.scale
  coasted + swerve >= @low * steps_per_unit * parts_per_step * state.scale
}

// Whether a state is no further from one of those than rounding can put it, in value and in rate.
pub spec fn Sighting.nearly_has(self, state: State) -> Bool {
  @is_reached_from(state.nudged(rounding))
    and @mirrored().is_reached_from(state.mirrored().nudged(rounding))
}

// Whether a polygon has a corner that can have been high enough, and one that can have been low
// enough.
pub spec fn Sighting.touches(self, shape: Polygon) -> Bool {
  @is_reached_from(exactly(shape.highest_before(@delay)))
    and @mirrored().is_reached_from(exactly(shape.mirrored_lowest_before(@delay)))
}

pub fn Sighting.mirrored(self) -> Sighting { Sighting { ..self, low: -@high, high: -@low } }

// Keeps the states that can have come from one of the values, and some that are near them. Returns
// none if there aren't any.
pub fn Sighting.clip(self, shape: Polygon) -> Polygon? {
  proved require shape.is_within(extent, extent)
  claim if result is some(clipped) {
    clipped.is_within(extent, extent) and clipped.is_in_box_of(shape)
  }

  claim every state: State {
    if shape.holds(state) and @has(state) { result is some(clipped) and clipped.holds(state) }
  }

  claim every state: State {
    if result is some(clipped) and clipped.holds(state) { @nearly_has(state) }
  }

  claim if result is some(clipped) and @delay == 0 {
    clipped.values_are_within(@low * steps_per_unit, @high * steps_per_unit)
  }

  // However little the polygon misses the values by, it's noticed.
  claim if result is not none and @delay > 0 { @touches(shape) }

  if @delay == 0 {
    return shape.clip_values(@low * steps_per_unit, @high * steps_per_unit)
  }

  (value, negated_value) = worst_cases_before(shape, @acceleration, @delay)
  if value.is_below(@low, @delay) or negated_value.is_below(-@high, @delay) { return none }

  var clipped = copy shape
  for _ in 0..passes {
    invariant every state: State {
      if shape.holds(state) and @has(state) { clipped.holds(state) }
    }

    clipped = try @clip_to_box(clipped)
  }

  clipped
}

fn Sighting.clip_to_box(self, shape: Polygon) -> Polygon? {
  require @delay > 0
  proved require shape.is_within(extent, extent)
  claim if result is some(clipped) {
    clipped.is_within(extent, extent) and clipped.is_in_box_of(shape)
  }

  claim every state: State {
    if shape.holds(state) and @has(state) { result is some(clipped) and clipped.holds(state) }
  }

  top = @ceiling(shape.highest())
  bottom = @mirrored().ceiling(shape.mirrored_lowest()).mirrored()
  prove every state: State {
    if shape.holds(state) and @has(state) {
      state.is_at_most(top) and state.mirrored().is_at_most(bottom.mirrored())
    }
  }

  if bottom.value > top.value or bottom.rate > top.rate { return none }
  (try shape.clip_values(bottom.value, top.value)).clip_rates(bottom.rate, top.rate)
}

// The highest value and rate that the sighting leaves to the states below a corner.
fn Sighting.ceiling(self, highest: Corner) -> Corner {
  require @delay > 0
  claim every state: State {
    if @has(state) and state.is_at_most(highest) and max(highest.value, highest.rate) <= extent {
      state.is_at_most(result)
    }
  }

  Corner { value: @highest_value(highest.rate), rate: @highest_rate(highest.value) }
}

// A state is at most acceleration * delay² / 2 above where its rate would have brought `high`.
fn Sighting.highest_value(self, highest_rate: Coordinate) -> Coordinate {
  claim -extent <= result <= extent
  claim every state: State {
    if @has(state) and state.is_at_most(Corner { value: extent, rate: highest_rate }) {
      state.value <= result * state.scale
    }
  }

  climb = Climb { start: @high * steps_per_unit, rate: highest_rate, acceleration: @acceleration }
  prove every state: State {
    if @has(state) and state.is_at_most(Corner { value: extent, rate: highest_rate }) {
      climb.is_above(Quantity.value.of(state), @delay)
    }
  }

  climb.highest_step_after(@delay)
}

// A rate is at most acceleration * delay / 2 above the average that it takes to come from `low`.
fn Sighting.highest_rate(self, highest_value: Coordinate) -> Coordinate {
  require @delay > 0
  claim every state: State {
    if @has(state) and state.is_at_most(Corner { value: highest_value, rate: extent }) {
      state.rate <= result * state.scale
    }
  }

  distance = i128(highest_value) - @low * steps_per_unit
  average = (distance * ticks_per_second + (@delay - 1)).floor_div(@delay)
  change = (i128(@acceleration) * @delay + 1) / 2
  prove every state: State {
    if @has(state) and state.value <= highest_value * state.scale {
      state.rate <= (average + change) * state.scale
    }
  } by {
    mul_monotonic(distance * ticks_per_second, average * @delay, state.scale)
    mul_monotonic(@acceleration * @delay, 2 * change, @delay * state.scale)
  }

  Int((average + change).clamp(-extent, extent))
}
