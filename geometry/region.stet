// The words in which the claims say that a state is inside a shape. None of this is compiled.

import ./grid { Corner, bend, ticks_per_second }

// An exact value and rate, which can lie between the grid's points: each is a number of steps,
// multiplied by `scale`.
pub spec data State { value: Int, rate: Int, scale: Int } where scale > 0

pub spec fn exactly(corner: Corner) -> State {
  State { value: corner.value, rate: corner.rate, scale: 1 }
}

pub spec fn State.mirrored(self) -> State { State { ..self, value: -@value, rate: -@rate } }

// The state whose value is this many steps higher, and whose rate is this many lower.
pub spec fn State.nudged(self, steps: Int) -> State {
  State { ..self, value: @value + steps * @scale, rate: @rate - steps * @scale }
}

// Whether neither the value nor the rate is above a corner's.
pub spec fn State.is_at_most(self, corner: Corner) -> Bool {
  @value <= corner.value * @scale and @rate <= corner.rate * @scale
}

// Whether its value was no higher than a corner's this long ago, if both have kept their rates.
pub spec fn State.was_at_most(self, corner: Corner, ticks: Int) -> Bool {
  @value * ticks_per_second - @rate * ticks
    <= (corner.value * ticks_per_second - corner.rate * ticks) * @scale
}

internal spec fn State.transposed(self) -> State { State { ..self, value: -@rate, rate: -@value } }

// The state that's part / whole of the way from one corner to another.
internal spec fn between(from: Corner, to: Corner, part: Int, whole: Int) -> State {
  require whole > 0

  State {
    value: from.value * whole + (to.value - from.value) * part,
    rate: from.rate * whole + (to.rate - from.rate) * part,
    scale: whole,
  }
}

pub spec data Move { from: State, to: State }

internal spec fn Move.mirrored(self) -> Move { Move { from: @from.mirrored(), to: @to.mirrored() } }

// Whether the rate moves by at most `change` steps, while the value stays put.
internal spec fn Move.is_rate_change(self, change: Int) -> Bool {
  @to.scale == @from.scale
    and @to.value == @from.value
    and -change * @from.scale <= @to.rate - @from.rate <= change * @from.scale
}

// Whether the value moves at a steady rate for this long.
internal spec fn Move.is_drift(self, ticks: Int) -> Bool {
  @to.scale == @from.scale
    and @to.rate == @from.rate
    and (@to.value - @from.value) * ticks_per_second == @from.rate * ticks
}

// All that's on one side of a straight line, or on the line.
pub spec data HalfPlane { value_weight: Int, rate_weight: Int, limit: Int }

pub spec fn HalfPlane.weigh(self, value: Int, rate: Int) -> Int {
  @value_weight * value + @rate_weight * rate
}

pub spec fn HalfPlane.has(self, corner: Corner) -> Bool {
  opaque
  @weigh(corner.value, corner.rate) <= @limit
}

pub spec fn HalfPlane.has_all(self, corners: [Corner]) -> Bool {
  every corner in corners { @has(corner) }
}

pub spec fn HalfPlane.has_state(self, state: State) -> Bool {
  opaque
  @weigh(state.value, state.rate) <= @limit * state.scale
}

// Whether it only shuts out high values and low rates, as a side does.
internal spec fn HalfPlane.is_outward(self) -> Bool { @value_weight >= 0 and @rate_weight <= 0 }

// All that's to the left of the line from a to b.
internal spec fn left_of(a: Corner, b: Corner) -> HalfPlane {
  (run, rise) = (b.value - a.value, b.rate - a.rate)
  HalfPlane { value_weight: rise, rate_weight: -run, limit: rise * a.value - run * a.rate }
}

// Whether a state is in the convex polygon with these corners: no line separates it from them.
pub spec fn encloses(corners: [Corner], state: State) -> Bool {
  every plane: HalfPlane {
    if plane.has_all(corners) { plane.has_state(state) }
  }
}

// Whether every corner is on or to the left of each edge, including the one back to the start.
pub spec fn is_convex_outline(corners: [Corner]) -> Bool {
  corners.size > 0
    and is_edge_of(corners, corners[corners.size - 1], corners[0])
    and every i in 1..corners.size { is_edge_of(corners, corners[i - 1], corners[i]) }
}

internal spec fn is_edge_of(corners: [Corner], from: Corner, to: Corner) -> Bool {
  every corner in corners { bend(from, to, corner) >= 0 }
}

internal proof fn has_lower_state(plane: HalfPlane, corner: Corner, state: State) {
  require plane.value_weight >= 0, plane.rate_weight >= 0, plane.has(corner)
  require state.is_at_most(corner)
  claim plane.has_state(state)
}
