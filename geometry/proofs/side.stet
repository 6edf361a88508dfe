// Lemmas for side.stet.

part of side

// In a rising chain, two left turns in a row make a left turn whichever middle corner is skipped.
proof fn turns_add_up(a: Corner, b: Corner, c: Corner, d: Corner) {
  require rises(a, b), rises(b, c), rises(c, d), bend(a, b, c) > 0, bend(b, c, d) > 0
  claim bend(a, b, d) > 0 and bend(a, c, d) > 0

  (first, second, third) = (b.value - a.value, c.value - b.value, d.value - c.value)
  skipping = first * (d.rate - c.rate) - (b.rate - a.rate) * third
  prove skipping * second == bend(a, b, c) * third + bend(b, c, d) * first
  prove skipping > 0
}

// A chain that's convex stays so if a new corner turns left from its last edge.
proof fn extends_convex(corners: [Corner], next: Corner) {
  require is_convex_chain(corners), corners.size > 0, rises(corners[corners.size - 1], next)
  require corners.size == 1 or bend(corners[corners.size - 2], corners[corners.size - 1], next) > 0
  claim is_convex_chain(corners + [next])

  last = corners.size - 1
  prove every i in 0..last { bend(corners[i], corners[last], next) > 0 } by {
    if i < last - 1 {
      turns_add_up(corners[i], corners[last - 1], corners[last], next)
    }
  }
}

spec fn is_transposed(corners: [Corner], transposed: [Corner]) -> Bool {
  transposed.size == corners.size
    and every i, corner in transposed { corner == corners[corners.size - 1 - i].transposed() }
}

proof fn transposing_keeps_bend(a: Corner, b: Corner, c: Corner) {
  claim bend(c.transposed(), b.transposed(), a.transposed()) == bend(a, b, c)
}

proof fn transposing_keeps_convex(corners: [Corner], transposed: [Corner]) {
  require is_convex_chain(corners), is_transposed(corners, transposed)
  claim is_convex_chain(transposed)

  last = corners.size - 1

  prove every k in 0..=last {
    every j in 0..k {
      every i in 0..j { bend(transposed[i], transposed[j], transposed[k]) > 0 }
    }
  } by {
    transposing_keeps_bend(corners[last - k], corners[last - j], corners[last - i])
  }
}

proof fn is_covered_by_chord(a: Corner, b: Corner, c: Corner) {
  require a.value < b.value <= c.value, bend(a, b, c) <= 0
  claim every plane: HalfPlane {
    if plane.is_outward() and plane.has(a) and plane.has(c) { plane.has(b) }
  } by {
    prove (c.value - a.value) * excess(plane, b)
      == (c.value - b.value) * excess(plane, a)
        + (b.value - a.value) * excess(plane, c)
        - plane.rate_weight * bend(a, b, c)
    mul_nonnegative(c.value - b.value, -excess(plane, a))
  }
}

// Positive if a corner is outside the half-plane.
spec fn excess(plane: HalfPlane, corner: Corner) -> Int {
  plane.weigh(corner.value, corner.rate) - plane.limit
}

// No state that a side allows has a higher value than its last corner, or a lower rate than its
// first.
pub proof fn limits_hold(side: Side) {
  claim every state: State {
    if side.allows(state) {
      state.value <= side.last().value * state.scale
        and state.rate >= side.first().rate * state.scale
    }
  } by {
    prove side.is_behind(wall_of(side)) and side.is_behind(floor_of(side))
  }
}

// A state with the side's highest value is on or above its last corner, and one with its lowest
// rate is on or left of its first.
pub proof fn ends_hold(side: Side, state: State) {
  require side.allows(state)
  claim if state.value == side.last().value * state.scale {
    state.rate >= side.last().rate * state.scale
  }

  claim if state.rate == side.first().rate * state.scale {
    state.value <= side.first().value * state.scale
  }

  limits_hold(side)
  if side.corners.size > 1 {
    edge_holds(side, 1, state)
    edge_holds(side, side.corners.size - 1, state)
  }
}

proof fn edge_holds(side: Side, at: Int, state: State) {
  require 0 < at < side.corners.size, side.allows(state)

  spec (a, b) = (side.corners[at - 1], side.corners[at])
  claim if state.value == b.value * state.scale { state.rate >= b.rate * state.scale }
  claim if state.rate == a.rate * state.scale { state.value <= a.value * state.scale }

  prove rises(a, b) and side.is_behind(left_of(a, b))
}

// A side allows the straight line between two points that are inward of its ends.
pub proof fn allows_chord(side: Side, from: Corner, to: Corner, part: Int, whole: Int) {
  require from.value <= side.first().value, from.rate >= side.first().rate
  require to.value <= side.last().value, to.rate >= side.last().rate
  require 0 <= part <= whole, whole > 0
  claim side.allows(between(from, to, part, whole))

  prove every plane: HalfPlane {
    if side.is_behind(plane) { plane.has_state(between(from, to, part, whole)) }
  } by {
    has_inward(plane, side.first(), from)
    has_inward(plane, side.last(), to)
  }
}

proof fn has_inward(plane: HalfPlane, corner: Corner, inward: Corner) {
  require plane.is_outward(),
    plane.has(corner),
    inward.value <= corner.value,
    inward.rate >= corner.rate
  claim plane.has(inward)
}

spec fn wall_of(side: Side) -> HalfPlane {
  HalfPlane { value_weight: 1, rate_weight: 0, limit: side.last().value }
}

spec fn floor_of(side: Side) -> HalfPlane {
  HalfPlane { value_weight: 0, rate_weight: -1, limit: -side.first().rate }
}

// Whether the side is behind an edge that isn't upright, and the corner is on that edge or beyond
// it.
spec fn is_edge_for(side: Side, edge: HalfPlane, corner: Corner) -> Bool {
  side.is_behind(edge) and edge.rate_weight < 0 and excess(edge, corner) >= 0
}

proof fn is_on_floor(side: Side, corner: Corner) {
  require corner.rate == side.first().rate
  claim any edge: HalfPlane { is_edge_for(side, edge, corner) }

  prove is_edge_for(side, floor_of(side), corner)
}

proof fn is_outside_edge(side: Side, at: Int, corner: Corner) {
  require 0 < at < side.corners.size
  require bend(side.corners[at - 1], side.corners[at], corner) <= 0
  claim any edge: HalfPlane { is_edge_for(side, edge, corner) }

  (a, b) = (side.corners[at - 1], side.corners[at])
  prove every other in side.corners { left_of(a, b).has(other) }
}

spec fn has_between(plane: HalfPlane, corners: [Corner], low: Int, high: Int) -> Bool {
  every corner in corners {
    if low < corner.value < high { plane.has(corner) }
  }
}

// A half-plane that has the clipped side, but not the state, must lack a corner that was cut off.
// The line from the state to that corner passes over one of the two new corners, so it can't be
// outside all the way.
proof fn clipping_keeps(side: Side, start: Corner, finish: Corner, clipped: Side, state: State) {
  require side.allows(state), start.value * state.scale <= state.value <= finish.value * state.scale
  require any edge: HalfPlane { is_edge_for(side, edge, start) }
  require any edge: HalfPlane { is_edge_for(side, edge, finish) }
  require every plane: HalfPlane {
    if clipped.is_behind(plane) {
      plane.has(start)
        and plane.has(finish)
        and has_between(plane, side.corners, start.value, finish.value)
    }
  }

  claim clipped.allows(state)

  prove every plane: HalfPlane {
    if clipped.is_behind(plane) { plane.has_state(state) }
  } by {
    prove every corner in side.corners { plane.has(corner) or plane.has_state(state) } by {
      if corner.value <= start.value { one_end_is_inside(side, plane, state, start, corner) }

      // The same argument serves for the high end.
      if corner.value >= finish.value { one_end_is_inside(side, plane, state, finish, corner) }
    }
  }
}

spec fn straddles(state: State, corner: Corner, value: Int) -> Bool {
  (state.value <= value * state.scale and value <= corner.value)
    or (corner.value <= value and value * state.scale <= state.value)
}

proof fn one_end_is_inside(
  side: Side,
  plane: HalfPlane,
  state: State,
  cut: Corner,
  corner: Corner,
) {
  require side.allows(state), side.corners.has(corner), straddles(state, corner, cut.value)
  require plane.is_outward(), plane.has(cut), any edge: HalfPlane { is_edge_for(side, edge, cut) }
  claim plane.has(corner) or plane.has_state(state)

  prove every edge: HalfPlane {
    if is_edge_for(side, edge, cut) { plane.has(corner) or plane.has_state(state) }
  } by {
    one_end_is_inside_past(edge, plane, state, cut, corner)
  }
}

proof fn one_end_is_inside_past(
  edge: HalfPlane,
  plane: HalfPlane,
  state: State,
  cut: Corner,
  corner: Corner,
) {
  require edge.has(corner), edge.has_state(state), edge.rate_weight < 0, excess(edge, cut) >= 0
  require plane.is_outward(), plane.has(cut), straddles(state, corner, cut.value)
  claim plane.has(corner) or plane.has_state(state)

  // The slope of `plane` relative to `edge` decides which end it is.
  tilt = edge.value_weight * plane.rate_weight - plane.value_weight * edge.rate_weight
  (x, v, s) = (state.value, state.rate, state.scale)
  if tilt * (corner.value - cut.value) <= 0 {
    is_inside_by_tilt(edge, plane, corner.value - cut.value, corner.rate - cut.rate)
  } else {
    is_inside_by_tilt(edge, plane, x - cut.value * s, v - cut.rate * s)
  }
}

proof fn is_inside_by_tilt(edge: HalfPlane, plane: HalfPlane, run: Int, rise: Int) {
  spec tilt = edge.value_weight * plane.rate_weight - plane.value_weight * edge.rate_weight

  require edge.rate_weight < 0, plane.rate_weight <= 0, edge.weigh(run, rise) <= 0, tilt * run <= 0

  claim plane.weigh(run, rise) <= 0

  prove plane.weigh(run, rise) * -edge.rate_weight
    == tilt * run - plane.rate_weight * edge.weigh(run, rise)
}

proof fn transposing_keeps(side: Side, transposed: Side, state: State) {
  require side.allows(state), is_transposed(side.corners, transposed.corners)
  claim transposed.allows(state.transposed())

  prove every plane: HalfPlane {
    if transposed.is_behind(plane) { plane.has_state(state.transposed()) }
  } by {
    back = HalfPlane { ..plane, value_weight: -plane.rate_weight, rate_weight: -plane.value_weight }
    prove every i, corner in side.corners { back.has(corner) }
  }
}

spec fn is_lowered(corners: [Corner], lowered: [Corner], change: Int) -> Bool {
  lowered.size == corners.size and every i in 0..corners.size {
    lowered[i].value == corners[i].value and lowered[i].rate == corners[i].rate - change
  }
}

proof fn lowering_keeps_all(side: Side, lowered: Side, change: Int) {
  require is_lowered(side.corners, lowered.corners, change)
  claim every move: Move {
    if side.allows(move.from) and move.is_rate_change(change) { lowered.allows(move.to) }
  } by {
    lowering_keeps(side, lowered, change, move)
  }
}

proof fn lowering_keeps(side: Side, lowered: Side, change: Int, move: Move) {
  require side.allows(move.from),
    move.is_rate_change(change),
    is_lowered(side.corners, lowered.corners, change)
  claim lowered.allows(move.to)

  prove every plane: HalfPlane {
    if lowered.is_behind(plane) { plane.has_state(move.to) }
  } by {
    back = HalfPlane { ..plane, limit: plane.limit + plane.rate_weight * change }
    prove every i, corner in side.corners { back.has(corner) }
  }
}

// The states that drift into a half-plane.
spec fn before_drift(plane: HalfPlane, ticks: Int) -> HalfPlane {
  HalfPlane {
    value_weight: plane.value_weight * ticks_per_second,
    rate_weight: plane.rate_weight * ticks_per_second + plane.value_weight * ticks,
    limit: plane.limit * ticks_per_second,
  }
}

// Before the drift, a half-plane either faces outward, or shuts out only high values and high
// rates.
proof fn drifting_keeps(side: Side, drifted: Side, fastest: Corner, ticks: Int, move: Move) {
  require side.allows(move.from), move.is_drift(ticks)
  require fastest.value == side.last().value, move.from.rate <= fastest.rate * move.from.scale
  require every plane: HalfPlane {
    if drifted.is_behind(plane) {
      before_drift(plane, ticks).has_all(side.corners) and before_drift(plane, ticks).has(fastest)
    }
  }

  claim drifted.allows(move.to)

  limits_hold(side)
  prove every plane: HalfPlane {
    if drifted.is_behind(plane) { plane.has_state(move.to) }
  } by {
    back = before_drift(plane, ticks)
    if back.rate_weight > 0 { has_lower_state(back, fastest, move.from) }
  }
}

// A state that a side allows is on or to the left of each of its edges.
pub proof fn is_left_of_edges(side: Side, point: Corner) {
  require side.allows(State { value: point.value, rate: point.rate, scale: 1 })
  claim every i in 1..side.corners.size {
    bend(side.corners[i - 1], side.corners[i], point) >= 0
  } by {
    is_left_of_edge(side, i, point)
  }
}

proof fn is_left_of_edge(side: Side, at: Int, point: Corner) {
  require 0 < at < side.corners.size,
    side.allows(State { value: point.value, rate: point.rate, scale: 1 })

  spec (a, b) = (side.corners[at - 1], side.corners[at])
  claim bend(a, b, point) >= 0

  prove every other in side.corners { left_of(a, b).has(other) }
}

// A side allows all that's straight above what it allows.
pub proof fn allows_above(side: Side, state: State, point: Corner) {
  require side.allows(state),
    point.value * state.scale == state.value,
    point.rate * state.scale >= state.rate
  claim side.allows(State { value: point.value, rate: point.rate, scale: 1 })
}

// A state that a side allows is never straight below one of its corners.
pub proof fn corner_holds(side: Side, at: Int, state: State) {
  require 0 <= at < side.corners.size,
    side.allows(state),
    state.value == side.corners[at].value * state.scale
  claim state.rate >= side.corners[at].rate * state.scale

  limits_hold(side)
  if at > 0 { edge_holds(side, at, state) }
}

// The states that had at most some value, some time ago, make an outward half-plane.
proof fn was_highest(side: Side, highest: Corner, ticks: Ticks) {
  require every corner in side.corners { corner.value_before(ticks) <= highest.value_before(ticks) }
  claim every state: State {
    if side.allows(state) { state.was_at_most(highest, ticks) }
  }

  plane = HalfPlane {
    value_weight: ticks_per_second,
    rate_weight: -ticks,
    limit: highest.value_before(ticks),
  }

  prove side.is_behind(plane)
}
