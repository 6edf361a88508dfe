// Lemmas for polygon.stet.

part of polygon

// The same state, written over a larger denominator.
spec fn rescaled(state: State, factor: Int) -> State {
  require factor > 0

  State { value: state.value * factor, rate: state.rate * factor, scale: state.scale * factor }
}

proof fn rescaling_keeps_side(one: Side, state: State, factor: Int) {
  require factor > 0
  claim one.allows(rescaled(state, factor)) == one.allows(state)
}

proof fn rescaling_keeps(shape: Polygon, state: State, factor: Int) {
  require factor > 0
  claim shape.holds(rescaled(state, factor)) == shape.holds(state)

  rescaling_keeps_side(shape.behind, state.mirrored(), factor)
}

// A state at one end of a move, but with the move's average rate.
spec fn coasting(move: Move, end: State, ticks: Int) -> State {
  require ticks > 0

  State { ..rescaled(end, ticks), rate: (move.to.value - move.from.value) * ticks_per_second }
}

spec fn is_possible(move: Move, ticks: Int, acceleration: Int) -> Bool {
  is_in_range(move.from)
    and is_in_range(move.to)
    and can_become(move.from, move.to, ticks, acceleration)
}

spec fn is_slower_than(state: State, top_speed: Int) -> Bool {
  -top_speed * state.scale <= state.rate <= top_speed * state.scale
}

spec fn is_enough(change: Int, top_speed: Int, ticks: Int, acceleration: Int) -> Bool {
  (2 * change >= acceleration * ticks or change == 2 * extent)
    and (top_speed * ticks >= 2 * extent * ticks_per_second or top_speed == extent)
}

// Any possible move is a change to its average rate, a drift, and a change to its final rate.
proof fn splits_in_three(move: Move, ticks: Int, acceleration: Int, change: Int, top_speed: Int) {
  require ticks > 0, is_possible(move, ticks, acceleration)
  require is_enough(change, top_speed, ticks, acceleration)

  spec (from, to) = (rescaled(move.from, ticks), rescaled(move.to, ticks))
  spec (leaving, arriving) = (coasting(move, move.from, ticks), coasting(move, move.to, ticks))
  claim Move { from, to: leaving }.is_rate_change(change) and is_slower_than(leaving, top_speed)
  claim Move { from: leaving, to: arriving }.is_drift(ticks)
  claim Move { from: arriving, to }.is_rate_change(change) and is_in_range(to)

  scale = move.from.scale
  multiply_both_sides(move.to.scale, scale, ticks)
  if change != 2 * extent {
    mul_monotonic(acceleration * ticks, 2 * change, scale * ticks)
  }
}

proof fn allows_all_in_range(widest: Side) {
  require widest.corners == [Corner { value: extent, rate: -extent }]
  claim every state: State {
    if is_in_range(state) { widest.allows(state) }
  } by {
    prove every plane: HalfPlane {
      if plane.is_outward() and plane.has(widest.corners[0]) { plane.has_state(state) }
    } by {
      mul_monotonic(plane.weigh(extent, -extent), plane.limit, state.scale)
    }
  }
}

spec fn lists_corners(corners: [Corner], shape: Polygon) -> Bool {
  corners.has(shape.highest())
    and corners.has(shape.mirrored_lowest().mirrored())
    and (every corner in shape.ahead.corners { corners.has(corner) })
    and every corner in shape.behind.corners { corners.has(corner.mirrored()) }
}

spec fn mirror_of(plane: HalfPlane) -> HalfPlane {
  HalfPlane { ..plane, value_weight: -plane.value_weight, rate_weight: -plane.rate_weight }
}

proof fn mirroring_keeps_corner(plane: HalfPlane, corner: Corner) {
  claim mirror_of(plane).has(corner) == plane.has(corner.mirrored())
}

proof fn mirroring_keeps_state(plane: HalfPlane, state: State) {
  claim mirror_of(plane).has_state(state.mirrored()) == plane.has_state(state)
}

// Whichever way a half-plane faces, one of the two sides or the two extremes keeps the state in it.
proof fn corners_enclose(shape: Polygon, corners: [Corner]) {
  require lists_corners(corners, shape)
  claim every state: State {
    if shape.holds(state) { encloses(corners, state) }
  } by {
    prove every plane: HalfPlane {
      if plane.has_all(corners) { plane.has_state(state) }
    } by {
      mirroring_keeps_state(plane, state)
      if plane.is_outward() {
        // This is the way that `ahead` faces, and the next case is `behind`'s.
        prove plane.has_all(shape.ahead.corners)
      } else if mirror_of(plane).is_outward() {
        prove every corner in shape.behind.corners { mirror_of(plane).has(corner) }
      } else if plane.value_weight > 0 {
        has_lower_state(plane, shape.highest(), state)
      } else {
        mirroring_keeps_corner(plane, shape.mirrored_lowest())

        // The lowest corner does here what the highest does above.
        has_lower_state(mirror_of(plane), shape.mirrored_lowest(), state.mirrored())
      }
    }
  }
}
