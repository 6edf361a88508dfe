// Lemmas for polygon.stet.

part of polygon

// The same state, written over a larger denominator.
spec fn rescaled(state: State, factor: Int) -> State {
  require factor > 0

  State { value: state.value * factor, rate: state.rate * factor, scale: state.scale * factor }
}

proof fn rescaling_keeps_side(one: Side, state: State, factor: Int) {
  require factor > 0
  claim one.allows(rescaled(state, factor)) == one.allows(state)
}

proof fn rescaling_keeps(shape: Polygon, state: State, factor: Int) {
  require factor > 0
  claim shape.holds(rescaled(state, factor)) == shape.holds(state)

  rescaling_keeps_side(shape.behind, state.mirrored(), factor)
}

// A state at one end of a move, but with the move's average rate.
spec fn coasting(move: Move, end: State, ticks: Int) -> State {
  require ticks > 0

  State { ..rescaled(end, ticks), rate: (move.to.value - move.from.value) * ticks_per_second }
}

spec fn is_possible(move: Move, ticks: Int, acceleration: Int) -> Bool {
  is_in_range(move.from)
    and is_in_range(move.to)
    and can_become(move.from, move.to, ticks, acceleration)
}

spec fn is_slower_than(state: State, top_speed: Int) -> Bool {
  -top_speed * state.scale <= state.rate <= top_speed * state.scale
}

spec fn is_enough(change: Int, top_speed: Int, ticks: Int, acceleration: Int) -> Bool {
  (2 * change >= acceleration * ticks or change == 2 * extent)
    and (top_speed * ticks >= 2 * extent * ticks_per_second or top_speed == extent)
}

// Any possible move is a change to its average rate, a drift, and a change to its final rate.
proof fn splits_in_three(move: Move, ticks: Int, acceleration: Int, change: Int, top_speed: Int) {
  require ticks > 0, is_possible(move, ticks, acceleration)
  require is_enough(change, top_speed, ticks, acceleration)

  spec (from, to) = (rescaled(move.from, ticks), rescaled(move.to, ticks))
  spec (leaving, arriving) = (coasting(move, move.from, ticks), coasting(move, move.to, ticks))
  claim Move { from, to: leaving }.is_rate_change(change) and is_slower_than(leaving, top_speed)
  claim Move { from: leaving, to: arriving }.is_drift(ticks)
  claim Move { from: arriving, to }.is_rate_change(change) and is_in_range(to)

  scale = move.from.scale
  multiply_both_sides(move.to.scale, scale, ticks)
  if change != 2 * extent {
    mul_monotonic(acceleration * ticks, 2 * change, scale * ticks)
  }
}

proof fn allows_all_in_range(widest: Side) {
  require widest.corners == [Corner { value: extent, rate: -extent }]
  claim every state: State {
    if is_in_range(state) { widest.allows(state) }
  } by {
    prove every plane: HalfPlane {
      if plane.is_outward() and plane.has(widest.corners[0]) { plane.has_state(state) }
    } by {
      mul_monotonic(plane.weigh(extent, -extent), plane.limit, state.scale)
    }
  }
}

spec fn lists_corners(corners: [Corner], shape: Polygon) -> Bool {
  corners.has(shape.highest())
    and corners.has(shape.mirrored_lowest().mirrored())
    and (every corner in shape.ahead.corners { corners.has(corner) })
    and every corner in shape.behind.corners { corners.has(corner.mirrored()) }
}

spec fn mirror_of(plane: HalfPlane) -> HalfPlane {
  HalfPlane { ..plane, value_weight: -plane.value_weight, rate_weight: -plane.rate_weight }
}

proof fn mirroring_encloses(corners: [Corner], mirrored: [Corner]) {
  require mirrored == corners.map(corner => corner.mirrored())
  claim every state: State {
    if encloses(corners, state) { encloses(mirrored, state.mirrored()) }
  } by {
    prove every plane: HalfPlane {
      if plane.has_all(mirrored) { plane.has_state(state.mirrored()) }
    } by {
      prove every at, corner in corners { mirror_of(plane).has(corner) }
    }
  }
}

// Whichever way a half-plane faces, one of the two sides or the two extremes keeps the state in it.
proof fn corners_enclose(shape: Polygon, corners: [Corner]) {
  require lists_corners(corners, shape)
  claim every state: State {
    if shape.holds(state) { encloses(corners, state) }
  } by {
    prove every plane: HalfPlane {
      if plane.has_all(corners) { plane.has_state(state) }
    } by {
      if plane.is_outward() {
        // This is the way that `ahead` faces, and the next case is `behind`'s.
        prove plane.has_all(shape.ahead.corners)
      } else if mirror_of(plane).is_outward() {
        prove every corner in shape.behind.corners { mirror_of(plane).has(corner) }
      } else if plane.value_weight > 0 {
        has_lower_state(plane, shape.highest(), state)
      } else {
        // The lowest corner does here what the highest does above.
        has_lower_state(mirror_of(plane), shape.mirrored_lowest(), state.mirrored())
      }
    }
  }
}

// The state that's part / whole of the way from the lowest corner to the highest.
spec fn on_diagonal(one: Side, other: Side, part: Int, whole: Int) -> State {
  require whole > 0

  lowest = Corner { value: -other.last().value, rate: one.first().rate }
  highest = Corner { value: one.last().value, rate: -other.first().rate }
  between(lowest, highest, part, whole)
}

proof fn holds_diagonal(one: Side, other: Side, part: Int, whole: Int) {
  require meets(one, other), meets(other, one), 0 <= part <= whole, whole > 0

  spec state = on_diagonal(one, other, part, whole)
  claim one.allows(state) and other.allows(state.mirrored())

  lowest = Corner { value: -other.last().value, rate: one.first().rate }
  highest = Corner { value: one.last().value, rate: -other.first().rate }
  side.allows_chord(one, lowest, highest, part, whole)
  side.allows_chord(other, highest.mirrored(), lowest.mirrored(), whole - part, whole)
}

spec fn keeps_values(whole: Side, clipped: Side, low: Int, high: Int) -> Bool {
  every state: State {
    if whole.allows(state) and low * state.scale <= state.value <= high * state.scale {
      clipped.allows(state)
    }
  }
}

// The diagonal has a state at the highest value that's left, and both clipped sides allow it.
proof fn meets_at_value(
  one: Side,
  other: Side,
  clipped: Side,
  other_clipped: Side,
  low: Int,
  high: Int,
) {
  require meets(one, other), meets(other, one)
  require keeps_values(one, clipped, low, high), keeps_values(other, other_clipped, -high, -low)
  require max(low, -other.last().value) <= clipped.last().value <= min(high, one.last().value)
  claim clipped.last().rate <= -other_clipped.first().rate

  part = clipped.last().value + other.last().value
  whole = max(one.last().value + other.last().value, 1)
  state = on_diagonal(one, other, part, whole)
  holds_diagonal(one, other, part, whole)
  prove state.value == clipped.last().value * whole
  prove clipped.allows(state) and other_clipped.allows(state.mirrored())
  side.ends_hold(clipped, state)
  side.limits_hold(other_clipped)
}

spec fn keeps_rates(whole: Side, clipped: Side, low: Int, high: Int) -> Bool {
  every state: State {
    if whole.allows(state) and low * state.scale <= state.rate <= high * state.scale {
      clipped.allows(state)
    }
  }
}

// And likewise at the lowest rate that's left.
proof fn meets_at_rate(
  one: Side,
  other: Side,
  clipped: Side,
  other_clipped: Side,
  low: Int,
  high: Int,
) {
  require meets(one, other), meets(other, one)
  require keeps_rates(one, clipped, low, high), keeps_rates(other, other_clipped, -high, -low)
  require max(low, one.first().rate) <= clipped.first().rate <= min(high, -other.first().rate)
  claim clipped.first().value >= -other_clipped.last().value

  part = clipped.first().rate - one.first().rate
  whole = max(-other.first().rate - one.first().rate, 1)
  state = on_diagonal(one, other, part, whole)
  holds_diagonal(one, other, part, whole)
  mul_monotonic(low, clipped.first().rate, whole)
  mul_monotonic(clipped.first().rate, high, whole)
  side.ends_hold(clipped, state)
  side.limits_hold(other_clipped)
}

// The diagonal runs between the two sides, so each allows the other's corners.
proof fn allows_across(one: Side, other: Side, at: Int) {
  require meets(one, other), meets(other, one), 0 <= at < one.corners.size
  claim other.allows(exactly(one.corners[at].mirrored()))

  corner = one.corners[at]
  part = corner.value + other.last().value
  whole = max(one.last().value + other.last().value, 1)
  state = on_diagonal(one, other, part, whole)
  holds_diagonal(one, other, part, whole)
  side.corner_holds(one, at, state)
  side.allows_above(other, state.mirrored(), corner.mirrored())
}

spec fn outline(shape: Polygon) -> [Corner] {
  [shape.mirrored_lowest().mirrored()]
    + shape.ahead.corners
    + [shape.highest()]
    + shape.behind.corners.map(corner => corner.mirrored())
}

proof fn holds_its_corners(shape: Polygon) {
  claim every corner in outline(shape) {
    shape.ahead.allows(exactly(corner)) and shape.behind.allows(exactly(corner.mirrored()))
  }

  (ahead, behind) = (shape.ahead, shape.behind)
  holds_diagonal(ahead, behind, 0, 1)
  holds_diagonal(ahead, behind, 1, 1)
  prove every at, corner in ahead.corners {
    ahead.allows(exactly(corner)) and behind.allows(exactly(corner.mirrored()))
  } by {
    allows_across(ahead, behind, at)
  }

  prove every at, corner in behind.corners {
    behind.allows(exactly(corner)) and ahead.allows(exactly(corner.mirrored()))
  } by {
    allows_across(behind, ahead, at)
  }
}

// The four edges that join the sides to the lowest and highest corners are level or upright.
proof fn is_inside_joins(shape: Polygon, corner: Corner) {
  require shape.has_in_box(corner)

  spec (lowest, highest) = (shape.mirrored_lowest().mirrored(), shape.highest())
  claim bend(lowest, shape.ahead.first(), corner) >= 0
    and bend(shape.ahead.last(), highest, corner) >= 0
  claim bend(highest, shape.behind.first().mirrored(), corner) >= 0
    and bend(shape.behind.last().mirrored(), lowest, corner) >= 0
}

proof fn is_inside_outline(shape: Polygon, corner: Corner) {
  require shape.has_in_box(corner),
    shape.ahead.allows(exactly(corner)),
    shape.behind.allows(exactly(corner.mirrored()))

  spec all = outline(shape)
  claim bend(all[all.size - 1], all[0], corner) >= 0
  claim every i in 1..all.size { bend(all[i - 1], all[i], corner) >= 0 }

  is_inside_joins(shape, corner)
  side.is_left_of_edges(shape.ahead, corner)
  side.is_left_of_edges(shape.behind, corner.mirrored())
  behind = shape.behind.corners
  prove every i in 1..behind.size {
    bend(behind[i - 1].mirrored(), behind[i].mirrored(), corner) >= 0
  }
}

proof fn sides_join(shape: Polygon, all: [Corner]) {
  require all == outline(shape), every corner in all { shape.has_in_box(corner) }
  claim is_convex_outline(all)

  holds_its_corners(shape)
  prove every corner in all {
    bend(all[all.size - 1], all[0], corner) >= 0
      and every i in 1..all.size { bend(all[i - 1], all[i], corner) >= 0 }
  } by {
    is_inside_outline(shape, corner)
  }
}

proof fn dedup_keeps_outline(corners: [Corner]) {
  require is_convex_outline(corners)
  claim is_convex_outline(corners.deduped())

  dedup_keeps_edges(corners, corners)
}

proof fn dedup_keeps_edges(all: [Corner], path: [Corner]) {
  require every i in 1..path.size { is_edge_of(all, path[i - 1], path[i]) }
  decreases path.size

  spec kept = path.deduped()
  claim every i in 1..kept.size { is_edge_of(all, kept[i - 1], kept[i]) }
  claim kept.first() == path.first()

  if path.size > 0 { dedup_keeps_edges(all, path[..path.size - 1]) }
}

proof fn closing_keeps_outline(corners: [Corner]) {
  require is_convex_outline(corners), corners.size > 1, corners[0] == corners[corners.size - 1]
  claim is_convex_outline(corners[..corners.size - 1])
}
