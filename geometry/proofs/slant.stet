// Lemmas for slant.stet.

part of slant

// The corner before one of an outline's.
spec fn before(outline: [Corner], at: Int) -> Corner {
  require 0 <= at < outline.size

  outline[if at == 0 { outline.size - 1 } else { at - 1 }]
}

spec fn Slant.exact_crossing(self, inside: Corner, outside: Corner) -> State {
  require @excess(inside) < @excess(outside)

  between(inside, outside, -@excess(inside), @excess(outside) - @excess(inside))
}

// Whether a half-plane has an edge's last corner, unless that's beyond the line, and where the edge
// crosses the line, if it does.
spec fn Slant.has_cut_edge(self, plane: HalfPlane, from: Corner, to: Corner) -> Bool {
  if @excess(to) <= 0 {
    plane.has(to) and if @excess(from) > 0 { plane.has_state(@exact_crossing(to, from)) }
  } else {
    if @excess(from) <= 0 { plane.has_state(@exact_crossing(from, to)) }
  }
}

// Positive if a state is outside a half-plane.
spec fn overshoot(plane: HalfPlane, state: State) -> Int {
  plane.weigh(state.value, state.rate) - plane.limit * state.scale
}

proof fn crossing_is_on_line(slant: Slant, inside: Corner, outside: Corner) {
  require slant.excess(inside) < slant.excess(outside)
  claim overshoot(slant.plane(), slant.exact_crossing(inside, outside)) == 0
}

proof fn is_near_line(slant: Slant, exact: State, point: Corner) {
  require overshoot(slant.plane(), exact) == 0
  require -exact.scale <= point.value * exact.scale - exact.value <= exact.scale
  require -exact.scale <= point.rate * exact.scale - exact.rate <= exact.scale

  spec step = ticks_per_second + slant.ticks
  claim -step <= slant.excess(point) <= step
}

proof fn cell_encloses(plane: HalfPlane, low: Corner, high: Corner, state: State) {
  require plane.has(low), plane.has(high)
  require plane.has(Corner { ..low, value: high.value }),
    plane.has(Corner { ..low, rate: high.rate })
  require low.value * state.scale <= state.value <= high.value * state.scale
  require low.rate * state.scale <= state.rate <= high.rate * state.scale
  claim plane.has_state(state)

  value = if plane.value_weight >= 0 { high.value } else { low.value }
  rate = if plane.rate_weight >= 0 { high.rate } else { low.rate }
  mul_monotonic(plane.weigh(value, rate), plane.limit, state.scale)
}

proof fn cutting_keeps(slant: Slant, outline: [Corner], kept: [Corner], state: State) {
  require is_convex_outline(outline), encloses(outline, state), slant.plane().has_state(state)
  require every plane: HalfPlane {
    if plane.has_all(kept) {
      every at in 0..outline.size { slant.has_cut_edge(plane, before(outline, at), outline[at]) }
    }
  }

  claim kept.size > 0 and encloses(kept, state)

  prove every plane: HalfPlane {
    if plane.has_all(kept) { plane.has_state(state) }
  } by {
    cut_edges_enclose(slant, outline, plane, state)
  }

  prove not HalfPlane { value_weight: 0, rate_weight: 0, limit: -1 }.has_state(state)
}

proof fn cut_edges_enclose(slant: Slant, outline: [Corner], plane: HalfPlane, state: State) {
  require is_convex_outline(outline), encloses(outline, state), slant.plane().has_state(state)
  require every at in 0..outline.size {
    slant.has_cut_edge(plane, before(outline, at), outline[at])
  }

  claim plane.has_state(state)

  line = slant.plane()
  beyond = HalfPlane {
    value_weight: -line.value_weight,
    rate_weight: -line.rate_weight,
    limit: -line.limit - 1,
  }

  prove not beyond.has_state(state)
  prove any corner in outline { slant.excess(corner) <= 0 }
  prove every at, corner in outline { plane.has(corner) or plane.has_state(state) } by {
    if slant.excess(corner) > 0 {
      inside = outline.find_where(other => slant.excess(other) <= 0) else 0
      exit = turning_point(slant, outline, inside, at)
      entry = turning_point(slant, outline, at, inside)
      (a, b) = (before(outline, exit), outline[exit])
      (c, d) = (before(outline, entry), outline[entry])
      edge_encloses(outline, a, b, state)
      edge_encloses(outline, c, d, state)
      one_end_is_inside(slant, plane, state, corner, a, b, c, d)
    }
  }
}

// Going around from one corner to another that's across the line, the end of an edge that crosses
// it.
spec fn turning_point(slant: Slant, outline: [Corner], from: Int, to: Int) -> Int {
  require 0 <= from < outline.size, 0 <= to < outline.size
  require (slant.excess(outline[from]) > 0) != (slant.excess(outline[to]) > 0)
  decreases if from <= to { to - from } else { to - from + outline.size }
  claim 0 <= result < outline.size
  claim (slant.excess(before(outline, result)) > 0) == (slant.excess(outline[from]) > 0)
  claim (slant.excess(outline[result]) > 0) == (slant.excess(outline[to]) > 0)

  next = if from + 1 == outline.size { 0 } else { from + 1 }
  if (slant.excess(outline[next]) > 0) == (slant.excess(outline[to]) > 0) { return next }
  turning_point(slant, outline, next, to)
}

proof fn edge_encloses(outline: [Corner], from: Corner, to: Corner, state: State) {
  require is_edge_of(outline, from, to), encloses(outline, state)
  claim left_of(from, to).has_state(state)
}

// The outline leaves from a to b, and comes back from c to d. The way from the state to a corner
// that was cut off meets the line between those two crossings, so it can't be outside all the way.
proof fn one_end_is_inside(
  slant: Slant,
  plane: HalfPlane,
  state: State,
  corner: Corner,
  a: Corner,
  b: Corner,
  c: Corner,
  d: Corner,
) {
  require slant.excess(a) <= 0 < slant.excess(b), slant.excess(d) <= 0 < slant.excess(c)
  require slant.plane().has_state(state), slant.excess(corner) > 0
  require left_of(a, b).has_state(state), left_of(c, d).has_state(state)
  require bend(a, b, corner) >= 0, bend(c, d, corner) >= 0
  require plane.has_state(slant.exact_crossing(a, b)), plane.has_state(slant.exact_crossing(d, c))
  claim plane.has(corner) or plane.has_state(state)

  line = slant.plane()
  (near, far) = (slant.excess(corner), -overshoot(line, state))
  meeting = blend(state, near, corner, far)
  blend_overshoots(plane, state, near, corner, far)
  blend_overshoots(left_of(a, b), state, near, corner, far)
  blend_overshoots(left_of(c, d), state, near, corner, far)
  prove left_of(a, b).has(corner) and left_of(c, d).has(corner)

  // The weights were chosen to put it on the line.
  prove overshoot(line, meeting) == 0

  // Which way the line leads out of the half-plane decides which crossing keeps the meeting in it.
  if tilt(line, plane) >= 0 {
    crossing_is_on_line(slant, a, b)
    crossing_is_on_edge(slant, a, b)
    prove tilt(line, left_of(a, b)) == slant.excess(b) - slant.excess(a)
    is_inside_along(line, left_of(a, b), plane, slant.exact_crossing(a, b), meeting)
  } else {
    crossing_is_on_line(slant, d, c)
    crossing_is_on_edge(slant, d, c)
    prove tilt(line, left_of(c, d)) == slant.excess(d) - slant.excess(c)
    is_inside_along(line, left_of(c, d), plane, slant.exact_crossing(d, c), meeting)
  }
}

proof fn crossing_is_on_edge(slant: Slant, inside: Corner, outside: Corner) {
  require slant.excess(inside) < slant.excess(outside)
  claim overshoot(left_of(inside, outside), slant.exact_crossing(inside, outside)) == 0
  claim overshoot(left_of(outside, inside), slant.exact_crossing(inside, outside)) == 0
}

// A weighted average of a state and a corner.
spec fn blend(state: State, weight: Int, corner: Corner, corner_weight: Int) -> State {
  require weight > 0, corner_weight >= 0

  State {
    value: state.value * weight + corner.value * corner_weight,
    rate: state.rate * weight + corner.rate * corner_weight,
    scale: state.scale * weight + corner_weight,
  }
}

proof fn blend_overshoots(plane: HalfPlane, state: State, weight: Int, corner: Corner, other: Int) {
  require weight > 0, other >= 0

  spec blended = blend(state, weight, corner, other)
  claim overshoot(plane, blended)
    == overshoot(plane, state) * weight + overshoot(plane, exactly(corner)) * other
  claim if plane.has_state(state) and plane.has(corner) { plane.has_state(blended) }
  claim if plane.has_state(blended) { plane.has_state(state) or plane.has(corner) }
}

// Positive if going down one half-plane's line leads out of another.
spec fn tilt(line: HalfPlane, plane: HalfPlane) -> Int {
  line.rate_weight * plane.value_weight - line.value_weight * plane.rate_weight
}

// On a line, a state that's inside an edge is no further out of a half-plane that tilts the same
// way than the edge's crossing is.
proof fn is_inside_along(
  line: HalfPlane,
  edge: HalfPlane,
  plane: HalfPlane,
  crossing: State,
  state: State,
) {
  require overshoot(line, crossing) == 0, overshoot(line, state) == 0
  require overshoot(edge, crossing) == 0, edge.has_state(state), plane.has_state(crossing)
  require (tilt(line, edge) > 0 and tilt(line, plane) >= 0)
    or (tilt(line, edge) < 0 and tilt(line, plane) <= 0)
  claim plane.has_state(state)

  // Each half-plane weighs the way from the crossing to the state by how much further out that
  // leads.
  run = state.value * crossing.scale - crossing.value * state.scale
  rise = state.rate * crossing.scale - crossing.rate * state.scale
  prove line.weigh(run, rise)
    == overshoot(line, state) * crossing.scale - overshoot(line, crossing) * state.scale
  prove plane.weigh(run, rise)
    == overshoot(plane, state) * crossing.scale - overshoot(plane, crossing) * state.scale

  // So does the edge's, which is what ties the three together below.
  prove edge.weigh(run, rise)
    == overshoot(edge, state) * crossing.scale - overshoot(edge, crossing) * state.scale
  prove plane.weigh(run, rise) * tilt(line, edge)
    == edge.weigh(run, rise) * tilt(line, plane) - line.weigh(run, rise) * tilt(edge, plane)
  prove edge.weigh(run, rise) <= 0
  prove plane.weigh(run, rise) <= 0
}
