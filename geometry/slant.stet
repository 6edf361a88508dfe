// Cuts a convex outline along a line that slopes upward.

part proofs/slant

import ./grid { Coordinate, Corner, Ticks, bend, ticks_per_second }
import ./region {
  HalfPlane, State, between, encloses, exactly, is_convex_outline, is_edge_of, left_of,
}

// A cut puts new corners on the grid, which moves each by up to this many steps in value and in
// rate.
pub const cut_rounding = 1

// The states whose value was no higher than a corner's this long ago, if all have kept their rates.
pub data Slant { through: Corner, ticks: Ticks }

// Exactly those states.
pub spec fn Slant.plane(self) -> HalfPlane { @plane_within(0) }

// Those states, and the ones that are up to this many steps higher in value and lower in rate.
pub spec fn Slant.plane_within(self, steps: Int) -> HalfPlane {
  HalfPlane {
    value_weight: ticks_per_second,
    rate_weight: -@ticks,
    limit: @through.value_before(@ticks) + steps * (ticks_per_second + @ticks),
  }
}

// Positive if a corner is beyond the line.
pub fn Slant.excess(self, corner: Corner) -> i128 {
  corner.value_before(@ticks) - @through.value_before(@ticks)
}

// Points around the part of an outline that isn't beyond the line, in no special order. Where an
// edge crosses the line between the grid's points, all of the nearest ones are there.
pub fn Slant.cut(self, outline: [Corner]) -> List<Corner> {
  proved require is_convex_outline(outline)
  claim every state: State {
    if encloses(outline, state) and @plane().has_state(state) {
      result.size > 0 and encloses(result, state)
    }
  }

  // Each is a corner that isn't beyond the line, or is where an edge crosses it.
  claim every point in result { @leaves(outline, point) }

  var kept = List<Corner>()
  for at, to in outline {
    invariant every plane: HalfPlane {
      if plane.has_all(kept) {
        every done in 0..at { @has_cut_edge(plane, before(outline, done), outline[done]) }
      }
    }

    from = outline[if at == 0 { outline.size - 1 } else { at - 1 }]
    if @excess(to) <= 0 {
      kept.push(to)
      if @excess(from) > 0 { kept.extend(@crossing(to, from)) }
    } else if @excess(from) <= 0 {
      kept.extend(@crossing(from, to))
    }
  }

  prove every state: State {
    if encloses(outline, state) and @plane().has_state(state) {
      kept.size > 0 and encloses(kept, state)
    }
  } by {
    cutting_keeps(self, outline, kept, state)
  }

  kept
}

// Whether a point is a corner that isn't beyond the line, or is within a step of the line between
// such a corner and another.
pub spec fn Slant.leaves(self, outline: [Corner], point: Corner) -> Bool {
  (outline.has(point) and @excess(point) <= 0) or any inside in outline {
    any outside in outline {
      @excess(inside) <= 0 and @is_near_crossing(point, inside, outside)
    }
  }
}

pub spec fn Slant.is_near_crossing(self, point: Corner, a: Corner, b: Corner) -> Bool {
  -(ticks_per_second + @ticks) <= @excess(point) <= ticks_per_second + @ticks
    and min(a.value, b.value) <= point.value <= max(a.value, b.value)
    and min(a.rate, b.rate) <= point.rate <= max(a.rate, b.rate)
}

// The corners of the grid's cell where the line crosses the way from one corner to another.
fn Slant.crossing(self, inside: Corner, outside: Corner) -> [Corner; 4] {
  require @excess(inside) <= 0 < @excess(outside)
  claim every point in result { @is_near_crossing(point, inside, outside) }
  claim every plane: HalfPlane {
    if plane.has_all(result) { plane.has_state(@exact_crossing(inside, outside)) }
  }

  (part, whole) = (-@excess(inside), @excess(outside) - @excess(inside))
  (left, right) = steps_around(inside.value, outside.value, part, whole)
  (bottom, top) = steps_around(inside.rate, outside.rate, part, whole)
  cell = [
    Corner { value: left, rate: bottom },
    Corner { value: right, rate: bottom },
    Corner { value: right, rate: top },
    Corner { value: left, rate: top },
  ]

  spec exact = @exact_crossing(inside, outside)
  prove every point in cell { @is_near_crossing(point, inside, outside) } by {
    is_near_line(self, exact, point)
  }

  prove every plane: HalfPlane {
    if plane.has_all(cell) { plane.has_state(exact) }
  } by {
    cell_encloses(plane, cell[0], cell[2], exact)
  }

  cell
}

// What's part / whole of the way from one coordinate to another, rounded down and rounded up.
fn steps_around(
  from: Coordinate,
  to: Coordinate,
  part: i128,
  whole: i128,
) -> (Coordinate, Coordinate) {
  require 0 <= part < whole

  spec exact = from * whole + (to - from) * part
  claim min(from, to) <= result.0 <= result.1 <= max(from, to)
  claim exact - whole < result.0 * whole <= exact <= result.1 * whole < exact + whole

  length = i128((to - from).abs())
  short = Int(length.mul_div(part, whole, :floor) else never)
  long = Int(length.mul_div(part, whole, :ceiling) else never)
  if from <= to { (from + short, from + long) } else { (from - long, from - short) }
}
