// The grid of whole numbers that corners lie on. Values run to the right, and rates run upward.

// Corners count millionths of a unit, so that rounding one outward costs next to nothing.
pub const steps_per_unit = 1_000_000

// Time is counted in microseconds, as a Duration counts it.
pub const ticks_per_second = 1_000_000

// The time from one Duration to a later one.
pub type Ticks = Int where 0 <= it <= 1 << 61

// No true value or rate is further than this from 0, in units.
pub const largest = 1_000_000_000_000

// A value in units, or a rate in units per second.
pub type Amount = Int where -largest <= it <= largest

// `largest`, in the grid's steps.
pub const extent = largest * steps_per_unit

// A corner can overshoot the extent while it's being stretched. This leaves room for that, and
// still lets a difference fit in an Int, and a cross product in an i128.
pub type Coordinate = Int where -4 * extent <= it <= 4 * extent

// A value in millionths of a unit, and a rate in millionths of a unit per second.
pub data Corner { value: Coordinate, rate: Coordinate }

// The way from one corner to another.
internal data Edge { run: Difference, rise: Difference }
internal type Difference = Int where -8 * extent <= it <= 8 * extent

internal fn Corner.to(self, other: Corner) -> Edge {
  Edge { run: other.value - @value, rise: other.rate - @rate }
}

// Positive if `next` heads to the left of this edge, and 0 if they're parallel.
internal fn Edge.cross(self, next: Edge) -> i128 { i128(@run) * next.rise - i128(@rise) * next.run }

// Whether a path from a through b to c turns to the left at b, as opposed to right or not at all.
internal fn turns_left(a: Corner, b: Corner, c: Corner) -> Bool {
  claim result == (bend(a, b, c) > 0)

  a.to(b).cross(b.to(c)) > 0
}

// Twice the area of a triangle, which is negative if its corners run clockwise.
internal spec fn bend(a: Corner, b: Corner, c: Corner) -> Int {
  opaque
  (b.value - a.value) * (c.rate - b.rate) - (b.rate - a.rate) * (c.value - b.value)
}

// The higher of two corners' values, with the higher of their rates.
internal spec fn Corner.max(self, other: Corner) -> Corner {
  Corner { value: max(@value, other.value), rate: max(@rate, other.rate) }
}

// Its value this long ago if it has kept its rate, in steps, multiplied by `ticks_per_second`.
internal fn Corner.value_before(self, ticks: Ticks) -> i128 {
  i128(@value) * ticks_per_second - i128(@rate) * ticks
}

// The same corner, seen with both axes reversed.
internal fn Corner.mirrored(self) -> Corner { Corner { value: -@value, rate: -@rate } }

// The same corner, seen with the axes swapped so that down becomes right.
internal fn Corner.transposed(self) -> Corner { Corner { value: -@rate, rate: -@value } }
