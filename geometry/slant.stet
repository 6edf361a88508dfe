// Cuts a convex outline along a line that slopes upward.

import ./grid { Coordinate, Corner, Ticks }

// The states whose value was no higher than a corner's this long ago, if all have kept their rates.
pub data Slant { through: Corner, ticks: Ticks }

// Positive if a corner is beyond the line.
pub fn Slant.excess(self, corner: Corner) -> i128 {
  corner.value_before(@ticks) - @through.value_before(@ticks)
}

// Points around the part of an outline that isn't beyond the line, in no special order. Where an
// edge crosses the line between the grid's points, all of the nearest ones are there.
pub fn Slant.cut(self, outline: [Corner]) -> List<Corner> {
  var kept = List<Corner>()
  for at, to in outline {
    from = outline[if at == 0 { outline.size - 1 } else { at - 1 }]
    if @excess(to) <= 0 {
      kept.push(to)
      if @excess(from) > 0 { kept.extend(@crossing(to, from)) }
    } else if @excess(from) <= 0 {
      kept.extend(@crossing(from, to))
    }
  }

  kept
}

// The corners of the grid's cell where the line crosses the way from one corner to another.
fn Slant.crossing(self, inside: Corner, outside: Corner) -> [Corner; 4] {
  require @excess(inside) <= 0 < @excess(outside)

  (part, whole) = (-@excess(inside), @excess(outside) - @excess(inside))
  (left, right) = steps_around(inside.value, outside.value, part, whole)
  (bottom, top) = steps_around(inside.rate, outside.rate, part, whole)
  [
    Corner { value: left, rate: bottom },
    Corner { value: right, rate: bottom },
    Corner { value: right, rate: top },
    Corner { value: left, rate: top },
  ]
}

// What's part / whole of the way from one coordinate to another, rounded down and rounded up.
fn steps_around(
  from: Coordinate,
  to: Coordinate,
  part: i128,
  whole: i128,
) -> (Coordinate, Coordinate) {
  require 0 <= part < whole

  length = i128((to - from).abs())
  short = Int(length.mul_div(part, whole, :floor) else never)
  long = Int(length.mul_div(part, whole, :ceiling) else never)
  if from <= to { (from + short, from + long) } else { (from - long, from - short) }
}
