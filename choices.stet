// A polygon for each choice, which is a way of calling some accepted readings bad that keeps to the
// allowance and leaves the rest consistent.
//
// There's no end to the choices in a long run. But those that agree on the latest readings have the
// same allowance left, so they can share one polygon around them all.

import ./allowance { Allowance, Verdict }
import ./geometry/grid { Coordinate, Ticks, extent }
import ./geometry/polygon { Acceleration, CornerLimit, Polygon, Strides }

// Choices are told apart by at least this many readings, which makes a run of a dozen lose nothing.
// A shared polygon also holds the states between its choices, and if a short window's choices were
// merged at once, a burst of readings could leave the rate a quarter too wide. With this many, no
// allowance has more polygons than the 576 of 3 in 16.
const least_memory = 11

// Each polygon's key is what its choices call the latest readings.
internal type Choices { pub readonly allowance: Allowance, polygons: Map<List<Verdict>, Polygon> }

// From `low` to `high`, in the grid's steps.
internal data Values { low: Coordinate, high: Coordinate } where -extent <= low <= high <= extent

// Before the first reading there's one choice, which knows nothing.
internal fn Choices.new(allowance: Allowance) -> Choices {
  var choices = Choices { allowance, polygons: Map() }
  choices.include([], Polygon.everything())
  choices
}

// Moves each choice on in time, and drops those that have to leave the extent.
internal fn Choices.stretch(
  self,
  ticks: Ticks,
  acceleration: Acceleration,
  strides: Strides,
) -> Choices {
  var next = Choices { allowance: @allowance, polygons: Map() }
  for verdicts, shape in @polygons {
    if shape.stretch(ticks, acceleration, strides) is some(stretched) {
      next.polygons[verdicts] = stretched
    }
  }

  next
}

// Splits each choice at a reading. The value is in `if_good` if the reading is good, and otherwise
// in `if_bad`. Returns none if no choice lets it be good.
internal fn Choices.split(self, if_good: Values, if_bad: Values) -> Choices? {
  var next = Choices { allowance: @allowance, polygons: Map() }, may_be_good = false
  for verdicts, shape in @polygons {
    if shape.clip_values(if_good.low, if_good.high) is some(clipped) {
      next.include(verdicts + [:good], clipped)
      may_be_good = true
    }

    if @allowance.has_room_after(verdicts)
        and shape.clip_values(if_bad.low, if_bad.high) is some(clipped) {
      next.include(verdicts + [:bad], clipped)
    }
  }

  if may_be_good { next } else { none }
}

// Adds a choice's states to the polygon of those that end as it does.
fn Choices.include(edit self, verdicts: [Verdict], shape: Polygon) {
  latest = copy verdicts.last_items(max(@allowance.in_any - 1, least_memory))
  @polygons[latest] = if @polygons.get(latest) is some(other) { other.hull(shape) } else { shape }
}

// Grows each polygon until it has at most this many corners.
internal fn Choices.simplify(edit self, max_corners: CornerLimit) {
  for _, edit shape in @polygons { shape.simplify(max_corners) }
}

// One polygon around all of the choices, or none if there aren't any.
internal fn Choices.hull(self) -> Polygon? {
  var hull: Polygon? = none
  for _, shape in @polygons {
    hull = if hull is some(others) { others.hull(shape) } else { shape }
  }

  hull
}
