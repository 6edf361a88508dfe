import ./grid

const second = ticks_per_second

fn box(values: (Int, Int), rates: (Int, Int)) -> Polygon {
  Polygon {
    ahead: Side.new(Corner { value: values.1, rate: rates.0 }),
    behind: Side.new(Corner { value: values.0, rate: rates.1 }.mirrored()),
  }
}

fn points(polygon: Polygon?) -> List<(Int, Int)>? {
  (try polygon).corners().map(corner => (corner.value, corner.rate))
}

test "the corners run counterclockwise, and none is repeated" {
  expect points(box((1, 2), (3, 4))) == [(1, 3), (2, 3), (2, 4), (1, 4)]
  expect points(box((1, 1), (3, 4))) == [(1, 3), (1, 4)]
  expect points(box((1, 1), (3, 3))) == [(1, 3)]
}

test "at a steady rate, a box leans over" {
  expect points(box((0, 10), (1, 3)).stretch(2 * second, 0)) == [(2, 1), (12, 1), (16, 3), (6, 3)]
}

test "from rest, 2 units/s² can reach 1 unit and 2 units/s in a second" {
  unit = grid.steps_per_unit
  expect points(box((0, 0), (0, 0)).stretch(second, 2))
    == [(-unit, -2 * unit), (unit, 0), (unit, 2 * unit), (-unit, 0)]
}

test "clipping the values narrows the rates too" {
  leaning = box((0, 0), (0, 10)).stretch(3 * second, 0) else panic("it's in range")
  expect points(leaning.clip_values(10, 20)) == [(10, 3), (20, 6), (20, 7), (10, 4)]
  expect leaning.clip_values(31, 40) is none and leaning.clip_values(-5, -1) is none
}

test "the corner that had the highest value depends on how long ago" {
  // Its corners are (2, 1), (12, 1), (16, 3) and (6, 3).
  leaning = box((0, 10), (1, 3)).stretch(2 * second, 0) else panic("it's in range")
  expect leaning.highest_before(each(0, 2 * second - 1)) == Corner { value: 16, rate: 3 }
  expect leaning.highest_before(each(2 * second + 1, 1 << 61)) == Corner { value: 12, rate: 1 }
  expect leaning.mirrored_lowest_before(second).mirrored() == Corner { value: 2, rate: 1 }
  expect leaning.mirrored_lowest_before(3 * second).mirrored() == Corner { value: 6, rate: 3 }
}

test "a polygon that has wholly left the extent is empty" {
  expect box((0, 0), (extent, extent)).stretch(second, 0) is not none
  expect box((1, 1), (extent, extent)).stretch(second, 0) is none
}

test "stretching never leaves the extent" {
  ticks = each(1, second, 2 * second, 2 * second + 1, 1000 * second, 1 << 61)
  stretched = Polygon.everything().stretch(ticks, each(0, 1, largest)) else panic("0 stays put")
  expect stretched.corners().all(corner => max(corner.value.abs(), corner.rate.abs()) <= extent)
}

test "a hull bridges the gap between two polygons" {
  (low, high) = (box((0, 2), (0, 2)), box((10, 12), (5, 7)))
  expect points(low.hull(high)) == [(0, 0), (2, 0), (12, 5), (12, 7), (10, 7), (0, 2)]
  expect low.hull(low) == low and low.hull(box((1, 1), (1, 2))) == low
}

test "a hull is still a lens if the faster polygon is behind the slower" {
  expect points(box((0, 2), (5, 7)).hull(box((10, 12), (0, 2)))) == points(box((0, 12), (0, 7)))
}

// The states that had at most this value, some seconds ago.
fn had_at_most(value: Int, seconds: Int) -> Slant {
  Slant { through: Corner { value, rate: 0 }, ticks: seconds * second }
}

test "a slanted line can cut off a corner, either extreme, all or nothing" {
  square = box((0, 10), (0, 10))
  expect points(square.clip_along(had_at_most(6, 1)))
    == [(0, 0), (6, 0), (10, 4), (10, 10), (0, 10)]
  expect points(square.clip_along(had_at_most(-6, 1))) == [(0, 6), (4, 10), (0, 10)]
  expect points(square.clip_along(had_at_most(-10, 1))) == [(0, 10)]
  expect square.clip_along(had_at_most(-11, 1)) is none
  expect square.clip_along(had_at_most(10, 1)) == square
}

test "where a slanted line crosses an edge is rounded outward" {
  expect points(box((0, 10), (0, 10)).clip_along(had_at_most(-4, 3)))
    == [(0, 1), (10, 4), (10, 10), (0, 10)]
  expect points(box((0, 0), (0, 10)).clip_along(had_at_most(-4, 3))) == [(0, 1), (0, 10)]
}

type Small = Int where -6 <= it <= 6

fn Polygon.has_point(self, point: Corner) -> Bool {
  corners = @corners()
  @mirrored_lowest().mirrored().value <= point.value <= @highest().value
    and @mirrored_lowest().mirrored().rate <= point.rate <= @highest().rate
    and every i, corner in corners {
      not grid.turns_left(corners[(i + 1) % corners.size], corner, point)
    }
}

test "clipping along a line keeps each point that's not beyond it, and adds at most a step" (
  first: (Small, Small),
  rest: List<(Small, Small)>,
  through: (Small, Small),
  quarters: Small,
) {
  shape = Polygon.around(([first] + rest).map(((value, rate)) => Corner { value, rate }))
  ticks = quarters.abs() * second / 4
  slant = Slant { through: Corner { value: through.0, rate: through.1 }, ticks }
  clipped = shape.clip_along(slant)
  for value in -6..=6 {
    for rate in -6..=6 {
      point = Corner { value, rate }
      is_kept = clipped is some(part) and part.has_point(point)
      if shape.has_point(point) and slant.excess(point) <= 0 { expect is_kept }
      if is_kept { expect slant.excess(point) <= second + ticks }
    }
  }
}
