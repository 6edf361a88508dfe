import ./grid { largest }

const second = ticks_per_second
const unit = steps_per_unit

fn polygon_of(points: [(Int, Int)]) -> Polygon {
  Polygon.around(points.map(((value, rate)) => Corner { value: value * unit, rate: rate * unit }))
}

fn box(values: (Int, Int), rates: (Int, Int)) -> Polygon {
  polygon_of([(values.0, rates.1), (values.1, rates.0)])
}

fn seen(low: Int, high: Int, delay: Int, acceleration: Int = 0) -> Sighting {
  Sighting { low, high, delay, acceleration }
}

test "with no delay, it just clips the values" {
  expect seen(20, 30, 0, 9).clip(box((0, 100), (2, 4))) == box((20, 30), (2, 4))
}

test "the values move on by each rate, and by the acceleration" {
  shape = box((0, 100), (2, 4))
  expect seen(20, 30, 2 * second).clip(shape) == polygon_of([(24, 2), (34, 2), (38, 4), (28, 4)])
  expect seen(20, 30, 2 * second, 3).clip(shape) == polygon_of([(18, 2), (40, 2), (44, 4), (22, 4)])
}

test "it bounds a rate that was unknown" {
  shape = box((115, 125), (-largest, largest))
  expect seen(95, 105, second, 2).clip(shape)
    == polygon_of([(115, 9), (125, 19), (125, 31), (115, 21)])
}

test "it goes by the rates that are left once it has been clipped" {
  // The value is 1000 times the rate, so a second ago it was 999 times. The highest rate before the
  // clipping would allow up to 999 + 100.
  leaning = try box((0, 0), (0, 100)).stretch(1000 * second, 0)
  clipped = try seen(0, 999, second).clip(leaning)
  expect clipped.highest() == Corner { value: 1000 * unit, rate: unit }
}

test "its limits are rounded outward" {
  clipped = try seen(0, 0, 3 * second).clip(box((10, 10), (0, 9)))
  expect clipped.corners().map(corner => corner.rate) == [3_333_333, 3_333_334]
}

test "a band that misses the polygon is noticed, even if it crosses the polygon's box" {
  // A second ago it was from 0 to 10, whatever its rate is.
  leaning = try box((0, 10), (0, 100)).stretch(second, 0)
  expect seen(11, 20, second).clip(leaning) is none and seen(-9, -1, second).clip(leaning) is none
  expect seen(10, 20, second).clip(leaning) is not none
  expect seen(-9, 0, second).clip(leaning) is not none
}

test "the longest delay doesn't overflow" {
  clipped = try seen(0, 0, 1 << 61, each(0, 1, largest)).clip(Polygon.everything())
  expect clipped.highest().value == extent
}
