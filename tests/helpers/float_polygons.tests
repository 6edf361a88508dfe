// Plain polygons in floats, for the tests' models. They're never simplified.

// A value and a rate.
pub type Point = (F64, F64)

fn turn(a: Point, b: Point, c: Point) -> F64 {
  (b.0 - a.0) * (c.1 - a.1) - (b.1 - a.1) * (c.0 - a.0)
}

fn half_hull(points: [Point]) -> List<Point> {
  var hull = List<Point>()
  for point in points {
    while hull is [.., a, b] and turn(a, b, point) <= 0.0 { _ = hull.pop() }
    hull.push(point)
  }

  hull.truncate(hull.size - 1)
  hull
}

fn hull(points: [Point]) -> List<Point> {
  sorted = points.sorted_by(point => point)
  half_hull(sorted) + half_hull(sorted.reversed())
}

// Where the states get to by accelerating flat out, one way or the other, for a time.
pub fn moved(shape: [Point], time: F64, hardest: F64) -> List<Point> {
  var points = List<Point>()
  for (value, rate) in shape {
    for push in [-hardest, hardest] {
      points.push((value + rate * time + push * time * time / 2.0, rate + push * time))
    }
  }

  hull(points)
}

// The states that were within `reach` of a reading `delay` seconds ago, if they've kept their
// rates.
pub fn read_as(shape: [Point], reading: F64, reach: F64, delay: F64 = 0.0) -> List<Point> {
  not_too_high = cut(shape, ((value, rate)) => value - rate * delay - (reading + reach))
  cut(not_too_high, ((value, rate)) => (reading - reach) - (value - rate * delay))
}

// The part of a shape where a linear function is at most 0.
fn cut(shape: [Point], excess: fn(Point) -> F64) -> List<Point> {
  var kept = List<Point>()
  for i, a in shape {
    b = shape[(i + 1) % shape.size]
    if excess(a) <= 0.0 { kept.push(a) }
    if excess(a) * excess(b) < 0.0 {
      part = excess(a) / (excess(a) - excess(b))
      kept.push((a.0 + (b.0 - a.0) * part, a.1 + (b.1 - a.1) * part))
    }
  }

  kept
}
