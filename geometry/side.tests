import ./grid

fn side_of(points: [(Int, Int)]) -> Side {
  corners = points.map(((value, rate)) => Corner { value, rate })
  var side = Side.new(corners[0])
  for corner in corners[1..] { side.include(corner) }
  side
}

fn Side.points(self) -> List<(Int, Int)> { @corners.map(corner => (corner.value, corner.rate)) }

// Small numbers make ties and straight lines common, and let a test try every point.
type Small = Int where -12 <= it <= 12
data Sample { first: (Small, Small), rest: List<(Small, Small)> }

fn Sample.points(self) -> List<(Int, Int)> {
  ([@first] + @rest).map(((value, rate)) => (Int(value), Int(rate))).sorted_by(point => point.0)
}

fn Sample.side(self) -> Side { side_of(@points()) }

fn Side.has_point(self, value: Int, rate: Int) -> Bool {
  value <= @last().value and rate >= @first().rate and every i in 1..@corners.size {
    not turns_left(@corners[i], @corners[i - 1], Corner { value, rate })
  }
}

fn Side.is_convex(self) -> Bool {
  every i in 1..@corners.size {
    @corners[i - 1].value < @corners[i].value
      and @corners[i - 1].rate < @corners[i].rate
      and (i == 1 or turns_left(@corners[i - 2], @corners[i - 1], @corners[i]))
  }
}

test "corners in a dent or on a straight edge are dropped" {
  expect side_of([(0, 0), (1, 3), (2, 2), (4, 4), (5, 9)]).points() == [(0, 0), (4, 4), (5, 9)]
}

test "a corner with a higher value and a lower rate replaces the others" {
  expect side_of([(0, 0), (3, 1), (4, 0)]).points() == [(4, 0)]
  expect side_of([(0, 0), (0, 5), (0, -1)]).points() == [(0, -1)]
}

test "a side is the convex hull of the corners that it was given" (sample: Sample) {
  side = sample.side()
  expect side.is_convex()
  expect sample.points().all(((value, rate)) => side.has_point(value, rate))
  expect side.points().all(point => sample.points().has(point))
}

test "the hull of two sides has all of their corners, and no new ones" (a: Sample, b: Sample) {
  hull = a.side().hull(b.side())
  points = a.side().points() + b.side().points()
  expect hull.is_convex() and hull == b.side().hull(a.side())
  expect points.all(((value, rate)) => hull.has_point(value, rate))
  expect hull.points().all(point => points.has(point))
}

fn Side.clipped(self, low: Int, high: Int) -> List<(Int, Int)>? {
  (try @clip_values(low, high)).points()
}

test "clipping rounds each crossing to a lower rate" {
  side = side_of([(-10, -7), (0, -4), (10, 5)])
  expect side.clipped(-5, 5) == [(-5, -6), (0, -4), (5, 0)]
}

test "clipping at or beyond the ends" {
  side = side_of([(0, 0), (10, 5)])
  expect side.clipped(-20, 20) == side.points()
  expect side.clipped(10, 20) == [(10, 5)]
  expect side.clipped(-9, -3) == [(-3, 0)]
  expect side.clipped(11, 20) is none
}

test "clipping the rates rounds each crossing to a higher value" {
  clipped = side_of([(0, 0), (10, 3)]).clip_rates(1, 2) else panic("there are states left")
  expect clipped.points() == [(4, 1), (7, 2)]
}

test "clipping keeps each state in the range, and adds under a step" (
  sample: Sample,
  a: Small,
  b: Small,
) {
  (side, low, high) = (sample.side(), min(a, b), max(a, b))
  by_value = side.clip_values(low, high)
  by_rate = side.clip_rates(low, high)
  for value in -13..=13 {
    for rate in -13..=13 {
      if low <= value <= high {
        is_kept = by_value is some(clipped) and clipped.has_point(value, rate)
        expect if is_kept {
          side.has_point(value, rate + 1)
        } else {
          not side.has_point(value, rate)
        }
      }

      if low <= rate <= high {
        is_kept = by_rate is some(clipped) and clipped.has_point(value, rate)
        expect if is_kept {
          side.has_point(value - 1, rate)
        } else {
          not side.has_point(value, rate)
        }
      }
    }
  }

  if by_value is some(clipped) { expect clipped.is_convex() and clipped.last().value <= high }
  if by_rate is some(clipped) { expect clipped.is_convex() and clipped.first().rate >= low }
}

test "drifting rounds each value up, and adds a corner for the highest rate" {
  drifted = side_of([(0, -3), (10, 1)]).drift(500_000, 7)
  expect drifted.points() == [(-1, -3), (11, 1), (14, 7)]
}

fn Side.simplified(self, max_corners: Int) -> Side {
  var simpler = copy self
  simpler.simplify(max_corners)
  simpler
}

test "simplifying removes the edge that adds the least area, and rounds outward" {
  side = side_of([(0, 0), (100, 50), (103, 53), (153, 153)])
  expect side.simplified(4) == side
  expect side.simplified(3).points() == [(0, 0), (102, 51), (153, 153)]
  expect side.simplified(1).points() == [(153, 0)]

  // These neighbors meet at (102.7, 51.3).
  expect side_of([(0, 0), (100, 50), (104, 54), (154, 154)]).simplified(3).points()
    == [(0, 0), (103, 51), (154, 154)]
}

test "simplifying works on the largest corners" {
  far = 4 * grid.extent
  side = side_of([(-far, -far), (far / 2, -far / 2 - 7), (far / 2 + 9, -far / 2), (far, far)])
  simpler = side.simplified(each(1..4))
  expect simpler.is_convex()
    and side.points().all(((value, rate)) => simpler.has_point(value, rate))
}

test "simplifying excludes nothing, and leaves the limits alone" (sample: Sample) {
  side = sample.side()
  for max_corners in 1..=side.corners.size {
    simpler = side.simplified(max_corners)
    expect simpler.is_convex() and simpler.corners.size <= max_corners
    expect side.points().all(((value, rate)) => simpler.has_point(value, rate))
    expect simpler.first().rate == side.first().rate and simpler.last().value == side.last().value
  }
}
