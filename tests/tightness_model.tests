// Compares the tracker with a plain model that holds only states which really are possible: it
// never simplifies, and it tries actual motions. The exact answer lies between the two, so if
// they're close, the tracker is tight.

import feasible { Bounds, CornerLimit, Interval, Reading, Tracker, largest }
import random
import ./helpers/float_polygons { Point, moved, read_as }
import ./helpers/trackers { percent_wider, width }

// Checks that the interval holds all of the amounts, and returns its width and theirs.
fn widths(interval: Interval, amounts: [F64]) -> (F64, F64) {
  sorted = amounts.sorted_by(amount => amount)
  (low, high) = (sorted[0], sorted[sorted.size - 1])

  // The 0.001 covers the rounding in the model's floats.
  expect F64(interval.low) <= low + 0.001 and high - 0.001 <= F64(interval.high)
  (F64(width(interval)), high - low)
}

const even = Bounds { max_error: 100_000, max_acceleration: 100_000 }

// How many percent wider than the model's the tracker's intervals are over a run, taking whichever
// is worse of the value's and the rate's. After each gap, a burst of readings comes almost at once.
fn excess(
  gap: Duration,
  readings: Int,
  model_steps: Int,
  bounds: Bounds = even,
  max_corners: CornerLimit = 32,
  burst: Int = 1,
) -> F64 {
  (error, hardest) = (F64(bounds.max_error), F64(bounds.max_acceleration))
  var rng = random.new(7), time = 0s, value = 0.0, rate = 0.0, push = 0.0
  var tracker = Tracker.new(bounds, Reading { time: 0s, value: 0 }, max_corners)
  var shape: List<Point> = [(-error, -1e9), (error, -1e9), (error, 1e9), (-error, 1e9)]
  var values = List<(F64, F64)>(), rates = List<(F64, F64)>()
  for count in 1..=readings {
    wait = if count % burst == 0 { gap } else { gap / 10_000 }
    seconds = wait.float_seconds()
    time += wait

    // The polygon's shape matters most when the object is near its limit.
    if rng.chance(min(seconds, 0.3)) {
      push = if rng.chance(0.5) { 0.9 * hardest } else { -0.9 * hardest }
    }

    value += rate * seconds + push * seconds * seconds / 2.0
    rate += push * seconds
    reading = (value + (2.0 * rng.float() - 1.0) * (error - 1.0)).round()

    tracker.add(Reading { time, value: reading.to_int() else panic("it's small") })
    for _ in 0..model_steps { shape = moved(shape, seconds / F64(model_steps), hardest) }
    shape = read_as(shape, reading, error)

    // The first intervals are the widest, and would drown out the rest.
    if count > readings / 4 {
      values.push(widths(tracker.value(), shape.map(point => point.0)))
      rates.push(widths(tracker.rate(), shape.map(point => point.1)))
    }
  }

  max(total_excess(values), total_excess(rates))
}

fn total_excess(pairs: [(F64, F64)]) -> F64 {
  var ours = 0.0, models = 0.0
  for (our_width, model_width) in pairs {
    (ours, models) = (ours + our_width, models + model_width)
  }

  percent_wider(ours, models)
}

test "intervals are within 0.2% of the tightest, from 1000 readings a second to one in 100 s" {
  set_time_limit(120s)
  (gap, readings, model_steps) =
    each((1ms, 4000, 1), (100ms, 200, 4), (1s, 100, 32), (10s, 100, 64), (100s, 50, 256))
  expect excess(gap, readings, model_steps) < 0.2
}

test "that also holds for other bounds, from a steady rate to a violent one" {
  set_time_limit(120s)
  (max_error, max_acceleration, gap, readings, model_steps) = each(
    (100_000, 0, 1s, 100, 1),
    (100_000_000, 1, 1000s, 200, 4),
    (1_000_000, 100, 100s, 100, 32),
    (1000, 100_000, 1s, 100, 64),
    (2, 100_000, 1s, 100, 64),
    (1000, 10_000_000, 1ms, 200, 4),
    (10_000, 1_000_000_000, 100ms, 50, 256),
    (100_000_000, largest, 100us, 1000, 2),
  )

  expect excess(gap, readings, model_steps, Bounds { max_error, max_acceleration }) < 0.2
}

test "readings that come in bursts cost about 1%" {
  set_time_limit(120s)
  expect excess(each(150ms, 500ms), 2000, 8, burst: 50) < 1.5
}

test "fewer corners cost this many percent, and more save some" {
  set_time_limit(120s)
  (max_corners, most) = each((4, 4.0), (6, 4.0), (8, 4.0), (16, 0.15), (32, 0.015), (64, 0.008))
  expect excess(10ms, 1000, 2, even, max_corners) < most
}

// The fastest motion that fits starts at rest at one edge of the error and accelerates to the
// other, which takes it to 2 * sqrt(acceleration * error). Here the polygon is simplified at every
// reading.
test "a long run of identical readings bounds the rate nearly as well as theory allows" {
  set_time_limit(120s)
  (gap, readings) = each((10ms, 1000), (500us, 10_000))
  var tracker = Tracker.new(even, Reading { time: 0s, value: 0 })
  for count in 1..=readings { tracker.add(Reading { time: count * gap, value: 0 }) }
  expect 200_000 <= tracker.rate().high <= 200_400
  expect tracker.rate().low == -tracker.rate().high
}

// How far the polygon's highest rate is above that theory, in millionths, on average once it has
// settled. At any one reading a smaller polygon may happen to be closer.
fn distance_from_theory(max_corners: CornerLimit) -> Int {
  var tracker = Tracker.new(even, Reading { time: 0s, value: 0 }, max_corners), total = 0
  for count in 1..=3000 {
    tracker.add(Reading { time: count * 2ms, value: 0 })
    highest = tracker.corners().map(corner => corner.rate).max() else panic("there's a corner")
    if count > 2000 { total += highest - 200_000 * 1_000_000 }
  }

  total / 1000
}

test "each doubling of the corners at least halves the average distance from theory" {
  set_time_limit(120s)
  distances = [8, 16, 32, 64, 128, 256].map(limit => distance_from_theory(limit))
  expect every i in 1..distances.size { 0 <= 2 * distances[i] <= distances[i - 1] }

  // A smaller limit only shortens the list of corners.
  expect [4, 5, 6, 7].all(limit => distance_from_theory(limit) == distances[0])
}

// How wide the rate is from two readings alone. Their errors allow an average rate, and the final
// one is within acceleration * time / 2 of that.
fn rate_width_from_two(bounds: Bounds, apart: Duration) -> F64 {
  seconds = apart.float_seconds()
  4.0 * F64(bounds.max_error) / seconds + F64(bounds.max_acceleration) * seconds
}

type SmallLimit = Int where 4 <= it <= 12

test "at any corner limit, all the readings are at least half as good as the best two" (
  max_corners: SmallLimit,
  seed: Int,
) {
  var rng = random.new(seed)
  error = 10.pow(4 + rng.below(4))
  bounds = Bounds { max_error: error, max_acceleration: 10.pow(rng.below(10)) - 1 }
  (gap, noise) = (10.pow(rng.below(5)) * 100us, error * rng.below(5) / 4)
  var tracker = Tracker.new(bounds, Reading { time: 0s, value: 0 }, max_corners)
  var best = F64.infinity()
  for count in 1..=300 {
    tracker.add(Reading { time: count * gap, value: rng.below(2 * noise + 1) - noise })
    best = min(best, rate_width_from_two(bounds, count * gap))

    // Each end is also rounded outward.
    expect F64(width(tracker.rate())) <= 2.0 * best + 2.0
  }
}
