// Worked examples of an allowance. Most answers here are the best ones, rounded outward. Those for
// a falling object can be wider, since they show what the polygon's thin margin costs.

import feasible {
  Allowance, Bounds, Contradiction, Interval, OutOfOrder, Reading, TooFarAhead, Tracker, largest,
}
import ./helpers/trackers { between, corners_at, spaced, tracker_of, width }

const cart = Bounds {
  max_error: 20,
  max_acceleration: 500,
  allowance: Allowance { max_bad: 1, in_any: 10 },
}

fn steady(max_bad: Int, in_any: Int) -> Bounds {
  Bounds { max_error: 5, max_acceleration: 0, allowance: Allowance { max_bad, in_any } }
}

// An end may be up to 2 units wider than the best, and never narrower.
fn is_about(interval: Interval, low: Int, high: Int) -> Bool {
  low - 2 <= interval.low <= low and high <= interval.high <= high + 2
}

test "a glitch that fits doesn't hide the truth, or get the next reading refused" {
  var tracker = tracker_of(cart, spaced(500ms, [0, 500, 1000, 1500, 1850]))
  expect is_about(tracker.value(), 1815, 2185)
  tracker.add(Reading { time: 2.5s, value: 2500 })
  expect is_about(tracker.value(), 2047, 2520)
  tracker.add(Reading { time: 3s, value: 3000 })
  expect is_about(tracker.value(), 2980, 3020)
}

test "with no allowance, the reading after that glitch is a contradiction" {
  var tracker =
    tracker_of(Bounds { ..cart, allowance: none }, spaced(500ms, [0, 500, 1000, 1500, 1850]))
  expect tracker.value() == between(1830, 1870)
  expect tracker.add(Reading { time: 2.5s, value: 2500 }) fails Contradiction { .. }
}

test "once the allowance has certainly been used up, readings are trusted until it comes back" {
  var tracker = tracker_of(cart, spaced(50ms, [0, 3050, 100, 150]))
  expect is_about(tracker.value(), 130, 170) and is_about(tracker.rate(), 695, 1305)

  // The bad one was reading 1, so reading 11 is the next that may be bad.
  for at in 4..=11 {
    tracker.add(Reading { time: at * 50ms, value: at * 50 })
    expect (tracker.value() == between(at * 50 - 20, at * 50 + 20)) == (at < 11)
  }
}

test "the first reading may be bad, and one that contradicts the polygon changes nothing" {
  expect tracker_of(steady(1, 5), spaced(1s, [100])).value() == between(-largest, largest)

  var tracker = tracker_of(steady(1, 5), spaced(1s, [100, 110, 120]))
  expect is_about(tracker.value(), 105, 135) and is_about(tracker.rate(), 0, 20)
  expect tracker.earliest(:value_at_least(155)) is some(time) and 3s - 1ms <= time <= 3s

  before = copy tracker
  reading = Reading { time: 3s, value: each(900, Int.min_value(), Int.max_value()) }
  expect tracker.add(reading) fails Contradiction { reading, expected: before.value_at(3s) }
  expect tracker == before

  tracker.add(Reading { time: 3s, value: 130 })
  expect is_about(tracker.value(), 120, 140) and is_about(tracker.rate(), 5, 15)
}

test "a first reading that's out of range is still a contradiction" {
  expect tracker_of(steady(1, 5), spaced(1s, [largest + 5])) succeeds
  expect tracker_of(steady(1, 5), spaced(1s, [-largest - 6])) fails Contradiction { .. }
}

test "a reading is accepted if some choice lets it be good" {
  var tracker = tracker_of(steady(1, 3), spaced(0s, [100, 104]))
  expect is_about(tracker.value(), 95, 109)
  expect tracker.add(Reading { time: 0s, value: 200 }) fails Contradiction { .. }
  tracker.add(Reading { time: 0s, value: 112 })
  expect is_about(tracker.value(), 99, 109)
}

test "two readings may both be bad only if they're a whole window apart" {
  values = [100, 100, 108, 92, 100, 108]
  expect is_about(tracker_of(steady(1, 3), spaced(0s, values)).value(), 95, 105)
  expect is_about(tracker_of(steady(1, 4), spaced(0s, values)).value(), 103, 105)
}

test "a refused reading neither uses up the allowance nor moves the count on" {
  var tracker = tracker_of(Bounds { ..steady(1, 4), max_gap: 1s }, spaced(0s, [100, 100, 108, 92]))
  before = copy tracker
  expect tracker.add(Reading { time: 0s, value: 900 }) fails Contradiction { .. }
  expect tracker.add(Reading { time: -1s, value: 100 }) fails OutOfOrder { .. }
  expect tracker.add(Reading { time: 2s, value: 100 }) fails TooFarAhead { .. }
  expect tracker == before

  for value in [100, 108] { tracker.add(Reading { time: 0s, value }) }
  expect is_about(tracker.value(), 103, 105)
}

test "two bad readings may come in a row" {
  values = [100, 110, 120, 130, 155, 175, 160, 170]
  expect is_about(tracker_of(steady(2, 8), spaced(1s, values[..4])).value(), 105, 155)
  expect is_about(tracker_of(steady(2, 8), spaced(1s, values[..6])).value(), 138, 179)

  tracker = tracker_of(steady(2, 8), spaced(1s, values))
  expect is_about(tracker.value(), 165, 175) and is_about(tracker.rate(), 8, 12)
}

test "three bad readings may come first, until the good ones outnumber them" {
  var tracker = tracker_of(steady(3, 7), spaced(0s, [500, 600, 700]))
  expect tracker.value() == between(-largest, largest)
  for expected in [between(95, 705), between(95, 105), between(95, 105)] {
    tracker.add(Reading { time: 0s, value: 100 })
    expect tracker.value() == expected
  }

  expect tracker.add(Reading { time: 0s, value: 500 }) fails Contradiction { .. }
  tracker.add(Reading { time: 0s, value: 104 })
  expect tracker.value() == between(99, 105)
}

test "with the fewest corners, the polygon is a box around every choice" {
  var tracker = Tracker.new(steady(1, 5), Reading { time: 0s, value: 100 }, 4)
  tracker.add(Reading { time: 1s, value: 110 })
  tracker.add(Reading { time: 2s, value: 120 })
  expect tracker.corners() == corners_at([(105, 0), (135, 0), (135, 20), (105, 20)])
}

test "an accepted reading moves the time on and starts the gap afresh, even if it's bad" {
  var tracker = tracker_of(Bounds { ..cart, max_gap: 50ms }, spaced(50ms, [0, 3050]))
  expect tracker.add(Reading { time: 49ms, value: 49 }) fails OutOfOrder { latest: 50ms, .. }
  tracker.add(Reading { time: 100ms, value: 100 })
}

fn falling(in_any: Int) -> Bounds {
  Bounds { max_error: 5, max_acceleration: 9810, allowance: Allowance { max_bad: 1, in_any } }
}

// Two sensors read a falling object exactly, at each second from 0 to 5.
fn paired_reading(at: Int) -> Reading {
  seconds = at / 2
  Reading { time: seconds * 1s, value: 4905 * seconds * seconds }
}

test "with few corners, a falling object's rate is still within 5% of the best" {
  max_corners = each(4, 8, 16, 32)
  var tracker = Tracker.new(falling(10), paired_reading(0), max_corners), widths = List<Int>()
  for at in 1..12 {
    tracker.add(paired_reading(at))
    expect tracker.corners().size <= max_corners
    widths.push(width(tracker.rate()))
  }

  // The best averages 11,575.
  expect widths.last_items(9).sum() <= 9 * 12_150
  expect tracker.rate().low <= 49_050 <= tracker.rate().high and widths[10] <= 900
}

// It falls from rest, and is read every half second. Only the 19,612 is bad.
fn after_a_near_miss(max_corners: Int, max_acceleration: Int = 9810) -> Tracker {
  values = [0, 1223, 4904, 11_035, 19_612, 30_660, 44_148, 60_084]
  bounds = Bounds { ..falling(5), max_acceleration }
  var tracker = Tracker.new(bounds, Reading { time: 0s, value: 0 }, max_corners)
  for at in 1..values.size {
    tracker.add(Reading { time: at * 500ms, value: values[at] })
    expect 4 * tracker.value().low <= 4905 * at * at <= 4 * tracker.value().high
    expect tracker.rate().low <= 4905 * at <= tracker.rate().high
  }

  tracker
}

test "a choice that only fails by the thin margin may be kept, and more corners rule it out" {
  expect is_about(after_a_near_miss(each(64, 256)).value(), 60_079, 60_089)
  value = after_a_near_miss(32).value()
  expect 57_400 <= value.low and value.high <= 60_091
}

test "stating a higher acceleration only makes that choice a real one" {
  expect after_a_near_miss(256, 9910).value().low < 57_400
}
