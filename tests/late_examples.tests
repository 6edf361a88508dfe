// Worked examples of late readings, and of the longest delay that lets them in.

import feasible {
  Allowance, Bounds, Contradiction, Delay, OutOfOrder, Reading, TooFarAhead, Tracker, largest,
}
import ./helpers/trackers { between, corners_at, outcome, tracker_of, width }

const steady = Bounds { max_error: 5, max_acceleration: 0, max_delay: 10ms }

// Its value is 95 to 105.
fn at_100s(bounds: Bounds = steady) -> Tracker { tracker_of(bounds, [(0s, 80), (100s, 100)]) }

test "a late reading narrows the value, and leaves the time where it is" {
  var tracker = at_100s()
  expect tracker.value() == between(95, 105)
  tracker.add(Reading { time: 99.995s, value: 104 })
  expect tracker.value() == between(99, 105) and tracker.time == 100s
  expect tracker.value_at(99.995s) fails OutOfOrder { time: 99.995s, latest: 100s }
  expect tracker.rate_at(99.995s) fails OutOfOrder { time: 99.995s, latest: 100s }
}

test "exactly the longest delay is allowed, and it's measured from the tracker's time" {
  var tracker = at_100s()
  time = 99.989999s
  expect tracker.add(Reading { time, value: each(104, 900) }) fails OutOfOrder {
    time,
    latest: 100s,
  }

  expect tracker == at_100s()
  tracker.add(Reading { time: 99.99s, value: 104 })
  expect tracker.add(Reading { time: 99.985s, value: 104 }) fails OutOfOrder { latest: 100s, .. }
}

test "a late contradiction is reported as it was passed, and changes nothing" {
  var tracker = at_100s()
  reading = Reading { time: 99.995s, value: each(900, Int.min_value(), Int.max_value()) }
  expect tracker.add(reading) fails Contradiction { reading, expected: between(94, 105) }
  expect tracker.value() == between(95, 105) and tracker.corners() == at_100s().corners()
  expect tracker == at_100s()
}

test "with no longest delay, or one of 0, no reading may be late" {
  max_delay: Delay? = each(none, 0s)
  var tracker = at_100s(Bounds { ..steady, max_delay })
  expect tracker.add(Reading { time: 99.999999s, value: 104 }) fails OutOfOrder { .. }
  tracker.add(Reading { time: 100s, value: 104 })
}

test "the longest gap is still measured from the tracker's time" {
  var tracker = at_100s(Bounds { ..steady, max_gap: 100s })
  tracker.add(Reading { time: 99.995s, value: 104 })
  expect tracker.add(Reading { time: 200.000001s, value: 120 }) fails TooFarAhead {
    latest: 100s,
    ..,
  }

  tracker.add(Reading { time: 200s, value: 120 })
}

test "the longest delay may be longer than the longest gap" {
  var tracker = tracker_of(Bounds { ..steady, max_delay: 5s, max_gap: 1s }, [(10s, 200), (5s, 100)])
  expect tracker.rate() == between(18, 22)
  expect tracker.add(Reading { time: 11.000001s, value: 220 }) fails TooFarAhead { .. }
  tracker.add(Reading { time: 11s, value: 220 })
  expect tracker.add(Reading { time: 5.999999s, value: 120 }) fails OutOfOrder { .. }
  tracker.add(Reading { time: 6s, value: 120 })
  expect tracker.value() == between(215, 225) and tracker.time == 11s
}

test "with an allowance, late readings give forecasts too, even if all is negative" {
  bounds = Bounds { ..steady, max_delay: 2s, allowance: Allowance { max_bad: 1, in_any: 3 } }
  tracker = tracker_of(bounds, [(-1s, -100), (-3s, -60), (-2s, -80)])
  expect tracker.value_at(-1s) == between(-115, -85) and tracker.rate() == between(-30, -10)
  expect tracker.earliest(:value_at_most(-200)) == 1.833333s
  expect tracker.earliest(:rate_at_least(0)) is none
}

test "with an allowance, a late reading can vouch for the one before it" {
  bounds = Bounds { ..steady, allowance: Allowance { max_bad: 1, in_any: 5 } }
  var tracker = tracker_of(bounds, [(0s, 60), (100s, 80), (200s, 110)])
  expect tracker.value() == between(85, 115)
  tracker.add(Reading { time: 199.995s, value: 112 })
  expect tracker.value() == between(105, 115) and tracker.time == 200s
}

test "there's no longest delay by default, and a negative one is ruled out" {
  expect Bounds { max_error: 5, max_acceleration: 2 }.max_delay is none
  expect [-1us, 0s, 10ms].map(delay => Delay.of(delay) is not none) == [false, true, true]
}

test "a reading from before the first is late too, and bounds the rate" {
  bounds = Bounds { max_error: 5, max_acceleration: 2, max_delay: 1s }
  var tracker = tracker_of(bounds, [(1s, 120)])
  expect tracker.add(Reading { time: -1us, value: 100 }) fails OutOfOrder { .. }
  tracker.add(Reading { time: 0s, value: 100 })
  expect tracker.value() == between(115, 125) and tracker.rate() == between(9, 31)
  expect tracker.time == 1s
}

test "at a steady rate, two readings leave the same corners in either order" {
  bounds = Bounds { ..steady, max_delay: 1s }
  readings: List<(Duration, Int)> = each([(0s, 100), (1s, 120)], [(1s, 120), (0s, 100)])
  expect tracker_of(bounds, readings).corners()
    == corners_at([(115, 10), (125, 20), (125, 30), (115, 20)])
}

test "a late reading that only just fits leaves one corner" {
  var tracker = tracker_of(Bounds { ..steady, max_delay: 1s }, [(0s, 100), (1s, 120)])
  expect outcome(edit tracker, Reading { time: 500ms, value: 121 })
    == "the reading 121 at 500ms is too far from every possible value (rounded outward, they span 105 to 115)"
  tracker.add(Reading { time: 500ms, value: 120 })
  expect tracker.corners() == corners_at([(125, 20)])
}

test "a late reading is judged by what the value was at its own time" {
  // It's moving at about 10,000 a second, so 10 ms ago it was about 100 lower.
  var tracker = tracker_of(steady, [(0s, 0), (1s, 10_000)])
  reading = Reading { time: 0.99s, value: 10_000 }
  expect tracker.add(reading) fails Contradiction { reading, expected: between(9895, 9905) }
  tracker.add(Reading { time: 0.99s, value: 9904 })
  expect tracker.value() == between(9998, 10_005)
}

test "a late reading is a contradiction however little it misses by" {
  // At 99.995 s the value was at least 94.999 and at most 104.9995.
  var tracker = at_100s()
  expect tracker.add(Reading { time: 99.995s, value: each(89, 110) }) fails Contradiction { .. }
  tracker.add(Reading { time: 99.995s, value: each(90, 109) })
}

test "an allowance counts late readings in the order of arrival" {
  // 108 and 92 can't both be good. Both 108s can be bad only if they're a whole window apart, as
  // they are by arrival with a window of 3, though not by time.
  (in_any, low) = each((3, 95), (4, 102))
  bounds = Bounds { ..steady, allowance: Allowance { max_bad: 1, in_any } }
  still: List<(Duration, Int)> = [(-3000s, 100), (-2000s, 100), (-1000s, 100), (0s, 100)]
  burst = [(-1ms, 108), (-4ms, 92), (-3ms, 100), (-2ms, 108)]
  expect tracker_of(bounds, still + burst).value() == between(low, 105)
}

test "a late reading that fits no choice is refused, and isn't counted" {
  bounds = Bounds { ..steady, allowance: Allowance { max_bad: 1, in_any: 3 } }

  // Whichever reading is bad, the value is near 200 or 300, and not between them.
  var tracker = tracker_of(bounds, [(0s, 100), (100s, 150), (200s, 300)])
  before = copy tracker
  expect tracker.value() == between(185, 305)
  expect tracker.add(Reading { time: 199.995s, value: 250 }) fails Contradiction { .. }
  expect tracker == before
}

test "late readings find the rate, even if all of the others may be bad" {
  bounds = Bounds { ..steady, allowance: Allowance { max_bad: 1, in_any: 3 } }
  var tracker = tracker_of(bounds, [(0s, 100)])
  for count in 1..=10 {
    for delay in [0s, 5ms, 10ms] {
      tracker.add(Reading { time: count * 1s - delay, value: 100 })
    }
  }

  expect tracker.value() == between(94, 106) and tracker.rate() == between(-2, 2)
}

test "a delay that's too long for a Duration is longer than any longest delay" {
  end = (1 << 60) * 1us
  bounds = Bounds { max_error: 5, max_acceleration: each(0, largest), max_delay: end }
  var tracker = tracker_of(bounds, [(end, 0)])
  expect tracker.add(Reading { time: -end, value: 0 }) fails OutOfOrder { .. }
  expect tracker.add(Reading { time: 0s, value: largest + 6 }) fails Contradiction { .. }
  tracker.add(Reading { time: 0s, value: largest + 5 })
  expect tracker.value() == between(-5, 5)
}

// A cart rolls at 1000 mm/s, and is read exactly at these times, in milliseconds. This fails if a
// reading is refused, or an answer leaves out the truth.
fn cart_after(bounds: Bounds, times: [Int]) -> Tracker {
  var tracker = Tracker.new(bounds, Reading { time: times[0] * 1ms, value: times[0] })
  for millis in times[1..] {
    tracker.add(Reading { time: millis * 1ms, value: millis })
    expect tracker.value().low <= tracker.time.ms() <= tracker.value().high
    expect tracker.rate().low <= 1000 <= tracker.rate().high
  }

  tracker
}

fn cart_bounds(max_acceleration: Int, max_delay: Delay, in_any: Int) -> Bounds {
  Bounds { max_error: 20, max_acceleration, max_delay, allowance: Allowance { max_bad: 1, in_any } }
}

test "with an allowance, a new tracker settles quickly if two sensors in three are late" {
  bounds = cart_bounds(500, 10ms, 3)
  var times = List<Int>()
  for now in 10..=500 by 10 { times += [now, now - 5, now - 5] }
  expect width(cart_after(bounds, times[..9]).value()) <= 70
  expect width(cart_after(bounds, times[..30]).value()) <= 52
  expect cart_after(bounds, times[..60]).earliest(:value_at_least(10_000)) is some(time)
    and time >= 4.3s
  expect width(cart_after(bounds, times[..150]).rate()) <= 450
}

test "so does one whose late readings come in batches" {
  bounds = cart_bounds(500, 20ms, 10)
  var times = List<Int>()
  for now in 20..=310 by 10 {
    times.push(now)
    for delay in reverse 10..20 { times.push(now - delay) }
  }

  expect width(cart_after(bounds, times[..33]).value()) <= 85
  expect width(cart_after(bounds, times[..330]).value()) <= 50
}

// The value's width after a reading every 10 ms for 10 s. From 3 s on, some late ones follow each.
fn settled_width(in_any: Int, delay: Int, late_ones: Int) -> Int {
  var times = List<Int>()
  for now in 0..=10_000 by 10 {
    times.push(now)
    if now >= 3000 { times += List.filled(late_ones, now - delay) }
  }

  width(cart_after(cart_bounds(9810, 100ms, in_any), times).value())
}

test "a settled tracker stays usable if most of its readings become very late" {
  set_time_limit(120s)
  expect settled_width(3, 95, 2) <= 700
}

test "late readings only cost width if the allowance can cover all of the others" {
  set_time_limit(120s)
  (in_any, delay, late_ones, expected) = each(
    (3, 95, 0, 60),
    (3, 95, 1, 60),
    (3, 95, 2, 608),
    (3, 20, 2, 90),
    (3, 5, 2, 50),
    (3, 95, 9, 608),
    (10, 95, 0, 60),
    (10, 95, 1, 60),
    (10, 5, 2, 50),
    (10, 20, 2, 60),
    (10, 95, 2, 60),
    (10, 95, 8, 60),
    (10, 95, 9, 608),
  )

  expect settled_width(in_any, delay, late_ones) == expected
}

test "a late reading that contradicts another is reported, and changes nothing" {
  (max_acceleration, value) = each((0, 20), (0, 11), (500, 20))
  var tracker = tracker_of(Bounds { ..steady, max_acceleration }, [(10ms, 0), (5ms, 0)])
  before = copy tracker
  expect tracker.add(Reading { time: 5ms, value }) fails Contradiction { .. }
  expect tracker == before and tracker.corners() == before.corners()
  tracker.add(Reading { time: 20ms, value: 0 })
}

test "two late readings that only just agree leave the rates that fit both" {
  tracker = tracker_of(steady, [(10ms, 0), (5ms, 0), (5ms, 10)])
  expect tracker.value() == between(-5, 5)
  expect -2002 <= tracker.rate().low <= -2000 and 0 <= tracker.rate().high <= 2
}
