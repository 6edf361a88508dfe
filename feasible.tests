// Worked examples of a tracker with no allowance, whose readings come in order.

import ./tests/helpers/trackers { between, corners_at, tracker_of }

fn plain(max_error: Int, max_acceleration: Int, max_gap: Gap? = none) -> Bounds {
  Bounds { max_error, max_acceleration, max_gap }
}

test "one reading bounds the value, and says nothing about the rate" {
  tracker = tracker_of(plain(5, 2), [(0s, 100)])
  expect tracker.value() == between(95, 105)
  expect tracker.rate() == between(-largest, largest)
}

test "two readings bound the rate, and so the future" {
  // The average rate is 20 ± 10, and the last rate can be another 2 / 2 from that.
  tracker = tracker_of(plain(5, 2), [(0s, 100), (1s, 120)])
  expect tracker.value() == between(115, 125) and tracker.rate() == between(9, 31)
  expect tracker.value_at(3s) == between(115 + 18 - 4, 125 + 62 + 4)
  expect tracker.rate_at(3s) == between(5, 35)
}

test "the corners run counterclockwise from the lowest" {
  expect tracker_of(plain(5, 0), [(0s, 100), (1s, 120)]).corners()
    == corners_at([(115, 10), (125, 20), (125, 30), (115, 20)])
}

test "with no error and a steady rate, the polygon is a line and then a point" {
  var tracker = tracker_of(plain(0, 0), [(0s, 100)])
  expect tracker.corners() == corners_at([(100, -largest), (100, largest)])
  tracker.add(Reading { time: 2s, value: 120 })
  expect tracker.corners() == corners_at([(120, 10)])
  expect tracker.value_at(10s) == between(200, 200)
  expect tracker.earliest(:value_at_least(205)) == 10.5s
  expect tracker.earliest(:value_at_most(119)) is none
}

test "intervals are rounded outward to whole units" {
  tracker = tracker_of(plain(0, 0), [(0s, 0), (3s, -10)])
  expect tracker.rate() == between(-4, -3) and tracker.value_at(4s) == between(-14, -13)
}

test "readings at the same time narrow each other, down to a single value" {
  var tracker = tracker_of(plain(5, 2), [(-7s, 100), (-7s, 104)])
  expect tracker.value() == between(99, 105)
  tracker.add(Reading { time: -7s, value: 110 })
  expect tracker.value() == between(105, 105)
}

test "a contradiction is reported and set aside" {
  var tracker = tracker_of(plain(5, 2), [(0s, 100), (1s, 120)])
  before = copy tracker
  reading = Reading { time: 3s, value: each(123, 197, Int.min_value(), Int.max_value()) }
  expect tracker.add(reading) fails Contradiction { reading, expected: between(129, 191) }
  expect tracker == before

  // Its time is set aside too, so an earlier reading is still welcome.
  tracker.add(Reading { time: 2s, value: 140 })
}

test "a reading that only just fits is accepted" {
  expect tracker_of(plain(5, 2), [(0s, 100), (1s, 120), (3s, 124)]).value() == between(129, 129)
  expect tracker_of(plain(5, 2), [(0s, 100), (1s, 120), (3s, 196)]).value() == between(191, 191)
}

test "a reading that fits the rounded interval, but not the polygon, is a contradiction" {
  var tracker = tracker_of(plain(0, 0), [(0s, 0), (3s, 10)])
  expect tracker.add(Reading { time: 4s, value: each(13, 14) }) fails Contradiction { .. }
}

test "a reading that no corner can quite get to is a contradiction" {
  // The rate is within 0.5 of 0, so in t seconds the value can move by (t + t²) / 2. Here that's
  // 5_000_049_997.9, and the strides round it up by more than the missing tenth.
  var tracker = tracker_of(plain(0, 1), [(-1s, 0), (0s, 0)])
  (time, sign) = (100_000s - 21us, each(-1, 1))
  expect tracker.add(Reading { time, value: sign * 5_000_049_998 }) fails Contradiction { .. }
  tracker.add(Reading { time, value: sign * 5_000_049_997 })
}

test "a time before the latest reading is refused" {
  var tracker = tracker_of(plain(5, 2), [(0s, 100), (1s, 120)])
  before = copy tracker
  time = 1s - 1us
  expect tracker.add(Reading { time, value: 120 }) fails OutOfOrder { time, latest: 1s }
  expect tracker == before
  expect tracker.value_at(time) fails OutOfOrder { .. }
  expect tracker.rate_at(time) fails OutOfOrder { .. }
}

test "with no longest gap, a time that's far ahead is accepted, and the right ones are refused" {
  var tracker = tracker_of(plain(5, 2), [(0s, 100), (1s, 120), (2000s, 140)])
  expect tracker.add(Reading { time: 3s, value: 160 }) fails OutOfOrder { time: 3s, latest: 2000s }
}

// It rolls at about 1000 mm/s, toward a wall at 10,000 mm.
fn cart(max_gap: Gap?) -> Tracker {
  tracker_of(plain(20, 500, max_gap), [(0s, 12), (500ms, 490), (1s, 1018), (1.5s, 1485)])
}

test "with a longest gap, a wrong time doesn't hide the wall" {
  var tracker = cart(2s)
  expect tracker.add(Reading { time: 3602s, value: 2000 }) fails TooFarAhead {
    time: 3602s,
    latest: 1.5s,
    max_gap: 2s,
  }

  expect tracker.time == 1.5s and tracker.earliest(:value_at_least(10_000)) == 5.480536s
  tracker.add(Reading { time: 2.5s, value: 2507 })
}

test "with no longest gap, a wrong time hides the wall" {
  var tracker = cart(none)
  tracker.add(Reading { time: 3602s, value: 2000 })
  expect tracker.earliest(:value_at_least(10_000)) == 3602.010691s
}

test "exactly the longest gap is allowed, and forecasts look beyond it" {
  var tracker = tracker_of(plain(5, 2, max_gap: 1s), [(0s, 100)])
  expect tracker.add(Reading { time: 1s + 1us, value: 120 }) fails TooFarAhead { .. }
  tracker.add(Reading { time: 1s, value: 120 })
  expect tracker.rate() == between(9, 31) and tracker.earliest(:value_at_least(191)) == 3s
  expect tracker.value_at(3s) == between(129, 191) and tracker.rate_at(3s) == between(5, 35)
}

test "a reading is too far ahead whatever its value is, and no refusal shortens the gap" {
  var tracker = tracker_of(plain(5, 2, max_gap: 1s), [(0s, 100), (1s, 120)])
  before = copy tracker
  expect tracker.add(Reading { time: 2s, value: 900 }) fails Contradiction { .. }
  expect tracker.add(Reading { time: 2.5s, value: 900 }) fails TooFarAhead { latest: 1s, .. }
  expect tracker.add(Reading { time: 3s, value: 160 }) fails TooFarAhead { latest: 1s, .. }
  expect tracker.add(Reading { time: 500ms, value: 110 }) fails OutOfOrder { .. }
  expect tracker == before
}

test "a longest gap of 0 only allows readings at the same time" {
  var tracker = tracker_of(plain(5, 2, max_gap: 0s), [(0s, 100), (0s, 104)])
  expect tracker.value() == between(99, 105)
  expect tracker.add(Reading { time: 1us, value: 104 }) fails TooFarAhead { .. }
}

test "a gap that's too long for a Duration is longer than any longest gap" {
  end = (1 << 60) * 1us
  var tracker = tracker_of(plain(5, 0, max_gap: end), [(-end, 0)])
  expect tracker.add(Reading { time: end, value: 0 }) fails TooFarAhead { .. }
  tracker.add(Reading { time: 0s, value: 0 })
}

test "a first reading can be beyond the largest value by its error, and no further" {
  expect tracker_of(plain(5, 2), [(0s, largest + 5)]).value() == between(largest, largest)
  expect tracker_of(plain(5, 2), [(0s, -largest - 6)]) fails Contradiction { .. }
}

test "after the longest possible gap, tracking starts again" {
  end = (1 << 60) * 1us
  var tracker = tracker_of(plain(5, 2), [(-end, 100), (-end + 1s, 120)])
  expect tracker.value_at(end) == between(-largest, largest)
  tracker.add(Reading { time: end - 1s, value: -500 })
  tracker.add(Reading { time: end, value: -480 })

  // The exact rates are 9 to 31. Each stride rounds a corner outward, here by a few millionths in
  // all.
  rates = tracker.corners().map(corner => corner.rate)
  expect (rates.min(), rates.max()) == (8_999_998, 31_000_003)
}

test "refusals explain themselves" {
  contradiction = Contradiction { reading: Reading { time: 3s, value: 7 }, expected: between(1, 2) }
  expect "{contradiction}"
    == "the reading 7 at 3s is too far from every possible value (rounded outward, they span 1 to 2)"
  expect "{OutOfOrder { time: 1s, latest: 2s }}"
    == "the time 1s is before the latest reading, at 2s"
  expect "{TooFarAhead { time: 3602s, latest: 1.5s, max_gap: 2s }}"
    == "the time 3602s is more than the longest gap, 2s, after the latest reading, at 1.5s"
}

test "a report doesn't call the rounded ends possible" {
  // The value can only be from 5 to 25.
  var tracker = tracker_of(plain(0, 2), [(0s, 0), (3s, 9)])
  reading = Reading { time: 5s, value: 4 }
  contradiction = Contradiction { reading, expected: between(4, 26) }
  expect tracker.add(reading) fails Contradiction { reading, expected: between(4, 26) }
  expect "{contradiction}"
    == "the reading 4 at 5s is too far from every possible value (rounded outward, they span 4 to 26)"
  tracker.add(Reading { time: 5s, value: 5 })
}

test "the polygon never has more corners than it's allowed" {
  max_corners = each(4, 5, 6, 32, 33, 64, 200)
  bounds = Bounds { max_error: 1000, max_acceleration: 10 }
  var tracker = Tracker.new(bounds, Reading { time: 0s, value: 0 }, max_corners), most = 0
  for count in 1..500 {
    tracker.add(Reading { time: count * 100ms, value: 0 })
    most = max(most, tracker.corners().size)
  }

  // An odd limit is rounded down, and each side may share an end with the lowest or highest corner.
  expect max_corners - 3 <= most <= max_corners
}

test "the default and the ranges are those that the README gives" {
  expect tracker_of(plain(5, 2), [(0s, 100)]).max_corners == 32
  expect largest == 10.pow(12) and steps_per_unit == 10.pow(6)
  expect [-1, 0, largest, largest + 1].map(n => Magnitude.of(n) is not none)
    == [false, true, true, false]
  expect [3, 4, Int.max_value()].map(n => CornerLimit.of(n) is not none) == [false, true, true]
  expect Bounds { max_error: 5, max_acceleration: 2 }.max_gap is none
  expect [-1us, 0s, last_tick * 1us].map(gap => Gap.of(gap) is not none) == [false, true, true]
}

test "the earliest moment for each kind of limit" {
  // The value is 115 to 125, and the rate 9 to 31.
  tracker = tracker_of(plain(5, 2), [(0s, 100), (1s, 120)])
  expect tracker.earliest(:value_at_least(191)) == 3s
  expect tracker.earliest(:value_at_most(105)) == 11s
  expect tracker.earliest(:rate_at_least(36)) == 3.5s
  expect tracker.earliest(:rate_at_most(0)) == 5.5s
}

test "a limit that may already have been reached gives the latest reading's time" {
  tracker = tracker_of(plain(5, 2), [(0s, 100), (1s, 120)])
  limit: Limit =
    each(:value_at_least(125), :value_at_most(115), :rate_at_least(0), :rate_at_most(9))
  expect tracker.earliest(limit) == 1s
}

test "at a steady rate, some limits are never reached" {
  tracker = tracker_of(plain(5, 0), [(0s, 100), (1s, 120)])
  expect tracker.earliest(:value_at_most(114)) is none
  expect tracker.earliest(:rate_at_least(31)) is none
  expect tracker.earliest(:value_at_least(155)) == 2s
}

test "after one reading, a limit could be reached at once" {
  expect tracker_of(plain(5, 2), [(4s, 100)]).earliest(:value_at_least(1000)) == 4s
}

test "the earliest moment can be further off than the longest Duration" {
  start = -last_tick * 1us
  tracker = tracker_of(plain(0, 0), [(start, -largest), (start + 1s, 1 - largest)])
  expect tracker.earliest(:value_at_least(largest)) == (2 * largest * 1_000_000 - last_tick) * 1us
}

test "an object that has been accelerating flat out can't also have slowed down" {
  // Only a rate of 2000 * t fits these. The margin is what the rate can change by in one stride.
  rate = tracker_of(plain(0, 2000), [(0s, 0), (1s, 1000), (2s, 4000)]).rate()
  expect rate == between(4000 - 2000 / max_strides, 4000)
}

test "with the fewest corners, many readings still narrow the rate" {
  // At a steady rate, 10 s without leaving a band of 10 allows a rate of 1 at most.
  bounds = Bounds { max_error: 5, max_acceleration: 0 }
  var tracker = Tracker.new(bounds, Reading { time: 0s, value: 0 }, each(4, 5))
  for count in 1..=1000 { tracker.add(Reading { time: count * 10ms, value: 0 }) }
  expect -2 <= tracker.rate().low and tracker.rate().high <= 2
  expect tracker.add(Reading { time: 11s, value: 900 }) fails Contradiction { .. }
}
