// README.md's advice on when a new tracker is ready.

import feasible { Allowance, Bounds, Interval, Reading, Tracker, largest }
import ./helpers/trackers { tracker_of }

fn is_ready(tracker: Tracker) -> Bool {
  (value, rate) = (tracker.value(), tracker.rate())
  value.high - value.low <= 100 and rate.high - rate.low <= 10_000
}

const bounds = Bounds {
  max_error: 5,
  max_acceleration: 9810,
  allowance: Allowance { max_bad: 1, in_any: 10 },
  max_delay: 10ms,
}

const whole_range = Interval { low: -largest, high: largest }

test "three readings aren't enough if two share a time" {
  var tracker = tracker_of(bounds, [(0s, 0), (0s, 0), (1s, 4905)])
  expect tracker.value() == whole_range and tracker.rate() == whole_range and not is_ready(tracker)

  tracker.add(Reading { time: 1s, value: 4905 })
  (value, rate) = (tracker.value(), tracker.rate())
  expect 4898 <= value.low <= 4900 and 4910 <= value.high <= 4912
  expect -12 <= rate.low <= -10 and 9820 <= rate.high <= 9822
  expect is_ready(tracker)
}

test "no count of readings is enough if they all share a time" {
  tracker = tracker_of(bounds, List.filled(50, (0s, 0)))
  expect not is_ready(tracker) and tracker.earliest(:value_at_least(1000)) == 0s
}

test "three are enough if their times differ, late or not" {
  times: List<Duration> = each([0ms, 5ms, 10ms], [10ms, 0ms, 5ms], [5ms, 10ms, 0ms])
  readings = times.map(time => (time, 0))
  expect not is_ready(tracker_of(bounds, readings[..2])) and is_ready(tracker_of(bounds, readings))
}

test "answers that are well inside the whole range may still say nothing" {
  // Only the range of the value limits the rate, if the first reading is bad.
  tracker = tracker_of(bounds, [(0s, 0), (10s, 0), (10s, 0)])
  expect tracker.value() == Interval { low: -5, high: 5 }
  expect largest / 20 < tracker.rate().high < largest / 5 and not is_ready(tracker)
}
