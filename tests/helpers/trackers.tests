// Helpers that the tests of a whole tracker share.

import feasible {
  Allowance, Amount, Bounds, Corner, Interval, Limit, Reading, Tracker, steps_per_unit,
}

// Takes each time and value in turn, and fails if one is refused.
pub fn tracker_of(bounds: Bounds, readings: [(Duration, Int)]) -> Tracker {
  all = readings.map(((time, value)) => Reading { time, value })
  var tracker = Tracker.new(bounds, all[0])
  for reading in all[1..] { tracker.add(reading) }
  tracker
}

// Readings that are evenly spaced from 0 s.
pub fn spaced(gap: Duration, values: [Int]) -> List<(Duration, Int)> {
  List.filled_by(values.size, at => (at * gap, values[at]))
}

// Adds a reading, and returns "accepted" or the refusal's text.
pub fn outcome(edit tracker: Tracker, reading: Reading) -> Text {
  tracker.add(reading) catch problem { return "{problem}" }
  "accepted"
}

// The middle of the values that are expected at a time, which is likely to be accepted.
pub fn likely_value(tracker: Tracker, time: Duration) -> Int {
  expected = tracker.value_at(max(time, tracker.time))
  (expected.low + expected.high) / 2
}

pub fn between(low: Int, high: Int) -> Interval { Interval { low, high } }

// Corners, from their values and rates in whole units.
pub fn corners_at(points: [(Int, Int)]) -> List<Corner> {
  points.map(((value, rate)) => {
    Corner { value: value * steps_per_unit, rate: rate * steps_per_unit }
  })
}

pub fn width(interval: Interval) -> Int { interval.high - interval.low }

// How many percent more than the best width ours is.
pub fn percent_wider(ours: F64, best: F64) -> F64 { 100.0 * (ours / best - 1.0) }

// One limit of each kind.
pub fn limits_at(amount: Amount) -> List<Limit> {
  [:value_at_least(amount), :value_at_most(amount), :rate_at_least(amount), :rate_at_most(amount)]
}

// Whether there's an allowance, and it lets the reading after these be bad.
pub fn has_room(allowance: Allowance?, was_bad: [Bool]) -> Bool {
  allowance is some(stated)
    and (was_bad + [true]).last_items(stated.in_any).count(bad => bad) <= stated.max_bad
}
