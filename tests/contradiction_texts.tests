// Reads contradictions as someone would who found them in a log.

import feasible { Bounds, Contradiction, Interval, Reading, Tracker }
import random

// The first "N to M" in a text.
fn range_in(text: Str) -> Interval? {
  numbers = text.words().map(word => word.trim_chars(ascii_set("(),")))
  at = try numbers.find("to")
  Interval { low: try numbers[at - 1].to_int(), high: try numbers[at + 1].to_int() }
}

// Small bounds and gaps, so that rounding to whole units matters.
fn any_tracker(edit rng: random.Rng) -> Tracker {
  bounds = Bounds { max_error: rng.below(3), max_acceleration: rng.below(4) }
  var tracker = Tracker.new(bounds, Reading { time: 0s, value: 0 })
  tracker.add(Reading { time: (1 + rng.below(8)) * 500ms, value: rng.below(41) - 20 })
  tracker
}

test "a report that seems to allow its own reading says that its range is rounded" {
  var rng = random.new(1), seeming_fits = 0
  for _ in 0..200 {
    tracker = any_tracker(edit rng)
    time = tracker.time + rng.below(8) * 500ms
    (expected, error) = (tracker.value_at(time), tracker.bounds.max_error)
    for value in expected.low - error - 2..=expected.high + error + 2 {
      var next = copy tracker
      next.add(Reading { time, value }) catch Contradiction(problem) {
        report = "{problem}"
        expect report.contains("{value} at {time}") and range_in(report) == expected
        if expected.low - error <= value <= expected.high + error {
          expect report.contains("rounded outward")
          seeming_fits += 1
        }
      }
    }
  }

  expect seeming_fits > 100
}
