// Compares a tracker that gets late readings with a plain model of the rule for them: under each
// choice that calls one good, only the states that can have come from within its error are left.

import feasible { Allowance, Bounds, Contradiction, Reading, Tracker, steps_per_unit }
import random
import ./helpers/float_polygons { Point, moved, read_as }
import ./helpers/trackers { has_room, percent_wider, width }

const max_error = 10_000

// The model starts with the values and rates that are this far from 0, or less.
const far = 1e10
const model_steps = 8

data Choice { is_bad: List<Bool>, shape: List<Point> }

data Model { bounds: Bounds, time: Duration, choices: List<Choice> }

fn Model.new(bounds: Bounds) -> Model {
  shape: List<Point> = [(-far, -far), (far, -far), (far, far), (-far, far)]
  Model { bounds, time: 0s, choices: [Choice { is_bad: [], shape }] }
}

// How far from a reading a state can have been, `delay` seconds ago, if it had kept its rate.
fn reach_of(bounds: Bounds, delay: F64) -> F64 {
  F64(bounds.max_error) + F64(bounds.max_acceleration) * delay * delay / 2.0
}

fn Model.add(edit self, reading: Reading) {
  hardest = F64(@bounds.max_acceleration)
  gap = max(reading.time - @time, 0s).float_seconds()
  delay = max(@time - reading.time, 0s).float_seconds()
  var next = List<Choice>()
  for choice in @choices {
    var shape = copy choice.shape
    if gap > 0.0 {
      for _ in 0..model_steps { shape = moved(shape, gap / F64(model_steps), hardest) }
    }

    if_good = read_as(shape, F64(reading.value), reach_of(@bounds, delay), delay)
    if not if_good.is_empty() {
      next.push(Choice { is_bad: choice.is_bad + [false], shape: if_good })
    }

    if has_room(@bounds.allowance, choice.is_bad) {
      next.push(Choice { is_bad: choice.is_bad + [true], shape })
    }
  }

  (@time, @choices) = (max(@time, reading.time), next)
}

// How wide the span of all of the choices is.
fn Model.width(self, part: fn(Point) -> F64) -> F64 {
  var low = F64.infinity(), high = -F64.infinity()
  for choice in @choices {
    for point in choice.shape {
      (low, high) = (min(low, part(point)), max(high, part(point)))
    }
  }

  high - low
}

// Whether every corner can have come from within a reading's error, give or take 1%.
fn leaves_only_what_fits(tracker: Tracker, reading: Reading) -> Bool {
  delay = (tracker.time - reading.time).float_seconds()
  tracker.corners().all(corner => {
    coasted = (F64(corner.value) - F64(corner.rate) * delay) / F64(steps_per_unit)
    (coasted - F64(reading.value)).abs() <= 1.01 * reach_of(tracker.bounds, delay)
  })
}

// How many percent wider than the model's the value and the rate are after each accepted reading,
// once the model knows the rate. Any reading but the first may be late, by any part of the delay.
fn excesses(bounds: Bounds, gap: Duration, late_share: F64, seed: Int) -> List<F64> {
  var rng = random.new(seed), is_bad: List<Bool> = [false], found = List<F64>()
  first = Reading { time: 0s, value: 0 }
  var tracker = Tracker.new(bounds, first), model = Model.new(bounds)
  model.add(first)
  push = (1.8 * rng.float() - 0.9) * F64(bounds.max_acceleration)
  for _ in 1..12 {
    delay = (bounds.max_delay else 0s) * (1 + rng.below(4)) / 4
    time = if rng.chance(late_share) { tracker.time - delay } else { tracker.time + gap }
    value = (5000.0 + push * time.float_seconds() / 2.0) * time.float_seconds()
    glitches = has_room(bounds.allowance, is_bad) and rng.chance(0.2)
    reach = (if glitches { 4 } else { 1 }) * max_error - 1
    noise = rng.below(2 * reach + 1) - reach
    reading = Reading { time, value: (value.round().to_int() else panic("it's small")) + noise }
    tracker.add(reading) catch Contradiction(_) {
      expect glitches
      continue
    }

    if bounds.allowance is none { expect leaves_only_what_fits(tracker, reading) }
    is_bad.push(glitches)
    model.add(reading)
    (values, rates) = (model.width(point => point.0), model.width(point => point.1))
    if rates < far / 2.0 {
      found.push(percent_wider(F64(width(tracker.value())), values))
      found.push(percent_wider(F64(width(tracker.rate())), rates))
    }
  }

  found
}

test "however many readings are late, the intervals are within 0.5% of what the rule leaves" {
  set_time_limit(120s)
  allowance: Allowance? = each(
    none,
    Allowance { max_bad: 1, in_any: 3 },
    Allowance { max_bad: 1, in_any: 10 },
    Allowance { max_bad: 2, in_any: 5 },
  )

  (gap, max_delay) = each((10ms, 5ms), (10ms, 100ms), (1s, 10ms), (1s, 2s))
  bounds = Bounds { max_error, max_acceleration: each(0, 10_000, 250_000), allowance, max_delay }
  var all = List<F64>()
  for seed in 0..8 {
    all += excesses(bounds, gap, [0.3, 0.6, 0.8, 1.0][seed % 4], seed)
  }

  var total = 0.0
  for excess in all { total += excess.abs() }
  expect all.size > 50 and total / F64(all.size) < 0.5
}
