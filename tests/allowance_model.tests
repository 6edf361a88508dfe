// Compares a tracker that has an allowance with a plain model, which keeps every choice apart, and
// gives each one's good readings to a tracker that has none.

import feasible {
  Allowance, Bounds, Contradiction, CornerLimit, Interval, Reading, Tracker, largest,
}
import random { Rng }
import ./helpers/trackers { percent_wider, width }

// It has no tracker until it has called a reading good.
data Choice { is_bad: List<Bool>, tracker: Tracker? }

data Model { allowance: Allowance, plain: Bounds, choices: List<Choice> }

fn keeps_to(allowance: Allowance, is_bad: [Bool]) -> Bool {
  every start in 0..is_bad.size {
    is_bad[start..].first_items(allowance.in_any).count(bad => bad) <= allowance.max_bad
  }
}

fn Model.new(bounds: Bounds, first: Reading) -> Model {
  var model = Model {
    allowance: bounds.allowance else panic("it's what is being tested"),
    plain: Bounds { ..bounds, allowance: none },
    choices: [Choice { is_bad: [], tracker: none }],
  }

  model.choices = model.trusting(first) + model.doubting()
  model
}

// The choices that let a reading be good, once they've taken it.
fn Model.trusting(self, reading: Reading) -> List<Choice> {
  @choices.filter_map(choice => {
    var tracker = choice.tracker else Tracker.new(@plain, reading)
    tracker.add(reading) catch _ { return none }
    Choice { is_bad: choice.is_bad + [false], tracker }
  })
}

// The choices that have room to call the next reading bad, once they have.
fn Model.doubting(self) -> List<Choice> {
  @choices
    .map(choice => Choice { ..choice, is_bad: choice.is_bad + [true] })
    .filter(choice => keeps_to(@allowance, choice.is_bad))
}

fn Model.best(self, ask: fn(Tracker) -> Interval) -> Interval {
  var best = Interval { low: largest, high: -largest }
  for choice in @choices {
    tracker = choice.tracker else return Interval { low: -largest, high: largest }
    own = ask(tracker)
    best = Interval { low: min(best.low, own.low), high: max(best.high, own.high) }
  }

  best
}

// Gives both a reading, which the tracker has to accept if some choice lets it be good.
fn accepts(edit tracker: Tracker, edit model: Model, reading: Reading) -> Bool {
  trusting = model.trusting(reading)
  tracker.add(reading) catch Contradiction(_) {
    expect trusting.is_empty()
    return false
  }

  model.choices = trusting + model.doubting()
  true
}

type Near = Int where -15 <= it <= 15

// With no time between the readings there's no rounding, so the two have to agree exactly.
test "a dozen readings at one time give just what their choices do" (
  allowance: Allowance,
  values: [Near; 12],
) {
  set_time_limit(120s)
  bounds = Bounds { max_error: 5, max_acceleration: 2, allowance }
  first = Reading { time: 0s, value: values[0] }
  var tracker = Tracker.new(bounds, first), model = Model.new(bounds, first)
  for value in values[1..] {
    reading = Reading { time: 0s, value }
    fits = not model.trusting(reading).is_empty()
    expect accepts(edit tracker, edit model, reading) == fits
    expect tracker.value() == model.best(own => own.value())
  }
}

type Spacing = even | uneven | bursts

fn Spacing.gap(self, edit rng: Rng) -> Duration {
  match self {
    :even => 1s
    :uneven => rng.below(2000) * 1ms
    :bursts => [0s, 10ms, 1s, 3s][rng.below(4)]
  }
}

const max_error = 10_000

// How many percent wider than the best each answer is.
data Excess { value: F64, rate: F64, forecast: F64 }

fn excess_over(ours: Interval, best: Interval) -> F64 {
  percent_wider(F64(width(ours)), F64(max(width(best), 1)))
}

// Runs both, and measures them after each accepted reading, once the best rate has limits. With a
// longest delay, every other reading is that late, once each choice has had two good ones.
fn excesses(bounds: Bounds, spacing: Spacing, readings: Int, seed: Int) -> List<Excess> {
  var rng = random.new(seed), time = 0s, value = 0.0, rate = 1000.0, push = 0.0
  first = Reading { time, value: 0 }
  var tracker = Tracker.new(bounds, first), model = Model.new(bounds, first)
  var is_bad: List<Bool> = [false], found = List<Excess>()
  worst_glitch = [0, 2, 10, 1000][seed % 4] * max_error
  for count in 1..readings {
    is_late =
      bounds.max_delay is not none and count >= model.allowance.max_bad + 2 and count % 2 == 1
    gap = if is_late { 0s } else { spacing.gap(edit rng) }
    seconds = gap.float_seconds()
    if not is_late and rng.chance(0.4) {
      push = (2.0 * rng.float() - 1.0) * F64(bounds.max_acceleration)
    }

    time += gap
    value += rate * seconds + push * seconds * seconds / 2.0
    rate += push * seconds

    glitches = rng.chance(0.3) and keeps_to(model.allowance, is_bad + [true])
    reach = max_error - 1 + (if glitches { worst_glitch } else { 0 })
    noise = rng.below(2 * reach + 1) - reach
    delay = if is_late { bounds.max_delay else 0s } else { 0s }
    seen = value - (rate - push * delay.float_seconds() / 2.0) * delay.float_seconds()
    reading = Reading {
      time: time - delay,
      value: (seen.round().to_int() else panic("it's small")) + noise,
    }

    if not accepts(edit tracker, edit model, reading) { continue }
    is_bad.push(glitches)

    best_rate = model.best(own => own.rate_at(time))
    if width(best_rate) >= largest { continue }
    later = time + 3s
    found.push(Excess {
      value: excess_over(tracker.value(), model.best(own => own.value_at(time))),
      rate: excess_over(tracker.rate(), best_rate),
      forecast: excess_over(tracker.value_at(later), model.best(own => own.value_at(later))),
    })
  }

  found
}

fn mean(excesses: [Excess], part: fn(Excess) -> F64) -> F64 {
  var total = 0.0
  for excess in excesses { total += part(excess) }
  total / F64(excesses.size)
}

fn check_tightness(allowance: Allowance, readings: Int) {
  bounds = Bounds { max_error, max_acceleration: each(0, 10_000, 10_000_000), allowance }
  spacing = each(Spacing.all)
  var all = List<Excess>()
  for seed in 0..8 { all += excesses(bounds, spacing, readings, seed) }
  expect mean(all, excess => excess.value).abs() < 0.5
  expect mean(all, excess => excess.rate).abs() < 0.5
  expect mean(all, excess => excess.forecast).abs() < 5.0
}

test "over a dozen readings, intervals are within 0.5% of the best, and forecasts within 5%" {
  set_time_limit(120s)
  (max_bad, in_any) = each((1, 3), (1, 10), (2, 5), (3, 7), (3, 16))
  check_tightness(Allowance { max_bad, in_any }, 12)
}

test "that still holds once choices have been merged" {
  set_time_limit(120s)
  (in_any, readings) = each((3, 17), (10, 32))
  check_tightness(Allowance { max_bad: 1, in_any }, readings)
}

test "with readings that are up to 10 ms late, intervals are within 2% of the best" {
  set_time_limit(120s)
  (max_bad, in_any) = each((1, 3), (1, 10), (2, 5), (3, 7))
  bounds = Bounds {
    max_error,
    max_acceleration: each(0, 10_000, 10_000_000),
    allowance: Allowance { max_bad, in_any },
    max_delay: each(1ms, 10ms),
  }

  var all = List<Excess>()
  for seed in 0..8 { all += excesses(bounds, :even, 12, seed) }
  expect mean(all, excess => excess.value).abs() < 2.0
  expect mean(all, excess => excess.rate).abs() < 2.0
}

// How many percent wider than the best the value or the rate is, whichever is worse, over a dozen
// good readings of an object that falls flat out. Some share a time.
fn excess_in_a_fall(allowance: Allowance, max_corners: CornerLimit, seed: Int) -> F64 {
  var rng = random.new(seed), tenths = 0
  bounds = Bounds { max_error: 5 + rng.below(50), max_acceleration: 9800, allowance }
  first = Reading { time: 0s, value: 0 }
  var tracker = Tracker.new(bounds, first, max_corners), model = Model.new(bounds, first)
  var values = (0, 0), rates = (0, 0)
  for _ in 1..12 {
    tenths += [0, 0, 5, 10][rng.below(4)]
    time = tenths * 100ms
    noise = rng.below(7) - 3
    expect accepts(edit tracker, edit model, Reading { time, value: 49 * tenths * tenths + noise })
    expect tracker.corners().size <= max_corners

    (best_value, best_rate) =
      (model.best(own => own.value_at(time)), model.best(own => own.rate_at(time)))
    if width(best_rate) >= largest { continue }
    values = (values.0 + width(tracker.value()), values.1 + width(best_value))
    rates = (rates.0 + width(tracker.rate()), rates.1 + width(best_rate))
  }

  max(percent_wider(F64(values.0), F64(values.1)), percent_wider(F64(rates.0), F64(rates.1)))
}

test "at any limit on corners, each run at the full acceleration is within 5% of the best" {
  set_time_limit(120s)
  (max_bad, in_any) = each((1, 3), (1, 10), (2, 5))
  max_corners = each(4, 7, 8, 12, 16, 24, 32, 64)
  expect excess_in_a_fall(Allowance { max_bad, in_any }, max_corners, each(0..12)) < 5.0
}
