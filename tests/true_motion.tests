// Drives a simulated object as hard as its bounds allow, and compares the tracker's answers with
// where it really is. The simulation's arithmetic is exact, so nothing here has a tolerance.

import big { Integer }
import feasible {
  Allowance, Bounds, Contradiction, Corner, Interval, Limit, OutOfOrder, Reading, Tracker, largest,
}
import random { Rng }
import ./helpers/trackers { has_room }

const million = 1_000_000

// In these parts of a unit, a steady acceleration moves a whole number each microsecond.
const parts = 2 * million * million

// The time is in microseconds, the value in parts, and the rate in millionths of a unit per second.
data Truth { micros: Int, value: i128, rate: i128 }

fn Truth.after(self, micros: Int, acceleration: Int) -> Truth {
  gain = i128(acceleration) * micros
  Truth {
    micros: @micros + micros,
    value: @value + (2 * @rate + gain) * micros,
    rate: @rate + gain,
  }
}

// Leaves room for a value to overshoot between two looks at it.
fn Truth.is_in_range(self) -> Bool {
  @value.abs() <= i128(largest / 2) * parts and @rate.abs() <= largest * million
}

// Usually as far off as a reading may be.
fn Truth.reading(self, max_error: Int, edit rng: Rng) -> Reading {
  (low, high) = (-Int((-@value).floor_div(parts)), Int(@value.floor_div(parts)))
  Reading {
    time: @micros * 1us,
    value: mostly_extreme(low - max_error, high + max_error, edit rng),
  }
}

fn mostly_extreme(low: Int, high: Int, edit rng: Rng) -> Int {
  [low, high, low + rng.below(high - low + 1)][rng.below(3)]
}

// Each count of digits is as likely as any other.
fn any_size(max_digits: Int, edit rng: Rng) -> Int {
  1 + rng.below(10.pow(rng.below(max_digits + 1)))
}

// Which side of the line from a to b a point is on: positive for the left. The point's value is in
// `scale` parts of a step.
fn side_of(a: Corner, b: Corner, value: i128, rate: i128, scale: Int) -> Int {
  across = Integer.from_i128(value - i128(a.value) * scale).mul_int(b.rate - a.rate)
  Integer.from_i128((rate - a.rate) * scale).mul_int(b.value - a.value).sub(across).sign()
}

fn is_inside(truth: Truth, corners: [Corner]) -> Bool {
  every i, corner in corners {
    side_of(corner, corners[(i + 1) % corners.size], truth.value, truth.rate, parts / million) >= 0
  }
}

// Whether the corners go once around a convex outline.
fn is_convex(corners: [Corner]) -> Bool {
  corners.all(corner => corners.count(other => other == corner) == 1)
    and every i, corner in corners {
      corners.all(
        other => side_of(corner, corners[(i + 1) % corners.size], other.value, other.rate, 1) >= 0
      )
    }
}

fn is_within(amount: i128, scale: Int, interval: Interval) -> Bool {
  i128(interval.low) * scale <= amount <= i128(interval.high) * scale
}

// The tightest limits that the truth has reached.
fn Truth.limits(self) -> List<Limit> {
  [
    :value_at_least(Int(@value.floor_div(parts))),
    :value_at_most(-Int((-@value).floor_div(parts))),
    :rate_at_least(Int(@rate.floor_div(million))),
    :rate_at_most(-Int((-@rate).floor_div(million))),
  ]
}

fn check_forecasts(tracker: Tracker, truth: Truth) {
  time = truth.micros * 1us
  expect is_within(truth.value, parts, tracker.value_at(time))
  expect is_within(truth.rate, million, tracker.rate_at(time))
  expect truth.limits().all(limit => tracker.earliest(limit) is some(earliest) and earliest <= time)
}

// Where the polygon's corners get to by accelerating flat out, one way or the other.
fn driven_corners(tracker: Tracker, micros: Int) -> List<Truth> {
  (start, hardest) = (tracker.time.micros(), tracker.bounds.max_acceleration)
  tracker.corners().flat_map(corner => {
    truth = Truth {
      micros: start,
      value: i128(corner.value) * (parts / million),
      rate: corner.rate,
    }

    [truth.after(micros - start, -hardest), truth.after(micros - start, hardest)]
  })
}

fn span(amounts: [i128], scale: Int) -> Interval {
  (low, high) =
    (amounts.min() else panic("there's a corner"), amounts.max() else panic("there's a corner"))
  Interval {
    low: Int(low.floor_div(scale).clamp(-largest, largest)),
    high: Int((-(-high).floor_div(scale)).clamp(-largest, largest)),
  }
}

// The answers are the corners' own, and no wider.
fn check_against_corners(tracker: Tracker, micros: Int) {
  states = driven_corners(tracker, micros)
  expect tracker.value_at(micros * 1us) == span(states.map(state => state.value), parts)
  expect tracker.rate_at(micros * 1us) == span(states.map(state => state.rate), million)
}

// The nearest readings on each side that no corner could give, if those are in range.
fn nearest_misses(tracker: Tracker, micros: Int) -> List<Int> {
  values = driven_corners(tracker, micros).map(state => state.value)
  (outer, error) = (span(values, parts), tracker.bounds.max_error)
  below = if values.has(i128(outer.low) * parts) { outer.low - 1 } else { outer.low }
  above = if values.has(i128(outer.high) * parts) { outer.high + 1 } else { outer.high }
  if -largest < outer.low and outer.high < largest { [below - error, above + error] } else { [] }
}

// A bad reading on either side: only just bad, or as far off as can still fit the expected values.
fn Truth.glitch(self, max_error: Int, expected: Interval, edit rng: Rng) -> Reading {
  value = if rng.chance(0.5) {
    least = Int(@value.floor_div(parts)) + max_error + 1
    mostly_extreme(least, max(least, expected.high + max_error), edit rng)
  } else {
    most = -Int((-@value).floor_div(parts)) - max_error - 1
    mostly_extreme(min(most, expected.low - max_error), most, edit rng)
  }

  Reading { time: @micros * 1us, value }
}

// Whether the next reading is to be bad, which it often is if the allowance has room.
fn glitches(allowance: Allowance?, was_bad: [Bool], edit rng: Rng) -> Bool {
  has_room(allowance, was_bad) and rng.chance(0.6)
}

fn is_accepted(edit tracker: Tracker, reading: Reading) -> Bool {
  tracker.add(reading) catch Contradiction(_) { return false }
  true
}

// Gives the tracker a reading from before its time, and adds to `was_bad` if that's accepted.
fn add_late(edit tracker: Tracker, then: Truth, edit was_bad: List<Bool>, edit rng: Rng) {
  before = copy tracker
  (time, max_error) = (then.micros * 1us, tracker.bounds.max_error)
  good = then.reading(max_error, edit rng)
  if time < tracker.time - (tracker.bounds.max_delay else 0s) {
    expect tracker.add(good) fails OutOfOrder { time, latest: before.time }
    expect tracker == before
    return
  }

  // With under 8 corners, `corners()` is larger than the polygon that the tracker keeps.
  expected = span(driven_corners(tracker, then.micros).map(state => state.value), parts)
  for value in nearest_misses(tracker, then.micros) {
    reading = Reading { time, value }
    expect tracker.add(reading) fails Contradiction { reading, .. }
    if tracker.max_corners >= 8 {
      expect tracker.add(reading) fails Contradiction { expected, .. }
    }

    expect tracker == before
  }

  is_bad = glitches(tracker.bounds.allowance, was_bad, edit rng)
    and is_accepted(edit tracker, then.glitch(max_error, expected, edit rng))
  if not is_bad { tracker.add(good) }
  was_bad.push(is_bad)
  expect tracker.time == before.time
  expect is_part_of(tracker.value(), before.value()) and is_part_of(tracker.rate(), before.rate())
}

fn is_part_of(part: Interval, whole: Interval) -> Bool {
  whole.low <= part.low and part.high <= whole.high
}

// Returns how many readings it took before the object left the range, not counting late ones.
fn follow(seed: Int, readings: Int, allowance: Allowance? = none, has_delay: Bool = false) -> Int {
  var rng = random.new(seed)
  hardest = if rng.chance(0.1) { 0 } else { any_size(12, edit rng) }
  max_error = any_size(11, edit rng)
  longest_gap = any_size(9, edit rng)

  // Up to three moves come between two readings, so the longest gap is only just long enough.
  bounds = Bounds {
    max_error,
    max_acceleration: hardest,
    max_gap: 3 * longest_gap * 1us,
    allowance,
    max_delay: if has_delay { any_size(10, edit rng) * 1us } else { none },
  }

  var truth = Truth {
    micros: rng.below(1 << 50) - (1 << 49),
    value: i128(any_size(17, edit rng)) * million,
    rate: -any_size(16, edit rng),
  }

  var was_bad: List<Bool> = [glitches(allowance, [], edit rng)]
  first = if was_bad[0] {
    truth.glitch(max_error, Interval { low: -largest, high: largest }, edit rng)
  } else {
    truth.reading(max_error, edit rng)
  }

  var tracker = Tracker.new(bounds, first, 4 + rng.below(30))
  var acceleration = hardest, past: List<Truth> = [truth]
  for count in 0..readings {
    for _ in 0..rng.below(4) {
      if rng.chance(0.3) { acceleration = mostly_extreme(-hardest, hardest, edit rng) }
      micros = mostly_extreme(1, longest_gap, edit rng)
      halfway = truth.after(micros / 2, acceleration)
      past += [halfway, truth.after(micros - 1, acceleration)]
      truth = truth.after(micros, acceleration)
      if not halfway.is_in_range() or not truth.is_in_range() { return count }
      check_forecasts(tracker, truth)
    }

    check_against_corners(tracker, truth.micros)

    before = copy tracker
    time = truth.micros * 1us
    wild = tracker.value_at(time).high + bounds.max_error + 1
    for value in [wild] + nearest_misses(tracker, truth.micros) {
      expect tracker.add(Reading { time, value }) fails Contradiction { .. }
      expect tracker == before
    }

    // A glitch that's refused isn't counted, and a good reading takes its place.
    is_bad = glitches(allowance, was_bad, edit rng)
      and is_accepted(edit tracker, truth.glitch(max_error, before.value_at(time), edit rng))
    if not is_bad { tracker.add(truth.reading(bounds.max_error, edit rng)) }
    was_bad.push(is_bad)
    while has_delay and rng.chance(0.5) {
      then = rng.choice(past.last_items(any_size(2, edit rng))) else panic("it has the first")
      if then.micros < truth.micros { add_late(edit tracker, then, edit was_bad, edit rng) }
    }

    check_forecasts(tracker, truth)
    expect is_inside(truth, tracker.corners()) and is_convex(tracker.corners())
  }

  readings
}

test "the truth is inside every answer, at every scale" {
  set_time_limit(120s)
  var total = 0
  for seed in 0..200 { total += follow(seed, 50) }
  expect total > 7000
}

test "with an allowance, it's inside every answer whichever readings are bad" {
  set_time_limit(120s)
  (max_bad, in_any, runs) = each((1, 3, 40), (1, 10, 100), (2, 5, 20), (3, 7, 20), (3, 16, 20))
  var total = 0
  for seed in 0..runs { total += follow(seed, 40, Allowance { max_bad, in_any }) }
  expect total > 20 * runs
}

test "it's still inside them when readings come late, with an allowance or without" {
  set_time_limit(120s)
  (allowance, runs): (Allowance?, Int) = each(
    (none, 150),
    (Allowance { max_bad: 1, in_any: 10 }, 60),
    (Allowance { max_bad: 2, in_any: 5 }, 15),
  )

  var total = 0
  for seed in 0..runs { total += follow(seed, 30, allowance, has_delay: true) }
  expect total > 20 * runs
}

// Here the readings are anything at all, so nothing is true but the shape.
fn check_shape(bounds: Bounds, first: feasible.Amount, steps: [(Duration, Int)]) {
  var tracker = Tracker.new(bounds, Reading { time: 0s, value: first })
  for (gap, offset) in steps {
    time = tracker.time + gap.abs()
    near = tracker.value_at(time).high - offset.floor_mod(2 * bounds.max_error + 2)
    for value in [offset, near] {
      tracker.add(Reading { time, value }) catch Contradiction(_) {}
      expect is_convex(tracker.corners())
      expect tracker.value().low <= tracker.value().high
        and tracker.rate().low <= tracker.rate().high
    }
  }
}

test "no readings can crash the tracker, or put a dent in its polygon" (
  max_error: feasible.Magnitude,
  max_acceleration: feasible.Magnitude,
  first: feasible.Amount,
  steps: List<(Duration, Int)>,
) {
  check_shape(Bounds { max_error, max_acceleration }, first, steps)
}

test "nor can they with an allowance, however far it's exceeded" (
  max_error: feasible.Magnitude,
  max_acceleration: feasible.Magnitude,
  allowance: Allowance,
  first: feasible.Amount,
  steps: List<(Duration, Int)>,
) {
  set_time_limit(120s)
  check_shape(Bounds { max_error, max_acceleration, allowance }, first, steps)
}
