// How a tracker takes a reading, for `new` and `add`.

part of feasible

const max_strides = 16

// A tracker has room for this many corners, even if it may only list fewer. With less, the polygon
// keeps losing the slant that ties the rate to the value, and so forgets the earlier readings.
const least_room = 8

// Each of an allowance's choices has room for this many. One that calls a reading bad has a long,
// curved polygon, and near the full acceleration the next reading only keeps its tip, so a margin
// that's thin beside the whole can be most of what's left.
const least_choice_room = 32

fn Tracker.polygon_with(self, reading: Reading, ticks: Ticks) -> Polygon fails Contradiction {
  proved require reading.time.micros() == @time.micros() + ticks
  claim every truth: Motion {
    if @follows(truth) and reading.is_honest(truth, @bounds) {
      succeeds and result.holds(truth.at(reading.time.micros()))
    }
  }

  claim if reading.is_beyond(@drives(@corners(), reading.time.micros()), @bounds) { fails }
  claim if succeeds and ticks == 0 { result.corner_count() <= @polygon.corner_count() + 4 }
  claim if succeeds {
    result.has_rates_of(@polygon, @bounds.max_acceleration * ticks + max_strides)
  }

  expected = @value_after(ticks)
  contradiction = Contradiction { reading, expected }
  sighting = @sighting_after(reading, ticks, expected) else fail contradiction
  strides = strides_for(ticks, @bounds)
  stretched = @polygon.stretch(ticks, @bounds.max_acceleration, strides) else fail contradiction
  sighting.clip(stretched) else fail contradiction
}

// The tracker after a reading that its choices may call good or bad. A reading that none of them
// lets be good is refused, so that it doesn't use up the allowance.
fn Tracker.split_at(self, reading: Reading, ticks: Ticks, choices: Choices) -> Tracker
    fails Contradiction {
  proved require reading.time.micros() == @time.micros() + ticks and identical(@choices, choices)
  claim every truth: Motion {
    every verdicts: List<Verdict> {
      if @follows_under(truth, verdicts) and reading.is_honest(truth, @bounds) {
        succeeds and result.follows_under(truth, verdicts + [:good])
      }
    }
  }

  claim every truth: Motion {
    every verdicts: List<Verdict> {
      if succeeds
          and @follows_under(truth, verdicts)
          and @bounds.allows_bad_after(verdicts)
          and truth.covers(reading.time.micros()) {
        result.follows_under(truth, verdicts + [:bad])
      }
    }
  }

  claim if reading.is_beyond(@drives(@corners(), reading.time.micros()), @bounds) { fails }
  claim if succeeds {
    result.polygon.has_rates_of(@polygon, @bounds.max_acceleration * ticks + max_strides)
  }

  claim if succeeds {
    result.polygon.values_are_within(
      @value_after(ticks).low * steps_per_unit,
      @value_after(ticks).high * steps_per_unit,
    )
  }

  expected = @value_after(ticks)
  contradiction = Contradiction { reading, expected }
  if_good = @sighting_after(reading, ticks, expected) else fail contradiction
  stretched = choices.stretch(ticks, @bounds.max_acceleration, strides_for(ticks, @bounds))
  @with_split(stretched, if_good, @forecast_after(ticks), reading.time) else fail contradiction
}

// The tracker after a reading from before its time. An allowance counts it as the next reading.
fn Tracker.with_late(self, reading: Reading) -> Tracker fails Contradiction | OutOfOrder {
  require reading.time < @time

  spec is_timely = not reading.is_too_far_before(@time, @bounds)
  claim (fails OutOfOrder) == not is_timely
  claim every truth: Motion {
    every verdicts: List<Verdict> {
      if @follows_under(truth, verdicts) and reading.is_honest(truth, @bounds) and is_timely {
        succeeds and result.follows_under(truth, verdicts + [:good])
      }
    }
  }

  claim every truth: Motion {
    every verdicts: List<Verdict> {
      if succeeds and @follows_under(truth, verdicts) and @bounds.allows_bad_after(verdicts) {
        result.follows_under(truth, verdicts + [:bad])
      }
    }
  }

  claim every state: State {
    every verdicts: List<Verdict> {
      if succeeds and @max_corners == Int.max_value() and result.trusts_in(verdicts, state) {
        reading.nearly_fits(state, @time, @bounds)
      }
    }
  }

  claim if reading.is_beyond(@drives(@corners(), reading.time.micros()), @bounds) { fails }
  claim if succeeds {
    result.bounds == @bounds
      and result.max_corners == @max_corners
      and result.time == @time
      and result.polygon.is_in_box_of(@polygon)
  }

  delay = @time.micros() - reading.time.micros()
  if delay > (@bounds.max_delay else 0s).micros() {
    fail OutOfOrder { time: reading.time, latest: @time }
  }

  expected = @value_before(delay)
  contradiction = Contradiction { reading, expected }
  if_good = reading.as_sighting(expected, delay, @bounds) else fail contradiction
  prove every truth: Motion {
    if @follows(truth) and reading.is_honest(truth, @bounds) {
      if_good.has(truth.at(@time.micros()))
    }
  } by {
    is_sighted(if_good, truth, @time.micros())
  }

  prove every state: State {
    if if_good.nearly_has(state) { reading.nearly_fits(state, @time, @bounds) }
  } by {
    fits_its_reading(if_good, reading, state, @time, @bounds)
  }

  // Even with an allowance, this is what reports a reading that contradicts the polygon itself.
  var narrowed = if_good.clip(@polygon) else fail contradiction
  proof corners_reach(if_good, @polygon, @corners())
  if @choices is some(choices) {
    return @with_split(choices, if_good, @forecast_after(0), @time) else fail contradiction
  }

  narrowed.simplify(max(@max_corners, least_room))
  Tracker { ..self, polygon: narrowed, choices: none }
}

// Splits the choices at some time, draws the polygon around them, and simplifies them all. Returns
// none if no choice lets the reading be good.
fn Tracker.with_split(
  self,
  choices: Choices,
  if_good: Sighting,
  if_bad: Sighting,
  time: Duration,
) -> Tracker? {
  proved require choices.allowance == @bounds.allowance
  claim if result is some(next) {
    next.bounds == @bounds and next.max_corners == @max_corners and next.time == time
  }

  claim every state: State {
    every verdicts: List<Verdict> {
      if choices.holds(verdicts, state) and if_good.has(state) {
        result is some(next) and next.holds_under(verdicts + [:good], state)
      }
    }
  }

  claim every state: State {
    every verdicts: List<Verdict> {
      if result is some(next)
          and choices.holds(verdicts, state)
          and if_bad.has(state)
          and @bounds.allows_bad_after(verdicts) {
        next.holds_under(verdicts + [:bad], state)
      }
    }
  }

  claim every state: State {
    every verdicts: List<Verdict> {
      if result is some(next)
          and if_good.delay > 0
          and @max_corners == Int.max_value()
          and next.trusts_in(verdicts, state) {
        if_good.nearly_has(state)
      }
    }
  }

  claim if result is some(next) and if_bad.has_all_of(if_good) {
    if_bad.has_values_of(next.polygon)
  }

  claim every margin: Int {
    if result is some(next) and choices.has_rates_of(@polygon, margin) {
      next.polygon.has_rates_of(@polygon, margin)
    }
  }

  claim if result is some(next) and choices.is_in_box_of(@polygon) {
    next.polygon.is_in_box_of(@polygon)
  }

  var split = try choices.split(if_good, if_bad)
  var around = try split.hull()
  split.simplify(max(@max_corners, least_choice_room))
  around.simplify(max(@max_corners, least_room))
  prove every state: State {
    every verdicts: List<Verdict> {
      if split.good_ones_fit(if_good) and split.holds(verdicts + [:good], state) {
        if_good.nearly_has(state)
      }
    }
  } by {
    good_choice_fits(split, if_good, verdicts, state)
  }

  Tracker { ..self, time, polygon: around, choices: split }
}

// All that's known of the value after this long, if a reading is bad. A stretched polygon
// overshoots this a little, so clipping to it keeps the answers inside what was forecast. After a
// late reading no time has passed, so it clips nothing.
fn Tracker.forecast_after(self, ticks: Ticks) -> Sighting {
  values = @value_after(ticks)
  Sighting { low: values.low, high: values.high, delay: 0, acceleration: @bounds.max_acceleration }
}

// What a reading that's in order says, or none if the polygon can't get to any of its values.
fn Tracker.sighting_after(self, reading: Reading, ticks: Ticks, expected: Interval) -> Sighting? {
  spec tick = @time.micros() + ticks
  claim every truth: Motion {
    if @follows(truth)
        and reading.time.micros() == tick
        and reading.is_honest(truth, @bounds)
        and expected.has_value(truth.at(tick)) {
      result is some(sighting) and sighting.has(truth.at(tick))
    }
  }

  claim if reading.is_beyond(@drives(@corners(), tick), @bounds) { result is none }

  sighting = try reading.as_sighting(expected, 0, @bounds)

  // `expected` is rounded outward, and so is the stretched polygon, so either may let in a reading
  // that's just out of reach.
  if @falls_short(:value, sighting.low, ticks)
      or @falls_short(:negated_value, -sighting.high, ticks) {
    return none
  }

  sighting
}

// The expected values that are within the largest error of a reading, if there are any.
fn Reading.as_sighting(self, expected: Interval, delay: Ticks, bounds: Bounds) -> Sighting? {
  low = max(i128(@value) - bounds.max_error, expected.low)
  high = min(i128(@value) + bounds.max_error, expected.high)
  if low > high { return none }
  Sighting { low: Int(low), high: Int(high), delay, acceleration: bounds.max_acceleration }
}

// A stride of time t overstates the value by up to acceleration * t² / 4. This takes enough of them
// to keep that to 1% of the sensor's error, as far as it's worth the time. Any number would be
// safe.
fn strides_for(ticks: Ticks, bounds: Bounds) -> Strides {
  claim result <= max_strides

  seconds = F64(ticks) / F64(grid.ticks_per_second)
  slack = F64(bounds.max_acceleration) * seconds * seconds / 4.0
  wanted_slack = F64(max(bounds.max_error, 1)) / 100.0
  (slack / wanted_slack).sqrt().ceil().to_int_clamped(1, max_strides)
}
