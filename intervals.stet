// Works out what the value and the rate can be at another time, from the tracker's polygon.

part of feasible

fn Tracker.ticks_until(self, time: Duration) -> Ticks fails OutOfOrder {
  if time < @time { fail OutOfOrder { time, latest: @time } }

  // Subtracting the Durations themselves would shorten a gap that's too long for one.
  time.micros() - @time.micros()
}

fn Tracker.value_after(self, ticks: Ticks) -> Interval {
  spec tick = @time.micros() + ticks
  claim every truth: Motion {
    if @follows(truth) and truth.covers(tick) { result.has_value(truth.at(tick)) }
  }

  Interval { low: -@highest_after(:negated_value, ticks), high: @highest_after(:value, ticks) }
}

fn Tracker.rate_after(self, ticks: Ticks) -> Interval {
  spec tick = @time.micros() + ticks
  claim every truth: Motion {
    if @follows(truth) and truth.covers(tick) { result.has_rate(truth.at(tick)) }
  }

  Interval { low: -@highest_after(:negated_rate, ticks), high: @highest_after(:rate, ticks) }
}

fn Tracker.highest_after(self, quantity: Quantity, ticks: Ticks) -> Amount {
  spec tick = @time.micros() + ticks
  claim every truth: Motion {
    if @follows(truth) and truth.covers(tick) {
      quantity.of(truth.at(tick)).steps <= result * steps_per_unit * truth.at(tick).scale
    }
  } by {
    is_worst(@polygon, quantity, @bounds.max_acceleration, truth, @time.micros(), tick)
  }

  claim is_rounded_top(result, quantity, flat_out(@corners(), @bounds.max_acceleration, ticks)) by {
    is_worst_corner(@polygon, @corners(), quantity, @bounds.max_acceleration, ticks)
  }

  worst_case(@polygon, quantity, @bounds.max_acceleration).highest_after(ticks)
}

// How high and how low the value can be at a time that's `ticks` before or after the tracker's. The
// climbs say it exactly, and `rounded` says it in whole units.
type Reach { value: Climb, negated_value: Climb, ticks: Ticks, rounded: Interval }
  claim @rounded.high == @value.highest_after(@ticks)
  claim -@rounded.low == @negated_value.highest_after(@ticks)

fn Tracker.reach_at(self, time: Duration) -> Reach {
  spec tick = time.micros()
  spec wait = tick - @time.micros()
  claim every truth: Motion {
    if @follows(truth) and truth.covers(tick) { result.has(truth.at(tick)) }
  } by {
    if time < @time {
      was_worst(@polygon, @bounds.max_acceleration, truth, @time.micros(), -wait)
    } else {
      is_worst(@polygon, :value, @bounds.max_acceleration, truth, @time.micros(), tick)
      is_worst(@polygon, :negated_value, @bounds.max_acceleration, truth, @time.micros(), tick)
    }
  }

  claim if time >= @time { result.rounded == @value_after(wait) }
  claim result.is_matched_by(@drives(@corners(), tick)) by {
    if time < @time {
      was_worst_corner(@polygon, @corners(), @bounds.max_acceleration, -wait)
    } else {
      is_worst_corner(@polygon, @corners(), :value, @bounds.max_acceleration, wait)
      is_worst_corner(@polygon, @corners(), :negated_value, @bounds.max_acceleration, wait)
    }
  }

  (ticks, acceleration) = ((time.micros() - @time.micros()).abs(), @bounds.max_acceleration)
  (value, negated_value) = if time < @time {
    worst_cases_before(@polygon, acceleration, ticks)
  } else {
    (worst_case(@polygon, :value, acceleration), worst_case(@polygon, :negated_value, acceleration))
  }

  rounded = Interval { low: -negated_value.highest_after(ticks), high: value.highest_after(ticks) }
  Reach { value, negated_value, ticks, rounded }
}

// Whether the value can't be as high as `low`, or can't be as low as `high`, by however little.
fn Reach.falls_short_of(self, low: Amount, high: Amount) -> Bool {
  claim result == (@value.is_below(low, @ticks) or @negated_value.is_below(-high, @ticks))

  // Only the ends of the rounded interval are in doubt, so most readings need no exact test.
  (low >= @rounded.high and @value.is_below(low, @ticks))
    or (high <= @rounded.low and @negated_value.is_below(-high, @ticks))
}

spec fn Reach.has(self, state: State) -> Bool {
  @rounded.has_value(state)
    and @value.is_above(Quantity.value.of(state), @ticks)
    and @negated_value.is_above(Quantity.negated_value.of(state), @ticks)
}

// Whether one of some states gets as high, and one gets as low.
spec fn Reach.is_matched_by(self, states: [State]) -> Bool {
  gets_as_far(states, :value, @value.exact_height(@ticks))
    and gets_as_far(states, :negated_value, @negated_value.exact_height(@ticks))
}
