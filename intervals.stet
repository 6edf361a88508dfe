// Works out what the value and the rate can be at another time, from the tracker's polygon.

part of feasible

fn Tracker.ticks_until(self, time: Duration) -> Ticks fails OutOfOrder {
  if time < @time { fail OutOfOrder { time, latest: @time } }

  // Subtracting the Durations themselves would shorten a gap that's too long for one.
  time.micros() - @time.micros()
}

fn Tracker.value_after(self, ticks: Ticks) -> Interval {
  spec tick = @time.micros() + ticks
  claim every truth: Motion {
    if @follows(truth) and truth.covers(tick) { result.has_value(truth.at(tick)) }
  }

  Interval { low: -@highest_after(:negated_value, ticks), high: @highest_after(:value, ticks) }
}

fn Tracker.value_before(self, ticks: Ticks) -> Interval {
  spec tick = @time.micros() - ticks
  claim every truth: Motion {
    if @follows(truth) and truth.covers(tick) { result.has_value(truth.at(tick)) }
  } by {
    was_worst(@polygon, @bounds.max_acceleration, truth, @time.micros(), ticks)
  }

  (value, negated_value) = worst_cases_before(@polygon, @bounds.max_acceleration, ticks)
  Interval { low: -negated_value.highest_after(ticks), high: value.highest_after(ticks) }
}

fn Tracker.rate_after(self, ticks: Ticks) -> Interval {
  spec tick = @time.micros() + ticks
  claim every truth: Motion {
    if @follows(truth) and truth.covers(tick) { result.has_rate(truth.at(tick)) }
  }

  Interval { low: -@highest_after(:negated_rate, ticks), high: @highest_after(:rate, ticks) }
}

fn Tracker.falls_short(self, quantity: Quantity, amount: Amount, ticks: Ticks) -> Bool {
  spec tick = @time.micros() + ticks
  claim every truth: Motion {
    if result and @follows(truth) and truth.covers(tick) {
      quantity.of(truth.at(tick)).steps < amount * steps_per_unit * truth.at(tick).scale
    }
  } by {
    is_worst(@polygon, quantity, @bounds.max_acceleration, truth, @time.micros(), tick)
  }

  claim result == every state in @drives(@corners(), tick) {
    quantity.of(state).steps < amount * steps_per_unit * state.scale
  } by {
    is_worst_corner(@polygon, @corners(), quantity, @bounds.max_acceleration, ticks)
  }

  worst_case(@polygon, quantity, @bounds.max_acceleration).is_below(amount, ticks)
}

fn Tracker.highest_after(self, quantity: Quantity, ticks: Ticks) -> Amount {
  spec tick = @time.micros() + ticks
  claim every truth: Motion {
    if @follows(truth) and truth.covers(tick) {
      quantity.of(truth.at(tick)).steps <= result * steps_per_unit * truth.at(tick).scale
    }
  } by {
    is_worst(@polygon, quantity, @bounds.max_acceleration, truth, @time.micros(), tick)
  }

  claim is_rounded_top(result, quantity, flat_out(@corners(), @bounds.max_acceleration, ticks)) by {
    is_worst_corner(@polygon, @corners(), quantity, @bounds.max_acceleration, ticks)
  }

  worst_case(@polygon, quantity, @bounds.max_acceleration).highest_after(ticks)
}
