// The terms that the package's claims are written in, for a motion as geometry/motion.stet
// describes it. None of this is compiled.

part of feasible

// Whether a motion obeys the tracker's limit on acceleration, and is inside its polygon.
pub spec fn Tracker.follows(self, truth: Motion) -> Bool {
  @polygon.follows(truth, @time.micros(), @bounds.max_acceleration)
}

// Whether it's also inside the polygon of the choice that gives the accepted readings these
// verdicts, if there's an allowance.
pub spec fn Tracker.follows_under(self, truth: Motion, verdicts: [Verdict]) -> Bool {
  @follows(truth)
    and if @choices is some(choices) { choices.holds(verdicts, truth.at(@time.micros())) }
}

// Whether a state is inside the polygon, or with an allowance, inside that of a choice that gives
// the readings these verdicts and calls one more good.
pub spec fn Tracker.trusts_in(self, verdicts: [Verdict], state: State) -> Bool {
  if @choices is some(choices) {
    choices.holds(verdicts + [:good], state)
  } else {
    @polygon.holds(state)
  }
}

// Whether there's an allowance, and it lets the reading after these verdicts be bad.
pub spec fn Bounds.allows_bad_after(self, verdicts: [Verdict]) -> Bool {
  @allowance is some(stated) and stated.is_kept_by_latest(verdicts + [:bad])
}

// Whether two trackers are the same, apart from any longest gap or delay.
pub spec fn Tracker.is_like(self, other: Tracker) -> Bool {
  @bounds.max_error == other.bounds.max_error
    and @bounds.max_acceleration == other.bounds.max_acceleration
    and @bounds.allowance == other.bounds.allowance
    and @max_corners == other.max_corners
    and @time == other.time
    and identical(@polygon, other.polygon)
    and identical(@choices, other.choices)
}

// Whether it has another tracker's time and bounds, and no value or rate beyond the other's.
pub spec fn Tracker.is_in_box_of(self, other: Tracker) -> Bool {
  @time == other.time and @bounds == other.bounds and @polygon.is_in_box_of(other.polygon)
}

// Whether a reading is within the largest error of the true value at its time.
pub spec fn Reading.is_honest(self, truth: Motion, bounds: Bounds) -> Bool {
  truth.covers(@time.micros())
    and is_between(
      truth.at(@time.micros()).value,
      truth.at(@time.micros()).scale,
      @value - bounds.max_error,
      @value + bounds.max_error,
    )
}

// Whether a state at a later time can have come from within the largest error of a reading, if its
// value and its rate are moved by up to 3 of the grid's steps. That's README.md's figure, written
// out so that the code can't change it. geometry/sighting.stet shows how it adds up.
pub spec fn Reading.nearly_fits(self, state: State, time: Duration, bounds: Bounds) -> Bool {
  delay = time.micros() - @time.micros()
  unit = steps_per_unit * parts_per_step
  coasted = state.value * parts_per_step - 2 * state.rate * delay
  swerve = bounds.max_acceleration * delay * delay
  rounding = 3 * (parts_per_step + 2 * delay)
  motion.is_near(
    coasted,
    @value * unit * state.scale,
    (bounds.max_error * unit + swerve + rounding) * state.scale,
  )
}

// Whether there's a longest gap, and a reading is more than that after a time.
pub spec fn Reading.is_too_far_after(self, time: Duration, bounds: Bounds) -> Bool {
  bounds.max_gap is some(max_gap) and @time.micros() > time.micros() + max_gap.micros()
}

// Whether a reading is before a time by more than the longest delay, or at all if there's none.
pub spec fn Reading.is_too_far_before(self, time: Duration, bounds: Bounds) -> Bool {
  @time.micros() < time.micros() - (bounds.max_delay else 0s).micros()
}

// Whether every value in an interval is too far from a reading to have given it.
pub spec fn Reading.misses(self, values: Interval, bounds: Bounds) -> Bool {
  @value + bounds.max_error < values.low or @value - bounds.max_error > values.high
}

// Whether the states' values are all too low to have given a reading, or all too high.
pub spec fn Reading.is_beyond(self, states: [State], bounds: Bounds) -> Bool {
  (every state in states {
    state.value < (@value - bounds.max_error) * steps_per_unit * state.scale
  })
    or every state in states {
      state.value > (@value + bounds.max_error) * steps_per_unit * state.scale
    }
}

pub spec fn Interval.has_value(self, state: State) -> Bool {
  is_between(state.value, state.scale, @low, @high)
}

pub spec fn Interval.has_rate(self, state: State) -> Bool {
  is_between(state.rate, state.scale, @low, @high)
}

// Where some corners get to by a tick, if they leave the latest reading flat out, either way. For
// an earlier tick, it's where they came from.
pub spec fn Tracker.drives(self, corners: [Corner], tick: Int) -> [State] {
  flat_out(corners, @bounds.max_acceleration, tick - @time.micros())
}

// Whether the ends are exactly the states' lowest and highest values, rounded outward.
pub spec fn Interval.spans_values(self, states: [State]) -> Bool {
  is_rounded_top(@high, :value, states) and is_rounded_top(-@low, :negated_value, states)
}

pub spec fn Interval.spans_rates(self, states: [State]) -> Bool {
  is_rounded_top(@high, :rate, states) and is_rounded_top(-@low, :negated_rate, states)
}

spec fn is_rounded_top(end: Int, quantity: Quantity, states: [State]) -> Bool {
  (every state in states { rounded_up(quantity.of(state)) <= end })
    and any state in states { rounded_up(quantity.of(state)) == end }
}

// The next whole unit, or the end of the range.
spec fn rounded_up(amount: Fraction) -> Int {
  max(-largest, min(amount.steps.ceil_div(steps_per_unit * amount.scale), largest))
}

pub spec fn Limit.is_reached_in(self, state: State) -> Bool {
  match self {
    :value_at_least(value) => state.value >= value * steps_per_unit * state.scale
    :value_at_most(value) => state.value <= value * steps_per_unit * state.scale
    :rate_at_least(rate) => state.rate >= rate * steps_per_unit * state.scale
    :rate_at_most(rate) => state.rate <= rate * steps_per_unit * state.scale
  }
}

pub spec fn Limit.is_passed_in(self, state: State) -> Bool {
  match self {
    :value_at_least(value) => state.value > value * steps_per_unit * state.scale
    :value_at_most(value) => state.value < value * steps_per_unit * state.scale
    :rate_at_least(rate) => state.rate > rate * steps_per_unit * state.scale
    :rate_at_most(rate) => state.rate < rate * steps_per_unit * state.scale
  }
}

pub spec fn Limit.is_reached_by(self, states: [State]) -> Bool {
  any state in states { @is_reached_in(state) }
}

pub spec fn Limit.is_passed_by(self, states: [State]) -> Bool {
  any state in states { @is_passed_in(state) }
}

// Compares a State's value or rate with two limits that are in whole units.
spec fn is_between(steps: Int, scale: Int, low: Int, high: Int) -> Bool {
  low * steps_per_unit * scale <= steps <= high * steps_per_unit * scale
}
