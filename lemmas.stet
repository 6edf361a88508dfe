// Lemmas for feasible.stet.

part of feasible

// The worst case reaches or passes a limit just when one of the corners does.
proof fn climbs_with_corners(tracker: Tracker, corners: [Corner], limit: Limit, tick: Int) {
  require tracker.polygon.is_spanned_by(corners), tick >= tracker.time.micros()

  spec (quantity, amount) = (limit.as_upper_limit().0, limit.as_upper_limit().1)
  spec (acceleration, ticks) = (tracker.bounds.max_acceleration, tick - tracker.time.micros())
  spec height = worst_case(tracker.polygon, quantity, acceleration).exact_height(ticks)
  spec (states, target) = (tracker.drives(corners, tick), amount * steps_per_unit * parts_per_step)
  claim limit.is_reached_by(states) == (height >= target)
  claim limit.is_passed_by(states) == (height > target)

  is_worst_corner(tracker.polygon, corners, quantity, acceleration, ticks)
}

// Any reading that doesn't put the value out of range could be a good one.
proof fn could_be_honest(reading: Reading, bounds: Bounds) {
  claim reading.misses(Interval { low: -largest, high: largest }, bounds) or any truth: Motion {
    truth.obeys(bounds.max_acceleration) and reading.is_honest(truth, bounds)
  }

  state = State {
    value: max(-largest, min(reading.value, largest)) * steps_per_unit,
    rate: 0,
    scale: 1,
  }

  still = Motion { start: reading.time.micros(), states: [state] }
  prove reading.misses(Interval { low: -largest, high: largest }, bounds)
    or (still.obeys(bounds.max_acceleration) and reading.is_honest(still, bounds))
}

proof fn fits_its_reading(
  sighting: Sighting,
  reading: Reading,
  state: State,
  time: Duration,
  bounds: Bounds,
) {
  require sighting.nearly_has(state)
  require sighting.delay == time.micros() - reading.time.micros(),
    sighting.acceleration == bounds.max_acceleration
  require reading.value - bounds.max_error <= sighting.low,
    sighting.high <= reading.value + bounds.max_error
  claim reading.nearly_fits(state, time, bounds)
}

// A forecast only depends on the polygon's box, and grows with it.
internal proof fn forecasts_narrow(tracker: Tracker, wider: Tracker, time: Duration) {
  require tracker.is_in_box_of(wider), time >= tracker.time
  claim wider.value_at(time).low <= tracker.value_at(time).low
    and tracker.value_at(time).high <= wider.value_at(time).high
  claim wider.rate_at(time).low <= tracker.rate_at(time).low
    and tracker.rate_at(time).high <= wider.rate_at(time).high

  ticks = time.micros() - tracker.time.micros()
  acceleration = tracker.bounds.max_acceleration
  prove every quantity: Quantity {
    worst_case(tracker.polygon, quantity, acceleration).exact_height(ticks)
      <= worst_case(wider.polygon, quantity, acceleration).exact_height(ticks)
  } by {
    mul_monotonic(tracker.polygon.highest().rate, wider.polygon.highest().rate, ticks)
    mul_monotonic(
      tracker.polygon.mirrored_lowest().rate,
      wider.polygon.mirrored_lowest().rate,
      ticks,
    )
  }
}

// A longest gap or delay decides whether a reading is taken, and not what it does.
internal proof fn take_alike(a: Tracker, b: Tracker, reading: Reading) {
  claim if a.is_like(b) and a.after(reading) returns one and b.after(reading) returns other {
    one.is_like(other)
  }
}
