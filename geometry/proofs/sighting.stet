// Lemmas for sighting.stet.

part of sighting

// A motion that had one of the values then is in one of the sighting's states now.
pub proof fn is_sighted(sighting: Sighting, motion: Motion, now: Int) {
  require motion.obeys(sighting.acceleration),
    motion.covers(now),
    motion.covers(now - sighting.delay)

  spec then = motion.at(now - sighting.delay)
  claim if sighting.low * steps_per_unit * then.scale
      <= then.value
      <= sighting.high * steps_per_unit * then.scale {
    sighting.has(motion.at(now))
  }

  obeys_over(motion, sighting.acceleration, now - sighting.delay, sighting.delay)
}

pub proof fn is_confined(sighting: Sighting, shape: Polygon, state: State) {
  require sighting.confines(shape), shape.holds(state)
  claim sighting.nearly_has(state)
}

proof fn stays_in_range(shape: Polygon, state: State) {
  require shape.is_within(extent, extent), shape.holds(state)
  claim is_in_range(state) and is_in_range(state.mirrored())

  (highest, lowest) = (shape.highest(), shape.mirrored_lowest())
  mul_monotonic(highest.value, extent, state.scale)
  mul_monotonic(highest.rate, extent, state.scale)

  // The lowest corner does the same for the other end of the range.
  mul_monotonic(lowest.value, extent, state.scale)
  mul_monotonic(lowest.rate, extent, state.scale)
}

proof fn is_clear_of_band(sighting: Sighting, slant: Slant, change: Int) {
  require slant.ticks == sighting.delay
  require slant.through.value == sighting.high * steps_per_unit, slant.through.rate == -change
  require 2 * change >= sighting.acceleration * sighting.delay
    or (change == 2 * extent and sighting.delay >= 2 * ticks_per_second)
  claim every state: State {
    if is_in_range(state) and sighting.mirrored().is_reached_from(state.mirrored()) {
      slant.plane(0).has_state(state)
    }
  } by {
    if 2 * change >= sighting.acceleration * sighting.delay {
      mul_monotonic(
        sighting.acceleration * sighting.delay,
        2 * change,
        sighting.delay * state.scale,
      )
    }
  }
}

// If a sighting touches a polygon, then corners that are around the polygon can reach it too.
pub proof fn corners_reach(sighting: Sighting, shape: Polygon, corners: [Corner]) {
  require sighting.touches(shape),
    every state: State {
      if shape.holds(state) { encloses(corners, state) }
    }

  spec starts = flat_out(corners, sighting.acceleration, -sighting.delay)
  claim any start in starts { start.value >= sighting.low * steps_per_unit * start.scale }
  claim any start in starts { start.value <= sighting.high * steps_per_unit * start.scale }

  one_reaches(sighting, corners, shape.highest_before(sighting.delay), 1, sighting.low)
  one_reaches(
    sighting,
    corners,
    shape.mirrored_lowest_before(sighting.delay).mirrored(),
    -1,
    -sighting.high,
  )
}

// The states that fall short of a limit, on either side, make a half-plane. So if one that's among
// some corners doesn't fall short, one of those doesn't either.
proof fn one_reaches(sighting: Sighting, corners: [Corner], inner: Corner, sign: Int, limit: Int) {
  spec (delay, acceleration) = (sighting.delay, sighting.acceleration)
  spec target = limit * steps_per_unit * parts_per_step

  require encloses(corners, exactly(inner)), sign == 1 or sign == -1
  require sign * driven(inner, sign * acceleration, -delay).value >= target

  claim any start in flat_out(corners, acceleration, -delay) {
    start.scale == parts_per_step and sign * start.value >= target
  }

  short = HalfPlane {
    value_weight: sign * parts_per_step,
    rate_weight: -2 * sign * delay,
    limit: target - acceleration * delay * delay - 1,
  }

  prove not short.has_state(exactly(inner))
}
