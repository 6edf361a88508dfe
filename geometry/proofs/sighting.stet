// Lemmas for sighting.stet.

part of sighting

// A motion that had one of the values then is in one of the sighting's states now.
pub proof fn is_sighted(sighting: Sighting, motion: Motion, now: Int) {
  require motion.obeys(sighting.acceleration),
    motion.covers(now),
    motion.covers(now - sighting.delay)

  spec then = motion.at(now - sighting.delay)
  claim if sighting.low * steps_per_unit * then.scale
      <= then.value
      <= sighting.high * steps_per_unit * then.scale {
    sighting.has(motion.at(now))
  }

  obeys_over(motion, sighting.acceleration, now - sighting.delay, sighting.delay)
}

pub proof fn is_confined(sighting: Sighting, shape: Polygon, state: State) {
  require sighting.confines(shape), shape.holds(state)
  claim sighting.nearly_has(state)
}

proof fn stays_in_range(shape: Polygon, state: State) {
  require shape.is_within(extent, extent), shape.holds(state)
  claim is_in_range(state) and is_in_range(state.mirrored())

  // The state is between the lowest corner and the highest, which are both in range.
  (highest, lowest) = (shape.highest(), shape.mirrored_lowest())
  prove state.is_at_most(highest) and state.mirrored().is_at_most(lowest)
}

proof fn is_clear_of_band(sighting: Sighting, slant: Slant, change: Int) {
  require slant.ticks == sighting.delay
  require slant.through.value == sighting.high * steps_per_unit, slant.through.rate == -change
  require 2 * change >= sighting.acceleration * sighting.delay
    or (change == 2 * extent and sighting.delay >= 2 * ticks_per_second)
  claim every state: State {
    if is_in_range(state) and sighting.mirrored().is_reached_from(state.mirrored()) {
      slant.plane().has_state(state)
    }
  } by {
    if 2 * change >= sighting.acceleration * sighting.delay {
      mul_monotonic(
        sighting.acceleration * sighting.delay,
        2 * change,
        sighting.delay * state.scale,
      )
    }
  }
}
