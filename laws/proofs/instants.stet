// Lemmas for instants.stet.

part of instants

// The part of a course from the latest reading to an instant. It lasts for `count` slices, which is
// less than `ticks`.
spec data Leg {
  from: Sample,
  to: Sample,
  scale: Int,
  acceleration: Int,
  count: Int,
  slices: Int,
  ticks: Int,
}

spec fn Leg.is_possible(self) -> Bool {
  @scale > 0
    and @slices > 0
    and @acceleration >= 0
    and 0 <= @count < @ticks * @slices
    and is_within_reach(
      @from,
      @to,
      @count,
      1_000_000 * @slices,
      @acceleration * @scale,
      1_000_000_000_000 * @scale,
    )
}

spec fn Leg.starts_in(self, corners: [Corner]) -> Bool {
  @scale > 0 and encloses(corners, State {
    value: @from.value * 1_000_000,
    rate: @from.rate * 1_000_000,
    scale: @scale,
  })
}

// Whether a corner has reached a limit at the start, or can pass it in the leg's ticks.
spec fn Leg.is_foreseen(self, corners: [Corner], limit: Limit) -> Bool {
  limit.is_reached_by(motion.flat_out(corners, @acceleration, 0))
    or limit.is_passed_by(motion.flat_out(corners, @acceleration, @ticks))
}

proof fn earliest_foresees(tracker: Tracker, leg: Leg, time: Duration, limit: Limit) {
  require leg.acceleration == tracker.bounds.max_acceleration
  require leg.ticks == time.micros() - tracker.time.micros(), leg.ticks > 0
  require leg.is_foreseen(tracker.corners(), limit)
  claim is_before(tracker.earliest(limit), time)
}

proof fn corners_get_there(leg: Leg, corners: [Corner], amount: Amount) {
  require leg.is_possible(), leg.starts_in(corners)

  spec limit = amount * leg.scale
  claim if leg.to.value >= limit { leg.is_foreseen(corners, :value_at_least(amount)) }
  claim if leg.to.value <= limit { leg.is_foreseen(corners, :value_at_most(amount)) }
  claim if leg.to.rate >= limit { leg.is_foreseen(corners, :rate_at_least(amount)) }
  claim if leg.to.rate <= limit { leg.is_foreseen(corners, :rate_at_most(amount)) }

  if not leg.is_foreseen(corners, :value_at_least(amount)) {
    value_stays_short(leg, corners, 1, amount)
  }

  if not leg.is_foreseen(corners, :value_at_most(amount)) {
    value_stays_short(leg, corners, -1, -amount)
  }

  if not leg.is_foreseen(corners, :rate_at_least(amount)) {
    rate_stays_short(leg, corners, 1, amount)
  }

  if not leg.is_foreseen(corners, :rate_at_most(amount)) {
    rate_stays_short(leg, corners, -1, -amount)
  }
}

// `driven` counts in these parts of a unit.
const parts = 2_000_000_000_000

proof fn value_stays_short(leg: Leg, corners: [Corner], sign: Int, amount: Int) {
  require leg.is_possible(), leg.starts_in(corners), sign == 1 or sign == -1
  require every corner in corners {
    sign * driven(corner, sign * leg.acceleration, 0).value < amount * parts
      and sign * driven(corner, sign * leg.acceleration, leg.ticks).value <= amount * parts
  }

  claim sign * leg.to.value < amount * leg.scale

  // The states that are still short of the limit at the leg's end, even flat out.
  short = HalfPlane {
    value_weight: sign * 2_000_000 * leg.slices * leg.slices,
    rate_weight: sign * 2 * leg.count * leg.slices,
    limit: amount * parts * leg.slices * leg.slices - leg.acceleration * leg.count * leg.count - 1,
  }

  prove every corner in corners { short.has(corner) } by {
    sags(
      sign * 2_000_000 * corner.value - amount * parts,
      sign * 2 * corner.rate,
      leg.acceleration,
      leg.ticks,
      leg.count,
      leg.slices,
    )
  }

  starts_behind(leg, corners, short)
}

proof fn rate_stays_short(leg: Leg, corners: [Corner], sign: Int, amount: Int) {
  require leg.is_possible(), leg.starts_in(corners), sign == 1 or sign == -1
  require every corner in corners {
    sign * driven(corner, sign * leg.acceleration, 0).rate < amount * parts
      and sign * driven(corner, sign * leg.acceleration, leg.ticks).rate <= amount * parts
  }

  claim sign * leg.to.rate < amount * leg.scale

  short = HalfPlane {
    value_weight: 0,
    rate_weight: sign * leg.slices,
    limit: amount * 1_000_000 * leg.slices - leg.acceleration * leg.count - 1,
  }

  prove every corner in corners { short.has(corner) } by {
    sags(
      sign * corner.rate - amount * 1_000_000,
      leg.acceleration,
      0,
      leg.ticks,
      leg.count,
      leg.slices,
    )
  }
}

proof fn starts_behind(leg: Leg, corners: [Corner], plane: HalfPlane) {
  require leg.starts_in(corners), plane.has_all(corners)
  claim plane.weigh(leg.from.value, leg.from.rate) * 1_000_000 <= plane.limit * leg.scale
}

// If c + b * t + a * t² curves upward, starts below 0 and isn't above 0 at `end`, then it's below 0
// at each t = count / slices before that.
proof fn sags(c: Int, b: Int, a: Int, end: Int, count: Int, slices: Int) {
  require a >= 0, c < 0, c + b * end + a * end * end <= 0, slices > 0, 0 <= count < end * slices
  claim c * slices * slices + b * count * slices + a * count * count < 0

  left = end * slices - count
  prove left * slices * c < 0
  prove a * count * end * left >= 0

  // It's the chord between its two ends, less the sag.
  prove end * (c * slices * slices + b * count * slices + a * count * count)
    == left * slices * c + count * slices * (c + b * end + a * end * end) - a * count * end * left
}
