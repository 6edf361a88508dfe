// Turns a polygon into the worst case for its value or its rate. One corner has both the highest
// value and the highest rate, so a forecast needs only that one, and never has to stretch the
// polygon.

import ./climb { Climb, Fraction, parts_per_step }
import ./grid { Corner, Ticks, steps_per_unit }
import ./motion { Motion, can_become, driven, flat_out, is_in_range, obeys_over }
import ./polygon { Acceleration, Polygon }
import ./region { HalfPlane, State, encloses, exactly }

// A lower limit on something is an upper limit on its negative.
pub type Quantity = value | negated_value | rate | negated_rate

pub spec fn Quantity.of(self, state: State) -> Fraction {
  steps = match self {
    :value => state.value
    :negated_value => -state.value
    :rate => state.rate
    :negated_rate => -state.rate
  }

  Fraction { steps, scale: state.scale }
}

pub fn worst_case(shape: Polygon, quantity: Quantity, acceleration: Acceleration) -> Climb {
  corner = match quantity {
    :value | :rate => shape.highest()
    :negated_value | :negated_rate => shape.mirrored_lowest()
  }

  match quantity {
    :value | :negated_value => Climb { start: corner.value, rate: corner.rate, acceleration }
    :rate | :negated_rate => Climb {
      start: corner.rate,
      rate: acceleration * steps_per_unit,
      acceleration: 0,
    }
  }
}

// The worst cases for the value and for its negative, this long before the polygon's time. Going
// back in time is a climb too, with the rate negated.
pub fn worst_cases_before(
  shape: Polygon,
  acceleration: Acceleration,
  ticks: Ticks,
) -> (Climb, Climb) {
  (high, low) = (shape.highest_before(ticks), shape.mirrored_lowest_before(ticks))
  (
    Climb { start: high.value, rate: -high.rate, acceleration },
    Climb { start: low.value, rate: -low.rate, acceleration },
  )
}

// No motion that ends in the polygon was above those.
pub proof fn was_worst(
  shape: Polygon,
  acceleration: Acceleration,
  motion: Motion,
  end: Int,
  ticks: Ticks,
) {
  require shape.follows(motion, end, acceleration), motion.covers(end - ticks)

  spec (worst, state) = (worst_cases_before(shape, acceleration, ticks), motion.at(end - ticks))
  claim worst.0.is_above(Quantity.value.of(state), ticks)
  claim worst.1.is_above(Quantity.negated_value.of(state), ticks)

  obeys_over(motion, acceleration, end - ticks, ticks)
}

// Those are no worse than they have to be: corners that are around the polygon can have been as
// far.
pub proof fn was_worst_corner(
  shape: Polygon,
  corners: [Corner],
  acceleration: Acceleration,
  ticks: Ticks,
) {
  require every state: State {
    if shape.holds(state) { encloses(corners, state) }
  }

  spec (value, negated_value) = (
    worst_cases_before(shape, acceleration, ticks).0,
    worst_cases_before(shape, acceleration, ticks).1,
  )
  spec starts = flat_out(corners, acceleration, -ticks)
  claim gets_as_far(starts, :value, value.exact_height(ticks))
  claim gets_as_far(starts, :negated_value, negated_value.exact_height(ticks))

  (high, low) = (shape.highest_before(ticks), shape.mirrored_lowest_before(ticks).mirrored())
  one_reaches(corners, acceleration, ticks, high, 1, value.exact_height(ticks))
  one_reaches(corners, acceleration, ticks, low, -1, negated_value.exact_height(ticks))
}

// Whether a quantity is at least this high in one of some states, in parts of a step.
pub spec fn gets_as_far(states: [State], quantity: Quantity, height: Int) -> Bool {
  any state in states {
    state.scale == parts_per_step and quantity.of(state).steps >= height
  }
}

// The states that fall short of a target, on either side, make a half-plane. So if one that's among
// some corners doesn't fall short, one of those doesn't either.
proof fn one_reaches(
  corners: [Corner],
  acceleration: Int,
  ticks: Int,
  inner: Corner,
  sign: Int,
  target: Int,
) {
  require encloses(corners, exactly(inner)), sign == 1 or sign == -1
  require sign * driven(inner, sign * acceleration, -ticks).value >= target

  claim any start in flat_out(corners, acceleration, -ticks) {
    start.scale == parts_per_step and sign * start.value >= target
  }

  short = HalfPlane {
    value_weight: sign * parts_per_step,
    rate_weight: -2 * sign * ticks,
    limit: target - acceleration * ticks * ticks - 1,
  }

  prove not short.has_state(exactly(inner))
}

// No motion that starts in the polygon ever gets above the worst case.
pub proof fn is_worst(
  shape: Polygon,
  quantity: Quantity,
  acceleration: Acceleration,
  motion: Motion,
  start: Int,
  tick: Int,
) {
  require shape.follows(motion, start, acceleration), motion.covers(tick), tick >= start
  claim worst_case(shape, quantity, acceleration)
    .is_above(quantity.of(motion.at(tick)), tick - start)

  obeys_over(motion, acceleration, start, tick - start)
  is_worst_over(shape, quantity, acceleration, motion.at(start), motion.at(tick), tick - start)
}

proof fn is_worst_over(
  shape: Polygon,
  quantity: Quantity,
  acceleration: Acceleration,
  from: State,
  to: State,
  ticks: Int,
) {
  require shape.holds(from), can_become(from, to, ticks, acceleration), is_in_range(to), ticks >= 0

  spec worst = worst_case(shape, quantity, acceleration)
  claim worst.is_above(quantity.of(to), ticks)

  mul_monotonic(from.rate, shape.highest().rate * from.scale, ticks)
  mul_monotonic(-from.rate, shape.mirrored_lowest().rate * from.scale, ticks)
}

// The worst case is no worse than it has to be: it's exactly what the worst of the corners does.
pub proof fn is_worst_corner(
  shape: Polygon,
  corners: [Corner],
  quantity: Quantity,
  acceleration: Acceleration,
  ticks: Int,
) {
  require shape.is_spanned_by(corners), ticks >= 0

  spec height = worst_case(shape, quantity, acceleration).exact_height(ticks)
  spec states = flat_out(corners, acceleration, ticks)
  claim every state in states {
    state.scale == parts_per_step and quantity.of(state).steps <= height
  }

  claim any state in states { quantity.of(state).steps == height }

  (lowest, highest) = (shape.mirrored_lowest().mirrored(), shape.highest())
  (bottom, top) = (driven(lowest, -acceleration, ticks), driven(highest, acceleration, ticks))
  prove height == quantity.of(if quantity is :value | :rate { top } else { bottom }).steps
  prove every corner in corners {
    is_between(driven(corner, acceleration, ticks), bottom, top)
      and is_between(driven(corner, -acceleration, ticks), bottom, top)
  }

  prove every state in states { is_between(state, bottom, top) }
}

spec fn is_between(state: State, bottom: State, top: State) -> Bool {
  state.scale == parts_per_step
    and bottom.value <= state.value <= top.value
    and bottom.rate <= state.rate <= top.rate
}
