// The worst case for a quantity: it starts as high and as fast as it can, and keeps speeding up.
// The worst case the other way is the climb of its negative.

import ./grid { Amount, Coordinate, Ticks, extent, largest, steps_per_unit, ticks_per_second }
import ./polygon { Acceleration }

// `start` is in the grid's steps, and `rate` in steps per second.
pub data Climb { start: Coordinate, rate: Coordinate, acceleration: Acceleration }

// Heights are counted in parts of a step, which makes acceleration * time² / 2 a whole number.
pub const parts_per_step = 2 * ticks_per_second
const parts_per_unit = parts_per_step * steps_per_unit

// The height after this long, in parts.
pub spec fn Climb.exact_height(self, ticks: Int) -> Int {
  opaque
  @start * parts_per_step + 2 * @rate * ticks + @acceleration * ticks * ticks
}

// A number of steps, multiplied by `scale`.
pub spec data Fraction { steps: Int, scale: Int } where scale > 0

// Whether a quantity is in range, and is no higher than the climb after this long.
pub spec fn Climb.is_above(self, quantity: Fraction, ticks: Int) -> Bool {
  quantity.steps <= extent * quantity.scale
    and quantity.steps * parts_per_step <= @exact_height(ticks) * quantity.scale
}

// The highest that the quantity can be after this long, in units, rounded up.
pub fn Climb.highest_after(self, ticks: Ticks) -> Amount {
  claim every quantity: Fraction {
    if @is_above(quantity, ticks) { quantity.steps <= result * steps_per_unit * quantity.scale }
  }

  claim result == max(-largest, min(@exact_height(ticks).ceil_div(parts_per_unit), largest))

  height = @height(ticks) else return largest
  units = -(-height).floor_div(parts_per_unit)

  // The true quantity is never beyond these limits, so stopping at them loses nothing.
  Int(units.clamp(-largest, largest))
}

// Whether the climb is below a limit after this long, by however little.
pub fn Climb.is_below(self, limit: Amount, ticks: Ticks) -> Bool {
  claim result == (@exact_height(ticks) < limit * parts_per_unit)

  @height(ticks) is some(height) and height < i128(limit) * parts_per_unit
}

// How long the quantity needs to reach a limit, rounded down. Returns none if it can't get there
// within the horizon.
pub fn Climb.ticks_to_reach(self, limit: Amount, horizon: Ticks) -> Ticks? {
  claim if result is some(ticks) { ticks <= horizon }
  claim every ticks in 0..(result else (horizon + 1)) {
    @exact_height(ticks) < limit * parts_per_unit
  }

  // It's rounded down, and by less than a tick.
  claim if result is some(ticks) and ticks > 0 { @exact_height(ticks) <= limit * parts_per_unit }
  claim if result is some(ticks) {
    @exact_height(ticks) >= limit * parts_per_unit
      or @exact_height(ticks + 1) > limit * parts_per_unit
  }

  if @start >= limit * steps_per_unit { return 0 }

  // A climb only curves upward, so one that starts below the limit crosses it at most once.
  if @is_below(limit, horizon) { return none }

  target = i128(limit) * parts_per_unit
  var early: Ticks = 0, late = horizon + 1
  while late - early > 1 {
    middle = (early + late) / 2
    if @height(middle) is some(height) and height <= target {
      early = middle
    } else {
      late = middle
    }
  }

  proof stays_below(self, target, early)
  early
}

// The exact height after this long, in parts. Returns none if it's far above every Amount.
fn Climb.height(self, ticks: Ticks) -> i128? {
  claim if result is some(height) {
    height == @exact_height(ticks)
  } else {
    @exact_height(ticks) > largest * parts_per_unit
  }

  // Beyond this the product might overflow. It takes seconds to get so fast, so the height is huge.
  twice_average_rate = i128(@rate) * 2 + i128(@acceleration) * ticks
  if twice_average_rate > i128(1) << 65 { return none }

  i128(@start) * parts_per_step + twice_average_rate * ticks
}

proof fn stays_below(climb: Climb, target: Int, until: Int) {
  require climb.start * parts_per_step < target, climb.exact_height(until) <= target
  claim every ticks in 0..until { climb.exact_height(ticks) < target }
}

// A quantity that a climb is above can't reach a limit before the climb does.
pub proof fn reaches_first(climb: Climb, quantity: Fraction, ticks: Int, limit: Int) {
  require climb.is_above(quantity, ticks), quantity.steps >= limit * steps_per_unit * quantity.scale
  claim climb.exact_height(ticks) >= limit * parts_per_unit
}
