// The worst case for a quantity: it starts as high and as fast as it can, and keeps speeding up.
// The worst case the other way is the climb of its negative.

import ./grid { Amount, Coordinate, Ticks, largest, steps_per_unit, ticks_per_second }
import ./polygon { Acceleration }

// `start` is in the grid's steps, and `rate` in steps per second.
pub data Climb { start: Coordinate, rate: Coordinate, acceleration: Acceleration }

// Heights are counted in parts of a step, which makes acceleration * time² / 2 a whole number.
const parts_per_step = 2 * ticks_per_second

// The highest that the quantity can be after this long, in units, rounded up.
pub fn Climb.highest_after(self, ticks: Ticks) -> Amount {
  height = @height(ticks) else return largest
  units = -(-height).floor_div(parts_per_step * steps_per_unit)

  // The true quantity is never beyond these limits, so stopping at them loses nothing.
  Int(units.clamp(-largest, largest))
}

// How long the quantity needs to reach a limit, rounded down. Returns none if it can't get there
// within the horizon.
pub fn Climb.ticks_to_reach(self, limit: Amount, horizon: Ticks) -> Ticks? {
  if @start >= limit * steps_per_unit { return 0 }

  // A climb only curves upward, so one that starts below the limit crosses it at most once.
  target = i128(limit * steps_per_unit) * parts_per_step
  if @height(horizon) is some(height) and height < target { return none }

  var early: Ticks = 0, late = horizon + 1
  while late - early > 1 {
    middle = (early + late) / 2
    if @height(middle) is some(height) and height <= target {
      early = middle
    } else {
      late = middle
    }
  }

  early
}

// The exact height after this long, in parts. Returns none if it's far above every Amount.
fn Climb.height(self, ticks: Ticks) -> i128? {
  twice_average_rate = i128(@rate) * 2 + i128(@acceleration) * ticks
  if twice_average_rate > i128(1) << 65 { return none }
  i128(@start) * parts_per_step + twice_average_rate * ticks
}
