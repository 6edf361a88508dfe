// What it means for the stated bounds to hold. Every guarantee is about the motions described here,
// and laws/course.stet proves that real ones are among them. None of this is compiled.

import ./grid { Corner, extent, ticks_per_second }
import ./region { State }

// The true state at each tick, from `start` on.
pub spec data Motion { start: Int, states: List<State> }

pub spec fn Motion.covers(self, tick: Int) -> Bool { @start <= tick < @start + @states.size }

pub spec fn Motion.at(self, tick: Int) -> State {
  require @covers(tick)

  @states[tick - @start]
}

// Whether the motion stays in range, and its rate never changes faster than this.
pub spec fn Motion.obeys(self, acceleration: Int) -> Bool {
  acceleration >= 0
    and (every state in @states { is_in_range(state) })
    and every i in 1..@states.size { can_become(@states[i - 1], @states[i], 1, acceleration) }
}

pub spec fn is_in_range(state: State) -> Bool {
  is_near(state.value, 0, extent * state.scale) and is_near(state.rate, 0, extent * state.scale)
}

// What any motion whose acceleration is limited does over a time, however the acceleration varies:
// - The rate changes by at most acceleration * time.
// - The value ends up within acceleration * time² / 2 of where either end's rate would have taken
//   it.
// - The average rate is in range, like every other.
pub spec fn can_become(from: State, to: State, ticks: Int, acceleration: Int) -> Bool {
  opaque
  distance = (to.value - from.value) * ticks_per_second
  change = acceleration * ticks * from.scale
  to.scale == from.scale
    and is_near(to.rate, from.rate, change)
    and is_near(2 * distance, 2 * from.rate * ticks, change * ticks)
    and is_near(2 * distance, 2 * to.rate * ticks, change * ticks)
    and is_near(distance, 0, extent * from.scale * ticks)
}

pub spec fn is_near(a: Int, b: Int, margin: Int) -> Bool { -margin <= a - b <= margin }

// Where a corner gets to in this long, at a steady acceleration.
pub spec fn driven(corner: Corner, acceleration: Int, ticks: Int) -> State {
  scale = 2 * ticks_per_second
  State {
    value: corner.value * scale + 2 * corner.rate * ticks + acceleration * ticks * ticks,
    rate: (corner.rate + acceleration * ticks) * scale,
    scale,
  }
}

// Where all of the corners get to by accelerating flat out, one way or the other. Nothing in their
// polygon can get to a higher or a lower value or rate.
pub spec fn flat_out(corners: [Corner], acceleration: Int, ticks: Int) -> [State] {
  corners.map(corner => driven(corner, acceleration, ticks))
    + corners.map(corner => driven(corner, -acceleration, ticks))
}

// What holds from each tick to the next also holds between any two.
pub proof fn obeys_over(motion: Motion, acceleration: Int, start: Int, ticks: Int) {
  require motion.obeys(acceleration), motion.covers(start), motion.covers(start + ticks), ticks >= 0
  decreases ticks

  spec (from, to) = (motion.at(start), motion.at(start + ticks))
  claim can_become(from, to, ticks, acceleration) and is_in_range(from) and is_in_range(to)

  if ticks > 0 {
    obeys_over(motion, acceleration, start, ticks - 1)
    one_more_tick(from, motion.at(start + ticks - 1), to, ticks - 1, acceleration)
  }
}

proof fn one_more_tick(from: State, via: State, to: State, ticks: Int, acceleration: Int) {
  require can_become(from, via, ticks, acceleration),
    can_become(via, to, 1, acceleration),
    ticks >= 0
  claim can_become(from, to, ticks + 1, acceleration)
}
