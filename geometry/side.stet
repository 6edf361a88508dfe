// One side of the polygon: the chain of corners that says how high the value and how low the rate
// can be. A side allows all that's above it and to its left.
//
//               |
//     allowed   o  last: the highest value
//              /
//            o
//     ----o´       first: the lowest rate
//
// So for a side, outward means a higher value or a lower rate.

part simplify, proofs/side, proofs/simplify

import ./grid { Coordinate, Corner, Edge, Ticks, bend, extent, ticks_per_second, turns_left }
import ./region { HalfPlane, Move, State, between, has_lower_state, left_of }

pub type Side { pub readonly corners: List<Corner> } where corners.size > 0
  claim is_convex_chain(@corners)

// Both the values and the rates rise along the chain, and any three corners make a left turn.
spec fn is_convex_chain(corners: [Corner]) -> Bool {
  (every j in 0..corners.size {
    every i in 0..j { rises(corners[i], corners[j]) }
  })
    and every k in 0..corners.size {
      every j in 0..k {
        every i in 0..j { bend(corners[i], corners[j], corners[k]) > 0 }
      }
    }
}

spec fn rises(from: Corner, to: Corner) -> Bool { from.value < to.value and from.rate < to.rate }

// Whether a state is on the side, above it or to its left.
pub spec fn Side.allows(self, state: State) -> Bool {
  every plane: HalfPlane {
    if @is_behind(plane) { plane.has_state(state) }
  }
}

// Whether all that the side allows is in this half-plane.
pub spec fn Side.is_behind(self, plane: HalfPlane) -> Bool {
  plane.is_outward() and plane.has_all(@corners)
}

// Whether all of the side's corners are in a box.
pub spec fn Side.is_within(
  self,
  least_value: Int,
  most_value: Int,
  least_rate: Int,
  most_rate: Int,
) -> Bool {
  least_value <= @first().value
    and @last().value <= most_value
    and least_rate <= @first().rate
    and @last().rate <= most_rate
}

pub spec fn Side.is_within_box_of(self, other: Side) -> Bool {
  @is_within(other.first().value, other.last().value, other.first().rate, other.last().rate)
}

pub fn Side.new(corner: Corner) -> Side { Side { corners: [corner] } }

pub fn Side.first(self) -> Corner { @corners[0] }

pub fn Side.last(self) -> Corner { @corners[@corners.size - 1] }

// The corner that had the highest value this long ago, if each has kept its rate since.
pub fn Side.highest_before(self, ticks: Ticks) -> Corner {
  claim @corners.has(result)
  claim every state: State {
    if @allows(state) { state.was_at_most(result, ticks) }
  }

  highest = @corners.max_by(corner => corner.value_before(ticks)) else @first()
  proof was_highest(self, highest, ticks)
  highest
}

// Grows the side just enough to allow one more corner, and drops the corners that end up inside.
// Every new side is built this way, so rounding can't leave a dent in one.
fn Side.include(edit self, corner: Corner) {
  require corner.value >= @last().value
  claim @first() == if corner.rate <= (old self).first().rate { corner } else { (old self).first() }
  claim @last() == corner or (@last() == (old self).last() and @last().value == corner.value)
  claim @corners.size <= old @corners.size + 1
  claim every plane: HalfPlane {
    @is_behind(plane) == (plane.has(corner) and (old self).is_behind(plane))
  }

  if corner.value == @last().value and corner.rate >= @last().rate { return }

  var kept = @corners.size
  while kept > 0 and not stays_outside(@corners, kept - 1, corner) {
    invariant every plane: HalfPlane {
      if plane.is_outward() and plane.has(corner) and plane.has_all(@corners[..kept]) {
        plane.has_all(@corners)
      }
    }

    kept -= 1
    proof if @corners[kept].rate < corner.rate {
      is_covered_by_chord(@corners[kept - 1], @corners[kept], corner)
    }
  }

  proof if kept > 0 { extends_convex(@corners[..kept], corner) }
  @corners.push(corner)
  @corners.remove_range(kept, @corners.size - 1)
}

// Whether a corner is still needed if `next` comes straight after it.
fn stays_outside(corners: [Corner], at: Size, next: Corner) -> Bool {
  require at < corners.size

  corners[at].rate < next.rate and (at == 0 or turns_left(corners[at - 1], corners[at], next))
}

// The tightest side that allows all that either of two sides does.
pub fn Side.hull(self, other: Side) -> Side {
  claim result.first().rate == min(@first().rate, other.first().rate)
    and result.last().value == max(@last().value, other.last().value)
  claim result.first().value >= min(@first().value, other.first().value)
    and result.last().rate <= max(@last().rate, other.last().rate)
  claim every state: State {
    if @allows(state) or other.allows(state) { result.allows(state) }
  }

  claim every plane: HalfPlane {
    if @is_behind(plane) and other.is_behind(plane) { result.is_behind(plane) }
  }

  Side.around(@corners + other.corners)
}

// The tightest side that allows some corners, which may be in any order.
pub fn Side.around(take corners: List<Corner>) -> Side {
  require corners.size > 0
  claim (old corners).has(result.first()) and (old corners).has(result.last())
  claim every corner in old corners {
    result.first().rate <= corner.rate and corner.value <= result.last().value
  }

  claim every plane: HalfPlane {
    result.is_behind(plane) == (plane.is_outward() and plane.has_all(old corners))
  }

  corners.sort_by_int(corner => corner.value)
  var hull = Side.new(corners[0])
  hull.corners.reserve(corners.size)
  for at, corner in corners {
    invariant every done in corners[..at] { hull.first().rate <= done.rate }
    invariant every plane: HalfPlane {
      hull.is_behind(plane) == (plane.is_outward() and plane.has_all(corners[..max(at, 1)]))
    }

    hull.include(corner)
  }

  hull
}

// Cuts the side down to the states whose value is in a range. Returns none if it allows none.
pub fn Side.clip_values(self, low: Coordinate, high: Coordinate) -> Side? {
  require low <= high
  claim (result is none) == (low > @last().value)
  claim if result is some(clipped) {
    clipped.is_within(max(low, min(high, @first().value)), high, @first().rate, @last().rate)
      and clipped.last().value == min(high, @last().value)
      and clipped.corners.size <= @corners.size + 2
  }

  claim every state: State {
    if @allows(state) and low * state.scale <= state.value <= high * state.scale {
      result is some(clipped) and clipped.allows(state)
    }
  }

  proof limits_hold(self)
  if low > @last().value {
    prove every state: State {
      if @allows(state) { state.value < low * state.scale }
    } by {
      scaling_keeps_order(@last().value, low, state.scale)
    }

    return none
  }

  end = min(high, @last().value)
  (start, finish) = (@corner_at(low), @corner_at(end))
  var clipped = Side.new(start)
  clipped.corners.reserve(@corners.size + 2)
  for at, corner in @corners {
    invariant clipped.is_within(low, end, @first().rate, @last().rate)
    invariant clipped.corners.size <= at + 1
    invariant if at > 0 and @first().value < end { clipped.first().value >= @first().value }
    invariant clipped.last().value == low
      or (at > 0 and clipped.last().value <= @corners[at - 1].value)
    invariant every plane: HalfPlane {
      if clipped.is_behind(plane) {
        plane.has(start) and has_between(plane, @corners[..at], low, end)
      }
    }

    if low < corner.value < end { clipped.include(corner) }
  }

  clipped.include(finish)
  prove every state: State {
    if @allows(state) and low * state.scale <= state.value <= high * state.scale {
      clipped.allows(state)
    }
  } by {
    clipping_keeps(self, start, finish, clipped, state)
  }

  clipped
}

// Cuts the side down to the states whose rate is in a range. Returns none if it allows none.
pub fn Side.clip_rates(take self, low: Coordinate, high: Coordinate) -> Side? {
  require low <= high

  spec first = (old self).first()
  spec last = (old self).last()
  claim (result is none) == (high < first.rate)
  claim if result is some(clipped) {
    clipped.is_within(first.value, last.value, low, min(high, max(low, last.rate)))
      and clipped.first().rate == max(low, first.rate)
  }

  claim every state: State {
    if (old self).allows(state) and low * state.scale <= state.rate <= high * state.scale {
      result is some(clipped) and clipped.allows(state)
    }
  }

  if low <= @first().rate and @last().rate <= high { return self }
  (try @transposed().clip_values(-high, -low)).transposed()
}

// Where the side crosses a value, with the rate rounded outward.
fn Side.corner_at(self, value: Coordinate) -> Corner {
  require value <= @last().value
  claim result.value == value and @first().rate <= result.rate <= @last().rate
  claim if value <= @first().value { result.rate == @first().rate }
  claim any edge: HalfPlane { is_edge_for(self, edge, result) }

  var at: Size = 0
  while @corners[at].value < value { at += 1 }
  if at == 0 {
    corner = Corner { value, rate: @first().rate }
    proof is_on_floor(self, corner)
    return corner
  }

  (before, after) = (@corners[at - 1], @corners[at])
  rise = i128(value - before.value) * (after.rate - before.rate) / (after.value - before.value)
  corner = Corner { value, rate: before.rate + Int(rise) }
  proof is_outside_edge(self, at, corner)
  corner
}

fn Side.transposed(self) -> Side {
  claim result.first() == @last().transposed() and result.last() == @first().transposed()
  claim every state: State {
    if @allows(state) { result.allows(state.transposed()) }
  }

  last = @corners.size - 1
  corners = List.filled_by(@corners.size, at => @corners[last - at].transposed())
  proof transposing_keeps_convex(@corners, corners)
  transposed = Side { corners }
  prove every state: State {
    if @allows(state) { transposed.allows(state.transposed()) }
  } by {
    transposing_keeps(self, transposed, state)
  }

  transposed
}

// Lets the rate be lower by up to `change`.
pub fn Side.lower_rates(self, change: Int) -> Side {
  require 0 <= change <= 2 * extent, @first().rate >= -extent
  claim result.first().value == @first().value and result.last().value == @last().value
  claim result.first().rate == @first().rate - change
    and result.last().rate == @last().rate - change
  claim every move: Move {
    if @allows(move.from) and move.is_rate_change(change) { result.allows(move.to) }
  }

  lowered = Side {
    corners: @corners.map(corner => Corner { ..corner, rate: corner.rate - change }),
  }

  proof lowering_keeps_all(self, lowered, change)
  lowered
}

// Moves each state on at its own rate. A side allows any higher rate, and those states would run
// off without limit, so the caller says how high the rate can really be.
pub fn Side.drift(self, ticks: Ticks, highest_rate: Coordinate) -> Side {
  proved require -extent <= @first().value and @last().value <= extent
  proved require is_short_drift(@first().rate, ticks)
    and is_short_drift(max(highest_rate, @last().rate), ticks)
  claim result.first().rate == @first().rate
    and result.first().value == drifted_value(@first(), ticks)
  claim result.last().rate <= max(highest_rate, @last().rate)
  claim result.last().value
    == drifted_value(Corner { value: @last().value, rate: max(highest_rate, @last().rate) }, ticks)
  claim every move: Move {
    if @allows(move.from)
        and move.from.rate <= highest_rate * move.from.scale
        and move.is_drift(ticks) {
      result.allows(move.to)
    }
  }

  var drifted = Side.new(drift_corner(@first(), ticks))
  drifted.corners.reserve(@corners.size + 2)
  for at in 1..@corners.size {
    invariant drifted.first() == drift_corner(@first(), ticks)
      and drifted.last().rate <= @last().rate
    invariant every plane: HalfPlane {
      if drifted.is_behind(plane) { before_drift(plane, ticks).has_all(@corners[..at]) }
    }

    drifted.include(drift_corner(@corners[at], ticks))
  }

  fastest = Corner { value: @last().value, rate: max(highest_rate, @last().rate) }
  drifted.include(drift_corner(fastest, ticks))
  prove every move: Move {
    if @allows(move.from)
        and move.from.rate <= highest_rate * move.from.scale
        and move.is_drift(ticks) {
      drifted.allows(move.to)
    }
  } by {
    drifting_keeps(self, drifted, fastest, ticks, move)
  }

  drifted
}

// Whether a corner within the extent still fits the grid after this long at this rate.
pub spec fn is_short_drift(rate: Int, ticks: Int) -> Bool {
  -3 * extent * ticks_per_second <= rate * ticks <= 3 * extent * ticks_per_second
}

pub spec fn drifted_value(corner: Corner, ticks: Int) -> Int {
  corner.value + (corner.rate * ticks).ceil_div(ticks_per_second)
}

// The value is rounded up, which is outward.
fn drift_corner(corner: Corner, ticks: Ticks) -> Corner {
  proved require -extent <= corner.value <= extent and is_short_drift(corner.rate, ticks)
  claim result.value == drifted_value(corner, ticks) and result.rate == corner.rate
  claim every plane: HalfPlane {
    if plane.is_outward() and plane.has(result) { before_drift(plane, ticks).has(corner) }
  }

  distance = (i128(corner.rate) * ticks + (ticks_per_second - 1)).floor_div(ticks_per_second)
  Corner { ..corner, value: corner.value + Int(distance) }
}
