// One side of the polygon: the chain of corners that says how high the value and how low the rate
// can be. A side allows all that's above it and to its left.
//
//               |
//     allowed   o  last: the highest value
//              /
//            o
//     ----o´       first: the lowest rate
//
// So for a side, outward means a higher value or a lower rate.

import ./grid { Coordinate, Corner, Edge, Ticks, ticks_per_second, turns_left }

// Both the values and the rates rise along the chain, and it turns left at every corner.
pub type Side { pub readonly corners: List<Corner> } where corners.size > 0

pub fn Side.new(corner: Corner) -> Side { Side { corners: [corner] } }

pub fn Side.first(self) -> Corner { @corners[0] }

pub fn Side.last(self) -> Corner { @corners[@corners.size - 1] }

// Grows the side just enough to allow one more corner, and drops the corners that end up inside.
// Every new side is built this way, so rounding can't leave a dent in one.
fn Side.include(edit self, corner: Corner) {
  require corner.value >= @last().value

  if corner.value == @last().value and corner.rate >= @last().rate { return }

  var kept = @corners.size
  while kept > 0 and not stays_outside(@corners, kept - 1, corner) { kept -= 1 }
  @corners.push(corner)
  @corners.remove_range(kept, @corners.size - 1)
}

// Whether a corner is still needed if `next` comes straight after it.
fn stays_outside(corners: [Corner], at: Size, next: Corner) -> Bool {
  require at < corners.size

  corners[at].rate < next.rate and (at == 0 or turns_left(corners[at - 1], corners[at], next))
}

// Cuts the side down to the states whose value is in a range. Returns none if it allows none.
pub fn Side.clip_values(self, low: Coordinate, high: Coordinate) -> Side? {
  require low <= high

  if low > @last().value { return none }

  end = min(high, @last().value)
  var clipped = Side.new(@corner_at(low))
  clipped.corners.reserve(@corners.size + 2)
  for corner in @corners {
    if low < corner.value < end { clipped.include(corner) }
  }

  clipped.include(@corner_at(end))
  clipped
}

// Cuts the side down to the states whose rate is in a range. Returns none if it allows none.
pub fn Side.clip_rates(take self, low: Coordinate, high: Coordinate) -> Side? {
  require low <= high

  if low <= @first().rate and @last().rate <= high { return self }
  (try @transposed().clip_values(-high, -low)).transposed()
}

// Where the side crosses a value, with the rate rounded outward.
fn Side.corner_at(self, value: Coordinate) -> Corner {
  require value <= @last().value

  var at: Size = 0
  while @corners[at].value < value { at += 1 }
  if at == 0 { return Corner { value, rate: @first().rate } }

  (before, after) = (@corners[at - 1], @corners[at])
  rise = i128(value - before.value) * (after.rate - before.rate) / (after.value - before.value)
  Corner { value, rate: before.rate + Int(rise) }
}

fn Side.transposed(self) -> Side {
  Side { corners: @corners.reversed().map(corner => corner.transposed()) }
}

// Lets the rate be lower by up to `change`.
pub fn Side.lower_rates(take self, change: Int) -> Side {
  Side { corners: @corners.map(corner => Corner { ..corner, rate: corner.rate - change }) }
}

// Moves each state on at its own rate. A side allows any higher rate, and those states would run
// off without limit, so the caller says how high the rate can really be.
pub fn Side.drift(self, ticks: Ticks, highest_rate: Coordinate) -> Side {
  var drifted = Side.new(drift_corner(@first(), ticks))
  drifted.corners.reserve(@corners.size + 2)
  for corner in @corners[1..] { drifted.include(drift_corner(corner, ticks)) }

  fastest = Corner { value: @last().value, rate: max(highest_rate, @last().rate) }
  drifted.include(drift_corner(fastest, ticks))
  drifted
}

// The value is rounded up, which is outward.
fn drift_corner(corner: Corner, ticks: Ticks) -> Corner {
  distance = (i128(corner.rate) * ticks + (ticks_per_second - 1)).floor_div(ticks_per_second)
  Corner { ..corner, value: corner.value + Int(distance) }
}

// Removes edges until there are at most this many corners. An edge goes by extending its neighbors
// until they meet, so the side only ever moves outward.
pub fn Side.simplify(edit self, max_corners: Int) {
  require max_corners >= 1

  while @corners.size > max_corners { self = @without_edge(@cheapest_edge()) }
}

// The edge whose removal adds the least area. Any edge would be safe, so floats are good enough.
fn Side.cheapest_edge(self) -> Size {
  require @corners.size >= 2

  var cheapest: Size = 0, least_area = F64.infinity()
  for at in 0..@corners.size - 1 {
    (incoming, edge, outgoing) = @edges_around(at)
    area = F64(incoming.cross(edge)) * F64(edge.cross(outgoing)) / F64(incoming.cross(outgoing))
    if area < least_area { (cheapest, least_area) = (at, area) }
  }

  cheapest
}

fn Side.without_edge(self, at: Size) -> Side {
  require at + 1 < @corners.size

  apex = @apex(at)
  var simpler = Side.new(if at == 0 { apex } else { @first() })
  simpler.corners.reserve(@corners.size)
  for index in 1..@corners.size {
    simpler.include(if at <= index <= at + 1 { apex } else { @corners[index] })
  }

  simpler
}

// Where the neighbors of an edge would meet, rounded outward.
fn Side.apex(self, at: Size) -> Corner {
  require at + 1 < @corners.size

  (incoming, edge, outgoing) = @edges_around(at)
  (part, whole) = (edge.cross(outgoing), incoming.cross(outgoing))
  run = part.mul_div(incoming.run, whole, :ceiling) else panic("the apex is beside its edge")
  rise = part.mul_div(incoming.rise, whole, :floor) else panic("the apex is beside its edge")
  Corner { value: @corners[at].value + Int(run), rate: @corners[at].rate + Int(rise) }
}

// The edge that starts at a corner, with the ones before and after it. A side comes in level to its
// first corner, and goes straight up from its last.
fn Side.edges_around(self, at: Size) -> (Edge, Edge, Edge) {
  require at + 1 < @corners.size

  (start, end) = (@corners[at], @corners[at + 1])
  incoming = if at > 0 { @corners[at - 1].to(start) } else { Edge { run: 1, rise: 0 } }
  outgoing = if at + 2 < @corners.size {
    end.to(@corners[at + 2])
  } else {
    Edge { run: 0, rise: 1 }
  }

  (incoming, start.to(end), outgoing)
}
