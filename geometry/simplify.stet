// Reduces the number of corners on a side.

part of side

// Removes edges until there are at most this many corners. An edge goes by extending its neighbors
// until they meet, so the side only ever moves outward.
pub fn Side.simplify(edit self, max_corners: Int) {
  require max_corners >= 1
  claim @corners.size <= max_corners
  claim if (old self).corners.size <= max_corners { identical(self, old self) }
  claim @is_within_box_of(old self)
  claim @first().rate == (old self).first().rate and @last().value == (old self).last().value
  claim every state: State {
    if (old self).allows(state) { @allows(state) }
  }

  while @corners.size > max_corners {
    decreases @corners.size

    simpler = @without_edge(@cheapest_edge())
    proof covering_keeps_limits(simpler, self)
    self = simpler
  }
}

// The edge whose removal adds the least area. Any edge would be safe, so floats are good enough.
fn Side.cheapest_edge(self) -> Size {
  require @corners.size >= 2
  claim result + 1 < @corners.size

  var cheapest: Size = 0, least_area = F64.infinity()
  for at in 0..@corners.size - 1 {
    (incoming, edge, outgoing) = @edges_around(at)
    area = F64(incoming.cross(edge)) * F64(edge.cross(outgoing)) / F64(incoming.cross(outgoing))
    if area < least_area { (cheapest, least_area) = (at, area) }
  }

  cheapest
}

fn Side.without_edge(self, at: Size) -> Side {
  require at + 1 < @corners.size
  claim result.corners.size < @corners.size
  claim result.is_within_box_of(self) and result.covers(self)

  apex = @apex(at)
  var simpler = Side.new(if at == 0 { apex } else { @first() })
  simpler.corners.reserve(@corners.size)
  for index in 1..@corners.size {
    invariant simpler.last().value
      == if at < index <= at + 2 { apex.value } else { @corners[index - 1].value }
    invariant simpler.corners.size <= if index > at + 1 { index - 1 } else { index }
    invariant every plane: HalfPlane {
      if simpler.is_behind(plane) {
        has_all_but_edge(plane, @corners[..index], at) and (index <= at or plane.has(apex))
      }
    }

    if index == at + 1 { continue }
    simpler.include(if index == at { apex } else { @corners[index] })
  }

  simpler
}

// Where the neighbors of an edge would meet, rounded outward.
fn Side.apex(self, at: Size) -> Corner {
  require at + 1 < @corners.size
  claim @corners[at].value <= result.value <= @corners[at + 1].value
  claim @corners[at].rate <= result.rate <= @corners[at + 1].rate
  claim every plane: HalfPlane {
    if plane.is_outward() and plane.has(result) and has_all_but_edge(plane, @corners, at) {
      plane.has_all(@corners)
    }
  }

  (incoming, edge, outgoing) = @edges_around(at)
  offset = apex_offset(incoming, edge, outgoing)
  apex = Corner { value: @corners[at].value + offset.run, rate: @corners[at].rate + offset.rise }
  proof apex_covers_edge(@corners, at, apex, incoming, edge, outgoing)
  apex
}

// The way from the start of an edge to its apex.
fn apex_offset(incoming: Edge, edge: Edge, outgoing: Edge) -> Edge {
  proved require are_turning(incoming, edge, outgoing)
  claim 0 <= result.run <= edge.run and 0 <= result.rise <= edge.rise
  claim is_past_apex(result, incoming, edge, outgoing)

  (part, whole) = (edge.cross(outgoing), incoming.cross(outgoing))
  proof apex_is_beside_edge(incoming, edge, outgoing)
  run = scale(incoming.run, part, whole, :ceiling)
  rise = scale(incoming.rise, part, whole, :floor)
  Edge { run: Int(run), rise: Int(rise) }
}

// Returns length * part / whole, whose product may be too large for an i128.
fn scale(length: Int, part: i128, whole: i128, rounding: Round) -> i128 {
  require length >= 0, part >= 0, whole > 0
  proved require part * length <= whole * (8 * extent)
  claim if rounding is :ceiling { (result - 1) * whole < part * length <= result * whole }
  claim if rounding is :floor { result * whole <= part * length < (result + 1) * whole }

  // With a fraction that's under 1, `mul_div` is known to have an answer.
  (times, fraction) = (part / whole, part % whole)
  times * length + (i128(length).mul_div(fraction, whole, rounding) else never)
}

// The edge that starts at a corner, with the ones before and after it. A side comes in level to its
// first corner, and goes straight up from its last.
fn Side.edges_around(self, at: Size) -> (Edge, Edge, Edge) {
  require at + 1 < @corners.size
  claim are_turning(result.0, result.1, result.2)

  (start, end) = (@corners[at], @corners[at + 1])
  incoming = if at > 0 { @corners[at - 1].to(start) } else { Edge { run: 1, rise: 0 } }
  outgoing = if at + 2 < @corners.size {
    end.to(@corners[at + 2])
  } else {
    Edge { run: 0, rise: 1 }
  }

  (incoming, start.to(end), outgoing)
}
