// Lemmas for simplify.stet.

part of side

// Three edges that follow each other along a side.
spec fn are_turning(incoming: Edge, edge: Edge, outgoing: Edge) -> Bool {
  incoming.run > 0
    and incoming.rise >= 0
    and edge.run > 0
    and edge.rise > 0
    and outgoing.run >= 0
    and outgoing.rise > 0
    and incoming.cross(edge) > 0
    and edge.cross(outgoing) > 0
}

// The apex is part / whole of `incoming` past the edge's start, and rest / whole of `outgoing`
// short of its end.
proof fn apex_is_beside_edge(incoming: Edge, edge: Edge, outgoing: Edge) {
  require are_turning(incoming, edge, outgoing)

  spec part = edge.cross(outgoing)
  spec rest = incoming.cross(edge)
  spec whole = incoming.cross(outgoing)
  claim part * incoming.run + rest * outgoing.run == whole * edge.run
  claim part * incoming.rise + rest * outgoing.rise == whole * edge.rise
  claim whole > 0
  claim 0 <= part * incoming.run <= whole * edge.run <= whole * (8 * extent)
  claim 0 <= part * incoming.rise <= whole * edge.rise <= whole * (8 * extent)

  scaling_keeps_order(edge.rise, 8 * extent, whole)
}

// Whether this side allows all that another one does.
spec fn Side.covers(self, other: Side) -> Bool {
  every plane: HalfPlane {
    if @is_behind(plane) { other.is_behind(plane) }
  }
}

spec fn has_all_but_edge(plane: HalfPlane, corners: [Corner], at: Int) -> Bool {
  every i, corner in corners { at <= i <= at + 1 or plane.has(corner) }
}

// Whether an offset from the edge's start leads to its exact apex, or outward from there.
spec fn is_past_apex(offset: Edge, incoming: Edge, edge: Edge, outgoing: Edge) -> Bool {
  (part, whole) = (edge.cross(outgoing), incoming.cross(outgoing))
  offset.run * whole >= part * incoming.run and offset.rise * whole <= part * incoming.rise
}

// How much nearer an edge leads to leaving a half-plane.
spec fn gain(plane: HalfPlane, edge: Edge) -> Int { plane.weigh(edge.run, edge.rise) }

// Each end of the edge is no nearer to leaving a half-plane than either its neighbor or the apex
// is.
proof fn apex_gains(plane: HalfPlane, offset: Edge, incoming: Edge, edge: Edge, outgoing: Edge) {
  require plane.is_outward(),
    are_turning(incoming, edge, outgoing),
    is_past_apex(offset, incoming, edge, outgoing)
  claim gain(plane, incoming) < 0 or gain(plane, offset) >= 0
  claim gain(plane, outgoing) > 0 or gain(plane, offset) >= gain(plane, edge)

  (part, rest, whole) = (edge.cross(outgoing), incoming.cross(edge), incoming.cross(outgoing))
  prove gain(plane, offset) * whole >= part * gain(plane, incoming)

  prove gain(plane, edge) * whole == part * gain(plane, incoming) + rest * gain(plane, outgoing)
}

proof fn apex_covers_edge(
  corners: [Corner],
  at: Int,
  apex: Corner,
  incoming: Edge,
  edge: Edge,
  outgoing: Edge,
) {
  require 0 <= at, at + 1 < corners.size, edge == corners[at].to(corners[at + 1])
  require if at > 0 {
    incoming == corners[at - 1].to(corners[at])
  } else {
    incoming == Edge { run: 1, rise: 0 }
  }

  require if at + 2 < corners.size {
    outgoing == corners[at + 1].to(corners[at + 2])
  } else {
    outgoing == Edge { run: 0, rise: 1 }
  }

  require are_turning(incoming, edge, outgoing),
    is_past_apex(corners[at].to(apex), incoming, edge, outgoing)
  claim every plane: HalfPlane {
    if plane.is_outward() and plane.has(apex) and has_all_but_edge(plane, corners, at) {
      plane.has_all(corners)
    }
  } by {
    apex_gains(plane, corners[at].to(apex), incoming, edge, outgoing)
  }
}

proof fn covering_keeps_limits(side: Side, other: Side) {
  require side.covers(other)
  claim side.first().rate <= other.first().rate and side.last().value >= other.last().value

  prove side.is_behind(wall_of(side)) and side.is_behind(floor_of(side))
}
