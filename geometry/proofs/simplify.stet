// Lemmas for simplify.stet.

part of side

// Three edges that follow each other along a side.
spec fn are_turning(incoming: Edge, edge: Edge, outgoing: Edge) -> Bool {
  incoming.run > 0
    and incoming.rise >= 0
    and edge.run > 0
    and edge.rise > 0
    and outgoing.run >= 0
    and outgoing.rise > 0
    and incoming.cross(edge) > 0
    and edge.cross(outgoing) > 0
}

// The apex is part / whole of `incoming` past the edge's start, and rest / whole of `outgoing`
// short of its end.
proof fn apex_is_beside_edge(incoming: Edge, edge: Edge, outgoing: Edge) {
  require are_turning(incoming, edge, outgoing)

  spec part = edge.cross(outgoing)
  spec rest = incoming.cross(edge)
  spec whole = incoming.cross(outgoing)
  claim part * incoming.run + rest * outgoing.run == whole * edge.run
  claim part * incoming.rise + rest * outgoing.rise == whole * edge.rise
  claim whole > 0
  claim 0 <= part * incoming.run <= whole * edge.run <= whole * (8 * extent)
  claim 0 <= part * incoming.rise <= whole * edge.rise <= whole * (8 * extent)

  prove whole > 0
  scaling_keeps_order(edge.run, 8 * extent, whole)
  scaling_keeps_order(edge.rise, 8 * extent, whole)
}

proof fn rounded_quotient_fits(quotient: Int, dividend: Int, divisor: Int, most: Int) {
  require divisor > 0, 0 <= dividend <= divisor * most
  require (quotient - 1) * divisor < dividend < (quotient + 1) * divisor
  claim 0 <= quotient <= most
}
