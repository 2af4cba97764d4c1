// Checks that a polygon's hole meets its outline, or lies inside it.
import ./geometry { Bounds, Position, Ring, contact, corner_before, is_on_edge, place_in_ring }

data Edge { start: Position, end: Position }

// The point that is `s / n` of the way along one edge, and `t / n` of the way along another.
spec data Crossing { s: Int, t: Int, n: Int }

spec fn cross_at(a: Edge, b: Edge, crossing: Crossing) -> Bool {
  Crossing { s, t, n } = crossing
  n > 0
    and 0 <= s <= n
    and 0 <= t <= n
    and a.start.latitude * (n - s) + a.end.latitude * s
      == b.start.latitude * (n - t) + b.end.latitude * t
    and a.start.longitude * (n - s) + a.end.longitude * s
      == b.start.longitude * (n - t) + b.end.longitude * t
}

spec fn share_a_point(a: Edge, b: Edge) -> Bool {
  is_on_edge(a.start, a.end, b.start)
    or is_on_edge(a.start, a.end, b.end)
    or is_on_edge(b.start, b.end, a.start)
    or is_on_edge(b.start, b.end, a.end)
    or any crossing: Crossing { cross_at(a, b, crossing) }
}

spec fn edge_to(ring: Ring, index: Int) -> Edge {
  Edge { start: corner_before(ring, index), end: corner_before(ring, index + 1) }
}

// Some point along the hole's edges is inside the outline, or on it.
pub spec fn hole_has_point_in_outline(hole: Ring, outline: Ring) -> Bool {
  (any corner in hole { place_in_ring(outline, corner) is not :outside })
    or any i in 0..hole.size, j in 0..outline.size {
      share_a_point(edge_to(hole, i), edge_to(outline, j))
    }
}

// A hole that meets no edge of the outline is all on one side of it, so one corner tells which.
pub fn hole_reaches_outline(hole: Ring, outline: Ring) -> Bool {
  claim if result { hole_has_point_in_outline(hole, outline) }

  place_in_ring(outline, hole[0]) is not :outside or any_meet(edges_of(hole), edges_of(outline))
}

fn edges_of(ring: Ring) -> List<Edge> {
  claim result.size == ring.size and every index, edge in result { edge == edge_to(ring, index) }

  List.filled_by(ring.size, index => {
    Edge { start: ring[if index > 0 { index - 1 } else { ring.size - 1 }], end: ring[index] }
  })
}

// `edges` run end to end. Each half of them is only tried against the others that come near it,
// since trying every pair would be slow for detailed rings.
fn any_meet(edges: [Edge], others: [Edge]) -> Bool {
  claim if result {
    any edge in edges, other in others { share_a_point(edge, other) }
  }

  if edges.size <= 1 or others.is_empty() {
    return edges.any(edge => others.any(other => edge.meets(other)))
  }

  bounds = Bounds.around([edges[0].start] + edges.map(edge => edge.end))
  near = others.filter(other => other.may_enter(bounds))
  any_meet(edges[..edges.size / 2], near) or any_meet(edges[edges.size / 2..], near)
}

fn Edge.may_enter(self, bounds: Bounds) -> Bool {
  max(@start.latitude, @end.latitude) >= bounds.south
    and min(@start.latitude, @end.latitude) <= bounds.north
    and max(@start.longitude, @end.longitude) >= bounds.west
    and min(@start.longitude, @end.longitude) <= bounds.east
}

fn Edge.meets(self, other: Edge) -> Bool {
  claim if result { share_a_point(self, other) }

  whole = @cross(other)
  if whole == 0 {
    // They're parallel, so they only meet if an end of one is on the other.
    return @has(other.start) or @has(other.end) or other.has(@start) or other.has(@end)
  }

  // Their lines meet at a fraction of the way along each.
  gap = Edge { start: @start, end: other.start }
  (s, t, n) = if whole > 0 {
    (gap.cross(other), gap.cross(self), whole)
  } else {
    (-gap.cross(other), -gap.cross(self), -whole)
  }

  prove if 0 <= s <= n and 0 <= t <= n { cross_at(self, other, Crossing { s, t, n }) }
  0 <= s <= n and 0 <= t <= n
}

fn Edge.has(self, position: Position) -> Bool { contact(@start, @end, position) is :touches }

// The cross product, which is 0 for parallel edges.
fn Edge.cross(self, other: Edge) -> i128 {
  i128(@end.longitude - @start.longitude) * (other.end.latitude - other.start.latitude)
    - i128(@end.latitude - @start.latitude) * (other.end.longitude - other.start.longitude)
}
