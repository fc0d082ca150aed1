// Why the hull's edges pass over every point.

part of hull

// Whether the positions start at the first point, and each edge is over all the points up to its
// end.
spec fn is_chain(points: [(Int, Int)], hull: [Size]) -> Bool {
  (hull.first() else 0) == 0
    and every edge in 1..hull.size { is_edge(points, hull[edge - 1], hull[edge], hull[edge] + 1) }
}

// A point's depths below the three sides of a triangle determine each other.
proof fn depths_relate(a: (Int, Int), b: (Int, Int), c: (Int, Int), p: (Int, Int)) {
  claim depth(a, p, c) * (b.0 - a.0) == depth(a, p, b) * (c.0 - a.0) + depth(a, b, c) * (p.0 - a.0)
  claim depth(a, p, c) * (c.0 - b.0) == depth(b, p, c) * (c.0 - a.0) + depth(a, b, c) * (c.0 - p.0)
  claim depth(b, p, c) * (b.0 - a.0) == depth(a, p, b) * (c.0 - b.0) + depth(a, b, c) * (p.0 - b.0)
}

proof fn sagging_corner(a: (Int, Int), b: (Int, Int), c: (Int, Int), p: (Int, Int)) {
  require a.0 < b.0 < c.0, depth(a, b, c) > 0
  claim if a.0 < p.0 and depth(a, p, b) >= 0 { depth(a, p, c) > 0 }
  claim if p.0 < c.0 and depth(b, p, c) >= 0 { depth(a, p, c) > 0 }

  depths_relate(a, b, c, p)
}

proof fn taut_corner(a: (Int, Int), b: (Int, Int), c: (Int, Int), p: (Int, Int)) {
  require a.0 < b.0 < c.0, depth(a, b, c) <= 0
  claim if p.0 <= b.0 and depth(a, p, b) >= 0 { depth(b, p, c) >= 0 }
  claim if p.0 >= b.0 and depth(b, p, c) >= 0 { depth(a, p, b) >= 0 }

  depths_relate(a, b, c, p)
}

proof fn edges_merge(points: [(Int, Int)], a: Int, b: Int, c: Int) {
  require ascend(points), passes_over(points, a, b), passes_over(points, b, c)
  require depth(points[a], points[b], points[c]) > 0
  claim passes_over(points, a, c)

  prove every i in a + 1..c { depth(points[a], points[i], points[c]) > 0 } by {
    sagging_corner(points[a], points[b], points[c], points[i])
  }
}

proof fn edge_follows(points: [(Int, Int)], a: Int, b: Int, c: Int) {
  require ascend(points), is_edge(points, a, b, b + 1), passes_over(points, b, c)
  require depth(points[a], points[b], points[c]) <= 0
  claim is_edge(points, b, c, c + 1)

  prove every i in 0..c + 1 { depth(points[b], points[i], points[c]) >= 0 } by {
    taut_corner(points[a], points[b], points[c], points[i])
  }
}

// The points after an edge are under the next one, which is no steeper.
proof fn edge_covers_all(points: [(Int, Int)], hull: [Size], edge: Int) {
  require ascend(points), is_chain(points, hull), 1 <= edge < hull.size
  require hull[hull.size - 1] == points.size - 1
  claim is_edge(points, hull[edge - 1], hull[edge], points.size)
  decreases hull.size - edge

  if edge == hull.size - 1 { return }
  edge_covers_all(points, hull, edge + 1)
  (a, b, c) = (points[hull[edge - 1]], points[hull[edge]], points[hull[edge + 1]])
  prove every i in 0..points.size { depth(a, points[i], b) >= 0 } by {
    taut_corner(a, b, c, points[i])
  }
}
