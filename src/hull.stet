// The upper hull of some points, which is the path of a string that's pulled tight over them. Of
// all the straight lines between two points, the hull's edge is the one that passes highest.

part proofs/hull

import ./sag { sag }

// Takes inputs with their results, in ascending order of input, and returns the positions of those
// that the hull touches. That includes any in the middle of a straight stretch, so an edge's ends
// are the nearest of the pairs that tie.
pub fn upper_hull(points: [(Int, Int)]) -> List<Size> {
  proved require points.size >= 1 and ascend(points)
  claim result.size >= 1 and result[0] == 0 and result[result.size - 1] == points.size - 1
  claim every edge in 1..result.size {
    is_edge(points, result[edge - 1], result[edge], points.size)
  }

  var hull = List<Size>()
  for at, point in points {
    invariant is_chain(points, hull) and (hull.last() else -1) == at - 1

    // Each point is removed at most once, so the time is linear.
    while hull.size >= 2
        and sag(points[hull[hull.size - 2]], points[hull[hull.size - 1]], point) > 0 {
      invariant is_chain(points, hull) and (at == 0 or hull.size >= 1)
      invariant if hull.last() is some(top) { top < at and passes_over(points, top, at) }
      decreases hull.size

      proof edges_merge(points, hull[hull.size - 2], hull[hull.size - 1], at)
      hull.truncate(hull.size - 1)
    }

    if hull.size >= 2 {
      proof edge_follows(points, hull[hull.size - 2], hull[hull.size - 1], at)
    }

    hull.push(at)
  }

  prove every edge in 1..hull.size { is_edge(points, hull[edge - 1], hull[edge], points.size) } by {
    edge_covers_all(points, hull, edge)
  }

  hull
}

pub spec fn ascend(points: [(Int, Int)]) -> Bool {
  every j in 0..points.size {
    every i in 0..j { points[i].0 < points[j].0 }
  }
}

// Whether no point before `end` is above the straight line through two points, and none between the
// two is on it.
pub spec fn is_edge(points: [(Int, Int)], a: Int, c: Int, end: Int) -> Bool {
  passes_over(points, a, c)
    and end <= points.size
    and every i in 0..end { depth(points[a], points[i], points[c]) >= 0 }
}

pub spec fn passes_over(points: [(Int, Int)], a: Int, c: Int) -> Bool {
  0 <= a < c < points.size and every i in a + 1..c { depth(points[a], points[i], points[c]) > 0 }
}

// How far b is below the straight line through a and c, times the distance from a to c.
pub spec fn depth(a: (Int, Int), b: (Int, Int), c: (Int, Int)) -> Int {
  (c.1 - b.1) * (b.0 - a.0) - (b.1 - a.1) * (c.0 - b.0)
}
