// The upper hull of some points, which is the path of a string that's pulled tight over them. Of
// all the straight lines between two points, the hull's edge is the one that passes highest.

import ./neighbors { sag }

// Takes inputs with their results, in ascending order of input, and returns the positions of those
// that the hull touches. That includes any in the middle of a straight stretch, so an edge's ends
// are the nearest of the pairs that tie.
pub fn upper_hull(points: [(Int, Int)]) -> List<Size> {
  var hull = List<Size>()
  for at, point in points {
    // Each point is removed at most once, so the time is linear.
    while hull.size >= 2
        and sag(points[hull[hull.size - 2]], points[hull[hull.size - 1]], point) > 0 {
      hull.truncate(hull.size - 1)
    }

    hull.push(at)
  }

  hull
}
