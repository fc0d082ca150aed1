// The rules that a tolerance checks against a whole line of the grid. Comparing neighbors would let
// small slips add up unseen.

part proofs/drift

import ./grid { line_from }
import ./hull { ascend, depth, is_edge, upper_hull }
import ./line { Line, sample_is_on_line }
import ./promise { Promise, Rule }
import ./sag { sag }
import ./tables { Sample, Table }
import ./violation {
  Evidence, Violation, are_true, is_broken_at, is_strongest, outranks, precedes, shows_broken,
}

pub fn drift_violations(values: Table, promise: Promise, axis: Size) -> Map<Size, Violation> {
  proved require axis < values.grid.axes.size and promise.is_about_whole_lines()
  claim every point, found in result { found.is_true_at(values, promise, axis, point) }

  claim every point in 0..values.grid.size() {
    result.has(point) == is_broken_at(values, axis, promise, point)
  }

  var found = Map<Size, Violation>()
  for start in 0..values.grid.size() {
    invariant every point in 0..values.grid.size() {
      if values.grid.moved(point, axis, 0) < start and is_broken_at(values, axis, promise, point) {
        found.has(point)
      }
    }

    proof line_from(values.grid, start, axis)
    if values.grid.position(start, axis) != 0 { continue }
    line = Line { values, axis, from: start }
    if promise.rule is :diminishing_increments {
      add_bends(line, promise, edit found)
    } else {
      add_reversals(line, promise, edit found)
    }
  }

  found
}

// Compares each point with the peak, which is the earlier point that has gone furthest in the
// promised direction.
fn add_reversals(line: Line, promise: Promise, edit found: Map<Size, Violation>) {
  proved require line.is_valid() and are_true(found, line.values, promise, line.axis)
  proved require promise.tolerance is not none
    and promise.rule is :never_decreases | :never_increases
  claim has_added(old found, found, line, promise, line.size())

  proof first_is_unbroken(line, promise)
  var peak: Size = 0
  for at in 1..line.size() {
    // No earlier point has gone further than the peak.
    invariant is_peak(line, promise.rule, peak, at)
    invariant has_added(old found, found, line, promise, at)

    rise = i128(line.result(at)) - line.result(peak)
    setback = if promise.rule is :never_decreases { -rise } else { rise }
    excess = setback - promise.tolerance_or_zero()
    proof peak_decides(line, promise, peak, at)
    if excess > 0 {
      violation = Violation { promise, evidence: :step(line.sample(peak), line.sample(at)), excess }
      prove violation.is_true_at(line.values, promise, line.axis, line.point(at))
      found[line.point(at)] = violation
    }

    // A tie moves the peak too, so that the evidence is the nearest.
    if setback <= 0 { peak = at }
  }
}

// Compares each point with the edge of the line's upper hull that passes over it.
fn add_bends(line: Line, promise: Promise, edit found: Map<Size, Violation>) {
  proved require line.is_valid() and are_true(found, line.values, promise, line.axis)
  proved require promise.tolerance is not none and promise.rule is :diminishing_increments
  claim has_added(old found, found, line, promise, line.size())

  points = List.filled_by(line.size(), at => (line.input(at), line.result(at)))
  hull = upper_hull(points)
  proof first_is_unbroken(line, promise)
  for edge in 1..hull.size {
    invariant has_added(old found, found, line, promise, hull[edge - 1] + 1)

    (before, after) = (hull[edge - 1], hull[edge])
    for at in before + 1..after {
      invariant has_added(old found, found, line, promise, at)

      if violation_under_edge(line, promise, points, before, at, after) is some(violation) {
        found[line.point(at)] = violation
      }
    }

    proof edge_decides(line, promise, points, before, after, after)
  }
}

// Returns the violation at a point, if it's too far below the hull's edge from `before` to `after`.
fn violation_under_edge(
  line: Line,
  promise: Promise,
  points: [(Int, Int)],
  before: Size,
  at: Size,
  after: Size,
) -> Violation? {
  proved require are_points_of(points, line)
    and is_edge(points, before, after, points.size)
    and before < at < after
  proved require promise.tolerance is not none and promise.rule is :diminishing_increments
  claim (result is not none) == is_broken_at(line.values, line.axis, promise, line.point(at))
  claim if result is some(found) {
    found.is_true_at(line.values, promise, line.axis, line.point(at))
  }

  proof edge_decides(line, promise, points, before, at, after)
  excess = sag(points[before], points[at], points[after]) - promise.tolerance_or_zero()
  if excess <= 0 { return none }
  proof edge_is_strongest(line, points, before, at, after)
  proof samples_ascend(line, before, at)
  proof samples_ascend(line, at, after)
  evidence = Evidence.bend(line.sample(before), line.sample(at), line.sample(after))
  Violation { promise, evidence, excess }
}
