// The rules that a tolerance checks against a whole line of the grid. Comparing neighbors would let
// small slips add up unseen.

import ./hull { upper_hull }
import ./line { Line }
import ./neighbors { sag }
import ./promise { Promise }
import ./tables { Table }
import ./violation { Evidence, Violation }

pub fn drift_violations(values: Table, promise: Promise, axis: Size) -> Map<Size, Violation> {
  proved require axis < values.grid.axes.size and promise.is_about_whole_lines()

  var found = Map<Size, Violation>()
  for start in 0..values.grid.size() {
    if values.grid.position(start, axis) != 0 { continue }
    line = Line { values, axis, from: start }
    if promise.rule is :diminishing_increments {
      add_bends(line, promise, edit found)
    } else {
      add_reversals(line, promise, edit found)
    }
  }

  found
}

// Compares each point with the peak, which is the earlier point that has gone furthest in the
// promised direction.
fn add_reversals(line: Line, promise: Promise, edit found: Map<Size, Violation>) {
  var peak: Size = 0
  for at in 1..line.size() {
    rise = i128(line.result(at)) - line.result(peak)
    setback = if promise.rule is :never_decreases { -rise } else { rise }
    excess = setback - promise.slack()
    if excess > 0 {
      found[line.point(at)] = Violation {
        promise,
        evidence: :step(line.sample(peak), line.sample(at)),
        excess,
      }
    }

    // A tie moves the peak too, so that the evidence is the nearest.
    if setback <= 0 { peak = at }
  }
}

// Compares each point with the edge of the line's upper hull that passes over it.
fn add_bends(line: Line, promise: Promise, edit found: Map<Size, Violation>) {
  points = List.filled_by(line.size(), at => (line.input(at), line.result(at)))
  hull = upper_hull(points)
  for edge in 1..hull.size {
    (before, after) = (hull[edge - 1], hull[edge])
    for at in before + 1..after {
      excess = sag(points[before], points[at], points[after]) - promise.slack()
      if excess <= 0 { continue }
      evidence = Evidence.bend(line.sample(before), line.sample(at), line.sample(after))
      found[line.point(at)] = Violation { promise, evidence, excess }
    }
  }
}
