// The rules that a tolerance checks against a whole line of the grid. Comparing neighbors would let
// small slips add up unseen.

import ./line { Line }
import ./promise { Promise }
import ./tables { Table }
import ./violation { Violation }

pub fn drift_violations(values: Table, promise: Promise, axis: Size) -> Map<Size, Violation> {
  proved require axis < values.grid.axes.size and promise.is_about_whole_lines()

  var found = Map<Size, Violation>()
  for start in 0..values.grid.size() {
    if values.grid.position(start, axis) != 0 { continue }
    add_reversals(Line { values, axis, from: start }, promise, edit found)
  }

  found
}

// Compares each point with the peak, which is the earlier point that has gone furthest in the
// promised direction.
fn add_reversals(line: Line, promise: Promise, edit found: Map<Size, Violation>) {
  var peak: Size = 0
  for at in 1..line.size() {
    rise = i128(line.result(at)) - line.result(peak)
    setback = if promise.rule is :never_decreases { -rise } else { rise }
    excess = setback - promise.slack()
    if excess > 0 {
      found[line.point(at)] = Violation {
        promise,
        evidence: :step(line.sample(peak), line.sample(at)),
        excess,
      }
    }

    // A tie moves the peak too, so that the evidence is the nearest.
    if setback <= 0 { peak = at }
  }
}
