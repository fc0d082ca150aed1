// Finds every violation of one promise.

import ./neighbors { step_violation }
import ./promise { Promise }
import ./tables { Table }
import ./violation { Violation, shows_broken }

// Returns the violations by the point that each is found at.
pub fn violations(values: Table, promise: Promise, axis: Size) -> Map<Size, Violation> {
  require axis < values.grid.axes.size
  claim every point, found in result {
    point < values.grid.size()
      and found.promise == promise
      and shows_broken(values, axis, promise.rule, found.evidence)
  }

  var found = Map<Size, Violation>()
  for point in 0..values.grid.size() {
    if step_violation(values, promise, axis, point) is some(violation) { found[point] = violation }
  }

  found
}
