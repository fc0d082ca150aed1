// Finds every violation of one promise.

import ./neighbors { bend_violation, step_violation }
import ./promise { Promise }
import ./tables { Table }
import ./violation { Violation, is_broken_at }

// Returns the violations by the point that each is found at.
pub fn violations(values: Table, promise: Promise, axis: Size) -> Map<Size, Violation> {
  require axis < values.grid.axes.size
  claim every point, found in result {
    point < values.grid.size() and found.is_true_of(values, promise, axis)
  }

  claim every point in 0..values.grid.size() {
    result.has(point) == is_broken_at(values, axis, promise.rule, point)
  }

  var found = Map<Size, Violation>()
  for point in 0..values.grid.size() {
    here = match promise.rule {
      :never_decreases | :never_increases | :no_cliffs(_) =>
        step_violation(values, promise, axis, point)
      :diminishing_increments => bend_violation(values, promise, axis, point)
    }

    if here is some(violation) { found[point] = violation }
  }

  found
}
