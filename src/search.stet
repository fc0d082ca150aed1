// Finds every violation of one promise.

import ./axis { max_points }
import ./neighbors { bend_violation, step_violation }
import ./promise { Promise }
import ./splits { split_violations, totals_to_search }
import ./tables { Table }
import ./violation { Violation, is_broken_at }

// Returns the violations by the point that each is found at.
pub fn violations(values: Table, promise: Promise, axis: Size) -> Map<Size, Violation> {
  require axis < values.grid.axes.size
  proved require if promise.rule is :no_gain_from_splitting {
    totals_to_search(values.grid.axes[axis].values) < max_points
  }

  claim every point, found in result { found.is_true_at(values, promise, axis, point) }

  claim every point in 0..values.grid.size() {
    result.has(point) == is_broken_at(values, axis, promise.rule, point)
  }

  if promise.rule is :no_gain_from_splitting { return split_violations(values, promise, axis) }
  var found = Map<Size, Violation>()
  for point in 0..values.grid.size() {
    here = if promise.rule is :diminishing_increments {
      bend_violation(values, promise, axis, point)
    } else {
      step_violation(values, promise, axis, point)
    }

    if here is some(violation) { found[point] = violation }
  }

  found
}
