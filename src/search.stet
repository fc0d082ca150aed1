// Finds every violation of one promise.

import ./checks { Check }
import ./drift { drift_violations }
import ./neighbors { neighbor_violations }
import ./splits { split_violations }
import ./tables { Table }
import ./violation { Violation, is_broken_at }

// Returns the violations by the point that each is found at.
pub fn violations(values: Table, check: Check) -> Map<Size, Violation> {
  proved require check.is_for(values)
  claim every point, found in result { found.is_true_at(values, check.promise, check.axis, point) }

  claim every point in 0..values.grid.size() {
    result.has(point) == is_broken_at(values, check.axis, check.promise, point)
  }

  match check.method {
    :neighbors => neighbor_violations(values, check.promise, check.axis)
    :whole_lines => drift_violations(values, check.promise, check.axis)
    :splits(plan) => split_violations(values, check.promise, check.axis, plan)
  }
}
