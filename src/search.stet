// Finds every violation of one promise.

import ./axis { max_points }
import ./drift { drift_violations }
import ./neighbors { bend_violation, step_violation }
import ./plan { Plan }
import ./promise { Promise }
import ./splits { split_violations }
import ./tables { Table }
import ./violation { Violation, is_broken_at }

// Returns the violations by the point that each is found at. A splitting promise needs its plan.
pub fn violations(
  values: Table,
  promise: Promise,
  axis: Size,
  plans: Map<Promise, Plan>,
) -> Map<Size, Violation> {
  require axis < values.grid.axes.size
  proved require if promise.rule is :no_gain_from_splitting {
    has_plan(plans, values, promise, axis)
  }

  claim every point, found in result { found.is_true_at(values, promise, axis, point) }

  claim every point in 0..values.grid.size() {
    result.has(point) == is_broken_at(values, axis, promise, point)
  }

  if promise.rule is :no_gain_from_splitting {
    plan = plans.get(promise) else panic("each search for splits has been planned")
    return split_violations(values, promise, axis, plan)
  }

  if promise.is_about_whole_lines() { return drift_violations(values, promise, axis) }

  var found = Map<Size, Violation>()
  for point in 0..values.grid.size() {
    here = if promise.rule is :diminishing_increments {
      bend_violation(values, promise, axis, point)
    } else {
      step_violation(values, promise, axis, point)
    }

    if here is some(violation) { found[point] = violation }
  }

  found
}

pub spec fn has_plan(
  plans: Map<Promise, Plan>,
  values: Table,
  promise: Promise,
  axis: Size,
) -> Bool {
  plans.get(promise) is some(plan)
    and plan.is_for(values, axis, promise.tolerance_or_zero())
    and plan.totals() < max_points
}
