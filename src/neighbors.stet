// The rules that are checked by comparing a point with its neighbors along an axis.

import ./promise { Promise, Rate }
import ./sag { sag }
import ./tables { Table }
import ./violation { Evidence, Violation, is_broken_at, is_just_before }

pub fn neighbor_violations(values: Table, promise: Promise, axis: Size) -> Map<Size, Violation> {
  require axis < values.grid.axes.size
  proved require promise.rule is not :no_gain_from_splitting and not promise.is_about_whole_lines()
  claim every point, found in result { found.is_true_at(values, promise, axis, point) }

  claim every point in 0..values.grid.size() {
    result.has(point) == is_broken_at(values, axis, promise, point)
  }

  // Each rule has its own loop, which is faster than choosing between them at every point.
  var found = Map<Size, Violation>()
  if promise.rule is :diminishing_increments {
    for point in 0..values.grid.size() {
      if bend_violation(values, promise, axis, point) is some(violation) {
        found[point] = violation
      }
    }
  } else {
    for point in 0..values.grid.size() {
      if step_violation(values, promise, axis, point) is some(violation) {
        found[point] = violation
      }
    }
  }

  found
}

// Returns the violation in the step that leads up to a point, if there is one.
fn step_violation(values: Table, promise: Promise, axis: Size, point: Size) -> Violation? {
  require axis < values.grid.axes.size, point < values.grid.size()
  proved require promise.rule is :never_decreases | :never_increases | :no_cliffs(_)
  proved require not promise.is_about_whole_lines()
  claim (result is not none) == is_broken_at(values, axis, promise, point)
  claim if result is some(found) { found.is_true_at(values, promise, axis, point) }

  position = values.grid.position(point, axis)
  if position == 0 { return none }
  before = values.grid.moved(point, axis, position - 1)
  inputs = values.grid.axes[axis].values
  rise = i128(values.results[point]) - values.results[before]
  run = i128(inputs[position]) - inputs[position - 1]
  off_by = match promise.rule {
    :never_decreases => -rise
    :never_increases => rise
    :no_cliffs(rate) => cliff_height(rise.abs(), run, rate)
    else => panic("only these rules are about one step")
  }

  // Without this step, the proof needs a long search.
  prove is_just_before(values, axis, values.sample(before), values.sample(point))
  if off_by <= 0 { return none }  // Most steps pass, and are quicker without the tolerance.
  excess = off_by - promise.tolerance_or_zero()
  if excess <= 0 { return none }
  Violation { promise, evidence: :step(values.sample(before), values.sample(point)), excess }
}

// How much of a change is beyond what a rate allows for the distance, rounded up.
fn cliff_height(change: i128, distance: i128, rate: Rate) -> i128 {
  require change >= 0, 0 < distance <= u64.max_value()
  claim (result > 0) == (change * rate.per > rate.change * distance)
  claim (change - result) * rate.per <= rate.change * distance < (change - result + 1) * rate.per

  change - distance * rate.change / rate.per
}

// Returns the violation if the step after a point is steeper than the step before it.
fn bend_violation(values: Table, promise: Promise, axis: Size, point: Size) -> Violation? {
  require axis < values.grid.axes.size, point < values.grid.size()
  proved require promise.rule is :diminishing_increments and promise.tolerance is none
  claim (result is not none) == is_broken_at(values, axis, promise, point)
  claim if result is some(found) { found.is_true_at(values, promise, axis, point) }

  position = values.grid.position(point, axis)
  inputs = values.grid.axes[axis].values
  if position == 0 or position == inputs.size - 1 { return none }
  before = values.grid.moved(point, axis, position - 1)
  after = values.grid.moved(point, axis, position + 1)
  excess = sag(
    (inputs[position - 1], values.results[before]),
    (inputs[position], values.results[point]),
    (inputs[position + 1], values.results[after]),
  )

  if excess <= 0 { return none }
  evidence = Evidence.bend(values.sample(before), values.sample(point), values.sample(after))
  Violation { promise, evidence, excess }
}
