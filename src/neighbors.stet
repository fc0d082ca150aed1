// The rules that are checked by comparing a point with its neighbors along an axis.

import ./promise { Promise, Rate, Rule }
import ./tables { Table }
import ./violation { Evidence, Violation, shows_broken }

// Returns the violation in the step that leads up to a point, if there is one.
pub fn step_violation(values: Table, promise: Promise, axis: Size, point: Size) -> Violation? {
  require axis < values.grid.axes.size, point < values.grid.size()
  spec at = values.grid.position(point, axis)
  claim (result is not none)
    == (at > 0
      and shows_broken(
        values,
        axis,
        promise.rule,
        :step(values.sample(values.grid.moved(point, axis, at - 1)), values.sample(point)),
      ))
  claim if result is some(found) {
    found.promise == promise and shows_broken(values, axis, promise.rule, found.evidence)
  }

  position = values.grid.position(point, axis)
  if position == 0 { return none }
  before = values.grid.moved(point, axis, position - 1)
  inputs = values.grid.axes[axis].values
  rise = i128(values.results[point]) - values.results[before]
  run = i128(inputs[position]) - inputs[position - 1]
  excess = match promise.rule {
    :never_decreases => -rise
    :never_increases => rise
    :no_cliffs(rate) => rise.abs() - run * rate.change / rate.per
  }

  if excess <= 0 { return none }
  Violation { promise, evidence: :step(values.sample(before), values.sample(point)), excess }
}
