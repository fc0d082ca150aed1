// Finds the promises for which a grid has nothing to compare.

part proofs/untested

import ./axis { Axis }
import ./checks { Check, are_checks_of }
import ./grid { Grid }
import ./promise { Promise, Rule }
import ./tables { Table }
import ./violation { Evidence, Part, is_kept, quantity, shows_broken }

pub fn untested(grid: Grid, checks: [Check]) -> List<Promise> {
  proved require every check in checks { grid.axis_named(check.promise.axis) == check.axis }
  claim every promises: List<Promise> {
    if are_checks_of(checks, promises) { are_untested(result, grid, promises) }
  }

  checks.filter_map(check => {
    if is_untestable(grid.axes[check.axis], check.promise.rule) { check.promise } else { none }
  })
}

// Whether an axis has too few values for a rule, or for splitting, values that are too close
// together.
fn is_untestable(axis: Axis, rule: Rule) -> Bool {
  claim result == has_nothing_to_compare(axis.values, rule)

  values = axis.values
  match rule {
    :never_decreases | :never_increases | :no_cliffs(_) => values.size == 1
    :diminishing_increments => values.size < 3
    :no_gain_from_splitting => {
      smallest = values.get(values.partition_point(each => each <= 0)) else return true
      values[values.size - 1] < 2 * i128(smallest)
    }
  }
}

// A split has at least two parts, so its whole is at least twice one of them.
pub spec fn has_nothing_to_compare(values: [Int], rule: Rule) -> Bool {
  match rule {
    :never_decreases | :never_increases | :no_cliffs(_) => values.size == 1
    :diminishing_increments => values.size < 3
    :no_gain_from_splitting => every smaller in values {
      smaller <= 0 or every whole in values { whole < 2 * smaller }
    }
  }
}

pub spec fn is_untested(grid: Grid, promise: Promise) -> Bool {
  grid.axis_named(promise.axis) is some(axis)
    and has_nothing_to_compare(grid.axes[axis].values, promise.rule)
}

// Whether a list has just the promises that a grid can't test.
pub spec fn are_untested(listed: [Promise], grid: Grid, promises: [Promise]) -> Bool {
  (every promise in listed { promises.has(promise) and is_untested(grid, promise) })
    and (every promise in promises { listed.has(promise) or not is_untested(grid, promise) })
    and are_as_given(listed, promises)
}

// Whether promises are listed once each, and in the order in which they were first given.
pub spec fn are_as_given(listed: [Promise], promises: [Promise]) -> Bool {
  every j in 0..listed.size {
    every i in 0..j {
      promises.find(listed[i]) is some(a) and promises.find(listed[j]) is some(b) and a < b
    }
  }
}
