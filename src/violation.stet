// The evidence that a promise is broken, and what makes that evidence true.

part proofs/violation

import ./axis { NonNegative, Positive }
import ./grid { Grid }
import ./line { Line, sample_is_on_line }
import ./promise { Promise, Rule }
import ./tables { Sample, Table }

// The samples differ only in the promised axis. Those of a step or a bend ascend along it.
pub type Evidence =
  // A reversal or a cliff, between two neighbors. With a tolerance, a reversal's may be far apart.
  | step(Sample, Sample)
  // Three neighbors, where the second step is steeper than the first. With a tolerance, they may be
  // far apart.
  | bend(Sample, Sample, Sample)
  // A whole quantity, and the cheapest parts that add up to it, largest first.
  | split(Sample, List<Part>)

// A smaller order, and how many times it's placed.
pub data Part { sample: Sample, count: Positive }

// The excess is how far one result would have to move to mend this violation, or to bring it
// within the promise's tolerance, so it's at least 1.
pub data Violation { promise: Promise, evidence: Evidence, excess: i128 }

pub Violation is Shown {
  fn text(self) -> Text {
    match @evidence {
      :step(a, b) => "{a}, then {b}"
      :bend(a, b, c) => "{a}, then {b}, then {c}"
      :split(whole, parts) =>
        "{whole}, against {parts.map(each => "{each.count} of {each.sample}").join(" and ")}"
    }
  }
}

// The point that a violation belongs to, which is a step's end, a bend's middle or a split's whole.
pub fn Violation.found_at(self) -> read Sample {
  match @evidence {
    :step(_, sample) | :bend(_, sample, _) | :split(sample, _) => sample
  }
}

// The same for evidence that needn't be in a report.
pub spec fn Evidence.subject(self) -> Sample {
  match self {
    :step(_, sample) | :bend(_, sample, _) | :split(sample, _) => sample
  }
}

// The number of that point in a grid.
pub spec fn Violation.point_in(self, grid: Grid) -> Size {
  grid.point_of(@found_at().inputs) else 0
}

// One of that point's inputs.
pub spec fn Violation.input(self, axis: Size) -> Int { @found_at().inputs.get(axis) else 0 }

pub spec fn Violation.is_at(self, grid: Grid, point: Size) -> Bool {
  grid.point_of(@found_at().inputs) == point
}

pub spec fn Violation.is_true_at(
  self,
  values: Table,
  promise: Promise,
  axis: Size,
  point: Size,
) -> Bool {
  point < values.grid.size()
    and @is_at(values.grid, point)
    and @found_at() == values.sample(point)
    and @is_true_of(values, promise, axis)
}

// Whether each violation is real, and is listed under a point at which the promise is broken.
pub spec fn are_true(
  found: Map<Size, Violation>,
  values: Table,
  promise: Promise,
  axis: Size,
) -> Bool {
  require axis < values.grid.axes.size

  every point, violation in found {
    violation.is_true_at(values, promise, axis, point)
      and is_broken_at(values, axis, promise, point)
  }
}

// Whether the evidence is real, and the excess is the least amount that would mend it.
pub spec fn Violation.is_true_of(self, values: Table, promise: Promise, axis: Size) -> Bool {
  @promise == promise
    and @excess >= 1
    and shows_broken(values, axis, promise, @evidence)
    and (if promise.tolerance is none or promise.rule is :no_cliffs(_) {
      is_between_neighbors(values, axis, @evidence)
    } else {
      is_strongest(values, axis, promise.rule, @evidence)
    })
    and is_cheapest(values, axis, promise.tolerance_or_zero(), @evidence)
    and is_mended_by(axis, promise, @evidence, @excess)
    and not is_mended_by(axis, promise, @evidence, @excess - 1)
}

// Whether the evidence would keep the promise, if the result at its point moved by an amount.
// That's toward the result before it for a step, up for a bend and down for a split.
pub spec fn is_mended_by(axis: Size, promise: Promise, evidence: Evidence, amount: Int) -> Bool {
  tolerance = promise.tolerance_or_zero()
  match evidence {
    :step(a, b) => precedes(a, b, axis) and match promise.rule {
      :never_decreases => b.result + amount >= a.result - tolerance
      :never_increases => b.result - amount <= a.result + tolerance
      :no_cliffs(rate) => (max(b.result - a.result, a.result - b.result) - amount - tolerance)
          * rate.per
        <= rate.change * (b.inputs[axis] - a.inputs[axis])
      else => false
    }
    :bend(a, b, c) => precedes(a, b, axis)
      and precedes(b, c, axis)
      and (c.result - b.result - amount - tolerance) * (b.inputs[axis] - a.inputs[axis])
        <= (b.result + amount + tolerance - a.result) * (c.inputs[axis] - b.inputs[axis])
    :split(whole, parts) => whole.result + tolerance - amount <= cost(parts, tolerance)
  }
}

// Whether a step or a bend skips none of the axis's values. One that did would have another excess.
pub spec fn is_between_neighbors(values: Table, axis: Size, evidence: Evidence) -> Bool {
  match evidence {
    :step(a, b) => is_just_before(values, axis, a, b)
    :bend(a, b, c) => is_just_before(values, axis, a, b) and is_just_before(values, axis, b, c)
    :split(_, _) => true
  }
}

pub spec fn is_just_before(values: Table, axis: Size, a: Sample, b: Sample) -> Bool {
  axis < values.grid.axes.size
    and precedes(a, b, axis)
    and every input in values.grid.axes[axis].values {
      input <= a.inputs[axis] or input >= b.inputs[axis]
    }
}

// Whether no other points of the line are further from a step's end or a bend's middle, and any
// that tie are no nearer to it.
pub spec fn is_strongest(values: Table, axis: Size, rule: Rule, evidence: Evidence) -> Bool {
  match evidence {
    :step(a, b) => precedes(a, b, axis) and every other: Sample {
      if values.has(other) and precedes(other, b, axis) {
        lead = if rule is :never_decreases {
          a.result - other.result
        } else {
          other.result - a.result
        }

        lead > 0 or (lead == 0 and other.inputs[axis] <= a.inputs[axis])
      }
    }
    :bend(a, b, c) => precedes(a, b, axis) and precedes(b, c, axis) and every before: Sample {
      every after: Sample {
        if values.has(before)
            and values.has(after)
            and precedes(before, b, axis)
            and precedes(b, after, axis) {
          outranks(a.on(axis), c.on(axis), before.on(axis), after.on(axis), b.inputs[axis])
        }
      }
    }
    :split(_, _) => true
  }
}

// Whether there's a violation to be found at a point.
pub spec fn is_broken_at(values: Table, axis: Size, promise: Promise, point: Size) -> Bool {
  require axis < values.grid.axes.size, point < values.grid.size()

  if promise.tolerance is not none and promise.rule is not :no_cliffs(_) | :no_gain_from_splitting {
    return has_drifted(values, axis, promise, values.sample(point))
  }

  position = values.grid.position(point, axis)
  if position == 0 { return false }
  before = values.sample(values.grid.moved(point, axis, position - 1))
  here = values.sample(point)
  match promise.rule {
    :never_decreases | :never_increases | :no_cliffs(_) =>
      shows_broken(values, axis, promise, :step(before, here))
    :diminishing_increments => {
      if position + 1 == values.grid.axes[axis].values.size { return false }
      after = values.sample(values.grid.moved(point, axis, position + 1))
      shows_broken(values, axis, promise, :bend(before, here, after))
    }
    :no_gain_from_splitting => has_cheaper_split(values, axis, promise.tolerance_or_zero(), point)
  }
}

// Whether any points of the grid, however far away, show a reversal or a bend at a sample.
pub spec fn has_drifted(values: Table, axis: Size, promise: Promise, here: Sample) -> Bool {
  any before: Sample {
    shows_broken(values, axis, promise, :step(before, here)) or any after: Sample {
      shows_broken(values, axis, promise, :bend(before, here, after))
    }
  }
}

pub spec fn has_cheaper_split(
  values: Table,
  axis: Size,
  tolerance: NonNegative,
  point: Size,
) -> Bool {
  require axis < values.grid.axes.size, point < values.grid.size()

  whole = values.sample(point)
  values.grid.position(point, axis) > 0 and any parts: List<Part> {
    is_split(values, axis, whole, parts) and cost(parts, tolerance) < whole.result + tolerance
  }
}

// Whether no points of the grid, neighbors or not, show a promise to be broken.
pub spec fn is_kept(values: Table, promise: Promise) -> Bool {
  values.grid.axis_named(promise.axis) is some(axis)
    and every evidence: Evidence { not shows_broken(values, axis, promise, evidence) }
}

// Whether the evidence is made of the table's exact results, and they break the promise by more
// than its tolerance.
pub spec fn shows_broken(values: Table, axis: Size, promise: Promise, evidence: Evidence) -> Bool {
  tolerance = promise.tolerance_or_zero()
  match evidence {
    :step(a, b) => values.has(a) and values.has(b) and precedes(a, b, axis) and match promise.rule {
      :never_decreases => b.result < a.result - tolerance
      :never_increases => b.result > a.result + tolerance
      :no_cliffs(rate) => (max(b.result - a.result, a.result - b.result) - tolerance) * rate.per
          > rate.change * (b.inputs[axis] - a.inputs[axis])
        // A cliff's tolerance is for one step.
        and (promise.tolerance is none or is_just_before(values, axis, a, b))
      else => false
    }
    :bend(a, b, c) => promise.rule is :diminishing_increments
      and values.has(a)
      and values.has(b)
      and values.has(c)
      and precedes(a, b, axis)
      and precedes(b, c, axis)
      and (c.result - b.result - tolerance) * (b.inputs[axis] - a.inputs[axis])
        > (b.result + tolerance - a.result) * (c.inputs[axis] - b.inputs[axis])
    :split(whole, parts) => promise.rule is :no_gain_from_splitting
      and values.has(whole)
      and is_split(values, axis, whole, parts)
      and cost(parts, tolerance) < whole.result + tolerance
  }
}

// Whether the parts are smaller, positive quantities of the grid that add up to the whole.
pub spec fn is_split(values: Table, axis: Size, whole: Sample, parts: [Part]) -> Bool {
  parts.size > 0
    and axis < whole.inputs.size
    and quantity(parts, axis) == whole.inputs[axis]
    and every each in parts { is_smaller_order(values, axis, whole, each.sample) }
}

pub spec fn is_smaller_order(values: Table, axis: Size, whole: Sample, order: Sample) -> Bool {
  values.has(order) and precedes(order, whole, axis) and order.inputs[axis] > 0
}

pub spec fn quantity(parts: [Part], axis: Size) -> Int {
  parts.sum(each => each.count * (each.sample.inputs.get(axis) else 0))
}

// What the parts cost with the tolerance added to every order. The whole is one order and has it
// added once, so only the orders after the first count against a split.
pub spec fn cost(parts: [Part], tolerance: NonNegative) -> Int {
  parts.sum(each => each.count * (each.sample.result + tolerance))
}

// Whether, if the evidence is a split, no other split of the same whole costs less.
pub spec fn is_cheapest(
  values: Table,
  axis: Size,
  tolerance: NonNegative,
  evidence: Evidence,
) -> Bool {
  :split(whole, parts) = evidence else return true
  every others: List<Part> {
    if is_split(values, axis, whole, others) { cost(parts, tolerance) <= cost(others, tolerance) }
  }
}

// Whether the straight line from a to c passes higher at x than that from d to e, or as high with
// ends that are no further from x. Each point is an input and its result.
pub spec fn outranks(a: (Int, Int), c: (Int, Int), d: (Int, Int), e: (Int, Int), x: Int) -> Bool {
  lead = (a.1 * (c.0 - x) + c.1 * (x - a.0)) * (e.0 - d.0)
    - (d.1 * (e.0 - x) + e.1 * (x - d.0)) * (c.0 - a.0)
  lead > 0 or (lead == 0 and d.0 <= a.0 and c.0 <= e.0)
}

// Whether a has less of one input than b, and the same of all the others.
pub spec fn precedes(a: Sample, b: Sample, axis: Size) -> Bool {
  axis < a.inputs.size == b.inputs.size
    and a.inputs[axis] < b.inputs[axis]
    and every other in 0..a.inputs.size { other == axis or a.inputs[other] == b.inputs[other] }
}
