// The evidence that a promise is broken, and what makes that evidence true.

import ./promise { Promise, Rule }
import ./tables { Sample, Table }

// The samples differ only in the promised axis, and are in ascending order of it.
pub type Evidence =
  // A reversal or a cliff, between two neighbors.
  | step(Sample, Sample)

// The excess is how far one result would have to move to mend this violation, so it's at least 1.
pub data Violation { promise: Promise, evidence: Evidence, excess: i128 }

// Whether the evidence is made of the table's exact results, and they break the rule.
pub spec fn shows_broken(values: Table, axis: Size, rule: Rule, evidence: Evidence) -> Bool {
  match evidence {
    :step(a, b) => values.has(a) and values.has(b) and precedes(a, b, axis) and match rule {
      :never_decreases => b.result < a.result
      :never_increases => b.result > a.result
      :no_cliffs(rate) => max(b.result - a.result, a.result - b.result) * rate.per
        > rate.change * (b.inputs[axis] - a.inputs[axis])
    }
  }
}

// Whether a has less of one input than b, and the same of all the others.
pub spec fn precedes(a: Sample, b: Sample, axis: Size) -> Bool {
  axis < a.inputs.size == b.inputs.size
    and a.inputs[axis] < b.inputs[axis]
    and every other in 0..a.inputs.size { other == axis or a.inputs[other] == b.inputs[other] }
}
