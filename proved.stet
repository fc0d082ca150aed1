// Laws about several calls. This file is only here for its proofs, and users can't import it.

import ./src/grid { Grid, inputs_lead_back }
import ./src/options { Options }
import ./src/promise { Promise }
import ./src/refusals { CheckError }
import ./src/report { Report }
import ./src/tables { Sample, Table }
import ./src/untested { nothing_breaks_it }
import ./src/violation {
  Evidence, evidence_is_a_violation, is_kept, no_evidence_is_missed, shows_broken,
}

// Any inputs that a grid gives for a point are that point's, and not another's.
pub fn found_again(grid: Grid, point: Size) -> Size? {
  claim result == point

  inputs = grid.inputs_at(point)
  proof inputs_lead_back(grid, point)
  grid.point_of(inputs)
}

// A table holds its formula's exact results. A claim about a closure is proved for the closures
// that the package passes, so this one looks its results up in a Map, which can be any formula on a
// grid.
pub fn tabulated(grid: Grid, formula: Map<List<Int>, Int>, inputs: [Int]) -> Int? {
  claim if grid.contains(inputs) { result == (formula.get(inputs) else 0) } else { result is none }

  Table.of(grid, each => formula.get(each) else 0).get(inputs)
}

pub data Undefined {}

// A formula is never called outside the grid. This one fails for any inputs that aren't in a Set,
// which needs to have only the grid's points.
pub fn evaluate(grid: Grid, defined: Set<List<Int>>) fails Undefined {
  claim if every inputs: List<Int> { not grid.contains(inputs) or defined.has(inputs) } { succeeds }

  _ = Table.of(grid, inputs => if defined.has(inputs) { 0 } else { fail Undefined {} })
}

// Nobody is told that all is well when any points of the grid break a promise, however far apart
// they are, and nobody gets a false alarm.
pub fn passes(values: Table, promises: [Promise], options: Options) -> Bool fails CheckError {
  claim if succeeds {
    result == every promise in promises { is_kept(values, promise) }
  }

  report = Report.of(values, promises, options)
  if report.regions.first() is some(region) {
    prove not is_kept(values, region.promise) by {
      axis = values.grid.axis_named(region.promise.axis) else 0

      // The region's worst example is the evidence.
      prove shows_broken(values, axis, region.promise, region.worst.evidence)
    }
  } else {
    prove every promise in promises { is_kept(values, promise) } by {
      axis = values.grid.axis_named(promise.axis) else 0
      prove every evidence: Evidence { not shows_broken(values, axis, promise, evidence) } by {
        no_evidence_is_missed(values, axis, promise, evidence)
      }
    }
  }

  report.is_clean()
}

// Small slips never add up unseen. With a tolerance, a point is reported exactly when some evidence
// shows it to be off by more, however far away that evidence is.
pub fn reports(values: Table, promise: Promise, options: Options, here: Sample) -> Bool
    fails CheckError {
  require promise.tolerance is not none

  spec axis = values.grid.axis_named(promise.axis) else 0
  claim if succeeds {
    result == any evidence: Evidence {
      evidence.subject() == here and shows_broken(values, axis, promise, evidence)
    }
  }

  report = Report.of(values, [promise], options)
  is_reported =
    report.regions.any(region => region.violations.any(found => found.found_at() == here))
  prove every evidence: Evidence {
    if evidence.subject() == here and shows_broken(values, axis, promise, evidence) { is_reported }
  } by {
    evidence_is_a_violation(values, axis, promise, evidence)
  }

  prove every region in report.regions {
    every found in region.violations {
      found.evidence.subject() == found.found_at()
        and shows_broken(values, axis, promise, found.evidence)
    }
  }

  is_reported
}

// No formula could break a promise that's listed as not tested. The other table stands for any
// formula on the same grid.
pub fn not_tested(
  values: Table,
  promises: [Promise],
  options: Options,
  other: Table,
) -> List<Promise> fails CheckError {
  claim if succeeds and identical(other.grid, values.grid) {
    every promise in result { is_kept(other, promise) }
  }

  report = Report.of(values, promises, options)
  prove every promise in report.untested {
    if identical(other.grid, values.grid) { is_kept(other, promise) }
  } by {
    nothing_breaks_it(other, promise)
  }

  report.untested
}
