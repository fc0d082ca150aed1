// Checks a table against all of its promises.

part report_text

import ./axis { max_points }
import ./correction {
  Change, are_differences, changes, corrected, directions_of, follows, has_no_reversal,
  no_reversal_is_left,
}
import ./findings { are_apart, are_in_order, is_covered, is_true_of }
import ./options { Options, TotalsLimit }
import ./plan { Plan }
import ./promise { Promise }
import ./refusals { CheckError, can_check }
import ./regions { Region, regions }
import ./search { has_plan, violations }
import ./tables { Table, inputs_text }
import ./untested { are_untested, untested }

pub data Report {
  // These are in the order of the promises, and then of the grid.
  regions: List<Region>,

  // The table without its reversals. It may still break promises of other kinds.
  corrected: Table,

  // Each point at which the corrected table differs from the original, in the grid's order.
  changes: List<Change>,

  // The promises that passed only because their axis is too short to test them, once each and in
  // the order given.
  untested: List<Promise> = [],
}

// Whether no promise is broken on the grid. Some may be untested.
pub fn Report.is_clean(self) -> Bool { @regions.is_empty() }

// Checks a table against its promises. A promise that is given twice is checked once.
pub fn Report.of(values: Table, promises: [Promise], options: Options = Options {}) -> Report
    fails CheckError {
  claim never panics
  claim terminates

  // Good promises are never refused, and a refusal gives a true reason.
  claim succeeds == every promise in promises { can_check(values, promise, options) }
  claim if fails reason {
    any promise in promises { reason.is_true_of(values, promise, options) }
  }

  // Each violation is real, none is missed, and each is in just one region.
  claim if succeeds {
    every region in result.regions { promises.has(region.promise) and is_true_of(values, region) }
  }

  claim if succeeds {
    every promise in promises { is_covered(values, promise, result.regions) }
  }

  claim if succeeds {
    are_apart(values.grid, result.regions) and are_in_order(promises, result.regions)
  }

  // The corrected table has no reversal and only changes results to round amounts, and no other
  // such table is closer to the original.
  claim if succeeds {
    identical(result.corrected.grid, values.grid)
      and options.correction.allows(values.results, result.corrected.results)
      and options.correction.rounds(
        values.results, result.corrected.results, options.correction_multiple,
      )
      and every promise in promises { has_no_reversal(result.corrected, promise) }
  }

  claim if succeeds {
    every other: List<Int> {
      if options.correction.allows(values.results, other)
          and options.correction.rounds(values.results, other, options.correction_multiple)
          and follows(values.grid, other, promises) {
        options.correction.allows(result.corrected.results, other)
      }
    }
  }

  // Rounding never snowballs. It costs less than one multiple at any point, against any table that
  // has no reversal, round or not.
  claim if succeeds {
    every other: List<Int> {
      if options.correction.allows(values.results, other)
          and follows(values.grid, other, promises) {
        options.correction.stays_near(result.corrected.results, other, options.correction_multiple)
      }
    }
  }

  claim if succeeds { are_differences(result.changes, values, result.corrected) }
  claim if succeeds { are_untested(result.untested, values.grid, promises) }

  plans = plan_searches(values, promises, options)
  var found = List<Region>()
  for at, promise in promises {
    invariant every i in 0..at { is_covered(values, promises[i], found) }
    invariant are_apart(values.grid, found) and are_in_order(promises, found)
    invariant every region in found { promises[..at].has(region.promise) }

    if not promises[..at].has(promise) { found.append(regions_of(values, promise, plans)) }
  }

  directions = directions_of(values.grid, promises)
  mended = corrected(values, directions, options.correction, options.correction_multiple)
  prove every promise in promises { has_no_reversal(mended, promise) } by {
    no_reversal_is_left(mended, promise)
  }

  Report {
    regions: found,
    changes: changes(values, mended),
    corrected: mended,
    untested: untested(values.grid, promises),
  }
}

// Refuses the first promise that can't be checked, or returns a plan for each that's about
// splitting.
fn plan_searches(values: Table, promises: [Promise], options: Options) -> Map<Promise, Plan>
    fails CheckError {
  claim succeeds == every promise in promises { can_check(values, promise, options) }
  claim if fails reason {
    any promise in promises { reason.is_true_of(values, promise, options) }
  }

  claim if succeeds {
    every promise in promises { is_planned(values, promise, result) }
  }

  var plans = Map<Promise, Plan>()
  for at, promise in promises {
    invariant every i in 0..at {
      can_check(values, promises[i], options) and is_planned(values, promises[i], plans)
    }

    invariant every planned, _ in plans {
      can_check(values, planned, options) and is_planned(values, planned, plans)
    }

    axis = values.grid.axis_named(promise.axis) else fail :unknown_axis(promise.axis)
    if promise.rule is :no_gain_from_splitting and not plans.has(promise) {
      plans[promise] = plan_within_limits(values, promise, axis, options)
    }
  }

  plans
}

fn plan_within_limits(values: Table, promise: Promise, axis: Size, options: Options) -> Plan
    fails CheckError {
  proved require values.grid.axis_named(promise.axis) == axis
    and promise.rule is :no_gain_from_splitting
  claim succeeds == can_check(values, promise, options)
  claim if fails reason { reason.is_true_of(values, promise, options) }
  claim if succeeds {
    result.is_for(values, axis, promise.tolerance_or_zero()) and result.totals() < max_points
  }

  plan = Plan.of(values, axis, promise.tolerance_or_zero())
  totals = TotalsLimit.of(plan.totals()) else fail :too_sparse(promise.axis)
  if totals > options.max_split_totals { fail :too_many_totals(promise.axis, totals) }
  work = plan.work() else fail :work_beyond_any_limit(promise.axis)
  if work > options.max_split_work { fail :too_much_work(promise.axis, work) }
  plan
}

spec fn is_planned(values: Table, promise: Promise, plans: Map<Promise, Plan>) -> Bool {
  values.grid.axis_named(promise.axis) is some(axis)
    and (promise.rule is not :no_gain_from_splitting or has_plan(plans, values, promise, axis))
}

fn regions_of(values: Table, promise: Promise, plans: Map<Promise, Plan>) -> List<Region> {
  proved require is_planned(values, promise, plans)
  claim every region in result { region.promise == promise and is_true_of(values, region) }
  claim is_covered(values, promise, result) and are_apart(values.grid, result)

  axis = values.grid.axis_named(promise.axis) else panic("an unknown axis has been refused")
  regions(values.grid, promise, violations(values, promise, axis, plans))
}
