// Turns the promises into checks that are ready to run, or refuses one before any is searched.

import ./axis { max_points }
import ./options { Options, TotalsLimit }
import ./plan { Plan }
import ./promise { Promise }
import ./refusals { CheckError, can_check }
import ./tables { Table }

// How a promise's violations are found.
pub type Method = neighbors | whole_lines | splits(Plan)

// A promise that has been accepted, with the number of its axis.
pub data Check { promise: read Promise, axis: Size, method: Method }

pub spec fn Check.is_for(self, values: Table) -> Bool {
  values.grid.axis_named(@promise.axis) == @axis and match @method {
    :neighbors =>
      @promise.rule is not :no_gain_from_splitting and not @promise.is_about_whole_lines()
    :whole_lines => @promise.is_about_whole_lines()
    :splits(plan) => @promise.rule is :no_gain_from_splitting
      and plan.is_for(values, @axis, @promise.tolerance_or_zero())
      and plan.totals() < max_points
  }
}

// Whether there's one check for each promise, in the order in which they were first given.
pub spec fn are_checks_of(checks: [Check], promises: [Promise]) -> Bool {
  (every check in checks { promises.has(check.promise) })
    and (every promise in promises {
      any check in checks { check.promise == promise }
    })
    and every j in 0..checks.size {
      every i in 0..j {
        promises.find(checks[i].promise) is some(a)
          and promises.find(checks[j].promise) is some(b)
          and a < b
      }
    }
}

// Refuses the first promise that can't be checked. One that's given twice gets one check.
pub fn checks_for(values: Table, promises: [Promise], options: Options) -> List<Check>
    fails CheckError {
  claim succeeds == every promise in promises { can_check(values, promise, options) }
  claim if fails reason {
    any promise in promises { reason.is_true_of(values, promise, options) }
  }

  claim if succeeds {
    are_checks_of(result, promises) and every check in result { check.is_for(values) }
  }

  var checks = List<Check>(), seen = Set<read Promise>()
  for at, promise in promises {
    invariant every each: Promise { seen.has(each) == promises[..at].has(each) }
    invariant are_checks_of(checks, promises[..at])

    if seen.put(promise) { checks.push(Check.of(values, promise, options)) }
  }

  checks
}

fn Check.of(values: Table, promise: Promise, options: Options) -> Check fails CheckError {
  claim succeeds == can_check(values, promise, options)
  claim if fails reason { reason.is_true_of(values, promise, options) }
  claim if succeeds { result.promise == promise and result.is_for(values) }

  axis = values.grid.axis_named(promise.axis) else fail :unknown_axis(promise.axis)
  method: Method = if promise.rule is :no_gain_from_splitting {
    :splits(plan_within_limits(values, promise, axis, options))
  } else if promise.is_about_whole_lines() {
    :whole_lines
  } else {
    :neighbors
  }

  Check { promise, axis, method }
}

fn plan_within_limits(values: Table, promise: Promise, axis: Size, options: Options) -> Plan
    fails CheckError {
  proved require values.grid.axis_named(promise.axis) == axis
    and promise.rule is :no_gain_from_splitting
  claim succeeds == can_check(values, promise, options)
  claim if fails reason { reason.is_true_of(values, promise, options) }
  claim if succeeds {
    result.is_for(values, axis, promise.tolerance_or_zero()) and result.totals() < max_points
  }

  plan = Plan.of(values, axis, promise.tolerance_or_zero())
  totals = TotalsLimit.of(plan.totals()) else fail :too_sparse(promise.axis)
  if totals > options.max_split_totals { fail :too_many_totals(promise.axis, totals) }
  work = plan.work() else fail :work_beyond_any_limit(promise.axis)
  if work > options.max_split_work { fail :too_much_work(promise.axis, work) }
  plan
}
