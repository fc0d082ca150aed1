// Checks a table against all of its promises.

import ./axis { NonNegative, Positive, max_points }
import ./correction {
  Change, Correction, are_differences, changes, corrected, directions_of, follows, has_no_reversal,
  no_reversal_is_left,
}
import ./grid { Grid }
import ./plan { Plan }
import ./promise { Promise }
import ./regions { Region, regions }
import ./search { has_plan, violations }
import ./tables { Table, inputs_text }
import ./untested { are_untested, untested }
import ./violation { is_broken_at }
import ./work { fits_in_totals, fits_in_work }

pub type TotalsLimit = Int where 0 <= it < max_points

pub data Options {
  // Which way the corrected table may move a result.
  correction: Correction = :lower,

  // A result that's corrected becomes a multiple of this, rounded the way that the correction goes.
  // It isn't rounded if that multiple wouldn't fit in 64 bits.
  correction_multiple: Positive = 1,

  // A search for splits keeps a running total for each multiple of the quantities' greatest common
  // divisor, up to the largest quantity. This stops a small but sparse axis from filling memory.
  max_split_totals: TotalsLimit = 10_000_000,

  // The most work that one splitting promise may need, which limits the time that its search takes.
  // A line of the grid needs its quantities times its totals, both counted up to the last quantity
  // that costs more for each unit than a smaller one. Any tolerance is added to every price first.
  max_split_work: NonNegative = 10_000_000_000,
}

pub type CheckError =
  | unknown_axis(Text)
  // An axis's name, and how many totals a search of it would need.
  | too_many_totals(Text, TotalsLimit)
  // An axis whose search would need more totals than any options allow.
  | too_sparse(Text)
  // An axis's name, and how much work a search of it would need.
  | too_much_work(Text, NonNegative)
  // An axis whose search would need more work than any options allow.
  | work_beyond_any_limit(Text)

pub CheckError is Shown {
  fn text(self) -> Text {
    match self {
      :unknown_axis(name) => "the grid has no axis named \"{name}\""
      :too_many_totals(name, needed) => "splitting \"{name}\" needs a max_split_totals of {needed}"
      :too_sparse(name) => "splitting \"{name}\" needs more totals than a list can hold"
      :too_much_work(name, needed) => "splitting \"{name}\" needs a max_split_work of {needed}"
      :work_beyond_any_limit(name) =>
        "splitting \"{name}\" needs more work than any max_split_work allows"
    }
  }
}

pub data Report {
  // These are in the order of the promises, and then of the grid.
  regions: List<Region>,

  // The table without its reversals. It may still break promises of other kinds.
  corrected: Table,

  // Each point at which the corrected table differs from the original, in the grid's order.
  changes: List<Change>,

  // The promises that passed only because their axis is too short to test them, once each and in
  // the order given.
  untested: List<Promise> = [],
}

pub Report is Shown {
  fn text(self) -> Text {
    var lines: List<Text> = if not @is_clean() {
      @regions.map(region => "{region}")
    } else if @untested.is_empty() {
      ["Every promise holds on the grid."]
    } else {
      ["No promise is broken on the grid."]
    }

    for promise in @untested { lines.push("Not tested: {promise}") }
    if @changes.max_by(change => change.distance()) is some(furthest) {
      count = @changes.size.with_noun("result", "results")
      move = "f({inputs_text(furthest.inputs)}) from {furthest.original} to {furthest.corrected}"
      lines.push("Corrected: {count}, the furthest {move}")
    }

    lines.join("\n")
  }
}

// Whether no promise is broken on the grid. Some may be untested.
pub fn Report.is_clean(self) -> Bool { @regions.is_empty() }

// Checks a table against its promises. A promise that is given twice is checked once.
pub fn Report.of(values: Table, promises: [Promise], options: Options = Options {}) -> Report
    fails CheckError {
  claim never panics
  claim terminates

  // Good promises are never refused, and a refusal gives a true reason.
  claim succeeds == every promise in promises { can_check(values, promise, options) }
  claim if fails reason {
    any promise in promises { reason.is_true_of(values, promise, options) }
  }

  // Each violation is real, none is missed, and each is in just one region.
  claim if succeeds {
    every region in result.regions { promises.has(region.promise) and is_true_of(values, region) }
  }

  claim if succeeds {
    every promise in promises { is_covered(values, promise, result.regions) }
  }

  claim if succeeds {
    are_apart(values.grid, result.regions) and are_in_order(promises, result.regions)
  }

  // The corrected table has no reversal and only changes results to round amounts, and no other
  // such table is closer to the original.
  claim if succeeds {
    identical(result.corrected.grid, values.grid)
      and options.correction.allows(values.results, result.corrected.results)
      and options.correction.rounds(
        values.results, result.corrected.results, options.correction_multiple,
      )
      and every promise in promises { has_no_reversal(result.corrected, promise) }
  }

  claim if succeeds {
    every other: List<Int> {
      if options.correction.allows(values.results, other)
          and options.correction.rounds(values.results, other, options.correction_multiple)
          and follows(values.grid, other, promises) {
        options.correction.allows(result.corrected.results, other)
      }
    }
  }

  // Rounding never snowballs. It costs less than one multiple at any point, against any table that
  // has no reversal, round or not.
  claim if succeeds {
    every other: List<Int> {
      if options.correction.allows(values.results, other)
          and follows(values.grid, other, promises) {
        options.correction.stays_near(result.corrected.results, other, options.correction_multiple)
      }
    }
  }

  claim if succeeds { are_differences(result.changes, values, result.corrected) }
  claim if succeeds { are_untested(result.untested, values.grid, promises) }

  plans = plan_searches(values, promises, options)
  var found = List<Region>()
  for at, promise in promises {
    invariant every i in 0..at { is_covered(values, promises[i], found) }
    invariant are_apart(values.grid, found) and are_in_order(promises, found)
    invariant every region in found { promises[..at].has(region.promise) }

    if not promises[..at].has(promise) { found.append(regions_of(values, promise, plans)) }
  }

  directions = directions_of(values.grid, promises)
  mended = corrected(values, directions, options.correction, options.correction_multiple)
  prove every promise in promises { has_no_reversal(mended, promise) } by {
    no_reversal_is_left(mended, promise)
  }

  Report {
    regions: found,
    changes: changes(values, mended),
    corrected: mended,
    untested: untested(values.grid, promises),
  }
}

// Refuses the first promise that can't be checked, or returns a plan for each that's about
// splitting.
fn plan_searches(values: Table, promises: [Promise], options: Options) -> Map<Promise, Plan>
    fails CheckError {
  claim succeeds == every promise in promises { can_check(values, promise, options) }
  claim if fails reason {
    any promise in promises { reason.is_true_of(values, promise, options) }
  }

  claim if succeeds {
    every promise in promises { is_planned(values, promise, result) }
  }

  var plans = Map<Promise, Plan>()
  for at, promise in promises {
    invariant every i in 0..at {
      can_check(values, promises[i], options) and is_planned(values, promises[i], plans)
    }

    invariant every planned, _ in plans {
      can_check(values, planned, options) and is_planned(values, planned, plans)
    }

    axis = values.grid.axis_named(promise.axis) else fail :unknown_axis(promise.axis)
    if promise.rule is :no_gain_from_splitting and not plans.has(promise) {
      plans[promise] = plan_within_limits(values, promise, axis, options)
    }
  }

  plans
}

fn plan_within_limits(values: Table, promise: Promise, axis: Size, options: Options) -> Plan
    fails CheckError {
  proved require values.grid.axis_named(promise.axis) == axis
    and promise.rule is :no_gain_from_splitting
  claim succeeds == can_check(values, promise, options)
  claim if fails reason { reason.is_true_of(values, promise, options) }
  claim if succeeds {
    result.is_for(values, axis, promise.tolerance_or_zero()) and result.totals() < max_points
  }

  plan = Plan.of(values, axis, promise.tolerance_or_zero())
  totals = TotalsLimit.of(plan.totals()) else fail :too_sparse(promise.axis)
  if totals > options.max_split_totals { fail :too_many_totals(promise.axis, totals) }
  work = plan.work() else fail :work_beyond_any_limit(promise.axis)
  if work > options.max_split_work { fail :too_much_work(promise.axis, work) }
  plan
}

spec fn is_planned(values: Table, promise: Promise, plans: Map<Promise, Plan>) -> Bool {
  values.grid.axis_named(promise.axis) is some(axis)
    and (promise.rule is not :no_gain_from_splitting or has_plan(plans, values, promise, axis))
}

// Whether a promise's axis exists, and any search for splits fits in the options' limits.
pub spec fn can_check(values: Table, promise: Promise, options: Options) -> Bool {
  any at, axis in values.grid.axes {
    axis.name == promise.axis
      and (promise.rule is not :no_gain_from_splitting
        or (fits_in_totals(axis.values, options.max_split_totals)
          and fits_in_work(values, at, promise.tolerance_or_zero(), options.max_split_work)))
  }
}

// Whether an error names the promise's axis, and any limit that it asks for is the least that would
// do. Work is only the reason if the totals fit.
pub spec fn CheckError.is_true_of(self, values: Table, promise: Promise, options: Options) -> Bool {
  grid = values.grid
  match self {
    :unknown_axis(name) => name == promise.axis and every axis in grid.axes { axis.name != name }
    :too_many_totals(name, needed) => promise
        == Promise(name, :no_gain_from_splitting, promise.tolerance)
      and needed > options.max_split_totals
      and any axis in grid.axes {
        axis.name == name
          and fits_in_totals(axis.values, needed)
          and not fits_in_totals(axis.values, needed - 1)
      }
    :too_sparse(name) => promise == Promise(name, :no_gain_from_splitting, promise.tolerance)
      and any axis in grid.axes {
        axis.name == name and every limit: TotalsLimit { not fits_in_totals(axis.values, limit) }
      }
    :too_much_work(name, needed) => promise
        == Promise(name, :no_gain_from_splitting, promise.tolerance)
      and needed > options.max_split_work
      and any at, axis in grid.axes {
        axis.name == name
          and fits_in_totals(axis.values, options.max_split_totals)
          and fits_in_work(values, at, promise.tolerance_or_zero(), needed)
          and not fits_in_work(values, at, promise.tolerance_or_zero(), needed - 1)
      }
    :work_beyond_any_limit(name) => promise
        == Promise(name, :no_gain_from_splitting, promise.tolerance)
      and any at, axis in grid.axes {
        axis.name == name
          and fits_in_totals(axis.values, options.max_split_totals)
          and not fits_in_work(values, at, promise.tolerance_or_zero(), Int.max_value())
      }
  }
}

fn regions_of(values: Table, promise: Promise, plans: Map<Promise, Plan>) -> List<Region> {
  proved require is_planned(values, promise, plans)
  claim every region in result { region.promise == promise and is_true_of(values, region) }
  claim is_covered(values, promise, result) and are_apart(values.grid, result)

  axis = values.grid.axis_named(promise.axis) else panic("an unknown axis has been refused")
  regions(values.grid, promise, violations(values, promise, axis, plans))
}

// Whether a region is one connected piece of real violations, with the right worst and bounds.
pub spec fn is_true_of(values: Table, region: Region) -> Bool {
  region.has_worst()
    and region.is_whole(values.grid)
    and region.has_bounds(values.grid)
    and values.grid.axis_named(region.promise.axis) is some(axis)
    and every violation in region.violations { violation.is_true_of(values, region.promise, axis) }
}

// Whether each promise's regions are in the grid's order, and no two of them share a point or
// touch.
pub spec fn are_apart(grid: Grid, found: [Region]) -> Bool {
  every j in 0..found.size {
    every i in 0..j {
      if found[i].promise == found[j].promise {
        found[i].is_apart_from(grid, found[j]) and found[i].starts_before(grid, found[j])
      }
    }
  }
}

// Whether the regions are in the order in which their promises were first given.
pub spec fn are_in_order(promises: [Promise], found: [Region]) -> Bool {
  every j in 0..found.size {
    every i in 0..j {
      promises.find(found[i].promise) is some(a)
        and promises.find(found[j].promise) is some(b)
        and a <= b
    }
  }
}

// Whether some region has a violation for each point at which a promise is broken.
pub spec fn is_covered(values: Table, promise: Promise, found: [Region]) -> Bool {
  values.grid.axis_named(promise.axis) is some(axis) and every point in 0..values.grid.size() {
    if is_broken_at(values, axis, promise, point) {
      any region in found {
        any violation in region.violations {
          violation.promise == promise and violation.found_at() == values.sample(point)
        }
      }
    }
  }
}
