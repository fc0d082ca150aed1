// Checks a table against all of its promises.

part report_text

import ./changes { Change, are_differences, changes }
import ./checks { Check, checks_for }
import ./correction { corrected, directions_of, follows, has_no_reversal, no_reversal_is_left }
import ./findings { are_apart, are_in_order, is_covered, is_true_of }
import ./options { Options }
import ./promise { Promise }
import ./refusals { CheckError, can_check }
import ./regions { Region, regions }
import ./search { violations }
import ./tables { Table, inputs_text }
import ./untested { are_untested, untested }

pub data Report {
  // These are in the order of the promises, and then of the grid.
  regions: List<Region>,

  // The table without its reversals. It may still break promises of other kinds.
  corrected: Table,

  // Each point at which the corrected table differs from the original, in the grid's order.
  changes: List<Change>,

  // The promises that passed only because their axis has nothing to compare, once each and in the
  // order given. The default keeps a program building if it makes a Report of its own from just the
  // fields above, as it could before this one was added.
  untested: List<Promise> = [],
}

// Whether no promise is broken on the grid. Some may be untested.
pub fn Report.is_clean(self) -> Bool { @regions.is_empty() }

// Checks a table against its promises. A promise that is given twice is checked once.
pub fn Report.of(values: Table, promises: [Promise], options: Options = Options {}) -> Report
    fails CheckError {
  claim never panics
  claim terminates

  // Good promises are never refused, and a refusal gives a true reason.
  claim succeeds == every promise in promises { can_check(values, promise, options) }
  claim if fails reason {
    any promise in promises { reason.is_true_of(values, promise, options) }
  }

  // Each violation is real, none is missed, and each is in just one region.
  claim if succeeds {
    every region in result.regions { promises.has(region.promise) and is_true_of(values, region) }
  }

  claim if succeeds {
    every promise in promises { is_covered(values, promise, result.regions) }
  }

  claim if succeeds {
    are_apart(values.grid, result.regions) and are_in_order(promises, result.regions)
  }

  // The corrected table has no reversal and only changes results to round amounts, and no other
  // such table is closer to the original.
  claim if succeeds {
    identical(result.corrected.grid, values.grid)
      and options.correction.allows(values.results, result.corrected.results)
      and options.correction.rounds(
        values.results, result.corrected.results, options.correction_multiple,
      )
      and every promise in promises { has_no_reversal(result.corrected, promise) }
  }

  claim if succeeds {
    every other: List<Int> {
      if options.correction.allows(values.results, other)
          and options.correction.rounds(values.results, other, options.correction_multiple)
          and follows(values.grid, other, promises) {
        options.correction.allows(result.corrected.results, other)
      }
    }
  }

  // Rounding never snowballs. It costs less than one multiple at any point, against any table that
  // has no reversal, round or not.
  claim if succeeds {
    every other: List<Int> {
      if options.correction.allows(values.results, other)
          and follows(values.grid, other, promises) {
        options.correction.stays_near(result.corrected.results, other, options.correction_multiple)
      }
    }
  }

  claim if succeeds { are_differences(result.changes, values, result.corrected) }
  claim if succeeds { are_untested(result.untested, values.grid, promises) }

  checks = checks_for(values, promises, options)
  var found = List<Region>()
  for at, check in checks {
    invariant every i in 0..at { is_covered(values, checks[i].promise, found) }
    invariant are_apart(values.grid, found) and are_in_order(promises, found)
    invariant every region in found {
      is_true_of(values, region) and any i in 0..at { checks[i].promise == region.promise }
    }

    found.append(regions_of(values, check))
  }

  directions = directions_of(values.grid, promises)
  mended = corrected(values, directions, options.correction, options.correction_multiple)
  prove every promise in promises { has_no_reversal(mended, promise) } by {
    no_reversal_is_left(mended, promise)
  }

  Report {
    regions: found,
    changes: changes(values, mended),
    corrected: mended,
    untested: untested(values.grid, checks),
  }
}

fn regions_of(values: Table, check: Check) -> List<Region> {
  proved require check.is_for(values)
  claim every region in result {
    region.promise == check.promise and is_true_of(values, region)
  }

  claim is_covered(values, check.promise, result) and are_apart(values.grid, result)

  regions(values.grid, check.promise, violations(values, check))
}
