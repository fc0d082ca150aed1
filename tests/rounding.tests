// Corrections in round amounts.

import shapecheck { Axis, Change, Correction, Grid, Options, Positive, Promise, Report, Table }
import ./helpers { falls, from_results, least, most, rises, splitting, tabulate, tolerating }

// A table whose axes, n and m, both have 1 and 2.
fn square(rows: [[Int; 2]; 2]) -> Table {
  grid = Grid.of([Axis.range("n", 1, 2), Axis.range("m", 1, 2)])
  Table.of(grid, inputs => rows[inputs[0] - 1][inputs[1] - 1])
}

fn corrected(
  results: [Int],
  promises: [Promise],
  correction: Correction,
  correction_multiple: Positive,
) -> List<Int> {
  Report.of(from_results(results), promises, Options {
    correction,
    correction_multiple,
  }).corrected.results
}

// Items cost 199 each, or 177 each in an order of 24 or more.
fn discounted_prices() -> Table {
  tabulate(Axis.range("n", 1, 100), n => n * if n >= 24 { 177 } else { 199 })
}

test "only the prices that have to change are rounded" {
  (options, price) = each(
    (Options {}, 4248),
    (Options { correction_multiple: 1 }, 4248),
    (Options { correction_multiple: 5 }, 4245),
    (Options { correction_multiple: 100 }, 4200),
  )

  report = Report.of(discounted_prices(), [rises], options)
  expect report.changes == [
    Change { inputs: [22], original: 4378, corrected: price },
    Change { inputs: [23], original: 4577, corrected: price },
  ]

  expect report.corrected.results[20..24] == [4179, price, price, 4248]
  [region] = report.regions else panic("one region")
  expect region.violations.map(found => (found.found_at().inputs[0], found.excess)) == [(24, 329)]
}

test "raising rounds up" {
  options = Options { correction: :raise, correction_multiple: 10 }
  report = Report.of(from_results([100, 212, 150, 190, 263]), [rises], options)
  expect report.corrected.results == [100, 212, 220, 220, 263] and report.changes.size == 2
}

test "negative results are rounded the same way" {
  expect corrected([-21, -3, -7], [rises], :lower, 5) == [-21, -10, -7]
  expect corrected([-21, -3, -7], [rises], :raise, 5) == [-21, -3, 0]
}

test "a correction that lands on a multiple isn't rounded further" {
  expect corrected([91, 42, 57, 31], [falls], :lower, 5) == [91, 42, 40, 31]
  expect corrected([91, 42, 57, 31], [falls], :lower, 7) == [91, 42, 42, 31]
  expect corrected([-14, -20], [rises], :raise, 7) == [-14, -14]
}

test "corrections on two axes are rounded" {
  promises: List<Promise> = [rises, Promise("m", :never_decreases)]
  report = Report.of(square([[11, 48], [41, 33]]), promises, Options { correction_multiple: 5 })
  expect report.changes == [
    Change { inputs: [1, 2], original: 48, corrected: 30 },
    Change { inputs: [2, 1], original: 41, corrected: 30 },
  ]
}

test "a tolerated reversal is corrected to a multiple, and a sound table is left alone" {
  tolerant = [tolerating(rises, 1)]
  options = Options { correction_multiple: 5 }
  report = Report.of(from_results([3, 14, 13]), tolerant, options)
  expect report.is_clean()
  expect report.changes == [Change { inputs: [2], original: 14, corrected: 10 }]
  expect Report.of(from_results([3, 13, 14]), tolerant, options).changes == []
}

test "a result isn't rounded if its multiple wouldn't fit in 64 bits" {
  expect corrected([0, least + 4], [rises], :lower, 5) == [least + 3, least + 4]
  expect corrected([0, least + 1], [rises], :lower, 5) == [least + 1, least + 1]
  expect corrected([most - 1, 0], [rises], :raise, 5) == [most - 1, most - 1]
}

test "the ends of 64 bits can be multiples themselves" {
  expect corrected([0, least + 1], [rises], :lower, 2) == [least, least + 1]
  expect corrected([1, 0], [rises], :raise, most) == [1, most]
  expect corrected([0, -1], [rises], :lower, most) == [-most, -1]
  expect corrected([0, least], [rises], :lower, most) == [least, least]
}

test "a result that a rounded one passes is corrected too, so there's no new reversal" {
  expect corrected([9, 10, 11, 12, 14, 13], [rises], :lower, 5) == [9, 10, 10, 10, 10, 13]
  expect corrected([12, 11, 13, 15, 16], [rises], :raise, 5) == [12, 15, 15, 15, 16]
  expect corrected([13, 14, 12, 9], [falls], :lower, 5) == [13, 10, 10, 9]
  expect corrected([least + 1, least + 4, 0, least + 5], [rises], :lower, 5)
    == [least + 1, least + 3, least + 3, least + 5]
}

test "so is one that it passes on another axis, whichever is promised first" {
  promises: List<Promise> = [rises, Promise("m", :never_decreases)]
  values = square([[12, 13], [14, 13]])
  options = Options { correction_multiple: 5 }
  report = Report.of(values, each(promises, promises.reversed()), options)
  expect report.corrected.results == [10, 13, 10, 13]
}

test "an axis that has to be flat is rounded all along, unless it's flat already" {
  expect corrected([13, 14, 13], [rises, falls], :lower, 5) == [10, 10, 10]
  expect corrected([13, 14, 13], [rises, falls], :raise, 5) == [15, 15, 15]
  expect corrected([13, 13, 13], [rises, falls], each(Correction.all), 5) == [13, 13, 13]
}

// README.md warns of this.
test "a corrected table can have cheaper splits that the original didn't" {
  promises = [rises, splitting]
  report = Report.of(discounted_prices(), promises, Options { correction_multiple: 1000 })
  [reversal] = report.regions else panic("one region")
  expect reversal.promise == rises
  expect reversal.violations.map(found => found.found_at().inputs[0]) == [24]
  expect report.changes.map(change => (change.inputs[0], change.corrected))
    == [(21, 4000), (22, 4000), (23, 4000)]

  expect "{Report.of(report.corrected, promises)}" == """
    Broken: gives no gain from splitting n
      3 violations at n 24 to 26
      worst is off by 49: f(24) = 4248, against 1 of f(23) = 4000 and 1 of f(1) = 199
    Broken: gives no gain from splitting n
      55 violations at n 46 to 100
      worst is off by 284: f(92) = 16284, against 4 of f(23) = 4000
    """
}
