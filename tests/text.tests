// The text of reports, promises and refusals.

import shapecheck { Axis, CheckError, Grid, GridError, Options, Promise, Rate, Report, Table }
import ./helpers {
  falls, from_pairs, from_results, rises, splitting, squares, tabulate, tolerating,
}

test "a report reads as text" {
  values = squares(Axis.range("n", 1, 3))
  expect "{Report.of(values, [rises])}" == "Every promise holds on the grid."
  expect "{Report.of(values, [Promise("n", :diminishing_increments), falls])}" == """
    Broken: has diminishing increments in n
      1 violation at n 2
      worst is off by 1: f(1) = 1, then f(2) = 4, then f(3) = 9
    Broken: never increases with n
      2 violations at n 2 to 3
      worst is off by 5: f(2) = 4, then f(3) = 9
    Corrected: 2 results, the furthest f(3) from 9 to 1
    """
}

test "a split's text lists each part" {
  values = from_results([3, 5, 9])
  [region] = Report.of(values, [splitting]).regions else panic("one region")
  expect "{region.worst}" == "f(3) = 9, against 1 of f(2) = 5 and 1 of f(1) = 3"
}

test "one violation that makes every price free is shown to do so" {
  prices = from_results(List.filled_by(99, i => 199 * (i + 1)) + [0])
  expect "{Report.of(prices, [rises])}" == """
    Broken: never decreases with n
      1 violation at n 100
      worst is off by 19701: f(99) = 19701, then f(100) = 0
    Corrected: 99 results, the furthest f(99) from 19701 to 0
    """
}

fn last_line(report: Report) -> Text { "{report}".lines().last() else panic("a report has text") }

test "the count and the furthest change are those after any rounding" {
  prices = from_results(List.filled_by(100, i => (i + 1) * if i + 1 >= 10 { 8 } else { 10 }))
  expect last_line(Report.of(prices, [rises]))
    == "Corrected: 1 result, the furthest f(9) from 90 to 80"
  expect last_line(Report.of(prices, [rises], Options { correction_multiple: 100 }))
    == "Corrected: 9 results, the furthest f(9) from 90 to 0"
}

test "a clean report shows its changes too, and the first of those that tie" {
  tolerant = [tolerating(rises, 1)]
  expect "{Report.of(from_results([5, 5, 4]), tolerant)}" == """
    Every promise holds on the grid.
    Corrected: 2 results, the furthest f(1) from 5 to 4
    """
  expect "{Report.of(from_results([5, 5, 4]), tolerant, Options { correction: :raise })}" == """
    Every promise holds on the grid.
    Corrected: 1 result, the furthest f(3) from 4 to 5
    """
}

test "changes are compared exactly, even across all of 64 bits" {
  expect last_line(Report.of(from_results([0, Int.max_value(), Int.min_value()]), [rises]))
    == "Corrected: 2 results, the furthest f(2) from 9223372036854775807 to -9223372036854775808"
}

test "changes are counted with commas, as violations are" {
  expect "{Report.of(from_results(List.filled_by(1001, i => -i)), [rises])}" == """
    Broken: never decreases with n
      1,000 violations at n 2 to 1001
      worst is off by 1: f(1) = 0, then f(2) = -1
    Corrected: 1,000 results, the furthest f(1) from 0 to -1000
    """
}

test "regions come first, then each promise that wasn't tested, and then the changes" {
  grid = Grid.of([Axis.of("n", [1, 2]), Axis.of("zone", [7])])
  by_zone = Promise("zone", :never_decreases)
  flattens = Promise("n", :diminishing_increments, tolerance: 1)
  report =
    Report.of(Table.of(grid, inputs => 12 - 2 * inputs[0]), [by_zone, flattens, rises, by_zone])
  expect report.untested == [by_zone, flattens]
  expect "{report}" == """
    Broken: never decreases with n
      1 violation at n 2, zone 7
      worst is off by 2: f(1, 7) = 10, then f(2, 7) = 8
    Not tested: never decreases with zone
    Not tested: has diminishing increments in n, within 1
    Corrected: 1 result, the furthest f(1, 7) from 10 to 8
    """
}

test "negative inputs and results keep their signs, and have no commas" {
  results = [-5, -1205, -3405]
  values = tabulate(Axis.range("t", -3, -1), n => results[n + 3])
  expect "{Report.of(values, [Promise("t", :never_decreases)], Options { correction: :raise })}"
    == """
      Broken: never decreases with t
        2 violations at t -2 to -1
        worst is off by 2200: f(-2) = -1205, then f(-1) = -3405
      Corrected: 2 results, the furthest f(-1) from -3405 to -5
      """
}

test "a part's count has no commas" {
  values = from_pairs([(1, 1), (2000, 5000)])
  expect "{Report.of(values, [splitting])}" == """
    Broken: gives no gain from splitting n
      1 violation at n 2000
      worst is off by 3000: f(2000) = 5000, against 2000 of f(1) = 1
    """
}

test "a promise's text ends with its tolerance" {
  expect "{Promise("n", :never_decreases, tolerance: 0)}" == "never decreases with n, within 0"
  expect "{Promise("n", :no_cliffs(Rate { change: 5 }), tolerance: 2)}"
    == "changes by at most 5 per 1 of n, within 2"
  expect "{Promise("quantity", :no_gain_from_splitting, tolerance: 2)}"
    == "gives no gain from splitting quantity, within 2 for each extra order"
}

test "a refusal's text says what to change" {
  expect "{GridError.empty_axis("zone")}" == `the axis "zone" has no values`
  expect "{GridError.repeated_axis("zone")}" == `two axes are named "zone"`
  expect "{GridError.too_many_points}" == "the grid has more points than a list can hold"
  expect "{GridError.range_too_large("n", 12)}"
    == `the range "n" has 12 values, so Axis.range needs a max_size of 12`
  expect "{GridError.grid_too_large(12)}"
    == "the grid has 12 points, so Grid.of needs a max_size of 12"
  expect "{CheckError.unknown_axis("weight")}" == `the grid has no axis named "weight"`
  expect "{CheckError.too_many_totals("n", 1000)}"
    == `splitting "n" needs a max_split_totals of 1000`
  expect "{CheckError.too_sparse("n")}" == `splitting "n" needs more totals than a list can hold`
  expect "{CheckError.too_much_work("n", 9)}" == `splitting "n" needs a max_split_work of 9`
  expect "{CheckError.work_beyond_any_limit("n")}"
    == `splitting "n" needs more work than any max_split_work allows`
}
