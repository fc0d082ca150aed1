// What a report's text says about its corrections.

import shapecheck { Axis, Grid, Promise, Report, Table }

const rises: List<Promise> = [Promise("n", :never_decreases)]

// A table with one axis, n, whose values count from 1.
fn line(results: [Int]) -> Table {
  Table.of(Grid.of([Axis.range("n", 1, results.size)]), inputs => results[inputs[0] - 1])
}

test "one violation that makes every price free is shown to do so" {
  prices = line(List.filled_by(99, i => 199 * (i + 1)) + [0])
  expect "{Report.of(prices, rises)}" == """
    Broken: never decreases with n
      1 violation at n 100
      worst is off by 19701: f(99) = 19701, then f(100) = 0
    Corrected: 99 results, the furthest f(99) from 19701 to 0
    """
}
