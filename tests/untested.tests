// Promises that the grid is too small to test.

import shapecheck { Axis, Grid, Promise, Rate, Report, Rule, Table }

const splitting: Promise = Promise("n", :no_gain_from_splitting)

fn squares(axis: Axis) -> Table { Table.of(Grid.of([axis]), inputs => inputs[0] * inputs[0]) }

test "a promise that had nothing to compare passes, but isn't said to hold" {
  report = Report.of(squares(Axis.range("n", 50, 99)), [splitting])
  expect report.is_clean()
  expect "{report}" == """
    No promise is broken on the grid.
    Not tested: gives no gain from splitting n
    """
}

// Each of these formulas breaks its rule wherever there's anything to compare.
test "on any range, a formula that always breaks a promise is either caught or not tested" {
  (rule, slope, curve) = each(
    (Rule.never_decreases, -1, 0),
    (Rule.never_increases, 1, 0),
    (Rule.no_cliffs(Rate { change: 0 }), 1, 0),
    (Rule.diminishing_increments, 0, 1),
    (Rule.no_gain_from_splitting, 0, 1),
  )

  first = each(-3..=5)
  grid = Grid.of([Axis.range("n", first, first + each(0..8))])
  values = Table.of(grid, inputs => (slope + curve * inputs[0]) * inputs[0])
  text = "{Report.of(values, [Promise("n", rule)])}"
  expect text.contains("Broken: ") != text.contains("Not tested: ")
  expect not text.contains("Every promise holds")
}
