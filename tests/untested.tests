// Promises that the grid is too small to test.

import shapecheck { Axis, Grid, Promise, Report, Table }

const splitting: Promise = Promise("n", :no_gain_from_splitting)

fn squares(axis: Axis) -> Table { Table.of(Grid.of([axis]), inputs => inputs[0] * inputs[0]) }

test "a promise that had nothing to compare passes, but isn't said to hold" {
  report = Report.of(squares(Axis.range("n", 50, 99)), [splitting])
  expect report.is_clean()
  expect "{report}" == """
    No promise is broken on the grid.
    Not tested: gives no gain from splitting n
    """
}
