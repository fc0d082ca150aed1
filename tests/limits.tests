// Checks that are too big are refused, with an error that says how to allow them.

import shapecheck { Axis, Grid }

test "a range of 10^12 values is refused" { expect Axis.range("n", 1, 1_000_000_000_000) fails _ }

test "a grid of 10^12 points is refused" {
  expect Grid.of(["x", "y", "z"].map(name => Axis.range(name, 1, 10_000))) fails _
}
