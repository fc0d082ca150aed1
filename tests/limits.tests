// Checks that are too big are refused, with an error that says how to allow them.

import shapecheck { Axis, Grid, Promise, Report, Table }

const trillion = 1_000_000_000_000

test "a range of 10^12 values is refused" {
  expect Axis.range("n", 1, trillion) fails :range_too_large("n", 1_000_000_000_000)
}

test "a grid of 10^12 points is refused" {
  axes = ["x", "y", "z"].map(name => Axis.range(name, 1, 10_000))
  expect Grid.of(axes) fails :grid_too_large(1_000_000_000_000)
}

test "a range and a grid may have 10 million points by default" {
  expect Grid.of([Axis.range("n", 1, 10_000_000)]).size() == 10_000_000
}

test "one more needs a higher limit, on both the range and the grid" {
  expect Axis.range("n", 1, 10_000_001) fails :range_too_large("n", 10_000_001)
  axis = Axis.range("n", 1, 10_000_001, max_size: 10_000_001)
  expect Grid.of([axis]) fails :grid_too_large(10_000_001)
  expect Grid.of([axis], max_size: 10_000_001).size() == 10_000_001
}

test "a range's size is its number of values, and not its length" {
  expect Axis.range("n", 1, trillion, step: 1_000_000).values.size == 1_000_000
}

test "a limit may be lower than the default" {
  expect Axis.range("n", 1, 4, max_size: 3) fails :range_too_large("n", 4)
  axes = [Axis.range("a", 1, 3), Axis.range("b", 1, 4, max_size: 4)]
  expect Grid.of(axes, max_size: 11) fails :grid_too_large(12)
  expect Grid.of(axes, max_size: 12).size() == 12
}

test "other faults come before the size, and no limit lifts them" {
  axes = [Axis.range("a", 1, 3), Axis.range("a", 1, 4)]
  expect Grid.of(axes, max_size: 11) fails :repeated_axis("a")

  max_size = each(0, Int.max_value())
  expect Axis.range("n", 1, 0, max_size: max_size) fails :empty_axis("n")
  expect Axis.range("n", 0, 1 << 48, max_size: max_size) fails :too_many_points
  flags = List.filled_by(49, i => Axis.of("flag {i}", [0, 1]))
  expect Grid.of(flags, max_size) fails :too_many_points
}

const splitting = [Promise("n", :no_gain_from_splitting)]

// A card fee of 2.9%, rounded, plus 30 cents.
fn card_fees(up_to: Int) -> Table {
  Table.of(Grid.of([Axis.range("n", 1, up_to)]), inputs => (29 * inputs[0] + 500) / 1000 + 30)
}

test "splitting a card fee on a million amounts is refused at once" {
  expect Report.of(card_fees(1_000_000), splitting) fails _
}
