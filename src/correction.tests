import ./axis { Axis }
import /tests/helpers { from_results }

const rising = Direction { axis: 0, step: 1 }
const falling = Direction { axis: 0, step: -1 }

fn corrected_line(directions: [Direction], correction: Correction) -> List<Int> {
  corrected(from_results([3, 9, 8, 5, 12]), directions, correction, 1).results
}

test "lowering cuts a peak down, and raising fills the dip after it" {
  expect corrected_line([rising], :lower) == [3, 5, 5, 5, 12]
  expect corrected_line([rising], :raise) == [3, 9, 9, 9, 12]
}

test "results that must never increase are corrected from the other end" {
  expect corrected_line([falling], :lower) == [3, 3, 3, 3, 3]
  expect corrected_line([falling], :raise) == [12, 12, 12, 12, 12]
}

test "both directions of one axis make it flat, and no direction changes nothing" {
  expect corrected_line([rising, falling], :lower) == [3, 3, 3, 3, 3]
  expect corrected_line([], each(Correction.all)) == [3, 9, 8, 5, 12]
}

test "a correction on one axis carries across the other" {
  grid = Grid.of([Axis.range("a", 0, 1), Axis.range("b", 0, 2)])
  values = Table.of(grid, inputs => [[5, 6, 7], [8, 2, 9]][inputs[0]][inputs[1]])
  directions = [rising, Direction { axis: 1, step: 1 }]
  expect corrected(values, directions, :lower, 1).results == [2, 2, 7, 2, 2, 9]
  expect corrected(values, directions, :raise, 1).results == [5, 6, 7, 8, 8, 9]
}
