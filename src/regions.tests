import ./axis { Axis }
import ./tables { Sample }

// Makes a violation for each digit in a picture, with that digit as its excess.
fn regions_in(rows: [Str]) -> List<Region> {
  grid = Grid.of([Axis.range("row", 0, rows.size - 1), Axis.range("column", 0, rows[0].size - 1)])
  promise = Promise("row", :never_decreases)
  var found = Map<Size, Violation>()
  for point, cell in rows.join("").bytes {
    excess = cell.to_digit(10) else continue
    sample = Sample { inputs: grid.inputs_at(point), result: 0 }
    found[point] = Violation { promise, evidence: :step(sample, sample), excess }
  }

  regions(grid, promise, found)
}

fn excesses(rows: [Str]) -> List<List<i128>> {
  regions_in(rows).map(region => region.violations.map(violation => violation.excess))
}

test "a region follows bends and diagonals, and lists its violations in the grid's order" {
  expect excesses(["1.2..7", "3.4...", ".5..89"]) == [[1, 2, 3, 4, 5], [7], [8, 9]]
}

test "the end of a row doesn't touch the start of the next" {
  expect excesses(["..1", "2..", "..3"]) == [[1], [2], [3]]
}

test "the worst is the first with the greatest excess" {
  region = regions_in(["2773"])[0]
  expect region.worst == region.violations[1]
}

test "a region's bounds are the box around it" {
  expect regions_in(["....", "..11", ".1.."])[0].bounds
    == [Span { axis: "row", low: 1, high: 2 }, Span { axis: "column", low: 1, high: 3 }]
}

test "no violations make no regions" { expect regions_in(["..", ".."]) == [] }
