// Promises for which the grid has nothing to compare.

import shapecheck { Axis, Grid, Promise, Rate, Report, Rule, Table }
import ./helpers { splitting, squares }

test "a promise that had nothing to compare passes, but isn't said to hold" {
  report = Report.of(squares(Axis.range("n", 50, 99)), [splitting])
  expect report.is_clean() and report.untested == [splitting]
  expect "{report}" == """
    No promise is broken on the grid.
    Not tested: gives no gain from splitting n
    """
}

test "one split is enough for a test" {
  report = Report.of(squares(Axis.range("n", 50, 100)), [splitting])
  expect report.untested == []
  [region] = report.regions else panic("one region")
  expect region.violations.map(found => (found.found_at().inputs[0], found.excess)) == [(100, 5000)]
}

test "only positive quantities can test splitting" {
  expect Report.of(squares(Axis.of("n", [-4, -2, 0])), [splitting]).untested == [splitting]
  expect Report.of(squares(Axis.of("n", [-3, 0, 5, 9])), [splitting]).untested == [splitting]
}

test "an axis that's wide enough isn't listed, even if it has no split" {
  expect "{Report.of(squares(Axis.of("n", [6, 10, 15])), [splitting])}"
    == "Every promise holds on the grid."
}

test "twice the smallest quantity needn't fit in 64 bits" {
  grid = Grid.of([Axis.of("n", [Int.min_value(), Int.max_value()])])
  expect Report.of(Table.of(grid, _ => 0), [splitting]).untested == [splitting]
}

test "a sparse axis is refused for its totals, whether or not it could test splitting" {
  trillion = 1_000_000_000_000
  grid = Grid.of([Axis.of("n", [each(1, trillion - 1), trillion])])
  expect Report.of(Table.of(grid, _ => 0), [splitting]) fails :too_many_totals("n", needed)
    and needed == trillion
}

// Each of these formulas breaks its rule wherever there's anything to compare.
test "on any range, a formula that always breaks a promise is either caught or not tested" {
  (rule, slope, curve) = each(
    (Rule.never_decreases, -1, 0),
    (Rule.never_increases, 1, 0),
    (Rule.no_cliffs(Rate { change: 0 }), 1, 0),
    (Rule.diminishing_increments, 0, 1),
    (Rule.no_gain_from_splitting, 0, 1),
  )

  first = each(-3..=5)
  grid = Grid.of([Axis.range("n", first, first + each(0..8))])
  values = Table.of(grid, inputs => (slope + curve * inputs[0]) * inputs[0])
  text = "{Report.of(values, [Promise("n", rule)])}"
  expect text.contains("Broken: ") != text.contains("Not tested: ")
  expect not text.contains("Every promise holds")
}

test "an axis of one value tests nothing, whatever a promise's rate or tolerance" {
  report = Report.of(squares(Axis.of("n", [5])), [
    Promise("n", :never_increases),
    Promise("n", :no_cliffs(Rate { change: 55, per: 100 })),
    Promise("n", :no_gain_from_splitting, tolerance: 2),
    Promise("n", :never_increases, tolerance: 0),
  ])

  expect "{report}" == """
    No promise is broken on the grid.
    Not tested: never increases with n
    Not tested: changes by at most 55 per 100 of n
    Not tested: gives no gain from splitting n, within 2 for each extra order
    Not tested: never increases with n, within 0
    """
}
