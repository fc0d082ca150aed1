// A report's regions and corrections, as another program sees them.

import shapecheck { Axis, Change, Grid, Options, Promise, Rate, Region, Report, Span, Table }
import ./helpers { from_pairs, rises, splitting, tabulate }

// Each item costs 10 in zone 1 and 20 in zone 2, less a tenth on orders of 20 or more.
fn bulk_prices() -> Table {
  grid = Grid.of([Axis.range("quantity", 1, 30), Axis.of("zone", [1, 2])])
  Table.of(grid, inputs => inputs[0] * inputs[1] * if inputs[0] >= 20 { 9 } else { 10 })
}

test "a discount's reversal is one region across the zones" {
  promise = Promise("quantity", :never_decreases)
  report = Report.of(bulk_prices(), [promise, Promise("zone", :never_decreases)])
  [region] = report.regions else panic("one region")
  expect region.promise == promise and region.violations.size == 2
  expect region.bounds
    == [Span { axis: "quantity", low: 20, high: 20 }, Span { axis: "zone", low: 1, high: 2 }]
  expect region.worst.found_at().inputs == [20, 2] and region.worst.excess == 20
}

test "promises that hold make a clean report" {
  expect Report.of(bulk_prices(), [Promise("quantity", :no_gain_from_splitting)]).is_clean()
  expect Report.of(bulk_prices(), []).is_clean()
}

test "regions follow the order of the promises, and a repeated one is checked once" {
  by_zone = Promise("zone", :never_increases)
  by_quantity = Promise("quantity", :never_decreases)
  expect Report.of(bulk_prices(), [by_zone, by_quantity, by_zone]).regions
      .map(region => region.promise)
    == [by_zone, by_quantity]
}

test "a promise about an axis that isn't there is refused" {
  expect Report.of(bulk_prices(), [Promise("weight", :never_decreases)]) fails :unknown_axis(
    "weight"
  )
}

test "prices are corrected downward unless the options say to raise them" {
  promises = [Promise("quantity", :never_decreases)]
  lowered = Report.of(bulk_prices(), promises)
  expect lowered.changes == [
    Change { inputs: [19, 1], original: 190, corrected: 180 },
    Change { inputs: [19, 2], original: 380, corrected: 360 },
  ]

  raised = Report.of(bulk_prices(), promises, Options { correction: :raise })
  expect raised.changes.map(change => change.inputs) == [[20, 1], [20, 2], [21, 1], [21, 2]]
  expect raised.corrected.get([21, 2]) == 380 and raised.corrected.get([31, 2]) is none
  expect Report.of(lowered.corrected, promises).is_clean()
    and Report.of(raised.corrected, promises).is_clean()
}

test "only reversals are corrected" {
  report = Report.of(bulk_prices(), [Promise("quantity", :diminishing_increments)])
  expect not report.is_clean() and report.changes == []
}

test "a grid with no axes has one result, and no axis to promise anything about" {
  seven = Table.of(Grid.of([]), _ => 7)
  report = Report.of(seven, [])
  expect "{report}" == "Every promise holds on the grid."
  expect report.changes == [] and report.corrected.get([]) == 7
  expect Report.of(seven, [rises]) fails :unknown_axis("n")
}

test "equal rates that are written differently are different promises" {
  values = from_pairs([(0, 0), (2, 5)])
  one = Promise("n", :no_cliffs(Rate { change: 1, per: 1 }))
  two = Promise("n", :no_cliffs(Rate { change: 2, per: 2 }))
  regions = Report.of(values, [one, two, one]).regions
  expect regions.map(region => region.promise) == [one, two]
  for region in regions {
    expect region.violations.map(found => (found.found_at().inputs[0], found.excess)) == [(2, 3)]
  }
}

// The result is 0 at (2, 1, 1), (3, 1, 1) and one more point, and 1 everywhere else.
fn regions_with_dip(at: [Int]) -> List<Region> {
  grid = Grid.of([Axis.range("x", 1, 3), Axis.range("y", 1, 2), Axis.range("z", 1, 2)])
  zeros: List<List<Int>> = [[2, 1, 1], [3, 1, 1], at]
  values = Table.of(grid, inputs => if zeros.has(inputs) { 0 } else { 1 })
  Report.of(values, [Promise("x", :never_decreases)]).regions
}

test "violations touch if they're a step apart on two axes, but not on three" {
  expect regions_with_dip([3, 2, 2])
      .map(region => region.violations.map(found => found.found_at().inputs))
    == [[[2, 1, 1]], [[3, 2, 2]]]

  [region] = regions_with_dip([3, 2, 1]) else panic("one region")
  expect "{region}".lines()[1] == "  2 violations at x 2 to 3, y 1 to 2, z 1"
}

// README.md warns of this.
test "a wide gap in an axis hides a cliff" {
  smooth = [Promise("n", :no_cliffs(Rate { change: 10 }))]
  expect "{Report.of(jump_after_500([1, 10, 100, 1000]), smooth)}"
    == "Every promise holds on the grid."

  [region] =
    Report.of(jump_after_500([1, 10, 100, 500, 501, 1000]), smooth).regions else panic("one region")
  expect region.violations.map(found => (found.found_at().inputs[0], found.excess)) == [(501, 4991)]
}

fn jump_after_500(values: [Int]) -> Table {
  tabulate(Axis.of("n", values), n => n + if n > 500 { 5000 } else { 0 })
}

// README.md warns of this too.
test "two small packs that cost less than a larger one aren't a split of it" {
  packs = from_pairs([(6, 300), (10, 900), (24, 1100)])
  expect "{Report.of(packs, [splitting])}" == "Every promise holds on the grid."
}
