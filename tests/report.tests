// Uses the package as another program would.

import random
import shapecheck {
  Axis, Change, CheckError, Grid, GridError, Options, Promise, Rate, Region, Report, Span, Table,
}
import ./helpers { falls, from_pairs, from_results, rises, splitting, squares, tabulate }

// Each item costs 10 in zone 1 and 20 in zone 2, less a tenth on orders of 20 or more.
fn bulk_prices() -> Table {
  grid = Grid.of([Axis.range("quantity", 1, 30), Axis.of("zone", [1, 2])])
  Table.of(grid, inputs => inputs[0] * inputs[1] * if inputs[0] >= 20 { 9 } else { 10 })
}

test "a discount's reversal is one region across the zones" {
  promise = Promise("quantity", :never_decreases)
  report = Report.of(bulk_prices(), [promise, Promise("zone", :never_decreases)])
  [region] = report.regions else panic("one region")
  expect region.promise == promise and region.violations.size == 2
  expect region.bounds
    == [Span { axis: "quantity", low: 20, high: 20 }, Span { axis: "zone", low: 1, high: 2 }]
  expect region.worst.found_at().inputs == [20, 2] and region.worst.excess == 20
}

test "promises that hold make a clean report" {
  expect Report.of(bulk_prices(), [Promise("quantity", :no_gain_from_splitting)]).is_clean()
  expect Report.of(bulk_prices(), []).is_clean()
}

test "regions follow the order of the promises, and a repeated one is checked once" {
  by_zone = Promise("zone", :never_increases)
  by_quantity = Promise("quantity", :never_decreases)
  expect Report.of(bulk_prices(), [by_zone, by_quantity, by_zone]).regions
      .map(region => region.promise)
    == [by_zone, by_quantity]
}

test "a promise about an axis that isn't there is refused" {
  expect Report.of(bulk_prices(), [Promise("weight", :never_decreases)]) fails :unknown_axis(
    "weight"
  )
}

test "a sparse axis is only searched for splits if the options allow it" {
  sparse = squares(Axis.of("n", [2, 2000]))
  expect Report.of(sparse, [splitting], Options { max_split_totals: 999 }) fails :too_many_totals(
    "n",
    1000,
  )
  expect not Report.of(sparse, [splitting], Options { max_split_totals: 1000 }).is_clean()
  expect Report.of(sparse, [rises], Options { max_split_totals: 0 }).is_clean()
}

test "prices are corrected downward unless the options say to raise them" {
  promises = [Promise("quantity", :never_decreases)]
  lowered = Report.of(bulk_prices(), promises)
  expect lowered.changes == [
    Change { inputs: [19, 1], original: 190, corrected: 180 },
    Change { inputs: [19, 2], original: 380, corrected: 360 },
  ]

  raised = Report.of(bulk_prices(), promises, Options { correction: :raise })
  expect raised.changes.map(change => change.inputs) == [[20, 1], [20, 2], [21, 1], [21, 2]]
  expect raised.corrected.get([21, 2]) == 380 and raised.corrected.get([31, 2]) is none
  expect Report.of(lowered.corrected, promises).is_clean()
    and Report.of(raised.corrected, promises).is_clean()
}

test "only reversals are corrected" {
  report = Report.of(bulk_prices(), [Promise("quantity", :diminishing_increments)])
  expect not report.is_clean() and report.changes == []
}

test "a report reads as text" {
  values = squares(Axis.range("n", 1, 3))
  expect "{Report.of(values, [rises])}" == "Every promise holds on the grid."
  expect "{Report.of(values, [Promise("n", :diminishing_increments), falls])}" == """
    Broken: has diminishing increments in n
      1 violation at n 2
      worst is off by 1: f(1) = 1, then f(2) = 4, then f(3) = 9
    Broken: never increases with n
      2 violations at n 2 to 3
      worst is off by 5: f(2) = 4, then f(3) = 9
    Corrected: 2 results, the furthest f(3) from 9 to 1
    """
}

test "a refusal's text says what to change" {
  expect "{GridError.empty_axis("zone")}" == `the axis "zone" has no values`
  expect "{GridError.repeated_axis("zone")}" == `two axes are named "zone"`
  expect "{GridError.too_many_points}" == "the grid has more points than a list can hold"
  expect "{GridError.range_too_large("n", 12)}"
    == `the range "n" has 12 values, so Axis.range needs a max_size of 12`
  expect "{GridError.grid_too_large(12)}"
    == "the grid has 12 points, so Grid.of needs a max_size of 12"
  expect "{CheckError.unknown_axis("weight")}" == `the grid has no axis named "weight"`
  expect "{CheckError.too_many_totals("n", 1000)}"
    == `splitting "n" needs a max_split_totals of 1000`
  expect "{CheckError.too_sparse("n")}" == `splitting "n" needs more totals than a list can hold`
  expect "{CheckError.too_much_work("n", 9)}" == `splitting "n" needs a max_split_work of 9`
  expect "{CheckError.work_beyond_any_limit("n")}"
    == `splitting "n" needs more work than any max_split_work allows`
}

test "the default options refuse a search of over 10 million totals" {
  sparse = tabulate(Axis.of("n", [1, 10_000_001]), _ => 0)
  expect Report.of(sparse, [splitting]) fails :too_many_totals("n", 10_000_001)
}

test "a refusal never asks for a limit that the options can't hold" {
  beyond = tabulate(Axis.of("n", [1, each(1 << 48, 1_000_000_000_000_000)]), _ => 0)
  expect Report.of(beyond, [splitting]) fails :too_sparse("n")

  highest = (1 << 48) - 1
  within_reach = tabulate(Axis.of("n", [1, highest]), _ => 0)
  expect Report.of(within_reach, [splitting]) fails :too_many_totals("n", needed)
    and needed == highest
}

test "a split's text lists each part" {
  values = from_results([3, 5, 9])
  [region] = Report.of(values, [splitting]).regions else panic("one region")
  expect "{region.worst}" == "f(3) = 9, against 1 of f(2) = 5 and 1 of f(1) = 3"
}

test "a bulk discount on a million quantities is checked for splits in good time" {
  grid = Grid.of([Axis.range("quantity", 1, 1_000_000)])
  prices = Table.of(grid, inputs => inputs[0] * if inputs[0] >= 20 { 9 } else { 10 })
  expect Report.of(prices, [Promise("quantity", :no_gain_from_splitting)]).is_clean()
}

// A search of every total would take minutes here.
test "a fee and falling unit prices are checked in good time, on any quantities" (seed: u64) {
  var rng = random.new(seed)
  quantities = List.filled_by(1 + rng.below(20), _ => 1 + rng.below(10_000_000))
  discounts_from = List.filled_by(rng.below(5), _ => rng.below(10_000_000))
  fee = rng.below(3) * rng.below(1000)
  grid = Grid.of([Axis.of("quantity", quantities), Axis.range("list price", 1, 200)])
  prices = Table.of(grid, inputs => {
    fee + inputs[0] * (inputs[1] - discounts_from.count(from => from <= inputs[0]))
  })

  expect Report.of(prices, [Promise("quantity", :no_gain_from_splitting)]).is_clean()
}

test "a grid with no axes has one result, and no axis to promise anything about" {
  seven = Table.of(Grid.of([]), _ => 7)
  report = Report.of(seven, [])
  expect "{report}" == "Every promise holds on the grid."
  expect report.changes == [] and report.corrected.get([]) == 7
  expect Report.of(seven, [rises]) fails :unknown_axis("n")
}

test "equal rates that are written differently are different promises" {
  values = from_pairs([(0, 0), (2, 5)])
  one = Promise("n", :no_cliffs(Rate { change: 1, per: 1 }))
  two = Promise("n", :no_cliffs(Rate { change: 2, per: 2 }))
  regions = Report.of(values, [one, two, one]).regions
  expect regions.map(region => region.promise) == [one, two]
  for region in regions {
    expect region.violations.map(found => (found.found_at().inputs[0], found.excess)) == [(2, 3)]
  }
}

// The result is 0 at (2, 1, 1), (3, 1, 1) and one more point, and 1 everywhere else.
fn regions_with_dip(at: [Int]) -> List<Region> {
  grid = Grid.of([Axis.range("x", 1, 3), Axis.range("y", 1, 2), Axis.range("z", 1, 2)])
  zeros: List<List<Int>> = [[2, 1, 1], [3, 1, 1], at]
  values = Table.of(grid, inputs => if zeros.has(inputs) { 0 } else { 1 })
  Report.of(values, [Promise("x", :never_decreases)]).regions
}

test "violations touch if they're a step apart on two axes, but not on three" {
  expect regions_with_dip([3, 2, 2])
      .map(region => region.violations.map(found => found.found_at().inputs))
    == [[[2, 1, 1]], [[3, 2, 2]]]

  [region] = regions_with_dip([3, 2, 1]) else panic("one region")
  expect "{region}".lines()[1] == "  2 violations at x 2 to 3, y 1 to 2, z 1"
}

// README.md warns of this.
test "a wide gap in an axis hides a cliff" {
  smooth = [Promise("n", :no_cliffs(Rate { change: 10 }))]
  expect "{Report.of(jump_after_500([1, 10, 100, 1000]), smooth)}"
    == "Every promise holds on the grid."

  [region] =
    Report.of(jump_after_500([1, 10, 100, 500, 501, 1000]), smooth).regions else panic("one region")
  expect region.violations.map(found => (found.found_at().inputs[0], found.excess)) == [(501, 4991)]
}

fn jump_after_500(values: [Int]) -> Table {
  tabulate(Axis.of("n", values), n => n + if n > 500 { 5000 } else { 0 })
}
