// Checks large grids in a built program, up to what the default limits allow, and prints each time.

import shapecheck { Axis, Grid, Options, Promise, Rate, Report, Table }

const rises: Promise = Promise("n", :never_decreases)
const splitting: Promise = Promise("n", :no_gain_from_splitting)

const tolerant: List<Promise> = [
  Promise("n", :never_decreases, 1),
  Promise("n", :diminishing_increments, 1),
]

fn main() {
  check_two_axes()
  check_most_points()
  check_round_amounts()
  check_far_evidence()
  check_many_splits()
  check_most_totals()
  check_most_work()
  check_many_changes()
  check_many_regions()
}

fn check_two_axes() {
  square = Grid.of([Axis.range("x", 1, 1000), Axis.range("y", 1, 1000)])
  rising = Table.of(square, inputs => inputs.sum())
  smooth = [
    Promise("x", :never_decreases),
    Promise("y", :no_cliffs(Rate { change: 1 })),
    Promise("x", :diminishing_increments),
  ]
  expect_counts(timed("a million points that keep three promises", rising, smooth), [])
  expect_counts(timed("a million reversals", rising, [Promise("x", :never_increases)]), [999_000])
}

// With or without a tolerance, the time grows in step with the length of a line.
fn check_most_points() {
  prices = up_to(10_000_000, n => 9 * n + 30)
  expect_counts(timed("ten million points", prices, [splitting, rises]), [])
  expect_counts(timed("ten million points, with a tolerance", prices, tolerant), [])
}

// Only the last result but one needs correcting, and rounding it passes a million more.
fn check_round_amounts() {
  late_drop = up_to(10_000_000, n => min(n, 19_999_998 - n))
  in_millions = Options { correction_multiple: 1_000_000 }
  report = timed("ten million points, in round amounts", late_drop, [rises], in_millions)
  expect_counts(report, [1])
  found = [report.changes.size, report.changes.count(change => change.corrected == 9_000_000)]
  expected = [999_999, 999_999]
  if found != expected { fail WrongCounts { found, expected } }
}

// The last point is so high that it takes every other but the first off the hull.
fn check_far_evidence() {
  spike = up_to(1_000_000, n => if n == 1_000_000 { Int.max_value() } else { -n * n })
  expect_counts(timed("a million far reversals and bends", spike, tolerant), [999_998, 999_998])
}

fn check_many_splits() {
  squares = up_to(20_000, n => n * n)
  expect_counts(timed("20,000 quantities to split", squares, [splitting]), [19_999])
}

// Quantities from 1 to 10^7 need the most totals that the default options allow.
fn check_most_totals() {
  powers = Grid.of([Axis.of("n", List.filled_by(8, i => Int(10).pow(i)))])
  squares = Table.of(powers, inputs => inputs[0] * inputs[0])
  expect_counts(timed("powers of ten to split", squares, [splitting]), [7])
}

// A rounded percentage on 1 to 100,000 needs the most work that the default options allow.
fn check_most_work() {
  fees = up_to(100_000, n => (29 * n + 500) / 1000 + 30)
  expect_counts(timed("100,000 card fees to split", fees, [splitting]), [])
}

// The report is clean, and changes all but one result. README.md estimates its memory.
fn check_many_changes() {
  last_dips = up_to(10_000_000, n => if n == 10_000_000 { 0 } else { 1 })
  expect_last_line(
    timed("ten million changes", last_dips, [Promise("n", :never_decreases, 1)]),
    "Corrected: 9,999,999 results, the furthest f(1) from 1 to 0",
  )
}

// Each region holds something for every axis. README.md estimates their memory.
fn check_many_regions() {
  fixed = List.filled_by(200, i => Axis.of("fixed {i}", [1]))
  wide = Table.of(Grid.of([Axis.range("n", 1, 150_000)] + fixed), inputs => {
    3 * inputs[0] - if inputs[0] % 3 == 0 { 4 } else { 0 }
  })

  expect_counts(timed("50,000 regions on 201 axes", wide, [rises]), List.filled(50_000, 1))
}

// A table with one axis, n, whose values count from 1.
fn up_to(last: Int, formula: fn(Int) -> Int) -> Table {
  Table.of(Grid.of([Axis.range("n", 1, last)]), inputs => formula(inputs[0]))
}

fn timed(name: Str, values: Table, promises: [Promise], options: Options = Options {}) -> Report {
  start = Clock.monotonic()
  report = Report.of(values, promises, options)
  Console.print("{name}: {Clock.monotonic() - start}")
  report
}

data WrongCounts { found: List<Int>, expected: List<Int> }

fn expect_counts(report: Report, expected: [Int]) {
  found: List<Int> = report.regions.map(region => region.violations.size)
  if found != expected { fail WrongCounts { found, expected } }
}

data WrongLastLine { found: Text?, expected: Text }

fn expect_last_line(report: Report, expected: Str) {
  found: Text? = "{report}".lines().last()
  if found != expected { fail WrongLastLine { found, expected } }
}
