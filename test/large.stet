// Checks large grids in a built program, where nearly every point breaks a promise.

import shapecheck { Axis, Grid, Options, Promise, Rate, Report, Table }

fn timed(name: Str, values: Table, promises: [Promise], options: Options = Options {}) -> Report {
  start = Clock.monotonic()
  report = Report.of(values, promises, options)
  Console.print("{name}: {Clock.monotonic() - start}")
  report
}

data WrongCounts { found: List<Int>, expected: List<Int> }

fn expect_counts(report: Report, expected: [Int]) {
  found: List<Int> = report.regions.map(region => region.violations.size)
  if found != expected { fail WrongCounts { found, expected } }
}

data WrongLastLine { found: Text?, expected: Text }

fn expect_last_line(report: Report, expected: Str) {
  found: Text? = "{report}".lines().last()
  if found != expected { fail WrongLastLine { found, expected } }
}

fn main() {
  square = Grid.of([Axis.range("x", 1, 1000), Axis.range("y", 1, 1000)])
  rising = Table.of(square, inputs => inputs.sum())
  smooth = [
    Promise("x", :never_decreases),
    Promise("y", :no_cliffs(Rate { change: 1 })),
    Promise("x", :diminishing_increments),
  ]
  expect_counts(timed("a million points that keep three promises", rising, smooth), [])
  expect_counts(timed("a million reversals", rising, [Promise("x", :never_increases)]), [999_000])

  splitting = [Promise("n", :no_gain_from_splitting)]
  dense = Table.of(Grid.of([Axis.range("n", 1, 20_000)]), inputs => inputs[0] * inputs[0])
  expect_counts(timed("20,000 quantities to split", dense, splitting), [19_999])

  // This is the most totals that the default options allow.
  powers = Grid.of([Axis.of("n", List.filled_by(8, i => Int(10).pow(i)))])
  expect_counts(
    timed("powers of ten to split", Table.of(powers, inputs => inputs[0] * inputs[0]), splitting),
    [7],
  )

  // This is the most points that the defaults allow.
  longest = Table.of(Grid.of([Axis.range("n", 1, 10_000_000)]), inputs => 9 * inputs[0] + 30)
  expect_counts(
    timed("ten million points", longest, splitting + [Promise("n", :never_decreases)]),
    [],
  )

  // With a tolerance, the time still grows in step with the length of a line.
  tolerant = [Promise("n", :never_decreases, 1), Promise("n", :diminishing_increments, 1)]
  expect_counts(timed("ten million points, with a tolerance", longest, tolerant), [])

  // Only the last result but one needs correcting, and rounding it passes a million more.
  late_drop = Table.of(longest.grid, inputs => min(inputs[0], 19_999_998 - inputs[0]))
  in_millions = Options { correction_multiple: 1_000_000 }
  rises = [Promise("n", :never_decreases)]
  rounded = timed("ten million points, in round amounts", late_drop, rises, in_millions)
  expect_counts(rounded, [1])
  found = [rounded.changes.size, rounded.changes.count(change => change.corrected == 9_000_000)]
  expected = [999_999, 999_999]
  if found != expected { fail WrongCounts { found, expected } }

  // README.md estimates the memory of these two. The first is clean, and changes all but one
  // result.
  last_dips = Table.of(longest.grid, inputs => if inputs[0] == 10_000_000 { 0 } else { 1 })
  expect_last_line(
    timed("ten million changes", last_dips, [Promise("n", :never_decreases, 1)]),
    "Corrected: 9,999,999 results, the furthest f(1) from 1 to 0",
  )

  fixed = List.filled_by(200, i => Axis.of("fixed {i}", [1]))
  wide = Table.of(Grid.of([Axis.range("n", 1, 150_000)] + fixed), inputs => {
    3 * inputs[0] - if inputs[0] % 3 == 0 { 4 } else { 0 }
  })

  expect_counts(timed("50,000 regions on 201 axes", wide, rises), List.filled(50_000, 1))

  // The last point is so high that it takes every other but the first off the hull.
  spike = Table.of(Grid.of([Axis.range("n", 1, 1_000_000)]), inputs => {
    if inputs[0] == 1_000_000 { Int.max_value() } else { -inputs[0] * inputs[0] }
  })

  expect_counts(timed("a million far reversals and bends", spike, tolerant), [999_998, 999_998])

  // And this rounded percentage is the most work.
  amounts = Grid.of([Axis.range("n", 1, 100_000)])
  fees = Table.of(amounts, inputs => (29 * inputs[0] + 500) / 1000 + 30)
  expect_counts(timed("100,000 card fees to split", fees, splitting), [])
}
