// Checks that are too big are refused, with an error that says how to allow them.

import random
import shapecheck { Axis, Grid, Options, Promise, Report, Table }
import ./helpers { most, rises, splitting, squares, tabulate }

const trillion = 1_000_000_000_000

test "a range of 10^12 values is refused" {
  expect Axis.range("n", 1, trillion) fails :range_too_large("n", 1_000_000_000_000)
}

test "a grid of 10^12 points is refused" {
  axes = ["x", "y", "z"].map(name => Axis.range(name, 1, 10_000))
  expect Grid.of(axes) fails :grid_too_large(1_000_000_000_000)
}

test "a range and a grid may have 10 million points by default" {
  expect Grid.of([Axis.range("n", 1, 10_000_000)]).size() == 10_000_000
}

test "one more needs a higher limit, on both the range and the grid" {
  expect Axis.range("n", 1, 10_000_001) fails :range_too_large("n", 10_000_001)
  axis = Axis.range("n", 1, 10_000_001, max_size: 10_000_001)
  expect Grid.of([axis]) fails :grid_too_large(10_000_001)
  expect Grid.of([axis], max_size: 10_000_001).size() == 10_000_001
}

test "a range's size is its number of values, and not its length" {
  expect Axis.range("n", 1, trillion, step: 1_000_000).values.size == 1_000_000
}

test "a limit may be lower than the default" {
  expect Axis.range("n", 1, 4, max_size: 3) fails :range_too_large("n", 4)
  axes = [Axis.range("a", 1, 3), Axis.range("b", 1, 4, max_size: 4)]
  expect Grid.of(axes, max_size: 11) fails :grid_too_large(12)
  expect Grid.of(axes, max_size: 12).size() == 12
}

test "other faults come before the size, and no limit lifts them" {
  axes = [Axis.range("a", 1, 3), Axis.range("a", 1, 4)]
  expect Grid.of(axes, max_size: 11) fails :repeated_axis("a")

  max_size = each(0, Int.max_value())
  expect Axis.range("n", 1, 0, max_size: max_size) fails :empty_axis("n")
  expect Axis.range("n", 0, 1 << 48, max_size: max_size) fails :too_many_points
  flags = List.filled_by(49, i => Axis.of("flag {i}", [0, 1]))
  expect Grid.of(flags, max_size) fails :too_many_points
}

test "a sparse axis is only searched for splits if the options allow it" {
  sparse = squares(Axis.of("n", [2, 2000]))
  expect Report.of(sparse, [splitting], Options { max_split_totals: 999 }) fails :too_many_totals(
    "n",
    1000,
  )
  expect not Report.of(sparse, [splitting], Options { max_split_totals: 1000 }).is_clean()
  expect Report.of(sparse, [rises], Options { max_split_totals: 0 }).is_clean()
}

test "the default options refuse a search of over 10 million totals" {
  sparse = tabulate(Axis.of("n", [1, 10_000_001]), _ => 0)
  expect Report.of(sparse, [splitting]) fails :too_many_totals("n", 10_000_001)
}

test "a refusal never asks for a limit that the options can't hold" {
  beyond = tabulate(Axis.of("n", [1, each(1 << 48, 1_000_000_000_000_000)]), _ => 0)
  expect Report.of(beyond, [splitting]) fails :too_sparse("n")

  highest = (1 << 48) - 1
  within_reach = tabulate(Axis.of("n", [1, highest]), _ => 0)
  expect Report.of(within_reach, [splitting]) fails :too_many_totals("n", needed)
    and needed == highest
}

// A card fee of 2.9%, rounded, plus 30 cents.
fn card_fees(up_to: Int) -> Table {
  tabulate(Axis.range("n", 1, up_to), n => (29 * n + 500) / 1000 + 30)
}

test "splitting a card fee on a million amounts is refused at once" {
  expect Report.of(card_fees(1_000_000), [splitting]) fails :too_much_work("n", 1_000_000_000_000)
}

test "on 5,000 amounts it's clean, and needs 25 million" {
  fees = card_fees(5000)
  expect Report.of(fees, [splitting], Options { max_split_work: 25_000_000 }).is_clean()
  expect Report.of(fees, [splitting], Options { max_split_work: 24_999_999 }) fails :too_much_work(
    "n",
    25_000_000,
  )
}

test "the default work limit is 10 billion" { expect Options {}.max_split_work == 10_000_000_000 }

// The last quantity that costs more for each unit than a smaller one is 6.
const packs: Map<Int, Int> = Map.of_pairs([(2, 5), (4, 8), (6, 14), (10, 20)])

fn pack_price(quantity: Int) -> Int { packs.get(quantity) else panic("there's no such pack") }

test "work is counted up to the last poor value, in units of the common divisor" {
  prices = tabulate(Axis.of("n", packs.keys()), n => pack_price(n))
  expect Report.of(prices, [splitting], Options { max_split_work: 8 }) fails :too_much_work("n", 9)
  [region] =
    Report.of(prices, [splitting], Options { max_split_work: 9 }).regions else panic("one region")
  expect region.violations.map(found => "{found}")
    == ["f(6) = 14, against 1 of f(4) = 8 and 1 of f(2) = 5"]
}

test "a promise's work is the sum over its lines" {
  grid = Grid.of([Axis.of("n", packs.keys()), Axis.range("zone", 1, 3)])
  prices =
    Table.of(grid, inputs => if inputs[1] == 3 { 2 * inputs[0] } else { pack_price(inputs[0]) })
  expect Report.of(prices, [splitting], Options { max_split_work: 17 }) fails :too_much_work(
    "n",
    18,
  )
  report = Report.of(prices, [splitting], Options { max_split_work: 18 })
  expect report.regions.map(region => region.violations.size) == [2]
}

test "a bulk discount needs no work, so a million quantities are checked in good time" {
  prices = tabulate(Axis.range("n", 1, 1_000_000), n => n * if n >= 20 { 9 } else { 10 })
  expect Report.of(prices, [splitting], each(Options {}, Options { max_split_work: 0 })).is_clean()
}

// A search of every total would take minutes here.
test "a fee and falling unit prices are checked in good time, on any quantities" (seed: u64) {
  var rng = random.new(seed)
  quantities = List.filled_by(1 + rng.below(20), _ => 1 + rng.below(10_000_000))
  discounts_from = List.filled_by(rng.below(5), _ => rng.below(10_000_000))
  fee = rng.below(3) * rng.below(1000)
  grid = Grid.of([Axis.of("quantity", quantities), Axis.range("list price", 1, 200)])
  prices = Table.of(grid, inputs => {
    fee + inputs[0] * (inputs[1] - discounts_from.count(from => from <= inputs[0]))
  })

  expect Report.of(prices, [Promise("quantity", :no_gain_from_splitting)]).is_clean()
}

test "each promise has the whole limit, and the error is about the first that's refused" {
  grid = Grid.of([Axis.range("n", 1, 2), Axis.range("m", 1, 3)])
  prices = Table.of(grid, inputs => inputs.sum() * inputs.sum() * inputs[0] * inputs[1])
  (n, m) = (splitting, Promise("m", :no_gain_from_splitting))
  unknown = Promise("weight", :never_decreases)
  expect not Report.of(prices, [n, m, n], Options { max_split_work: 18 }).is_clean()
  expect Report.of(prices, [n, m], Options { max_split_work: 17 }) fails :too_much_work("m", 18)

  tight = Options { max_split_totals: 2, max_split_work: 11 }
  expect Report.of(prices, [n, m, unknown], tight) fails :too_much_work("n", 12)
  expect Report.of(prices, [m, n], tight) fails :too_many_totals("m", 3)
  expect Report.of(prices, [unknown, n], tight) fails :unknown_axis("weight")
}

// A search of the first promise would run out of time.
test "no promise is searched before a later one is refused" {
  grid = Grid.of([Axis.range("n", 1, 50_000), Axis.of("m", [1, 10_000_000])])
  prices = Table.of(grid, inputs => inputs[0] * inputs[0] * (2 * inputs[1] - 1))
  promises = [splitting, Promise("m", :no_gain_from_splitting)]
  expect Report.of(prices, promises) fails :too_much_work("m", 1_000_000_000_000)
}

// Only the last quantity costs anything, so the work is `count` times that quantity.
fn one_dear_quantity(count: Int, last: Int) -> Table {
  quantities = List.filled_by(count - 1, i => i + 1) + [last]
  tabulate(Axis.of("n", quantities), n => if n == last { 1 } else { 0 })
}

test "a refusal never asks for more work than the options can hold" {
  options = Options { max_split_totals: (1 << 48) - 1 }
  expect Report.of(
    one_dear_quantity(92_737, most / 92_737),
    [splitting],
    options,
  ) fails :too_much_work("n", needed) and needed == most

  unlimited = Options { ..options, max_split_work: most }
  beyond = one_dear_quantity(1 << 16, 1 << 47)
  expect Report.of(beyond, [splitting], each(options, unlimited)) fails :work_beyond_any_limit("n")
}

test "nor does it when only the sum over the lines is too much" {
  grid = Grid.of([Axis.of("n", [1, 1 << 47]), Axis.range("zone", 1, 1 << 15)])
  prices = Table.of(grid, inputs => inputs[0] - 1)
  expect Report.of(prices, [splitting], Options {
    max_split_totals: 1 << 47,
  }) fails :work_beyond_any_limit("n")
}
