# shapecheck
A Stet package that checks that a scoring or pricing formula rises, flattens and stays smooth as promised. You give it a whole-number formula, a finite grid of inputs and some promises. It returns the connected regions where a promise is broken, the worst example in each, and a corrected table that has no reversals. It says nothing about inputs outside the grid.

Add it to your project with `stet add PATH/TO/shapecheck local/shapecheck`, and then:

```stet
import local/shapecheck { Axis, Grid, Promise, Report, Table }

// Items cost 10 each, or 9 each in an order of 20 or more.
fn price(quantity: Int) -> Int { quantity * if quantity >= 20 { 9 } else { 10 } }

fn main() {
  grid = Grid.of([Axis.range("quantity", 1, 100)])
  prices = Table.of(grid, inputs => price(inputs[0]))
  report = Report.of(prices, [Promise("quantity", :never_decreases)])

  Console.print("{report}")
  for change in report.changes {
    Console.print("Charge {change.corrected} for {change.inputs[0]}, not {change.original}.")
  }
}
```
```
Broken: never decreases with quantity
  1 violation at quantity 20
  worst is off by 10: f(19) = 190, then f(20) = 180
Charge 180 for 19, not 190.
```
demo/main.stet has two inputs and more promises. Run it with `stet run demo/main.stet`.

## Grids and promises
`Axis.range(name, first, last, step: 1)` makes an even axis, and `Axis.of(name, values)` an uneven one. A grid is every combination of its axes' values. The formula is called once for each, with its inputs in the order of the axes, and if it fails then so does `Table.of`.

A promise is about one axis, whatever the other inputs are held at.

| Rule | What it promises | A violation's `evidence` |
|-|-|-|
| `:never_decreases` | The result doesn't fall as the input grows. | `:step(before, after)` |
| `:never_increases` | It doesn't rise. | `:step(before, after)` |
| `:no_cliffs(Rate { change: 55, per: 100 })` | Between neighbors, it rises or falls by at most 55 for each 100 of input. `per` is 1 unless you give it. | `:step(before, after)` |
| `:diminishing_increments` | The increase for each unit of input never grows. | `:bend(before, middle, after)` |
| `:no_gain_from_splitting` | No quantity costs more than smaller, positive quantities of the grid that add up to it. Each may be used any number of times. | `:split(whole, parts)`, with the cheapest parts |

## The report
- `regions` is empty if every promise holds, which `is_clean()` tests. A region has its `promise`, its `bounds` on each axis, all of its `violations` and the `worst` of them.
- A violation's `evidence` holds samples, each with its `inputs` and `result`. Its `excess` is how far one result would have to move to mend it, which for a split is the saving. The worst has the greatest excess.
- Violations of one promise are connected if their points (`found_at()`) are a step apart on one axis, or diagonally on two.
- `corrected` is a table without the reversals, which you read with `get(inputs)`, and `changes` lists where it differs. It only lowers results, so nobody pays more. To only raise them, as suits an allowance, pass `Options { correction: :raise }` to `Report.of`. It doesn't mend cliffs, bends or splits, and may make new ones, so check it again with `Report.of(report.corrected, promises)`.

## Size
A million points take about 10 ms for each promise that holds, apart from splitting. A million violations take about a second and 600 MB.

For each line of the grid, a search for splits takes time in proportion to the number of quantities times the number of *totals*. That's the largest quantity divided by the quantities' greatest common divisor. The quantities 1 to 20,000 take about a second. An axis such as 1 and 10^12 would fill memory, so `Report.of` refuses one with over 10 million totals, unless you raise `max_split_totals` in the options.

## What's proved
- A table gives the formula's exact result at each point of the grid, and nothing anywhere else. That's proved for a formula that looks its results up in a Map, whatever is in it, and tested for others.
- Every violation lists points of the grid with the table's exact results, and they break the promise that it names.
- No violation is missed: wherever neighbors break a promise, or a quantity has a cheaper split, some region has a violation at that point.
- A split's parts add up to the whole and cost less than it, and no other split is cheaper.
- A region's worst example is one of its violations, and none has a greater excess.
- No two points of the corrected table go against a promised direction. Its results only move the way that you chose, and no such table moves any of them less.

These are only tested, mostly against a slow model in tests/model.tests: the size of each excess, which violations share a region, that none is listed twice, the order of regions and parts, the bounds, the list of changes, the values that `Axis.range` makes, which grids and promises are refused, and the report's text.

Comparisons and sums are exact for any 64-bit inputs and results, since they're done in 128 bits. Two of those sums, and a few internal assumptions such as that a region isn't empty, are checked at run time.
