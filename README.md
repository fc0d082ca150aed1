# shapecheck
Tiered prices, scores and allowances can develop odd steps where several rules meet, so that 20 items cost less than 19, or two small orders cost less than one large one. This Stet package finds those places.

You give it a whole-number formula, a finite grid of inputs and some promises, such as that the price never decreases. It returns the regions where a promise is broken, the worst example in each, and a corrected table that never goes against a promised direction. It's proved that every violation it reports is real, and that it misses none on the grid. [What's proved](#whats-proved) and [what's only tested](#whats-only-tested) are listed below.

## Your first report
You need Stet, and a copy of this folder. In an empty folder, make a project and add the package to it, with the path of your copy in place of PATH/TO/shapecheck:

```sh
stet new . tool empty
stet add PATH/TO/shapecheck local/shapecheck
```
Replace what's in src/main.stet with this program:

```stet
import local/shapecheck { Axis, Grid, Promise, Report, Table }

// Items cost 10 each, or 9 each in an order of 20 or more.
fn price(quantity: Int) -> Int { quantity * if quantity >= 20 { 9 } else { 10 } }

fn main() {
  grid = Grid.of([Axis.range("quantity", 1, 100)])
  prices = Table.of(grid, inputs => price(inputs[0]))
  report = Report.of(prices, [Promise("quantity", :never_decreases)])

  Console.print("{report}")
  for change in report.changes {
    Console.print("Charge {change.corrected} for {change.inputs[0]}, not {change.original}.")
  }
}
```
Run it with `stet run`, and it prints:

```
Broken: never decreases with quantity
  1 violation at quantity 20
  worst is off by 10: f(19) = 190, then f(20) = 180
Corrected: 1 result, the furthest f(19) from 190 to 180
Charge 180 for 19, not 190.
```
The program chooses its inputs with `Grid.of`, evaluates the formula on them with `Table.of`, and checks the results with `Report.of`. The report says that the price falls by 10 between 19 items and 20, which is a *reversal*, and that charging 180 for 19 would mend it. To check a formula of your own, change `price`, the axis and the promises.

The other examples on this page run in the same way. demo/main.stet has two inputs and more promises, and you can run it from this package's folder with `stet run demo/main.stet`.

## Grids and promises
An *axis* is one input of the formula, with the values to try. `Axis.range(name, first, last, step: 1)` makes an even axis, which has `last` only if a step lands on it. `Axis.of(name, values)` makes an uneven one, from values in any order. A grid is every combination of its axes' values. The formula is called once for each, with its inputs in the order of the axes, and if it fails then so does `Table.of`.

A promise is about one axis, whatever the other inputs are held at. It has one of these rules:

| Rule | What it promises | A violation's `evidence` |
|-|-|-|
| `:never_decreases` | The result doesn't fall as the input grows. | `:step(before, after)` |
| `:never_increases` | It doesn't rise. | `:step(before, after)` |
| `:no_cliffs(Rate { change: 55, per: 100 })` | Between neighbors, it rises or falls by at most 55 for each 100 of input. `per` is 1 unless you give it. | `:step(before, after)` |
| `:diminishing_increments` | The increase for each unit of input never grows. | `:bend(before, middle, after)` |
| `:no_gain_from_splitting` | No quantity costs more than smaller, positive quantities of the grid that add up to it. Each may be used any number of times. | `:split(whole, parts)`, with the cheapest parts |

## The report
- `regions` is empty if no promise is broken, which `is_clean()` tests. A region has its `promise`, its `bounds` on each axis, all of its `violations` and the `worst` of them.
- A violation's `evidence` holds samples, each with its `inputs` and `result`. Its `excess` is how far the result at its point (`found_at()`) would have to move to mend it, which for a split is the saving, less any tolerance. The worst has the greatest excess.
- Violations of one promise are in the same region if their points are a step apart on one axis, or diagonally on two. So one steep threshold can give many regions.
- `corrected` is a table without the reversals, which you read with `get(inputs)`, and `changes` lists where it differs. It only lowers results, so nobody pays more. To only raise them, as suits an allowance, pass `Options { correction: :raise }` to `Report.of`.
- `untested` lists the promises for which the grid has nothing to compare, once each and in the order given. A pattern that takes a report apart and leaves it out needs a `..`.
- The text has the regions, and then a "Not tested" line for each such promise. With no regions, it begins "Every promise holds on the grid.", or "No promise is broken on the grid." if any wasn't tested.
- If there are changes, the text ends with a "Corrected" line. It counts them, and shows the one that moves furthest, or the first in the grid's order if several tie.

### Promises that aren't tested
On 50 to 99, no two quantities add up to a third, so any formula gives no gain from splitting. Such a promise passes, but it's listed in `untested` and in the text, as in "Not tested: gives no gain from splitting quantity". Its rate and its tolerance make no difference to that.

- Diminishing increments is not tested if its axis has fewer than three values.
- Splitting is not tested if its axis has no positive quantity, or its largest is less than twice its smallest positive one.
- Any other promise is not tested if its axis has one value.

## What a clean report or a corrected table doesn't tell you
A clean report means that no points of your grid break a promise. It can still leave these out:

- **It says nothing about inputs outside the grid,** including those between an axis's values.
- **A wide gap in an axis can hide a cliff,** since a rate allows more change over a longer step. On 1, 10, 100 and 1,000, a price of 1 each that jumps by 5,000 after 500 keeps a promise of no cliffs at 10 per 1. Adding 500 and 501 to the axis shows the cliff, so include the values on both sides of each threshold.
- **A promise may not have been tested.** A report is clean even then, so look at `untested` too.
- **A promise that isn't listed there may still have had little to compare.** A split's parts have to be on the grid, and an axis such as 6, 10, 15 or 1, 11, 21 has few splits or none. So include the small quantities, and start a stepped range at its step, as in 10, 20, 30.
- **Buying more than is needed isn't a split,** because a split has to add up exactly. If packs of 6, 10 and 24 cost 300, 900 and 1,100, there's no gain from splitting, though two packs of 6 cost less than one of 10.
- **With a tolerance, a slope that's a little too steep all the way along passes `:no_cliffs`,** since each step gets the whole tolerance.
- **With a tolerance, a clean report can still have changes,** since even a tolerated reversal is corrected.

A corrected table has no reversal, but that doesn't make it a good price list:

- **It can be far from your formula.** One stray low result lowers every higher one before it, even to 0, and rounding to a large multiple can do the same. So read the "Corrected" line, or `changes`, before you use it.
- **It doesn't mend cliffs, bends or splits, and may make new ones.** The report's regions are about your formula, and not about the corrected table. So check it again with `Report.of(report.corrected, promises)`.

## Tolerances
Results are compared exactly, but real prices are rounded, and rounding breaks exact promises by a cent all over the grid. So any promise can have a tolerance, which is a whole number from 0 up, in the result's units.

```stet
import local/shapecheck { Axis, Grid, Promise, Report, Table }

// The first 1,000 units cost 12.75 cents each and the rest 9.35, rounded to the nearest cent.
fn price(units: Int) -> Int {
  (1275 * min(units, 1000) + 935 * max(units - 1000, 0) + 50) / 100
}

fn main() {
  prices = Table.of(Grid.of([Axis.range("units", 1, 5000)]), inputs => price(inputs[0]))
  report = Report.of(prices, [
    Promise("units", :never_decreases, tolerance: 1),
    Promise("units", :diminishing_increments, tolerance: 1),
    Promise("units", :no_gain_from_splitting, tolerance: 1),
  ])

  Console.print("{report}")
}
```
```
Every promise holds on the grid.
```
Without the tolerances, that report has 1,653 regions.

**A tolerance of 1 suits one rounding,** for every rule, if a sound formula's result is rounded down, up or to the nearest whole number. If it's rounded to a multiple of 5, use 5. Rounding once never makes a reversal, so 0 is enough for `:never_decreases` and `:never_increases`. A formula that rounds several times may need more, and so may one that rounds results of both signs toward zero, as `/` does.

A tolerance doesn't just hide small violations, since a price that slips a cent at every step ends up far from what you promised. Below, a *line* is the points that differ only in the promised axis.

| Rule | With a tolerance, a point is a violation if | The `evidence` |
|-|-|-|
| `:never_decreases` | It's more than the tolerance below the highest earlier result on its line. | That result, or the nearest if several tie, and the point |
| `:never_increases` | It's more than the tolerance above the lowest earlier result. | The same |
| `:no_cliffs` | The step up to it changes by over the tolerance more than the rate allows. Each step gets the whole tolerance. | The two neighbors |
| `:diminishing_increments` | It's more than the tolerance below the straight line between any earlier and any later point on its line. | The point, between the pair whose straight line passes highest above it, compared exactly. Of pairs that tie, it's the nearest point on each side. |
| `:no_gain_from_splitting` | Some split is cheaper even when each order after the first counts as costing the tolerance more. So it can also stand for the trouble of placing an order. | The split that's cheapest when counted that way. Its parts show the formula's own results. |

- Having no tolerance is the default, and differs from 0. After a drop, a tolerance of 0 shows the whole stretch that's worse off, and not only the step.
- A violation's `excess` is what's left beyond the tolerance: the least whole amount that its result would have to move for that evidence to be tolerated.
- Promises that differ only in tolerance are different promises, each with its own regions and its own work. A promise's text ends in ", within 2", or for splitting in ", within 2 for each extra order".
- `corrected` and `changes` ignore tolerances, and still mend every reversal.
- A promise's `tolerance` is a field, so a pattern that leaves it out needs a `..`, as in `Promise { axis, rule, .. }`.

## Corrections in round amounts
To have a price that must change anyway become a round one, give a `correction_multiple`. It's a whole number from 1 up, in the result's units. The default is 1, which changes nothing.

```stet
import local/shapecheck { Axis, Grid, Options, Promise, Report, Table }

// Items cost 199 cents each, or 177 each in an order of 24 or more.
fn price(quantity: Int) -> Int { quantity * if quantity >= 24 { 177 } else { 199 } }

fn main() {
  prices = Table.of(Grid.of([Axis.range("quantity", 1, 100)]), inputs => price(inputs[0]))
  promises = [Promise("quantity", :never_decreases)]
  report = Report.of(prices, promises, Options { correction_multiple: 5 })

  for change in report.changes {
    Console.print("Charge {change.corrected} for {change.inputs[0]}, not {change.original}.")
  }
}
```
```
Charge 4245 for 22, not 4378.
Charge 4245 for 23, not 4577.
```
Without the option, both would be 4248.

- A changed result is rounded down when lowering and up when raising, whatever its sign, in both `corrected` and `changes`. If that multiple wouldn't fit in 64 bits, the result is corrected without rounding.
- A result that needs no correction stays as it is, whether or not it's a multiple. Above, 21 stays at 4179 and 24 at 4248.
- **Rounding can make another result need correction,** since the corrected table never has a reversal. With a multiple of 1000 above, 22 and 23 go to 4000, which is less than 21's 4179, so 21 goes to 4000 too. No result ends up a whole multiple or more from where it would be without the option.
- Regions, violations and refusals don't depend on the option. Time still grows in step with the number of points.

## What's proved
Stet proves the statements below, so they hold for any grid, and any 64-bit inputs, results, tolerances and multiples. The claims are on `Axis.of`, `Axis.range`, `Grid.of` and `Report.of`, and in proved.stet.

**Grids and tables**
- An axis has exactly the values that you gave, or that its range steps on, in ascending order. A grid has one point for each combination of them.
- An axis or a grid is refused only if an axis is empty, two axes have one name, there are over 2^48 points, or a range or a grid is over its `max_size`. Those are always refused, with the first reason that applies. An error about `max_size` gives the exact size, which is the least limit that would do.
- A table gives the formula's exact result at each point of the grid, and nothing anywhere else. The formula is never called outside the grid. Both are proved for a formula that's a lookup table, whatever is in it, and only tested for other formulas.

**Violations**
- Every violation lists points of the grid with the table's exact results, and they break the promise that it names, by more than any tolerance.
- A cliff's points are neighbors. So are a reversal's or a bend's if there's no tolerance. With a tolerance, they're the points that the table under "Tolerances" describes.
- A violation's excess is the least whole amount that the result at its point would have to move to mend it, or to be tolerated. For a split, that's exactly the saving, less any tolerance for each extra order.
- No violation is missed. With no tolerance, a point is reported wherever neighbors break a promise, or a quantity has a cheaper split. With a tolerance, a point is reported exactly when the table under "Tolerances" says so.
- A report is clean exactly when no points of the grid break a promise by more than any tolerance, however far apart they are. So small slips don't add up unseen. **The exception is `:no_cliffs` with a tolerance:** each step gets the whole tolerance, so a slope that's a little too steep all the way along passes.
- A split's parts add up to the whole and cost less than it, and no other split is cheaper, counting any tolerance for each extra order.

**Regions**
- Each region is connected, two regions of one promise never touch, and no point is listed twice for a promise, even one that you gave twice.
- A region's worst example is the first of its violations with the greatest excess, and its bounds are the smallest box around their points.
- Regions are in the order of the promises and then of the grid, and a region's violations are in the grid's order.

**Promises that aren't tested**
- `untested` has exactly those of your promises that the rules under "Promises that aren't tested" pick out, once each and in the order given.
- No formula could break a listed promise on that grid, with any tolerance or none.

**Corrections**
- No two points of the corrected table go against a promised direction, even by a tolerated amount. Its results only move the way that you chose.
- Every changed result is a multiple of your `correction_multiple`, unless that multiple wouldn't fit in 64 bits.
- No result moves further than it has to for those two rules to hold. With a multiple above 1, that can still change a result that was in no reversal, and can take a price to zero.
- Each result ends up less than one multiple from where it would be without rounding.
- `changes` has exactly the points at which the corrected table differs, once each and in the grid's order, with the result before and after.

**Refusals and panics**
- `Report.of` fails only if a promise names an unknown axis, or a search for splits needs more totals or more work than the options allow. It always refuses those. The error names that axis, and is only about work if the totals fit.
- Any `max_split_totals` or `max_split_work` that an error asks for can be set, and is the least that would do for that promise. It only says that no limit would do when that's so.
- `Report.of` always ends, and never overflows or panics. So none of the rules above rests on a check at run time.

**Where the proofs stop.** They say nothing about time or memory. If you raise a limit, or have millions of changes or violations, or very many axes, you can still run out of memory. They don't cover a panic in your own code, whether that's in your formula or comes from giving a number that's out of range, such as a negative tolerance, or a step or a multiple of 0. Your own code can call `Report.of` under `must only panic explicitly`, but Stet doesn't prove that call in your project under `must not panic` or `claim never panics`.

## What's only tested
Tests check the following on examples and random inputs, but nothing proves it.

- A split's parts are listed largest first and once each, and of splits that tie for cheapest, the one with the largest parts is chosen.
- The grid's order is that of nested loops, and the formula is called just once for each point.
- When several promises are refused, the error is about the first.
- The limits and options have the defaults that this page gives.
- A refusal comes before the memory or time is spent, and before any promise is searched.
- The regions and refusals are identical whatever the `correction_multiple`. All that's proved about them above holds with any.
- A tolerance of 1 suits one rounding, and time grows in step with the points.
- The text of promises, reports and errors is right, including which change is shown as the furthest.

tests/against_model.tests also compares whole reports and refusals with a slow model that shares no code with the package. It draws up to five axes, numbers up to the ends of 64 bits, and up to eight promises at once, with and without tolerances and round amounts. It only tries splits on axes of up to 100 totals, and test/large.stet counts the violations on much larger grids.

## Size and limits
A check that's too big is refused before the memory or time is spent. The error gives the least limit that would lift that refusal. You can set each limit lower or higher, and exactly the limit is allowed.

| What's limited | Default | To change it | The error |
|-|-|-|-|
| A range's values | 10,000,000 | `Axis.range(name, first, last, max_size: n)` | `:range_too_large(name, size)` |
| A grid's points | 10,000,000 | `Grid.of(axes, max_size: n)` | `:grid_too_large(size)` |
| A splitting promise's work | 10,000,000,000 | `Options { max_split_work: n }` | `:too_much_work(axis, needed)` |
| A splitting promise's totals | 10,000,000 | `Options { max_split_totals: n }` | `:too_many_totals(axis, needed)` |

Pass the options to `Report.of`. A longer range needs a higher `max_size` on its grid too. No limit allows over 2^48 points (`:too_many_points`), 2^48 totals or more (`:too_sparse`), or more work than an Int holds (`:work_beyond_any_limit`).

**Time** is short for most checks. Ten million points take about half a second to tabulate and check on a few axes, if the promises hold and your formula is quick. Each million violations adds about a second. Apart from splitting, time grows about in step with the number of points, with or without a tolerance and however long a line is.

**Memory** also grows with the changes, violations and regions that are found, which no limit covers. Each of those holds something for every axis, even an axis of one value. To estimate a check's peak, add these up:

| For each | Bytes | Plus, for each axis |
|-|-|-|
| Point | 32 | 0 |
| Change, even in a clean report | 50 | 10 |
| Violation | 600 | 10 for each sample in its evidence, so 20 for a step and 30 for a bend |
| Region | 200 | 80, or more if the axis has a long name |

| Example | Estimate |
|-|-|
| Ten million points on one axis, with no violation or change | 320 MB |
| The same, with 9,999,999 changes | 920 MB |
| The same, with a violation and a change at every point, in one region | 7 GB |
| 150,000 points on one axis, with 50,000 each of changes, violations and regions | 53 MB |
| The same, with 200 more axes of one value each | 1.2 GB |

Diminishing increments with a tolerance needs up to about 24 more bytes for each point of one line, and a search for splits needs memory for its totals, as below. Making a report's text needs up to about twice that text's size.

**Work** measures how long a search for splits takes. Splitting needs none if the price for each unit never rises, as with a fixed fee or a bulk discount. Rounding can make it rise anywhere. Work is counted over positive quantities only. On each line of the grid along the promised axis, take the last quantity that costs more for each unit than some smaller one. The line's work is the number of quantities up to and including that one, times that quantity divided by the greatest common divisor of the axis's quantities. A promise's work is the sum over its lines. Any tolerance is added to every price first, which often leaves less work.

The default allows a rounded percentage on 1 to 100,000, which takes about 15 seconds. That much work can take a minute or two if the axis is sparse or most quantities are cheaper when split. Time grows in step with work, so taking every tenth quantity, as in 10, 20, 30, is a hundred times as fast.

**Totals** are an axis's largest quantity divided by that same divisor. An axis such as 1 and 10^12 could fill memory, so this limit applies whatever the prices and the tolerance are. The default allows a search of about 250 MB.

## Changing this package
AGENTS.md says how the package is laid out, and what to run before you land a change.
