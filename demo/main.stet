// Checks a print shop's prices, in cents, where three sensible rules meet badly.

import shapecheck { Axis, Grid, Promise, Rate, Report, Table }

fn price(posters: Int, colors: Int) -> Int {
  each = 200 + 50 * colors
  printing = if posters >= 25 { posters * each * 9 / 10 } else { posters * each }
  delivery = if posters > 40 { 2500 } else { 400 }  // A large order goes by freight.
  printing + delivery
}

fn main() {
  grid = Grid.of([Axis.range("posters", 1, 60), Axis.of("colors", [1, 2, 4])])
  prices = Table.of(grid, inputs => price(inputs[0], inputs[1]))
  report = Report.of(prices, [
    Promise("posters", :never_decreases),
    Promise("colors", :never_decreases),
    Promise("posters", :no_cliffs(Rate { change: 1000 })),
    Promise("posters", :no_gain_from_splitting),
  ])

  Console.print("{report}")
  Console.print("\nTo remove the reversals without charging anyone more:")
  for change in report.changes {
    Console.print(
      "  posters {change.inputs[0]}, colors {change.inputs[1]}: {change.original} becomes {change.corrected}"
    )
  }
}
