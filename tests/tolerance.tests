// Promises that have a tolerance.

import shapecheck { Axis, Grid, NonNegative, Options, Promise, Rate, Report, Rule, Table }
import ./helpers {
  from_pairs, from_results, least, most, rises, splitting, squares, tabulate, tolerating,
}

// The input and the excess of each violation.
fn slips(values: Table, rule: Rule, tolerance: NonNegative?) -> List<(Int, i128)> {
  Report.of(values, [Promise("n", rule, tolerance)]).regions
    .flat_map(region => region.violations.map(found => (found.found_at().inputs[0], found.excess)))
}

// The worst example of the only region.
fn worst(values: Table, rule: Rule, tolerance: NonNegative?) -> Text {
  [region] = Report.of(values, [Promise("n", rule, tolerance)]).regions else panic("one region")
  "{region.worst}"
}

test "a promise has no tolerance unless it's given one, and that differs from 0" {
  promise = Promise("n", :never_decreases)
  expect promise.tolerance is none and promise == Promise { axis: "n", rule: :never_decreases }
  expect promise != Promise("n", :never_decreases, tolerance: 0)
}

test "each step may change by the tolerance more than the rate allows" {
  values = from_pairs([(0, 0), (1, 13), (2, 26), (4, 53), (5, 40)])
  rule: Rule = :no_cliffs(Rate { change: 1275, per: 100 })
  expect slips(values, rule, each(none, 0)) == [(1, 1), (2, 1), (4, 2), (5, 1)]
  expect slips(values, rule, 1) == [(4, 1)]
  expect worst(values, rule, 1) == "f(2) = 26, then f(4) = 53"
}

fn packs() -> Table { from_pairs([(1, 10), (3, 31), (6, 70)]) }

test "each extra order counts as costing the tolerance more, which can change the split" {
  expect slips(packs(), :no_gain_from_splitting, each(none, 0)) == [(3, 1), (6, 10)]
  expect worst(packs(), :no_gain_from_splitting, none) == "f(6) = 70, against 6 of f(1) = 10"
  expect slips(packs(), :no_gain_from_splitting, 2) == [(6, 6)]
  expect worst(packs(), :no_gain_from_splitting, 2) == "f(6) = 70, against 2 of f(3) = 31"
}

test "work is counted with the tolerance added to every price" {
  (two, eight) = (tolerating(splitting, 2), tolerating(splitting, 8))
  expect Report.of(packs(), [two], Options { max_split_work: 17 }) fails :too_much_work("n", 18)
  expect not Report.of(packs(), [two], Options { max_split_work: 18 }).is_clean()
  expect Report.of(packs(), [eight], Options { max_split_work: 0 }).is_clean()
}

test "splitting promises that differ in tolerance each have their own work and regions" {
  (zero, two, eight) =
    (tolerating(splitting, 0), tolerating(splitting, 2), tolerating(splitting, 8))
  promises = [eight, two, splitting, zero]
  expect Report.of(packs(), promises, Options { max_split_work: 17 }) fails :too_much_work("n", 18)
  report = Report.of(packs(), promises, Options { max_split_work: 18 })
  expect report.regions.map(region => (region.promise, region.worst.excess))
    == [(two, 6), (splitting, 10), (zero, 10)]
}

test "a tolerance doesn't lift the limit on totals" {
  eight = tolerating(splitting, 8)
  expect Report.of(packs(), [eight], Options { max_split_totals: 5 }) fails :too_many_totals("n", 6)
}

test "splitting is exact with the largest tolerance" {
  values = from_pairs([(1, least), (2, most)])
  expect slips(values, :no_gain_from_splitting, most) == [(2, i128(1) << 64)]
  expect worst(values, :no_gain_from_splitting, most)
    == "f(2) = {most}, against 2 of f(1) = {least}"
}

const sagging = [10, 10, 9, 8, 7, 8, 12]

test "a point is compared with the highest earlier result, and the nearest of those that tie" {
  values = from_results(sagging)
  expect slips(values, :never_decreases, none) == [(3, 1), (4, 1), (5, 1)]
  expect slips(values, :never_decreases, 0) == [(3, 1), (4, 2), (5, 3), (6, 2)]
  expect slips(values, :never_decreases, 1) == [(4, 1), (5, 2), (6, 1)]
  expect slips(values, :never_decreases, 3) == []
  expect Report.of(values, [tolerating(rises, 1)]).regions[0].violations.map(found => "{found}")
    == ["f(2) = 10, then f(4) = 8", "f(2) = 10, then f(5) = 7", "f(2) = 10, then f(6) = 8"]
}

test "never increases is the mirror of that" {
  values = from_results(sagging.map(result => -result))
  expect slips(values, :never_increases, 1) == [(4, 1), (5, 2), (6, 1)]
  expect worst(values, :never_increases, 1) == "f(2) = -10, then f(5) = -7"
}

test "corrections ignore the tolerance, so a clean report can list changes" {
  tolerance: NonNegative? = each(none, 0, 1, 3)
  report = Report.of(from_results(sagging), [tolerating(rises, tolerance)])
  expect report.corrected.results == [7, 7, 7, 7, 7, 8, 12] and report.changes.size == 4
  expect report.is_clean() == (tolerance == 3)
}

test "promises that differ only in tolerance have their own regions" {
  (one, two) = (tolerating(rises, 1), tolerating(rises, 2))
  expect Report.of(from_results(sagging), [one, two, one]).regions
      .map(region => (region.promise, region.bounds[0].low, region.bounds[0].high))
    == [(one, 4, 6), (two, 5, 5)]
}

fn take_home_pay(income: Int, children: Int) -> Int {
  income - max(income - 12_570, 0) / 5 + if income <= 16_000 { 1500 * children } else { 0 }
}

test "a tolerance of 0 shows the whole stretch that's worse off after a drop" {
  grid = Grid.of([Axis.range("income", 0, 30_000, step: 100), Axis.range("children", 0, 2)])
  pay = Table.of(grid, inputs => take_home_pay(inputs[0], inputs[1]))
  report = Report.of(pay, [Promise("income", :never_decreases, tolerance: 0)])
  expect "{report}" == """
    Broken: never decreases with income, within 0
      55 violations at income 16100 to 19700, children 1 to 2
      worst is off by 2920: f(16000, 2) = 18314, then f(16100, 2) = 15394
    Corrected: 55 results, the furthest f(16000, 2) from 18314 to 15394
    """

  last = report.regions[0].violations[54]
  expect last.excess == 40 and "{last.found_at()}" == "f(19700, 2) = 18274"
}

test "a reversal is exact with the largest tolerance" {
  expect slips(from_pairs([(1, most), (2, least)]), :never_decreases, most) == [(2, i128(1) << 63)]
  expect slips(from_pairs([(1, least), (2, most)]), :never_increases, most) == [(2, i128(1) << 63)]
}

test "slight bends add up" {
  values = squares(Axis.range("n", 0, 6))
  expect slips(values, :diminishing_increments, none) == [(1, 1), (2, 1), (3, 1), (4, 1), (5, 1)]
  expect slips(values, :diminishing_increments, 1) == [(1, 4), (2, 7), (3, 8), (4, 7), (5, 4)]
  expect worst(values, :diminishing_increments, 1) == "f(0) = 0, then f(3) = 9, then f(6) = 36"
  expect slips(values, :diminishing_increments, 8) == [(3, 1)]
  expect slips(values, :diminishing_increments, 9) == []
}

test "of the pairs that pass equally high above a point, the nearest is shown" {
  values = from_pairs([(0, 0), (1, 10), (2, 20), (3, 25), (4, 40), (5, 50)])
  expect slips(values, :diminishing_increments, 2) == [(3, 3)]
  expect worst(values, :diminishing_increments, 2) == "f(2) = 20, then f(3) = 25, then f(4) = 40"
}

test "pairs are compared exactly, and not by their rounded heights" {
  values = from_pairs([(0, 0), (1, 0), (2, 1), (3, 2)])
  expect slips(values, :diminishing_increments, 0) == [(1, 1), (2, 1)]
  expect worst(values, :diminishing_increments, 0) == "f(0) = 0, then f(1) = 0, then f(3) = 2"
}

test "a bend is exact with the largest tolerance" {
  values = from_pairs([(least, most), (0, least), (most, most)])
  expect slips(values, :diminishing_increments, most) == [(0, i128(1) << 63)]
}

// The first 1,000 units cost 12.75 each and the rest 9.35, rounded to a whole number.
fn graduated_prices(up_to: Int) -> Table {
  tabulate(
    Axis.range("n", 1, up_to),
    n => (1275 * min(n, 1000) + 935 * max(n - 1000, 0) + 50) / 100,
  )
}

const sound: List<Rule> = [:never_decreases, :diminishing_increments, :no_gain_from_splitting]

test "a rounded graduated price is clean within 1" {
  prices = graduated_prices(5000)
  expect Report.of(prices, sound.map(rule => Promise("n", rule))).regions.size == 1653
  expect Report.of(prices, sound.map(rule => Promise("n", rule, tolerance: 1))).is_clean()
}

test "and a million of its quantities are checked in good time" {
  promises = sound[..2].map(rule => Promise("n", rule, tolerance: 1))
  expect Report.of(graduated_prices(1_000_000), promises).is_clean()
}

// README.md gives this advice.
test "a tolerance of 1 suits any sound price that's rounded once" (
  fee: u16,
  rates: [u16; 2],
  tier: u8,
  rounding: Round,
) {
  (high, low) = (Int(max(rates[0], rates[1])), Int(min(rates[0], rates[1])))
  prices = tabulate(Axis.range("n", 1, 300), n => {
    exact = fee + high * min(n, tier) + low * max(n - tier, 0)
    exact.mul_div(1, 100, rounding) else panic("a price fits in an Int")
  })

  rules = sound + [:no_cliffs(Rate { change: high, per: 100 })]
  expect Report.of(prices, rules.map(rule => Promise("n", rule, tolerance: 1))).is_clean()
  expect Report.of(prices, [tolerating(rises, 0)]).is_clean()
}
