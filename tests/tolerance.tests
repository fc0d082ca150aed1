// Promises that have a tolerance.

import shapecheck { Axis, Grid, NonNegative, Promise, Rate, Report, Rule, Table }

// A table with one axis, x.
fn line(inputs: [Int], results: [Int]) -> Table {
  Table.of(Grid.of([Axis.of("x", inputs)]), point => {
    results[inputs.find(point[0]) else panic("every input has a result")]
  })
}

// The input and the excess of each violation.
fn slips(values: Table, rule: Rule, tolerance: NonNegative?) -> List<(Int, i128)> {
  Report.of(values, [Promise("x", rule, tolerance)]).regions
    .flat_map(region => region.violations.map(found => (found.found_at().inputs[0], found.excess)))
}

test "a promise has no tolerance unless it's given one, and that differs from 0" {
  promise = Promise("x", :never_decreases)
  expect promise.tolerance is none and promise == Promise { axis: "x", rule: :never_decreases }
  expect promise != Promise("x", :never_decreases, tolerance: 0)
}

test "a promise's text ends with its tolerance" {
  expect "{Promise("x", :never_decreases, tolerance: 0)}" == "never decreases with x, within 0"
  expect "{Promise("x", :no_cliffs(Rate { change: 5 }), tolerance: 2)}"
    == "changes by at most 5 per 1 of x, within 2"
  expect "{Promise("quantity", :no_gain_from_splitting, tolerance: 2)}"
    == "gives no gain from splitting quantity, within 2 for each extra order"
}

test "each step may change by the tolerance more than the rate allows" {
  values = line([0, 1, 2, 4, 5], [0, 13, 26, 53, 40])
  rule: Rule = :no_cliffs(Rate { change: 1275, per: 100 })
  expect slips(values, rule, each(none, 0)) == [(1, 1), (2, 1), (4, 2), (5, 1)]
  expect slips(values, rule, 1) == [(4, 1)]
  expect worst(values, rule, 1) == "f(2) = 26, then f(4) = 53"
}

// The worst example of the only region.
fn worst(values: Table, rule: Rule, tolerance: NonNegative?) -> Text {
  [region] = Report.of(values, [Promise("x", rule, tolerance)]).regions else panic("one region")
  "{region.worst}"
}
