// Compares the package with a slow model that's written from the spec, and shares no code with it.

import random
import shapecheck {
  Axis, Correction, Grid, Options, Promise, Rate, Region, Report, Rule, Sample, Table,
}

// Each axis's values in ascending order, and the formula's result for every combination of them.
data World { axes: List<List<Int>>, results: Map<List<Int>, Int> }

// Makes up to three uneven axes, whose results are a slope with some noise.
fn random_world(seed: u64) -> World {
  var rng = random.new(seed), axes = List<List<Int>>(), points: List<List<Int>> = [[]]
  for _ in 0..=rng.below(3) {
    unit = 1 + rng.below(3)
    values =
      Set.of(List.filled_by(1 + rng.below(5), _ => (rng.below(12) - 2) * unit)).keys().sorted()
    points = points.flat_map(point => values.map(value => point + [value]))
    axes.push(values)
  }

  slope = rng.below(5) - 1
  noise = 1 + rng.below(12)
  World { axes, results: Map.of(points, point => (point, slope * point.sum() + rng.below(noise))) }
}

fn World.report(self, promises: [Promise], correction: Correction = :lower) -> Report {
  grid = Grid.of(List.filled_by(@axes.size, axis => Axis.of("{axis}", @axes[axis])))
  Report.of(Table.of(grid, inputs => @at(inputs)), promises, Options { correction })
}

fn World.at(self, point: [Int]) -> Int {
  @results.get(point) else panic("{point} is outside the grid")
}

fn World.position(self, point: [Int], axis: Size) -> Int {
  @axes[axis].find(point[axis]) else panic("{point} is outside the grid")
}

fn World.at_value(self, point: [Int], axis: Size, value: Int) -> Int {
  var other = copy point
  other[axis] = value
  @at(other)
}

// The least whole amount that one result has to move by to mend a point, or 0 if it's fine.
fn World.excess(self, point: [Int], axis: Size, rule: Rule) -> Int {
  position = @position(point, axis)
  if position == 0 { return 0 }
  (x, y) = (point[axis], @at(point))
  x0 = @axes[axis][position - 1]
  y0 = @at_value(point, axis, x0)
  match rule {
    :never_decreases => least_mend(by => y + by >= y0)
    :never_increases => least_mend(by => y - by <= y0)
    :no_cliffs(rate) => least_mend(by => ((y - y0).abs() - by) * rate.per <= rate.change * (x - x0))
    :diminishing_increments => {
      x1 = @axes[axis].get(position + 1) else return 0
      y1 = @at_value(point, axis, x1)
      least_mend(by => (y1 - y - by) * (x - x0) <= (y + by - y0) * (x1 - x))
    }
    :no_gain_from_splitting => {
      if x <= 0 { return 0 }
      offers = @axes[axis].filter(q => 0 < q < x).map(q => (q, @at_value(point, axis, q)))
      max(0, y - (all_costs(offers, x).min() else y))
    }
  }
}

fn least_mend(is_enough: fn(Int) -> Bool) -> Int {
  var amount = 0
  while not is_enough(amount) { amount += 1 }
  amount
}

// The cost of every way to make up a quantity.
fn all_costs(offers: [(Int, Int)], quantity: Int) -> List<Int> {
  (size, price) = offers.last() else return if quantity == 0 { [0] } else { [] }
  var costs = List<Int>()
  for count in 0..=quantity / size {
    costs.append(
      all_costs(offers[..offers.size - 1], quantity - count * size)
        .map(rest => rest + count * price)
    )
  }

  costs
}

fn World.touches(self, a: [Int], b: [Int]) -> Bool {
  gaps = List.filled_by(@axes.size, axis => (@position(a, axis) - @position(b, axis)).abs())
  gaps.all(gap => gap <= 1) and gaps.sum() <= 2
}

// Each point in turn merges all the groups that it touches.
fn World.groups(self, points: [List<Int>]) -> List<List<List<Int>>> {
  var groups = List<List<List<Int>>>()
  for point in points {
    touched = groups.filter(group => group.any(other => @touches(point, other)))
    groups.retain(group => not touched.has(group))
    groups.push((touched.flat_map(group => group) + [point]).sorted())
  }

  groups.sorted()
}

fn World.expect_region(self, region: Region, axis: Size) {
  for violation in region.violations {
    expect violation.excess == @excess(violation.found_at().inputs, axis, region.promise.rule)
    samples: List<Sample> = match violation.evidence {
      :step(a, b) => [a, b]
      :bend(a, b, c) => [a, b, c]
      :split(whole, parts) => {
        expect parts.sum(each => each.count * each.sample.inputs[axis]) == whole.inputs[axis]
        expect whole.result - parts.sum(each => each.count * each.sample.result) == violation.excess
        sizes = parts.map(each => each.sample.inputs[axis])
        expect sizes == Set.of(sizes).keys().sorted().reversed()
        parts.map(each => each.sample) + [whole]
      }
    }

    expect samples.all(sample => sample.result == @at(sample.inputs))
  }

  expect region.worst == region.violations.sorted_by(violation => -violation.excess)[0]
  for each_axis, span in region.bounds {
    inputs = region.violations.map(violation => violation.found_at().inputs[each_axis])
    expect span.axis == "{each_axis}" and inputs.min() == span.low and inputs.max() == span.high
  }
}

test "the regions are the model's" (seed: u64, change: u8, per: u8) {
  world = random_world(seed)
  rate = Rate { change: change % 8, per: 1 + per % 3 }
  rules: List<Rule> = [
    :never_decreases,
    :never_increases,
    :no_cliffs(rate),
    :diminishing_increments,
    :no_gain_from_splitting,
  ]
  for axis in 0..world.axes.size {
    for rule in rules {
      regions = world.report([Promise("{axis}", rule)]).regions
      broken = world.results.keys().filter(point => world.excess(point, axis, rule) > 0)
      expect regions.map(region => region.violations.map(v => v.found_at().inputs))
        == world.groups(broken)
      for region in regions { world.expect_region(region, axis) }
    }
  }
}

data Promised { rises: Bool, falls: Bool }

// Whether the promises say that the result at a is at most the result at b.
fn is_below(a: [Int], b: [Int], promised: [Promised]) -> Bool {
  for axis, input in a {
    if input < b[axis] and not promised[axis].rises { return false }
    if input > b[axis] and not promised[axis].falls { return false }
  }

  true
}

test "the corrections are the model's" (
  seed: u64,
  promised: [Promised; 3],
  correction: Correction,
) {
  world = random_world(seed)
  var promises = List<Promise>()
  for axis in 0..world.axes.size {
    if promised[axis].rises { promises.push(Promise("{axis}", :never_decreases)) }
    if promised[axis].falls { promises.push(Promise("{axis}", :never_increases)) }
  }

  report = world.report(promises, correction)
  points = world.results.keys()
  var changes = List<(List<Int>, Int, Int)>()
  for point, original in world.results {
    best = match correction {
      :lower =>
        points.filter(other => is_below(point, other, promised)).map(other => world.at(other)).min()
      :raise =>
        points.filter(other => is_below(other, point, promised)).map(other => world.at(other)).max()
    }

    expect report.corrected.get(point) == best
    if best is some(corrected) and corrected != original {
      changes.push((point, original, corrected))
    }
  }

  expect report.changes.map(change => (change.inputs, change.original, change.corrected)) == changes
}
