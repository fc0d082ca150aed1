// Compares the package with a slow model that's written from the spec, and shares no code with it.

import big { Integer }
import random
import shapecheck {
  Axis, CheckError, Correction, Grid, NonNegative, Options, Positive, Promise, Rate, Region, Report,
  Rule, Sample, Table,
}

// Each axis's values in ascending order, and the formula's result for every combination of them.
data World { axes: List<List<Int>>, results: Map<List<Int>, Int> }

const edges = [Int.min_value(), Int.min_value() + 1, -1, 0, 1, Int.max_value() - 1, Int.max_value()]

// An axis's values are drawn up to `draws` times, and may repeat.
table Kind  | fewest_axes: Int | most_axes: Int | draws: Int {
  small     | 1                | 3              | 5
  crowded   | 2                | 2              | 20
  many_axes | 4                | 5              | 3
  // A small world that's scaled to fill 64 bits, where a result that's off by 1 decides a tie.
  stretched | 1                | 3              | 5
  // Any inputs and results at all, and often the ends of the integers.
  extreme   | 1                | 3              | 5
}

// Makes uneven axes. Unless they're extreme, the results are a slope with some noise.
fn random_world(seed: u64, kind: Kind) -> World {
  var rng = random.new(seed), axes = List<List<Int>>(), points: List<List<Int>> = [[]]
  for _ in 0..kind.fewest_axes + rng.below(kind.most_axes - kind.fewest_axes + 1) {
    unit = 1 + rng.below(3)
    drawn = List.filled_by(1 + rng.below(kind.draws), _ => {
      if kind is :extreme { any_int(edit rng) } else { (rng.below(12) - 2) * unit }
    })

    values = Set.of(drawn).keys().sorted()
    points = points.flat_map(point => values.map(value => point + [value]))
    axes.push(values)
  }

  if kind is :extreme {
    return World { axes, results: Map.of(points, point => (point, any_int(edit rng))) }
  }

  slope = rng.below(5) - 1
  noise = 1 + rng.below(12)
  world = World {
    axes,
    results: Map.of(points, point => (point, slope * point.sum() + rng.below(noise))),
  }

  if kind is :stretched { world.stretched(edit rng) } else { world }
}

fn any_int(edit rng: random.Rng) -> Int {
  if rng.chance(0.5) { edges[rng.below(edges.size)] } else { Int.wrap(rng.next()) }
}

// A small world's inputs are at most 27 from zero, and its results at most 254.
fn World.stretched(self, edit rng: random.Rng) -> World {
  wider = Int.max_value() / 27 - rng.below(1000)
  taller = Int.max_value() / 255 - rng.below(1000)
  var results = Map<List<Int>, Int>()
  for point, result in @results {
    results[point.map(input => input * wider)] = result * taller + rng.below(3) - 1
  }

  World { axes: @axes.map(values => values.map(value => value * wider)), results }
}

fn World.report(self, promises: [Promise], options: Options) -> Report {
  grid = Grid.of(List.filled_by(@axes.size, axis => Axis.of("{axis}", @axes[axis]))) catch e {
    panic("a world's grid is refused: {e}")
  }

  Report.of(Table.of(grid, inputs => @at(inputs)), promises, options)
}

fn World.at(self, point: [Int]) -> Int {
  @results.get(point) else panic("{point} is outside the grid")
}

fn World.position(self, point: [Int], axis: Size) -> Int {
  @axes[axis].find(point[axis]) else panic("{point} is outside the grid")
}

fn World.at_value(self, point: [Int], axis: Size, value: Int) -> Int {
  var other = copy point
  other[axis] = value
  @at(other)
}

// The inputs and results that a point is compared with, before and after it, nearest first.
data Around { before: List<(Int, Int)>, after: List<(Int, Int)> }

fn World.around(self, point: [Int], axis: Size, promise: Promise) -> Around {
  line = @axes[axis].map(x => (x, @at_value(point, axis, x)))
  reach = if promise.tolerance is none or promise.rule is :no_cliffs(_) { 1 } else { line.size }
  position = @position(point, axis)
  Around {
    before: line[..position].reversed().first_items(reach),
    after: line[position + 1..].first_items(reach),
  }
}

// Whether a point keeps a promise, once its result has moved by some amount.
fn World.is_mended(self, point: [Int], axis: Size, promise: Promise, moved: i128) -> Bool {
  Around { before, after } = @around(point, axis, promise)
  (x, y) = (i128(point[axis]), i128(@at(point)))
  by = moved + (promise.tolerance else 0)
  match promise.rule {
    :never_decreases => before.all(((_, y0)) => y + by >= y0)
    :never_increases => before.all(((_, y0)) => y - by <= y0)
    :no_cliffs(rate) =>
      before.all(((x0, y0)) => is_at_most(((y - y0).abs() - by, x - x0), (rate.change, rate.per)))
    :diminishing_increments => before.all(((x0, y0)) => {
      after.all(((x1, y1)) => is_at_most((y1 - y - by, x1 - x), (y + by - y0, x - x0)))
    })
    :no_gain_from_splitting => @splits(point, axis, promise).all(split => y - moved <= split.cost)
  }
}

// The inputs and results that a step or a bend has to show, beside its own point.
fn World.evidence(self, point: [Int], axis: Size, promise: Promise) -> List<(Int, Int)> {
  Around { before, after } = @around(point, axis, promise)
  if promise.rule is not :diminishing_increments {
    return [
      before.sorted_by(((_, y)) => if promise.rule is :never_decreases {
        -i128(y)
      } else {
        i128(y)
      })[0],
    ]
  }

  var best = (before[0], after[0])
  for a in before {
    for c in after {
      if passes_higher((a, c), best, point[axis]) { best = (a, c) }
    }
  }

  [best.0, best.1]
}

type Pair = ((Int, Int), (Int, Int))

// Whether one pair's straight line is higher than another's at x.
fn passes_higher(pair: Pair, other: Pair, x: Int) -> Bool {
  ((height, width), (other_height, other_width)) = (height_at(pair, x), height_at(other, x))
  height.mul(other_width).compare(other_height.mul(width)) > 0
}

// A numerator and a denominator.
fn height_at(pair: Pair, x: Int) -> (Integer, Integer) {
  ((x0, y0), (x1, y1)) = pair
  (product(y0, i128(x1) - x).add(product(y1, i128(x) - x0)), Integer.from_i128(i128(x1) - x0))
}

// Compares two fractions, whose products may not fit in 128 bits.
fn is_at_most(a: (i128, i128), b: (i128, i128)) -> Bool {
  product(a.0, b.1).compare(product(b.0, a.1)) <= 0
}

fn product(a: i128, b: i128) -> Integer { Integer.from_i128(a).mul(Integer.from_i128(b)) }

// The parts are listed one by one, largest first. The cost includes any tolerance for each extra
// order.
data Split { parts: List<Int>, cost: i128 }

fn World.splits(self, point: [Int], axis: Size, promise: Promise) -> List<Split> {
  if point[axis] <= 0 { return [] }
  smaller = @axes[axis].filter(q => 0 < q < point[axis])
  all_splits(smaller.map(q => (q, @at_value(point, axis, q))), point[axis]).map(split => {
    Split { ..split, cost: split.cost + i128(split.parts.size - 1) * (promise.tolerance else 0) }
  })
}

// Every way to make up a quantity, from offers of a size and its price in ascending order of size.
fn all_splits(offers: [(Int, Int)], quantity: Int) -> List<Split> {
  if quantity == 0 { return [Split { parts: [], cost: 0 }] }
  (size, price) = offers.last() else return []
  var splits = List<Split>()
  for count in 0..=quantity / size {
    for rest in all_splits(offers[..offers.size - 1], quantity - count * size) {
      parts = List.filled(count, size) + rest.parts
      splits.push(Split { parts, cost: rest.cost + i128(count) * price })
    }
  }

  splits
}

// The greatest common divisor of the positive quantities, or 0 if there are none.
fn World.unit(self, axis: Size) -> Int {
  var unit = 0
  for value in @axes[axis].filter(value => value > 0) { unit = unit.gcd(value) }
  unit
}

// How many running totals a search for splits needs.
fn World.totals(self, axis: Size) -> Int {
  if @unit(axis) == 0 { 0 } else { @axes[axis][@axes[axis].size - 1] / @unit(axis) }
}

// How much work it needs.
fn World.work(self, axis: Size, tolerance: NonNegative?) -> i128 {
  quantities = @axes[axis].filter(value => value > 0)
  var work: i128 = 0
  for start in @results.keys().filter(point => @position(point, axis) == 0) {
    offers = quantities.map(q => (i128(@at_value(start, axis, q)) + (tolerance else 0), i128(q)))
    dearer = offers.filter(
      offer => offers.any(other => other.1 < offer.1 and not is_at_most(offer, other))
    )
    (_, last) = dearer.last() else continue
    work += quantities.count(q => q <= last) * (last / @unit(axis))
  }

  work
}

fn World.touches(self, a: [Int], b: [Int]) -> Bool {
  gaps = List.filled_by(@axes.size, axis => (@position(a, axis) - @position(b, axis)).abs())
  gaps.all(gap => gap <= 1) and gaps.sum() <= 2
}

// Each point in turn merges all the groups that it touches.
fn World.groups(self, points: [List<Int>]) -> List<List<List<Int>>> {
  var groups = List<List<List<Int>>>()
  for point in points {
    touched = groups.filter(group => group.any(other => @touches(point, other)))
    groups.retain(group => not touched.has(group))
    groups.push((touched.flat_map(group => group) + [point]).sorted())
  }

  groups.sorted()
}

fn World.expect_region(self, region: Region, axis: Size) {
  for violation in region.violations {
    point = violation.found_at().inputs
    expect @is_mended(point, axis, region.promise, violation.excess)
    expect not @is_mended(point, axis, region.promise, violation.excess - 1)
    samples: List<Sample> = match violation.evidence {
      :step(a, b) => {
        expect [(a.inputs[axis], a.result)] == @evidence(point, axis, region.promise)
        [a, b]
      }
      :bend(a, b, c) => {
        expect [(a.inputs[axis], a.result), (c.inputs[axis], c.result)]
          == @evidence(point, axis, region.promise)
        [a, b, c]
      }
      :split(whole, parts) => {
        expect parts.sum(each => each.count * each.sample.inputs[axis]) == whole.inputs[axis]
        trouble = i128(parts.sum(each => each.count) - 1) * (region.promise.tolerance else 0)
        expect whole.result - parts.sum(each => i128(each.count) * each.sample.result) - trouble
          == violation.excess
        sizes = parts.map(each => each.sample.inputs[axis])
        expect sizes == Set.of(sizes).keys().sorted().reversed()

        // Of the splits that tie for cheapest, it's the one with the largest parts.
        ties = @splits(point, axis, region.promise)
          .filter(split => whole.result - split.cost == violation.excess)
        listed = parts.flat_map(each => List.filled(each.count, each.sample.inputs[axis]))
        expect listed == ties.map(split => split.parts).sorted().last()
        parts.map(each => each.sample) + [whole]
      }
    }

    expect samples.all(sample => sample.result == @at(sample.inputs))
  }

  expect region.worst == region.violations.sorted_by(violation => -violation.excess)[0]
  for each_axis, span in region.bounds {
    inputs = region.violations.map(violation => violation.found_at().inputs[each_axis])
    expect span.axis == "{each_axis}" and inputs.min() == span.low and inputs.max() == span.high
  }
}

// A cliff's size is drawn on the same scale as the results.
fn rules_for(kind: Kind, change: u64, per: u64) -> List<Rule> {
  rate = if kind is :stretched | :extreme {
    Rate { change: Int(change / 2), per: max(Int(per / 2), 1) }
  } else {
    Rate { change: Int(change % 8), per: 1 + Int(per % 3) }
  }

  [
    :never_decreases,
    :never_increases,
    :no_cliffs(rate),
    :diminishing_increments,
    :no_gain_from_splitting,
  ]
}

// So is a tolerance.
fn random_tolerance(edit rng: random.Rng, kind: Kind) -> NonNegative {
  match kind {
    :extreme => max(any_int(edit rng), 0)
    :stretched => max(Int.max_value() / 255 * rng.below(4) - rng.below(1000), 0)
    :small | :crowded | :many_axes => rng.below(6)
  }
}

// Only an extreme axis needs more totals than this, which the model couldn't try one by one.
const max_split_totals = 100

// The promises have to be about the world's axes.
fn World.expect_regions(self, regions: [Region], promises: [Promise]) {
  var expected = List<(Promise, List<List<Int>>)>()
  for promise in Set.of(promises) {
    axis = axis_of(promise)
    broken = @results.keys().filter(point => not @is_mended(point, axis, promise, 0))
    for group in @groups(broken) { expected.push((promise, group)) }
  }

  found = regions.map(region => (region.promise, region.violations.map(v => v.found_at().inputs)))
  expect found == expected
  for region in regions { @expect_region(region, axis_of(region.promise)) }
}

fn axis_of(promise: Promise) -> Size {
  Size.of(promise.axis.to_int() else -1) else panic("an axis is named by its number")
}

fn World.refusal(self, promise: Promise, options: Options) -> CheckError? {
  axis = axis_of(promise)
  if axis >= @axes.size { return :unknown_axis(promise.axis) }
  if promise.rule is not :no_gain_from_splitting { return none }
  if @totals(axis) > options.max_split_totals {
    if @totals(axis) >= 1 << 48 { return :too_sparse(promise.axis) }
    return :too_many_totals(promise.axis, @totals(axis))
  }

  work = @work(axis, promise.tolerance)
  if work > Int.max_value() { return :work_beyond_any_limit(promise.axis) }
  if work > options.max_split_work { :too_much_work(promise.axis, Int(work)) } else { none }
}

test "the regions are the model's" (seed: u64, change: u64, per: u64) {
  kind = each(Kind.all)
  world = random_world(seed, kind)
  var rng = random.stream(seed, 1)
  tolerance: NonNegative? = each(none, random_tolerance(edit rng, kind))
  options = Options { max_split_totals }
  for axis in 0..world.axes.size {
    for rule in rules_for(kind, change, per) {
      promise = Promise("{axis}", rule, tolerance)
      if world.refusal(promise, options) is some(expected) {
        expect world.report([promise], options) fails reason and reason == expected
      } else {
        world.expect_regions(world.report([promise], options).regions, [promise])
      }
    }
  }
}

test "a search is allowed with the model's work, and with no less" (seed: u64) {
  kind = each(Kind.all)
  world = random_world(seed, kind)
  var rng = random.stream(seed, 1)
  tolerance: NonNegative? = each(none, random_tolerance(edit rng, kind))
  for axis in 0..world.axes.size {
    if world.totals(axis) > max_split_totals { continue }
    splitting = [Promise("{axis}", :no_gain_from_splitting, tolerance)]
    work = Int(world.work(axis, tolerance))
    world.expect_regions(
      world.report(splitting, Options { max_split_work: work }).regions,
      splitting,
    )
    if work > 0 {
      expect world.report(splitting, Options { max_split_work: work - 1 }) fails reason
        and reason == :too_much_work("{axis}", work)
    }
  }
}

// A slowly bending walk has a hull with many points, and many pairs that tie.
test "a long line with a tolerance has the model's regions" (seed: u64) {
  var rng = random.new(seed), results = Map<List<Int>, Int>(), x = 0, y = 0, slope = 3
  for _ in 0..25 {
    run = 1 + rng.below(2)
    if rng.chance(0.3) { slope += rng.below(4) - 2 }
    x += run
    y += slope * run
    results[[x]] = y - if rng.chance(0.3) { rng.below(5) } else { 0 }
  }

  world = World { axes: [results.keys().map(point => point[0])], results }
  rules: List<Rule> = [:never_decreases, :never_increases, :diminishing_increments]
  promises = rules.map(rule => Promise("0", rule, tolerance: rng.below(3)))
  world.expect_regions(world.report(promises, Options {}).regions, promises)
}

data Promised { rises: Bool, falls: Bool }

// Whether the promises say that the result at a is at most the result at b.
fn is_below(a: [Int], b: [Int], promised: [Promised]) -> Bool {
  for axis, input in a {
    if input < b[axis] and not promised[axis].rises { return false }
    if input > b[axis] and not promised[axis].falls { return false }
  }

  true
}

// Of the multiples on either side of a value, the one that the correction goes toward, if it fits.
fn rounded(value: Int, options: Options) -> Int {
  multiple = i128(options.correction_multiple)
  near = [-1, 0, 1].map(offset => (value / multiple + offset) * multiple)
  chosen = match options.correction {
    :lower => near.filter(each => each <= value).max()
    :raise => near.filter(each => each >= value).min()
  }

  if chosen is some(amount) and Int.min_value() <= amount <= Int.max_value() {
    Int(amount)
  } else {
    value
  }
}

// Corrects and rounds one result at a time, until none needs it.
fn World.corrected(self, promised: [Promised], options: Options) -> World {
  points = @results.keys()
  var world = copy self
  loop {
    var is_settled = true
    for point in points {
      best = match options.correction {
        :lower => points
          .filter(other => is_below(point, other, promised))
          .map(other => world.at(other))
          .min()
        :raise => points
          .filter(other => is_below(other, point, promised))
          .map(other => world.at(other))
          .max()
      }

      if best is some(needed) and needed != world.at(point) {
        world.results[point] = rounded(needed, options)
        is_settled = false
      }
    }

    if is_settled { return world }
  }
}

fn World.expect_corrections(self, report: Report, promised: [Promised], options: Options) {
  var changes = List<(List<Int>, Int, Int)>()
  for point, corrected in @corrected(promised, options).results {
    expect report.corrected.get(point) == corrected
    if corrected != @at(point) { changes.push((point, @at(point), corrected)) }
  }

  expect report.changes.map(change => (change.inputs, change.original, change.corrected)) == changes
}

// A multiple is drawn on the same scale as the results, or is small.
fn random_multiple(edit rng: random.Rng, kind: Kind) -> Positive {
  if kind is not :stretched | :extreme or rng.chance(0.5) { return 2 + rng.below(11) }
  if kind is :extreme { max(any_int(edit rng), 2) } else { Int.max_value() / (1 + rng.below(255)) }
}

test "the corrections are the model's" (
  seed: u64,
  promised: [Promised; 5],
  correction: Correction,
) {
  kind = each(Kind.all)
  world = random_world(seed, kind)
  var promises = List<Promise>()
  for axis in 0..world.axes.size {
    if promised[axis].rises { promises.push(Promise("{axis}", :never_decreases)) }
    if promised[axis].falls { promises.push(Promise("{axis}", :never_increases)) }
  }

  var rng = random.stream(seed, 1)
  options = Options { correction, correction_multiple: each(1, random_multiple(edit rng, kind)) }
  report = world.report(promises, options)
  world.expect_corrections(report, promised, options)
  world.expect_text(report, promises)
}

// The promises that the grid is too small to test.
fn World.untested(self, promises: [Promise]) -> List<Promise> {
  Set.of(promises).keys().filter(promise => {
    values = @axes[axis_of(promise)]
    positive = values.filter(value => value > 0)
    match promise.rule {
      :never_decreases | :never_increases | :no_cliffs(_) => values.size == 1
      :diminishing_increments => values.size < 3
      :no_gain_from_splitting => positive.all(a => positive.all(b => a < 2 * i128(b)))
    }
  })
}

// What the text has to say of a corrected table, which is nothing if no result has moved.
fn World.correction_lines(self, corrected: Table) -> List<Text> {
  moves = @results.keys()
    .map(point => (point, @at(point), corrected.get(point) else panic("{point} has no result")))
    .filter(((_, from, to)) => from != to)
  distances = moves.map(((_, from, to)) => i128(max(from, to)) - min(from, to))
  furthest = distances.find(distances.max() else 0) else return []
  (point, from, to) = moves[furthest]
  count: Text = if moves.size == 1 { "1 result" } else { "{moves.size.with_commas()} results" }
  inputs = point.map(input => "{input}").join(", ")
  ["Corrected: {count}, the furthest f({inputs}) from {from} to {to}"]
}

// The report's regions and corrected table have to be right already.
fn World.expect_text(self, report: Report, promises: [Promise]) {
  untested = @untested(promises)
  var lines: List<Text> = report.regions.map(region => "{region}")
  if lines.is_empty() and untested.is_empty() { lines.push("Every promise holds on the grid.") }
  if lines.is_empty() { lines.push("No promise is broken on the grid.") }
  for promise in untested { lines.push("Not tested: {promise}") }
  lines.extend(@correction_lines(report.corrected))
  expect "{report}" == lines.join("\n")
}

test "a report on several promises at once is the model's" (seed: u64, correction: Correction) {
  kind = each(Kind.all)
  world = random_world(seed, kind)

  // Promises often repeat, or differ only in a rate or a tolerance. A few are about an axis that
  // isn't there.
  var rng = random.stream(seed, 1)
  rules = rules_for(kind, rng.next(), rng.next()) + rules_for(kind, rng.next(), rng.next())
  tolerances: List<NonNegative?> = [none, none, 0, random_tolerance(edit rng, kind)]
  promises = List.filled_by(rng.below(9), _ => {
    axis = if rng.chance(0.02) { world.axes.size } else { rng.below(world.axes.size) }
    Promise("{axis}", rules[rng.below(rules.size)], tolerances[rng.below(tolerances.size)])
  })

  limit = if rng.chance(0.2) { rng.below(10) } else { max_split_totals }
  max_split_work = if rng.chance(0.3) { rng.below(200) } else { Int.max_value() }

  // The model's regions and refusals never look at the multiple.
  correction_multiple = each(1, random_multiple(edit rng, kind))
  options = Options { correction, correction_multiple, max_split_totals: limit, max_split_work }
  if promises.filter_map(promise => world.refusal(promise, options)).first() is some(expected) {
    expect world.report(promises, options) fails reason and reason == expected
    return
  }

  report = world.report(promises, options)
  world.expect_regions(report.regions, promises)
  promised = List.filled_by(world.axes.size, axis => Promised {
    rises: promises.any(promise => axis_of(promise) == axis and promise.rule is :never_decreases),
    falls: promises.any(promise => axis_of(promise) == axis and promise.rule is :never_increases),
  })

  world.expect_corrections(report, promised, options)
  expect report.untested == world.untested(promises)
  world.expect_text(report, promises)

  // Someone who makes the listed changes to their formula is left with no reversal.
  var amended = copy world
  for change in report.changes { amended.results[change.inputs] = change.corrected }
  directions = promises.filter(promise => promise.rule is :never_decreases | :never_increases)
  expect amended.report(directions.map(promise => Promise(promise.axis, promise.rule)), options)
    .is_clean()
}
