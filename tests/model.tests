// A slow model that's written from the spec, and shares no code with the package.
// against_model.tests compares the two.

import big { Integer }
import shapecheck { CheckError, NonNegative, Options, Promise, Table }

// Each axis's values in ascending order, and the formula's result for every combination of them.
pub data World { axes: List<List<Int>>, results: Map<List<Int>, Int> }

pub fn World.at(self, point: [Int]) -> Int {
  @results.get(point) else panic("{point} is outside the grid")
}

fn World.position(self, point: [Int], axis: Size) -> Int {
  @axes[axis].find(point[axis]) else panic("{point} is outside the grid")
}

fn World.at_value(self, point: [Int], axis: Size, value: Int) -> Int {
  var other = copy point
  other[axis] = value
  @at(other)
}

// The inputs and results that a point is compared with, before and after it, nearest first.
data Around { before: List<(Int, Int)>, after: List<(Int, Int)> }

fn World.around(self, point: [Int], axis: Size, promise: Promise) -> Around {
  line = @axes[axis].map(x => (x, @at_value(point, axis, x)))
  reach = if promise.tolerance is none or promise.rule is :no_cliffs(_) { 1 } else { line.size }
  position = @position(point, axis)
  Around {
    before: line[..position].reversed().first_items(reach),
    after: line[position + 1..].first_items(reach),
  }
}

// Whether a point keeps a promise, once its result has moved by some amount.
pub fn World.is_mended(self, point: [Int], axis: Size, promise: Promise, moved: i128) -> Bool {
  Around { before, after } = @around(point, axis, promise)
  (x, y) = (i128(point[axis]), i128(@at(point)))
  by = moved + (promise.tolerance else 0)
  match promise.rule {
    :never_decreases => before.all(((_, y0)) => y + by >= y0)
    :never_increases => before.all(((_, y0)) => y - by <= y0)
    :no_cliffs(rate) =>
      before.all(((x0, y0)) => is_at_most(((y - y0).abs() - by, x - x0), (rate.change, rate.per)))
    :diminishing_increments => before.all(((x0, y0)) => {
      after.all(((x1, y1)) => is_at_most((y1 - y - by, x1 - x), (y + by - y0, x - x0)))
    })
    :no_gain_from_splitting => @splits(point, axis, promise).all(split => y - moved <= split.cost)
  }
}

// The inputs and results that a step or a bend has to show, beside its own point.
pub fn World.evidence(self, point: [Int], axis: Size, promise: Promise) -> List<(Int, Int)> {
  Around { before, after } = @around(point, axis, promise)
  if promise.rule is not :diminishing_increments {
    return [
      before.sorted_by(((_, y)) => if promise.rule is :never_decreases {
        -i128(y)
      } else {
        i128(y)
      })[0],
    ]
  }

  var best = (before[0], after[0])
  for a in before {
    for c in after {
      if passes_higher((a, c), best, point[axis]) { best = (a, c) }
    }
  }

  [best.0, best.1]
}

type Pair = ((Int, Int), (Int, Int))

// Whether one pair's straight line is higher than another's at x.
fn passes_higher(pair: Pair, other: Pair, x: Int) -> Bool {
  ((height, width), (other_height, other_width)) = (height_at(pair, x), height_at(other, x))
  height.mul(other_width).compare(other_height.mul(width)) > 0
}

// A numerator and a denominator.
fn height_at(pair: Pair, x: Int) -> (Integer, Integer) {
  ((x0, y0), (x1, y1)) = pair
  (product(y0, i128(x1) - x).add(product(y1, i128(x) - x0)), Integer.from_i128(i128(x1) - x0))
}

// Compares two fractions, whose products may not fit in 128 bits.
fn is_at_most(a: (i128, i128), b: (i128, i128)) -> Bool {
  product(a.0, b.1).compare(product(b.0, a.1)) <= 0
}

fn product(a: i128, b: i128) -> Integer { Integer.from_i128(a).mul(Integer.from_i128(b)) }

// The parts are listed one by one, largest first. The cost includes any tolerance for each extra
// order.
pub data Split { parts: List<Int>, cost: i128 }

pub fn World.splits(self, point: [Int], axis: Size, promise: Promise) -> List<Split> {
  if point[axis] <= 0 { return [] }
  smaller = @axes[axis].filter(q => 0 < q < point[axis])
  all_splits(smaller.map(q => (q, @at_value(point, axis, q))), point[axis]).map(split => {
    Split { ..split, cost: split.cost + i128(split.parts.size - 1) * (promise.tolerance else 0) }
  })
}

// Every way to make up a quantity, from offers of a size and its price in ascending order of size.
fn all_splits(offers: [(Int, Int)], quantity: Int) -> List<Split> {
  if quantity == 0 { return [Split { parts: [], cost: 0 }] }
  (size, price) = offers.last() else return []
  var splits = List<Split>()
  for count in 0..=quantity / size {
    for rest in all_splits(offers[..offers.size - 1], quantity - count * size) {
      parts = List.filled(count, size) + rest.parts
      splits.push(Split { parts, cost: rest.cost + i128(count) * price })
    }
  }

  splits
}

// The greatest common divisor of the positive quantities, or 0 if there are none.
fn World.unit(self, axis: Size) -> Int {
  var unit = 0
  for value in @axes[axis].filter(value => value > 0) { unit = unit.gcd(value) }
  unit
}

// How many running totals a search for splits needs.
pub fn World.totals(self, axis: Size) -> Int {
  if @unit(axis) == 0 { 0 } else { @axes[axis][@axes[axis].size - 1] / @unit(axis) }
}

// How much work it needs.
pub fn World.work(self, axis: Size, tolerance: NonNegative?) -> i128 {
  quantities = @axes[axis].filter(value => value > 0)
  var work: i128 = 0
  for start in @results.keys().filter(point => @position(point, axis) == 0) {
    offers = quantities.map(q => (i128(@at_value(start, axis, q)) + (tolerance else 0), i128(q)))
    dearer = offers.filter(
      offer => offers.any(other => other.1 < offer.1 and not is_at_most(offer, other))
    )
    (_, last) = dearer.last() else continue
    work += quantities.count(q => q <= last) * (last / @unit(axis))
  }

  work
}

fn World.touches(self, a: [Int], b: [Int]) -> Bool {
  gaps = List.filled_by(@axes.size, axis => (@position(a, axis) - @position(b, axis)).abs())
  gaps.all(gap => gap <= 1) and gaps.sum() <= 2
}

// Each point in turn merges all the groups that it touches.
pub fn World.groups(self, points: [List<Int>]) -> List<List<List<Int>>> {
  var groups = List<List<List<Int>>>()
  for point in points {
    touched = groups.filter(group => group.any(other => @touches(point, other)))
    groups.retain(group => not touched.has(group))
    groups.push((touched.flat_map(group => group) + [point]).sorted())
  }

  groups.sorted()
}

pub fn axis_of(promise: Promise) -> Size {
  Size.of(promise.axis.to_int() else -1) else panic("an axis is named by its number")
}

pub fn World.refusal(self, promise: Promise, options: Options) -> CheckError? {
  axis = axis_of(promise)
  if axis >= @axes.size { return :unknown_axis(promise.axis) }
  if promise.rule is not :no_gain_from_splitting { return none }
  if @totals(axis) > options.max_split_totals {
    if @totals(axis) >= 1 << 48 { return :too_sparse(promise.axis) }
    return :too_many_totals(promise.axis, @totals(axis))
  }

  work = @work(axis, promise.tolerance)
  if work > Int.max_value() { return :work_beyond_any_limit(promise.axis) }
  if work > options.max_split_work { :too_much_work(promise.axis, Int(work)) } else { none }
}

pub data Promised { rises: Bool, falls: Bool }

// Whether the promises say that the result at a is at most the result at b.
fn is_below(a: [Int], b: [Int], promised: [Promised]) -> Bool {
  for axis, input in a {
    if input < b[axis] and not promised[axis].rises { return false }
    if input > b[axis] and not promised[axis].falls { return false }
  }

  true
}

// Of the multiples on either side of a value, the one that the correction goes toward, if it fits.
fn rounded(value: Int, options: Options) -> Int {
  multiple = i128(options.correction_multiple)
  near = [-1, 0, 1].map(offset => (value / multiple + offset) * multiple)
  chosen = match options.correction {
    :lower => near.filter(each => each <= value).max()
    :raise => near.filter(each => each >= value).min()
  }

  if chosen is some(amount) and Int.min_value() <= amount <= Int.max_value() {
    Int(amount)
  } else {
    value
  }
}

// Corrects and rounds one result at a time, until none needs it.
pub fn World.corrected(self, promised: [Promised], options: Options) -> World {
  points = @results.keys()
  var world = copy self
  loop {
    var is_settled = true
    for point in points {
      best = match options.correction {
        :lower => points
          .filter(other => is_below(point, other, promised))
          .map(other => world.at(other))
          .min()
        :raise => points
          .filter(other => is_below(other, point, promised))
          .map(other => world.at(other))
          .max()
      }

      if best is some(needed) and needed != world.at(point) {
        world.results[point] = rounded(needed, options)
        is_settled = false
      }
    }

    if is_settled { return world }
  }
}

// The promises that the grid is too small to test.
pub fn World.untested(self, promises: [Promise]) -> List<Promise> {
  Set.of(promises).keys().filter(promise => {
    values = @axes[axis_of(promise)]
    positive = values.filter(value => value > 0)
    match promise.rule {
      :never_decreases | :never_increases | :no_cliffs(_) => values.size == 1
      :diminishing_increments => values.size < 3
      :no_gain_from_splitting => positive.all(a => positive.all(b => a < 2 * i128(b)))
    }
  })
}

// What the text has to say of a corrected table, which is nothing if no result has moved.
pub fn World.correction_lines(self, corrected: Table) -> List<Text> {
  moves = @results.keys()
    .map(point => (point, @at(point), corrected.get(point) else panic("{point} has no result")))
    .filter(((_, from, to)) => from != to)
  distances = moves.map(((_, from, to)) => i128(max(from, to)) - min(from, to))
  furthest = distances.find(distances.max() else 0) else return []
  (point, from, to) = moves[furthest]
  count: Text = if moves.size == 1 { "1 result" } else { "{moves.size.with_commas()} results" }
  inputs = point.map(input => "{input}").join(", ")
  ["Corrected: {count}, the furthest f({inputs}) from {from} to {to}"]
}
