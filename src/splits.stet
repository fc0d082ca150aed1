// Finds the quantities that are cheaper when they're split.
//
// A running total of parts needn't be on the grid, even though each part and the whole are. So the
// search covers every multiple of the quantities' greatest common divisor, up to the last quantity
// that costs more for each unit than a smaller one. No split can beat the others.
//
// A promise's tolerance is added to the price of every order, the whole's included.

part proofs/splits

import ./axis { NonNegative, Positive, is_ascending, max_points }
import ./cheapest { Cheapest, Item, Pick, adding_is_no_cheaper }
import ./grid { Grid, inputs_are_distinct, line_from }
import ./line { Line }
import ./promise { Promise }
import ./tables { Sample, Table }
import ./violation {
  Part, Violation, are_true, cost, has_cheaper_split, is_broken_at, is_smaller_order, is_split,
  quantity,
}

// An axis's positive quantities start at the position `first`, and are these sizes times the unit.
type Scale { first: Size, unit: Positive, sizes: List<Positive> }

spec fn Scale.measures(self, quantities: [Int]) -> Bool {
  @first + @sizes.size == quantities.size
    and (every i in 0..@first { quantities[i] <= 0 })
    and (every i in 0..@sizes.size { @sizes[i] * @unit == quantities[@first + i] })
    and every j in 0..@sizes.size {
      every i in 0..j { @sizes[i] < @sizes[j] }
    }
}

// Whether no larger unit would measure the same quantities.
spec fn Scale.is_coarsest(self, quantities: [Int]) -> Bool {
  @sizes.is_empty() or every unit: Positive {
    if every each in quantities { each <= 0 or each % unit == 0 } { unit <= @unit }
  }
}

fn Scale.of(quantities: [Int]) -> Scale {
  proved require is_ascending(quantities)
  claim result.measures(quantities) and result.is_coarsest(quantities)

  first = quantities.find_where(each => each > 0) else quantities.size
  positive = quantities[first..]
  unit = common_divisor(positive)
  Scale { first, unit, sizes: positive.map(each => each / unit) }
}

fn common_divisor(numbers: [Int]) -> Positive {
  proved require every number in numbers { number > 0 }
  claim every number in numbers { number % result == 0 }
  claim every other: Positive {
    if numbers.size > 0 and every number in numbers { number % other == 0 } { result % other == 0 }
  }

  var divisor: Positive = numbers.first() else 1
  for number in numbers { divisor = divisor.gcd(number) }

  divisor
}

fn Scale.largest(self) -> Int { @sizes.last() else 0 }

// A line along an axis, from its first point up to the position `last`.
data Stretch { start: Size, last: Size }

// What a search for splits along one axis has to cover. It takes one pass over the table to find.
pub type Plan { axis: Size, tolerance: NonNegative, scale: Scale, stretches: List<Stretch> }

pub spec fn Plan.is_for(self, values: Table, axis: Size, tolerance: NonNegative) -> Bool {
  @axis == axis
    and @tolerance == tolerance
    and axis < values.grid.axes.size
    and @scale.measures(values.grid.axes[axis].values)
    and (every stretch in @stretches { stretch.ends_at_poor_value(values, axis, tolerance) })
    and have_every_gain(@stretches, values, axis, tolerance, values.grid.size())
}

// Whether the stretches have each point that's cheaper when split, on the lines that start before
// `end`.
spec fn have_every_gain(
  stretches: [Stretch],
  values: Table,
  axis: Size,
  tolerance: NonNegative,
  end: Int,
) -> Bool {
  require axis < values.grid.axes.size

  every point in 0..values.grid.size() {
    if values.grid.moved(point, axis, 0) < end
        and has_cheaper_split(values, axis, tolerance, point) {
      any stretch in stretches { stretch.has(values.grid, axis, point) }
    }
  }
}

// Searching is slow, so it goes no further than the last quantity that a split might beat.
spec fn Stretch.ends_at_poor_value(
  self,
  values: Table,
  axis: Size,
  tolerance: NonNegative,
) -> Bool {
  require axis < values.grid.axes.size

  @start < values.grid.size()
    and values.grid.position(@start, axis) == 0
    and @last < values.grid.axes[axis].values.size
    and is_poor_value(Line { values, axis, from: @start }, tolerance, @last)
}

spec fn Stretch.has(self, grid: Grid, axis: Size, point: Size) -> Bool {
  require axis < grid.axes.size, point < grid.size()

  grid.moved(point, axis, 0) == @start and grid.position(point, axis) <= @last
}

pub fn Plan.of(values: Table, axis: Size, tolerance: NonNegative) -> Plan {
  require axis < values.grid.axes.size
  claim result.is_for(values, axis, tolerance)
  claim every limit: NonNegative {
    (result.totals() <= limit) == fits_in_totals(values.grid.axes[axis].values, limit)
  }

  claim every limit: NonNegative {
    (result.exact_work() <= limit) == fits_in_work(values, axis, tolerance, limit)
  }

  scale = Scale.of(values.grid.axes[axis].values)
  prove every limit: NonNegative {
    (scale.largest() <= limit) == fits_in_totals(values.grid.axes[axis].values, limit)
  } by {
    largest_size_is_needed(scale, values.grid.axes[axis].values, limit)
  }

  stretches = stretches_to_search(values, axis, tolerance, scale)
  prove every limit: NonNegative {
    (scale.work_in(stretches) <= limit) == fits_in_work(values, axis, tolerance, limit)
  } by {
    coarsest_unit_is_least_work(values, axis, tolerance, scale, scale.work_in(stretches), limit)
  }

  Plan { axis, tolerance, scale, stretches }
}

// How many running totals the search may have to keep in memory.
pub fn Plan.totals(self) -> Int { @scale.largest() }

// Returns how much work the search needs, or none if that's more than any limit.
pub fn Plan.work(self) -> NonNegative? {
  proved require every stretch in @stretches {
    0 <= stretch.last - @scale.first < @scale.sizes.size
  }

  claim if result is some(work) { work == @exact_work() } else { @exact_work() > Int.max_value() }

  var work: NonNegative = 0
  for at, stretch in @stretches {
    invariant work == @scale.work_in(@stretches[..at])

    count = stretch.last - @scale.first + 1
    work = try work.checked_add(try count.checked_mul(@scale.sizes[count - 1]))
  }

  work
}

pub spec fn Plan.exact_work(self) -> Int { @scale.work_in(@stretches) }

// Each stretch tries each of its quantities at each total up to its last.
spec fn Scale.work_in(self, stretches: [Stretch]) -> Int {
  stretches.sum(stretch => @work_up_to(stretch.last))
}

spec fn Scale.work_up_to(self, last: Size) -> Int {
  claim result >= 0

  size = @sizes.get(last - @first) else return 0
  (last - @first + 1) * size
}

fn stretches_to_search(
  values: Table,
  axis: Size,
  tolerance: NonNegative,
  scale: Scale,
) -> List<Stretch> {
  proved require axis < values.grid.axes.size and scale.measures(values.grid.axes[axis].values)
  claim every stretch in result { stretch.ends_at_poor_value(values, axis, tolerance) }
  claim have_every_gain(result, values, axis, tolerance, values.grid.size())
  claim scale.work_in(result) * scale.unit
    == work_before(values, axis, tolerance, values.grid.size())

  var stretches = List<Stretch>()
  for start in 0..values.grid.size() {
    invariant scale.work_in(stretches) * scale.unit == work_before(values, axis, tolerance, start)
    invariant have_every_gain(stretches, values, axis, tolerance, start)

    if values.grid.position(start, axis) != 0 { continue }
    line = Line { values, axis, from: start }
    last = last_poor_value(line, tolerance, scale.first)
    prove every point in 0..values.grid.size() {
      if values.grid.moved(point, axis, 0) == start
          and has_cheaper_split(values, axis, tolerance, point) {
        last is some(end) and values.grid.position(point, axis) <= end
      }
    } by {
      only_poor_value_is_split(values, axis, tolerance, point)
    }

    proof stretch_is_the_lines_work(line, tolerance, scale, last, line.size())
    if last is some(end) { stretches.push(Stretch { start, last: end }) }
  }

  stretches
}

// Finds the position of a line's last quantity that costs more for each unit than a smaller one.
// The positive quantities start at `first`.
fn last_poor_value(line: Line, tolerance: NonNegative, first: Size) -> Size? {
  proved require line.is_valid() and first <= line.size()
  proved require every at in 0..line.size() { (line.input(at) > 0) == (at >= first) }
  claim if result is some(at) { at < line.size() and is_poor_value(line, tolerance, at) }
  claim every at in 0..line.size() {
    if is_poor_value(line, tolerance, at) { result is some(last) and at <= last }
  }

  quantities = line.inputs()
  if first == quantities.size { return none }
  var best = first, last: Size? = none
  for at in first + 1..quantities.size {
    // No quantity so far is better value than the best.
    invariant first <= best < at
      and every i in first..at { not costs_more(line, tolerance, best, i) }
    invariant if last is some(end) { end < at and is_poor_value(line, tolerance, end) }
    invariant every i in 0..at {
      if is_poor_value(line, tolerance, i) { last is some(end) and i <= end }
    }

    price = line.result(at)
    best_price = line.result(best)

    // Adding the tolerance to each price first would need wider multiplications, which are slower.
    dearer_by = i128(price) * quantities[best] - i128(best_price) * quantities[at]
    if dearer_by <= 0 or dearer_by <= i128(tolerance) * (quantities[at] - quantities[best]) {
      prove not costs_more(line, tolerance, at, best)
      proof best_value_is_passed_on(line, tolerance, first, best, at)
      best = at
    } else {
      prove costs_more(line, tolerance, at, best)
      last = at
    }
  }

  last
}

// Whether there's a unit in which each positive quantity is a whole number, up to a limit.
pub spec fn fits_in_totals(quantities: [Int], limit: Int) -> Bool {
  any unit: Positive {
    every each in quantities { each <= 0 or (each % unit == 0 and each <= limit * unit) }
  }
}

// Whether there's a unit in which each positive quantity is a whole number, and the work of all the
// lines along an axis is within a limit.
pub spec fn fits_in_work(values: Table, axis: Size, tolerance: NonNegative, limit: Int) -> Bool {
  require axis < values.grid.axes.size

  any unit: Positive {
    (every each in values.grid.axes[axis].values { each <= 0 or each % unit == 0 })
      and work_before(values, axis, tolerance, values.grid.size()) <= limit * unit
  }
}

// The work of the lines that start before a point, with a unit of 1.
spec fn work_before(values: Table, axis: Size, tolerance: NonNegative, end: Int) -> Int {
  require axis < values.grid.axes.size, 0 <= end <= values.grid.size()

  if end == 0 { return 0 }
  earlier = work_before(values, axis, tolerance, end - 1)
  if values.grid.position(end - 1, axis) != 0 { return earlier }
  line = Line { values, axis, from: end - 1 }
  earlier + line_work(line, tolerance, line.size())
}

// The work of a line's quantities before the position `end`. That's how many positive ones there
// are up to the last poor value, times that quantity.
spec fn line_work(line: Line, tolerance: NonNegative, end: Int) -> Int {
  require line.is_valid(), 0 <= end <= line.size()

  if end == 0 { return 0 }
  if not is_poor_value(line, tolerance, end - 1) { return line_work(line, tolerance, end - 1) }
  line.inputs()[..end].count(each => each > 0) * line.input(end - 1)
}

// Whether a line's quantity costs more for each unit than some smaller, positive one.
spec fn is_poor_value(line: Line, tolerance: NonNegative, at: Size) -> Bool {
  require line.is_valid(), at < line.size()

  any smaller in 0..at {
    line.input(smaller) > 0 and costs_more(line, tolerance, at, smaller)
  }
}

// Whether the quantity at a costs more for each unit than that at b, if both are positive.
spec fn costs_more(line: Line, tolerance: NonNegative, a: Size, b: Size) -> Bool {
  require line.is_valid(), a < line.size(), b < line.size()

  (line.result(a) + tolerance) * line.input(b) > (line.result(b) + tolerance) * line.input(a)
}

// A stretch's positive quantities as items for sale, with the cheapest way to buy each total.
type Offers { line: Line, tolerance: NonNegative, scale: read Scale, cheapest: Cheapest }

spec fn Offers.is_valid(self) -> Bool {
  @line.is_valid()
    and @scale.measures(@line.inputs())
    and @cheapest.items.size <= @scale.sizes.size
    and every item in 0..@cheapest.items.size {
      @cheapest.items[item].size == @scale.sizes[item]
        and @scale.sizes[item] <= @cheapest.largest()
        and @cheapest.items[item].price == @line.values.results[@point(item)] + @tolerance
    }
}

fn Offers.of(values: Table, plan: Plan, stretch: Stretch) -> Offers {
  proved require plan.axis < values.grid.axes.size
    and stretch.ends_at_poor_value(values, plan.axis, plan.tolerance)
  proved require plan.scale.measures(values.grid.axes[plan.axis].values)
    and plan.totals() < max_points
  claim result.is_valid()
    and identical(result.line, Line { values, axis: plan.axis, from: stretch.start })
    and result.scale == plan.scale
    and result.tolerance == plan.tolerance

  // The search goes no further than the stretch.
  claim plan.scale.first + result.cheapest.items.size == stretch.last + 1
    and result.cheapest.largest() == plan.scale.sizes[stretch.last - plan.scale.first]

  Plan { axis, tolerance, scale, .. } = plan
  Stretch { start, last } = stretch

  // The stretch starts at position 0, so strides find its points without a division.
  stride = values.grid.stride(axis)
  items = List.filled_by(last - scale.first + 1, item => Item {
    size: scale.sizes[item],
    price: i128(values.results[start + (scale.first + item) * stride]) + tolerance,
  })

  cheapest = Cheapest.of(items, scale.sizes[last - scale.first])
  Offers { line: Line { values, axis, from: start }, tolerance, scale, cheapest }
}

fn Offers.point(self, item: Size) -> Size {
  proved require @line.is_valid() and @scale.first + item < @line.size()

  @line.point(@scale.first + item)
}

inline fn Offers.sample(self, item: Size) -> Sample {
  proved require @line.is_valid() and @scale.first + item < @line.size()

  @line.values.sample(@point(item))
}

fn Offers.violation(self, promise: Promise, item: Size) -> Violation? {
  proved require @is_valid()
    and item < @cheapest.items.size
    and promise.rule is :no_gain_from_splitting
    and promise.tolerance_or_zero() == @tolerance
  claim (result is not none) == is_broken_at(@line.values, @line.axis, promise, @point(item))
  claim if result is some(found) {
    found.is_true_at(@line.values, promise, @line.axis, @point(item))
  }

  Item { size, price } = @cheapest.items[item]
  proof adding_is_no_cheaper(@cheapest, 0, @cheapest.items[item], 1)
  least = @cheapest.cost(size) else panic("a quantity can be bought whole")
  prove every parts: List<Part> {
    if is_split(@line.values, @line.axis, @sample(item), parts) { least <= cost(parts, @tolerance) }
  } by {
    no_split_is_cheaper(self, item, parts)
  }

  if least >= price { return none }

  parts = @parts(item)
  Violation { promise, evidence: :split(@sample(item), parts), excess: price - least }
}

// Returns the cheapest parts of an item that's cheaper when it's split.
fn Offers.parts(self, item: Size) -> List<Part> {
  proved require @is_valid() and item < @cheapest.items.size
  proved require @cheapest.cost(@scale.sizes[item]) is some(least)
    and least < @cheapest.items[item].price
  claim is_split(@line.values, @line.axis, @sample(item), result)
  claim @cheapest.cost(@scale.sizes[item]) is some(least) and cost(result, @tolerance) == least

  picks = @cheapest.picks(@scale.sizes[item])
  prove every pick in picks { pick.item < item }
  var parts = List<Part>()
  for at, pick in picks {
    invariant parts.size == at
    invariant every each in parts {
      is_smaller_order(@line.values, @line.axis, @sample(item), each.sample)
    }

    invariant quantity(parts, @line.axis)
      == picks[..at].sum(each => @cheapest.size_of(each)) * @scale.unit
    invariant cost(parts, @tolerance) == picks[..at].sum(each => @cheapest.price_of(each))

    sample = @sample(pick.item)
    prove pick.count * sample.inputs[@line.axis] == @cheapest.size_of(pick) * @scale.unit
    parts.push(Part { sample, count: pick.count })
  }

  parts
}

pub fn split_violations(
  values: Table,
  promise: Promise,
  axis: Size,
  plan: Plan,
) -> Map<Size, Violation> {
  proved require promise.rule is :no_gain_from_splitting
  proved require plan.is_for(values, axis, promise.tolerance_or_zero())
    and plan.totals() < max_points
  claim every point, found in result { found.is_true_at(values, promise, axis, point) }

  claim every point in 0..values.grid.size() {
    result.has(point) == is_broken_at(values, axis, promise, point)
  }

  var found = Map<Size, Violation>()
  for at, stretch in plan.stretches {
    invariant are_true(found, values, promise, axis)
    invariant every i in 0..at {
      every point in 0..values.grid.size() {
        if plan.stretches[i].has(values.grid, axis, point)
            and is_broken_at(values, axis, promise, point) {
          found.has(point)
        }
      }
    }

    proof line_from(values.grid, stretch.start, axis)
    offers = Offers.of(values, plan, stretch)
    spec before = found
    for item in 0..offers.cheapest.items.size {
      invariant are_true(found, values, promise, axis)
      invariant every point, _ in before { found.has(point) }
      invariant every point in 0..values.grid.size() {
        if values.grid.moved(point, axis, 0) == stretch.start
            and values.grid.position(point, axis) < plan.scale.first + item
            and is_broken_at(values, axis, promise, point) {
          found.has(point)
        }
      }

      if offers.violation(promise, item) is some(violation) {
        found[offers.point(item)] = violation
      }
    }
  }

  found
}
