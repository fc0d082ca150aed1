// Finds the quantities that are cheaper when they're split.
//
// A running total of parts needn't be on the grid, even though each part and the whole are. So the
// search covers every multiple of the quantities' greatest common divisor, up to the last quantity
// that costs more for each unit than a smaller one. No split can beat the others.

part proofs/splits

import ./axis { NonNegative, Positive, is_ascending, max_points }
import ./cheapest { Cheapest, Item, Pick, adding_is_no_cheaper }
import ./grid { inputs_are_distinct, line_from }
import ./promise { Promise }
import ./tables { Sample, Table }
import ./violation { Part, Violation, cost, is_broken_at, is_smaller_order, is_split, quantity }

// An axis's positive quantities start at the position `first`, and are these sizes times the unit.
type Scale { first: Size, unit: Positive, sizes: List<Positive> }

spec fn Scale.measures(self, quantities: [Int]) -> Bool {
  @first + @sizes.size == quantities.size
    and (every i in 0..@first { quantities[i] <= 0 })
    and (every i in 0..@sizes.size { @sizes[i] * @unit == quantities[@first + i] })
    and every j in 0..@sizes.size {
      every i in 0..j { @sizes[i] < @sizes[j] }
    }
}

// Whether no larger unit would measure the same quantities.
spec fn Scale.is_coarsest(self, quantities: [Int]) -> Bool {
  @sizes.is_empty() or every unit: Positive {
    if every each in quantities { each <= 0 or each % unit == 0 } { unit <= @unit }
  }
}

fn Scale.of(quantities: [Int]) -> Scale {
  proved require is_ascending(quantities)
  claim result.measures(quantities) and result.is_coarsest(quantities)

  first = quantities.find_where(each => each > 0) else quantities.size
  positive = quantities[first..]
  unit = common_divisor(positive)
  Scale { first, unit, sizes: positive.map(each => each / unit) }
}

fn common_divisor(numbers: [Int]) -> Positive {
  proved require every number in numbers { number > 0 }
  claim every number in numbers { number % result == 0 }
  claim every other: Positive {
    if numbers.size > 0 and every number in numbers { number % other == 0 } { result % other == 0 }
  }

  var divisor: Positive = numbers.first() else 1
  for number in numbers { divisor = divisor.gcd(number) }

  divisor
}

fn Scale.largest(self) -> Int { @sizes.last() else 0 }

// How many running totals a search of these quantities has to keep in memory.
pub fn totals_to_search(quantities: [Int]) -> Int {
  proved require is_ascending(quantities)
  claim every limit: NonNegative { (result <= limit) == fits_in_totals(quantities, limit) }

  scale = Scale.of(quantities)
  prove every limit: NonNegative {
    (scale.largest() <= limit) == fits_in_totals(quantities, limit)
  } by {
    largest_size_is_needed(scale, quantities, limit)
  }

  scale.largest()
}

// Whether there's a unit in which each positive quantity is a whole number, up to a limit.
pub spec fn fits_in_totals(quantities: [Int], limit: Int) -> Bool {
  any unit: Positive {
    every each in quantities { each <= 0 or (each % unit == 0 and each <= limit * unit) }
  }
}

// Whether there's a unit in which each positive quantity is a whole number, and the work of all the
// lines along an axis is within a limit.
pub spec fn fits_in_work(values: Table, axis: Size, limit: Int) -> Bool {
  require axis < values.grid.axes.size

  any unit: Positive {
    (every each in values.grid.axes[axis].values { each <= 0 or each % unit == 0 })
      and work_before(values, axis, values.grid.size()) <= limit * unit
  }
}

// The work of the lines that start before a point, with a unit of 1.
spec fn work_before(values: Table, axis: Size, end: Size) -> Int {
  require axis < values.grid.axes.size, end <= values.grid.size()

  range_list(0, end).sum(point => {
    if values.grid.position(point, axis) == 0 { line_work(values, axis, point) } else { 0 }
  })
}

spec fn line_work(values: Table, axis: Size, start: Size) -> Int {
  require axis < values.grid.axes.size, start < values.grid.size()

  quantities = values.grid.axes[axis].values
  last = range_list(0, quantities.size)
      .find_last_where(at => is_poor_value(values, axis, start, at))
    else return 0
  quantities[..last + 1].count(each => each > 0) * quantities[last]
}

// Whether a line's quantity costs more for each unit than some smaller, positive one.
spec fn is_poor_value(values: Table, axis: Size, start: Size, at: Size) -> Bool {
  require axis < values.grid.axes.size, start < values.grid.size()
  require at < values.grid.axes[axis].values.size

  quantities = values.grid.axes[axis].values
  any smaller in 0..at {
    quantities[smaller] > 0
      and values.results[values.grid.moved(start, axis, at)] * quantities[smaller]
        > values.results[values.grid.moved(start, axis, smaller)] * quantities[at]
  }
}

// The points that differ from `start` only in one axis, with the cheapest way to buy each total.
type Line { axis: Size, start: Size, scale: Scale, cheapest: Cheapest }

spec fn Line.is_of(self, values: Table) -> Bool {
  @axis < values.grid.axes.size
    and @start < values.grid.size()
    and @scale.measures(values.grid.axes[@axis].values)
    and @cheapest.items.size == @scale.sizes.size
    and every item in 0..@scale.sizes.size {
      @cheapest.items[item].size == @scale.sizes[item]
        and (@scale.sizes[item] <= @cheapest.largest() or is_best_value(@cheapest.items, item))
        and @cheapest.items[item].price == values.results[@point(values, item)]
    }
}

fn Line.of(values: Table, axis: Size, start: Size, scale: Scale) -> Line {
  proved require axis < values.grid.axes.size and start < values.grid.size()
  proved require scale.measures(values.grid.axes[axis].values) and scale.largest() < max_points
  claim result.is_of(values)
    and result.axis == axis
    and result.start == start
    and result.scale == scale

  // Searching is slow, so it goes no further than the last quantity that a split might beat.
  claim result.cheapest.largest() == 0 or any at, item in result.cheapest.items {
    item.size == result.cheapest.largest() and not is_best_value(result.cheapest.items, at)
  }

  items = List.filled_by(scale.sizes.size, item => Item {
    size: scale.sizes[item],
    price: values.results[values.grid.moved(start, axis, scale.first + item)],
  })

  largest = if last_poor_value(items) is some(at) { items[at].size } else { 0 }
  Line { axis, start, scale, cheapest: Cheapest.of(items, largest) }
}

// Finds the last item that costs more for each unit than one before it.
fn last_poor_value(items: [Item]) -> Size? {
  claim if result is some(at) { at < items.size and not is_best_value(items, at) }
  claim every at in 0..items.size {
    is_best_value(items, at) or (result is some(last) and at <= last)
  }

  var best: Size = 0, last: Size? = none
  for at, item in items {
    // No item so far is better value than the best.
    invariant (best == 0 or best < at) and every i in 0..at { is_no_worse(items[best], items[i]) }

    if i128(item.price) * items[best].size <= i128(items[best].price) * item.size {
      best = at
    } else {
      last = at
    }
  }

  last
}

// Whether an item costs no more for each unit than any before it.
spec fn is_best_value(items: [Item], at: Size) -> Bool {
  require at < items.size

  every i in 0..at { is_no_worse(items[at], items[i]) }
}

spec fn is_no_worse(a: Item, b: Item) -> Bool { a.price * b.size <= b.price * a.size }

fn Line.point(self, values: Table, item: Size) -> Size {
  proved require @axis < values.grid.axes.size and @start < values.grid.size()
  proved require @scale.first + item < values.grid.axes[@axis].values.size

  values.grid.moved(@start, @axis, @scale.first + item)
}

fn Line.violation(self, values: Table, promise: Promise, item: Size) -> Violation? {
  proved require @is_of(values)
    and item < @scale.sizes.size
    and promise.rule is :no_gain_from_splitting
  claim (result is not none) == is_broken_at(values, @axis, promise.rule, @point(values, item))
  claim if result is some(found) {
    found.is_true_at(values, promise, @axis, @point(values, item))
  }

  Item { size, price } = @cheapest.items[item]
  spec whole = values.sample(@point(values, item))
  if size > @cheapest.largest() {
    prove every parts: List<Part> {
      if is_split(values, @axis, whole, parts) { price <= cost(parts) }
    } by {
      no_split_beats_the_best_value(self, values, item, parts)
    }

    return none
  }

  proof adding_is_no_cheaper(@cheapest, 0, @cheapest.items[item], 1)
  least = @cheapest.cost(size) else panic("a quantity can be bought whole")
  prove every parts: List<Part> {
    if is_split(values, @axis, whole, parts) { least <= cost(parts) }
  } by {
    no_split_is_cheaper(self, values, item, parts)
  }

  if least >= price { return none }

  parts = @parts(values, item)
  Violation {
    promise,
    evidence: :split(values.sample(@point(values, item)), parts),
    excess: price - least,
  }
}

// Returns the cheapest parts of an item that's cheaper when it's split.
fn Line.parts(self, values: Table, item: Size) -> List<Part> {
  proved require @is_of(values) and item < @scale.sizes.size
  proved require @scale.sizes[item] <= @cheapest.largest()
  proved require @cheapest.cost(@scale.sizes[item]) is some(least)
    and least < @cheapest.items[item].price
  claim is_split(values, @axis, values.sample(@point(values, item)), result)
  claim @cheapest.cost(@scale.sizes[item]) is some(least) and cost(result) == least

  picks = @cheapest.picks(@scale.sizes[item])
  prove every pick in picks { pick.item < item }
  var parts = List<Part>()
  for at, pick in picks {
    invariant parts.size == at
    invariant every each in parts {
      is_smaller_order(values, @axis, values.sample(@point(values, item)), each.sample)
    }

    invariant quantity(parts, @axis)
      == picks[..at].sum(each => @cheapest.size_of(each)) * @scale.unit
    invariant cost(parts) == picks[..at].sum(each => @cheapest.price_of(each))

    sample = values.sample(@point(values, pick.item))
    prove pick.count * sample.inputs[@axis] == @cheapest.size_of(pick) * @scale.unit
    parts.push(Part { sample, count: pick.count })
  }

  parts
}

pub fn split_violations(values: Table, promise: Promise, axis: Size) -> Map<Size, Violation> {
  require axis < values.grid.axes.size
  proved require promise.rule is :no_gain_from_splitting
  proved require totals_to_search(values.grid.axes[axis].values) < max_points
  claim every point, found in result { found.is_true_at(values, promise, axis, point) }

  claim every point in 0..values.grid.size() {
    result.has(point) == is_broken_at(values, axis, promise.rule, point)
  }

  scale = Scale.of(values.grid.axes[axis].values)
  var found = Map<Size, Violation>()
  for start in 0..values.grid.size() {
    invariant every point in 0..values.grid.size() {
      found.has(point)
        == (values.grid.moved(point, axis, 0) < start
          and is_broken_at(values, axis, promise.rule, point))
    }

    proof line_from(values.grid, start, axis)
    if values.grid.position(start, axis) != 0 { continue }
    line = Line.of(values, axis, start, scale)
    for item in 0..scale.sizes.size {
      invariant every point in 0..values.grid.size() {
        found.has(point)
          == ((values.grid.moved(point, axis, 0), values.grid.position(point, axis))
              < (start, scale.first + item)
            and is_broken_at(values, axis, promise.rule, point))
      }

      if line.violation(values, promise, item) is some(violation) {
        found[line.point(values, item)] = violation
      }
    }
  }

  found
}
