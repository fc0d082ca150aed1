// Finds the quantities that are cheaper when they're split.
//
// A running total of parts needn't be on the grid, even though each part and the whole are. So the
// search covers every multiple of the scale's unit, up to the end of each stretch in its plan.
//
// A promise's tolerance is added to the price of every order, the whole's included.

part proofs/splits

import ./axis { NonNegative, max_points }
import ./cheapest { Cheapest, Item, adding_is_no_cheaper }
import ./grid { inputs_are_distinct, line_from }
import ./line { Line }
import ./plan { Plan, Stretch }
import ./promise { Promise }
import ./scale { Scale }
import ./tables { Sample, Table }
import ./violation {
  Part, Violation, are_true, cost, is_broken_at, is_smaller_order, is_split, quantity,
}

// A stretch's positive quantities as items for sale, with the cheapest way to buy each total.
type Offers { line: Line, tolerance: NonNegative, scale: read Scale, cheapest: Cheapest }

spec fn Offers.is_valid(self) -> Bool {
  @line.is_valid()
    and @scale.measures(@line.inputs())
    and @cheapest.items.size <= @scale.sizes.size
    and every item in 0..@cheapest.items.size {
      @cheapest.items[item].size == @scale.sizes[item]
        and @scale.sizes[item] <= @cheapest.largest()
        and @cheapest.items[item].price == @line.values.results[@point(item)] + @tolerance
    }
}

fn Offers.of(values: Table, plan: Plan, stretch: Stretch) -> Offers {
  proved require plan.axis < values.grid.axes.size
    and stretch.ends_at_poor_value(values, plan.axis, plan.tolerance)
  proved require plan.scale.measures(values.grid.axes[plan.axis].values)
    and plan.totals() < max_points
  claim result.is_valid()
    and identical(result.line, Line { values, axis: plan.axis, from: stretch.start })
    and result.scale == plan.scale
    and result.tolerance == plan.tolerance

  // The search goes no further than the stretch.
  claim plan.scale.first + result.cheapest.items.size == stretch.last + 1
    and result.cheapest.largest() == plan.scale.sizes[stretch.last - plan.scale.first]

  Plan { axis, tolerance, scale, .. } = plan
  Stretch { start, last } = stretch
  line = Line { values, axis, from: start }
  items = List.filled_by(last - scale.first + 1, item => Item {
    size: scale.sizes[item],
    price: i128(line.result_by_stride(scale.first + item)) + tolerance,
  })

  cheapest = Cheapest.of(items, scale.sizes[last - scale.first])
  Offers { line, tolerance, scale, cheapest }
}

fn Offers.point(self, item: Size) -> Size {
  proved require @line.is_valid() and @scale.first + item < @line.size()

  @line.point(@scale.first + item)
}

inline fn Offers.sample(self, item: Size) -> Sample {
  proved require @line.is_valid() and @scale.first + item < @line.size()

  @line.values.sample(@point(item))
}

fn Offers.violation(self, promise: Promise, item: Size) -> Violation? {
  proved require @is_valid()
    and item < @cheapest.items.size
    and promise.rule is :no_gain_from_splitting
    and promise.tolerance_or_zero() == @tolerance
  claim (result is not none) == is_broken_at(@line.values, @line.axis, promise, @point(item))
  claim if result is some(found) {
    found.is_true_at(@line.values, promise, @line.axis, @point(item))
  }

  Item { size, price } = @cheapest.items[item]
  proof adding_is_no_cheaper(@cheapest, 0, @cheapest.items[item], 1)
  least = @cheapest.cost(size) else panic("a quantity can be bought whole")
  prove every parts: List<Part> {
    if is_split(@line.values, @line.axis, @sample(item), parts) { least <= cost(parts, @tolerance) }
  } by {
    no_split_is_cheaper(self, item, parts)
  }

  if least >= price { return none }

  parts = @parts(item)
  Violation { promise, evidence: :split(@sample(item), parts), excess: price - least }
}

// Returns the cheapest parts of an item that's cheaper when it's split.
fn Offers.parts(self, item: Size) -> List<Part> {
  proved require @is_valid() and item < @cheapest.items.size
  proved require @cheapest.cost(@scale.sizes[item]) is some(least)
    and least < @cheapest.items[item].price
  claim is_split(@line.values, @line.axis, @sample(item), result)
  claim @cheapest.cost(@scale.sizes[item]) is some(least) and cost(result, @tolerance) == least

  picks = @cheapest.picks(@scale.sizes[item])
  prove every pick in picks { pick.item < item }
  var parts = List<Part>()
  for at, pick in picks {
    invariant parts.size == at
    invariant every each in parts {
      is_smaller_order(@line.values, @line.axis, @sample(item), each.sample)
    }

    invariant quantity(parts, @line.axis)
      == picks[..at].sum(each => @cheapest.size_of(each)) * @scale.unit
    invariant cost(parts, @tolerance) == picks[..at].sum(each => @cheapest.price_of(each))

    sample = @sample(pick.item)
    prove pick.count * sample.inputs[@line.axis] == @cheapest.size_of(pick) * @scale.unit
    parts.push(Part { sample, count: pick.count })
  }

  parts
}

pub fn split_violations(
  values: Table,
  promise: Promise,
  axis: Size,
  plan: Plan,
) -> Map<Size, Violation> {
  proved require promise.rule is :no_gain_from_splitting
  proved require plan.is_for(values, axis, promise.tolerance_or_zero())
    and plan.totals() < max_points
  claim every point, found in result { found.is_true_at(values, promise, axis, point) }

  claim every point in 0..values.grid.size() {
    result.has(point) == is_broken_at(values, axis, promise, point)
  }

  var found = Map<Size, Violation>()
  for at, stretch in plan.stretches {
    invariant are_true(found, values, promise, axis)
    invariant every i in 0..at {
      every point in 0..values.grid.size() {
        if plan.stretches[i].has(values.grid, axis, point)
            and is_broken_at(values, axis, promise, point) {
          found.has(point)
        }
      }
    }

    proof line_from(values.grid, stretch.start, axis)
    offers = Offers.of(values, plan, stretch)
    spec before = found
    for item in 0..offers.cheapest.items.size {
      invariant are_true(found, values, promise, axis)
      invariant every point, _ in before { found.has(point) }
      invariant every point in 0..values.grid.size() {
        if values.grid.moved(point, axis, 0) == stretch.start
            and values.grid.position(point, axis) < plan.scale.first + item
            and is_broken_at(values, axis, promise, point) {
          found.has(point)
        }
      }

      if offers.violation(promise, item) is some(violation) {
        found[offers.point(item)] = violation
      }
    }
  }

  found
}
