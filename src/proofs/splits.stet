// Ties the search over a line's items to the samples that a caller sees.

part of splits

// A smaller order with the same other inputs is one of the line's items, which this returns.
spec fn Offers.item_for(self, order: Sample) -> Int {
  require @is_valid()

  @line.position_of(order) - @scale.first
}

proof fn order_is_an_item(offers: Offers, whole: Size, order: Sample) {
  require offers.is_valid(), whole < offers.cheapest.items.size
  require is_smaller_order(offers.line.values, offers.line.axis, offers.sample(whole), order)

  spec item = offers.item_for(order)
  claim 0 <= item < whole
  claim offers.cheapest.items[item].size * offers.scale.unit == order.inputs[offers.line.axis]
  claim offers.cheapest.items[item].price == order.result + offers.tolerance

  grid = offers.line.values.grid
  point = grid.point_of(order.inputs) else 0
  prove grid.inputs_at(point) == order.inputs
  prove grid.inputs_at(offers.point(item)) == order.inputs
  inputs_are_distinct(grid, point, offers.point(item))
}

// The parts' quantity, in the line's units.
spec fn Offers.units_in(self, parts: [Part]) -> Int {
  require @is_valid()
  claim result >= 0

  last = parts.last() else return 0
  size = @cheapest.items.get(@item_for(last.sample))?.size else 0
  @units_in(parts[..parts.size - 1]) + last.count * size
}

proof fn parts_cost_no_less(offers: Offers, whole: Size, parts: [Part]) {
  require offers.is_valid(), whole < offers.cheapest.items.size
  require every each in parts {
    is_smaller_order(offers.line.values, offers.line.axis, offers.sample(whole), each.sample)
  }

  spec units = offers.units_in(parts)
  claim quantity(parts, offers.line.axis) == units * offers.scale.unit
  claim if units <= offers.cheapest.largest() {
    offers.cheapest.cost(units) is some(least) and least <= cost(parts, offers.tolerance)
  }

  decreases parts.size

  if parts.last() is some(last) {
    rest = parts[..parts.size - 1]
    parts_cost_no_less(offers, whole, rest)
    order_is_an_item(offers, whole, last.sample)
    item = offers.cheapest.items[offers.item_for(last.sample)]
    if units <= offers.cheapest.largest() {
      adding_is_no_cheaper(offers.cheapest, offers.units_in(rest), item, last.count)
    }
  }
}

proof fn no_split_is_cheaper(offers: Offers, whole: Size, parts: [Part]) {
  require offers.is_valid(), whole < offers.cheapest.items.size
  require is_split(offers.line.values, offers.line.axis, offers.sample(whole), parts)
  claim offers.cheapest.cost(offers.scale.sizes[whole]) is some(least)
    and least <= cost(parts, offers.tolerance)

  parts_cost_no_less(offers, whole, parts)
}

// A quantity that's as good value as the best so far is as good as all of those before it.
proof fn best_value_is_passed_on(
  line: Line,
  tolerance: NonNegative,
  first: Size,
  best: Size,
  at: Size,
) {
  require line.is_valid(), first <= best < at < line.size()
  require every i in 0..line.size() { (line.input(i) > 0) == (i >= first) }
  require every i in first..at { not costs_more(line, tolerance, best, i) }
  require not costs_more(line, tolerance, at, best)
  claim every i in first..at { not costs_more(line, tolerance, at, i) }
  claim not is_poor_value(line, tolerance, at)
}

// If no part is better value than the whole, then neither are all of them together.
proof fn parts_are_no_better_value(line: Line, tolerance: NonNegative, at: Size, parts: [Part]) {
  require line.is_valid(), at < line.size(), not is_poor_value(line, tolerance, at)

  spec whole = line.sample(at)

  require every each in parts { is_smaller_order(line.values, line.axis, whole, each.sample) }

  claim (whole.result + tolerance) * quantity(parts, line.axis)
    <= cost(parts, tolerance) * whole.inputs[line.axis]
  claim parts.is_empty() or whole.inputs[line.axis] > 0

  decreases parts.size

  if parts.last() is some(last) {
    parts_are_no_better_value(line, tolerance, at, parts[..parts.size - 1])
    point = line.values.grid.point_of(last.sample.inputs) else 0
    inputs_are_distinct(line.values.grid, point, line.point(line.position_of(last.sample)))
    prove (whole.result + tolerance) * last.sample.inputs[line.axis]
      <= (last.sample.result + tolerance) * whole.inputs[line.axis]
  }
}

// So a split can only beat a quantity that costs more for each unit than a smaller one.
proof fn only_poor_value_is_split(values: Table, axis: Size, tolerance: NonNegative, point: Size) {
  require axis < values.grid.axes.size, point < values.grid.size()
  require has_cheaper_split(values, axis, tolerance, point)

  spec line = Line { values, axis, from: values.grid.moved(point, axis, 0) }
  spec at = values.grid.position(point, axis)
  claim is_poor_value(line, tolerance, at)

  if not is_poor_value(line, tolerance, at) {
    prove every parts: List<Part> {
      if is_split(values, axis, values.sample(point), parts) {
        values.results[point] + tolerance <= cost(parts, tolerance)
      }
    } by {
      parts_are_no_better_value(line, tolerance, at, parts)
    }
  }
}

proof fn largest_size_is_needed(scale: Scale, quantities: [Int], limit: NonNegative) {
  require scale.measures(quantities), scale.is_coarsest(quantities)
  claim (scale.largest() <= limit) == fits_in_totals(quantities, limit)

  if scale.largest() <= limit {
    prove every i in 0..scale.sizes.size {
      quantities[scale.first + i] % scale.unit == 0
        and quantities[scale.first + i] <= limit * scale.unit
    }
  }
}

// A line's work, as the rule counts it, is that of its stretch up to `last`, or else nothing.
proof fn stretch_is_the_lines_work(
  line: Line,
  tolerance: NonNegative,
  scale: Scale,
  last: Size?,
  end: Int,
) {
  require line.is_valid()

  spec quantities = line.inputs()

  require scale.measures(quantities), 0 <= end <= quantities.size
  require if last is some(at) { at < end and is_poor_value(line, tolerance, at) }

  require every i in 0..end {
    if is_poor_value(line, tolerance, i) { last is some(at) and i <= at }
  }

  claim line_work(line, tolerance, end)
    == if last is some(at) { scale.work_up_to(at) * scale.unit } else { 0 }

  decreases end

  if last == end - 1 {
    prove quantities[..scale.first].count(each => each > 0) == 0
    prove quantities[scale.first..end].count(each => each > 0) == end - scale.first
  } else if end > 0 {
    stretch_is_the_lines_work(line, tolerance, scale, last, end - 1)
  }
}

proof fn coarsest_unit_is_least_work(
  values: Table,
  axis: Size,
  tolerance: NonNegative,
  scale: Scale,
  work: Int,
  limit: NonNegative,
) {
  require axis < values.grid.axes.size

  spec quantities = values.grid.axes[axis].values

  require scale.measures(quantities), scale.is_coarsest(quantities)
  require work * scale.unit == work_before(values, axis, tolerance, values.grid.size())
  require work == 0 or scale.sizes.size > 0

  claim (work <= limit) == fits_in_work(values, axis, tolerance, limit)

  prove every each in quantities { each <= 0 or each % scale.unit == 0 }
}
