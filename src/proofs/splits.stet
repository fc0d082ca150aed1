// Ties the search over a line's items to the samples that a caller sees.

part of splits

// A smaller order with the same other inputs is one of the line's items, which this returns.
spec fn Line.item_for(self, values: Table, order: Sample) -> Int {
  require @is_of(values)

  values.grid.position(values.grid.point_of(order.inputs) else 0, @axis) - @scale.first
}

proof fn order_is_an_item(line: Line, values: Table, whole: Size, order: Sample) {
  require line.is_of(values), whole < line.cheapest.items.size
  require is_smaller_order(values, line.axis, values.sample(line.point(values, whole)), order)

  spec item = line.item_for(values, order)
  claim 0 <= item < whole
  claim line.cheapest.items[item].size * line.scale.unit == order.inputs[line.axis]
  claim line.cheapest.items[item].price == order.result + line.tolerance

  point = values.grid.point_of(order.inputs) else 0
  prove values.grid.inputs_at(point) == order.inputs
  prove values.grid.inputs_at(line.point(values, item)) == order.inputs
  inputs_are_distinct(values.grid, point, line.point(values, item))
}

// The parts' quantity, in the line's units.
spec fn Line.units_in(self, values: Table, parts: [Part]) -> Int {
  require @is_of(values)
  claim result >= 0

  last = parts.last() else return 0
  size = @cheapest.items.get(@item_for(values, last.sample))?.size else 0
  @units_in(values, parts[..parts.size - 1]) + last.count * size
}

proof fn parts_cost_no_less(line: Line, values: Table, whole: Size, parts: [Part]) {
  require line.is_of(values), whole < line.cheapest.items.size
  require every each in parts {
    is_smaller_order(values, line.axis, values.sample(line.point(values, whole)), each.sample)
  }

  spec units = line.units_in(values, parts)
  claim quantity(parts, line.axis) == units * line.scale.unit
  claim if units <= line.cheapest.largest() {
    line.cheapest.cost(units) is some(least) and least <= cost(parts, line.tolerance)
  }

  decreases parts.size

  if parts.last() is some(last) {
    rest = parts[..parts.size - 1]
    parts_cost_no_less(line, values, whole, rest)
    order_is_an_item(line, values, whole, last.sample)
    item = line.cheapest.items[line.item_for(values, last.sample)]
    if units <= line.cheapest.largest() {
      adding_is_no_cheaper(line.cheapest, line.units_in(values, rest), item, last.count)
    }
  }
}

proof fn no_split_is_cheaper(line: Line, values: Table, whole: Size, parts: [Part]) {
  require line.is_of(values), whole < line.cheapest.items.size
  require is_split(values, line.axis, values.sample(line.point(values, whole)), parts)
  claim line.cheapest.cost(line.scale.sizes[whole]) is some(least)
    and least <= cost(parts, line.tolerance)

  parts_cost_no_less(line, values, whole, parts)
}

// If no part is better value than the whole, then neither are all of them together.
proof fn parts_are_no_better_value(
  values: Table,
  axis: Size,
  tolerance: NonNegative,
  start: Size,
  at: Size,
  parts: [Part],
) {
  require axis < values.grid.axes.size, start < values.grid.size()
  require at < values.grid.axes[axis].values.size,
    not is_poor_value(values, axis, tolerance, start, at)

  spec whole = values.sample(values.grid.moved(start, axis, at))

  require every each in parts { is_smaller_order(values, axis, whole, each.sample) }

  claim (whole.result + tolerance) * quantity(parts, axis)
    <= cost(parts, tolerance) * whole.inputs[axis]
  claim parts.is_empty() or whole.inputs[axis] > 0

  decreases parts.size

  if parts.last() is some(last) {
    parts_are_no_better_value(values, axis, tolerance, start, at, parts[..parts.size - 1])
    point = values.grid.point_of(last.sample.inputs) else 0
    smaller = values.grid.position(point, axis)
    inputs_are_distinct(values.grid, point, values.grid.moved(start, axis, smaller))
    prove (whole.result + tolerance) * last.sample.inputs[axis]
      <= (last.sample.result + tolerance) * whole.inputs[axis]
  }
}

// So a split can only beat a quantity that costs more for each unit than a smaller one.
proof fn only_poor_value_is_split(values: Table, axis: Size, tolerance: NonNegative, point: Size) {
  require axis < values.grid.axes.size, point < values.grid.size()
  require has_cheaper_split(values, axis, tolerance, point)

  spec start = values.grid.moved(point, axis, 0)
  spec at = values.grid.position(point, axis)
  claim is_poor_value(values, axis, tolerance, start, at)

  if not is_poor_value(values, axis, tolerance, start, at) {
    prove every parts: List<Part> {
      if is_split(values, axis, values.sample(point), parts) {
        values.results[point] + tolerance <= cost(parts, tolerance)
      }
    } by {
      parts_are_no_better_value(values, axis, tolerance, start, at, parts)
    }
  }
}

proof fn largest_size_is_needed(scale: Scale, quantities: [Int], limit: NonNegative) {
  require scale.measures(quantities), scale.is_coarsest(quantities)
  claim (scale.largest() <= limit) == fits_in_totals(quantities, limit)

  if scale.largest() <= limit {
    prove every i in 0..scale.sizes.size {
      quantities[scale.first + i] % scale.unit == 0
        and quantities[scale.first + i] <= limit * scale.unit
    }
  }
}

// A line's work, as the rule counts it, is that of its stretch up to `last`, or else nothing.
proof fn stretch_is_the_lines_work(
  values: Table,
  axis: Size,
  tolerance: NonNegative,
  start: Size,
  scale: Scale,
  last: Size?,
  end: Int,
) {
  require axis < values.grid.axes.size, start < values.grid.size()

  spec quantities = values.grid.axes[axis].values

  require scale.measures(quantities), 0 <= end <= quantities.size
  require if last is some(at) {
    at < end and is_poor_value(values, axis, tolerance, start, at)
  }

  require every i in 0..end {
    if is_poor_value(values, axis, tolerance, start, i) { last is some(at) and i <= at }
  }

  claim line_work(values, axis, tolerance, start, end)
    == if last is some(at) { scale.work_up_to(at) * scale.unit } else { 0 }

  decreases end

  if last == end - 1 {
    prove quantities[..scale.first].count(each => each > 0) == 0
    prove quantities[scale.first..end].count(each => each > 0) == end - scale.first
  } else if end > 0 {
    stretch_is_the_lines_work(values, axis, tolerance, start, scale, last, end - 1)
  }
}

proof fn coarsest_unit_is_least_work(
  values: Table,
  axis: Size,
  tolerance: NonNegative,
  scale: Scale,
  work: Int,
  limit: NonNegative,
) {
  require axis < values.grid.axes.size

  spec quantities = values.grid.axes[axis].values

  require scale.measures(quantities), scale.is_coarsest(quantities)
  require work * scale.unit == work_before(values, axis, tolerance, values.grid.size())
  require work == 0 or scale.sizes.size > 0

  claim (work <= limit) == fits_in_work(values, axis, tolerance, limit)

  prove every each in quantities { each <= 0 or each % scale.unit == 0 }
}
