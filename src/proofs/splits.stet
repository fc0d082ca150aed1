// Ties the search over a line's items to the samples that a caller sees.

part of splits

// A smaller order with the same other inputs is one of the line's items, which this returns.
spec fn Line.item_for(self, values: Table, order: Sample) -> Int {
  require @is_of(values)

  values.grid.position(values.grid.point_of(order.inputs) else 0, @axis) - @scale.first
}

proof fn order_is_an_item(line: Line, values: Table, whole: Size, order: Sample) {
  require line.is_of(values), whole < line.scale.sizes.size
  require is_smaller_order(values, line.axis, values.sample(line.point(values, whole)), order)

  spec item = line.item_for(values, order)
  claim 0 <= item < whole
  claim line.cheapest.items[item].size * line.scale.unit == order.inputs[line.axis]
  claim line.cheapest.items[item].price == order.result

  point = values.grid.point_of(order.inputs) else 0
  prove values.grid.inputs_at(point) == order.inputs
  prove values.grid.inputs_at(line.point(values, item)) == order.inputs
  inputs_are_distinct(values.grid, point, line.point(values, item))
}

// The parts' quantity, in the line's units.
spec fn Line.units_in(self, values: Table, parts: [Part]) -> Int {
  require @is_of(values)
  claim result >= 0

  last = parts.last() else return 0
  size = @cheapest.items.get(@item_for(values, last.sample))?.size else 0
  @units_in(values, parts[..parts.size - 1]) + last.count * size
}

proof fn parts_cost_no_less(line: Line, values: Table, whole: Size, parts: [Part]) {
  require line.is_of(values), whole < line.scale.sizes.size
  require every each in parts {
    is_smaller_order(values, line.axis, values.sample(line.point(values, whole)), each.sample)
  }

  spec units = line.units_in(values, parts)
  claim quantity(parts, line.axis) == units * line.scale.unit
  claim if units <= line.cheapest.largest() {
    line.cheapest.cost(units) is some(least) and least <= cost(parts)
  }

  decreases parts.size

  if parts.last() is some(last) {
    rest = parts[..parts.size - 1]
    parts_cost_no_less(line, values, whole, rest)
    order_is_an_item(line, values, whole, last.sample)
    item = line.cheapest.items[line.item_for(values, last.sample)]
    if units <= line.cheapest.largest() {
      adding_is_no_cheaper(line.cheapest, line.units_in(values, rest), item, last.count)
    }
  }
}

proof fn no_split_is_cheaper(line: Line, values: Table, whole: Size, parts: [Part]) {
  require line.is_of(values), whole < line.scale.sizes.size
  require line.scale.sizes[whole] <= line.cheapest.largest()
  require is_split(values, line.axis, values.sample(line.point(values, whole)), parts)
  claim line.cheapest.cost(line.scale.sizes[whole]) is some(least) and least <= cost(parts)

  parts_cost_no_less(line, values, whole, parts)
}

// If no part is better value than the whole, then neither are all of them together.
proof fn parts_are_no_better_value(line: Line, values: Table, whole: Size, parts: [Part]) {
  require line.is_of(values), whole < line.scale.sizes.size
  require is_best_value(line.cheapest.items, whole)
  require every each in parts {
    is_smaller_order(values, line.axis, values.sample(line.point(values, whole)), each.sample)
  }

  spec best = line.cheapest.items[whole]
  claim best.price * line.units_in(values, parts) <= cost(parts) * best.size

  decreases parts.size

  if parts.last() is some(last) {
    parts_are_no_better_value(line, values, whole, parts[..parts.size - 1])
    order_is_an_item(line, values, whole, last.sample)
    item = line.cheapest.items[line.item_for(values, last.sample)]
    prove is_no_worse(best, item)
  }
}

proof fn no_split_beats_the_best_value(line: Line, values: Table, whole: Size, parts: [Part]) {
  require line.is_of(values), whole < line.scale.sizes.size
  require is_best_value(line.cheapest.items, whole)
  require is_split(values, line.axis, values.sample(line.point(values, whole)), parts)
  claim line.cheapest.items[whole].price <= cost(parts)

  parts_cost_no_less(line, values, whole, parts)
  parts_are_no_better_value(line, values, whole, parts)
  prove line.units_in(values, parts) == line.scale.sizes[whole]
}

proof fn largest_size_is_needed(scale: Scale, quantities: [Int], limit: NonNegative) {
  require scale.measures(quantities), scale.is_coarsest(quantities)
  claim (scale.largest() <= limit) == fits_in_totals(quantities, limit)

  if scale.largest() <= limit {
    prove every i in 0..scale.sizes.size {
      quantities[scale.first + i] % scale.unit == 0
        and quantities[scale.first + i] <= limit * scale.unit
    }
  }
}
