// Ties the search over a line's items to the samples that a caller sees.

part of splits

// A smaller order with the same other inputs is one of the line's items, which this returns.
spec fn Offers.item_for(self, order: Sample) -> Int {
  require @is_valid()

  @line.position_of(order) - @scale.first
}

proof fn order_is_an_item(offers: Offers, whole: Size, order: Sample) {
  require offers.is_valid(), whole < offers.cheapest.items.size
  require is_smaller_order(offers.line.values, offers.line.axis, offers.sample(whole), order)

  spec item = offers.item_for(order)
  claim 0 <= item < whole
  claim offers.cheapest.items[item].size * offers.scale.unit == order.inputs[offers.line.axis]
  claim offers.cheapest.items[item].price == order.result + offers.tolerance

  grid = offers.line.values.grid
  point = grid.point_of(order.inputs) else 0
  prove grid.inputs_at(point) == order.inputs
  prove grid.inputs_at(offers.point(item)) == order.inputs
  inputs_are_distinct(grid, point, offers.point(item))
}

// The parts' quantity, in the line's units.
spec fn Offers.units_in(self, parts: [Part]) -> Int {
  require @is_valid()
  claim result >= 0

  last = parts.last() else return 0
  size = @cheapest.items.get(@item_for(last.sample))?.size else 0
  @units_in(parts[..parts.size - 1]) + last.count * size
}

proof fn parts_cost_no_less(offers: Offers, whole: Size, parts: [Part]) {
  require offers.is_valid(), whole < offers.cheapest.items.size
  require every each in parts {
    is_smaller_order(offers.line.values, offers.line.axis, offers.sample(whole), each.sample)
  }

  spec units = offers.units_in(parts)
  claim quantity(parts, offers.line.axis) == units * offers.scale.unit
  claim if units <= offers.cheapest.largest() {
    offers.cheapest.cost(units) is some(least) and least <= cost(parts, offers.tolerance)
  }

  decreases parts.size

  if parts.last() is some(last) {
    rest = parts[..parts.size - 1]
    parts_cost_no_less(offers, whole, rest)
    order_is_an_item(offers, whole, last.sample)
    item = offers.cheapest.items[offers.item_for(last.sample)]
    if units <= offers.cheapest.largest() {
      adding_is_no_cheaper(offers.cheapest, offers.units_in(rest), item, last.count)
    }
  }
}

proof fn no_split_is_cheaper(offers: Offers, whole: Size, parts: [Part]) {
  require offers.is_valid(), whole < offers.cheapest.items.size
  require is_split(offers.line.values, offers.line.axis, offers.sample(whole), parts)
  claim offers.cheapest.cost(offers.scale.sizes[whole]) is some(least)
    and least <= cost(parts, offers.tolerance)

  parts_cost_no_less(offers, whole, parts)
}
