// Why no results could break a promise that's listed as not tested.

part of untested

pub proof fn nothing_breaks_it(values: Table, promise: Promise) {
  require is_untested(values.grid, promise)
  claim is_kept(values, promise)

  axis = values.grid.axis_named(promise.axis) else 0
  prove every evidence: Evidence { not shows_broken(values, axis, promise, evidence) } by {
    if evidence is :split(whole, parts) and shows_broken(values, axis, promise, evidence) {
      large_parts_miss(parts, axis, whole.inputs[axis])
    }
  }
}

// If each part is over half of the whole, then one falls short of it and any more overshoot.
proof fn large_parts_miss(parts: [Part], axis: Size, whole: Int) {
  require every each in parts {
    each.sample.inputs.get(axis) is some(size) and size < whole < 2 * size
  }

  claim parts.size == 0 or (quantity(parts, axis) != whole and 2 * quantity(parts, axis) > whole)
  decreases parts.size

  if parts.size > 0 { large_parts_miss(parts[..parts.size - 1], axis, whole) }
}
