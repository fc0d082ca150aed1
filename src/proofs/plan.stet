// Why a plan covers every cheaper split, and counts its totals and work as the rules do.

part of plan

// A quantity that's as good value as the best so far is as good as all of those before it.
proof fn best_value_is_passed_on(
  line: Line,
  tolerance: NonNegative,
  first: Size,
  best: Size,
  at: Size,
) {
  require line.is_valid(), first <= best < at < line.size()
  require every i in 0..line.size() { (line.input(i) > 0) == (i >= first) }
  require every i in first..at { not costs_more(line, tolerance, best, i) }
  require not costs_more(line, tolerance, at, best)
  claim every i in first..at { not costs_more(line, tolerance, at, i) }
  claim not is_poor_value(line, tolerance, at)
}

// If no part is better value than the whole, then neither are all of them together.
proof fn parts_are_no_better_value(line: Line, tolerance: NonNegative, at: Size, parts: [Part]) {
  require line.is_valid(), at < line.size(), not is_poor_value(line, tolerance, at)

  spec whole = line.sample(at)

  require every each in parts { is_smaller_order(line.values, line.axis, whole, each.sample) }

  claim (whole.result + tolerance) * quantity(parts, line.axis)
    <= cost(parts, tolerance) * whole.inputs[line.axis]
  claim parts.is_empty() or whole.inputs[line.axis] > 0

  decreases parts.size

  if parts.last() is some(last) {
    parts_are_no_better_value(line, tolerance, at, parts[..parts.size - 1])
    point = line.values.grid.point_of(last.sample.inputs) else 0
    inputs_are_distinct(line.values.grid, point, line.point(line.position_of(last.sample)))
    prove (whole.result + tolerance) * last.sample.inputs[line.axis]
      <= (last.sample.result + tolerance) * whole.inputs[line.axis]
  }
}

// So a split can only beat a quantity that costs more for each unit than a smaller one.
proof fn only_poor_value_is_split(values: Table, axis: Size, tolerance: NonNegative, point: Size) {
  require axis < values.grid.axes.size, point < values.grid.size()
  require has_cheaper_split(values, axis, tolerance, point)

  spec line = Line { values, axis, from: values.grid.moved(point, axis, 0) }
  spec at = values.grid.position(point, axis)
  claim is_poor_value(line, tolerance, at)

  if not is_poor_value(line, tolerance, at) {
    prove every parts: List<Part> {
      if is_split(values, axis, values.sample(point), parts) {
        values.results[point] + tolerance <= cost(parts, tolerance)
      }
    } by {
      parts_are_no_better_value(line, tolerance, at, parts)
    }
  }
}

proof fn largest_size_is_needed(scale: Scale, quantities: [Int], limit: NonNegative) {
  require scale.measures(quantities), scale.is_coarsest(quantities)
  claim (scale.largest() <= limit) == fits_in_totals(quantities, limit)

  if scale.largest() <= limit {
    prove every i in 0..scale.sizes.size {
      quantities[scale.first + i] % scale.unit == 0
        and quantities[scale.first + i] <= limit * scale.unit
    }
  }
}

// A line's work, as the rule counts it, is that of its stretch up to `last`, or else nothing.
proof fn stretch_is_the_lines_work(
  line: Line,
  tolerance: NonNegative,
  scale: Scale,
  last: Size?,
  end: Int,
) {
  require line.is_valid()

  spec quantities = line.inputs()

  require scale.measures(quantities), 0 <= end <= quantities.size
  require if last is some(at) { at < end and is_poor_value(line, tolerance, at) }

  require every i in 0..end {
    if is_poor_value(line, tolerance, i) { last is some(at) and i <= at }
  }

  claim line_work(line, tolerance, end)
    == if last is some(at) { work_up_to(scale, at) * scale.unit } else { 0 }

  decreases end

  if last == end - 1 {
    prove quantities[..scale.first].count(each => each > 0) == 0
    prove quantities[scale.first..end].count(each => each > 0) == end - scale.first
  } else if end > 0 {
    stretch_is_the_lines_work(line, tolerance, scale, last, end - 1)
  }
}

proof fn coarsest_unit_is_least_work(
  values: Table,
  axis: Size,
  tolerance: NonNegative,
  scale: Scale,
  work: Int,
  limit: NonNegative,
) {
  require axis < values.grid.axes.size

  spec quantities = values.grid.axes[axis].values

  require scale.measures(quantities), scale.is_coarsest(quantities)
  require work * scale.unit == work_before(values, axis, tolerance, values.grid.size())
  require work == 0 or scale.sizes.size > 0

  claim (work <= limit) == fits_in_work(values, axis, tolerance, limit)

  prove every each in quantities { each <= 0 or each % scale.unit == 0 }
}
