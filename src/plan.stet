// Works out how far a search for splits has to go, so that one that's too big can be refused first.
//
// A quantity is poor value if it costs more for each unit than a smaller one. No split can beat the
// others, so each line is only searched up to its last poor value.

part proofs/plan

import ./axis { NonNegative }
import ./grid { Grid, inputs_are_distinct }
import ./line { Line }
import ./scale { Scale }
import ./tables { Table }
import ./violation { Part, cost, has_cheaper_split, is_smaller_order, is_split, quantity }
import ./work { costs_more, fits_in_totals, fits_in_work, is_poor_value, line_work, work_before }

// A line along an axis, from its first point up to the position `last`.
pub data Stretch { start: Size, last: Size }

// What a search for splits along one axis has to cover. It takes one pass over the table to find.
pub type Plan {
  pub readonly axis: Size,
  pub readonly tolerance: NonNegative,
  pub readonly scale: Scale,
  pub readonly stretches: List<Stretch>,
}

pub spec fn Plan.is_for(self, values: Table, axis: Size, tolerance: NonNegative) -> Bool {
  @axis == axis
    and @tolerance == tolerance
    and axis < values.grid.axes.size
    and @scale.measures(values.grid.axes[axis].values)
    and (every stretch in @stretches { stretch.ends_at_poor_value(values, axis, tolerance) })
    and have_every_gain(@stretches, values, axis, tolerance, values.grid.size())
}

// Whether the stretches have each point that's cheaper when split, on the lines that start before
// `end`.
spec fn have_every_gain(
  stretches: [Stretch],
  values: Table,
  axis: Size,
  tolerance: NonNegative,
  end: Int,
) -> Bool {
  require axis < values.grid.axes.size

  every point in 0..values.grid.size() {
    if values.grid.moved(point, axis, 0) < end
        and has_cheaper_split(values, axis, tolerance, point) {
      any stretch in stretches { stretch.has(values.grid, axis, point) }
    }
  }
}

// Searching is slow, so it goes no further than the last quantity that a split might beat.
pub spec fn Stretch.ends_at_poor_value(
  self,
  values: Table,
  axis: Size,
  tolerance: NonNegative,
) -> Bool {
  require axis < values.grid.axes.size

  @start < values.grid.size()
    and values.grid.position(@start, axis) == 0
    and @last < values.grid.axes[axis].values.size
    and is_poor_value(Line { values, axis, from: @start }, tolerance, @last)
}

pub spec fn Stretch.has(self, grid: Grid, axis: Size, point: Size) -> Bool {
  require axis < grid.axes.size, point < grid.size()

  grid.moved(point, axis, 0) == @start and grid.position(point, axis) <= @last
}

pub fn Plan.of(values: Table, axis: Size, tolerance: NonNegative) -> Plan {
  require axis < values.grid.axes.size
  claim result.is_for(values, axis, tolerance)
  claim every limit: NonNegative {
    (result.totals() <= limit) == fits_in_totals(values.grid.axes[axis].values, limit)
  }

  claim every limit: NonNegative {
    (result.exact_work() <= limit) == fits_in_work(values, axis, tolerance, limit)
  }

  scale = Scale.of(values.grid.axes[axis].values)
  prove every limit: NonNegative {
    (scale.largest() <= limit) == fits_in_totals(values.grid.axes[axis].values, limit)
  } by {
    largest_size_is_needed(scale, values.grid.axes[axis].values, limit)
  }

  stretches = stretches_to_search(values, axis, tolerance, scale)
  prove every limit: NonNegative {
    (work_in(scale, stretches) <= limit) == fits_in_work(values, axis, tolerance, limit)
  } by {
    coarsest_unit_is_least_work(values, axis, tolerance, scale, work_in(scale, stretches), limit)
  }

  Plan { axis, tolerance, scale, stretches }
}

// How many running totals the search may have to keep in memory.
pub fn Plan.totals(self) -> Int { @scale.largest() }

// Returns how much work the search needs, or none if that's more than any limit.
pub fn Plan.work(self) -> NonNegative? {
  proved require every stretch in @stretches {
    0 <= stretch.last - @scale.first < @scale.sizes.size
  }

  claim if result is some(work) { work == @exact_work() } else { @exact_work() > Int.max_value() }

  var work: NonNegative = 0
  for at, stretch in @stretches {
    invariant work == work_in(@scale, @stretches[..at])

    count = stretch.last - @scale.first + 1
    work = try work.checked_add(try count.checked_mul(@scale.sizes[count - 1]))
  }

  work
}

pub spec fn Plan.exact_work(self) -> Int { work_in(@scale, @stretches) }

// Each stretch tries each of its quantities at each total up to its last.
spec fn work_in(scale: Scale, stretches: [Stretch]) -> Int {
  stretches.sum(stretch => work_up_to(scale, stretch.last))
}

spec fn work_up_to(scale: Scale, last: Size) -> Int {
  claim result >= 0

  size = scale.sizes.get(last - scale.first) else return 0
  (last - scale.first + 1) * size
}

fn stretches_to_search(
  values: Table,
  axis: Size,
  tolerance: NonNegative,
  scale: Scale,
) -> List<Stretch> {
  proved require axis < values.grid.axes.size and scale.measures(values.grid.axes[axis].values)
  claim every stretch in result { stretch.ends_at_poor_value(values, axis, tolerance) }
  claim have_every_gain(result, values, axis, tolerance, values.grid.size())
  claim work_in(scale, result) * scale.unit
    == work_before(values, axis, tolerance, values.grid.size())

  var stretches = List<Stretch>()
  for start in 0..values.grid.size() {
    invariant work_in(scale, stretches) * scale.unit == work_before(values, axis, tolerance, start)
    invariant have_every_gain(stretches, values, axis, tolerance, start)

    if values.grid.position(start, axis) != 0 { continue }
    line = Line { values, axis, from: start }
    last = last_poor_value(line, tolerance, scale.first)
    prove every point in 0..values.grid.size() {
      if values.grid.moved(point, axis, 0) == start
          and has_cheaper_split(values, axis, tolerance, point) {
        last is some(end) and values.grid.position(point, axis) <= end
      }
    } by {
      only_poor_value_is_split(values, axis, tolerance, point)
    }

    proof stretch_is_the_lines_work(line, tolerance, scale, last, line.size())
    if last is some(end) { stretches.push(Stretch { start, last: end }) }
  }

  stretches
}

// Finds the position of a line's last quantity that costs more for each unit than a smaller one.
// The positive quantities start at `first`.
fn last_poor_value(line: Line, tolerance: NonNegative, first: Size) -> Size? {
  proved require line.is_from_start() and first <= line.size()
  proved require every at in 0..line.size() { (line.input(at) > 0) == (at >= first) }
  claim if result is some(at) { at < line.size() and is_poor_value(line, tolerance, at) }
  claim every at in 0..line.size() {
    if is_poor_value(line, tolerance, at) { result is some(last) and at <= last }
  }

  quantities = line.inputs()
  if first == quantities.size { return none }
  var best = first, last: Size? = none
  for at in first + 1..quantities.size {
    // No quantity so far is better value than the best.
    invariant first <= best < at
      and every i in first..at { not costs_more(line, tolerance, best, i) }

    // Nor is there a poor value after the last that was found.
    invariant every i in 0..at {
      if is_poor_value(line, tolerance, i) { last is some(end) and i <= end }
    }

    price = line.result_by_stride(at)
    best_price = line.result_by_stride(best)

    // Adding the tolerance to each price first would need wider multiplications, which are slower.
    dearer_by = i128(price) * quantities[best] - i128(best_price) * quantities[at]
    if dearer_by <= 0 or dearer_by <= i128(tolerance) * (quantities[at] - quantities[best]) {
      proof best_value_is_passed_on(line, tolerance, first, best, at)
      best = at
    } else {
      prove costs_more(line, tolerance, at, best)  // So this one is poor value.
      last = at
    }
  }

  last
}
