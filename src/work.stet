// The rules for counting the totals and the work that a search for splits needs. Only claims use
// these. plan.stet has the code that counts, which is proved to agree with them.

import ./axis { NonNegative, Positive }
import ./line { Line }
import ./tables { Table }

// Whether there's a unit in which each positive quantity is a whole number, up to a limit.
pub spec fn fits_in_totals(quantities: [Int], limit: Int) -> Bool {
  any unit: Positive {
    every each in quantities { each <= 0 or (each % unit == 0 and each <= limit * unit) }
  }
}

// Whether there's a unit in which each positive quantity is a whole number, and the work of all the
// lines along an axis is within a limit.
pub spec fn fits_in_work(values: Table, axis: Size, tolerance: NonNegative, limit: Int) -> Bool {
  require axis < values.grid.axes.size

  any unit: Positive {
    (every each in values.grid.axes[axis].values { each <= 0 or each % unit == 0 })
      and work_before(values, axis, tolerance, values.grid.size()) <= limit * unit
  }
}

// The work of the lines that start before a point, with a unit of 1.
pub spec fn work_before(values: Table, axis: Size, tolerance: NonNegative, end: Int) -> Int {
  require axis < values.grid.axes.size, 0 <= end <= values.grid.size()

  if end == 0 { return 0 }
  earlier = work_before(values, axis, tolerance, end - 1)
  if values.grid.position(end - 1, axis) != 0 { return earlier }
  line = Line { values, axis, from: end - 1 }
  earlier + line_work(line, tolerance, line.size())
}

// The work of a line's quantities before the position `end`. That's how many positive ones there
// are up to the last poor value, times that quantity.
pub spec fn line_work(line: Line, tolerance: NonNegative, end: Int) -> Int {
  require line.is_valid(), 0 <= end <= line.size()

  if end == 0 { return 0 }
  if not is_poor_value(line, tolerance, end - 1) { return line_work(line, tolerance, end - 1) }
  line.inputs()[..end].count(each => each > 0) * line.input(end - 1)
}

// Whether a line's quantity costs more for each unit than some smaller, positive one.
pub spec fn is_poor_value(line: Line, tolerance: NonNegative, at: Size) -> Bool {
  require line.is_valid(), at < line.size()

  any smaller in 0..at {
    line.input(smaller) > 0 and costs_more(line, tolerance, at, smaller)
  }
}

// Whether the quantity at a costs more for each unit than that at b, if both are positive.
pub spec fn costs_more(line: Line, tolerance: NonNegative, a: Size, b: Size) -> Bool {
  require line.is_valid(), a < line.size(), b < line.size()

  (line.result(a) + tolerance) * line.input(b) > (line.result(b) + tolerance) * line.input(a)
}
