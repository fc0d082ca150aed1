// Corrects a table's reversals by moving its results one way, and no further than they have to go.

part proofs/correction, proofs/rounding

import ./axis { Positive }
import ./grid { Grid, inputs_are_distinct, steps_commute }
import ./promise { Promise, Rule }
import ./tables { Sample, Table }
import ./violation { Evidence, is_kept, precedes, shows_broken }

// Lowering suits a price, since nobody pays more, and raising suits an allowance.
pub type Correction = lower | raise

// Mends the reversals, rounds the results that changed, and mends again. This is inline because a
// report otherwise takes about 1% more instructions.
pub inline fn corrected(
  values: Table,
  directions: [Direction],
  correction: Correction,
  multiple: Positive,
) -> Table {
  proved require every direction in directions { direction.axis < values.grid.axes.size }
  claim identical(result.grid, values.grid)
    and correction.mends(values.grid, directions, values.results, result.results)

  claim correction.rounds(values.results, result.results, multiple)

  // Any other way of mending the table in round amounts moves every result at least as far.
  claim every other: List<Int> {
    if correction.mends(values.grid, directions, values.results, other)
        and correction.rounds(values.results, other, multiple) {
      correction.allows(result.results, other)
    }
  }

  claim every other: List<Int> {
    if correction.mends(values.grid, directions, values.results, other) {
      correction.stays_near(result.results, other, multiple)
    }
  }

  var results = copy values.results
  correction.mend(values.grid, directions, edit results)
  if multiple > 1 {
    spec exact = results
    correction.round_changes(values.results, multiple, edit results)
    spec rounded = results

    // A rounded result can pass one that hadn't changed, as when 12, 14, 13 becomes 12, 10, 13.
    // Mending that only spreads the rounded amounts, so nothing has to be rounded again.
    correction.mend(values.grid, directions, edit results)
    proof mending_spreads_round_amounts(
      correction, values.grid, directions, multiple, exact, rounded, results,
    )
  }

  values.with_results(results)
}

fn Correction.mend(self, grid: Grid, directions: [Direction], edit results: List<Int>) {
  proved require results.size == grid.size()
  proved require every direction in directions { direction.axis < grid.axes.size }
  claim @mends(grid, directions, old results, results)
  claim @moves_least(grid, directions, old results, results)

  // One sweep for each direction is enough, since none undoes an earlier one.
  for at, direction in directions {
    // The directions so far are mended.
    invariant @mends(grid, directions[..at], old results, results)

    // No result has moved further than every mended table has to move it.
    invariant @moves_least(grid, directions, old results, results)

    spec before = results
    sweep = Sweep { direction, correction: self }
    sweep.run(grid, edit results)
    prove every i in 0..at { never_falls(grid, results, directions[i]) } by {
      sweep_keeps(sweep, grid, before, results, directions[i])
    }

    prove every other: List<Int> {
      if @mends(grid, directions, old results, other) { @allows(results, other) }
    } by {
      sweep_is_least(sweep, grid, before, results, other)
    }
  }
}

// A running minimum or maximum along every line of one axis.
data Sweep { direction: Direction, correction: Correction }

// The step to the neighbor that limits a result. Lowering looks ahead, and raising looks behind.
fn Sweep.step(self) -> i32 {
  if @correction is :lower { @direction.step } else { -@direction.step }
}

fn Sweep.limited(self, value: Int, limit: Int) -> Int {
  if @correction is :lower { min(value, limit) } else { max(value, limit) }
}

fn Sweep.run(self, grid: Grid, edit results: List<Int>) {
  proved require @direction.axis < grid.axes.size and results.size == grid.size()
  claim @has_run(grid, old results, results)
  claim never_falls(grid, results, @direction) and @correction.allows(old results, results)

  // Each point comes after the neighbor that limits it.
  for count in 0..grid.size() {
    invariant every each in 0..grid.size() {
      if (if @step() < 0 { each } else { grid.size() - 1 - each }) < count {
        @has_settled(grid, old results, results, each)
      } else {
        results[each] == (old results)[each]
      }
    }

    point = if @step() < 0 { count } else { grid.size() - 1 - count }
    neighbor = grid.stepped(point, @direction.axis, @step()) else continue
    results[point] = @limited(results[point], results[neighbor])
  }
}

// Rounds each result that differs from its original, the way that the correction goes.
fn Correction.round_changes(self, originals: [Int], multiple: Positive, edit results: List<Int>) {
  proved require results.size == originals.size
  claim @has_rounded(originals, multiple, old results, results, originals.size)

  for point, original in originals {
    // The changes before this point are rounded.
    invariant @has_rounded(originals, multiple, old results, results, point)

    if results[point] != original { results[point] = @rounded(results[point], multiple) }
  }
}

// Returns the nearest multiple in the correction's direction, or the value itself if that multiple
// doesn't fit in an Int.
fn Correction.rounded(self, value: Int, multiple: Positive) -> Int {
  claim @is_round(result, multiple)
  claim if self is :lower {
    value - multiple < result <= value
  } else {
    value <= result < value + multiple
  }

  claim every other: Int {
    if @is_round(other, multiple) {
      if self is :lower { not (result < other <= value) } else { not (value <= other < result) }
    }
  }

  rest = value.floor_mod(multiple)
  if rest == 0 { return value }
  nearest = if self is :lower {
    value.checked_sub(rest)
  } else {
    value.checked_add(multiple - rest)
  }

  nearest else value
}

// A way along an axis in which results mustn't fall. A step of -1 means that they never increase.
pub data Direction { axis: Size, step: i32 } where step == 1 or step == -1

// Returns the direction that a promise is about, or none if it's another kind of promise.
fn direction_of(grid: Grid, promise: Promise) -> Direction? {
  // Nothing is corrected that wasn't promised.
  claim if result is some(direction) {
    grid.axis_named(promise.axis) == direction.axis
      and promise.rule
        == if direction.step == 1 { Rule.never_decreases } else { Rule.never_increases }
  }

  axis = try grid.axis_named(promise.axis)
  match promise.rule {
    :never_decreases => Direction { axis, step: 1 }
    :never_increases => Direction { axis, step: -1 }
    :no_cliffs(_) | :diminishing_increments | :no_gain_from_splitting => none
  }
}

pub fn directions_of(grid: Grid, promises: [Promise]) -> List<Direction> {
  promises.filter_map(promise => direction_of(grid, promise))
}

// Whether some results never fall in any of the promised directions.
pub spec fn follows(grid: Grid, results: [Int], promises: [Promise]) -> Bool {
  every promise in promises {
    if direction_of(grid, promise) is some(direction) { never_falls(grid, results, direction) }
  }
}

// Whether no two points of the grid, neighbors or not, show a promised direction to be broken by
// any amount, even one that's tolerated.
pub spec fn has_no_reversal(values: Table, promise: Promise) -> Bool {
  if promise.rule is not :never_decreases | :never_increases { return true }
  is_kept(values, Promise { ..promise, tolerance: none })
}

pub spec fn never_falls(grid: Grid, results: [Int], direction: Direction) -> Bool {
  results.size == grid.size()
    and direction.axis < grid.axes.size
    and every point in 0..grid.size() {
      if grid.stepped(point, direction.axis, direction.step) is some(next) {
        results[point] <= results[next]
      }
    }
}

// Whether each result is the same as before, or has moved the way that the correction allows.
pub spec fn Correction.allows(self, before: [Int], after: [Int]) -> Bool {
  after.size == before.size and every i in 0..before.size {
    if self is :lower { after[i] <= before[i] } else { after[i] >= before[i] }
  }
}

// Whether a value is a multiple, or is past the last one that fits in 64 bits.
pub spec fn Correction.is_round(self, value: Int, multiple: Positive) -> Bool {
  value % multiple == 0
    or if self is :lower {
      value < Int.min_value() / multiple * multiple
    } else {
      value > Int.max_value() / multiple * multiple
    }
}

// Whether each result is the same as before, or is round.
pub spec fn Correction.rounds(self, before: [Int], after: [Int], multiple: Positive) -> Bool {
  after.size == before.size
    and every i in 0..before.size { after[i] == before[i] or @is_round(after[i], multiple) }
}

// Whether no result has moved further than its rival by as much as a whole multiple.
pub spec fn Correction.stays_near(self, results: [Int], rivals: [Int], multiple: Positive) -> Bool {
  results.size == rivals.size and every i in 0..results.size {
    if self is :lower {
      rivals[i] - results[i] < multiple
    } else {
      results[i] - rivals[i] < multiple
    }
  }
}

internal spec fn Correction.mends(
  self,
  grid: Grid,
  directions: [Direction],
  before: [Int],
  after: [Int],
) -> Bool {
  @allows(before, after) and every direction in directions { never_falls(grid, after, direction) }
}

// Whether every way of mending some results moves each at least as far as `after` does.
spec fn Correction.moves_least(
  self,
  grid: Grid,
  directions: [Direction],
  before: [Int],
  after: [Int],
) -> Bool {
  every other: List<Int> {
    if @mends(grid, directions, before, other) { @allows(after, other) }
  }
}
