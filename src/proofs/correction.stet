// Why one sweep for each direction corrects a table, and by as little as possible.

part of correction

// Whichever is further the way that the correction goes. `Sweep.limited` won't do here, since a
// user's project can't prove that a proof's numbers fit in the Ints that it takes.
spec fn Sweep.further(self, a: Int, b: Int) -> Int {
  if @correction is :lower { min(a, b) } else { max(a, b) }
}

spec fn Sweep.has_settled(self, grid: Grid, before: [Int], after: [Int], point: Size) -> Bool {
  require @direction.axis < grid.axes.size,
    point < grid.size(),
    grid.size() == before.size == after.size

  after[point] == match grid.stepped(point, @direction.axis, @step()) {
    some(neighbor) => @further(before[point], after[neighbor])
    none => before[point]
  }
}

spec fn Sweep.has_run(self, grid: Grid, before: [Int], after: [Int]) -> Bool {
  @direction.axis < grid.axes.size
    and grid.size() == before.size == after.size
    and every point in 0..grid.size() { @has_settled(grid, before, after, point) }
}

proof fn sweep_keeps(sweep: Sweep, grid: Grid, before: [Int], after: [Int], kept: Direction) {
  require sweep.has_run(grid, before, after), never_falls(grid, before, kept)
  claim never_falls(grid, after, kept)

  prove every point in 0..grid.size() {
    if grid.stepped(point, kept.axis, kept.step) is some(next) { after[point] <= after[next] }
  } by {
    sweep_keeps_at(sweep, grid, before, after, kept, point)
  }
}

proof fn sweep_keeps_at(
  sweep: Sweep,
  grid: Grid,
  before: [Int],
  after: [Int],
  kept: Direction,
  point: Size,
) {
  require sweep.has_run(grid, before, after), never_falls(grid, before, kept), point < grid.size()
  claim if grid.stepped(point, kept.axis, kept.step) is some(next) { after[point] <= after[next] }
  decreases if sweep.step() < 0 { point } else { grid.size() - point }

  next = grid.stepped(point, kept.axis, kept.step) else return
  prove sweep.has_settled(grid, before, after, point)
    and sweep.has_settled(grid, before, after, next)
  if kept.axis == sweep.direction.axis { return }
  steps_commute(grid, point, kept.axis, kept.step, sweep.direction.axis, sweep.step())
  if grid.stepped(point, sweep.direction.axis, sweep.step()) is some(neighbor) {
    sweep_keeps_at(sweep, grid, before, after, kept, neighbor)
  }
}

proof fn sweep_is_least(sweep: Sweep, grid: Grid, before: [Int], after: [Int], other: [Int]) {
  require sweep.has_run(grid, before, after), never_falls(grid, other, sweep.direction)
  require sweep.correction.allows(before, other)
  claim sweep.correction.allows(after, other)

  prove every point in 0..grid.size() {
    sweep.further(after[point], other[point]) == other[point]
  } by {
    sweep_is_least_at(sweep, grid, before, after, other, point)
  }
}

proof fn sweep_is_least_at(
  sweep: Sweep,
  grid: Grid,
  before: [Int],
  after: [Int],
  other: [Int],
  point: Size,
) {
  require sweep.has_run(grid, before, after), never_falls(grid, other, sweep.direction)
  require sweep.correction.allows(before, other), point < grid.size()
  claim sweep.further(after[point], other[point]) == other[point]
  decreases if sweep.step() < 0 { point } else { grid.size() - point }

  prove sweep.has_settled(grid, before, after, point)

  if grid.stepped(point, sweep.direction.axis, sweep.step()) is some(neighbor) {
    sweep_is_least_at(sweep, grid, before, after, other, neighbor)
  }
}

// If no neighbors are out of order, then no two points are.
pub proof fn no_reversal_is_left(values: Table, promise: Promise) {
  require values.grid.axis_named(promise.axis) is not none
  require if direction_of(values.grid, promise) is some(direction) {
    never_falls(values.grid, values.results, direction)
  }

  claim has_no_reversal(values, promise)

  direction = direction_of(values.grid, promise) else return
  prove every evidence: Evidence {
    not shows_broken(values, direction.axis, Promise { ..promise, tolerance: none }, evidence)
  } by {
    if evidence is :step(a, b)
        and values.has(a)
        and values.has(b)
        and precedes(a, b, direction.axis) {
      samples_are_in_order(values, direction, a, b)
    }
  }
}

proof fn samples_are_in_order(values: Table, direction: Direction, a: Sample, b: Sample) {
  require never_falls(values.grid, values.results, direction)
  require values.has(a), values.has(b), precedes(a, b, direction.axis)
  claim if direction.step == 1 { a.result <= b.result } else { a.result >= b.result }

  grid = values.grid
  from = grid.point_of(a.inputs) else 0
  to = grid.point_of(b.inputs) else 0
  position = grid.position(to, direction.axis)
  prove grid.inputs_at(grid.moved(from, direction.axis, position)) == b.inputs
  inputs_are_distinct(grid, grid.moved(from, direction.axis, position), to)
  line_is_in_order(grid, values.results, direction, from, position)
}

proof fn line_is_in_order(
  grid: Grid,
  results: [Int],
  direction: Direction,
  from: Size,
  position: Size,
) {
  require never_falls(grid, results, direction), from < grid.size()
  require grid.position(from, direction.axis) <= position < grid.axes[direction.axis].values.size

  spec to = grid.moved(from, direction.axis, position)
  claim if direction.step == 1 {
    results[from] <= results[to]
  } else {
    results[from] >= results[to]
  }

  decreases position

  if position > grid.position(from, direction.axis) {
    line_is_in_order(grid, results, direction, from, position - 1)
    previous = grid.moved(from, direction.axis, position - 1)
    prove grid.stepped(previous, direction.axis, 1) == to
      and grid.stepped(to, direction.axis, -1) == previous
  }
}
