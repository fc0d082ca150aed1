// Why a search from one point finds a whole region, and nothing else.

part of regions

spec fn Region.is_clear_of(self, grid: Grid, left: Map<Size, Violation>) -> Bool {
  every violation in @violations { is_clear(grid, violation.point_in(grid), left) }
}

// Whether a point touches none of the violations that are left.
spec fn is_clear(grid: Grid, point: Size, left: Map<Size, Violation>) -> Bool {
  every other, _ in left { not touches(grid, point, other) }
}

spec fn are_linked(grid: Grid, members: [Member]) -> Bool {
  every j in 1..members.size {
    any i in 0..j { touches(grid, members[i].point, members[j].point) }
  }
}

spec fn are_distinct(members: [Member]) -> Bool {
  every j in 0..members.size {
    every i in 0..j { members[i].point != members[j].point }
  }
}

spec fn all_touch(grid: Grid, point: Size, points: [Size]) -> Bool {
  every each in points { each < grid.size() and touches(grid, point, each) }
}

spec fn has_step(grid: Grid, point: Size, points: [Size], axis: Size, step: i32) -> Bool {
  require point < grid.size(), axis < grid.axes.size

  if grid.stepped(point, axis, step) is some(next) { points.has(next) } else { true }
}

// Whether a list has the point that's a step away, and the diagonals from it on some first axes.
spec fn has_steps(
  grid: Grid,
  point: Size,
  points: [Size],
  axis: Size,
  step: i32,
  others: Size,
) -> Bool {
  require point < grid.size(), others <= axis < grid.axes.size

  next = grid.stepped(point, axis, step) else return true
  points.has(next) and every other in 0..others {
    has_step(grid, next, points, other, -1) and has_step(grid, next, points, other, 1)
  }
}

// Whether a list has every point that's reached by steps on some first axes.
spec fn has_axes(grid: Grid, point: Size, points: [Size], count: Size) -> Bool {
  require point < grid.size(), count <= grid.axes.size

  every axis in 0..count {
    has_steps(grid, point, points, axis, -1, axis) and has_steps(grid, point, points, axis, 1, axis)
  }
}

proof fn step_touches(grid: Grid, point: Size, axis: Size, step: i32) {
  require point < grid.size(), axis < grid.axes.size, step == 1 or step == -1
  claim if grid.stepped(point, axis, step) is some(next) { touches(grid, point, next) }

  next = grid.stepped(point, axis, step) else return
  prove is_step_on(grid, point, next, axis, axis)
}

proof fn diagonals_touch(grid: Grid, point: Size, axis: Size, step: i32, other: Size) {
  require point < grid.size(), other < axis < grid.axes.size, step == 1 or step == -1
  claim every other_step in both_ways {
    if grid.stepped(point, axis, step) is some(next)
        and grid.stepped(next, other, other_step) is some(diagonal) {
      touches(grid, point, diagonal)
    }
  }

  next = grid.stepped(point, axis, step) else return
  prove every other_step in both_ways {
    if grid.stepped(next, other, other_step) is some(diagonal) {
      is_step_on(grid, point, diagonal, axis, other)
    }
  }
}

proof fn steps_reach(grid: Grid, point: Size, points: [Size], target: Size) {
  require point < grid.size(), target < grid.size(), target != point, touches(grid, point, target)
  require has_axes(grid, point, points, grid.axes.size)
  claim points.has(target)

  prove every first in 0..grid.axes.size {
    every second in 0..first + 1 {
      if is_step_on(grid, point, target, first, second) { points.has(target) }
    }
  } by {
    next = grid.moved(point, first, grid.position(target, first))
    last = grid.moved(next, second, grid.position(target, second))
    prove grid.inputs_at(last) == grid.inputs_at(target)
    inputs_are_distinct(grid, last, target)
  }
}
