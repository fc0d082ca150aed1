// Every combination of the axes' values. Inside the package, a point is a number from 0 up to the
// grid's size. Points are in the order of nested loops, with the last axis innermost.

part proofs/grid

import ./axis { Axis, GridError, NonNegative, default_max_size, max_points }

// blocks[a] is the number of points that axis a and those after it make.
pub type Grid { pub readonly axes: List<Axis>, blocks: List<Int> }
  claim are_blocks(@axes, @blocks)
  claim has_distinct_names(@axes)

spec fn are_blocks(axes: [Axis], blocks: [Int]) -> Bool {
  blocks.size == axes.size + 1
    and blocks[axes.size] == 1
    and (every block in blocks { 1 <= block <= max_points })
    and every a in 0..axes.size { blocks[a] == axes[a].values.size * blocks[a + 1] }
}

// A formula gets its inputs in the order of these axes. A grid of more than max_size points is
// refused.
pub fn Grid.of(take axes: List<Axis>, max_size: NonNegative = default_max_size) -> Grid
    fails GridError {
  claim if succeeds { identical(result.axes, old axes) }
  claim if succeeds { result.size() == combinations(old axes) }
  claim if not has_distinct_names(old axes) {
    fails :repeated_axis(name) and is_repeated(old axes, name)
  } else if combinations(old axes) > 1 << 48 {
    fails :too_many_points
  } else if combinations(old axes) > max_size {
    fails :grid_too_large(size) and size == combinations(old axes)
  } else {
    succeeds
  }

  var names = Set<Text>()
  for at, axis in axes {
    invariant has_distinct_names(axes[..at])
    invariant every name: Text {
      names.has(name) == any i in 0..at { axes[i].name == name }
    }

    if not names.add(axis.name) { fail :repeated_axis(axis.name) }
  }

  var blocks = List.filled(axes.size + 1, 1)
  for a in reverse 0..axes.size {
    invariant blocks.size == axes.size + 1 and blocks[axes.size] == 1
    invariant every block in blocks { 1 <= block <= max_points }
    invariant every b in a..axes.size { blocks[b] == axes[b].values.size * blocks[b + 1] }
    invariant blocks[a] == combinations(axes[a..])

    proof more_axes_make_more_points(axes, a)
    block = i128(axes[a].values.size) * blocks[a + 1]
    if block > max_points { fail :too_many_points }
    blocks[a] = Int(block)
  }

  if blocks[0] > max_size { fail :grid_too_large(blocks[0]) }
  Grid { axes, blocks }
}

// How many ways there are to choose one value from each axis.
pub spec fn combinations(axes: [Axis]) -> Int {
  claim result >= 1

  first = axes.first() else return 1
  first.values.size * combinations(axes[1..])
}

pub spec fn has_distinct_names(axes: [Axis]) -> Bool {
  every j in 0..axes.size {
    every i in 0..j { axes[i].name != axes[j].name }
  }
}

pub spec fn is_repeated(axes: [Axis], name: Str) -> Bool {
  any j in 0..axes.size {
    any i in 0..j { axes[i].name == name and axes[j].name == name }
  }
}

// The number of points.
pub fn Grid.size(self) -> Size { @blocks[0] }

pub fn Grid.axis_named(self, name: Str) -> Size? {
  claim (result is not none) == @axes.any(axis => axis.name == name)
  claim if result is some(axis) { axis < @axes.size and @axes[axis].name == name }

  @axes.find_where(axis => axis.name == name)
}

// How far apart two points' numbers are when they're neighbors along an axis.
internal fn Grid.stride(self, axis: Size) -> Size {
  require axis < @axes.size
  claim result >= 1

  @blocks[axis + 1]
}

// Which of an axis's values a point has.
internal fn Grid.position(self, point: Size, axis: Size) -> Size {
  require axis < @axes.size
  claim result < @axes[axis].values.size

  point / @stride(axis) % @axes[axis].values.size
}

internal fn Grid.input(self, point: Size, axis: Size) -> Int {
  require axis < @axes.size

  @axes[axis].values[@position(point, axis)]
}

pub fn Grid.inputs_at(self, point: Size) -> List<Int> {
  require point < @size()
  claim result.size == @axes.size
  claim every axis in 0..@axes.size { result[axis] == @axes[axis].values[@position(point, axis)] }

  List.filled_by(@axes.size, axis => @input(point, axis))
}

// Returns the point that has another position on one axis, and is the same on the others.
internal fn Grid.moved(self, point: Size, axis: Size, position: Size) -> Size {
  proved require point < @size() and axis < @axes.size and position < @axes[axis].values.size
  claim result < @size() and @position(result, axis) == position
  claim every other in 0..@axes.size {
    other == axis or @position(result, other) == @position(point, other)
  }

  proof moving_changes_one_position(self, point, axis, position)
  point + (position - @position(point, axis)) * @stride(axis)
}

// Returns the point that's some steps along an axis, or none if that's past the grid's edge.
internal fn Grid.stepped(self, point: Size, axis: Size, steps: i32) -> Size? {
  proved require point < @size() and axis < @axes.size
  spec target = @position(point, axis) + steps
  claim (result is not none) == (0 <= target < @axes[axis].values.size)
  claim if result is some(next) { next < @size() and next == @moved(point, axis, target) }

  position = @position(point, axis) + steps
  if 0 <= position < @axes[axis].values.size { @moved(point, axis, position) } else { none }
}

// Whether each input is one of its axis's values.
pub spec fn Grid.contains(self, inputs: [Int]) -> Bool {
  inputs.size == @axes.size and every a in 0..@axes.size { @axes[a].values.has(inputs[a]) }
}

pub fn Grid.point_of(self, inputs: [Int]) -> Size? {
  claim (result is not none) == @contains(inputs)
  claim if result is some(point) { point < @size() and @inputs_at(point) == inputs }

  if inputs.size != @axes.size { return none }
  var point: Size = 0
  for axis, input in inputs {
    invariant every a in 0..axis { @axes[a].values[@position(point, a)] == inputs[a] }

    point = @moved(point, axis, try @axes[axis].position_of(input))
  }

  point
}

// Whether both lists of inputs are points of the grid, and a comes first in its order.
pub spec fn Grid.is_earlier(self, a: [Int], b: [Int]) -> Bool {
  @point_of(a) is some(first) and @point_of(b) is some(second) and first < second
}

pub proof fn inputs_lead_back(grid: Grid, point: Size) {
  require point < grid.size()
  claim grid.point_of(grid.inputs_at(point)) == point

  inputs_are_distinct(grid, point, grid.point_of(grid.inputs_at(point)) else 0)
}

// No two points have the same inputs.
pub proof fn inputs_are_distinct(grid: Grid, a: Size, b: Size) {
  require a < grid.size(), b < grid.size()
  claim if grid.inputs_at(a) == grid.inputs_at(b) { a == b }

  if every axis in 0..grid.axes.size { grid.position(a, axis) == grid.position(b, axis) } {
    same_positions(grid, a, b, grid.axes.size)
  }
}

// Each line along an axis starts at one point, whose position is 0, and has one point for each
// position.
pub proof fn line_from(grid: Grid, start: Size, axis: Size) {
  require start < grid.size(), axis < grid.axes.size
  claim every point in 0..grid.size() {
    (grid.moved(point, axis, 0) == start)
      == (grid.position(start, axis) == 0
        and grid.moved(start, axis, grid.position(point, axis)) == point)
  }
}

// Steps along two different axes can be taken in either order.
pub proof fn steps_commute(grid: Grid, point: Size, a: Size, a_steps: i32, b: Size, b_steps: i32) {
  require point < grid.size(), a < grid.axes.size, b < grid.axes.size, a != b
  claim if grid.stepped(point, a, a_steps) is some(along_a) {
    match grid.stepped(point, b, b_steps) {
      some(along_b) => grid.stepped(along_a, b, b_steps) is some(corner)
        and grid.stepped(along_b, a, a_steps) == corner
      none => grid.stepped(along_a, b, b_steps) is none
    }
  }
}
