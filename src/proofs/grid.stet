// The arithmetic of numbering a grid's points.

part of grid

proof fn quotient_is(n: Int, divisor: Int, quotient: Int, rest: Int) {
  require 0 <= rest < divisor, 0 <= quotient, n == quotient * divisor + rest
  claim n / divisor == quotient and n % divisor == rest
}

proof fn divided_twice(n: Int, a: Int, b: Int) {
  require 0 <= n, 1 <= a, 1 <= b
  claim n / a / b == n / (b * a)
}

// Changing one digit of a number leaves what's above it and below it alone.
proof fn digit_replaced(n: Int, stride: Int, base: Int, digit: Int, m: Int) {
  require 0 <= n, 1 <= stride, 0 <= digit < base, m == n + (digit - n / stride % base) * stride
  claim 0 <= m and m % stride == n % stride
  claim m / stride % base == digit and m / stride / base == n / stride / base

  quotient_is(m, stride, n / stride / base * base + digit, n % stride)
}

proof fn same_above(grid: Grid, n: Int, m: Int, axis: Int) {
  require 0 <= n, 0 <= m, 0 <= axis <= grid.axes.size
  require n / grid.blocks[axis] == m / grid.blocks[axis]
  claim every a in 0..axis + 1 { n / grid.blocks[a] == m / grid.blocks[a] }
  decreases axis

  if axis > 0 {
    divided_twice(n, grid.blocks[axis], grid.axes[axis - 1].values.size)
    divided_twice(m, grid.blocks[axis], grid.axes[axis - 1].values.size)
    same_above(grid, n, m, axis - 1)
  }
}

proof fn rest_splits(n: Int, stride: Int, base: Int) {
  require 0 <= n, 1 <= stride, 1 <= base
  claim n % (base * stride) / stride == n / stride % base
  claim n % (base * stride) % stride == n % stride
}

proof fn same_below(grid: Grid, n: Size, m: Size, axis: Int) {
  require 0 <= axis <= grid.axes.size, n % grid.blocks[axis] == m % grid.blocks[axis]
  claim every a in axis..grid.axes.size { grid.position(n, a) == grid.position(m, a) }
  decreases grid.axes.size - axis

  if axis < grid.axes.size {
    rest_splits(n, grid.blocks[axis + 1], grid.axes[axis].values.size)
    rest_splits(m, grid.blocks[axis + 1], grid.axes[axis].values.size)
    same_below(grid, n, m, axis + 1)
  }
}

proof fn moving_changes_one_position(grid: Grid, point: Size, axis: Size, position: Size) {
  require point < grid.size(), axis < grid.axes.size, position < grid.axes[axis].values.size

  spec moved = point + (position - grid.position(point, axis)) * grid.stride(axis)
  claim 0 <= moved < grid.size() and grid.position(moved, axis) == position
  claim every other in 0..grid.axes.size {
    other == axis or grid.position(moved, other) == grid.position(point, other)
  }

  digit_replaced(point, grid.stride(axis), grid.axes[axis].values.size, position, moved)
  divided_twice(point, grid.stride(axis), grid.axes[axis].values.size)
  same_above(grid, point, moved, axis)
  same_below(grid, point, moved, axis + 1)
}

proof fn same_positions(grid: Grid, n: Size, m: Size, axis: Int) {
  require n < grid.size(), m < grid.size(), 0 <= axis <= grid.axes.size
  require every a in 0..axis { grid.position(n, a) == grid.position(m, a) }
  claim n / grid.blocks[axis] == m / grid.blocks[axis]
  decreases axis

  if axis > 0 {
    same_positions(grid, n, m, axis - 1)
    divided_twice(n, grid.blocks[axis], grid.axes[axis - 1].values.size)
    divided_twice(m, grid.blocks[axis], grid.axes[axis - 1].values.size)
  }
}

proof fn more_axes_make_more_points(axes: [Axis], from: Int) {
  require 0 <= from <= axes.size
  claim combinations(axes[from..]) <= combinations(axes)
  decreases from

  if from > 0 { more_axes_make_more_points(axes, from - 1) }
}
