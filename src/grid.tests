import sim
import tasks
import /tests/helpers { small_grid }

test "points are in the order of nested loops" {
  grid = small_grid()
  points = List.filled_by(grid.size(), point => grid.inputs_at(point))
  expect points == [[1, 10], [1, 20], [1, 50], [2, 10], [2, 20], [2, 50]]
}

test "asking for a point past the last is a mistake, and doesn't wrap around" {
  sim.allow_panics(1)
  grid = small_grid()
  expect tasks.isolated(() => grid.inputs_at(grid.size())) fails tasks.StopReport { .. }
}

test "moving along an axis changes just that input" {
  grid = small_grid()
  expect grid.inputs_at(grid.moved(1, 0, 1)) == [2, 20]
  expect grid.inputs_at(grid.moved(5, 1, 0)) == [2, 10]
}

test "two axes can't have one name" {
  expect Grid.of([Axis.of("a", [1]), Axis.of("a", [2])]) fails :repeated_axis("a")
}

test "a grid whose points can't be counted is refused" {
  expect Grid.of(List.filled_by(70, i => Axis.of("flag {i}", [0, 1]))) fails :too_many_points
}

test "a grid may have 2^48 points, and no more" {
  flags = List.filled_by(48, i => Axis.of("flag {i}", [0, 1]))
  expect Grid.of(flags, max_size: 1 << 48).size() == 1 << 48
  expect Grid.of(flags[1..] + [Axis.of("three", [0, 1, 2])]) fails :too_many_points
  expect Grid.of(flags) fails :grid_too_large(size) and size == 1 << 48
}

test "a grid with no axes has one point" {
  grid = Grid.of([])
  expect grid.size() == 1 and grid.point_of([]) == 0
}
