test "an axis sorts its values and drops repeats" {
  expect Axis.of("zone", [3, -1, 3, 2]).values == [-1, 2, 3]
}

test "a range has its last value only if a step lands on it" {
  expect Axis.range("n", 0, 10, step: 5).values == [0, 5, 10]
  expect Axis.range("n", 0, 9, step: 5).values == [0, 5]
  expect Axis.range("n", 7, 7).values == [7]
}

test "a range can span all the integers" {
  axis = Axis.range("n", Int.min_value(), Int.max_value(), step: Int.max_value())
  expect axis.values == [Int.min_value(), -1, Int.max_value() - 1]
}

test "an axis with no values, or with too many, is refused" {
  expect Axis.of("zone", []) fails :empty_axis("zone")
  expect Axis.range("n", 1, 0) fails :empty_axis("n")
  expect Axis.range("n", Int.min_value(), Int.max_value()) fails :too_many_points
}

test "a range is refused as soon as it has more than 2^48 values" {
  expect Axis.range("n", 0, 1 << 48) fails :too_many_points
  expect Axis.range("n", -3, 3 * (1 << 48) - 3, step: 3) fails :too_many_points
}
