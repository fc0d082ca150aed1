test "the hull skips the points that are below it, however little" {
  expect upper_hull([(0, 0), (1, 1), (2, 4), (3, 9), (4, 9), (7, 10), (8, 0)]) == [0, 3, 5, 6]
}

test "it keeps the points of a straight stretch" {
  expect upper_hull([(0, 0), (1, 10), (2, 19), (5, 50), (6, 60)]) == [0, 1, 3, 4]
}

test "one point is its own hull" { expect upper_hull([(3, 7)]) == [0] }
