import ./axis { Positive }
import /tests/helpers { at, from_pairs, splitting }

fn found_in(pairs: [(Int, Int)]) -> List<Violation> {
  values = from_pairs(pairs)
  split_violations(values, splitting, 0, Plan.of(values, 0, 0)).values()
}

fn times(count: Positive, input: Int, result: Int) -> Part {
  Part { sample: at(input, result), count }
}

test "a split can pass through totals that aren't on the grid" {
  [found] = found_in([(1, 3), (5, 12), (10, 20), (25, 60)]) else panic("one violation")
  expect found.evidence == :split(at(25, 60), [times(2, 10, 20), times(1, 5, 12)])
  expect found.excess == 8
}

test "a split that costs the same is no gain" { expect found_in([(1, 5), (2, 10), (3, 15)]) == [] }

test "buying more than the quantity isn't a split" { expect found_in([(3, 1), (5, 100)]) == [] }

test "zero and negative quantities are neither parts nor wholes" {
  expect found_in([(-2, 900), (-1, -50), (0, -50), (1, 10), (2, 20)]) == []
  expect found_in([(-1, 0), (0, 7)]) == []
}

test "a part that's dear itself is split further" {
  splits = found_in([(1, 1), (2, 5), (4, 20)]).map(found => found.evidence)
  expect splits == [:split(at(2, 5), [times(2, 1, 1)]), :split(at(4, 20), [times(4, 1, 1)])]
}

test "huge quantities with a large common divisor need little search" {
  unit = 1 << 60
  expect Plan.of(from_pairs([(0, 0), (2 * unit, 0), (3 * unit, 0), (7 * unit, 0)]), 0, 0).totals()
    == 7
  [found] = found_in([(2 * unit, Int.min_value()), (3 * unit, 0), (7 * unit, Int.max_value())])
    else panic("one violation")
  expect found.excess == i128(Int.max_value()) - i128(Int.min_value()) * 2
}
