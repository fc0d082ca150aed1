import ./promise { Promise, Rate, Rule }
import /tests/helpers { at, from_pairs, least, most }

fn found_in(pairs: [(Int, Int)], rule: Rule) -> List<Violation> {
  promise = Promise("n", rule)
  violations(from_pairs(pairs), Check { promise, axis: 0, method: :neighbors }).values()
}

fn excesses(pairs: [(Int, Int)], rule: Rule) -> List<i128> {
  found_in(pairs, rule).map(found => found.excess)
}

test "a reversal lists the two neighbors, and a tie isn't one" {
  pairs = [(1, 10), (2, 10), (5, 7), (6, 9)]
  expect found_in(pairs, :never_decreases).map(v => v.evidence) == [:step(at(2, 10), at(5, 7))]
  expect excesses(pairs, :never_decreases) == [3]
  expect found_in(pairs, :never_increases).map(v => v.evidence) == [:step(at(5, 7), at(6, 9))]
  expect excesses(pairs, :never_increases) == [2]
}

test "a cliff is a rise or a fall that's too steep for the distance" {
  expect excesses([(0, 0), (1, 5), (11, 55), (12, 61), (14, 40)], :no_cliffs(Rate { change: 5 }))
    == [1, 11]
}

test "a rate can be a fraction" {
  rule: Rule = :no_cliffs(Rate { change: 55, per: 100 })
  expect excesses([(0, 0), (10, 5), (20, 11), (40, 22)], rule) == [1]
}

test "steps are exact at the ends of the integers" {
  pairs = [(least, most), (most, least)]
  expect excesses(pairs, :never_decreases) == [i128(most) - least]
  expect excesses(pairs, :no_cliffs(Rate { change: most, per: most })) == []
  expect excesses(pairs, :no_cliffs(Rate { change: most - 1, per: most })) == [3]
}

test "a single point breaks nothing" {
  expect found_in([(1, -5)], each(:never_decreases, :never_increases)) == []
}

test "increments are compared for each unit, on an uneven axis" {
  expect excesses([(0, 0), (1, 10), (11, 110), (111, 610)], :diminishing_increments) == []
  pairs = [(0, 0), (10, 20), (11, 25), (12, 30)]
  bends = found_in(pairs, :diminishing_increments).map(found => found.evidence)
  expect bends == [:bend(at(0, 0), at(10, 20), at(11, 25))]
  expect excesses(pairs, :diminishing_increments) == [3]
}

test "a bend of less than 1 still counts, as rounding makes" {
  expect excesses([(1, 0), (2, 0), (3, 1)], :diminishing_increments) == [1]
}

test "bends are exact at the ends of the integers" {
  expect excesses([(least, least), (most - 1, most - 1), (most, most)], :diminishing_increments)
    == []
  expect excesses([(least, least), (most - 1, least), (most, most)], :diminishing_increments)
    == [i128(most) - 1 - least]
}
