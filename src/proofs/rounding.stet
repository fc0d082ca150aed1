// Why mending a table again, once its changes are rounded, leaves every change round.

part of correction

// Whether the changed results before the point `end` are rounded, and the rest are as they were.
spec fn Correction.has_rounded(
  self,
  originals: [Int],
  multiple: Positive,
  before: [Int],
  after: [Int],
  end: Int,
) -> Bool {
  originals.size == before.size == after.size and every i in 0..before.size {
    after[i]
      == if i < end and before[i] != originals[i] {
        @rounded(before[i], multiple)
      } else {
        before[i]
      }
  }
}

proof fn mending_spreads_round_amounts(
  correction: Correction,
  grid: Grid,
  directions: [Direction],
  multiple: Positive,
  exact: [Int],
  rounded: [Int],
  mended: [Int],
) {
  // Without the grid's size, a user's project can't prove that these lists' positions fit in Ints.
  require exact.size == rounded.size == grid.size()
  require every direction in directions { never_falls(grid, exact, direction) }
  require every i in 0..exact.size {
    rounded[i] == exact[i] or rounded[i] == correction.rounded(exact[i], multiple)
  }

  require correction.mends(grid, directions, rounded, mended)
  require correction.moves_least(grid, directions, rounded, mended)

  claim every i in 0..exact.size {
    mended[i] == exact[i] or mended[i] == correction.rounded(exact[i], multiple)
  }

  // Here is a table in which the claim holds.
  other = range_list(0, exact.size).map(i => correction.snapped(exact[i], mended[i], multiple))

  // It mends the rounded one, so `mended` has moved no further than it.
  prove correction.mends(grid, directions, rounded, other)

  // The proof takes about ten times as long without this step.
  other_moves_as_far(correction, grid, directions, rounded, mended, other)
}

proof fn other_moves_as_far(
  correction: Correction,
  grid: Grid,
  directions: [Direction],
  before: [Int],
  after: [Int],
  other: [Int],
) {
  require correction.moves_least(grid, directions, before, after)
  require correction.mends(grid, directions, before, other)
  require every value in other { Int.min_value() <= value <= Int.max_value() }
  claim correction.allows(after, other)
}

// The exact correction's rounding if the mended result has reached that, or else the exact one.
spec fn Correction.snapped(self, exact: Int, mended: Int, multiple: Positive) -> Int {
  round = @rounded(exact, multiple)
  if (if self is :lower { mended <= round } else { mended >= round }) { round } else { exact }
}
