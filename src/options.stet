// What a caller can choose about a check.

import ./axis { NonNegative, Positive, max_points }
import ./correction { Correction }

pub type TotalsLimit = Int where 0 <= it < max_points

pub data Options {
  // Which way the corrected table may move a result.
  correction: Correction = :lower,

  // A result that's corrected becomes a multiple of this, rounded the way that the correction goes.
  // It isn't rounded if that multiple wouldn't fit in 64 bits.
  correction_multiple: Positive = 1,

  // A search for splits keeps a running total for each multiple of the quantities' greatest common
  // divisor, up to the last quantity that costs more for each unit than a smaller one. This limit
  // counts them up to the largest quantity, whatever the prices are, so that a small but sparse
  // axis can't fill memory.
  max_split_totals: TotalsLimit = 10_000_000,

  // The most work that one splitting promise may need, which limits the time that its search takes.
  // A line of the grid needs its quantities times its totals, both counted up to the last quantity
  // that costs more for each unit than a smaller one. Any tolerance is added to every price first.
  max_split_work: NonNegative = 10_000_000_000,
}
