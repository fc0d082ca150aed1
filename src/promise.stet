// What an owner can promise about a formula.

import ./axis { Positive }

pub type NonNegative = Int where it >= 0

// A change in the result, for a distance along an axis.
pub data Rate { change: NonNegative, per: Positive = 1 }

pub type Rule =
  | never_decreases
  | never_increases
  // Between neighbors, the result doesn't rise or fall faster than this.
  | no_cliffs(Rate)
  // The increase for each unit of the axis never grows from one step to the next.
  | diminishing_increments
  // No positive quantity costs more than smaller positive quantities that add up to it.
  | no_gain_from_splitting

// A promise that a rule holds as one input grows, whatever the others are held at.
pub data Promise { axis: Text, rule: Rule }

pub fn Promise.new(axis: Str, rule: Rule) -> Promise { Promise { axis, rule } }
