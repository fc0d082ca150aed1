// What an owner can promise about a formula.

import ./axis { NonNegative, Positive }

// A change in the result, for a distance along an axis.
pub data Rate { change: NonNegative, per: Positive = 1 }

pub type Rule =
  | never_decreases
  | never_increases
  // Between neighbors, the result doesn't rise or fall faster than this.
  | no_cliffs(Rate)
  // The increase for each unit of the axis never grows from one step to the next.
  | diminishing_increments
  // No positive quantity costs more than smaller positive quantities that add up to it.
  | no_gain_from_splitting

// A promise that a rule holds as one input grows, whatever the others are held at.
pub data Promise {
  axis: Text,
  rule: Rule,

  // How far a result may be off, or for splitting, what each order after the first counts as
  // costing. With any tolerance, even 0, reversals and bends are measured against the whole line of
  // the grid and not just between neighbors, so that small slips can't add up.
  tolerance: NonNegative? = none,
}

pub fn Promise.new(axis: Str, rule: Rule, tolerance: NonNegative? = none) -> Promise {
  Promise { axis, rule, tolerance }
}

internal fn Promise.tolerance_or_zero(self) -> NonNegative {
  claim if @tolerance is some(tolerance) { result == tolerance } else { result == 0 }

  @tolerance else 0
}

// Whether a point is measured against its whole line, where it would otherwise be measured against
// its neighbors.
internal fn Promise.is_about_whole_lines(self) -> Bool {
  @tolerance is not none and @rule is :never_decreases | :never_increases | :diminishing_increments
}

pub Promise is Shown {
  fn text(self) -> Text {
    exact: Text = match @rule {
      :never_decreases => "never decreases with {@axis}"
      :never_increases => "never increases with {@axis}"
      :no_cliffs(rate) => "changes by at most {rate.change} per {rate.per} of {@axis}"
      :diminishing_increments => "has diminishing increments in {@axis}"
      :no_gain_from_splitting => "gives no gain from splitting {@axis}"
    }

    tolerance = @tolerance else return exact
    each_order = if @rule is :no_gain_from_splitting { " for each extra order" } else { "" }
    "{exact}, within {tolerance}{each_order}"
  }
}
