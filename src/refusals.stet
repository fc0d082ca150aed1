// Why a promise may be refused, and what makes each reason true.

import ./axis { NonNegative }
import ./options { Options, TotalsLimit }
import ./promise { Promise }
import ./tables { Table }
import ./work { fits_in_totals, fits_in_work }

pub type CheckError =
  | unknown_axis(Text)
  // An axis's name, and how many totals a search of it would need.
  | too_many_totals(Text, TotalsLimit)
  // An axis whose search would need more totals than any options allow.
  | too_sparse(Text)
  // An axis's name, and how much work a search of it would need.
  | too_much_work(Text, NonNegative)
  // An axis whose search would need more work than any options allow.
  | work_beyond_any_limit(Text)

pub CheckError is Shown {
  fn text(self) -> Text {
    match self {
      :unknown_axis(name) => "the grid has no axis named \"{name}\""
      :too_many_totals(name, needed) => "splitting \"{name}\" needs a max_split_totals of {needed}"
      :too_sparse(name) => "splitting \"{name}\" needs more totals than a list can hold"
      :too_much_work(name, needed) => "splitting \"{name}\" needs a max_split_work of {needed}"
      :work_beyond_any_limit(name) =>
        "splitting \"{name}\" needs more work than any max_split_work allows"
    }
  }
}

// Whether a promise's axis exists, and any search for splits fits in the options' limits.
pub spec fn can_check(values: Table, promise: Promise, options: Options) -> Bool {
  any at, axis in values.grid.axes {
    axis.name == promise.axis
      and (promise.rule is not :no_gain_from_splitting
        or (fits_in_totals(axis.values, options.max_split_totals)
          and fits_in_work(values, at, promise.tolerance_or_zero(), options.max_split_work)))
  }
}

// Whether an error names the promise's axis, and any limit that it asks for is the least that would
// do. Work is only the reason if the totals fit.
pub spec fn CheckError.is_true_of(self, values: Table, promise: Promise, options: Options) -> Bool {
  grid = values.grid
  match self {
    :unknown_axis(name) => name == promise.axis and every axis in grid.axes { axis.name != name }
    :too_many_totals(name, needed) => is_about_splitting(promise, name)
      and needed > options.max_split_totals
      and any axis in grid.axes {
        axis.name == name
          and fits_in_totals(axis.values, needed)
          and not fits_in_totals(axis.values, needed - 1)
      }
    :too_sparse(name) => is_about_splitting(promise, name) and any axis in grid.axes {
      axis.name == name and every limit: TotalsLimit { not fits_in_totals(axis.values, limit) }
    }
    :too_much_work(name, needed) => is_about_splitting(promise, name)
      and needed > options.max_split_work
      and any at, axis in grid.axes {
        axis.name == name
          and fits_in_totals(axis.values, options.max_split_totals)
          and fits_in_work(values, at, promise.tolerance_or_zero(), needed)
          and not fits_in_work(values, at, promise.tolerance_or_zero(), needed - 1)
      }
    :work_beyond_any_limit(name) => is_about_splitting(promise, name)
      and any at, axis in grid.axes {
        axis.name == name
          and fits_in_totals(axis.values, options.max_split_totals)
          and not fits_in_work(values, at, promise.tolerance_or_zero(), Int.max_value())
      }
  }
}

spec fn is_about_splitting(promise: Promise, axis: Str) -> Bool {
  promise.rule is :no_gain_from_splitting and promise.axis == axis
}
