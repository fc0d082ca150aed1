// Checks that a scoring or pricing formula keeps its promised shape on a finite grid of inputs.
//
// Choose the inputs with Grid.of, evaluate the formula with Table.of, and check it with Report.of.

pub module

must only panic explicitly

import ./src/axis
import ./src/changes
import ./src/correction
import ./src/grid
import ./src/options
import ./src/promise
import ./src/refusals
import ./src/regions
import ./src/report
import ./src/tables
import ./src/violation

// The inputs, and the formula's results for them.
pub type Axis = axis.Axis
pub type Grid = grid.Grid
pub type GridError = axis.GridError
pub type Table = tables.Table
pub type Sample = tables.Sample

// What to check.
pub type Promise = promise.Promise
pub type Rule = promise.Rule
pub type Rate = promise.Rate
pub type Options = options.Options
pub type Correction = correction.Correction
pub type CheckError = refusals.CheckError

// What was found.
pub type Report = report.Report
pub type Region = regions.Region
pub type Span = regions.Span
pub type Violation = violation.Violation
pub type Evidence = violation.Evidence
pub type Part = violation.Part
pub type Change = changes.Change

// The ranges of numbers that the types above take.
pub type Positive = axis.Positive
pub type NonNegative = axis.NonNegative
pub type TotalsLimit = options.TotalsLimit
