// Checks that a scoring or pricing formula keeps its promised shape on a finite grid of inputs.

pub module

must only panic explicitly

import ./src/axis
import ./src/grid
import ./src/tables

pub type Positive = axis.Positive

pub type Axis = axis.Axis
pub type Grid = grid.Grid
pub type GridError = axis.GridError
pub type Table = tables.Table
pub type Sample = tables.Sample
