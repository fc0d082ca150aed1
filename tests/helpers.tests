// What the tests share, both here and in src/. A table with one axis calls it n.

import shapecheck { Axis, Grid, NonNegative, Promise, Sample, Table }

pub const least = Int.min_value()
pub const most = Int.max_value()

pub const rises: Promise = Promise("n", :never_decreases)
pub const falls: Promise = Promise("n", :never_increases)
pub const splitting: Promise = Promise("n", :no_gain_from_splitting)

pub fn tolerating(promise: Promise, tolerance: NonNegative?) -> Promise {
  Promise { ..promise, tolerance }
}

pub fn tabulate(axis: Axis, formula: fn(Int) -> Int) -> Table {
  Table.of(Grid.of([axis]), inputs => formula(inputs[0]))
}

pub fn squares(axis: Axis) -> Table { tabulate(axis, n => n * n) }

// Each pair is an input and its result.
pub fn from_pairs(pairs: [(Int, Int)]) -> Table {
  results = Map.of_pairs(copy pairs)
  tabulate(Axis.of("n", results.keys()), n => results.get(n) else panic("every input has a result"))
}

// The inputs count from 1.
pub fn from_results(results: [Int]) -> Table {
  tabulate(Axis.range("n", 1, results.size), n => results[n - 1])
}

pub fn small_grid() -> Grid { Grid.of([Axis.of("a", [1, 2]), Axis.of("b", [10, 20, 50])]) }

pub fn at(input: Int, result: Int) -> Sample { Sample { inputs: [input], result } }
