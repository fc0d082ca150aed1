// A formula's result at every point of a grid.

import ./grid { Grid, inputs_are_distinct }

// A point's inputs, in the order of the grid's axes, and the result there.
pub data Sample { inputs: List<Int>, result: Int }

// One of the inputs, and the result.
pub spec fn Sample.on(self, axis: Size) -> (Int, Int) { (@inputs.get(axis) else 0, @result) }

pub Sample is Shown {
  fn text(self) -> Text { "f({inputs_text(@inputs)}) = {@result}" }
}

// A sample and a report's "Corrected" line each put their own "f(…)" around this. Sharing that too
// would cost every sample another string, which is 5% more instructions for a report of many
// regions.
pub fn inputs_text(inputs: [Int]) -> Text { inputs.map(input => "{input}").join(", ") }

// The results are in the order of nested loops over the axes, with the last axis innermost.
pub type Table { pub readonly grid: Grid, pub readonly results: List<Int> }
  claim @results.size == @grid.size()

// Calls the formula once for each point of the grid. If it fails, this stops and fails with it.
pub fn Table.of<E>(take grid: Grid, formula: fn([Int]) -> Int fails E) -> Table fails E {
  claim if succeeds { identical(result.grid, old grid) }

  results = List.filled_by(grid.size(), point => formula(grid.inputs_at(point)))
  Table { grid, results }
}

internal fn Table.with_results(self, take results: List<Int>) -> Table {
  require results.size == @grid.size()

  Table { grid: @grid, results }
}

// Returns the result for some inputs, or none if they aren't a point of the grid.
pub fn Table.get(self, inputs: [Int]) -> Int? {
  claim (result is not none) == @grid.contains(inputs)

  @results[try @grid.point_of(inputs)]
}

// Whether a sample is a point of the grid, with the table's exact result there.
pub spec fn Table.has(self, sample: Sample) -> Bool { @get(sample.inputs) == sample.result }

pub fn Table.sample(self, point: Size) -> Sample {
  require point < @grid.size()
  claim @has(result) and @grid.point_of(result.inputs) == point
  claim result.inputs == @grid.inputs_at(point) and result.result == @results[point]

  inputs = @grid.inputs_at(point)
  proof inputs_are_distinct(@grid, point, @grid.point_of(inputs) else 0)
  Sample { inputs, result: @results[point] }
}
