// Short ways for tests to make tables.

import ./axis { Axis }
import ./grid { Grid }
import ./tables { Sample, Table }

// A table with one axis, x, from pairs of an input and its result.
pub fn line(pairs: [(Int, Int)]) -> Table {
  results = Map.of_pairs(copy pairs)
  grid = Grid.of([Axis.of("x", results.keys())])
  Table.of(grid, inputs => results.get(inputs[0]) else panic("every input has a result"))
}

pub fn at(input: Int, result: Int) -> Sample { Sample { inputs: [input], result } }
