// Laws about several calls. This file is only here for its proofs, and users can't import it.

import ./src/grid { Grid }
import ./src/tables { Table }

// A table holds its formula's exact results. A claim about a closure is proved for the closures
// that the package passes, so this one looks its results up in a Map, which can be any formula on a
// grid.
pub fn tabulated(grid: Grid, formula: Map<List<Int>, Int>, inputs: [Int]) -> Int? {
  claim if grid.contains(inputs) { result == (formula.get(inputs) else 0) } else { result is none }

  Table.of(grid, each => formula.get(each) else 0).get(inputs)
}
