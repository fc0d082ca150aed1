// Lists where a corrected table differs from the original.

import ./grid { inputs_lead_back }
import ./tables { Table }

pub data Change { inputs: List<Int>, original: Int, corrected: Int }

// How far the result moves, which may not fit in an Int.
internal fn Change.distance(self) -> i128 { (i128(@corrected) - @original).abs() }

// Whether a list has just the points at which two tables differ, once each and in the grid's order.
pub spec fn are_differences(changes: [Change], original: Table, mended: Table) -> Bool {
  (every change in changes { change.is_between(original, mended) })
    and (every inputs: List<Int> {
      original.get(inputs) == mended.get(inputs)
        or any change in changes { change.inputs == inputs }
    })
    and every j in 0..changes.size {
      every i in 0..j {
        original.grid.is_earlier(changes[i].inputs, changes[j].inputs)
      }
    }
}

pub spec fn Change.is_between(self, original: Table, mended: Table) -> Bool {
  original.get(@inputs) == @original
    and mended.get(@inputs) == @corrected
    and @original != @corrected
}

pub fn changes(original: Table, mended: Table) -> List<Change> {
  proved require identical(mended.grid, original.grid)
  claim are_differences(result, original, mended)

  var found = List<Change>()
  for point, before in original.results {
    invariant every change in found {
      change.is_between(original, mended)
        and original.grid.point_of(change.inputs) is some(at)
        and at < point
    }

    invariant every at in 0..point {
      original.results[at] == mended.results[at]
        or any change in found { change.inputs == original.grid.inputs_at(at) }
    }

    proof inputs_lead_back(original.grid, point)
    after = mended.results[point]
    if after != before {
      found.push(Change {
        inputs: original.grid.inputs_at(point),
        original: before,
        corrected: after,
      })
    }
  }

  found
}
