// What's true of a report's regions. Only claims use these.

import ./grid { Grid }
import ./promise { Promise }
import ./regions { Region }
import ./tables { Table }
import ./violation { is_broken_at }

// Whether a region is one connected piece of real violations, with the right worst and bounds.
pub spec fn is_true_of(values: Table, region: Region) -> Bool {
  region.has_worst()
    and region.is_whole(values.grid)
    and region.has_bounds(values.grid)
    and values.grid.axis_named(region.promise.axis) is some(axis)
    and every violation in region.violations { violation.is_true_of(values, region.promise, axis) }
}

// Whether each promise's regions are in the grid's order, and no two of them share a point or
// touch.
pub spec fn are_apart(grid: Grid, found: [Region]) -> Bool {
  every j in 0..found.size {
    every i in 0..j {
      if found[i].promise == found[j].promise {
        found[i].is_apart_from(grid, found[j]) and found[i].starts_before(grid, found[j])
      }
    }
  }
}

// Whether the regions are in the order in which their promises were first given.
pub spec fn are_in_order(promises: [Promise], found: [Region]) -> Bool {
  every j in 0..found.size {
    every i in 0..j {
      promises.find(found[i].promise) is some(a)
        and promises.find(found[j].promise) is some(b)
        and a <= b
    }
  }
}

// Whether some region has a violation for each point at which a promise is broken.
pub spec fn is_covered(values: Table, promise: Promise, found: [Region]) -> Bool {
  values.grid.axis_named(promise.axis) is some(axis) and every point in 0..values.grid.size() {
    if is_broken_at(values, axis, promise, point) {
      any region in found {
        any violation in region.violations {
          violation.promise == promise and violation.found_at() == values.sample(point)
        }
      }
    }
  }
}
