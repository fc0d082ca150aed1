// Groups a promise's violations into connected regions.

part proofs/regions

import ./grid { Grid, inputs_are_distinct }
import ./promise { Promise }
import ./violation { Violation }

const both_ways: [i32; 2] = [-1, 1]

// The least and the greatest value of one input.
pub data Span { axis: Text, low: Int, high: Int }

pub Span is Shown {
  fn text(self) -> Text {
    if @low == @high { "{@axis} {@low}" } else { "{@axis} {@low} to {@high}" }
  }
}

// The violations are in the grid's order, and the worst is the first with the greatest excess. The
// bounds have a span for each axis, and are the smallest box around the points where they were
// found.
pub data Region {
  promise: Promise,
  bounds: List<Span>,
  worst: Violation,
  violations: List<Violation>,
}

pub Region is Shown {
  fn text(self) -> Text {
    count = @violations.size.with_noun("violation", "violations")
    place = @bounds.map(span => "{span}").join(", ")
    "Broken: {@promise}\n  {count} at {place}\n  worst is off by {@worst.excess}: {@worst}"
  }
}

// Takes violations by the point that each was found at, and returns regions in the order of their
// first points.
pub fn regions(grid: Grid, promise: Promise, take found: Map<Size, Violation>) -> List<Region> {
  proved require every point, violation in found { violation.is_at(grid, point) }
  claim every region in result {
    region.is_drawn_from(old found)
      and region.promise == promise
      and region.is_whole(grid)
      and region.has_bounds(grid)
  }

  claim every j in 0..result.size {
    every i in 0..j {
      result[i].is_apart_from(grid, result[j]) and result[i].starts_before(grid, result[j])
    }
  }

  claim every _, violation in old found {
    any region in result { region.violations.has(violation) }
  }

  var grouped = List<Region>()
  starts = found.keys().sorted()
  for at, start in starts {
    invariant is_within(found, old found) and every i in 0..at { not found.has(starts[i]) }
    invariant every region in grouped {
      region.is_drawn_from(old found)
        and region.promise == promise
        and region.is_whole(grid)
        and region.has_bounds(grid)
    }

    // The regions so far are apart, and in order.
    invariant every j in 0..grouped.size {
      every i in 0..j {
        grouped[i].is_apart_from(grid, grouped[j]) and grouped[i].starts_before(grid, grouped[j])
      }
    }

    invariant every region in grouped { region.is_clear_of(grid, found) }
    invariant every region in grouped {
      region.violations.first() is some(first)
        and every point, _ in found { first.point_in(grid) < point }
    }

    invariant every point, violation in old found {
      found.has(point) or any region in grouped { region.violations.has(violation) }
    }

    if not found.has(start) { continue }
    spec before = found
    prove every point, _ in found { start <= point }
    members = take_connected(grid, edit found, start)
    spec seed = members[0].violation
    region = Region.of(grid, promise, members)
    prove every violation in region.violations { before.has(violation.point_in(grid)) }

    // The earlier regions touch nothing that was left, so they don't touch this one.
    prove every earlier in grouped { earlier.is_apart_from(grid, region) }
    prove region.is_clear_of(grid, found)
    prove region.violations.has(seed) and seed.point_in(grid) == start

    // So the region starts before any that's still to come.
    prove region.violations[0].point_in(grid) <= start

    // Without this step, a user's `stet add` can fail to prove that no violation is lost.
    prove every point, violation in before { found.has(point) or region.violations.has(violation) }
    grouped.push(region)
  }

  grouped
}

pub spec fn Region.is_drawn_from(self, found: Map<Size, Violation>) -> Bool {
  @has_worst() and every violation in @violations {
    any _, each in found { each == violation }
  }
}

// Whether the worst is the first violation with the greatest excess.
pub spec fn Region.has_worst(self) -> Bool {
  @violations.has(@worst)
    and (every violation in @violations { violation.excess <= @worst.excess })
    and any at in 0..@violations.size {
      @violations[at] == @worst and every i in 0..at { @violations[i].excess < @worst.excess }
    }
}

// Whether the bounds are the smallest box around the points where the violations were found.
pub spec fn Region.has_bounds(self, grid: Grid) -> Bool {
  opaque

  @bounds.size == grid.axes.size and every axis, span in @bounds {
    span.axis == grid.axes[axis].name
      and (every violation in @violations { span.low <= violation.input(axis) <= span.high })
      and (any violation in @violations { violation.input(axis) == span.low })
      and any violation in @violations { violation.input(axis) == span.high }
  }
}

// Whether a region starts before another, in the grid's order.
pub spec fn Region.starts_before(self, grid: Grid, other: Region) -> Bool {
  @violations.first() is some(first)
    and every violation in other.violations { first.point_in(grid) < violation.point_in(grid) }
}

// Whether a region is in one piece, and lists each of its points once, in the grid's order.
pub spec fn Region.is_whole(self, grid: Grid) -> Bool {
  opaque

  is_connected(grid, @violations) and every j in 0..@violations.size {
    every i in 0..j {
      @violations[i].point_in(grid) < @violations[j].point_in(grid)
    }
  }
}

// Whether the violations' points can be listed so that each touches one that's listed before it.
pub spec fn is_connected(grid: Grid, violations: [Violation]) -> Bool {
  any order: List<Size> {
    is_linked(grid, order)
      and (every violation in violations { order.has(violation.point_in(grid)) })
      and every point in order {
        any violation in violations { violation.point_in(grid) == point }
      }
  }
}

pub spec fn is_linked(grid: Grid, points: [Size]) -> Bool {
  every j in 1..points.size {
    any i in 0..j { touches(grid, points[i], points[j]) }
  }
}

// Whether two regions share no point, and don't touch.
pub spec fn Region.is_apart_from(self, grid: Grid, other: Region) -> Bool {
  every a in @violations {
    every b in other.violations { not touches(grid, a.point_in(grid), b.point_in(grid)) }
  }
}

spec fn is_within(part: Map<Size, Violation>, whole: Map<Size, Violation>) -> Bool {
  every point, violation in part { whole.get(point) == violation }
}

data Member { point: Size, violation: Violation }

// Removes and returns the violations that are connected to one point.
fn take_connected(grid: Grid, edit found: Map<Size, Violation>, start: Size) -> List<Member> {
  proved require found.has(start) and every point, _ in found { point < grid.size() }
  claim result.size > 0 and not found.has(start) and is_shared_out(old found, found, result)
  claim result[0].point == start and are_linked(grid, result) and are_distinct(result)
  claim every member in result { is_clear(grid, member.point, found) }

  first = found.swap_remove(start) else panic("a region starts at a violation")
  var members: List<Member> = [Member { point: start, violation: first }], visited: Size = 0
  while visited < members.size {
    invariant not found.has(start) and is_shared_out(old found, found, members)
    invariant are_linked(grid, members) and are_distinct(members)
    invariant visited <= members.size
      and every i in 0..visited { is_clear(grid, members[i].point, found) }
    decreases found.size + members.size - visited

    spec from = members[visited].point
    around = touching(grid, members[visited].point)
    for at, point in around {
      invariant not found.has(start) and is_shared_out(old found, found, members)
      invariant visited < members.size and members[visited].point == from
      invariant are_linked(grid, members) and are_distinct(members)
      invariant every i in 0..visited { is_clear(grid, members[i].point, found) }
      invariant every i in 0..at { not found.has(around[i]) }

      if found.swap_remove(point) is some(violation) { members.push(Member { point, violation }) }
    }

    visited += 1
  }

  members
}

// Whether the violations that are left and those that were taken are together all that there were.
spec fn is_shared_out(
  all: Map<Size, Violation>,
  left: Map<Size, Violation>,
  taken: [Member],
) -> Bool {
  is_within(left, all)
    and (every member in taken {
      all.get(member.point) == member.violation and not left.has(member.point)
    })
    and every point, _ in all {
      left.has(point) or any member in taken { member.point == point }
    }
}

fn Region.of(grid: Grid, promise: Promise, take members: List<Member>) -> Region {
  proved require members.size > 0 and are_linked(grid, members) and are_distinct(members)
  proved require every member in members { member.violation.is_at(grid, member.point) }
  claim result.promise == promise
    and result.has_worst()
    and result.is_whole(grid)
    and result.has_bounds(grid)
  claim every violation in result.violations {
    any member in old members { member.violation == violation }
  }

  claim every member in old members { result.violations.has(member.violation) }

  spec order = members.map(member => member.point)
  prove is_linked(grid, order)
  members.sort_by_int(member => member.point)
  bounds = bounds_of(grid, members.map(member => member.point))
  spec sorted = members
  var violations = List<Violation>()
  for at, member in take members {
    invariant violations.size == at and every i in 0..at { violations[i] == sorted[i].violation }

    violations.push(member.violation)
  }

  prove are_distinct(sorted)
  prove every point in order {
    any violation in violations { violation.point_in(grid) == point }
  }

  prove is_connected(grid, violations)
  prove every axis in 0..grid.axes.size {
    every i in 0..violations.size {
      violations[i].input(axis) == grid.input(sorted[i].point, axis)
    }
  }

  worst = violations.max_by(violation => violation.excess) else panic("a region isn't empty")
  Region { promise, bounds, worst, violations }
}

// Whether two points are the same, or are a step apart on one axis or on each of two. The diagonals
// keep the cliff at a threshold such as x + y >= 50 in one region.
pub spec fn touches(grid: Grid, a: Size, b: Size) -> Bool {
  opaque

  a == b or any first in 0..grid.axes.size {
    any second in 0..first + 1 { is_step_on(grid, a, b, first, second) }
  }
}

// Whether two points are a step apart on both of the given axes, and agree on the rest.
pub spec fn is_step_on(grid: Grid, a: Size, b: Size, first: Int, second: Int) -> Bool {
  every axis in 0..grid.axes.size {
    gap = grid.position(b, axis) - grid.position(a, axis)
    if axis == first or axis == second { gap == 1 or gap == -1 } else { gap == 0 }
  }
}

// Returns the other points that touch a point.
fn touching(grid: Grid, point: Size) -> List<Size> {
  proved require point < grid.size()
  claim every each in result { each < grid.size() and touches(grid, point, each) }
  claim every each in 0..grid.size() {
    if each != point and touches(grid, point, each) { result.has(each) }
  }

  var points = List<Size>()
  for axis in 0..grid.axes.size {
    for way, step in both_ways {
      invariant all_touch(grid, point, points) and has_axes(grid, point, points, axis)
      invariant way == 0 or has_steps(grid, point, points, axis, -1, axis)
      invariant way < 2 or has_steps(grid, point, points, axis, 1, axis)

      next = grid.stepped(point, axis, step) else continue
      proof step_touches(grid, point, axis, step)
      spec earlier = points
      points.push(next)
      for other in 0..axis {
        invariant all_touch(grid, point, points) and every each in earlier { points.has(each) }
        invariant has_steps(grid, point, points, axis, step, other)

        proof diagonals_touch(grid, point, axis, step, other)
        for other_way, other_step in both_ways {
          invariant other_way == 0 or has_step(grid, next, points, other, -1)
          invariant other_way < 2 or has_step(grid, next, points, other, 1)

          if grid.stepped(next, other, other_step) is some(diagonal) { points.push(diagonal) }
        }
      }
    }
  }

  prove every each in 0..grid.size() {
    if each != point and touches(grid, point, each) { points.has(each) }
  } by {
    steps_reach(grid, point, points, each)
  }

  points
}

fn bounds_of(grid: Grid, points: [Size]) -> List<Span> {
  proved require points.size > 0
  claim result.size == grid.axes.size and every axis, span in result {
    span.axis == grid.axes[axis].name
      and (every point in points { span.low <= grid.input(point, axis) <= span.high })
      and (any point in points { grid.input(point, axis) == span.low })
      and any point in points { grid.input(point, axis) == span.high }
  }

  List.filled_by(grid.axes.size, axis => {
    inputs = points.map(point => grid.input(point, axis))
    Span {
      axis: grid.axes[axis].name,
      low: inputs.min() else panic("a region isn't empty"),
      high: inputs.max() else panic("a region isn't empty"),
    }
  })
}
