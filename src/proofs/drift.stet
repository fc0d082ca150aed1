// Why a line's peak, or its hull, decides whether any points at all show a violation.

part of drift

// Whether nothing has been lost, and a line's violations before the position `end` are all there.
spec fn has_added(
  before: Map<Size, Violation>,
  found: Map<Size, Violation>,
  line: Line,
  promise: Promise,
  end: Int,
) -> Bool {
  line.is_valid()
    and end <= line.size()
    and are_true(found, line.values, promise, line.axis)
    and (every point, _ in before { found.has(point) })
    and every at in 0..end {
      if is_broken_at(line.values, line.axis, promise, line.point(at)) { found.has(line.point(at)) }
    }
}

proof fn samples_ascend(line: Line, i: Size, j: Size) {
  require line.is_valid(), i < j < line.size()
  claim precedes(line.sample(i), line.sample(j), line.axis)
  claim line.sample(i).inputs[line.axis] == line.input(i)
    and line.sample(j).inputs[line.axis] == line.input(j)
}

proof fn first_is_unbroken(line: Line, promise: Promise) {
  require line.is_valid(), promise.is_about_whole_lines()
  claim not is_broken_at(line.values, line.axis, promise, line.point(0))

  prove every other: Sample {
    if line.values.has(other) { not precedes(other, line.sample(0), line.axis) }
  }
}

// How far the result at one position has gone back from that at another.
spec fn setback_at(line: Line, rule: Rule, at: Size, from: Size) -> Int {
  require line.is_valid(), at < line.size(), from < line.size()

  if rule is :never_decreases {
    line.result(from) - line.result(at)
  } else {
    line.result(at) - line.result(from)
  }
}

// Whether a position is the last of those before `end` that have gone furthest.
spec fn is_peak(line: Line, rule: Rule, peak: Size, end: Int) -> Bool {
  line.is_valid() and peak < end <= line.size() and every i in 0..end {
    setback_at(line, rule, i, peak) >= if i > peak { 1 } else { 0 }
  }
}

proof fn peak_decides(line: Line, promise: Promise, peak: Size, at: Size) {
  require is_peak(line, promise.rule, peak, at), at < line.size()
  require promise.tolerance is not none, promise.rule is :never_decreases | :never_increases

  spec evidence = Evidence.step(line.sample(peak), line.sample(at))
  claim is_strongest(line.values, line.axis, promise.rule, evidence)
  claim is_broken_at(line.values, line.axis, promise, line.point(at))
    == (setback_at(line, promise.rule, at, peak) > promise.tolerance_or_zero())

  samples_ascend(line, peak, at)
  prove every other: Sample {
    if line.values.has(other) and precedes(other, line.sample(at), line.axis) {
      lead = if promise.rule is :never_decreases {
        line.result(peak) - other.result
      } else {
        other.result - line.result(peak)
      }

      lead > 0 or (lead == 0 and other.inputs[line.axis] <= line.input(peak))
    }
  } by {
    sample_is_on_line(line, other)
  }
}

spec fn are_points_of(points: [(Int, Int)], line: Line) -> Bool {
  line.is_valid()
    and points.size == line.size()
    and ascend(points)
    and every at in 0..points.size { points[at] == (line.input(at), line.result(at)) }
}

// If d and e are under the straight line through a and c, then so is all that's between them.
proof fn chord_is_under(a: (Int, Int), c: (Int, Int), d: (Int, Int), e: (Int, Int), b: (Int, Int)) {
  require a.0 < c.0, d.0 < b.0 < e.0, depth(a, d, c) >= 0, depth(a, e, c) >= 0
  claim if depth(d, b, e) > 0 { depth(a, b, c) > 0 }
  claim if (d.0 <= a.0 or depth(a, d, c) > 0) and (c.0 <= e.0 or depth(a, e, c) > 0) {
    outranks(a, c, d, e, b.0)
  }

  lead = depth(a, d, c) * (e.0 - b.0) + depth(a, e, c) * (b.0 - d.0)

  // That's how much higher the first line is at b, as `outranks` counts it.
  prove lead
    == (a.1 * (c.0 - b.0) + c.1 * (b.0 - a.0)) * (e.0 - d.0)
      - (d.1 * (e.0 - b.0) + e.1 * (b.0 - d.0)) * (c.0 - a.0)
  prove depth(a, b, c) * (e.0 - d.0) == lead + depth(d, b, e) * (c.0 - a.0)
}

proof fn edge_decides(
  line: Line,
  promise: Promise,
  points: [(Int, Int)],
  before: Size,
  at: Size,
  after: Size,
) {
  require are_points_of(points, line),
    is_edge(points, before, after, points.size),
    before < at <= after
  require promise.tolerance is not none, promise.rule is :diminishing_increments

  spec raised = (points[at].0, points[at].1 + promise.tolerance_or_zero())
  claim is_broken_at(line.values, line.axis, promise, line.point(at))
    == (at < after and depth(points[before], raised, points[after]) > 0)

  here = line.sample(at)
  samples_ascend(line, before, at)
  if at < after and depth(points[before], raised, points[after]) > 0 {
    samples_ascend(line, at, after)

    // The edge's own ends are the evidence.
    prove shows_broken(
      line.values,
      line.axis,
      promise,
      :bend(line.sample(before), here, line.sample(after)),
    )
    return
  }

  prove depth(points[before], raised, points[after]) <= 0
  prove every d: Sample {
    every e: Sample {
      not shows_broken(line.values, line.axis, promise, :bend(d, here, e))
    }
  } by {
    if shows_broken(line.values, line.axis, promise, :bend(d, here, e)) {
      sample_is_on_line(line, d)
      sample_is_on_line(line, e)
      chord_is_under(
        points[before],
        points[after],
        points[line.position_of(d)],
        points[line.position_of(e)],
        raised,
      )
    }
  }
}

proof fn edge_is_strongest(line: Line, points: [(Int, Int)], before: Size, at: Size, after: Size) {
  require are_points_of(points, line),
    is_edge(points, before, after, points.size),
    before < at < after
  claim is_strongest(
    line.values,
    line.axis,
    :diminishing_increments,
    :bend(line.sample(before), line.sample(at), line.sample(after)),
  )

  samples_ascend(line, before, at)
  samples_ascend(line, at, after)
  here = line.sample(at)
  prove every d: Sample {
    every e: Sample {
      if line.values.has(d)
          and line.values.has(e)
          and precedes(d, here, line.axis)
          and precedes(here, e, line.axis) {
        outranks(points[before], points[after], d.on(line.axis), e.on(line.axis), points[at].0)
      }
    }
  } by {
    sample_is_on_line(line, d)
    sample_is_on_line(line, e)
    chord_is_under(
      points[before],
      points[after],
      points[line.position_of(d)],
      points[line.position_of(e)],
      points[at],
    )
  }
}
