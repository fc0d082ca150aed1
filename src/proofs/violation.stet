// Why any evidence against a promise means that there's a violation at some point. With no
// tolerance, if any points break a rule about steps or bends, then some neighbors do. With one, the
// violation is at the evidence's own point.

part of violation

pub proof fn no_evidence_is_missed(
  values: Table,
  axis: Size,
  promise: Promise,
  evidence: Evidence,
) {
  require axis < values.grid.axes.size
  require every point in 0..values.grid.size() { not is_broken_at(values, axis, promise, point) }
  claim not shows_broken(values, axis, promise, evidence)

  if not shows_broken(values, axis, promise, evidence) { return }
  grid = values.grid
  if promise.tolerance is not none {
    evidence_is_a_violation(values, axis, promise, evidence)
    return
  }

  match evidence {
    :step(a, b) => {
      line = Line { values, axis, from: grid.point_of(a.inputs) else 0 }
      sample_is_on_line(line, a)
      sample_is_on_line(line, b)
      steps_add_up(line, promise, line.position_of(a), line.position_of(b))
    }
    :bend(a, b, c) => {
      line = Line { values, axis, from: grid.point_of(a.inputs) else 0 }
      sample_is_on_line(line, a)
      sample_is_on_line(line, b)
      sample_is_on_line(line, c)
      prove is_concave(line) by { neighbors_make_concave(line, promise) }
      slopes_fall(line, line.position_of(a), line.position_of(b), line.position_of(c))
    }
    :split(whole, parts) => {
      point = grid.point_of(whole.inputs) else 0

      // A part is smaller than the whole, so the whole isn't its line's first point.
      prove grid.position(grid.point_of(parts[0].sample.inputs) else 0, axis)
        < grid.position(point, axis)
    }
  }
}

// With a tolerance, any evidence at all means that there's a violation at its own point.
pub proof fn evidence_is_a_violation(
  values: Table,
  axis: Size,
  promise: Promise,
  evidence: Evidence,
) {
  require axis < values.grid.axes.size, promise.tolerance is not none
  require shows_broken(values, axis, promise, evidence)
  claim values.grid.point_of(evidence.subject().inputs) is some(point)
    and values.sample(point) == evidence.subject()
    and is_broken_at(values, axis, promise, point)

  grid = values.grid
  here = evidence.subject()
  point = grid.point_of(here.inputs) else 0
  prove values.sample(point) == here
  if evidence is :step(a, _) and promise.rule is :no_cliffs(_) {
    prove values.sample(grid.moved(point, axis, grid.position(point, axis) - 1)) == a
  } else if evidence is :split(_, parts) {
    prove grid.position(grid.point_of(parts[0].sample.inputs) else 0, axis)
      < grid.position(point, axis)
  }
}

spec fn is_unbroken(line: Line, promise: Promise) -> Bool {
  line.is_valid() and promise.tolerance is none and every point in 0..line.values.grid.size() {
    not is_broken_at(line.values, line.axis, promise, point)
  }
}

// Whether the results at two positions keep a rule that's about steps.
spec fn keeps(line: Line, promise: Promise, i: Int, j: Int) -> Bool {
  require line.is_valid(), 0 <= i <= j < line.size()

  rise = line.result(j) - line.result(i)
  match promise.rule {
    :never_decreases => rise >= 0
    :never_increases => rise <= 0
    :no_cliffs(rate) => max(rise, -rise) * rate.per <= rate.change * (line.input(j) - line.input(i))
    else => true
  }
}

proof fn steps_add_up(line: Line, promise: Promise, i: Int, j: Int) {
  require is_unbroken(line, promise), 0 <= i <= j < line.size()
  claim keeps(line, promise, i, j)
  decreases j

  if i == j { return }
  steps_add_up(line, promise, i, j - 1)
  prove line.values.grid.moved(line.point(j), line.axis, j - 1) == line.point(j - 1)
  prove precedes(
    line.values.sample(line.point(j - 1)),
    line.values.sample(line.point(j)),
    line.axis,
  )
  prove keeps(line, promise, j - 1, j)
}

// Whether the line is no steeper from j to k than from i to j.
spec fn flattens(line: Line, i: Int, j: Int, k: Int) -> Bool {
  require line.is_valid(), 0 <= i < j < k < line.size()

  (line.result(k) - line.result(j)) * (line.input(j) - line.input(i))
    <= (line.result(j) - line.result(i)) * (line.input(k) - line.input(j))
}

spec fn is_concave(line: Line) -> Bool {
  line.is_valid() and every j in 1..line.size() - 1 { flattens(line, j - 1, j, j + 1) }
}

proof fn neighbors_make_concave(line: Line, promise: Promise) {
  require is_unbroken(line, promise), promise.rule is :diminishing_increments
  claim is_concave(line)

  prove every j in 1..line.size() - 1 { flattens(line, j - 1, j, j + 1) } by {
    prove line.values.grid.moved(line.point(j), line.axis, j - 1) == line.point(j - 1)
    prove line.values.grid.moved(line.point(j), line.axis, j + 1) == line.point(j + 1)

    // The samples around j are then the ones that `is_broken_at` compares.
    prove not is_broken_at(line.values, line.axis, promise, line.point(j))
    prove precedes(
      line.values.sample(line.point(j - 1)),
      line.values.sample(line.point(j)),
      line.axis,
    )
    prove precedes(
      line.values.sample(line.point(j)),
      line.values.sample(line.point(j + 1)),
      line.axis,
    )
  }
}

proof fn slopes_fall(line: Line, i: Int, j: Int, k: Int) {
  require is_concave(line), 0 <= i < j < k < line.size()
  claim flattens(line, i, j, k)
  decreases k - i

  if k > j + 1 {
    slopes_fall(line, i, j, k - 1)
    slopes_fall(line, j, k - 1, k)
  } else if i < j - 1 {
    slopes_fall(line, i, j - 1, j)
  }
}
