// Why it's enough to compare neighbors: if any points break a rule, then some neighbors do.

part of violation

pub proof fn neighbors_are_enough(values: Table, axis: Size, promise: Promise, evidence: Evidence) {
  require axis < values.grid.axes.size
  require every point in 0..values.grid.size() { not is_broken_at(values, axis, promise, point) }
  claim not shows_broken(values, axis, promise, evidence)

  if not shows_broken(values, axis, promise, evidence) { return }
  grid = values.grid
  match evidence {
    :step(a, b) => {
      line = Line { values, axis, from: grid.point_of(a.inputs) else 0 }
      steps_add_up(line, promise, line.position_of(a), line.position_of(b))
    }
    :bend(a, b, c) => {
      line = Line { values, axis, from: grid.point_of(a.inputs) else 0 }
      is_on_line(line, a)
      is_on_line(line, b)
      is_on_line(line, c)
      prove line.is_concave() by { neighbors_make_concave(line, promise) }
      slopes_fall(line, line.position_of(a), line.position_of(b), line.position_of(c))
    }
    :split(whole, parts) => {
      point = grid.point_of(whole.inputs) else 0
      prove grid.position(grid.point_of(parts[0].sample.inputs) else 0, axis)
        < grid.position(point, axis)
    }
  }
}

// The points that differ from one point only in one axis.
spec data Line { values: Table, axis: Size, from: Size }

spec fn Line.is_valid(self) -> Bool {
  @axis < @values.grid.axes.size and @from < @values.grid.size()
}

spec fn Line.size(self) -> Int {
  require @is_valid()

  @values.grid.axes[@axis].values.size
}

spec fn Line.input(self, position: Int) -> Int {
  require @is_valid(), 0 <= position < @size()

  @values.grid.axes[@axis].values[position]
}

spec fn Line.point(self, position: Int) -> Size {
  require @is_valid(), 0 <= position < @size()

  @values.grid.moved(@from, @axis, position)
}

spec fn Line.result(self, position: Int) -> Int {
  require @is_valid(), 0 <= position < @size()

  @values.results[@point(position)]
}

spec fn Line.position_of(self, sample: Sample) -> Size {
  require @is_valid()

  @values.grid.position(@values.grid.point_of(sample.inputs) else 0, @axis)
}

spec fn Line.is_unbroken(self, promise: Promise) -> Bool {
  @is_valid()
    and every point in 0..@values.grid.size() { not is_broken_at(@values, @axis, promise, point) }
}

proof fn is_on_line(line: Line, sample: Sample) {
  require line.is_valid(), line.values.has(sample)
  require sample.inputs == line.values.grid.inputs_at(line.from)
    or precedes(line.values.sample(line.from), sample, line.axis)

  spec position = line.position_of(sample)
  claim line.input(position) == sample.inputs[line.axis] and line.result(position) == sample.result

  grid = line.values.grid
  prove grid.inputs_at(line.point(position)) == sample.inputs
  inputs_are_distinct(grid, line.point(position), grid.point_of(sample.inputs) else 0)
}

// Whether the results at two positions keep a rule that's about steps.
spec fn Line.keeps(self, promise: Promise, i: Int, j: Int) -> Bool {
  require @is_valid(), 0 <= i <= j < @size()

  rise = @result(j) - @result(i)
  match promise.rule {
    :never_decreases => rise >= 0
    :never_increases => rise <= 0
    :no_cliffs(rate) => max(rise, -rise) * rate.per <= rate.change * (@input(j) - @input(i))
    else => true
  }
}

proof fn steps_add_up(line: Line, promise: Promise, i: Int, j: Int) {
  require line.is_unbroken(promise), 0 <= i <= j < line.size()
  claim line.keeps(promise, i, j)
  decreases j

  if i == j { return }
  steps_add_up(line, promise, i, j - 1)
  prove line.values.grid.moved(line.point(j), line.axis, j - 1) == line.point(j - 1)
  prove precedes(
    line.values.sample(line.point(j - 1)),
    line.values.sample(line.point(j)),
    line.axis,
  )
  prove line.keeps(promise, j - 1, j)
}

// Whether the line is no steeper from j to k than from i to j.
spec fn Line.flattens(self, i: Int, j: Int, k: Int) -> Bool {
  require @is_valid(), 0 <= i < j < k < @size()

  (@result(k) - @result(j)) * (@input(j) - @input(i))
    <= (@result(j) - @result(i)) * (@input(k) - @input(j))
}

spec fn Line.is_concave(self) -> Bool {
  @is_valid() and every j in 1..@size() - 1 { @flattens(j - 1, j, j + 1) }
}

proof fn neighbors_make_concave(line: Line, promise: Promise) {
  require line.is_unbroken(promise), promise.rule is :diminishing_increments
  claim line.is_concave()

  prove every j in 1..line.size() - 1 { line.flattens(j - 1, j, j + 1) } by {
    prove line.values.grid.moved(line.point(j), line.axis, j - 1) == line.point(j - 1)
    prove line.values.grid.moved(line.point(j), line.axis, j + 1) == line.point(j + 1)
    prove not is_broken_at(line.values, line.axis, promise, line.point(j))
    prove precedes(
      line.values.sample(line.point(j - 1)),
      line.values.sample(line.point(j)),
      line.axis,
    )
    prove precedes(
      line.values.sample(line.point(j)),
      line.values.sample(line.point(j + 1)),
      line.axis,
    )
  }
}

proof fn slopes_fall(line: Line, i: Int, j: Int, k: Int) {
  require line.is_concave(), 0 <= i < j < k < line.size()
  claim line.flattens(i, j, k)
  decreases k - i

  if k > j + 1 {
    slopes_fall(line, i, j, k - 1)
    slopes_fall(line, j, k - 1, k)
  } else if i < j - 1 {
    slopes_fall(line, i, j - 1, j)
  }
}
