// The points of a table that differ from one point only in one axis. They're named by their
// positions on that axis.

import ./grid { inputs_are_distinct }
import ./tables { Sample, Table }

pub data Line { values: read Table, axis: Size, from: Size }

pub spec fn Line.is_valid(self) -> Bool {
  @axis < @values.grid.axes.size and @from < @values.grid.size()
}

pub spec fn Line.is_from_start(self) -> Bool {
  @is_valid() and @values.grid.position(@from, @axis) == 0
}

pub fn Line.size(self) -> Size {
  proved require @is_valid()

  @values.grid.axes[@axis].values.size
}

pub fn Line.inputs(self) -> [Int] {
  proved require @is_valid()

  @values.grid.axes[@axis].values
}

pub fn Line.input(self, position: Size) -> Int {
  proved require @is_valid() and position < @size()

  @values.grid.axes[@axis].values[position]
}

pub fn Line.point(self, position: Size) -> Size {
  proved require @is_valid() and position < @size()

  @values.grid.moved(@from, @axis, position)
}

pub fn Line.result(self, position: Size) -> Int {
  proved require @is_valid() and position < @size()

  // The rules for counting work use this too, so a slip here mustn't change both them and the code.
  claim result == @values.results[@values.grid.moved(@from, @axis, position)]

  @values.results[@point(position)]
}

// The same without a division. This is inline because planning a search for splits is slower
// otherwise.
pub inline fn Line.result_by_stride(self, position: Size) -> Int {
  proved require @is_from_start() and position < @size()
  claim result == @result(position)

  prove @from + position * @values.grid.stride(@axis) == @point(position)
  @values.results[@from + position * @values.grid.stride(@axis)]
}

pub fn Line.sample(self, position: Size) -> Sample {
  proved require @is_valid() and position < @size()

  @values.sample(@point(position))
}

pub spec fn Line.position_of(self, sample: Sample) -> Size {
  require @is_valid()

  @values.grid.position(@values.grid.point_of(sample.inputs) else 0, @axis)
}

// A sample that has the line's other inputs is one of its points.
pub proof fn sample_is_on_line(line: Line, sample: Sample) {
  require line.is_valid(), line.values.has(sample)
  require every other, input in line.values.grid.inputs_at(line.from) {
    other == line.axis or sample.inputs[other] == input
  }

  spec position = line.position_of(sample)
  claim position < line.size()
    and line.input(position) == sample.inputs[line.axis]
    and line.result(position) == sample.result
  claim every at in 0..line.size() {
    (line.input(at) < sample.inputs[line.axis]) == (at < position)
  }

  grid = line.values.grid
  prove grid.inputs_at(line.point(position)) == sample.inputs
  inputs_are_distinct(grid, line.point(position), grid.point_of(sample.inputs) else 0)
}
