// One input of a formula, with the values of it that are to be checked.

// The most items that a list can hold.
pub const max_points = 1 << 48

// The most values in a range, or points in a grid, unless the caller allows more. Running out of
// memory would stop the caller's whole program.
pub const default_max_size = 10_000_000

pub type Positive = Int where it >= 1
pub type NonNegative = Int where it >= 0

pub type GridError =
  | empty_axis(Text)
  | repeated_axis(Text)
  // A range or a grid that no max_size allows.
  | too_many_points
  // A range's name and its number of values, which is the least max_size that allows it.
  | range_too_large(Text, NonNegative)
  // A grid's number of points, which is the least max_size that allows it.
  | grid_too_large(NonNegative)

pub GridError is Shown {
  fn text(self) -> Text {
    match self {
      :empty_axis(name) => "the axis \"{name}\" has no values"
      :repeated_axis(name) => "two axes are named \"{name}\""
      :too_many_points => "the grid has more points than a list can hold"
      :range_too_large(name, size) =>
        "the range \"{name}\" has {size} values, so Axis.range needs a max_size of {size}"
      :grid_too_large(size) => "the grid has {size} points, so Grid.of needs a max_size of {size}"
    }
  }
}

pub type Axis { pub readonly name: Text, pub readonly values: List<Int> }
  claim @values.size >= 1 and is_ascending(@values)

pub spec fn is_ascending(values: [Int]) -> Bool {
  every j in 0..values.size {
    every i in 0..j { values[i] < values[j] }
  }
}

// Makes an axis of the given values, which may be in any order and unevenly spaced.
pub fn Axis.of(name: Str, values: [Int]) -> Axis fails GridError {
  claim if values.is_empty() { fails :empty_axis(refused) and refused == name } else { succeeds }
  claim if succeeds {
    result.name == name and every value: Int { result.values.has(value) == values.has(value) }
  }

  if values.is_empty() { fail :empty_axis(name) }
  var distinct = values.sorted()
  distinct.dedup()
  Axis { name, values: distinct }
}

// Makes an axis of first, first + step and so on, up to last. It has last if a step lands on it.
// A range of more than max_size values is refused.
pub fn Axis.range(
  name: Str,
  first: Int,
  last: Int,
  step: Positive = 1,
  max_size: NonNegative = default_max_size,
) -> Axis fails GridError {
  claim if last < first {
    fails :empty_axis(refused) and refused == name
  } else if first + step * (1 << 48) <= last {
    fails :too_many_points
  } else if first + step * max_size <= last {
    fails :range_too_large(refused, size)
      and refused == name
      and first + step * (size - 1) <= last < first + step * size
  } else {
    succeeds
  }

  claim if succeeds {
    result.name == name and every value: Int {
      result.values.has(value) == (first <= value <= last and (value - first) % step == 0)
    }
  }

  if last < first { fail :empty_axis(name) }
  count = (i128(last) - first) / step + 1
  if count > max_points { fail :too_many_points }
  if count > max_size { fail :range_too_large(name, Int(count)) }
  values = List.filled_by(Int(count), i => Int(i128(i) * step + first))
  prove every value: Int {
    if first <= value <= last and (value - first) % step == 0 {
      values[(value - first) / step] == value and values.has(value)
    }
  }

  Axis.of(name, values)
}

// Returns where a value is among the axis's values.
pub fn Axis.position_of(self, value: Int) -> Size? {
  claim (result is not none) == @values.has(value)
  claim if result is some(position) { position < @values.size and @values[position] == value }

  position = @values.partition_point(each => each < value)
  if @values.get(position) == value { position } else { none }
}
