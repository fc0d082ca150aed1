// Measures an axis's positive quantities in the largest unit that divides them all, so that a
// search for splits has as few totals as it can.

import ./axis { Positive, is_ascending }

// An axis's positive quantities start at the position `first`, and are these sizes times the unit.
pub data Scale { first: Size, unit: Positive, sizes: List<Positive> }

pub spec fn Scale.measures(self, quantities: [Int]) -> Bool {
  @first + @sizes.size == quantities.size
    and (every i in 0..@first { quantities[i] <= 0 })
    and (every i in 0..@sizes.size { @sizes[i] * @unit == quantities[@first + i] })
    and every j in 0..@sizes.size {
      every i in 0..j { @sizes[i] < @sizes[j] }
    }
}

// Whether no larger unit would measure the same quantities.
pub spec fn Scale.is_coarsest(self, quantities: [Int]) -> Bool {
  @sizes.is_empty() or every unit: Positive {
    if every each in quantities { each <= 0 or each % unit == 0 } { unit <= @unit }
  }
}

pub fn Scale.of(quantities: [Int]) -> Scale {
  proved require is_ascending(quantities)
  claim result.measures(quantities) and result.is_coarsest(quantities)

  first = quantities.find_where(each => each > 0) else quantities.size
  positive = quantities[first..]
  unit = common_divisor(positive)
  Scale { first, unit, sizes: positive.map(each => each / unit) }
}

fn common_divisor(numbers: [Int]) -> Positive {
  proved require every number in numbers { number > 0 }
  claim every number in numbers { number % result == 0 }
  claim every other: Positive {
    if numbers.size > 0 and every number in numbers { number % other == 0 } { result % other == 0 }
  }

  var divisor: Positive = numbers.first() else 1
  for number in numbers { divisor = divisor.gcd(number) }

  divisor
}

pub fn Scale.largest(self) -> Int { @sizes.last() else 0 }
