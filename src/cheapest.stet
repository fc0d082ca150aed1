// The cheapest way to make up each total exactly, from items that can be taken any number of times.

import ./axis { Positive, max_points }

// A result of the formula, with a tolerance added.
pub type Price = i128 where -(1 << 63) <= it <= 1 << 64

pub data Item { size: Positive, price: Price }

// Some of one item, which is given by its place in the list of items.
pub data Pick { item: Size, count: Positive }

// The cost of a cheapest combination, and one of its items. The rest of the combination is the
// cheapest one for what that item leaves.
type Best { cost: i128, item: Size }

// best[total] is none if no combination adds up to that total.
pub type Cheapest { pub readonly items: List<Item>, best: List<Best?> }
  claim is_solved(@items, @best)

spec fn is_solved(items: [Item], best: [Best?]) -> Bool {
  best.size >= 1
    and best[0] is some(nothing)
    and nothing.cost == 0
    and every total in 1..best.size {
      is_attained(items, best, total, best[total])
        and every item in items { is_no_dearer_than(item, best, total, best[total]) }
    }
}

// Whether a choice for a total is an item, added to the best combination for the rest.
spec fn is_attained(items: [Item], best: [Best?], total: Int, choice: Best?) -> Bool {
  Best { cost, item } = choice else return true
  item < items.size
    and 0 <= total - items[item].size < best.size
    and best[total - items[item].size] is some(rest)
    and cost == rest.cost + items[item].price
    and -total * (1 << 63) <= cost <= total * (1 << 64)
}

// Whether a choice for a total is as good as taking an item and the best combination for the rest.
spec fn is_no_dearer_than(item: Item, best: [Best?], total: Int, choice: Best?) -> Bool {
  if 0 <= total - item.size < best.size and best[total - item.size] is some(rest) {
    choice is some(chosen) and chosen.cost <= rest.cost + item.price
  } else {
    true
  }
}

// Solves every total up to the largest. The items have to be in order of size.
pub fn Cheapest.of(take items: List<Item>, largest: Size) -> Cheapest {
  require largest < max_points
  proved require every j in 0..items.size {
    every i in 0..j { items[i].size <= items[j].size }
  }

  claim result.items == old items and result.largest() == largest

  var best = List<Best?>()
  best.reserve(largest + 1)
  best.push(Best { cost: 0, item: 0 })
  for total in 1..largest + 1 {
    invariant best.size == total and is_solved(items, best)

    best.push(best_for_next_total(items, best))
  }

  Cheapest { items, best }
}

fn best_for_next_total(items: [Item], best: [Best?]) -> Best? {
  proved require every j in 0..items.size {
    every i in 0..j { items[i].size <= items[j].size }
  }

  proved require is_solved(items, best)
  claim is_attained(items, best, best.size, result)
  claim every item in items { is_no_dearer_than(item, best, best.size, result) }

  var choice: Best? = none
  for at, item in items {
    if item.size > best.size { break }
    rest = best[best.size - item.size] else continue
    cost = rest.cost + item.price

    // A tie goes to the larger item, so a combination's items come out largest first.
    if choice is some(chosen) and chosen.cost < cost { continue }
    choice = Best { cost, item: at }
  }

  choice
}

pub fn Cheapest.largest(self) -> Int { @best.size - 1 }

// Returns the least that a total can cost, or none if no combination adds up to it.
pub fn Cheapest.cost(self, total: Size) -> i128? {
  proved require total <= @largest()

  @best[total]?.cost
}

// Returns a combination that has that least cost, with its largest items first.
pub fn Cheapest.picks(self, total: Size) -> List<Pick> {
  proved require total <= @largest() and @cost(total) is not none
  claim every pick in result { pick.item < @items.size }
  claim every pick in result {
    @items[pick.item].size < total
      or (@items[pick.item].size == total and @cost(total) == @items[pick.item].price)
  }

  claim result.sum(pick => @size_of(pick)) == total
  claim @cost(total) is some(cost) and result.sum(pick => @price_of(pick)) == cost

  var picks = List<Pick>(), left = total
  while left > 0 {
    invariant 0 <= left <= total
      and every pick in picks { pick.item < @items.size and pick.count <= total - left }
    invariant picks.sum(pick => @size_of(pick)) + left == total
    invariant @cost(total) is some(cost)
      and @cost(left) is some(rest)
      and picks.sum(pick => @price_of(pick)) + rest == cost
    decreases left

    item = @best[left]?.item else panic("the rest of a combination is a combination")
    if edit picks.last() is some(last) and last.item == item {
      last.count += 1
    } else {
      picks.push(Pick { item, count: 1 })
    }

    left -= @items[item].size
  }

  picks
}

pub spec fn Cheapest.size_of(self, pick: Pick) -> Int {
  pick.count * (@items.get(pick.item)?.size else 0)
}

pub spec fn Cheapest.price_of(self, pick: Pick) -> Int {
  pick.count * (@items.get(pick.item)?.price else 0)
}

// Adding some of any item to a cheapest combination never beats the cheapest for the new total.
pub proof fn adding_is_no_cheaper(cheapest: Cheapest, total: Size, item: Item, count: Int) {
  require cheapest.items.has(item), count >= 0, total + count * item.size <= cheapest.largest()
  claim if cheapest.cost(total) is some(before) {
    cheapest.cost(total + count * item.size) is some(after) and after <= before + count * item.price
  }

  decreases count

  if count > 0 { adding_is_no_cheaper(cheapest, total, item, count - 1) }
}
