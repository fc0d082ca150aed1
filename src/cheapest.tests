fn solved(items: [(Positive, Int)], largest: Size) -> Cheapest {
  require items.map(((size, _)) => size).is_sorted(), largest < max_points

  Cheapest.of(items.map(((size, price)) => Item { size, price }), largest)
}

test "it finds a combination that taking the best value first would miss" {
  cheapest = solved([(1, 10), (3, 21), (4, 26)], 6)
  expect cheapest.cost(6) == 42
  expect cheapest.picks(6) == [Pick { item: 1, count: 2 }]
}

test "a total that nothing adds up to has no cost" {
  cheapest = solved([(3, 1), (5, 1)], 8)
  expect List.filled_by(9, total => cheapest.cost(total)) == [0, none, none, 1, none, 1, 2, none, 2]
}

test "among ties it takes the largest items, and lists each once" {
  cheapest = solved([(1, 1), (5, 5), (10, 10)], 27)
  expect cheapest.picks(27).map(pick => (pick.item, pick.count)) == [(2, 2), (1, 1), (0, 2)]
}

test "costs beyond 64 bits are exact" {
  expect solved([(1, Int.min_value())], 1000).cost(1000) == i128(Int.min_value()) * 1000
}
