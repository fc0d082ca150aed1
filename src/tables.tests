import /tests/helpers { small_grid }

test "the formula is called once for each point, and for nothing else" {
  var calls = List<List<Int>>()
  products = Table.of(small_grid(), inputs => {
    calls.push(copy inputs)
    inputs[0] * inputs[1]
  })

  expect calls == [[1, 10], [1, 20], [1, 50], [2, 10], [2, 20], [2, 50]]
  expect products.results == [10, 20, 50, 20, 40, 100]
  expect calls.all(inputs => products.get(inputs) == inputs[0] * inputs[1])
}

test "a table has no result outside its grid" {
  zeros = Table.of(small_grid(), _ => 0)
  outside: List<List<Int>> = [[1, 15], [3, 10], [0, 10], [1], [1, 10, 0], []]
  expect outside.all(inputs => zeros.get(inputs) is none)
}

data NoPrice { input: Int }

test "a formula's failure reaches the caller" {
  expect Table.of(small_grid(), inputs => {
    if inputs[1] > 10 { fail NoPrice { input: inputs[1] } }
    0
  }) fails NoPrice { input: 20 }
}
