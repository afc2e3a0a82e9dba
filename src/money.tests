fn tenths_rounded(mode: Round) -> List<Int> {
  [20, 21, 25, 29, 35].map(tenths => Rounding { cents: 1, mode }.apply(tenths, 10))
}

test "each mode rounds its own way" {
  expect tenths_rounded(:down) == [2, 2, 2, 2, 3]
  expect tenths_rounded(:up) == [2, 3, 3, 3, 4]
  expect tenths_rounded(:half_up) == [2, 2, 3, 3, 4]
  expect tenths_rounded(:half_down) == [2, 2, 2, 3, 3]
  expect tenths_rounded(:half_even) == [2, 2, 2, 3, 4]
}

test "an amount is rounded to a dollar once, and not to a cent first" {
  to_dollars = Rounding { cents: 100, mode: :half_up }
  expect to_dollars.apply(1496, 10) == 100
  expect to_dollars.apply(1500, 10) == 200
}
