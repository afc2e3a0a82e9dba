test "a contribution is rounded to the cent by the table's mode" {
  (mode, expected) = each(
    (Round.down, [0, 0, 1]),
    (Round.up, [1, 1, 2]),
    (Round.half_up, [0, 1, 2]),
    (Round.half_down, [0, 0, 1]),
    (Round.half_even, [0, 0, 2]),
  )
  rule = PensionRule { limit: 1000, mode }
  expect [9, 10, 30].map(pay => Int(rule.contribution(0.05, pay, 0))) == expected
}

test "a contribution stops at the limit, and nothing is given back above it" {
  rule = PensionRule { limit: 1000, mode: :up }
  expect [0, 900, 901, 1000, 1001].map(earlier => rule.contribution(1, 100, earlier))
    == [100, 100, 99, 0, 0]
}
