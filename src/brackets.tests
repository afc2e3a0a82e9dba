fn three_brackets() -> Brackets {
  [
    Bracket { over: 0, rate: 0.1 },
    Bracket { over: 1000, rate: 0.225 },
    Bracket { over: 5000, rate: 0.4 },
  ]
}

test "each rate applies only inside its own bracket" {
  taxed = tax(three_brackets(), 6000)
  expect taxed.bands.map(band => band.amount) == [1000, 4000, 1000]
  expect taxed.millionths == (100 + 900 + 400) * 1_000_000
}

test "a bracket begins with the first cent over its threshold, and no fraction is dropped" {
  expect tax(three_brackets(), 0).bands.is_empty()
  expect tax(three_brackets(), 1000).millionths == 100_000_000
  expect tax(three_brackets(), 1001).millionths == 100_225_000
}

test "the bands add up to the amount, and to its tax" (amount: Cents) {
  taxed = tax(three_brackets(), amount)
  expect taxed.bands.sum(band => band.amount) == amount
  expect taxed.bands.sum(band => band.amount * band.rate.units) == taxed.millionths
}
