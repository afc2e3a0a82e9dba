import ./samples { sample_tables }

fn separate() -> RateTable { sample_tables().tables[0] }

fn on_top() -> RateTable { sample_tables().tables[1] }

test "a separate bonus has its own rate, whatever the pay" {
  expect steps(separate(), Map(), each(0, 50_000_000), 0, 100_001).owed() == 22_000
}

test "earlier bonuses count toward a separate bonus's brackets" {
  expect steps(separate(), Map(), 0, 99_900_000, 300_000).owed() == 22_000 + 74_000
}

test "a bonus on top is taxed at the rates that it reaches" {
  // $60,000 leaves $2,600 of the 24% bracket.
  expect steps(on_top(), Map(), 6_000_000, 0, 360_000).owed() == 62_400 + 37_000
  expect steps(on_top(), Map(), 6_000_000, 260_000, 100_000).owed() == 37_000
}

test "a bonus on top uses an allowance that's spare, and pays for one that it shrinks" {
  expect steps(on_top(), Map(), 0, 0, 1_260_000).owed() == 0
  expect steps(on_top(), Map(), 10_000_000, 0, 100_000).owed() == 55_500
}
