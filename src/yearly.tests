import ./samples { sample_tables }

fn sample_steps(income: Int) -> YearlySteps { steps(sample_tables().tables[0], Map(), income) }

test "income inside the allowances isn't taxed" {
  year = sample_steps(each(0, 1_199_999, 1_200_000))
  expect year.taxable == 0 and year.tax == 0
}

test "allowances come off before the brackets" {
  year = sample_steps(6_000_000)
  expect year.taxable == 4_800_000 and year.tax == 120_000 + 792_000
}

test "a high income loses part of one allowance, and keeps the other" {
  year = sample_steps(11_000_000)
  expect year.allowances.map(left => left.amount) == [500_000, 200_000]
  expect year.taxable == 10_300_000 and year.tax == 120_000 + 836_000 + 1_961_000
}
