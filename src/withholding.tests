import ./samples { day, sample_tables }

fn monthly(date: Str, pay: Cents = 0, pay_tax: Cents = 0, first_period: Period = 1) -> Basis {
  payday = Payday { date: day(date), frequency: :monthly, first_period }
  Basis(sample_tables(), payday, YearToDate { pay, pay_tax })
}

// Pays these amounts on the 28th of each month from January, and returns what each withheld.
fn withheld_by_month(tables: Tables, pays: [Cents]) -> List<Int> {
  var so_far = YearToDate { pay: 0, pay_tax: 0 }, withheld = List<Int>()
  for at, pay in pays {
    payday = Payday { date: day("2027-{(at + 1).zero_pad(2)}-28"), frequency: :monthly }
    paycheck = Basis(tables, payday, so_far).paycheck(pay)
    so_far.pay += pay
    so_far.pay_tax += paycheck.withhold
    withheld.push(paycheck.withhold)
  }

  withheld
}

test "steady pay is taxed evenly" {
  // $60,000 a year owes $9,120.
  expect withheld_by_month(sample_tables(), [500_000; 3]) == [76_000; 3]
}

test "uneven pay owes the same in the end as steady pay, unless that would take a refund" {
  expect withheld_by_month(sample_tables(), [400_000, 200_000, 900_000]).sum() == 3 * 76_000
  expect withheld_by_month(sample_tables(), [900_000, 200_000, 400_000]) == [233_833, 0, 0]
}

test "a worker who starts in May is taxed as if they'd had that pay all year" {
  expect monthly("2027-05-28", first_period: 5).paycheck(500_000).withhold == 76_000
}

test "too much withheld is never refunded" {
  paycheck = monthly("2027-02-28", pay: 500_000, pay_tax: 400_000).paycheck(500_000)
  expect paycheck.pay_steps.owed == 152_000 - 400_000
  expect paycheck.withhold == 0 and paycheck.take_home == 500_000
}

test "too little withheld never takes more than the paycheck" {
  paycheck = monthly("2027-02-28", pay: 990_000).paycheck(10_000)
  expect paycheck.pay_steps.owed == 152_000
  expect paycheck.withhold == 10_000 and paycheck.take_home == 0
}

test "a 53rd payday is taxed like the others" {
  payday = Payday { date: day("2027-12-31"), frequency: :weekly }
  first =
    Basis(sample_tables(), Payday { ..payday, first_period: 53 }, YearToDate { pay: 0, pay_tax: 0 })
  steps =
    Basis(sample_tables(), payday, YearToDate { pay: 52 * 100_000, pay_tax: 0 }).pay_steps(100_000)
  expect steps.periods == 53 and steps.yearly_pay == first.pay_steps(100_000).yearly_pay
}
