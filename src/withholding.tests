import ./samples { basis_for, day, empty_totals, sample_tables, tables_with, tables_without_june }
import ./tables { NoTable, Tables }

fn monthly(date: Str, pay: Cents = 0, pay_tax: Cents = 0, first_period: Period = 1) -> Basis {
  payday = Payday { date: day(date), frequency: :monthly, first_period }
  basis_for(sample_tables(), payday, YearToDate { pay, pay_tax, bonus: 0 })
}

// Pays these amounts on the 28th of each month from January, and returns what each withheld.
fn withheld_by_month(tables: Tables, pays: [Cents]) -> List<Int> {
  var so_far = empty_totals, withheld = List<Int>()
  for at, pay in pays {
    payday = Payday { date: day("2027-{(at + 1).zero_pad(2)}-28"), frequency: :monthly }
    paycheck = basis_for(tables, payday, so_far).paycheck(pay)
    so_far.pay += pay
    so_far.pay_tax += paycheck.withhold
    withheld.push(paycheck.withhold)
  }

  withheld
}

test "steady pay is taxed evenly" {
  // $60,000 a year owes $9,120.
  expect withheld_by_month(sample_tables(), [500_000; 3]) == [76_000; 3]
}

test "uneven pay owes the same in the end as steady pay, unless that would take a refund" {
  expect withheld_by_month(sample_tables(), [400_000, 200_000, 900_000]).sum() == 3 * 76_000
  expect withheld_by_month(sample_tables(), [900_000, 200_000, 400_000]) == [233_833, 0, 0]
}

test "a worker who starts in May is taxed as if they'd had that pay all year" {
  expect monthly("2027-05-28", first_period: 5).paycheck(500_000).withhold == 76_000
}

test "too much withheld is never refunded" {
  paycheck = monthly("2027-02-28", pay: 500_000, pay_tax: 400_000).paycheck(500_000)
  expect paycheck.pay_steps.owed == 152_000 - 400_000
  expect paycheck.withhold == 0 and paycheck.take_home == 500_000
}

test "too little withheld never takes more than the paycheck" {
  paycheck = monthly("2027-02-28", pay: 990_000).paycheck(10_000)
  expect paycheck.pay_steps.owed == 152_000
  expect paycheck.withhold == 10_000 and paycheck.take_home == 0
}

test "a 53rd payday is taxed like the others" {
  payday = Payday { date: day("2027-12-31"), frequency: :weekly }
  first = basis_for(sample_tables(), Payday { ..payday, first_period: 53 })
  so_far = YearToDate { ..empty_totals, pay: 52 * 100_000 }
  steps = basis_for(sample_tables(), payday, so_far).pay_steps(100_000)
  expect steps.periods == 53 and steps.yearly_pay == first.pay_steps(100_000).yearly_pay
}

// From July, $60,000 a year owes $1,200 + $8,496, which is $808 a month.
test "a midyear change applies from its date, and leaves earlier months alone" {
  withheld = withheld_by_month(sample_tables(), [500_000; 12])
  expect withheld[..6] == [76_000; 6] and withheld[6..] == [80_800; 6]
}

test "a backdated change catches up in the first paycheck after it, and not before" {
  tables = tables_with(`"from": "2027-07-01",`, `"from": "2027-07-01", "backdated": true,`)
  withheld = withheld_by_month(tables, [500_000; 8])
  expect withheld[..6] == [76_000; 6] and withheld[6..] == [80_800 + 6 * 4800, 80_800]
}

test "a payday is taxed by its own date's table, even if that changes later in its period" {
  payday = Payday { date: day("2027-06-30"), frequency: :weekly, first_period: 1 }
  expect basis_for(sample_tables(), payday).terms.map(term => Int(term.periods)) == [26]

  next = Payday { ..payday, date: day("2027-07-07") }
  expect basis_for(sample_tables(), next).terms.map(term => Int(term.periods)) == [25, 2]
}

test "an earlier period without a table is refused, unless the totals leave it out" {
  tables = tables_without_june()
  payday = Payday { date: day("2027-07-28"), frequency: :monthly, first_period: 1 }
  expect basis_for(tables, payday) fails NoTable { date: Date { month: 6, day: 30, .. } }
  expect basis_for(tables, Payday { ..payday, first_period: 7 }).terms.size == 1
}

test "a bonus doesn't change the tax on the pay beside it" {
  paycheck = monthly("2027-01-28").paycheck(500_000, bonus: 100_000)
  expect paycheck.pay_tax == 76_000 and paycheck.bonus_tax == 22_000
  expect paycheck.withhold == 98_000 and paycheck.take_home == 502_000
}

test "a bonus that's paid by itself, after the month's pay, owes only its own tax" {
  paycheck = monthly("2027-01-30", pay: 500_000, pay_tax: 76_000).paycheck(0, bonus: 100_000)
  expect paycheck.pay_steps.owed == 0 and paycheck.withhold == 22_000
}

test "rounding up never takes more than the bonus" {
  tables = tables_with(`"cents": 1, "mode": "half_up"`, `"cents": 100, "mode": "up"`)
  payday = Payday { date: day("2027-01-28"), frequency: :monthly }
  paycheck = basis_for(tables, payday).paycheck(0, 30)
  expect paycheck.bonus_tax == 30 and paycheck.take_home == 0
}

// A copy of the first sample table for each `(from, through, backdated)`.
fn dated_tables(dates: [(Str, Str, Bool)]) -> Tables {
  tables = dates.map(((from, through, backdated)) => RateTable {
    ..sample_tables().tables[0],
    from: day(from),
    through: day(through),
    backdated,
  })

  Tables { tables }
}

// Says which table, by its first day, each run of months up to this payday falls under.
fn monthly_terms(tables: Tables, date: Str) -> Text {
  payday = Payday { date: day(date), frequency: :monthly, first_period: 1 }
  basis = basis_for(tables, payday)
  basis.terms.map(term => "{term.periods} under {term.rates.from}").join(", ")
}

test "a table that runs over New Year applies to each year's own months" {
  tables = dated_tables([
    ("2027-01-01", "2027-10-31", false),
    ("2027-11-01", "2028-03-31", false),
    ("2028-04-01", "2028-12-31", false),
  ])
  expect monthly_terms(tables, "2027-12-31") == "10 under 2027-01-01, 2 under 2027-11-01"
  expect monthly_terms(tables, "2028-01-01") == "1 under 2027-11-01"
  expect monthly_terms(tables, "2028-05-31") == "3 under 2027-11-01, 2 under 2028-04-01"
}

test "a backdated table reaches back to its own January, and leaves other years alone" {
  tables = dated_tables([
    ("2027-01-01", "2027-06-30", false),
    ("2027-07-01", "2028-02-29", false),
    ("2028-03-01", "2029-01-31", true),
    ("2029-02-01", "2029-12-31", false),
  ])
  expect monthly_terms(tables, "2027-12-31") == "6 under 2027-01-01, 6 under 2027-07-01"
  expect monthly_terms(tables, "2028-02-29") == "2 under 2027-07-01"
  expect monthly_terms(tables, "2028-03-01") == "3 under 2028-03-01"
  expect monthly_terms(tables, "2029-03-31") == "1 under 2028-03-01, 2 under 2029-02-01"
}

test "a backdated table fills a gap in its own year, but not in another or on a payday" {
  tables = dated_tables([
    ("2026-03-01", "2026-12-31", false),
    ("2027-03-01", "2027-12-31", true),
    ("2028-03-01", "2028-12-31", false),
  ])
  expect monthly_terms(tables, "2027-03-31") == "3 under 2027-03-01"
  expect monthly_terms(tables, "2027-02-28") fails NoTable { date: Date { month: 2, .. } }
  expect monthly_terms(tables, each("2026-03-31", "2028-03-31")) fails NoTable {
    date: Date { month: 1, day: 31, .. },
  }
}
