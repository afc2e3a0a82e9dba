import ./samples { day }

fn periods_of(date: Str) -> List<Int> {
  Frequency.all.map(frequency => Int(frequency.period_of(day(date))))
}

test "a date's period, at each frequency" {
  expect periods_of("2027-01-07") == [1, 1, 1, 1, 1, 1]
  expect periods_of("2027-01-08") == [2, 1, 1, 1, 1, 1]
  expect periods_of("2027-01-15") == [3, 2, 1, 1, 1, 1]
  expect periods_of("2027-01-16") == [3, 2, 2, 1, 1, 1]
  expect periods_of("2027-04-01") == [13, 7, 7, 4, 2, 1]
  expect periods_of("2027-12-30") == [52, 26, 24, 12, 4, 1]
  expect periods_of("2028-12-30") == [53, 27, 24, 12, 4, 1]
}

test "a payroll's own period can be one away from the date's, and no more" {
  march = Payday { date: day("2027-03-01"), frequency: :monthly }
  expect march.periods().count() == 3
  expect Payday { ..march, period: 2 }.periods().count() == 2
  expect Payday { ..march, period: 4 }.periods().count() == 4
  expect Payday { ..march, period: each(1, 5) }.periods() fails :far_from_date
}

test "a new worker's periods are counted from their first" {
  march = Payday { date: day("2027-03-01"), frequency: :monthly }
  expect Payday { ..march, first_period: 3 }.periods().count() == 1
  expect Payday { ..march, first_period: 4 }.periods() fails :before_first_period
}

test "each earlier period ends on its own last day" {
  frequency = each(Frequency.all)
  payday = Payday { date: day(each("2027-12-31", "2028-12-31", "9999-12-31")), frequency }
  for period in 1..frequency.period_of(payday.date) {
    end = payday.end_of(period)
    expect end.year == payday.date.year and frequency.period_of(end) == period
    expect frequency.period_of(end.plus_days(1) else never) == period + 1
  }
}

test "a period that isn't over yet counts as ending on the payday" {
  payday = Payday { date: day("2027-06-29"), frequency: :monthly, period: 7 }
  expect payday.end_of(6) == payday.date and payday.end_of(7) == payday.date
}
