// Pay periods, which are numbered from 1 January.
import json { Json }
import time { Date }

pub table Frequency | per_year: Int {
  weekly            | 52
  biweekly          | 26
  semimonthly       | 24
  monthly           | 12
  quarterly         | 4
  yearly            | 1
}

// A year's last day is in week 53, and a payroll can be one period ahead of the calendar.
pub type Period = Int where 1 <= it <= 54

// `period` is for a payroll whose paydays don't fall one in each of the calendar's periods, and
// `first_period` is for a worker whose totals don't go back to January.
pub data Payday is Json {
  date: Date,
  frequency: Frequency,
  period: Period? = none,
  first_period: Period = 1,
}

// The periods that a worker's totals cover, including the one that's being paid.
pub data Periods { first: Period, current: Period } where first <= current

pub table BadPeriod   | message: Str {
  far_from_date       | `"period": must be within 1 of the period that the date is in`
  before_first_period | `"first_period": can't be after this period`
}

pub fn Frequency.period_of(self, date: Date) -> Period {
  match self {
    :weekly => date.day_of_year().ceil_div(7)
    :biweekly => date.day_of_year().ceil_div(14)
    :semimonthly => 2 * date.month - if date.day <= 15 { 1 } else { 0 }
    :monthly => date.month
    :quarterly => date.month.ceil_div(3)
    :yearly => 1
  }
}

// The last day of a period that's over, or else the date of this payday.
pub fn Payday.end_of(self, period: Period) -> Date {
  if period >= @frequency.period_of(@date) { return @date }

  year = @date.year
  end = match @frequency {
    :weekly => nth_day(year, 7 * period)
    :biweekly => nth_day(year, 14 * period)
    :semimonthly if period % 2 == 1 => Date.of(year, period.ceil_div(2), 15)
    :semimonthly => month_end(year, period / 2)
    :monthly => month_end(year, period)
    :quarterly => month_end(year, 3 * period)
    :yearly => month_end(year, 12)
  }

  end else panic("a period that's over ends in the same year")
}

fn nth_day(year: Int, n: Int) -> Date? { (try Date.of(year, 1, 1)).plus_days(n - 1) }

fn month_end(year: Int, month: Int) -> Date? {
  (try Date.of(year, month, 1)).year_month().last_day()
}

pub fn Payday.periods(self) -> Periods {
  by_date = @frequency.period_of(@date)
  current = @period else by_date
  if (current - by_date).abs() > 1 { fail BadPeriod.far_from_date }
  if current < @first_period { fail BadPeriod.before_first_period }
  Periods { first: @first_period, current }
}

pub fn Periods.count(self) -> Period { @current - @first + 1 }
