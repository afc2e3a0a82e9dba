// Pay periods, which are numbered from 1 January.
import json { Json }
import time { Date, date_of_epoch_day, epoch_day, month_length }
import ./mistakes { Mistake }

// The day or two that 52 weeks leave of a year are in one more week, and one more fortnight.
pub table Frequency | per_year: Int | last_period: Period {
  weekly            | 52            | 53
  biweekly          | 26            | 27
  semimonthly       | 24            | 24
  monthly           | 12            | 12
  quarterly         | 4             | 4
  yearly            | 1             | 1
}

// This is checked as a question is read, apart from its frequency, so the message covers them all.
pub type Period = Int
  where 1 <= it <= 53,
    "must be from 1 to the year's last period, which is 53 for weekly pay, 27 for biweekly, 24 for semimonthly, 12 for monthly, 4 for quarterly and 1 for yearly"

// `period` is for a payroll whose paydays don't fall one in each of the calendar's periods, and
// `first_period` is for a worker whose totals don't go back to January.
pub data Payday {
  date: Date,
  frequency: Frequency,
  period: Period?? = none,  // This alone may be null, which is the same as leaving it out.
  first_period: Period? = none,
}

pub Payday is Json { null_is_none = false }

// The periods that a worker's totals cover, including the one that's being paid.
pub data Periods { first: Period, current: Period } where first <= current

pub fn Frequency.period_of(self, date: Date) -> Period {
  claim result == period_holding(self, date)
  claim never panics

  match self {
    :weekly => date.day_of_year().ceil_div(7)
    :biweekly => date.day_of_year().ceil_div(14)
    :semimonthly => 2 * date.month - if date.day <= 15 { 1 } else { 0 }
    :monthly => date.month
    :quarterly => date.month.ceil_div(3)
    :yearly => 1
  }
}

// The last day of a period that's over, or else the date of this payday.
pub fn Payday.end_of(self, period: Period) -> Date {
  claim result == period_end(self, period)
  claim never panics

  if period >= @frequency.period_of(@date) { return @date }

  year = @date.year
  end = match @frequency {
    :weekly => nth_day(year, 7 * period)
    :biweekly => nth_day(year, 14 * period)
    :semimonthly if period % 2 == 1 => Date.of(year, period.ceil_div(2), 15)
    :semimonthly => month_end(year, period / 2)
    :monthly => month_end(year, period)
    :quarterly => month_end(year, 3 * period)
    :yearly => month_end(year, 12)
  }

  end else panic("a period that's over ends in the same year")
}

fn nth_day(year: Int, n: Int) -> Date? { (try Date.of(year, 1, 1)).plus_days(n - 1) }

fn month_end(year: Int, month: Int) -> Date? {
  (try Date.of(year, month, 1)).year_month().last_day()
}

pub fn Payday.periods(self) -> Periods {
  claim succeeds == has_valid_periods(self)
  claim if succeeds {
    result.first == first_covered(self) and result.current == current_period(self)
  }

  by_date = @frequency.period_of(@date)
  current = (@period else none) else by_date
  first = @first_period else 1
  last = @frequency.last_period
  if current > last { fail Mistake.after_last_period(last) }
  if (current - by_date).abs() > 1 { fail Mistake.far_from_date }
  if current < first { fail Mistake.before_first_period }
  Periods { first, current }
}

pub fn Periods.count(self) -> Period { @current - @first + 1 }

spec fn new_year(date: Date) -> Date { Date { year: date.year, month: 1, day: 1 } }

pub spec fn period_holding(frequency: Frequency, date: Date) -> Int {
  claim 1 <= result <= 53

  days_over = epoch_day(date) - epoch_day(new_year(date))
  months_over = date.month - 1
  periods_over = match frequency {
    :weekly => days_over / 7
    :biweekly => days_over / 14
    :semimonthly => 2 * months_over + if date.day > 15 { 1 } else { 0 }
    :monthly => months_over
    :quarterly => months_over / 3
    :yearly => 0
  }

  periods_over + 1
}

pub spec fn current_period(payday: Payday) -> Int {
  if payday.period is some(some(sent)) {
    sent
  } else {
    period_holding(payday.frequency, payday.date)
  }
}

pub spec fn first_covered(payday: Payday) -> Int { payday.first_period else 1 }

spec fn last_period_of(frequency: Frequency) -> Int {
  match frequency {
    :weekly => 53
    :biweekly => 27
    :semimonthly => 24
    :monthly => 12
    :quarterly => 4
    :yearly => 1
  }
}

pub spec fn has_valid_periods(payday: Payday) -> Bool {
  by_date = period_holding(payday.frequency, payday.date)
  by_date - 1 <= current_period(payday) <= by_date + 1
    and first_covered(payday) <= current_period(payday) <= last_period_of(payday.frequency)
}

spec fn end_of_month(date: Date, month: Int) -> Date {
  if not (1 <= month <= 12) { return date }
  Date { year: date.year, month, day: month_length(date.year, month) }
}

// The day that decides a period's table: its last, or the payday if it isn't over by then.
pub spec fn period_end(payday: Payday, period: Int) -> Date {
  opaque

  claim result.year == payday.date.year and result <= payday.date

  date = payday.date
  if not (1 <= period < period_holding(payday.frequency, date)) { return date }
  match payday.frequency {
    :weekly => date_of_epoch_day(epoch_day(new_year(date)) + 7 * period - 1)
    :biweekly => date_of_epoch_day(epoch_day(new_year(date)) + 14 * period - 1)
    :semimonthly if period % 2 == 1 => Date { year: date.year, month: (period + 1) / 2, day: 15 }
    :semimonthly => end_of_month(date, period / 2)
    :monthly => end_of_month(date, period)
    :quarterly => end_of_month(date, 3 * period)
    :yearly => date
  }
}

// Periods follow one another with no day left out or counted twice: the days up to a period's end
// are just those that are in it or in an earlier one.
pub proof fn period_ends_on_its_last_day(payday: Payday, period: Int, day: Date) {
  require 1 <= period < period_holding(payday.frequency, payday.date)
  require day.year == payday.date.year
  claim period_holding(payday.frequency, period_end(payday, period)) == period
  claim (day <= period_end(payday, period)) == (period_holding(payday.frequency, day) <= period)
}
