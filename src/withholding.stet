// Works forward, from gross pay to the tax that's withheld.
//
// The method is cumulative. The pay so far is projected to a year, and the periods so far owe their
// share of that year's tax. A paycheck withholds whatever part of that hasn't been withheld yet.
// After a midyear change, each period owes its share under its own table.
import json { Json }
import time { Date }
import ./bonus as bonuses { BonusSteps }
import ./calendar { Frequency, Payday, Period, Periods }
import ./money { Cents }
import ./tables { RateTable, Tables }
import ./yearly { YearlySteps }

// The totals before this paycheck. `pay` and `pay_tax` leave out bonuses and their tax.
pub data YearToDate is Json { pay: Cents, pay_tax: Cents, bonus: Cents }

// A run of periods that one table applies to.
pub data Term { rates: RateTable, periods: Period }

// All that a paycheck's tax depends on, apart from the paycheck's own amounts. `rates` is the
// table in force on the payday.
pub data Basis {
  frequency: Frequency,
  periods: Periods,
  rates: RateTable,
  terms: List<Term>,
  so_far: YearToDate,
}

pub data TermSteps is Json { table_from: Date, periods: Period, year: YearlySteps }

pub data PaySteps is Json {
  period: Period,
  periods: Period,
  periods_per_year: Int,
  pay_to_date: Int,
  yearly_pay: Int,
  terms: List<TermSteps>,
  tax_to_date: Int,
  owed: Int,  // It's negative if too much has been withheld.
}

pub data Paycheck is Json {
  pay: Cents,
  bonus: Cents,
  pay_tax: Int,
  bonus_tax: Int,
  withhold: Int,
  take_home: Int,
  pay_steps: PaySteps,
  bonus_steps: BonusSteps?,
}

pub fn Basis.new(tables: Tables, payday: Payday, so_far: YearToDate) -> Basis {
  rates = tables.in_force(payday.date)
  periods = payday.periods()
  var terms = List<Term>()
  for period in periods.first..periods.current {
    add_period(edit terms, tables.applying_to(payday.end_of(period), payday.date))
  }

  add_period(edit terms, rates)
  Basis { frequency: payday.frequency, periods, rates, terms, so_far }
}

fn add_period(edit terms: List<Term>, rates: RateTable) {
  if edit terms.last() is some(term) and term.rates.from == rates.from {
    term.periods += 1
  } else {
    terms.push(Term { rates, periods: 1 })
  }
}

fn Basis.pay_steps(self, pay: Cents) -> PaySteps {
  rounding = @rates.rounding
  periods = @periods.count()
  periods_per_year = @frequency.per_year
  pay_to_date = @so_far.pay + pay
  yearly_pay = rounding.yearly_pay.apply(pay_to_date * periods_per_year, periods)
  terms = @terms.map(term => TermSteps {
    table_from: term.rates.from,
    periods: term.periods,
    year: yearly.steps(term.rates, yearly_pay),
  })

  weighted_tax = terms.sum(term => term.year.tax * term.periods)
  tax_to_date = rounding.tax_to_date.apply(weighted_tax, periods_per_year)
  PaySteps {
    period: @periods.current,
    periods,
    periods_per_year,
    pay_to_date,
    yearly_pay,
    terms,
    tax_to_date,
    owed: tax_to_date - @so_far.pay_tax,
  }
}

pub fn Basis.paycheck(self, pay: Cents, bonus: Cents = 0) -> Paycheck {
  pay_steps = @pay_steps(pay)
  bonus_steps: BonusSteps? = if bonus > 0 {
    bonuses.steps(@rates, pay_steps.yearly_pay, @so_far.bonus, bonus)
  } else {
    none
  }

  // Payroll gives no refunds, and takes no more than it pays.
  pay_tax = pay_steps.owed.clamp(0, pay)
  bonus_tax = min(bonus_steps?.owed() else 0, bonus)
  withhold = pay_tax + bonus_tax
  take_home = pay + bonus - withhold
  Paycheck { pay, bonus, pay_tax, bonus_tax, withhold, take_home, pay_steps, bonus_steps }
}
