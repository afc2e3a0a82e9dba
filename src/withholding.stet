// Works forward, from gross pay to the tax that's withheld.
//
// The method is cumulative. The pay so far is projected to a year, and the periods so far owe their
// share of that year's tax. A paycheck withholds whatever part of that hasn't been withheld yet.
// After a midyear change, each period owes its share under its own table.
import json { Json }
import time { Date }
import ./calendar { Frequency, Payday, Period, Periods }
import ./money { Cents }
import ./tables { RateTable, Tables }
import ./yearly { YearlySteps }

// The totals before this paycheck.
pub data YearToDate is Json { pay: Cents, pay_tax: Cents }

// A run of periods that one table applies to.
pub data Term { rates: RateTable, periods: Period }

// All that a paycheck's tax depends on, apart from the paycheck's own amounts. `rates` is the
// table in force on the payday.
pub data Basis {
  frequency: Frequency,
  periods: Periods,
  rates: RateTable,
  terms: List<Term>,
  so_far: YearToDate,
}

pub data TermSteps is Json { table_from: Date, periods: Period, year: YearlySteps }

pub data PaySteps is Json {
  period: Period,
  periods: Period,
  periods_per_year: Int,
  pay_to_date: Int,
  yearly_pay: Int,
  terms: List<TermSteps>,
  tax_to_date: Int,
  owed: Int,  // It's negative if too much has been withheld.
}

pub data Paycheck is Json { pay: Cents, withhold: Int, take_home: Int, pay_steps: PaySteps }

pub fn Basis.new(tables: Tables, payday: Payday, so_far: YearToDate) -> Basis {
  rates = tables.in_force(payday.date)
  periods = payday.periods()
  var terms = List<Term>()
  for period in periods.first..periods.current {
    add_period(edit terms, tables.applying_to(payday.end_of(period), payday.date))
  }

  add_period(edit terms, rates)
  Basis { frequency: payday.frequency, periods, rates, terms, so_far }
}

fn add_period(edit terms: List<Term>, rates: RateTable) {
  if edit terms.last() is some(term) and term.rates.from == rates.from {
    term.periods += 1
  } else {
    terms.push(Term { rates, periods: 1 })
  }
}

fn Basis.pay_steps(self, pay: Cents) -> PaySteps {
  rounding = @rates.rounding
  periods = @periods.count()
  periods_per_year = @frequency.per_year
  pay_to_date = @so_far.pay + pay
  yearly_pay = rounding.yearly_pay.apply(pay_to_date * periods_per_year, periods)
  terms = @terms.map(term => TermSteps {
    table_from: term.rates.from,
    periods: term.periods,
    year: yearly.steps(term.rates, yearly_pay),
  })

  weighted_tax = terms.sum(term => term.year.tax * term.periods)
  tax_to_date = rounding.tax_to_date.apply(weighted_tax, periods_per_year)
  PaySteps {
    period: @periods.current,
    periods,
    periods_per_year,
    pay_to_date,
    yearly_pay,
    terms,
    tax_to_date,
    owed: tax_to_date - @so_far.pay_tax,
  }
}

pub fn Basis.paycheck(self, pay: Cents) -> Paycheck {
  pay_steps = @pay_steps(pay)

  // Payroll gives no refunds, and takes no more than the pay. Later paychecks make up for both.
  withhold = pay_steps.owed.clamp(0, pay)
  Paycheck { pay, withhold, take_home: pay - withhold, pay_steps }
}
