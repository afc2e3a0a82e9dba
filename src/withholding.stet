// Works forward, from gross pay to the tax that's withheld.
//
// The method is cumulative. The pay so far is projected to a year, and the periods so far owe their
// share of that year's tax. A paycheck withholds whatever part of that hasn't been withheld yet.
import json { Json }
import ./calendar { Frequency, Payday, Period, Periods }
import ./money { Cents }
import ./tables { RateTable, Tables }
import ./yearly { YearlySteps }

// The totals before this paycheck.
pub data YearToDate is Json { pay: Cents, pay_tax: Cents }

// All that a paycheck's tax depends on, apart from the paycheck's own amounts.
pub data Basis { frequency: Frequency, periods: Periods, rates: RateTable, so_far: YearToDate }

pub data PaySteps is Json {
  period: Period,
  periods: Period,
  periods_per_year: Int,
  pay_to_date: Int,
  yearly_pay: Int,
  year: YearlySteps,
  tax_to_date: Int,
  owed: Int,  // It's negative if too much has been withheld.
}

pub data Paycheck is Json { pay: Cents, withhold: Int, take_home: Int, pay_steps: PaySteps }

pub fn Basis.new(tables: Tables, payday: Payday, so_far: YearToDate) -> Basis {
  rates = tables.in_force(payday.date)
  Basis { frequency: payday.frequency, periods: payday.periods(), rates, so_far }
}

fn Basis.pay_steps(self, pay: Cents) -> PaySteps {
  rounding = @rates.rounding
  periods = @periods.count()
  periods_per_year = @frequency.per_year
  pay_to_date = @so_far.pay + pay
  yearly_pay = rounding.yearly_pay.apply(pay_to_date * periods_per_year, periods)
  year = yearly.steps(@rates, yearly_pay)
  tax_to_date = rounding.tax_to_date.apply(year.tax * periods, periods_per_year)
  PaySteps {
    period: @periods.current,
    periods,
    periods_per_year,
    pay_to_date,
    yearly_pay,
    year,
    tax_to_date,
    owed: tax_to_date - @so_far.pay_tax,
  }
}

pub fn Basis.paycheck(self, pay: Cents) -> Paycheck {
  pay_steps = @pay_steps(pay)

  // Payroll gives no refunds, and takes no more than the pay. Later paychecks make up for both.
  withhold = pay_steps.owed.clamp(0, pay)
  Paycheck { pay, withhold, take_home: pay - withhold, pay_steps }
}
