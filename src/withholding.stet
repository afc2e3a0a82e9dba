// Works forward, from gross pay to the tax that's withheld.
//
// The method is cumulative. The pay so far is projected to a year, and the periods so far owe their
// share of that year's tax. A paycheck withholds whatever part of that hasn't been withheld yet.
// After a midyear change, each period owes its share under its own table.
import json { Json }
import time { Date }
import ./allowances { Choices }
import ./bonus as bonuses { BonusSteps, bonus_owes }
import ./calendar { Frequency, Payday, Period, Periods }
import ./deductions { Deducted, pension_due, pension_rises_no_faster_than_pay }
import ./money { Cents, max_cents, max_income, rounded, rounding_keeps_order }
import ./tables { RateTable }
import ./terms { Term }
import ./totals { NewTotals, YearToDate, taxable_so_far }
import ./worker { Worker }
import ./yearly { YearlySteps, yearly_tax, yearly_tax_never_falls }

// A bound on what pay can owe, for the proofs that nothing overflows. Each of up to 53 periods owes
// at most `max_income`, and rounding their sum adds less than one more.
pub const max_owed = (53 + 1) * max_income

// All that a paycheck's tax depends on, apart from the paycheck's own amounts. `rates` is the
// table in force on the payday, and `pay_to_come` is this period's pay that's on a later check, or
// one period's expected pay if the worker hasn't started.
pub type Basis {
  pub readonly year: Int,
  pub readonly frequency: Frequency,
  pub readonly periods: Periods,
  pub readonly rates: RateTable,
  pub readonly terms: List<Term>,
  pub readonly so_far: YearToDate,
  pub readonly pay_to_come: Cents,
  pub readonly worker: Worker,
}
  // The terms have as many periods as the pay to date is divided by.
  claim @terms.sum(term => term.periods) == @periods.current - @periods.first + 1

pub data TermSteps is Json { table_from: Date, periods: Period, year: YearlySteps }

pub data PaySteps is Json {
  period: Period,
  periods: Period,
  periods_per_year: Int,
  pay_to_date: Int,
  yearly_pay: Int,
  terms: List<TermSteps>,
  tax_to_date: Int,
  owed: Int,  // It's negative if too much has been withheld.
}

// It only has `deducted` and `year_to_date` if the question had deductions.
pub data Paycheck is Json {
  pay: Cents,
  bonus: Cents,
  pay_tax: Int,
  bonus_tax: Int,
  withhold: Int,
  take_home: Int,
  deducted: Deducted?,
  year_to_date: NewTotals?,
  pay_steps: PaySteps,
  bonus_steps: BonusSteps?,
}

pub fn Basis.new(
  payday: Payday,
  periods: Periods,
  rates: RateTable,
  take terms: List<Term>,
  so_far: YearToDate,
  pay_to_come: Cents,
  worker: Worker,
) -> Basis {
  proved require terms.sum(term => term.periods) == periods.count()

  year = payday.date.year
  Basis { year, frequency: payday.frequency, periods, rates, terms, so_far, pay_to_come, worker }
}

// How one check's pay is divided before it's taxed.
data Split { pension: Int, before_tax: Int, taxable: Int }

fn Basis.split(self, pay: Int) -> Split {
  proved require 0 <= pay <= 2 * max_cents
  claim never panics
  claim result.pension == pension_part(self, pay) and result.taxable == taxable_part(self, pay)
  claim result.pension + result.before_tax + result.taxable == pay
  claim result.pension >= 0 and result.before_tax >= 0

  asked = @worker.to_deduct()
  pension = @rates.pension?.contribution(asked.pension_rate, pay, @so_far.pension else 0) else 0
  before_tax = min(asked.before_tax, pay - pension)
  Split { pension, before_tax, taxable: pay - pension - before_tax }
}

// The year's taxable pay so far and `taxable`, projected to a year.
fn Basis.yearly_pay(self, taxable: Int) -> Int {
  proved require 0 <= taxable <= 2 * max_cents
  claim never panics
  claim 0 <= result <= max_income - 2 * max_cents
  claim result == projected(self, taxable)

  to_date = @so_far.taxable_pay() + taxable
  @rates.rounding.yearly_pay.apply(to_date * @frequency.per_year, @periods.count())
}

fn Basis.pay_steps(self, taxable: Cents) -> PaySteps {
  claim never panics
  claim result.owed <= max_owed
  claim result.yearly_pay == projected(self, taxable)
  claim result.owed == pay_owes(self, taxable)

  periods = @periods.count()
  periods_per_year = @frequency.per_year
  yearly_pay = @yearly_pay(taxable)
  terms = @terms.map(term => TermSteps {
    table_from: term.rates.from,
    periods: term.periods,
    year: yearly.steps(term.rates, @worker.allowances, yearly_pay),
  })

  prove every term in terms {
    0 <= term.year.tax * term.periods <= max_income * term.periods
  }

  prove terms.sum(term => term.periods) == periods
  prove terms.sum(term => term.year.tax * term.periods) <= max_income * periods
  weighted_tax = terms.sum(term => term.year.tax * term.periods)
  tax_to_date = @rates.rounding.tax_to_date.apply(weighted_tax, periods_per_year)
  PaySteps {
    period: @periods.current,
    periods,
    periods_per_year,
    pay_to_date: @so_far.taxable_pay() + taxable,
    yearly_pay,
    terms,
    tax_to_date,
    owed: tax_to_date - @so_far.pay_tax,
  }
}

pub fn Basis.paycheck(self, pay: Cents, bonus: Cents = 0) -> Paycheck {
  claim never panics
  claim result.pay_steps.owed <= max_owed
  claim 0 <= (result.bonus_steps?.owed() else 0) <= 2 * max_income

  // No cent appears or disappears.
  claim result.pay == pay and result.bonus == bonus
  claim result.withhold + (result.deducted?.total() else 0) + result.take_home == pay + bonus
  claim result.withhold == result.pay_tax + result.bonus_tax
  claim 0 <= result.pay_tax <= pay and 0 <= result.bonus_tax <= bonus

  // The tax is what the tables say.
  spec taxable = taxable_part(self, pay)
  claim result.pay_steps.owed == pay_owes(self, taxable)
  claim (result.bonus_steps?.owed() else 0) == bonus_beside_owes(self, pay, bonus)
  claim result.pay_tax == collected(pay_owes(self, taxable), taxable)
  claim result.bonus_tax == collected(bonus_beside_owes(self, pay, bonus), bonus)
  claim (result.deducted?.pension else 0) == pension_part(self, pay)
  claim result.take_home == pay - collected(pay_charges(self, pay), pay) + bonus - result.bonus_tax

  split = @split(pay)
  pay_steps = @pay_steps(split.taxable)
  bonus_steps: BonusSteps? = if bonus > 0 {
    yearly_pay = @yearly_pay(@split(pay + @pay_to_come).taxable)
    bonuses.steps(@rates, @worker.allowances, yearly_pay, @so_far.bonus, bonus)
  } else {
    none
  }

  // Payroll gives no refunds, and takes no more than it pays.
  pay_tax = pay_steps.owed.clamp(0, split.taxable)
  bonus_tax = min(bonus_steps?.owed() else 0, bonus)
  withhold = pay_tax + bonus_tax
  after_tax = min(@worker.to_deduct().after_tax, split.taxable - pay_tax)
  deducted = Deducted { pension: split.pension, before_tax: split.before_tax, after_tax }
  totals = NewTotals {
    pay: @so_far.pay + pay,
    pay_tax: @so_far.pay_tax + pay_tax,
    bonus: @so_far.bonus + bonus,
    pension: (@so_far.pension else 0) + deducted.pension,
    before_tax: (@so_far.before_tax else 0) + deducted.before_tax,
    year: @year,
  }

  has_deductions = @worker.deductions is not none
  Paycheck {
    pay,
    bonus,
    pay_tax,
    bonus_tax,
    withhold,
    take_home: pay + bonus - withhold - deducted.total(),
    deducted: if has_deductions { deducted } else { none },
    year_to_date: if has_deductions { totals } else { none },
    pay_steps,
    bonus_steps,
  }
}

pub spec fn pension_part(basis: Basis, pay: Int) -> Int {
  rule = basis.rates.pension else return 0
  pension_due(rule, basis.worker.to_deduct().pension_rate, pay, basis.so_far.pension else 0)
}

pub spec fn taxable_part(basis: Basis, pay: Int) -> Int {
  max(pay - pension_part(basis, pay) - basis.worker.to_deduct().before_tax, 0)
}

pub spec fn projected(basis: Basis, taxable: Int) -> Int {
  periods = basis.periods.current - basis.periods.first + 1
  total = taxable_so_far(basis.so_far) + taxable
  rounded(basis.rates.rounding.yearly_pay, total * basis.frequency.per_year, periods)
}

// The sum, over the periods so far, of a year's tax under that period's table.
pub spec fn tax_over_periods(terms: [Term], choices: Choices, income: Int) -> Int {
  claim result >= 0

  terms.sum(term => yearly_tax(term.rates, choices, income) * term.periods)
}

pub spec fn pay_owes(basis: Basis, taxable: Int) -> Int {
  opaque
  total = tax_over_periods(basis.terms, basis.worker.allowances, projected(basis, taxable))
  rounded(basis.rates.rounding.tax_to_date, total, basis.frequency.per_year) - basis.so_far.pay_tax
}

// All that would come out of this pay, if it didn't run out.
pub spec fn pay_charges(basis: Basis, pay: Int) -> Int {
  asked = basis.worker.to_deduct()
  tax = max(pay_owes(basis, taxable_part(basis, pay)), 0)
  pension_part(basis, pay) + asked.before_tax + tax + asked.after_tax
}

pub spec fn bonus_beside_owes(basis: Basis, pay: Int, bonus: Int) -> Int {
  income = projected(basis, taxable_part(basis, pay + basis.pay_to_come))
  bonus_owes(basis.rates, basis.worker.allowances, income, basis.so_far.bonus, bonus)
}

pub spec fn collected(owed: Int, paid: Int) -> Int {
  if owed < 0 { 0 } else if owed > paid { paid } else { owed }
}

pub proof fn more_pay_is_never_charged_less(basis: Basis, low: Int, high: Int) {
  require 0 <= low <= high
  claim 0 <= pay_charges(basis, low) <= pay_charges(basis, high)

  // Nor does it withhold less tax.
  spec less = taxable_part(basis, low)
  spec more = taxable_part(basis, high)
  claim collected(pay_owes(basis, less), less) <= collected(pay_owes(basis, more), more)

  if basis.rates.pension is some(rule) {
    rate = basis.worker.to_deduct().pension_rate

    // The pension takes at most each extra cent, so the taxable pay doesn't fall.
    pension_rises_no_faster_than_pay(rule, rate, basis.so_far.pension else 0, low, high)
  }

  more_pay_never_owes_less(basis, less, more)
}

pub proof fn more_pay_never_owes_less(basis: Basis, low: Int, high: Int) {
  require 0 <= low <= high
  claim pay_owes(basis, low) <= pay_owes(basis, high)

  rounding = basis.rates.rounding
  per_year = basis.frequency.per_year
  choices = basis.worker.allowances
  less = projected(basis, low)
  more = projected(basis, high)
  prove every term in basis.terms {
    yearly_tax(term.rates, choices, less) * term.periods
      <= yearly_tax(term.rates, choices, more) * term.periods
  } by {
    yearly_tax_never_falls(term.rates, choices, less, more)
  }

  rounding_keeps_order(
    rounding.tax_to_date,
    tax_over_periods(basis.terms, choices, less),
    tax_over_periods(basis.terms, choices, more),
    per_year,
  )
}
