// The README's calculation, from the tables and a question alone. It's only for claims, and goes
// period by period, so that it doesn't depend on how the code groups periods into terms.
import ./allowances { Choices }
import ./bonus { bonus_owes }
import ./calendar { Frequency, Payday, current_period, first_covered }
import ./deductions { pension_due }
import ./gross_up { Unknown, take_home_from }
import ./money { Cents, rounded }
import ./question { Question }
import ./tables { RateTable, Tables, table_for }
import ./terms { Term, are_terms_for, period_table, repeated, table_of_each_period }
import ./totals { YearToDate, taxable_so_far }
import ./withholding {
  Basis, Paycheck, bonus_beside_owes, collected, pay_owes, projected, tax_over_periods,
  taxable_part,
}
import ./worker { Worker }
import ./yearly { yearly_tax }

// One worker's payday, apart from the amounts that are paid on it.
pub spec data Case {
  tables: Tables,
  payday: Payday,
  so_far: YearToDate,
  pay_to_come: Int,
  worker: Worker,
}

pub spec fn case_of(tables: Tables, question: Question) -> Case {
  (payday, so_far, worker) = match question {
    :withholding(asked) => (asked.payday.value, asked.year_to_date, asked.worker.value)
    :gross_pay(asked) => (asked.payday.value, asked.year_to_date, asked.worker.value)
    :gross_bonus(asked) => (asked.payday.value, asked.year_to_date, asked.worker.value)
  }

  Case { tables, payday, so_far, pay_to_come: stated_pay_to_come(question) else 0, worker }
}

pub spec fn stated_pay_to_come(question: Question) -> Cents? {
  match question {
    :withholding(asked) => asked.pay_to_come
    :gross_pay(_) => none
    :gross_bonus(asked) => asked.pay_to_come
  }
}

spec fn periods_in_year(frequency: Frequency) -> Int {
  match frequency {
    :weekly => 52
    :biweekly => 26
    :semimonthly => 24
    :monthly => 12
    :quarterly => 4
    :yearly => 1
  }
}

spec fn covered_periods(payday: Payday) -> [Int] {
  range_list(first_covered(payday), current_period(payday) + 1)
}

spec fn payday_table(case: Case) -> RateTable? {
  table_for(case.tables.tables, case.payday.date, case.payday.date)
}

// From here on, a missing table counts as 0. A question that gets figures has none missing.
spec fn pension(case: Case, pay: Int) -> Int {
  rates = payday_table(case) else return 0
  rule = rates.pension else return 0
  asked = case.worker.deductions else return 0
  pension_due(rule, asked.pension_rate, pay, case.so_far.pension else 0)
}

spec fn before_tax(case: Case, pay: Int) -> Int {
  asked = case.worker.deductions else return 0
  collected(asked.before_tax, pay - pension(case, pay))
}

pub spec fn taxable_pay(case: Case, pay: Int) -> Int {
  pay - pension(case, pay) - before_tax(case, pay)
}

spec fn yearly_pay(case: Case, pay: Int) -> Int {
  rates = payday_table(case) else return 0
  total =
    (taxable_so_far(case.so_far) + taxable_pay(case, pay)) * periods_in_year(case.payday.frequency)
  rounded(rates.rounding.yearly_pay, total, covered_periods(case.payday).size)
}

spec fn yearly_tax_in(case: Case, period: Int, income: Int) -> Int {
  rates = period_table(case.tables, case.payday, period) else return 0
  yearly_tax(rates, case.worker.allowances, income)
}

pub spec fn pay_tax(case: Case, pay: Int) -> Int {
  opaque
  rates = payday_table(case) else return 0
  income = yearly_pay(case, pay)
  total = covered_periods(case.payday).sum(period => yearly_tax_in(case, period, income))
  to_date = rounded(rates.rounding.tax_to_date, total, periods_in_year(case.payday.frequency))
  collected(to_date - case.so_far.pay_tax, taxable_pay(case, pay))
}

spec fn after_tax(case: Case, pay: Int) -> Int {
  asked = case.worker.deductions else return 0
  collected(asked.after_tax, taxable_pay(case, pay) - pay_tax(case, pay))
}

pub spec fn bonus_tax(case: Case, pay: Int, bonus: Int) -> Int {
  opaque
  rates = payday_table(case) else return 0
  income = yearly_pay(case, pay + case.pay_to_come)
  collected(bonus_owes(rates, case.worker.allowances, income, case.so_far.bonus, bonus), bonus)
}

pub spec fn take_home(case: Case, pay: Int, bonus: Int) -> Int {
  left_of_pay = taxable_pay(case, pay) - pay_tax(case, pay) - after_tax(case, pay)
  left_of_pay + bonus - bonus_tax(case, pay, bonus)
}

// What the worker takes home if the unknown figure is `gross`.
pub spec fn leaves(case: Case, unknown: Unknown, gross: Int) -> Int {
  match unknown {
    :pay => take_home(case, gross, 0)
    :bonus(pay) => take_home(case, pay, gross)
  }
}

// The paycheck's totals are right for its own pay and bonus. This says nothing of its steps.
pub spec fn is_lawful(case: Case, paycheck: Paycheck) -> Bool {
  paycheck.pay_tax == pay_tax(case, paycheck.pay)
    and paycheck.bonus_tax == bonus_tax(case, paycheck.pay, paycheck.bonus)
    and paycheck.withhold == paycheck.pay_tax + paycheck.bonus_tax
    and paycheck.take_home == take_home(case, paycheck.pay, paycheck.bonus)
    and reports_deductions(case, paycheck)
}

spec fn reports_deductions(case: Case, paycheck: Paycheck) -> Bool {
  if case.worker.deductions is none {
    return paycheck.deducted is none and paycheck.year_to_date is none
  }

  taken = paycheck.deducted else return false
  totals = paycheck.year_to_date else return false
  taken.pension == pension(case, paycheck.pay)
    and taken.before_tax == before_tax(case, paycheck.pay)
    and taken.after_tax == after_tax(case, paycheck.pay)
    and totals.pay == case.so_far.pay + paycheck.pay
    and totals.pay_tax == case.so_far.pay_tax + paycheck.pay_tax
    and totals.bonus == case.so_far.bonus + paycheck.bonus
    and totals.pension == (case.so_far.pension else 0) + taken.pension
    and totals.before_tax == (case.so_far.before_tax else 0) + taken.before_tax
    and totals.year == case.payday.date.year
}

pub spec fn is_made_for(basis: Basis, case: Case) -> Bool {
  basis.year == case.payday.date.year
    and basis.frequency == case.payday.frequency
    and basis.periods.first == first_covered(case.payday)
    and basis.periods.current == current_period(case.payday)
    and payday_table(case) == basis.rates
    and are_terms_for(basis.terms, case.tables, case.payday)
    and basis.so_far == case.so_far
    and basis.pay_to_come == case.pay_to_come
    and identical(basis.worker, case.worker)
}

// So what's proved of a basis and its paychecks holds of the question that it was made for.
pub proof fn basis_follows_the_law(basis: Basis, case: Case) {
  require is_made_for(basis, case)
  claim every pay in 0..=10_000_000_000 {
    pay_tax(case, pay)
      == collected(pay_owes(basis, taxable_part(basis, pay)), taxable_part(basis, pay))
  } by {
    pay_follows_the_law(basis, case, pay)
  }

  claim every pay in 0..=10_000_000_000 {
    every bonus: Int {
      bonus_tax(case, pay, bonus) == collected(bonus_beside_owes(basis, pay, bonus), bonus)
    }
  }
}

pub proof fn search_follows_the_law(basis: Basis, case: Case, unknown: Unknown) {
  require is_made_for(basis, case)
  claim every gross in 0..=10_000_000_000 {
    leaves(case, unknown, gross) == take_home_from(basis, unknown, gross)
  }

  basis_follows_the_law(basis, case)
}

proof fn pay_follows_the_law(basis: Basis, case: Case, pay: Int) {
  require is_made_for(basis, case)
  require pay >= 0

  spec taxable = taxable_part(basis, pay)
  claim pay_tax(case, pay) == collected(pay_owes(basis, taxable), taxable)

  choices = basis.worker.allowances
  income = projected(basis, taxable)
  prove basis.frequency.per_year == periods_in_year(case.payday.frequency)
  terms_add_up_by_period(basis.terms, choices, income)
  prove covered_periods(case.payday).map(period => yearly_tax_in(case, period, income))
    == table_of_each_period(basis.terms).map(rates => yearly_tax(rates, choices, income))
}

proof fn terms_add_up_by_period(terms: [Term], choices: Choices, income: Int) {
  claim tax_over_periods(terms, choices, income)
    == table_of_each_period(terms).sum(rates => yearly_tax(rates, choices, income))

  if terms.last() is some(last) {
    earlier = terms[..terms.size - 1]
    terms_add_up_by_period(earlier, choices, income)
    a_term_adds_up_by_period(last.rates, last.periods, choices, income)
  }
}

proof fn a_term_adds_up_by_period(rates: RateTable, periods: Int, choices: Choices, income: Int) {
  require periods >= 0
  claim repeated(rates, periods).sum(each => yearly_tax(each, choices, income))
    == yearly_tax(rates, choices, income) * periods

  if periods > 0 {
    a_term_adds_up_by_period(rates, periods - 1, choices, income)
  }
}
