// The tax on a whole year's income, under one table.
import json { Json }
import ./allowances { Allowance, Choices, Name, allowance_left, is_granted }
import ./brackets { Band, bracket_tax }
import ./money { Cents, Rounding, max_cents, max_income, millionths, rounded }
import ./tables { RateTable }

pub data AllowanceLeft is Json { name: Name, amount: Cents }

pub data YearlySteps is Json {
  income: Int,
  allowances: List<AllowanceLeft>,
  taxable: Int,
  bands: List<Band>,
  tax: Int,
}

pub fn steps(rates: RateTable, choices: Choices, income: Int) -> YearlySteps {
  proved require 0 <= income <= max_income
  claim never panics
  claim 0 <= result.tax <= income + max_cents
  claim result.taxable == taxable_income(rates, choices, income)
  claim result.tax == yearly_tax(rates, choices, income)

  var allowances = List<AllowanceLeft>()
  for at, allowance in rates.allowances {
    // The list has what's left of each allowance so far that this worker gets.
    invariant allowances.sum(left => left.amount)
      == tax_free(rates.allowances[..at], choices, income, rates.rounding.allowance_cut)

    if not allowance.applies(choices) { continue }
    amount = allowance.left_at(income, rates.rounding.allowance_cut)
    allowances.push(AllowanceLeft { name: allowance.name, amount })
  }

  taxable = max(income - allowances.sum(left => left.amount), 0)
  taxed = brackets.tax(rates.brackets, taxable)
  tax = rates.rounding.yearly_tax.apply(taxed.millionths, millionths)
  YearlySteps { income, allowances, taxable, bands: taxed.bands, tax }
}

spec fn tax_free(allowances: [Allowance], choices: Choices, income: Int, rule: Rounding) -> Int {
  allowances.sum(each => if is_granted(each, choices) {
    allowance_left(each, income, rule)
  } else {
    0
  })
}

pub spec fn taxable_income(rates: RateTable, choices: Choices, income: Int) -> Int {
  free = tax_free(rates.allowances, choices, income, rates.rounding.allowance_cut)
  if income > free { income - free } else { 0 }
}

pub spec fn yearly_tax(rates: RateTable, choices: Choices, income: Int) -> Int {
  opaque

  claim result >= 0

  exact = bracket_tax(rates.brackets, taxable_income(rates, choices, income))
  rounded(rates.rounding.yearly_tax, exact, 1_000_000)
}

pub proof fn yearly_tax_never_falls(rates: RateTable, choices: Choices, low: Int, high: Int) {
  require low <= high
  claim yearly_tax(rates, choices, low) <= yearly_tax(rates, choices, high)

  rule = rates.rounding.allowance_cut
  prove every each in rates.allowances {
    allowance_left(each, high, rule) <= allowance_left(each, low, rule)
  }
}
