// The tax on a whole year's income, under one table.
import json { Json }
import ./allowances { Name }
import ./brackets { Band }
import ./money { Cents, millionths }
import ./tables { RateTable }

pub data AllowanceLeft is Json { name: Name, amount: Cents }

pub data YearlySteps is Json {
  income: Int,
  allowances: List<AllowanceLeft>,
  taxable: Int,
  bands: List<Band>,
  tax: Int,
}

pub fn steps(rates: RateTable, income: Int) -> YearlySteps {
  allowances = rates.allowances.map(allowance => AllowanceLeft {
    name: allowance.name,
    amount: allowance.left_at(income, rates.rounding.allowance_cut),
  })

  taxable = max(income - allowances.sum(left => left.amount), 0)
  taxed = brackets.tax(rates.brackets, taxable)
  tax = rates.rounding.yearly_tax.apply(taxed.millionths, millionths)
  YearlySteps { income, allowances, taxable, bands: taxed.bands, tax }
}
