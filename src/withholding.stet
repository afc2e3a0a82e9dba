// Works forward, from gross pay to the tax that's withheld.
import json { Json }
import ./brackets { Band }
import ./money { Cents, millionths }
import ./tables { RateTable }

pub data Paycheck is Json { pay: Cents, withhold: Int, take_home: Int, bands: List<Band> }

pub fn paycheck(rates: RateTable, pay: Cents) -> Paycheck {
  taxed = brackets.tax(rates.brackets, pay)
  withhold = min(rates.rounding.tax_to_date.apply(taxed.millionths, millionths), pay)
  Paycheck { pay, withhold, take_home: pay - withhold, bands: taxed.bands }
}
