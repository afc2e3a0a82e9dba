// Works forward, from gross pay to the tax that's withheld.
import json { Json }
import ./money { Cents, millionths }
import ./tables { RateTable }

pub data Paycheck is Json { pay: Cents, withhold: Int, take_home: Int }

pub fn paycheck(rates: RateTable, pay: Cents) -> Paycheck {
  withhold = min(rates.rounding.tax_to_date.apply(pay * rates.rate.units, millionths), pay)
  Paycheck { pay, withhold, take_home: pay - withhold }
}
