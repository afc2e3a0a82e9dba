// The year's totals, which the terminal keeps because the server keeps nothing.
import json { Json }
import ./money { Cents }

// The totals before this paycheck. `pay` and `pay_tax` leave out bonuses and their tax. `pay` is
// gross, and `pension` and `before_tax` are what was deducted from it untaxed. Totals with no
// `year` are trusted to be this year's.
pub data YearToDate {
  pay: Cents,
  pay_tax: Cents,
  bonus: Cents,
  pension: Cents? = none,
  before_tax: Cents? = none,
  year: Int? = none,
}
  where pay_tax + (pension else 0) + (before_tax else 0) <= pay,
    "can't have more pay_tax, pension and before_tax, together, than pay"

pub YearToDate is Json { null_is_none = false }

pub fn YearToDate.taxable_pay(self) -> Cents { @pay - (@pension else 0) - (@before_tax else 0) }

// The totals with this paycheck, which can be more than a question may send.
pub data NewTotals is Json {
  pay: Int,
  pay_tax: Int,
  bonus: Int,
  pension: Int,
  before_tax: Int,
  year: Int,
}

pub spec fn taxable_so_far(so_far: YearToDate) -> Int {
  so_far.pay - ((so_far.pension else 0) + (so_far.before_tax else 0))
}
