// The tax on a bonus, which is paid once and so is never projected to a year.
import json { Json }
import ./allowances { Choices }
import ./brackets { Band, bracket_tax, bracket_tax_never_falls }
import ./money { Cents, max_cents, max_income, millionths, rounded }
import ./tables { RateTable }
import ./yearly { YearlySteps, yearly_tax, yearly_tax_never_falls }

// Each method taxes the year's bonuses without this one and with it, and this one owes the rise.
pub type BonusSteps = separate(SeparateSteps) | on_top(OnTopSteps)
pub BonusSteps is Json { tag = :member("method") }

pub data SeparateSteps { before: List<Band>, after: List<Band>, owed: Int }
pub data OnTopSteps { before: YearlySteps, after: YearlySteps, owed: Int }

pub fn BonusSteps.owed(self) -> Int {
  match self {
    :separate(separate) => separate.owed
    :on_top(on_top) => on_top.owed
  }
}

// `earlier` is the total of this year's earlier bonuses.
pub fn steps(
  rates: RateTable,
  choices: Choices,
  yearly_pay: Int,
  earlier: Cents,
  bonus: Cents,
) -> BonusSteps {
  proved require 0 <= yearly_pay <= max_income - 2 * max_cents
  claim never panics
  claim 0 <= result.owed() <= 2 * max_income
  claim result.owed() == bonus_owes(rates, choices, yearly_pay, earlier, bonus)

  rounding = rates.rounding.bonus_tax
  match rates.bonus {
    :separate(own) => {
      before = brackets.tax(own.brackets, earlier)
      after = brackets.tax(own.brackets, earlier + bonus)
      owed = rounding.apply(after.millionths - before.millionths, millionths)
      :separate(SeparateSteps { before: before.bands, after: after.bands, owed })
    }
    :on_top => {
      before = yearly.steps(rates, choices, yearly_pay + earlier)
      after = yearly.steps(rates, choices, yearly_pay + earlier + bonus)
      proof yearly_tax_never_falls(
        rates,
        choices,
        yearly_pay + earlier,
        yearly_pay + earlier + bonus,
      )
      owed = rounding.apply(after.tax - before.tax, 1)
      :on_top(OnTopSteps { before, after, owed })
    }
  }
}

pub spec fn bonus_owes(
  rates: RateTable,
  choices: Choices,
  yearly_pay: Int,
  earlier: Int,
  bonus: Int,
) -> Int {
  match rates.bonus {
    :separate(own) => {
      rise = bracket_tax(own.brackets, earlier + bonus) - bracket_tax(own.brackets, earlier)
      rounded(rates.rounding.bonus_tax, rise, 1_000_000)
    }
    :on_top => {
      income = yearly_pay + earlier
      rise = yearly_tax(rates, choices, income + bonus) - yearly_tax(rates, choices, income)
      rounded(rates.rounding.bonus_tax, rise, 1)
    }
  }
}

pub proof fn larger_bonus_never_owes_less(
  rates: RateTable,
  choices: Choices,
  yearly_pay: Int,
  earlier: Int,
  low: Int,
  high: Int,
) {
  require 0 <= low <= high
  claim 0
    <= bonus_owes(rates, choices, yearly_pay, earlier, low)
    <= bonus_owes(rates, choices, yearly_pay, earlier, high)

  match rates.bonus {
    :separate(own) => {
      bracket_tax_never_falls(own.brackets, own.brackets.size, earlier + low, earlier + high)
    }
    :on_top => {
      income = yearly_pay + earlier
      yearly_tax_never_falls(rates, choices, income, income + low)
      yearly_tax_never_falls(rates, choices, income + low, income + high)
    }
  }
}
