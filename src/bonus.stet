// The tax on a bonus, which is paid once and so is never projected to a year.
import json { Json }
import ./brackets { Band }
import ./money { Cents, millionths }
import ./tables { RateTable }
import ./yearly { YearlySteps }

// Each method taxes the year's bonuses without this one and with it, and this one owes the rise.
pub type BonusSteps = separate(SeparateSteps) | on_top(OnTopSteps)
pub BonusSteps is Json { tag = :member("method") }

pub data SeparateSteps { before: List<Band>, after: List<Band>, owed: Int }
pub data OnTopSteps { before: YearlySteps, after: YearlySteps, owed: Int }

pub fn BonusSteps.owed(self) -> Int {
  match self {
    :separate(separate) => separate.owed
    :on_top(on_top) => on_top.owed
  }
}

// `earlier` is the total of this year's earlier bonuses.
pub fn steps(rates: RateTable, yearly_pay: Int, earlier: Cents, bonus: Cents) -> BonusSteps {
  rounding = rates.rounding.bonus_tax
  match rates.bonus {
    :separate(own) => {
      before = brackets.tax(own.brackets, earlier)
      after = brackets.tax(own.brackets, earlier + bonus)
      owed = rounding.apply(after.millionths - before.millionths, millionths)
      :separate(SeparateSteps { before: before.bands, after: after.bands, owed })
    }
    :on_top => {
      before = yearly.steps(rates, yearly_pay + earlier)
      after = yearly.steps(rates, yearly_pay + earlier + bonus)
      owed = rounding.apply(after.tax - before.tax, 1)
      :on_top(OnTopSteps { before, after, owed })
    }
  }
}
