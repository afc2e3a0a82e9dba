// Yearly income that isn't taxed, and how it shrinks as income rises.
import json { Json }
import ./money { Cents, Rate, Rounding, millionths }

pub const max_allowances = 8

// The allowance is cut by `rate` of the income that's over `over`, but not to less than `floor`.
pub data Shrinking is Json { over: Cents, rate: Rate, floor: Cents = 0 }

pub type Name = Text
  where 1 <= it.size <= 32 and it.bytes.all(byte => byte >= ' '),
    "must be 1 to 32 bytes, with no control characters"

pub data Allowance is Json { name: Name, amount: Cents, shrinks: Shrinking? = none }
  where (shrinks?.floor else 0) <= amount, "can't have a floor above its amount"

pub type Allowances = List<Allowance> where it.size <= max_allowances

pub fn Allowance.left_at(self, income: Int, cut_rounding: Rounding) -> Cents {
  shrinks = @shrinks else return @amount
  excess = max(income - shrinks.over, 0)
  cut = cut_rounding.apply(excess * shrinks.rate.units, millionths)
  max(@amount - cut, shrinks.floor)
}
