// Amounts and rates. An amount is always a whole number of cents.
import json { Json }

// The most that one amount in a request or a table may be, which is 100 million dollars.
pub const max_cents = 10_000_000_000

// A rate's `units` are millionths, so an amount times them is in millionths of a cent.
pub const millionths = 1_000_000

pub type Cents = Int where 0 <= it <= max_cents
pub type Rate = Decimal(6) where 0 <= it <= 1

// How a table says to round one step: to a multiple of `cents`, in the direction of `mode`.
pub data Rounding is Json { cents: RoundingUnit, mode: Round }

pub type RoundingUnit = Int where 1 <= it <= max_cents

// Rounds the exact amount of `numerator / denominator` cents. Nothing else drops a fraction.
pub fn Rounding.apply(self, numerator: Int, denominator: Int) -> Int {
  require numerator >= 0, denominator >= 1

  units = numerator.mul_div(1, denominator * @cents, @mode) else never
  units * @cents
}
