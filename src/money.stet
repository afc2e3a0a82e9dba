// Amounts and rates. An amount is always a whole number of cents.
import json { Json }

// The most that one amount in a request or a table may be, which is 100 million dollars.
pub const max_cents = 10_000_000_000

// A bound for the proofs that nothing overflows. The largest totals, pay and pay to come, taken as
// one week's, project to 156 times `max_cents`, and rounding and bonuses add less than the rest.
pub const max_income = 160 * max_cents

// A rate's `units` are millionths, so an amount times them is in millionths of a cent.
pub const millionths = 1_000_000

pub type Cents = Int where 0 <= it <= max_cents
pub type Rate = Decimal(6) where 0 <= it <= 1

// How a table says to round one step: to a multiple of `cents`, in the direction of `mode`.
pub data Rounding is Json { cents: RoundingUnit, mode: Round }

pub type RoundingUnit = Int where 1 <= it <= max_cents

// Rounds the exact amount of `numerator / denominator` cents. Nothing else drops a fraction.
pub fn Rounding.apply(self, numerator: Int, denominator: Int) -> Int {
  require numerator >= 0, denominator >= 1
  proved require numerator <= max_income * millionths, denominator <= millionths
  claim never panics
  claim result == rounded(self, numerator, denominator)

  // Rounding gives whole units, and never moves an amount by as much as one of them.
  claim result % @cents == 0
  claim (result - @cents) * denominator < numerator < (result + @cents) * denominator

  units = numerator.mul_div(1, denominator * @cents, @mode) else never
  units * @cents
}

// `n / d` as a whole number, where neither is negative.
pub spec fn rounded_quotient(mode: Round, n: Int, d: Int) -> Int {
  if d < 1 { return 0 }
  whole = n / d
  left = n % d
  goes_up = match mode {
    :down | :floor => false
    :up | :ceiling => left > 0
    :half_up => 2 * left >= d
    :half_down => 2 * left > d
    :half_even => 2 * left > d or (2 * left == d and whole % 2 == 1)
  }

  if goes_up { whole + 1 } else { whole }
}

pub spec fn rounded(rule: Rounding, numerator: Int, denominator: Int) -> Int {
  opaque

  claim if numerator >= 0 and denominator >= 1 { result >= 0 }
  claim if numerator == 0 { result == 0 }

  rounded_quotient(rule.mode, numerator, denominator * rule.cents) * rule.cents
}

pub proof fn rounding_keeps_order(rule: Rounding, low: Int, high: Int, denominator: Int) {
  require 0 <= low <= high, denominator >= 1
  claim rounded(rule, low, denominator) <= rounded(rule, high, denominator)
}
