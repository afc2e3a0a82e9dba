// Yearly income that isn't taxed, and how it shrinks as income rises.
import json { Json }
import ./money { Cents, Rate, Rounding, max_income, millionths, rounded }

pub const max_allowances = 8
pub const max_name_size = 32

// The allowance is cut by `rate` of the income that's over `over`, but not to less than `floor`.
pub data Shrinking is Json { over: Cents, rate: Rate, floor: Cents = 0 }

pub type Name = Text
  where 1 <= it.size <= max_name_size and it.bytes.all(byte => byte >= ' '),
    "must be 1 to 32 bytes, with no control characters"

// If it's `optional`, it's only for the workers who claim it.
pub data Allowance is Json {
  name: Name,
  amount: Cents,
  shrinks: Shrinking? = none,
  optional: Bool = false,
} where (shrinks?.floor else 0) <= amount, "can't have a floor above its amount"

pub type Allowances = List<Allowance>
  where it.size <= max_allowances, have_different_names(it), "can't name an allowance twice"

// The allowances that one worker claims (true) or waives (false), by name.
pub type Choices = Map<Text, Bool>

fn have_different_names(allowances: [Allowance]) -> Bool {
  every later in 0..allowances.size {
    every earlier in 0..later { allowances[earlier].name != allowances[later].name }
  }
}

pub fn Allowance.applies(self, choices: Choices) -> Bool {
  claim result == is_granted(self, choices)

  choices.get(@name) else (not @optional)
}

pub fn Allowance.left_at(self, income: Int, cut_rounding: Rounding) -> Cents {
  proved require 0 <= income <= max_income
  claim never panics
  claim result == allowance_left(self, income, cut_rounding)

  shrinks = @shrinks else return @amount
  excess = max(income - shrinks.over, 0)
  cut = cut_rounding.apply(excess * shrinks.rate.units, millionths)
  max(@amount - cut, shrinks.floor)
}

pub spec fn is_granted(allowance: Allowance, choices: Choices) -> Bool {
  is_claimed = choices.get(allowance.name) == true
  is_waived = choices.get(allowance.name) == false
  if allowance.optional { is_claimed } else { not is_waived }
}

pub spec fn allowance_left(allowance: Allowance, income: Int, cut_rounding: Rounding) -> Int {
  shrinks = allowance.shrinks else return allowance.amount
  if income <= shrinks.over { return allowance.amount }
  cut = rounded(cut_rounding, (income - shrinks.over) * shrinks.rate.units, 1_000_000)
  if allowance.amount - cut < shrinks.floor { shrinks.floor } else { allowance.amount - cut }
}

pub proof fn allowance_never_grows(allowance: Allowance, low: Int, high: Int, rule: Rounding) {
  require low <= high
  claim allowance_left(allowance, high, rule) <= allowance_left(allowance, low, rule)
}
