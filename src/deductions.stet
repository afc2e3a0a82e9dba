// What comes out of a worker's pay apart from tax. Nothing is deducted from a bonus.
import json { Json }
import ./money { Cents, Rate, Rounding, max_cents, millionths, rounded_quotient }

// A table's limit on a year's contributions, and how each one is rounded to the cent.
pub data PensionRule is Json { limit: Cents, mode: Round }

// What a question asks to have taken from its pay.
pub data Deductions is Json { pension_rate: Rate = 0, before_tax: Cents = 0, after_tax: Cents = 0 }

// What was really taken, which is less if the pay ran out or the pension reached its limit.
pub data Deducted is Json { pension: Int, before_tax: Int, after_tax: Int }

pub fn Deducted.total(self) -> Int { @pension + @before_tax + @after_tax }

// `earlier` is the total of this year's earlier contributions, which can be over a lowered limit.
pub fn PensionRule.contribution(self, rate: Rate, pay: Int, earlier: Cents) -> Cents {
  proved require 0 <= pay <= 2 * max_cents
  claim never panics
  claim result == pension_due(self, rate, pay, earlier)

  share = Rounding { cents: 1, mode: @mode }.apply(pay * rate.units, millionths)
  min(share, max(@limit - earlier, 0))
}

pub spec fn pension_due(rule: PensionRule, rate: Rate, pay: Int, earlier: Int) -> Int {
  opaque

  claim if pay >= 0 { 0 <= result <= pay }
  claim result == 0 or pay < 0 or earlier + result <= rule.limit
  claim if rate == 0 { result == 0 }

  if earlier >= rule.limit { return 0 }
  share = rounded_quotient(rule.mode, pay * rate.units, 1_000_000)
  if earlier + share > rule.limit { rule.limit - earlier } else { share }
}

// So neither the pension nor what it leaves of the pay ever falls as the pay rises.
pub proof fn pension_rises_no_faster_than_pay(
  rule: PensionRule,
  rate: Rate,
  earlier: Int,
  low: Int,
  high: Int,
) {
  require 0 <= low <= high
  claim 0
    <= pension_due(rule, rate, high, earlier) - pension_due(rule, rate, low, earlier)
    <= high - low
}
