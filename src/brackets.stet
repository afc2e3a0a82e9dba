// Progressive rates, where each bracket taxes the part of an amount that falls inside it.
import json { Json }
import ./money { Cents, Rate, max_income }

pub const max_brackets = 24

// It runs from `over` to where the next bracket begins, and the last has no end.
pub data Bracket is Json { over: Cents, rate: Rate }

pub type Brackets = List<Bracket>
  where 1 <= it.size <= max_brackets and it[0].over == 0 and are_rising(it),
    "must be 1 to 24 brackets that begin at 0 and rise"

// The part of an amount that one bracket taxed.
pub data Band is Json { over: Cents, amount: Int, rate: Rate }

// The tax is exact, in millionths of a cent, and is left for the caller to round.
pub data Taxed { bands: List<Band>, millionths: Int }

fn are_rising(brackets: [Bracket]) -> Bool {
  every i in 1..brackets.size { brackets[i - 1].over < brackets[i].over }
}

pub fn tax(brackets: Brackets, amount: Int) -> Taxed {
  proved require 0 <= amount <= max_income
  claim never panics
  claim result.millionths == bracket_tax(brackets, amount)
  claim result.millionths == result.bands.sum(band => band.amount * band.rate.units)

  // No cent is taxed twice, so the tax is never more than the amount.
  claim 0 <= result.millionths <= amount * 1_000_000

  var bands = List<Band>(), millionths = 0
  for at, bracket in brackets {
    // The brackets so far took no more than the amount that's below this one.
    invariant if at < brackets.size { millionths <= brackets[at].over * 1_000_000 }

    top = if brackets.get(at + 1) is some(next) { min(amount, next.over) } else { amount }
    inside = top - bracket.over
    if inside > 0 {
      bands.push(Band { over: bracket.over, amount: inside, rate: bracket.rate })
      millionths += inside * bracket.rate.units
    }
  }

  Taxed { bands, millionths }
}

pub spec fn part_inside(brackets: [Bracket], at: Int, amount: Int) -> Int {
  if not (0 <= at < brackets.size) { return 0 }
  if amount <= brackets[at].over { return 0 }
  if at + 1 < brackets.size and amount > brackets[at + 1].over {
    return max(brackets[at + 1].over - brackets[at].over, 0)
  }

  amount - brackets[at].over
}

// What the first `count` brackets take, in millionths of a cent.
pub spec fn tax_of_first(brackets: [Bracket], count: Int, amount: Int) -> Int {
  claim result >= 0

  if not (1 <= count <= brackets.size) { return 0 }
  tax_of_first(brackets, count - 1, amount)
    + part_inside(brackets, count - 1, amount) * brackets[count - 1].rate.units
}

pub spec fn bracket_tax(brackets: [Bracket], amount: Int) -> Int {
  tax_of_first(brackets, brackets.size, amount)
}

pub proof fn bracket_tax_never_falls(brackets: [Bracket], count: Int, low: Int, high: Int) {
  require low <= high
  claim tax_of_first(brackets, count, low) <= tax_of_first(brackets, count, high)

  if 1 <= count <= brackets.size { bracket_tax_never_falls(brackets, count - 1, low, high) }
}
