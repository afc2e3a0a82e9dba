// Progressive rates, where each bracket taxes the part of an amount that falls inside it.
import json { Json }
import ./money { Cents, Rate }

pub const max_brackets = 24

// It runs from `over` to where the next bracket begins, and the last has no end.
pub data Bracket is Json { over: Cents, rate: Rate }

pub type Brackets = List<Bracket>
  where 1 <= it.size <= max_brackets and it[0].over == 0 and are_rising(it),
    "must be 1 to 24 brackets that begin at 0 and rise"

// The part of an amount that one bracket taxed.
pub data Band is Json { over: Cents, amount: Int, rate: Rate }

// The tax is exact, in millionths of a cent, and is left for the caller to round.
pub data Taxed { bands: List<Band>, millionths: Int }

fn are_rising(brackets: [Bracket]) -> Bool {
  every i in 1..brackets.size { brackets[i - 1].over < brackets[i].over }
}

pub fn tax(brackets: Brackets, amount: Int) -> Taxed {
  var bands = List<Band>(), millionths = 0
  for at, bracket in brackets {
    top = if brackets.get(at + 1) is some(next) { min(amount, next.over) } else { amount }
    inside = top - bracket.over
    if inside > 0 {
      bands.push(Band { over: bracket.over, amount: inside, rate: bracket.rate })
      millionths += inside * bracket.rate.units
    }
  }

  Taxed { bands, millionths }
}
