// Works backward, from a promised take-home amount to the gross figure.
//
// A cent more of gross can leave less to take home, where tax is rounded or an allowance shrinks,
// so bisecting can miss the least answer. But the tax never falls. So no answer is less than the
// promise plus the tax on a figure that was too low, and the search climbs by repeating that sum.
import ./money { Cents, max_cents }
import ./withholding { Basis, Paycheck }

// Each round closes the gap by the share of an extra dollar that the worker keeps. This many are
// enough for any amount if that's a few percent or more.
const max_rounds = 1000

// The figure to find: the pay of a paycheck with no bonus, or a bonus to go with some pay.
pub type Unknown = pay | bonus(beside: Cents)

// If `is_least` is false, a cent less would break the promise, but some lower figure might keep it.
pub data Solution { gross: Cents, is_least: Bool }

pub data OutOfReach {}

pub fn Unknown.paycheck(self, basis: Basis, gross: Cents) -> Paycheck {
  match self {
    :pay => basis.paycheck(gross)
    :bonus(pay) => basis.paycheck(pay, gross)
  }
}

// The gross that would keep the promise, if it owed no more tax than the one that was tried.
fn Unknown.needed(self, tried: Paycheck, promised: Cents) -> Int {
  match self {
    :pay => promised + max(tried.pay_steps.owed, 0)
    :bonus(_) => promised - (tried.pay - tried.pay_tax) + (tried.bonus_steps?.owed() else 0)
  }
}

pub fn solve(basis: Basis, unknown: Unknown, promised: Cents) -> Solution {
  var gross: Cents = 0, too_low: Cents = 0
  for _ in 0..max_rounds {
    tried = unknown.paycheck(basis, gross)
    if tried.take_home >= promised { return Solution { gross, is_least: true } }
    too_low = gross
    gross = Cents.of(unknown.needed(tried, promised)) else fail OutOfReach {}
  }

  Solution { gross: bisect(basis, unknown, promised, too_low), is_least: false }
}

// For a stretch of pay where tax takes nearly all of each extra dollar, and climbing would crawl.
fn bisect(basis: Basis, unknown: Unknown, promised: Cents, too_low: Cents) -> Cents {
  var low = too_low, high: Cents = max_cents
  if unknown.paycheck(basis, high).take_home < promised { fail OutOfReach {} }
  while high - low > 1 {
    middle = low + (high - low) / 2
    if unknown.paycheck(basis, middle).take_home >= promised { high = middle } else { low = middle }
  }

  high
}
